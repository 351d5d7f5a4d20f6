import test_tabs { css, open_tab, wait }
import ../desk { cell, desk_sheet, open_sheet, paste_at, rows }
import ../rules/entries { Coupon }
import ../rules/markets { owed_by }

with test_tabs

test "a bond's step shows its sum, and coupon dates that keep to the 31st" {
  tab = open_sheet(desk_sheet())
  tab.click(cell(:bonds, 3, "Maturity"))
  expect tab.texts(css("#working h2")) == ["Step 3 of 5: the 4% 31 Aug 2029"]
  expect tab.has_text(css("#working hgroup"), "It yields 4.195%.")
  expect tab.texts(css(".sum > div")) == [
    "Quoted price 99.5156",
    "Accrued interest + 1.5138",
    "2 coupons valued by shorter bonds − 3.9401",
    "Left for 4 later payments = 97.0894",
    "Rate from 15 Jan 2028 → 4.202%",
    "Worth of 1 on 31 Aug 2029 → 0.896824",
  ]

  tab.click("Its 6 payments, date by date")
  expect rows(tab, :working) == [
    "28 Feb 2027 2.0000 0.995101 1.9902 Shorter bonds",
    "31 Aug 2027 2.0000 0.974928 1.9499 Shorter bonds",
    "29 Feb 2028 2.0000 0.955330 1.9107 This step",
    "31 Aug 2028 2.0000 0.935308 1.8706 This step",
    "28 Feb 2029 2.0000 0.916022 1.8320 This step",
    "31 Aug 2029 102.0000 0.896824 91.4761 This step",
  ]
}

test "a bond with no coupon has one payment" {
  tab = open_sheet(desk_sheet())
  paste_at(tab, :bonds, 6, "Maturity", "2030-01-15\t0\t88.2")
  expect tab.texts(css(".sum > div"))[2..4]
    == ["0 coupons valued by shorter bonds − 0.0000", "Left for 1 later payment = 88.2000"]
  tab.click("Its 1 payment, date by date")
  expect rows(tab, :working) == ["15 Jan 2030 100.0000 0.882000 88.2000 This step"]
}

test "a step counts and lists just the days on which its bond's holder is paid" {
  var sheet = desk_sheet()
  sheet.convention.frequency = each(:annual, :semiannual, :quarterly)
  sheet.bonds[2].coupon = Coupon.read(each("0", "0.001", "4"))
  paid = owed_by(sheet, sheet.bonds[2]).flows.filter(flow => flow.amount > 0.0)
  early = paid.count(flow => flow.day <= 365)
  tab = open_sheet(sheet)
  tab.click(cell(:bonds, 3, "Maturity"))
  tab.click("Its {paid.size.with_noun("payment", "payments")}, date by date")

  expect rows(tab, :working).size == paid.size
  labels = tab.texts(css(".sum dt"))
  expect labels[2].starts_with("{early} coupon")
  expect labels[3].starts_with("Left for {paid.size - early} later")
}

test "the steps go by maturity, and not by the order of the rows" {
  var sheet = desk_sheet()
  sheet.bonds.reverse()
  tab = open_sheet(sheet)
  expect tab.is_visible("Step 5 of 5: the 3% 15 Feb 2037") and tab.is_disabled("Longer")
  for _ in 0..3 { tab.click("Shorter") }
  expect tab.is_visible("Step 2 of 5: the 6% 15 Jan 2028")

  // Its first coupon falls on the day that the shortest bond matures.
  expect tab.texts(css(".sum > div"))[2] == "1 coupon valued by shorter bonds − 2.9400"
}

test "stepping through the working doesn't move the page to the grid" {
  tab = open_tab("/")
  tab.hover(css("#offsets h2"))
  tab.hover("Longer")
  before = tab.bounding_box("Longer").y
  tab.click("Longer")
  expect tab.bounding_box("Longer").y == before
}

test "a bond that has no step says why" {
  tab = open_sheet(desk_sheet())
  paste_at(tab, :bonds, 6, "Maturity", "2028-01-15\t0\t96")
  expect tab.texts(css(".reason")) == [
    "Only one bond can fix a date, and the 6% 15 Jan 2028 is listed first."
      + " Untick that one to use this one.",
  ]
  tab.click("Use the 6% 15 Jan 2028")
  expect tab.texts(cell(:bonds, 6, "Discount")) == ["0.960000"]
}

test "the replay adds one maturity at a time, and can be stopped" {
  tab = open_sheet(desk_sheet())
  tab.click("Watch it build")
  wait(1s)
  expect tab.attribute(css("path.forward"), "d") == "M0 77.16 H22.17 V80.83 H31.48"
  expect tab.is_visible("Step 2 of 5: the 6% 15 Jan 2028")
  tab.click("Stop")
  wait(1s)
  expect tab.count(css(".node")) == 5

  tab.click("Watch it build")
  wait(5s)
  expect tab.is_visible("Watch it build") and tab.count(css(".node")) == 5
}
