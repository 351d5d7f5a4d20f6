// Drawn sheets, and a plain model of what their bonds pay. The model is written from README.md, and
// calls none of the code that it checks.
import random { Rng }
import time { Date }
import ./bond { Flow }
import ./entries { Amount, Coupon, Points, Price }
import ./schedule { Convention, Day, Frequency }
import ./sheet { BondRow, HoldingRow, Sheet }

// What the holder of 100 is owed after settlement, and how much of it the seller has earned.
// `period_gone` is how much of the current coupon period is over, from 0 to 1.
pub data Owed { flows: List<Flow>, accrued: F64, period_gone: F64, periods_a_year: F64 }

pub fn Owed.maturity_day(self) -> Int { @flows[@flows.size - 1].day }

// The clean price, where the yield is compounded once in each coupon period.
pub fn Owed.price_at_yield(self, yield: F64) -> F64 {
  growth = 1.0 + yield / @periods_a_year
  var value = 0.0
  for flow in reverse @flows { value = (value + flow.amount) / growth }
  value * growth.pow(@period_gone) - @accrued
}

// Walks forward through the calendar, where the real code counts back.
pub fn owed_by(sheet: Sheet, row: BondRow) -> Owed {
  (some(maturity), some(coupon)) = (row.maturity, row.coupon) else panic("the row is filled in")
  months_apart = match sheet.convention.frequency {
    :annual => 12
    :semiannual => 6
    :quarterly => 3
  }

  is_pinned = sheet.convention.keeps_month_end and maturity.plus_days(1)?.day == 1
  amount = F64(coupon.percent) * F64(months_apart) / 12.0

  var flows = List<Flow>(), last_paid = 0
  for year in sheet.settlement.year - 1..=maturity.year {
    for month in 1..=12 {
      if (month - maturity.month) % months_apart != 0 { continue }
      date = date_near(year, month, if is_pinned { 31 } else { maturity.day })
      day = time.days_between(sheet.settlement, date)
      if day <= 0 {
        last_paid = day
      } else if date <= maturity {
        flows.push(Flow { day, amount: if date == maturity { amount + 100.0 } else { amount } })
      }
    }
  }

  period_gone = F64(-last_paid) / F64(flows[0].day - last_paid)
  Owed {
    flows,
    accrued: amount * period_gone,
    period_gone,
    periods_a_year: 12.0 / F64(months_apart),
  }
}

// That day of the month, or the last if the month is too short.
fn date_near(year: Int, month: Int, day: Int) -> Date {
  Date.of(year, month, day) else date_near(year, month, day - 1)
}

// The logarithm of the discount factor at one maturity.
pub data Knot { day: Int, log_discount: F64 }

// A sheet, and the curve that its prices were taken from.
pub data Market { sheet: Sheet, knots: List<Knot> }

// A straight line from each knot to the next, which carries on after the last.
pub fn Market.discount(self, day: Int) -> F64 {
  at = @knots[1..].find_where(knot => day <= knot.day) else (@knots.size - 2)
  (from, to) = (@knots[at], @knots[at + 1])
  along = F64(day - from.day) / F64(to.day - from.day)
  ((1.0 - along) * from.log_discount + along * to.log_discount).exp()
}

pub fn Market.value(self, flows: [Flow]) -> F64 {
  flows.sum(flow => flow.amount * @discount(flow.day))
}

// Up to twelve good bonds in any order, of up to a century. Each maturity has a forward rate of its
// own, from -1% to 12%.
pub fn fair_market(seed: u64) -> Market {
  var rng = random.new(seed)
  var market = Market { sheet: empty_sheet(edit rng), knots: [Knot { day: 0, log_discount: 0.0 }] }
  for maturity in maturities(edit rng, market.sheet.settlement, longest_years: 100) {
    percent = Points.from_ratio(if rng.below(5) == 0 { 0 } else { rng.below(81) }, 8, :down)
    var row = BondRow { maturity, coupon: Coupon { percent: percent else panic("it's small") } }
    (owed, last) = (owed_by(market.sheet, row), market.knots[market.knots.size - 1])
    fall = (0.13 * rng.float() - 0.01) * F64(owed.maturity_day() - last.day) / 365.0
    market.knots.push(Knot { day: owed.maturity_day(), log_discount: last.log_discount - fall })

    price = market.value(owed.flows) - owed.accrued
    row.price = Price.read(price.to_fixed(8))
    if row.price is none { market.knots.pop() } else { market.sheet.bonds.push(row) }
  }

  rng.shuffle(edit market.sheet.bonds)
  market
}

// Up to six payments, in and out. Some fall on a maturity or beside one, and some after the last.
pub fn payments_for(market: Market, seed: u64) -> List<Flow> {
  var rng = random.stream(seed, 1)
  List.filled_by(rng.between(1, 6), _ => {
    at = rng.between(1, market.knots.size - 1)
    (from, to) = (market.knots[at - 1].day, market.knots[at].day)
    day = match rng.below(4) {
      0 => to + rng.between(-1, 1)
      1 if at == market.knots.size - 1 => to + rng.below(2 * (to - from))
      else => rng.between(from, to)
    }

    Flow { day, amount: F64(rng.between(-5_000, 5_000) * 1000) }
  })
}

// Up to four holdings, long and short, to the cent. Some are of a quoted bond, some share only its
// maturity, and some mature on any day up to a year after the last.
pub fn holdings_for(sheet: Sheet, seed: u64) -> List<HoldingRow> {
  var rng = random.stream(seed, 2)
  List.filled_by(rng.below(5), _ => {
    quoted = sheet.bonds[rng.below(sheet.bonds.size)]
    var row = HoldingRow { maturity: quoted.maturity, coupon: quoted.coupon }
    row.face_value = Amount.read("{rng.between(-500_000_000, 500_000_000)}e-2")
    kind = rng.below(3)
    if kind > 0 { row.coupon = Coupon.read("{rng.below(10)} {rng.below(8)}/8") }
    if kind > 1 and quoted.maturity is some(maturity) {
      days = rng.between(1, time.days_between(sheet.settlement, maturity) + 365)
      row.maturity = Day.of(sheet.settlement.plus_days(days) else maturity) else maturity
    }

    row
  })
}

// The sheet with those holdings, any lot, and marks on none, a few or most of its bonds.
pub fn hedged(sheet: Sheet, seed: u64) -> Sheet {
  var rng = random.stream(seed, 3)
  marked_in_four = rng.below(4)
  bonds = sheet.bonds.map(row => BondRow { ..row, is_marked: rng.below(4) < marked_in_four })
  lot = [1, 7, 1000, 100_000, 1_000_000, 100_000_000][rng.below(6)]
  Sheet { ..sheet, bonds, holdings: holdings_for(sheet, seed), lot }
}

// The sheet with a smallest trade, which may skip none of its trades, a few or all of them.
pub fn with_smallest_trade(sheet: Sheet, seed: u64) -> Sheet {
  var rng = random.stream(seed, 4)
  Sheet { ..sheet, smallest_trade: [1, 1000, 250_001, 1_000_000, 100_000_000][rng.below(5)] }
}

// All that a holding pays after settlement.
pub fn paid_by(sheet: Sheet, row: HoldingRow) -> List<Flow> {
  held = F64((row.face_value else panic("the row is filled in")).money)
  owed_by(sheet, BondRow { maturity: row.maturity, coupon: row.coupon }).flows
    .map(flow => Flow { day: flow.day, amount: flow.amount * held / 100.0 })
}

// Any bonds that can be typed, at prices that have nothing to do with each other.
pub fn wild_sheet(seed: u64) -> Sheet {
  var rng = random.new(seed)
  var sheet = empty_sheet(edit rng)
  dates = maturities(edit rng, sheet.settlement, longest_years: 300)
  for _ in dates {
    sheet.bonds.push(BondRow {
      is_included: rng.below(10) > 0,
      maturity: dates[rng.below(dates.size)],
      coupon: Coupon.read(wild_number(edit rng, usual: 10.0, limit: 100.0)),
      price: Price.read(wild_number(edit rng, usual: 150.0, limit: 1000.0)),
    })
  }

  sheet
}

fn wild_number(edit rng: Rng, usual: F64, limit: F64) -> Text {
  share = rng.float()
  number = match rng.below(4) {
    0 => limit * share
    1 => limit * (-25.0 * share).exp()
    else => usual * share
  }

  number.to_fixed(8)
}

fn empty_sheet(edit rng: Rng) -> Sheet {
  settlement = date_near(1900 + rng.below(299), 1 + rng.below(12), day_of_month(edit rng))
  frequency = Frequency.all[rng.below(3)]
  Sheet {
    settlement: Day.of(settlement) else panic("it's in range"),
    convention: Convention { frequency, keeps_month_end: rng.below(2) == 0 },
  }
}

// Different dates after settlement, in order. Some are only days apart.
fn maturities(edit rng: Rng, settlement: Day, longest_years: Int) -> List<Day> {
  var dates: List<Date> = [settlement.plus_days(1 + rng.below(365)) else panic("it's in range")]
  for _ in 0..rng.below(12) {
    date = if rng.below(6) == 0 {
      dates[rng.below(dates.size)].plus_days(1 + rng.below(3))
    } else {
      years = [2, 10, 30, longest_years][rng.below(4)]
      settlement.plus_months(rng.below(12 * years))?.with_day(day_of_month(edit rng))
    }

    if date is some(later) and later > settlement and not dates.has(later) { dates.push(later) }
  }

  dates.sorted().filter_map(date => Day.of(date))
}

// Half are at the end of the month, where schedules go wrong.
fn day_of_month(edit rng: Rng) -> Int {
  if rng.below(2) == 0 { 28 + rng.below(4) } else { 1 + rng.below(27) }
}
