import ./entries { Lot }
import ./markets { fair_market, hedged, payments_for, wild_sheet, with_smallest_trade }
import ./portfolio { Portfolio }
import ./samples { bond_row, day, holding_row, payment_row }
import ./schedule { Day }
import ./sheet { PaymentRow }

// A payment on the maturity of a bond with no coupon is offset by selling just its amount.
fn owed(amount: Str, holdings: List<HoldingRow>) -> Sheet {
  bonds: List<BondRow> = [bond_row("2027-07-15", "0", "98")]
  payments: List<PaymentRow> = [payment_row("", "2027-07-15", amount)]
  Sheet { settlement: day("2027-01-15"), bonds, payments, holdings }
}

fn booked(sheet: Sheet) -> List<HoldingRow> { holdings_after(sheet, Portfolio(sheet).offsets()) }

fn zero(face_value: Str) -> HoldingRow { holding_row("2027-07-15", "0", face_value) }

test "a trade goes to the first counted holding of its bond, or else to a new row" {
  others: List<HoldingRow> = [zero(""), HoldingRow {}, holding_row("2027-07-15", "5", "0")]
  expect booked(owed("1000", others)) == others + [zero("-1000")]
  expect booked(owed("1000", others + [zero("0.25"), zero("-300")]))
    == others + [zero("-699.75"), zero("-300")]
  expect booked(owed("0", [zero("500")])) == [zero("0")]
}

test "a face value can reach a trillion, and not pass it" {
  expect booked(owed("1000b", [zero("1000b")])) == [zero("-1000b")]
  expect booked(owed("1000b", [zero("0"), zero("1")])) fails TooLarge { bond_id: 0 }
  expect booked(owed("-1000b", [zero("0.01"), zero("-0.01")])) fails TooLarge { bond_id: 0 }
}

fn expect_nothing_more_to_trade(sheet: Sheet) {
  before = Portfolio(sheet).offsets()
  holdings = holdings_after(sheet, before) catch TooLarge(refusal) {
    // The drawn holdings are small, so it's the trade that's to blame.
    expect not before.any(offset => {
      offset.bond.id == refusal.bond_id and offset.face_amount().abs() < 0.999e12
    })

    return
  }

  after = Portfolio(Sheet { ..sheet, holdings }).offsets()
  expect not after.any(offset => offset.is_trade())
  expect after.map(offset => offset.trade is :skipped)
    == before.map(offset => offset.trade is :skipped)
  expect after.map(offset => "{offset.per_basis_point}")
    == before.map(offset => "{offset.risk_left}")
}

test "in any market, booking leaves nothing to trade, and just the risk that was shown" (
  seed: u64,
) {
  market = fair_market(seed)
  var sheet = hedged(each(market.sheet, wild_sheet(seed)), seed)
  for flow in payments_for(market, seed) {
    date = Day.of(sheet.settlement.plus_days(flow.day) else continue)
    sheet.payments.push(PaymentRow { date, amount: Amount.read(flow.amount.to_fixed(2)) })
  }

  expect_nothing_more_to_trade(sheet)
  expect_nothing_more_to_trade(with_smallest_trade(sheet, seed))
}

type LotCount = Int where -5000 <= it <= 5000
type PriceCents = Int where 5000 <= it <= 15_000

test "a trade of any odd number of half lots goes toward zero, and isn't traded back" (
  lot: Lot,
  lots: LotCount,
  price_cents: PriceCents,
) {
  var sheet = Sheet { ..owed("{(2 * lots + 1) * lot * 5}e-1", []), lot }
  sheet.bonds[0] = bond_row("2027-07-15", "0", "{Money.units(price_cents)}")
  expect Portfolio(sheet).offsets()[0].face_amount()
    == F64(-lot * if lots < 0 { lots + 1 } else { lots })
  expect_nothing_more_to_trade(sheet)
}
