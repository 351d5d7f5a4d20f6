// Rounds a trade to whole lots. What's held comes off in exact arithmetic, so that a trade that has
// been booked isn't asked for again, or undone, by a float's last digit.
import ./entries { Lot }

const half_cents_in_one = 200

// The face value to buy, in whole lots, that brings what's held nearest to `wanted`.
pub fn trade_toward(wanted: F64, held_cents: i128, lot: Lot) -> F64 {
  tested claim if wanted.abs() <= 1e12
      and -100_000_000_000_000 <= held_cents <= 100_000_000_000_000 {
    (wanted - F64(held_cents) / 100.0 - result).abs() <= F64(lot) / 2.0 + 0.01
  }

  // Only absurd quotes ask for more than an Int can count, and such a trade can't be booked.
  exact = in_half_cents(wanted)
    else return ((wanted - F64(held_cents) / 100.0) / F64(lot)).round() * F64(lot)
  F64(nearest_lots(exact - 2 * held_cents, lot))
}

// Once a trade that can be booked is held, there's nothing more to trade.
pub proof fn a_booked_trade_is_the_last(wanted: F64, held_cents: Int, lot: Lot, bought: Int) {
  require wanted.abs() <= 1e16
  require trade_toward(wanted, held_cents, lot).to_int(-2_000_000_000_000, 2_000_000_000_000)
    == bought

  claim trade_toward(wanted, i128(held_cents) + 100 * bought, lot) == 0.0

  prove in_half_cents(wanted) is not none

  spec exact = in_half_cents(wanted) else 0
  spec traded = nearest_lots(i128(exact) - 2 * i128(held_cents), lot)
  prove -3_000_000_000_000 <= traded <= 3_000_000_000_000
  prove traded == bought
  prove nearest_lots(i128(exact) - 2 * (i128(held_cents) + 100 * bought), lot) == 0
}

// Half a lot is whole cents, and so is what's held. So all that matters is which cent `face_value`
// is on, or which two it's between, and for that this gives the half cent in the middle. It's on a
// cent if it misses by no more than a float's noise, as 150,000.00000000003 does.
fn in_half_cents(face_value: F64) -> Int? {
  cents = face_value * 100.0
  if cents.is_near(cents.round(), 1e-4 + 2e-15 * cents.abs()) {
    (2.0 * cents.round()).to_int()
  } else {
    (2.0 * cents.floor() + 1.0).to_int()
  }
}

fn nearest_lots(half_cents: i128, lot: Lot) -> i128 {
  spec miss = half_cents - result * 200

  // It's whole lots, and misses by half of one at most. By just a half, it's the smaller trade.
  claim result % lot == 0
  claim -100 * lot <= miss <= 100 * lot
  claim if miss == 100 * lot { result >= 0 }
  claim if miss == -100 * lot { result <= 0 }

  // So nothing is traded for what a trade has left.
  claim if -100 * lot <= half_cents <= 100 * lot { result == 0 }

  one_lot = i128(lot) * half_cents_in_one
  lots = (half_cents.abs() + one_lot / 2 - 1) / one_lot
  if half_cents < 0 { -lots * lot } else { lots * lot }
}
