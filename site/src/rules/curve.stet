// The interest curve, which is built one maturity at a time.
//
// Between one maturity and the next, the forward rate is flat, and after the last it stays as it
// was. Rates are continuously compounded over years of 365 days, and days count from settlement.
import ./bond { Bond, Flow }
import ./solver { Term }

part curve_proofs

// Prices are shown to four places, so this is far inside what anyone can see.
pub const price_tolerance = 1e-9

// The stretch of the curve that one bond decides: from the maturity before it up to its own.
pub data Segment {
  bond: Bond,
  start_day: Int,
  start_log_discount: F64,
  end_log_discount: F64,
  forward: F64,
}

pub type Curve { pub readonly segments: List<Segment> = [] }
  claim are_joined(@segments)
  // The whole curve reprices every bond that's in it, and not just the one that was added last.
  claim every segment in @segments { reprices(@segments, segment.bond) }

pub fn years(days: Int) -> F64 { F64(days) / 365.0 }

pub fn Segment.end_day(self) -> Int { @bond.maturity_day }

// This measures from the nearer end. After an absurd quote, the other may be so far down that the
// climb from it would lose the digits that a price needs.
fn Segment.log_discount(self, day: Int) -> F64 {
  time = years(day)
  (since, until) = (time - years(@start_day), years(@end_day()) - time)
  if since <= until {
    @start_log_discount - @forward * since
  } else {
    @end_log_discount + @forward * until
  }
}

// Works from the shortest bond to the longest. A bond is left out if no rate gives its price, or if
// one that's listed before it has taken its maturity.
pub fn Curve.new(bonds: [Bond]) -> Curve {
  claim terminates
  claim identical(result.segments, built_through(bonds, Int.max_value()))
  claim every segment in result.segments {
    any bond in bonds { identical(bond, segment.bond) }
  }

  var segments = List<Segment>(), day = 0
  while next_maturity(bonds, day) is some(next) {
    decreases 7_000_000 - day
    invariant are_joined(segments) and end_day(segments) <= day
    invariant day >= 0 and identical(segments, built_through(bonds, day))

    // A new segment starts after the last payment of every earlier bond, so their prices stand.
    invariant every segment in segments { reprices(segments, segment.bond) }
    invariant every segment in segments {
      any bond in bonds { identical(bond, segment.bond) }
    }

    proof nothing_is_added_between(bonds, day, next - 1)
    day = next
    if first_fit(segments, maturing_on(bonds, day)) is some(segment) {
      proof extending_keeps_prices(segments, segment)
      segments.push(segment)
    }
  }

  proof nothing_is_added_between(bonds, day, Int.max_value())
  Curve { segments }
}

// No good bond is left out. If a bond can be fitted after the shorter ones, then its maturity goes
// to it or to one that's listed before it.
pub proof fn good_bonds_are_used(bonds: [Bond], position: Int) {
  require 0 <= position < bonds.size
  require Curve(bonds).has_rate_for(bonds[position])

  claim any segment in Curve(bonds).segments {
    segment.end_day() == bonds[position].maturity_day
      and any earlier in 0..=position { identical(segment.bond, bonds[earlier]) }
  }

  spec day = bonds[position].maturity_day
  shorter_segments_are_built_first(bonds, day - 1, Int.max_value())
  a_good_bond_takes_its_day(bonds, position)
  building_only_appends(bonds, day, Int.max_value())
}

// The segments run from the shortest bond to the longest, and no two end on one day.
pub proof fn maturities_differ(curve: Curve) {
  claim every later, segment in curve.segments {
    every earlier in 0..later { curve.segments[earlier].end_day() < segment.end_day() }
  }
}

// Whether the solver finds a rate that gives the bond's price, after the segments that end earlier.
pub spec fn Curve.has_rate_for(self, bond: Bond) -> Bool {
  fitted(@segments.filter(segment => segment.end_day() <= bond.maturity_day - 1), bond) is not none
}

// If two lists have the same bonds for each day up to `maturity`, where the curve of one has a
// bond, their curves are the same up to there, to the last bit. That covers a long bond's new
// price, coupon or date, and adding or removing one, whatever that does to the others' ids.
pub proof fn long_bonds_leave_the_short_end(
  before: [Bond],
  after: [Bond],
  maturity: Int,
  day: Int,
) {
  require every short in 1..=maturity {
    identical(quoted_for(before, short), quoted_for(after, short))
  }

  require any segment in Curve(before).segments { segment.end_day() == maturity }
  require day <= maturity

  claim identical(Curve(after).discount(day), Curve(before).discount(day))
  claim identical(Curve(after).zero_rate(day), Curve(before).zero_rate(day))
  claim identical(Curve(after).forward_rate(day), Curve(before).forward_rate(day))

  same_bonds_build_the_same(before, after, maturity)
  ids_change_no_rate(built_through(before, maturity), built_through(after, maturity), day)
  building_only_appends(before, maturity, Int.max_value())
  building_only_appends(after, maturity, Int.max_value())
  extending_keeps_discounts(built_through(before, maturity), Curve(before).segments, day)
  extending_keeps_discounts(built_through(after, maturity), Curve(after).segments, day)
}

// The bonds that mature on `day`, in the order that they're listed, apart from their ids.
pub spec fn quoted_for(bonds: [Bond], day: Int) -> [Bond] {
  bonds.filter(bond => bond.maturity_day == day).map(bond => bond.unnumbered())
}

// What 1 that's paid on `day` is worth at settlement.
pub fn Curve.discount(self, day: Int) -> F64 { log_discount(@segments, day).exp() }

// The one rate, from settlement to `day`, that gives its discount factor.
pub fn Curve.zero_rate(self, day: Int) -> F64 {
  if day <= 0 { @forward_rate(day) } else { -log_discount(@segments, day) / years(day) }
}

pub fn Curve.forward_rate(self, day: Int) -> F64 {
  position = @position_on(day) else return 0.0
  @segments[position].forward
}

pub fn Curve.value(self, flows: [Flow]) -> F64 {
  claim identical(result, flows.map(flow => flow.amount * @discount(flow.day)).sum())

  value(@segments, flows)
}

pub fn Curve.clean_price(self, bond: Bond) -> F64 { @value(bond.flows) - bond.accrued }

// The last maturity, or 0 if there's none.
pub fn Curve.end_day(self) -> Int { end_day(@segments) }

// Which segment gives the rate on `day`. It's none only if the curve is empty.
pub fn Curve.position_on(self, day: Int) -> Size? { position_on(@segments, day) }

// Which segment the bond with this id decides, if it's in the curve.
pub fn Curve.position_of(self, bond_id: Int) -> Size? {
  @segments.find_where(segment => segment.bond.id == bond_id)
}

pub fn Curve.bonds(self) -> List<Bond> { @segments.map(segment => segment.bond) }

pub fn Curve.has_same_rates(self, other: Curve) -> Bool {
  @segments.map(segment => (segment.end_day(), segment.forward))
    == other.segments.map(segment => (segment.end_day(), segment.forward))
}

fn next_maturity(bonds: [Bond], day: Int) -> Int? {
  claim if result is some(next) { day < next <= 7_000_000 }
  claim every bond in bonds {
    bond.maturity_day <= day or (result is some(next) and next <= bond.maturity_day)
  }

  bonds.map(bond => bond.maturity_day).filter(maturity => maturity > day).min()
}

fn maturing_on(bonds: [Bond], day: Int) -> List<Bond> {
  bonds.filter(bond => bond.maturity_day == day)
}

fn first_fit(segments: [Segment], bonds: [Bond]) -> Segment? {
  claim if result is some(segment) {
    segment.start_day == end_day(segments)
      and reprices(segments + [segment], segment.bond)
      and any bond in bonds { identical(bond, segment.bond) }
  }

  claim identical(result, first_that_fits(segments, bonds))

  for bond in bonds {
    if fitted(segments, bond) is some(segment) { return segment }
  }

  none
}

// The solver only proposes a rate. It's kept if the longer curve does reprice the bond.
pub fn fitted(segments: [Segment], bond: Bond) -> Segment? {
  claim terminates
  claim never panics
  claim if result is some(segment) {
    segment.start_day == end_day(segments) and identical(segment.bond, bond)
  }

  segment = try proposed_segment(segments, bond)
  if reprices(segments + [segment], bond) { segment } else { none }
}

// The curve so far values the bond's early coupons. The new rate makes the rest of its payments
// worth the rest of its price.
fn proposed_segment(segments: [Segment], bond: Bond) -> Segment? {
  claim if result is some(segment) {
    segment.start_day == end_day(segments) and identical(segment.bond, bond)
  }

  start_day = end_day(segments)
  start_log_discount = log_discount(segments, start_day)
  known = value(segments, bond.flows.filter(flow => flow.day <= start_day))
  later = bond.flows.filter(flow => flow.day > start_day)
  log_left = (bond.dirty_price() - known).ln()
  forward =
    try solver.rate_for_log_value(terms_from(start_day, later), log_left - start_log_discount)

  // Where the discount factor climbs, the price gives its end more exactly than the rate does.
  end_log_discount = if forward < 0.0 {
    log_left - solver.value_at_rate(terms_from(bond.maturity_day, later), forward).ln()
  } else {
    start_log_discount - forward * (years(bond.maturity_day) - years(start_day))
  }

  Segment { bond, start_day, start_log_discount, end_log_discount, forward }
}

fn terms_from(day: Int, flows: [Flow]) -> List<Term> {
  flows.map(flow => Term { wait: years(flow.day) - years(day), amount: flow.amount })
}

pub fn reprices(segments: [Segment], bond: Bond) -> Bool {
  (value(segments, bond.flows) - bond.accrued - bond.clean_price).abs() <= price_tolerance
}

fn value(segments: [Segment], flows: [Flow]) -> F64 {
  flows.map(flow => flow_value(segments, flow)).sum()
}

fn flow_value(segments: [Segment], flow: Flow) -> F64 {
  flow.amount * log_discount(segments, flow.day).exp()
}

fn log_discount(segments: [Segment], day: Int) -> F64 {
  position = position_on(segments, day) else return 0.0
  segments[position].log_discount(day)
}

fn position_on(segments: [Segment], day: Int) -> Size? {
  if segments.is_empty() { return none }
  segments.find_where(segment => day <= segment.end_day()) else (segments.size - 1)
}

fn end_day(segments: [Segment]) -> Int { segments.last()?.end_day() else 0 }

// Each segment begins where the one before it ends, and has some length.
pub spec fn are_joined(segments: [Segment]) -> Bool {
  every i, segment in segments {
    segment.start_day == (if i == 0 { 0 } else { segments[i - 1].end_day() })
      and segment.start_day < segment.end_day()
  }
}

// The segments of the bonds that mature by `day`, found by visiting every day in turn.
pub spec fn built_through(bonds: [Bond], day: Int) -> [Segment] {
  require day <= Int.max_value()
  decreases day

  if day <= 0 { return [] }
  shorter = built_through(bonds, day - 1)
  if shorter.size > Size.max_items() { return shorter }
  added = first_that_fits(shorter, maturing_on(bonds, day)) else return shorter
  shorter + [added]
}

pub spec fn first_that_fits(segments: [Segment], bonds: [Bond]) -> Segment? {
  require segments.size <= Size.max_items()

  claim if result is some(segment) {
    segment.start_day == end_day(segments) and any bond in bonds { identical(bond, segment.bond) }
  }

  fitted(segments, try bonds.first_where(bond => fitted(segments, bond) is not none))
}
