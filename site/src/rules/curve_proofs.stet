// Why adding a longer bond leaves the curve before it as it was, why the bonds' ids make no
// difference to it, and why no bond is passed over.
part of curve

proof fn extending_keeps_discounts(short: [Segment], long: [Segment], day: Int) {
  require 0 < short.size <= long.size, identical(short, long[..short.size])
  require day <= end_day(short)

  claim position_on(long, day) == position_on(short, day)
  claim identical(log_discount(long, day), log_discount(short, day))
}

proof fn extending_keeps_value(short: [Segment], long: [Segment], flows: [Flow]) {
  require 0 < short.size <= long.size, identical(short, long[..short.size])
  require every flow in flows { flow.day <= end_day(short) }

  claim identical(value(long, flows), value(short, flows))
}

proof fn extending_keeps_prices(segments: [Segment], added: Segment) {
  require segments.size < Size.max_items()
  require are_joined(segments), every segment in segments { reprices(segments, segment.bond) }

  claim every segment in segments { reprices(segments + [added], segment.bond) }

  prove every segment in segments { reprices(segments + [added], segment.bond) } by {
    extending_keeps_value(segments, segments + [added], segment.bond.flows)
  }
}

proof fn nothing_is_added_between(bonds: [Bond], from: Int, to: Int) {
  require 0 <= from <= to <= Int.max_value()
  require every bond in bonds { not (from < bond.maturity_day <= to) }

  claim identical(built_through(bonds, to), built_through(bonds, from))

  if from < to { nothing_is_added_between(bonds, from, to - 1) }
}

proof fn building_only_appends(bonds: [Bond], from: Int, to: Int) {
  require 0 <= from <= to <= Int.max_value()

  spec (short, long) = (built_through(bonds, from), built_through(bonds, to))

  claim short.size <= long.size and identical(short, long[..short.size])
  claim every i in short.size..long.size { long[i].end_day() > from }

  if from < to { building_only_appends(bonds, from, to - 1) }
}

spec fn unnumbered(segment: Segment) -> Segment {
  Segment { ..segment, bond: segment.bond.unnumbered() }
}

spec fn differ_only_in_ids(a: [Segment], b: [Segment]) -> Bool {
  a.size == b.size and every i in 0..a.size { identical(unnumbered(a[i]), unnumbered(b[i])) }
}

spec fn are_alike(a: Segment?, b: Segment?) -> Bool {
  match (a, b) {
    (some(one), some(other)) => identical(unnumbered(one), unnumbered(other))
    (none, none) => true
    else => false
  }
}

proof fn ids_change_no_rate(a: [Segment], b: [Segment], day: Int) {
  require differ_only_in_ids(a, b)

  claim end_day(a) == end_day(b) and position_on(a, day) == position_on(b, day)
  claim identical(log_discount(a, day), log_discount(b, day))
}

proof fn ids_change_no_value(a: [Segment], b: [Segment], flows: [Flow]) {
  require differ_only_in_ids(a, b)

  claim identical(value(a, flows), value(b, flows))

  prove every flow in flows { identical(flow_value(a, flow), flow_value(b, flow)) }
}

proof fn ids_change_no_proposal(a: [Segment], b: [Segment], one: Bond, other: Bond) {
  require differ_only_in_ids(a, b), identical(one.unnumbered(), other.unnumbered())

  claim are_alike(proposed_segment(a, one), proposed_segment(b, other))

  ids_change_no_rate(a, b, end_day(a))
  ids_change_no_value(a, b, one.flows.filter(flow => flow.day <= end_day(a)))
}

proof fn ids_change_no_fit(a: [Segment], b: [Segment], one: Bond, other: Bond) {
  require a.size < Size.max_items()
  require differ_only_in_ids(a, b), identical(one.unnumbered(), other.unnumbered())

  claim are_alike(fitted(a, one), fitted(b, other))

  ids_change_no_proposal(a, b, one, other)
  if proposed_segment(a, one) is some(x) and proposed_segment(b, other) is some(y) {
    ids_change_no_value(a + [x], b + [y], one.flows)
  }
}

proof fn ids_change_no_choice(a: [Segment], b: [Segment], ones: [Bond], others: [Bond]) {
  require a.size < Size.max_items(), differ_only_in_ids(a, b)
  require identical(ones.map(bond => bond.unnumbered()), others.map(bond => bond.unnumbered()))

  claim are_alike(first_that_fits(a, ones), first_that_fits(b, others))

  map_is(ones, bond => bond.unnumbered())
  map_is(others, bond => bond.unnumbered())
  prove every i in 0..ones.size { are_alike(fitted(a, ones[i]), fitted(b, others[i])) } by {
    ids_change_no_fit(a, b, ones[i], others[i])
  }
}

proof fn same_bonds_build_the_same(a: [Bond], b: [Bond], day: Int) {
  require 0 <= day <= 7_000_000
  require every short in 1..=day { identical(quoted_for(a, short), quoted_for(b, short)) }

  claim built_through(a, day).size <= day
  claim differ_only_in_ids(built_through(a, day), built_through(b, day))

  if day > 0 {
    same_bonds_build_the_same(a, b, day - 1)
    ids_change_no_choice(
      built_through(a, day - 1),
      built_through(b, day - 1),
      maturing_on(a, day),
      maturing_on(b, day),
    )
  }
}

proof fn shorter_segments_are_built_first(bonds: [Bond], from: Int, to: Int) {
  require 0 <= from <= to <= Int.max_value()

  claim identical(
    built_through(bonds, to).filter(segment => segment.end_day() <= from),
    built_through(bonds, from),
  )

  if from < to { shorter_segments_are_built_first(bonds, from, to - 1) }
}

proof fn a_good_bond_takes_its_day(bonds: [Bond], position: Int) {
  require 0 <= position < bonds.size

  spec day = bonds[position].maturity_day
  spec shorter = built_through(bonds, day - 1)

  require shorter.size <= Size.max_items()
  require fitted(shorter, bonds[position]) is not none

  claim built_through(bonds, day).last() is some(segment)
    and segment.end_day() == day
    and any earlier in 0..=position { identical(segment.bond, bonds[earlier]) }
}
