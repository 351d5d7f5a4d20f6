// Why adding a longer bond leaves the curve before it as it was.
part of curve

proof fn extending_keeps_discounts(short: [Segment], long: [Segment], day: Int) {
  require 0 < short.size <= long.size, identical(short, long[..short.size])
  require day <= end_day(short)

  claim position_on(long, day) == position_on(short, day)
  claim identical(log_discount(long, day), log_discount(short, day))
}

proof fn extending_keeps_value(short: [Segment], long: [Segment], flows: [Flow]) {
  require 0 < short.size <= long.size, identical(short, long[..short.size])
  require every flow in flows { flow.day <= end_day(short) }

  claim identical(value(long, flows), value(short, flows))
}

proof fn extending_keeps_prices(segments: [Segment], added: Segment) {
  require segments.size < Size.max_items()
  require are_joined(segments), every segment in segments { reprices(segments, segment.bond) }

  claim every segment in segments { reprices(segments + [added], segment.bond) }

  prove every segment in segments { reprices(segments + [added], segment.bond) } by {
    extending_keeps_value(segments, segments + [added], segment.bond.flows)
  }
}

proof fn nothing_is_added_between(bonds: [Bond], from: Int, to: Int) {
  require 0 <= from <= to <= Int.max_value()
  require every bond in bonds { not (from < bond.maturity_day <= to) }

  claim identical(built_through(bonds, to), built_through(bonds, from))

  if from < to { nothing_is_added_between(bonds, from, to - 1) }
}

proof fn building_only_appends(bonds: [Bond], from: Int, to: Int) {
  require 0 <= from <= to <= Int.max_value()

  spec (short, long) = (built_through(bonds, from), built_through(bonds, to))

  claim short.size <= long.size and identical(short, long[..short.size])
  claim every i in short.size..long.size { long[i].end_day() > from }

  if from < to { building_only_appends(bonds, from, to - 1) }
}

proof fn same_bonds_build_the_same(a: [Bond], b: [Bond], limit: Int, day: Int) {
  require 0 <= day <= limit <= Int.max_value()
  require identical(
    a.filter(bond => bond.maturity_day <= limit),
    b.filter(bond => bond.maturity_day <= limit),
  )

  claim identical(built_through(a, day), built_through(b, day))

  if day > 0 {
    same_bonds_build_the_same(a, b, limit, day - 1)
    longer_bonds_are_passed_over(a, limit, day)
    longer_bonds_are_passed_over(b, limit, day)
  }
}

proof fn longer_bonds_are_passed_over(bonds: [Bond], limit: Int, day: Int) {
  require day <= limit

  claim identical(
    bonds.filter(bond => bond.maturity_day == day),
    bonds.filter(bond => bond.maturity_day <= limit).filter(bond => bond.maturity_day == day),
  )
}

proof fn segments_end_by(bonds: [Bond], day: Int) {
  require 0 <= day <= Int.max_value()

  claim every segment in built_through(bonds, day) { segment.end_day() <= day }

  if day > 0 { segments_end_by(bonds, day - 1) }
}

proof fn shorter_segments_are_built_first(bonds: [Bond], from: Int, to: Int) {
  require 0 <= from <= to <= Int.max_value()

  claim identical(
    built_through(bonds, to).filter(segment => segment.end_day() <= from),
    built_through(bonds, from),
  )

  if from < to {
    shorter_segments_are_built_first(bonds, from, to - 1)
  } else {
    segments_end_by(bonds, from)
  }
}

proof fn a_good_bond_takes_its_day(bonds: [Bond], position: Int) {
  require 0 <= position < bonds.size

  spec day = bonds[position].maturity_day
  spec shorter = built_through(bonds, day - 1)

  require shorter.size <= Size.max_items()
  require fitted(shorter, bonds[position]) is not none

  claim built_through(bonds, day).last() is some(segment)
    and segment.end_day() == day
    and any earlier in 0..=position { identical(segment.bond, bonds[earlier]) }
}
