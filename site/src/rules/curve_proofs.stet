// Why adding a longer bond leaves the curve before it as it was.
part of curve

proof fn extending_keeps_discounts(short: [Segment], long: [Segment], day: Int) {
  require 0 < short.size <= long.size, identical(short, long[..short.size])
  require day <= end_day(short)

  claim position_on(long, day) == position_on(short, day)
  claim identical(log_discount(long, day), log_discount(short, day))
}

proof fn extending_keeps_value(short: [Segment], long: [Segment], flows: [Flow]) {
  require 0 < short.size <= long.size, identical(short, long[..short.size])
  require every flow in flows { flow.day <= end_day(short) }

  claim identical(value(long, flows), value(short, flows))

  prove every flow in flows {
    identical(log_discount(long, flow.day), log_discount(short, flow.day))
  } by {
    extending_keeps_discounts(short, long, flow.day)
  }
}

proof fn extending_keeps_prices(segments: [Segment], added: Segment) {
  require segments.size < Size.max_items()
  require are_joined(segments), every segment in segments { reprices(segments, segment.bond) }

  claim every segment in segments { reprices(segments + [added], segment.bond) }

  prove every segment in segments { segment.end_day() <= end_day(segments) }
  prove every segment in segments { reprices(segments + [added], segment.bond) } by {
    extending_keeps_value(segments, segments + [added], segment.bond.flows)
  }
}
