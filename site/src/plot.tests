import ./rules/samples { DrawnBonds, bonds_of, smooth_market }

test "the axes have round labels that don't crowd" {
  frame = Frame.around(Curve(smooth_market()))
  expect frame.rate_ticks().map(tick => tick.label)
    == ["2.50%", "3.00%", "3.50%", "4.00%", "4.50%", "5.00%", "5.50%"]
  expect frame.time_ticks().map(tick => tick.label) == ["3m", "1y", "2y", "5y", "10y", "20y"]
}

test "every rate is inside the frame, however wild the quotes" (drawn: DrawnBonds) {
  curve = Curve(bonds_of(drawn))
  frame = Frame.around(curve)
  for segment in curve.segments {
    expect 0.0 <= frame.y(segment.forward) <= 100.0
    expect 0.0 <= frame.y(curve.zero_rate(segment.end_day())) <= 100.0
    expect frame.day_at(frame.x(segment.end_day()) / 100.0) == segment.end_day()
  }
}
