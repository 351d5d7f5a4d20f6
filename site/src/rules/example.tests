import ./kinks

test "on any day, the example has one doubtful quote, and it's the mistyped one" (today: Day) {
  // Any later, and the longest bond would mature after the last date that can be typed.
  if today.year > 2168 { return }
  built = quotes.curve_of(example_sheet(today))
  expect built.segments.size == bonds.size
  expect kinks.find_doubts(built, 0.005).map(doubt => doubt.bond_id) == [mistyped_row]
}
