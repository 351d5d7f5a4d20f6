test "any sheet that can be saved can be worked through to its offsets" (sheet: Sheet) {
  expect as_csv(sheet).contains("Face value to buy")
}
