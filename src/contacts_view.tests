test "the printed range takes in all of the distances, and little more" (start: u16, width: u16) {
  (low, high) = (F64(start % 30_000), F64(start % 30_000 + 1) + F64(width % 30_000))
  (first, some(last)) = range_text((low, high)).cut_text("–") else panic("it has two ends")
  shown_low = first.to_float() else panic("it's a number")
  expect shown_low <= low / 1000.0
  if low <= 22_000.0 { expect low / 1000.0 - shown_low < precision(low) }
  if high > 22_000.0 {
    expect last == "23+"
  } else {
    shown_high = last.to_float() else panic("it's a number")
    expect 0.0 <= shown_high - high / 1000.0 < precision(high)
  }
}

// In kilometers.
fn precision(meters: F64) -> F64 {
  if meters < 10_000.0 { 0.1 } else { 1.0 }
}
