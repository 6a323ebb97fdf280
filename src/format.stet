// How numbers are shown. Floats are only ever used for showing.

const eighths = ["", "▏", "▎", "▍", "▌", "▋", "▊", "▉"]

// Returns a time such as "41m 05s" or "3h 00m 09s".
pub fn time(seconds: Int) -> Text {
  require seconds >= 0

  (hours, minutes, rest) = (seconds / 3600, seconds / 60 % 60, (seconds % 60).zero_pad(2))
  if hours > 0 { "{hours}h {minutes.zero_pad(2)}m {rest}s" } else { "{minutes}m {rest}s" }
}

// Returns panels per hour, with at least four digits that matter.
pub fn output(panels: Int, seconds: Int) -> Text {
  require panels >= 1, seconds >= 1

  per_hour = F64(panels) * 3600.0 / F64(seconds)
  var places = 3
  while per_hour * F64(10).powi(places) < 1000.0 { places += 1 }
  per_hour.to_fixed(places)
}

pub fn percent(part: Int, whole: Int) -> Text { "{(100.0 * F64(part) / F64(whole)).to_fixed(1)}%" }

// Returns a bar that's `width` columns long if `part` is the whole.
pub fn bar(part: Int, whole: Int, width: Int) -> Text {
  require 0 <= part <= whole, whole >= 1

  length = scale(part, whole, 8 * width)
  "█".repeat(length / 8) + eighths[length % 8]
}

// Returns `part / whole` of `size`, rounded down.
pub fn scale(part: Int, whole: Int, size: Int) -> Int { Int(i128(part) * size / whole) }
