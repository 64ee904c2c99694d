// Turns numbers and lists into words.
import ./shapley { order_count }

pub fn signed(number: Int) -> Text { with_plus("{number}", number) }

pub fn with_plus(text: Str, number: Int) -> Text {
  if number > 0 { "+{text}" } else { text }
}

// A share, given in 120ths, to the nearest tenth of a spoonful. Halves round away from zero.
pub fn rounded(share: Int) -> Text {
  tenths = (share.abs() * 10 + order_count / 2) / order_count
  sign = if share < 0 and tenths > 0 { "-" } else { "" }
  "{sign}{tenths / 10}.{tenths % 10}"
}

pub fn indented(lines: Str) -> Text { lines.lines().map(line => "  {line}\n").join("") }

expect [signed(3), signed(0), signed(-3)] == ["+3", "0", "-3"]

expect [rounded(0), rounded(1120), rounded(30), rounded(-30), rounded(-2), rounded(238)]
  == ["0.0", "9.3", "0.3", "-0.3", "0.0", "2.0"]

expect indented("a\nb\n") == "  a\n  b\n"
