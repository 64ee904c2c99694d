// Turns numbers and lists into words.

pub fn signed(number: Int) -> Text {
  if number > 0 { "+{number}" } else { "{number}" }
}

expect [signed(3), signed(0), signed(-3)] == ["+3", "0", "-3"]
