// Turns numbers and lists into words.
import unicode/wrapping
import ./shapley { order_count }

pub fn signed(number: Int) -> Text { with_plus("{number}", number) }

fn with_plus(text: Str, number: Int) -> Text {
  if number > 0 { "+{text}" } else { text }
}

// A share, given in 120ths, to the nearest tenth of a spoonful. Halves round away from zero.
pub fn rounded(share: Int) -> Text {
  tenths = (share.abs() * 10 + order_count / 2) / order_count
  sign = if share < 0 and tenths > 0 { "-" } else { "" }
  "{sign}{tenths / 10}.{tenths % 10}"
}

// A share, given in 120ths, as a whole number and a fraction in lowest terms, such as "9 1/3".
pub fn exact(share: Int) -> Text {
  sign = if share < 0 { "-" } else { "" }
  whole = share.abs() / order_count
  rest = share.abs() % order_count
  if rest == 0 { return "{sign}{whole}" }
  common = rest.gcd(order_count)
  fraction = "{rest / common}/{order_count / common}"
  if whole == 0 { "{sign}{fraction}" } else { "{sign}{whole} {fraction}" }
}

// A change in a share, with its sign. It's rounded, unless that would make it look like no change.
pub fn signed_change(change: Int) -> Text {
  is_rounded_away = change != 0 and rounded(change) == "0.0"
  with_plus(if is_rounded_away { exact(change) } else { rounded(change) }, change)
}

// Joins words as in "onion, carrot and celery".
pub fn listed(items: [Text], link: Str = "and") -> Text {
  if items.size < 2 { return items.join("") }
  "{items[..items.size - 1].join(", ")} {link} {items[items.size - 1]}"
}

pub fn indented(lines: Str) -> Text { lines.lines().map(line => "  {line}\n").join("") }

// Wraps prose to fit a terminal of 80 columns, with room to indent it.
pub fn paragraph(prose: Str) -> Text {
  wrapping.at_spaces(prose, 76.0, word => F64(word.size)).map(line => "{line}\n").join("")
}
