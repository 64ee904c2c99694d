// Helpers that read the screen as a player would. They share no code with what prints it.

// The cooks in the order of their seats.
pub const cook_names: List<Text> = ["You", "Magda", "Otto", "Fenna", "Bram"]

// The cells in a row of a table. Two spaces or more part one from the next.
pub fn cells_of(line: Str) -> List<Text> {
  line.split_text("  ").filter(cell => not cell.is_blank()).map(cell => "{cell.trim()}")
}

// The rows of the table below a heading.
pub fn rows_below(screen: Str, heading: Str) -> List<List<Text>> {
  lines = screen.lines()
  at = lines.find_where(line => line.contains(heading)) else panic("no heading: {heading}")
  var rows = List<List<Text>>()
  for line in lines[at + 1..] {
    if not line.starts_with("  ") { break }
    rows.push(cells_of(line))
  }

  rows
}

// Reads an amount such as "-9 1/3" as 120ths. A dot stands for nothing.
pub fn in_120ths(amount: Str) -> Int {
  if amount == "." { return 0 }
  if amount.strip_prefix("-") is some(debt) { return -in_120ths(debt) }
  amount.words().list().sum(term => {
    (above, below) = term.cut('/')
    120 * number(above) / number(below else "1")
  })
}

fn number(digits: Str) -> Int { digits.to_int() else panic("not a number: {digits}") }

test in_120ths {
  "0"      => 0
  "."      => 0
  "2/3"    => 80
  "-9 1/3" => -1120
}

// Whether an amount such as "+9.3" is this many 120ths, to the nearest tenth.
pub fn is_rounded(amount: Str, exact: Int) -> Bool {
  tenths = number(amount.replace(".", ""))
  (12 * tenths - exact).abs() <= 6
}

// Whether an amount shows a change of this many 120ths. It has the change's sign, and is the
// nearest tenth unless that's zero. Then it's exact.
pub fn is_change(amount: Str, change: Int) -> Bool {
  if change == 0 { return amount == "0.0" }
  size = amount.strip_prefix(if change > 0 { "+" } else { "-" }) else return false
  if change.abs() >= 6 { return size.contains(".") and is_rounded(amount, change) }
  size.starts_with("1/") and in_120ths(size) == change.abs()
}

// The text with its wrapping undone.
pub fn unwrapped(screen: Str) -> Text { screen.words().list().join(" ") }
