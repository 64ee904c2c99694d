import ./reading { is_change, is_rounded }

expect [signed(3), signed(0), signed(-3)] == ["+3", "0", "-3"]

expect [rounded(0), rounded(1120), rounded(30), rounded(-30), rounded(-2), rounded(238)]
  == ["0.0", "9.3", "0.3", "-0.3", "0.0", "2.0"]

expect [exact(0), exact(240), exact(1120), exact(-50), exact(-300)]
  == ["0", "2", "9 1/3", "-5/12", "-2 1/2"]

expect [listed([]), listed(["a"]), listed(["a", "b"]), listed(["a", "b", "c"])]
  == ["", "a", "a and b", "a, b and c"]

expect listed(["a", "b", "c"], "or") == "a, b or c"

expect indented("a\nb\n") == "  a\n  b\n"

test "an exact share reads back as the same amount" (share: i32) {
  text = exact(share)
  var size = 0
  for part in text.trim_prefix("-").words() {
    (top, bottom) = part.cut('/')
    numerator = top.to_int() else panic("not a number")
    denominator = (bottom else "1").to_int() else panic("not a number")
    expect 120 % denominator == 0
    size += numerator * 120 / denominator
  }

  expect share == if text.starts_with("-") { -size } else { size }
}

test "a rounded share is the nearest tenth, however large" (share: i32) {
  expect is_rounded(rounded(share), share)
}

test signed_change {
  0  => "0.0"
  2  => "+1/60"
  -4 => "-1/30"
  5  => "+1/24"
  6  => "+0.1"
  -6 => "-0.1"
}

test "a change is shown as zero only if it is zero, however small or large" (large: i32) {
  expect is_change(signed_change(large), large)
  for small in -240..=240 { expect is_change(signed_change(small), small) }
}
