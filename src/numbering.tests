expect Counting { values: [none, none] }.ordinals() == [1, 2]
expect Counting { start: -1, values: [none, none, 7, none] }.ordinals() == [-1, 0, 7, 8]
expect Counting { is_reversed: true, values: [none, none, none] }.ordinals() == [3, 2, 1]
expect Counting { start: 1, is_reversed: true, values: [none, 9, none] }.ordinals() == [1, 9, 8]

test "letters carry on after z" {
  expect [1, 26, 27, 52, 702, 703].map(ordinal => Format.lower_alpha.marker(ordinal))
    == ["a", "z", "aa", "az", "zz", "aaa"]
  expect Format.upper_alpha.marker(28) == "AB"
}

test "a number can be written as a Roman numeral" {
  expect [4, 9, 14, 49, 1994, 3999].map(ordinal => Format.upper_roman.marker(ordinal))
    == ["IV", "IX", "XIV", "XLIX", "MCMXCIV", "MMMCMXCIX"]
}

test "a number that the format can't write is shown in decimal" {
  expect Format.lower_alpha.marker(0) == "0" and Format.lower_roman.marker(4000) == "4000"
  expect Format.decimal_leading_zero.marker(7) == "07"
  expect Format.decimal_leading_zero.marker(10) == "10"
}

test "two numbers never share a marker" (format: Format, a: i32, b: i32) {
  expect (format.marker(a) == format.marker(b)) == (a == b)
}
