// The numbers that a browser puts beside a list's items.

pub type Format =
  | decimal
  | decimal_leading_zero
  | lower_alpha
  | upper_alpha
  | lower_roman
  | upper_roman

// What an `<ol>` and its items say about their numbers. `values` has each item's `value`.
pub data Counting { start: i32? = none, is_reversed: Bool = false, values: List<i32?> = [] }

// Returns each item's number, by the HTML standard's rules for an ordinal value.
pub fn Counting.ordinals(self) -> List<Int> {
  claim result.size == @values.size
  claim every at, value in @values {
    if value is some(given) {
      result[at] == given
    } else if at > 0 {
      result[at] - result[at - 1] == if @is_reversed { -1 } else { 1 }
    } else if @start is some(start) {
      result[at] == start
    } else {
      result[at] == if @is_reversed { @values.size } else { 1 }
    }
  }

  var next = if @is_reversed { @values.size } else { 1 }
  if @start is some(start) { next = start }

  var ordinals = List<Int>()
  for value in @values {
    if value is some(given) { next = given }
    ordinals.push(next)
    next += if @is_reversed { -1 } else { 1 }
  }

  ordinals
}

// Returns the item's marker without its period. A browser falls back on decimal for a number that
// the format can't write.
pub fn Format.marker(self, ordinal: Int) -> Text {
  match self {
    :decimal_leading_zero if 0 <= ordinal <= 9 => "0{ordinal}"
    :lower_alpha if ordinal >= 1 => letters(ordinal)
    :upper_alpha if ordinal >= 1 => letters(ordinal).upper_ascii()
    :lower_roman if 1 <= ordinal <= 3999 => roman(ordinal)
    :upper_roman if 1 <= ordinal <= 3999 => roman(ordinal).upper_ascii()
    else => "{ordinal}"
  }
}

fn letters(ordinal: Int) -> Text {
  var text = "", left = ordinal
  while left > 0 {
    text = "{Char(u8('a' + (left - 1) % 26))}{text}"
    left = (left - 1) / 26
  }

  text
}

const roman_digits: List<(Int, Text)> = [
  (1000, "m"),
  (900, "cm"),
  (500, "d"),
  (400, "cd"),
  (100, "c"),
  (90, "xc"),
  (50, "l"),
  (40, "xl"),
  (10, "x"),
  (9, "ix"),
  (5, "v"),
  (4, "iv"),
  (1, "i"),
]

fn roman(ordinal: Int) -> Text {
  var text = "", left = ordinal
  for (worth, digit) in roman_digits {
    text.add(digit.repeat(left / worth))
    left %= worth
  }

  text
}
