// What the usual spellings of numbers, months, dates and amounts mean. The quick readers' claims
// refer to these, and none of it is built into the program.

// The number that the bytes from `start` up to `end` spell, or -1 if one of them isn't a digit.
pub spec fn number_in(bytes: [u8], start: Int, end: Int) -> Int {
  decreases end - start

  if end <= start { return 0 }
  if start < 0 or end > bytes.size or not ('0' <= bytes[end - 1] <= '9') { return -1 }
  front = number_in(bytes, start, end - 1)
  if front < 0 { -1 } else { 10 * front + (Int(bytes[end - 1]) - 48) }
}

pub spec fn has_byte(bytes: [u8], at: Int, byte: u8) -> Bool {
  0 <= at < bytes.size and bytes[at] == byte
}

pub spec fn ends_at(bytes: [u8], at: Int) -> Bool {
  has_byte(bytes, at, ',') or has_byte(bytes, at, '\n') or has_byte(bytes, at, '\r')
}

pub spec fn spells_word(bytes: [u8], at: Int, word: Str) -> Bool {
  ends_at(bytes, at + word.size) and every k in 0..word.size { has_byte(bytes, at + k, word[k]) }
}

// Whether the bytes begin like `2021-07`, and that's this many months from the start of the year 0.
pub spec fn spells_month(bytes: [u8], at: Int, number: Int) -> Bool {
  (year, month) = (number_in(bytes, at, at + 4), number_in(bytes, at + 5, at + 7))
  year >= 0
    and has_byte(bytes, at + 4, '-')
    and 1 <= month <= 12
    and number == 12 * year + month - 1
}

// Whether they begin like `2021-07-31`, and that's a real date with this number.
pub spec fn spells_date(bytes: [u8], at: Int, number: Int) -> Bool {
  (month, day) = (number / 32, number % 32)
  spells_month(bytes, at, month)
    and has_byte(bytes, at + 7, '-')
    and number_in(bytes, at + 8, at + 10) == day
    and 1 <= day <= fewest_days(month % 12 + 1)
}

spec fn fewest_days(month: Int) -> Int {
  match month {
    2 => 28
    4 | 6 | 9 | 11 => 30
    else => 31
  }
}

// Whether the cell is like `1020`, `1020.5` or `1020.50`, and that's this many cents.
pub spec fn spells_cents(bytes: [u8], start: Int, end: Int, cents: Int) -> Bool {
  whole = number_in(bytes, start, end)
  (start < end and whole >= 0 and cents == 100 * whole)
    or has_places(bytes, start, end, 1, cents)
    or has_places(bytes, start, end, 2, cents)
}

spec fn has_places(bytes: [u8], start: Int, end: Int, places: Int, cents: Int) -> Bool {
  point = end - places - 1
  (whole, part) = (number_in(bytes, start, point), number_in(bytes, point + 1, end))
  start < point
    and has_byte(bytes, point, '.')
    and whole >= 0
    and part >= 0
    and cents == 100 * whole + if places == 1 { 10 * part } else { part }
}
