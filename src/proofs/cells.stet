// Why the arithmetic on whole words reads just what the bytes spell.
part of cells

spec fn byte_of(half: u32, at: Int) -> Int {
  Int(match at {
    0 => half & 255
    1 => half >> 8 & 255
    2 => half >> 16 & 255
    else => half >> 24
  })
}

proof fn digits_are_bytes(values: u32) {
  claim are_digits(values)
    == (byte_of(values, 0) <= 9
      and byte_of(values, 1) <= 9
      and byte_of(values, 2) <= 9
      and byte_of(values, 3) <= 9)
  claim if are_digits(values) {
    two_digits(values) == 10 * byte_of(values, 0) + byte_of(values, 1)
      and two_digits(values >> 16) == 10 * byte_of(values, 2) + byte_of(values, 3)
  }
}

proof fn reads_two(values: u32, bytes: [u8], at: Int) {
  require 0 <= at <= bytes.size - 2, are_digits(values)
  require values & 255 == bytes[at] ^ 48, values >> 8 & 255 == bytes[at + 1] ^ 48
  claim number_in(bytes, at, at + 2) == two_digits(values)
}

proof fn reads_year(half: u32, bytes: [u8], at: Int) {
  require has_four(half, bytes, at), are_digits(half ^ zeros)
  claim number_in(bytes, at, at + 4) == four_digits(half ^ zeros)

  digits_are_bytes(half ^ zeros)
  prove every k in 0..4 { bytes[at + k] == byte_of(half ^ zeros, k) + 48 }
}

proof fn reads_year_month(word: u64, bytes: [u8], at: Int) {
  require has_bytes(word, bytes, at), year_month(word) != unusual
  claim year_month(word) < 12 * 10_000 and spells_month(bytes, at, year_month(word))
  claim two_digits(high_half(word) >> 8) == year_month(word) % 12 + 1

  reads_year(low_half(word), bytes, at)
  reads_two((high_half(word) ^ zeros) >> 8 & 0xffff, bytes, at + 5)
  prove two_digits(high_half(word) >> 8) == two_digits((high_half(word) ^ zeros) >> 8 & 0xffff)
}

proof fn reads_month(word: u64, bytes: [u8], at: Int) {
  require has_bytes(word, bytes, at)
  claim is_month(month_of(word), bytes, at)

  if year_month(word) != unusual { reads_year_month(word, bytes, at) }
}

proof fn reads_date(word: u64, rest: u32, bytes: [u8], at: Int) {
  require has_bytes(word, bytes, at), has_four(rest, bytes, at + 8)
  claim is_date(date_of(word, rest), bytes, at)

  if year_month(word) != unusual { reads_year_month(word, bytes, at) }
  if are_digits((rest ^ zeros) & 0xffff) { reads_two((rest ^ zeros) & 0xffff, bytes, at + 8) }
}

proof fn reads_kind(word: u64, rest: u32, bytes: [u8], at: Int) {
  require has_bytes(word, bytes, at), has_four(rest, bytes, at + 8)
  claim is_kind(kind_of(word, rest), bytes, at)
}

// The digit at this place among the last eight of a cell, which has zeros in front of it.
spec fn digit_at(bytes: [u8], start: Int, size: Int, place: Int) -> Int {
  at = start + size - 8 + place
  if start <= at and 0 <= at < bytes.size { Int(bytes[at] ^ 48) } else { 0 }
}

proof fn aligns(word: u64, size: u32, bytes: [u8], start: Int) {
  require has_bytes(word, bytes, start), 1 <= size <= 8
  claim every at in 0..4 {
    byte_of(low_half(aligned(word, size)), at) == digit_at(bytes, start, size, at)
      and byte_of(high_half(aligned(word, size)), at) == digit_at(bytes, start, size, at + 4)
  } by {
    cases size
  }
}

// The number that the first so many of those places spell.
spec fn leading(bytes: [u8], start: Int, size: Int, count: Int) -> Int {
  if count <= 0 {
    0
  } else {
    10 * leading(bytes, start, size, count - 1) + digit_at(bytes, start, size, count - 1)
  }
}

proof fn leading_is_number(bytes: [u8], start: Int, size: Int, count: Int) {
  require 0 <= start, 1 <= size <= 8, start + size <= bytes.size, 0 <= count <= 8
  require every place in 0..count { digit_at(bytes, start, size, place) <= 9 }
  claim number_in(bytes, start, start + size - 8 + count) == leading(bytes, start, size, count)
  claim leading(bytes, start, size, count) >= 0

  if count > 0 { leading_is_number(bytes, start, size, count - 1) }
}

// A point, with its bits flipped as a digit's are.
spec fn is_point(digit: Int) -> Bool { digit == 30 }

proof fn adds_digits(word: u64, size: u32) {
  require amount_of(word, size) < blank

  spec front = low_half(word)
  spec back = high_half(word)
  spec five = 10_000 * byte_of(front, 0)
    + 1000 * byte_of(front, 1)
    + 100 * byte_of(front, 2)
    + 10 * byte_of(front, 3)
    + byte_of(back, 0)
  spec sixth = byte_of(back, 1)
  spec seventh = byte_of(back, 2)
  spec last = byte_of(back, 3)
  claim 1 <= size <= 8 and byte_of(back, 0) <= 9 and last <= 9
  claim every at in 0..4 { byte_of(front, at) <= 9 }
  claim if is_point(sixth) {
    size >= 4 and seventh <= 9 and amount_of(word, size) == 100 * five + 10 * seventh + last
  } else if is_point(seventh) {
    size >= 3 and sixth <= 9 and amount_of(word, size) == 1000 * five + 100 * sixth + 10 * last
  } else {
    sixth <= 9
      and seventh <= 9
      and amount_of(word, size) == 100_000 * five + 10_000 * sixth + 1000 * seventh + 100 * last
  }

  digits_are_bytes(front)
  digits_are_bytes(back)
  digits_are_bytes(back & 0xffff_00ff)
  digits_are_bytes(back & 0xff00_ffff)
  prove every at in 0..4 {
    byte_of(back & 0xffff_00ff, at) == (if at == 1 { 0 } else { byte_of(back, at) })
      and byte_of(back & 0xff00_ffff, at) == (if at == 2 { 0 } else { byte_of(back, at) })
  }
}

proof fn flips_back(byte: u8) {
  claim if byte ^ 48 <= 9 { byte == (byte ^ 48) + 48 }
  claim if is_point(byte ^ 48) { byte == '.' }
}

proof fn reads_amount(word: u64, size: u32, bytes: [u8], start: Int) {
  require has_bytes(word, bytes, start)
  claim is_amount(amount_of(aligned(word, size), size), bytes, start, start + size)

  (cents, end) = (amount_of(aligned(word, size), size), start + size)
  if cents < blank {
    adds_digits(aligned(word, size), size)
    aligns(word, size, bytes, start)
    unfold leading(bytes, start, size, 8) 9
    flips_back(bytes[end - 1])
    if is_point(digit_at(bytes, start, size, 5)) {
      leading_is_number(bytes, start, size, 5)
      flips_back(bytes[end - 2])
      flips_back(bytes[end - 3])
      prove number_in(bytes, end - 2, end)
        == 10 * digit_at(bytes, start, size, 6) + digit_at(bytes, start, size, 7)
    } else if is_point(digit_at(bytes, start, size, 6)) {
      leading_is_number(bytes, start, size, 6)
      flips_back(bytes[end - 2])
      prove number_in(bytes, end - 1, end) == digit_at(bytes, start, size, 7)
    } else {
      leading_is_number(bytes, start, size, 8)
    }
  }
}
