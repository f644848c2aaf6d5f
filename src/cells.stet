// Reads a batch a column at a time, in vector loops. Only the usual spelling of each value is read
// here. Any other cell is `unusual`, and its row is left to the library to read or refuse.
part proofs/cells

import csv
import masks
import time { Date, YearMonth }
import ./money { no_limit }
import ./papers
import ./payments
import ./pieces { Piece }
import ./scan { Batch, ColumnCount, ColumnNumber, RowCount, batch_size }
import ./spelling { ends_at, number_in, spells_cents, spells_date, spells_month, spells_word }

// A value for each row. Those after the batch's last row mean nothing.
pub type Column = [Value; batch_size]
pub type Value = u32 where it <= unusual

pub const blank = no_limit
pub const unusual = no_limit + 1

// Returns where each of these columns is, and then how many there are in all. Returns none unless
// the header plainly has each of them once.
pub fn find_columns<n>(piece: Piece, wanted: [Str; n]) -> ([ColumnNumber; n], ColumnCount)? {
  var reader = csv.named_reader(piece.header, ',') catch _ { return none }
  if (reader.next() catch _ { true }) { return none }
  names = reader.names.map(name => name.trim_chars(spaces))
  if Set.of(names).size != Set.of(reader.names).size { return none }
  count = try ColumnCount.of(names.size)
  var found = [ColumnNumber(0); n]
  for at, name in wanted { found[at] = try names.find(name) }
  (found, count)
}

const spaces = ascii_set(" \t")

// Months count from the year 0, and a date is its month's number and then five bits for its day.
// Those are 0 if only the month is known.
pub fn month_number(month: YearMonth) -> Value { u32(12 * month.year + month.month - 1) }

pub fn date_number(date: Date) -> Value { month_number(date.year_month()) * 32 + u32(date.day) }

// The first eight bytes of each cell in a column, as numbers. They run on into later cells.
type Words = [u64; batch_size]

spec fn has_bytes(word: u64, bytes: [u8], at: Int) -> Bool {
  has_four(low_half(word), bytes, at) and has_four(high_half(word), bytes, at + 4)
}

spec fn has_four(half: u32, bytes: [u8], at: Int) -> Bool {
  0 <= at <= bytes.size - 4
    and half & 255 == bytes[at]
    and half >> 8 & 255 == bytes[at + 1]
    and half >> 16 & 255 == bytes[at + 2]
    and half >> 24 == bytes[at + 3]
}

inline fn gather(batch: Batch, column: ColumnNumber, edit words: Words) {
  claim every row in 0..batch.row_count {
    has_bytes(words[row], batch.bytes, batch.start(row, column))
  }

  for row in 0..batch.row_count { words[row] = batch.bytes.load_le64(batch.start(row, column)) }
}

// Also gathers the four bytes after those.
inline fn gather_long(
  batch: Batch,
  column: ColumnNumber,
  edit words: Words,
  edit rests: [u32; batch_size],
) {
  claim every row in 0..batch.row_count {
    start = batch.start(row, column)
    has_bytes(words[row], batch.bytes, start) and has_four(rests[row], batch.bytes, start + 8)
  }

  for row in 0..batch.row_count {
    start = batch.start(row, column)
    (words[row], rests[row]) = (batch.bytes.load_le64(start), batch.bytes.load_le32(start + 8))
  }
}

inline fn gather_sized(
  batch: Batch,
  column: ColumnNumber,
  edit words: Words,
  edit sizes: [u32; batch_size],
) {
  claim every row in 0..batch.row_count {
    start = batch.start(row, column)
    has_bytes(words[row], batch.bytes, start) and start + sizes[row] == batch.end(row, column)
  }

  for row in 0..batch.row_count {
    start = batch.start(row, column)
    words[row] = batch.bytes.load_le64(start)
    sizes[row] = u32(batch.end(row, column) - start)
  }
}

// A loop over this many rows has none left over from its vectors.
pub inline fn whole_vectors(batch: Batch) -> RowCount { (batch.row_count + 15) / 16 * 16 }

inline fn low_half(word: u64) -> u32 { u32(word & 0xffff_ffff) }

inline fn high_half(word: u64) -> u32 { u32(word >> 32) }

inline fn ends_cell(byte: u32) -> Bool { (byte == ',') | (byte == '\n') | (byte == '\r') }

// XOR with this turns each digit into its value.
const zeros: u32 = 0x3030_3030

inline fn are_digits(values: u32) -> Bool {
  (((values & 0x7f7f_7f7f) + 0x7676_7676) | values) & 0x8080_8080 == 0
}

// These take the values of digits, with the first in the lowest byte.
inline fn two_digits(values: u32) -> u32 { (values & 15) * 10 + (values >> 8 & 15) }

inline fn four_digits(values: u32) -> u32 { two_digits(values) * 100 + two_digits(values >> 16) }

// Reads `2021-07` from the first seven bytes.
inline fn year_month(word: u64) -> Value {
  (year, rest) = (low_half(word) ^ zeros, high_half(word))
  month_digits = (rest ^ zeros) >> 8 & 0xffff
  month = two_digits(month_digits)
  is_usual =
    are_digits(year) & (rest & 255 == '-') & are_digits(month_digits) & (month != 0) & (month <= 12)
  number = four_digits(year) * 12 + max(month, 1) - 1
  if is_usual { number } else { unusual }
}

pub spec fn is_month(value: Value, bytes: [u8], at: Int) -> Bool {
  if value == blank {
    ends_at(bytes, at)
  } else {
    value == unusual
      or (value < 12 * 10_000 and spells_month(bytes, at, value) and ends_at(bytes, at + 7))
  }
}

pub simd fn months(batch: Batch, column: ColumnNumber, edit values: Column) {
  claim every row in 0..batch.row_count {
    is_month(values[row], batch.bytes, batch.start(row, column))
  }

  var words = [u64(0); batch_size]
  gather(batch, column, edit words)
  for row in 0..whole_vectors(batch) { values[row] = month_of(words[row]) }
  prove every row in 0..batch.row_count {
    is_month(month_of(words[row]), batch.bytes, batch.start(row, column))
  } by {
    reads_month(words[row], batch.bytes, batch.start(row, column))
  }
}

inline fn month_of(word: u64) -> Value {
  month = year_month(word)
  whole = if ends_cell(high_half(word) >> 24) { month } else { unusual }
  if ends_cell(low_half(word) & 255) { blank } else { whole }
}

pub spec fn is_date(value: Value, bytes: [u8], at: Int) -> Bool {
  if value == blank {
    ends_at(bytes, at)
  } else {
    value == unusual
      or (spells_date(bytes, at, value) and ends_at(bytes, at + 10))
      or (value % 32 == 0 and spells_month(bytes, at, value / 32) and ends_at(bytes, at + 7))
  }
}

// Reads a date, or just a month. A leap day is left to the library.
pub simd fn dates(batch: Batch, column: ColumnNumber, edit values: Column) {
  claim every row in 0..batch.row_count {
    is_date(values[row], batch.bytes, batch.start(row, column))
  }

  var words = [u64(0); batch_size], rests = [u32(0); batch_size]
  gather_long(batch, column, edit words, edit rests)
  for row in 0..whole_vectors(batch) {
    invariant every done in 0..row { values[done] == date_of(words[done], rests[done]) }

    values[row] = date_of(words[row], rests[row])
  }

  prove every row in 0..batch.row_count {
    is_date(values[row], batch.bytes, batch.start(row, column))
  } by {
    reads_date(words[row], rests[row], batch.bytes, batch.start(row, column))
  }
}

inline fn date_of(word: u64, rest: u32) -> Value {
  number = year_month(word)
  month = two_digits(high_half(word) >> 8)
  last_day = if month == 2 { 28 } else { 30 + ((month + (month >> 3)) & 1) }
  day_digits = (rest ^ zeros) & 0xffff
  day = two_digits(day_digits)
  is_spelled = (high_half(word) >> 24 == '-') & are_digits(day_digits) & ends_cell(rest >> 16 & 255)
  has_no_day = ends_cell(high_half(word) >> 24)
  is_usual = has_no_day | (is_spelled & (day != 0) & (day <= last_day))
  date = if number < 12 * 10_000 {
    number * 32 + if has_no_day { 0 } else { day }
  } else {
    unusual
  }

  if ends_cell(low_half(word) & 255) { blank } else if is_usual { date } else { unusual }
}

pub spec fn is_kind(value: Value, bytes: [u8], at: Int) -> Bool {
  value == unusual
    or (value == kind_number(:base) and spells_word(bytes, at, "base"))
    or (value == kind_number(:notice) and spells_word(bytes, at, "notice"))
    or (value == kind_number(:lease) and spells_word(bytes, at, "lease"))
    or (value == kind_number(:charge) and spells_word(bytes, at, "charge"))
    or (value == kind_number(:statement) and spells_word(bytes, at, "statement"))
}

// Reads each kind of paper as its position among the kinds.
pub simd fn kinds(batch: Batch, column: ColumnNumber, edit values: Column) {
  claim every row in 0..batch.row_count {
    is_kind(values[row], batch.bytes, batch.start(row, column))
  }

  var words = [u64(0); batch_size], rests = [u32(0); batch_size]
  gather_long(batch, column, edit words, edit rests)
  for row in 0..whole_vectors(batch) {
    invariant every done in 0..row { values[done] == kind_of(words[done], rests[done]) }

    values[row] = kind_of(words[row], rests[row])
  }

  prove every row in 0..batch.row_count {
    is_kind(values[row], batch.bytes, batch.start(row, column))
  } by {
    reads_kind(words[row], rests[row], batch.bytes, batch.start(row, column))
  }
}

inline fn kind_of(word: u64, rest: u32) -> Value {
  (front, back) = (low_half(word), high_half(word))
  ends_at_six = ends_cell(back >> 16 & 255)
  is_base = (front == spelled("base")) & ends_cell(back & 255)
  is_lease = (front == spelled("leas")) & (back & 255 == 'e') & ends_cell(back >> 8 & 255)
  is_notice = (front == spelled("noti")) & (back & 0xffff == spelled("ce")) & ends_at_six
  is_charge = (front == spelled("char")) & (back & 0xffff == spelled("ge")) & ends_at_six
  is_statement = (front == spelled("stat"))
    & (back == spelled("emen"))
    & (rest & 255 == 't')
    & ends_cell(rest >> 8 & 255)
  var kind: Value = if is_base { kind_number(:base) } else { unusual }
  kind = if is_lease { kind_number(:lease) } else { kind }
  kind = if is_notice { kind_number(:notice) } else { kind }
  kind = if is_charge { kind_number(:charge) } else { kind }
  if is_statement { kind_number(:statement) } else { kind }
}

pub inline fn kind_number(kind: papers.Kind) -> Value { u32(Int(kind)) }

inline fn spelled(letters: Str) -> u32 { low_half(letters.bytes.load_le64_padded()) }

pub spec fn is_amount(value: Value, bytes: [u8], start: Int, end: Int) -> Bool {
  if value == blank {
    start == end
  } else {
    value == unusual or spells_cents(bytes, start, end, value)
  }
}

// Reads cents from up to eight bytes, such as `1020`, `1020.5` or `1020.50`.
pub simd fn amounts(batch: Batch, column: ColumnNumber, edit values: Column) {
  claim every row in 0..batch.row_count {
    is_amount(values[row], batch.bytes, batch.start(row, column), batch.end(row, column))
  }

  var words = [u64(0); batch_size], sizes = [u32(0); batch_size]
  gather_sized(batch, column, edit words, edit sizes)
  spec loaded = words
  for row in 0..whole_vectors(batch) { words[row] = aligned(words[row], sizes[row]) }
  for row in 0..whole_vectors(batch) { values[row] = amount_of(words[row], sizes[row]) }
  prove every row in 0..batch.row_count {
    values[row] == amount_of(aligned(loaded[row], sizes[row]), sizes[row])
  }

  prove every row in 0..batch.row_count {
    is_amount(values[row], batch.bytes, batch.start(row, column), batch.end(row, column))
  } by {
    reads_amount(loaded[row], sizes[row], batch.bytes, batch.start(row, column))
  }
}

// Drops the bytes after the cell, and pads it with zeros in front.
inline fn aligned(word: u64, size: u32) -> u64 {
  (word ^ 0x3030_3030_3030_3030) <<% Int(64 - 8 * size.clamp(1, 8))
}

inline fn amount_of(word: u64, size: u32) -> Value {
  point: u32 = '.' ^ '0'
  (front, back) = (low_half(word), high_half(word))
  has_two_places = (back >> 8 & 255 == point) & (size >= 4)
  has_one_place = (back >> 16 & 255 == point) & (size >= 3)
  digits = if has_two_places {
    back & 0xffff_00ff
  } else if has_one_place {
    back & 0xff00_ffff
  } else {
    back
  }

  (leading, third, last) = (four_digits(front), two_digits(digits), two_digits(digits >> 16))
  two_places = leading * 1000 + third * 10 + last
  one_place = leading * 10_000 + third * 100 + last * 10
  no_places = if leading < 1000 {
    leading * 1_000_000 + third * 10_000 + last * 100
  } else {
    no_limit
  }

  cents = if has_two_places { two_places } else if has_one_place { one_place } else { no_places }
  is_usual = are_digits(front) & are_digits(digits) & (size <= 8) & (cents < no_limit)
  if size == 0 { blank } else if is_usual { cents } else { unusual }
}

// Marks with 1 each cell that may differ from the one above it, and the others with 0.
pub simd fn changes(batch: Batch, column: ColumnNumber, edit marks: Column) {
  var above = [u8(0); 64]
  for row in 0..batch.row_count {
    start = batch.start(row, column)
    var cell = [u8(0); 64]
    for k in 0..64 { cell[k] = batch.bytes[start + k] }

    // The comma or the LF is compared too, so the two cells end together.
    same_bytes = masks.first_set_bit(masks.bitmask_x64(k => cell[k] != above[k]))
    marks[row] = u32(start + same_bytes < batch.start(row, column + 1))
    above = cell
  }
}

// Lists the rows whose marks aren't 0, and then the batch's row count. Returns how many are marked.
pub inline fn list_marked(
  batch: Batch,
  marks: Column,
  edit rows: [RowCount; batch_size + 1],
) -> Size {
  var count: Size = 0
  for row in 0..batch.row_count {
    rows[count] = row
    count += Int(marks[row] != 0)
  }

  rows[count] = batch.row_count
  count
}

// Returns a name that can be printed, or none if the cell is unusual.
pub inline fn name(batch: Batch, row: RowCount, column: ColumnNumber) -> [u8]? {
  (start, end) = (batch.start(row, column), batch.end(row, column))
  front = batch.bytes[start..start + 32]
  plain = masks.bitmask_x32(k => (front[k] >= ' ') & (front[k] <= '~') & (front[k] != '"'))
  cell = batch.bytes[start..end]
  found = if (~plain).trailing_zeros() >= cell.size { cell } else { try rarer_name(cell) }
  if found.is_empty() or found[0] == ' ' or found[found.size - 1] == ' ' { none } else { found }
}

fn rarer_name(cell: [u8]) -> [u8]? {
  inside = if cell[0] == '"' { cell[1..cell.size - 1] } else { cell }
  if not inside.has('"') and payments.is_name(try inside.utf8()) { inside } else { none }
}
