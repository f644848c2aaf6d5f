// A buffer for output, and amounts of money written several digits at a time.
import ./money { Cents }

// The first `size` of the bytes have been written.
pub type Output { bytes: List<u8>, size: Size = 0 } where size <= bytes.size

pub fn Output.new(expected_size: Size) -> Output {
  var bytes = List<u8>()
  bytes.reserve(expected_size)
  Output { bytes }
}

pub fn Output.into_bytes(take self) -> List<u8> {
  size = @size
  var bytes = take @bytes
  bytes.truncate(size)
  bytes
}

// Lets `write` use up to `room` bytes, and keeps as many as it returns.
pub inline fn Output.add_with(edit self, room: Size, write: fn(edit [u8]) -> Size) {
  if @bytes.size - @size < room { @grow(room) }
  @size += write(edit @bytes[@size..@size + room])
}

// Growing a little at a time leaves the new bytes in the nearest cache.
fn Output.grow(edit self, room: Size) {
  claim @bytes.size - @size >= room

  @bytes.grow_by(room + 4096, 0)
}

pub inline fn Output.add(edit self, text: [u8]) {
  @add_with(text.size, (edit room) => {
    room.copy_from(text)
    text.size
  })
}

// Adds the first `size` bytes of `padded`. It's quicker to copy a whole vector than just those.
pub inline fn Output.add_padded(edit self, width: Size, padded: [u8], size: Size) {
  if size > width { return @add(padded[..size]) }
  @add_with(width, (edit room) => {
    room.copy_from(padded[..width])
    size
  })
}

// Adds the first `size` of the bytes that this number would store.
pub inline fn Output.add_word(edit self, bytes: u64, size: Size) {
  require size <= 8

  @add_with(8, (edit room) => {
    room.store_le64(0, bytes)
    size
  })
}

// Adds an amount with no padding, and one more byte. A total can be far above any month's amount.
pub inline fn Output.add_amount(edit self, cents: Int, after: u8) {
  if not (0 <= cents < 1_000_000_000) { return @add_large_amount(cents, after) }
  @add_with(16, (edit room) => {
    digits = padded(cents / 1000) >> 8
    blanks = ((digits ^ 0x20_2020_2020_2020) | 1 << 56).trailing_zeros() / 8
    room.store_le64(0, digits >> (8 * blanks))
    room.store_le64(7 - blanks, u64(last_digits[cents % 1000]) | u64(after) << 32)
    12 - blanks
  })
}

fn Output.add_large_amount(edit self, cents: Int, after: u8) {
  @add("{money.Hundredths.units(cents)}")
  @add([after])
}

// Adds a whole number with no padding, and one more byte.
pub inline fn Output.add_count(edit self, count: Size, after: u8) {
  require count < 1_000_000

  digits = (padded(count) | u64('0') << 56) >> 8  // This turns the last space of a 0 into a digit.
  blanks = (digits ^ 0x20_2020_2020_2020).trailing_zeros() / 8
  @add_word((digits | u64(after) << 56) >> (8 * blanks), 8 - blanks)
}

// This leaves room before the largest amount, 9999999.99.
pub const column_width = 12

// Writes an amount that's below `no_limit` at the right of the column that starts at `at`.
pub inline fn put_amount(edit room: [u8], at: Size, cents: Cents) {
  require at + column_width <= room.size

  room.store_le64(at, padded(cents / 1000))
  room.store_le32(at + 8, last_digits[Int(cents % 1000)])
}

pub const short_limit = 10_000_00

// Does the same as `put_amount`, with no branch.
pub inline fn put_short_amount(edit room: [u8], at: Size, cents: Cents) {
  require at + column_width <= room.size, cents < short_limit

  room.store_le64(at, space_padded[Int(cents / 1000)])
  room.store_le32(at + 8, last_digits[Int(cents % 1000)])
}

// Returns a number at the right of eight bytes, which are all spaces for 0.
pub inline fn padded(number: Size) -> u64 {
  require number < 1_000_000

  if number < 1000 { return space_padded[number] }
  space_padded[number / 1000] >> 24 | u64(zero_padded[number % 1000]) << 40
}

// Returns up to eight bytes as the number that would store them.
pub fn word(text: Str) -> u64 { text.bytes.load_le64_padded() }

fn table_of<T: Plain>(zero: T, entry: fn(Int) -> T) -> [T; 1000] {
  var entries = [zero; 1000]
  for number in 0..1000 { entries[number] = entry(number) }
  entries
}

type ThreeBytes = u32 where it < 1 << 24

const space_padded = table_of(u64(0), n => word((if n == 0 { "" } else { "{n}" }).pad_start(8)))
const zero_padded = table_of(ThreeBytes(0), n => ThreeBytes(u32(word(n.zero_pad(3)))))
const last_digits = table_of(u32(0), n => u32(word("{n / 100}.{(n % 100).zero_pad(2)}")))
