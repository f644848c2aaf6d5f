// Finds where the cells of a piece begin, 64 bytes at a time, and hands them on in batches of rows.
import masks
import ./pieces { Piece, padding }

// The rows have a blank line, or else a mistake. Either way, the library has to read them.
pub data Irregular {}

pub const batch_size = 256

pub type RowCount = Int where 0 <= it <= batch_size
pub type ColumnCount = Size where it > 0

// `starts` has where each cell begins, a row after another, and then where the next row would.
pub data Batch { bytes: [u8], starts: [Size], row_count: RowCount, column_count: ColumnCount }

pub inline fn Batch.row_start(self, row: Size) -> Size { @starts[row * @column_count] }

// Returns where a cell starts and ends, with any quotes but without the CR of a line ending.
pub inline fn Batch.bounds(self, row: Size, column: Size) -> (Size, Size) {
  at = row * @column_count + column
  (start, end) = (@starts[at], @starts[at + 1] - 1)
  if column + 1 < @column_count { return (start, end) }
  (start, end - Int(@bytes[end - 1] == '\r'))
}

// What one block of 64 bytes leaves for the next. `quoted` is all ones inside quotes, and the next
// three have their lowest bit set if they hold for the next byte.
data State {
  at: Size = 0,
  quoted: u64 = 0,
  may_open: u64 = 1,
  must_end_cell: u64 = 0,
  must_be_lf: u64 = 0,
  mistakes: u64 = 0,
  has_quotes_or_crs: Bool = false,
  line_count: Size = 0,
  cell_count: Size = 0,  // This counts the cells that have ended, and aren't in a batch yet.
}

// Visits all the rows, but may fail after it has visited some, whose cells may then be wrong.
pub inline fn each_batch<E>(
  piece: Piece,
  column_count: ColumnCount,
  visit: fn(Batch) fails E | Irregular,
) {
  require column_count > 1

  if piece.bytes[..piece.size].utf8() is none { fail Irregular {} }

  // A very wide file has shorter batches, so that their starts stay in the nearest cache.
  wanted = (2048 / column_count).clamp(1, batch_size) * column_count
  var starts = List.filled(wanted + 2 * padding, Size(0)), state = State {}, rows_seen = 0
  while state.at < piece.size or state.cell_count > 0 {
    state.find_cells(piece.bytes, piece.size, wanted, edit starts)
    row_count = min(state.cell_count, wanted) / column_count
    if row_count == 0 or state.mistakes != 0 { fail Irregular {} }
    for row in 1..=row_count {
      if piece.bytes[starts[row * column_count] - 1] != '\n' { fail Irregular {} }
    }

    visit(Batch { bytes: piece.bytes, starts, row_count, column_count })
    state.cell_count -= row_count * column_count
    starts.copy_items(row_count * column_count, 0, state.cell_count + 1)
    rows_seen += row_count
  }

  // Every row ended a line, so no line ended inside a row.
  is_whole = piece.size == 0 or starts[0] == piece.size
  if rows_seen != state.line_count or not is_whole { fail Irregular {} }
}

// Goes on until `wanted` cells have ended, or the bytes have.
simd fn State.find_cells(edit self, bytes: [u8], size: Size, wanted: Size, edit starts: [Size]) {
  require size + padding <= bytes.size, wanted + 2 * padding <= starts.size

  var state = self
  while state.at < size and state.cell_count < wanted {
    at = state.at
    var block = [u8(0); 64]
    for k in 0..64 { block[k] = bytes[at + k] }
    in_piece = u64.max_value() >> (64 - min(size - at, 64))
    lfs = masks.bitmask_x64(k => block[k] == '\n') & in_piece
    var ends = masks.bitmask_x64(k => block[k] == ',') & in_piece | lfs
    quotes = masks.bitmask_x64(k => block[k] == '"') & in_piece
    crs = masks.bitmask_x64(k => block[k] == '\r') & in_piece

    // Staying on one path for the rest of the piece keeps this branch predictable.
    if state.has_quotes_or_crs | (quotes | crs != 0) {
      state.has_quotes_or_crs = true
      ends &= ~state.check_quotes(quotes, ends, lfs, crs)
    }

    state.may_open = (ends | quotes) >> 63
    state.line_count += (lfs & ends).count_ones()
    put_starts(edit starts[state.cell_count + 1..], at + 1, ends)
    state.cell_count += ends.count_ones()
    state.at += 64
  }

  self = state
}

// Returns the bytes that are inside quotes, and notes any quote or CR that's out of place. A quote
// that's doubled counts as one that closes and one that opens.
inline fn State.check_quotes(edit self, quotes: u64, ends: u64, lfs: u64, crs: u64) -> u64 {
  var inside = quotes
  for step in 0..6 { inside ^= inside <<% (1 << step) }
  inside ^= @quoted
  (closing, line_ending) = (quotes & ~inside, crs & ~inside)
  @mistakes |= quotes & inside & ~((ends | quotes) <<% 1 | @may_open)
  @mistakes |= (closing <<% 1 | @must_end_cell) & ~(ends | quotes | crs)
  @mistakes |= (line_ending <<% 1 | @must_be_lf) & ~lfs
  @quoted = if inside >> 63 == 1 { u64.max_value() } else { 0 }
  (@must_end_cell, @must_be_lf) = (closing >> 63, line_ending >> 63)
  inside
}

// Writes more starts than there usually are, which is quicker than a loop that stops at the last.
inline fn put_starts(edit starts: [Size], first: Size, ends: u64) {
  require starts.size >= 64, first < 1 << 55

  var rest = ends
  for at in 0..10 {
    starts[at] = first + masks.first_set_bit(rest)
    rest = masks.clear_first_set_bit(rest)
  }

  if rest == 0 { return }
  for at in 10..ends.count_ones() {
    starts[at] = first + masks.first_set_bit(rest)
    rest = masks.clear_first_set_bit(rest)
  }
}
