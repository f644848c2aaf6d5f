// Finds where the cells of a piece begin, 64 bytes at a time, and hands them on in batches of rows.
import masks
import ./pieces { Piece, padding }

// The rows have a blank line, a row longer than a window, or a mistake. The library reads those.
pub data Irregular {}

// A batch comes from one window of bytes. Its offsets have a range, so loads need no guards.
pub const window_size = 1 << 13
const block_count = window_size / 64

pub type Offset = u16 where it <= window_size + 1

pub const batch_size = 256

pub type RowCount = Int where 0 <= it <= batch_size
pub type ColumnCount = Int where 2 <= it <= window_size
pub type ColumnNumber = Int where 0 <= it < window_size

// `starts` has where each cell begins, a row after another, and then where the next row would.
// `base` is where `bytes` begin in the piece.
pub data Batch {
  bytes: [u8],
  base: Size,
  starts: [Offset],
  row_count: RowCount,
  column_count: ColumnCount,
  has_crs: Bool,
} where bytes.size == padding

// Returns where in the piece a row begins.
pub inline fn Batch.row_start(self, row: RowCount) -> Size { @base + @start(row, 0) }

pub inline fn Batch.start(self, row: RowCount, column: Size) -> Int {
  Int(@starts[row * @column_count + column])
}

// Returns where a cell ends, after any quotes but before the CR of a line ending.
pub inline fn Batch.end(self, row: RowCount, column: ColumnNumber) -> Int {
  end = @start(row, column + 1) - 1
  if @has_crs and column + 1 == @column_count { end - Int(@bytes[end - 1] == '\r') } else { end }
}

// Visits all the rows, but may fail after it has visited some.
pub inline fn each_batch<E>(
  piece: Piece,
  column_count: ColumnCount,
  visit: fn(Batch) fails E | Irregular,
) {
  if piece.bytes[..piece.size].utf8() is none { fail Irregular {} }
  var scanner = Box.of(Scanner {}), base: Size = 0
  while base < piece.size {
    decreases piece.size - base

    bytes = piece.bytes[base..base + padding]
    scanner.classify(bytes, min(piece.size - base, window_size))
    row_count = scanner.find_rows(bytes, column_count)
    starts = scanner.starts[..]
    visit(Batch { bytes, base, starts, row_count, column_count, has_crs: scanner.has_crs })
    base += starts[row_count * column_count]
  }
}

// A mask for each block of a window, with a bit for each byte. The first stands for the bytes
// before the window, so that every block has one before it.
type Masks = [u64; block_count + 1]

data Scanner {
  ends: Masks = [0; block_count + 1],  // These are the commas and the LFs.
  lfs: Masks = [0; block_count + 1],
  quotes: Masks = [0; block_count + 1],
  crs: Masks = [0; block_count + 1],
  inside: Masks = [0; block_count + 1],  // A quote that opens is inside, and one that closes isn't.
  has_crs: Bool = false,
  starts: [Offset; window_size + 65] = [0; window_size + 65],
}

// Marks the commas and LFs that aren't inside quotes, in a window that begins with a row.
simd fn Scanner.classify(edit self, bytes: [u8], size: Size) {
  require bytes.size == padding, 0 < size <= window_size

  for block in 0..block_count {
    var row = [u8(0); 64]
    for k in 0..64 { row[k] = bytes[64 * block + k] }
    lfs = masks.bitmask_x64(k => row[k] == '\n')
    @lfs[block + 1] = lfs
    @ends[block + 1] = masks.bitmask_x64(k => row[k] == ',') | lfs
    @quotes[block + 1] = masks.bitmask_x64(k => row[k] == '"')
    @crs[block + 1] = masks.bitmask_x64(k => row[k] == '\r')
  }

  for block in size / 64..block_count {
    keep = if block == size / 64 { (u64(1) << (size % 64)) - 1 } else { 0 }
    @ends[block + 1] &= keep
    @lfs[block + 1] &= keep
    @quotes[block + 1] &= keep
    @crs[block + 1] &= keep
  }

  var quotes: u64 = 0, crs: u64 = 0
  for block in 1..block_count + 1 { (quotes, crs) = (quotes | @quotes[block], crs | @crs[block]) }
  @has_crs = crs != 0
  if quotes | crs != 0 { @apply_quotes() }
}

// Fails if a quote or a CR is out of place. A doubled quote counts as closing and then opening.
inline fn Scanner.apply_quotes(edit self) {
  for block in 1..block_count + 1 {
    var inside = @quotes[block]
    for step in 0..6 { inside ^= inside <<% (1 << step) }
    @inside[block] = inside
  }

  var flip: u64 = 0
  for block in 1..block_count + 1 {
    @inside[block] ^= flip
    flip = u64.wrap(Int.wrap(@inside[block]) >> 63)
  }

  @ends[0] = 1 << 63
  var mistakes: u64 = 0
  for block in 1..block_count + 1 {
    (quotes, inside, outside_before) = (@quotes[block], @inside[block], ~@inside[block - 1])
    edges = @ends[block] | quotes
    after_edge = moved_up(edges, @ends[block - 1] | @quotes[block - 1])
    after_closing = moved_up(quotes & ~inside, @quotes[block - 1] & outside_before)
    after_cr = moved_up(@crs[block] & ~inside, @crs[block - 1] & outside_before)
    mistakes |= quotes & inside & ~after_edge
    mistakes |= after_closing & ~(edges | @crs[block])
    mistakes |= after_cr & ~@lfs[block]
  }

  if mistakes != 0 { fail Irregular {} }
  for block in 1..block_count + 1 {
    @ends[block] &= ~@inside[block]
    @lfs[block] &= ~@inside[block]
  }
}

// Returns the bytes that come just after those in `mask`, or after the last of `before`.
inline fn moved_up(mask: u64, before: u64) -> u64 { mask <<% 1 | before >> 63 }

// Fills in `starts`, and returns how many whole rows they cover.
simd fn Scanner.find_rows(edit self, bytes: [u8], column_count: ColumnCount) -> RowCount {
  require bytes.size == padding
  claim if succeeds { result > 0 and @starts[result * column_count] > 0 }

  var cell_count: Size = 0, row_count: Size = 0
  for block in 0..block_count {
    if row_count > batch_size - 64 { break }
    ends = @ends[block + 1]
    put_starts(edit @starts[cell_count + 1..cell_count + 65], 64 * block + 1, ends)
    cell_count += ends.count_ones()
    row_count += @lfs[block + 1].count_ones()
  }

  // If every row ends at an LF, there's none left over to be inside a row.
  if row_count == 0 or row_count * column_count > cell_count { fail Irregular {} }
  for row in 1..row_count + 1 {
    invariant row == 1 or @starts[(row - 1) * column_count] > 0

    if bytes[Int(@starts[row * column_count]) - 1] != '\n' { fail Irregular {} }
  }

  row_count
}

// Writes more starts than there usually are, which is quicker than a loop that stops at the last.
inline fn put_starts(edit starts: [Offset], first: Size, ends: u64) {
  require starts.size == 64, first <= window_size - 63

  var rest = ends
  for at in 0..10 {
    starts[at] = u16(first + masks.first_set_bit(rest))
    rest = masks.clear_first_set_bit(rest)
  }

  if rest == 0 { return }
  for at in 10..ends.count_ones() {
    starts[at] = u16(first + masks.first_set_bit(rest))
    rest = masks.clear_first_set_bit(rest)
  }
}
