// What the two quick readers share: how a piece's rows are divided between the vector loops and the
// library, and how they're laid out in runs. Each reader keeps its own vector loops, since their
// columns and their claims differ.
import ./cells { Column, unusual }
import ./pieces { Piece, Refused }
import ./rules { Rules }
import ./scan { Batch, ColumnNumber, RowCount, batch_size }
import ./tape { Run, Tape }

// What one piece holds. `owners` has what the reader needs to find each run's apartment.
pub data Part<T> { tape: Tape, runs: List<Run> = [], owners: List<T> = [] }

pub fn Part.new(local_rules: Rules) -> Part<T> { Part { tape: Tape(local_rules) } }

// The words and the names that are added to the tape from now on belong to the new run.
pub inline fn Part.begin_run(edit self, take owner: T) {
  @end_run()
  start = u32(@tape.words.size)
  @runs.push(Run { start, end: start, names: u32(@tape.names.size) })
  @owners.push(owner)
}

inline fn Part.end_run(edit self) {
  if edit @runs.last() is some(last) { last.end = u32(@tape.words.size) }
}

pub fn Part.finish(edit self) {
  @end_run()
  @tape.finish()
}

// Adds a piece's rows to a packer that's empty, a batch at a time. `add_batch` is told where the
// wanted columns are. If the piece can't be scanned, this starts again, and `add_rows` has the
// library read all of its bytes.
pub inline fn read_piece<P: Copy, n>(
  piece: Piece,
  wanted: [Str; n],
  empty: P,
  add_batch: fn(edit P, Batch, [ColumnNumber; n]) fails Refused,
  add_rows: fn(edit P, Size, Size) fails Refused,
) -> P {
  var packer = copy empty
  if cells.find_columns(piece, wanted) is some((columns, count)) {
    {
      scan.each_batch(piece, count, batch => add_batch(edit packer, batch, columns))
      return packer
    } catch _ {
      packer = copy empty
    }
  }

  add_rows(edit packer, 0, piece.size)
  packer
}

// Adds a batch's rows from one break to the next. A break is a row that's marked in `is_break`, and
// it's for the library if it's unusual in `values`. Otherwise `add_stretch` gets its number and the
// next break's, and can still return false to leave those rows to the library. `add_rows` gets
// where they start and end in the piece.
pub inline fn add_stretches<P>(
  edit packer: P,
  batch: Batch,
  is_break: Column,
  values: Column,
  add_stretch: fn(edit P, RowCount, RowCount) -> Bool fails Refused,
  add_rows: fn(edit P, Size, Size) fails Refused,
) {
  var breaks = [RowCount(0); batch_size + 1], at: Size = 0
  count = cells.list_marked(batch, is_break, edit breaks)
  while at < count {
    row = breaks[at]
    at += 1
    if values[row] != unusual and add_stretch(edit packer, row, breaks[at]) { continue }
    while at < count and values[breaks[at]] == unusual { at += 1 }
    add_rows(edit packer, batch.row_start(row), batch.row_start(breaks[at]))
  }
}
