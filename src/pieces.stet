// Cuts a CSV file between rows, and reads the pieces on all cores.
import cores
import csv
import csv/split
import ./sheet { Mistake }

// The quick readers don't keep lines, so they only say that something is wrong. The plain readers,
// in payments.stet and papers.stet, can then say what.
pub data Refused {}

// Whole rows, and the header that names their columns.
pub data Piece { header: Str, rows: [u8] }

pub fn Piece.each_row<T: csv.Csv + Owned>(self, handle: fn(take T) fails Mistake | Refused) {
  text = @header + (@rows.utf8() else fail Refused {})
  {
    var reader = csv.named_reader(text, ',')
    while reader.next() { handle(reader.decode<T>(sheet.record_options)) }
  } catch _ {
    fail Refused {}
  }
}

pub data Source { text: Str, piece_bytes: Size where it > 0 = 1 << 18 }

// Passes what `read` makes of each piece to `add`, in order. There's always at least one piece, so
// that the header is always checked.
pub inline fn Source.fold<S: Owned, R: Copy + Owned>(
  self,
  take initial: S,
  read: concurrent fn(Piece) -> R fails Refused,
  add: concurrent fn(edit S, take R),
) -> S {
  header = @text[..sheet.header_size(@text)]
  rows = @text.bytes[header.size..]
  cuts = [0] + split.split_offsets(rows, @piece_bytes) + [rows.size]
  cores.fold(
    List.filled_by(cuts.size - 1, at => at),
    :in_order,
    initial,
    at => read(Piece { header, rows: rows[cuts[at]..cuts[at + 1]] }),
    (edit total, take part) => add(edit total, part),
  )
}
