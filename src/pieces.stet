// Cuts a CSV file between rows, and reads the pieces on all cores.
import cores
import csv
import io
import csv/split
import ./scan
import ./sheet { BadRow }

// The quick readers don't keep lines, so they only say that something is wrong. The plain readers,
// in payments.stet and papers.stet, can then say what. A file that's read from the disk is also
// refused if it can't be cut without seeing all of it.
pub data Refused {}

// A reader may load this many bytes from any row's start: a whole window, and a vector after it.
pub const padding = scan.window_size + 128

// The first `size` bytes are whole rows, whose columns `header` names.
pub data Piece { header: Str, bytes: [u8], size: Size } where size + padding <= bytes.size

// Has the library read the rows from `start` up to `end`.
pub fn Piece.each_row<T: csv.Csv + Owned>(
  self,
  start: Size,
  end: Size,
  handle: fn(take T) fails BadRow | Refused,
) {
  text = @header + (@bytes[start..end].utf8() else fail Refused {})
  {
    if start == 0 { sheet.check_header<T>(@header) }  // Once for each piece is enough.
    var reader = csv.named_reader(text, ',')
    while reader.next() { handle(reader.decode<T>(sheet.record_options)) }
  } catch _ {
    fail Refused {}
  }
}

pub type Contents = text(Str) | file(read io.File)

// A piece fits in a core's own cache. From a file, `margin` more bytes are read to find its end.
pub data Source { contents: Contents, piece_bytes: Size = 1 << 18, margin: Size = 1 << 13 }
  where piece_bytes > 0

// Passes what `read` makes of each piece to `add`, in order. There's always at least one piece, so
// that the header is always checked. `read` has to refuse one that ends inside quotes.
pub inline fn Source.fold<S: Owned, R: Copy + Owned>(
  self,
  take initial: S,
  read: concurrent fn(Piece) -> R fails Refused,
  add: concurrent fn(edit S, take R) fails Refused,
) -> S {
  plan = @plan()
  cores.fold(
    List.filled_by(plan.cuts.size - 1, at => at),
    :in_order,
    initial,
    at => {
      (bytes, start, end) = @load(plan, at)
      read(Piece { header: plan.header, bytes: bytes[start..], size: end - start })
    },
    (edit total, take part) => add(edit total, part),
  )
}

// A text's cuts are between rows. A file's are only where to start looking for a row's end, apart
// from the first and the last.
data Plan { header: Text, cuts: List<Int> }

fn Source.plan(self) -> Plan {
  match @contents {
    :text(text) => {
      start = sheet.header_size(text)
      inner = split.split_offsets(text.bytes[start..], @piece_bytes).map(cut => start + cut)
      Plan { header: text[..start], cuts: [start] + inner + [text.size] }
    }
    :file(file) => {
      size = file.size() catch _ { fail Refused {} }
      front = read_exactly(file, 0, min(@margin, size))
      start = sheet.header_size(front)
      if start == front.size and start < size { fail Refused {} }
      count = max((size - start).ceil_div(@piece_bytes), 1)
      Plan {
        header: front[..start].utf8() else fail Refused {},
        cuts: List.filled_by(count, at => start + at * @piece_bytes) + [size],
      }
    }
  }
}

fn read_exactly(file: io.File, start: Int, end: Int) -> List<u8> {
  (file.read_exact(start, end - start) catch _ { none }) else fail Refused {}
}

// Returns some bytes, and where a piece's rows start and end in them.
fn Source.load(self, plan: Plan, at: Size) -> (List<u8>, Size, Size) {
  (from, to, size) = (plan.cuts[at], plan.cuts[at + 1], plan.cuts[plan.cuts.size - 1])

  // A usual row is well under 512 bytes, so these seldom have to grow to have their padding.
  var bytes = match @contents {
    :text(text) => copy text.bytes[from..min(to + padding, size)]
    :file(file) => read_exactly(file, from, min(to + max(@margin, padding) + 512, size))
  }

  var start: Size = 0, end: Size = to - from
  if @contents is :file(_) {
    if at > 0 {
      start = row_end(bytes.first_items(@margin), from + @margin >= size)
    }

    end += row_end(bytes[end..].first_items(@margin), to + @margin >= size)
    if start > end { fail Refused {} }
  }

  // The last row may have no line ending. After a CR that's a mistake, which mustn't be mended.
  if end > start and bytes[end - 1] is not ('\n' | '\r') {
    bytes.push('\n')
    end += 1
  }

  bytes.grow_to(end + padding, 0)
  (bytes, start, end)
}

// Returns where a row first ends in bytes from the middle of a file. It's a guess, but a wrong one
// leaves the piece before it inside quotes, and the first piece starts in the right place.
fn row_end(bytes: [u8], is_last: Bool) -> Size {
  var is_quoted = starts_in_quotes(bytes)
  for at, byte in bytes {
    if byte == '"' { is_quoted = not is_quoted }
    if byte == '\n' and not is_quoted { return at + 1 }
  }

  if is_last { bytes.size } else { fail Refused {} }
}

// A quote can only touch a cell's text from the side that's inside the quotes. Bytes that have no
// such quote are taken to end outside them.
fn starts_in_quotes(bytes: [u8]) -> Bool {
  var at: Size = 0, is_flipped = false
  while bytes[at..].find('"') is some(distance) {
    at += distance + 1
    if at >= 2 and is_text(bytes[at - 2]) { return not is_flipped }
    is_flipped = not is_flipped
    if at < bytes.size and is_text(bytes[at]) { return not is_flipped }
  }

  is_flipped
}

fn is_text(byte: u8) -> Bool { byte is not ('"' | ',' | '\r' | '\n') }
