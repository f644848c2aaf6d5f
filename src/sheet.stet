// Reads the rows of a CSV file as records, and says which line a mistake is on.
import csv
import parallel
import csv/split

pub data Mistake { line: Int, message: Text }

// A mistake that one row shows by itself. It's for the reader to say where the row is.
pub data BadRow { message: Text }

pub const record_options = csv.RecordOptions { trim_cells: true }

// Columns are found by name, so a union can keep others beside them, such as notes.
// `handle` gets each row and its line, as if `text` began on `first_line`.
pub fn each_row<T: csv.Csv + Owned>(
  text: Str,
  handle: fn(take T, Int) fails BadRow,
  first_line: Int = 1,
) {
  offset = first_line - 1
  {
    check_header<T>(text)
    var reader = csv.named_reader(text, ',')
    while reader.next() {
      row = reader.decode<T>(record_options)
      line = reader.line + offset
      handle(row, line) catch bad { fail Mistake { line, message: bad.message } }
    }
  } catch e {
    fail match e {
      csv.ParseError(error) => Mistake {
        line: error.line + offset,
        message: "{error.kind.message()}",
      }
      csv.RecordError(error) => Mistake { line: error.line + offset, message: describe(error) }
      Mistake(mistake) => mistake
    }
  }
}

// Fails unless the first row names all of T's columns. A reader only looks for them as it decodes a
// row, so it would accept any file that has none.
pub fn check_header<T: csv.Csv + Owned>(text: Str) {
  _ = csv.decode<T>(text[..header_size(text)], ',', record_options)
}

// Reads pieces of the file on all cores. `convert` returns a row's key, and what to file under it.
// The keys, and each key's items, are in the order of the file, and the first mistake is reported.
pub fn grouped<T: csv.Csv + Owned, U: Owned>(
  text: Str,
  convert: pure fn(take T, Int) -> (Text, U) fails BadRow,
  piece_bytes: Size = 1 << 20,
) -> Map<Text, List<U>> {
  require piece_bytes > 0

  header = text[..header_size(text)]
  parts = parallel.map(pieces_of(text[header.size..], piece_bytes), piece => {
    var part = Map<Text, List<U>>()
    each_row<T>(header + piece.text, (take row, line) => {
      (key, item) = convert(row, line)
      part.get_or_insert(key, []).push(item)
    }, piece.lines_before + 1)

    part
  })

  var groups = Map<Text, List<U>>()
  for part in take parts {
    for key, items in take part {
      if edit groups.get(key) is some(group) { group.append(items) } else { groups[key] = items }
    }
  }

  groups
}

// Returns where the first row ends. Blank lines may come before it, and its cells may be quoted.
pub fn header_size(text: [u8]) -> Size {
  var is_quoted = false, has_started = false
  for at, byte in text {
    if byte == '"' { is_quoted = not is_quoted }
    if byte == '\n' and has_started and not is_quoted { return at + 1 }
    has_started = has_started or byte is '!'..='~'
  }

  text.size
}

data Piece { text: Str, lines_before: Int }

// Cuts between rows. There's always at least one piece, so that the header is always checked.
fn pieces_of(rows: Str, piece_bytes: Size) -> List<Piece> {
  require piece_bytes > 0

  var pieces = List<Piece>(), start: Size = 0, lines_before = 0
  for end in split.split_offsets(rows.bytes, piece_bytes) + [rows.size] {
    pieces.push(Piece { text: rows[start..end], lines_before })
    lines_before += rows.bytes[start..end].count(byte => byte == '\n')
    start = end
  }

  pieces
}

fn describe(error: csv.RecordError) -> Text {
  hint = if error.hint.is_empty() { "" } else { " ({error.hint})" }
  "{error.column}: {error.message}{hint}"
}
