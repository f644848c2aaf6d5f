data Pair { key: Text, value: Int }
Pair is csv.Csv

table Start   | text: Str {
  bare        | "key,value\n"
  spreadsheet | "\u{feff}key,value\r\n"
  blank_lines | "\u{feff}\n\r\nkey,value\n"
  line_break  | "\"key\",\"value\"\n\"two\nlines\",0\n"
  unclosed    | "\"key,value\n"
}

table Entry   | text: Str {
  a           | "a,1\n"
  b           | " b , 2\r\n"
  quoted      | "\"a,\n\"\"b\",3\n"
  blank       | "\n"
  not_number  | "a,x\n"
  stray_quote | "a\",4\n"
  unended     | "b,5"
}

fn read_in_pieces(text: Str, piece_bytes: Size) -> Text {
  groups = grouped<Pair, (Int, Int)>(
    text,
    (row, line) => (row.key, (row.value, line)),
    piece_bytes,
  ) catch e {
    return "{e.line}: {e.message}"
  }

  "{groups}"
}

fn read_whole(text: Str) -> Text {
  var groups = Map<Text, List<(Int, Int)>>()
  each_row<Pair>(
    text,
    (row, line) => groups.get_or_insert(row.key, []).push((row.value, line)),
  ) catch e {
    return "{e.line}: {e.message}"
  }

  "{groups}"
}

test "pieces give the same rows, lines and first mistake as the whole" (
  start: Start,
  entries: List<Entry>,
  size: u8,
) {
  text = start.text + entries.map(entry => entry.text).join("")
  expect read_in_pieces(text, Int(size) % 20 + 1) == read_whole(text)
}

test "a header's mistake is on its own line, and comes before any row's" {
  text = Start.unclosed.text + "a\",4\n\n\na\",4\n"
  expect read_whole(text).starts_with("1: key: there's no column with this name")
  expect read_in_pieces(text, 1) == read_whole(text)
  expect read_whole("key\na\n") == "1: value: there's no column with this name"
}
