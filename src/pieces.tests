import system { FakeDisk }

with Fs, Disk, FileInfo, FileControl = FakeDisk.new()

data Pair { key: Text, value: Int }
Pair is csv.Csv

table Line       | text: Str {
  bare           | "a,1\n"
  spaced         | " b , 2\r\n"
  quoted         | "\"a,\n\"\"b\",3\n"
  like_rows      | "\"\nc,4\nd,5\n\",6\n"
  only_separator | "\",\n\",7\n"
  blank          | "\n"
}

table Ending | text: Str {
  whole      | ""
  unended    | "e,8"
  bare_cr    | "e,8\r"
  unclosed   | "\"e,8\n"
}

fn pairs_in(source: Source) -> List<Pair>? {
  source.fold(
    List<Pair>(),
    piece => {
      var pairs = List<Pair>()
      piece.each_row<Pair>(0, piece.size, pair => pairs.push(pair))
      pairs
    },
    (edit all, take pairs) => all.append(pairs),
  ) catch _ {
    return none
  }
}

fn pairs_on_disk(text: Str, piece_bytes: Size, margin: Size) -> List<Pair>? {
  io.save("pairs.csv", text)
  file = io.open("pairs.csv")
  pairs_in(Source { contents: :file(file), piece_bytes, margin })
}

fn pairs_in_whole(text: Str) -> List<Pair>? {
  var pairs = List<Pair>()
  sheet.each_row<Pair>(text, (pair, _) => pairs.push(pair)) catch _ { return none }
  pairs
}

test "pieces have the same rows as the whole, unless a file is refused" (
  lines: List<Line>,
  ending: Ending,
  size: u8,
  margin: u8,
) {
  text = "key,value\n" + lines.map(line => line.text).join("") + ending.text
  piece_bytes = Int(size) % 40 + 1
  expect pairs_in(Source { contents: :text(text), piece_bytes }) == pairs_in_whole(text)
  if pairs_on_disk(text, piece_bytes, Int(margin) % 40) is some(pairs) {
    expect pairs == pairs_in_whole(text)
  }
}

test "a file with line breaks in its cells is cut wherever its pieces fall" {
  text = "key,value\n" + "a,1\n\"two\nlines, \"\"so\"\"\",2\nb,3\n".repeat(8) + "c,4"
  for piece_bytes in 1..80 { expect pairs_on_disk(text, piece_bytes, 50)?.size == 25 }
}
