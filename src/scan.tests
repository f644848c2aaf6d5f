import csv
import random

// Returns each row's cells without their quotes, or none if the rows are irregular.
fn scanned(text: Str, column_count: Size) -> List<List<Text>>? {
  bytes = concat([text, "\",\r\n".repeat(padding)])
  var rows = List<List<[u8]>>()
  each_batch(Piece { header: "", bytes, size: text.size }, column_count, batch => {
    for row in 0..batch.row_count {
      rows.push(List.filled_by(column_count, column => {
        bytes[batch.base..][batch.start(row, column)..batch.end(row, column)]
      }))
    }
  }) catch _ {
    return none
  }

  rows.map(row => row.map(cell => {
    if cell.starts_with(`"`) {
      cell[1..cell.size - 1].replace(`""`, `"`).utf8_lossy()
    } else {
      cell.utf8_lossy()
    }
  }))
}

fn read_by_library(text: Str, column_count: Size) -> List<List<Text>>? {
  var reader = csv.reader_with_blank_lines(text, ',')
  rows = reader.read_all() catch _ { return none }
  if rows.all(row => row.size == column_count) and text.ends_with("\n") { rows } else { none }
}

const cells: List<Text> = [
  "",
  "",
  "a",
  "12 Garfield Ave #3B",
  `""`,
  `"a,b"`,
  `"say ""so"""`,
  "\"two\r\nlines\r\"",
  `""""`,
]

test "rows are cut as the library cuts them, and refused if it would refuse them" (seed: u64) {
  var rng = random.new(seed), text = List<u8>()
  column_count = if rng.chance(0.05) { 90 } else { rng.between(2, 6) }
  for _ in 0..rng.between(1, if rng.chance(0.05) { 300 } else { 12 }) {
    kinds = if rng.chance(0.5) { 4 } else { cells.size }
    text.extend(List.filled_by(column_count, _ => cells[rng.below(kinds)]).join(","))
    text.extend(if rng.chance(0.2) { "\r\n" } else { "\n" })
  }

  // Damage goes at the edge of a block as often as anywhere else.
  for _ in 0..rng.below(3) {
    at = if rng.chance(0.5) { rng.between(62, 65) } else { rng.below(text.size) }
    if at < text.size { text[at] = "\",\r\nx"[rng.below(5)] }
  }

  expect scanned(text.utf8_lossy(), column_count)
    == read_by_library(text.utf8_lossy(), column_count)
}
