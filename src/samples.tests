// Headers, rules and helpers that several files of tests share.
import random
import ./city { City }
import ./packed_papers
import ./packed_payments
import ./pieces { Source }
import ./rules { Rules }
import ./sheet { Mistake }

pub const rules_header =
  "starts,cap_percent,notice_days,vacancy_percent,charge_limit,charge_months\n"

pub const payments_header = "apartment,household,from,until,paid\n"
pub const papers_header = "apartment,paper,from,until,amount,served\n"
pub const refunds_header = "apartment,household,month,amount\n"

// Month 0 is 2020-01. In the last year, a new lease may set any rent.
pub const four_years = rules_header
  + "2020-01,3,30,10,55,24\n"
  + "2021-01,2,30,10,55,24\n"
  + "2022-01,5,60,10,55,24\n"
  + "2023-01,4,60,market,55,24\n"

pub fn sample_rules() -> Rules {
  rules.parse(four_years) catch _ { panic("the sample is valid") }
}

pub fn city_of(local_rules: Rules, payments: Str, papers: Str) -> City {
  paid = packed_payments.read(Source { contents: :text(payments) }, local_rules)
  held = packed_papers.read(Source { contents: :text(papers) }, local_rules, paid)
  City { rules: local_rules, payments: paid, papers: held }
}

// Returns the line and the message with which a reader refuses this text, or "none".
pub fn mistake_in<T: Owned>(read: fn(Str) -> T fails Mistake, text: Str) -> Text {
  _ = read(text) catch e { return "{e.line}: {e.message}" }
  "none"
}

// Writes the same rows as some spreadsheet might: with the columns in any order, perhaps with notes
// beside them, and with quotes, spaces, CRs or blank lines. Now and then, one cell is swapped for
// another that may not belong there. The cells given can't have commas or quotes.
pub fn respelled(edit rng: random.Rng, header: Str, lines: [Text]) -> Text {
  var rows = ([header] + lines).map(line => line.trim_end().split(',').map(cell => Text(cell)))
  if rows.size > 1 and rng.chance(0.3) {
    edit row = rows[rng.between(1, rows.size - 1)]
    row[rng.below(row.size)] = odd_cells[rng.below(odd_cells.size)]
  }

  if rng.chance(0.5) {
    for at, edit row in rows {
      row.push(if at == 0 { "note" } else { notes[rng.below(notes.size)] })
    }
  }

  var order = List.filled_by(rows[0].size, at => at), text = ""
  rng.shuffle(edit order)
  (ending, oddness) = (["\n", "\r\n"][rng.below(2)], [0.0, 0.01, 0.3][rng.below(3)])
  for row in rows {
    cells = order.map(at => {
      if row[at].starts_with("\"") or not rng.chance(oddness) { return row[at] }
      if rng.chance(0.5) { "\"{row[at]}\"" } else { " {row[at]} " }
    })

    text += cells.join(",") + ending.repeat(if rng.chance(oddness / 4.0) { 2 } else { 1 })
  }

  text
}

const notes: List<Text> = ["", "photo", "déjà vu", "\"a, \"\"b\"\"\"", "\"two\nlines\""]

const odd_cells: List<Text> = [
  "", "x", "Muñoz", "\"Lee, Jr\"", "a\"b", "a,b", "a\tb", "notice", "statement", "7", "0001020.5",
  "10000000", "2019-12", "2021-13", "2022-06", "2024-01", "2020-02-29", "2021-02-29",
]

// Types a name again, perhaps with other capitals, and with no-break spaces in it or around it.
pub fn retyped(edit rng: random.Rng, name: Str) -> Text {
  var bytes = List<u8>()
  if rng.chance(0.2) { bytes.extend(["\u{a0}", "\u{a0} "][rng.below(2)]) }
  for byte in name.bytes {
    if byte == ' ' and rng.chance(0.3) {
      bytes.extend("\u{a0}")
    } else {
      bytes.push(if byte.is_letter() and rng.chance(0.2) { byte ^ 32 } else { byte })
    }
  }

  if rng.chance(0.2) { bytes.extend(["\u{a0}", " \u{a0}"][rng.below(2)]) }
  bytes.utf8_lossy()
}

// Adds or drops a few bytes of an ASCII file, most often at the edge of a cell.
pub fn damaged(edit rng: random.Rng, file: Str) -> Text {
  var bytes = copy file.bytes
  edges = List.filled_by(file.size + 1, at => at).filter(at => {
    at == 0 or at == file.size or file[at] is ',' | '\n' or file[at - 1] is ',' | '\n'
  })

  places = List.filled_by(rng.between(1, 3), _ => {
    if rng.chance(0.8) { edges[rng.below(edges.size)] } else { rng.below(file.size) }
  })

  for at in reverse places.sorted() {
    end = if rng.chance(0.2) { min(at + rng.between(1, 8), bytes.size) } else { at }
    added = if end > at { "" } else { scraps[rng.below(scraps.size)] }
    bytes = concat([bytes[..at], added, bytes[end..]])
  }

  bytes.utf8_lossy()
}

const scraps: List<Text> = [
  "\"",
  "\"\"",
  ",",
  "\n",
  "\r",
  "\r\n",
  "\n\n",
  "\n \n",
  " ",
  "\t",
  "\u{feff}",
  "\u{a0}",
  "\u{0}",
  "+",
  "-",
  ".",
  "0",
  "\n,,,,\n",
]
