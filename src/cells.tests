import random
import ./notices
import ./pieces { padding }
import ./served { Served }
import ./sheet

data MonthCell { value: YearMonth? }
data AmountCell { value: money.Amount? }
data DateCell { value: Served? }
data KindCell { value: papers.Kind }
data NameCell { value: payments.Name }
MonthCell is csv.Csv
AmountCell is csv.Csv
DateCell is csv.Csv
KindCell is csv.Csv
NameCell is csv.Csv

// Visits a row that has this cell first and last, unless that isn't a row of three cells.
fn with_batch(cell: Str, visit: fn(Batch)) {
  row = "{cell},x,{cell}\r\n"
  bytes = concat([row, "1".repeat(padding)])
  scan.each_batch(Piece { header: "", bytes, size: row.size }, 3, visit) catch _ {}
}

fn read_by_library<T: csv.Csv + Owned + Copy>(cell: Str) -> T? {
  rows = csv.decode<T>("value,other\n{cell},x\n", ',', sheet.record_options) catch _ { return none }
  rows[0]
}

// Returns the value that's read from the cell, which has to be the same in either column.
fn value_of(cell: Str, read: fn(Batch, ColumnNumber, edit Column)) -> Value {
  var first: Column = [unusual; batch_size], last: Column = [unusual; batch_size]
  with_batch(cell, batch => {
    read(batch, 0, edit first)
    read(batch, 2, edit last)
  })

  expect first[0] == last[0]
  first[0]
}

fn month_in(cell: Str) -> Value {
  found = value_of(cell, months)
  if found != unusual {
    expect read_by_library<MonthCell>(cell).map(row => row.value.map(month_number) else blank)
      == found
  }

  found
}

fn amount_in(cell: Str) -> Value {
  found = value_of(cell, amounts)
  if found != unusual {
    expect read_by_library<AmountCell>(cell).map(row => row.value.map(money.cents) else blank)
      == found
  }

  found
}

fn date_in(cell: Str) -> Value {
  found = value_of(cell, dates)
  if found != unusual {
    expect read_by_library<DateCell>(cell).map(row => notices.number_of(row.value)) == found
  }

  found
}

fn kind_in(cell: Str) -> Value {
  found = value_of(cell, kinds)
  if found != unusual {
    expect read_by_library<KindCell>(cell).map(row => kind_number(row.value)) == found
  }

  found
}

fn name_in(cell: Str) -> Text? {
  var found: Text? = none
  with_batch(cell, batch => { found = name(batch, 0, 2).map(bytes => bytes.utf8_lossy()) })
  if found is some(text) { expect read_by_library<NameCell>(cell)?.value == text }
  found
}

test "the usual spellings are read here" {
  expect ["", "0000-01", "9999-12"].map(month_in) == [blank, 0, 119_999]
  expect ["", "0000-01", "0000-01-01", "9999-12"].map(date_in) == [blank, 0, 1, 32 * 119_999]
  expect ["", "0", "7.5", "0.05", "007.50", "99999.99", "999999.9", "9999999"].map(amount_in)
    == [blank, 0, 7_50, 5, 7_50, 99999_99, 999999_90, 9999999_00]
  expect papers.Kind.all.all(kind => kind_in(kind.name) == kind_number(kind))
  expect ["Lee", `"Lee, Ann"`, "Muñoz", "x".repeat(70)].all(cell => name_in(cell) is not none)
}

test "a month's last day is read here, and the day after it isn't" {
  for month in 1..=12 {
    last = YearMonth { year: 2021, month }.last_day()
    expect date_in("{last}") == date_number(last)
    expect date_in("{last.year_month()}-{last.day + 1}") == unusual
  }
}

// Changes, adds or drops up to two characters.
fn damaged(edit rng: random.Rng, cell: Str) -> Text {
  signs = "0123456789-./:+e \t\"é\u{7f}\u{202e}".char_list()
  var chars = cell.char_list()
  for _ in 0..rng.below(3) {
    at = rng.below(chars.size + 1)
    if at < chars.size and rng.chance(0.7) { chars.remove(at) }
    if rng.chance(0.7) { chars.insert(at, signs[rng.below(signs.size)]) }
  }

  chars.map(c => "{c}").join("")
}

test "a cell that's read here is read the same by the library" (seed: u64) {
  var rng = random.new(seed)
  month = "{rng.below(10_000).zero_pad(4)}-{rng.below(14).zero_pad(2)}"
  _ = month_in(damaged(edit rng, month))
  _ = date_in(damaged(edit rng, month))
  _ = date_in(damaged(edit rng, "{month}-{rng.below(33).zero_pad(2)}"))
  _ = kind_in(damaged(edit rng, papers.Kind.all[rng.below(5)].name))
  whole = rng.below(Int(10).pow(rng.below(9)))
  _ = amount_in(damaged(edit rng, "{whole}{".75".first_bytes(rng.below(4))}"))
  text = "Ann Lee ".repeat(5).first_bytes(rng.below(40))
  _ = name_in(damaged(edit rng, if rng.chance(0.3) { "\"{text}\"" } else { text }))
}
