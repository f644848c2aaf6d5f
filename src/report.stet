// Writes ledgers for households to read, and a summary for the union's spreadsheet.
import csv
import ./evidence { Kind }
import ./leads { Lead }
import ./ledger { Ledger, Line }
import ./money { Cents, no_limit }
import ./output { Output, column_width, put_amount, word }
import ./rules { Month, Rules }

const headings =
  "From     Until    Months        Paid         Low        High    Definite    Possible\n"

pub const summary_header =
  "apartment,household,from,until,definite,possible,missing_document,could_settle\n"

// Each month's name is seven bytes, held as the number that would store them.
type MonthName = u64 where it < 1 << 56

pub type Printer { month_names: List<MonthName> }

pub fn Printer.new(local_rules: Rules) -> Printer {
  names =
    List.filled_by(local_rules.month_count(), month => MonthName(word("{local_rules.name(month)}")))
  Printer { month_names: names }
}

pub simd fn Printer.add_ledger(self, edit out: Output, ledger: Ledger) {
  out.add("Apartment ")
  out.add(ledger.apartment)
  out.add(", household ")
  out.add(ledger.household)
  out.add(" (amounts for each month)\n")
  out.add(headings)
  ledger.each_line(line => @add_line(edit out, line))
  out.add("Definite overcharge in all: ")
  out.add_amount(ledger.totals.definite)
  out.add("\nPossible overcharge besides, depending on missing papers: ")
  out.add_amount(ledger.totals.possible)
  if ledger.totals.lead is some(lead) {
    out.add("\nMissing document that matters most: ")
    @add_document(edit out, lead)
    out.add("\nBy itself it could settle: ")
    out.add_amount(lead.stake)
    out.add("\n\n")
  } else {
    out.add("\nNo missing document would change these totals.\n\n")
  }
}

inline fn Printer.add_line(self, edit out: Output, line: Line) {
  (from, until) = (@month_names[line.months.start], @month_names[line.months.end - 1])
  out.add_with(headings.size, (edit room) => {
    room.store_le64(0, from | u64(' ') << 56)
    room.store_le64(8, until << 8 | u64(' '))
    room.store_le64(16, output.padded(line.months.end - line.months.start))
    put_cell(edit room, 0, line.paid else no_limit, "     unknown")
    put_cell(edit room, 1, line.low, "    no limit")
    put_cell(edit room, 2, line.high, "    no limit")
    put_amount(edit room, column_start(3), line.definite())
    put_amount(edit room, column_start(4), line.possible())
    room[column_start(5)] = '\n'
    headings.size
  })
}

inline fn column_start(column: Size) -> Size { 24 + column * column_width }

inline fn put_cell(edit room: [u8], column: Size, cents: Cents, if_no_limit: Str) {
  at = column_start(column)
  if cents == no_limit {
    room[at..at + column_width].copy_from(if_no_limit)
  } else {
    put_amount(edit room, at, cents)
  }
}

inline fn Printer.add_month(self, edit out: Output, month: Month) {
  name = @month_names[month]
  out.add_with(8, (edit room) => {
    room.store_le64(0, name)
    7
  })
}

inline fn Printer.add_document(self, edit out: Output, lead: Lead) {
  match lead.kind {
    :base => out.add("the registration or order that fixes the rent for ")
    :notice => out.add("a full, dated copy of the rent notice for ")
    :lease => out.add("the lease that began in ")
    :charge => out.add("the approval of the improvement charge that began in ")
    :other_notices => out.add("any rent notices for ")
    :other_leases => out.add("any leases that began from ")
  }

  @add_month(edit out, lead.months.start)
  if lead.kind is :other_notices | :other_leases {
    out.add(" to ")
    @add_month(edit out, lead.months.end - 1)
  }
}

// Adds the household's row of the summary. Most rows need no quotes, and are written directly.
pub simd fn Printer.add_summary(self, edit out: Output, ledger: Ledger) {
  if not (is_plain(ledger.apartment) and is_plain(ledger.household)) {
    return @add_guarded_summary(edit out, ledger)
  }

  out.add(ledger.apartment)
  out.add(",")
  out.add(ledger.household)
  out.add(",")
  @add_totals(edit out, ledger)
  if ledger.totals.lead is some(lead) {
    has_comma = lead.kind is :notice
    if has_comma { out.add(`"`) }
    @add_document(edit out, lead)
    if has_comma { out.add(`",`) } else { out.add(",") }
    out.add_amount(lead.stake)
    out.add("\n")
  } else {
    out.add(",\n")
  }
}

// Adds the four cells that follow the names, each with a comma after it.
inline fn Printer.add_totals(self, edit out: Output, ledger: Ledger) {
  @add_month(edit out, ledger.totals.stay.start)
  out.add(",")
  @add_month(edit out, ledger.totals.stay.end - 1)
  out.add(",")
  out.add_amount(ledger.totals.definite)
  out.add(",")
  out.add_amount(ledger.totals.possible)
  out.add(",")
}

// Has the library write the row, so that no name can run as a formula.
fn Printer.add_guarded_summary(self, edit out: Output, ledger: Ledger) {
  var rest = Output(128)
  @add_totals(edit rest, ledger)
  if ledger.totals.lead is some(lead) {
    @add_document(edit rest, lead)
    rest.add(",")
    rest.add_amount(lead.stake)
  } else {
    rest.add(",")
  }

  cells = rest.into_bytes().into_text() else panic("months and amounts are ASCII")
  (front, stake) = cells.cut_last(',')
  var row = csv.Writer.for_people(',', line_ending: :lf)
  row.write_cell(ledger.apartment.utf8() else panic("names are checked as they're read"))
  row.write_cell(ledger.household.utf8() else panic("names are checked as they're read"))
  for cell in front.split_n(',', 5) { row.write_cell(cell) }
  row.write_cell(stake else "")
  row.end_row()
  out.add(row.take_text())
}

const letters_and_digits = ascii_set_where(c => c.is_letter() or c.is_digit())
const ordinary = ascii_set_where(c => c.is_letter() or c.is_digit() or " #'./".has(c))

// Whether the library is sure to write this name as it is. It may do so for others too.
inline fn is_plain(name: [u8]) -> Bool {
  if name[0] < 128 and not letters_and_digits.has(name[0]) or name[name.size - 1] == ' ' {
    return false
  }

  var at = name.skip(0, ordinary)
  while at < name.size {
    // The bytes that are left out begin Unicode's spaces and its wide signs.
    is_safe = name[at] is 0x80..=0xbf | 0xc3..=0xe0 | 0xe4..=0xed
      or (name[at] == '-' and letters_and_digits.has(name[at - 1]))
    if not is_safe { return false }
    at = name.skip(at + 1, ordinary)
  }

  true
}
