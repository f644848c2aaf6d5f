// Writes ledgers for households to read, and a summary or claims for the union's spreadsheet.
import csv
import masks
import ./claims { Claim }
import ./evidence { Kind }
import ./leads { Lead }
import ./ledger { Ledger, Line }
import ./money { Cents, no_limit }
import ./output { Output, column_width, put_amount, put_short_amount, word }
import ./rules { Rules }
import ./tape { Name, name_padding }

const headings =
  "From     Until    Months        Paid         Low        High    Definite    Possible\n"

pub const summary_header =
  "apartment,household,from,until,definite,possible,missing_document,could_settle,unknown_months\n"

pub const claims_header = "apartment,household,overcharged,refunded,out_of_time,interest,"
  + "definite_claim,possible_claim,can_wait,missing_document,could_settle,unknown_months\n"

// Each month's name is seven bytes, held as the number that would store them.
type MonthName = u64 where it < 1 << 56

pub type Printer { month_names: List<MonthName> }

pub fn Printer.new(local_rules: Rules) -> Printer {
  names =
    List.filled_by(local_rules.month_count(), month => MonthName(word("{local_rules.name(month)}")))
  Printer { month_names: names }
}

pub simd fn Printer.add_ledger(self, edit out: Output, ledger: Ledger) {
  out.add("Apartment ")
  add_name(edit out, ledger.apartment)
  out.add(", household ")
  add_name(edit out, ledger.household)
  out.add(" (amounts for each month)\n")
  out.add(headings)
  ledger.each_line(line => @add_line(edit out, line))
  out.add("Definite overcharge in all: ")
  out.add_amount(ledger.totals.definite, '\n')
  out.add("Possible overcharge besides, depending on missing papers: ")
  out.add_amount(ledger.totals.possible, '\n')
  if ledger.totals.lead is some(lead) {
    out.add("Missing document that matters most: ")
    @add_document(edit out, lead)
    out.add("\nBy itself it could settle: ")
    out.add_amount(lead.stake, '\n')
    out.add("\n")
  } else {
    out.add("No missing document would change these totals")
    if ledger.totals.unknown_months > 0 { out.add(", except receipts for the unknown months") }
    out.add(".\n\n")
  }
}

inline fn add_name(edit out: Output, name: Name) {
  out.add_padded(name_padding, name.padded, name.size)
}

inline fn Printer.add_line(self, edit out: Output, line: Line) {
  (from, until) = (@month_names[line.months.start], @month_names[line.months.end - 1])
  out.add_with(headings.size, (edit room) => {
    room.store_le64(0, from | u64(' ') << 56)
    room.store_le64(8, until << 8 | u64(' '))
    room.store_le64(16, output.padded(line.months.end - line.months.start))
    paid = line.paid else no_limit
    if max(paid, line.high) < output.short_limit {
      put_short_amount(edit room, column_start(0), paid)
      put_short_amount(edit room, column_start(1), line.low)
      put_short_amount(edit room, column_start(2), line.high)
      put_short_amount(edit room, column_start(3), line.definite())
      put_short_amount(edit room, column_start(4), line.possible())
    } else {
      put_cell(edit room, 0, paid, "     unknown")
      put_cell(edit room, 1, line.low, "    no limit")
      put_cell(edit room, 2, line.high, "    no limit")
      put_amount(edit room, column_start(3), line.definite())
      put_amount(edit room, column_start(4), line.possible())
    }

    room[column_start(5)] = '\n'
    headings.size
  })
}

inline fn column_start(column: Size) -> Size { 24 + column * column_width }

inline fn put_cell(edit room: [u8], column: Size, cents: Cents, if_no_limit: Str) {
  at = column_start(column)
  if cents == no_limit {
    room[at..at + column_width].copy_from(if_no_limit)
  } else {
    put_amount(edit room, at, cents)
  }
}

// The words that come before a document's first month.
table wording(kind: Kind) -> Str {
  :base          => "the registration or order that fixes the rent for "
  :notice        => "a full, dated copy of the rent notice for "
  :lease         => "the lease that began in "
  :charge        => "the approval of the improvement charge that began in "
  :other_notices => "any rent notices for "
  :other_leases  => "any leases that began from "
}

// Which kind comes next can't be predicted, so these are padded, and written with no branch.
const wordings = Kind.all.map(kind => (wording(kind).pad_end(64), wording(kind).size))

inline fn Printer.add_document(self, edit out: Output, lead: Lead) {
  (words, size) = wordings[Int(lead.kind)]
  out.add_padded(64, words, size)
  out.add_word(@month_names[lead.months.start], 7)
  is_run = Int(lead.kind is :other_notices | :other_leases)
  out.add_word(to, 4 * is_run)
  out.add_word(@month_names[lead.months.end - 1], 7 * is_run)
}

const to = word(" to ")

// Adds the household's row of the summary. Most rows need no quotes, and are written directly.
pub simd fn Printer.add_summary(self, edit out: Output, ledger: Ledger) {
  if not (is_plain(ledger.apartment) and is_plain(ledger.household)) {
    return @add_guarded_summary(edit out, ledger)
  }

  add_name(edit out, ledger.apartment)
  out.add(",")
  add_name(edit out, ledger.household)
  out.add(",")
  out.add_word(@month_names[ledger.totals.stay.start] | u64(',') << 56, 8)
  out.add_word(@month_names[ledger.totals.stay.end - 1] | u64(',') << 56, 8)
  out.add_amount(ledger.totals.definite, ',')
  out.add_amount(ledger.totals.possible, ',')
  if ledger.totals.lead is some(lead) {
    quotes = Int(lead.kind is :notice)  // Its wording has a comma.
    out.add_word(u64('"'), quotes)
    @add_document(edit out, lead)
    out.add_word(u64('"'), quotes)
    out.add(",")
    out.add_amount(lead.stake, ',')
  } else {
    out.add(",,")
  }

  out.add_count(ledger.totals.unknown_months, '\n')
}

// Has the library write the row, so that no name can run as a formula.
fn Printer.add_guarded_summary(self, edit out: Output, ledger: Ledger) {
  totals = ledger.totals
  var row = begin_row(ledger.apartment, ledger.household)
  for month in [totals.stay.start, totals.stay.end - 1] {
    row.write_cell(text_of(@month_names[month].le_bytes()[..7]))
  }

  for cents in [totals.definite, totals.possible] { row.write_cell(amount_text(cents)) }
  @end_row(edit row, totals.lead, totals.unknown_months)
  out.add(row.take_text())
}

// Adds the household's row of the claims, which the library writes as it would the summary's.
pub fn Printer.add_claim(self, edit out: Output, apartment: Name, household: Name, own: Claim) {
  var row = begin_row(apartment, household)
  high = own.high
  for cents in [high.overcharged, high.refunded, high.out_of_time, high.interest, high.total()] {
    row.write_cell(amount_text(cents))
  }

  row.write_cell(amount_text(own.possible()))
  row.write_cell(high.can_wait.map(months => "{months}") else "")
  @end_row(edit row, own.lead, own.unknown_months)
  out.add(row.take_text())
}

// Writes the two cells that both kinds of row begin with.
fn begin_row(apartment: Name, household: Name) -> csv.Writer {
  var row = csv.Writer.for_people(',', line_ending: :lf)
  row.write_cell(text_of(apartment.bytes()))
  row.write_cell(text_of(household.bytes()))
  row
}

// Writes the three cells that both kinds of row end with.
fn Printer.end_row(self, edit row: csv.Writer, lead: Lead?, unknown_months: Size) {
  var document = Output(96)
  if lead is some(found) { @add_document(edit document, found) }
  row.write_cell(text_of(document.into_bytes()))
  row.write_cell(lead.map(found => amount_text(found.stake)) else "")
  row.write_cell("{unknown_months}")
  row.end_row()
}

fn amount_text(cents: Int) -> Text { "{money.Hundredths.units(cents)}" }

fn text_of(bytes: [u8]) -> Str { bytes.utf8() else panic("names are checked as they're read") }

// Whether the library is sure to write this name as it is. It may do so for others too.
inline fn is_plain(name: Name) -> Bool {
  require name.size > 0

  (front, bytes) = (name.padded[..name_padding], name.bytes())
  starts_well = is_letter_or_digit(bytes[0]) | (bytes[0] >= 128)
  if (not starts_well) | (bytes[bytes.size - 1] == ' ') { return false }
  first_rare = (~masks.bitmask_x32(k => is_ordinary(front[k]))).trailing_zeros()
  for at in first_rare..bytes.size {
    // The bytes that are left out begin Unicode's spaces and its wide signs.
    is_safe = is_ordinary(bytes[at])
      or bytes[at] is 0x80..=0xbf | 0xc3..=0xe0 | 0xe4..=0xed
      or (bytes[at] == '-' and is_letter_or_digit(bytes[at - 1]))
    if not is_safe { return false }
  }

  true
}

inline fn is_letter_or_digit(c: u8) -> Bool {
  ((c | 32 >= 'a') & (c | 32 <= 'z')) | ((c >= '0') & (c <= '9'))
}

inline fn is_ordinary(c: u8) -> Bool {
  is_letter_or_digit(c) | (c == ' ') | (c == '#') | (c == '\'') | (c == '.') | (c == '/')
}
