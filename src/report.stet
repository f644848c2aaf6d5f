// Writes ledgers for households to read, and a summary for the union's spreadsheet.
import csv
import ./leads { Lead }
import ./ledger { Ledger, Line }
import ./money { Cents, no_limit }
import ./rules { Rules }

const headings =
  "From     Until    Months        Paid         Low        High    Definite    Possible\n"

// This leaves room before the largest amount, 9999999.99.
const column_width = 12
const spaces = " ".repeat(column_width)

pub type Printer { month_names: List<Text> }

pub fn Printer.new(local_rules: Rules) -> Printer {
  names = List.filled_by(local_rules.month_count(), month => "{local_rules.name(month)}")
  Printer { month_names: names }
}

pub const summary_header =
  "apartment,household,from,until,definite,possible,missing_document,could_settle\n"

pub fn Printer.ledgers(self, all: [Ledger]) -> Text {
  var out = ""
  for ledger in all { @add_ledger(edit out, ledger) }
  out
}

// Returns a row for each household, with no header.
pub fn Printer.summary(self, all: [Ledger]) -> Text {
  var out = csv.Writer.for_people(',', line_ending: :lf)
  for ledger in all {
    out.write_cell(ledger.apartment)
    out.write_cell(ledger.household)
    out.write_cell(@month_names[ledger.lines[0].months.start])
    out.write_cell(@month_names[ledger.lines[ledger.lines.size - 1].months.end - 1])
    out.write_cell(amount(ledger.definite))
    out.write_cell(amount(ledger.possible))
    out.write_cell(ledger.lead.map(lead => @document(lead)) else "")
    out.write_cell(ledger.lead.map(lead => amount(lead.stake)) else "")
    out.end_row()
  }

  out.take_text()
}

fn Printer.add_ledger(self, edit out: Text, ledger: Ledger) {
  out.add("Apartment {ledger.apartment}, household {ledger.household} (amounts for each month)\n")
  out.add(headings)
  for line in ledger.lines { @add_line(edit out, line) }
  out.add("Definite overcharge in all: {amount(ledger.definite)}\n")
  out.add("Possible overcharge besides, depending on missing papers: {amount(ledger.possible)}\n")
  if ledger.lead is some(lead) {
    out.add("Missing document that matters most: {@document(lead)}\n")
    out.add("By itself it could settle: {amount(lead.stake)}\n")
  } else {
    out.add("No missing document would change these totals.\n")
  }

  out.add("\n")
}

fn Printer.document(self, lead: Lead) -> Text {
  from = @month_names[lead.months.start]
  until = @month_names[lead.months.end - 1]
  match lead.kind {
    :base => "the registration or order that fixes the rent for {from}"
    :notice => "a full, dated copy of the rent notice for {from}"
    :lease => "the lease that began in {from}"
    :charge => "the approval of the improvement charge that began in {from}"
    :other_notices => "any rent notices for {from} to {until}"
    :other_leases => "any leases that began from {from} to {until}"
  }
}

fn Printer.add_line(self, edit out: Text, line: Line) {
  out.add("{@month_names[line.months.start]}  {@month_names[line.months.end - 1]}")
  add_number(edit out, line.months.end - line.months.start, 8)
  if line.paid is some(paid) { add_amount(edit out, paid) } else { add_word(edit out, "unknown") }
  add_amount(edit out, line.low)
  add_amount(edit out, line.high)
  add_amount(edit out, line.definite())
  add_amount(edit out, line.possible())
  out.push('\n')
}

// Most of the output comes through here, so it writes straight to `out` and allocates nothing.
fn add_amount(edit out: Text, cents: Cents) {
  if cents == no_limit { return add_word(edit out, "no limit") }
  add_number(edit out, cents / 100, column_width - 3)
  out.push('.')
  out.push('0' + u8(cents / 10 % 10))
  out.push('0' + u8(cents % 10))
}

fn add_number(edit out: Text, number: Size, width: Size) {
  var digits = 1, rest = number / 10
  while rest > 0 { (digits, rest) = (digits + 1, rest / 10) }
  out.add(spaces[..width - digits])
  out.add_int(number)
}

fn add_word(edit out: Text, word: Str) {
  out.add(spaces[..column_width - word.size])
  out.add(word)
}

fn amount(cents: Int) -> Text { "{money.Hundredths.units(cents)}" }
