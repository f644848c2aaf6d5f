// The papers that the union holds or knows of. A detail that's none is one that has been lost.
//
// This is the plain reader, which names the line of a mistake. The quick one is in
// packed_papers.stet.
import csv
import time { YearMonth }
import ./folder { is_move_in, is_occupied }
import ./money { Amount, Cents }
import ./packed_payments { Payments }
import ./rules { Month, Rules, Span }
import ./served { Served }
import ./sheet { BadRow, Mistake }

pub type Content =
  | base(rent: Cents?)  // A registration or an order that fixes the rent.
  | notice(rent: Cents?, served: Served?)
  | lease(rent: Cents?)
  | charge(amount: Cents?, end: Month?)  // `end` is the month after the last.
  | statement(end: Month)                // No other notice or lease took effect before `end`.

// `month` is when the paper takes effect.
pub data Paper { month: Month, content: Content }

pub type Kind = base | notice | lease | charge | statement

pub data Row {
  apartment: Text,
  paper: Kind,
  from: YearMonth,
  until: YearMonth?,
  amount: Amount?,
  served: Served?,
}

pub Row is csv.Csv

data Entry { paper: Paper, line: Int }

// Returns each apartment's papers, in order of month.
pub fn parse(text: Str, local_rules: Rules, paid: Payments) -> List<List<Paper>> {
  apartments = paid.apartment_names()
  var positions = Map<Str, Size>()
  for position, apartment in apartments { positions[apartment] = position }

  groups = sheet.grouped<Row, Entry>(text, (take row, line) => {
    paper = row.read(local_rules)
    (row.apartment, Entry { paper, line })
  })

  var files = List.filled(apartments.size, List<Entry>())
  for name, file in take groups {
    // Skipping a paper whose apartment is misspelled could make a lawful rent look like an
    // overcharge.
    position = positions.get(name)
      else fail Mistake { line: file[0].line, message: "the payments have no apartment {name}" }
    files[position] = file
  }

  files.parallel_each((apartment, edit file) => {
    file.sort_by(entry => entry.paper.month)
    refuse_conflicts(file)

    var stays = List<Span>()
    paid.list_stays(apartment, edit stays)
    refuse_renewals(file, stays)
  })

  files.map(file => file.map(entry => entry.paper))
}

pub fn Row.read(self, local_rules: Rules) -> Paper {
  if @misplaced_column() is some(column) {
    fail BadRow { message: "{column} has to be blank for a {@paper.name}" }
  }

  if @until is some(until) and until < @from { fail BadRow { message: "until is before from" } }

  // A charge or a statement may run on past the last rule year.
  month = local_rules.locate(@from)
  end: Month? = @until.map(until => month + @from.months_until(until) + 1)
  amount = @amount.map(money.cents)
  content: Content = match @paper {
    :base => :base(amount)
    :notice => :notice(amount, @served)
    :lease => :lease(amount)
    :charge => :charge(amount, end)
    :statement => :statement(end else fail BadRow { message: "a statement needs an until" })
  }

  Paper { month, content }
}

fn Row.misplaced_column(self) -> Text? {
  if @until is not none and @paper is not (:charge | :statement) { return "until" }
  if @amount is not none and @paper is :statement { return "amount" }
  if @served is not none and @paper is not :notice { return "served" }
  none
}

// An apartment has at most one base rent and one lease in a month, and no charge twice. The papers
// are in order of month, and then of line.
fn refuse_conflicts(file: [Entry]) {
  for same_month in file.chunks_by(entry => entry.paper.month) {
    refuse_second(same_month, "base", content => content is :base(_))
    refuse_second(same_month, "lease", content => content is :lease(_))
    refuse_doubled_charge(same_month)
  }
}

// Charges add up, so one that's entered twice would hide an overcharge.
fn refuse_doubled_charge(same_month: [Entry]) {
  var lines = Map<(Cents?, Month?), Int>()
  for entry in same_month {
    :charge(amount, end) = entry.paper.content else continue
    if lines.get((amount, end)) is some(line) {
      fail Mistake {
        line: entry.line,
        message: "line {line} already has this charge: "
          + "enter two real charges like these as one row with their sum",
      }
    }

    lines[(amount, end)] = entry.line
  }
}

fn refuse_second(same_month: [Entry], kind: Str, is_of_kind: fn(Content) -> Bool) {
  var first_line: Int? = none
  for entry in same_month {
    if not is_of_kind(entry.paper.content) { continue }
    if first_line is some(line) {
      fail Mistake { line: entry.line, message: "line {line} already has this month's {kind}" }
    }

    first_line = entry.line
  }
}

// A lease earns the vacancy increase, which would hide an overcharge if nobody moved in.
fn refuse_renewals(file: [Entry], stays: [Span]) {
  for entry in file {
    if entry.paper.content is :lease(_) and is_mid_stay(stays, entry.paper.month) {
      fail Mistake {
        line: entry.line,
        message: "this lease begins during a household's stay: enter a renewal as a notice. "
          + "A new tenancy needs a new household name",
      }
    }
  }
}

// Whether the month is in one of the stays, and isn't its first. The stays have to be in order.
pub inline fn is_mid_stay(stays: [Span], month: Month) -> Bool {
  claim if every at, stay in stays {
    stay.start < stay.end and every earlier in 0..at { stays[earlier].end <= stay.start }
  } {
    result == (is_occupied(stays, month) and not is_move_in(stays, month))
  }

  begun = stays.partition_point(stay => stay.start < month)
  begun > 0 and month < stays[begun - 1].end
}
