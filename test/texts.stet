// Writes histories as the program's input, and the plain version's ledgers as its output.
import time { Date, YearMonth }
import ./plain { Document, History, Lead, Ledger, Year, unlimited }
import ./plain_claims { Filing, Refund }

// Rule years start in October, so that they can't be confused with calendar years.
pub fn month_name(month: Int) -> YearMonth {
  YearMonth { year: 1999, month: 10 }.plus_months(month) else panic("histories are short")
}

fn decimal(hundredths: Int) -> Text { "{hundredths / 100}.{(hundredths % 100).zero_pad(2)}" }

pub fn rules(years: [Year]) -> Text {
  var text = "starts,cap_percent,notice_days,vacancy_percent,charge_limit,charge_months\n"
  for at, year in years {
    vacancy = year.vacancy.map(decimal) else "market"
    text.add("{month_name(12 * at)},{decimal(year.cap)},{year.notice_days},{vacancy},")
    text.add("{decimal(year.charge_limit)},{year.charge_months}\n")
  }

  text
}

pub fn rules_for(years: [Year], filing: Filing) -> Text {
  lines = rules(years).lines().map(line => Text(line))
  var text = "{lines[0]},look_back_months,interest_percent\n"
  for at, terms in filing.terms {
    text.add("{lines[at + 1]},{terms.look_back},{decimal(terms.interest)}\n")
  }

  text
}

pub data Files {
  payments: Text = "apartment,household,from,until,paid\n",
  papers: Text = "apartment,paper,from,until,amount,served\n",
  refunds: Text = "apartment,household,month,amount\n",
}

// Numbers the apartments from 0. `refunds` is empty, or has each history's.
pub fn Files.of(histories: [History], refunds: [List<List<Refund>>] = []) -> Files {
  var files = Files {}
  for number, history in histories { files.add(number, history) }
  for number, own in refunds { files.add_refunds(number, own) }
  files
}

pub fn Files.add_refunds(edit self, number: Int, refunds: [List<Refund>]) {
  for household, own in refunds {
    for refund in own {
      @refunds.add("A{number},H{household},{month_name(refund.month)},{decimal(refund.amount)}\n")
    }
  }
}

pub fn Files.add(edit self, number: Int, history: History) {
  for household, stay in history.stays {
    var from = stay.from
    for run in stay.paid.chunks_by(paid => paid) {
      months = "{month_name(from)},{month_name(from + run.size - 1)}"

      // Unknown months within a stay don't need a row, so half of them get none.
      is_within = stay.from < from and from + run.size <= stay.until()
      if run[0] is not none or not is_within or from % 2 == 0 {
        @payments.add("A{number},H{household},{months},{run[0].map(decimal) else ""}\n")
      }

      from += run.size
    }
  }

  for paper in history.papers {
    until = paper.until.map(month => "{month_name(month)}") else ""
    served = if paper.month_ahead is some(days) {
      "{date_before(paper.from, days[0]).year_month()}"
    } else {
      paper.days_ahead.map(days => "{date_before(paper.from, days)}") else ""
    }

    @papers.add("A{number},{paper.kind.name},{month_name(paper.from)},{until},")
    @papers.add("{paper.amount.map(decimal) else ""},{served}\n")
  }
}

pub fn date_before(month: Int, days: Int) -> Date {
  month_name(month).first_day().plus_days(-days) else panic("notices are recent")
}

// Returns the lines that the program should print for an apartment, with single spaces.
pub fn expected_lines(years: [Year], number: Int, history: History) -> List<Text> {
  var lines = List<Text>()
  for household, ledger in plain.ledgers(years, history) {
    lines.push("Apartment A{number}, household H{household} (amounts for each month)")
    lines.append(ledger_lines(ledger, history.stays[household].from))
    lines.push("")
  }

  lines
}

// Returns the rows that the summary should have for an apartment.
pub fn expected_rows(years: [Year], number: Int, history: History) -> List<Text> {
  var rows = List<Text>()
  for household, ledger in plain.ledgers(years, history) {
    stay = history.stays[household]
    rows.push(
      "A{number},H{household},{month_name(stay.from)},{month_name(stay.until())},"
        + "{decimal(ledger.definite)},{decimal(ledger.possible)},{lead_cells(ledger.lead)},"
        + "{stay.paid.count(paid => paid is none)}"
    )
  }

  rows
}

// Returns the rows that the claims should have for an apartment.
pub fn expected_claims(
  years: [Year],
  filing: Filing,
  number: Int,
  history: History,
  refunds: [List<Refund>],
) -> List<Text> {
  var rows = List<Text>()
  for household, row in plain_claims.rows(years, filing, history, refunds) {
    own = row.definite
    amounts = [
      own.overcharged,
      own.refunded,
      own.out_of_time,
      own.interest,
      own.total,
      row.possible,
    ]
    can_wait = own.can_wait.map(months => "{months}") else ""
    rows.push(
      "A{number},H{household},{amounts.map(decimal).join(",")},{can_wait},"
        + "{lead_cells(row.lead)},{row.unknown_months}"
    )
  }

  rows
}

fn lead_cells(lead: Lead?) -> Text {
  lead.map(found => "{quoted(name_of(found.document))},{decimal(found.stake)}") else ","
}

fn quoted(cell: Str) -> Text {
  if cell.has(',') { "\"{cell}\"" } else { cell }
}

fn ledger_lines(ledger: Ledger, first_month: Int) -> List<Text> {
  var lines: List<Text> = ["From Until Months Paid Low High Definite Possible"], from = first_month
  for run in ledger.months.chunks_by(month => month) {
    month = run[0]
    definite = max((month.paid else 0) - month.high, 0)
    possible = max((month.paid else 0) - month.low, 0) - definite
    lines.push(
      "{month_name(from)} {month_name(from + run.size - 1)} {run.size} "
        + "{month.paid.map(decimal) else "unknown"} {estimate(month.low)} {estimate(month.high)} "
        + "{decimal(definite)} {decimal(possible)}"
    )
    from += run.size
  }

  lines.push("Definite overcharge in all: {decimal(ledger.definite)}")
  lines.push("Possible overcharge besides, depending on missing papers: {decimal(ledger.possible)}")
  if ledger.lead is some(lead) {
    lines.push("Missing document that matters most: {name_of(lead.document)}")
    lines.push("By itself it could settle: {decimal(lead.stake)}")
  } else if ledger.months.any(month => month.paid is none) {
    lines.push(
      "No missing document would change these totals, except receipts for the unknown months."
    )
  } else {
    lines.push("No missing document would change these totals.")
  }

  lines
}

fn name_of(document: Document) -> Text {
  from = month_name(document.most[0].from)
  until = month_name(document.most[document.most.size - 1].from)
  match document.most[0].kind {
    :notice if document.is_unseen => "any rent notices for {from} to {until}"
    :lease if document.is_unseen => "any leases that began from {from} to {until}"
    :base => "the registration or order that fixes the rent for {from}"
    :notice => "a full, dated copy of the rent notice for {from}"
    :lease => "the lease that began in {from}"
    :charge => "the approval of the improvement charge that began in {from}"
    :statement => panic("a statement is never missing")
  }
}

fn estimate(cents: Int) -> Text {
  if cents == unlimited { "no limit" } else { decimal(cents) }
}

pub fn single_spaced(line: Str) -> Text { line.words().list().join(" ") }
