// What the tests in this folder share: ways to write the tool's input, to run it, and to read what
// it prints. Each file here tests one subject, by running the real main inside `with_tool`.
import server/scenarios { CommandResult, run_command, write_file }
import /src/report
import /src/samples
import /test/plain { History, Paper, Stay, Year }
import /test/plain_claims { Refund }
import /test/texts

// The cells in which the tests' rule years differ. Each has a cap of 3%. `terms` has the cells for
// `look_back_months` and `interest_percent`.
pub data RuleYear {
  notice_days: Int = 30,
  vacancy: Text = "10",
  charge_limit: Int = 100,
  charge_months: Int = 24,
  terms: Text? = none,
}

// Returns a rules file whose years begin with 2020. It has a claim's columns if the first year
// does.
pub fn rule_years(years: [RuleYear]) -> Text {
  claim_columns = if years[0].terms is none { "" } else { ",look_back_months,interest_percent" }
  var text = "{samples.rules_header.trim_end()}{claim_columns}\n"
  for at, year in years {
    claim_cells = year.terms.map(cells => ",{cells}") else ""
    text.add("{2020 + at}-01,3,{year.notice_days},{year.vacancy},")
    text.add("{year.charge_limit},{year.charge_months}{claim_cells}\n")
  }

  text
}

// The rows that fix each apartment's rent at 1000.00, and leave no notice unseen through `until`.
pub fn vouched(apartments: [Str], until: Str = "2021-12") -> Text {
  apartments
    .map(name => "{name},base,2020-01,,1000,\n{name},statement,2020-01,{until},,\n")
    .join("")
}

// Each of these households paid 1000.00 through 2020, and then this much through 2021.
pub fn raised_to(paid: Int, households: [Str]) -> Text {
  households.map(who => "{who},2020-01,2020-12,1000\n{who},2021-01,2021-12,{paid}\n").join("")
}

pub fn write_refunds(rows: Str) { write_file("refunds", samples.refunds_header + rows) }

pub fn with_paper(history: History, at: Size, paper: Paper) -> History {
  History { ..history, papers: history.papers[..at] + [paper] + history.papers[at..] }
}

// Fills in each unknown payment with the largest amount that can be entered.
pub fn with_high_receipts(history: History) -> History {
  stays = history.stays.map(stay => Stay {
    ..stay,
    paid: stay.paid.map(paid => some(paid else (plain.unlimited - 1))),
  })

  History { ..history, stays }
}

// Writes the three files, and runs the tool on them.
pub fn run_files(
  rule_text: Str,
  payment_text: Str,
  paper_text: Str,
  options: Str,
) -> CommandResult {
  write_file("rules", rule_text)
  write_file("payments", payment_text)
  write_file("papers", paper_text)
  run_command("rules payments papers {options}")
}

// Runs the tool on these rows, each file of which gets its header.
pub fn run_on(
  payment_rows: Str,
  paper_rows: Str,
  options: Str = "",
  years: [RuleYear] = [RuleYear {}; 2],
) -> CommandResult {
  run_files(
    rule_years(years),
    samples.payments_header + payment_rows,
    samples.papers_header + paper_rows,
    options,
  )
}

pub fn run_histories(years: [Year], histories: [History], options: Str = "") -> CommandResult {
  files = texts.Files.of(histories)
  run_files(texts.rules(years), files.payments, files.papers, options)
}

// `repaid` has a list of refunds for each household of each history.
pub fn run_claims(
  years: [Year],
  filing: plain_claims.Filing,
  histories: [History],
  repaid: [List<List<Refund>>],
) -> List<Text> {
  files = texts.Files.of(histories, repaid)
  write_file("refunds", files.refunds)
  options = "--claim {texts.month_name(filing.month)} --refunds refunds"
  claims_in(run_files(texts.rules_for(years, filing), files.payments, files.papers, options))
}

// Returns the ledgers' lines of amounts, with single spaces.
pub fn amount_lines(result: CommandResult) -> List<Text> {
  expect result.exit_code == 0 and result.stderr == ""
  result.stdout.lines().filter(line => line.get(4) == '-').map(texts.single_spaced)
}

// Returns the ledgers' lines of totals.
pub fn total_lines(result: CommandResult) -> List<Text> {
  result.stdout.lines().filter(line => line.contains(" overcharge ")).map(line => Text(line))
}

// Returns the summary's rows that follow its header.
pub fn summary_rows(stays: Str, file: Str, years: [RuleYear] = [RuleYear {}; 2]) -> List<Text> {
  result = run_on(stays, file, "--summary", years)
  expect result.exit_code == 0 and result.stderr == ""
  result.stdout.lines()[1..].map(row => Text(row))
}

// Returns the claims' rows that follow their header.
pub fn claims_in(result: CommandResult) -> List<Text> {
  expect result.exit_code == 0 and result.stderr == ""
  lines = result.stdout.lines().map(line => Text(line))
  expect lines[0]
    == "apartment,household,overcharged,refunded,out_of_time,interest,definite_claim,"
      + "possible_claim,can_wait,missing_document,could_settle,unknown_months"
  copy lines[1..]
}

// The amounts in a row of claims, in cents.
pub data Claimed {
  overcharged: Int,
  refunded: Int,
  out_of_time: Int,
  interest: Int,
  definite: Int,
  possible: Int,
}

pub fn claimed_in(row: Str) -> Claimed {
  cents =
    row.split(',').list()[2..8].map(cell => cell.replace(".", "").to_int() else panic("{row}"))
  Claimed {
    overcharged: cents[0],
    refunded: cents[1],
    out_of_time: cents[2],
    interest: cents[3],
    definite: cents[4],
    possible: cents[5],
  }
}

// Expects the plain version's ledgers, and its summary.
pub fn compare_with_plain(years: [Year], histories: [History]) {
  var expected = List<Text>(), rows = List<Text>()
  for number, history in histories {
    expected.append(texts.expected_lines(years, number, history))
    rows.append(texts.expected_rows(years, number, history))
  }

  result = run_histories(years, histories)
  expect result.exit_code == 0 and result.stderr == ""
  lines = result.stdout.lines().map(texts.single_spaced)
  expect lines.size == expected.size
  for at, line in lines { expect line == expected[at] }
  expect run_histories(years, histories, "--summary").stdout
    == report.summary_header + rows.map(row => "{row}\n").join("")
}
