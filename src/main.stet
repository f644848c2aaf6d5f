// rentcheck [OPTIONS] RULES PAYMENTS PAPERS
//
// Reads the three CSV files, and prints a ledger for each household. Nothing is printed unless all
// three are free of mistakes.
import cli
import io
import system
import ./ledger
import ./papers
import ./payments
import ./report
import ./rules
import ./sheet

// Checks years of rent increases against the local rules, and prints each household's ledger.
data Options {
  // CSV: starts, cap_percent, notice_days, vacancy_percent, charge_limit, charge_months
  rules: cli.File,
  payments: cli.File,  // CSV: apartment, household, from, until, paid
  papers: cli.File,    // CSV: apartment, paper, from, until, amount, served
  summary: Bool,       // print one CSV row for each household, in place of its ledger
  apartment: Text?,    // print only this apartment
  household: Text?,    // print only households with this name
}

Options is cli.Cli {
  rules as "RULES",
  payments as "PAYMENTS",
  papers as "PAPERS",
  apartment as "--apartment NAME",
  household as "--household NAME"
}

fn Options.wants(self, apartment: Str, household: Str) -> Bool {
  (@apartment is none or @apartment == apartment)
    and (@household is none or @household == household)
}

// The texts are messages for the user.
type Failure = unreadable(Text) | mistaken(Text) | no_match | write_failed(Text)

fn read<T: Owned>(file: cli.File, parse: fn(Str) -> T fails sheet.Mistake) -> T {
  text = io.read_text(file.path()) catch e { fail Failure.unreadable(e.unquoted()) }
  parse(text) catch e { fail Failure.mistaken("{file.text()}:{e.line}: {e.message}") }
}

fn run(options: Options) {
  local_rules = read(options.rules, rules.parse)
  apartments = read(options.payments, text => payments.parse(text, local_rules))
  files = read(options.papers, text => papers.parse(text, local_rules, apartments))

  is_filtered = options.apartment is not none or options.household is not none
  has_match = apartments.any(apartment => {
    apartment.households.any(household => options.wants(apartment.name, household.name))
  })

  if is_filtered and not has_match { fail Failure.no_match }

  printer = report.Printer(local_rules)
  var ledgers = ledger.ledgers(local_rules, apartments, files)
  ledgers.retain(each => options.wants(each.apartment, each.household))
  out = if options.summary {
    report.summary_header + printer.summary(ledgers)
  } else {
    printer.ledgers(ledgers)
  }

  io.with_stdout(add => add(out)) catch e {
    fail Failure.write_failed("the output is incomplete: {e.text()}")
  }
}

// Prints the message on standard error, with any control characters escaped, and returns the code.
fn report_error(exit_code: u8, message: Str) -> u8 {
  io.report(exit_code, "rentcheck: {system.unquoted_line(message)}")
}

fn main() -> u8 {
  options = cli.read<Options>("rentcheck") catch e { return cli.report(e) }
  run(options) catch failure {
    return match failure {
      :mistaken(message) => report_error(1, message)
      :unreadable(message) => report_error(2, message)
      :no_match => report_error(2, "the payments have no such apartment or household")
      :write_failed(message) => report_error(3, message)
    }
  }

  0
}
