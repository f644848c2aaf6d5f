// rentcheck RULES PAYMENTS PAPERS
//
// Reads the three CSV files, and prints a ledger for each household. Nothing is printed unless all
// three are free of mistakes.
import cli
import io
import system
import ./ledger
import ./papers
import ./payments
import ./report
import ./rules
import ./sheet

// Checks years of rent increases against the local rules.
data Options { rules: cli.File, payments: cli.File, papers: cli.File }

Options is cli.Cli { rules as "RULES", payments as "PAYMENTS", papers as "PAPERS" }

// Holds the message for the user.
type Failure = unreadable(Text) | mistaken(Text) | write_failed(Text)

fn read<T: Owned>(file: cli.File, parse: fn(Str) -> T fails sheet.Mistake) -> T {
  text = io.read_text(file.path()) catch e { fail Failure.unreadable(e.unquoted()) }
  parse(text) catch e { fail Failure.mistaken("{file.text()}:{e.line}: {e.message}") }
}

fn run(options: Options) {
  local_rules = read(options.rules, rules.parse)
  apartments = read(options.payments, text => payments.parse(text, local_rules))
  files = read(options.papers, text => papers.parse(text, local_rules, apartments))

  printer = report.Printer(local_rules)
  var out = ""
  for each in ledger.ledgers(local_rules, apartments, files) { printer.add_ledger(edit out, each) }
  io.with_stdout(add => add(out)) catch e {
    fail Failure.write_failed("the output is incomplete: {e.text()}")
  }
}

// Prints the message on standard error, with any control characters escaped, and returns the code.
fn report_error(exit_code: u8, message: Str) -> u8 {
  io.report(exit_code, "rentcheck: {system.unquoted_line(message)}")
}

fn main() -> u8 {
  options = cli.read<Options>("rentcheck") catch e { return cli.report(e) }
  run(options) catch failure {
    return match failure {
      :mistaken(message) => report_error(1, message)
      :unreadable(message) => report_error(2, message)
      :write_failed(message) => report_error(3, message)
    }
  }

  0
}
