// rentcheck RULES
import cli
import io
import system
import ./rules
import ./sheet

// Checks years of rent increases against the local rules.
data Options { rules: cli.File }

Options is cli.Cli { rules as "RULES" }

// Holds the message for the user.
type Failure = unreadable(Text) | mistaken(Text)

fn read<T: Owned>(file: cli.File, parse: fn(Str) -> T fails sheet.Mistake) -> T {
  text = io.read_text(file.path()) catch e { fail Failure.unreadable(e.unquoted()) }
  parse(text) catch e { fail Failure.mistaken("{file.text()}:{e.line}: {e.message}") }
}

fn run(options: Options) {
  local_rules = read(options.rules, rules.parse)
  Console.print("rule years: {local_rules.years.size}")
}

// Prints the message on standard error, with any control characters escaped, and returns the code.
fn report_error(exit_code: u8, message: Str) -> u8 {
  io.report(exit_code, "rentcheck: {system.unquoted_line(message)}")
}

fn main() -> u8 {
  options = cli.read<Options>("rentcheck") catch e { return cli.report(e) }
  run(options) catch failure {
    return match failure {
      :mistaken(message) => report_error(1, message)
      :unreadable(message) => report_error(2, message)
    }
  }

  0
}
