// rentcheck [OPTIONS] RULES PAYMENTS PAPERS
//
// Reads the three CSV files, and prints a ledger or a claim for each household. Nothing is printed
// unless all the files are free of mistakes.
import cli
import cores
import io
import system
import time { YearMonth }
import ./city { City }
import ./claims { Filing }
import ./ledger
import ./output { Output }
import ./papers
import ./packed_papers
import ./packed_payments { Payments }
import ./payments
import ./pieces { Refused, Source }
import ./refunds { Refunds }
import ./report
import ./rules { Rules }
import ./sheet
import ./tape { Name }
import ./terms { Terms }

// How many apartments one core takes at a time.
const job_size = 128

// How many bytes a job sets aside for each apartment's ledgers, or for its CSV rows. They're
// somewhat more than an apartment in bench/city.stet needs, so that a job's output seldom has to
// move. It grows if it has to.
const room_for_ledgers = 5000
const room_for_rows = 640

// Checks years of rent increases against the local rules, and prints each household's ledger.
data Options {
  // CSV: starts, cap_percent, notice_days, vacancy_percent, charge_limit, charge_months
  rules: cli.File,
  payments: cli.File,  // CSV: apartment, household, from, until, paid
  papers: cli.File,    // CSV: apartment, paper, from, until, amount, served
  summary: Bool,       // print one CSV row for each household, in place of its ledger
  apartment: Text?,    // print only this apartment
  household: Text?,    // print only households with this name

  // print what each household can claim at the end of this month, in place of its ledger. The rules
  // then need look_back_months and interest_percent
  claim_month: YearMonth?,
  refunds: cli.File?,  // CSV, for --claim: apartment, household, month, amount
}
  where claim_month is none or not summary, "--claim can't be used with --summary",
    refunds is none or claim_month is not none, "--refunds needs --claim"

Options is cli.Cli {
  rules as "RULES",
  payments as "PAYMENTS",
  papers as "PAPERS",
  apartment as "--apartment NAME",
  household as "--household NAME",
  claim_month as "--claim MONTH",
  refunds as "--refunds FILE"
}

fn Options.wants(self, apartment: Name, household: Name) -> Bool {
  (@apartment is not some(name) or name.bytes == apartment.bytes())
    and (@household is not some(other) or other.bytes == household.bytes())
}

// Returns the range of apartments that has all that's wanted, or none if a name matches nothing.
fn Options.range_in(self, paid: Payments) -> (Size, Size)? {
  if @apartment is some(name) {
    number = Int(try paid.find(name))
    return if @wants_any(paid, number) { (number, number + 1) } else { none }
  }

  if @household is none { return (0, paid.apartment_count()) }
  for number in 0..paid.apartment_count() {
    if @wants_any(paid, number) { return (number, paid.apartment_count()) }
  }

  none
}

fn Options.wants_any(self, paid: Payments, number: Size) -> Bool {
  var names = paid.names(number)
  apartment = names.next_name()
  for _ in 0..paid.household_count(number) {
    if @wants(apartment, names.next_name()) { return true }
  }

  false
}

// What's printed for each household.
type Printout = ledgers | summary | claims(Filing)

// The texts are messages for the user.
type Failure =
  | unreadable(Text)
  | mistaken(Text)
  | no_match
  | no_rule_year(YearMonth)
  | write_failed(Text)
  | closed

fn read<T: Owned>(file: cli.File, parse: fn(Str) -> T fails sheet.Mistake) -> T {
  text = io.read_text(file.path()) catch e { fail Failure.unreadable(e.unquoted()) }
  parse(text) catch e { fail Failure.mistaken("{file.text()}:{e.line}: {e.message}") }
}

// Returns none if the file has to be read whole, as it does if it's a pipe or has a mistake.
fn read_from_disk<T: Owned>(path: Path, quickly: fn(Source) -> T fails Refused) -> T? {
  {
    stat = try io.stat(path)
    if stat.kind is not :file or stat.size == 0 { return none }
    file = io.open(path)
    file.fail_if_changed(() => quickly(Source { contents: :file(file) }))
  } catch _ {
    return none  // Reading it whole will either succeed or say why not.
  }
}

// If the quick reader refuses even the whole text, the plain one has the last word.
fn read_large<T: Owned>(
  file: cli.File,
  quickly: fn(Source) -> T fails Refused,
  plainly: fn(Str) -> T fails sheet.Mistake,
) -> T {
  if read_from_disk(file.path(), quickly) is some(found) { return found }
  read(file, text => quickly(Source { contents: :text(text) }) catch _ { plainly(text) })
}

// A claim's terms are in the same file, which is read only once, since it may be a pipe. Its
// refunds have to wait for the payments.
fn read_rules(options: Options) -> (Rules, Printout) {
  name = options.claim_month
    else return (
      read(options.rules, rules.parse),
      if options.summary { :summary } else { :ledgers },
    )

  (local_rules, rows) = read(options.rules, text => (rules.parse(text), terms.parse(text)))
  month = local_rules.month(name) else fail Failure.no_rule_year(name)
  (local_rules, :claims(Filing { terms: Terms(rows, month), refunds: Refunds() }))
}

fn run(options: Options) {
  var (local_rules, printout) = read_rules(options)
  paid = read_large(
    options.payments,
    source => packed_payments.read(source, local_rules),
    text => packed_payments.pack(payments.parse(text, local_rules), local_rules),
  )

  held = read_large(
    options.papers,
    source => packed_papers.read(source, local_rules, paid),
    text => packed_papers.pack(papers.parse(text, local_rules, paid), local_rules),
  )

  if edit printout is :claims(filing) and options.refunds is some(file) {
    filing.refunds = read(file, text => refunds.parse(text, local_rules, paid))
  }

  (first, last) = options.range_in(paid) else fail Failure.no_match
  loaded = City { rules: local_rules, payments: paid, papers: held }
  print(printout, options, loaded, first, last) catch e {
    if e.reason is :closed { fail Failure.closed }
    fail Failure.write_failed("the output is incomplete: {e.text()}")
  }
}

// Prints for the households that are wanted, in the apartments from `first` up to `last`.
fn print(printout: Printout, options: Options, city: City, first: Size, last: Size) {
  printer = report.Printer(city.rules)
  match printout {
    :ledgers => print_jobs(first, last, room_for_ledgers, (edit out, start, end) => {
      ledger.each_ledger(city, start, end, each => {
        if options.wants(each.apartment, each.household) { printer.add_ledger(edit out, each) }
      })
    })
    :summary => {
      io.write_stdout(report.summary_header)
      print_jobs(first, last, room_for_rows, (edit out, start, end) => {
        ledger.each_ledger(city, start, end, each => {
          if options.wants(each.apartment, each.household) { printer.add_summary(edit out, each) }
        })
      })
    }
    :claims(filing) => {
      io.write_stdout(report.claims_header)
      print_jobs(first, last, room_for_rows, (edit out, start, end) => {
        claims.each_claim(city, filing, start, end, (apartment, household, own) => {
          if options.wants(apartment, household) {
            printer.add_claim(edit out, apartment, household, own)
          }
        })
      })
    }
  }
}

// Has `write` do a range of apartments at a time, on all cores. Each job's output is printed while
// later jobs are worked out, since the ledgers are larger than the input.
fn print_jobs(first: Size, last: Size, room: Size, write: concurrent fn(edit Output, Size, Size)) {
  cores.fold(
    List.filled_by((last - first).ceil_div(job_size), job => first + job * job_size),
    :in_order,
    (),
    start => {
      end = min(start + job_size, last)
      var out = Output((end - start) * room)
      write(edit out, start, end)
      out.into_bytes()
    },
    (edit _, take bytes) => io.write_stdout(bytes),
  )
}

// Prints the message on standard error, with any control characters escaped, and returns the code.
fn report_error(exit_code: u8, message: Str) -> u8 {
  io.report(exit_code, "rentcheck: {system.unquoted_line(message)}")
}

// The library would keep an option's last value, and its `reject_repeats` lets flags through. It
// never takes a word that looks like an option as a value, so those before `--` are all options.
fn read_options() -> Options {
  var given = Set<Text>()
  for word in Env.args() {
    if word == "--" { break }
    name: Str = if word == "-h" { "--help" } else { word.cut('=').0 }
    if not name.starts_with("--") { continue }
    if given.has(name) {
      fail cli.invalid("rentcheck", "{system.unquoted_line(name)} was given twice")
    }

    given.add(name)
  }

  cli.read<Options>("rentcheck")
}

fn main() -> u8 {
  options = read_options() catch e { return cli.report(e) }
  run(options) catch failure {
    return match failure {
      :mistaken(message) => report_error(1, message)
      :unreadable(message) => report_error(2, message)
      :no_match => report_error(2, "the payments have no such apartment or household")
      :no_rule_year(month) => report_error(2, "--claim: the rules don't cover {month}")
      :write_failed(message) => report_error(3, message)
      :closed => 141  // The reader has gone away, so end as quietly as SIGPIPE would.
    }
  }

  0
}
