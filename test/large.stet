// Runs the built program on 100,000 apartments over 25 years, and compares ledgers, summary rows
// and claims from all through its output with the plain version's. Other tests run vector code a
// lane at a time, so this is the one that tries the real instructions, and all the cores.
import error
import exec
import io
import random
import ./invent
import ./plain_claims { Filing, Terms }
import ./texts

const apartment_count = 100_000
const compare_every = 97  // This is odd, so the compared apartments fall in every lane.

fn main() {
  var rng = random.new(1), files = texts.Files {}, expected = List<Text>(), households = 0
  var rows = List<Text>()
  years = invent.years(edit rng, 25)
  var claim_rng = random.new(2), claims = List<Text>()
  drawn = invent.filing(edit claim_rng, years.size)
  terms = drawn.terms.map(year => Terms { ..year, look_back: 100 })
  filing = Filing { month: 269, terms }  // 2022-03
  for number in 0..apartment_count {
    history = invent.apartment(edit rng, years).held
    files.add(number, history)
    refunds = invent.refunds(edit claim_rng, years.size, history)
    files.add_refunds(number, refunds)
    households += history.stays.size
    if number % compare_every == 0 {
      expected.append(texts.expected_lines(years, number, history))
      rows.append(texts.expected_rows(years, number, history))
      claims.append(texts.expected_claims(years, filing, number, history, refunds))
    }
  }

  io.save("rules.csv", texts.rules(years), durable: false)
  io.save("payments.csv", files.payments, durable: false)
  io.save("papers.csv", files.papers, durable: false)
  io.save("claim_rules.csv", texts.rules_for(years, filing), durable: false)
  io.save("refunds.csv", files.refunds, durable: false)

  program = Env.get("PROGRAM") else fail error.other("PROGRAM isn't set")
  ledgers = exec.output(
    "{program} rules.csv payments.csv papers.csv",
    timeout: 5m,
    max_output_bytes: 1 << 30,
  )
  check_ledgers(ledgers, households, expected)

  summary = exec.output(
    "{program} --summary rules.csv payments.csv papers.csv",
    timeout: 5m,
    max_output_bytes: 1 << 30,
  )
  check_rows(summary, households, rows)

  claimed = exec.output(
    "{program} claim_rules.csv payments.csv papers.csv --claim 2022-03 --refunds refunds.csv",
    timeout: 5m,
    max_output_bytes: 1 << 30,
  )
  check_rows(claimed, households, claims)
}

fn check_rows(output: Str, households: Int, expected: [Text]) {
  rows = output.lines()[1..]
  compared =
    rows.filter(row => row[1..].cut(',').0.to_int() is some(number) and number % compare_every == 0)
  for at, row in compared.first_items(expected.size) {
    if row != expected[at] { fail error.other("expected: {expected[at]}, but got: {row}") }
  }

  if rows.size != households or compared.size != expected.size {
    fail error.other(
      "got {rows.size} of {households} rows, and compared {compared.size} of {expected.size}"
    )
  }
}

fn check_ledgers(output: Str, households: Int, expected: [Text]) {
  var ledgers = 0, compared = 0, is_compared = false
  for line in output.split('\n') {
    if line.strip_prefix("Apartment A") is some(rest) {
      number = rest.cut(',').0.to_int() else fail error.other("no apartment in: {line}")
      is_compared = number % compare_every == 0
      ledgers += 1
    }

    if not is_compared or compared == expected.size { continue }
    if texts.single_spaced(line) != expected[compared] {
      fail error.other("expected: {expected[compared]}, but got: {line}")
    }

    compared += 1
  }

  if ledgers != households or compared != expected.size {
    fail error.other(
      "got {ledgers} of {households} ledgers, and {compared} of {expected.size} lines"
    )
  }
}
