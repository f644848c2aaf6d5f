import random
import /test/invent
import /test/plain
import /test/texts
import ./samples { papers_header, payments_header, sample_rules }

const base = "A,base,2020-01,,1000,\n"
const complete = base + "A,statement,2020-01,2023-12,,\n"

data Kept { lines: List<Line>, definite: Int, possible: Int, lead: Lead? }

fn ledgers(local_rules: Rules, payments: Str, held: Str) -> List<Kept> {
  city = samples.city_of(local_rules, payments, held)
  var kept = List<Kept>()
  each_ledger(city, 0, city.payments.apartment_count(), ledger => {
    var lines = List<Line>()
    ledger.each_line(line => lines.push(line))
    Totals { definite, possible, lead, .. } = ledger.totals
    kept.push(Kept { lines, definite, possible, lead })
  })

  kept
}

fn ledgers_of(payment_rows: Str, paper_rows: Str) -> List<Kept> {
  ledgers(sample_rules(), payments_header + payment_rows, papers_header + paper_rows)
}

// Returns the first month of each line, with its low and its high estimate.
fn estimates(payment_rows: Str, paper_rows: Str) -> List<(Int, Int, Int)> {
  lines = ledgers_of(payment_rows, paper_rows).flat_map(ledger => ledger.lines)
  lines.map(line => (Int(line.months.start), Int(line.low), Int(line.high)))
}

test "an overcharge is definite only above the high estimate" {
  totals = ["1000", "1030", "1030.01"].map(paid => {
    ledger = ledgers_of("A,Lee,2020-01,2020-01,1000\nA,Lee,2020-02,2020-03,{paid}", base)[0]
    (ledger.definite, ledger.possible)
  })

  expect totals == [(0, 0), (0, 60_00), (2, 60_00)]
}

test "with no base rent, nothing is definite" {
  expect estimates("A,Lee,2020-01,2021-12,9999999.99", "") == [(0, 0, no_limit)]
  expect ledgers_of("A,Lee,2020-01,2021-12,9999999.99", "")[0].definite == 0
}

test "missing notices raise only the high estimate, a year at a time" {
  expect estimates("A,Lee,2020-01,2022-12,", base) == [
    (0, 1000_00, 1000_00),
    (1, 1000_00, 1030_00),
    (12, 1000_00, 1050_60),
    (24, 1000_00, 1103_13),
  ]
}

test "a charge isn't part of the rent that's raised, and stops on its end date" {
  file = complete + "A,charge,2020-07,2021-06,50,\nA,notice,2021-01,,2000,2020-10-01"
  expect estimates("A,Lee,2020-01,2021-12,", file) == [
    (0, 1000_00, 1000_00),
    (6, 1050_00, 1050_00),
    (12, 1070_00, 1070_00),
    (18, 1020_00, 1020_00),
  ]
}

test "a vacancy allows its increase, or any rent in a market year" {
  stays = "A,Lee,2020-01,2020-12,\nA,Okafor,2021-01,2022-12,\nA,Rivera,2023-01,2023-12,"
  expect estimates(stays, complete + "A,lease,2021-01,,1500,\nA,lease,2023-01,,3000,")
    == [(0, 1000_00, 1000_00), (12, 1120_00, 1120_00), (36, 3000_00, 3000_00)]
  expect estimates(stays, complete)
    == [(0, 1000_00, 1000_00), (12, 1000_00, 1120_00), (36, 0, no_limit)]
}

test "months that were underpaid or have no record don't change the totals" {
  ledger = ledgers_of("A,Lee,2020-01,2020-02,1100\nA,Lee,2020-05,2020-06,0", complete)[0]
  expect ledger.lines.map(line => line.paid) == [some(1100_00), none, some(0)]
  expect (ledger.definite, ledger.possible) == (200_00, 0)
}

// Returns the kind, the first month and the stake of each household's lead.
fn leads_of(payment_rows: Str, paper_rows: Str) -> List<Text> {
  ledgers_of(payment_rows, paper_rows).map(ledger => {
    ledger.lead.map(lead => "{lead.kind.name} {lead.months.start} {lead.stake}") else "none"
  })
}

test "the lead is the document that could settle the most" {
  stay = "A,Lee,2020-01,2020-12,1000\nA,Lee,2021-01,2021-12,1200"
  expect leads_of(stay, complete) == ["none"]
  expect leads_of(stay, "") == ["base 0 2640000"]
  expect leads_of(stay, base) == ["other_notices 1 36720"]
  expect leads_of(stay, base + "A,charge,2021-01,2021-12,,") == ["charge 12 66000"]
}

test "a household's lead may be a paper from before it moved in" {
  stays = "A,Lee,2020-01,2020-12,1000\nA,Okafor,2021-01,2021-01,1100"
  expect leads_of(stays, complete + "A,notice,2020-06,,1030,\nA,lease,2021-01,,1200,")
    == ["none", "none"]
  expect leads_of(
    stays.replace("1100", "1200"),
    complete + "A,notice,2020-06,,1030,\nA,lease,2021-01,,1200,",
  ) == ["none", "notice 5 3360"]
}

test "of two documents that matter equally, the more recent is the lead" {
  file = complete + "A,charge,2020-02,2020-02,,\nA,charge,2020-03,2020-03,,"
  expect leads_of("A,Lee,2020-01,2020-12,1010", file) == ["charge 2 1000"]
}

test "of a notice and a charge in one month that matter equally, the notice is the lead" {
  file = complete + "A,charge,2020-12,2020-12,,\nA,notice,2020-12,,1030,"
  expect leads_of("A,Lee,2020-01,2020-11,1000\nA,Lee,2020-12,2020-12,1010", file)
    == ["notice 11 1000"]
}

test "of a charge and unseen notices that matter equally, the charge is the lead" {
  file = base + "A,statement,2020-01,2020-11,,\nA,charge,2020-12,2020-12,,"
  expect leads_of("A,Lee,2020-01,2020-11,1000\nA,Lee,2020-12,2020-12,1010", file)
    == ["charge 11 1000"]
}

test "a charge that ended before the move-in isn't the lead, even in a tie at 0.00" {
  stays = "A,Lee,2020-01,2022-03,1000\nA,Okafor,2022-04,2022-12,1050.50"
  file = base + "A,notice,2022-01,,1050,2021-09-01\nA,lease,2022-04,,1050,\n"
  expect leads_of(stays, file) == ["none", "other_notices 24 0"]
  expect leads_of(stays, file + "A,charge,2022-02,2022-03,,") == ["none", "other_notices 24 0"]
}

test "a run of unseen leases is named with all of its months" {
  stays = "A,Lee,2020-01,2020-02,1000\nA,Okafor,2020-08,2020-08,1100"
  lead = ledgers_of(stays, base + "A,lease,2020-08,,1000,")[1].lead
  expect lead == Lead { kind: :other_leases, months: Span { start: 2, end: 7 }, stake: 100_00 }
}

test "apartments don't affect each other, in one block or in the next" {
  var payment_rows = "", paper_rows = ""
  for n in 0..40 {
    payment_rows.add("{n},Lee,2020-01,2020-01,1000\n")
    if n % 3 != 0 { paper_rows.add("{n},base,2020-01,,{1000 - n},\n") }
  }

  expect ledgers_of(payment_rows, paper_rows).map(ledger => ledger.definite)
    == List.filled_by(40, n => if n % 3 != 0 { n * 100 } else { 0 })
}

// This doesn't use the plain version's idea of what's missing, so it would catch a gap that both
// versions overlook.
test "whatever papers are lost, the true rent is between the estimates" (seed: u64) {
  var rng = random.new(seed)
  years = invent.years(edit rng, rng.between(1, 6))
  local_rules = rules.parse(texts.rules(years))
  for _ in 0..8 {
    apartment = invent.apartment(edit rng, years)
    files = texts.Files.of([apartment.held])
    true_rents = plain.allowed(years, apartment.true_papers)
    for at, ledger in ledgers(local_rules, files.payments, files.papers) {
      for line in ledger.lines {
        for rent in true_rents[line.months.start..line.months.end] {
          expect line.low <= rent <= line.high
        }
      }

      true_overcharge = plain.overpaid(apartment.held.stays[at], true_rents)
      expect ledger.definite <= true_overcharge <= ledger.definite + ledger.possible
    }
  }
}
