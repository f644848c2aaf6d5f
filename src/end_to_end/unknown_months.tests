// Months of a stay that have no known payment, in ledgers, summaries and claims.
import random
import server/scenarios { run_command, write_file }
import /src/main { example_payments, with_tool }
import /test/invent
import /test/plain { History, Stay }
import ./helpers {
  RuleYear, claimed_in, claims_in, run_claims, run_histories, run_on, vouched, with_high_receipts,
  write_refunds,
}

// Loses some of the receipts or all of them, and makes a few of the others 0.
fn with_lost_receipts(edit rng: random.Rng, history: History) -> History {
  stays = history.stays.map(stay => {
    losses = [0.0, 0.1, 0.9, 1.0][rng.below(4)]
    paid = stay.paid.map(known => if rng.chance(losses) {
      none
    } else if rng.chance(0.1) {
      some(0)
    } else {
      known
    })

    Stay { ..stay, paid }
  })

  History { ..history, stays }
}

// Adds up the months of a printed ledger's lines that have `unknown` for what was paid.
fn months_shown_as_unknown(printed: Str) -> Int {
  printed.lines().sum(line => {
    [_, _, months, "unknown", ..] = line.words().list() else return 0
    months.to_int() else panic("a line has its number of months")
  })
}

test "a household with unknown payments is told that receipts could change its totals"
    with scenarios {
  with_tool(() => {
    write_file("payments", example_payments.replace("2021-03,824", "2021-03,"))
    expect run_command("rules payments papers --household Lee").stdout.ends_with(
      "No missing document would change these totals, except receipts for the unknown months.\n\n"
    )
  })
}

test "the summary counts the months with a blank payment or no row, and not those that paid 0"
    with scenarios {
  stays = """
    A,Lee,2020-01,2020-01,1000
    A,Lee,2020-02,2021-12,
    B,Kim,2020-01,2020-03,1010
    B,Kim,2020-06,2020-06,0
    B,Kim,2020-07,2020-09,
    B,Diaz,2021-01,2021-12,1100
    C,Roy,2021-03,2021-05,
    """

  with_tool(() => {
    expect run_on(stays, vouched(["A", "B"]), "--summary").stdout.lines() == [
      "apartment,household,from,until,definite,possible,missing_document,could_settle,unknown_months",
      "A,Lee,2020-01,2021-12,0.00,0.00,,,23",
      "B,Kim,2020-01,2020-09,30.00,0.00,,,5",
      "B,Diaz,2021-01,2021-12,0.00,1200.00,the lease that began in 2021-01,1200.00,0",
      "C,Roy,2021-03,2021-05,0.00,0.00,,,3",
    ]
  })
}

test "a household's unknown months are just those that its ledger shows as unknown" (seed: u64)
    with scenarios {
  var rng = random.new(seed)
  years = invent.years(edit rng, rng.between(1, 12))
  histories = List.filled_by(rng.between(1, 20), _ => {
    held = invent.apartment(edit rng, years).held
    with_lost_receipts(edit rng, held)
  })

  lost =
    histories.flat_map(history => history.stays.map(stay => stay.paid.count(paid => paid is none)))
  with_tool(() => {
    printed = run_histories(years, histories).stdout
    summary = run_histories(years, histories, "--summary").stdout
    expect printed.trim_end().split_text("\n\n").map(months_shown_as_unknown) == lost
    expect summary.lines()[1..].map(row => Text(row.cut_last(',').1 else ""))
      == lost.map(count => "{count}")
  })
}

test "after a refund, a claim counts the unknown months that are out of time too" with scenarios {
  stays = """
    1A,Lee,2020-01,2020-12,
    1A,Lee,2021-01,2021-12,1100
    2B,Okafor,2020-01,2020-12,
    2B,Okafor,2021-01,2021-12,1100
    3C,Haddad,2020-01,2020-12,
    3C,Haddad,2021-01,2021-12,1100
    4D,Nowak,2020-01,2020-12,
    4D,Nowak,2021-01,2021-12,1100
    5E,Cohen,2020-01,2020-02,1000
    5E,Cohen,2020-06,2020-12,
    5E,Cohen,2021-01,2022-10,1000
    5E,Cohen,2022-11,2023-06,
    6F,Roy,2020-01,2020-04,
    6F,Shah,2020-05,2020-12,
    6F,Shah,2021-01,2021-12,1000
    """

  file = vouched(["1A", "2B", "3C", "4D", "5E", "6F"], "2022-12")
  options = "--claim 2022-12 --refunds refunds"
  with_tool(() => {
    write_refunds("""
      1A,Lee,2020-12,1200
      3C,Haddad,2020-12,0
      4D,Nowak,2023-01,1200
      5E,Cohen,2022-12,0.01
      6F,Roy,2020-06,50
      """)
    expect claims_in(run_on(stays, file, options, [RuleYear { terms: "24,6" }; 4])) == [
      "1A,Lee,1200.00,1200.00,0.00,0.00,0.00,0.00,,,,12",
      "2B,Okafor,1200.00,0.00,0.00,111.00,1311.00,0.00,0,,,0",
      "3C,Haddad,1200.00,0.00,0.00,111.00,1311.00,0.00,0,,,0",
      "4D,Nowak,1200.00,0.00,0.00,111.00,1311.00,0.00,0,,,0",
      "5E,Cohen,0.00,0.00,0.00,0.00,0.00,0.00,,,,12",
      "6F,Roy,0.00,0.00,0.00,0.00,0.00,0.00,,,,4",
      "6F,Shah,0.00,0.00,0.00,0.00,0.00,0.00,,,,0",
    ]

    // With the receipts, the refund goes to 2020.
    found = stays.replace("Lee,2020-01,2020-12,", "Lee,2020-01,2020-12,1100")
    expect claims_in(run_on(found, file, options, [RuleYear { terms: "24,6" }; 4]))[0]
      == "1A,Lee,2400.00,1200.00,0.00,111.00,1311.00,0.00,0,,,0"
  })
}

// This doesn't use the rule for which months are counted. It finds the receipts, and runs the
// program again.
test "no lost receipt changes a claim that has no unknown months" (seed: u64) with scenarios {
  var rng = random.new(seed)
  years = invent.years(edit rng, rng.between(1, 5))
  filing = invent.filing(edit rng, years.size)
  histories = List.filled_by(20, _ => invent.apartment(edit rng, years).held)
  repaid = histories.map(history => invent.refunds(edit rng, years.size, history))
  with_tool(() => {
    found = run_claims(years, filing, histories.map(with_high_receipts), repaid)
    for at, row in run_claims(years, filing, histories, repaid) {
      if not row.ends_with(",0") { continue }
      (before, after) = (claimed_in(row), claimed_in(found[at]))
      expect (after.definite, after.possible) == (before.definite, before.possible)
    }
  })
}
