// Which missing document is named, in a ledger and in a claim.
import random
import server/scenarios
import /src/main { with_tool }
import /test/invent
import /test/plain { History, Paper, Stay, Year }
import ./helpers {
  RuleYear, claims_in, compare_with_plain, run_histories, run_on, summary_rows, vouched,
  with_high_receipts, write_refunds,
}

fn paid_for(months: Size, cents: Int?) -> List<Int?> { List.filled(months, cents) }

// A ledger's two lines of totals, and the line after them.
data Ending { totals: Text, advice: Text }

fn endings(years: [Year], histories: [History]) -> List<Ending> {
  result = run_histories(years, histories)
  expect result.exit_code == 0

  var found = List<Ending>()
  lines = result.stdout.lines()
  for at, line in lines {
    if line.starts_with("Definite overcharge") {
      found.push(Ending { totals: line + lines[at + 1], advice: lines[at + 2] })
    }
  }

  found
}

// Lee paid 50.00 above the rent for two years, of which only the second is in time. The document
// and what it could settle come last.
fn doubt_after_refund(paper_rows: Str, refund: Str) -> Text {
  write_refunds("1A,Lee,2021-06,{refund}\n")
  options = "--claim 2021-12 --refunds refunds"
  years = [RuleYear { terms: "12,0" }; 2]
  claims_in(
    run_on("1A,Lee,2020-01,2021-12,1050\n", vouched(["1A"], "2022-12") + paper_rows, options, years)
  )[0]
}

// No one document could settle any of the second household's doubt. Its lease, in month 48, is the
// latest paper before that doubt, and has no `served` date, but a lease doesn't need one.
test "a lost detail that makes no difference isn't the lead, even in a tie" with scenarios {
  years = [
    Year { cap: 3_78, notice_days: 90, vacancy: 2_50, charge_limit: 92_01, charge_months: 22 },
    Year { cap: 5_18, notice_days: 30, vacancy: 19_29, charge_limit: 29_86, charge_months: 3 },
    Year { cap: 5_99, notice_days: 90, vacancy: 10_63, charge_limit: 32_63, charge_months: 28 },
    Year { cap: 47, notice_days: 60, vacancy: 6_43, charge_limit: 41_41, charge_months: 16 },
    Year { cap: 4_71, notice_days: 60, vacancy: 8_33, charge_limit: 97_28, charge_months: 36 },
  ]

  first = paid_for(5, 1568_04)
    + paid_for(2, 1629_97)
    + paid_for(3, 1655_23)
    + paid_for(1, none)
    + paid_for(16, 1655_23)
    + paid_for(14, 1676_91)
    + paid_for(6, 1747_84)
  second = paid_for(6, 1742_24) + paid_for(1, 1773_04) + paid_for(5, 1784_19)
  history = History {
    stays: [Stay { from: 1, paid: first }, Stay { from: 48, paid: second }],
    papers: [
      Paper { kind: :base, from: 0, amount: 1532_04 },
      Paper { kind: :notice, from: 8, amount: 1655_23, days_ahead: 60 },
      Paper { kind: :statement, from: 8, until: 16, amount: none },
      Paper { kind: :statement, from: 18, until: 23, amount: none },
      Paper { kind: :statement, from: 25, until: 41, amount: none },
      Paper { kind: :notice, from: 28, amount: 1676_91, days_ahead: 111 },
      Paper { kind: :lease, from: 48, amount: 1742_24 },
      Paper { kind: :charge, from: 54, until: 92, amount: 30_80 },
    ],
  }

  with_tool(() => {
    compare_with_plain(years, [history])
    expect run_histories(years, [history], "--summary").stdout.lines()[1..] == [
      "A0,H0,1999-11,2003-09,219.28,3984.97,the lease that began in 1999-11,3262.61,1",
      "A0,H1,2003-10,2004-09,0.00,55.75,any rent notices for 2003-10 to 2004-09,0.00,0",
    ]
  })
}

// This doesn't use the plain version's ledgers. It finds what was lost, and runs the program again.
test "what a ledger says wouldn't change its totals doesn't change them" (seed: u64)
    with scenarios {
  var rng = random.new(seed)
  years = invent.years(edit rng, rng.between(1, 4))
  apartments = List.filled_by(10, _ => invent.apartment(edit rng, years))
  complete = Paper { kind: :statement, from: 0, until: 12 * years.size - 1, amount: none }
  found = apartments.map(each => History { ..each.held, papers: each.true_papers + [complete] })
  with_tool(() => {
    with_papers = endings(years, found)
    with_everything = endings(years, found.map(with_high_receipts))
    for at, ending in endings(years, apartments.map(each => each.held)) {
      if not ending.advice.starts_with("No missing document") { continue }
      expect with_papers[at].totals == ending.totals
      if not ending.advice.contains("except receipts") {
        expect with_everything[at].totals == ending.totals
      }
    }
  })
}

test "a claim's document and its unknown months go by what's in time" with scenarios {
  stays = """
    1A,Lee,2020-01,2021-12,1080
    1A,Lee,2022-01,2022-06,1000
    1A,Lee,2022-07,2022-12,1020
    2B,Okafor,2021-10,2021-11,
    2B,Okafor,2022-03,2022-11,
    2B,Okafor,2022-12,2022-12,1400
    3C,Haddad,2020-01,2020-12,1040
    """

  file = vouched(["1A", "3C"], "2022-12")
    + "1A,charge,2020-01,2021-12,,\n1A,notice,2022-07,,1020,\n3C,charge,2020-01,2020-12,,\n"
  years = [RuleYear { terms: "12,12" }; 3]
  with_tool(() => {
    expect claims_in(run_on(stays, file, "--claim 2022-12", years)) == [
      "1A,Lee,0.00,0.00,0.00,0.00,0.00,124.20,,"
        + "\"a full, dated copy of the rent notice for 2022-07\",124.20,0",
      "2B,Okafor,0.00,0.00,0.00,0.00,0.00,1414.00,,"
        + "the registration or order that fixes the rent for 2021-10,1414.00,11",
      "3C,Haddad,0.00,0.00,0.00,0.00,0.00,0.00,,,,0",
    ]
  })
}

test "a paper that's out of time matters if it decides what a refund paid off" with scenarios {
  with_tool(() => {
    expect doubt_after_refund("1A,charge,2020-01,2020-12,,\n", "400")
      == "1A,Lee,600.00,400.00,0.00,0.00,200.00,400.00,8,"
        + "the approval of the improvement charge that began in 2020-01,400.00,0"
  })
}

test "a charge that could settle nothing by itself is named only as a last resort" with scenarios {
  // Each month of 2020 has two charges that could excuse it, and no charge could clear so much that
  // the refund would reach 2021.
  file = """
    1A,charge,2020-01,2020-05,,
    1A,charge,2020-01,2020-06,,
    1A,charge,2020-06,2020-12,,
    1A,charge,2020-07,2020-12,,

    """

  amounts = "1A,Lee,600.00,100.00,0.00,0.00,500.00,100.00,2,"
  charge = "the approval of the improvement charge that began in 2020-07,0.00,0"
  with_tool(() => {
    expect doubt_after_refund(file, "100") == amounts + charge
    expect doubt_after_refund(file + "1A,charge,2020-10,,0,\n", "100") == amounts + charge
    expect doubt_after_refund(file + "1A,notice,2020-03,,900,\n", "100")
      == amounts + "\"a full, dated copy of the rent notice for 2020-03\",0.00,0"
  })
}

test "a tie goes to the latest document, and then to a notice, a charge or unseen papers"
    with scenarios {
  stays = """
    1A,Lee,2020-01,2020-02,1000
    1A,Okafor,2020-08,2020-09,1100
    2B,Kim,2020-01,2020-12,1010
    3C,Roy,2020-01,2020-11,1000
    3C,Roy,2020-12,2020-12,1010
    4D,Shah,2020-01,2020-11,1000
    4D,Shah,2020-12,2020-12,1010
    """

  file = """
    1A,base,2020-01,,1000,
    1A,lease,2020-08,,1000,
    2B,base,2020-01,,1000,
    2B,statement,2020-01,2021-12,,
    2B,charge,2020-05,2020-05,,
    2B,charge,2020-02,2020-02,,
    3C,base,2020-01,,1000,
    3C,statement,2020-01,2021-12,,
    3C,charge,2020-12,2020-12,,
    3C,notice,2020-12,,1030,
    4D,base,2020-01,,1000,
    4D,statement,2020-01,2020-11,,
    4D,charge,2020-12,2020-12,,
    """

  with_tool(() => {
    expect summary_rows(stays, file, [RuleYear { charge_limit: 55 }; 2]) == [
      "1A,Lee,2020-01,2020-02,0.00,0.00,,,0",
      "1A,Okafor,2020-08,2020-09,0.00,200.00,any leases that began from 2020-03 to 2020-07,200.00,0",
      "2B,Kim,2020-01,2020-12,100.00,20.00,"
        + "the approval of the improvement charge that began in 2020-05,10.00,0",
      "3C,Roy,2020-01,2020-12,0.00,10.00,"
        + "\"a full, dated copy of the rent notice for 2020-12\",10.00,0",
      "4D,Shah,2020-01,2020-12,0.00,10.00,"
        + "the approval of the improvement charge that began in 2020-12,10.00,0",
    ]
  })
}

test "a claim's last resort is the latest charge, wherever its row is" with scenarios {
  file = """
    1A,base,2020-01,,1000,
    1A,statement,2020-01,2021-12,,
    1A,charge,2020-01,2020-05,,
    1A,charge,2020-07,2020-12,,
    1A,charge,2020-01,2020-06,,
    1A,charge,2020-06,2020-12,,
    """

  years = [RuleYear { charge_limit: 55, terms: "12,0" }; 2]
  with_tool(() => {
    write_refunds("1A,Lee,2021-06,100\n")
    result =
      run_on("1A,Lee,2020-01,2021-12,1050\n", file, "--claim 2021-12 --refunds refunds", years)
    expect claims_in(result) == [
      "1A,Lee,600.00,100.00,0.00,0.00,500.00,100.00,2,"
        + "the approval of the improvement charge that began in 2020-07,0.00,0",
    ]
  })
}
