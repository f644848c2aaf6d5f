// These tests run the real main on a simulated machine.
import random
import server/scenarios { CommandResult, run_command, write_file }
import /test/invent
import /test/plain { History, Paper, Stay, Year }
import /test/texts
import ./end_to_end/helpers {
  RuleYear, claimed_in, claims_in, run_claims, run_histories, run_on, vouched, with_high_receipts,
  write_refunds,
}
import ./samples

pub const example_rules: Str = embed "../example/rules.csv"
pub const example_payments: Str = embed "../example/payments.csv"
pub const example_papers: Str = embed "../example/papers.csv"
pub const example_ledgers: Str = embed "../example/ledgers.txt"
pub const example_refunds: Str = embed "../example/refunds.csv"
const example_claims: Str = embed "../example/claims.csv"

// Runs a test's commands on a machine that has the example's files.
pub fn with_tool(scene: fn()) {
  scenarios.run(
    main,
    autostart: false,
    files: [("rules", example_rules), ("payments", example_payments), ("papers", example_papers)],
    scene,
  )
}

test "the example's ledgers" with scenarios {
  with_tool(() => {
    expect run_command("rules payments papers") == CommandResult { stdout: example_ledgers }
  })
}

test "the example's claims" with scenarios {
  with_tool(() => {
    write_file("refunds", example_refunds)
    expect run_command("rules payments papers --claim 2023-12 --refunds refunds")
      == CommandResult { stdout: example_claims }
  })
}

test "the summary has a row for each household" with scenarios {
  with_tool(() => {
    expect run_command("--summary rules payments papers").stdout.lines() == [
      "apartment,household,from,until,definite,possible,missing_document,could_settle,unknown_months",
      "4B,Rivera,2020-01,2023-12,1621.92,1738.08,any rent notices for 2022-01 to 2022-12,1248.48,0",
      "1A,Lee,2020-01,2021-03,216.00,0.00,,,0",
      "1A,Okafor,2021-05,2022-12,918.00,1632.00,the lease that began in 2021-05,1632.00,3",
      "2C,Haddad,2022-06,2023-12,0.00,26600.00,"
        + "the registration or order that fixes the rent for 2022-06,26600.00,0",
    ]
  })
}

test "a household with unknown payments is told that receipts could change its totals"
    with scenarios {
  with_tool(() => {
    write_file("payments", example_payments.replace("2021-03,824", "2021-03,"))
    expect run_command("rules payments papers --household Lee").stdout.ends_with(
      "No missing document would change these totals, except receipts for the unknown months.\n\n"
    )
  })
}

test "every apartment is printed once and in order, however the jobs fall" with scenarios {
  count = 2 * job_size + 1
  rows = List.filled_by(count, n => "{n},H{n % 2},2020-01,2020-01,{1000 + n}\n")
  expected = List.filled_by(count, n => "{n},H{n % 2},2020-01,2020-01,{n}.00,0.00,,,0\n")
  with_tool(() => {
    write_file("payments", samples.payments_header + rows.join(""))
    write_file(
      "papers",
      samples.papers_header + List.filled_by(count, n => "{n},base,2020-01,,1000,\n").join(""),
    )
    expect run_command("--summary rules payments papers").stdout
      == report.summary_header + expected.join("")
    expect run_command("--summary rules payments papers --household H1").stdout
      == report.summary_header + expected.filter(row => row.contains("H1")).join("")
  })
}

// Reads its file as if the quick reader had a bug, and prints the apartments' names.
fn main_with_no_quick_reader() -> u8 {
  options = cli.read<Options>("rentcheck") catch e { return cli.report(e) }
  local_rules = read(options.rules, rules.parse) catch _ { return 1 }
  paid = read_large(
    options.payments,
    _ => fail Refused {},
    text => packed_payments.pack(payments.parse(text, local_rules), local_rules),
  ) catch _ {
    return 1
  }

  Console.print(paid.apartment_names().join(" "))
  0
}

test "a sound file that the quick reader refuses is read by the plain one" with scenarios {
  files = [("rules", example_rules), ("payments", example_payments)]
  scenarios.run(
    main_with_no_quick_reader,
    autostart: false,
    files: files.map(x => (x.0, x.1.bytes)),
    () => {
      expect run_command("rules payments papers") == CommandResult { stdout: "4B 1A 2C\n" }
    },
  )
}

test "every amount matches the plain version to the cent" (seed: u64) with scenarios {
  var rng = random.new(seed)
  years = invent.years(edit rng, rng.between(1, 6))
  histories = List.filled_by(rng.below(20), _ => invent.apartment(edit rng, years).held)
  with_tool(() => compare_with_plain(years, histories))
}

// No one document could settle any of the second household's doubt. Its lease, in month 48, is the
// latest paper before that doubt, and has no `served` date, but a lease doesn't need one.
test "a lost detail that makes no difference isn't the lead, even in a tie" with scenarios {
  years = [
    Year { cap: 3_78, notice_days: 90, vacancy: 2_50, charge_limit: 92_01, charge_months: 22 },
    Year { cap: 5_18, notice_days: 30, vacancy: 19_29, charge_limit: 29_86, charge_months: 3 },
    Year { cap: 5_99, notice_days: 90, vacancy: 10_63, charge_limit: 32_63, charge_months: 28 },
    Year { cap: 47, notice_days: 60, vacancy: 6_43, charge_limit: 41_41, charge_months: 16 },
    Year { cap: 4_71, notice_days: 60, vacancy: 8_33, charge_limit: 97_28, charge_months: 36 },
  ]

  first = paid_for(5, 1568_04)
    + paid_for(2, 1629_97)
    + paid_for(3, 1655_23)
    + paid_for(1, none)
    + paid_for(16, 1655_23)
    + paid_for(14, 1676_91)
    + paid_for(6, 1747_84)
  second = paid_for(6, 1742_24) + paid_for(1, 1773_04) + paid_for(5, 1784_19)
  history = History {
    stays: [Stay { from: 1, paid: first }, Stay { from: 48, paid: second }],
    papers: [
      Paper { kind: :base, from: 0, amount: 1532_04 },
      Paper { kind: :notice, from: 8, amount: 1655_23, days_ahead: 60 },
      Paper { kind: :statement, from: 8, until: 16, amount: none },
      Paper { kind: :statement, from: 18, until: 23, amount: none },
      Paper { kind: :statement, from: 25, until: 41, amount: none },
      Paper { kind: :notice, from: 28, amount: 1676_91, days_ahead: 111 },
      Paper { kind: :lease, from: 48, amount: 1742_24 },
      Paper { kind: :charge, from: 54, until: 92, amount: 30_80 },
    ],
  }

  with_tool(() => {
    compare_with_plain(years, [history])
    expect run_histories(years, [history], "--summary").stdout.lines()[1..] == [
      "A0,H0,1999-11,2003-09,219.28,3984.97,the lease that began in 1999-11,3262.61,1",
      "A0,H1,2003-10,2004-09,0.00,55.75,any rent notices for 2003-10 to 2004-09,0.00,0",
    ]
  })
}

fn paid_for(months: Size, cents: Int?) -> List<Int?> { List.filled(months, cents) }

// Expects the plain version's ledgers, and its summary.
fn compare_with_plain(years: [Year], histories: [History]) {
  var expected = List<Text>(), rows = List<Text>()
  for number, history in histories {
    expected.append(texts.expected_lines(years, number, history))
    rows.append(texts.expected_rows(years, number, history))
  }

  result = run_histories(years, histories)
  expect result.exit_code == 0 and result.stderr == ""
  lines = result.stdout.lines().map(texts.single_spaced)
  expect lines.size == expected.size
  for at, line in lines { expect line == expected[at] }
  expect run_histories(years, histories, "--summary").stdout
    == report.summary_header + rows.map(row => "{row}\n").join("")
}

// This doesn't use the plain version's ledgers. It finds what was lost, and runs the program again.
test "what a ledger says wouldn't change its totals doesn't change them" (seed: u64)
    with scenarios {
  var rng = random.new(seed)
  years = invent.years(edit rng, rng.between(1, 4))
  apartments = List.filled_by(10, _ => invent.apartment(edit rng, years))
  complete = Paper { kind: :statement, from: 0, until: 12 * years.size - 1, amount: none }
  found = apartments.map(each => History { ..each.held, papers: each.true_papers + [complete] })
  with_tool(() => {
    with_papers = endings(years, found)
    with_everything = endings(years, found.map(with_high_receipts))
    for at, ending in endings(years, apartments.map(each => each.held)) {
      if not ending.advice.starts_with("No missing document") { continue }
      expect with_papers[at].totals == ending.totals
      if not ending.advice.contains("except receipts") {
        expect with_everything[at].totals == ending.totals
      }
    }
  })
}

// A ledger's two lines of totals, and the line after them.
data Ending { totals: Text, advice: Text }

fn endings(years: [Year], histories: [History]) -> List<Ending> {
  result = run_histories(years, histories)
  expect result.exit_code == 0

  var found = List<Ending>()
  lines = result.stdout.lines()
  for at, line in lines {
    if line.starts_with("Definite overcharge") {
      found.push(Ending { totals: line + lines[at + 1], advice: lines[at + 2] })
    }
  }

  found
}

test "the summary counts the months with a blank payment or no row, and not those that paid 0"
    with scenarios {
  stays = """
    A,Lee,2020-01,2020-01,1000
    A,Lee,2020-02,2021-12,
    B,Kim,2020-01,2020-03,1010
    B,Kim,2020-06,2020-06,0
    B,Kim,2020-07,2020-09,
    B,Diaz,2021-01,2021-12,1100
    C,Roy,2021-03,2021-05,
    """

  with_tool(() => {
    expect run_on(stays, vouched(["A", "B"]), "--summary").stdout.lines() == [
      "apartment,household,from,until,definite,possible,missing_document,could_settle,unknown_months",
      "A,Lee,2020-01,2021-12,0.00,0.00,,,23",
      "B,Kim,2020-01,2020-09,30.00,0.00,,,5",
      "B,Diaz,2021-01,2021-12,0.00,1200.00,the lease that began in 2021-01,1200.00,0",
      "C,Roy,2021-03,2021-05,0.00,0.00,,,3",
    ]
  })
}

// Loses some of the receipts or all of them, and makes a few of the others 0.
fn with_lost_receipts(edit rng: random.Rng, history: History) -> History {
  stays = history.stays.map(stay => {
    losses = [0.0, 0.1, 0.9, 1.0][rng.below(4)]
    paid = stay.paid.map(known => if rng.chance(losses) {
      none
    } else if rng.chance(0.1) {
      some(0)
    } else {
      known
    })

    Stay { ..stay, paid }
  })

  History { ..history, stays }
}

// Adds up the months of a printed ledger's lines that have `unknown` for what was paid.
fn months_shown_as_unknown(printed: Str) -> Int {
  printed.lines().sum(line => {
    [_, _, months, "unknown", ..] = line.words().list() else return 0
    months.to_int() else panic("a line has its number of months")
  })
}

test "a household's unknown months are just those that its ledger shows as unknown" (seed: u64)
    with scenarios {
  var rng = random.new(seed)
  years = invent.years(edit rng, rng.between(1, 12))
  histories = List.filled_by(rng.between(1, 20), _ => {
    held = invent.apartment(edit rng, years).held
    with_lost_receipts(edit rng, held)
  })

  lost =
    histories.flat_map(history => history.stays.map(stay => stay.paid.count(paid => paid is none)))
  with_tool(() => {
    printed = run_histories(years, histories).stdout
    summary = run_histories(years, histories, "--summary").stdout
    expect printed.trim_end().split_text("\n\n").map(months_shown_as_unknown) == lost
    expect summary.lines()[1..].map(row => Text(row.cut_last(',').1 else ""))
      == lost.map(count => "{count}")
  })
}

test "every household has a claim, by the look-back of the claim's year and each month's interest"
    with scenarios {
  stays = """
    1A,Lee,2020-01,2021-12,1100
    2B,Okafor,2020-01,2021-12,1000
    2B,Okafor,2022-01,2022-12,1050
    3C,Haddad,2020-01,2020-09,1200
    4D,Nowak,2022-04,2022-12,1500
    """

  file = vouched(["1A", "2B", "3C"], "2022-12")
    + "4D,base,2022-04,,1000,\n4D,statement,2022-04,2022-12,,\n"
  years = [RuleYear { terms: "6,12" }, RuleYear { terms: "48,6" }, RuleYear { terms: "18,12" }]
  with_tool(() => {
    expect claims_in(run_on(stays, file, "--claim 2022-03", years)) == [
      "1A,Lee,2400.00,0.00,900.00,108.00,1608.00,0.00,0,,,0",
      "2B,Okafor,150.00,0.00,0.00,3.00,153.00,0.00,15,,,0",
      "3C,Haddad,1800.00,0.00,1800.00,0.00,0.00,0.00,,,,0",
      "4D,Nowak,0.00,0.00,0.00,0.00,0.00,0.00,,,,0",
    ]
  })
}

test "refunds pay off a household's own overcharges, and then its interest" with scenarios {
  stays = """
    1A,Lee,2020-01,2020-12,1100
    2B,Okafor,2020-01,2020-06,1000
    2B,Okafor,2020-07,2020-12,1100
    3C,Haddad,2020-01,2020-06,1000
    3C,Haddad,2020-07,2020-08,1100
    3C,Nowak,2020-09,2020-12,1100
    4D,Cohen,2020-01,2020-10,1000
    4D,Cohen,2020-11,2020-12,1100
    """

  file = vouched(["1A", "2B", "3C", "4D"], "2022-12") + "3C,lease,2020-09,,1000,\n"
  years = [RuleYear { terms: "6,12" }; 2]
  with_tool(() => {
    write_refunds("""
      1A,Lee,2020-10,500
      3C,Haddad,2020-11,900
      1A,Lee,2021-01,450
      2B,Okafor,2020-03,150
      1A,Lee,2020-04,250
      4D,Cohen,2020-12,200.40
      """)
    expect claims_in(run_on(stays, file, "--claim 2020-12 --refunds refunds", years)) == [
      "1A,Lee,1200.00,750.00,0.00,16.50,466.50,0.00,1,,,0",
      "2B,Okafor,600.00,150.00,0.00,12.50,462.50,0.00,1,,,0",
      "3C,Haddad,200.00,200.00,0.00,0.00,0.00,0.00,,,,0",
      "3C,Nowak,400.00,0.00,0.00,10.00,410.00,0.00,2,,,0",
      "4D,Cohen,200.00,200.00,0.00,0.60,0.60,0.00,,,,0",
    ]
  })
}

test "claims are chosen and quoted as in the summary, and interest is rounded down once"
    with scenarios {
  stays = "\"4B, rear\",Lee,2020-01,2020-12,1000.99\n1A,=Okafor,2020-01,2020-12,1000\n"
  (file, years) = (vouched(["\"4B, rear\"", "1A"], "2022-12"), [RuleYear { terms: "1200,7.25" }])
  with_tool(() => {
    write_refunds("")
    options = "--claim 2020-12 --refunds refunds"
    expect claims_in(run_on(stays, file, "{options} --household Lee", years))
      == ["\"4B, rear\",Lee,11.88,0.00,0.00,0.46,12.34,0.00,1188,,,0"]
    expect claims_in(run_on(stays, file, "{options} --apartment 1A", years))
      == [`1A,"'=Okafor","0.00","0.00","0.00","0.00","0.00","0.00","","","","0"`]
  })
}

test "a mistake in the refunds is refused, whoever is chosen and even after the claim's month"
    with scenarios {
  stays = "1A,Lee,2020-01,2020-12,1100\n2B,Okafor,2020-01,2020-12,1100\n"
  options = "--claim 2020-06 --refunds refunds --apartment {each("1A", "9Z")}"
  with_tool(() => {
    write_refunds("2B,Okafor,2020-09,100\n1A,Lee,2020-09,100\n2B,Okafor,2020-09,50\n")
    result = run_on(stays, vouched(["1A", "2B"], "2022-12"), options, [RuleYear { terms: "12,6" }])
    expect result.exit_code == 1 and result.stdout == ""
    expect result.stderr.starts_with("rentcheck: refunds:4: line 2 already has")
  })
}

test "a claim's document and its unknown months go by what's in time" with scenarios {
  stays = """
    1A,Lee,2020-01,2021-12,1080
    1A,Lee,2022-01,2022-06,1000
    1A,Lee,2022-07,2022-12,1020
    2B,Okafor,2021-10,2021-11,
    2B,Okafor,2022-03,2022-11,
    2B,Okafor,2022-12,2022-12,1400
    3C,Haddad,2020-01,2020-12,1040
    """

  file = vouched(["1A", "3C"], "2022-12")
    + "1A,charge,2020-01,2021-12,,\n1A,notice,2022-07,,1020,\n3C,charge,2020-01,2020-12,,\n"
  years = [RuleYear { terms: "12,12" }; 3]
  with_tool(() => {
    expect claims_in(run_on(stays, file, "--claim 2022-12", years)) == [
      "1A,Lee,0.00,0.00,0.00,0.00,0.00,124.20,,"
        + "\"a full, dated copy of the rent notice for 2022-07\",124.20,0",
      "2B,Okafor,0.00,0.00,0.00,0.00,0.00,1414.00,,"
        + "the registration or order that fixes the rent for 2021-10,1414.00,11",
      "3C,Haddad,0.00,0.00,0.00,0.00,0.00,0.00,,,,0",
    ]
  })
}

// Lee paid 50.00 above the rent for two years, of which only the second is in time. The document
// and what it could settle come last.
fn doubt_after_refund(paper_rows: Str, refund: Str) -> Text {
  write_refunds("1A,Lee,2021-06,{refund}\n")
  options = "--claim 2021-12 --refunds refunds"
  years = [RuleYear { terms: "12,0" }; 2]
  claims_in(
    run_on("1A,Lee,2020-01,2021-12,1050\n", vouched(["1A"], "2022-12") + paper_rows, options, years)
  )[0]
}

test "a paper that's out of time matters if it decides what a refund paid off" with scenarios {
  with_tool(() => {
    expect doubt_after_refund("1A,charge,2020-01,2020-12,,\n", "400")
      == "1A,Lee,600.00,400.00,0.00,0.00,200.00,400.00,8,"
        + "the approval of the improvement charge that began in 2020-01,400.00,0"
  })
}

test "a charge that could settle nothing by itself is named only as a last resort" with scenarios {
  // Each month of 2020 has two charges that could excuse it, and no charge could clear so much that
  // the refund would reach 2021.
  file = """
    1A,charge,2020-01,2020-05,,
    1A,charge,2020-01,2020-06,,
    1A,charge,2020-06,2020-12,,
    1A,charge,2020-07,2020-12,,

    """

  amounts = "1A,Lee,600.00,100.00,0.00,0.00,500.00,100.00,2,"
  charge = "the approval of the improvement charge that began in 2020-07,0.00,0"
  with_tool(() => {
    expect doubt_after_refund(file, "100") == amounts + charge
    expect doubt_after_refund(file + "1A,charge,2020-10,,0,\n", "100") == amounts + charge
    expect doubt_after_refund(file + "1A,notice,2020-03,,900,\n", "100")
      == amounts + "\"a full, dated copy of the rent notice for 2020-03\",0.00,0"
  })
}

fn compare_claims(edit rng: random.Rng, years: [Year], histories: [History]) {
  filing = invent.filing(edit rng, years.size)
  repaid = histories.map(history => invent.refunds(edit rng, years.size, history))
  var expected = List<Text>()
  for number, history in histories {
    expected.append(texts.expected_claims(years, filing, number, history, repaid[number]))
  }

  with_tool(() => {
    rows = run_claims(years, filing, histories, repaid)
    expect rows.size == expected.size
    for at, row in rows { expect row == expected[at] }
  })
}

test "every claim matches the plain version to the cent" (seed: u64) with scenarios {
  var rng = random.new(seed)
  years = invent.years(edit rng, rng.between(1, 8))
  histories = List.filled_by(rng.below(20), _ => invent.apartment(edit rng, years).held)
  compare_claims(edit rng, years, histories)
}

// An apartment whose only missing papers are charges, which overlap, and may fill several batches.
fn with_lost_charges(edit rng: random.Rng) -> History {
  var held: List<Paper> = [
    Paper { kind: :base, from: 0, amount: 1000_00 },
    Paper { kind: :statement, from: 0, until: 23, amount: none },
  ]

  for _ in 0..rng.below(40) {
    from = rng.below(12)
    charge = Paper {
      kind: :charge,
      from,
      until: if rng.chance(0.02) { none } else { from + rng.below(4) },
      amount: if rng.chance(0.8) { none } else { rng.below(3) * 20_00 },
    }

    if not held.any(paper => plain.are_one_charge(paper, charge)) { held.push(charge) }
  }

  paid = List.filled_by(24, _ => some(1000_00 + rng.below(4) * 20_00))
  History { stays: [Stay { from: 0, paid }], papers: held }
}

test "claims match the plain version when many charges are in doubt" (seed: u64) with scenarios {
  var rng = random.new(seed)
  years = invent.years(edit rng, 2)
  histories = List.filled_by(4, _ => with_lost_charges(edit rng))
  compare_claims(edit rng, years, histories)
}

// This doesn't use the plain version's claims. It finds what was lost, and runs the program again.
test "whatever papers are lost, the true claim is within the two amounts" (seed: u64)
    with scenarios {
  var rng = random.new(seed)
  years = invent.years(edit rng, rng.between(1, 5))
  filing = invent.filing(edit rng, years.size)
  apartments = List.filled_by(10, _ => invent.apartment(edit rng, years))
  repaid = apartments.map(each => invent.refunds(edit rng, years.size, each.held))
  complete = Paper { kind: :statement, from: 0, until: 12 * years.size - 1, amount: none }
  found = apartments.map(each => History { ..each.held, papers: each.true_papers + [complete] })
  totals = repaid.flat_map(lists => lists.map(own => own.sum(refund => refund.amount)))
  with_tool(() => {
    truths = run_claims(years, filing, found, repaid).map(row => claimed_in(row))
    for at, row in run_claims(years, filing, apartments.map(each => each.held), repaid) {
      own = claimed_in(row)
      expect truths[at].possible == 0
      expect own.definite <= truths[at].definite <= own.definite + own.possible
      expect own.refunded <= totals[at] and own.interest <= own.definite
      expect own.overcharged == own.refunded + own.out_of_time + own.definite - own.interest
      expect row.cut_last(',').0.ends_with(",,") == (own.possible == 0)
    }
  })
}

test "after a refund, a claim counts the unknown months that are out of time too" with scenarios {
  stays = """
    1A,Lee,2020-01,2020-12,
    1A,Lee,2021-01,2021-12,1100
    2B,Okafor,2020-01,2020-12,
    2B,Okafor,2021-01,2021-12,1100
    3C,Haddad,2020-01,2020-12,
    3C,Haddad,2021-01,2021-12,1100
    4D,Nowak,2020-01,2020-12,
    4D,Nowak,2021-01,2021-12,1100
    5E,Cohen,2020-01,2020-02,1000
    5E,Cohen,2020-06,2020-12,
    5E,Cohen,2021-01,2022-10,1000
    5E,Cohen,2022-11,2023-06,
    6F,Roy,2020-01,2020-04,
    6F,Shah,2020-05,2020-12,
    6F,Shah,2021-01,2021-12,1000
    """

  file = vouched(["1A", "2B", "3C", "4D", "5E", "6F"], "2022-12")
  options = "--claim 2022-12 --refunds refunds"
  with_tool(() => {
    write_refunds("""
      1A,Lee,2020-12,1200
      3C,Haddad,2020-12,0
      4D,Nowak,2023-01,1200
      5E,Cohen,2022-12,0.01
      6F,Roy,2020-06,50
      """)
    expect claims_in(run_on(stays, file, options, [RuleYear { terms: "24,6" }; 4])) == [
      "1A,Lee,1200.00,1200.00,0.00,0.00,0.00,0.00,,,,12",
      "2B,Okafor,1200.00,0.00,0.00,111.00,1311.00,0.00,0,,,0",
      "3C,Haddad,1200.00,0.00,0.00,111.00,1311.00,0.00,0,,,0",
      "4D,Nowak,1200.00,0.00,0.00,111.00,1311.00,0.00,0,,,0",
      "5E,Cohen,0.00,0.00,0.00,0.00,0.00,0.00,,,,12",
      "6F,Roy,0.00,0.00,0.00,0.00,0.00,0.00,,,,4",
      "6F,Shah,0.00,0.00,0.00,0.00,0.00,0.00,,,,0",
    ]

    // With the receipts, the refund goes to 2020.
    found = stays.replace("Lee,2020-01,2020-12,", "Lee,2020-01,2020-12,1100")
    expect claims_in(run_on(found, file, options, [RuleYear { terms: "24,6" }; 4]))[0]
      == "1A,Lee,2400.00,1200.00,0.00,111.00,1311.00,0.00,0,,,0"
  })
}

// This doesn't use the rule for which months are counted. It finds the receipts, and runs the
// program again.
test "no lost receipt changes a claim that has no unknown months" (seed: u64) with scenarios {
  var rng = random.new(seed)
  years = invent.years(edit rng, rng.between(1, 5))
  filing = invent.filing(edit rng, years.size)
  histories = List.filled_by(20, _ => invent.apartment(edit rng, years).held)
  repaid = histories.map(history => invent.refunds(edit rng, years.size, history))
  with_tool(() => {
    found = run_claims(years, filing, histories.map(with_high_receipts), repaid)
    for at, row in run_claims(years, filing, histories, repaid) {
      if not row.ends_with(",0") { continue }
      (before, after) = (claimed_in(row), claimed_in(found[at]))
      expect (after.definite, after.possible) == (before.definite, before.possible)
    }
  })
}
