// A claim's amounts: its look-back, its interest and its refunds.
import random
import server/scenarios
import /src/main { with_tool }
import /test/invent
import /test/plain { History, Paper, Stay, Year }
import /test/texts
import ./helpers { RuleYear, claimed_in, claims_in, run_claims, run_on, vouched, write_refunds }

fn compare_claims(edit rng: random.Rng, years: [Year], histories: [History]) {
  filing = invent.filing(edit rng, years.size)
  repaid = histories.map(history => invent.refunds(edit rng, years.size, history))
  var expected = List<Text>()
  for number, history in histories {
    expected.append(texts.expected_claims(years, filing, number, history, repaid[number]))
  }

  with_tool(() => {
    rows = run_claims(years, filing, histories, repaid)
    expect rows.size == expected.size
    for at, row in rows { expect row == expected[at] }
  })
}

// An apartment whose only missing papers are charges, which overlap, and may outnumber the lanes.
fn with_lost_charges(edit rng: random.Rng) -> History {
  var held: List<Paper> = [
    Paper { kind: :base, from: 0, amount: 1000_00 },
    Paper { kind: :statement, from: 0, until: 23, amount: none },
  ]

  for _ in 0..rng.below(40) {
    from = rng.below(12)
    charge = Paper {
      kind: :charge,
      from,
      until: if rng.chance(0.02) { none } else { from + rng.below(4) },
      amount: if rng.chance(0.8) { none } else { rng.below(3) * 20_00 },
    }

    if not held.any(paper => plain.are_one_charge(paper, charge)) { held.push(charge) }
  }

  paid = List.filled_by(24, _ => some(1000_00 + rng.below(4) * 20_00))
  History { stays: [Stay { from: 0, paid }], papers: held }
}

test "every household has a claim, by the look-back of the claim's year and each month's interest"
    with scenarios {
  stays = """
    1A,Lee,2020-01,2021-12,1100
    2B,Okafor,2020-01,2021-12,1000
    2B,Okafor,2022-01,2022-12,1050
    3C,Haddad,2020-01,2020-09,1200
    4D,Nowak,2022-04,2022-12,1500
    """

  file = vouched(["1A", "2B", "3C"], "2022-12")
    + "4D,base,2022-04,,1000,\n4D,statement,2022-04,2022-12,,\n"
  years = [RuleYear { terms: "6,12" }, RuleYear { terms: "48,6" }, RuleYear { terms: "18,12" }]
  with_tool(() => {
    expect claims_in(run_on(stays, file, "--claim 2022-03", years)) == [
      "1A,Lee,2400.00,0.00,900.00,108.00,1608.00,0.00,0,,,0",
      "2B,Okafor,150.00,0.00,0.00,3.00,153.00,0.00,15,,,0",
      "3C,Haddad,1800.00,0.00,1800.00,0.00,0.00,0.00,,,,0",
      "4D,Nowak,0.00,0.00,0.00,0.00,0.00,0.00,,,,0",
    ]
  })
}

test "claims are chosen and quoted as in the summary, and interest is rounded down once"
    with scenarios {
  stays = "\"4B, rear\",Lee,2020-01,2020-12,1000.99\n1A,=Okafor,2020-01,2020-12,1000\n"
  (file, years) = (vouched(["\"4B, rear\"", "1A"], "2022-12"), [RuleYear { terms: "1200,7.25" }])
  with_tool(() => {
    write_refunds("")
    options = "--claim 2020-12 --refunds refunds"
    expect claims_in(run_on(stays, file, "{options} --household Lee", years))
      == ["\"4B, rear\",Lee,11.88,0.00,0.00,0.46,12.34,0.00,1188,,,0"]
    expect claims_in(run_on(stays, file, "{options} --apartment 1A", years))
      == [`1A,"'=Okafor","0.00","0.00","0.00","0.00","0.00","0.00","","","","0"`]
  })
}

test "refunds pay off a household's own overcharges, and then its interest" with scenarios {
  stays = """
    1A,Lee,2020-01,2020-12,1100
    2B,Okafor,2020-01,2020-06,1000
    2B,Okafor,2020-07,2020-12,1100
    3C,Haddad,2020-01,2020-06,1000
    3C,Haddad,2020-07,2020-08,1100
    3C,Nowak,2020-09,2020-12,1100
    4D,Cohen,2020-01,2020-10,1000
    4D,Cohen,2020-11,2020-12,1100
    """

  file = vouched(["1A", "2B", "3C", "4D"], "2022-12") + "3C,lease,2020-09,,1000,\n"
  years = [RuleYear { terms: "6,12" }; 2]
  with_tool(() => {
    write_refunds("""
      1A,Lee,2020-10,500
      3C,Haddad,2020-11,900
      1A,Lee,2021-01,450
      2B,Okafor,2020-03,150
      1A,Lee,2020-04,250
      4D,Cohen,2020-12,200.40
      """)
    expect claims_in(run_on(stays, file, "--claim 2020-12 --refunds refunds", years)) == [
      "1A,Lee,1200.00,750.00,0.00,16.50,466.50,0.00,1,,,0",
      "2B,Okafor,600.00,150.00,0.00,12.50,462.50,0.00,1,,,0",
      "3C,Haddad,200.00,200.00,0.00,0.00,0.00,0.00,,,,0",
      "3C,Nowak,400.00,0.00,0.00,10.00,410.00,0.00,2,,,0",
      "4D,Cohen,200.00,200.00,0.00,0.60,0.60,0.00,,,,0",
    ]
  })
}

test "a mistake in the refunds is refused, whoever is chosen and even after the claim's month"
    with scenarios {
  stays = "1A,Lee,2020-01,2020-12,1100\n2B,Okafor,2020-01,2020-12,1100\n"
  options = "--claim 2020-06 --refunds refunds --apartment {each("1A", "9Z")}"
  with_tool(() => {
    write_refunds("2B,Okafor,2020-09,100\n1A,Lee,2020-09,100\n2B,Okafor,2020-09,50\n")
    result = run_on(stays, vouched(["1A", "2B"], "2022-12"), options, [RuleYear { terms: "12,6" }])
    expect result.exit_code == 1 and result.stdout == ""
    expect result.stderr.starts_with("rentcheck: refunds:4: line 2 already has")
  })
}

test "every claim matches the plain version to the cent" (seed: u64) with scenarios {
  var rng = random.new(seed)
  years = invent.years(edit rng, rng.between(1, 8))
  histories = List.filled_by(rng.below(20), _ => invent.apartment(edit rng, years).held)
  compare_claims(edit rng, years, histories)
}

test "claims match the plain version when many charges are in doubt" (seed: u64) with scenarios {
  var rng = random.new(seed)
  years = invent.years(edit rng, 2)
  histories = List.filled_by(4, _ => with_lost_charges(edit rng))
  compare_claims(edit rng, years, histories)
}

// This doesn't use the plain version's claims. It finds what was lost, and runs the program again.
test "whatever papers are lost, the true claim is within the two amounts" (seed: u64)
    with scenarios {
  var rng = random.new(seed)
  years = invent.years(edit rng, rng.between(1, 5))
  filing = invent.filing(edit rng, years.size)
  apartments = List.filled_by(10, _ => invent.apartment(edit rng, years))
  repaid = apartments.map(each => invent.refunds(edit rng, years.size, each.held))
  complete = Paper { kind: :statement, from: 0, until: 12 * years.size - 1, amount: none }
  found = apartments.map(each => History { ..each.held, papers: each.true_papers + [complete] })
  totals = repaid.flat_map(lists => lists.map(own => own.sum(refund => refund.amount)))
  with_tool(() => {
    truths = run_claims(years, filing, found, repaid).map(row => claimed_in(row))
    for at, row in run_claims(years, filing, apartments.map(each => each.held), repaid) {
      own = claimed_in(row)
      expect truths[at].possible == 0
      expect own.definite <= truths[at].definite <= own.definite + own.possible
      expect own.refunded <= totals[at] and own.interest <= own.definite
      expect own.overcharged == own.refunded + own.out_of_time + own.definite - own.interest
      expect row.cut_last(',').0.ends_with(",,") == (own.possible == 0)
    }
  })
}
