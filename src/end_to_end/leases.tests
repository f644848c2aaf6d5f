// What a lease allows, and that it's only for a new tenancy.
import random
import server/scenarios { CommandResult }
import /src/main { with_tool }
import /test/invent
import /test/plain { History, Paper, Year }
import /test/texts
import ./helpers { RuleYear, amount_lines, run_histories, run_on, vouched, with_paper }

fn refused_renewal(line: Int) -> CommandResult {
  CommandResult {
    exit_code: 1,
    stderr: "rentcheck: papers:{line}: this lease begins during a household's stay: "
      + "enter a renewal as a notice. A new tenancy needs a new household name\n",
  }
}

// Favors the months on either side of a move-in or a move-out.
fn any_lease(edit rng: random.Rng, years: [Year], history: History) -> Paper {
  stay = history.stays[rng.below(history.stays.size)]
  near = [stay.from, stay.until()][rng.below(2)] + rng.between(-1, 1)
  from = if rng.chance(0.5) and 0 <= near < 12 * years.size {
    near
  } else {
    rng.below(12 * years.size)
  }

  Paper { kind: :lease, from, amount: if rng.chance(0.2) { none } else { rng.below(4000_00) } }
}

test "a renewal that's entered as a lease is refused" with scenarios {
  stay = "A,Lee,2020-01,2020-12,1000\nA,Lee,2021-01,2021-12,1130\n"
  with_tool(() => {
    expect run_on(stay, vouched(["A"]) + "A,lease,2021-01,,1130,\n") == refused_renewal(4)
  })
}

test "a lease in a stay's last month is refused, in a market year and whoever is printed"
    with scenarios {
  years = [RuleYear {}, RuleYear { vacancy: "market" }]
  stays = "A,Lee,2020-01,2020-12,1000\nB,Kim,2020-01,2021-06,1000\nB,Diaz,2021-07,2021-12,1500\n"
  file = vouched(["A", "B"]) + "B,lease,2021-06,,,\n"
  options = each("--apartment A", "--household Diaz", "--apartment Z")
  with_tool(() => {
    expect run_on(stays, file, options, years) == refused_renewal(6)
  })
}

test "a lease is refused in a stay's month that has no payments row, even beside a base"
    with scenarios {
  stay = "A,Lee,2020-01,2020-06,1000\nA,Lee,2020-10,2020-12,1100\n"
  file = "A,lease,2020-08,,1100,\n" + vouched(["A"]) + "A,base,2020-08,,1100,\n"
  with_tool(() => { expect run_on(stay, file, "--summary") == refused_renewal(2) })
}

test "a renewal's notice earns the cap, and a lease counts at a move-in or in an empty month"
    with scenarios {
  stays = """
    A,Lee,2020-01,2020-12,1000
    A,Lee,2021-01,2021-12,1130
    B,Kim,2020-01,2020-12,1000
    B,Diaz,2021-01,2021-12,1130
    C,Roy,2020-01,2020-11,1000
    C,Shah,2021-01,2021-06,1170
    """

  file = vouched(["A"])
    + "A,notice,2021-01,,1130,2020-11-01\n"
    + vouched(["B"])
    + "B,lease,2021-01,,1130,\n"
    + vouched(["C"])
    + "C,lease,2020-12,,1020,\nC,lease,2021-01,,1170,\nC,lease,2021-07,,1200,\n"
  with_tool(() => {
    expect amount_lines(run_on(stays, file)) == [
      "2020-01 2020-12 12 1000.00 1000.00 1000.00 0.00 0.00",
      "2021-01 2021-12 12 1130.00 1030.00 1030.00 100.00 0.00",
      "2020-01 2020-12 12 1000.00 1000.00 1000.00 0.00 0.00",
      "2021-01 2021-12 12 1130.00 1130.00 1130.00 0.00 0.00",
      "2020-01 2020-11 11 1000.00 1000.00 1000.00 0.00 0.00",
      "2021-01 2021-06 6 1170.00 1152.60 1152.60 17.40 0.00",
    ]
  })
}

test "a lease is refused just when its month is in a stay that has already begun" (seed: u64)
    with scenarios {
  var rng = random.new(seed)
  years = invent.years(edit rng, rng.between(1, 4))
  held = invent.apartment(edit rng, years).held
  lease = any_lease(edit rng, years, held)
  others = held.papers.filter(paper => paper.kind != :lease or paper.from != lease.from)
  at = rng.below(others.size + 1)
  history = with_paper(History { ..held, papers: others }, at, lease)
  with_tool(() => {
    result = run_histories(years, [history])
    if history.is_mid_stay(lease.from) {
      expect result == refused_renewal(at + 2)
    } else {
      expect result.stdout.lines().map(texts.single_spaced)
        == texts.expected_lines(years, 0, history)
    }
  })
}

// This doesn't use the rule for which leases are refused.
test "no lease changes the ledger of a household that moved in before it" (seed: u64)
    with scenarios {
  var rng = random.new(seed)
  years = invent.years(edit rng, rng.between(1, 4))
  history = invent.apartment(edit rng, years).held
  lease = any_lease(edit rng, years, history)
  earlier = history.stays.count(stay => stay.from < lease.from)
  with_tool(() => {
    before = run_histories(years, [history])
    after = run_histories(years, [with_paper(history, 0, lease)])
    if after.exit_code == 1 and after.stdout == "" { return }
    expect after.stdout.split_text("\n\n")[..earlier] == before.stdout.split_text("\n\n")[..earlier]
  })
}

test "a market lease may lower the rent, and a lost one leaves no limit" with scenarios {
  stays = """
    1A,Lee,2020-01,2020-12,1000
    1A,Kim,2021-01,2021-06,850
    1A,Kim,2021-07,2021-12,900
    2B,Roy,2020-01,2020-12,1000
    2B,Kim,2021-01,2021-10,1500
    2B,Kim,2021-11,2021-12,
    """

  file = """
    1A,base,2020-01,,1000,
    1A,statement,2020-01,2021-12,,
    1A,lease,2021-01,,850,
    1A,notice,2021-07,,900,2021-05-01
    2B,base,2020-01,,1000,
    2B,statement,2020-01,2021-12,,
    """

  printed = """
    Apartment 1A, household Kim (amounts for each month)
    From     Until    Months        Paid         Low        High    Definite    Possible
    2021-01  2021-06       6      850.00      850.00      850.00        0.00        0.00
    2021-07  2021-12       6      900.00      875.50      875.50       24.50        0.00
    Definite overcharge in all: 147.00
    Possible overcharge besides, depending on missing papers: 0.00
    No missing document would change these totals.

    Apartment 2B, household Kim (amounts for each month)
    From     Until    Months        Paid         Low        High    Definite    Possible
    2021-01  2021-10      10     1500.00        0.00    no limit        0.00     1500.00
    2021-11  2021-12       2     unknown        0.00    no limit        0.00        0.00
    Definite overcharge in all: 0.00
    Possible overcharge besides, depending on missing papers: 15000.00
    Missing document that matters most: the lease that began in 2021-01
    By itself it could settle: 15000.00


    """

  years = [RuleYear { charge_limit: 55 }, RuleYear { vacancy: "market", charge_limit: 55 }]
  with_tool(() => {
    expect run_on(stays, file, "--household Kim", years) == CommandResult { stdout: printed }
  })
}
