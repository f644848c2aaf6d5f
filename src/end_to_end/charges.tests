// How charges add up, and that neither a charge nor any other paper counts twice.
import random
import server/scenarios { CommandResult }
import /src/main { with_tool }
import /src/samples
import /test/invent
import /test/plain { Paper }
import /test/texts
import ./helpers {
  RuleYear, amount_lines, rule_years, run_files, run_histories, run_on, total_lines, vouched,
  with_paper,
}

fn refused_charge(line: Int, earlier: Int) -> CommandResult {
  CommandResult {
    exit_code: 1,
    stderr: "rentcheck: papers:{line}: line {earlier} already has this charge: "
      + "enter two real charges like these as one row with their sum\n",
  }
}

// Draws from so few months and amounts that two of these are often the same, or nearly so.
fn any_charge(edit rng: random.Rng) -> Paper {
  untils: List<Int?> = [none, 3, 200, 201]
  amounts: List<Int?> = [none, 0, 20_00, plain.unlimited - 1]
  Paper {
    kind: :charge,
    from: 2 + rng.below(2),
    until: untils[rng.below(4)],
    amount: amounts[rng.below(4)],
  }
}

test "a charge that's entered twice is refused, whatever its spelling, its note or who is printed"
    with scenarios {
  options = each("", "--summary", "--apartment B", "--household Kim")
  stays = samples.payments_header + "A,Lee,2020-01,2020-12,1080\nB,Kim,2020-01,2020-12,1000\n"
  file = """
    apartment,paper,from,until,amount,served,note
    A,charge,2020-01,2020-12,40,,boiler
    A,base,2020-01,,1000,,
    A,statement,2020-01,2021-12,,,
    B,base,2020-01,,1000,,
    A,charge,2020-01,2020-12,40.00,,new boiler
    """

  with_tool(() => {
    expect run_files(rule_years([RuleYear {}; 2]), stays, file, options) == refused_charge(6, 2)
  })
}

test "a charge's blanks are the same only as other blanks" with scenarios {
  stay = "A,Lee,2020-01,2020-12,1080\n"
  file = vouched(["A"]) + "A,charge,2020-03,,,\nA,charge,2020-03,,15,\n"
  with_tool(() => {
    expect run_on(stay, file + "A,charge,2020-03,,,\n") == refused_charge(6, 4)
    expect run_on(stay, file + "A,charge,2020-03,,0,\nA,charge,2020-03,2020-03,,\n").exit_code == 0
  })
}

test "charges that differ add up, even if the rules end them in the same month" with scenarios {
  stays = "A,Lee,2020-01,2021-12,1100\nB,Kim,2020-01,2020-12,1020\n"
  file = vouched(["A", "B"]) + """
    A,charge,2020-01,2022-06,20,
    A,charge,2020-01,2023-06,20,
    A,charge,2020-01,2022-06,20.01,
    A,charge,2020-07,2022-06,20,
    B,charge,2020-01,2022-06,20,
    B,statement,2020-01,2021-12,,
    """
  with_tool(() => {
    expect amount_lines(run_on(stays, file)) == [
      "2020-01 2020-06 6 1100.00 1060.01 1060.01 39.99 0.00",
      "2020-07 2021-12 18 1100.00 1080.01 1080.01 19.99 0.00",
      "2020-01 2020-12 12 1020.00 1020.00 1020.00 0.00 0.00",
    ]
  })
}

test "a charge is refused just when an earlier row has its months and its amount" (seed: u64)
    with scenarios {
  var rng = random.new(seed)
  years = invent.years(edit rng, rng.between(1, 3))
  var history = invent.apartment(edit rng, years).held
  for _ in 0..rng.between(2, 10) {
    history = with_paper(history, rng.below(history.papers.size + 1), any_charge(edit rng))
  }

  var refusals = List<CommandResult>()
  for later, paper in history.papers {
    for earlier, other in history.papers[..later] {
      if plain.are_one_charge(other, paper) {
        refusals.push(refused_charge(later + 2, earlier + 2))
      }
    }
  }

  with_tool(() => {
    result = run_histories(years, [history])
    if refusals.is_empty() {
      expect result.stdout.lines().map(texts.single_spaced)
        == texts.expected_lines(years, 0, history)
    } else {
      expect refusals.has(result)
    }
  })
}

// This doesn't use the rules for which rows are refused.
test "a paper's row that's entered again is refused, or changes no estimate and no total" (
  seed: u64,
) with scenarios {
  var rng = random.new(seed)
  years = invent.years(edit rng, rng.between(1, 4))
  history = invent.apartment(edit rng, years).held
  with_tool(() => {
    before = run_histories(years, [history])
    for paper in history.papers {
      after = run_histories(years, [with_paper(history, rng.below(history.papers.size + 1), paper)])
      if after.exit_code == 1 and after.stdout == "" { continue }
      expect amount_lines(after) == amount_lines(before)
      expect total_lines(after) == total_lines(before)
    }
  })
}

test "charges share the month's limit, and last only as long as their first year allows"
    with scenarios {
  stays = """
    1A,Lee,2020-01,2020-06,1000
    1A,Lee,2020-07,2020-09,1040
    1A,Lee,2020-10,2020-12,1070
    1A,Lee,2021-01,2021-12,1060
    """

  file = """
    1A,base,2020-01,,1000,
    1A,statement,2020-01,2021-12,,
    1A,charge,2020-07,2021-12,40,
    1A,charge,2020-10,,30,
    1A,notice,2021-01,,1090,2020-11-01
    """

  printed = """
    Apartment 1A, household Lee (amounts for each month)
    From     Until    Months        Paid         Low        High    Definite    Possible
    2020-01  2020-06       6     1000.00     1000.00     1000.00        0.00        0.00
    2020-07  2020-09       3     1040.00     1040.00     1040.00        0.00        0.00
    2020-10  2020-10       1     1070.00     1055.00     1055.00       15.00        0.00
    2020-11  2020-12       2     1070.00     1040.00     1055.00       15.00       15.00
    2021-01  2021-03       3     1060.00     1030.00     1060.00        0.00       30.00
    2021-04  2021-12       9     1060.00     1030.00     1030.00       30.00        0.00
    Definite overcharge in all: 315.00
    Possible overcharge besides, depending on missing papers: 120.00
    Missing document that matters most: the approval of the improvement charge that began in 2020-10
    By itself it could settle: 120.00


    """

  years = [RuleYear { charge_limit: 55, charge_months: 6 }, RuleYear { charge_limit: 55 }]
  with_tool(() => {
    expect run_on(stays, file, "", years) == CommandResult { stdout: printed }
  })
}
