// How apartments' and households' names are matched, and printed.
import random
import server/scenarios { CommandResult, run_command, write_file }
import /src/main { example_payments, with_tool }
import /src/samples
import ./helpers {
  RuleYear, amount_lines, raised_to, rule_years, run_files, run_on, summary_rows, total_lines,
  vouched,
}

fn refused_spelling(
  kind: Str,
  line: Int,
  second: Str,
  first_line: Int,
  first: Str,
) -> CommandResult {
  CommandResult {
    exit_code: 1,
    stderr: "rentcheck: payments:{line}: the {kind} \"{second}\" differs from \"{first}\" on line "
      + "{first_line} only in capitals or no-break spaces: use one spelling, or give another {kind} "
      + "its own name\n",
  }
}

// Each is a different name, however it's retyped.
const distinct_names: List<Text> = [
  "A",
  "Z",
  "De Leon",
  "DeLeon",
  "De  Leon",
  "Ñu",
  "ñu",
  "@[",
  "`\{",
  "120 Martin Luther King Blvd #4B",
]

test "a household with two spellings is refused at the second's first row, whoever is printed"
    with scenarios {
  (first, second) = each(
    ("Rivera", "rivera"),
    ("Rivera", "Rivera\u{a0}"),
    ("De Leon", "De\u{a0}Leon\u{a0}"),
    ("\u{a0} de leon", "De Leon"),
    ("\u{a0}", "\u{a0}\u{a0}"),
  )

  stays = raised_to(1100, ["1A,Lee"]) + """
    4B,{first},2020-01,2020-12,1000
    4B,Kim,2022-01,2022-12,1000
    4B,{second},2021-07,2021-12,1100
    4B,{second},2021-01,2021-06,1100
    """

  options = each("", "--summary", "--apartment 1A", "--claim 2021-12")
  with_tool(() => {
    expect run_on(stays, vouched(["1A", "4B"], "2022-12"), options, [RuleYear { terms: "24,6" }; 4])
      == refused_spelling("household", 6, second, 4, first)
  })
}

test "an apartment with two spellings is refused" with scenarios {
  stays = "4B,Rivera,2020-01,2020-12,1000\n"
    + raised_to(1100, ["1A,Lee"])
    + "4b,Rivera,2021-01,2021-12,1100\n"
  with_tool(() => {
    expect run_on(
      stays,
      vouched(["1A", "4B"], "2022-12"),
      "--claim 2021-12",
      [RuleYear { terms: "24,6" }; 4],
    ) == refused_spelling("apartment", 5, "4b", 2, "4B")
  })
}

test "names that differ in any other way, or are in different apartments, are accepted"
    with scenarios {
  stays = """
    1A,Lee,2020-01,2020-12,1000.00
    1A, Lee ,2021-01,2021-12,1100.5
    2B,LEE,2020-01,2020-12,1000.10
    2B,Leed,2021-01,2021-12,1000
    3C,É Li,2020-01,2020-01,
    3C,é Li,2020-02,2020-02,
    3C,é \u{a0}Li,2020-03,2020-03,
    3C,éLi,2020-04,2020-04,
    """

  with_tool(() => {
    expect summary_rows(stays, vouched(["1A", "2B", "3C"])) == [
      "1A,Lee,2020-01,2021-12,1206.00,0.00,,,0",
      "2B,LEE,2020-01,2020-12,1.20,0.00,,,0",
      "2B,Leed,2021-01,2021-12,0.00,0.00,,,0",
      "3C,É Li,2020-01,2020-01,0.00,0.00,,,1",
      "3C,é Li,2020-02,2020-02,0.00,0.00,,,1",
      "3C,\"é \u{a0}Li\"," + `"2020-03","2020-03","0.00","0.00","","","1"`,
      "3C,éLi,2020-04,2020-04,0.00,0.00,,,1",
    ]
  })
}

// This doesn't use the rule for which names are alike. It knows whose each row really is.
test "a retyped name is refused at its first row, or changes no ledger" (seed: u64) with scenarios {
  var rng = random.new(seed), rows = List<(Text, Text, Text)>()
  for apartment in distinct_names.filter(_ => rng.chance(0.3)) {
    for at, household in distinct_names.filter(_ => rng.chance(0.3)) {
      for month in 2 * at..2 * at + rng.between(1, 2) {
        name = samples.sample_rules().name(month)
        rows.push((apartment, household, "{name},{name},{1000 + month}\n"))
      }
    }
  }

  if rng.chance(0.5) { rng.shuffle(edit rows) }
  var typed = "", firsts = Map<(Text, Text), (Text, Int)>(), refusals = List<CommandResult>()
  slips = [0.02, 0.1, 0.5][rng.below(3)]
  for at, (apartment, household, rest) in rows {
    for (kind, name, owner) in [
      ("apartment", apartment, Text("")),
      ("household", household, apartment),
    ] {
      spelling = if rng.chance(slips) { samples.retyped(edit rng, name) } else { name }
      (first, line) = firsts.get_or_insert((name, owner), (spelling, at + 2))
      if spelling != first {
        refusals.push(refused_spelling(kind, at + 2, spelling, line, first))
      }

      typed.add("{spelling},")
    }

    typed.add(rest)
  }

  with_tool(() => {
    result = run_on(typed, "")
    if refusals.first() is some(refusal) {
      expect result == refusal
    } else {
      meant = run_on(rows.map(row => "{row.0},{row.1},{row.2}").join(""), "")
      expect amount_lines(result) == amount_lines(meant)
        and total_lines(result) == total_lines(meant)
    }
  })
}

test "a name can't run as a formula in the summary" with scenarios {
  with_tool(() => {
    write_file("payments", example_payments.replace("Lee", `"=Lee, Ann"`))
    expect run_command("--summary rules payments papers").stdout.contains(`1A,"'=Lee, Ann",`)
  })
}

test "names from a spreadsheet's export are printed by first payment, and then by date"
    with scenarios {
  stays = "\u{feff}paid,until,from,household,apartment\r\n"
    + "1100,2021-12,2021-01,=Kim,2B\r\n\r\n"
    + "1010,2020-12,2020-01,\"Lee, Ann\",1A\r\n"
    + "1000,2020-12,2020-01,Muñoz,2B"
  file = samples.papers_header + vouched(["1A", "2B"])
  with_tool(() => {
    result = run_files(rule_years([RuleYear { charge_limit: 55 }; 2]), stays, file, "--summary")
    expect result.exit_code == 0
      and result.stdout.lines()[1..] == [
        "2B,Muñoz,2020-01,2020-12,0.00,0.00,,,0",
        `2B,"'=Kim","2021-01","2021-12","0.00","1200.00",`
          + `"the lease that began in 2021-01","1200.00","0"`,
        `1A,"Lee, Ann",2020-01,2020-12,120.00,0.00,,,0`,
      ]
  })
}

test "the earliest second spelling is reported, even after an overlap" with scenarios {
  stays = """
    1A,Lee,2020-01,2020-06,1000
    1A,Lee,2020-06,2020-12,1000
    2B,Kim,2020-01,2020-12,1000
    3C,Roy,2020-01,2020-12,1000
    3C,ROY,2021-01,2021-12,1100
    2b,Kim,2021-01,2021-12,1100
    """

  with_tool(() => {
    expect run_on(stays, vouched(["1A"])) == refused_spelling("household", 6, "ROY", 5, "Roy")
  })
}
