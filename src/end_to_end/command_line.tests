// The options, and the exit codes of a run that has no mistake in its files.
import server/scenarios { CommandResult, run_command, start_command, write_file }
import /src/main { example_ledgers, example_papers, example_payments, with_tool }
import /src/samples
import ./helpers { RuleYear, run_on, vouched, write_refunds }

fn refused_repeat(option: Str) -> CommandResult {
  CommandResult { exit_code: 2, stderr: "rentcheck: {option} was given twice (see --help)\n" }
}

test "one apartment or one household can be printed alone" with scenarios {
  ledgers = example_ledgers.split_text("\n\n").map(text => "{text}\n\n")
  with_tool(() => {
    expect run_command("rules payments papers --apartment 1A").stdout == ledgers[1] + ledgers[2]
    expect run_command("rules payments papers --apartment 1A --household Okafor").stdout
      == ledgers[2]
    expect run_command("rules payments papers --household Lee").stdout == ledgers[1]
    expect run_command("rules payments papers --apartment 4B --household Okafor") == CommandResult {
      exit_code: 2,
      stderr: "rentcheck: the payments have no such apartment or household\n",
    }
  })
}

test "a file that can't be read, or a wrong command line, exits with 2" with scenarios {
  with_tool(() => {
    expect run_command("rules payments x")
      == CommandResult { exit_code: 2, stderr: "rentcheck: x: no such file or folder\n" }
    expect run_command("rules").exit_code == 2
    expect run_command("--help").stdout.contains("usage")
  })
}

test "a wrong command line for a claim exits with 2" with scenarios {
  (options, message) = each(
    ("--claim 2021-01", "the rules don't cover 2021-01"),
    ("--claim 2019-12", "the rules don't cover 2019-12"),
    ("--claim 2020-13", "--claim"),
    ("--claim 2020-1", "--claim"),
    ("--claim 2020-01-01", "--claim"),
    ("--claim 2020-12 --summary", "--claim can't be used with --summary"),
    ("--refunds refunds", "--refunds needs --claim"),
    ("--claim 2020-12 --refunds x", "x: no such file or folder"),
    ("--claim 2020-12 --household Kim", "no such apartment or household"),
  )

  with_tool(() => {
    write_refunds("")
    result = run_on("1A,Lee,2020-01,2020-12,1100\n", vouched(["1A"], "2022-12"), options, [
      RuleYear { terms: "12,6" },
    ])
    expect result.exit_code == 2 and result.stdout == ""
    expect result.stderr.contains(message)
  })
}

test "a reader that goes away ends the tool with 141" with scenarios {
  with_tool(() => {
    process = start_command("rules payments papers")
    process.close_output()
    expect process.wait_for_exit(1m) == 141
  })
}

test "a second --refunds is refused" with scenarios {
  stay = "1A,Lee,2020-01,2020-12,1000\n1A,Lee,2021-01,2021-12,1100\n"
  options = "--claim 2021-12 --refunds june --refunds december"
  with_tool(() => {
    write_file("june", samples.refunds_header + "1A,Lee,2021-06,600\n")
    write_file("december", samples.refunds_header + "1A,Lee,2021-12,100\n")
    expect run_on(stay, vouched(["1A"], "2022-12"), options, [RuleYear { terms: "24,6" }; 4])
      == refused_repeat("--refunds")
  })
}

test "any option that's given twice is refused, even with the same value" with scenarios {
  (option, options) = each(
    ("--apartment", "--apartment 1A --summary --apartment 1A"),
    ("--household", "--household Lee --household=Okafor"),
    ("--claim", "--claim 2023-12 --claim 2023-12"),
    ("--summary", "--summary --summary"),
    ("--help", "-h --help"),
  )

  with_tool(() => {
    expect run_command("rules payments papers {options}") == refused_repeat(option)
  })
}

test "a value or a file may have an option's name" with scenarios {
  with_tool(() => {
    write_file("--summary", example_papers)
    write_file("payments", example_payments.replace("Lee", "--summary"))
    result = run_command("--summary --household=--summary -- rules payments --summary")
    expect result.exit_code == 0 and result.stdout.lines().size == 2
  })
}

// This takes the options from the help, so it also covers any that's added later.
test "every option that the help lists is accepted once, and refused twice" with scenarios {
  values = Map.of_pairs([("NAME", "1A"), ("MONTH", "2020-12"), ("FILE", "refunds")])
  with_tool(() => {
    write_refunds("")
    listed = run_command("--help").stdout.lines().filter_map(line => line.strip_prefix("  --"))
    expect listed.size >= 5
    for line in listed {
      [name, word, ..] = line.words().list() else panic("each option has a description")
      once = "--{name} {values.get(word) else ""}"
      needed = if name == "refunds" { "--claim 2020-12" } else { "" }
      (stay, years) = ("1A,1A,2020-01,2020-12,1100\n", [RuleYear { terms: "24,6" }; 4])
      expect run_on(stay, vouched(["1A"]), "{once} {needed}", years).exit_code == 0
      expect run_on(stay, vouched(["1A"]), "{once} {needed} {once}", years)
        == refused_repeat("--{name}")
    }
  })
}
