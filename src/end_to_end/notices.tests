// When a notice was served: on a date, or in a month whose day is lost.
import server/scenarios { CommandResult }
import /src/main { with_tool }
import /src/samples
import ./helpers {
  RuleYear, amount_lines, claims_in, raised_to, rule_years, run_files, run_on, summary_rows,
  vouched, write_refunds,
}

// A notice for 2021-01 has to be served by 2020-11-02, and one for 2021-04 by 2021-01-31.
const longer_notice = [RuleYear {}, RuleYear { notice_days: 60 }]

const lost_notice = "\"a full, dated copy of the rent notice for 2021-01\""

test "a notice with just a month is on time or void in a ledger" with scenarios {
  stays = raised_to(1030, ["1A,Lee", "2B,Okafor", "3C,Haddad"])
  file = vouched(["1A", "2B", "3C"], "2022-12")
    + "1A,notice,2021-01,,1030,2020-09\n2B,notice,2021-01,,1030,2020-12\n3C,notice,2021-01,,1030,\n"
  with_tool(() => {
    result = run_on(stays, file, "", longer_notice)
    expect amount_lines(result).filter(line => line.starts_with("2021")) == [
      "2021-01 2021-12 12 1030.00 1030.00 1030.00 0.00 0.00",
      "2021-01 2021-12 12 1030.00 1000.00 1000.00 30.00 0.00",
      "2021-01 2021-12 12 1030.00 1000.00 1030.00 0.00 30.00",
    ]
    expect result.stdout.lines().filter(line => line.contains("document")) == [
      "No missing document would change these totals.",
      "No missing document would change these totals.",
      "Missing document that matters most: a full, dated copy of the rent notice for 2021-01",
    ]
  })
}

test "a notice with just a month is on time or void in a claim" with scenarios {
  stays = raised_to(1050, ["1A,Lee", "2B,Okafor"])
  file = vouched(["1A", "2B"], "2022-12")
    + "1A,notice,2021-01,,1050,2020-08\n2B,notice,2021-01,,1050,2020-12\n"
  years = [RuleYear { terms: "6,12" }, RuleYear { notice_days: 60, terms: "6,12" }]
  with_tool(() => {
    write_refunds("2B,Okafor,2021-10,350\n")
    expect claims_in(run_on(stays, file, "--claim 2021-12 --refunds refunds", years)) == [
      "1A,Lee,240.00,0.00,120.00,4.20,124.20,0.00,0,,,0",
      "2B,Okafor,600.00,350.00,0.00,9.00,259.00,0.00,1,,,0",
    ]
  })
}

test "a notice's month may end on the deadline, or be outside the rule years or after its from"
    with scenarios {
  (last_month, from, month, definite) = each(
    ("2021-03", "2021-04", "2021-01", "0.00"),
    ("2021-03", "2021-04", "2021-02", "270.00"),
    ("2020-01", "2020-02", "2019-11", "0.00"),
    ("2021-03", "2021-04", "2021-04", "270.00"),
    ("2021-03", "2021-04", "2022-06", "270.00"),
  )

  stays = "1A,Lee,2020-01,{last_month},1000\n1A,Lee,{from},2021-12,1030\n"
  with_tool(() => {
    expect summary_rows(stays, vouched(["1A"]) + "1A,notice,{from},,1030,{month}\n", longer_notice)
      == ["1A,Lee,2020-01,2021-12,{definite},0.00,,,0"]
  })
}

test "a notice stays in doubt if its deadline falls inside its month" with scenarios {
  // The deadline is November 2 or November 22, so the 15th would be late or on time.
  years = [RuleYear {}, RuleYear { notice_days: each(60, 40) }]
  stays = raised_to(1030, ["1A,Lee", "2B,Okafor", "3C,Haddad"])
  file = vouched(["1A", "2B", "3C"], "2022-12") + """
    1A,notice,2021-01,,1030,2020-11-01
    2B,notice,2021-01,,1030,2020-11-25
    3C,notice,2021-01,,1030,2020-11
    """

  with_tool(() => {
    expect summary_rows(stays, file, years) == [
      "1A,Lee,2020-01,2021-12,0.00,0.00,,,0",
      "2B,Okafor,2020-01,2021-12,360.00,0.00,,,0",
      "3C,Haddad,2020-01,2021-12,0.00,360.00,{lost_notice},360.00,0",
    ]
  })
}

test "a notice with a month and no amount is a missing document, unless it's void" with scenarios {
  file = vouched(["1A", "2B", "3C"], "2022-12")
    + "1A,notice,2021-01,,,2020-10\n2B,notice,2021-01,,,2020-12\n3C,notice,2021-01,,1050,2020-10\n"
  with_tool(() => {
    expect summary_rows(raised_to(1050, ["1A,Lee", "2B,Okafor", "3C,Haddad"]), file, longer_notice)
      == [
        "1A,Lee,2020-01,2021-12,240.00,360.00,{lost_notice},360.00,0",
        "2B,Okafor,2020-01,2021-12,600.00,0.00,,,0",
        "3C,Haddad,2020-01,2021-12,240.00,0.00,,,0",
      ]
  })
}

test "a file may mix months, dates and blanks, in any spelling" with scenarios {
  file = """
    served,apartment,paper,from,until,amount,note
    "2020-10",1A,notice,2021-01,,1020,"postmark, day smudged"
     2020-12 ,2B,notice,2021-01,,1030,
    2020-11-02,3C,notice,2021-01,,1030,
    2020-10-20,2B,notice,2021-01,,1005,
    ,3C,base,2020-01,,1000,
    ,3C,statement,2020-01,2021-12,,
    ,1A,base,2020-01,,1000,
    ,1A,statement,2020-01,2021-12,,
    ,2B,base,2020-01,,1000,
    ,2B,statement,2020-01,2021-12,,

    """

  stays = samples.payments_header + raised_to(1030, ["1A,Lee", "2B,Okafor", "3C,Haddad"])
  with_tool(() => {
    result = run_files(rule_years(longer_notice), stays, file.replace("\n", "\r\n"), "--summary")
    expect result.stdout.lines()[1..] == [
      "1A,Lee,2020-01,2021-12,120.00,0.00,,,0",
      "2B,Okafor,2020-01,2021-12,300.00,0.00,,,0",
      "3C,Haddad,2020-01,2021-12,0.00,0.00,,,0",
    ]
  })
}

test "a misspelled month, or a month for another kind of paper, is refused whoever is printed"
    with scenarios {
  misspelled = "served: must be a date or a month, such as 2020-11-20 or 2020-11"
  (row, message) = each(
    ("notice,2021-01,,1030,2020-13", misspelled),
    ("notice,2021-01,,1030,2020-9", misspelled),
    ("notice,2021-01,,1030,2020", misspelled),
    ("lease,2020-01,,1000,2019-11", "served has to be blank for a lease"),
  )

  stays = raised_to(1030, ["1A,Lee", "2B,Okafor"])
  file = vouched(["1A"]) + "1A,notice,2021-01,,1030,2020-09\n2B,{row}\n"
  with_tool(() => {
    expect run_on(stays, file, each("", "--summary", "--apartment 1A"), longer_notice)
      == CommandResult { exit_code: 1, stderr: "rentcheck: papers:5: {message}\n" }
  })
}
