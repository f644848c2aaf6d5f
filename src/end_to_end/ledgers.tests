// The amounts in ledgers and in the summary.
import random
import server/scenarios { CommandResult, run_command }
import /src/main { with_tool }
import /src/samples
import /test/invent
import ./helpers { compare_with_plain, run_files }

test "the summary has a row for each household" with scenarios {
  with_tool(() => {
    expect run_command("--summary rules payments papers").stdout.lines() == [
      "apartment,household,from,until,definite,possible,missing_document,could_settle,unknown_months",
      "4B,Rivera,2020-01,2023-12,1621.92,1738.08,any rent notices for 2022-01 to 2022-12,1248.48,0",
      "1A,Lee,2020-01,2021-03,216.00,0.00,,,0",
      "1A,Okafor,2021-05,2022-12,918.00,1632.00,the lease that began in 2021-05,1632.00,3",
      "2C,Haddad,2022-06,2023-12,0.00,26600.00,"
        + "the registration or order that fixes the rent for 2022-06,26600.00,0",
    ]
  })
}

test "every amount matches the plain version to the cent" (seed: u64) with scenarios {
  var rng = random.new(seed)
  years = invent.years(edit rng, rng.between(1, 6))
  histories = List.filled_by(rng.below(20), _ => invent.apartment(edit rng, years).held)
  with_tool(() => compare_with_plain(years, histories))
}

test "notices share the cap of a rule year that starts in any month, and it's rounded down"
    with scenarios {
  years = samples.rules_header + """
    2019-10,2.75,30,10,55,24
    2020-10,4,30,10,55,24
    2021-10,2,30,10,55,24
    """

  stays = samples.payments_header + """
    1A,Lee,2019-10,2019-12,999.99
    1A,Lee,2020-01,2020-05,1015
    1A,Lee,2020-06,2021-09,1040
    1A,Lee,2021-10,2022-09,1090
    """

  file = samples.papers_header + """
    1A,base,2019-10,,999.99,
    1A,statement,2019-10,2022-09,,
    1A,notice,2020-01,,1015,2019-11-01
    1A,notice,2020-06,,1040,2020-04-01
    1A,notice,2021-10,,1090,2021-08-15 00:00:00
    """

  printed = """
    Apartment 1A, household Lee (amounts for each month)
    From     Until    Months        Paid         Low        High    Definite    Possible
    2019-10  2019-12       3      999.99      999.99      999.99        0.00        0.00
    2020-01  2020-05       5     1015.00     1015.00     1015.00        0.00        0.00
    2020-06  2021-09      16     1040.00     1027.48     1027.48       12.52        0.00
    2021-10  2022-09      12     1090.00     1048.02     1048.02       41.98        0.00
    Definite overcharge in all: 704.08
    Possible overcharge besides, depending on missing papers: 0.00
    No missing document would change these totals.


    """

  with_tool(() => {
    expect run_files(years, stays, file, "") == CommandResult { stdout: printed }
  })
}
