// The amounts in ledgers and in the summary.
import random
import server/scenarios { run_command }
import /src/main { with_tool }
import /test/invent
import ./helpers { compare_with_plain }

test "the summary has a row for each household" with scenarios {
  with_tool(() => {
    expect run_command("--summary rules payments papers").stdout.lines() == [
      "apartment,household,from,until,definite,possible,missing_document,could_settle,unknown_months",
      "4B,Rivera,2020-01,2023-12,1621.92,1738.08,any rent notices for 2022-01 to 2022-12,1248.48,0",
      "1A,Lee,2020-01,2021-03,216.00,0.00,,,0",
      "1A,Okafor,2021-05,2022-12,918.00,1632.00,the lease that began in 2021-05,1632.00,3",
      "2C,Haddad,2022-06,2023-12,0.00,26600.00,"
        + "the registration or order that fixes the rent for 2022-06,26600.00,0",
    ]
  })
}

test "every amount matches the plain version to the cent" (seed: u64) with scenarios {
  var rng = random.new(seed)
  years = invent.years(edit rng, rng.between(1, 6))
  histories = List.filled_by(rng.below(20), _ => invent.apartment(edit rng, years).held)
  with_tool(() => compare_with_plain(years, histories))
}
