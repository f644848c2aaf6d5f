import ./samples { mistake_in, rules_header }

fn read(rows: Str) -> Rules { parse(rules_header + rows) }

test "each row is a rule year" {
  rules = parse(rules_header + "2019-10, 2.75, 30, 10, 55, 72\n2020-10,0,60,market,0,0\n")
  expect rules.years[0].caps == Caps { by_notice: 2_75, by_lease: 12_75, charges: 55_00 }
  expect rules.years.map(year => year.has_market_leases) == [false, true]
  expect rules.month(YearMonth { year: 2019, month: 9 }) is none
  expect rules.month(YearMonth { year: 2021, month: 9 }) == 23
  expect rules.month(YearMonth { year: 2021, month: 10 }) is none
}

test "mistakes are reported with their lines" {
  expect mistake_in(read, "") == "1: no rule years"
  expect mistake_in(read, "9999-01,3,30,10,55,72\n") == "none"
  expect mistake_in(read, "9999-02,3,30,10,55,72\n") == "2: a rule year has to end by 9999-12"
  expect mistake_in(read, "2019-01,3,30,10,55,72\n2021-01,3,30,10,55,72\n")
    == "3: a rule year has to start 12 months after the one above it"
  expect mistake_in(read, "2019-01,3,30,101,55,72\n")
    == "2: vacancy_percent: expected 0 to 100, or market"
}

test "numbers are checked as they're read" {
  expect mistake_in(read, "2019-01,-3,30,10,55,72\n") == "2: cap_percent: must be 0 to 100"
  expect mistake_in(read, "2019-01,3.125,30,10,55,72\n").contains("at most 2 decimal places")
  expect mistake_in(read, "2019-01,3,-30,10,55,72\n")
    .starts_with("2: notice_days: must be at least 0")
  expect mistake_in(read, "2019-01,3,,10,55,72\n").starts_with("2: notice_days: is empty")
  expect mistake_in(read, "2019-13,3,30,10,55,72\n")
    .starts_with("2: starts: must be a year and month")
  expect mistake_in(read, "2019-01,3,30,10,10000000,72\n")
    == "2: charge_limit: must be 0 to 9999999.99"
  expect mistake_in(read, "2019-01,3,30\n")
    == "2: a row has a different number of cells than the header"
}
