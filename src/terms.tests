import ./samples { mistake_in }

const header = "starts,look_back_months,interest_percent\n"

test "the look-back is that of the claim's own rule year, and ends with its month" {
  rows = parse(header + "2020-01,1,0\n2021-01, 1200 ,7.25\n2022-01,18,100\n")
  expect Terms(rows, 11) == Terms { first: 11, end: 12, rates: [0, 7_25, 100_00] }
  expect Terms(rows, 12).first == -1187
  expect Terms(rows, 26).first == 9
}

test "a missing, blank or bad column is reported with its line" {
  expect mistake_in(parse, "starts,look_back_months\n2020-01,12\n")
    .starts_with("1: interest_percent: ")
  expect mistake_in(parse, "starts,interest_percent\n2020-01,12\n")
    .starts_with("1: look_back_months: ")
  for months in ["", "0", "-1", "1201", "1.5", "x"] {
    expect mistake_in(parse, header + "2020-01,12,6\n2021-01,{months},6\n")
      .starts_with("3: look_back_months: ")
  }

  for percent in ["", "-1", "100.01", "3.125", "6%", "market"] {
    expect mistake_in(parse, header + "2020-01,12,6\n2021-01,12,{percent}\n")
      .starts_with("3: interest_percent: ")
  }
}
