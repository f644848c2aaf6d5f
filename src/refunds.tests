import ./samples { mistake_in, papers_header, payments_header, refunds_header, sample_rules }

const stays = """
  4B,Rivera,2020-03,2020-08,1000
  1A,Lee,2020-01,2020-01,
  4B,Okafor,2022-01,2022-03,1200
  2C,Rivera,2020-01,2020-01,900
  """

fn read_file(text: Str) -> Refunds {
  city = samples.city_of(sample_rules(), payments_header + stays, papers_header) catch _ {
    panic("the sample is valid")
  }

  parse(text, city.rules, city.payments)
}

fn read(rows: Str) -> Refunds { read_file(refunds_header + rows) }

test "a refund is filed under its own household, from its move-in on" {
  found = read_file("""
    note,amount,month,household,apartment
    after it left,200.40,2023-12, Rivera ,4B

    ,0,2020-03,Rivera,2C
    ,9999999.99,2022-01,Okafor,"4B"
    ,5,2020-03,Rivera,4B
    """)

  expect found.of(0, 0) == [Refund { month: 47, amount: 200_40 }, Refund { month: 2, amount: 5_00 }]
  expect found.of(0, 1) == [Refund { month: 24, amount: 9_999_999_99 }]
  expect found.of(1, 0).is_empty()
  expect found.of(2, 0) == [Refund { month: 2, amount: 0 }]
}

test "the file needs its header, even if it has no rows" {
  expect mistake_in(read, "") == "none"
  expect mistake_in(read_file, "").starts_with("1: apartment: there's no column")
  expect mistake_in(read_file, "apartment,household,month\n")
    .starts_with("1: amount: there's no column")
}

test "a blank or bad cell is a mistake" {
  expect mistake_in(read, ",Lee,2020-01,5\n").starts_with("2: apartment: ")
  expect mistake_in(read, "1A,,2020-01,5\n").starts_with("2: household: ")
  for month in ["", "2020-13", "2020-01-01"] {
    expect mistake_in(read, "1A,Lee,{month},5\n").starts_with("2: month: ")
  }

  for amount in ["", "-5", "5.001", "10000000", "x"] {
    expect mistake_in(read, "1A,Lee,2020-01,{amount}\n").starts_with("2: amount: ")
  }
}

test "a refund has to be for a household that had moved in, and within the rule years" {
  expect mistake_in(read, "1A,Lee,2020-01,5\n9Z,Lee,2020-01,5\n")
    == "3: the payments have no apartment 9Z"
  expect mistake_in(read, "4B,Lee,2020-05,5\n") == "2: the payments have no household Lee in 4B"
  expect mistake_in(read, "4B,4B,2020-05,5\n") == "2: the payments have no household 4B in 4B"
  expect mistake_in(read, "4B,Okafor,2021-12,5\n")
    == "2: this refund is from before Okafor moved in"
  expect mistake_in(read, "1A,Lee,2019-12,5\n") == "2: the rules don't cover 2019-12"
  expect mistake_in(read, "1A,Lee,2024-01,5\n") == "2: the rules don't cover 2024-01"
}

test "a household has at most one refund in a month" {
  rows = "4B,Rivera,2022-01,5\n4B,Okafor,2022-01,5\n2C,Rivera,2022-01,5\n4B,Rivera,2022-02,5\n"
  expect mistake_in(read, rows) == "none"
  expect mistake_in(read, rows + "4B,Rivera,2022-01,6\n")
    == "6: line 2 already has this household's refund for this month: "
      + "enter two real refunds as one row with their sum"
}
