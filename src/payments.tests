import ./samples { mistake_in, payments_header, sample_rules }

fn read(rows: Str) -> List<Apartment> { parse(payments_header + rows, sample_rules()) }

test "rows in any order are gathered into stays" {
  apartments = read("""
    4B,Okafor,2022-01,2022-03,1200
    1A,Lee,2020-01,2020-01,0
    4B,Rivera,2021-01,2021-06,
    4B,Rivera,2020-03,2020-08,1000.50
    """)

  expect apartments.map(apartment => apartment.name) == ["4B", "1A"]
  expect apartments[0].households.map(household => household.name) == ["Rivera", "Okafor"]
  rivera = apartments[0].households[0]
  expect rivera.stay == Span { start: 2, end: 18 }
  expect rivera.payments.map(payment => payment.paid) == [some(1000_50), none]
}

test "a month can't be paid for twice" {
  expect mistake_in(read, "4B,Rivera,2020-06,2020-09,900\n4B,Rivera,2020-01,2020-06,900\n")
    == "2: these months overlap those on line 3"
  expect mistake_in(read, "4B,Rivera,2020-01,2020-01,900\n4B,Lee,2020-01,2020-01,900\n")
    == "3: these months overlap those on line 2"
}

test "one household's stay can't be inside another's" {
  expect mistake_in(
    read,
    "4B,A,2020-01,2020-01,9\n4B,B,2020-02,2020-02,9\n4B,A,2020-03,2020-03,9\n",
  ).starts_with("4: A can't come back after the household on line 3")
}

test "months and names are checked" {
  expect mistake_in(read, "4B,Lee,2020-02,2020-01,9\n") == "2: until is before from"
  expect mistake_in(read, "4B,Lee,2019-12,2020-01,9\n") == "2: the rules don't cover 2019-12"
  expect mistake_in(read, "4B,Lee,2020-01,2024-01,9\n") == "2: the rules don't cover 2024-01"
  expect mistake_in(read, "4B, ,2020-01,2020-01,9\n").starts_with("2: household: ")
  expect mistake_in(read, "4\u{1b}B,Lee,2020-01,2020-01,9\n").starts_with("2: apartment: ")
  expect mistake_in(read, "4B,Lee,2020-01,2020-01,-9\n") == "2: paid: must be 0 to 9999999.99"
}
