import time { Date }
import ./samples { mistake_in, papers_header, payments_header, sample_rules }

fn read(rows: Str) -> List<List<Paper>> {
  stays = payments_header + "1A,Lee,2020-01,2020-01,\n4B,Kim,2020-01,2020-01,\n"
  city = samples.city_of(sample_rules(), stays, papers_header) catch _ {
    panic("the sample is valid")
  }

  parse(papers_header + rows, sample_rules(), city.payments)
}

test "papers are filed by apartment, in order of month" {
  files = read("""
    4B,statement,2020-05,2030-12,,
    4B,charge,2020-04,2020-06,25,
    4B,lease,2020-03,,,
    4B,notice,2020-02,,1030,2019-12-15
    4B,base,2020-01,,1000,
    """)

  expect files[0].is_empty()
  expect files[1].map(paper => paper.month) == [0, 1, 2, 3, 4]
  expect files[1].map(paper => paper.content) == [
    :base(1000_00),
    :notice(1030_00, Served.on(Date { year: 2019, month: 12, day: 15 })),
    :lease(none),
    :charge(25_00, 6),
    :statement(132),
  ]
}

fn served_in(cell: Str) -> Served? {
  :notice(_, served) = read("4B,notice,2020-02,,9,{cell}")[1][0].content else panic("it's a notice")
  served
}

test "served may be a month, with quotes or spaces around it" {
  cell = each("2019-09", " 2019-09 ", `"2019-09"`, `" 2019-09 "`, "\t2019-09")
  expect served_in(cell) == Served.during(YearMonth { year: 2019, month: 9 })
}

test "served may be a date in any spelling that the library reads, or blank" {
  cell = each("2019-09-01", `" 2019-09-01 "`, "2019-09-01 00:00:00", "2019-09-01T00:00:00")
  expect served_in(cell) == Served.on(Date { year: 2019, month: 9, day: 1 })
  expect ["", " ", `""`].all(blank => served_in(blank) is none)
}

test "anything else in served is refused" {
  cell = each("2020", "2020-9", "2020-13", "2020-00", "2020-09-", "2020-09-00", "2021-02-29")
  expect mistake_in(read, "4B,notice,2020-02,,9,{cell}")
    == "2: served: must be a date or a month, such as 2020-11-20 or 2020-11"
}

test "a detail that a kind of paper doesn't have is refused" {
  expect mistake_in(read, "4B,notice,2020-02,2020-03,9,") == "2: until has to be blank for a notice"
  expect mistake_in(read, "4B,lease,2020-02,,9,2020-01-01")
    == "2: served has to be blank for a lease"
  expect mistake_in(read, "4B,lease,2020-02,,9,2020-01") == "2: served has to be blank for a lease"
  expect mistake_in(read, "4B,statement,2020-02,2020-03,9,")
    == "2: amount has to be blank for a statement"
}

test "a month has one base rent and one lease" {
  expect mistake_in(read, "4B,base,2020-02,,9,\n4B,lease,2020-02,,9,\n1A,base,2020-02,,9,")
    == "none"
  expect mistake_in(read, "4B,base,2020-02,,9,\n4B,lease,2020-02,,9,\n4B,base,2020-02,,8,")
    == "4: line 2 already has this month's base"
  expect mistake_in(read, "4B,lease,2020-02,,9,\n4B,lease,2020-02,,,")
    == "3: line 2 already has this month's lease"
}

test "apartments, kinds and months are checked" {
  expect mistake_in(read, "4b,base,2020-02,,9,") == "2: the payments have no apartment 4b"
  expect mistake_in(read, "4B,letter,2020-02,,9,").starts_with("2: paper: ")
  expect mistake_in(read, "4B,base,2019-02,,9,") == "2: the rules don't cover 2019-02"
  expect mistake_in(read, "4B,charge,2020-02,2020-01,9,") == "2: until is before from"
  expect mistake_in(read, "4B,statement,2020-02,,,") == "2: a statement needs an until"
}
