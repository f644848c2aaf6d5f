import ./samples { rules_header }

fn verdict(asked: Cents, served: Date?, notice_days: Int) -> (Cents, Bool) {
  deadlines = Deadlines(rules.parse(rules_header + "2020-01,3,{notice_days},10,55,72\n"))
  found = judge(asked, number_of(served), deadlines.numbers[2])
  (found.amount, found.is_doubtful)
}

test "a notice served exactly its period ahead is on time" {
  // 2020 is a leap year.
  expect verdict(900, Date { year: 2020, month: 1, day: 31 }, 30) == (900, false)
  expect verdict(900, Date { year: 2020, month: 2, day: 1 }, 30) == (0, false)
  expect verdict(900, Date { year: 2020, month: 6, day: 1 }, 30) == (0, false)
}

test "a notice with a lost detail is doubtful, unless it's known to be late" {
  expect verdict(900, none, 30) == (900, true)
  expect verdict(no_limit, Date { year: 2020, month: 1, day: 31 }, 30) == (no_limit, true)
  expect verdict(no_limit, Date { year: 2020, month: 2, day: 1 }, 30) == (0, false)
}

test "no notice is on time if its period goes back before the calendar" {
  expect verdict(900, Date { year: 0, month: 1, day: 1 }, 1 << 55) == (0, false)
}
