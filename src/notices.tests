import ./samples { rules_header }

// These notices are for 2020-03.
fn verdict(asked: Cents, served: Date?, notice_days: Int) -> (Cents, Bool) {
  judged(asked, served.map(date => Served.on(date)), notice_days)
}

fn month_verdict(asked: Cents, month: Str, notice_days: Int) -> (Cents, Bool) {
  judged(asked, Served.during(YearMonth.parse(month) else panic("it's a month")), notice_days)
}

fn judged(asked: Cents, served: Served?, notice_days: Int) -> (Cents, Bool) {
  deadlines = Deadlines(rules.parse(rules_header + "2020-01,3,{notice_days},10,55,72\n"))
  found = judge(asked, number_of(served), deadlines.numbers[2])
  (found.amount, found.is_doubtful)
}

test "a notice served exactly its period ahead is on time" {
  // 2020 is a leap year.
  expect verdict(900, Date { year: 2020, month: 1, day: 31 }, 30) == (900, false)
  expect verdict(900, Date { year: 2020, month: 2, day: 1 }, 30) == (0, false)
  expect verdict(900, Date { year: 2020, month: 6, day: 1 }, 30) == (0, false)
}

test "a notice with a lost detail is doubtful, unless it's known to be late" {
  expect verdict(900, none, 30) == (900, true)
  expect verdict(no_limit, Date { year: 2020, month: 1, day: 31 }, 30) == (no_limit, true)
  expect verdict(no_limit, Date { year: 2020, month: 2, day: 1 }, 30) == (0, false)
}

test "no notice is on time if its period goes back before the calendar" {
  expect verdict(900, Date { year: 0, month: 1, day: 1 }, 1 << 55) == (0, false)
  expect month_verdict(900, "0000-01", 1 << 55) == (0, false)
  expect verdict(900, none, 1 << 55) == (900, true)
}

test "a month is on time or void, however far it is from the rule years" {
  expect ["0000-01", "2020-01"].all(month => month_verdict(900, month, 30) == (900, false))
  expect ["2020-02", "2020-03", "9999-12"].all(month => month_verdict(900, month, 30) == (0, false))
  expect month_verdict(no_limit, "2020-01", 30) == (no_limit, true)
  expect month_verdict(no_limit, "2020-02", 30) == (0, false)
}

test "a month is in doubt if the deadline falls before its last day" {
  // The deadlines are February 29, 28 and 1.
  expect month_verdict(900, "2020-02", 1) == (900, false)
  expect month_verdict(900, "2020-02", 2) == (900, true)
  expect month_verdict(900, "2020-02", 29) == (900, true)
}

test "a month counts as its 15th if all of its days agree, and as a blank if they don't" {
  asked: Cents = each(900, no_limit)
  for days in 0..=400 {
    first = Date { year: 2020, month: 3, day: 1 }.plus_days(-days)?.year_month().plus_months(-1)
    for later in 0..3 {
      month = first?.plus_months(later) else panic("it's recent")
      dates = month.first_day().through(month.last_day())
      verdicts = dates.map(date => verdict(asked, date, days))
      expect judged(asked, Served.during(month), days)
        == if Set.of(verdicts).size == 1 { verdicts[14] } else { verdict(asked, none, days) }
    }
  }
}
