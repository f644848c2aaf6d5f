// Decides what a notice counts for. Both ways of reading a row come here.
import time { Date, YearMonth, days_between }
import ./cells { Value, blank, date_number, month_number }
import ./money { Cents, no_limit }
import ./rules { Month, Rules }
import ./served { Served }

// A doubtful notice is one that may be void, or whose amount is lost.
pub data Verdict { amount: Cents, is_doubtful: Bool }

// The rule, in terms of dates and months. A month counts as its 15th. But if the deadline falls
// inside it, only the lost day could say whether the notice was on time.
pub spec fn verdict_on(asked: Cents, served: Served?, month: Month, local_rules: Rules) -> Verdict {
  date: Date? = match served {
    some(:on(date)) => date
    some(:during(named)) if not holds_deadline(named, month, local_rules) => middle_of(named)
    else => none
  }

  verdict_on_date(asked, date, month, local_rules)
}

spec fn middle_of(named: YearMonth) -> Date {
  Date { year: named.year, month: named.month, day: 15 }
}

spec fn holds_deadline(named: YearMonth, month: Month, local_rules: Rules) -> Bool {
  is_on_time(named.first_day(), month, local_rules)
    and not is_on_time(named.last_day(), month, local_rules)
}

// A late notice is void, which is the same as asking for nothing.
spec fn verdict_on_date(asked: Cents, served: Date?, month: Month, local_rules: Rules) -> Verdict {
  if served is some(date) and not is_on_time(date, month, local_rules) {
    return Verdict { amount: 0, is_doubtful: false }
  }

  Verdict { amount: asked, is_doubtful: served is none or asked == no_limit }
}

// The notice period runs to the first day of the month in which the new rent starts.
spec fn is_on_time(served: Date, month: Month, local_rules: Rules) -> Bool {
  month < 12 * local_rules.years.size
    and local_rules.first_month.plus_months(month) is some(name)
    and days_between(served, name.first_day()) >= local_rules.years[month / 12].notice_days
}

// Whichever day of its month a notice turns out to have been served on, nothing that was taken for
// certain changes, and the notice allows no more than the high estimate supposed.
pub proof fn month_covers_each_day(asked: Cents, day: Date, month: Month, local_rules: Rules) {
  spec by_month = verdict_on(asked, Served.during(day.year_month()), month, local_rules)
  spec by_day = verdict_on(asked, Served.on(day), month, local_rules)
  claim by_month.is_doubtful or by_day == by_month
  claim by_day.amount <= by_month.amount
}

pub inline fn number_of(served: Served?) -> Value {
  match served {
    some(:on(date)) => date_number(date)
    some(:during(month)) => month_number(month) * 32
    none => blank
  }
}

// The same rule, in terms of dates' numbers, so that it can run in vectors.
pub inline fn judge(asked: Cents, served: Value, deadline: u32) -> Verdict {
  (is_lost, is_month) = (served == blank, served % 32 == 0)
  earliest = if is_month { served + 1 } else { served }
  latest = if is_month { served + 31 } else { served }
  is_late = (not is_lost) & (earliest > deadline)
  Verdict {
    amount: if is_late { 0 } else { asked },
    is_doubtful: (not is_late) & (is_lost | (latest > deadline) | (asked == no_limit)),
  }
}

pub spec fn is_deadline(deadline: u32, month: Month, local_rules: Rules) -> Bool {
  fits_dates = every served: Date {
    (date_number(served) <= deadline) == is_on_time(served, month, local_rules)
  }

  fits_months = every named: YearMonth {
    (month_number(named) * 32 + 31 <= deadline) == is_on_time(named.last_day(), month, local_rules)
  }

  fits_dates and fits_months
}

pub proof fn judge_keeps_the_rule(
  asked: Cents,
  served: Served?,
  deadline: u32,
  month: Month,
  local_rules: Rules,
) {
  require is_deadline(deadline, month, local_rules)
  claim judge(asked, number_of(served), deadline) == verdict_on(asked, served, month, local_rules)
}

// The number of the last date on which a notice for each month is on time, or 0 if there's none.
// A month's last day counts as its 31st, so that `judge` needn't know how long months are.
pub type Deadlines { pub readonly numbers: List<u32>, pub readonly rules: ProofOnly<Rules> }
  claim @numbers.size == 12 * @rules.years.size
  claim every month in 0..@numbers.size { is_deadline(@numbers[month], month, @rules) }

pub fn Deadlines.new(local_rules: Rules) -> Deadlines {
  claim result.rules == local_rules

  numbers = List.filled_by(local_rules.month_count(), month => deadline_of(month, local_rules))
  Deadlines { numbers, rules: proof_only(local_rules) }
}

fn deadline_of(month: Month, local_rules: Rules) -> u32 {
  claim is_deadline(result, month, local_rules)

  (first_day, days) = (local_rules.name(month).first_day(), local_rules.year_of(month).notice_days)
  last = first_day.plus_days(-days)
  number = last.map(deadline_number) else 0

  // Dates' numbers are in the same order as their days, so one comparison stands for the period.
  prove every served: Date {
    (date_number(served) <= number) == (days_between(served, first_day) >= days)
  } by {
    time.epoch_day_round_trip(served)  // With no last date, every date is too late.

    // Counting days orders two dates as their years, months and days do.
    if last is some(date) { time.epoch_day_is_monotonic(date, served) }
  }

  number
}

fn deadline_number(last: Date) -> u32 {
  month = last.year_month()
  if last == month.last_day() { month_number(month) * 32 + 31 } else { date_number(last) }
}
