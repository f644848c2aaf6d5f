// Decides what a notice counts for. Both ways of reading a row come here.
import time { Date, days_between }
import ./cells { date_number }
import ./money { Cents, no_limit }
import ./rules { Month, Rules }

// A doubtful notice is one that may be void, or whose amount is lost.
pub data Verdict { amount: Cents, is_doubtful: Bool }

// The rule, in terms of dates. A late notice is void, which is the same as asking for nothing.
pub spec fn verdict_on(asked: Cents, served: Date?, month: Month, local_rules: Rules) -> Verdict {
  if served is some(date) and not is_on_time(date, month, local_rules) {
    return Verdict { amount: 0, is_doubtful: false }
  }

  Verdict { amount: asked, is_doubtful: served is none or asked == no_limit }
}

// The notice period runs to the first day of the month in which the new rent starts.
spec fn is_on_time(served: Date, month: Month, local_rules: Rules) -> Bool {
  month < 12 * local_rules.years.size
    and local_rules.first_month.plus_months(month) is some(name)
    and days_between(served, name.first_day()) >= local_rules.years[month / 12].notice_days
}

// No date's number is 0, so that stands for one that's lost.
pub inline fn number_of(served: Date?) -> u32 {
  if served is some(date) { date_number(date) } else { 0 }
}

// The same rule, in terms of dates' numbers, so that it can run in vectors.
pub inline fn judge(asked: Cents, served: u32, deadline: u32) -> Verdict {
  is_late = served > deadline
  Verdict {
    amount: if is_late { 0 } else { asked },
    is_doubtful: (not is_late) & ((served == 0) | (asked == no_limit)),
  }
}

pub spec fn is_deadline(deadline: u32, month: Month, local_rules: Rules) -> Bool {
  every served: Date {
    (date_number(served) <= deadline) == is_on_time(served, month, local_rules)
  }
}

pub proof fn judge_keeps_the_rule(
  asked: Cents,
  served: Date?,
  deadline: u32,
  month: Month,
  local_rules: Rules,
) {
  require is_deadline(deadline, month, local_rules)
  claim judge(asked, number_of(served), deadline) == verdict_on(asked, served, month, local_rules)
}

// The number of the last date on which a notice for each month is on time, or 0 if there's none.
pub type Deadlines { pub readonly numbers: List<u32>, pub readonly rules: ProofOnly<Rules> }
  claim @numbers.size == 12 * @rules.years.size
  claim every month in 0..@numbers.size { is_deadline(@numbers[month], month, @rules) }

pub fn Deadlines.new(local_rules: Rules) -> Deadlines {
  claim result.rules == local_rules

  numbers = List.filled_by(local_rules.month_count(), month => deadline_of(month, local_rules))
  Deadlines { numbers, rules: proof_only(local_rules) }
}

fn deadline_of(month: Month, local_rules: Rules) -> u32 {
  claim is_deadline(result, month, local_rules)

  (first_day, days) = (local_rules.name(month).first_day(), local_rules.year_of(month).notice_days)
  last = first_day.plus_days(-days)

  // Dates' numbers are in the same order as their days, so one comparison stands for the period.
  prove every served: Date {
    (date_number(served) <= number_of(last)) == (days_between(served, first_day) >= days)
  } by {
    time.epoch_day_round_trip(served)
    if last is some(date) { time.epoch_day_is_monotonic(date, served) }
  }

  number_of(last)
}
