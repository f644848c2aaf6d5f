// The plain version of a claim, which follows each month's overcharge until it's paid off. It's
// written from the rules in README.md, and uses nothing in src/.
import ./plain { History, Lead, Stay, Trial, Year }

// A rule year's columns for claims. `interest` is in hundredths of a percent.
pub data Terms { look_back: Int, interest: Int }

// A claim that's made at the end of `month`. `terms` has an item for each rule year.
pub data Filing { month: Int, terms: List<Terms> }

fn Filing.first_in_time(self) -> Int { @month - @terms[@month / 12].look_back + 1 }

pub data Refund { month: Int, amount: Int }

pub data Claim {
  overcharged: Int,
  refunded: Int,
  out_of_time: Int,
  interest: Int,
  total: Int,
  can_wait: Int?,
}

// What's left of one month's overcharge.
data Debt { month: Int, cents: Int }

// `rents` has the allowed rent in each month.
pub fn claim_of(filing: Filing, stay: Stay, refunds: [Refund], rents: [Int]) -> Claim {
  first = filing.first_in_time()
  var debts = List<Debt>(), overcharged = 0, refunded = 0, left_over = 0, earned = 0
  for month in 0..=filing.month {
    if stay.from <= month <= stay.until() and stay.paid[month - stay.from] is some(paid) {
      debts.push(Debt { month, cents: max(paid - rents[month], 0) })
      overcharged += max(paid - rents[month], 0)
    }

    left_over += refunds.filter(refund => refund.month == month).sum(refund => refund.amount)
    for edit debt in debts {
      paid_off = min(debt.cents, left_over)
      debt.cents -= paid_off
      left_over -= paid_off
      refunded += paid_off
      if debt.month >= first { earned += debt.cents * filing.terms[month / 12].interest }
    }
  }

  in_time = debts.filter(debt => debt.month >= first and debt.cents > 0)
  interest = max(earned / (12 * 100 * 100) - left_over, 0)
  Claim {
    overcharged,
    refunded,
    out_of_time: debts.filter(debt => debt.month < first).sum(debt => debt.cents),
    interest,
    total: in_time.sum(debt => debt.cents) + interest,
    can_wait: in_time.first().map(debt => debt.month - first),
  }
}

pub data Row { definite: Claim, possible: Int, lead: Lead?, unknown_months: Int }

// Returns a row for each stay. `refunds` has a list for each.
pub fn rows(years: [Year], filing: Filing, history: History, refunds: [List<Refund>]) -> List<Row> {
  all = plain.documents(years, history)
  low = plain.allowed(years, all.flat_map(document => document.least))
  high = plain.allowed(years, all.flat_map(document => document.most))
  trials = plain.trials_of(years, history, all)
  List.filled_by(history.stays.size, at => {
    stay = history.stays[at]
    definite = claim_of(filing, stay, refunds[at], high)
    possible = claim_of(filing, stay, refunds[at], low).total - definite.total
    has_refund = refunds[at].any(refund => refund.amount > 0 and refund.month <= filing.month)
    var unknown_months = 0
    for month in stay.from..=min(stay.until(), filing.month) {
      is_counted = has_refund or month >= filing.first_in_time()
      if is_counted and stay.paid[month - stay.from] is none { unknown_months += 1 }
    }

    lead = if possible == 0 {
      none
    } else {
      best_lead(filing, stay, refunds[at], low, high, trials)
    }

    Row { definite, possible, lead, unknown_months }
  })
}

fn best_lead(
  filing: Filing,
  stay: Stay,
  refunds: [Refund],
  low: [Int],
  high: [Int],
  trials: [Trial],
) -> Lead? {
  last = try plain.last_doubt(stay, low, high, filing.month)
  (most, least) = (claim_of(filing, stay, refunds, low), claim_of(filing, stay, refunds, high))
  var useful = List<Lead>(), last_resorts = List<Lead>()
  for trial in trials.filter(each => each.document.most[0].from <= last) {
    cleared = claim_of(filing, stay, refunds, trial.low)
    confirmed = claim_of(filing, stay, refunds, trial.high)
    stake = max(most.total - cleared.total, confirmed.total - least.total)
    lead = Lead { document: trial.document, stake }
    if stake > 0 or trial.document.most[0].kind != :charge {
      useful.push(lead)
    } else if cleared.overcharged != most.overcharged
        or confirmed.overcharged != least.overcharged {
      last_resorts.push(lead)
    }
  }

  plain.highest_ranked(useful) else plain.highest_ranked(last_resorts)
}
