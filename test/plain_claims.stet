// The plain version of a claim, which follows each month's overcharge until it's paid off. It's
// written from the rules in README.md, and uses nothing in src/.
import ./plain { Stay }

// A rule year's columns for claims. `interest` is in hundredths of a percent.
pub data Terms { look_back: Int, interest: Int }

// A claim that's made at the end of `month`. `terms` has an item for each rule year.
pub data Filing { month: Int, terms: List<Terms> }

fn Filing.first_in_time(self) -> Int { @month - @terms[@month / 12].look_back + 1 }

pub data Refund { month: Int, amount: Int }

pub data Claim {
  overcharged: Int,
  refunded: Int,
  out_of_time: Int,
  interest: Int,
  total: Int,
  can_wait: Int?,
}

// What's left of one month's overcharge.
data Debt { month: Int, cents: Int }

// `rents` has the allowed rent in each month.
pub fn claim_of(filing: Filing, stay: Stay, refunds: [Refund], rents: [Int]) -> Claim {
  first = filing.first_in_time()
  var debts = List<Debt>(), overcharged = 0, refunded = 0, left_over = 0, earned = 0
  for month in 0..=filing.month {
    if stay.from <= month <= stay.until() and stay.paid[month - stay.from] is some(paid) {
      debts.push(Debt { month, cents: max(paid - rents[month], 0) })
      overcharged += max(paid - rents[month], 0)
    }

    left_over += refunds.filter(refund => refund.month == month).sum(refund => refund.amount)
    for edit debt in debts {
      paid_off = min(debt.cents, left_over)
      debt.cents -= paid_off
      left_over -= paid_off
      refunded += paid_off
      if debt.month >= first { earned += debt.cents * filing.terms[month / 12].interest }
    }
  }

  in_time = debts.filter(debt => debt.month >= first and debt.cents > 0)
  interest = max(earned / (12 * 100 * 100) - left_over, 0)
  Claim {
    overcharged,
    refunded,
    out_of_time: debts.filter(debt => debt.month < first).sum(debt => debt.cents),
    interest,
    total: in_time.sum(debt => debt.cents) + interest,
    can_wait: in_time.first().map(debt => debt.month - first),
  }
}
