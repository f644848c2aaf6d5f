import random
import /test/plain { Stay }
import /test/plain_claims { Filing }
import ./money

// `overcharges` has an amount for each month of the apartment, whoever lived there.
fn reckoned(overcharges: [Int], stay: Span, own: [Refund], given: Terms) -> Reckoning {
  var overpaid = List<Overpaid>(), total = Overpaid {}
  for cents in overcharges {
    total.high[3] += u64(cents)
    overpaid.push(total)
  }

  spec folder = Folder { years: [] }
  Account(stay, own, given, proof_only(folder)).reckon(given, overpaid, :high, 3, proof_only([]))
}

// 100.00 too much in each month of a year, whose last six are in time and earn 1% a month.
fn one_year(own: [Refund]) -> Reckoning {
  given = Terms { first: 6, end: 12, rates: [12_00] }
  reckoned(List.filled(12, 100_00), Span { start: 0, end: 12 }, own, given)
}

test "only what's in time earns interest, and interest earns none" {
  expect one_year([]) == Reckoning {
    overcharged: 1200_00,
    refunded: 0,
    out_of_time: 600_00,
    interest: 21_00,
    can_wait: 0,
  }
}

test "a refund pays off the oldest overcharge first, even one that's out of time" {
  expect one_year([Refund { month: 11, amount: 600_00 }])
    == Reckoning { ..one_year([]), refunded: 600_00, out_of_time: 0 }
  expect one_year([Refund { month: 0, amount: 699_99 }]).can_wait == 0
  expect one_year([Refund { month: 0, amount: 700_00 }]).can_wait == 1
}

test "what's left of a refund comes off the interest, down to 0.00" {
  totals = [1200_00, 1200_01, 1215_00, 5000_00].map(amount => {
    one_year([Refund { month: 11, amount: u32(amount) }]).total()
  })

  expect totals == [15_00, 14_99, 0, 0]
}

test "the longest look-back at the highest rate and the largest payment is exact" {
  given = Terms { first: 0, end: 1200, rates: List.filled(100, 100_00) }
  found = reckoned(List.filled(1200, 9_999_999_99), Span { start: 0, end: 1200 }, [], given)
  expect found.interest == 9_999_999_99 * (1200 * 1201 / 2) / 12
}

// Draws from so few amounts that refunds often match overcharges exactly.
test "running totals give the same claim as following each overcharge" (seed: u64) {
  var rng = random.new(seed)
  years = List.filled_by(3, _ => plain_claims.Terms {
    look_back: rng.between(1, 40),
    interest: rng.below(100_01),
  })

  unit = [1, 33_33][rng.below(2)]
  overcharges = List.filled_by(36, _ => unit * rng.below(3))
  start = rng.below(36)
  stay = Span { start, end: rng.between(start + 1, 36) }
  own = List.filled_by(rng.below(4), _ => plain_claims.Refund {
    month: rng.between(start, 35),
    amount: unit * rng.below(20),
  })

  rows = years.map(year => terms.Row {
    look_back_months: year.look_back,
    interest_percent: money.Percent { value: money.Hundredths.units(year.interest) },
  })

  entered = own.map(refund => Refund { month: refund.month, amount: u32(refund.amount) })
  paid = Stay { from: start, paid: overcharges[start..stay.end].map(cents => some(cents)) }
  for month in 0..36 {
    found = reckoned(overcharges, stay, entered, Terms(rows, month))
    Reckoning { overcharged, refunded, out_of_time, interest, can_wait } = found
    expect plain_claims.claim_of(Filing { month, terms: years }, paid, own, List.filled(36, 0))
      == plain_claims.Claim {
        overcharged,
        refunded,
        out_of_time,
        interest,
        total: found.total(),
        can_wait,
      }
  }
}
