// Works out one household's claim, from what it paid above one estimate and what it was refunded.
//
// Refunds pay off the oldest overcharges, and those are also the first to be out of time. So
// running totals are enough: what's still owed is all that was overcharged beyond the larger of
// the two.
import ./block { Overpaid, Side }
import ./refunds { Refund }
import ./rules { Month, Span }
import ./sweep { Lane }
import ./terms { Terms }

// A rate is in hundredths of a percent, and a month earns a twelfth of it.
const parts_of_a_cent = 12 * 100_00

// All in cents, except for `can_wait`, which is in months.
pub data Reckoning {
  overcharged: Int,
  refunded: Int,
  out_of_time: Int,
  interest: Int,
  can_wait: Int?,
}

pub fn Reckoning.total(self) -> Int { @overcharged - @refunded - @out_of_time + @interest }

// What a claim needs to know of a household, whatever the papers say. `months` is as much of its
// stay as has passed, and `start` is the first month in which it could be owed anything in time.
// `repaid` has the total of its refunds before each month from `start` to the end of the terms.
pub type Account { pub readonly months: Span, start: Month, repaid: List<Int> }

pub fn Account.new(stay: Span, own: [Refund], terms: Terms) -> Account {
  months = Span { start: min(stay.start, terms.end), end: min(stay.end, terms.end) }
  start = max(months.start, terms.first)
  var repaid = List.filled(terms.end - start + 1, 0)
  for refund in own {
    if refund.month < terms.end { repaid[max(refund.month + 1 - start, 0)] += refund.amount }
  }

  for at in 1..repaid.size { repaid[at] += repaid[at - 1] }
  Account { months, start, repaid }
}

// The months of the stay that are in time.
pub fn Account.months_in_time(self) -> Span {
  Span { start: @start, end: max(@start, @months.end) }
}

// `overpaid` has one lane's running totals as each month ends.
pub fn Account.reckon(
  self,
  terms: Terms,
  overpaid: [Overpaid],
  side: Side,
  lane: Lane,
) -> Reckoning {
  earlier = total_before(overpaid, side, lane, @months.start)
  overcharged = total_before(overpaid, side, lane, @months.end) - earlier
  too_old = total_before(overpaid, side, lane, min(@start, @months.end)) - earlier
  repaid = @repaid[terms.end - @start]

  var earned = 0, months_gone = 0
  for month in @start..terms.end {
    so_far = total_before(overpaid, side, lane, min(month + 1, @months.end)) - earlier
    owed = max(so_far - max(too_old, @repaid[month + 1 - @start]), 0)
    earned += owed * terms.rates[month / 12]
    months_gone += Int(so_far <= max(too_old, repaid))
  }

  refunded = min(overcharged, repaid)
  Reckoning {
    overcharged,
    refunded,
    out_of_time: max(too_old - refunded, 0),
    interest: max(earned / parts_of_a_cent - (repaid - refunded), 0),
    can_wait: if overcharged > max(too_old, repaid) {
      @start + months_gone - terms.first
    } else {
      none
    },
  }
}

inline fn total_before(overpaid: [Overpaid], side: Side, lane: Lane, month: Month) -> Int {
  if month == 0 { 0 } else { Int(overpaid[month - 1].above(side, lane)) }
}
