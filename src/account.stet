// Works out one household's claim, from what it paid above one estimate and what it was refunded.
//
// Refunds pay off the oldest overcharges, and those are also the first to be out of time. So
// running totals are enough: what's still owed is all that was overcharged beyond the larger of
// the two.
import ./folder { Folder, overpaid_splits }
import ./history { Ask }
import ./overpaid { Overpaid, Side, has_totals, total_before }
import ./owed { Case, overcharges_grow, repaid_before, unrefunded_adds_up }
import ./refunds { Refund }
import ./rules { Month, Span }
import ./sweep { Lane }
import ./terms { Terms }

// A rate is in hundredths of a percent, and a month earns a twelfth of it.
const parts_of_a_cent = 12 * 100_00

// All in cents, except for `can_wait`, which is in months.
pub data Reckoning {
  overcharged: Size,
  refunded: Size,
  out_of_time: Size,
  interest: Size,
  can_wait: Int?,
}

pub fn Reckoning.total(self) -> Int { @overcharged - @refunded - @out_of_time + @interest }

pub spec fn Reckoning.is_of(self, case: Case, asks: [Ask]) -> Bool {
  (first, end) = (case.terms.first, case.terms.end)
  @overcharged == case.overcharged(asks, end)
    and @out_of_time == case.unrefunded(asks, min(first, 0), first, end)
    and @refunded == min(@overcharged, repaid_before(case.refunds, end))
    and @interest == case.interest(asks)
    and @total() == case.total(asks)
    and if @can_wait is some(months) {
      0 <= months < end - first
        and case.unrefunded(asks, first, first + months, end) == 0
        and case.left_of(asks, first + months, end) > 0
    } else {
      case.owed(asks, end) == 0
    }
}

// What a claim needs to know of a household, whatever the papers say. `months` is as much of its
// stay as has passed, and `start` is the first month in which it could be owed anything in time.
// `repaid` has the total of its refunds before each month from `start` to the end of the terms.
pub type Account {
  pub readonly months: Span,
  start: Month,
  repaid: List<Int>,
  pub readonly case: ProofOnly<Case>,
}
  claim @months.start == min(@case.stay.start, @case.terms.end)
  claim @months.end == min(@case.stay.end, @case.terms.end) and @months.start <= @months.end
  claim @start == max(@months.start, @case.terms.first)
    and @repaid.size == @case.terms.end - @start + 1
  claim every at in 0..@repaid.size { @repaid[at] == repaid_before(@case.refunds, @start + at) }

pub fn Account.new(stay: Span, own: [Refund], terms: Terms, folder: ProofOnly<Folder>) -> Account {
  proved require stay.start <= stay.end
  claim result.case == Case { folder, stay, refunds: own, terms }

  months = Span { start: min(stay.start, terms.end), end: min(stay.end, terms.end) }
  start = max(months.start, terms.first)
  var repaid = List.filled(terms.end - start + 1, 0)
  for refund in own {
    if refund.month < terms.end { repaid[max(refund.month + 1 - start, 0)] += refund.amount }
  }

  for at in 1..repaid.size {
    invariant every k in 0..repaid.size {
      repaid[k] == if k < at { repaid_before(own, start + k) } else { arriving(own, start, k) }
    }

    repaid[at] += repaid[at - 1]
  }

  Account { months, start, repaid, case: proof_only(Case { folder, stay, refunds: own, terms }) }
}

// How much the total of the refunds rises, just before the month that's `at` months after `start`.
spec fn arriving(own: [Refund], start: Int, at: Int) -> Int {
  repaid_before(own, start + at) - if at == 0 { 0 } else { repaid_before(own, start + at - 1) }
}

// The months of the stay whose payments bear on the claim. Those that are out of time do only if
// there's a refund, since it pays them off first.
pub fn Account.months_that_count(self) -> Span {
  claim result.start
    == if @case.has_refund() { @months.start } else { max(@months.start, @case.terms.first) }

  claim result.end == max(result.start, @months.end)

  start = if @repaid[@repaid.size - 1] > 0 { @months.start } else { @start }
  Span { start, end: max(start, @months.end) }
}

// `overpaid` has one lane's running totals as each month ends.
pub fn Account.reckon(
  self,
  terms: Terms,
  overpaid: [Overpaid],
  side: Side,
  lane: Lane,
  asks: ProofOnly<List<Ask>>,
) -> Reckoning {
  spec case = @case
  proved require terms == case.terms, has_totals(overpaid, side, lane, case.folder, asks, terms.end)
  claim result.is_of(case, asks)

  // Each overcharged cent is just one of refunded, out of time or claimed.
  claim result.refunded + result.out_of_time <= result.overcharged
  claim result.refunded + result.out_of_time + case.owed(asks, terms.end) == result.overcharged

  // Each refunded cent either pays off an overcharge, or is left over to come off the interest.
  claim result.refunded + case.left_over(asks) == repaid_before(case.refunds, terms.end)

  prove every month in @months.start..terms.end + 1 {
    total_before(overpaid, side, lane, min(month, @months.end))
        - total_before(overpaid, side, lane, @months.start)
      == case.overcharged(asks, month)
  }

  earlier = total_before(overpaid, side, lane, @months.start)
  overcharged = total_before(overpaid, side, lane, @months.end) - earlier
  too_old = total_before(overpaid, side, lane, min(@start, @months.end)) - earlier
  repaid = @repaid[terms.end - @start]

  var earned = 0, months_gone = 0
  proof nothing_earned_yet(case, asks, @start)
  for month in @start..terms.end {
    invariant earned == case.earned(asks, month) and earned >= 0
    invariant 0 <= months_gone <= month - @start
    invariant case.overcharged(asks, @start + months_gone) <= max(too_old, repaid)
    invariant @start + months_gone == month
      or case.overcharged(asks, @start + months_gone + 1) > max(too_old, repaid)

    proof unrefunded_adds_up(case, asks, terms.first, month + 1, month + 1)
    proof overcharges_grow(case, asks, min(@start + months_gone + 1, month + 1), month + 1)
    so_far = total_before(overpaid, side, lane, min(month + 1, @months.end)) - earlier
    owed = max(so_far - max(too_old, @repaid[month + 1 - @start]), 0)
    earned += owed * terms.rates[month / 12]
    months_gone += Int(so_far <= max(too_old, repaid))
  }

  proof unrefunded_adds_up(case, asks, min(terms.first, 0), terms.first, terms.end)
  proof unrefunded_adds_up(case, asks, terms.first, @start + months_gone, terms.end)
  proof unrefunded_adds_up(case, asks, terms.first, terms.end, terms.end)
  proof overcharges_grow(case, asks, terms.first, terms.end)
  refunded = min(overcharged, repaid)
  Reckoning {
    overcharged,
    refunded,
    out_of_time: max(too_old - refunded, 0),
    interest: max(earned / parts_of_a_cent - (repaid - refunded), 0),
    can_wait: if overcharged > max(too_old, repaid) {
      @start + months_gone - terms.first
    } else {
      none
    },
  }
}

proof fn nothing_earned_yet(case: Case, asks: [Ask], end: Int) {
  require end <= max(case.stay.start, case.terms.first)
  claim case.earned(asks, end) == 0

  if end > 0 { nothing_earned_yet(case, asks, end - 1) }
}
