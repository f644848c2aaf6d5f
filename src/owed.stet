// What README.md says that a household can claim, given the allowed rent. Claims elsewhere refer to
// this model, and none of it is built into the program.
import ./charges { Charge }
import ./folder {
  Folder, Paid, Truth, overpaid_keeps_order, overpaid_splits, overpaid_stays, true_asks,
  truth_is_between,
}
import ./gaps {
  charge_keeps_rents, gap_count, has_no_doubt, high_trial, high_with, is_between, low_trial,
  low_with,
}
import ./history { Ask, allowed_in }
import ./refunds { Refund }
import ./rules { Span }
import ./terms { Terms }

// All that bears on one household's claim. Each function's `asks` decide the allowed rent.
pub spec data Case { folder: Folder, stay: Span, refunds: List<Refund>, terms: Terms }

// What the household was overcharged before this month.
pub spec fn Case.overcharged(self, asks: [Ask], end: Int) -> Int {
  @folder.overpaid(asks, @stay.start, min(@stay.end, end))
}

pub spec fn repaid_before(refunds: [Refund], end: Int) -> Int {
  claim result >= 0
  claim (result > 0) == refunds.any(refund => refund.month < end and refund.amount > 0)

  refunds.sum(refund => if refund.month < end { Int(refund.amount) } else { 0 })
}

// What's left of one month's overcharge, once the refunds before `end` have paid off older ones.
pub spec fn Case.left_of(self, asks: [Ask], month: Int, end: Int) -> Int {
  own = @overcharged(asks, month + 1) - @overcharged(asks, month)
  available = max(repaid_before(@refunds, end) - @overcharged(asks, month), 0)
  own - min(own, available)
}

// The same, for all the months from `start` up to `stop`.
pub spec fn Case.unrefunded(self, asks: [Ask], start: Int, stop: Int, end: Int) -> Int {
  decreases stop - start

  if stop <= start { return 0 }
  @unrefunded(asks, start, stop - 1, end) + @left_of(asks, stop - 1, end)
}

// What's in time and unrefunded as this month begins. It has no interest in it.
pub spec fn Case.owed(self, asks: [Ask], end: Int) -> Int {
  @unrefunded(asks, @terms.first, end, end)
}

pub spec fn Case.rate(self, month: Int) -> Int {
  claim result >= 0

  if 0 <= month < 12 * @terms.rates.size { @terms.rates[month / 12] } else { 0 }
}

// The interest before this month, in 120,000ths of a cent.
pub spec fn Case.earned(self, asks: [Ask], end: Int) -> Int {
  if end <= 0 { return 0 }
  @earned(asks, end - 1) + @owed(asks, end) * @rate(end - 1)
}

// What's left of the refunds when they've paid off every overcharge.
pub spec fn Case.left_over(self, asks: [Ask]) -> Int {
  max(repaid_before(@refunds, @terms.end) - @overcharged(asks, @terms.end), 0)
}

pub spec fn Case.interest(self, asks: [Ask]) -> Int {
  max(@earned(asks, @terms.end) / 120_000 - @left_over(asks), 0)
}

pub spec fn Case.total(self, asks: [Ask]) -> Int { @owed(asks, @terms.end) + @interest(asks) }

pub spec fn Case.has_refund(self) -> Bool {
  @refunds.any(refund => refund.month < @terms.end and refund.amount > 0)
}

// A claim counts the stay's unknown months from this one on.
spec fn Case.first_counted(self) -> Int {
  if @has_refund() { @stay.start } else { max(@stay.start, @terms.first) }
}

pub spec fn Case.unknown_months(self) -> Int {
  @folder.unknown(@first_counted(), min(@stay.end, @terms.end))
}

spec fn Case.with_payments(self, found: [Paid]) -> Case {
  Case { ..self, folder: Folder { ..@folder, payments: found } }
}

// The claim by the low estimate, and then by the high one.
spec fn Case.totals(self) -> (Int, Int) { (@total(@folder.least()), @total(@folder.most())) }

// Whether both would stay the same, whatever any lost receipts turned out to say.
pub spec fn Case.needs_no_receipts(self) -> Bool {
  every found: List<Paid> {
    if @folder.could_have_paid(found) { @with_payments(found).totals() == @totals() }
  }
}

pub proof fn overcharges_grow(case: Case, asks: [Ask], start: Int, stop: Int) {
  require start <= stop
  claim case.overcharged(asks, stop) - case.overcharged(asks, start)
    == case.folder.overpaid(asks, max(case.stay.start, start), min(case.stay.end, stop))
}

// This is why running totals are enough.
pub proof fn unrefunded_adds_up(case: Case, asks: [Ask], start: Int, stop: Int, end: Int) {
  require start <= stop
  decreases stop - start

  spec gone = max(case.overcharged(asks, start), repaid_before(case.refunds, end))
  claim case.unrefunded(asks, start, stop, end) == max(case.overcharged(asks, stop) - gone, 0)

  if start < stop { unrefunded_adds_up(case, asks, start, stop - 1, end) }
}

// Whether the second is overcharged no more than the first, in each month that the claim counts.
pub spec fn Case.are_in_order(self, less: [Ask], more: [Ask]) -> Bool {
  every month in @stay.start..min(@stay.end, @terms.end) {
    paid = @folder.paid(month)
    min(paid, allowed_in(@folder.years, less, month))
      <= min(paid, allowed_in(@folder.years, more, month))
  }
}

// A higher allowed rent never makes a claim larger, whatever the refunds and the look-back.
pub proof fn total_keeps_order(case: Case, less: [Ask], more: [Ask]) {
  require case.are_in_order(less, more)
  claim case.total(more) <= case.total(less)

  earned_keeps_order(case, less, more, case.terms.end)
  owed_keeps_order(case, less, more, case.terms.end)
}

proof fn earned_keeps_order(case: Case, less: [Ask], more: [Ask], end: Int) {
  require case.are_in_order(less, more), end <= case.terms.end
  claim 0 <= case.earned(more, end) <= case.earned(less, end)

  if end > 0 {
    earned_keeps_order(case, less, more, end - 1)
    owed_keeps_order(case, less, more, end)
  }
}

proof fn owed_keeps_order(case: Case, less: [Ask], more: [Ask], end: Int) {
  require case.are_in_order(less, more), end <= case.terms.end
  claim 0 <= case.owed(more, end) <= case.owed(less, end)
  claim case.overcharged(more, end) <= case.overcharged(less, end)

  (first, stop) = (case.terms.first, min(case.stay.end, end))
  if first <= end {
    overpaid_keeps_order(case.folder, less, more, max(case.stay.start, first), stop)

    // On both sides, what's owed comes down to running totals, which are in order.
    unrefunded_adds_up(case, less, first, end, end)
    unrefunded_adds_up(case, more, first, end, end)
    overcharges_grow(case, less, first, end)
    overcharges_grow(case, more, first, end)
  }
}

// Whatever the missing papers say, the claim is between those that the two estimates give.
pub proof fn true_claim_is_between(case: Case, truth: [Truth]) {
  spec folder = case.folder

  require truth.size == folder.month_count(),
    folder.has_stays_in_order(),
    folder.stays.has(case.stay)
  require every at in 0..truth.size { folder.could_be(at, truth[at]) }

  spec real = true_asks(folder.years, truth)
  claim case.total(folder.most()) <= case.total(real) <= case.total(folder.least())

  prove every month in case.stay.start..case.stay.end {
    folder.low(month) <= allowed_in(folder.years, real, month) <= folder.high(month)
  } by {
    truth_is_between(folder, truth, month)
  }

  total_keeps_order(case, folder.least(), real)
  total_keeps_order(case, real, folder.most())
}

// A claim with no unknown months is complete.
pub proof fn receipts_are_counted(case: Case) {
  claim case.unknown_months() > 0 or case.needs_no_receipts()

  prove every found: List<Paid> {
    if case.unknown_months() == 0 and case.folder.could_have_paid(found) {
      case.with_payments(found).totals() == case.totals()
    }
  } by {
    total_stays(case, found, case.folder.least(), case.terms.end)
    total_stays(case, found, case.folder.most(), case.terms.end)
  }
}

// With no refund, what's owed is just what was overcharged in time. With one, every month counts.
proof fn total_stays(case: Case, found: [Paid], asks: [Ask], end: Int) {
  require case.unknown_months() == 0, case.folder.could_have_paid(found), end <= case.terms.end

  spec other = case.with_payments(found)
  claim other.earned(asks, end) == case.earned(asks, end)
  claim other.owed(asks, end) == case.owed(asks, end)
  claim if case.has_refund() { other.overcharged(asks, end) == case.overcharged(asks, end) }

  if end > 0 { total_stays(case, found, asks, end - 1) }
  (first, start, stop) =
    (case.terms.first, case.first_counted(), min(case.stay.end, case.terms.end))
  overpaid_stays(case.folder, found, asks, start, min(case.stay.end, end), stop)
  if first <= end {
    overpaid_stays(case.folder, found, asks, start, min(case.stay.end, first), stop)
    unrefunded_adds_up(case, asks, first, end, end)
    unrefunded_adds_up(other, asks, first, end, end)
    overcharges_grow(case, asks, first, end)
    overcharges_grow(other, asks, first, end)
  }
}

// Simple interest on the overcharges that are in time, as if nothing had been refunded.
spec fn Case.simple_interest(self, asks: [Ask], end: Int) -> Int {
  if end <= 0 { return 0 }
  in_time = @folder.overpaid(asks, max(@stay.start, @terms.first), min(@stay.end, end))
  @simple_interest(asks, end - 1) + in_time * @rate(end - 1)
}

// Neither interest nor an overcharge that's out of time ever earns any. With no refunds, all the
// rest earns it in full.
pub proof fn interest_is_simple(case: Case, asks: [Ask], end: Int) {
  claim case.earned(asks, end) <= case.simple_interest(asks, end)
  claim if case.refunds.is_empty() { case.earned(asks, end) == case.simple_interest(asks, end) }

  if end > 0 { interest_is_simple(case, asks, end - 1) }
  if case.terms.first <= end {
    unrefunded_adds_up(case, asks, case.terms.first, end, end)
    overcharges_grow(case, asks, case.terms.first, end)
  }
}

// The most of the claim that these two trials would clear, or else make definite.
pub spec fn Case.stake_between(self, low: [Ask], high: [Ask]) -> Int {
  max(@total(@folder.least()) - @total(low), @total(high) - @total(@folder.most()))
}

pub spec fn Case.stake(self, gap: Int) -> Int {
  @stake_between(low_trial(@folder, gap), high_trial(@folder, gap))
}

pub spec fn Case.charge_stake(self, charge: Charge) -> Int {
  @stake_between(low_with(@folder, charge), high_with(@folder, charge))
}

// Whether two trials stay between the estimates, and follow them until `start`.
pub spec fn are_trials(folder: Folder, low: [Ask], high: [Ask], start: Int) -> Bool {
  is_between(folder, low) and is_between(folder, high) and every month in 0..start {
    allowed_in(folder.years, low, month) == folder.low(month)
      and allowed_in(folder.years, high, month) == folder.high(month)
  }
}

pub proof fn gap_has_trials(folder: Folder, gap: Int, start: Int) {
  require gap > gap_count(folder, start), 0 <= start <= folder.month_count()
  claim are_trials(folder, low_trial(folder, gap), high_trial(folder, gap), start)

  gaps.trials_are_between(folder, gap)
  gaps.trial_waits(folder, gap, start)
}

pub proof fn charge_has_trials(folder: Folder, charge: Charge, start: Int) {
  require folder.charges.has(charge), start <= charge.start or not charge.is_gap()
  claim are_trials(folder, low_with(folder, charge), high_with(folder, charge), start)

  prove every month in 0..folder.month_count() {
    (low, high) = (low_with(folder, charge), high_with(folder, charge))
    folder.low(month) <= allowed_in(folder.years, low, month) <= folder.high(month)
      and folder.low(month) <= allowed_in(folder.years, high, month) <= folder.high(month)
      and (month >= start
        or (allowed_in(folder.years, low, month) == folder.low(month)
          and allowed_in(folder.years, high, month) == folder.high(month)))
  } by {
    charge_keeps_rents(folder, charge, month)
  }
}

// No document is said to settle less than nothing, or more than is in doubt. One that begins after
// the last month in doubt settles nothing.
pub proof fn stake_is_in_doubt(case: Case, low: [Ask], high: [Ask], start: Int) {
  spec folder = case.folder

  require case.stay.end <= folder.month_count(), are_trials(folder, low, high, start)

  spec stake = case.stake_between(low, high)
  claim 0 <= stake <= case.total(folder.least()) - case.total(folder.most())
  claim if has_no_doubt(folder, max(start, case.stay.start), min(case.stay.end, case.terms.end)) {
    stake == 0
  }

  // Each trial's claim is between those of the two estimates.
  total_keeps_order(case, folder.least(), low)
  total_keeps_order(case, low, folder.most())
  total_keeps_order(case, folder.least(), high)
  total_keeps_order(case, high, folder.most())  // So each trial is between the two estimates.
  if has_no_doubt(folder, max(start, case.stay.start), min(case.stay.end, case.terms.end)) {
    total_keeps_order(case, low, folder.least())
    total_keeps_order(case, folder.most(), high)
  }
}
