// The missing documents in a folder, and how much finding one of them could settle. Claims
// elsewhere refer to this model, and none of it is built into the program.
//
// Gaps are numbered from 1 in order of month. Charges aren't among them, since they have no effect
// on the rent.
import ./charges { Charge, least_total, most_total }
import ./evidence { Kind }
import ./folder { Folder, Item, highest, is_occupied, overpaid_keeps_order, overpaid_splits }
import ./history { Ask, allowed_in, asks_no_more, charges_never_compound, estimate_after }
import ./money { Cents, no_limit }
import ./rules { Month, Span }

// Whether a document of this kind is missing in this month.
pub spec fn lacks(folder: Folder, kind: Kind, month: Int) -> Bool {
  (base, lease) = (folder.base(month), folder.lease(month))
  match kind {
    :base => base == no_limit
    :lease => base is none and lease == no_limit
    :notice => base is none and (highest(folder.papers, :doubtful_notice, month) else 0) > 0
    :other_notices => folder.is_open(month)
    :other_leases =>
      folder.is_open(month) and not is_occupied(folder.stays, month) and (base else lease) is none
    :charge => false
  }
}

// Unseen papers count as one document for as long as they run on within a rule year.
pub spec fn begins(folder: Folder, kind: Kind, month: Int) -> Bool {
  runs_on =
    kind is :other_notices | :other_leases and month % 12 != 0 and lacks(folder, kind, month - 1)
  lacks(folder, kind, month) and not runs_on
}

// How many gaps begin in this month, as far as those of this kind.
spec fn rank(folder: Folder, kind: Kind, month: Int) -> Int {
  leases = Int(begins(folder, :other_leases, month))
  notices = leases + Int(begins(folder, :other_notices, month))
  listed = notices + Int(begins(folder, :base, month) or begins(folder, :lease, month))
  match kind {
    :other_leases => leases
    :other_notices => notices
    :base | :lease => listed
    :notice | :charge => listed + Int(begins(folder, :notice, month))
  }
}

// How many gaps begin in the first so many months.
pub spec fn gap_count(folder: Folder, months: Int) -> Int {
  claim 0 <= result <= 4 * max(months, 0)

  if months <= 0 {
    0
  } else {
    gap_count(folder, months - 1) + rank(folder, :notice, months - 1)
  }
}

// The number of the document of this kind that's missing in this month, or 0 if none is.
pub spec fn gap_in(folder: Folder, kind: Kind, month: Int) -> Int {
  claim 0 <= result <= gap_count(folder, month + 1)
  claim (result > 0) == (month >= 0 and lacks(folder, kind, month))

  if month < 0 or not lacks(folder, kind, month) { return 0 }
  if begins(folder, kind, month) {
    gap_count(folder, month) + rank(folder, kind, month)
  } else {
    gap_in(folder, kind, month - 1)
  }
}

// Whether this gap is the document of this kind that begins in this month.
pub spec fn is_gap(folder: Folder, gap: Int, kind: Kind, month: Int) -> Bool {
  claim if result {
    month >= 0 and gap_count(folder, month) < gap <= gap_count(folder, month + 1)
  }

  month >= 0 and begins(folder, kind, month) and gap == gap_in(folder, kind, month)
}

// The second highest of a month's doubtful notices.
pub spec fn runner_up(papers: [Item], month: Int) -> Cents {
  claim result <= (highest(papers, :doubtful_notice, month) else 0)

  last = papers.last() else return 0
  earlier = papers[..papers.size - 1]
  if last.heading is not :doubtful_notice or last.month != month {
    return runner_up(earlier, month)
  }

  max(runner_up(earlier, month), min(highest(earlier, :doubtful_notice, month) else 0, last.amount))
}

// What one month asks for, and which gaps that depends on. `fixing` is a base rent or any lease.
pub spec data Doubt {
  least: Ask,
  most: Ask,
  fixing: Int,
  unseen: Int,
  notice: Int,
  most_seen: Cents,
  most_without_notice: Cents,
}

pub spec fn doubt_in(folder: Folder, month: Int) -> Doubt {
  opaque

  claim result.least == folder.least_in(month) and result.most == folder.most_in(month)
  claim if month >= 0 { result.is_consistent() }
  claim max(result.fixing, max(result.unseen, result.notice)) <= gap_count(folder, month + 1)

  certain = highest(folder.papers, :notice, month) else 0
  doubtful = if folder.base(month) is none {
    highest(folder.papers, :doubtful_notice, month) else 0
  } else {
    0
  }

  Doubt {
    least: folder.least_in(month),
    most: folder.most_in(month),
    fixing: max(
      gap_in(folder, :base, month),
      max(gap_in(folder, :lease, month), gap_in(folder, :other_leases, month)),
    ),
    unseen: gap_in(folder, :other_notices, month),
    notice: gap_in(folder, :notice, month),
    most_seen: max(certain, doubtful),
    most_without_notice: if folder.is_open(month) {
      no_limit
    } else {
      max(certain, runner_up(folder.papers, month))
    },
  }
}

pub spec fn Doubt.is_consistent(self) -> Bool {
  (@least.base == 0) == (@most.base == 0)
    and @least.base <= @most.base
    and @least.lease <= @most.lease
    and (@most.base == 0 or @most.lease == 0)
    and (@fixing == 0 or @most.base != 0 or @most.lease != 0)
    and @least.notice <= @most_seen <= @most.notice
    and (@notice == 0 or @least.notice <= @most_without_notice <= @most.notice)
    and (@unseen == 0 or (@most.notice == no_limit and @most_without_notice == no_limit))
    and @least.charge <= @most.charge
}

// The month's low estimate if this gap is found to say the most, with the others still missing.
pub spec fn Doubt.low(self, gap: Int) -> Ask {
  fixed = if gap == @fixing { @most } else { @least }
  notice = if gap == @unseen {
    no_limit
  } else if gap == @notice {
    @most_seen
  } else {
    @least.notice
  }

  Ask { ..fixed, notice, charge: @least.charge }
}

// Its high estimate if this gap is found to say the least.
pub spec fn Doubt.high(self, gap: Int) -> Ask {
  fixed = if gap == @fixing { @least } else { @most }
  notice = if gap == @notice {
    @most_without_notice
  } else if gap == @unseen {
    @most_seen
  } else {
    @most.notice
  }

  Ask { ..fixed, notice, charge: @most.charge }
}

pub spec fn low_trial(folder: Folder, gap: Int) -> [Ask] {
  opaque

  claim result.size == folder.month_count()
  claim every month in 0..result.size { result[month] == doubt_in(folder, month).low(gap) }

  range_list(0, folder.month_count()).map(month => doubt_in(folder, month).low(gap))
}

pub spec fn high_trial(folder: Folder, gap: Int) -> [Ask] {
  opaque

  claim result.size == folder.month_count()
  claim every month in 0..result.size { result[month] == doubt_in(folder, month).high(gap) }

  range_list(0, folder.month_count()).map(month => doubt_in(folder, month).high(gap))
}

// The most of a household's money that these two trials would clear, or else make definite.
pub spec fn stake_between(folder: Folder, low: [Ask], high: [Ask], stay: Span) -> Int {
  (start, end) = (stay.start, stay.end)
  cleared = folder.overpaid(folder.least(), start, end) - folder.overpaid(low, start, end)
  made_definite = folder.overpaid(high, start, end) - folder.overpaid(folder.most(), start, end)
  max(cleared, made_definite)
}

pub spec fn stake(folder: Folder, gap: Int, stay: Span) -> Int {
  stake_between(folder, low_trial(folder, gap), high_trial(folder, gap), stay)
}

// How much more this charge could ask for in a month than it's sure to.
pub spec fn swing(charge: Charge, month: Int) -> Int {
  charge.most_in(month) - charge.least_in(month)
}

// The low estimate if this charge is found to say the most, and the high one if it says the least.
pub spec fn low_with(folder: Folder, charge: Charge) -> [Ask] {
  opaque

  claim result.size == folder.month_count()
  claim every month in 0..result.size {
    result[month]
      == charging(folder.least_in(month), least_total(folder.charges, month) + swing(charge, month))
  }

  range_list(0, folder.month_count()).map(
    month => charging(
      folder.least_in(month),
      least_total(folder.charges, month) + swing(charge, month),
    )
  )
}

pub spec fn high_with(folder: Folder, charge: Charge) -> [Ask] {
  opaque

  claim result.size == folder.month_count()
  claim every month in 0..result.size {
    result[month]
      == charging(folder.most_in(month), most_total(folder.charges, month) - swing(charge, month))
  }

  range_list(0, folder.month_count()).map(
    month => charging(
      folder.most_in(month),
      most_total(folder.charges, month) - swing(charge, month),
    )
  )
}

spec fn charging(ask: Ask, total: Int) -> Ask {
  Ask { ..ask, charge: u32(total.clamp(0, no_limit)) }
}

pub spec fn charge_stake(folder: Folder, charge: Charge, stay: Span) -> Int {
  stake_between(folder, low_with(folder, charge), high_with(folder, charge), stay)
}

// Whether nothing begins or changes in this month, and the month before didn't fix the rent.
pub spec fn is_quiet(folder: Folder, month: Int) -> Bool {
  gap_count(folder, month + 1) == gap_count(folder, month)
    and (folder.base(month) else folder.lease(month)) is none
    and highest(folder.papers, :notice, month) is none
    and folder.most_in(month - 1).base == 0
    and folder.paid(month) == folder.paid(month - 1)
    and folder.least_in(month).charge == folder.least_in(month - 1).charge
    and folder.most_in(month).charge == folder.most_in(month - 1).charge
    and every stay in folder.stays { stay.end != month }
}

// Whether no money is in doubt in the months from `start` up to `end`.
pub spec fn has_no_doubt(folder: Folder, start: Int, end: Int) -> Bool {
  every month in start..end {
    min(folder.paid(month), folder.high(month)) <= folder.low(month)
  }
}

// Whether every month of a trial is between the two estimates.
pub spec fn is_between(folder: Folder, trial: [Ask]) -> Bool {
  every month in 0..folder.month_count() {
    folder.low(month) <= allowed_in(folder.years, trial, month) <= folder.high(month)
  }
}

pub proof fn trials_are_between(folder: Folder, gap: Int) {
  require gap >= 1
  claim is_between(folder, low_trial(folder, gap)) and is_between(folder, high_trial(folder, gap))

  asks_are_between(folder, low_trial(folder, gap))
  asks_are_between(folder, high_trial(folder, gap))
}

pub proof fn asks_are_between(folder: Folder, trial: [Ask]) {
  spec least = folder.least()
  spec most = folder.most()

  require trial.size == folder.month_count()
  require every month in 0..trial.size {
    asks_no_more(least[month], trial[month])
      and asks_no_more(trial[month], most[month])
      and least[month].charge <= trial[month].charge <= most[month].charge
  }

  claim is_between(folder, trial)

  prove every month in 0..trial.size {
    folder.low(month) <= allowed_in(folder.years, trial, month) <= folder.high(month)
  } by {
    history.history_keeps_order(folder.years, least, trial, 0, month + 1)
    history.history_keeps_order(folder.years, trial, most, 0, month + 1)
  }
}

// No document is said to settle less than nothing, or more than is in doubt.
pub proof fn stake_is_in_doubt(folder: Folder, gap: Int, stay: Span) {
  require gap >= 1, stay.end <= folder.month_count()
  claim 0 <= stake(folder, gap, stay) <= folder.possible(stay)

  trials_are_between(folder, gap)
  overpaid_keeps_order(folder, low_trial(folder, gap), folder.most(), stay.start, stay.end)
  overpaid_keeps_order(folder, folder.least(), high_trial(folder, gap), stay.start, stay.end)
}

pub proof fn counts_grow(folder: Folder, earlier: Int, later: Int) {
  require earlier <= later
  claim gap_count(folder, earlier) <= gap_count(folder, later)
}

// Until its gap begins, a trial follows the real estimates.
pub proof fn trial_waits(folder: Folder, gap: Int, months: Int) {
  require gap > gap_count(folder, months), 0 <= months <= folder.month_count()
  claim agree(folder, low_trial(folder, gap), folder.least(), months)
  claim agree(folder, high_trial(folder, gap), folder.most(), months)

  if months > 0 { trial_waits(folder, gap, months - 1) }
}

pub spec fn agree(folder: Folder, asks: [Ask], others: [Ask], months: Int) -> Bool {
  estimate_after(folder.years, asks, months) == estimate_after(folder.years, others, months)
    and every month in 0..months {
      allowed_in(folder.years, asks, month) == allowed_in(folder.years, others, month)
    }
}

pub proof fn same_overpaid(folder: Folder, asks: [Ask], others: [Ask], start: Int, end: Int) {
  require every month in start..end {
    min(folder.paid(month), allowed_in(folder.years, asks, month))
      == min(folder.paid(month), allowed_in(folder.years, others, month))
  }

  claim folder.overpaid(asks, start, end) == folder.overpaid(others, start, end)
}

// A gap that begins after a household's last month in doubt can't settle anything for it.
pub proof fn late_gap_settles_nothing(folder: Folder, gap: Int, stay: Span, doubt_end: Int) {
  require 0 <= doubt_end <= stay.end <= folder.month_count(),
    has_no_doubt(folder, doubt_end, stay.end)
  require gap > gap_count(folder, doubt_end)
  claim stake(folder, gap, stay) == 0

  trial_waits(folder, gap, doubt_end)
  trials_are_between(folder, gap)
  same_overpaid(folder, low_trial(folder, gap), folder.least(), stay.start, stay.end)
  same_overpaid(folder, high_trial(folder, gap), folder.most(), stay.start, stay.end)
}

proof fn swing_is_in_totals(own: [Charge], charge: Charge, month: Int) {
  require own.has(charge)
  claim 0 <= swing(charge, month) <= most_total(own, month) - least_total(own, month)
}

// A charge's trials have the real rents, and so stay between the estimates.
pub proof fn charge_keeps_rents(folder: Folder, charge: Charge, month: Size) {
  require folder.charges.has(charge), month < folder.month_count()

  spec years = folder.years
  spec low = low_with(folder, charge)
  spec high = high_with(folder, charge)
  claim estimate_after(years, low, month + 1) == estimate_after(years, folder.least(), month + 1)
  claim estimate_after(years, high, month + 1) == estimate_after(years, folder.most(), month + 1)
  claim folder.low(month) <= allowed_in(years, low, month) <= folder.high(month)
  claim folder.low(month) <= allowed_in(years, high, month) <= folder.high(month)

  swing_is_in_totals(folder.charges, charge, month)
  charges_never_compound(years, folder.least(), low, month + 1)
  charges_never_compound(years, folder.most(), high, month + 1)
  history.history_keeps_order(years, folder.least(), folder.most(), 0, month + 1)
}

// Finding a charge only settles money in the months from `start` up to `end`, if each of the stay's
// other months has none in doubt, or is one that the charge is sure of.
pub proof fn charge_settles_within(
  folder: Folder,
  charge: Charge,
  stay: Span,
  start: Month,
  end: Month,
) {
  require folder.charges.has(charge), stay.start <= start <= end <= stay.end <= folder.month_count()
  require every month in stay.start..stay.end {
    start <= month < end or swing(charge, month) == 0 or has_no_doubt(folder, month, month + 1)
  }

  claim charge_stake(folder, charge, stay) == charge_stake(folder, charge, Span { start, end })

  (low, high) = (low_with(folder, charge), high_with(folder, charge))
  prove every month in stay.start..stay.end {
    paid = folder.paid(month)
    start <= month < end
      or (min(paid, allowed_in(folder.years, low, month)) == min(paid, folder.low(month))
        and min(paid, allowed_in(folder.years, high, month)) == min(paid, folder.high(month)))
  } by {
    charge_keeps_rents(folder, charge, month)
  }

  differs_within(folder, low, folder.least(), stay, start, end)
  differs_within(folder, high, folder.most(), stay, start, end)
}

proof fn differs_within(
  folder: Folder,
  asks: [Ask],
  others: [Ask],
  stay: Span,
  start: Int,
  end: Int,
) {
  require stay.start <= start <= end <= stay.end
  require every month in stay.start..stay.end {
    start <= month < end
      or min(folder.paid(month), allowed_in(folder.years, asks, month))
        == min(folder.paid(month), allowed_in(folder.years, others, month))
  }

  claim folder.overpaid(asks, stay.start, stay.end) - folder.overpaid(others, stay.start, stay.end)
    == folder.overpaid(asks, start, end) - folder.overpaid(others, start, end)

  same_overpaid(folder, asks, others, end, stay.end)
  overpaid_splits(folder, asks, stay.start, start, stay.end)
  overpaid_splits(folder, asks, start, end, stay.end)
  overpaid_splits(folder, others, stay.start, start, stay.end)
}
