// How the trials and the stays stand for one apartment's folder.
part of ledger_trials

import ../leads

// Where a history stands after so many months of the year that begins with `start`.
spec fn standing(folder: Folder, asks: [Ask], start: Int, months: Int, caps: Caps) -> Estimate {
  estimate = estimate_after(folder.years, asks, start + months)
  if months == 0 { Estimate.starting_at(estimate.rent, caps) } else { estimate }
}

spec fn Track.get(self, k: Lane, caps: Caps) -> Estimate {
  Estimate {
    rent: @rent[k],
    notice_ceiling: @notice_ceiling[k],
    lease_ceiling: Estimate.starting_at(@opening_rent[k], caps).lease_ceiling,
  }
}

// A trial's total is the real one up to `since`, when the last stay ended, and its own after that.
spec fn total_of(folder: Folder, real: [Ask], trial: [Ask], since: Int, months: Int) -> Int {
  folder.overpaid(real, 0, since) + folder.overpaid(trial, since, months)
}

spec fn Trials.has_numbers(self, group: Int) -> Bool {
  every k: Lane { @numbers[k] == lanes * group + k + 1 }
}

// Whether just the gaps that begin in the first so many months are sure to have their labels.
spec fn Trials.has_labels(self, folder: Folder, months: Int) -> Bool {
  every k: Lane {
    names(@labels[k], folder, @numbers[k])
      or (@labels[k] == no_label and @numbers[k] > gap_count(folder, months))
  }
}

spec fn Trials.has_rents(self, folder: Folder, months: Int) -> Bool {
  every k: Lane {
    @low.rent[k] == estimate_after(folder.years, low_trial(folder, @numbers[k]), months).rent
      and @high.rent[k]
        == estimate_after(folder.years, high_trial(folder, @numbers[k]), months).rent
  }
}

spec fn Trials.has_totals(self, folder: Folder, since: Int, months: Int) -> Bool {
  0 <= since <= months and every k: Lane {
    @low.overpaid[k]
        == total_of(folder, folder.least(), low_trial(folder, @numbers[k]), since, months)
      and @high.overpaid[k]
        == total_of(folder, folder.most(), high_trial(folder, @numbers[k]), since, months)
  }
}

spec fn Trials.has_ceilings(self, folder: Folder, start: Int, months: Int, caps: Caps) -> Bool {
  every k: Lane {
    @low.get(k, caps) == standing(folder, low_trial(folder, @numbers[k]), start, months, caps)
      and @high.get(k, caps)
        == standing(folder, high_trial(folder, @numbers[k]), start, months, caps)
  }
}

// Whether each trial is where its own history leads in the first so many months.
spec fn Trials.follow(self, folder: Folder, group: Int, since: Int, months: Int) -> Bool {
  @has_numbers(group)
    and @has_labels(folder, months)
    and @has_rents(folder, months)
    and @has_totals(folder, since, months)
}

// Whether one lane has all that its trials need of the year that begins with `start`.
pub spec fn is_year(
  reading: Reading,
  real: Estimated,
  lane: Lane,
  folder: Folder,
  start: Int,
  caps: Caps,
) -> Bool {
  0 <= start < folder.month_count()
    and start % 12 == 0
    and folder.years[start / 12].caps == caps
    and folder.has_stays_in_order()
    and reading.gap_count[lane] == gap_count(folder, start + 12)
    and (every k in 12..32 { not has_bit32(reading.changes[lane], k) })
    and real.low_start.carries_on(lane, folder, folder.least(), start)
    and real.high_start.carries_on(lane, folder, folder.most(), start)
    and every at: Place {
      reading.shows(at, lane, folder, start + at)
        and reading.shows_gaps(at, lane, folder, start + at)
        and real.shows(at, lane, folder, start + at, caps)
    }
}

pub spec fn Estimated.shows(
  self,
  at: Place,
  lane: Lane,
  folder: Folder,
  month: Int,
  caps: Caps,
) -> Bool {
  @low[at].overpaid[lane] == folder.overpaid(folder.least(), 0, month + 1)
    and @high[at].overpaid[lane] == folder.overpaid(folder.most(), 0, month + 1)
    and @low_rest[at][lane] == rest_of(folder, folder.least_in(month), month, caps)
    and @high_rest[at][lane] == rest_of(folder, folder.most_in(month), month, caps)
    and ends_doubt(folder, @doubt_ends[at][lane], month + 1)
}

pub spec fn rest_of(folder: Folder, ask: Ask, month: Int, caps: Caps) -> Int {
  max(folder.paid(month) - min(ask.charge, caps.charges), 0)
}

pub spec fn ends_doubt(folder: Folder, doubt_end: Int, months: Int) -> Bool {
  doubt_end <= months and has_no_doubt(folder, doubt_end, months)
}

// Whether the stay has the best of the first so many gaps, or none if they'd settle nothing.
spec fn Stay.has_best(self, folder: Folder, count: Int) -> Bool {
  @best_gap <= min(count, gap_count(folder, @months.end))
    and @best_stake == (if @best_gap == 0 { 0 } else { stake(folder, @best_gap, @months) })
    and @best_stake >= 0
    and every gap in 1..count + 1 { stake(folder, gap, @months) <= @best_stake }
}

// Whether just the first `count` of the stays have ended after so many months.
spec fn have_ended(stays: [Span], count: Int, months: Int) -> Bool {
  0 <= count <= stays.size and every at, stay in stays { (at < count) == (stay.end <= months) }
}

spec fn last_end(stays: [Span], count: Int) -> Int {
  if 0 < count <= stays.size { stays[count - 1].end } else { 0 }
}

// Whether the search is right for the first so many months. Its trials stop with the last stay.
pub spec fn Search.is_at(self, folder: Folder, months: Int) -> Bool {
  until = min(months, folder.closing())
  are_stays(@stays, folder.stays)
    and have_ended(folder.stays, @settled, months)
    and lanes * @groups.size >= gap_count(folder, until)
    and (every group, trials in @groups {
      trials.follow(folder, group, last_end(folder.stays, @settled), until)
    })
    and every at, stay in @stays {
      if at < @settled { stay.is_settled(folder) } else { stay.has_best(folder, 0) }
    }
}

pub spec fn Search.is_new(self) -> Bool {
  @settled == 0
    and @groups.is_empty()
    and every stay in @stays { stay.best_gap == 0 and stay.best_stake == 0 }
}

spec fn Stay.is_settled(self, folder: Folder) -> Bool {
  @has_best(folder, gap_count(folder, @months.end)) and ends_doubt(folder, @doubt_end, @months.end)
}

// Whether the trials also have their ceilings for the year that begins with `start`.
spec fn Search.is_ready(self, folder: Folder, start: Int, caps: Caps) -> Bool {
  @is_at(folder, start)
    and (@settled == @stays.size
      or every trials in @groups { trials.has_ceilings(folder, start, 0, caps) })
}

spec fn Trials.starts_from(self, before: Trials, caps: Caps) -> Bool {
  @numbers == before.numbers
    and @labels == before.labels
    and @low.starts_from(before.low, caps)
    and @high.starts_from(before.high, caps)
}

spec fn Track.starts_from(self, before: Track, caps: Caps) -> Bool {
  @rent == before.rent
    and @overpaid == before.overpaid
    and every k: Lane { @get(k, caps) == Estimate.starting_at(@rent[k], caps) }
}

spec fn Stay.is_weighed(self, folder: Folder, count: Int) -> Bool {
  @has_best(folder, count) and (count == 0 or ends_doubt(folder, @doubt_end, @months.end))
}

// Whether the stays that end in the latest year have been weighed against the first so many gaps.
spec fn are_weighed(stays: [Stay], folder: Folder, first: Int, months: Int, count: Int) -> Bool {
  are_stays(stays, folder.stays) and every at, stay in stays {
    if at < first {
      stay.is_settled(folder)
    } else {
      stay.is_weighed(folder, if stay.months.end <= months { count } else { 0 })
    }
  }
}

proof fn settled_beats_gaps(stay: Stay, folder: Folder) {
  require stay.is_settled(folder), stay.months.end <= folder.month_count()
  claim beats_gaps(stay.best_stake, folder, stay.months)

  end = stay.months.end
  prove every gap: Int {
    if gap > gap_count(folder, end) { stake(folder, gap, stay.months) == 0 }
  } by {
    late_gap_settles_nothing(folder, gap, stay.months, end)
  }
}

// Whether `left` has the year's changes from this month on, which has one unless the year is over.
spec fn are_left(left: u64, changes: u32, month: Int) -> Bool {
  0 <= month <= 12 and (month == 12 or has_bit32(changes, month)) and every k in 0..64 {
    has_bit(left, k) == (month <= k < 12 and has_bit32(changes, k))
  }
}

proof fn next_run(left: u64, reading: Reading, lane: Lane, month: Int) {
  require are_left(left, reading.changes[lane], month), left != 0

  spec rest = masks.clear_first_set_bit(left)
  spec end = min(masks.first_set_bit(rest), 12)
  claim masks.first_set_bit(left) == month and is_run(reading, lane, month, end)
  claim are_left(rest, reading.changes[lane], end)
}

// Whether this month asks for nothing that the one before didn't get.
spec fn is_idle(ask: Ask, before: Ask) -> Bool {
  ask.base == 0
    and before.base == 0
    and ask.notice <= before.notice
    and ask.lease <= before.lease
    and ask.charge == before.charge
}

proof fn quiet_is_idle(folder: Folder, gap: Int, month: Int) {
  require gap >= 1, 0 < month < folder.month_count(), month % 12 != 0, is_quiet(folder, month)
  claim is_idle(low_trial(folder, gap)[month], low_trial(folder, gap)[month - 1])
  claim is_idle(high_trial(folder, gap)[month], high_trial(folder, gap)[month - 1])

  unfold doubt_in(folder, month)
}

// This is why the trials can skip the months with no change.
proof fn idle_months_repeat(
  folder: Folder,
  asks: [Ask],
  since: Int,
  first: Int,
  end: Int,
  caps: Caps,
) {
  require asks.size == folder.month_count(), 0 <= since <= first < end <= asks.size
  require first / 12 == (end - 1) / 12, folder.years[first / 12].caps == caps
  require every month in first + 1..end {
    is_idle(asks[month], asks[month - 1]) and folder.paid(month) == folder.paid(month - 1)
  }

  spec estimate = estimate_after(folder.years, asks, first + 1)
  spec over = max(rest_of(folder, asks[first], first, caps) - estimate.rent, 0)
  claim estimate_after(folder.years, asks, end) == estimate
  claim rest_of(folder, asks[end - 1], end - 1, caps) == rest_of(folder, asks[first], first, caps)
  claim folder.overpaid(asks, since, end)
    == folder.overpaid(asks, since, first) + over * (end - first)

  if end > first + 1 {
    idle_months_repeat(folder, asks, since, first, end - 1, caps)
  }
}

spec fn runs_on(
  folder: Folder,
  asks: [Ask],
  ask: Ask,
  since: Int,
  start: Int,
  at: Int,
  end: Int,
  caps: Caps,
) -> Bool {
  estimate = after_month(standing(folder, asks, start, at, caps), ask, caps, false)
  over = max(rest_of(folder, ask, start + at, caps) - estimate.rent, 0)
  standing(folder, asks, start, end, caps) == estimate
    and folder.overpaid(asks, since, start + end)
      == folder.overpaid(asks, since, start + at) + over * (end - at)
}

proof fn trial_runs_on(
  folder: Folder,
  gap: Int,
  since: Int,
  start: Int,
  at: Int,
  end: Int,
  caps: Caps,
) {
  require gap >= 1,
    0 <= start < folder.month_count(),
    start % 12 == 0,
    folder.years[start / 12].caps == caps
  require 0 <= at < end <= 12, 0 <= since <= start + at
  require every month in start + at + 1..start + end { is_quiet(folder, month) }

  spec doubt = doubt_in(folder, start + at)
  claim runs_on(folder, low_trial(folder, gap), doubt.low(gap), since, start, at, end, caps)
  claim runs_on(folder, high_trial(folder, gap), doubt.high(gap), since, start, at, end, caps)

  (low, high) = (low_trial(folder, gap), high_trial(folder, gap))
  prove every month in start + at + 1..start + end {
    is_idle(low[month], low[month - 1]) and is_idle(high[month], high[month - 1])
  } by {
    quiet_is_idle(folder, gap, month)
  }

  idle_months_repeat(folder, low, since, start + at, start + end, caps)
  idle_months_repeat(folder, high, since, start + at, start + end, caps)
}

// Whether the months from `at` up to `end` have no change after the first.
spec fn is_run(reading: Reading, lane: Lane, at: Int, end: Int) -> Bool {
  0 <= at < end <= 12 and every later in at + 1..end { not has_bit32(reading.changes[lane], later) }
}

proof fn run_is_quiet(
  reading: Reading,
  lane: Lane,
  folder: Folder,
  start: Int,
  at: Place,
  end: Int,
) {
  require is_run(reading, lane, at, end), start >= 0
  require every place: Place { reading.shows_gaps(place, lane, folder, start + place) }
  claim every month in start + at + 1..start + end { is_quiet(folder, month) }
  claim gap_count(folder, start + end) == gap_count(folder, start + at + 1)
  claim reading.gaps[end - 1].fixing_label[lane] >> 4 == reading.gaps[at].fixing_label[lane] >> 4
  claim reading.gaps[end - 1].unseen_label[lane] >> 4 == reading.gaps[at].unseen_label[lane] >> 4

  if end > at + 1 {
    run_is_quiet(reading, lane, folder, start, at, end - 1)
    prove reading.shows_gaps(end - 1, lane, folder, start + end - 1)
  }
}

// Each gap that begins in a month is one of the three that bear on it.
pub proof fn new_gaps_bear(folder: Folder, start: Start, at: Place) {
  spec doubt = doubt_in(folder, start + at)
  claim every gap in gap_count(folder, start + at) + 1..gap_count(folder, start + at + 1) + 1 {
    gap == doubt.fixing or gap == doubt.unseen or gap == doubt.notice
  }

  claim doubt.notice == 0 or names(label_of(:notice, start, at), folder, doubt.notice)
}

// Nothing is paid between two stays, so a stay's stake is what the totals have gained since the
// last.
proof fn gains_are_the_stay(folder: Folder, real: [Ask], trial: [Ask], at: Size) {
  require folder.has_stays_in_order(), at < folder.stays.size

  spec stay = folder.stays[at]
  claim total_of(folder, real, trial, last_end(folder.stays, at), stay.end)
      - folder.overpaid(real, 0, stay.end)
    == folder.overpaid(trial, stay.start, stay.end) - folder.overpaid(real, stay.start, stay.end)
}

proof fn named_in_time(label: Label, folder: Folder, gap: Int, doubt_end: u32) {
  require names(label, folder, gap)
  claim evidence.begins_before(label, doubt_end) == (gap <= gap_count(folder, doubt_end))
}

spec fn is_new_trial(folder: Folder, gap: Int, since: Int, start: Int) -> Bool {
  (low, high) = (low_trial(folder, gap), high_trial(folder, gap))
  estimate_after(folder.years, low, start) == estimate_after(folder.years, folder.least(), start)
    and estimate_after(folder.years, high, start)
      == estimate_after(folder.years, folder.most(), start)
    and total_of(folder, folder.least(), low, since, start)
      == folder.overpaid(folder.least(), 0, start)
    and total_of(folder, folder.most(), high, since, start)
      == folder.overpaid(folder.most(), 0, start)
}

proof fn new_trial_follows(folder: Folder, gap: Int, since: Int, start: Int) {
  require gap > gap_count(folder, start), 0 <= since <= start <= folder.month_count()
  claim is_new_trial(folder, gap, since, start)

  trial_waits(folder, gap, start)
}
