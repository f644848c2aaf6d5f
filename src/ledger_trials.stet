// Tries each apartment's missing documents for its ledgers, a year at a time, as its block
// advances. Charges aren't among them. The lanes hold one apartment's trials, so that they can skip
// months with no change.
part proofs/ledger_trials

import masks
import ./estimate { Caps, Estimate }
import ./evidence { Kind, Label, GapNumber, Place, Reading, Start, label_of, names }
import ./folder { Folder, overpaid_splits }
import ./gaps {
  counts_grow, doubt_in, gap_count, gap_in, has_no_doubt, high_trial, is_gap, is_quiet,
  late_gap_settles_nothing, low_trial, stake, trial_waits,
}
import ./history { Ask, after_month, estimate_after }
import ./leads { Lead, beats_gaps }
import ./money { Cents, excess, no_limit }
import ./rules { Span }
import ./sweep { Lane, Outcome, Row, lanes }

// Both estimates of each apartment through one rule year. `doubt_ends` has the month after the
// latest with money in doubt. The rests are what was paid beyond each estimate's charges.
pub data Estimated {
  low_start: Outcome = Outcome {},
  high_start: Outcome = Outcome {},
  low: [Outcome; 12] = [Outcome {}; 12],
  high: [Outcome; 12] = [Outcome {}; 12],
  low_rest: [Row; 12] = [[0; lanes]; 12],
  high_rest: [Row; 12] = [[0; lanes]; 12],
  doubt_ends: [[u32; lanes]; 12] = [[0; lanes]; 12],
}

// Fills in the rest of what the trials need of one year.
pub simd fn find_doubts(
  start: Start,
  caps: Caps,
  reading: Reading,
  edit real: Estimated,
  folders: ProofOnly<List<Folder>>,
) {
  proved require folders.size == lanes,
    every lane: Lane {
      folder = folders[lane]
      ends_doubt(folder, real.doubt_ends[11][lane], start) and every at: Place {
        reading.shows(at, lane, folder, start + at)
          and real.low[at].follows(lane, folder, folder.least(), start + at)
          and real.high[at].follows(lane, folder, folder.most(), start + at)
      }
    }

  claim real == Estimated {
    ..old real,
    low_rest: real.low_rest,
    high_rest: real.high_rest,
    doubt_ends: real.doubt_ends,
  }

  claim every at: Place {
    every lane: Lane { real.shows(at, lane, folders[lane], start + at, caps) }
  }

  var doubt_end = real.doubt_ends[11]
  for at in 0..12 {
    invariant every lane: Lane { ends_doubt(folders[lane], doubt_end[lane], start + at) }
    invariant every done in 0..at {
      every lane: Lane { real.shows(done, lane, folders[lane], start + done, caps) }
    }

    next = u32(start + at + 1)
    var low_rest: Row = [0; lanes], high_rest: Row = [0; lanes]
    for lane in 0..lanes {
      paid = reading.known_paid[at][lane]
      is_in_doubt = leads.is_in_doubt(paid, real.low[at].allowed[lane], real.high[at].allowed[lane])
      doubt_end[lane] = if is_in_doubt { next } else { doubt_end[lane] }
      low_rest[lane] = excess(paid, min(reading.least[at].charge[lane], caps.charges))
      high_rest[lane] = excess(paid, min(reading.most[at].charge[lane], caps.charges))
    }

    (real.low_rest[at], real.high_rest[at], real.doubt_ends[at]) = (low_rest, high_rest, doubt_end)
  }
}

// A household's stay, and how things stood at its end.
pub data Stay { months: Span, doubt_end: u32 = 0, best_gap: GapNumber = 0, best_stake: Int = 0 }

// Wrapping saves a guard in each step, and the claims show that a total is never large enough to
// wrap.
type Sums = [Int; lanes]

// One estimate in each of 16 trials. Leases are rare, so their ceilings are worked out when they're
// needed, from `opening_rent`. Each stay begins with `overpaid` at the real estimate's total.
data Track {
  rent: Row = [0; lanes],
  opening_rent: Row = [0; lanes],
  notice_ceiling: Row = [0; lanes],
  overpaid: Sums = [0; lanes],
}

inline fn Track.new(start: Outcome, lane: Lane, caps: Caps) -> Track {
  (rent, total) = (start.rent[lane], Int(start.overpaid[lane]))
  var track = Track {}
  for k in 0..lanes { (track.rent[k], track.overpaid[k]) = (rent, total) }
  track.start_year(caps)
  track
}

inline fn Track.start_year(edit self, caps: Caps) {
  claim @rent == old @rent and @overpaid == old @overpaid
  claim every k: Lane { @get(k, caps) == Estimate.starting_at(@rent[k], caps) }

  @opening_rent = @rent
  for k in 0..lanes {
    @notice_ceiling[k] = Estimate.starting_at(@rent[k], caps).notice_ceiling
  }
}

inline fn Track.grant_notices(edit self, asked: Row) {
  claim self == Track { ..old self, rent: @rent }
  claim every k: Lane {
    @rent[k] == max((old @rent)[k], min(asked[k], @notice_ceiling[k]))
  }

  for k in 0..lanes {
    estimate = Estimate { rent: @rent[k], notice_ceiling: @notice_ceiling[k], lease_ceiling: 0 }
    @rent[k] = estimate.after(asked[k], 0).rent
  }
}

inline fn Track.grant_leases(edit self, asked: Row, caps: Caps) {
  claim self == Track { ..old self, rent: @rent }
  claim every k: Lane { @get(k, caps) == (old self).get(k, caps).after(0, asked[k]) }

  for k in 0..lanes {
    estimate = Estimate { ..Estimate.starting_at(@opening_rent[k], caps), rent: @rent[k] }
    @rent[k] = estimate.after(0, asked[k]).rent
  }
}

inline fn Track.add_overpaid(edit self, paid: Cents, months: u32) {
  proved require months <= 12, every k: Lane { @overpaid[k] < 1 << 62 }
  claim self == Track { ..old self, overpaid: @overpaid }
  claim every k: Lane {
    @overpaid[k] == (old @overpaid)[k] + max(paid - @rent[k], 0) * months
  }

  var over: Row = [0; lanes]
  for k in 0..lanes { over[k] = excess(paid, @rent[k]) }
  for k in 0..lanes { @overpaid[k] = @overpaid[k] +% Int(over[k]) * Int(months) }
}

// The trials of the gaps with these numbers. Until its gap begins, a trial follows the real
// estimates and has no label.
data Trials { numbers: [GapNumber; lanes], labels: [Label; lanes], low: Track, high: Track }

const no_label = u32.max_value()

// Returns `found` for the trial of this gap, and `usual` for the others.
inline fn Trials.choose(self, gap: GapNumber, found: Cents, usual: Cents) -> Row {
  claim every k: Lane {
    result[k] == if @numbers[k] == gap { found } else { usual }
  }

  var amounts: Row = [0; lanes]
  for k in 0..lanes {
    amounts[k] = if @numbers[k] == gap { found } else { usual }
  }

  amounts
}

inline fn Trials.name(edit self, gap: GapNumber, label: Label) {
  claim self == Trials { ..old self, labels: @labels }
  claim every k: Lane {
    @labels[k] == if @numbers[k] == gap { label } else { (old @labels)[k] }
  }

  for k in 0..lanes {
    @labels[k] = if @numbers[k] == gap { label } else { @labels[k] }
  }
}

// Grants what's asked for in the months from `at` to `last`, of which only the first has a change.
inline fn Trials.grant(
  edit self,
  reading: Reading,
  lane: Lane,
  start: Start,
  at: Place,
  last: Place,
  caps: Caps,
  folder: ProofOnly<Folder>,
) {
  spec month = start + at
  spec doubt = doubt_in(folder, month)
  proved require reading.shows(at, lane, folder, month), is_run(reading, lane, at, last + 1)
  proved require every place: Place { reading.shows_gaps(place, lane, folder, start + place) }
  proved require @has_labels(folder, month), every k: Lane { @numbers[k] >= 1 }
  claim @numbers == old @numbers and @has_labels(folder, start + last + 1)
  claim @low.overpaid == old @low.overpaid and @high.overpaid == old @high.overpaid
  claim every k: Lane {
    @low.get(k, caps) == after_month((old @low).get(k, caps), doubt.low(@numbers[k]), caps, false)
  }

  claim every k: Lane {
    @high.get(k, caps)
      == after_month((old @high).get(k, caps), doubt.high(@numbers[k]), caps, false)
  }

  proof run_is_quiet(reading, lane, folder, start, at, last + 1)
  proof new_gaps_bear(folder, start, at)
  prove reading.shows_gaps(at, lane, folder, month)
  prove doubt.fixing == 0 or names(reading.gaps[last].fixing_label[lane], folder, doubt.fixing)
  prove doubt.unseen == 0 or names(reading.gaps[last].unseen_label[lane], folder, doubt.unseen)
  (least, most, gaps) = (reading.least[at], reading.most[at], reading.gaps[at])
  (unseen, most_seen) = (gaps.unseen[lane], gaps.most_seen[lane])
  @name(unseen, reading.gaps[last].unseen_label[lane])
  low_notices = @choose(unseen, no_limit, least.notice[lane])
  var high_notices = @choose(unseen, most_seen, most.notice[lane])
  @low.grant_notices(low_notices)
  (notice, fixing) = (gaps.notice[lane], gaps.fixing[lane])
  prove least.get(lane) == doubt.least and most.get(lane) == doubt.most and doubt.is_consistent()
  prove unseen == doubt.unseen
    and notice == doubt.notice
    and fixing == doubt.fixing
    and most_seen == doubt.most_seen
  if notice | most.lease[lane] | most.base[lane] == 0 {
    prove notice == 0 and most.lease[lane] == 0 and most.base[lane] == 0

    return @high.grant_notices(high_notices)
  }

  @name(notice, label_of(:notice, start, at))
  without = gaps.most_without_notice[lane]
  for k in 0..lanes {
    high_notices[k] = if @numbers[k] == notice { without } else { high_notices[k] }
  }

  @low.grant_notices(@choose(notice, most_seen, 0))
  @high.grant_notices(high_notices)

  @name(fixing, reading.gaps[last].fixing_label[lane])
  if most.base[lane] == 0 {
    @low.grant_leases(@choose(fixing, most.lease[lane], least.lease[lane]), caps)
    @high.grant_leases(@choose(fixing, least.lease[lane], most.lease[lane]), caps)
  } else {
    (lowest, highest) = (least.base[lane] - 1, most.base[lane] - 1)
    @low.rent = @choose(fixing, highest, lowest)
    @high.rent = @choose(fixing, lowest, highest)
    @low.start_year(caps)
    @high.start_year(caps)
  }
}

// One apartment's search. The first `settled` of its stays have ended.
pub type Search {
  pub readonly stays: List<Stay> = [],
  settled: Size = 0,
  groups: List<Trials> = [],
}

pub spec fn are_stays(stays: [Stay], spans: [Span]) -> Bool {
  stays.size == spans.size and every at in 0..spans.size { stays[at].months == spans[at] }
}

pub fn Search.new() -> Search { Search {} }

pub fn Search.clear(edit self) {
  @stays.clear()
  @groups.clear()
  @settled = 0
}

pub inline fn Search.add_stay(edit self, months: Span) { @stays.push(Stay { months }) }

// Returns the best of the gaps that begin before the stay's doubt ends, leaving charges aside.
pub inline fn Search.lead(self, at: Size, folder: ProofOnly<Folder>) -> Lead? {
  proved require @is_at(folder, folder.month_count()), folder.has_stays_in_order(), at < @stays.size
  claim if result is some(lead) { lead.is_gap_of(folder, folder.stays[at]) and lead.stake >= 0 }
  claim beats_gaps(if result is some(lead) { lead.stake } else { 0 }, folder, folder.stays[at])

  stay = @stays[at]
  prove beats_gaps(stay.best_stake, folder, stay.months) by { settled_beats_gaps(stay, folder) }

  if stay.best_gap == 0 { return none }
  trial = Int(stay.best_gap) - 1
  label = @groups[trial / lanes].labels[trial % lanes]
  prove names(label, folder, stay.best_gap)
    and label >> 7 == Int(label >> 4) / 8
    and label >> 4 & 7 == Int(label >> 4) % 8
  Lead { kind: evidence.kind_of(label), months: evidence.months_of(label), stake: stay.best_stake }
}

// Takes each apartment's trials through the rule year that begins with `start`.
pub simd fn advance(
  edit searches: [Search],
  start: Start,
  caps: Caps,
  reading: Reading,
  real: Estimated,
  folders: ProofOnly<List<Folder>>,
) {
  require searches.size == lanes
  proved require folders.size == lanes,
    every lane: Lane {
      searches[lane].is_at(folders[lane], start)
        and is_year(reading, real, lane, folders[lane], start, caps)
    }

  claim every lane: Lane { searches[lane].is_at(folders[lane], start + 12) }

  // Ceilings take long to work out, and in a loop of their own, several are under way at once.
  for lane, edit search in searches {
    invariant every done in 0..lane { searches[done].is_ready(folders[done], start, caps) }

    search.start_year(caps, proof_only(folders[lane]), start)
  }

  for lane, edit search in searches {
    search.advance(lane, start, caps, reading, real, proof_only(folders[lane]))
  }
}

inline fn Search.start_year(edit self, caps: Caps, folder: ProofOnly<Folder>, start: Start) {
  proved require @is_at(folder, start), folder.has_stays_in_order()
  claim @is_ready(folder, start, caps)

  spec before = @groups
  for group, edit trials in @groups {
    invariant @groups.size == before.size
    invariant every done in 0..group { @groups[done].starts_from(before[done], caps) }
    invariant every later in group..before.size { @groups[later] == before[later] }

    trials.low.start_year(caps)
    trials.high.start_year(caps)
  }
}

inline fn Search.advance(
  edit self,
  lane: Lane,
  start: Start,
  caps: Caps,
  reading: Reading,
  real: Estimated,
  folder: ProofOnly<Folder>,
) {
  proved require @is_ready(folder, start, caps), is_year(reading, real, lane, folder, start, caps)
  claim @is_at(folder, start + 12)

  first_stay = @settled
  if first_stay == @stays.size { return }
  group_count = Int(max(reading.gap_count[lane], 1)).ceil_div(lanes)
  for count in @groups.size..group_count {
    invariant @is_ready(folder, start, caps) and @settled == first_stay and @groups.size >= count

    @add_group(lane, start, caps, real, folder)
  }

  spec until = min(start + 12, folder.closing())
  spec size = @groups.size
  for group, edit trials in @groups {
    invariant @groups.size == size
      and (group == 0 or have_ended(folder.stays, @settled, start + 12))
    invariant are_weighed(@stays, folder, first_stay, start + 12, lanes * group)

    @settled = trials.advance(
      edit @stays,
      first_stay,
      lane,
      start,
      caps,
      reading,
      real,
      folder,
      proof_only(group),
    )
  }

  proof counts_grow(folder, until, start + 12)
  prove every at in first_stay..@settled { @stays[at].is_settled(folder) } by {
    counts_grow(folder, folder.stays[at].end, start + 12)
  }
}

simd fn Search.add_group(
  edit self,
  lane: Lane,
  start: Start,
  caps: Caps,
  real: Estimated,
  folder: ProofOnly<Folder>,
) {
  proved require @is_ready(folder, start, caps), @settled < @stays.size, folder.has_stays_in_order()
  proved require real.low_start.carries_on(lane, folder, folder.least(), start)
  proved require real.high_start.carries_on(lane, folder, folder.most(), start)
  claim @is_ready(folder, start, caps)
    and @settled == old @settled
    and @groups.size == old @groups.size + 1

  earlier_gaps = u32(@groups.size * lanes)
  var numbers = [u32(0); lanes]
  for k in 0..lanes { numbers[k] = earlier_gaps + u32(k) + 1 }
  trials = Trials {
    numbers,
    labels: [no_label; lanes],
    low: Track(real.low_start, lane, caps),
    high: Track(real.high_start, lane, caps),
  }

  spec since = last_end(folder.stays, @settled)
  prove trials.has_rents(folder, start) and trials.has_totals(folder, since, start) by {
    prove every k: Lane { is_new_trial(folder, numbers[k], since, start) } by {
      new_trial_follows(folder, numbers[k], since, start)
    }
  }

  @groups.push(trials)
}

// Returns how many stays have ended by the end of the year.
inline fn Trials.advance(
  edit self,
  edit stays: [Stay],
  first_stay: Size,
  lane: Lane,
  start: Start,
  caps: Caps,
  reading: Reading,
  real: Estimated,
  folder: ProofOnly<Folder>,
  group: ProofOnly<Int>,
) -> Size {
  proved require is_year(reading, real, lane, folder, start, caps), group >= 0
  proved require have_ended(folder.stays, first_stay, start), first_stay < stays.size
  proved require @follow(folder, group, last_end(folder.stays, first_stay), start),
    @has_ceilings(folder, start, 0, caps)
  proved require are_weighed(stays, folder, first_stay, start + 12, lanes * group)
  claim have_ended(folder.stays, result, start + 12)
  claim @follow(folder, group, last_end(folder.stays, result), min(start + 12, folder.closing()))
  claim are_weighed(stays, folder, first_stay, start + 12, lanes * group + lanes)

  var changes = u64(reading.changes[lane]), next_stay = first_stay
  var stay_end = stays[next_stay].months.end
  spec var done = 0

  while changes != 0 {
    // The first `done` months are done, and the next one has a change.
    invariant are_left(changes, reading.changes[lane], done)
    invariant first_stay <= next_stay < stays.size
      and have_ended(folder.stays, next_stay, start + done)
    invariant are_stays(stays, folder.stays) and stay_end == folder.stays[next_stay].end
    invariant @follow(folder, group, last_end(folder.stays, next_stay), start + done)
    invariant @has_ceilings(folder, start, done, caps)
    invariant every at, stay in stays {
      if first_stay <= at < next_stay {
        stay.is_weighed(folder, lanes * group + lanes)
      } else {
        stay == (old stays)[at]
      }
    }

    proof next_run(changes, reading, lane, done)
    at = masks.first_set_bit(changes)
    changes = masks.clear_first_set_bit(changes)
    end = min(masks.first_set_bit(changes), 12)
    @run(
      reading,
      real,
      lane,
      start,
      at,
      end,
      caps,
      folder,
      group,
      proof_only(last_end(folder.stays, next_stay)),
    )
    proof run_is_quiet(reading, lane, folder, start, at, end)
    prove stay_end >= start + end by {
      if stay_end < start + end { prove is_quiet(folder, stay_end) }
    }

    spec done = end
    if start + end != stay_end { continue }

    edit stay = stays[next_stay]
    prove real.shows(end - 1, lane, folder, stay_end - 1, caps)
    stay.doubt_end = real.doubt_ends[end - 1][lane]
    @settle(
      edit stay,
      real.low[end - 1].overpaid[lane],
      real.high[end - 1].overpaid[lane],
      folder,
      group,
      proof_only(next_stay),
    )
    next_stay += 1
    if next_stay == stays.size { break }
    stay_end = stays[next_stay].months.end
  }

  next_stay
}

// Takes the trials through the months from `at` up to `end`, of which only the first has a change.
inline fn Trials.run(
  edit self,
  reading: Reading,
  real: Estimated,
  lane: Lane,
  start: Start,
  at: Place,
  end: Int,
  caps: Caps,
  folder: ProofOnly<Folder>,
  group: ProofOnly<Int>,
  since: ProofOnly<Int>,
) {
  proved require is_year(reading, real, lane, folder, start, caps),
    is_run(reading, lane, at, end),
    group >= 0
  proved require @follow(folder, group, since, start + at), @has_ceilings(folder, start, at, caps)
  claim @follow(folder, group, since, start + end) and @has_ceilings(folder, start, end, caps)

  proof run_is_quiet(reading, lane, folder, start, at, end)
  spec doubt = doubt_in(folder, start + at)
  prove every k: Lane {
    runs_on(
      folder,
      low_trial(folder, @numbers[k]),
      doubt.low(@numbers[k]),
      since,
      start,
      at,
      end,
      caps,
    )
      and runs_on(
        folder,
        high_trial(folder, @numbers[k]),
        doubt.high(@numbers[k]),
        since,
        start,
        at,
        end,
        caps,
      )
  } by {
    trial_runs_on(folder, @numbers[k], since, start, at, end, caps)
  }

  prove real.shows(at, lane, folder, start + at, caps)
  @grant(reading, lane, start, at, end - 1, caps, folder)
  prove @has_ceilings(folder, start, end, caps)
  @low.add_overpaid(real.low_rest[at][lane], u32(end - at))
  @high.add_overpaid(real.high_rest[at][lane], u32(end - at))
}

// Weighs the trials for a stay that has ended. Groups come in order, so the highest number
// wins a tie.
inline fn Trials.settle(
  edit self,
  edit stay: Stay,
  above_low: u64,
  above_high: u64,
  folder: ProofOnly<Folder>,
  group: ProofOnly<Int>,
  at: ProofOnly<Size>,
) {
  spec end = (old stay).months.end
  proved require folder.has_stays_in_order(),
    folder.stays.get(at) == stay.months,
    stay.months.end < 1 << 20
  proved require group >= 0, @follow(folder, group, last_end(folder.stays, at), stay.months.end)
  proved require above_low == folder.overpaid(folder.least(), 0, stay.months.end)
  proved require above_high == folder.overpaid(folder.most(), 0, stay.months.end)
  proved require stay.is_weighed(folder, lanes * group),
    ends_doubt(folder, stay.doubt_end, stay.months.end)
  claim stay.months == (old stay).months and stay.is_weighed(folder, lanes * group + lanes)
  claim @follow(folder, group, end, end)
  claim @low == Track { ..old @low, overpaid: @low.overpaid }
    and @high == Track { ..old @high, overpaid: @high.overpaid }

  (real_low, real_high, doubt_end) = (Int(above_low), Int(above_high), stay.doubt_end)
  var stakes: Sums = [0; lanes]
  for k in 0..lanes {
    stakes[k] = max(real_low -% @low.overpaid[k], @high.overpaid[k] -% real_high)
  }

  prove every k: Lane { stakes[k] == stake(folder, @numbers[k], stay.months) } by {
    gains_are_the_stay(folder, folder.least(), low_trial(folder, @numbers[k]), at)
    gains_are_the_stay(folder, folder.most(), high_trial(folder, @numbers[k]), at)
  }

  proof counts_grow(folder, doubt_end, end)
  prove every k: Lane {
    if evidence.begins_before(@labels[k], doubt_end) {
      @numbers[k] <= gap_count(folder, end)
    } else {
      stakes[k] == 0
    }
  } by {
    if names(@labels[k], folder, @numbers[k]) {
      named_in_time(@labels[k], folder, @numbers[k], doubt_end)
    }

    if @numbers[k] > gap_count(folder, doubt_end) {
      late_gap_settles_nothing(folder, @numbers[k], stay.months, doubt_end)
    }
  }

  best = largest(stakes)
  in_time = masks.bitmask_x16(k => evidence.begins_before(@labels[k], doubt_end))
  winners = in_time & masks.bitmask_x16(k => stakes[k] == best)
  prove every k: Lane {
    has_bit(u64(winners), k)
      == (evidence.begins_before(@labels[k], doubt_end) and stakes[k] == best)
  }

  prove winners == 0
    or (1 <= Int(winners).bit_width() <= lanes
      and has_bit(u64(winners), Int(winners).bit_width() - 1))
  prove every gap in lanes * group + 1..lanes * group + lanes + 1 {
    stake(folder, gap, stay.months) <= best
  } by {
    prove @numbers[gap - lanes * group - 1] == gap
  }

  is_better = (winners != 0) & (best >= stay.best_stake)
  winner = @numbers[0] - 1 + u32(Int(winners).bit_width())
  stay.best_gap = if is_better { winner } else { stay.best_gap }
  stay.best_stake = max(stay.best_stake, best)
  for k in 0..lanes {
    (@low.overpaid[k], @high.overpaid[k]) = (real_low, real_high)
  }
}

inline fn largest(values: Sums) -> Int {
  claim (every k: Lane { values[k] <= result }) and any k: Lane { values[k] == result }

  var eight = [0; 8], four = [0; 4]
  for k in 0..8 { eight[k] = max(values[k], values[k + 8]) }
  for k in 0..4 { four[k] = max(eight[k], eight[k + 4]) }
  max(max(four[0], four[1]), max(four[2], four[3]))
}
