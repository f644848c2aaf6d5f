// Finds the missing document that matters most to each household, by trying them all. A trial
// supposes that one document is found, and moves each estimate as far toward the other as it could.
// The two estimates never read each other, so one trial tries both extremes.
//
// Here the lanes hold one apartment's trials, so that they can skip months with no change.
import masks
import ./estimate { Caps, Estimate }
import ./evidence { Kind, Label, Number, Place, Reading, Start, label_of }
import ./money { Cents, excess, no_limit }
import ./rules { Span }
import ./sweep { Lane, Outcome, Row, lanes }

// `stake` is the most money that the document could make definite, or else clear, by itself.
pub data Lead { kind: Kind, months: Span, stake: Int }

// A tie goes to the more recent document, which is likelier to turn up, and then to the first kind.
pub fn better(held: Lead?, other: Lead) -> Lead {
  claim result == other or result == held
  claim result.stake >= other.stake and if held is some(lead) { result.stake >= lead.stake }

  best = held else return other
  if other.rank() > best.rank() { other } else { best }
}

fn Lead.rank(self) -> (Int, Int, Int) { (@stake, @months.start, -Int(@kind)) }

// Both estimates of each apartment through one rule year. `doubt_ends` has the month after the
// latest with money in doubt. The rests are what was paid beyond each estimate's charges.
pub data Estimated {
  low_start: Outcome = Outcome {},
  high_start: Outcome = Outcome {},
  low: [Outcome; 12] = [Outcome {}; 12],
  high: [Outcome; 12] = [Outcome {}; 12],
  low_rest: [Row; 12] = [[0; lanes]; 12],
  high_rest: [Row; 12] = [[0; lanes]; 12],
  doubt_ends: [[u32; lanes]; 12] = [[0; lanes]; 12],
}

// A household's stay, and how things stood at its end.
pub data Stay { months: Span, doubt_end: u32 = 0, best_gap: Number = 0, best_stake: Int = 0 }

type Totals = [Int; lanes]

// One estimate in each of 16 trials. Leases are rare, so their ceilings are worked out when they're
// needed, from `opening_rent`. Each stay begins with `overpaid` at the real estimate's total.
data Track {
  rent: Row = [0; lanes],
  opening_rent: Row = [0; lanes],
  notice_ceiling: Row = [0; lanes],
  overpaid: Totals = [0; lanes],
}

inline fn Track.new(start: Outcome, lane: Lane, caps: Caps) -> Track {
  (rent, total) = (start.rent[lane], Int(start.overpaid[lane]))
  var track = Track {}
  for k in 0..lanes { (track.rent[k], track.overpaid[k]) = (rent, total) }
  track.start_year(caps)
  track
}

inline fn Track.start_year(edit self, caps: Caps) {
  @opening_rent = @rent
  for k in 0..lanes {
    @notice_ceiling[k] = Estimate.starting_at(@rent[k], caps).notice_ceiling
  }
}

inline fn Track.grant_notices(edit self, asked: Row) {
  for k in 0..lanes {
    estimate = Estimate { rent: @rent[k], notice_ceiling: @notice_ceiling[k], lease_ceiling: 0 }
    @rent[k] = estimate.after(asked[k], 0).rent
  }
}

inline fn Track.grant_leases(edit self, asked: Row, caps: Caps) {
  for k in 0..lanes {
    estimate = Estimate { ..Estimate.starting_at(@opening_rent[k], caps), rent: @rent[k] }
    @rent[k] = estimate.after(0, asked[k]).rent
  }
}

inline fn Track.add_overpaid(edit self, paid: Cents, months: u32) {
  var over: Row = [0; lanes]
  for k in 0..lanes { over[k] = excess(paid, @rent[k]) }
  for k in 0..lanes { @overpaid[k] = @overpaid[k] + Int(over[k]) * Int(months) }
}

// The trials of the gaps with these numbers. Until its gap begins, a trial follows the real
// estimates and has no label.
data Trials { numbers: [Number; lanes], labels: [Label; lanes], low: Track, high: Track }

const no_label = u32.max_value()

// Returns `found` for the trial of this gap, and `usual` for the others.
inline fn Trials.choose(self, gap: Number, found: Cents, usual: Cents) -> Row {
  var amounts: Row = [0; lanes]
  for k in 0..lanes {
    amounts[k] = if @numbers[k] == gap { found } else { usual }
  }

  amounts
}

inline fn Trials.name(edit self, gap: Number, label: Label) {
  for k in 0..lanes {
    @labels[k] = if @numbers[k] == gap { label } else { @labels[k] }
  }
}

// Grants what's asked for in the months from `at` to `last`, of which only the first has a change.
inline fn Trials.grant(
  edit self,
  reading: Reading,
  lane: Lane,
  start: Start,
  at: Place,
  last: Place,
  caps: Caps,
) {
  (least, most, gaps) = (reading.least[at], reading.most[at], reading.gaps[at])
  (unseen, most_seen) = (gaps.unseen[lane], gaps.most_seen[lane])
  @name(unseen, reading.gaps[last].unseen_label[lane])
  low_notices = @choose(unseen, no_limit, least.notice[lane])
  var high_notices = @choose(unseen, most_seen, most.notice[lane])
  @low.grant_notices(low_notices)
  (notice, fixing) = (gaps.notice[lane], gaps.fixing[lane])
  if notice | most.lease[lane] | most.base[lane] == 0 { return @high.grant_notices(high_notices) }

  @name(notice, label_of(:notice, start, at))
  without = gaps.most_without_notice[lane]
  for k in 0..lanes {
    high_notices[k] = if @numbers[k] == notice { without } else { high_notices[k] }
  }

  @low.grant_notices(@choose(notice, most_seen, 0))
  @high.grant_notices(high_notices)

  @name(fixing, reading.gaps[last].fixing_label[lane])
  if most.base[lane] == 0 {
    @low.grant_leases(@choose(fixing, most.lease[lane], least.lease[lane]), caps)
    @high.grant_leases(@choose(fixing, least.lease[lane], most.lease[lane]), caps)
  } else {
    (lowest, highest) = (least.base[lane] - 1, most.base[lane] - 1)
    @low.rent = @choose(fixing, highest, lowest)
    @high.rent = @choose(fixing, lowest, highest)
    @low.start_year(caps)
    @high.start_year(caps)
  }
}

// One apartment's search. The first `settled` of its stays have ended.
pub type Search {
  pub readonly stays: List<Stay> = [],
  settled: Size = 0,
  groups: List<Trials> = [],
}

pub spec fn are_stays(stays: [Stay], spans: [Span]) -> Bool {
  stays.size == spans.size and every at in 0..spans.size { stays[at].months == spans[at] }
}

pub fn Search.new() -> Search { Search {} }

pub fn Search.clear(edit self) {
  @stays.clear()
  @groups.clear()
  @settled = 0
}

pub inline fn Search.add_stay(edit self, months: Span) { @stays.push(Stay { months }) }

// Returns the best of the gaps that begin before the stay's doubt ends, leaving charges aside.
pub inline fn Search.lead(self, stay: Stay) -> Lead? {
  if stay.best_gap == 0 { return none }
  at = Int(stay.best_gap) - 1
  label = @groups[at / lanes].labels[at % lanes]
  Lead { kind: evidence.kind_of(label), months: evidence.months_of(label), stake: stay.best_stake }
}

spec fn keeps_months(stays: [Stay], before: [Stay]) -> Bool {
  stays.size == before.size and every at in 0..before.size { stays[at].months == before[at].months }
}

// Takes each apartment's trials through the rule year that begins with `start`.
pub simd fn advance(
  edit searches: [Search],
  start: Start,
  caps: Caps,
  reading: Reading,
  real: Estimated,
) {
  require searches.size <= lanes
  claim every lane in 0..searches.size {
    keeps_months(searches[lane].stays, (old searches)[lane].stays)
  }

  // Ceilings take long to work out, and in a loop of their own, several are under way at once.
  for edit search in searches {
    for edit trials in search.groups {
      trials.low.start_year(caps)
      trials.high.start_year(caps)
    }
  }

  for lane, edit search in searches {
    first_stay = search.settled
    if first_stay == search.stays.size { continue }
    group_count = Int(max(reading.gap_count[lane], 1)).ceil_div(lanes)
    for _ in search.groups.size..group_count { search.add_group(lane, caps, real) }

    for edit trials in search.groups {
      search.settled =
        trials.advance(edit search.stays, first_stay, lane, start, caps, reading, real)
    }
  }
}

simd fn Search.add_group(edit self, lane: Lane, caps: Caps, real: Estimated) {
  earlier_gaps = u32(@groups.size * lanes)
  var numbers = [u32(0); lanes]
  for k in 0..lanes { numbers[k] = earlier_gaps + u32(k) + 1 }
  @groups.push(Trials {
    numbers,
    labels: [no_label; lanes],
    low: Track(real.low_start, lane, caps),
    high: Track(real.high_start, lane, caps),
  })
}

// Returns how many stays have ended by the end of the year.
inline fn Trials.advance(
  edit self,
  edit stays: [Stay],
  first_stay: Size,
  lane: Lane,
  start: Start,
  caps: Caps,
  reading: Reading,
  real: Estimated,
) -> Size {
  claim keeps_months(stays, old stays)

  var changes = u64(reading.changes[lane]), next_stay = first_stay
  var stay_end = stays[next_stay].months.end
  while changes != 0 {
    at = masks.first_set_bit(changes)
    changes = masks.clear_first_set_bit(changes)
    end = min(masks.first_set_bit(changes), 12)
    @grant(reading, lane, start, at, end - 1, caps)
    months = u32(end - at)
    @low.add_overpaid(real.low_rest[at][lane], months)
    @high.add_overpaid(real.high_rest[at][lane], months)
    if start + end != stay_end { continue }

    edit stay = stays[next_stay]
    stay.doubt_end = real.doubt_ends[end - 1][lane]
    @settle(edit stay, real.low[end - 1].overpaid[lane], real.high[end - 1].overpaid[lane])
    next_stay += 1
    if next_stay == stays.size { break }
    stay_end = stays[next_stay].months.end
  }

  next_stay
}

// Weighs the trials for a stay that has ended. Groups come in order, so the highest number
// wins a tie.
inline fn Trials.settle(edit self, edit stay: Stay, above_low: u64, above_high: u64) {
  (real_low, real_high, doubt_end) = (Int(above_low), Int(above_high), stay.doubt_end)
  var stakes: Totals = [0; lanes]
  for k in 0..lanes {
    stakes[k] = max(real_low - @low.overpaid[k], @high.overpaid[k] - real_high)
  }

  best = largest(stakes)
  in_time = masks.bitmask_x16(k => evidence.begins_before(@labels[k], doubt_end))
  winners = in_time & masks.bitmask_x16(k => stakes[k] == best)
  is_better = (winners != 0) & (best >= stay.best_stake)
  winner = @numbers[0] - 1 + u32(Int(winners).bit_width())
  stay.best_gap = if is_better { winner } else { stay.best_gap }
  stay.best_stake = max(stay.best_stake, best)
  for k in 0..lanes {
    (@low.overpaid[k], @high.overpaid[k]) = (real_low, real_high)
  }
}

inline fn largest(values: Totals) -> Int {
  var eight = [0; 8], four = [0; 4]
  for k in 0..8 { eight[k] = max(values[k], values[k + 8]) }
  for k in 0..4 { four[k] = max(eight[k], eight[k + 4]) }
  max(max(four[0], four[1]), max(four[2], four[3]))
}
