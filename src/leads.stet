// Finds the missing document that matters most to each household, by trying them all. A trial
// supposes that one document is found, and moves each estimate as far toward the other as it could.
// The two estimates never read each other, so one trial tries both extremes.
//
// Here the lanes hold one apartment's trials, so that they can skip the months when nothing
// changes.
import masks
import ./estimate { Caps }
import ./evidence { Kind, Label, Number, Place, Reading, Start, label_of }
import ./money { Cents, excess, no_limit }
import ./rules { Span }
import ./sweep { Asks, Estimates, Lane, Outcome, Row, lanes }

// `stake` is the most money that the document could make definite, or else clear, by itself.
pub data Lead { kind: Kind, months: Span, stake: Int }

// A tie goes to the more recent document, which is likelier to turn up, and then to the first kind.
pub fn better(held: Lead?, other: Lead) -> Lead {
  claim result == other or result == held
  claim result.stake >= other.stake and if held is some(lead) { result.stake >= lead.stake }

  best = held else return other
  if other.rank() > best.rank() { other } else { best }
}

fn Lead.rank(self) -> (Int, Int, Int) { (@stake, @months.start, -Int(@kind)) }

// Both estimates of each apartment through one rule year. `doubt_ends` has the month after the
// latest with money in doubt.
pub data Estimated {
  low_start: Outcome = Outcome {},
  high_start: Outcome = Outcome {},
  low: [Outcome; 12] = [Outcome {}; 12],
  high: [Outcome; 12] = [Outcome {}; 12],
  doubt_ends: [[u32; lanes]; 12] = [[0; lanes]; 12],
}

// A household's stay, and how things stood at its end. The two totals include earlier households.
pub data Stay {
  months: Span,
  above_low: u64 = 0,
  above_high: u64 = 0,
  doubt_end: u32 = 0,
  best_gap: Number = 0,
  best_stake: u64 = 0,
}

// One estimate in each of 16 trials. Each stay begins with `overpaid` at the real estimate's total.
data Track { rent: Row, overpaid: [u64; lanes] }

fn Track.new(start: Outcome, lane: Lane) -> Track {
  Track { rent: [start.rent[lane]; lanes], overpaid: [start.overpaid[lane]; lanes] }
}

// No month begins more than three gaps.
type Count = u32 where it <= 3 * 12 * 10_000

// Until its gap begins, a trial follows the real estimates and has no label.
data Trials { low: Track, high: Track, labels: [Label; lanes] = [no_label; lanes] }

const no_label = u32.max_value()

// One apartment's search. The first `settled` of its stays have ended.
pub type Search {
  pub readonly stays: List<Stay> = [],
  settled: Size = 0,
  groups: List<Trials> = [],
}

pub fn Search.new() -> Search { Search {} }

pub fn Search.clear(edit self) {
  @stays.clear()
  @groups.clear()
  @settled = 0
}

pub inline fn Search.add_stay(edit self, months: Span) { @stays.push(Stay { months }) }

// Returns the best of the gaps that begin before the stay's doubt ends, leaving charges aside.
pub fn Search.lead(self, stay: Stay) -> Lead? {
  if stay.best_gap == 0 { return none }
  at = Int(stay.best_gap) - 1
  label = @groups[at / lanes].labels[at % lanes]
  Lead {
    kind: evidence.kind_of(label),
    months: evidence.months_of(label),
    stake: Int(stay.best_stake),
  }
}

// Takes the apartment's trials through the rule year that begins with `start`.
pub simd fn Search.advance(
  edit self,
  lane: Lane,
  start: Start,
  caps: Caps,
  reading: Reading,
  real: Estimated,
) {
  first_stay = @settled
  if first_stay == @stays.size { return }
  while @groups.size * lanes < max(reading.gap_count[lane], 1) {
    @groups.push(Trials { low: Track(real.low_start, lane), high: Track(real.high_start, lane) })
  }

  for group, edit trials in @groups {
    earlier_gaps = Count(u32(group * lanes))
    var numbers = [u32(0); lanes]
    for k in 0..lanes { numbers[k] = earlier_gaps + u32(k) + 1 }

    var low = estimates_from(trials.low.rent, caps), high = estimates_from(trials.high.rent, caps)
    var above_low = trials.low.overpaid, above_high = trials.high.overpaid, labels = trials.labels
    var changes = u64(reading.changes[lane]), next_stay = first_stay
    var stay_end = @stays[next_stay].months.end
    while changes != 0 {
      at = masks.first_set_bit(changes)
      changes = masks.clear_first_set_bit(changes)
      end = min(masks.first_set_bit(changes), 12)
      take_label(edit labels, numbers, reading, lane, start, at, end - 1)
      grant(edit low, edit high, numbers, reading, lane, at, caps)
      (paid, months) = (reading.known_paid[at][lane], u32(end - at))
      add_overpaid(edit above_low, low, reading.least[at].charge[lane], caps, paid, months)
      add_overpaid(edit above_high, high, reading.most[at].charge[lane], caps, paid, months)
      if start + end != stay_end { continue }

      edit stay = @stays[next_stay]
      stay.above_low = real.low[end - 1].overpaid[lane]
      stay.above_high = real.high[end - 1].overpaid[lane]
      stay.doubt_end = real.doubt_ends[end - 1][lane]
      stay.weigh(earlier_gaps, labels, above_low, above_high)
      (above_low, above_high) = ([stay.above_low; lanes], [stay.above_high; lanes])
      next_stay += 1
      if next_stay == @stays.size { break }
      stay_end = @stays[next_stay].months.end
    }

    trials.low = Track { rent: low.rent, overpaid: above_low }
    trials.high = Track { rent: high.rent, overpaid: above_high }
    trials.labels = labels
    @settled = next_stay
  }
}

// Labels the trials whose gaps bear on the months from `at` to `last`.
inline fn take_label(
  edit labels: [Label; lanes],
  numbers: [Number; lanes],
  reading: Reading,
  lane: Lane,
  start: Start,
  at: Place,
  last: Place,
) {
  (gaps, last_gaps) = (reading.gaps[at], reading.gaps[last])
  (unseen, notice, fixing) = (gaps.unseen[lane], gaps.notice[lane], gaps.fixing[lane])
  (unseen_label, fixing_label) = (last_gaps.unseen_label[lane], last_gaps.fixing_label[lane])
  notice_label = label_of(:notice, start, at)
  for k in 0..lanes {
    labels[k] = if numbers[k] == unseen { unseen_label } else { labels[k] }
    labels[k] = if numbers[k] == notice { notice_label } else { labels[k] }
    labels[k] = if numbers[k] == fixing { fixing_label } else { labels[k] }
  }
}

// Grants what one month asks for, with each trial's own gap at its other extreme.
inline fn grant(
  edit low: Estimates,
  edit high: Estimates,
  numbers: [Number; lanes],
  reading: Reading,
  lane: Lane,
  at: Place,
  caps: Caps,
) {
  (least, most, gaps) = (reading.least[at], reading.most[at], reading.gaps[at])
  (unseen, notice, fixing) = (gaps.unseen[lane], gaps.notice[lane], gaps.fixing[lane])
  (least_notice, most_notice) = (least.notice[lane], most.notice[lane])
  (most_seen, most_without_notice) = (gaps.most_seen[lane], gaps.most_without_notice[lane])
  (least_lease, most_lease) = (least.lease[lane], most.lease[lane])
  var low_asks = Asks {}, high_asks = Asks {}
  for k in 0..lanes {
    low_seen = if numbers[k] == notice { most_seen } else { least_notice }
    high_seen = if numbers[k] == notice { most_without_notice } else { most_notice }
    low_asks.notice[k] = if numbers[k] == unseen { no_limit } else { low_seen }
    high_asks.notice[k] = if numbers[k] == unseen { most_seen } else { high_seen }
    low_asks.lease[k] = if numbers[k] == fixing { most_lease } else { least_lease }
    high_asks.lease[k] = if numbers[k] == fixing { least_lease } else { most_lease }
  }

  low.grant(low_asks)
  high.grant(high_asks)

  (least_base, most_base) = (least.base[lane], most.base[lane])
  if most_base == 0 { return }
  for k in 0..lanes {
    low_asks.base[k] = if numbers[k] == fixing { most_base } else { least_base }
    high_asks.base[k] = if numbers[k] == fixing { least_base } else { most_base }
  }

  low.fix_bases(low_asks, caps)
  high.fix_bases(high_asks, caps)
}

inline fn estimates_from(rents: Row, caps: Caps) -> Estimates {
  var estimates = Estimates { rent: rents, notice_ceiling: rents, lease_ceiling: rents }
  estimates.start_year(caps)
  estimates
}

inline fn add_overpaid(
  edit totals: [u64; lanes],
  estimates: Estimates,
  charges: Cents,
  caps: Caps,
  paid: Cents,
  months: u32,
) {
  var over: Row = [0; lanes]
  for k in 0..lanes {
    over[k] = excess(paid, estimates.get(k).allowed(charges, caps))
  }

  for k in 0..lanes { totals[k] += u64(over[k]) * u64(months) }
}

// Groups come in order, so a tie goes to the highest number.
inline fn Stay.weigh(
  edit self,
  earlier_gaps: Count,
  labels: [Label; lanes],
  above_low: [u64; lanes],
  above_high: [u64; lanes],
) {
  (real_low, real_high, doubt_end) = (@above_low, @above_high, @doubt_end)
  var stakes = [u64(0); lanes], best: u64 = 0
  for k in 0..lanes {
    stakes[k] = max(real_low - above_low[k], above_high[k] - real_high)
  }

  for k in 0..lanes { best = max(best, stakes[k]) }
  in_time = masks.bitmask_x16(k => evidence.begins_before(labels[k], doubt_end))
  winners = in_time & masks.bitmask_x16(k => stakes[k] == best)
  is_better = (winners != 0) & (best >= @best_stake)
  @best_gap = if is_better { earlier_gaps + u32(Int(winners).bit_width()) } else { @best_gap }
  @best_stake = max(@best_stake, best)
}
