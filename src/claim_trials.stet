// Tries one apartment's missing documents for its claims, 16 at a time, each in its own lane. The
// trials mean the same as a ledger's, but can't share their code. A claim depends on when each cent
// was overcharged, so these keep every month's totals, while those get their speed by skipping
// months.
import ./block { Block }
import ./charges { Charge, Level, are_totals, have_begun }
import ./evidence { Label, GapNumber, Place, Reading, label_of, names }
import ./folder { Folder }
import ./gaps { gap_count, high_trial, high_with, low_trial, low_with }
import ./history { Ask }
import ./ledger_trials
import ./money { no_limit }
import ./overpaid { Overpaid, has_totals }
import ./rules { Month, Year }
import ./sweep { Asks, Lane, Outcome, Row, lanes }

// Either the gaps that follow the first so many, or up to 16 charges.
pub type Documents = gaps(earlier: GapNumber) | charges([Charge])

// What's asked for in one lane's trial. A lane with no charge has the real estimates.
pub spec fn Documents.low(self, folder: Folder, k: Lane) -> [Ask] {
  match self {
    :gaps(earlier) => low_trial(folder, earlier + k + 1)
    :charges(own) => if k < own.size { low_with(folder, own[k]) } else { folder.least() }
  }
}

pub spec fn Documents.high(self, folder: Folder, k: Lane) -> [Ask] {
  match self {
    :gaps(earlier) => high_trial(folder, earlier + k + 1)
    :charges(own) => if k < own.size { high_with(folder, own[k]) } else { folder.most() }
  }
}

// Returns the labels of the gaps in the first so many rule years, in the order of their numbers.
pub fn labels_of(group: Block, lane: Lane, year_count: Size) -> List<Label> {
  spec folder = group.folder(lane)
  proved require group.is_advanced(folder.years), year_count <= folder.years.size
  claim result.size == gap_count(folder, 12 * year_count)
  claim every at, label in result { names(label, folder, at + 1) }

  var labels = List.filled(Int(group.readings[year_count - 1].gap_count[lane]), Label(0))
  for year in 0..year_count {
    invariant are_named(labels, folder, 12 * year)

    for at in 0..12 {
      invariant are_named(labels, folder, 12 * year + at)

      (gaps, label) = (group.readings[year].gaps[at], label_of(:notice, 12 * year, at))
      prove group.readings[year].shows_gaps(at, lane, folder, 12 * year + at)
      proof ledger_trials.new_gaps_bear(folder, 12 * year, at)
      (fixing, unseen, notice) = (gaps.fixing[lane], gaps.unseen[lane], gaps.notice[lane])
      if fixing != 0 { labels[Int(fixing) - 1] = gaps.fixing_label[lane] }
      if unseen != 0 { labels[Int(unseen) - 1] = gaps.unseen_label[lane] }
      if notice != 0 { labels[Int(notice) - 1] = label }
    }
  }

  labels
}

spec fn are_named(labels: [Label], folder: Folder, months: Int) -> Bool {
  every at in 0..min(labels.size, gap_count(folder, months)) { names(labels[at], folder, at + 1) }
}

pub spec fn are_tried(overpaid: [Overpaid], folder: Folder, chosen: Documents) -> Bool {
  every k: Lane {
    has_totals(overpaid, :low, k, folder, chosen.low(folder, k), overpaid.size)
      and has_totals(overpaid, :high, k, folder, chosen.high(folder, k), overpaid.size)
  }
}

// Fills `overpaid` with each trial's totals as each month ends, for as many years as it has room.
pub simd fn run(
  group: Block,
  lane: Lane,
  years: [Year],
  chosen: Documents,
  edit overpaid: [Overpaid],
) {
  spec folder = group.folder(lane)
  proved require group.is_advanced(years), not folder.stays.is_empty()
  proved require overpaid.size % 12 == 0, overpaid.size <= folder.month_count()
  claim are_tried(overpaid, folder, chosen)

  var least = [Asks {}; 12], most = [Asks {}; 12], paid: [Row; 12] = [[0; lanes]; 12]
  var low = [Outcome {}; 12], high = [Outcome {}; 12]
  for year in 0..overpaid.size / 12 {
    invariant every k: Lane {
      low[11].carries_on(k, folder, chosen.low(folder, k), 12 * year)
        and high[11].carries_on(k, folder, chosen.high(folder, k), 12 * year)
        and has_totals(overpaid, :low, k, folder, chosen.low(folder, k), 12 * year)
        and has_totals(overpaid, :high, k, folder, chosen.high(folder, k), 12 * year)
    }

    reading = group.readings[year]
    for at in 0..12 {
      invariant every done in 0..at {
        every k: Lane {
          least[done].get(k) == chosen.low(folder, k)[12 * year + done]
            and most[done].get(k) == chosen.high(folder, k)[12 * year + done]
            and paid[done][k] == folder.paid(12 * year + done)
        }
      }

      month = 12 * year + at
      paid[at] = [reading.known_paid[at][lane]; lanes]
      (least[at], most[at]) = match chosen {
        :gaps(earlier) =>
          gap_asks(reading, at, lane, earlier, proof_only(folder), proof_only(month))
        :charges(own) =>
          charge_asks(reading, at, lane, own, group.levels[lane], month, proof_only(folder))
      }
    }

    (low_start, high_start) = (copy low[11], copy high[11])
    sweep.sweep(years[year].caps, low_start, least, paid, edit low)
    sweep.sweep(years[year].caps, high_start, most, paid, edit high)
    prove every k: Lane {
      every at in 0..12 {
        low[at].follows(k, folder, chosen.low(folder, k), 12 * year + at)
          and high[at].follows(k, folder, chosen.high(folder, k), 12 * year + at)
      }
    } by {
      sweep.year_continues(folder, chosen.low(folder, k), year, low_start, least, paid, low, k)
      sweep.year_continues(folder, chosen.high(folder, k), year, high_start, most, paid, high, k)
    }

    for at in 0..12 {
      overpaid[12 * year + at] = Overpaid { low: low[at].overpaid, high: high[at].overpaid }
    }
  }
}

// Returns what a month asks for if each lane's gap says the most, and if it says the least.
inline fn gap_asks(
  reading: Reading,
  at: Place,
  lane: Lane,
  earlier: GapNumber,
  folder: ProofOnly<Folder>,
  month: ProofOnly<Int>,
) -> (Asks, Asks) {
  proved require 0 <= month < folder.month_count()
  proved require reading.shows(at, lane, folder, month), reading.shows_gaps(at, lane, folder, month)
  claim every k: Lane {
    result.0.get(k) == low_trial(folder, earlier + k + 1)[month]
      and result.1.get(k) == high_trial(folder, earlier + k + 1)[month]
  }

  (least, most, gaps) = (reading.least[at], reading.most[at], reading.gaps[at])
  var low = spread(least, lane), high = spread(most, lane)
  for k in 0..lanes {
    number = earlier + u32(k) + 1
    if number == gaps.fixing[lane] {
      (low.base[k], low.lease[k]) = (most.base[lane], most.lease[lane])
      (high.base[k], high.lease[k]) = (least.base[lane], least.lease[lane])
    }

    if number == gaps.notice[lane] {
      (low.notice[k], high.notice[k]) = (gaps.most_seen[lane], gaps.most_without_notice[lane])
    } else if number == gaps.unseen[lane] {
      (low.notice[k], high.notice[k]) = (no_limit, gaps.most_seen[lane])
    }
  }

  (low, high)
}

// The same, for a charge in each lane.
inline fn charge_asks(
  reading: Reading,
  at: Place,
  lane: Lane,
  own: [Charge],
  levels: [Level],
  month: Month,
  folder: ProofOnly<Folder>,
) -> (Asks, Asks) {
  spec chosen = Documents.charges(own)
  proved require month < folder.month_count(), reading.shows(at, lane, folder, month)
  proved require are_totals(levels, folder.charges)
  claim every k: Lane {
    result.0.get(k) == chosen.low(folder, k)[month]
      and result.1.get(k) == chosen.high(folder, k)[month]
  }

  var low = spread(reading.least[at], lane), high = spread(reading.most[at], lane)
  for k, charge in own {
    invariant every other: Lane {
      low.get(other) == (if other < k { chosen.low(folder, other) } else { folder.least() })[month]
        and high.get(other)
          == (if other < k { chosen.high(folder, other) } else { folder.most() })[month]
    }

    if not (charge.start <= month < charge.most.end) { continue }
    level = levels[levels.partition_point(each => each.month <= month) - 1]
    (low.charge[k], high.charge[k]) = charge.tried_in(month, level)
  }

  (low, high)
}

// Returns what one lane asks for, in every lane.
inline fn spread(asks: Asks, lane: Lane) -> Asks {
  Asks {
    base: [asks.base[lane]; lanes],
    notice: [asks.notice[lane]; lanes],
    lease: [asks.lease[lane]; lanes],
    charge: [asks.charge[lane]; lanes],
  }
}
