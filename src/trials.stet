// Tries one apartment's missing documents, 16 at a time, each in its own lane. These are the same
// trials as in leads.stet. But a claim depends on when each cent was overcharged, so they keep
// every month's totals, and can't skip any.
import ./block { Block, Overpaid }
import ./charges { Charge, Level, as_cents }
import ./evidence { Label, Number, Place, Reading, label_of }
import ./money { no_limit }
import ./rules { Month, Year }
import ./sweep { Asks, Lane, Outcome, Row, lanes }

// Either the gaps that follow the first so many, or up to 16 charges.
pub type Batch = gaps(earlier: Number) | charges([Charge])

// Returns the labels of the gaps in the first so many rule years, in the order of their numbers.
pub fn labels_of(group: Block, lane: Lane, year_count: Size) -> List<Label> {
  var labels = List.filled(Int(group.readings[year_count - 1].gap_count[lane]), Label(0))
  for year in 0..year_count {
    for at in 0..12 {
      gaps = group.readings[year].gaps[at]
      (fixing, unseen, notice) = (gaps.fixing[lane], gaps.unseen[lane], gaps.notice[lane])
      if fixing != 0 { labels[Int(fixing) - 1] = gaps.fixing_label[lane] }
      if unseen != 0 { labels[Int(unseen) - 1] = gaps.unseen_label[lane] }
      if notice != 0 { labels[Int(notice) - 1] = label_of(:notice, 12 * year, at) }
    }
  }

  labels
}

// Fills `overpaid` with each trial's totals as each month ends, for as many years as it has room.
pub simd fn run(group: Block, lane: Lane, years: [Year], batch: Batch, edit overpaid: [Overpaid]) {
  var least = [Asks {}; 12], most = [Asks {}; 12], paid: [Row; 12] = [[0; lanes]; 12]
  var low = [Outcome {}; 12], high = [Outcome {}; 12]
  for year in 0..overpaid.size / 12 {
    reading = group.readings[year]
    for at in 0..12 {
      paid[at] = [reading.known_paid[at][lane]; lanes]
      (least[at], most[at]) = match batch {
        :gaps(earlier) => gap_asks(reading, at, lane, earlier)
        :charges(own) => charge_asks(reading, at, lane, own, group.levels[lane], 12 * year + at)
      }
    }

    (low_start, high_start) = (low[11], high[11])
    sweep.sweep([years[year].caps], low_start, least, paid, edit low)
    sweep.sweep([years[year].caps], high_start, most, paid, edit high)
    for at in 0..12 {
      overpaid[12 * year + at] = Overpaid { low: low[at].overpaid, high: high[at].overpaid }
    }
  }
}

// Returns what a month asks for if each lane's gap says the most, and if it says the least.
inline fn gap_asks(reading: Reading, at: Place, lane: Lane, earlier: Number) -> (Asks, Asks) {
  (least, most, gaps) = (reading.least[at], reading.most[at], reading.gaps[at])
  var low = spread(least, lane), high = spread(most, lane)
  for k in 0..lanes {
    number = earlier + u32(k) + 1
    if number == gaps.fixing[lane] {
      (low.base[k], low.lease[k]) = (most.base[lane], most.lease[lane])
      (high.base[k], high.lease[k]) = (least.base[lane], least.lease[lane])
    }

    if number == gaps.notice[lane] {
      (low.notice[k], high.notice[k]) = (gaps.most_seen[lane], gaps.most_without_notice[lane])
    } else if number == gaps.unseen[lane] {
      (low.notice[k], high.notice[k]) = (no_limit, gaps.most_seen[lane])
    }
  }

  (low, high)
}

// The same, for a charge in each lane.
inline fn charge_asks(
  reading: Reading,
  at: Place,
  lane: Lane,
  own: [Charge],
  levels: [Level],
  month: Month,
) -> (Asks, Asks) {
  var low = spread(reading.least[at], lane), high = spread(reading.most[at], lane)
  for k, charge in own {
    if not (charge.start <= month < charge.most.end) { continue }
    level = levels[levels.partition_point(each => each.month <= month) - 1]
    swing = Int(charge.most.amount) - charge.least.amount_in(month)
    (low.charge[k], high.charge[k]) = (as_cents(level.least + swing), as_cents(level.most - swing))
  }

  (low, high)
}

// Returns what one lane asks for, in every lane.
inline fn spread(asks: Asks, lane: Lane) -> Asks {
  Asks {
    base: [asks.base[lane]; lanes],
    notice: [asks.notice[lane]; lanes],
    lease: [asks.lease[lane]; lanes],
    charge: [asks.charge[lane]; lanes],
  }
}
