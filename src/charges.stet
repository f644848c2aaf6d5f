// One apartment's temporary charges, and what they add up to in each month.
import ./money { Cents, no_limit }
import ./rules { Month, Rules }

// Asks for `amount` in each month from the charge's start up to `end`.
pub data Reading { amount: Cents, end: Month }

pub inline fn Reading.amount_in(self, month: Month) -> Cents {
  if month < @end { @amount } else { 0 }
}

// The least and the most that one charge could ask for.
pub data Charge { start: Month, least: Reading, most: Reading }

// A charge whose end is lost may have lasted one month, or as long as the rules let it.
pub fn Charge.new(start: Month, amount: Cents?, end: Month?, local_rules: Rules) -> Charge {
  claim result.start == start
  claim result.least.end <= result.most.end <= start + local_rules.years[start / 12].charge_months
  claim if end is some(approved) { result.most.end <= approved }

  latest = min(start + local_rules.year_of(start).charge_months, local_rules.month_count())
  Charge {
    start,
    least: Reading { amount: amount else 0, end: min(end else (start + 1), latest) },
    most: Reading { amount: amount else no_limit, end: min(end else latest, latest) },
  }
}

// Whether a missing detail could change what the charge asks for. A charge from a year that allows
// none has no months, and so asks for nothing.
pub fn Charge.is_gap(self) -> Bool { @least != @most and @start < @most.end }

// The least and the most that all the charges ask for, from `month` until the next level.
pub data Level { month: Month, least: Int, most: Int }

// Replaces `levels` with one for each time that a charge begins or could end, in order. Of several
// in one month, the last is the one that holds.
pub fn add_up(charges: [Charge], edit levels: List<Level>) {
  levels.clear()
  for charge in charges {
    (least, most) = (Int(charge.least.amount), Int(charge.most.amount))
    levels.push(Level { month: charge.start, least, most })
    if charge.least.end == charge.most.end {
      levels.push(Level { month: charge.most.end, least: -least, most: -most })
    } else {
      levels.push(Level { month: charge.least.end, least: -least, most: 0 })
      levels.push(Level { month: charge.most.end, least: 0, most: -most })
    }
  }

  // So far each level is only a change. The sort is stable, so no charge ends before it begins.
  levels.sort_by(level => level.month)
  for at in 1..levels.size {
    levels[at].least += levels[at - 1].least
    levels[at].most += levels[at - 1].most
  }
}

// No year's limit on charges is above `no_limit`, so a higher total comes to the same.
pub inline fn as_cents(total: Int) -> Cents { u32(min(total, no_limit)) }
