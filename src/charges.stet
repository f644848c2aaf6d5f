// One apartment's temporary charges, and what they add up to in each month.
import ./money { Cents, no_limit }
import ./rules { Month, Rules }

// The least or the most that a charge could be. It asks for `amount` in each month from the
// charge's start up to `end`.
pub data Extreme { amount: Cents, end: Month }

pub inline fn Extreme.amount_in(self, month: Month) -> Cents {
  if month < @end { @amount } else { 0 }
}

// The least and the most that one charge could ask for.
pub type Charge {
  pub readonly start: Month,
  pub readonly least: Extreme,
  pub readonly most: Extreme,
}
  claim @start <= @least.end <= @most.end and @least.amount <= @most.amount

pub spec fn Charge.least_in(self, month: Int) -> Int {
  if @start <= month < @least.end { @least.amount } else { 0 }
}

pub spec fn Charge.most_in(self, month: Int) -> Int {
  if @start <= month < @most.end { @most.amount } else { 0 }
}

// A charge whose end is lost may have lasted one month, or as long as the rules let it.
pub fn Charge.new(start: Month, amount: Cents?, end: Month?, local_rules: Rules) -> Charge {
  require start < local_rules.month_count(), end is not some(after_last) or start < after_last
  claim result.start == start
  claim result.least.end <= result.most.end <= start + local_rules.years[start / 12].charge_months
  claim if end is some(approved) { result.most.end <= approved }

  // Whatever the lost details were, each month's true charge is between the two extremes.
  spec longest = local_rules.years[start / 12].charge_months
  claim every true_amount: Cents {
    every true_end: Month {
      if (amount else true_amount) == true_amount
          and (end else true_end) == true_end
          and start < true_end {
        every month in 0..local_rules.month_count() {
          charged = if start <= month < min(true_end, start + longest) { true_amount } else { 0 }
          result.least_in(month) <= charged <= result.most_in(month)
        }
      }
    }
  }

  // The extremes differ only in what's lost, so they put no more money in doubt than they have to.
  claim if amount is some(known) { result.least.amount == known and result.most.amount == known }
  claim if end is not none { result.least.end == result.most.end }
  claim result.least.end > start or longest == 0

  latest = min(start + local_rules.year_of(start).charge_months, local_rules.month_count())
  Charge {
    start,
    least: Extreme { amount: amount else 0, end: min(end else (start + 1), latest) },
    most: Extreme { amount: amount else no_limit, end: min(end else latest, latest) },
  }
}

// Whether a missing detail could change what the charge asks for. A charge from a year that allows
// none has no months, and so asks for nothing.
pub fn Charge.is_gap(self) -> Bool { @least != @most and @start < @most.end }

// The least and the most that all the charges ask for, from `month` until the next level.
pub data Level { month: Month, least: Int, most: Int }

pub spec fn least_total(charges: [Charge], month: Int) -> Int {
  claim result >= 0

  charges.sum(charge => charge.least_in(month))
}

pub spec fn most_total(charges: [Charge], month: Int) -> Int {
  claim result >= least_total(charges, month)

  charges.sum(charge => charge.most_in(month))
}

// Whether just the first `count` of the levels have begun by this month.
pub spec fn have_begun(levels: [Level], count: Int, month: Int) -> Bool {
  0 <= count <= levels.size
    and (count == 0 or levels[count - 1].month <= month)
    and (count == levels.size or month < levels[count].month)
}

// Whether the levels are in order, and the latest to have begun always has that month's totals.
pub spec fn are_totals(levels: [Level], charges: [Charge]) -> Bool {
  is_in_order(levels) and every count in 0..levels.size + 1 {
    every month: Month {
      if have_begun(levels, count, month) {
        least_total(charges, month) == (if count == 0 { 0 } else { levels[count - 1].least })
          and most_total(charges, month) == (if count == 0 { 0 } else { levels[count - 1].most })
      }
    }
  }
}

spec fn is_in_order(levels: [Level]) -> Bool {
  every later in 0..levels.size {
    every at in 0..later { levels[at].month <= levels[later].month }
  }
}

// Replaces `levels` with one for each time that a charge begins or could end, in order. Of several
// in one month, the last is the one that holds.
pub fn add_up(charges: [Charge], edit levels: List<Level>) {
  claim are_totals(levels, charges), levels.is_empty() == charges.is_empty()

  levels.clear()
  for done, charge in charges {
    invariant every month: Month { are_changes(levels, charges[..done], month) }

    (least, most) = (Int(charge.least.amount), Int(charge.most.amount))
    levels.push(Level { month: charge.start, least, most })
    if charge.least.end == charge.most.end {
      levels.push(Level { month: charge.most.end, least: -least, most: -most })
    } else {
      levels.push(Level { month: charge.least.end, least: -least, most: 0 })
      levels.push(Level { month: charge.most.end, least: 0, most: -most })
    }
  }

  // So far each level is only a change. The sort is stable, so no charge ends before it begins.
  levels.sort_by(level => level.month)
  spec changes = levels
  prove every month: Month { are_changes(changes, charges, month) }
  for at in 1..levels.size {
    invariant levels.size == changes.size
    invariant every k in 0..levels.size { levels[k].month == changes[k].month }
    invariant every k in at..levels.size { levels[k] == changes[k] }
    invariant every k in 0..min(at, levels.size) {
      levels[k].least == changes[..k + 1].sum(level => level.least)
        and levels[k].most == changes[..k + 1].sum(level => level.most)
    }

    levels[at].least += levels[at - 1].least
    levels[at].most += levels[at - 1].most
  }

  prove every count in 0..levels.size + 1 {
    every month: Month {
      if have_begun(changes, count, month) {
        least_total(charges, month) == changes[..count].sum(level => level.least)
          and most_total(charges, month) == changes[..count].sum(level => level.most)
      }
    }
  } by {
    first_changes_add_up(changes, charges, count, month)
  }
}

// Returns the totals for a month of this charge's, if it's found: the least if it says the most,
// and the most if it says the least. `level` is that month's.
pub inline fn Charge.tried_in(self, month: Month, level: Level) -> (Cents, Cents) {
  swing = Int(@most.amount) - @least.amount_in(month)
  (as_cents(level.least + swing), as_cents(level.most - swing))
}

// No year's limit on charges is above `no_limit`, so a higher total comes to the same.
pub inline fn as_cents(total: Int) -> Cents { u32(min(total, no_limit)) }

// Whether the changes up to this month add up to its totals.
spec fn are_changes(changes: [Level], charges: [Charge], month: Int) -> Bool {
  least_total(charges, month)
      == changes.sum(level => if level.month <= month { level.least } else { 0 })
    and most_total(charges, month)
      == changes.sum(level => if level.month <= month { level.most } else { 0 })
}

proof fn first_changes_add_up(changes: [Level], charges: [Charge], count: Int, month: Int) {
  require is_in_order(changes),
    are_changes(changes, charges, month),
    have_begun(changes, count, month)
  claim least_total(charges, month) == changes[..count].sum(level => level.least)
  claim most_total(charges, month) == changes[..count].sum(level => level.most)

  (begun, later) = (changes[..count], changes[count..])
  prove every level in begun { level.month <= month }
  prove every level in later { level.month > month }
  sum_join(begun, later, level => if level.month <= month { level.least } else { 0 })
  sum_join(begun, later, level => if level.month <= month { level.most } else { 0 })
}
