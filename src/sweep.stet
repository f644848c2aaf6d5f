// The vector loop. It advances one estimate for 16 apartments at a time, each in its own lane, and
// compares it with what was paid.
import masks
import ./estimate { Caps, Estimate }
import ./folder { Folder }
import ./history { Ask, Base, after_month, allowed_in, estimate_after, with_base }
import ./money { Cents, excess }

pub const lanes = 16

pub type Lane = Int where 0 <= it < lanes
pub type Row = [Cents; lanes]

// What the papers ask for in one month. Zeros ask for nothing.
pub data Asks {
  base: [Base; lanes] = [0; lanes],
  notice: Row = [0; lanes],
  lease: Row = [0; lanes],
  charge: Row = [0; lanes],
}

pub spec fn Asks.get(self, lane: Lane) -> Ask {
  Ask { base: @base[lane], notice: @notice[lane], lease: @lease[lane], charge: @charge[lane] }
}

// Where things stand at the end of one month.
pub data Outcome {
  rent: Row = [0; lanes],
  allowed: Row = [0; lanes],            // This is the rent with its charges.
  overpaid: [u64; lanes] = [0; lanes],  // This is a running total since the first rule year.
}

// An Estimate for each lane, stored a field at a time so that each field is a vector.
data Estimates { rent: Row, notice_ceiling: Row, lease_ceiling: Row }

inline fn Estimates.get(self, lane: Lane) -> Estimate {
  Estimate {
    rent: @rent[lane],
    notice_ceiling: @notice_ceiling[lane],
    lease_ceiling: @lease_ceiling[lane],
  }
}

inline fn Estimates.set(edit self, lane: Lane, value: Estimate) {
  @rent[lane] = value.rent
  @notice_ceiling[lane] = value.notice_ceiling
  @lease_ceiling[lane] = value.lease_ceiling
}

inline fn Estimates.start_year(edit self, caps: Caps) {
  claim every lane: Lane {
    @get(lane) == Estimate.starting_at((old self).rent[lane], caps)
  }

  for lane in 0..lanes { @set(lane, Estimate.starting_at(@rent[lane], caps)) }
}

inline fn Estimates.grant(edit self, asks: Asks) {
  claim every lane: Lane {
    @get(lane) == (old self).get(lane).after(asks.notice[lane], asks.lease[lane])
  }

  for lane in 0..lanes {
    @set(lane, @get(lane).after(asks.notice[lane], asks.lease[lane]))
  }
}

inline fn Estimates.fix_bases(edit self, asks: Asks, caps: Caps) {
  claim every lane: Lane {
    @get(lane) == with_base((old self).get(lane), asks.base[lane], caps)
  }

  // Few months have a base rent in any lane, and new ceilings cost more than the rest of a month.
  if masks.bitmask_x16(lane => asks.base[lane] != 0) == 0 { return }

  for lane in 0..lanes {
    base = asks.base[lane]
    fixed = Estimate.starting_at(max(base, 1) - 1, caps)
    @set(lane, if base == 0 { @get(lane) } else { fixed })
  }
}

// What one lane's estimate would be by itself after this many months of a rule year.
spec fn alone(caps: Caps, rents: Row, asks: [Asks], lane: Lane, months: Int) -> Estimate {
  month = months - 1
  if not (0 <= month < asks.size) {
    return Estimate { rent: rents[lane], notice_ceiling: rents[lane], lease_ceiling: rents[lane] }
  }

  before = alone(caps, rents, asks, lane, month)
  after_month(before, asks[month].get(lane), caps, month == 0)
}

spec fn is_right(caps: Caps, rents: Row, asks: [Asks], month: Size, outcome: Outcome) -> Bool {
  month < asks.size and every lane: Lane {
    estimate = alone(caps, rents, asks, lane, month + 1)
    outcome.rent[lane] == estimate.rent
      and outcome.allowed[lane] == estimate.allowed(asks[month].charge[lane], caps)
  }
}

// Whether the month adds just what was paid above the allowed rent to the running total.
spec fn adds_up(start: Outcome, paid: [Row], outcomes: [Outcome], month: Size) -> Bool {
  month < min(paid.size, outcomes.size) and every lane: Lane {
    before = Int(if month == 0 { start.overpaid[lane] } else { outcomes[month - 1].overpaid[lane] })
    outcomes[month].overpaid[lane]
      == before + max(paid[month][lane] - outcomes[month].allowed[lane], 0)
  }
}

// Runs through one rule year, carrying on from `start`, and writes an outcome for each month.
pub simd fn sweep(caps: Caps, start: Outcome, asks: [Asks], paid: [Row], edit outcomes: [Outcome]) {
  require asks.size == 12, paid.size == 12, outcomes.size == 12
  claim every month in 0..asks.size { is_right(caps, start.rent, asks, month, outcomes[month]) }

  claim every month in 0..asks.size { adds_up(start, paid, outcomes, month) }

  rents = start.rent
  var estimates = Estimates { rent: rents, notice_ceiling: rents, lease_ceiling: rents }
  var overpaid = start.overpaid
  for month in 0..asks.size {
    invariant every lane: Lane {
      estimates.get(lane) == alone(caps, start.rent, asks, lane, month)
    }

    invariant every done in 0..month { is_right(caps, start.rent, asks, done, outcomes[done]) }
    invariant every lane: Lane {
      overpaid[lane]
        == if month == 0 { start.overpaid[lane] } else { outcomes[month - 1].overpaid[lane] }
    }

    if month == 0 { estimates.start_year(caps) }
    estimates.grant(asks[month])
    estimates.fix_bases(asks[month], caps)

    var allowed: Row = [0; lanes]
    for lane in 0..lanes {
      allowed[lane] = estimates.get(lane).allowed(asks[month].charge[lane], caps)
    }

    var over: Row = [0; lanes]
    for lane in 0..lanes { over[lane] = excess(paid[month][lane], allowed[lane]) }
    for lane in 0..lanes { overpaid[lane] += over[lane] }
    outcomes[month] = Outcome { rent: estimates.rent, allowed, overpaid }
  }
}

// Whether one lane has the rent and the total that the first so many months of a history lead to.
pub spec fn Outcome.carries_on(
  self,
  lane: Lane,
  folder: Folder,
  whole: [Ask],
  months: Int,
) -> Bool {
  @rent[lane] == estimate_after(folder.years, whole, months).rent
    and @overpaid[lane] == folder.overpaid(whole, 0, months)
}

pub spec fn Outcome.follows(self, lane: Lane, folder: Folder, whole: [Ask], month: Int) -> Bool {
  @carries_on(lane, folder, whole, month + 1)
    and @allowed[lane] == allowed_in(folder.years, whole, month)
}

// Sweeping one rule year, from where the year before ended, continues the history.
pub proof fn year_continues(
  folder: Folder,
  whole: [Ask],
  year: Size,
  start: Outcome,
  asks: [Asks],
  paid: [Row],
  outcomes: [Outcome],
  lane: Lane,
) {
  require year < folder.years.size, whole.size == folder.month_count()
  require asks.size == 12, paid.size == 12, outcomes.size == 12
  require start.carries_on(lane, folder, whole, 12 * year)
  require every at in 0..12 {
    asks[at].get(lane) == whole[12 * year + at]
      and paid[at][lane] == folder.paid(12 * year + at)
      and is_right(folder.years[year].caps, start.rent, asks, at, outcomes[at])
      and adds_up(start, paid, outcomes, at)
  }

  claim every at in 0..12 { outcomes[at].follows(lane, folder, whole, 12 * year + at) }

  prove every at in 0..12 {
    alone(folder.years[year].caps, start.rent, asks, lane, at + 1)
      == estimate_after(folder.years, whole, 12 * year + at + 1)
  }
}
