// The vector loop. It advances one estimate for 16 apartments at a time, each in its own lane, and
// compares it with what was paid.
import masks
import ./estimate { Caps, Estimate, is_at_most }
import ./money { Cents, excess, no_limit }

pub const lanes = 16

pub type Lane = Int where 0 <= it < lanes
pub type Row = [Cents; lanes]

// A base rent plus one, so that 0 can mean that the month has none.
pub type Base = u32 where it <= no_limit + 1

// What the papers ask for in one month. Zeros ask for nothing.
pub data Asks {
  base: [Base; lanes] = [0; lanes],
  notice: Row = [0; lanes],
  lease: Row = [0; lanes],
  charge: Row = [0; lanes],
}

// Where things stand at the end of one month.
pub data Outcome {
  rent: Row = [0; lanes],
  allowed: Row = [0; lanes],            // This is the rent with its charges.
  overpaid: [u64; lanes] = [0; lanes],  // This is a running total since the first rule year.
}

// An Estimate for each lane, stored a field at a time so that each field is a vector.
data Estimates { rent: Row, notice_ceiling: Row, lease_ceiling: Row }

inline fn Estimates.get(self, lane: Lane) -> Estimate {
  Estimate {
    rent: @rent[lane],
    notice_ceiling: @notice_ceiling[lane],
    lease_ceiling: @lease_ceiling[lane],
  }
}

inline fn Estimates.set(edit self, lane: Lane, value: Estimate) {
  @rent[lane] = value.rent
  @notice_ceiling[lane] = value.notice_ceiling
  @lease_ceiling[lane] = value.lease_ceiling
}

inline fn Estimates.start_year(edit self, caps: Caps) {
  claim every lane: Lane {
    @get(lane) == Estimate.starting_at((old self).rent[lane], caps)
  }

  for lane in 0..lanes { @set(lane, Estimate.starting_at(@rent[lane], caps)) }
}

inline fn Estimates.grant(edit self, asks: Asks) {
  claim every lane: Lane {
    @get(lane) == (old self).get(lane).after(asks.notice[lane], asks.lease[lane])
  }

  for lane in 0..lanes {
    @set(lane, @get(lane).after(asks.notice[lane], asks.lease[lane]))
  }
}

inline fn Estimates.fix_bases(edit self, asks: Asks, caps: Caps) {
  claim every lane: Lane {
    @get(lane) == with_base((old self).get(lane), asks.base[lane], caps)
  }

  // Few months have a base rent in any lane, and new ceilings cost more than the rest of a month.
  if masks.bitmask_x16(lane => asks.base[lane] != 0) == 0 { return }

  for lane in 0..lanes {
    base = asks.base[lane]
    fixed = Estimate.starting_at(max(base, 1) - 1, caps)
    @set(lane, if base == 0 { @get(lane) } else { fixed })
  }
}

spec fn with_base(estimate: Estimate, base: Base, caps: Caps) -> Estimate {
  if base == 0 { estimate } else { Estimate.starting_at(base - 1, caps) }
}

// What one lane's estimate would be by itself after this many months. It doesn't read the charges,
// so no charge can compound.
spec fn alone(years: [Caps], rents: Row, asks: [Asks], lane: Lane, months: Int) -> Estimate {
  month = months - 1
  if not (0 <= month < min(asks.size, 12 * years.size)) {
    return Estimate { rent: rents[lane], notice_ceiling: rents[lane], lease_ceiling: rents[lane] }
  }

  caps = years[month / 12]
  before = alone(years, rents, asks, lane, month)
  start = if month % 12 == 0 { Estimate.starting_at(before.rent, caps) } else { before }
  raised = start.after(asks[month].notice[lane], asks[month].lease[lane])
  with_base(raised, asks[month].base[lane], caps)
}

spec fn is_right(years: [Caps], rents: Row, asks: [Asks], month: Size, outcome: Outcome) -> Bool {
  month < min(asks.size, 12 * years.size) and every lane: Lane {
    estimate = alone(years, rents, asks, lane, month + 1)
    outcome.rent[lane] == estimate.rent
      and outcome.allowed[lane] == estimate.allowed(asks[month].charge[lane], years[month / 12])
  }
}

// Whether the month adds just what was paid above the allowed rent to the running total.
spec fn adds_up(start: Outcome, paid: [Row], outcomes: [Outcome], month: Size) -> Bool {
  month < min(paid.size, outcomes.size) and every lane: Lane {
    before = Int(if month == 0 { start.overpaid[lane] } else { outcomes[month - 1].overpaid[lane] })
    outcomes[month].overpaid[lane]
      == before + max(paid[month][lane] - outcomes[month].allowed[lane], 0)
  }
}

// Runs through whole rule years, carrying on from `start`, and writes an outcome for each month.
pub simd fn sweep(
  years: [Caps],
  start: Outcome,
  asks: [Asks],
  paid: [Row],
  edit outcomes: [Outcome],
) {
  require asks.size == 12 * years.size, paid.size == asks.size, outcomes.size == asks.size
  claim every month in 0..asks.size { is_right(years, start.rent, asks, month, outcomes[month]) }

  claim every month in 0..asks.size { adds_up(start, paid, outcomes, month) }

  rents = start.rent
  var estimates = Estimates { rent: rents, notice_ceiling: rents, lease_ceiling: rents }
  var overpaid = start.overpaid
  for month in 0..asks.size {
    invariant every lane: Lane {
      estimates.get(lane) == alone(years, start.rent, asks, lane, month)
    }

    invariant every done in 0..month { is_right(years, start.rent, asks, done, outcomes[done]) }
    invariant every lane: Lane {
      overpaid[lane]
        == if month == 0 { start.overpaid[lane] } else { outcomes[month - 1].overpaid[lane] }
    }

    caps = years[month / 12]
    if month % 12 == 0 { estimates.start_year(caps) }
    estimates.grant(asks[month])
    estimates.fix_bases(asks[month], caps)

    var allowed: Row = [0; lanes]
    for lane in 0..lanes {
      allowed[lane] = estimates.get(lane).allowed(asks[month].charge[lane], caps)
    }

    var over: Row = [0; lanes]
    for lane in 0..lanes { over[lane] = excess(paid[month][lane], allowed[lane]) }
    for lane in 0..lanes { overpaid[lane] += over[lane] }
    outcomes[month] = Outcome { rent: estimates.rent, allowed, overpaid }
  }
}

// A base rent of 0, or one with no limit, is also comparable with a month that has none.
spec fn asks_no_more(less: Asks, more: Asks, lane: Lane) -> Bool {
  (low, high) = (less.base[lane], more.base[lane])
  less.notice[lane] <= more.notice[lane]
    and less.lease[lane] <= more.lease[lane]
    and (low == high or 0 < low <= high or low == 1 or high == no_limit + 1)
}

// Over any number of years, papers that never ask for more never lead to a higher rent. So the true
// rent is between the estimates, if what the true papers ask for is between their terms.
pub proof fn history_keeps_order(
  years: [Caps],
  rents: Row,
  less: [Asks],
  more: [Asks],
  lane: Lane,
  months: Size,
) {
  require less.size == more.size, months <= less.size, less.size == 12 * years.size
  require every month in 0..less.size { asks_no_more(less[month], more[month], lane) }
  claim is_at_most(alone(years, rents, less, lane, months), alone(years, rents, more, lane, months))

  if months > 0 {
    history_keeps_order(years, rents, less, more, lane, months - 1)
  }
}
