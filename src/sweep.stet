// The vector loop. It advances one estimate for 16 apartments at a time, each in its own lane, and
// compares it with what was paid.
import ./estimate { Caps, Estimate }
import ./money { Cents, excess, no_limit }

pub const lanes = 16

pub type Lane = Int where 0 <= it < lanes
pub type Row = [Cents; lanes]

// A base rent plus one, so that 0 can mean that the month has none.
pub type Base = u32 where it <= no_limit + 1

// What the papers ask for in one month. Zeros ask for nothing.
pub data Asks {
  base: [Base; lanes] = [0; lanes],
  notice: Row = [0; lanes],
  lease: Row = [0; lanes],
  charge: Row = [0; lanes],
}

// Where things stand at the end of one month.
pub data Outcome {
  rent: Row = [0; lanes],
  allowed: Row = [0; lanes],            // This is the rent with its charges.
  overpaid: [u64; lanes] = [0; lanes],  // This is a running total since the sweep began.
}

// An Estimate for each lane, stored a field at a time so that each field is a vector.
data Estimates { rent: Row, notice_ceiling: Row, lease_ceiling: Row }

inline fn Estimates.get(self, lane: Lane) -> Estimate {
  Estimate {
    rent: @rent[lane],
    notice_ceiling: @notice_ceiling[lane],
    lease_ceiling: @lease_ceiling[lane],
  }
}

inline fn Estimates.set(edit self, lane: Lane, value: Estimate) {
  @rent[lane] = value.rent
  @notice_ceiling[lane] = value.notice_ceiling
  @lease_ceiling[lane] = value.lease_ceiling
}

inline fn Estimates.start_year(edit self, caps: Caps) {
  for lane in 0..lanes { @set(lane, Estimate.starting_at(@rent[lane], caps)) }
}

inline fn Estimates.grant(edit self, asks: Asks) {
  for lane in 0..lanes {
    @set(lane, @get(lane).after(asks.notice[lane], asks.lease[lane]))
  }
}

inline fn Estimates.fix_bases(edit self, asks: Asks, caps: Caps) {
  // Few months have a base rent in any lane, and new ceilings cost more than the rest of a month.
  var any_base: u32 = 0
  for lane in 0..lanes { any_base |= asks.base[lane] }
  if any_base == 0 { return }

  for lane in 0..lanes {
    base = asks.base[lane]
    fixed = Estimate.starting_at(max(base, 1) - 1, caps)
    @set(lane, if base == 0 { @get(lane) } else { fixed })
  }
}

// Runs through whole rule years, starting from `rents`, and writes an outcome for each month.
pub simd fn sweep(years: [Caps], rents: Row, asks: [Asks], paid: [Row], edit outcomes: [Outcome]) {
  require asks.size == 12 * years.size, paid.size == asks.size, outcomes.size == asks.size

  var estimates = Estimates { rent: rents, notice_ceiling: rents, lease_ceiling: rents }
  var overpaid = [u64(0); lanes]
  for month in 0..asks.size {
    caps = years[month / 12]
    if month % 12 == 0 { estimates.start_year(caps) }
    estimates.grant(asks[month])
    estimates.fix_bases(asks[month], caps)

    var allowed: Row = [0; lanes]
    for lane in 0..lanes {
      allowed[lane] = estimates.get(lane).allowed(asks[month].charge[lane], caps)
    }

    for lane in 0..lanes { overpaid[lane] += excess(paid[month][lane], allowed[lane]) }
    outcomes[month] = Outcome { rent: estimates.rent, allowed, overpaid }
  }
}
