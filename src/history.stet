// One apartment's allowed rent over all the rule years, worked out a month at a time. This is the
// model that claims elsewhere refer to, and none of it is built into the program.
import ./estimate { Caps, Estimate, is_at_most }
import ./money { Cents, no_limit }
import ./rules { Year }

// A base rent plus one, so that 0 can mean that the month has none.
pub type Base = u32 where it <= no_limit + 1

// What one apartment's papers ask for in one month. Zeros ask for nothing.
pub data Ask { base: Base, notice: Cents, lease: Cents, charge: Cents }

pub spec fn with_base(estimate: Estimate, base: Base, caps: Caps) -> Estimate {
  if base == 0 { estimate } else { Estimate.starting_at(base - 1, caps) }
}

// It doesn't read the month's charges, so no charge can compound.
pub spec fn after_month(before: Estimate, ask: Ask, caps: Caps, starts_year: Bool) -> Estimate {
  start = if starts_year { Estimate.starting_at(before.rent, caps) } else { before }
  with_base(start.after(ask.notice, ask.lease), ask.base, caps)
}

// `asks` has an item for each month.
pub spec fn estimate_after(years: [Year], asks: [Ask], months: Int) -> Estimate {
  month = months - 1
  if not (0 <= month < min(asks.size, 12 * years.size)) {
    return Estimate { rent: 0, notice_ceiling: 0, lease_ceiling: 0 }
  }

  before = estimate_after(years, asks, month)
  after_month(before, asks[month], years[month / 12].caps, month % 12 == 0)
}

// The rent that's allowed in a month, with its charges.
pub spec fn allowed_in(years: [Year], asks: [Ask], month: Int) -> Cents {
  if not (0 <= month < min(asks.size, 12 * years.size)) { return 0 }
  estimate_after(years, asks, month + 1).allowed(asks[month].charge, years[month / 12].caps)
}

// Whether the first leads to no higher a rent than the second, whatever came before. A base rent of
// 0, or one with no limit, is comparable even with a month that has none.
pub spec fn fixes_no_more(less: Ask, more: Ask) -> Bool {
  0 < less.base <= more.base or less.base == 1 or more.base == no_limit + 1
}

pub spec fn asks_no_more(less: Ask, more: Ask) -> Bool {
  fixes_no_more(less, more)
    or (less.base == 0
      and more.base == 0
      and less.notice <= more.notice
      and less.lease <= more.lease)
}

// Once two histories are in order, they stay so for any number of years, as long as the lower one
// never asks for more. They needn't start from the same rent.
pub proof fn history_keeps_order(years: [Year], less: [Ask], more: [Ask], start: Int, end: Int) {
  require less.size == 12 * years.size, more.size == less.size, 0 <= start <= end <= less.size
  require is_at_most(estimate_after(years, less, start), estimate_after(years, more, start))
  require every month in start..end { asks_no_more(less[month], more[month]) }
  claim is_at_most(estimate_after(years, less, end), estimate_after(years, more, end))

  if end > start {
    history_keeps_order(years, less, more, start, end - 1)
    month_keeps_order(
      estimate_after(years, less, end - 1),
      estimate_after(years, more, end - 1),
      less[end - 1],
      more[end - 1],
      years[(end - 1) / 12].caps,
      (end - 1) % 12 == 0,
    )
  }
}

pub proof fn month_keeps_order(
  low: Estimate,
  high: Estimate,
  less: Ask,
  more: Ask,
  caps: Caps,
  starts_year: Bool,
) {
  require fixes_no_more(less, more) or (is_at_most(low, high) and asks_no_more(less, more))
  claim is_at_most(
    after_month(low, less, caps, starts_year),
    after_month(high, more, caps, starts_year),
  )
}

// However many notices and leases a year has, they leave the rent within the year's cap over what
// it was as the year began. With no lease, that's the cap for notices. Only a base rent can lift
// it.
pub proof fn year_keeps_its_cap(years: [Year], asks: [Ask], year: Size, months: Size) {
  require asks.size == 12 * years.size, year < years.size, 1 <= months <= 12
  require every month in 12 * year..12 * year + months { asks[month].base == 0 }

  spec caps = years[year].caps
  spec opening = estimate_after(years, asks, 12 * year).rent
  spec rent = estimate_after(years, asks, 12 * year + months).rent
  claim rent * 10_000 <= opening * (10_000 + max(caps.by_notice, caps.by_lease))
  claim if every month in 12 * year..12 * year + months { asks[month].lease == 0 } {
    rent * 10_000 <= opening * (10_000 + caps.by_notice)
  }

  stays_under_ceilings(years, asks, year, months)
}

proof fn stays_under_ceilings(years: [Year], asks: [Ask], year: Size, months: Size) {
  require asks.size == 12 * years.size, year < years.size, 1 <= months <= 12
  require every month in 12 * year..12 * year + months { asks[month].base == 0 }

  spec first = Estimate.starting_at(estimate_after(years, asks, 12 * year).rent, years[year].caps)
  spec last = estimate_after(years, asks, 12 * year + months)
  claim last.notice_ceiling == first.notice_ceiling and last.lease_ceiling == first.lease_ceiling
  claim last.rent <= max(first.notice_ceiling, first.lease_ceiling)
  claim if every month in 12 * year..12 * year + months { asks[month].lease == 0 } {
    last.rent <= first.notice_ceiling
  }

  if months > 1 { stays_under_ceilings(years, asks, year, months - 1) }
}

// Two histories that differ only in their charges have the same rent in every month.
pub proof fn charges_never_compound(years: [Year], asks: [Ask], others: [Ask], months: Int) {
  require others.size == asks.size
  require every month in 0..asks.size {
    others[month] == Ask { ..asks[month], charge: others[month].charge }
  }

  claim estimate_after(years, asks, months) == estimate_after(years, others, months)

  if months > 0 { charges_never_compound(years, asks, others, months - 1) }
}
