// How one estimate of one apartment's allowed rent moves from month to month. The low and the high
// estimate follow the same rules, and differ only in what they suppose the missing papers say.
import ./money { Cents, Rate, no_limit, plus, raised }

// How far the rent may rise in one rule year, and what may be charged on top of it.
pub data Caps {
  by_notice: Rate,
  by_lease: Rate,  // This includes the yearly cap.
  charges: Cents,  // This is for all of a month's temporary charges together.
}

// A rule year's ceilings are worked out once, from the rent that it starts with, so that increases
// within the year don't compound.
pub data Estimate { rent: Cents, notice_ceiling: Cents, lease_ceiling: Cents }

// Starts a rule year, or starts afresh from a base rent.
pub inline fn Estimate.starting_at(rent: Cents, caps: Caps) -> Estimate {
  claim result.rent == rent
  claim result.notice_ceiling * 10_000 <= rent * (10_000 + caps.by_notice)
  claim result.lease_ceiling * 10_000 <= rent * (10_000 + caps.by_lease)

  // No lawful increase is left out, or a rent within its cap could look like an overcharge.
  claim every asked: Cents {
    (asked * 10_000 > rent * (10_000 + caps.by_notice) or asked <= result.notice_ceiling)
      and (asked * 10_000 > rent * (10_000 + caps.by_lease) or asked <= result.lease_ceiling)
  }

  Estimate {
    rent,
    notice_ceiling: raised(rent, caps.by_notice),
    lease_ceiling: raised(rent, caps.by_lease),
  }
}

// Grants as much of the rents that a notice and a lease ask for as their ceilings allow. A month
// without one of them asks for 0.
pub inline fn Estimate.after(self, notice: Cents, lease: Cents) -> Estimate {
  claim result.notice_ceiling == @notice_ceiling and result.lease_ceiling == @lease_ceiling
  claim @rent <= result.rent <= max(@rent, max(notice, lease))
  claim result.rent <= max(@rent, max(@notice_ceiling, @lease_ceiling))
  claim result.rent <= max(@rent, @notice_ceiling) or result.rent <= min(lease, @lease_ceiling)
  claim result.rent <= max(@rent, @lease_ceiling) or result.rent <= min(notice, @notice_ceiling)
  claim if notice <= @notice_ceiling { result.rent >= notice }
  claim if lease <= @lease_ceiling { result.rent >= lease }

  granted = max(min(notice, @notice_ceiling), min(lease, @lease_ceiling))
  Estimate { ..self, rent: max(@rent, granted) }
}

// Charges are added here, on the way out, and are never stored in an Estimate. That's what keeps
// them from compounding.
pub inline fn Estimate.allowed(self, charges: Cents, caps: Caps) -> Cents {
  claim @rent <= result <= @rent + min(charges, caps.charges)
  claim result == no_limit or result == @rent + min(charges, caps.charges)

  plus(@rent, min(charges, caps.charges))
}

pub spec fn is_at_most(a: Estimate, b: Estimate) -> Bool {
  a.rent <= b.rent and a.notice_ceiling <= b.notice_ceiling and a.lease_ceiling <= b.lease_ceiling
}

// These three are why two estimates are enough: no step lets papers that say less overtake papers
// that say more, so every possible history stays between the least and the most.
pub proof fn starting_keeps_order(less: Cents, more: Cents, caps: Caps) {
  require less <= more
  claim is_at_most(Estimate.starting_at(less, caps), Estimate.starting_at(more, caps))
}

pub proof fn increases_keep_order(
  low: Estimate,
  high: Estimate,
  notices: (Cents, Cents),
  leases: (Cents, Cents),
) {
  require is_at_most(low, high), notices.0 <= notices.1, leases.0 <= leases.1
  claim is_at_most(low.after(notices.0, leases.0), high.after(notices.1, leases.1))
}

pub proof fn charges_keep_order(
  low: Estimate,
  high: Estimate,
  charges: (Cents, Cents),
  caps: Caps,
) {
  require is_at_most(low, high), charges.0 <= charges.1
  claim low.allowed(charges.0, caps) <= high.allowed(charges.1, caps)
}
