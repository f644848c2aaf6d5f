// Works out what each household can claim.
import ./account { Account, Reckoning }
import ./block { Block }
import ./city { City }
import ./leads { Lead }
import ./refunds { Refunds }
import ./sweep { Lane, lanes }
import ./tape { Name }
import ./terms { Terms }

// What claims need besides the three files.
pub data Filing { terms: Terms, refunds: Refunds }

// `low` and `high` are the claim by each estimate. There's a lead if they differ in total.
pub data Claim { low: Reckoning, high: Reckoning, unknown_months: Size, lead: Lead? = none }

pub fn Claim.possible(self) -> Int { @low.total() - @high.total() }

// Visits the claims of the apartments from `start` up to `end`, each with the names of its
// apartment and its household.
pub simd fn each_claim(
  city: City,
  filing: Filing,
  start: Size,
  end: Size,
  visit: fn(Name, Name, Claim),
) {
  var group = Block(city.rules)
  for first in start..end by lanes {
    count = min(end - first, lanes)
    for lane in 0..count { group.load(lane, city, first + lane) }

    group.advance(city.rules)
    for lane in 0..count {
      var names = city.payments.names(first + lane)
      apartment = names.next_name()
      for own in claims_of(group, lane, first + lane, filing) {
        visit(apartment, names.next_name(), own)
      }
    }

    group.clear()
  }
}

// Returns the claims of the apartment that's in this lane, in the order of its stays.
fn claims_of(group: Block, lane: Lane, apartment: Size, filing: Filing) -> List<Claim> {
  var found = List<Claim>()
  for household, stay in group.stays(lane) {
    own = Account(stay.months, filing.refunds.of(apartment, household), filing.terms)
    found.push(Claim {
      low: own.reckon(filing.terms, group.overpaid, :low, lane),
      high: own.reckon(filing.terms, group.overpaid, :high, lane),
      unknown_months: group.unknown_in(lane, own.months_in_time()),
    })
  }

  found
}
