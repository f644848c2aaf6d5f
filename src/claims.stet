// Works out what each household can claim.
import ./account { Account, Reckoning }
import ./block { Block, Overpaid }
import ./city { City }
import ./evidence { Kind }
import ./leads { Lead }
import ./money { no_limit }
import ./refunds { Refunds }
import ./rules { Month, Span, Year }
import ./sweep { Lane, lanes }
import ./tape { Name }
import ./terms { Terms }
import ./trials

// What claims need besides the three files.
pub data Filing { terms: Terms, refunds: Refunds }

// `low` and `high` are the claim by each estimate. There's a lead if they differ in total.
pub data Claim { low: Reckoning, high: Reckoning, unknown_months: Size, lead: Lead? = none }

pub fn Claim.possible(self) -> Int { @low.total() - @high.total() }

// Visits the claims of the apartments from `start` up to `end`, each with the names of its
// apartment and its household.
pub simd fn each_claim(
  city: City,
  filing: Filing,
  start: Size,
  end: Size,
  visit: fn(Name, Name, Claim),
) {
  var group = Block(city.rules, keeps_readings: true)
  var tried = List.filled(filing.terms.end.round_up(12), Overpaid {})
  for first in start..end by lanes {
    count = min(end - first, lanes)
    for lane in 0..count { group.load(lane, city, first + lane) }

    group.advance(city.rules)
    for lane in 0..count {
      var names = city.payments.names(first + lane)
      apartment = names.next_name()
      for own in claims_of(group, lane, first + lane, city.rules.years, filing, edit tried) {
        visit(apartment, names.next_name(), own)
      }
    }

    group.clear()
  }
}

// A household whose claim is in doubt. `doubt_end` is the month after its last with money in doubt.
data Search { household: Size, account: Account, doubt_end: Month }

// Returns the claims of the apartment that's in this lane, in the order of its stays. `tried` is
// room for the trials' totals, through the claim's rule year.
fn claims_of(
  group: Block,
  lane: Lane,
  apartment: Size,
  years: [Year],
  filing: Filing,
  edit tried: [Overpaid],
) -> List<Claim> {
  var found = List<Claim>(), searches = List<Search>()
  for household, stay in group.stays(lane) {
    own = Account(stay.months, filing.refunds.of(apartment, household), filing.terms)
    found.push(Claim {
      low: own.reckon(filing.terms, group.overpaid, :low, lane),
      high: own.reckon(filing.terms, group.overpaid, :high, lane),
      unknown_months: group.unknown_in(lane, own.months_in_time()),
    })

    if found[household].possible() > 0 {
      doubt_end = doubt_end_in(group, lane, own.months)
      searches.push(Search { household, account: own, doubt_end })
    }
  }

  if searches.is_empty() { return found }
  labels = trials.labels_of(group, lane, tried.size / 12)
  for earlier in 0..labels.size by lanes {
    trials.run(group, lane, years, :gaps(u32(earlier)), edit tried)
    for k, label in labels[earlier..].first_items(lanes) {
      (kind, months) = (evidence.kind_of(label), evidence.months_of(label))
      for search in searches {
        search.weigh(edit found[search.household], kind, months, filing.terms, tried, k)
      }
    }
  }

  doubtful = group.charges[lane].filter(charge => charge.is_gap())
  for batch in doubtful.chunks(lanes) {
    trials.run(group, lane, years, :charges(batch), edit tried)
    for k, charge in batch {
      months = Span { start: charge.start, end: charge.most.end }
      for search in searches {
        search.weigh(edit found[search.household], :charge, months, filing.terms, tried, k)
      }
    }
  }

  if searches.any(search => found[search.household].lead is none) { panic("a doubt has a gap") }
  found
}

fn doubt_end_in(group: Block, lane: Lane, months: Span) -> Month {
  for month in reverse months.start..months.end {
    now = group.amounts[month]
    if now.paid[lane] != no_limit and min(now.paid[lane], now.high[lane]) > now.low[lane] {
      return month + 1
    }
  }

  months.start
}

// Makes the document that was tried in lane `k` the claim's lead, if it's the best so far. Charges
// come after all the others.
fn Search.weigh(
  self,
  edit own: Claim,
  kind: Kind,
  months: Span,
  terms: Terms,
  tried: [Overpaid],
  k: Lane,
) {
  if months.start >= @doubt_end { return }
  (low, high) = (@account.reckon(terms, tried, :low, k), @account.reckon(terms, tried, :high, k))
  stake = max(own.low.total() - low.total(), high.total() - own.high.total())

  // A ledger never names a charge that could settle nothing by itself. But with refunds, it can
  // take several charges to settle any of a claim, so one of those is the last resort.
  if kind is :charge and stake == 0 {
    is_in_doubt = low.overcharged < own.low.overcharged or high.overcharged > own.high.overcharged
    if not is_in_doubt or (own.lead is some(held) and held.kind is not :charge) { return }
  }

  own.lead = leads.better(own.lead, Lead { kind, months, stake })
}
