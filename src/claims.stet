// Works out what each household can claim.
import ./account { Account, Reckoning }
import ./block { Block }
import ./city { City }
import ./claim_leads { Search, doubt_end_in, matters_most }
import ./folder { Folder }
import ./leads { Lead }
import ./overpaid { Overpaid }
import ./owed { Case, receipts_are_counted }
import ./refunds { Refunds }
import ./rules { Year }
import ./sweep { Lane }
import ./tape { Name }
import ./terms { Terms }

// What claims need besides the three files.
pub data Filing { terms: Terms, refunds: Refunds }

// `low` and `high` are the claim by each estimate. There's a lead if they differ in total.
pub data Claim {
  low: Reckoning,
  high: Reckoning,
  unknown_months: Size,
  lead: Lead? = none,
  case: ProofOnly<Case>,
}

pub fn Claim.possible(self) -> Int { @low.total() - @high.total() }

spec fn Claim.is_right(self) -> Bool {
  folder = @case.folder
  @low.is_of(@case, folder.least())
    and @high.is_of(@case, folder.most())
    and @possible() == @case.total(folder.least()) - @case.total(folder.most())
    and @unknown_months == @case.unknown_months()
    and (@unknown_months > 0 or @case.needs_no_receipts())
    and if @lead is some(lead) { @possible() > 0 and matters_most(lead, @case) } else { true }
}

// Visits the claims of the apartments from `start` up to `end`, each with the names of its
// apartment and its household.
pub simd fn each_claim(
  city: City,
  filing: Filing,
  start: Size,
  end: Size,
  visit: fn(Name, Name, Claim),
) {
  var tried = List.filled(filing.terms.end.round_up(12), Overpaid {})
  block.each_apartment(city, start, end, keeps_readings: true, (group, lane, number) => {
    var names = city.payments.names(number)
    apartment = names.next_name()
    for own in claims_of(group, lane, number, city.rules.years, filing, edit tried) {
      visit(apartment, names.next_name(), own)
    }
  })
}

// Returns the claims of the apartment that's in this lane, in the order of its stays.
fn claims_of(
  group: Block,
  lane: Lane,
  apartment: Size,
  years: [Year],
  filing: Filing,
  edit tried: [Overpaid],
) -> List<Claim> {
  spec folder = group.folder(lane)
  require filing.terms.end <= 12 * years.size
  proved require group.is_advanced(years)
  claim result.size == folder.stays.size
  claim every at, own in result {
    own.is_for(folder, at, filing.terms)
      and own.is_right()
      and (own.lead is not none) == (own.possible() > 0)
  }

  terms = filing.terms
  var found = List<Claim>(), searches = List<Search>()
  for household, stay in group.stays(lane) {
    invariant found.size == household
    invariant every at, own in found { own.is_for(folder, at, terms) and own.is_right() }
    invariant every search in searches {
      search.is_for(folder, terms)
        and search.household < household
        and search.account.case == found[search.household].case
        and found[search.household].possible() > 0
    }

    own = Account(stay.months, filing.refunds.of(apartment, household), terms, proof_only(folder))
    low = own.reckon(terms, group.overpaid, :low, lane, proof_only(folder.least()))
    high = own.reckon(terms, group.overpaid, :high, lane, proof_only(folder.most()))
    unknown_months = group.unknown_in(lane, own.months_that_count())
    proof receipts_are_counted(own.case)
    found.push(Claim { low, high, unknown_months, case: own.case })
    if low.total() > high.total() {
      doubt_end = doubt_end_in(group, lane, own.months)
      searches.push(Search { household, account: own, low, high, doubt_end })
    }
  }

  if not searches.is_empty() {
    claim_leads.find(edit searches, group, lane, years, terms, edit tried)
  }

  spec plain = found
  for search in searches {
    invariant found.size == plain.size
    invariant every at, own in found {
      own == Claim { ..plain[at], lead: own.lead } and own.is_right()
    }

    found[search.household].lead = search.lead
  }

  if found.any(own => own.possible() > 0 and own.lead is none) { panic("a doubt has a gap") }
  found
}

spec fn Claim.is_for(self, folder: Folder, household: Size, terms: Terms) -> Bool {
  @case.folder == folder and folder.stays.get(household) == @case.stay and @case.terms == terms
}
