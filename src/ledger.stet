// Works out each household's ledger.
import ./block { Block }
import ./evidence
import ./leads { Doubt, Lead, Search }
import ./money { Cents, excess }
import ./papers { Paper }
import ./payments { Apartment, Household }
import ./rules { Rules, Span }
import ./sweep { Lane, lanes }

// A run of months with the same amounts, each of which is for one month.
pub data Line { months: Span, paid: Cents?, low: Cents, high: Cents } where low <= high

// Returns each month's overcharge that no missing paper could excuse.
pub fn Line.definite(self) -> Cents {
  claim (result > 0) == (@paid is some(paid) and paid > @high)
  claim if result > 0 { @paid == @high + result }

  excess(@paid else return 0, @high)
}

// Returns each month's further overcharge that depends on missing papers.
pub fn Line.possible(self) -> Cents {
  claim if @paid is some(paid) { @definite() + result == max(paid - @low, 0) } else { result == 0 }

  excess(min(@paid else return 0, @high), @low)
}

// The lines cover the whole stay. The totals are in cents. There's a lead if `possible` isn't 0.
pub data Ledger {
  apartment: Text,
  household: Text,
  lines: List<Line>,
  definite: Int,
  possible: Int,
  lead: Lead? = none,
}

// `files` has each apartment's papers.
pub fn ledgers(local_rules: Rules, apartments: [Apartment], files: [List<Paper>]) -> List<Ledger> {
  require apartments.size == files.size

  var found = List<Ledger>(), group = Block(local_rules)
  for start in 0..apartments.size by lanes {
    members = apartments[start..].first_items(lanes)
    var searches = List<Search>()
    group.clear()
    for lane, apartment in members {
      terms = evidence.terms(local_rules, apartment.households, files[start + lane])
      group.load(lane, apartment.households, terms)
      searches.push(Search { terms, doubts: [] })
    }

    group.advance()
    found.append(block_ledgers(edit group, members, searches))
  }

  found
}

fn block_ledgers(
  edit group: Block,
  members: [Apartment],
  take searches: List<Search>,
) -> List<Ledger> {
  var found = List<Ledger>()
  for lane, apartment in members {
    for household in apartment.households {
      ledger = ledger_of(group, lane, apartment, household)
      searches[lane].doubts.push(doubt_in(ledger.lines))
      found.push(ledger)
    }
  }

  leads.find(edit group, edit searches)
  for at, doubt in searches.flat_map(search => search.doubts) {
    if doubt is some(settled) {
      found[at].lead = settled.best else panic("a doubt has a gap")
    }
  }

  found
}

fn doubt_in(lines: [Line]) -> Doubt? {
  last = try lines.last_where(line => line.possible() > 0)
  Doubt { months: Span { start: lines[0].months.start, end: last.months.end } }
}

fn ledger_of(group: Block, lane: Lane, apartment: Apartment, household: Household) -> Ledger {
  definite = group.overpaid(:high, lane, household.stay)
  Ledger {
    apartment: apartment.name,
    household: household.name,
    lines: lines_of(group, lane, household),
    definite,
    possible: group.overpaid(:low, lane, household.stay) - definite,
  }
}

fn lines_of(group: Block, lane: Lane, household: Household) -> List<Line> {
  var lines = List<Line>(), next_payment = 0
  for month in household.stay.start..household.stay.end {
    if month == household.payments[next_payment].months.end { next_payment += 1 }
    payment = household.payments[next_payment]
    paid = if payment.months.has(month) { payment.paid } else { none }
    low = group.allowed(:low, lane, month)
    high = group.allowed(:high, lane, month)
    if edit lines.last() is some(last) and (last.paid, last.low, last.high) == (paid, low, high) {
      last.months.end = month + 1
    } else {
      lines.push(Line { months: Span { start: month, end: month + 1 }, paid, low, high })
    }
  }

  lines
}
