// Turns an apartment's papers, and the gaps between them, into terms. A term gives the least and
// the most that one paper could ask for.
import ./money { Cents, no_limit }
import ./papers { Content, Paper }
import ./payments { Household }
import ./rules { Month, Rules, Span }

// The last two are papers that nobody has mentioned, but that no statement rules out.
pub type Kind = base | notice | lease | charge | other_notices | other_leases

// Which part of the calculation a term goes into.
pub type Channel = base | notice | lease | charge

// Asks for `amount` in each month from the term's start up to `end`.
pub data Reading { amount: Cents, end: Month }

pub data Term { kind: Kind, channel: Channel, start: Month, least: Reading, most: Reading }

// Whether a missing detail could change what the term asks for. A charge from a year that allows
// none has no months, and so asks for nothing.
pub fn Term.is_gap(self) -> Bool { @least != @most and @start < @most.end }

// The months that the term could affect directly.
pub fn Term.months(self) -> Span { Span { start: @start, end: @most.end } }

data Facts {
  has_base: Bool = false,
  has_lease: Bool = false,
  is_stated: Bool = false,
  is_occupied: Bool = false,
}

// Returns the terms in order of their first months. No two in the base channel share a month.
pub fn terms(local_rules: Rules, households: [Household], file: [Paper]) -> List<Term> {
  facts = facts_by_month(local_rules, households, file)
  var found = file.filter_map(paper => term_of(paper, local_rules, facts[paper.month]))
  add_gaps(edit found, local_rules, households, facts)
  found.sort_by(term => (term.start, Int(term.kind)))
  found
}

fn facts_by_month(local_rules: Rules, households: [Household], file: [Paper]) -> List<Facts> {
  var facts = List.filled(local_rules.month_count(), Facts {})
  for household in households {
    for month in household.stay.start..household.stay.end { facts[month].is_occupied = true }
  }

  for paper in file {
    match paper.content {
      :base(_) => facts[paper.month].has_base = true
      :lease(_) => facts[paper.month].has_lease = true
      :statement(end) => for month in paper.month..min(end, facts.size) {
        facts[month].is_stated = true
      }
      :notice(_, _) | :charge(_, _) => {}
    }
  }

  facts
}

// Returns none for a paper that can't change the allowed rent. A base rent is the last word on its
// month, so that includes a notice or a lease beside one.
fn term_of(paper: Paper, local_rules: Rules, facts: Facts) -> Term? {
  month = paper.month
  match paper.content {
    :base(rent) => ask(:base, one_month(month), rent, local_rules)
    :charge(amount, end) => charge_term(month, amount, end, local_rules)
    :statement(_) => none
    :notice(_, _) | :lease(_) if facts.has_base => none
    :lease(rent) => ask(:lease, one_month(month), rent, local_rules)
    :notice(rent, some(served)) => {
      if not local_rules.is_on_time(served, month) { return none }
      ask(:notice, one_month(month), rent, local_rules)
    }
    :notice(rent, none) => {
      void = Reading { amount: 0, end: month + 1 }
      Term { ..ask(:notice, one_month(month), rent, local_rules), least: void }
    }
  }
}

fn one_month(month: Month) -> Span { Span { start: month, end: month + 1 } }

// The months are all in one rule year. An amount that isn't known could be anything.
fn ask(kind: Kind, months: Span, amount: Cents?, local_rules: Rules) -> Term {
  Term {
    kind,
    channel: channel_of(kind, local_rules.year_of(months.start).has_market_leases),
    start: months.start,
    least: Reading { amount: amount else 0, end: months.end },
    most: Reading { amount: amount else no_limit, end: months.end },
  }
}

table channel_of(kind: Kind, has_market_leases: Bool) -> Channel {
  :base                     | _     => :base
  :notice or :other_notices | _     => :notice
  :lease or :other_leases   | false => :lease
  :lease or :other_leases   | true  => :base
  :charge                   | _     => :charge
}

// A charge whose end is lost may have lasted one month, or as long as the rules let it.
fn charge_term(start: Month, amount: Cents?, end: Month?, local_rules: Rules) -> Term {
  claim result.channel == :charge and result.start == start
  claim result.least.end <= result.most.end <= start + local_rules.years[start / 12].charge_months
  claim if end is some(approved) { result.most.end <= approved }

  latest = min(start + local_rules.year_of(start).charge_months, local_rules.month_count())
  Term {
    kind: :charge,
    channel: :charge,
    start,
    least: Reading { amount: amount else 0, end: min(end else (start + 1), latest) },
    most: Reading { amount: amount else no_limit, end: min(end else latest, latest) },
  }
}

// Adds a term for each document that has no row, from the last time that the rent was fixed before
// the first household moved in, to the end of the last stay.
fn add_gaps(edit found: List<Term>, local_rules: Rules, households: [Household], facts: [Facts]) {
  first_move_in = households[0].stay.start
  fixed = found.last_where(term => term.channel is :base and term.start <= first_move_in)?.start
  for at, household in households {
    month = household.stay.start
    if facts[month].has_base { continue }
    if at == 0 and fixed is none and not local_rules.year_of(month).has_market_leases {
      found.push(ask(:base, one_month(month), none, local_rules))
    } else if not facts[month].has_lease {
      found.push(ask(:lease, one_month(month), none, local_rules))
    }
  }

  end = households[households.size - 1].stay.end
  months = Span { start: (fixed else first_move_in) + 1, end }
  for run in runs(months, month => not facts[month].is_stated) {
    found.push(ask(:other_notices, run, none, local_rules))
  }

  for run in runs(months, month => facts[month] == Facts {}) {
    found.push(ask(:other_leases, run, none, local_rules))
  }
}

// Returns the unbroken runs of months that pass the test, cut where a rule year starts.
fn runs(months: Span, passes: fn(Month) -> Bool) -> List<Span> {
  var found = List<Span>(), month = months.start
  while month < months.end {
    start = month
    limit = min((month / 12 + 1) * 12, months.end)
    while month < limit and passes(month) { month += 1 }
    if month > start { found.push(Span { start, end: month }) } else { month += 1 }
  }

  found
}
