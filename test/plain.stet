// The plain version: one apartment and one month at a time, in ordinary integers. It's written from
// the rules in README.md, and uses nothing in src/. Months count from the first rule year, and
// amounts are in cents.

pub const unlimited = 1_000_000_000

// Percentages are in hundredths. `vacancy` is none in a year when a lease may set any rent.
pub data Year { cap: Int, notice_days: Int, vacancy: Int?, charge_limit: Int, charge_months: Int }

pub type Kind = base | notice | lease | charge | statement

// `days_ahead` is how long before its month a notice was served. If only the month of that is
// known, `month_ahead` has the same for each of that month's days, from the 1st.
pub data Paper {
  kind: Kind,
  from: Int,
  until: Int? = none,
  amount: Int?,
  days_ahead: Int? = none,
  month_ahead: List<Int>? = none,
}

pub data Stay { from: Int, paid: List<Int?> }
pub data History { stays: List<Stay>, papers: List<Paper> }

pub fn Stay.until(self) -> Int { @from + @paid.size - 1 }

// Whether a household that had already moved in was still there in this month.
pub fn History.is_mid_stay(self, month: Int) -> Bool {
  @stays.any(stay => stay.from < month <= stay.until())
}

// Whether two rows are for charges with the same months and the same amount.
pub fn are_one_charge(a: Paper, b: Paper) -> Bool {
  a.kind == :charge
    and b.kind == :charge
    and (a.from, a.until, a.amount) == (b.from, b.until, b.amount)
}

// Returns the allowed rent in each month, given papers that have nothing missing.
pub fn allowed(years: [Year], papers: [Paper]) -> List<Int> {
  var rents = List<Int>(), rent = 0, rent_at_start = 0
  for month in 0..12 * years.size {
    year = years[month / 12]
    if month % 12 == 0 { rent_at_start = rent }

    var base: Int? = none, market_rent: Int? = none, charges = 0
    for paper in papers {
      if paper.from > month or (paper.from < month and paper.kind != :charge) { continue }
      amount = known(paper.amount)
      match paper.kind {
        :base => base = amount
        :notice => if known(paper.days_ahead) >= year.notice_days {
          rent = max(rent, min(amount, rent_at_start * (10_000 + year.cap) / 10_000))
        }
        :lease => if year.vacancy is some(vacancy) {
          rent = max(rent, min(amount, rent_at_start * (10_000 + year.cap + vacancy) / 10_000))
        } else {
          market_rent = amount
        }
        :charge => {
          is_in_time = month - paper.from < years[paper.from / 12].charge_months
          if is_in_time and month <= known(paper.until) { charges += amount }
        }
        :statement => panic("a statement isn't part of what happened")
      }
    }

    if (base else market_rent) is some(fixed) { (rent, rent_at_start) = (fixed, fixed) }
    rents.push(min(rent + min(charges, year.charge_limit), unlimited))
  }

  rents
}

fn known(detail: Int?) -> Int { detail else panic("the papers have nothing missing") }

// A document, as the papers that it would amount to at the least and at the most.
// It's unseen if nobody knows whether there was one.
pub data Document { least: List<Paper>, most: List<Paper>, is_unseen: Bool = false }

const long_ago = 100_000

fn document_of(paper: Paper) -> Document {
  least = Paper {
    ..paper,
    until: paper.until else paper.from,
    amount: paper.amount else 0,
    days_ahead: paper.days_ahead else -1,
  }

  most = Paper {
    ..paper,
    until: paper.until else long_ago,
    amount: paper.amount else unlimited,
    days_ahead: paper.days_ahead else long_ago,
  }

  Document { least: [least], most: [most] }
}

// A month counts as its 15th, unless the notice would be on time on only some of its days.
fn dated(years: [Year], paper: Paper) -> Paper {
  days = paper.month_ahead else return paper
  on_time = days.count(ahead => ahead >= years[paper.from / 12].notice_days)
  days_ahead: Int? = if 0 < on_time < days.size { none } else { days[14] }
  Paper { ..paper, days_ahead, month_ahead: none }
}

fn History.has(self, kind: Kind, month: Int) -> Bool {
  @papers.any(
    paper => paper.kind == kind
      and paper.from <= month <= (if kind == :statement { known(paper.until) } else { paper.from })
  )
}

// Lists the documents that have rows, and then those that are missing altogether.
pub fn documents(years: [Year], history: History) -> List<Document> {
  var papers = history.papers.filter(paper => paper.kind != :statement)
  first_move_in = history.stays[0].from
  var opening: Int? = none
  for month in 0..=first_move_in {
    is_market = years[month / 12].vacancy is none
    if history.has(:base, month) or (is_market and history.has(:lease, month)) { opening = month }
  }

  for stay in history.stays {
    if history.has(:base, stay.from) { continue }
    if stay.from == first_move_in
        and opening is none
        and years[stay.from / 12].vacancy is not none {
      papers.push(Paper { kind: :base, from: stay.from, amount: none })
    } else if not history.has(:lease, stay.from) {
      papers.push(Paper { kind: :lease, from: stay.from, amount: none })
    }
  }

  var found = papers.map(paper => document_of(dated(years, paper)))
  last_month = history.stays[history.stays.size - 1].until()
  for kind in [Kind.notice, Kind.lease] {
    for month in (opening else first_move_in) + 1..=last_month {
      if not may_be_unseen(history, kind, month) { continue }
      one = document_of(Paper { kind, from: month, amount: none })
      continues_run = month % 12 != 0
        and month - 1 > (opening else first_move_in)
        and may_be_unseen(history, kind, month - 1)
      if continues_run {
        found[found.size - 1].least.extend(one.least)
        found[found.size - 1].most.extend(one.most)
      } else {
        found.push(Document { ..one, is_unseen: true })
      }
    }
  }

  found
}

fn may_be_unseen(history: History, kind: Kind, month: Int) -> Bool {
  if history.has(:statement, month) { return false }
  if kind == :notice { return true }
  is_occupied = history.stays.any(stay => stay.from <= month <= stay.until())
  not (is_occupied or history.has(:base, month) or history.has(:lease, month))
}

pub data Month { paid: Int?, low: Int, high: Int }
pub data Lead { document: Document, stake: Int }
pub data Ledger { months: List<Month>, definite: Int, possible: Int, lead: Lead? }

// Returns a ledger for each stay.
pub fn ledgers(years: [Year], history: History) -> List<Ledger> {
  all = documents(years, history)
  low = allowed(years, all.flat_map(document => document.least))
  high = allowed(years, all.flat_map(document => document.most))
  trials = trials_of(years, history, all)
  history.stays.map(stay => Ledger {
    months: List.filled_by(stay.paid.size, at => Month {
      paid: stay.paid[at],
      low: low[stay.from + at],
      high: high[stay.from + at],
    }),
    definite: overpaid(stay, high),
    possible: overpaid(stay, low) - overpaid(stay, high),
    lead: best_lead(stay, low, high, trials),
  })
}

// The estimates if one document is found to say the most, or found to say the least.
pub data Trial { document: Document, low: List<Int>, high: List<Int> }

// A document isn't worth looking for if it's void, or if its lost details make no difference.
fn is_worth_finding(years: [Year], history: History, document: Document) -> Bool {
  if document.is_unseen { return true }
  (least, most) = (document.least[0], document.most[0])
  year = years[most.from / 12]
  match most.kind {
    :notice => {
      asked = [least, most].map(paper => {
        if known(paper.days_ahead) >= year.notice_days { known(paper.amount) } else { 0 }
      })

      asked[0] != asked[1] and not history.has(:base, most.from)
    }
    :lease => least.amount != most.amount and not history.has(:base, most.from)
    :charge => least != most
    :base | :statement => least.amount != most.amount
  }
}

pub fn trials_of(years: [Year], history: History, all: [Document]) -> List<Trial> {
  var trials = List<Trial>()
  for found, document in all {
    if not is_worth_finding(years, history, document) { continue }
    var low = List<Paper>(), high = List<Paper>()
    for at, each in all {
      low.extend(if at == found { each.most } else { each.least })
      high.extend(if at == found { each.least } else { each.most })
    }

    trials.push(Trial { document, low: allowed(years, low), high: allowed(years, high) })
  }

  trials
}

fn best_lead(stay: Stay, low: [Int], high: [Int], trials: [Trial]) -> Lead? {
  last = try last_doubt(stay, low, high, stay.until())
  candidates = trials.filter(trial => trial.document.most[0].from <= last).map(trial => Lead {
    document: trial.document,
    stake: max(
      overpaid(stay, trial.high) - overpaid(stay, high),
      overpaid(stay, low) - overpaid(stay, trial.low),
    ),
  })

  // A notice may only matter together with others, but a charge matters by itself or not at all.
  useful = candidates.filter(lead => lead.stake > 0 or lead.document.most[0].kind != :charge)
  highest_ranked(useful)
}

// Returns the last month with money in doubt, through `until`.
pub fn last_doubt(stay: Stay, low: [Int], high: [Int], until: Int) -> Int? {
  var last: Int? = none
  for month in stay.from..=min(stay.until(), until) {
    paid = stay.paid[month - stay.from] else continue
    if paid > low[month] and high[month] > low[month] { last = month }
  }

  last
}

pub fn highest_ranked(leads: [Lead]) -> Lead? {
  leads.max_by(lead => {
    first = lead.document.most[0]
    (lead.stake, first.from, not lead.document.is_unseen, -Int(first.kind))
  })
}

pub fn overpaid(stay: Stay, rents: [Int]) -> Int {
  var total = 0
  for at, payment in stay.paid {
    if payment is some(paid) and paid > rents[stay.from + at] {
      total += paid - rents[stay.from + at]
    }
  }

  total
}
