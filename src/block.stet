// Lays out up to 16 apartments side by side, and works out both of their estimates.
import ./estimate { Caps }
import ./evidence { Channel, Reading, Term }
import ./money { Cents, plus }
import ./payments { Household }
import ./rules { Month, Rules, Span }
import ./sweep { Asks, Lane, Outcome, Row, lanes }

// The low estimate takes the least that each term could ask for, and the high one the most.
pub type Side = low | high

fn Side.reading(self, term: Term) -> Reading {
  match self {
    :low => term.least
    :high => term.most
  }
}

fn Side.opposite(self) -> Side {
  if self is :low { :high } else { :low }
}

// `trial` has the outcomes of the latest trial, in its months only.
data Track { asks: List<Asks>, outcomes: List<Outcome>, trial: List<Outcome> }

// Each list but `years` has an item for each month. A payment that isn't known is 0 in `paid`, so
// it's never an overcharge.
pub type Block { years: List<Caps>, paid: List<Row>, tracks: [Track; 2], trial_start: Month = 0 }

pub fn Block.new(local_rules: Rules) -> Block {
  months = local_rules.month_count()
  outcomes = List.filled(months, Outcome {})
  track = Track { asks: List.filled(months, Asks {}), outcomes, trial: outcomes }
  Block {
    years: local_rules.years.map(year => year.caps),
    paid: List.filled(months, [0; lanes]),
    tracks: [track, track],
  }
}

pub fn Block.clear(edit self) {
  @paid.fill([0; lanes])
  for edit track in @tracks { track.asks.fill(Asks {}) }
}

// Puts an apartment in a lane that's empty.
pub fn Block.load(edit self, lane: Lane, households: [Household], terms: [Term]) {
  for household in households {
    for payment in household.payments {
      paid = payment.paid else continue
      for edit row in @paid[payment.months.start..payment.months.end] { row[lane] = paid }
    }
  }

  for side in Side.all {
    for term in terms {
      reading = side.reading(term)
      add(edit @tracks[Int(side)].asks[term.start..reading.end], lane, term, reading.amount)
    }
  }
}

// Charges in the same month add up. Of two notices or leases, the higher one counts.
fn add(edit months: [Asks], lane: Lane, term: Term, amount: Cents) {
  match term.channel {
    :base => for edit asks in months { asks.base[lane] = amount + 1 }
    :notice => for edit asks in months { asks.notice[lane] = max(asks.notice[lane], amount) }
    :lease => for edit asks in months { asks.lease[lane] = max(asks.lease[lane], amount) }
    :charge => for edit asks in months { asks.charge[lane] = plus(asks.charge[lane], amount) }
  }
}

pub fn Block.advance(edit self) {
  for edit track in @tracks {
    sweep.sweep(@years, [0; lanes], track.asks, @paid, edit track.outcomes)
  }
}

pub fn Block.allowed(self, side: Side, lane: Lane, month: Month) -> Cents {
  @tracks[Int(side)].outcomes[month].allowed[lane]
}

// Adds up what was paid above one estimate. A month that was underpaid takes nothing off.
pub fn Block.overpaid(self, side: Side, lane: Lane, months: Span) -> Int {
  overpaid_in(@tracks[Int(side)].outcomes, lane, months)
}

fn overpaid_in(outcomes: [Outcome], lane: Lane, months: Span) -> Int {
  require months.start < months.end

  before: u64 = if months.start == 0 { 0 } else { outcomes[months.start - 1].overpaid[lane] }
  Int(outcomes[months.end - 1].overpaid[lane] - before)
}

// Supposes that the document for one gap is found, and moves each estimate as far toward the other
// as it could. The two estimates never read each other, so one trial tries both extremes.
pub fn Block.suppose_found(edit self, lane: Lane, terms: [Term], gap: Size) {
  @reload(lane, terms, gap, is_found: true)
}

pub fn Block.suppose_missing(edit self, lane: Lane, terms: [Term], gap: Size) {
  @reload(lane, terms, gap, is_found: false)
}

// Lays out the gap's months and channel again, since other terms may share them.
fn Block.reload(edit self, lane: Lane, terms: [Term], gap: Size, is_found: Bool) {
  Span { start, end } = terms[gap].months()
  channel = terms[gap].channel
  for edit track in @tracks { erase(edit track.asks[start..end], lane, channel) }
  for at, term in terms {
    if term.start >= end { break }
    if term.most.end <= start or term.channel != channel { continue }
    for side in Side.all {
      reading = (if is_found and at == gap { side.opposite() } else { side }).reading(term)
      (first, last) = (max(term.start, start), min(reading.end, end))
      if first < last {
        add(edit @tracks[Int(side)].asks[first..last], lane, term, reading.amount)
      }
    }
  }
}

fn erase(edit months: [Asks], lane: Lane, channel: Channel) {
  match channel {
    :base => for edit asks in months { asks.base[lane] = 0 }
    :notice => for edit asks in months { asks.notice[lane] = 0 }
    :lease => for edit asks in months { asks.lease[lane] = 0 }
    :charge => for edit asks in months { asks.charge[lane] = 0 }
  }
}

// Works out both estimates again, from the rule year of the earliest month that has changed.
pub fn Block.run_trial(edit self, earliest_change: Month) {
  year = earliest_change / 12
  start = 12 * year
  @trial_start = start
  for edit track in @tracks {
    rents: Row = if start == 0 { [0; lanes] } else { track.outcomes[start - 1].rent }
    sweep.sweep(
      @years[year..],
      rents,
      track.asks[start..],
      @paid[start..],
      edit track.trial[start..],
    )
  }
}

// Returns how far the latest trial moved what was overpaid in these months, on one estimate.
pub fn Block.trial_change(self, side: Side, lane: Lane, months: Span) -> Int {
  require months.end > @trial_start

  tried = Span { start: max(months.start, @trial_start), end: months.end }
  in_trial = Span { start: tried.start - @trial_start, end: tried.end - @trial_start }
  overpaid_in(@tracks[Int(side)].trial[@trial_start..], lane, in_trial)
    - @overpaid(side, lane, tried)
}
