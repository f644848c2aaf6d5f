// Lays out up to 16 apartments side by side, and works out both of their estimates.
import ./estimate { Caps }
import ./evidence { Reading, Term }
import ./money { Cents, plus }
import ./payments { Household }
import ./rules { Month, Rules, Span }
import ./sweep { Asks, Lane, Outcome, Row, lanes }

// The low estimate takes the least that each term could ask for, and the high one the most.
pub type Side = low | high

fn Side.reading(self, term: Term) -> Reading {
  match self {
    :low => term.least
    :high => term.most
  }
}

data Track { asks: List<Asks>, outcomes: List<Outcome> }

// Each list but `years` has an item for each month. A payment that isn't known is 0 in `paid`, so
// it's never an overcharge.
pub type Block { years: List<Caps>, paid: List<Row>, tracks: [Track; 2] }

pub fn Block.new(local_rules: Rules) -> Block {
  months = local_rules.month_count()
  track = Track { asks: List.filled(months, Asks {}), outcomes: List.filled(months, Outcome {}) }
  Block {
    years: local_rules.years.map(year => year.caps),
    paid: List.filled(months, [0; lanes]),
    tracks: [track, track],
  }
}

pub fn Block.clear(edit self) {
  @paid.fill([0; lanes])
  for edit track in @tracks { track.asks.fill(Asks {}) }
}

// Puts an apartment in a lane that's empty.
pub fn Block.load(edit self, lane: Lane, households: [Household], terms: [Term]) {
  for household in households {
    for payment in household.payments {
      paid = payment.paid else continue
      for edit row in @paid[payment.months.start..payment.months.end] { row[lane] = paid }
    }
  }

  for side in Side.all {
    for term in terms {
      reading = side.reading(term)
      add(edit @tracks[Int(side)].asks[term.start..reading.end], lane, term, reading.amount)
    }
  }
}

// Charges in the same month add up. Of two notices or leases, the higher one counts.
fn add(edit months: [Asks], lane: Lane, term: Term, amount: Cents) {
  match term.channel {
    :base => for edit asks in months { asks.base[lane] = amount + 1 }
    :notice => for edit asks in months { asks.notice[lane] = max(asks.notice[lane], amount) }
    :lease => for edit asks in months { asks.lease[lane] = max(asks.lease[lane], amount) }
    :charge => for edit asks in months { asks.charge[lane] = plus(asks.charge[lane], amount) }
  }
}

pub fn Block.advance(edit self) {
  for edit track in @tracks {
    sweep.sweep(@years, [0; lanes], track.asks, @paid, edit track.outcomes)
  }
}

pub fn Block.allowed(self, side: Side, lane: Lane, month: Month) -> Cents {
  @tracks[Int(side)].outcomes[month].allowed[lane]
}

// Adds up what was paid above one estimate. A month that was underpaid takes nothing off.
pub fn Block.overpaid(self, side: Side, lane: Lane, months: Span) -> Int {
  overpaid_in(@tracks[Int(side)].outcomes, lane, months)
}

fn overpaid_in(outcomes: [Outcome], lane: Lane, months: Span) -> Int {
  require months.start < months.end

  before: u64 = if months.start == 0 { 0 } else { outcomes[months.start - 1].overpaid[lane] }
  Int(outcomes[months.end - 1].overpaid[lane] - before)
}
