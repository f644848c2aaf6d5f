// Finds the missing document that matters most to each household, by trying each one in turn.
import ./block { Block }
import ./evidence { Kind, Term }
import ./rules { Month, Span }
import ./sweep { lanes }

// `stake` is the most money that the document could make definite, or else clear, by itself.
pub data Lead { kind: Kind, months: Span, stake: Int }

// A household that has money in doubt, from when it moved in to the last month that has any.
pub data Doubt { months: Span, best: Lead? = none }

// One lane's apartment. `doubts` has an item for each household, in order.
pub data Search { terms: List<Term>, doubts: List<Doubt?> }

// A tie goes to the more recent document, which is likelier to turn up.
fn better(held: Lead?, other: Lead) -> Lead {
  claim result == other or result == held
  claim result.stake >= other.stake and if held is some(lead) { result.stake >= lead.stake }

  best = held else return other
  if (other.stake, other.months.start) > (best.stake, best.months.start) { other } else { best }
}

// The block has to be loaded with the same terms, and advanced. Each trial tries one gap in every
// lane at once.
pub fn find(edit group: Block, edit searches: [Search]) {
  require searches.size <= lanes

  gaps = searches.map(gaps_worth_trying)
  for round in 0..(gaps.map(own => own.size).max() else 0) {
    var earliest: Month? = none
    for lane, search in searches {
      gap = gaps[lane].get(round) else continue
      group.suppose_found(lane, search.terms, gap)
      start = search.terms[gap].start
      earliest = min(earliest else start, start)
    }

    group.run_trial(earliest else panic("some lane has a gap in every round"))
    for lane in 0..searches.size {
      gap = gaps[lane].get(round) else continue
      searches[lane].weigh(group, lane, gap)
      group.suppose_missing(lane, searches[lane].terms, gap)
    }
  }
}

// Returns the positions of the gaps that start before the last doubt ends.
fn gaps_worth_trying(search: Search) -> List<Size> {
  var gaps = List<Size>()
  last = search.doubts.filter_map(doubt => doubt?.months.end).last() else return gaps
  for at, term in search.terms {
    if term.is_gap() and term.start < last { gaps.push(at) }
  }

  gaps
}

fn Search.weigh(edit self, group: Block, lane: sweep.Lane, gap: Size) {
  term = @terms[gap]
  for edit each in @doubts {
    if edit each is some(doubt) and term.start < doubt.months.end {
      made_definite = group.trial_change(:high, lane, doubt.months)
      cleared = -group.trial_change(:low, lane, doubt.months)
      lead = Lead { kind: term.kind, months: term.months(), stake: max(made_definite, cleared) }
      doubt.best = better(doubt.best, lead)
    }
  }
}
