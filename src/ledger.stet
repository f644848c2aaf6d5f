// Works out each household's ledger.
import ./block { Block, Totals }
import ./leads { Lead }
import ./money { Cents, excess, no_limit }
import ./papers { Paper }
import ./payments { Apartment }
import ./rules { Rules, Span }
import ./sweep { Lane, lanes }

// A run of months with the same amounts, each of which is for one month.
pub data Line { months: Span, paid: Cents?, low: Cents, high: Cents } where low <= high

// Returns each month's overcharge that no missing paper could excuse.
pub fn Line.definite(self) -> Cents {
  claim (result > 0) == (@paid is some(paid) and paid > @high)
  claim if result > 0 { @paid == @high + result }

  excess(@paid else return 0, @high)
}

// Returns each month's further overcharge that depends on missing papers.
pub fn Line.possible(self) -> Cents {
  claim if @paid is some(paid) { @definite() + result == max(paid - @low, 0) } else { result == 0 }

  excess(min(@paid else return 0, @high), @low)
}

// The lines cover the whole stay. The totals are in cents. There's a lead if `possible` isn't 0.
pub data Ledger {
  apartment: Text,
  household: Text,
  lines: List<Line>,
  definite: Int,
  possible: Int,
  lead: Lead? = none,
}

// `files` has each apartment's papers.
pub fn ledgers(local_rules: Rules, apartments: [Apartment], files: [List<Paper>]) -> List<Ledger> {
  require apartments.size == files.size

  var found = List<Ledger>(), group = Block(local_rules), totals = List<Totals>()
  for start in 0..apartments.size by lanes {
    members = apartments[start..].first_items(lanes)
    for lane, apartment in members {
      group.load(lane, apartment.households, files[start + lane], local_rules)
    }

    group.advance(local_rules)
    for lane, apartment in members {
      group.totals(lane, local_rules, edit totals)
      for at, own in totals {
        found.push(Ledger {
          apartment: apartment.name,
          household: apartment.households[at].name,
          lines: lines_of(group, lane, own.stay),
          definite: own.definite,
          possible: own.possible,
          lead: own.lead,
        })
      }
    }

    group.clear()
  }

  found
}

fn lines_of(group: Block, lane: Lane, stay: Span) -> List<Line> {
  var lines = List<Line>(), start = stay.start
  while start < stay.end {
    end = group.line_end(lane, start, stay.end)
    amounts = group.amounts[start]
    paid: Cents? = if amounts.paid[lane] == no_limit { none } else { amounts.paid[lane] }
    lines.push(Line {
      months: Span { start, end },
      paid,
      low: amounts.low[lane],
      high: amounts.high[lane],
    })

    start = end
  }

  lines
}
