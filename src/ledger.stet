// Works out each household's ledger.
import ./block { Block, Totals }
import ./city { City }
import ./money { Cents, excess, no_limit }
import ./rules { Span }
import ./sweep { Lane, lanes }
import ./tape { Name }

// A run of months with the same amounts, each of which is for one month.
pub data Line { months: Span, paid: Cents?, low: Cents, high: Cents } where low <= high

// Returns each month's overcharge that no missing paper could excuse.
pub fn Line.definite(self) -> Cents {
  claim (result > 0) == (@paid is some(paid) and paid > @high)
  claim if result > 0 { @paid == @high + result }

  excess(@paid else return 0, @high)
}

// Returns each month's further overcharge that depends on missing papers.
pub fn Line.possible(self) -> Cents {
  claim if @paid is some(paid) { @definite() + result == max(paid - @low, 0) } else { result == 0 }

  excess(min(@paid else return 0, @high), @low)
}

// One household's ledger, whose lines are still in the block.
pub data Ledger { apartment: Name, household: Name, totals: Totals, group: read Block, lane: Lane }

// The lines cover the whole stay.
pub inline fn Ledger.each_line(self, visit: fn(Line)) {
  var start = @totals.stay.start
  while start < @totals.stay.end {
    end = @group.line_end(@lane, start, @totals.stay.end)
    amounts = @group.amounts[start]
    paid: Cents? = if amounts.paid[@lane] == no_limit { none } else { amounts.paid[@lane] }
    visit(Line {
      months: Span { start, end },
      paid,
      low: amounts.low[@lane],
      high: amounts.high[@lane],
    })

    start = end
  }
}

// Visits the ledgers of the apartments from `start` up to `end`.
pub simd fn each_ledger(city: City, start: Size, end: Size, visit: fn(Ledger)) {
  var group = Block(city.rules), totals = List<Totals>()
  for first in start..end by lanes {
    invariant group.is_loading(city.rules.years, 0)

    count = min(end - first, lanes)
    for lane in 0..count {
      invariant group.is_loading(city.rules.years, lane)

      group.load(lane, city, first + lane)
    }

    group.advance(city.rules)
    for lane in 0..count {
      group.totals(lane, city.rules, edit totals)
      var names = city.payments.names(first + lane)
      apartment = names.next_name()
      for own in totals {
        visit(Ledger { apartment, household: names.next_name(), totals: own, group, lane })
      }
    }

    group.clear()
  }
}
