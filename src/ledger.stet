// Works out each household's ledger.
import ./block { Block }
import ./city { City }
import ./folder { Folder, overpaid_splits, paid_in, unknown_splits }
import ./leads { Lead }
import ./ledger_leads
import ./money { Cents, excess, no_limit }
import ./overpaid { total_before }
import ./rules { Month, Rules, Span }
import ./sweep { Lane }
import ./tape { Name }

// A run of months with the same amounts, each of which is for one month.
pub data Line { months: Span, paid: Cents?, low: Cents, high: Cents } where low <= high

// Returns each month's overcharge that no missing paper could excuse.
pub fn Line.definite(self) -> Cents {
  claim (result > 0) == (@paid is some(paid) and paid > @high)
  claim if result > 0 { @paid == @high + result }

  excess(@paid else return 0, @high)
}

// Returns each month's further overcharge that depends on missing papers.
pub fn Line.possible(self) -> Cents {
  claim if @paid is some(paid) { @definite() + result == max(paid - @low, 0) } else { result == 0 }

  excess(min(@paid else return 0, @high), @low)
}

// Whether the line has a folder's amounts for every one of its months.
pub spec fn Line.is_of(self, folder: Folder) -> Bool {
  @paid != no_limit and every month in @months.start..@months.end {
    (@paid else no_limit) == paid_in(folder.payments, month)
      and @low == folder.low(month)
      and @high == folder.high(month)
  }
}

// A household's totals, in cents. There's a lead if `possible` isn't 0.
pub data Totals { stay: Span, definite: Int, possible: Int, unknown_months: Size, lead: Lead? }

pub spec fn Totals.are_of(self, folder: Folder) -> Bool {
  folder.stays.has(@stay)
    and @definite == folder.definite(@stay)
    and @possible == folder.possible(@stay)
    and @unknown_months == folder.unknown(@stay.start, @stay.end)
    and if @lead is some(lead) {
      @possible > 0 and lead.matters_most(folder, @stay)
    } else {
      @possible <= 0
    }
}

// One household's ledger, whose lines are still in the block.
pub type Ledger {
  pub readonly apartment: Name,
  pub readonly household: Name,
  pub readonly totals: Totals,
  group: read Block,
  lane: Lane,
}
  // The totals are what was paid above each estimate during one of the apartment's stays.
  claim @group.is_advanced(@group.folder(@lane).years) and @totals.are_of(@group.folder(@lane))

pub inline fn Ledger.new(
  apartment: Name,
  household: Name,
  totals: Totals,
  group: Block,
  lane: Lane,
) -> Ledger {
  proved require group.is_advanced(group.folder(lane).years), totals.are_of(group.folder(lane))

  Ledger { apartment, household, totals, group, lane }
}

// Returns the line that begins with this month of the stay.
inline fn Ledger.line_at(self, start: Month) -> Line {
  proved require @totals.stay.start <= start < @totals.stay.end
  claim result.months.start == start and start < result.months.end <= @totals.stay.end
  claim result.is_of(@group.folder(@lane))

  end = @group.line_end(@lane, start, @totals.stay.end)
  amounts = @group.amounts[start]
  paid: Cents? = if amounts.paid[@lane] == no_limit { none } else { amounts.paid[@lane] }
  Line { months: Span { start, end }, paid, low: amounts.low[@lane], high: amounts.high[@lane] }
}

spec fn Line.length(self) -> Int { @months.end - @months.start }

spec fn Line.unknown_months(self) -> Int {
  if @paid is none { @length() } else { 0 }
}

// The lines cover the whole stay, and add up to its totals and its unknown months.
pub inline fn Ledger.each_line(self, visit: fn(Line)) {
  var start = @totals.stay.start
  spec folder = @group.folder(@lane)
  spec var definite = 0
  spec var possible = 0
  spec var unknown = 0
  while start < @totals.stay.end {
    invariant definite == folder.definite(Span { start: @totals.stay.start, end: start })
    invariant possible == folder.possible(Span { start: @totals.stay.start, end: start })
    invariant unknown == folder.unknown(@totals.stay.start, start)

    line = @line_at(start)
    visit(line)
    proof line_adds_up(folder, line, line.months.end)
    proof overpaid_splits(folder, folder.least(), @totals.stay.start, start, line.months.end)
    proof overpaid_splits(folder, folder.most(), @totals.stay.start, start, line.months.end)
    proof unknown_splits(folder, @totals.stay.start, start, line.months.end)
    spec definite += line.definite() * line.length()
    spec possible += line.possible() * line.length()
    spec unknown += line.unknown_months()
    start = line.months.end
  }

  holds(proof_only(definite == @totals.definite and possible == @totals.possible))
  holds(proof_only(unknown == @totals.unknown_months))
}

proof fn line_adds_up(folder: Folder, line: Line, end: Month) {
  require line.is_of(folder), line.months.start <= end <= line.months.end
  require any stay in folder.stays {
    stay.start <= line.months.start and line.months.end <= stay.end
  }

  spec months = Span { start: line.months.start, end }
  claim folder.definite(months) == line.definite() * (end - months.start)
  claim folder.possible(months) == line.possible() * (end - months.start)
  claim folder.unknown(months.start, end) == if line.paid is none { end - months.start } else { 0 }

  if end > months.start { line_adds_up(folder, line, end - 1) }
}

// Visits the ledgers of the apartments from `start` up to `end`.
pub simd fn each_ledger(city: City, start: Size, end: Size, visit: fn(Ledger)) {
  var totals = List<Totals>()
  block.each_apartment(city, start, end, keeps_readings: false, (group, lane, number) => {
    add_up(group, lane, city.rules, edit totals)
    var names = city.payments.names(number)
    apartment = names.next_name()
    for own in totals {
      visit(Ledger(apartment, names.next_name(), own, group, lane))
    }
  })
}

// Replaces `totals` with those of the households in this lane's apartment, in order.
simd fn add_up(group: Block, lane: Lane, local_rules: Rules, edit totals: List<Totals>) {
  proved require group.is_advanced(local_rules.years)
  claim totals.size == group.folder(lane).stays.size
  claim every at, own in totals {
    own.stay == group.folder(lane).stays[at] and own.are_of(group.folder(lane))
  }

  totals.clear()
  for done, stay in group.stays(lane) {
    invariant totals.size == done

    (definite, possible) = overpaid_in(group, lane, stay.months)
    totals.push(Totals {
      stay: stay.months,
      definite,
      possible,
      unknown_months: group.unknown_in(lane, stay.months),
      lead: if possible > 0 { ledger_leads.find(group, lane, done, local_rules) } else { none },
    })
  }
}

// Returns the definite and the possible overcharge in these months.
inline fn overpaid_in(group: Block, lane: Lane, months: Span) -> (Int, Int) {
  spec folder = group.folder(lane)
  proved require group.is_advanced(folder.years), months.start < months.end <= folder.month_count()
  claim result.0 == folder.definite(months) and result.1 == folder.possible(months)

  proof overpaid_splits(folder, folder.least(), 0, months.start, months.end)
  proof overpaid_splits(folder, folder.most(), 0, months.start, months.end)
  above_low = total_before(group.overpaid, :low, lane, months.end)
    - total_before(group.overpaid, :low, lane, months.start)
  above_high = total_before(group.overpaid, :high, lane, months.end)
    - total_before(group.overpaid, :high, lane, months.start)
  (above_high, above_low - above_high)
}

// Claims that something is true partway through a function. It does nothing when it's run.
pub inline fn holds(fact: ProofOnly<Bool>) {
  proved require fact
}
