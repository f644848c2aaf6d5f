// All that the union entered for one apartment, and what README.md says that it means: the least
// and the most that each month asks for, and what could really have happened. Claims elsewhere
// refer to this model, and none of it is built into the program.
import ./charges { Charge, least_total, most_total }
import ./estimate
import ./evidence { Heading }
import ./history {
  Ask, allowed_in, asks_no_more, charges_never_compound, estimate_after, fixes_no_more,
}
import ./money { Cents, no_limit }
import ./rules { Month, Span, Year }

// An amount that's lost is `no_limit`. A late notice asks for 0.
pub data Item { heading: Heading, month: Month, amount: Cents }

// What was paid in each month from this one on, which is `no_limit` if it isn't known.
pub data Paid { month: Month, amount: Cents }

pub spec data Folder {
  years: List<Year>,
  papers: List<Item> = [],
  charges: List<Charge> = [],
  payments: List<Paid> = [],
  stays: List<Span> = [],
}

pub spec fn Folder.month_count(self) -> Int { 12 * @years.size }

pub spec fn is_market(years: [Year], month: Int) -> Bool {
  0 <= month < 12 * years.size and years[month / 12].has_market_leases
}

// The highest amount among a month's rows under one heading, or none if it has no such row.
pub spec fn highest(papers: [Item], heading: Heading, month: Int) -> Cents? {
  claim every item in papers {
    if item.heading == heading and item.month == month {
      result is some(most) and item.amount <= most
    }
  }

  claim if result is some(most) {
    any item in papers {
      item.heading == heading and item.month == month and item.amount == most
    }
  }

  last = papers.last() else return none
  earlier = highest(papers[..papers.size - 1], heading, month)
  if last.heading == heading and last.month == month {
    max(earlier else 0, last.amount)
  } else {
    earlier
  }
}

pub spec fn is_stated(papers: [Item], month: Int) -> Bool {
  any item in papers {
    item.heading is :statement and item.month <= month < item.amount
  }
}

pub spec fn is_occupied(stays: [Span], month: Int) -> Bool {
  any stay in stays { stay.start <= month < stay.end }
}

pub spec fn is_move_in(stays: [Span], month: Int) -> Bool {
  any stay in stays { stay.start == month }
}

pub spec fn has_fixing_row(years: [Year], papers: [Item], month: Int) -> Bool {
  highest(papers, :base, month) is not none
    or (is_market(years, month) and highest(papers, :lease, month) is not none)
}

// The latest of the first so many months that has a row which fixes the rent, or -1.
pub spec fn last_fixing(years: [Year], papers: [Item], months: Int) -> Int {
  claim -1 <= result < max(months, 0)
  claim result == -1 or has_fixing_row(years, papers, result)

  if months <= 0 { return -1 }
  if has_fixing_row(years, papers, months - 1) {
    months - 1
  } else {
    last_fixing(years, papers, months - 1)
  }
}

pub spec fn Folder.move_in(self) -> Int {
  if @stays.is_empty() { 0 } else { @stays[0].start }
}

pub spec fn Folder.closing(self) -> Int {
  if @stays.is_empty() { 0 } else { @stays[@stays.size - 1].end }
}

pub spec fn Folder.has_stays_in_order(self) -> Bool {
  every at, stay in @stays {
    @move_in() <= stay.start < stay.end <= @closing() <= @month_count()
      and every earlier in 0..at { @stays[earlier].end <= stay.start }
  }
}

// Whether no row fixes the rent by the time that the first household moves in.
pub spec fn Folder.lacks_base(self) -> Bool {
  not @stays.is_empty() and last_fixing(@years, @papers, @move_in() + 1) < 0
}

// The month from which the papers matter.
pub spec fn Folder.opening(self) -> Int {
  if @stays.is_empty() or @lacks_base() {
    @move_in()
  } else {
    last_fixing(@years, @papers, @move_in() + 1)
  }
}

// Whether a notice or a lease with no row is looked for in this month.
pub spec fn Folder.is_open(self, month: Int) -> Bool {
  @opening() < month < @closing() and not is_stated(@papers, month)
}

// These two have `no_limit` for a paper that there must have been, but that has no row.
pub spec fn Folder.base(self, month: Int) -> Cents? {
  is_missing = @lacks_base() and month == @move_in() and not is_market(@years, month)
  if is_missing { no_limit } else { highest(@papers, :base, month) }
}

pub spec fn Folder.lease(self, month: Int) -> Cents? {
  row = highest(@papers, :lease, month)
  if row is none and is_move_in(@stays, month) { no_limit } else { row }
}

// The base rent, or else the lease, whether it has a row or may just not have been seen.
spec fn Folder.fixing(self, month: Int) -> Cents? {
  if (@base(month) else @lease(month)) is some(amount) { return amount }
  if @is_open(month) and not is_occupied(@stays, month) { no_limit } else { none }
}

spec fn Folder.ask(self, month: Int, fixing: Cents?, notice: Cents, charged: Int) -> Ask {
  charge = u32(charged.clamp(0, no_limit))
  amount = fixing else return Ask { base: 0, notice, lease: 0, charge }
  if @base(month) is not none or is_market(@years, month) {
    Ask { base: amount + 1, notice, lease: 0, charge }
  } else {
    Ask { base: 0, notice, lease: amount, charge }
  }
}

spec fn at_least(amount: Cents?) -> Cents? {
  if amount == no_limit { 0 } else { amount }
}

// What the month asks for if every missing paper allowed as little as it could.
pub spec fn Folder.least_in(self, month: Int) -> Ask {
  @ask(
    month,
    at_least(@fixing(month)),
    highest(@papers, :notice, month) else 0,
    least_total(@charges, month),
  )
}

// The same, if they allowed as much as they could. A base rent makes a doubtful notice moot.
pub spec fn Folder.most_in(self, month: Int) -> Ask {
  doubtful = if @base(month) is none { highest(@papers, :doubtful_notice, month) else 0 } else { 0 }
  seen = max(highest(@papers, :notice, month) else 0, doubtful)
  @ask(
    month,
    @fixing(month),
    if @is_open(month) { no_limit } else { seen },
    most_total(@charges, month),
  )
}

pub spec fn Folder.least(self) -> [Ask] {
  opaque

  claim result.size == @month_count()
  claim every month in 0..result.size { result[month] == @least_in(month) }

  range_list(0, @month_count()).map(month => @least_in(month))
}

pub spec fn Folder.most(self) -> [Ask] {
  opaque

  claim result.size == @month_count()
  claim every month in 0..result.size { result[month] == @most_in(month) }

  range_list(0, @month_count()).map(month => @most_in(month))
}

// The two estimates of a month's allowed rent.
pub spec fn Folder.low(self, month: Int) -> Cents { allowed_in(@years, @least(), month) }

pub spec fn Folder.high(self, month: Int) -> Cents { allowed_in(@years, @most(), month) }

// The amount that was last entered for this very month.
pub spec fn entered_for(payments: [Paid], month: Int) -> Cents? {
  last = payments.last() else return none
  if last.month == month { last.amount } else { entered_for(payments[..payments.size - 1], month) }
}

pub spec fn paid_in(payments: [Paid], month: Int) -> Cents {
  if month < 0 {
    no_limit
  } else {
    entered_for(payments, month) else paid_in(payments, month - 1)
  }
}

// What a household is known to have paid in a month, or else 0.
pub spec fn Folder.paid(self, month: Int) -> Cents {
  amount = paid_in(@payments, month)
  if is_occupied(@stays, month) and amount != no_limit { amount } else { 0 }
}

// What was paid above the rent that `asks` allow, in the months from `start` up to `end`. A month
// that was underpaid takes nothing off another.
pub spec fn Folder.overpaid(self, asks: [Ask], start: Int, end: Int) -> Int {
  claim 0 <= result <= max(end - start, 0) * no_limit
  decreases end - start

  if end <= start { return 0 }
  @overpaid(asks, start, end - 1) + max(@paid(end - 1) - allowed_in(@years, asks, end - 1), 0)
}

pub proof fn overpaid_splits(folder: Folder, asks: [Ask], start: Int, middle: Int, end: Int) {
  require start <= middle <= end
  claim folder.overpaid(asks, start, end)
    == folder.overpaid(asks, start, middle) + folder.overpaid(asks, middle, end)
}

pub spec fn Folder.definite(self, months: Span) -> Int {
  @overpaid(@most(), months.start, months.end)
}

pub spec fn Folder.possible(self, months: Span) -> Int {
  @overpaid(@least(), months.start, months.end) - @definite(months)
}

// How many of the months from `start` up to `end` have no known payment.
pub spec fn Folder.unknown(self, start: Int, end: Int) -> Int {
  claim 0 <= result <= max(end - start, 0)
  decreases end - start

  if end <= start { return 0 }
  @unknown(start, end - 1) + Int(paid_in(@payments, end - 1) == no_limit)
}

pub proof fn unknown_splits(folder: Folder, start: Int, middle: Int, end: Int) {
  require start <= middle <= end
  claim folder.unknown(start, end) == folder.unknown(start, middle) + folder.unknown(middle, end)
}

// Whether these payments differ from the folder's only in months that have no known payment.
pub spec fn Folder.could_have_paid(self, found: [Paid]) -> Bool {
  every month: Int {
    paid_in(@payments, month) == no_limit or paid_in(found, month) == paid_in(@payments, month)
  }
}

// If every payment from `start` up to `stop` is known, no receipt changes what was overpaid then.
pub proof fn overpaid_stays(
  folder: Folder,
  found: [Paid],
  asks: [Ask],
  start: Int,
  end: Int,
  stop: Int,
) {
  require folder.could_have_paid(found), folder.unknown(start, stop) == 0, end <= stop
  decreases end - start
  claim Folder { ..folder, payments: found }.overpaid(asks, start, end)
    == folder.overpaid(asks, start, end)

  if start < end { overpaid_stays(folder, found, asks, start, end - 1, stop) }
}

// What really happened in one month. `notice` is the most that any notice served in time asked for.
pub data Truth { base: Cents?, notice: Cents, lease: Cents?, charges: Cents }

pub spec fn Truth.ask(self, has_market_leases: Bool) -> Ask {
  fixed: Cents? = if has_market_leases { @base else @lease } else { @base }
  Ask {
    base: if fixed is some(rent) { rent + 1 } else { 0 },
    notice: @notice,
    lease: if fixed is not none { 0 } else { @lease else 0 },
    charge: @charges,
  }
}

pub spec fn true_asks(years: [Year], truth: [Truth]) -> [Ask] {
  claim result.size == truth.size
  claim every month in 0..truth.size { result[month] == truth[month].ask(is_market(years, month)) }

  range_list(0, truth.size).map(month => truth[month].ask(is_market(years, month)))
}

// Whether the rows leave it possible that this is what happened. It's written from README.md's list
// of what counts as missing, and doesn't use the least or the most.
pub spec fn Folder.could_be(self, month: Int, truth: Truth) -> Bool {
  is_listed = is_stated(@papers, month)
  base_fits = match highest(@papers, :base, month) {
    some(row) => truth.base is some(rent) and (row == no_limit or rent == row)
    none => truth.base is none or (@lacks_base() and month <= @move_in())
  }

  lease_fits = match highest(@papers, :lease, month) {
    some(row) => truth.lease is some(rent) and (row == no_limit or rent == row)
    none => truth.lease is none
      or is_move_in(@stays, month)
      or not (is_listed or is_occupied(@stays, month))
  }

  certain = highest(@papers, :notice, month) else 0
  doubtful = highest(@papers, :doubtful_notice, month) else 0
  notice_fits =
    certain <= truth.notice and (truth.notice <= max(certain, doubtful) or not is_listed)
  charges_fit =
    min(least_total(@charges, month), no_limit) <= truth.charges <= most_total(@charges, month)
  base_fits and lease_fits and notice_fits and charges_fit
}

// Whatever the missing papers turn out to say, the allowed rent is between the two estimates, from
// the first move-in to the end of the last stay.
pub proof fn truth_is_between(folder: Folder, truth: [Truth], month: Size) {
  require truth.size == folder.month_count()
  require every at in 0..truth.size { folder.could_be(at, truth[at]) }
  require folder.move_in() <= month < min(folder.closing(), truth.size)

  spec allowed = allowed_in(folder.years, true_asks(folder.years, truth), month)
  claim folder.low(month) <= allowed <= folder.high(month)

  (least, real, most) = (folder.least(), true_asks(folder.years, truth), folder.most())
  opening = folder.opening()
  prove every at in opening..month + 1 {
    asks_no_more(least[at], real[at])
      and asks_no_more(real[at], most[at])
      and least[at].charge <= real[at].charge <= most[at].charge
  } by {
    month_is_between(folder, at, truth[at])
  }

  // The opening month puts the three histories in order, whatever came before it.
  month_is_between(folder, opening, truth[opening])

  // The same argument holds on either side of the truth.
  allows_no_more(folder.years, least, real, opening, month)
  allows_no_more(folder.years, real, most, opening, month)
}

// No household is told that it's definitely owed money which a missing paper could excuse, and none
// is owed more than its two totals together.
pub proof fn definite_is_owed(folder: Folder, truth: [Truth], stay: Span) {
  require truth.size == folder.month_count(), folder.has_stays_in_order(), folder.stays.has(stay)
  require every at in 0..truth.size { folder.could_be(at, truth[at]) }

  spec owed = folder.overpaid(true_asks(folder.years, truth), stay.start, stay.end)
  claim folder.definite(stay) <= owed <= folder.definite(stay) + folder.possible(stay)

  real = true_asks(folder.years, truth)
  prove every month in stay.start..stay.end {
    folder.low(month) <= allowed_in(folder.years, real, month) <= folder.high(month)
  } by {
    truth_is_between(folder, truth, month)
  }

  // A higher allowed rent means less overpaid, on either side of the truth.
  overpaid_keeps_order(folder, folder.least(), real, stay.start, stay.end)
  overpaid_keeps_order(folder, real, folder.most(), stay.start, stay.end)
}

pub proof fn overpaid_keeps_order(folder: Folder, less: [Ask], more: [Ask], start: Int, end: Int) {
  require every month in start..end {
    min(folder.paid(month), allowed_in(folder.years, less, month))
      <= min(folder.paid(month), allowed_in(folder.years, more, month))
  }

  claim folder.overpaid(more, start, end) <= folder.overpaid(less, start, end)
}

// The least and the most are in the order that `history_keeps_order` requires, with the truth
// between them. The opening month fixes the rent, so nothing before it matters.
proof fn month_is_between(folder: Folder, month: Int, truth: Truth) {
  require folder.could_be(month, truth), folder.opening() <= month < folder.closing()

  spec least = folder.least_in(month)
  spec real = truth.ask(is_market(folder.years, month))
  spec most = folder.most_in(month)
  claim asks_no_more(least, real) and asks_no_more(real, most)
  claim least.charge <= real.charge <= most.charge
  claim if month == folder.opening() { fixes_no_more(least, real) and fixes_no_more(real, most) }
}

proof fn allows_no_more(years: [Year], less: [Ask], more: [Ask], opening: Size, month: Size) {
  require less.size == 12 * years.size, more.size == less.size, opening <= month < less.size
  require fixes_no_more(less[opening], more[opening]), less[month].charge <= more[month].charge
  require every at in opening..month + 1 { asks_no_more(less[at], more[at]) }
  claim allowed_in(years, less, month) <= allowed_in(years, more, month)

  history.month_keeps_order(
    estimate_after(years, less, opening),
    estimate_after(years, more, opening),
    less[opening],
    more[opening],
    years[opening / 12].caps,
    opening % 12 == 0,
  )

  history.history_keeps_order(years, less, more, opening + 1, month + 1)
}

// The estimates are no further apart than they have to be, since each is made of months that could
// really have happened.
pub proof fn extremes_could_be(folder: Folder, month: Size) {
  require folder.opening() <= month < folder.closing()

  spec market = is_market(folder.years, month)
  claim any truth: Truth {
    folder.could_be(month, truth) and truth.ask(market) == folder.least_in(month)
  }

  claim any truth: Truth {
    folder.could_be(month, truth) and truth.ask(market) == folder.most_in(month)
  }

  (least, most) = (folder.least_in(month), folder.most_in(month))
  lease = if folder.base(month) is none { folder.fixing(month) } else { folder.lease(month) }
  lowest = Truth {
    base: at_least(folder.base(month)),
    notice: least.notice,
    lease: at_least(lease),
    charges: least.charge,
  }

  highest_truth = Truth {
    base: folder.base(month),
    notice: most.notice,
    lease,
    charges: most.charge,
  }

  prove folder.could_be(month, lowest) and lowest.ask(market) == least
  prove folder.could_be(month, highest_truth) and highest_truth.ask(market) == most
}

// No low estimate is above its high one, in any month.
pub proof fn estimates_never_cross(folder: Folder, month: Size) {
  require month < folder.month_count()
  claim folder.low(month) <= folder.high(month)

  (least, most) = (folder.least(), folder.most())
  history.history_keeps_order(folder.years, least, most, 0, month + 1)
}

// Outside its own months, a charge leaves both estimates just as they'd be if it had never existed.
// So it neither outlasts its end, nor lives on in a rent that was raised meanwhile.
pub proof fn charge_leaves_no_trace(folder: Folder, at: Size, month: Size) {
  require at < folder.charges.size, month < folder.month_count()
  require month < folder.charges[at].start or month >= folder.charges[at].most.end

  spec without = Folder { ..folder, charges: folder.charges.without(at) }
  claim folder.low(month) == without.low(month) and folder.high(month) == without.high(month)

  charges_never_compound(folder.years, folder.least(), without.least(), month + 1)
  charges_never_compound(folder.years, folder.most(), without.most(), month + 1)
}

// A late notice is entered as asking for 0, and that leaves both estimates as they'd be without it.
pub proof fn late_notice_leaves_no_trace(folder: Folder, late: Month, month: Int) {
  spec entered = Folder {
    ..folder,
    papers: folder.papers + [Item { heading: :notice, month: late, amount: 0 }],
  }

  claim entered.low(month) == folder.low(month) and entered.high(month) == folder.high(month)

  prove every months in 0..folder.move_in() + 2 {
    last_fixing(folder.years, entered.papers, months)
      == last_fixing(folder.years, folder.papers, months)
  }

  prove every at in 0..folder.month_count() {
    entered.least_in(at) == folder.least_in(at) and entered.most_in(at) == folder.most_in(at)
  }
}

// The readers refuse a lease's row in the middle of a stay, and no missing lease is supposed there.
// So in such a month only a notice can raise either estimate's rent, and only a base rent's own row
// can fix it.
pub proof fn no_lease_in_mid_stay(folder: Folder, month: Size) {
  require is_occupied(folder.stays, month), not is_move_in(folder.stays, month)
  require highest(folder.papers, :lease, month) is none

  spec has_base = highest(folder.papers, :base, month) is not none
  claim every ask in [folder.least_in(month), folder.most_in(month)] {
    ask.lease == 0 and (ask.base != 0) == has_base
  }
}

// Only charges add up. Any other paper that's entered again leaves both estimates as they were, and
// so every total.
pub proof fn repeated_paper_leaves_no_trace(folder: Folder, again: Item, months: Span) {
  require folder.papers.has(again)

  spec entered = Folder { ..folder, papers: folder.papers + [again] }
  claim every month in months.start..months.end {
    entered.low(month) == folder.low(month) and entered.high(month) == folder.high(month)
  }

  claim entered.definite(months) == folder.definite(months)
    and entered.possible(months) == folder.possible(months)

  prove every count in 0..folder.move_in() + 2 {
    last_fixing(folder.years, entered.papers, count)
      == last_fixing(folder.years, folder.papers, count)
  }

  prove every at in 0..folder.month_count() {
    entered.least_in(at) == folder.least_in(at) and entered.most_in(at) == folder.most_in(at)
  }
}
