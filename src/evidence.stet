// Lays out the papers of 16 apartments by month, and works out the least and the most that they
// and their gaps could ask for. An amount that's lost is entered as `no_limit`.
part proofs/evidence

import ./charges { Charge, Level, are_totals, as_cents, have_begun, least_total, most_total }
import ./folder {
  Folder, Item, Paid, entered_for, highest, is_occupied, is_stated, last_fixing, paid_in,
}
import ./gaps { doubt_in, gap_count, is_gap, is_quiet, lacks, runner_up }
import ./history { Base }
import ./line_marks { with_bit }
import ./money { Cents, no_limit }
import ./rules { Month, Rules, Span, Year }
import ./sweep { Asks, Lane, Row, lanes }

// The last two are papers that nobody has mentioned, but that no statement rules out.
pub type Kind = base | notice | lease | charge | other_notices | other_leases

// Names a missing document whose months are all in one rule year. From the top, its bits hold its
// first month, its kind, and its last month's place in the year.
pub type Label = u32

// The first month of a rule year, which ends by 9999-12, and a month's place in its year.
pub type Start = Month where it < 12 * 10_000
pub type Place = Int where 0 <= it < 12

pub inline fn label_of(kind: Kind, start: Start, at: Place) -> Label {
  u32(start + at) << 7 | u32(Int(kind)) << 4 | u32(at)
}

inline fn extended(label: Label, last: Place) -> Label { label & ~15 | u32(last) }

// Whether the document begins before this month.
pub inline fn begins_before(label: Label, month: u32) -> Bool { label >> 7 < month }

pub fn kind_of(label: Label) -> Kind { Kind.all[Int(label >> 4 & 7)] }

pub fn months_of(label: Label) -> Span {
  start = Int(label >> 7)
  Span { start, end: start - start % 12 + Int(label & 15) + 1 }
}

// Whether the label has this gap's kind and its first month.
pub spec fn names(label: Label, folder: Folder, gap: Int) -> Bool {
  head = Int(label >> 4)
  any kind: Kind {
    Int(kind) == head % 8 and is_gap(folder, gap, kind, head / 8)
  }
}

// A doubtful notice is one that may be void, or whose amount is lost. A statement's amount is the
// month after its last.
pub type Heading = base | lease | notice | statement | doubtful_notice

// An amount plus one, so that 0 can mean that nothing was entered.
type Entry = u32 where it <= no_limit + 1
type Entries = [Entry; lanes]

const lost: Entry = no_limit + 1

inline fn most(entry: Entry) -> Cents { max(entry, 1) - 1 }

inline fn least(entry: Entry) -> Cents {
  if entry == lost { 0 } else { most(entry) }
}

// What begins in one month. `papers` has the highest amount under each heading.
data Page {
  papers: [Entries; 5] = [[0; lanes]; 5],
  runner_up: Entries = [0; lanes],  // This is the second highest of the doubtful notices.
  stay_end: Entries = [0; lanes],
  paid: Entries = [0; lanes],
  least_charges: Entries = [0; lanes],
  most_charges: Entries = [0; lanes],
}

// Assigning a whole page would be a call, which would put every row back in memory.
inline fn Page.clear(edit self) {
  for heading in 0..5 { @papers[heading] = [0; lanes] }
  (@runner_up, @stay_end, @paid) = ([0; lanes], [0; lanes], [0; lanes])
  (@least_charges, @most_charges) = ([0; lanes], [0; lanes])
}

inline fn Page.under(self, heading: Heading) -> Entries { @papers[Int(heading)] }

// An apartment's gaps are numbered from 1 in order of month, and 0 is no gap. Within a month, a
// gap that would win a tie has the higher number. Charges aren't among them.
pub type GapNumber = u32

// The facts that carry on from one month to the next.
data Facts {
  stated_until: Entries = [0; lanes],
  occupied_until: Entries = [0; lanes],
  paid: Row = [no_limit; lanes],
  least_charges: Row = [0; lanes],
  most_charges: Row = [0; lanes],
  gap_count: [GapNumber; lanes] = [0; lanes],
}

// The gaps that bear on one month. `fixing` is a base rent, a lease or a run of other leases, since
// a month has at most one of those. A label stays until the next such gap replaces it.
pub data Gaps {
  fixing: [GapNumber; lanes] = [0; lanes],
  fixing_label: [Label; lanes] = [0; lanes],
  unseen: [GapNumber; lanes] = [0; lanes],  // This is a run of other notices.
  unseen_label: [Label; lanes] = [0; lanes],
  notice: [GapNumber; lanes] = [0; lanes],  // Of several doubtful ones, the highest matters most.
  most_seen: Row = [0; lanes],              // This is the most that a notice with a row asks for.
  most_without_notice: Row = [0; lanes],
}

// One rule year. `paid` is `no_limit` where it isn't known, and `known_paid` is 0 there.
pub data Reading {
  least: [Asks; 12] = [Asks {}; 12],
  most: [Asks; 12] = [Asks {}; 12],
  paid: [Row; 12] = [[0; lanes]; 12],
  known_paid: [Row; 12] = [[0; lanes]; 12],
  gaps: [Gaps; 12] = [Gaps {}; 12],
  gap_count: [GapNumber; lanes] = [0; lanes],  // This includes earlier years.

  // Has a bit for each month that could come out differently from the one before, whatever the
  // missing papers say.
  changes: [u32; lanes] = [0; lanes],
}

// Unseen papers are looked for after `opening`, and before `closing`. `folders` has all that was
// entered in each lane, and the months before `next_month` have been read.
pub type Evidence {
  pages: List<Page>,
  facts: Facts = Facts {},
  opening: [u32; lanes] = [0; lanes],
  closing: [u32; lanes] = [0; lanes],
  pub readonly folders: ProofOnly<List<Folder>>,
  pub readonly next_month: ProofOnly<Int> = proof_only(0),
}
  claim @folders.size == lanes and 0 <= @next_month < @pages.size
  claim every month in 0..@next_month { @pages[month] == Page {} }
  claim every lane: Lane { lays_out(@pages, lane, @folders[lane], @next_month) }
  claim every lane: Lane { facts_hold(@facts, lane, @folders[lane], @next_month) }
  claim every lane: Lane {
    @facts.gap_count[lane] == gap_count(@folders[lane], @next_month)
  }
  claim every lane: Lane {
    folder = @folders[lane]
    @opening[lane] == folder.opening()
      and @closing[lane] == folder.closing()
      and folder.has_stays_in_order()
  }

pub spec fn Evidence.is_blank(self, years: [Year]) -> Bool {
  @next_month == 0 and every lane: Lane { @folders[lane] == Folder { years } }
}

// Whether nothing has changed since `before`, except that this lane has this folder.
pub spec fn Evidence.is_with(self, before: Evidence, lane: Lane, folder: Folder) -> Bool {
  @next_month == before.next_month and @folders == before.folders.with_item_at(lane, folder)
}

spec fn blank_folders(years: [Year]) -> [Folder] { range_list(0, lanes).map(_ => Folder { years }) }

// There's a page after the last month, for what ends with that month.
pub fn Evidence.new(local_rules: Rules) -> Evidence {
  claim result.is_blank(local_rules.years)

  Evidence {
    pages: List.filled(local_rules.month_count() + 1, Page {}),
    folders: proof_only(blank_folders(local_rules.years)),
  }
}

// Makes way for other apartments, once every year has been read.
pub fn Evidence.clear(edit self) {
  proved require @next_month == @folders[0].month_count()
  claim @is_blank((old @folders)[0].years)

  @pages[@pages.size - 1] = Page {}
  (@facts, @opening, @closing) = (Facts {}, [0; lanes], [0; lanes])
  (@folders, @next_month) = (proof_only(blank_folders(@folders[0].years)), proof_only(0))
}

// Papers go before stays.
pub inline fn Evidence.add_paper(
  edit self,
  lane: Lane,
  heading: Heading,
  month: Month,
  amount: Cents,
) {
  spec had = (old @folders)[lane]
  spec folder = Folder { ..had, papers: had.papers + [Item { heading, month, amount }] }
  proved require @next_month == 0, @folders[lane].stays.is_empty()
  claim @is_with(old self, lane, folder)

  edit page = @pages[month]
  held = page.papers[Int(heading)][lane]
  if heading is :doubtful_notice {
    page.runner_up[lane] = max(page.runner_up[lane], min(held, amount + 1))
  }

  page.papers[Int(heading)][lane] = max(held, amount + 1)
  @folders = proof_only(@folders.with_item_at(lane, folder))
}

// Sets what was paid in each month from this one on.
pub inline fn Evidence.set_paid(edit self, lane: Lane, month: Month, paid: Cents) {
  spec had = (old @folders)[lane]
  spec folder = Folder { ..had, payments: had.payments + [Paid { month, amount: paid }] }
  proved require @next_month == 0
  claim @is_with(old self, lane, folder)

  @pages[month].paid[lane] = paid + 1
  @folders = proof_only(@folders.with_item_at(lane, folder))
}

// Enters all of an apartment's charges, and replaces `levels` with their totals.
pub inline fn Evidence.set_charges(edit self, lane: Lane, own: [Charge], edit levels: List<Level>) {
  spec folder = Folder { ..(old @folders)[lane], charges: own }
  proved require @next_month == 0, @folders[lane].charges.is_empty()
  claim @is_with(old self, lane, folder)
  claim are_totals(levels, own)

  charges.add_up(own, edit levels)
  put_levels(edit @pages, lane, levels, proof_only(own))
  @folders = proof_only(@folders.with_item_at(lane, folder))
  proof nothing_before_the_first_month(own)
}

inline fn put_levels(
  edit pages: [Page],
  lane: Lane,
  levels: [Level],
  own: ProofOnly<List<Charge>>,
) {
  proved require are_totals(levels, own), levels.is_empty() or not own.is_empty()
  proved require every month in 0..pages.size - 1 { has_charges(pages[month], lane, [], month) }
  claim every month in 0..pages.size - 1 { has_charges(pages[month], lane, own, month) }
  claim every month in 0..pages.size { differs_in_charges(pages[month], (old pages)[month], lane) }

  for done, level in levels {
    invariant every month in 0..pages.size {
      differs_in_charges(pages[month], (old pages)[month], lane)
    }

    invariant every month in 0..pages.size - 1 {
      if done == 0 or levels[done - 1].month < month {
        has_charges(pages[month], lane, [], month)
      } else if levels[done - 1].month == month {
        pages[month].least_charges[lane] == min(levels[done - 1].least, no_limit) + 1
          and pages[month].most_charges[lane] == min(levels[done - 1].most, no_limit) + 1
      } else {
        has_charges(pages[month], lane, own, month)
      }
    }

    prove every month in 0..level.month {
      done > 0 and month < levels[done - 1].month or have_begun(levels, done, month)
    }

    edit page = pages[level.month]
    page.least_charges[lane] = as_cents(level.least) + 1
    page.most_charges[lane] = as_cents(level.most) + 1
  }
}

// Adds a stay, with a gap for its lease if that has no row. Stays go in order, after the papers.
pub inline fn Evidence.add_stay(edit self, lane: Lane, stay: Span, local_rules: Rules) {
  require Int(@closing[lane]) <= stay.start < stay.end < @pages.size
  spec had = (old @folders)[lane]
  spec folder = Folder { ..had, stays: had.stays + [stay] }
  proved require @next_month == 0, @folders[lane].years == local_rules.years
  claim @is_with(old self, lane, folder)

  if @closing[lane] == 0 {
    fixed = find_fixing(@pages, lane, stay.start, local_rules, proof_only(had))
    @opening[lane] = u32(fixed else stay.start)

    // If the rent was never fixed, the paper that fixed it at the move-in is missing.
    if fixed is none and not local_rules.year_of(stay.start).has_market_leases {
      @pages[stay.start].papers[Int(Heading.base)][lane] = lost
    }
  }

  @closing[lane] = u32(stay.end)
  edit page = @pages[stay.start]
  page.stay_end[lane] = u32(stay.end) + 1
  edit lease = page.papers[Int(Heading.lease)][lane]
  lease = if lease == 0 { lost } else { lease }
  @folders = proof_only(@folders.with_item_at(lane, folder))
}

// Finds the last time that the rent was fixed before the first household moved in.
fn find_fixing(
  pages: [Page],
  lane: Lane,
  move_in: Month,
  local_rules: Rules,
  folder: ProofOnly<Folder>,
) -> Month? {
  proved require lays_out(pages, lane, folder, 0), move_in < folder.month_count()
  proved require folder.stays.is_empty(), folder.years == local_rules.years
  claim (result else -1) == last_fixing(folder.years, folder.papers, move_in + 1)

  for month in reverse 0..move_in + 1 {
    invariant last_fixing(folder.years, folder.papers, month)
      == last_fixing(folder.years, folder.papers, move_in + 1)

    page = pages[month]
    if page.under(:base)[lane] != 0
        or (page.under(:lease)[lane] != 0 and local_rules.year_of(month).has_market_leases) {
      return month
    }
  }

  none
}

// Whether one month of a reading has just what a lane's folder has for it.
pub spec fn Reading.shows(self, at: Place, lane: Lane, folder: Folder, month: Int) -> Bool {
  @least[at].get(lane) == folder.least_in(month)
    and @most[at].get(lane) == folder.most_in(month)
    and @paid[at][lane] == paid_in(folder.payments, month)
    and @known_paid[at][lane] == folder.paid(month)
}

// Whether one month of a reading has a lane's gaps, and is marked as a change unless it's quiet.
pub spec fn Reading.shows_gaps(self, at: Place, lane: Lane, folder: Folder, month: Int) -> Bool {
  gaps_hold(@gaps[at], lane, folder, month)
    and (has_bit32(@changes[lane], at) or @is_quiet(at, lane, folder, month))
}

// Reads the rule year that begins with `start`, and leaves its pages blank. Years go in order.
pub simd fn Evidence.read(edit self, start: Start, year: Year, edit reading: Reading) {
  proved require @next_month == start, start % 12 == 0
  proved require every lane: Lane { @folders[lane].years.get(start / 12) == year }
  claim @folders == old @folders and @next_month == start + 12
  claim every at: Place {
    every lane: Lane { reading.shows(at, lane, @folders[lane], start + at) }
  }

  claim every at: Place {
    every lane: Lane { reading.shows_gaps(at, lane, @folders[lane], start + at) }
  }

  claim every lane: Lane {
    reading.gap_count[lane] == gap_count(@folders[lane], start + 12)
      and every k in 12..32 { not has_bit32(reading.changes[lane], k) }
  }

  var facts = @facts, gaps = Gaps {}, before = Found {}, changes = [u32(1); lanes]
  var last_base: [Base; lanes] = [0; lanes]
  edit pages = @pages[start..start + 12]
  spec unread = pages
  for at in 0..12 {
    invariant every done in 0..at { pages[done] == Page {} }
    invariant every later in at..12 { pages[later] == unread[later] }
    invariant every lane: Lane { facts_hold(facts, lane, @folders[lane], start + at) }
    invariant every lane: Lane {
      facts.gap_count[lane] == gap_count(@folders[lane], start + at)
    }

    invariant every lane: Lane {
      has_read(reading, changes[lane], lane, @folders[lane], start, at)
    }

    invariant if at == 0 {
      before == Found {}
    } else {
      gaps == reading.gaps[at - 1] and every lane: Lane {
        found_holds(before, lane, @folders[lane], start + at - 1)
          and last_base[lane] == @folders[lane].most_in(start + at - 1).base
      }
    }

    page = pages[at]
    prove every lane: Lane { page_holds(page, lane, @folders[lane], start + at) }
    facts.update(page)
    prove every lane: Lane { facts_hold(facts, lane, @folders[lane], start + at + 1) }
    found = facts.find(page, u32(start + at), @opening, @closing)
    prove every lane: Lane { found_holds(found, lane, @folders[lane], start + at) } by {
      untils_cover(@folders[lane], start + at)
    }

    spec last_gaps = gaps
    (low, high) = facts.asks(page, found, year.has_market_leases, edit gaps)
    prove every lane: Lane {
      low.get(lane) == @folders[lane].least_in(start + at)
        and high.get(lane) == @folders[lane].most_in(start + at)
    } by {
      untils_cover(@folders[lane], start + at)
    }

    prove every lane: Lane { amounts_hold(gaps, lane, @folders[lane], start + at) } by {
      unfold doubt_in(@folders[lane], start + at)
    }

    earlier = facts.gap_count
    gaps.number(edit facts.gap_count, before, found, @folders, proof_only(start + at))
    gaps.label(before, found, start, at, @folders)
    mark_changes(edit changes, start, at, page, found, facts, earlier, last_base, @folders)
    prove every lane: Lane {
      has_bit32(changes[lane], at) or keeps_names(gaps, last_gaps, lane)
    }

    reading.least[at] = low
    reading.most[at] = high
    reading.paid[at] = facts.paid
    reading.known_paid[at] = facts.known_paid(u32(start + at))
    prove every lane: Lane {
      reading.known_paid[at][lane] == @folders[lane].paid(start + at)
    } by {
      untils_cover(@folders[lane], start + at)
    }

    reading.gaps[at] = gaps
    (before, last_base) = (found, high.base)
    pages[at].clear()
  }

  (@facts, @next_month) = (facts, proof_only(start + 12))
  reading.gap_count = facts.gap_count
  reading.changes = changes
}

// Marks this month in each lane where it could come out differently from the one before. After a
// base rent, a run of other notices has a new ceiling to reach.
inline fn mark_changes(
  edit changes: [u32; lanes],
  start: Start,
  at: Place,
  page: Page,
  found: Found,
  facts: Facts,
  last_count: [GapNumber; lanes],
  last_base: [Base; lanes],
  folders: ProofOnly<List<Folder>>,
) {
  spec month = start + at
  proved require folders.size == lanes,
    every lane: Lane {
      folder = folders[lane]
      folder.has_stays_in_order()
        and page_holds(page, lane, folder, month)
        and found_holds(found, lane, folder, month)
        and facts_hold(facts, lane, folder, month + 1)
        and facts.gap_count[lane] == gap_count(folder, month + 1)
        and last_count[lane] == gap_count(folder, month)
        and has_bit32(changes[lane], 0)
        and (at == 0 or last_base[lane] == folder.most_in(month - 1).base)
    }

  claim every lane: Lane {
    every k in 0..32 {
      has_bit32(changes[lane], k) == has_bit32((old changes)[lane], k)
        or (k == at and has_bit32(changes[lane], k))
    }
  }

  claim every lane: Lane {
    if not has_bit32(changes[lane], at) { is_quiet(folders[lane], month) }
  } by {
    month_is_quiet(page, lane, folders[lane], month)
  }

  (notices, next) = (page.under(:notice), u32(start + at + 1))
  for lane in 0..lanes {
    entered = found.listed[lane] | notices[lane] | page.paid[lane] | page.most_charges[lane]
    new_gaps = facts.gap_count[lane] ^ last_count[lane]
    is_change = (entered | new_gaps | last_base[lane] != 0) | (facts.occupied_until[lane] == next)
    changes[lane] = with_bit(changes[lane], at, is_change)
  }

  prove every lane: Lane {
    if not has_bit32(changes[lane], at) {
      at > 0
        and found.listed[lane] == 0
        and notices[lane] == 0
        and page.paid[lane] == 0
        and page.most_charges[lane] == 0
        and facts.gap_count[lane] == last_count[lane]
        and last_base[lane] == 0
        and facts.occupied_until[lane] != next
    }
  }
}

// Nothing counts as paid outside a stay.
inline fn Facts.known_paid(self, month: u32) -> Row {
  var amounts: Row = [0; lanes]
  for lane in 0..lanes {
    is_known = (@paid[lane] != no_limit) & (@occupied_until[lane] > month + 1)
    amounts[lane] = if is_known { @paid[lane] } else { 0 }
  }

  amounts
}

inline fn Facts.update(edit self, page: Page) {
  statements = page.under(:statement)
  for lane in 0..lanes {
    @stated_until[lane] = max(@stated_until[lane], statements[lane])
    @occupied_until[lane] = max(@occupied_until[lane], page.stay_end[lane])
    @paid[lane] = latest(@paid[lane], page.paid[lane])
    @least_charges[lane] = latest(@least_charges[lane], page.least_charges[lane])
    @most_charges[lane] = latest(@most_charges[lane], page.most_charges[lane])
  }
}

inline fn latest(held: Cents, entry: Entry) -> Cents {
  if entry == 0 { held } else { most(entry) }
}

// The papers that count in one month, whether they have rows or may just not have been seen.
data Found {
  base: Entries = [0; lanes],
  listed: Entries = [0; lanes],  // This is the base rent, or else the lease.
  doubtful: Row = [0; lanes],
  other_notices: Entries = [0; lanes],
  other_leases: Entries = [0; lanes],
}

// A base rent is the last word on its month, over a notice or a lease beside it.
inline fn Facts.find(
  self,
  page: Page,
  month: u32,
  opening: [u32; lanes],
  closing: [u32; lanes],
) -> Found {
  (leases, doubtful) = (page.under(:lease), page.under(:doubtful_notice))
  next = month + 1
  var found = Found { base: page.under(:base) }
  for lane in 0..lanes {
    has_base = found.base[lane] != 0
    listed = if has_base { found.base[lane] } else { leases[lane] }
    is_open = (opening[lane] < month) & (month < closing[lane]) & (@stated_until[lane] <= next)
    is_empty = (@occupied_until[lane] <= next) & (listed == 0)
    found.listed[lane] = listed
    found.doubtful[lane] = if has_base { 0 } else { most(doubtful[lane]) }
    found.other_notices[lane] = if is_open { lost } else { 0 }
    found.other_leases[lane] = if is_open & is_empty { lost } else { 0 }
  }

  found
}

// Returns the least and the most that the month asks for. In a market year, a lease acts as a base.
inline fn Facts.asks(
  self,
  page: Page,
  found: Found,
  has_market_leases: Bool,
  edit gaps: Gaps,
) -> (Asks, Asks) {
  market: u32 = if has_market_leases { 1 } else { 0 }
  notices = page.under(:notice)
  var low = Asks { charge: @least_charges }, high = Asks { charge: @most_charges }
  for lane in 0..lanes {
    fixing = max(found.listed[lane], found.other_leases[lane])
    is_base = found.base[lane] | market != 0
    base: Entry = if is_base { fixing } else { 0 }
    lease: Entry = if is_base { 0 } else { fixing }
    (low.base[lane], high.base[lane]) = (if base == lost { 1 } else { base }, base)
    (low.lease[lane], high.lease[lane]) = (least(lease), most(lease))

    (certain, unseen) = (most(notices[lane]), most(found.other_notices[lane]))
    gaps.most_seen[lane] = max(certain, found.doubtful[lane])
    gaps.most_without_notice[lane] = max(max(certain, most(page.runner_up[lane])), unseen)
    (low.notice[lane], high.notice[lane]) = (certain, max(gaps.most_seen[lane], unseen))
  }

  (low, high)
}

// Moves on to the month of `found`, and numbers the gaps that begin in it.
inline fn Gaps.number(
  edit self,
  edit counts: [GapNumber; lanes],
  before: Found,
  found: Found,
  folders: ProofOnly<List<Folder>>,
  month: ProofOnly<Int>,
) {
  proved require folders.size == lanes,
    every lane: Lane {
      both_hold(before, found, lane, folders[lane], month)
        and counts[lane] == gap_count(folders[lane], month)
        and (month % 12 == 0 or numbers_hold(self, lane, folders[lane], month - 1))
    }

  claim self == Gaps { ..old self, fixing: @fixing, unseen: @unseen, notice: @notice }
  claim every lane: Lane {
    counts[lane] == gap_count(folders[lane], month + 1)
      and numbers_hold(self, lane, folders[lane], month)
  } by {
    unfold doubt_in(folders[lane], month)
    unfold doubt_in(folders[lane], month - 1)
  }

  for lane in 0..lanes {
    starts_leases = found.other_leases[lane] > before.other_leases[lane]
    starts_notices = found.other_notices[lane] > before.other_notices[lane]
    (is_lost, is_doubtful) = (found.listed[lane] == lost, found.doubtful[lane] != 0)
    new = u32(starts_leases) + u32(starts_notices) + u32(is_lost) + u32(is_doubtful)
    doubtful = counts[lane] + new
    listed = doubtful - u32(is_doubtful)
    notices = listed - u32(is_lost)
    leases = notices - u32(starts_notices)
    counts[lane] = doubtful

    continued = if found.other_leases[lane] != 0 { @fixing[lane] } else { 0 }
    @fixing[lane] = if is_lost { listed } else if starts_leases { leases } else { continued }
    unseen = if found.other_notices[lane] != 0 { @unseen[lane] } else { 0 }
    @unseen[lane] = if starts_notices { notices } else { unseen }
    @notice[lane] = if is_doubtful { doubtful } else { 0 }
  }
}

inline fn Gaps.label(
  edit self,
  before: Found,
  found: Found,
  start: Start,
  at: Place,
  folders: ProofOnly<List<Folder>>,
) {
  spec month = start + at
  proved require folders.size == lanes,
    every lane: Lane {
      both_hold(before, found, lane, folders[lane], month)
        and (month % 12 == 0 or labels_hold(self, lane, folders[lane], month - 1))
    }

  claim self == Gaps { ..old self, fixing_label: @fixing_label, unseen_label: @unseen_label }
  claim every lane: Lane { labels_hold(self, lane, folders[lane], month) } by {
    labels_read_back(start, at, (old self).fixing_label[lane])
    labels_read_back(start, at, (old self).unseen_label[lane])
    unfold doubt_in(folders[lane], month)
    unfold doubt_in(folders[lane], month - 1)
  }

  claim every lane: Lane {
    if gap_count(folders[lane], month + 1) == gap_count(folders[lane], month) {
      keeps_names(self, old self, lane)
    }
  }

  (base, lease) = (label_of(:base, start, at), label_of(:lease, start, at))
  (notices, leases) = (label_of(:other_notices, start, at), label_of(:other_leases, start, at))
  for lane in 0..lanes {
    run = if before.other_leases[lane] == 0 { leases } else { extended(@fixing_label[lane], at) }
    listed = if found.base[lane] != 0 { base } else { lease }
    held = if found.other_leases[lane] != 0 { run } else { @fixing_label[lane] }
    @fixing_label[lane] = if found.listed[lane] == lost { listed } else { held }
  }

  for lane in 0..lanes {
    run = if before.other_notices[lane] == 0 { notices } else { extended(@unseen_label[lane], at) }
    @unseen_label[lane] = if found.other_notices[lane] != 0 { run } else { @unseen_label[lane] }
  }
}
