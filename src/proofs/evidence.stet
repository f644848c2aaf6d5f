// How the pages and the facts stand for each lane's folder.
part of evidence

spec fn entry_of(amount: Cents?) -> Int {
  if amount is some(cents) { cents + 1 } else { 0 }
}

// Whether the pages that are still to be read, and the facts from the others, have all of a folder.
spec fn lays_out(pages: [Page], lane: Lane, folder: Folder, start: Int) -> Bool {
  0 <= start
    and pages.size == folder.month_count() + 1
    and every month in start..pages.size - 1 { page_holds(pages[month], lane, folder, month) }
}

spec fn page_holds(page: Page, lane: Lane, folder: Folder, month: Int) -> Bool {
  page.under(:base)[lane] == entry_of(folder.base(month))
    and page.under(:lease)[lane] == entry_of(folder.lease(month))
    and page.under(:notice)[lane] == entry_of(highest(folder.papers, :notice, month))
    and page.under(:statement)[lane] == entry_of(highest(folder.papers, :statement, month))
    and page.under(:doubtful_notice)[lane]
      == entry_of(highest(folder.papers, :doubtful_notice, month))
    and most(page.runner_up[lane]) == runner_up(folder.papers, month)
    and page.stay_end[lane] == stay_end_entry(folder.stays, month)
    and page.paid[lane] == entry_of(entered_for(folder.payments, month))
    and has_charges(page, lane, folder.charges, month)
}

// A page has an entry for the charges at least whenever their total changes.
spec fn has_charges(page: Page, lane: Lane, own: [Charge], month: Int) -> Bool {
  carries(page.least_charges[lane], least_total(own, month - 1), least_total(own, month))
    and carries(page.most_charges[lane], most_total(own, month - 1), most_total(own, month))
    and (page.least_charges[lane] == 0) == (page.most_charges[lane] == 0)
    and (own.size > 0 or page.most_charges[lane] == 0)
}

spec fn carries(entry: Entry, before: Int, total: Int) -> Bool {
  if entry == 0 { total == before } else { entry == min(total, no_limit) + 1 }
}

spec fn stay_end_entry(stays: [Span], month: Int) -> Int {
  claim every stay in stays { stay.start != month or stay.end < result }
  claim result == 0 or any stay in stays { stay.start == month and stay.end + 1 == result }

  last = stays.last() else return 0
  earlier = stay_end_entry(stays[..stays.size - 1], month)
  if last.start == month { max(earlier, last.end + 1) } else { earlier }
}

// Whether the facts are those of a folder's first so many months.
spec fn facts_hold(facts: Facts, lane: Lane, folder: Folder, months: Int) -> Bool {
  facts.stated_until[lane] == stated_until(folder.papers, months)
    and facts.occupied_until[lane] == occupied_until(folder.stays, months)
    and facts.paid[lane] == paid_in(folder.payments, months - 1)
    and facts.least_charges[lane] == min(least_total(folder.charges, months - 1), no_limit)
    and facts.most_charges[lane] == min(most_total(folder.charges, months - 1), no_limit)
}

spec fn stated_until(papers: [Item], months: Int) -> Int {
  claim every item in papers {
    not (item.heading is :statement and item.month < months) or item.amount < result
  }

  claim result == 0 or any item in papers {
    item.heading is :statement and item.month < months and item.amount + 1 == result
  }

  if months <= 0 { return 0 }
  max(stated_until(papers, months - 1), entry_of(highest(papers, :statement, months - 1)))
}

spec fn occupied_until(stays: [Span], months: Int) -> Int {
  claim every stay in stays { stay.start >= months or stay.end < result }
  claim result == 0 or any stay in stays { stay.start < months and stay.end + 1 == result }

  if months <= 0 { return 0 }
  max(occupied_until(stays, months - 1), stay_end_entry(stays, months - 1))
}

proof fn untils_cover(folder: Folder, month: Int) {
  require month >= 0
  claim is_stated(folder.papers, month) == (stated_until(folder.papers, month + 1) > month + 1)
  claim is_occupied(folder.stays, month) == (occupied_until(folder.stays, month + 1) > month + 1)
}

proof fn nothing_before_the_first_month(own: [Charge]) {
  claim least_total(own, -1) == 0 and most_total(own, -1) == 0
}

spec fn differs_in_charges(page: Page, other: Page, lane: Lane) -> Bool {
  page == Page { ..other, least_charges: page.least_charges, most_charges: page.most_charges }
    and every k: Lane {
      k == lane
        or (page.least_charges[k] == other.least_charges[k]
          and page.most_charges[k] == other.most_charges[k])
    }
}

spec fn found_holds(found: Found, lane: Lane, folder: Folder, month: Int) -> Bool {
  found.base[lane] == entry_of(folder.base(month))
    and found.listed[lane] == entry_of(folder.base(month) else folder.lease(month))
    and (found.doubtful[lane] != 0) == lacks(folder, :notice, month)
    and found.other_notices[lane] == (if lacks(folder, :other_notices, month) { lost } else { 0 })
    and found.other_leases[lane] == (if lacks(folder, :other_leases, month) { lost } else { 0 })
}

// Whether these are what was found in this month and the one before, unless it starts a year.
spec fn both_hold(before: Found, found: Found, lane: Lane, folder: Folder, month: Int) -> Bool {
  month >= 0
    and found_holds(found, lane, folder, month)
    and if month % 12 == 0 {
      before.other_leases[lane] == 0 and before.other_notices[lane] == 0
    } else {
      found_holds(before, lane, folder, month - 1)
    }
}

spec fn numbers_hold(gaps: Gaps, lane: Lane, folder: Folder, month: Int) -> Bool {
  doubt = doubt_in(folder, month)
  gaps.fixing[lane] == doubt.fixing
    and gaps.unseen[lane] == doubt.unseen
    and gaps.notice[lane] == doubt.notice
}

spec fn labels_hold(gaps: Gaps, lane: Lane, folder: Folder, month: Int) -> Bool {
  doubt = doubt_in(folder, month)
  (doubt.fixing == 0 or names(gaps.fixing_label[lane], folder, doubt.fixing))
    and (doubt.unseen == 0 or names(gaps.unseen_label[lane], folder, doubt.unseen))
}

spec fn amounts_hold(gaps: Gaps, lane: Lane, folder: Folder, month: Int) -> Bool {
  doubt = doubt_in(folder, month)
  gaps.most_seen[lane] == doubt.most_seen
    and gaps.most_without_notice[lane] == doubt.most_without_notice
}

spec fn gaps_hold(gaps: Gaps, lane: Lane, folder: Folder, month: Int) -> Bool {
  numbers_hold(gaps, lane, folder, month)
    and labels_hold(gaps, lane, folder, month)
    and amounts_hold(gaps, lane, folder, month)
}

spec fn Reading.is_quiet(self, at: Place, lane: Lane, folder: Folder, month: Int) -> Bool {
  at > 0 and is_quiet(folder, month) and keeps_names(@gaps[at], @gaps[at - 1], lane)
}

spec fn keeps_names(gaps: Gaps, before: Gaps, lane: Lane) -> Bool {
  gaps.fixing_label[lane] >> 4 == before.fixing_label[lane] >> 4
    and gaps.unseen_label[lane] >> 4 == before.unseen_label[lane] >> 4
}

// Whether one lane has the first so many months of the year that begins with `start`.
spec fn has_read(
  reading: Reading,
  changes: u32,
  lane: Lane,
  folder: Folder,
  start: Int,
  months: Int,
) -> Bool {
  has_bit32(changes, 0)
    and (every k in 12..32 { not has_bit32(changes, k) })
    and every at in 0..min(months, 12) {
      reading.shows(at, lane, folder, start + at)
        and gaps_hold(reading.gaps[at], lane, folder, start + at)
        and (has_bit32(changes, at) or reading.is_quiet(at, lane, folder, start + at))
    }
}

proof fn labels_read_back(start: Start, at: Place, held: Label) {
  claim every kind: Kind {
    label_of(kind, start, at) >> 4 == 8 * (start + at) + Int(kind)
  }

  claim extended(held, at) >> 4 == held >> 4
}

proof fn month_is_quiet(page: Page, lane: Lane, folder: Folder, month: Int) {
  require month > 0, folder.has_stays_in_order(), page_holds(page, lane, folder, month)
  require page.paid[lane] == 0, page.most_charges[lane] == 0, page.under(:notice)[lane] == 0
  require (folder.base(month) else folder.lease(month)) is none, folder.most_in(month - 1).base == 0
  require gap_count(folder, month + 1) == gap_count(folder, month)
  require occupied_until(folder.stays, month + 1) != month + 1
  claim is_quiet(folder, month)
}
