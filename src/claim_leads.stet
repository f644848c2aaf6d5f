// Finds the missing document that matters most to each of an apartment's claims, by trying them
// all.
import ./account { Account, Reckoning }
import ./block { Block }
import ./charges { Charge }
import ./claim_trials
import ./evidence { Kind, Label, names }
import ./folder { Folder }
import ./gaps {
  gap_count, gap_in, has_no_doubt, high_trial, high_with, is_gap, low_trial, low_with,
}
import ./history { Ask }
import ./leads { Lead }
import ./overpaid { Overpaid, has_totals }
import ./owed { Case, are_trials, charge_has_trials, gap_has_trials, stake_is_in_doubt }
import ./rules { Month, Span, Year }
import ./sweep { Lane, lanes }
import ./terms { Terms }

// Whether the lead names a missing document, with just what it could settle of a claim.
spec fn is_document(lead: Lead, case: Case) -> Bool {
  gap = gap_in(case.folder, lead.kind, lead.months.start)
  (is_gap(case.folder, gap, lead.kind, lead.months.start) and lead.stake == case.stake(gap))
    or (lead.kind is :charge and any charge in case.folder.charges {
      charge.is_gap()
        and lead.months.start == charge.start
        and lead.stake == case.charge_stake(charge)
    })
}

// Whether, besides that, no other document could settle more.
pub spec fn matters_most(lead: Lead, case: Case) -> Bool {
  is_document(lead, case)
    and 0 <= lead.stake <= case.total(case.folder.least()) - case.total(case.folder.most())
    and (every gap: Int { gap < 1 or case.stake(gap) <= lead.stake })
    and every charge in case.folder.charges { case.charge_stake(charge) <= lead.stake }
}

// One household's search. `low` and `high` are its claim by each estimate, and `doubt_end` is the
// month after the last that the claim counts with money in doubt.
pub data Search {
  household: Size,
  account: Account,
  low: Reckoning,
  high: Reckoning,
  doubt_end: Month,
  lead: Lead? = none,
}

pub spec fn Search.is_for(self, folder: Folder, terms: Terms) -> Bool {
  case = @account.case
  case.folder == folder
    and case.terms == terms
    and case.stay.end <= folder.month_count()
    and @low.total() == case.total(folder.least())
    and @high.total() == case.total(folder.most())
    and has_no_doubt(folder, max(@doubt_end, case.stay.start), @account.months.end)
    and if @lead is some(lead) {
      is_document(lead, case) and 0 <= lead.stake <= @low.total() - @high.total()
    } else {
      true
    }
}

spec fn Search.best(self) -> Int { @lead?.stake else 0 }

// Whether no more could be settled by any of the first so many gaps, or by any of these charges.
spec fn Search.beats(self, count: Int, own: [Charge]) -> Bool {
  (every gap in 1..count + 1 { @account.case.stake(gap) <= @best() })
    and every charge in own { @account.case.charge_stake(charge) <= @best() }
}

// Whether only the leads have changed, and none for the worse.
spec fn carry_on(searches: [Search], before: [Search], folder: Folder, terms: Terms) -> Bool {
  searches.size == before.size and every at, search in searches {
    search.household == before[at].household
      and search.account.case == before[at].account.case
      and search.is_for(folder, terms)
      and search.best() >= before[at].best()
  }
}

// Returns the month after the last of these with money in doubt, or their start if there's none.
// The block only keeps that for a whole stay, and a claim may be made partway through one.
pub fn doubt_end_in(group: Block, lane: Lane, months: Span) -> Month {
  spec folder = group.folder(lane)
  proved require group.is_advanced(folder.years)
  claim has_no_doubt(folder, result, months.end)

  for month in reverse months.start..months.end {
    now = group.amounts[month]
    if leads.is_in_doubt(now.known_paid(lane), now.low[lane], now.high[lane]) { return month + 1 }
  }

  months.start
}

// `tried` is room for the trials' totals, through the claim's rule year.
pub fn find(
  edit searches: [Search],
  group: Block,
  lane: Lane,
  years: [Year],
  terms: Terms,
  edit tried: [Overpaid],
) {
  spec folder = group.folder(lane)
  require tried.size % 12 == 0, terms.end <= tried.size <= 12 * years.size
  proved require group.is_advanced(years), not folder.stays.is_empty()
  proved require every search in searches { search.is_for(folder, terms) }
  claim every at, search in searches {
    search.household == (old searches)[at].household
      and if search.lead is some(lead) {
        matters_most(lead, (old searches)[at].account.case)
      } else {
        true
      }
  }

  spec before = searches
  labels = claim_trials.labels_of(group, lane, tried.size / 12)
  for at, label in labels {
    invariant carry_on(searches, before, folder, terms)
    invariant every search in searches { search.beats(at, []) }
    invariant at % lanes == 0 or claim_trials.are_tried(tried, folder, :gaps(u32(at - at % lanes)))

    if at % lanes == 0 {
      claim_trials.run(group, lane, years, :gaps(u32(at)), edit tried)
    }

    (kind, months) = (evidence.kind_of(label), evidence.months_of(label))
    proof label_is_gap(label, folder, at + 1)
    proof gap_has_trials(folder, at + 1, months.start)
    spec asks = (low_trial(folder, at + 1), high_trial(folder, at + 1))
    weigh_all(
      edit searches,
      kind,
      months,
      terms,
      tried,
      at % lanes,
      proof_only(folder),
      proof_only(asks.0),
      proof_only(asks.1),
    )
  }

  doubtful = group.charges[lane].filter(charge => charge.is_gap())
  for at, charge in doubtful {
    invariant carry_on(searches, before, folder, terms)
    invariant every search in searches { search.beats(labels.size, doubtful[..at]) }
    invariant at % lanes == 0
      or claim_trials.are_tried(
        tried,
        folder,
        :charges(doubtful[at - at % lanes..].first_items(lanes)),
      )

    if at % lanes == 0 {
      claim_trials.run(group, lane, years, :charges(doubtful[at..].first_items(lanes)), edit tried)
    }

    months = Span { start: charge.start, end: charge.most.end }
    proof charge_has_trials(folder, charge, charge.start)
    spec asks = (low_with(folder, charge), high_with(folder, charge))
    weigh_all(
      edit searches,
      :charge,
      months,
      terms,
      tried,
      at % lanes,
      proof_only(folder),
      proof_only(asks.0),
      proof_only(asks.1),
    )
  }

  prove every search in searches {
    if search.lead is some(lead) { matters_most(lead, search.account.case) }
  } by {
    others_settle_nothing(search.account.case, tried.size)
  }
}

proof fn label_is_gap(label: Label, folder: Folder, gap: Int) {
  require names(label, folder, gap)
  claim Int(label >> 4 & 7) < Kind.all.size
  claim is_gap(folder, gap, evidence.kind_of(label), Int(label >> 7))
}

// These are the documents that aren't tried.
proof fn others_settle_nothing(case: Case, end: Int) {
  spec folder = case.folder

  require case.terms.end <= end <= folder.month_count(), case.stay.end <= folder.month_count()

  claim every gap: Int {
    if gap > gap_count(folder, end) { case.stake(gap) == 0 }
  } by {
    gap_has_trials(folder, gap, end)
    stake_is_in_doubt(case, low_trial(folder, gap), high_trial(folder, gap), end)
  }

  claim every charge in folder.charges {
    if not charge.is_gap() { case.charge_stake(charge) == 0 }
  } by {
    charge_has_trials(folder, charge, end)
    stake_is_in_doubt(case, low_with(folder, charge), high_with(folder, charge), end)
  }
}

// Weighs the document that was tried in lane `k` for every household.
fn weigh_all(
  edit searches: [Search],
  kind: Kind,
  months: Span,
  terms: Terms,
  tried: [Overpaid],
  k: Lane,
  folder: ProofOnly<Folder>,
  lows: ProofOnly<List<Ask>>,
  highs: ProofOnly<List<Ask>>,
) {
  proved require are_trials(folder, lows, highs, months.start)
  proved require has_totals(tried, :low, k, folder, lows, terms.end)
  proved require has_totals(tried, :high, k, folder, highs, terms.end)
  proved require every search in searches {
    search.is_for(folder, terms) and could_lead(search.account.case, kind, months, lows, highs)
  }

  claim carry_on(searches, old searches, folder, terms)
  claim every search in searches {
    search.account.case.stake_between(lows, highs) <= search.best()
  }

  for edit search in searches {
    proof stake_is_in_doubt(search.account.case, lows, highs, months.start)
    if months.start >= search.doubt_end { continue }
    low = search.account.reckon(terms, tried, :low, k, lows)
    high = search.account.reckon(terms, tried, :high, k, highs)
    search.weigh(kind, months, low, high)
  }
}

spec fn could_lead(case: Case, kind: Kind, months: Span, lows: [Ask], highs: [Ask]) -> Bool {
  every stake: Int {
    stake != case.stake_between(lows, highs) or is_document(Lead { kind, months, stake }, case)
  }
}

// Makes a document the lead if it's the best so far, given the claim in each of its two trials.
// Charges come after all the others.
inline fn Search.weigh(edit self, kind: Kind, months: Span, low: Reckoning, high: Reckoning) {
  stake = max(@low.total() - low.total(), high.total() - @high.total())

  // A ledger never names a charge that could settle nothing by itself. But with refunds, it can
  // take several charges to settle any of a claim, so one of those is the last resort.
  if kind is :charge and stake == 0 {
    moves_overcharge = low.overcharged < @low.overcharged or high.overcharged > @high.overcharged
    if not moves_overcharge or (@lead is some(held) and held.kind is not :charge) { return }
  }

  @lead = leads.better(@lead, Lead { kind, months, stake })
}
