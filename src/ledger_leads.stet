// Finds the missing document that matters most to a ledger. The block has already tried all but the
// charges, which are tried here.
import ./block { Block }
import ./charges { Charge, as_cents, have_begun }
import ./gaps { charge_keeps_rents, charge_settles_within, charge_stake, high_with, low_with }
import ./history
import ./leads { Lead, beats_gaps }
import ./ledger_trials { Stay, ends_doubt }
import ./money { excess, no_limit, plus }
import ./rules { Rules, Span }
import ./sweep { Lane }

// Returns the document that matters most to a household with money in doubt. `at` is its place
// among the apartment's.
pub inline fn find(group: Block, lane: Lane, at: Size, local_rules: Rules) -> Lead {
  spec folder = group.folder(lane)
  proved require group.is_advanced(local_rules.years), at < folder.stays.size
  claim result.matters_most(folder, folder.stays[at])

  stay = group.searches[lane].stays[at]
  var best = group.searches[lane].lead(at, proof_only(folder))
  for done, charge in group.charges[lane] {
    invariant if best is some(lead) {
      lead.stake >= 0
        and (lead.is_gap_of(folder, stay.months) or lead.is_charge_of(folder, stay.months))
    }

    invariant beats_gaps(best?.stake else 0, folder, stay.months)
    invariant every earlier in 0..done {
      charge_stake(folder, folder.charges[earlier], stay.months) <= (best?.stake else 0)
    }

    if not charge.is_gap() or charge.start >= stay.doubt_end {
      proof charge_settles_within(folder, charge, stay.months, stay.months.start, stay.months.start)
      continue
    }

    stake = stake_of(group, charge, lane, stay, local_rules)
    if stake == 0 { continue }
    months = Span { start: charge.start, end: charge.most.end }
    best = leads.better(best, Lead { kind: :charge, months, stake })
  }

  best else panic("a doubt has a gap")
}

// A charge never changes a rent, so its trial only has to look at its own months.
fn stake_of(group: Block, charge: Charge, lane: Lane, stay: Stay, local_rules: Rules) -> Int {
  spec folder = group.folder(lane)
  proved require group.is_advanced(local_rules.years),
    folder.charges.has(charge),
    folder.stays.has(stay.months)
  proved require ends_doubt(folder, stay.doubt_end, stay.months.end)
  claim result >= 0 and result == charge_stake(folder, charge, stay.months)

  (start, end) = (max(charge.start, stay.months.start), min(charge.most.end, stay.doubt_end))
  if start >= end {
    proof charge_settles_within(folder, charge, stay.months, stay.months.start, stay.months.start)
    return 0
  }

  proof charge_settles_within(folder, charge, stay.months, start, end)
  levels = group.levels[lane]
  var next_level = levels.partition_point(level => level.month <= start)
  var cleared = 0
  var made_definite = 0
  for month in start..end {
    // The levels before `next_level` have all begun.
    invariant next_level <= levels.size
      and (next_level == 0 or levels[next_level - 1].month <= month)
    invariant cleared >= 0
      and cleared
        == folder.overpaid(folder.least(), start, month)
          - folder.overpaid(low_with(folder, charge), start, month)
    invariant made_definite
      == folder.overpaid(high_with(folder, charge), start, month)
        - folder.overpaid(folder.most(), start, month)

    while next_level < levels.size and levels[next_level].month <= month { next_level += 1 }

    prove have_begun(levels, next_level, month)
    proof charge_keeps_rents(folder, charge, month)
    level = levels[next_level - 1]
    limit = local_rules.year_of(month).caps.charges
    (low_charges, high_charges) = charge.tried_in(month, level)
    now = group.amounts[month]
    paid = now.known_paid(lane)
    rise = min(low_charges, limit) - min(as_cents(level.least), limit)
    high = plus(now.high_rent[lane], min(high_charges, limit))
    prove now.shows(lane, folder, month) and paid == folder.paid(month)
    prove high == history.allowed_in(folder.years, high_with(folder, charge), month)
    prove min(now.low[lane] + rise, no_limit)
      == history.allowed_in(folder.years, low_with(folder, charge), month)
    cleared += min(excess(paid, now.low[lane]), rise)
    made_definite += excess(paid, high) - excess(paid, now.high[lane])
  }

  max(cleared, made_definite)
}
