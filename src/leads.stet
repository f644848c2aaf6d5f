// What ledgers and claims share in the search for the missing document that matters most.
//
// Every document is tried. A trial supposes that one is found, and moves each estimate as far
// toward the other as it could. The two estimates never read each other, so one trial tries both
// extremes.
//
// For ledgers, ledger_trials.stet runs the trials, and ledger_leads.stet names the document. For
// claims, claim_trials.stet and claim_leads.stet do the same.
import ./evidence { Kind }
import ./folder { Folder }
import ./gaps { charge_stake, gap_in, is_gap, stake }
import ./money { Cents }
import ./rules { Span }

// `stake` is the most money that the document could make definite, or else clear, by itself.
pub data Lead { kind: Kind, months: Span, stake: Int }

// Whether the lead names a missing document other than a charge, with just what it could settle.
pub spec fn Lead.is_gap_of(self, folder: Folder, stay: Span) -> Bool {
  gap = gap_in(folder, @kind, @months.start)
  is_gap(folder, gap, @kind, @months.start) and @stake == stake(folder, gap, stay)
}

// Whether no missing document other than a charge could settle more than this amount.
pub spec fn beats_gaps(amount: Int, folder: Folder, stay: Span) -> Bool {
  every gap: Int { gap < 1 or stake(folder, gap, stay) <= amount }
}

// A charge only adds to the rent, so one that could settle nothing by itself is no help with other
// documents either.
pub spec fn Lead.is_charge_of(self, folder: Folder, stay: Span) -> Bool {
  @kind is :charge and @stake > 0 and any charge in folder.charges {
    charge.is_gap()
      and @months.start == charge.start
      and @stake == charge_stake(folder, charge, stay)
  }
}

// Whether the lead names a missing document with just what it could settle, and none could settle
// more.
pub spec fn Lead.matters_most(self, folder: Folder, stay: Span) -> Bool {
  (@is_gap_of(folder, stay) or @is_charge_of(folder, stay))
    and beats_gaps(@stake, folder, stay)
    and every charge in folder.charges { charge_stake(folder, charge, stay) <= @stake }
}

// Whether the missing papers decide how much of a month's payment was an overcharge. A document
// that begins after a household's last such month can't settle anything.
pub inline fn is_in_doubt(paid: Cents, low: Cents, high: Cents) -> Bool { min(paid, high) > low }

// A tie goes to the more recent document, which is likelier to turn up, and then to the first kind.
pub fn better(held: Lead?, other: Lead) -> Lead {
  claim result == other or result == held
  claim result.stake >= other.stake and if held is some(lead) { result.stake >= lead.stake }

  best = held else return other
  if other.rank() > best.rank() { other } else { best }
}

fn Lead.rank(self) -> (Int, Int, Int) { (@stake, @months.start, -Int(@kind)) }
