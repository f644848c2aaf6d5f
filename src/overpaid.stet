// Running totals of what was paid above each estimate. A list of them has one as each month ends.
import ./folder { Folder }
import ./history { Ask }
import ./rules { Month }
import ./sweep { Lane, lanes }

// What has been paid above each estimate since the first rule year.
pub data Overpaid { low: [u64; lanes] = [0; lanes], high: [u64; lanes] = [0; lanes] }

pub type Side = low | high

pub inline fn Overpaid.above(self, side: Side, lane: Lane) -> u64 {
  if side is :low { @low[lane] } else { @high[lane] }
}

// Returns one lane's total for all the months before this one.
pub inline fn total_before(overpaid: [Overpaid], side: Side, lane: Lane, month: Month) -> Int {
  if month == 0 { 0 } else { Int(overpaid[month - 1].above(side, lane)) }
}

pub spec fn Overpaid.shows(self, lane: Lane, folder: Folder, months: Int) -> Bool {
  @low[lane] == folder.overpaid(folder.least(), 0, months)
    and @high[lane] == folder.overpaid(folder.most(), 0, months)
}

// Whether one side of one lane has the running totals that these asks give, through `end`.
pub spec fn has_totals(
  overpaid: [Overpaid],
  side: Side,
  lane: Lane,
  folder: Folder,
  asks: [Ask],
  end: Int,
) -> Bool {
  end <= overpaid.size and every month in 0..end {
    overpaid[month].above(side, lane) == folder.overpaid(asks, 0, month + 1)
  }
}
