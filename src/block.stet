// Lays out up to 16 apartments side by side, and works out both of their estimates.
import ./charges { Charge, Level, are_totals }
import ./city { City }
import ./estimate { Caps }
import ./evidence { Evidence, Place, Reading, Start }
import ./folder { Folder, estimates_never_cross, paid_in, unknown_splits }
import ./gaps { gap_count }
import ./history { estimate_after }
import ./ledger_trials { Estimated, Search, Stay, are_stays, ends_doubt }
import ./line_marks { mark_year, next_start, starts_line, with_bit }
import ./money { Cents, no_limit }
import ./overpaid { Overpaid }
import ./rules { Month, Rules, Span, Year }
import ./sweep { Lane, Row, lanes }

// One month of each ledger. `paid` is `no_limit` if it isn't known.
pub data Amounts {
  paid: Row = [0; lanes],
  low: Row = [0; lanes],
  high: Row = [0; lanes],
  high_rent: Row = [0; lanes],  // This leaves out the charges.
}

pub inline fn Amounts.known_paid(self, lane: Lane) -> Cents {
  if @paid[lane] == no_limit { 0 } else { @paid[lane] }
}

// Whether one lane has a folder's amounts for this month, as a whole history gives them.
pub spec fn Amounts.shows(self, lane: Lane, folder: Folder, month: Int) -> Bool {
  @paid[lane] == paid_in(folder.payments, month)
    and @low[lane] == folder.low(month)
    and @high[lane] == folder.high(month)
    and @high_rent[lane] == estimate_after(folder.years, folder.most(), month + 1).rent
}

spec fn Amounts.differ(self, other: Amounts, lane: Lane) -> Bool {
  @paid[lane] != other.paid[lane]
    or @low[lane] != other.low[lane]
    or @high[lane] != other.high[lane]
}

// Whether each change of amounts in the first so many months starts a line.
spec fn marks_changes(line_starts: [[u64; lanes]], amounts: [Amounts], months: Int) -> Bool {
  months <= amounts.size and every month in 1..months {
    every lane: Lane {
      if amounts[month].differ(amounts[month - 1], lane) { starts_line(line_starts, lane, month) }
    }
  }
}

// `overpaid` has the totals as each month ends, and `unknown` counts the months before each one
// that have no known payment. `line_starts` has a bit for each month whose amounts differ from the
// month before's. `reading` and `estimated` hold only one year at a time, so that they stay in the
// nearest cache. `readings` has every year's for a claim, and is otherwise empty.
pub type Block {
  pub readonly evidence: Evidence,
  pub readonly charges: [List<Charge>; lanes],
  pub readonly levels: [List<Level>; lanes],
  pub readonly searches: List<Search>,
  reading: Box<Reading>,
  pub readonly readings: List<Reading>,
  estimated: Box<Estimated>,
  pub readonly amounts: List<Amounts>,
  pub readonly overpaid: List<Overpaid>,
  unknown: List<[u32; lanes]>,
  line_starts: List<[u64; lanes]>,
}

pub spec fn Block.folder(self, lane: Lane) -> Folder { @evidence.folders[lane] }

// Whether the block is for these rule years, and only the first so many lanes may be in use.
pub spec fn Block.is_loading(self, years: [Year], count: Int) -> Bool {
  @evidence.next_month == 0 and @is_for(years) and every lane: Lane {
    @searches[lane].is_new() and (lane < count or @folder(lane) == Folder { years })
  }
}

pub spec fn Block.is_advanced(self, years: [Year]) -> Bool {
  @evidence.next_month == 12 * years.size
    and @is_for(years)
    and marks_changes(@line_starts, @amounts, @amounts.size)
    and (every lane: Lane { @searches[lane].is_at(@folder(lane), @amounts.size) })
    and have_years(@readings, @evidence.folders, years.size)
    and every month in 0..@amounts.size {
      every lane: Lane {
        @amounts[month].shows(lane, @folder(lane), month)
          and @overpaid[month].shows(lane, @folder(lane), month + 1)
          and @unknown[month + 1][lane] == @folder(lane).unknown(0, month + 1)
      }
    }
}

// Whether the readings that are kept, of the first so many years, have just what the folders have.
pub spec fn have_years(readings: [Reading], folders: [Folder], count: Int) -> Bool {
  folders.size == lanes and every year in 0..min(readings.size, count) {
    every lane: Lane {
      readings[year].gap_count[lane] == gap_count(folders[lane], 12 * year + 12)
        and every at: Place {
          readings[year].shows(at, lane, folders[lane], 12 * year + at)
            and readings[year].shows_gaps(at, lane, folders[lane], 12 * year + at)
        }
    }
  }
}

spec fn Block.is_for(self, years: [Year]) -> Bool {
  @amounts.size == 12 * years.size
    and @overpaid.size == @amounts.size
    and @unknown.size == @amounts.size + 1
    and @unknown[0] == [0; lanes]
    and @searches.size == lanes
    and every lane: Lane {
      @folder(lane).years == years
        and are_stays(@searches[lane].stays, @folder(lane).stays)
        and (@folder(lane).stays.is_empty() or @has_charges(lane))
    }
}

spec fn Block.has_charges(self, lane: Lane) -> Bool {
  @folder(lane).charges == @charges[lane] and are_totals(@levels[lane], @charges[lane])
}

pub fn Block.new(local_rules: Rules, keeps_readings: Bool = false) -> Block {
  claim result.is_loading(local_rules.years, 0)

  months = local_rules.month_count()
  Block {
    evidence: Evidence(local_rules),
    charges: [List<Charge>(); lanes],
    levels: [List<Level>(); lanes],
    searches: List.filled(lanes, Search()),
    reading: Box.of(Reading {}),
    readings: List.filled(if keeps_readings { local_rules.years.size } else { 0 }, Reading {}),
    estimated: Box.of(Estimated {}),
    amounts: List.filled(months, Amounts {}),
    overpaid: List.filled(months, Overpaid {}),
    unknown: List.filled(months + 1, [0; lanes]),
    line_starts: List.filled(months / 64 + 1, [0; lanes]),
  }
}

// Visits the apartments from `start` up to `end`, each with its lane of an advanced block and its
// number. Its loops can't state invariants, or they'd have to be proved for any `visit` at all.
// Each caller's proof follows them instead.
pub inline fn each_apartment(
  city: City,
  start: Size,
  end: Size,
  keeps_readings: Bool,
  visit: fn(Block, Lane, Size),
) {
  var group = Block(city.rules, keeps_readings)
  for first in start..end by lanes {
    count = min(end - first, lanes)
    for lane in 0..count { group.load(lane, city, first + lane) }

    group.advance(city.rules)
    for lane in 0..count { visit(group, lane, first + lane) }
    group.clear()
  }
}

// Makes way for other apartments, once these have been advanced.
fn Block.clear(edit self) {
  proved require @is_advanced(@folder(0).years)
  claim @is_loading((old self).folder(0).years, 0)

  @evidence.clear()
  @line_starts.fill([0; lanes])
  for edit own in @charges { own.clear() }
  for edit search in @searches { search.clear() }
}

// Puts an apartment in a lane that's empty.
pub simd fn Block.load(edit self, lane: Lane, city: City, apartment: Size) {
  require apartment < city.payments.apartment_count()
  proved require @is_loading(city.rules.years, lane)
  claim @is_loading(city.rules.years, lane + 1)
  claim every other: Lane { other == lane or @folder(other) == (old self).folder(other) }

  city.payments.prefetch(apartment + 4)
  city.papers.prefetch(apartment + 4)
  edit own = @charges[lane]
  edit entered = @evidence
  spec before = entered
  city.papers.each(
    apartment,
    city.rules,
    (heading, month, amount) => {
      invariant entered.is_with(before, lane, Folder {
        years: city.rules.years,
        papers: entered.folders[lane].papers,
      })

      entered.add_paper(lane, heading, month, amount)
    },
    charge => own.push(charge),
  )

  entered.set_charges(lane, own, edit @levels[lane])
  spec papers = entered.folders[lane]
  edit search = @searches[lane]
  city.payments.each(
    apartment,
    (month, paid) => {
      invariant entered.is_with(before, lane, Folder {
        ..papers,
        payments: entered.folders[lane].payments,
      })

      entered.set_paid(lane, month, paid)
    },
    stay => {
      invariant search.is_new()

      search.add_stay(stay)
    },
  )

  spec paid_for = entered.folders[lane]
  for done, stay in search.stays {
    invariant are_stays(search.stays[..done], entered.folders[lane].stays)
    invariant entered.is_with(before, lane, Folder {
      ..paid_for,
      stays: entered.folders[lane].stays,
    })

    entered.add_stay(lane, stay.months, city.rules)
  }
}

// Each year of each estimate starts where its last year ended, so every month gets the amounts that
// its folder's whole history leads to.
fn Block.advance(edit self, local_rules: Rules) {
  spec years = local_rules.years
  proved require @is_loading(years, lanes)
  claim @is_advanced(years) and @evidence.folders == (old self).evidence.folders

  // No low estimate is above its high one, so nothing has to test for that.
  claim every month in 0..@amounts.size {
    every lane: Lane { @amounts[month].low[lane] <= @amounts[month].high[lane] }
  } by {
    estimates_never_cross(@folder(lane), month)
  }

  spec folders = @evidence.folders
  edit real = @estimated
  (real.low[11], real.high[11]) = (sweep.Outcome {}, sweep.Outcome {})
  real.doubt_ends[11] = [0; lanes]
  for at, year in local_rules.years {
    invariant @is_for(years) and marks_changes(@line_starts, @amounts, 12 * at)
    invariant have_years(@readings, folders, at)
    invariant every lane: Lane {
      real.low[11].carries_on(lane, folders[lane], folders[lane].least(), 12 * at)
        and real.high[11].carries_on(lane, folders[lane], folders[lane].most(), 12 * at)
    }

    invariant every month in 0..12 * at {
      every lane: Lane {
        @amounts[month].shows(lane, folders[lane], month)
          and @overpaid[month].shows(lane, folders[lane], month + 1)
      }
    }

    invariant every month in 0..12 * at + 1 {
      every lane: Lane { @unknown[month][lane] == folders[lane].unknown(0, month) }
    }

    invariant every lane: Lane {
      @searches[lane].is_at(folders[lane], 12 * at)
        and ends_doubt(folders[lane], real.doubt_ends[11][lane], 12 * at)
    }

    start = 12 * at
    @evidence.read(start, year, edit @reading)
    if not @readings.is_empty() { @readings[at] = @reading }
    sweep_both(start, year.caps, @reading, edit real, proof_only(folders))
    record(start, @reading, real, edit @amounts, edit @line_starts)
    keep_totals(real, edit @overpaid[start..start + 12])
    count_unknown(start, @reading, edit @unknown, proof_only(folders))
    ledger_trials.find_doubts(start, year.caps, @reading, edit real, proof_only(folders))
    ledger_trials.advance(edit @searches, start, year.caps, @reading, real, proof_only(folders))
  }
}

// Takes both estimates through the rule year that begins with `start`.
inline fn sweep_both(
  start: Start,
  caps: Caps,
  reading: Reading,
  edit real: Estimated,
  folders: ProofOnly<List<Folder>>,
) {
  proved require folders.size == lanes, start % 12 == 0
  proved require every lane: Lane {
    folder = folders[lane]
    start < folder.month_count()
      and folder.years[start / 12].caps == caps
      and real.low[11].carries_on(lane, folder, folder.least(), start)
      and real.high[11].carries_on(lane, folder, folder.most(), start)
      and every at in 0..12 { reading.shows(at, lane, folder, start + at) }
  }

  claim real.low_start == (old real).low[11] and real.high_start == (old real).high[11]
  claim real.doubt_ends == old real.doubt_ends
  claim every lane: Lane {
    folder = folders[lane]
    every at in 0..12 {
      real.low[at].follows(lane, folder, folder.least(), start + at)
        and real.high[at].follows(lane, folder, folder.most(), start + at)
    }
  } by {
    folder = folders[lane]
    sweep.year_continues(
      folder,
      folder.least(),
      start / 12,
      real.low_start,
      reading.least,
      reading.known_paid,
      real.low,
      lane,
    )
    sweep.year_continues(
      folder,
      folder.most(),
      start / 12,
      real.high_start,
      reading.most,
      reading.known_paid,
      real.high,
      lane,
    )
  }

  (real.low_start, real.high_start) = (real.low[11], real.high[11])
  sweep.sweep(caps, real.low_start, reading.least, reading.known_paid, edit real.low)
  sweep.sweep(caps, real.high_start, reading.most, reading.known_paid, edit real.high)
}

// Keeps what the ledgers need of one year.
simd fn record(
  start: Start,
  reading: Reading,
  real: Estimated,
  edit amounts: [Amounts],
  edit line_starts: [[u64; lanes]],
) {
  proved require marks_changes(line_starts, amounts, start)
  claim marks_changes(line_starts, amounts, start + 12)

  claim every month in 0..start { amounts[month] == (old amounts)[month] }
  claim every month in start..start + 12 {
    (low, high) = (real.low[month - start], real.high[month - start])
    amounts[month] == Amounts {
      paid: reading.paid[month - start],
      low: low.allowed,
      high: high.allowed,
      high_rent: high.rent,
    }
  }

  var before = amounts[max(start - 1, 0)]
  var starts = [u32(0); lanes]
  edit months = amounts[start..start + 12]
  spec earlier = before
  for at in 0..12 {
    invariant before == if at == 0 { earlier } else { months[at - 1] }
    invariant every done in 0..at {
      every lane: Lane {
        if months[done].differ(if done == 0 { earlier } else { months[done - 1] }, lane) {
          has_bit32(starts[lane], done)
        }
      }
    }

    now = Amounts {
      paid: reading.paid[at],
      low: real.low[at].allowed,
      high: real.high[at].allowed,
      high_rent: real.high[at].rent,
    }

    mark_differences(edit starts, at, now, before)
    months[at] = now
    before = now
  }

  mark_year(edit line_starts, start, starts)
}

inline fn mark_differences(edit starts: [u32; lanes], at: Place, now: Amounts, before: Amounts) {
  claim every lane: Lane {
    every k in 0..12 {
      has_bit32(starts[lane], k)
        == (has_bit32((old starts)[lane], k) or (k == at and now.differ(before, lane)))
    }
  }

  for lane in 0..lanes {
    difference = (now.paid[lane] ^ before.paid[lane])
      | (now.low[lane] ^ before.low[lane])
      | (now.high[lane] ^ before.high[lane])
    starts[lane] = with_bit(starts[lane], at, difference != 0)
  }
}

simd fn keep_totals(real: Estimated, edit months: [Overpaid]) {
  require months.size == 12
  claim every at in 0..12 {
    months[at] == Overpaid { low: real.low[at].overpaid, high: real.high[at].overpaid }
  }

  for at in 0..12 {
    months[at] = Overpaid { low: real.low[at].overpaid, high: real.high[at].overpaid }
  }
}

// Carries the counts of unknown months on through the rule year that begins with `start`.
simd fn count_unknown(
  start: Start,
  reading: Reading,
  edit counts: [[u32; lanes]],
  folders: ProofOnly<List<Folder>>,
) {
  require start + 12 < counts.size
  proved require folders.size == lanes,
    every lane: Lane {
      counts[start][lane] == folders[lane].unknown(0, start) and every at: Place {
        reading.paid[at][lane] == paid_in(folders[lane].payments, start + at)
      }
    }

  claim every month in 0..start + 1 { counts[month] == (old counts)[month] }
  claim every month in start..start + 13 {
    every lane: Lane { counts[month][lane] == folders[lane].unknown(0, month) }
  }

  var count = counts[start]
  for at in 0..12 {
    invariant count == counts[start + at]

    for lane in 0..lanes { count[lane] += u32(reading.paid[at][lane] == no_limit) }
    counts[start + at + 1] = count
  }
}

// Returns the next month after this one whose amounts differ, or `end` if that comes first.
pub inline fn Block.line_end(self, lane: Lane, month: Month, end: Month) -> Month {
  proved require @is_advanced(@folder(lane).years), month < end <= @amounts.size
  claim month < result <= end
  claim every later in month..result { not @amounts[later].differ(@amounts[month], lane) }

  next = next_start(@line_starts, lane, month, end)
  prove every later in month..next { not @amounts[later].differ(@amounts[month], lane) }
  next
}

pub inline fn Block.stays(self, lane: Lane) -> [Stay] { @searches[lane].stays }

// Returns how many of these months have no known payment.
pub inline fn Block.unknown_in(self, lane: Lane, months: Span) -> Size {
  spec folder = @folder(lane)
  proved require @is_advanced(folder.years), months.start <= months.end <= folder.month_count()
  claim result == folder.unknown(months.start, months.end)

  Int(@unknown[months.end][lane] - @unknown[months.start][lane])
}
