// Reads the payments onto tapes. A run names its apartment and then its households, and has their
// payments in order. Each record covers the months from where the last one ended, up to its own.
import ./cells { Column, Value, blank, is_amount, unusual }
import ./directory { Directory }
import ./money { Cents, no_limit }
import ./naming
import ./packing { Part }
import ./payments { Apartment, Row }
import ./pieces { Piece, Refused, Source }
import ./rules { Month, Rules, Span }
import ./scan { Batch, ColumnNumber, RowCount, batch_size }
import ./shelves { ApartmentNumber, Shelves }
import ./spelling { spells_month }
import ./tape { Format, Names, Record, Run, Tape }

const first_paid_until = 0  // A new household moves in.
const paid_until = 1
const no_row_until = 2  // A row that comes later in the file may still fill these months.

pub type Payments { shelves: Shelves, directory: Directory }

pub fn Payments.apartment_count(self) -> Size { @shelves.runs.size }

// The apartment's name comes first, and then each household's.
pub inline fn Payments.names(self, apartment: Size) -> Names {
  @shelves.names(@shelves.runs[apartment])
}

pub inline fn Payments.name(self, apartment: Size) -> [u8] {
  var names = @names(apartment)
  names.next_name().bytes()
}

pub fn Payments.apartment_names(self) -> List<Text> {
  List.filled_by(@apartment_count(), apartment => @name(apartment).utf8_lossy())
}

pub fn Payments.household_count(self, apartment: Size) -> Size {
  var count: Size = 0
  @each(apartment, (_, _) => {}, _ => { count += 1 })
  count
}

// Replaces `stays` with the apartment's, in order.
pub inline fn Payments.list_stays(self, apartment: Size, edit stays: List<Span>) {
  stays.clear()
  @each(apartment, (_, _) => {}, stay => stays.push(stay))
}

pub fn Payments.find(self, name: [u8]) -> ApartmentNumber? {
  @directory.find(naming.hash_of(name), number => @name(Int(number)) == name)
}

pub inline fn Payments.prefetch(self, apartment: Size) { @shelves.prefetch(apartment) }

// Reports each month in which what's paid changes, and each stay. An amount that isn't known is
// `no_limit`.
pub inline fn Payments.each(self, apartment: Size, visit: fn(Month, Cents), visit_stay: fn(Span)) {
  run = @shelves.runs[apartment]
  var month: Month = 0, stay = Span { start: 0, end: 0 }
  for record in @shelves.records(run) {
    visit(month, record.amount)
    if record.tag == first_paid_until {
      if stay.end > 0 { visit_stay(stay) }
      stay.start = month
    }

    month = record.month
    stay.end = if record.tag == no_row_until { stay.end } else { month }
  }

  visit(month, no_limit)
  visit_stay(stay)
}

// Apartments are numbered in the order of their first rows.
pub fn read(source: Source, local_rules: Rules) -> Payments {
  var all = source.fold(
    Payments { shelves: Shelves(0), directory: Directory() },
    piece => read_piece(piece, local_rules),
    (edit total, take part) => total.add(part),
  )

  all.shelves.gather((shelves, runs) => joined(shelves, runs, local_rules))
  all
}

// Packs what the plain reader found, which it has already checked.
pub fn pack(apartments: [Apartment], local_rules: Rules) -> Payments {
  var packer = Packer(local_rules)
  for apartment in apartments {
    packer.begin_run(apartment.name)
    for household in apartment.households {
      packer.add_name(household.name, naming.hash_of(household.name))
      for at, payment in household.payments {
        packer.add_payment(at == 0, payment.months, payment.paid else no_limit)
      }
    }
  }

  var all = Payments { shelves: Shelves(0), directory: Directory() }
  all.add(packer.into_part()) catch _ { panic("each apartment has one spelling") }
  all
}

// A run's owner is the hash of its apartment's name.
fn Payments.add(edit self, take part: Part<u32>) {
  Part { tape, runs, owners: hashes } = take part
  tape_number = @shelves.add_tape(tape)
  for hash in hashes { @directory.prefetch(hash) }
  for at, own in runs {
    run = Run { ..own, tape: tape_number }
    var names = @shelves.names(run)
    name = names.next_name().bytes()
    known = @directory.find(hashes[at], number => @name(Int(number)) == name)
    if known is none { @refuse_respelling(name, hashes[at]) }
    @shelves.add_run(known else @directory.add(hashes[at]), run)
  }
}

// Refuses a new apartment if its name is only another spelling of an earlier one's.
inline fn Payments.refuse_respelling(self, name: [u8], hash: u32) {
  alike = @directory.find(hash, number => naming.are_alike(@name(Int(number)), name))
  if alike is not none { fail Refused {} }
}

fn read_piece(piece: Piece, local_rules: Rules) -> Part<u32> {
  var rows = Rows {}
  filled = packing.read_piece(
    piece,
    ["apartment", "household", "from", "until", "paid"],
    Packer(local_rules),
    (edit packer, batch, columns) => {
      rows.read(batch, columns, local_rules, packer.part.tape.format)
      packer.add_batch(piece, batch, rows, columns, local_rules)
    },
    (edit packer, start, end) => packer.add_rows(piece, start, end, local_rules),
  )

  filled.into_part()
}

// A batch's rows. One that isn't plainly sound has an unusual amount. A break is any row that does
// more than add its word to the stay in the row above.
data Rows {
  new_apartment: Column = [0; batch_size],
  new_household: Column = [0; batch_size],
  starts: Column = [0; batch_size],
  ends: Column = [0; batch_size],
  amounts: Column = [0; batch_size],
  breaks: Column = [0; batch_size],
  words: [u32; batch_size + 16] = [0; batch_size + 16],
}

simd fn Rows.read(
  edit self,
  batch: Batch,
  columns: [ColumnNumber; 5],
  local_rules: Rules,
  format: Format,
) {
  // A sound row has the months and the amount that its cells spell.
  claim every row in 0..batch.row_count {
    zero = cells.month_number(local_rules.first_month)
    @amounts[row] == unusual
      or (@starts[row] < @ends[row] <= local_rules.month_count()
        and spells_month(batch.bytes, batch.start(row, columns[2]), zero + @starts[row])
        and spells_month(batch.bytes, batch.start(row, columns[3]), zero + @ends[row] - 1)
        and is_amount(
          @amounts[row],
          batch.bytes,
          batch.start(row, columns[4]),
          batch.end(row, columns[4]),
        ))
  }

  // A row that isn't a break follows on from the one above, and its word is its whole record.
  claim every row in 0..batch.row_count {
    @breaks[row] != 0
      or (@amounts[row] != unusual
        and (row == 0 or @starts[row] == @ends[row - 1])
        and [@words[row]] == format.words_of(Record {
          tag: paid_until,
          month: Int(@ends[row]),
          amount: @amounts[row],
        }))
  }

  [apartment, household, from, until, paid] = columns
  cells.changes(batch, apartment, edit @new_apartment)
  cells.changes(batch, household, edit @new_household)
  cells.months(batch, from, edit @starts)
  cells.months(batch, until, edit @ends)
  cells.amounts(batch, paid, edit @amounts)

  first = cells.month_number(local_rules.first_month)
  limit = first + u32(local_rules.month_count())
  for row in 0..cells.whole_vectors(batch) {
    (start, last, amount) = (@starts[row], @ends[row], @amounts[row])
    is_sound = (first <= start) & (start <= last) & (last < min(limit, blank)) & (amount != unusual)
    end: Value = if last < blank { max(last, first) - first + 1 } else { 0 }
    cents: Cents = if amount < blank { amount } else { no_limit }
    @starts[row] = max(start, first) - first
    @ends[row] = if is_sound { end } else { unusual }
    @amounts[row] = if is_sound { amount } else { unusual }
    @words[row] = format.word(paid_until, end, cents)
    is_break = (not is_sound) | format.is_wide(cents)
    @breaks[row] = if is_break { 1 } else { max(@new_apartment[row], @new_household[row]) }
  }

  for row in 1..batch.row_count {
    @breaks[row] = if @starts[row] != @ends[row - 1] { 1 } else { @breaks[row] }
  }
}

simd fn Packer.add_batch(
  edit self,
  piece: Piece,
  batch: Batch,
  rows: Rows,
  columns: [ColumnNumber; 5],
  local_rules: Rules,
) {
  packing.add_stretches(
    edit self,
    batch,
    rows.breaks,
    rows.amounts,
    (edit packer, row, next) => packer.add_stretch(batch, rows, row, next, columns),
    (edit packer, start, end) => packer.add_rows(piece, start, end, local_rules),
  )
}

// Adds a break, and the rows that follow it up to `next`. Returns false, and adds nothing, if one
// of the break's names is unusual.
inline fn Packer.add_stretch(
  edit self,
  batch: Batch,
  rows: Rows,
  row: RowCount,
  next: RowCount,
  columns: [ColumnNumber; 5],
) -> Bool {
  months = Span { start: Int(rows.starts[row]), end: Int(rows.ends[row]) }
  household = cells.name(batch, row, columns[1]) else return false
  if (rows.new_apartment[row] != 0) | (months.start < @end) {
    @turn_to(cells.name(batch, row, columns[0]) else return false, months.start)
  }

  @add_to_run(household, months, rows.amounts[row])
  @part.tape.add_words(rows.words[row + 1..], next - row - 1)
  @end = Int(rows.ends[next - 1])
  true
}

// Where a name is among a tape's. The hash is the same for any spelling of it.
data StoredName { start: Size, end: Size, hash: u32 }

// Begins a new run whenever a row doesn't follow on from the one before, so each run is in order.
// `names` has the places of the latest run's, `marks` has a bit for each of its households' hashes,
// and `end` is where its latest stay ends so far.
type Packer { part: Part<u32>, names: List<StoredName> = [], marks: u64 = 0, end: Month = 0 }

fn Packer.new(local_rules: Rules) -> Packer { Packer { part: Part(local_rules) } }

// Has the library read the rows from `start` up to `end`.
fn Packer.add_rows(edit self, piece: Piece, start: Size, end: Size, local_rules: Rules) {
  piece.each_row<Row>(start, end, row => {
    payment = row.read(local_rules)
    @add(row.apartment, row.household, payment.months, payment.paid else no_limit)
  })
}

fn Packer.add(edit self, apartment: [u8], household: [u8], months: Span, paid: Cents) {
  @turn_to(apartment, months.start)
  @add_to_run(household, months, paid)
}

inline fn Packer.turn_to(edit self, apartment: [u8], start: Month) {
  if @names.is_empty() or start < @end or @name(0) != apartment { @begin_run(apartment) }
}

inline fn Packer.add_to_run(edit self, household: [u8], months: Span, paid: Cents) {
  is_new = not @is_latest(household)
  if is_new { @add_household(household) }
  @add_payment(is_new, months, paid)
}

inline fn Packer.add_payment(edit self, is_new: Bool, months: Span, paid: Cents) {
  if months.start > @end { @part.tape.add(no_row_until, months.start, no_limit) }
  @part.tape.add(if is_new { first_paid_until } else { paid_until }, months.end, paid)
  @end = months.end
}

inline fn Packer.is_latest(self, household: [u8]) -> Bool {
  @names.size > 1 and @name(@names.size - 1) == household
}

// Refuses a name that the run already has, in any spelling. However the other rows fall, either
// that household has come back, or it has two spellings.
inline fn Packer.add_household(edit self, name: [u8]) {
  hash = naming.hash_of(name)
  mark = u64(1) << Int(hash % 64)
  if @marks & mark != 0 and @has_household(name, hash) { fail Refused {} }
  @marks |= mark
  @add_name(name, hash)
}

fn Packer.has_household(self, name: [u8], hash: u32) -> Bool {
  for at in 1..@names.size {
    if @names[at].hash == hash and naming.are_alike(@name(at), name) { return true }
  }

  false
}

inline fn Packer.name(self, at: Size) -> [u8] { @part.tape.names[@names[at].start..@names[at].end] }

inline fn Packer.add_name(edit self, name: [u8], hash: u32) {
  start = @part.tape.names.size
  @names.push(StoredName { start, end: start + name.size, hash })
  @part.tape.add_name(name)
}

fn Packer.begin_run(edit self, apartment: [u8]) {
  hash = naming.hash_of(apartment)
  @part.begin_run(hash)
  @names.clear()
  (@marks, @end) = (0, 0)
  @add_name(apartment, hash)
}

fn Packer.into_part(take self) -> Part<u32> {
  @part.finish()
  take @part
}

data Entry { household: [u8], months: Span, paid: Cents }

// Puts one apartment's rows in order. If they still don't make one run, some of them overlap.
fn joined(shelves: Shelves, runs: [Run], local_rules: Rules) -> Tape {
  var entries = List<Entry>(), apartment: [u8] = []
  for run in runs {
    var names = shelves.names(run), household: [u8] = [], start: Month = 0
    apartment = names.next_name().bytes()
    for record in shelves.records(run) {
      if record.tag == first_paid_until { household = names.next_name().bytes() }
      if record.tag != no_row_until {
        months = Span { start, end: record.month }
        entries.push(Entry { household, months, paid: record.amount })
      }

      start = record.month
    }
  }

  entries.sort_by(entry => entry.months.start)
  var packer = Packer(local_rules)
  for entry in entries {
    packer.add(apartment, entry.household, entry.months, entry.paid)
  }

  part = packer.into_part()
  if part.runs.size > 1 { fail Refused {} }
  part.tape
}
