// Reads the payments onto tapes. A run names its apartment and then its households, and has their
// stays in order, each as a move-in and then what was paid up to each later month.
import ./directory { Directory }
import ./money { Cents, no_limit }
import ./payments { Payment, Row }
import ./pieces { Piece, Refused, Source }
import ./rules { Month, Rules, Span }
import ./shelves { Number, Shelves }
import ./tape { Names, Run, Tape }

const move_in = 0
const paid_until = 1
const no_row_until = 2  // A row that comes later in the file may still fill these months.

pub type Payments { shelves: Shelves, directory: Directory }

pub fn Payments.apartment_count(self) -> Size { @shelves.runs.size }

// The apartment's name comes first, and then each household's.
pub inline fn Payments.names(self, apartment: Size) -> Names {
  run = @shelves.runs[apartment]
  @shelves.tape_of(run).names_of(run)
}

pub inline fn Payments.name(self, apartment: Size) -> [u8] {
  var names = @names(apartment)
  names.next_name()
}

pub fn Payments.apartment_names(self) -> List<Text> {
  List.filled_by(@apartment_count(), apartment => @name(apartment).utf8_lossy())
}

pub fn Payments.household_count(self, apartment: Size) -> Size {
  var count: Size = 0
  @each_change(apartment, (_, _, ended) => { count += Int(ended is not none) })
  count
}

pub fn Payments.find(self, name: [u8]) -> Number? {
  @directory.find(directory.hash_of(name), number => @name(Int(number)) == name)
}

// Reports each month in which what's paid changes, and each stay once it has ended. An amount that
// isn't known is `no_limit`.
pub inline fn Payments.each_change(self, apartment: Size, visit: fn(Month, Cents, Span?)) {
  run = @shelves.runs[apartment]
  var start: Month = 0, end: Month = 0
  @shelves.tape_of(run).each(run, record => {
    if record.tag != move_in {
      visit(end, record.amount, none)
    } else {
      if end > 0 { visit(end, no_limit, Span { start, end }) }
      start = record.month
    }

    end = record.month
  })

  visit(end, no_limit, Span { start, end })
}

// Apartments are numbered in the order of their first rows.
pub fn read(source: Source, local_rules: Rules) -> Payments {
  var all = source.fold(
    Payments { shelves: Shelves(0), directory: Directory() },
    piece => read_piece(piece, local_rules),
    (edit total, take part) => total.add(part),
  )

  all.shelves.gather((shelves, runs) => joined(shelves, runs, local_rules))
  all
}

// What one piece holds. `hashes` has one for each run's apartment.
data Part { tape: Tape, runs: List<Run>, hashes: List<u32> }

fn Payments.add(edit self, take part: Part) {
  Part { tape, runs, hashes } = take part
  tape_number = @shelves.add_tape(tape)
  for hash in hashes { @directory.prefetch(hash) }
  for at, own in runs {
    run = Run { ..own, tape: tape_number }
    known = @directory.find(hashes[at], number => {
      var names = @shelves.tape_of(run).names_of(run)
      @name(Int(number)) == names.next_name()
    })

    @shelves.add_run(known else @directory.add(hashes[at]), run)
  }
}

fn read_piece(piece: Piece, local_rules: Rules) -> Part {
  var packer = Packer(local_rules)
  piece.each_row<Row>(0, piece.size, row => packer.add_row(row, local_rules))
  packer.into_part()
}

// Where a name is among a tape's.
data Place { start: Size, end: Size }

// Begins a new run whenever a row doesn't follow on from the one before, so each run is in order.
// `names` has the places of the latest run's, and `end` is where its latest stay ends so far.
type Packer { part: Part, names: List<Place> = [], end: Month = 0 }

fn Packer.new(local_rules: Rules) -> Packer {
  Packer { part: Part { tape: Tape(local_rules), runs: [], hashes: [] } }
}

fn Packer.add_row(edit self, row: Row, local_rules: Rules) {
  payment = row.read(local_rules, 0)
  @add(row.apartment, row.household, payment.months, payment.paid else no_limit)
}

inline fn Packer.add(edit self, apartment: [u8], household: [u8], months: Span, paid: Cents) {
  is_new_run = @names.is_empty() or months.start < @end or not @has_name(0, apartment)
  if is_new_run { @begin_run(apartment) }
  if is_new_run or not @has_name(@names.size - 1, household) {
    // This is a mistake, however the other rows fall, since another household came in between.
    for at in 1..@names.size {
      if @has_name(at, household) { fail Refused {} }
    }

    @add_name(household)
    @part.tape.add(move_in, months.start, 0)
    @end = months.start
  }

  @continue_stay(months, paid)
}

inline fn Packer.continue_stay(edit self, months: Span, paid: Cents) {
  if months.start > @end { @part.tape.add(no_row_until, months.start, no_limit) }
  @part.tape.add(paid_until, months.end, paid)
  @end = months.end
}

inline fn Packer.has_name(self, at: Size, name: [u8]) -> Bool {
  @part.tape.names[@names[at].start..@names[at].end] == name
}

inline fn Packer.add_name(edit self, name: [u8]) {
  start = @part.tape.names.size
  @names.push(Place { start, end: start + name.size })
  @part.tape.add_name(name)
}

fn Packer.begin_run(edit self, apartment: [u8]) {
  start = u32(@part.tape.words.size)
  if edit @part.runs.last() is some(last) { last.end = start }
  @part.runs.push(Run { start, end: start, names: u32(@part.tape.names.size) })
  @part.hashes.push(directory.hash_of(apartment))
  @names.clear()
  @add_name(apartment)
}

fn Packer.into_part(take self) -> Part {
  var part = take @part
  if edit part.runs.last() is some(last) { last.end = u32(part.tape.words.size) }
  part.tape.finish()
  part
}

data Entry { household: [u8], months: Span, paid: Cents }

// Puts one apartment's rows in order. If they still don't make one run, some of them overlap.
fn joined(shelves: Shelves, runs: [Run], local_rules: Rules) -> Tape {
  var entries = List<Entry>(), apartment: [u8] = []
  for run in runs {
    var names = shelves.tape_of(run).names_of(run), household: [u8] = [], start: Month = 0
    apartment = names.next_name()
    shelves.tape_of(run).each(run, record => {
      if record.tag == move_in { household = names.next_name() }
      if record.tag == paid_until {
        months = Span { start, end: record.month }
        entries.push(Entry { household, months, paid: record.amount })
      }

      start = record.month
    })
  }

  entries.sort_by(entry => entry.months.start)
  var packer = Packer(local_rules)
  for entry in entries {
    packer.add(apartment, entry.household, entry.months, entry.paid)
  }

  part = packer.into_part()
  if part.runs.size > 1 { fail Refused {} }
  part.tape
}
