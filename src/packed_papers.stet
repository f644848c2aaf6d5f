// Reads the papers onto tapes, in the order of the file. An amount that's lost is `no_limit`.
import ./cells { Column, Value, blank, kind_number, unusual }
import ./charges { Charge }
import ./evidence { Heading }
import ./money { Cents, no_limit }
import ./packed_payments { Payments }
import ./papers { Paper, Row }
import ./pieces { Piece, Refused, Source }
import ./rules { Month, Rules }
import ./scan { Batch, ColumnNumber, batch_size }
import ./shelves { Number, Shelves }
import ./tape { Run, Tag, Tape }

// A tag is a Heading, or one of these. A charge's end comes just before it, as an amount.
const charge = Heading.all.size
const charge_end = charge + 1

pub type Papers { shelves: Shelves }

// Reports each of the apartment's papers, to one function or the other.
pub inline fn Papers.each(
  self,
  apartment: Size,
  local_rules: Rules,
  visit: fn(Heading, Month, Cents),
  visit_charge: fn(Charge),
) {
  run = @shelves.runs[apartment]
  var end: Cents = no_limit
  @shelves.tape_of(run).each(run, record => {
    if record.tag < charge {
      visit(Heading.all[record.tag], record.month, record.amount)
    } else if record.tag == charge_end {
      end = record.amount
    } else {
      amount: Cents? = if record.amount == no_limit { none } else { record.amount }
      visit_charge(
        Charge(record.month, amount, if end == no_limit { none } else { Int(end) }, local_rules)
      )
    }
  })
}

pub fn read(source: Source, local_rules: Rules, paid: Payments) -> Papers {
  deadlines = List.filled_by(
    local_rules.month_count(),
    month => u32(local_rules.deadline(month).map(cells.date_number) else 0),
  )

  context = Context { rules: local_rules, paid, deadlines }
  var all = source.fold(
    Shelves(paid.apartment_count()),
    piece => read_piece(piece, context),
    (edit total, take part) => {
      Part { tape, runs, apartments } = take part
      tape_number = total.add_tape(tape)
      for at, run in runs {
        total.add_run(apartments[at], Run { ..run, tape: tape_number })
      }
    },
  )

  all.gather((shelves, runs) => joined(shelves, runs, local_rules))
  Papers { shelves: all }
}

// What one piece holds. `apartments` has each run's.
data Part { tape: Tape, runs: List<Run>, apartments: List<Number> }

// `deadlines` has the number of the last date on which a notice for each month is on time, or 0.
data Context { rules: read Rules, paid: read Payments, deadlines: List<u32> }

fn read_piece(piece: Piece, context: Context) -> Part {
  if scanned(piece, context) is some(part) { return part }
  var packer = Packer(context.rules)
  packer.add_rows(piece, 0, piece.size, context)
  packer.into_part()
}

// Returns none if the library has to read all of the piece.
fn scanned(piece: Piece, context: Context) -> Part? {
  (columns, count) =
    try cells.find_columns(piece, ["apartment", "paper", "from", "until", "amount", "served"])
  var packer = Packer(context.rules)
  scan.each_batch(piece, count, batch => packer.add_batch(piece, batch, columns, context)) catch _ {
    return none
  }

  packer.into_part()
}

// A batch's rows as records. A row that isn't plainly sound has an unusual tag.
data Records {
  tags: Column = [0; batch_size],
  months: Column = [0; batch_size],
  amounts: Column = [0; batch_size],
  ends: Column = [0; batch_size],
  served: Column = [0; batch_size],
}

simd fn Records.read(edit self, batch: Batch, columns: [ColumnNumber; 6], local_rules: Rules) {
  [_, paper, from, until, amount, served] = columns
  cells.kinds(batch, paper, edit @tags)
  cells.months(batch, from, edit @months)
  cells.months(batch, until, edit @ends)
  cells.amounts(batch, amount, edit @amounts)
  cells.dates(batch, served, edit @served)

  first = cells.month_number(local_rules.first_month)
  limit = first + u32(local_rules.month_count())
  for row in 0..cells.whole_vectors(batch) {
    (kind, start, last) = (@tags[row], @months[row], @ends[row])
    (cents, date) = (@amounts[row], @served[row])
    is_notice = kind == kind_number(:notice)
    is_charge = kind == kind_number(:charge)
    is_statement = kind == kind_number(:statement)
    has_usual_cells = max(max(kind, last), max(cents, date)) != unusual
    has_sound_months = (first <= start) & (start < limit) & (start <= last)
    has_own_details = ((last == blank) | is_charge | is_statement)
      & ((date == blank) | is_notice)
      & ((not is_statement) | ((cents == blank) & (last != blank)))

    var tag: Value = if kind == kind_number(:base) { tag_of(:base) } else { tag_of(:lease) }
    tag = if is_notice { tag_of(:notice) } else { tag }
    tag = if is_notice & (max(cents, date) == blank) { tag_of(:doubtful_notice) } else { tag }
    tag = if is_statement { tag_of(:statement) } else { tag }
    tag = if is_charge { u32(charge) } else { tag }
    end: Value = if last < blank { max(last, first) - first + 1 } else { blank }
    @tags[row] = if has_usual_cells & has_sound_months & has_own_details { tag } else { unusual }
    @months[row] = max(start, first) - first
    @amounts[row] = if is_statement { end } else { cents }
    @ends[row] = end
    @served[row] = if date == blank { 0 } else { date }
  }
}

inline fn tag_of(heading: Heading) -> Value { u32(Int(heading)) }

simd fn Packer.add_batch(
  edit self,
  piece: Piece,
  batch: Batch,
  columns: [ColumnNumber; 6],
  context: Context,
) {
  var records = Records {}, new_apartment: Column = [0; batch_size], next: Size = 0
  records.read(batch, columns, context.rules)
  cells.changes(batch, columns[0], edit new_apartment)
  while next < batch.row_count {
    row = next
    next += 1
    if new_apartment[row] != 0 {
      if cells.name(batch, row, columns[0]) is some(name) {
        @turn_to(name, context.paid)
      } else {
        records.tags[row] = unusual
      }
    }

    (tag, month) = (Int(records.tags[row]), Int(records.months[row]))
    if tag == unusual {
      while next < batch.row_count and records.tags[next] == unusual { next += 1 }
      @add_rows(piece, batch.row_start(row), batch.row_start(next), context)
      continue
    }

    if tag == charge { @add(charge_end, month, records.ends[row]) }
    is_late = records.served[row] > context.deadlines[month]
    @add(
      if is_late { Int(Heading.notice) } else { tag },
      month,
      if is_late { 0 } else { records.amounts[row] },
    )
  }
}

// For each month and tag, `last_runs` has how many runs there were when it last had a record.
type Packer { part: Part, last_runs: List<u32> }

fn Packer.new(local_rules: Rules) -> Packer {
  Packer {
    part: Part { tape: Tape(local_rules), runs: [], apartments: [] },
    last_runs: List.filled(8 * local_rules.month_count(), 0),
  }
}

// Has the library read the rows from `start` up to `end`.
fn Packer.add_rows(edit self, piece: Piece, start: Size, end: Size, context: Context) {
  piece.each_row<Row>(start, end, row => @add_row(row, context.rules, context.paid))
}

fn Packer.add_row(edit self, row: Row, local_rules: Rules, paid: Payments) {
  Paper { month, content, .. } = row.read(local_rules, 0)
  @turn_to(row.apartment, paid)
  match content {
    :base(rent) => @add(Int(Heading.base), month, rent else no_limit)
    :lease(rent) => @add(Int(Heading.lease), month, rent else no_limit)

    // A late notice is void, which is the same as asking for nothing.
    :notice(_, some(served)) if not local_rules.is_on_time(served, month) =>
      @add(Int(Heading.notice), month, 0)
    :notice(some(rent), some(_)) => @add(Int(Heading.notice), month, rent)
    :notice(rent, _) => @add(Int(Heading.doubtful_notice), month, rent else no_limit)
    :statement(end) => @add(Int(Heading.statement), month, u32(end))
    :charge(amount, end) => {
      @add(charge_end, month, u32(end else no_limit))
      @add(charge, month, amount else no_limit)
    }
  }
}

// Begins a run for this apartment, unless it has the latest. Both files often have the apartments
// in the same order, so the next number is tried first.
fn Packer.turn_to(edit self, name: [u8], paid: Payments) {
  latest = @part.apartments.last()
  next = latest.map(number => Int(number) + 1) else 0
  number = if next < paid.apartment_count() and paid.name(next) == name {
    u32(next)
  } else {
    paid.find(name) else fail Refused {}
  }

  if number != latest { @begin_run(number) }
}

fn Packer.begin_run(edit self, apartment: Number) {
  start = u32(@part.tape.words.size)
  if edit @part.runs.last() is some(last) { last.end = start }
  @part.runs.push(Run { start, end: start })
  @part.apartments.push(apartment)
}

// An apartment has at most one base rent and one lease in a month.
inline fn Packer.add(edit self, tag: Tag, month: Month, amount: Cents) {
  run = u32(@part.runs.size)
  is_repeated = replace(edit @last_runs[8 * month + tag], run) == run
  if is_repeated & ((tag == Int(Heading.base)) | (tag == Int(Heading.lease))) { fail Refused {} }
  @part.tape.add(tag, month, amount)
}

fn Packer.into_part(take self) -> Part {
  var part = take @part
  if edit part.runs.last() is some(last) { last.end = u32(part.tape.words.size) }
  part.tape.finish()
  part
}

// Packs one apartment's runs again as one, which checks them against each other.
fn joined(shelves: Shelves, runs: [Run], local_rules: Rules) -> Tape {
  var packer = Packer(local_rules)
  packer.begin_run(0)
  for run in runs {
    shelves.tape_of(run).each(run, record => packer.add(record.tag, record.month, record.amount))
  }

  packer.into_part().tape
}
