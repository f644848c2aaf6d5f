// Reads the papers onto tapes, in the order of the file. An amount that's lost is `no_limit`.

import parallel
import ./cells { Column, Value, blank, is_amount, is_date, is_kind, is_month, kind_number, unusual }
import ./charges { Charge }
import ./evidence { Heading }
import ./money { Cents, no_limit }
import ./notices { Deadlines, Verdict, judge, number_of, verdict_on }
import ./packed_payments { Payments }
import ./packing { Part }
import ./papers { Paper, Row }
import ./pieces { Piece, Refused, Source }
import ./rules { Month, Rules, Span }
import ./scan { Batch, ColumnNumber, RowCount, batch_size }
import ./served { Served }
import ./shelves { ApartmentNumber, Shelves }
import ./spelling { spells_month }
import ./tape { Format, Record, Records, Run, Tag, Tape }

// A tag is a Heading, or one of these. A charge's end comes just before it, as an amount.
const charge = Heading.all.size
const charge_end = charge + 1

pub type Papers { shelves: Shelves }

pub inline fn Papers.prefetch(self, apartment: Size) { @shelves.prefetch(apartment) }

// Reports each of the apartment's papers, to one function or the other.
pub inline fn Papers.each(
  self,
  apartment: Size,
  local_rules: Rules,
  visit: fn(Heading, Month, Cents),
  visit_charge: fn(Charge),
) {
  each_paper(@shelves.records(@shelves.runs[apartment]), (record, end) => {
    if record.tag < charge {
      return visit(Heading.all[record.tag], record.month, record.amount)
    }

    amount: Cents? = if record.amount == no_limit { none } else { record.amount }
    visit_charge(
      Charge(record.month, amount, if end == no_limit { none } else { Int(end) }, local_rules)
    )
  })
}

// Reads back what `Packer.add` was given: each paper's record, and its end if it's a charge.
inline fn each_paper(records: Records, visit: fn(Record, Cents)) {
  var end: Cents = no_limit
  for record in records {
    if record.tag == charge_end { end = record.amount } else { visit(record, end) }
  }
}

pub fn read(source: Source, local_rules: Rules, paid: Payments) -> Papers {
  context = Context { rules: local_rules, paid, deadlines: Deadlines(local_rules) }
  var all = source.fold(
    Shelves(paid.apartment_count()),
    piece => read_piece(piece, context),
    (edit total, take part) => shelve(edit total, part),
  )

  all.gather((shelves, runs) => joined(shelves, runs, local_rules))
  held = Papers { shelves: all }
  held.refuse_renewals(paid)
  held
}

// How many apartments one core checks at a time.
const check_size = 1024

// Refuses a lease in the middle of a stay. This waits until each apartment's rows are together, so
// that its stays are listed just once, however its rows are scattered.
fn Papers.refuse_renewals(self, paid: Payments) {
  count = paid.apartment_count()
  parallel.each_index(count.ceil_div(check_size), job => {
    var stays = List<Span>()
    for apartment in job * check_size..min((job + 1) * check_size, count) {
      paid.list_stays(apartment, edit stays)
      for record in @shelves.records(@shelves.runs[apartment]) {
        if record.tag == Int(Heading.lease) and papers.is_mid_stay(stays, record.month) {
          fail Refused {}
        }
      }
    }
  })
}

// Packs what the plain reader found for each apartment, which it has already checked.
pub fn pack(files: [List<Paper>], local_rules: Rules) -> Papers {
  deadlines = Deadlines(local_rules)
  var all = Shelves(files.size), packer = Packer(local_rules)
  {
    for apartment, file in files {
      if file.is_empty() { continue }
      packer.begin_run(u32(apartment))
      for paper in file { packer.add_paper(paper, deadlines) }
    }

    shelve(edit all, packer.into_part())
  } catch _ {
    panic("no paper is there twice")
  }

  Papers { shelves: all }
}

// A run's owner is its apartment's number.
fn shelve(edit all: Shelves, take part: Part<ApartmentNumber>) {
  Part { tape, runs, owners: apartments } = take part
  tape_number = all.add_tape(tape)
  for at, run in runs {
    all.add_run(apartments[at], Run { ..run, tape: tape_number })
  }
}

data Context { rules: read Rules, paid: read Payments, deadlines: Deadlines }

fn read_piece(piece: Piece, context: Context) -> Part<ApartmentNumber> {
  var rows = Rows {}
  filled = packing.read_piece(
    piece,
    ["apartment", "paper", "from", "until", "amount", "served"],
    Packer(context.rules),
    (edit packer, batch, columns) => {
      rows.read(batch, columns, context.rules)
      rows.pack(batch, context.deadlines, packer.part.tape.format)
      packer.add_batch(piece, batch, rows, columns[0], context)
    },
    (edit packer, start, end) => packer.add_rows(piece, start, end, context),
  )

  filled.into_part()
}

// A batch's rows. One that isn't plainly sound has an unusual tag. A break is any row that does
// more than add its word to the run of the row above.
data Rows {
  new_apartment: Column = [0; batch_size],
  tags: Column = [0; batch_size],
  months: Column = [0; batch_size],
  amounts: Column = [0; batch_size],
  ends: Column = [0; batch_size],
  served: Column = [0; batch_size],
  breaks: Column = [0; batch_size],
  words: [u32; batch_size + 16] = [0; batch_size + 16],
}

// Whether a row has the kind, the months, the amount and the date that its cells spell.
spec fn Rows.are_spelled(
  self,
  row: RowCount,
  batch: Batch,
  columns: [ColumnNumber; 6],
  zero: Value,
) -> Bool {
  [_, paper, from, until, amount, served] = columns
  (bytes, tag, end) = (batch.bytes, @tags[row], @ends[row])
  is_statement = tag == tag_of(:statement)
  kind: papers.Kind = if tag == tag_of(:base) {
    :base
  } else if tag == tag_of(:lease) {
    :lease
  } else if tag == tag_of(:notice) {
    :notice
  } else if is_statement {
    :statement
  } else {
    :charge
  }

  (tag <= tag_of(:statement) or tag == charge)
    and is_kind(kind_number(kind), bytes, batch.start(row, paper))
    and spells_month(bytes, batch.start(row, from), zero + @months[row])
    and (if end == blank {
      is_month(blank, bytes, batch.start(row, until))
    } else {
      @months[row] < end and spells_month(bytes, batch.start(row, until), zero + end - 1)
    })
    and (if is_statement {
      @amounts[row] == end
    } else {
      @amounts[row] != unusual
        and is_amount(@amounts[row], bytes, batch.start(row, amount), batch.end(row, amount))
    })
    and @served[row] != unusual
    and is_date(@served[row], bytes, batch.start(row, served))
}

simd fn Rows.read(edit self, batch: Batch, columns: [ColumnNumber; 6], local_rules: Rules) {
  claim every row in 0..batch.row_count {
    @tags[row] == unusual
      or (@months[row] < local_rules.month_count()
        and @are_spelled(row, batch, columns, cells.month_number(local_rules.first_month)))
  }

  [apartment, paper, from, until, amount, served] = columns
  cells.changes(batch, apartment, edit @new_apartment)
  cells.kinds(batch, paper, edit @tags)
  cells.months(batch, from, edit @months)
  cells.months(batch, until, edit @ends)
  cells.amounts(batch, amount, edit @amounts)
  cells.dates(batch, served, edit @served)

  first = cells.month_number(local_rules.first_month)
  limit = first + u32(local_rules.month_count())
  for row in 0..cells.whole_vectors(batch) {
    (kind, start, last) = (@tags[row], @months[row], @ends[row])
    (cents, date) = (@amounts[row], @served[row])
    is_notice = kind == kind_number(:notice)
    is_charge = kind == kind_number(:charge)
    is_statement = kind == kind_number(:statement)
    has_usual_cells = max(max(kind, last), max(cents, date)) != unusual
    has_sound_months = (first <= start) & (start < min(limit, blank)) & (start <= last)
    has_own_details = ((last == blank) | is_charge | is_statement)
      & ((date == blank) | is_notice)
      & ((not is_statement) | ((cents == blank) & (last != blank)))

    var tag: Value = if kind == kind_number(:base) { tag_of(:base) } else { tag_of(:lease) }
    tag = if is_notice { tag_of(:notice) } else { tag }

    tag = if is_statement { tag_of(:statement) } else { tag }
    tag = if is_charge { u32(charge) } else { tag }
    end: Value = if last < blank { max(last, first) - first + 1 } else { blank }
    @tags[row] = if has_usual_cells & has_sound_months & has_own_details { tag } else { unusual }
    @months[row] = if has_sound_months { max(start, first) - first } else { 0 }
    @amounts[row] = if is_statement { end } else { cents }
    @ends[row] = end
  }
}

inline fn tag_of(heading: Heading) -> Value { u32(Int(heading)) }

inline fn notice_tag(verdict: Verdict) -> Value {
  if verdict.is_doubtful { tag_of(:doubtful_notice) } else { tag_of(:notice) }
}

// Judges the notices, and then works out each row's word.
simd fn Rows.pack(edit self, batch: Batch, deadlines: Deadlines, format: Format) {
  claim every row in 0..batch.row_count {
    every served: Served? {
      if (old @tags)[row] == tag_of(:notice) and number_of(served) == @served[row] {
        verdict =
          verdict_on(min((old @amounts)[row], no_limit), served, Int(@months[row]), deadlines.rules)
        @tags[row] == notice_tag(verdict) and @amounts[row] == verdict.amount
      }
    }
  }

  claim every row in 0..batch.row_count {
    (old @tags)[row] == tag_of(:notice)
      or (@tags[row] == (old @tags)[row] and @amounts[row] == min((old @amounts)[row], no_limit))
  }

  claim every row in 0..batch.row_count {
    @breaks[row] != 0
      or [@words[row]] == format.words_of(Record {
        tag: Int(@tags[row]),
        month: Int(@months[row]),
        amount: @amounts[row],
      })
  }

  var limits = [u32(0); batch_size]
  for row in 0..batch.row_count { limits[row] = deadlines.numbers[Int(@months[row])] }
  for row in 0..cells.whole_vectors(batch) {
    entered: Cents = if @amounts[row] < blank { @amounts[row] } else { no_limit }
    verdict = judge(entered, @served[row], limits[row])
    is_notice = @tags[row] == tag_of(:notice)
    tag = if is_notice { notice_tag(verdict) } else { @tags[row] }
    amount: Cents = if is_notice { verdict.amount } else { entered }
    is_break = (tag == tag_of(:base))
      | (tag == tag_of(:lease))
      | (tag >= u32(charge))
      | format.is_wide(amount)
    (@tags[row], @amounts[row]) = (tag, amount)
    @words[row] = format.word(tag, @months[row], amount)
    @breaks[row] = if is_break { 1 } else { @new_apartment[row] }
  }
}

simd fn Packer.add_batch(
  edit self,
  piece: Piece,
  batch: Batch,
  rows: Rows,
  apartment_column: ColumnNumber,
  context: Context,
) {
  packing.add_stretches(
    edit self,
    batch,
    rows.breaks,
    rows.tags,
    (edit packer, row, next) => packer.add_stretch(
      batch, rows, row, next, apartment_column, context.paid,
    ),
    (edit packer, start, end) => packer.add_rows(piece, start, end, context),
  )
}

// Adds a break, and the rows that follow it up to `next`. Returns false, and adds nothing, if the
// apartment's name is unusual.
inline fn Packer.add_stretch(
  edit self,
  batch: Batch,
  rows: Rows,
  row: RowCount,
  next: RowCount,
  apartment_column: ColumnNumber,
  paid: Payments,
) -> Bool {
  if rows.new_apartment[row] != 0 {
    @turn_to(cells.name(batch, row, apartment_column) else return false, paid)
  }

  record = Record {
    tag: Int(rows.tags[row]),
    month: Int(rows.months[row]),
    amount: rows.amounts[row],
  }

  @add(record, rows.ends[row])
  @part.tape.add_words(rows.words[row + 1..], next - row - 1)
  true
}

// No two of an apartment's papers may have the same key. That's the month and the tag of a base
// rent or a lease, and those with the end and the amount of a charge. Other papers have none.
type Key = (Month, Tag, Cents, Cents)

// `keys` has those of the latest run.
type Packer { part: Part<ApartmentNumber>, keys: List<Key> = [] }

fn Packer.new(local_rules: Rules) -> Packer { Packer { part: Part(local_rules) } }

// Has the library read the rows from `start` up to `end`.
fn Packer.add_rows(edit self, piece: Piece, start: Size, end: Size, context: Context) {
  piece.each_row<Row>(start, end, row => @add_row(row, context))
}

fn Packer.add_row(edit self, row: Row, context: Context) {
  paper = row.read(context.rules)
  @turn_to(row.apartment, context.paid)
  @add_paper(paper, context.deadlines)
}

inline fn Packer.add_paper(edit self, paper: Paper, deadlines: Deadlines) {
  end = if paper.content is :charge(_, some(month)) { u32(month) } else { no_limit }
  @add(record_of(paper, deadlines), end)
}

fn record_of(paper: Paper, deadlines: Deadlines) -> Record {
  claim result.month == paper.month
  claim if paper.content is :notice(rent, served) {
    verdict = verdict_on(rent else no_limit, served, paper.month, deadlines.rules)
    result.tag == notice_tag(verdict) and result.amount == verdict.amount
  }

  month = paper.month
  match paper.content {
    :base(rent) => Record { tag: Int(Heading.base), month, amount: rent else no_limit }
    :lease(rent) => Record { tag: Int(Heading.lease), month, amount: rent else no_limit }
    :statement(end) => Record { tag: Int(Heading.statement), month, amount: u32(end) }
    :charge(amount, _) => Record { tag: charge, month, amount: amount else no_limit }
    :notice(rent, served) => {
      (asked, deadline) = (rent else no_limit, deadlines.numbers[month])
      verdict = judge(asked, number_of(served), deadline)
      Record { tag: Int(notice_tag(verdict)), month, amount: verdict.amount }
    }
  }
}

// Begins a run for this apartment, unless it has the latest. Both files often have the apartments
// in the same order, so the next number is tried first.
fn Packer.turn_to(edit self, name: [u8], paid: Payments) {
  if @part.owners.last() is some(latest) {
    if Int(latest) + 1 < paid.apartment_count() and paid.name(Int(latest) + 1) == name {
      return @begin_run(latest + 1)
    }

    if paid.name(Int(latest)) == name { return }
  }

  @begin_run(paid.find(name) else fail Refused {})
}

fn Packer.begin_run(edit self, apartment: ApartmentNumber) {
  @refuse_repeats()
  @part.begin_run(apartment)
}

// `end` only counts for a charge. Every paper that has a key has to come through here.
inline fn Packer.add(edit self, record: Record, end: Cents) {
  Record { tag, month, amount } = record
  if tag == charge {
    @keys.push((month, tag, end, amount))
    @part.tape.add(charge_end, month, end)
  } else if (tag == Int(Heading.base)) | (tag == Int(Heading.lease)) {
    @keys.push((month, tag, 0, 0))
  }

  @part.tape.add(tag, month, amount)
}

// Refuses a paper that's twice in the run that has just ended.
inline fn Packer.refuse_repeats(edit self) {
  @keys.sort()
  for at in 1..@keys.size {
    if @keys[at] == @keys[at - 1] { fail Refused {} }
  }

  @keys.clear()
}

fn Packer.into_part(take self) -> Part<ApartmentNumber> {
  @refuse_repeats()
  @part.finish()
  take @part
}

// Packs one apartment's runs again as one, which checks them against each other.
fn joined(shelves: Shelves, runs: [Run], local_rules: Rules) -> Tape {
  var packer = Packer(local_rules)
  packer.begin_run(0)
  for run in runs {
    each_paper(shelves.records(run), (record, end) => packer.add(record, end))
  }

  packer.into_part().tape
}
