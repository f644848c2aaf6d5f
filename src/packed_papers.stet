// Reads the papers onto tapes, in the order of the file. An amount that's lost is `no_limit`.
import ./charges { Charge }
import ./evidence { Heading }
import ./money { Cents, no_limit }
import ./packed_payments { Payments }
import ./papers { Paper, Row }
import ./pieces { Piece, Refused, Source }
import ./rules { Month, Rules }
import ./shelves { Number, Shelves }
import ./tape { Run, Tag, Tape }

// A tag is a Heading, or one of these. A charge's end comes just before it, as an amount.
const charge = Heading.all.size
const charge_end = charge + 1

pub type Papers { shelves: Shelves }

// Reports each of the apartment's papers, to one function or the other.
pub inline fn Papers.each(
  self,
  apartment: Size,
  local_rules: Rules,
  visit: fn(Heading, Month, Cents),
  visit_charge: fn(Charge),
) {
  run = @shelves.runs[apartment]
  var end: Cents = no_limit
  @shelves.tape_of(run).each(run, record => {
    if record.tag < charge {
      visit(Heading.all[record.tag], record.month, record.amount)
    } else if record.tag == charge_end {
      end = record.amount
    } else {
      amount: Cents? = if record.amount == no_limit { none } else { record.amount }
      visit_charge(
        Charge(record.month, amount, if end == no_limit { none } else { Int(end) }, local_rules)
      )
    }
  })
}

pub fn read(source: Source, local_rules: Rules, paid: Payments) -> Papers {
  var all = source.fold(
    Shelves(paid.apartment_count()),
    piece => read_piece(piece, local_rules, paid),
    (edit total, take part) => {
      Part { tape, runs, apartments } = take part
      tape_number = total.add_tape(tape)
      for at, run in runs {
        total.add_run(apartments[at], Run { ..run, tape: tape_number })
      }
    },
  )

  all.gather((shelves, runs) => joined(shelves, runs, local_rules))
  Papers { shelves: all }
}

// What one piece holds. `apartments` has each run's.
data Part { tape: Tape, runs: List<Run>, apartments: List<Number> }

fn read_piece(piece: Piece, local_rules: Rules, paid: Payments) -> Part {
  var packer = Packer(local_rules)
  piece.each_row<Row>(0, piece.size, row => packer.add_row(row, local_rules, paid))
  packer.into_part()
}

// For each month and tag, `last_runs` has how many runs there were when it last had a record.
type Packer { part: Part, last_runs: List<u32> }

fn Packer.new(local_rules: Rules) -> Packer {
  Packer {
    part: Part { tape: Tape(local_rules), runs: [], apartments: [] },
    last_runs: List.filled(8 * local_rules.month_count(), 0),
  }
}

fn Packer.add_row(edit self, row: Row, local_rules: Rules, paid: Payments) {
  Paper { month, content, .. } = row.read(local_rules, 0)
  @turn_to(row.apartment, paid)
  match content {
    :base(rent) => @add(Int(Heading.base), month, rent else no_limit)
    :lease(rent) => @add(Int(Heading.lease), month, rent else no_limit)

    // A late notice is void, which is the same as asking for nothing.
    :notice(_, some(served)) if not local_rules.is_on_time(served, month) =>
      @add(Int(Heading.notice), month, 0)
    :notice(some(rent), some(_)) => @add(Int(Heading.notice), month, rent)
    :notice(rent, _) => @add(Int(Heading.doubtful_notice), month, rent else no_limit)
    :statement(end) => @add(Int(Heading.statement), month, u32(end))
    :charge(amount, end) => {
      @add(charge_end, month, u32(end else no_limit))
      @add(charge, month, amount else no_limit)
    }
  }
}

// Begins a run for this apartment, unless it has the latest. Both files often have the apartments
// in the same order, so the next number is tried first.
fn Packer.turn_to(edit self, name: [u8], paid: Payments) {
  latest = @part.apartments.last()
  next = latest.map(number => Int(number) + 1) else 0
  number = if next < paid.apartment_count() and paid.name(next) == name {
    u32(next)
  } else {
    paid.find(name) else fail Refused {}
  }

  if number != latest { @begin_run(number) }
}

fn Packer.begin_run(edit self, apartment: Number) {
  start = u32(@part.tape.words.size)
  if edit @part.runs.last() is some(last) { last.end = start }
  @part.runs.push(Run { start, end: start })
  @part.apartments.push(apartment)
}

// An apartment has at most one base rent and one lease in a month.
inline fn Packer.add(edit self, tag: Tag, month: Month, amount: Cents) {
  run = u32(@part.runs.size)
  is_repeated = replace(edit @last_runs[8 * month + tag], run) == run
  if is_repeated & ((tag == Int(Heading.base)) | (tag == Int(Heading.lease))) { fail Refused {} }
  @part.tape.add(tag, month, amount)
}

fn Packer.into_part(take self) -> Part {
  var part = take @part
  if edit part.runs.last() is some(last) { last.end = u32(part.tape.words.size) }
  part.tape.finish()
  part
}

// Packs one apartment's runs again as one, which checks them against each other.
fn joined(shelves: Shelves, runs: [Run], local_rules: Rules) -> Tape {
  var packer = Packer(local_rules)
  packer.begin_run(0)
  for run in runs {
    shelves.tape_of(run).each(run, record => packer.add(record.tag, record.month, record.amount))
  }

  packer.into_part().tape
}
