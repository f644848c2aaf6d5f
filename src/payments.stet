// What each household paid, which also says who lived in each apartment, and when.
//
// This is the plain reader, which names the line of a mistake. The quick one is in
// packed_payments.stet.
import csv
import parallel
import time { YearMonth }
import ./money { Amount, Cents }
import ./naming
import ./rules { Rules, Span }
import ./sheet { BadRow, Mistake }

// `paid` is for each of the months, and is none if nobody knows it.
pub data Payment { months: Span, paid: Cents? }

// The stay runs from the first payment to the last. Payments are in order and don't overlap.
pub data Household { name: Text, stay: Span, payments: List<Payment> }

// The households are in order, and their stays don't overlap.
pub data Apartment { name: Text, households: List<Household> }

pub data Row { apartment: Name, household: Name, from: YearMonth, until: YearMonth, paid: Amount? }
pub Row is csv.Csv

// Names are printed in ledgers, so they can't hold anything that a terminal would act on.
pub type Name = Text where is_name(it), "can't be blank or have control characters"

pub fn is_name(text: Str) -> Bool {
  not text.is_empty() and not text.chars.any(c => c.is_unsafe_to_print())
}

pub fn Row.read(self, local_rules: Rules) -> Payment {
  if @until < @from { fail BadRow { message: "until is before from" } }
  months = Span { start: local_rules.locate(@from), end: local_rules.locate(@until) + 1 }
  Payment { months, paid: @paid.map(money.cents) }
}

data Entry { household: Text, payment: Payment, line: Int }

// Rows may come in any order. Apartments are returned in the order of their first rows.
pub fn parse(text: Str, local_rules: Rules) -> List<Apartment> {
  entries = sheet.grouped<Row, Entry>(text, (take row, line) => {
    payment = row.read(local_rules)
    (row.apartment, Entry { household: row.household, payment, line })
  })

  named = entries.map((name, own) => (name[..], own[..]))
  refuse_respellings(named)
  parallel.map(named, ((name, own)) => Apartment { name, households: households_of(own) })
}

// A second spelling would split a stay in two, which can hide an overcharge. This comes before the
// stays are checked, since it can also look like a household that comes back.
fn refuse_respellings(apartments: [(Str, [Entry])]) {
  var found = parallel.map(apartments, ((_, own)) => {
    runs = own.chunks_by(entry => entry.household[..])
    first_respelling("household", runs.map(run => (run[0].household[..], run[0].line)))
  })

  found.push(first_respelling("apartment", apartments.map(((name, own)) => (name, own[0].line))))
  if found.filter_map(mistake => mistake).min_by(mistake => mistake.line) is some(first) {
    fail first
  }
}

// Takes names with their lines, in the order of the file.
fn first_respelling(kind: Str, names: [(Str, Int)]) -> Mistake? {
  var firsts = Map<List<u8>, (Str, Int)>()
  for (name, line) in names {
    (first, first_line) = firsts.get_or_insert(naming.key_of(name), (name, line))
    if name == first { continue }
    return Mistake {
      line,
      message: "the {kind} \"{name}\" differs from \"{first}\" on line {first_line} only in capitals "
        + "or no-break spaces: use one spelling, or give another {kind} its own name",
    }
  }

  none
}

fn households_of(entries: [Entry]) -> List<Household> {
  var households = List<Household>(), previous_line = 0
  for entry in entries.sorted_by(each => each.payment.months.start) {
    Entry { household: name, payment, line } = entry
    if households.last() is some(last) and payment.months.start < last.stay.end {
      fail Mistake { line, message: "these months overlap those on line {previous_line}" }
    }

    if edit households.last() is some(last) and last.name == name {
      last.stay.end = payment.months.end
      last.payments.push(payment)
    } else if households.any(earlier => earlier.name == name) {
      fail Mistake {
        line,
        message: "{name} can't come back after the household on line {previous_line}: "
          + "give a second stay its own name",
      }
    } else {
      households.push(Household { name, stay: payment.months, payments: [payment] })
    }

    previous_line = line
  }

  households
}
