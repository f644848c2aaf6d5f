// What landlords have already paid back to each household.
import csv
import parallel
import time { YearMonth }
import ./money { Amount, Cents }
import ./packed_payments { Payments }
import ./payments { Name }
import ./rules { Month, Rules, Span }
import ./sheet { Mistake }

pub data Refund { month: Month, amount: Cents }

// Has a list for each household of an apartment with any refunds.
pub type Refunds { by_apartment: Map<Size, List<List<Refund>>> }

pub fn Refunds.new() -> Refunds { Refunds { by_apartment: Map() } }

// Returns a household's refunds, in the order of the file. `household` is its place among the
// apartment's.
pub fn Refunds.of(self, apartment: Size, household: Size) -> [Refund] {
  if @by_apartment.get(apartment) is some(own) { own[household] } else { [] }
}

data Row { apartment: Name, household: Name, month: YearMonth, amount: Amount }
Row is csv.Csv

data Entry { household: Text, month: Month, amount: Cents, line: Int }

// Rows may come in any order.
pub fn parse(text: Str, local_rules: Rules, paid: Payments) -> Refunds {
  entries = sheet.grouped<Row, Entry>(text, (take row, line) => {
    (month, amount) = (local_rules.locate(row.month), money.cents(row.amount))
    (row.apartment, Entry { household: row.household, month, amount, line })
  })

  named = entries.map((name, own) => (name[..], own[..]))
  found = parallel.map(named, ((name, own)) => {
    apartment = paid.find(name)
      else fail Mistake { line: own[0].line, message: "the payments have no apartment {name}" }
    (Size(Int(apartment)), refunds_of(own, paid, Int(apartment)))
  })

  Refunds { by_apartment: Map.of_pairs(found) }
}

fn refunds_of(entries: [Entry], paid: Payments, apartment: Size) -> List<List<Refund>> {
  var stays = List<Span>(), names = paid.names(apartment), households = Map<Text, Size>()
  paid.list_stays(apartment, edit stays)
  apartment_name = names.next_name().bytes().utf8_lossy()
  for at in 0..stays.size { households[names.next_name().bytes().utf8_lossy()] = at }

  var own = List.filled(stays.size, List<Refund>()), lines = Map<(Size, Month), Int>()
  for entry in entries {
    Entry { household: name, month, amount, line } = entry
    household = households.get(name) else fail Mistake {
      line,
      message: "the payments have no household {name} in {apartment_name}",
    }

    if month < stays[household].start {
      fail Mistake { line, message: "this refund is from before {name} moved in" }
    }

    // Refunds add up, so one that's entered twice would take too much off a claim.
    if lines.get((household, month)) is some(earlier) {
      fail Mistake {
        line,
        message: "line {earlier} already has this household's refund for this month: "
          + "enter two real refunds as one row with their sum",
      }
    }

    lines[(household, month)] = line
    own[household].push(Refund { month, amount })
  }

  own
}
