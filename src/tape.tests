import time { YearMonth }
import ./estimate { Caps }
import ./rules { Year }

fn rules_of(years: Size) -> Rules {
  caps = Caps { by_notice: 0, by_lease: 0, charges: 0 }
  year = Year { caps, has_market_leases: false, notice_days: 0, charge_months: 0 }
  Rules { first_month: YearMonth { year: 0, month: 1 }, years: List.filled(years, year) }
}

test "records come back as they went in, on either side of every width" {
  for years in [1, 20, 21, 22, 10_000] {
    var amounts: List<Cents> = [0, no_limit - 1, no_limit], added = List<Record>()
    for bits in 2..30 {
      for below in 0..4 { amounts.push(u32((1 << bits) - below)) }
    }

    var tape = Tape(rules_of(years)), found = List<Record>()
    for at, amount in amounts {
      record = Record { tag: at % 8, month: 12 * years - at % 13, amount }
      tape.add(record.tag, record.month, amount)
      added.push(record)
    }

    for record in tape.records(Run { start: 0, end: u32(tape.words.size) }) { found.push(record) }
    expect found == added
  }
}
