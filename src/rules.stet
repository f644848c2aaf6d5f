// The local rules, which have a row for each rule year.
import csv
import time { YearMonth }
import ./estimate { Caps }
import ./money { Amount, Percent, Rate }
import ./sheet { BadRow, Mistake }

// Counts from the first month of the first rule year.
pub type Month = Size

// The months from `start` up to, but not including, `end`.
pub data Span { start: Month, end: Month }

pub data Year {
  caps: Caps,
  has_market_leases: Bool,  // A new lease may set any rent, which becomes the base rent.
  notice_days: Size,
  charge_months: Size,
}

pub data Rules { first_month: YearMonth, years: List<Year> }

data Row {
  starts: YearMonth,
  cap_percent: Percent,
  notice_days: Size,
  vacancy_percent: Text,
  charge_limit: Amount,
  charge_months: Size,
}

Row is csv.Csv

pub fn parse(text: Str) -> Rules {
  var first_month: YearMonth? = none, years = List<Year>()
  sheet.each_row<Row>(text, (row, _) => {
    first = first_month else row.starts
    if first.months_until(row.starts) != 12 * years.size {
      fail BadRow { message: "a rule year has to start 12 months after the one above it" }
    }

    if row.starts.plus_months(11) is none {
      fail BadRow { message: "a rule year has to end by 9999-12" }
    }

    first_month = first
    years.push(row.year())
  })

  Rules { first_month: first_month else fail Mistake { line: 1, message: "no rule years" }, years }
}

fn Row.year(self) -> Year {
  has_market_leases = @vacancy_percent == "market"
  vacancy: Rate = if has_market_leases {
    0
  } else {
    money.parse_percent(@vacancy_percent).map(money.rate)
      else fail BadRow { message: "vacancy_percent: expected 0 to 100, or market" }
  }

  caps = Caps {
    by_notice: money.rate(@cap_percent),
    by_lease: money.rate(@cap_percent) + vacancy,
    charges: money.cents(@charge_limit),
  }

  Year { caps, has_market_leases, notice_days: @notice_days, charge_months: @charge_months }
}

pub fn Rules.month_count(self) -> Size { 12 * @years.size }

pub fn Rules.year_of(self, month: Month) -> Year { @years[month / 12] }

// Returns none for a month that no rule year covers.
pub fn Rules.month(self, name: YearMonth) -> Month? {
  month = @first_month.months_until(name)
  if 0 <= month < @month_count() { month } else { none }
}

pub fn Rules.name(self, month: Month) -> YearMonth {
  @first_month.plus_months(month) else panic("every rule year ends by 9999-12")
}

// Finds a month that was entered in a row of a file.
pub fn Rules.locate(self, name: YearMonth) -> Month {
  @month(name) else fail BadRow { message: "the rules don't cover {name}" }
}
