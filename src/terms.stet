// What the rules say about claims: how far back one may reach, and what interest it earns.
import csv
import ./money { Percent, Rate }
import ./rules { Month }
import ./sheet

pub type LookBack = Int where 1 <= it <= 1200

// The columns of a rule year that only a claim needs.
pub data Row { look_back_months: LookBack, interest_percent: Percent }
pub Row is csv.Csv

// Takes the same text as `rules.parse`, and returns a row for each rule year.
pub fn parse(text: Str) -> List<Row> {
  var rows = List<Row>()
  sheet.each_row<Row>(text, (take row, _) => rows.push(row))
  rows
}

// The terms of one claim. The months from `first` up to `end` are in time, and `first` is negative
// if they begin before the first rule year. `rates` has each rule year's yearly interest.
pub data Terms { first: Int, end: Month, rates: List<Rate> } where first < end <= 12 * rates.size

// For a claim that's made at the end of this month.
pub fn Terms.new(rows: [Row], month: Month) -> Terms {
  Terms {
    first: month + 1 - rows[month / 12].look_back_months,
    end: month + 1,
    rates: rows.map(row => money.rate(row.interest_percent)),
  }
}
