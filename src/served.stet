// When a notice was served, as far as anyone knows.
import csv
import format { Coded, Levels, Reader, Writer }
import time { Date, YearMonth }

pub type Served = on(Date) | during(YearMonth)

// This isn't FromText, since the library accepts more dates in a cell than `Date.parse` does, such
// as `2020-11-20 00:00:00`.
pub Served is csv.Csv {
  fn get_from<I: Reader of csv.In>(edit input: I, depth: Levels) -> Served? {
    if YearMonth.parse(try input.text_to_read()) is some(month) { return :during(month) }
    date = read_cell<Date, I>(edit input, depth)
    input.read_or_unfit(
      date.map(day => Served.on(day)),
      "must be a date or a month, such as 2020-11-20 or 2020-11",
    )
  }

  fn put_to(self, edit out: csv.Out, _: Levels) {
    match self {
      :on(date) => out.put_text("{date}")
      :during(month) => out.put_text("{month}")
    }
  }
}

fn read_cell<T: csv.Csv + Owned, I: Reader of csv.In>(edit input: I, depth: Levels) -> T? {
  T.get_from(edit input, depth)
}
