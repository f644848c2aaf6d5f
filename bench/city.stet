// Writes a whole city's rules.csv, payments.csv, papers.csv and refunds.csv in the current folder,
// to time the program on. They come to about 500 MB.
import io
import random { Rng }
import time { YearMonth }

const apartment_count = 200_000
const year_count = 20
const month_count = 12 * year_count

const streets: List<Text> = [
  "Garfield Ave",
  "Elm St",
  "Prospect Pl",
  "Martin Luther King Blvd",
  "Ocean Pkwy",
  "Union St",
  "Lincoln Rd",
  "Kent Ave",
  "Maple Ct",
  "St Marks Pl",
]

const surnames: List<Text> = [
  "Rivera", "Lee", "Okafor", "Haddad", "Nguyen", "Kowalski", "O'Brien", "Muñoz", "Chatterjee",
  "Williams", "Cohen", "Baptiste", "Petrov", "Kim", "Santos-Diaz", "Johnson",
]

const notes: List<Text> = [
  "",
  "",
  "",
  "",
  "",
  "",
  "photo",
  "from the tenant",
  `"scanned, page 2"`,
  `"signed ""A. Diaz"""`,
]

data City { caps: List<Int>, payments: Text, papers: Text, refunds: Text }

fn month_name(month: Int) -> YearMonth {
  YearMonth { year: 2005, month: 10 }.plus_months(month) else panic("the rule years are recent")
}

fn decimal(hundredths: Int) -> Text { "{hundredths / 100}.{(hundredths % 100).zero_pad(2)}" }

fn any_of(edit rng: Rng, texts: [Text]) -> Text { texts[rng.below(texts.size)] }

fn rules(caps: [Int]) -> Text {
  var text = "starts,cap_percent,notice_days,vacancy_percent,charge_limit,charge_months,"
    + "look_back_months,interest_percent\n"
  for year, cap in caps {
    vacancy = if year == 6 { "market" } else { "10" }
    text.add("{month_name(12 * year)},{decimal(cap)},{30 + 30 * (year / 10)},{vacancy},90,60,")
    text.add("{if year < 10 { 48 } else { 1200 }},{decimal(3_00 + cap)}\n")
  }

  text
}

fn City.add_paper(edit self, edit rng: Rng, apartment: Str, cells: Str) {
  @papers.add("{apartment},{cells},{any_of(edit rng, notes)}\n")
}

// Adds one household's payments, with its lease and notices, and returns the rent that it leaves.
fn City.add_stay(
  edit self,
  edit rng: Rng,
  apartment: Str,
  household: Str,
  start: Int,
  end: Int,
  opening_rent: Int,
) -> Int {
  var rent = opening_rent
  for month in start..end by 12 {
    from = month_name(month)
    percent = if month == start {
      rng.below(12_00)
    } else {
      @caps[month / 12] + rng.below(200) - 80
    }

    if month > 0 { rent += rent * percent / 100_00 }
    if rng.chance(0.667) {
      amount = if rng.chance(0.03) { "" } else { decimal(rent) }
      date = from.first_day().plus_days(-rng.between(50, 120)) else panic("the date is recent")
      known = if date.day % 10 == 0 { "{date.year_month()}" } else { "{date}" }
      served = if rng.chance(0.05) { "" } else { known }
      cells = if month == start {
        "lease,{from},,{amount},"
      } else {
        "notice,{from},,{amount},{served}"
      }

      @add_paper(edit rng, apartment, cells)
    }

    paid = if rng.chance(0.02) { "" } else { decimal(rent) }
    @payments.add("{apartment},{household},{from},{month_name(min(month + 12, end) - 1)},{paid}\n")
  }

  rent
}

fn City.add_apartment(edit self, edit rng: Rng, number: Size) {
  street = streets[number / 24 % streets.size]
  apartment = "{number / 240 + 1} {street} #{number % 24 / 4 + 1}{Char('A' + u8(number % 4))}"
  var rent = rng.between(600_00, 2400_00), month = 0, surname = rng.below(surnames.size), count = 0
  @add_paper(edit rng, apartment, "base,{month_name(0)},,{decimal(rent)},")
  while month < month_count {
    end = min(month + rng.between(12, 92), month_count)
    household = "{Char('A' + u8(count))}. {surnames[(surname + count) % surnames.size]}"
    rent = @add_stay(edit rng, apartment, household, month, end, rent)
    if (number + count) % 2 == 0 {
      @refunds.add("{apartment},{household},{month_name(end - 1)},{decimal(rent)}\n")
    }

    month = end + if rng.chance(0.3) { rng.between(1, 3) } else { 0 }
    count += 1
  }

  for year in 0..year_count {
    if rng.chance(0.45) {
      months = "{month_name(12 * year)},{month_name(12 * year + 11)}"
      @add_paper(edit rng, apartment, "statement,{months},,")
    }
  }

  for _ in 0..rng.between(1, 2) {
    from = rng.below(month_count)
    until = if rng.chance(0.1) { "" } else { "{month_name(from + rng.between(12, 60))}" }
    amount = if rng.chance(0.1) { "" } else { decimal(rng.between(10_00, 80_00)) }
    @add_paper(edit rng, apartment, "charge,{month_name(from)},{until},{amount},")
  }
}

fn main() {
  var rng = random.new(1)
  var city = City {
    caps: List.filled_by(year_count, _ => 1_00 + 25 * rng.below(16)),
    payments: "apartment,household,from,until,paid\n",
    papers: "apartment,paper,from,until,amount,served,note\n",
    refunds: "apartment,household,month,amount\n",
  }

  for number in 0..apartment_count { city.add_apartment(edit rng, number) }
  io.save("rules.csv", rules(city.caps), durable: false)
  io.save("payments.csv", city.payments, durable: false)
  io.save("papers.csv", city.papers, durable: false)
  io.save("refunds.csv", city.refunds, durable: false)
}
