// Headers and rules that several files of tests share.
import ./city { City }
import ./packed_papers
import ./packed_payments
import ./pieces { Source }
import ./rules { Rules }

pub const rules_header =
  "starts,cap_percent,notice_days,vacancy_percent,charge_limit,charge_months\n"

pub const payments_header = "apartment,household,from,until,paid\n"
pub const papers_header = "apartment,paper,from,until,amount,served\n"

// Month 0 is 2020-01. In the last year, a new lease may set any rent.
pub const four_years = rules_header
  + "2020-01,3,30,10,55,24\n"
  + "2021-01,2,30,10,55,24\n"
  + "2022-01,5,60,10,55,24\n"
  + "2023-01,4,60,market,55,24\n"

pub fn sample_rules() -> Rules {
  rules.parse(four_years) catch _ { panic("the sample is valid") }
}

pub fn city_of(local_rules: Rules, payments: Str, papers: Str) -> City {
  paid = packed_payments.read(Source { contents: :text(payments) }, local_rules)
  held = packed_papers.read(Source { contents: :text(papers) }, local_rules, paid)
  City { rules: local_rules, payments: paid, papers: held }
}
