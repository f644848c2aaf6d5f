// Headers and rules that several files of tests share.
import ./packed_payments { Payments }
import ./papers { Paper }
import ./pieces { Source }
import ./rules { Rules }

pub const rules_header =
  "starts,cap_percent,notice_days,vacancy_percent,charge_limit,charge_months\n"

pub const payments_header = "apartment,household,from,until,paid\n"
pub const papers_header = "apartment,paper,from,until,amount,served\n"

// Month 0 is 2020-01. In the last year, a new lease may set any rent.
pub const four_years = rules_header
  + "2020-01,3,30,10,55,24\n"
  + "2021-01,2,30,10,55,24\n"
  + "2022-01,5,60,10,55,24\n"
  + "2023-01,4,60,market,55,24\n"

pub fn sample_rules() -> Rules {
  rules.parse(four_years) catch _ { panic("the sample is valid") }
}

pub fn read_both(local_rules: Rules, payments: Str, held: Str) -> (Payments, List<List<Paper>>) {
  paid = packed_payments.read(Source { text: payments }, local_rules)
  (paid, papers.parse(held, local_rules, paid.apartment_names()))
}
