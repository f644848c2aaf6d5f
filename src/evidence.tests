import ./samples { papers_header, payments_header, rules_header, sample_rules }

fn terms_of(payment_rows: Str, paper_rows: Str) -> List<Term> {
  apartments = payments.parse(payments_header + payment_rows, sample_rules())
  files = papers.parse(papers_header + paper_rows, sample_rules(), apartments)
  terms(sample_rules(), apartments[0].households, files[0])
}

fn gaps_of(payment_rows: Str, paper_rows: Str) -> List<Text> {
  gaps = terms_of(payment_rows, paper_rows).filter(term => term.is_gap())
  gaps.map(term => "{term.kind.name} {term.start}..{term.most.end}")
}

// Returns the terms that one more row adds to a history with nothing missing.
fn added_by(paper_row: Str) -> List<Term> {
  complete = "A,base,2020-01,,1000,\nA,statement,2020-01,2023-12,,\n"
  copy terms_of("A,Lee,2020-01,2023-12,", complete + paper_row)[1..]
}

test "with no papers, the base rent and each year's notices are missing" {
  expect gaps_of("A,Lee,2020-03,2021-06,", "")
    == ["base 2..3", "other_notices 3..12", "other_notices 12..18"]
}

test "where a lease sets the rent, it's the lease that's missing" {
  expect gaps_of("A,Lee,2023-12,2023-12,", "") == ["lease 47..48"]
}

test "a statement rules out other notices, but only in its months" {
  expect gaps_of("A,Lee,2020-01,2020-12,", "A,base,2020-01,,900,\nA,statement,2020-04,2020-06,,")
    == ["other_notices 1..3", "other_notices 6..12"]
}

test "others may have moved in while nobody is known to have lived there" {
  stays = "A,Lee,2020-01,2020-02,\nA,Okafor,2020-06,2020-06,"
  expect gaps_of(stays, "A,base,2020-01,,900,")
    == ["other_notices 1..6", "other_leases 2..5", "lease 5..6"]

  // Okafor did move in, so no statement can rule out that lease.
  expect gaps_of(stays, "A,base,2020-01,,900,\nA,statement,2020-01,2020-06,,") == ["lease 5..6"]
}

test "a late notice is void, and one with no date may be" {
  expect added_by("A,notice,2021-01,,1020,2020-12-03").is_empty()
  expect added_by("A,notice,2021-01,,1020,2020-12-02")[0].least.amount == 1020_00
  undated = added_by("A,notice,2021-01,,1020,")[0]
  expect (undated.least.amount, undated.most.amount) == (0, 1020_00)
}

test "a charge from a year that allows none isn't a gap" {
  local_rules = rules.parse(rules_header + "2020-01,3,30,10,55,0")
  expect not charge_term(0, none, none, local_rules).is_gap()
}

test "a charge ends on its date, or when the rules end it" {
  ends = ["2020-08", "2030-01", ""].map(until => {
    term = added_by("A,charge,2020-07,{until},40,")[0]
    (term.least.end, term.most.end)
  })

  expect ends == [(8, 8), (30, 30), (7, 30)]
}
