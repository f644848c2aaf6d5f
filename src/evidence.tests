import ./block { Block }
import ./samples { city_of, papers_header, payments_header, sample_rules }

// Reads each year of one apartment, in the first lane.
fn readings_of(payment_rows: Str, paper_rows: Str) -> List<Reading> {
  local_rules = sample_rules()
  city = city_of(local_rules, payments_header + payment_rows, papers_header + paper_rows)
  var group = Block(local_rules), readings = List.filled(local_rules.years.size, Reading {})
  group.load(0, city, 0)
  var loaded = group.evidence
  for at, year in local_rules.years { loaded.read(12 * at, year, edit readings[at]) }
  readings
}

// Lists the gaps by number.
fn gaps_of(payment_rows: Str, paper_rows: Str) -> List<Text> {
  readings = readings_of(payment_rows, paper_rows)
  var labels = List.filled(Int(readings[3].gap_count[0]) + 1, u32(0))
  for month in 0..48 {
    gaps = readings[month / 12].gaps[month % 12]
    labels[Int(gaps.fixing[0])] = gaps.fixing_label[0]
    labels[Int(gaps.unseen[0])] = gaps.unseen_label[0]
    labels[Int(gaps.notice[0])] = label_of(:notice, month - month % 12, month % 12)
  }

  labels[1..].map(label => "{kind_of(label).name} {months_of(label).start}..{months_of(label).end}")
}

// Returns the least and the most that notices ask for in 2021-01, when nothing else is missing.
fn asked_by(paper_rows: Str) -> (Cents, Cents) {
  complete = "A,base,2020-01,,1000,\nA,statement,2020-01,2023-12,,\n"
  year = readings_of("A,Lee,2020-01,2023-12,", complete + paper_rows)[1]
  (year.least[0].notice[0], year.most[0].notice[0])
}

test "with no papers, the base rent and each year's notices are missing" {
  expect gaps_of("A,Lee,2020-03,2021-06,", "")
    == ["base 2..3", "other_notices 3..12", "other_notices 12..18"]
}

test "where a lease sets the rent, it's the lease that's missing" {
  expect gaps_of("A,Lee,2023-12,2023-12,", "") == ["lease 47..48"]
}

test "a statement rules out other notices, but only in its months" {
  expect gaps_of("A,Lee,2020-01,2020-12,", "A,base,2020-01,,900,\nA,statement,2020-04,2020-06,,")
    == ["other_notices 1..3", "other_notices 6..12"]
}

test "others may have moved in while nobody is known to have lived there" {
  stays = "A,Lee,2020-01,2020-02,\nA,Okafor,2020-06,2020-06,"
  expect gaps_of(stays, "A,base,2020-01,,900,")
    == ["other_notices 1..6", "other_leases 2..5", "lease 5..6"]

  // Okafor did move in, so no statement can rule out that lease.
  expect gaps_of(stays, "A,base,2020-01,,900,\nA,statement,2020-01,2020-06,,") == ["lease 5..6"]
}

test "a late notice is void, and one with no date may be" {
  expect asked_by("A,notice,2021-01,,1020,2020-12-03") == (0, 0)
  expect asked_by("A,notice,2021-01,,1020,2020-12-02") == (1020_00, 1020_00)
  expect asked_by("A,notice,2021-01,,1020,") == (0, 1020_00)
}
