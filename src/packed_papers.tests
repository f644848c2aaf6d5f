import random
import time { Date }
import ./samples { papers_header, payments_header, sample_rules }

const names: List<Text> = ["1 Elm St", "2 Elm St", "1 Martin Luther King Jr Boulevard #3B"]

// The stays are short, so that a lease in most months is sound.
fn sample_payments() -> Payments {
  text = payments_header + """
    {names[0]},Lee,2020-01,2020-01,
    {names[1]},Kim,2020-03,2020-03,
    {names[1]},Kim,2020-05,2020-05,
    {names[1]},Diaz,2020-06,2020-06,
    {names[1]},Roy,2023-11,2023-12,
    {names[2]},Lee,2020-01,2020-01,
    """
  packed_payments.read(Source { contents: :text(text) }, sample_rules()) catch _ {
    panic("the sample is valid")
  }
}

// Describes each apartment's papers, or returns none for a file with a mistake.
fn read_quickly(text: Str, piece_bytes: Size) -> List<List<Text>>? {
  paid = sample_payments()
  held = read(Source { contents: :text(text), piece_bytes }, sample_rules(), paid) catch _ {
    return none
  }

  unpacked(held)
}

fn unpacked(held: Papers) -> List<List<Text>> {
  List.filled_by(names.size, apartment => {
    var found = List<Text>(), found_charges = List<Text>()
    held.each(
      apartment,
      sample_rules(),
      (heading, month, amount) => found.push("{heading} {month} {amount}"),
      own => found_charges.push(described_charge(own)),
    )

    (found + found_charges).sorted()
  })
}

fn read_plainly(text: Str) -> List<List<Text>>? {
  files = papers.parse(text, sample_rules(), sample_payments()) catch _ { return none }
  files.map(file => file.map(described).sorted())
}

fn described_charge(own: Charge) -> Text { "{own.start} {own.least} {own.most}" }

fn described(paper: Paper) -> Text {
  month = paper.month
  match paper.content {
    :base(rent) => "{Heading.base} {month} {rent else no_limit}"
    :lease(rent) => "{Heading.lease} {month} {rent else no_limit}"
    :statement(end) => "{Heading.statement} {month} {end}"
    :charge(amount, end) => described_charge(Charge(month, amount, end, sample_rules()))
    :notice(rent, served) => {
      (starts, year) = (sample_rules().name(month).first_day(), sample_rules().year_of(month))
      dates: List<Date> = match served {
        some(:on(date)) => [date]
        some(:during(named)) => named.first_day().through(named.last_day())
        none => []
      }

      late = dates.count(date => time.days_between(date, starts) < year.notice_days)
      is_void = served is not none and late == dates.size
      is_certain = is_void or (rent is not none and served is not none and late == 0)
      heading: Heading = if is_certain { :notice } else { :doubtful_notice }
      "{heading} {month} {if is_void { 0 } else { rent else no_limit }}"
    }
  }
}

fn any_row(edit rng: random.Rng, name: Str) -> Text {
  from = sample_rules().name(rng.below(48))
  amount = if rng.chance(0.2) { "" } else { "{rng.below(Int(10).pow(rng.between(1, 7)))}.05" }
  until = from.plus_months(rng.below(60)) else panic("it's within this century")
  date = from.first_day().plus_days(-rng.between(25, 65)) else panic("it's within this century")
  served = if rng.chance(0.3) { "{date.year_month()}" } else { "{date}" }
  match rng.below(5) {
    0 => "{name},base,{from},,{amount},\n"
    1 => "{name},lease,{from},,{amount},\n"
    2 => "{name},notice,{from},,{amount},{if rng.chance(0.2) { "" } else { served }}\n"
    3 => "{name},charge,{from},{if rng.chance(0.2) { "" } else { "{until}" }},{amount},\n"
    else => "{name},statement,{from},{until},,\n"
  }
}

// Some of these files have two base rents or two leases in a month, a lease in the middle of a
// stay, a charge twice, or an unknown apartment.
fn any_rows(edit rng: random.Rng) -> List<Text> {
  var rows = List<Text>()
  for name in names {
    for _ in 0..rng.below(20) { rows.push(any_row(edit rng, name)) }
  }

  if rng.chance(0.05) { rows.push(any_row(edit rng, "3 Elm St")) }
  if rng.chance(0.5) { rng.shuffle(edit rows) }
  rows
}

test "the quick reader agrees with the plain one, in pieces of any size" (seed: u64) {
  var rng = random.new(seed)
  text = papers_header + any_rows(edit rng).join("")
  expect read_quickly(text, rng.between(1, 600)) == read_plainly(text)
}

test "the two readers agree on any spelling, and on what's a mistake" (seed: u64) {
  var rng = random.new(seed)
  rows = any_rows(edit rng)
  text = samples.respelled(edit rng, papers_header, rows)
  expect read_quickly(text, rng.between(1, 600)) == read_plainly(text)
}

test "the two readers agree on which details each kind of paper may have" {
  all_details = [
    ",", "50,", ",2020-02-29", "50,2020-12-02", "50,2020-12-03", ",0000-01", "50,0000-01",
    "50,2020-11", "50,2020-12", ",2021-01", "50,9999-12",
  ]

  for kind in ["base", "notice", "lease", "charge", "statement"] {
    for until in ["", "2020-12", "2021-01", "2030-01"] {
      for details in all_details {
        text = papers_header + "1 Elm St,{kind},2021-01,{until},{details}\n"
        expect read_quickly(text, 100) == read_plainly(text)
      }
    }
  }
}

test "a month means the same whatever follows it, and however it's spelled" {
  (month, verdict) = each(
    ("2020-11", "{Heading.notice} 12 5000"),
    ("2020-12", "{Heading.doubtful_notice} 12 5000"),
    ("2021-01", "{Heading.notice} 12 0"),
  )

  // The digits after a month are just where a date's day would be.
  (header, row) = ("apartment,paper,from,until,served,amount", "{names[0]},notice,2021-01,,")
  last = "{papers_header}{row}50,"
  for cell in [month, " {month} ", "\"{month}\""] {
    for text in ["{header}\n{row}{cell},50\n", "{last}{cell}", "{last}{cell}\r\n"] {
      expect read_quickly(text, 100)?.first() == [verdict]
      expect read_plainly(text)?.first() == [verdict]
    }
  }
}

test "both readers refuse a lease in the middle of a stay, however it's spelled or placed" {
  (month, amount, piece_bytes) = (each(0..48), each("", "900", " 900 "), each(1, 600))
  lease = "{names[1]},lease,{sample_rules().name(month)},,{amount},\n"
  text = papers_header + "{names[1]},base,2020-04,,900,\n{names[0]},lease,2020-04,,900,\n" + lease
  expect (read_plainly(text) is none) == (month is 3 | 4 | 47)
  expect read_quickly(text, piece_bytes) == read_plainly(text)
}

test "both readers refuse a second charge with the same details, and no other" {
  var charges = List<Text>()
  for months in ["2020-03,", "2020-03,2020-03", "2020-03,2030-01", "2020-03,9999-12", "2020-04,"] {
    for amount in ["", "0", "9999999.99"] { charges.push("charge,{months},{amount}") }
  }

  // The rows between may put the two in different runs, and a space sends one to the library.
  between = each("", "{names[1]},charge,2020-03,,,\n", "{names[0]},charge,2020-03,,7,\n")
  (space, piece_bytes) = (each("", " "), each(1, 600))
  for first in charges {
    for second in charges {
      text = "{papers_header}{names[0]},{first},\n{between}{names[0]},{second}{space},\n"
      expect (read_plainly(text) is none) == (first == second)
      expect read_quickly(text, piece_bytes) == read_plainly(text)
    }
  }
}

test "both readers refuse a month's second base rent or lease, and no other paper of that month" {
  papers_of_a_month = [
    "base,2020-02,,9,", "lease,2020-02,,9,", "notice,2020-02,,9,", "charge,2020-02,,8,",
  ]
  between = each("", "{names[1]},base,2020-02,,9,\n", "{names[0]},base,2020-03,,9,\n")
  (amount, piece_bytes) = (each("9", "", " 7 "), each(1, 600))
  for first in papers_of_a_month {
    for kind in ["base", "lease", "notice", "charge"] {
      text = "{papers_header}{names[0]},{first}\n{between}{names[0]},{kind},2020-02,,{amount},\n"
      expect (read_plainly(text) is none) == (kind is "base" | "lease" and first.starts_with(kind))
      expect read_quickly(text, piece_bytes) == read_plainly(text)
    }
  }
}

test "what the plain reader found is the same once it's packed" (seed: u64) {
  var rng = random.new(seed)
  text = papers_header + any_rows(edit rng).join("")
  files = papers.parse(text, sample_rules(), sample_payments()) catch _ { return }
  expect unpacked(pack(files, sample_rules())) == read_plainly(text)
}

test "the two readers agree on a file with damaged bytes" (seed: u64) {
  var rng = random.new(seed)
  text = samples.damaged(edit rng, papers_header + any_rows(edit rng).first_items(8).join(""))
  expect read_quickly(text, rng.between(1, 200)) == read_plainly(text)
}

test "every apartment is checked, however the jobs fall" {
  count = 2 * check_size + 1
  stays = payments_header + List.filled_by(count, n => "{n},Lee,2020-01,2020-12,\n").join("")
  sound = papers_header + List.filled_by(count, n => "{n},charge,2020-03,,40,\n").join("")
  paid = packed_payments.read(Source { contents: :text(stays) }, sample_rules())
  _ = read(Source { contents: :text(sound) }, sample_rules(), paid)

  apartment = each(0, check_size - 1, check_size, count - 1)
  text = "{sound}{apartment},{each("lease", "charge")},2020-03,,40,\n"
  expect read(Source { contents: :text(text) }, sample_rules(), paid) fails Refused {}
}
