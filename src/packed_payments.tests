import random
import ./payments { Apartment }
import ./samples { payments_header, sample_rules }

// What was paid in each month of each stay, or none for a file with a mistake.
data Paid { apartment: Text, household: Text, stay: Span, amounts: List<Cents> }

fn read_quickly(text: Str, piece_bytes: Size) -> List<Paid>? {
  all = read(Source { contents: :text(text), piece_bytes }, sample_rules()) catch _ { return none }
  unpacked(all)
}

fn unpacked(all: Payments) -> List<Paid> {
  var found = List<Paid>()
  for number in 0..all.apartment_count() {
    var names = all.names(number), amounts = List.filled(49, Cents(no_limit))
    apartment = names.next_name().bytes().utf8_lossy()
    expect all.find(apartment) == u32(number)
    var stays = List<Span>()
    all.each(number, (month, paid) => amounts[month..].fill(paid), stay => stays.push(stay))
    for stay in stays {
      household = names.next_name().bytes().utf8_lossy()
      found.push(Paid { apartment, household, stay, amounts: copy amounts[stay.start..stay.end] })
    }
  }

  found
}

fn read_plainly(text: Str) -> List<Paid>? {
  apartments = payments.parse(text, sample_rules()) catch _ { return none }
  apartments.flat_map(apartment => apartment.households.map(household => {
    var amounts = List.filled(48, Cents(no_limit))
    for each in household.payments {
      amounts[each.months.start..each.months.end].fill(each.paid else no_limit)
    }

    stay = household.stay
    amounts = copy amounts[stay.start..stay.end]
    Paid { apartment: apartment.name, household: household.name, stay, amounts }
  }))
}

// Most of these files are sound, and the rest have an overlap or a household that comes back.
fn any_rows(edit rng: random.Rng) -> List<Text> {
  var rows = List<Text>()
  for apartment in 0..rng.below(5) {
    var month = rng.below(6), household = 0
    while month < 40 {
      end = month + rng.between(1, 8)
      months = "{sample_rules().name(month)},{sample_rules().name(end - 1)}"
      paid = if rng.chance(0.1) { "" } else { "{rng.below(Int(10).pow(rng.between(1, 7)))}.50" }
      rows.push("{apartment} Elm St,H{household},{months},{paid}\n")
      month = end + if rng.chance(0.01) { -1 } else if rng.chance(0.3) { rng.below(4) } else { 0 }
      household += if rng.chance(0.01) { -1 } else if rng.chance(0.3) { 1 } else { 0 }
    }
  }

  if rng.chance(0.5) { rng.shuffle(edit rows) }
  rows
}

test "the quick reader agrees with the plain one, in pieces of any size" (seed: u64) {
  var rng = random.new(seed)
  text = payments_header + any_rows(edit rng).join("")
  expect read_quickly(text, rng.between(1, 600)) == read_plainly(text)
}

test "the two readers agree on any spelling, and on what's a mistake" (seed: u64) {
  var rng = random.new(seed)
  rows = any_rows(edit rng)
  text = samples.respelled(edit rng, payments_header, rows)
  expect read_quickly(text, rng.between(1, 600)) == read_plainly(text)
}

test "the two readers agree on names that are retyped, in pieces of any size" (seed: u64) {
  var rng = random.new(seed)
  rows = any_rows(edit rng).map(row => {
    var cells = row.split(',').map(cell => Text(cell))
    for edit name in cells[..2] {
      if rng.chance(0.02) { name = samples.retyped(edit rng, name) }
    }

    cells.join(",")
  })

  text = samples.respelled(edit rng, payments_header, rows)
  expect read_quickly(text, rng.between(1, 600)) == read_plainly(text)
}

test "what the plain reader found is the same once it's packed" (seed: u64) {
  var rng = random.new(seed)
  text = payments_header + any_rows(edit rng).join("")
  apartments = payments.parse(text, sample_rules()) catch _ { return }
  expect unpacked(pack(apartments, sample_rules())) == read_plainly(text)
}

test "the two readers agree on a file with damaged bytes" (seed: u64) {
  var rng = random.new(seed)
  text = samples.damaged(edit rng, payments_header + any_rows(edit rng).first_items(8).join(""))
  expect read_quickly(text, rng.between(1, 200)) == read_plainly(text)
}
