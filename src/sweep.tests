import random
import ./money { no_limit }

// Favors the ends of the range, where a lane could overflow.
fn any_cents(edit rng: random.Rng) -> Cents {
  match rng.below(8) {
    0 => no_limit - u32(rng.below(2))
    1 => u32(rng.below(no_limit))
    2 | 3 => u32(rng.below(2000_00))
    else => 0
  }
}

fn any_row(edit rng: random.Rng) -> Row {
  var row: Row = [0; lanes]
  for edit cell in row { cell = any_cents(edit rng) }
  row
}

fn any_asks(edit rng: random.Rng) -> Asks {
  var asks = Asks { notice: any_row(edit rng), lease: any_row(edit rng), charge: any_row(edit rng) }
  if rng.chance(0.5) { asks.base[rng.below(lanes)] = any_cents(edit rng) + 1 }
  asks
}

test "each lane gets what it would get alone" (first: Caps, second: Caps, seed: u64) {
  var rng = random.new(seed)
  rents = any_row(edit rng)
  asks = List.filled_by(24, _ => any_asks(edit rng))
  paid = List.filled_by(24, _ => any_row(edit rng))
  var outcomes = List.filled(24, Outcome {})
  sweep(first, Outcome { rent: rents }, asks[..12], paid[..12], edit outcomes[..12])
  halfway = outcomes[11]
  sweep(second, halfway, asks[12..], paid[12..], edit outcomes[12..])

  for lane in 0..lanes {
    var alone = Estimate.starting_at(rents[lane], first), overpaid = 0
    for month, ask in asks {
      caps = if month < 12 { first } else { second }
      if month == 12 { alone = Estimate.starting_at(alone.rent, caps) }
      alone = alone.after(ask.notice[lane], ask.lease[lane])
      if ask.base[lane] > 0 { alone = Estimate.starting_at(ask.base[lane] - 1, caps) }
      allowed = alone.allowed(ask.charge[lane], caps)
      overpaid += max(Int(paid[month][lane]) - allowed, 0)

      expect outcomes[month].rent[lane] == alone.rent
      expect outcomes[month].allowed[lane] == allowed
      expect Int(outcomes[month].overpaid[lane]) == overpaid
    }
  }
}
