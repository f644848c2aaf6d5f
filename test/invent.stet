// Makes up local rules and apartments' true histories, and then loses some of the papers.
import random { Rng }
import time
import ./plain { History, Paper, Stay, Year, unlimited }
import ./plain_claims { Filing, Refund, Terms }
import ./texts

pub fn years(edit rng: Rng, count: Size) -> List<Year> {
  List.filled_by(count, _ => Year {
    cap: if rng.chance(0.1) { rng.below(2) * 100_00 } else { rng.below(6_00) },
    notice_days: 30 * rng.below(4),
    vacancy: if rng.chance(0.15) { none } else { rng.below(20_00) },
    charge_limit: rng.below(120_00),
    charge_months: rng.below(40),
  })
}

// Favors the later months, which have more behind them.
pub fn filing(edit rng: Rng, year_count: Size) -> Filing {
  months = 12 * year_count
  terms = List.filled_by(year_count, _ => Terms {
    look_back: if rng.chance(0.1) { 1200 } else { rng.between(1, months) },
    interest: if rng.chance(0.2) { rng.below(2) * 100_00 } else { rng.below(15_00) },
  })

  Filing { month: max(rng.below(months), rng.below(months)), terms }
}

// Returns each household's refunds, in any order, from a few cents to more than it could be owed.
pub fn refunds(edit rng: Rng, year_count: Size, history: History) -> List<List<Refund>> {
  history.stays.map(stay => {
    months = Set.of(List.filled_by(rng.below(4), _ => rng.between(stay.from, 12 * year_count - 1)))
    months.keys().map(month => Refund { month, amount: rng.below(Int(10).pow(rng.between(2, 7))) })
  })
}

// `held` is what the union enters, and `true_papers` is all that there ever was.
pub data Apartment { held: History, true_papers: List<Paper> }

pub fn apartment(edit rng: Rng, rule_years: [Year]) -> Apartment {
  truth = true_history(edit rng, 12 * rule_years.size)
  losses = rng.below(4) * 20
  var held = List<Paper>(), unlisted = Set<Int>()
  for at, paper in truth.papers {
    is_move_in = truth.stays.any(stay => stay.from == paper.from)
    is_occupied = truth.stays.any(stay => stay.from <= paper.from <= stay.until())

    // Charges and base rents are on public record, unless there's no earlier rent to go by.
    can_vanish = match paper.kind {
      :notice => true
      :lease => is_move_in or not is_occupied
      :base => at == 0 and paper.from == 0 and rule_years[0].vacancy is not none
      :charge | :statement => false
    }

    if can_vanish and rng.below(100) < losses {
      unlisted.add(paper.from)
    } else {
      kept = smudged(edit rng, paper, losses / 3)
      held.push(if rng.chance(0.2) { with_day_lost(kept) } else { kept })
    }
  }

  for _ in 0..rng.below(2 * rule_years.size + 1) {
    from = rng.below(12 * rule_years.size)
    until = from + rng.below(30)
    if not unlisted.any(month => from <= month <= until) {
      held.push(Paper { kind: :statement, from, until, amount: none })
    }
  }

  rng.shuffle(edit held)
  Apartment {
    held: History { stays: truth.stays, papers: held.map(paper => entered(paper, truth)) },
    true_papers: truth.papers.map(paper => entered(paper, truth)),
  }
}

// A lease for a household that's already there is a renewal, which is entered as a notice.
fn entered(paper: Paper, history: History) -> Paper {
  is_renewal = paper.kind == :lease and history.is_mid_stay(paper.from)
  if is_renewal { Paper { ..paper, kind: :notice, days_ahead: 90 } } else { paper }
}

fn smudged(edit rng: Rng, paper: Paper, percent: Int) -> Paper {
  Paper {
    ..paper,
    until: if rng.below(100) < percent { none } else { paper.until },
    amount: if rng.below(100) < percent { none } else { paper.amount },
    days_ahead: if rng.below(100) < percent { none } else { paper.days_ahead },
  }
}

// Keeps just the month in which a notice was served.
fn with_day_lost(paper: Paper) -> Paper {
  month = texts.date_before(paper.from, paper.days_ahead else return paper).year_month()
  starts = texts.month_name(paper.from).first_day()
  days = month.first_day().through(month.last_day()).map(day => time.days_between(day, starts))
  Paper { ..paper, days_ahead: none, month_ahead: days }
}

fn true_history(edit rng: Rng, months: Int) -> History {
  opening = if rng.chance(0.5) { 0 } else { rng.below(min(months, 18)) }
  var rent = if rng.chance(0.05) { rng.below(unlimited) } else { rng.between(500_00, 2500_00) }
  var papers: List<Paper> = [Paper { kind: :base, from: opening, amount: rent }]
  var stays = List<Stay>(), charge = 0, is_occupied = false
  for month in opening..months {
    moves_in =
      rng.chance(if is_occupied { 0.01 } else { 0.3 }) or (month == months - 1 and stays.is_empty())
    if moves_in or rng.chance(if is_occupied { 0.002 } else { 0.1 }) {
      rent = changed(edit rng, rent, 15)
      papers.push(Paper { kind: :lease, from: month, amount: rent })
    }

    while rng.chance(0.08) {
      rent = changed(edit rng, rent, 6)
      papers.push(Paper {
        kind: :notice,
        from: month,
        amount: rent,
        days_ahead: any_days(edit rng),
      })
    }

    if rng.chance(0.02) {
      charge = rng.below(80_00)
      papers.push(Paper {
        kind: :charge,
        from: month,
        until: month + rng.below(50),
        amount: charge,
      })
    }

    if month > opening and rng.chance(0.005) {
      papers.push(Paper { kind: :base, from: month, amount: changed(edit rng, rent, 2) })
    }

    if moves_in { stays.push(Stay { from: month, paid: [] }) }
    is_occupied = moves_in or (is_occupied and not rng.chance(0.01))
    if is_occupied {
      paid: Int? = if rng.chance(0.02) { none } else { min(rent + charge, unlimited - 1) }
      stays[stays.size - 1].paid.push(paid)
    }
  }

  History { stays, papers }
}

// Returns a rent that's from 1% lower to `percent` higher.
fn changed(edit rng: Rng, rent: Int, percent: Int) -> Int {
  min(rent * (99_00 + rng.below(100 * percent + 100)) / 100_00, unlimited - 1)
}

// Favors the days on either side of a notice period.
fn any_days(edit rng: Rng) -> Int {
  if rng.chance(0.3) { 30 * rng.below(4) - rng.below(2) } else { rng.between(60, 150) }
}
