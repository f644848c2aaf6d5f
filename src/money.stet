// Amounts of money and percentages, in forms that fit a 32-bit vector lane.

// Stands for an amount that's higher than any that can be entered. It's what an estimate holds when
// the papers put no limit on the rent.
pub const no_limit = 1_000_000_000

pub type Cents = u32 where it <= no_limit

// Hundredths of a percent. A yearly cap and a vacancy increase are each at most 100%.
pub type Rate = u32 where it <= 20_000

// These two are the forms that people enter.
pub type Amount = Hundredths where 0 <= it <= 9_999_999.99
pub type Percent = Hundredths where 0 <= it <= 100
pub type Hundredths = Decimal(2)

pub fn cents(amount: Amount) -> Cents { u32(amount.units) }

pub fn parse_percent(text: Str) -> Percent? { Percent.of(try Hundredths.read(text)) }

// Rounds down, since a rent that was rounded up would be over its cap.
pub inline fn raised(rent: Cents, rate: Rate) -> Cents {
  claim result == min(rent * (10_000 + rate) / 10_000, no_limit)

  // Multiplying in two parts keeps every product within 32 bits.
  increase = rent / 10_000 * rate + rent % 10_000 * rate / 10_000
  min(rent + increase, no_limit)
}

pub inline fn plus(a: Cents, b: Cents) -> Cents { min(a + b, no_limit) }

// Returns how much more was paid than was allowed.
pub inline fn excess(paid: Cents, allowed: Cents) -> Cents {
  claim (result > 0) == (paid > allowed)
  claim if paid > allowed { allowed + result == paid }

  paid - min(paid, allowed)
}

expect raised(1000_00, 3_00) == 1030_00
expect raised(999_99, 2_75) == 1027_48  // 1,027.489725
expect raised(no_limit - 1, 20_000) == no_limit
expect plus(no_limit, 55_00) == no_limit
expect excess(1030_01, 1030_00) == 1
expect excess(900_00, 1030_00) == 0
