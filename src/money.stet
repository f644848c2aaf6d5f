// Amounts of money and percentages, in forms that fit a 32-bit vector lane.
import csv
import format { Coded, Levels, Reader, Writer }

// Stands for an amount that's higher than any that can be entered. It's what an estimate holds when
// the papers put no limit on the rent.
pub const no_limit = 1_000_000_000

pub type Cents = u32 where it <= no_limit

// Hundredths of a percent. A yearly cap and a vacancy increase are each at most 100%.
pub type Rate = u32 where it <= 20_000

// These two are the forms that people enter.
pub type Amount = Entered<AmountValue>
pub type Percent = Entered<PercentValue>

type AmountValue = Hundredths where 0 <= it <= 9_999_999.99
type PercentValue = Hundredths where 0 <= it <= 100
pub type Hundredths = Decimal(2)

// A number with at most two digits after its point. The library accepts more if they're zeros, but
// `1.000` may mean a thousand.
pub data Entered<T> { value: T }

pub Entered<T: csv.Csv + Owned> is csv.Csv {
  fn get_from<I: Reader of csv.In>(edit input: I, depth: Levels) -> Entered<T>? {
    if has_extra_places(try input.text_to_read()) {
      return input.read_or_unfit(none, "must be a number with at most 2 decimal places")
    }

    Entered { value: try T.get_from(edit input, depth) }
  }

  fn put_to(self, edit out: csv.Out, depth: Levels) { @value.put_to(edit out, depth) }
}

fn has_extra_places(text: Str) -> Bool {
  (_, some(places)) = text.cut('.') else return false
  places.size > 2 and places.bytes[..3].all(byte => byte.is_digit())
}

pub fn cents(amount: Amount) -> Cents { u32(amount.value.units) }

pub fn rate(percent: Percent) -> Rate { u32(percent.value.units) }

pub fn parse_percent(text: Str) -> Percent? {
  if has_extra_places(text) { return none }
  Entered { value: try PercentValue.of(try Hundredths.read(text)) }
}

// Rounds down, since a rent that was rounded up would be over its cap.
pub inline fn raised(rent: Cents, rate: Rate) -> Cents {
  claim result == min(rent * (10_000 + rate) / 10_000, no_limit)

  // Multiplying in two parts keeps every product within 32 bits.
  increase = rent / 10_000 * rate + rent % 10_000 * rate / 10_000
  min(rent + increase, no_limit)
}

pub inline fn plus(a: Cents, b: Cents) -> Cents { min(a + b, no_limit) }

// Returns how much more was paid than was allowed.
pub inline fn excess(paid: Cents, allowed: Cents) -> Cents {
  claim (result > 0) == (paid > allowed)
  claim if paid > allowed { allowed + result == paid }

  paid - min(paid, allowed)
}

expect raised(1000_00, 3_00) == 1030_00
expect raised(999_99, 2_75) == 1027_48  // 1,027.489725
expect raised(no_limit - 1, 20_000) == no_limit
expect plus(no_limit, 55_00) == no_limit
expect excess(1030_01, 1030_00) == 1
expect excess(900_00, 1030_00) == 0
