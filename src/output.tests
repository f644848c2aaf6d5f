fn plain_amount(cents: Int) -> Text { "{cents / 100}.{(cents % 100).zero_pad(2)}" }

fn check(cents: Size) {
  var out = Output(0)
  out.add("=")
  out.add_amount(cents, ',')
  expect out.into_bytes() == "={plain_amount(cents)},".bytes

  if cents >= money.no_limit { return }
  var column = [u8(0); column_width]
  put_amount(edit column, 0, u32(cents))
  expect column[..] == plain_amount(cents).pad_start(column_width).bytes

  if cents >= short_limit { return }
  var short = [u8(0); column_width]
  put_short_amount(edit short, 0, u32(cents))
  expect short == column
}

test "amounts of every length are written as they plainly would be" {
  for digits in 0..16 {
    for cents in Int(10).pow(digits) - 1..=Int(10).pow(digits) + 1 { check(cents) }
  }
}

test "any amount is written as it plainly would be" (cents: u32) { check(cents) }

test "counts of every length are written as they plainly would be" {
  count = each(0, 1, 9, 10, 99, 100, 999, 1000, 1001, 9999, 10_000, 100_000, 120_000, 999_999)
  var out = Output(0)
  out.add_count(count, ',')
  expect out.into_bytes() == "{count},".bytes
}
