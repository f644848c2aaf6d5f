import ./samples { rules_header, sample_rules }

test "a charge from a year that allows none isn't a gap" {
  local_rules = rules.parse(rules_header + "2020-01,3,30,10,55,0")
  expect not Charge(0, none, none, local_rules).is_gap()
}

test "a charge ends on its date, or when the rules end it" {
  untils: List<Month?> = [8, 121, none]
  ends = untils.map(end => {
    charge = Charge(6, 40_00, end, sample_rules())
    (charge.least.end, charge.most.end)
  })

  expect ends == [(8, 8), (30, 30), (7, 30)]
}

test "charges in the same month add up" {
  var levels = List<Level>()
  add_up([Charge(6, 40, none, sample_rules()), Charge(2, 5, 9, sample_rules())], edit levels)
  expect levels.map(level => (level.month, level.least, level.most))
    == [(2, 5, 5), (6, 45, 45), (7, 5, 45), (9, 0, 40), (30, 0, 0)]
}
