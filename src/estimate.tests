const caps = Caps { by_notice: 3_00, by_lease: 13_00, charges: 55_00 }
const start = Estimate.starting_at(1000_00, caps)

test "a notice gets what it asks for, up to the cap" {
  expect start.after(1020_00, 0).rent == 1020_00
  expect start.after(1100_00, 0).rent == 1030_00
}

test "two notices in one year share the cap" {
  expect start.after(1020_00, 0).after(1050_00, 0).rent == 1030_00
}

test "a vacancy increase comes once in a year" {
  expect start.after(0, 1500_00).after(0, 1500_00).after(1500_00, 0).rent == 1130_00
}

test "asking for less doesn't lower the allowed rent" {
  expect start.after(900_00, 800_00) == start
}

test "charges are added up to their own cap" {
  expect start.allowed(40_00, caps) == 1040_00
  expect start.allowed(80_00, caps) == 1055_00
}
