import ./block { Block }
import ./ledger { Totals }
import ./leads { Lead }
import ./rules { Span }
import ./samples { sample_rules }

const padding = "=".repeat(name_padding)

fn is_plain_text(text: Str) -> Bool { is_plain(Name { padded: text + padding, size: text.size }) }

// Both ways of writing a row have to agree on it.
fn check_row(printer: Printer, group: Block, text: Str, lead: Lead?) {
  padded = text + padding
  name = Name { padded, size: text.size }
  totals = Totals {
    stay: Span { start: 1, end: 14 },
    definite: 5,
    possible: 1234_56,
    unknown_months: 12,
    lead,
  }

  ledger = Ledger(name, name, totals, group, 0)
  var direct = Output(0), guarded = Output(0)
  printer.add_summary(edit direct, ledger)
  printer.add_guarded_summary(edit guarded, ledger)
  expect direct.into_bytes().utf8_lossy() == guarded.into_bytes().utf8_lossy()
}

test "a summary's row is what the library would write, whatever its document" {
  (printer, group) = (Printer(sample_rules()), Block(sample_rules()))
  check_row(printer, group, "12 Garfield Ave #3B", none)
  check_row(printer, group, "1200 Martin Luther King Jr Boulevard #3B", none)
  check_row(printer, group, "1200 Martin Luther King Jr Boulevard; #3B", none)
  for kind in Kind.all {
    lead = Lead { kind, months: Span { start: 3, end: 7 }, stake: 20_00 }
    check_row(printer, group, "Santos-Díaz", lead)
  }
}

fn is_left_alone(name: Str) -> Bool {
  var row = csv.Writer.for_people(',', line_ending: :lf)
  row.write_cell(name)
  row.write_cell("0.00")
  row.end_row()
  row.take_text() == "{name},0.00\n"
}

test "no character makes a plain name that the library would change" {
  set_time_limit(120s)
  for code in 0..0x1_0000 {
    c = Char.of(u32(code)) else continue
    if c.is_unsafe_to_print() { continue }
    for name in ["{c}", "{c}1", "a{c}1", "a {c}1", "{c}-1"] {
      expect not is_plain_text(name) or is_left_alone(name)
    }
  }
}

test "no mix of signs makes a plain name that the library would change" (picks: List<u8>) {
  parts: List<Text> = [
    "a", "E", "1", "0", " ", "-", "#", "'", ".", "/", "é", "李", "true", "=", "+",
  ]
  name = "1" + picks.first_items(6).map(pick => parts[Int(pick) % parts.size]).join("")
  expect not is_plain_text(name) or is_left_alone(name)
}
