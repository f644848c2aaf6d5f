// Mistakes in the files: in their headers, their bytes, their rows or their amounts.
import random
import server/scenarios { CommandResult, run_command, write_file }
import /src/main { example_papers, example_payments, example_refunds, example_rules, with_tool }
import /src/samples
import ./helpers { RuleYear, raised_to, run_on, vouched, write_refunds }

table Input | header: Str             | row: Str {
  rules     | samples.rules_header    | "2020-01,3,30,10,55,24"
  payments  | samples.payments_header | "4B,Lee,2020-01,2020-12,1000"
  papers    | samples.papers_header   | "4B,base,2020-01,,1000,"
}

// Writes the columns whose bits are set in `kept`, with or without a row.
fn Input.written(self, kept: u8, has_row: Bool, ending: Str) -> Text {
  lines: List<Text> = if has_row { [@header.trim_end(), @row] } else { [@header.trim_end()] }
  lines
      .map(line => {
        var cells = List<Text>()
        for at, cell in line.split(',').list() {
          if kept >> at & 1 == 1 { cells.push(cell) }
        }

        cells.join(",")
      })
      .join("\n")
    + ending
}

// Runs the example's claim with one cell of one file changed.
fn run_with_cell(name: Str, text: Str, row: Size, column: Size, cell: Str) -> CommandResult {
  var rows = text.lines().map(line => line.split(',').map(each => Text(each)))
  rows[row][column] = cell
  write_file(name, rows.map(cells => cells.join(",") + "\n").join(""))
  run_command("rules payments papers --claim 2023-12 --refunds refunds --household Lee")
}

test "a mistake is reported with its file and line, and no ledger is printed" with scenarios {
  with_tool(() => {
    write_file("papers", example_papers + "9Z,base,2020-01,,1000,,\n")
    expect run_command("rules payments papers") == CommandResult {
      exit_code: 1,
      stderr: "rentcheck: papers:9: the payments have no apartment 9Z\n",
    }
  })
}

test "a file that's empty, or has a row in place of its header, is a mistake" with scenarios {
  message = "rentcheck: papers:1: apartment: there's no column with this name"
  with_tool(() => {
    write_file("papers", "")
    expect run_command("rules payments papers")
      == CommandResult { exit_code: 1, stderr: "{message}\n" }

    write_file("papers", "4B,base,2020-01,,1000,\n")
    expect run_command("rules payments papers") == CommandResult {
      exit_code: 1,
      stderr: "{message} (no field matches '4B' or 'base' or '2020-01' or some more)\n",
    }
  })
}

test "a file is read only if it has all of its columns, with or without rows" (lost: u8)
    with scenarios {
  input = each(Input.all)
  (kept, has_row, ending) = (each(255, ~lost, 0), each(false, true), each("", "\n", "\r\n\r\n"))
  text = input.written(kept, has_row, ending)
  is_sound = text == input.written(255, has_row, ending) and (has_row or input is not :rules)
  with_tool(() => {
    write_file("payments", Input.payments.written(255, true, ""))
    write_file("papers", samples.papers_header)
    write_file(input.name, text)
    result = run_command("rules payments papers")
    if is_sound {
      expect result.exit_code == 0
    } else {
      expect result.exit_code == 1 and result.stdout == ""
      expect result.stderr.starts_with("rentcheck: {input.name}:")
    }
  })
}

test "a claim needs its two columns in every rule year, and other runs ignore them" with scenarios {
  (stay, file) = ("1A,Lee,2020-01,2020-12,1100\n", vouched(["1A"], "2022-12"))
  (years, line) = each(
    ([RuleYear { terms: "12,6" }, RuleYear { terms: "12," }], 3),
    ([RuleYear { terms: "x,6" }, RuleYear { terms: "1,6" }], 2),
    ([RuleYear {}; 2], 1),
  )

  with_tool(() => {
    result = run_on(stay, file, "--claim 2020-12", years)
    expect result.exit_code == 1 and result.stdout == ""
    expect result.stderr.starts_with("rentcheck: rules:{line}: ")
    for options in ["", "--summary"] {
      expect run_on(stay, file, options, years) == run_on(stay, file, options)
    }
  })
}

test "a file has to be UTF-8, even in a column that's ignored" with scenarios {
  with_tool(() => {
    write_file("papers", concat([example_papers, "4B,lease,2020-02,,9,,", [u8(128)], "\n"]))
    expect run_command("rules payments papers").exit_code == 2
  })
}

// Changes one byte of one file, or cuts the file off there.
test "damaged input gets ledgers or a message" (position: u16, new_byte: u8?, which: u8)
    with scenarios {
  with_tool(() => {
    name = ["rules", "payments", "papers"][Int(which) % 3]
    var bytes = scenarios.read_file_bytes(name) else panic("the machine starts with it")
    at = Int(position) % bytes.size
    if new_byte is some(byte) { bytes[at] = byte } else { bytes.truncate(at) }
    write_file(name, bytes)

    result = run_command("rules payments papers")
    if bytes.utf8() is none {
      expect result.exit_code == 2
    } else if result.exit_code != 0 {
      expect result.exit_code == 1 and result.stdout == ""
      expect result.stderr.starts_with("rentcheck: ")
    }
  })
}

test "a base of 1.000 is refused, and isn't read as 1.00" with scenarios {
  file = "1A,base,2020-01,,1.000,\n1A,statement,2020-01,2021-12,,\n"
  with_tool(() => {
    expect run_on(raised_to(1100, ["1A,Lee"]), file) == CommandResult {
      exit_code: 1,
      stderr: "rentcheck: papers:2: amount: must be a number with at most 2 decimal places\n",
    }
  })
}

// Any cell that can hold 1.5 is taken for an amount or a percentage, so this also covers a column
// that's added to the example later.
test "in every file, an amount may have two digits after its point, and no more" (seed: u64)
    with scenarios {
  var rng = random.new(seed)
  (name, text) = each(
    ("rules", example_rules),
    ("payments", example_payments),
    ("papers", example_papers),
    ("refunds", example_refunds),
  )

  row = rng.between(1, text.lines().size - 1)
  (front, back) = [("", ""), (" ", " "), ("\"", "\""), ("+0", "")][rng.below(4)]
  with_tool(() => {
    write_refunds("")
    for column, cell in text.lines()[row].split(',').list() {
      if cell.to_int() is none { continue }
      usual = run_with_cell(name, text, row, column, "1.5")
      if usual.exit_code != 0 { continue }
      expect run_with_cell(name, text, row, column, "{front}1.50{back}") == usual

      extra = "0".repeat(rng.below(3)) + "{rng.below(2)}"
      result = run_with_cell(name, text, row, column, "{front}1.50{extra}{back}")
      expect result.exit_code == 1 and result.stdout == ""
      expect result.stderr.starts_with("rentcheck: {name}:{row + 1}: ")
    }
  })
}

test "a month's second base rent is refused, wherever it is and whoever is printed" with scenarios {
  stays = "1A,Lee,2020-01,2020-12,1000\n2B,Kim,2020-01,2020-12,1000\n"
  file = vouched(["1A", "2B"]) + "1A,base,2020-01,,900,\n"
  with_tool(() => {
    expect run_on(stays, file, "--apartment 2B") == CommandResult {
      exit_code: 1,
      stderr: "rentcheck: papers:6: line 2 already has this month's base\n",
    }
  })
}
