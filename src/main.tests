// Runs the real main on a simulated machine. The tests here are of the example, and of what only
// this file can see in main. The command's other tests are in end_to_end/, by subject.
import server/scenarios { CommandResult, run_command, write_file }
import ./samples

pub const example_rules: Str = embed "../example/rules.csv"
pub const example_payments: Str = embed "../example/payments.csv"
pub const example_papers: Str = embed "../example/papers.csv"
pub const example_ledgers: Str = embed "../example/ledgers.txt"
pub const example_refunds: Str = embed "../example/refunds.csv"
const example_claims: Str = embed "../example/claims.csv"

// Runs a test's commands on a machine that has the example's files.
pub fn with_tool(scene: fn()) {
  scenarios.run(
    main,
    autostart: false,
    files: [("rules", example_rules), ("payments", example_payments), ("papers", example_papers)],
    scene,
  )
}

test "the example's ledgers" with scenarios {
  with_tool(() => {
    expect run_command("rules payments papers") == CommandResult { stdout: example_ledgers }
  })
}

test "the example's claims" with scenarios {
  with_tool(() => {
    write_file("refunds", example_refunds)
    expect run_command("rules payments papers --claim 2023-12 --refunds refunds")
      == CommandResult { stdout: example_claims }
  })
}

test "every apartment is printed once and in order, however the jobs fall" with scenarios {
  count = 2 * job_size + 1
  rows = List.filled_by(count, n => "{n},H{n % 2},2020-01,2020-01,{1000 + n}\n")
  expected = List.filled_by(count, n => "{n},H{n % 2},2020-01,2020-01,{n}.00,0.00,,,0\n")
  with_tool(() => {
    write_file("payments", samples.payments_header + rows.join(""))
    write_file(
      "papers",
      samples.papers_header + List.filled_by(count, n => "{n},base,2020-01,,1000,\n").join(""),
    )
    expect run_command("--summary rules payments papers").stdout
      == report.summary_header + expected.join("")
    expect run_command("--summary rules payments papers --household H1").stdout
      == report.summary_header + expected.filter(row => row.contains("H1")).join("")
  })
}

// Reads its file as if the quick reader had a bug, and prints the apartments' names.
fn main_with_no_quick_reader() -> u8 {
  options = cli.read<Options>("rentcheck") catch e { return cli.report(e) }
  local_rules = read(options.rules, rules.parse) catch _ { return 1 }
  paid = read_large(
    options.payments,
    _ => fail Refused {},
    text => packed_payments.pack(payments.parse(text, local_rules), local_rules),
  ) catch _ {
    return 1
  }

  Console.print(paid.apartment_names().join(" "))
  0
}

test "a sound file that the quick reader refuses is read by the plain one" with scenarios {
  files = [("rules", example_rules), ("payments", example_payments)]
  scenarios.run(
    main_with_no_quick_reader,
    autostart: false,
    files: files.map(x => (x.0, x.1.bytes)),
    () => {
      expect run_command("rules payments papers") == CommandResult { stdout: "4B 1A 2C\n" }
    },
  )
}
