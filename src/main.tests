// These tests run the real main on a simulated machine.
import random
import server/scenarios { CommandResult, run_command, start_command }
import ./deal/random_deals { random_deal }
import ./deal/statement { Statement }

const small_deal = """
  \{
    "as_of": "2025-06",
    "contract": \{"years": [\{"year": 2025}, \{"year": 2026, "increase_percent": 4.5}]},
    "titles": [\{"id": "algae", "name": "Algae", "price": 100}]
  }
  """

fn with_tool(scene: fn()) {
  scenarios.run(main, autostart: false, files: [("small.json", small_deal)], scene)
}

fn complaint(exit_code: u8, message: Str) -> CommandResult {
  CommandResult { exit_code, stderr: "journal-deal: {message}\n" }
}

test "a deal is read from a file or from standard input" with scenarios {
  with_tool(() => {
    result = run_command("small.json --json")
    expect json.decode<Statement>(result.stdout).future_fees == 104.50
    expect run_command("--json", input: small_deal) == result
  })
}

test "the JSON is the whole of the library's statement" (seed: u64) with scenarios {
  var rng = random.new(seed)
  request = random_deal(edit rng)
  with_tool(() => {
    result = run_command("--json", input: json.encode(request))
    expect json.decode_strict<Statement>(result.stdout) == deal.adjust(request)
  })
}

const example: [u8] = embed "../examples/riverside.json"
const example_report: [u8] = embed "../examples/riverside.txt"

test "the example's report" with scenarios {
  with_tool(() => {
    expect run_command("", input: example) == CommandResult { stdout: example_report.utf8_lossy() }
  })
}

test "a name can't send control characters to the terminal" with scenarios {
  with_tool(() => {
    report = run_command("", input: small_deal.replace("Algae", `Al\u001bgae`)).stdout
    expect report.contains("Al\u{FFFD}gae")
  })
}

test "a mistake in the deal is named, and nothing is printed" with scenarios {
  (right, wrong, message) = each(
    ("100", "-1", `"titles[0].price": must be 0 to 1000000000000`),
    ("100", "1.005", `"titles[0].price": must have at most 2 digits after the point`),
    ("100", "1000000000000", "a year's prices add up to more than 1,000,000,000,000.00"),
    ("4.5", "-4.5", `"contract.years[1].increase_percent": must be at least 0`),
    ("2026", "2027", `"contract": needs its years in order, with none left out`),
    ("2025-06", "2025-13", `"as_of": must be a year and month, such as 2026-01`),
  )

  with_tool(() => {
    expect run_command("", input: small_deal.replace(right, wrong)) == complaint(1, message)
  })
}

test "a misspelled term isn't ignored" with scenarios {
  with_tool(() => {
    result = run_command("", input: small_deal.replace("increase_percent", "increase"))
    expect result.exit_code == 1 and result.stderr.contains("Did you mean increase_percent?")
  })
}

test "a file that can't be read" with scenarios {
  with_tool(() => {
    expect run_command("missing") == complaint(2, `"missing": no such file or folder`)
  })
}

test "output that's lost is reported" with scenarios {
  with_tool(() => {
    process = start_command("small.json")
    process.close_output()
    expect process.wait_for_exit(1m) == 3
  })
}
