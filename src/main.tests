// These tests run the real main on a simulated machine.
import random
import server/scenarios { CommandResult, run_command, start_command }
import ./deal/random_deals { random_deal }
import ./deal/samples { written }
import ./deal/statement { Statement }
import ./report_reader { cells_in }

const small_deal = """
  \{
    "as_of": "2025-06",
    "contract": \{"years": [\{"year": 2025}, \{"year": 2026, "increase_percent": 4.5}]},
    "titles": [\{"id": "algae", "name": "Algae", "price": 100}]
  }
  """

fn with_tool(scene: fn()) {
  scenarios.run(main, autostart: false, files: [("small.json", small_deal)], scene)
}

fn complaint(exit_code: u8, message: Str) -> CommandResult {
  CommandResult { exit_code, stderr: "journal-deal: {message}\n" }
}

fn compact_json(input: [u8]) -> Text {
  run_command("--json", input: input).stdout.words().list().join("")
}

test "a deal is read from a file or from standard input" with scenarios {
  with_tool(() => {
    result = run_command("small.json --json")
    expect json.decode<Statement>(result.stdout).future_fees == 104.50
    expect run_command("--json", input: small_deal) == result
  })
}

test "the JSON is the whole of the library's statement" (seed: u64) with scenarios {
  var rng = random.new(seed)
  request = random_deal(edit rng)
  with_tool(() => {
    result = run_command("--json", input: json.encode(request))
    expect json.decode_strict<Statement>(result.stdout) == deal.adjust(request)
  })
}

const readme: [u8] = embed "../README.md"

fn readme_between(start: Str, end: Str) -> Text {
  rest = readme.utf8_lossy().split_text(start).list()[1]
  Text(rest.cut_text(end).0)
}

test "the deal in README.md gives the report that's shown there" with scenarios {
  with_tool(() => {
    expect run_command("", input: readme_between("<<'END'\n", "END\n"))
      == CommandResult { stdout: readme_between("```text\n", "```") }
  })
}

const example: [u8] = embed "../examples/riverside.json"
const example_report: [u8] = embed "../examples/riverside.txt"

test "the example's report" with scenarios {
  with_tool(() => {
    expect run_command("", input: example) == CommandResult { stdout: example_report.utf8_lossy() }
  })
}

fn example_as_of(month: Str) -> List<u8> {
  example.replace(`"as_of": "2027-01"`, "\"as_of\": \"{month}\"")
}

// A journal's status, readable years and permanent years, as the report has them.
fn rights_shown(id: Str, as_of: Str) -> List<Text> {
  result = run_command("", input: example_as_of(as_of))
  lines = result.stdout.lines()
  row = lines.first_where(line => line.starts_with("{id} ")) else panic("it has that journal")
  cells_in(row)[2..5]
}

test "years after the example's contract, its package has ended" with scenarios {
  with_tool(() => {
    expect rights_shown("fens", "2031-05") == ["package ended", "2025-2028", "2025-2028"]
    expect rights_shown("waters", "2031-05") == ["package ended", "2027-2028", "2027-2028"]
    expect rights_shown("eels", "2031-05") == ["free to read", "2020-2031", "2025-2026"]
    expect rights_shown("birds", "2031-05") == ["on offer", "2018-2025", "2018-2025"]

    statement =
      json.decode<Statement>(run_command("--json", input: example_as_of("2031-05")).stdout)
    (eels, fens) = (4, 5)
    expect not statement.holdings[fens].is_in_package
    expect statement.holdings[fens].availability == :on_offer
    expect statement.holdings_at_end[fens].is_in_package
    expect written(statement.holdings_at_end[eels].free) == "2020-2028"
  })
}

test "the example's package lasts through its final December, and no longer" with scenarios {
  with_tool(() => {
    expect rights_shown("fens", "2028-12")[0] == "in the package"
    expect rights_shown("eels", "2028-12")[1] == "2020-2028"
    expect rights_shown("fens", "2029-01")[0] == "package ended"
    expect rights_shown("eels", "2029-01")[1] == "2020-2029"
  })
}

test "a name can't send control characters to the terminal" with scenarios {
  with_tool(() => {
    report = run_command("", input: small_deal.replace("Algae", `Al\u001bgae`)).stdout
    expect report.contains("Al\u{FFFD}gae")
  })
}

test "a mistake in the deal is named, and nothing is printed" with scenarios {
  (right, wrong, message) = each(
    ("100", "-1", `"titles[0].price": must be 0 to 1000000000000`),
    ("100", "1.005", `"titles[0].price": must have at most 2 digits after the point`),
    ("100", "1000000000000", "a year's prices add up to more than 1,000,000,000,000.00"),
    ("4.5", "-4.5", `"contract.years[1].increase_percent": must be at least 0`),
    ("2026", "2027", `"contract": needs its years in order, with none left out`),
    ("2025-06", "2025-13", `"as_of": must be a year and month, such as 2026-01`),
  )

  with_tool(() => {
    expect run_command("", input: small_deal.replace(right, wrong)) == complaint(1, message)
  })
}

// The desk cancels a and then b for 2027, and the allowance covers only one of them.
const withdrawal_deal = """
  \{
    "as_of": "2026-10",
    "contract": \{"years": [
      \{"year": 2027, "allowance": \{"amount": 1000}},
      \{"year": 2028, "allowance": \{"amount": 1000}}
    ]},
    "titles": [
      \{"id": "a", "name": "A", "price": 1000},
      \{"id": "b", "name": "B", "price": 900},
      \{"id": "c", "name": "C", "price": 5000},
      \{"id": "d", "name": "D", "price": 900, "status": "offered"}
    ],
    "events": [\{"from": "2027-02", "title": "a", "change": "withdrawn", "announced": "2026-09"}],
    "wishes": [\{"year": 2027, "drop": ["a"]}, \{"year": 2027, "drop": ["b"]}]
  }
  """

test "a leaving title is named in the report and in the JSON" with scenarios {
  with_tool(() => {
    expect run_command("", input: withdrawal_deal).stdout
      .contains("\n2027  cancel a  refused, using no allowance: a is leaving from 2027-02\n")
    expect compact_json(withdrawal_deal)
      .contains(`"verdict":{"type":"leaving","title":"a","from":"2027-02"}`)
  })
}

test "an event that's announced after it happens is a mistake" with scenarios {
  with_tool(() => {
    expect run_command("", input: withdrawal_deal.replace("2026-09", "2027-03"))
      == complaint(1, "'a' changes from 2027-02, so that can't be announced in a later month")
  })
}

const transfers_example: [u8] = embed "../examples/transfers.json"

test "transfers are reported between the credits and the wishes" with scenarios {
  section = """
    Total credits: 0.00

    TRANSFERS IN
    From     Title     Price  Charge  Answer
    2027-04  moss   1,200.00  900.00  joined
    2027-06  newts    500.00    0.00  not joined: over the cap by 200.00
    2027-10  ponds    300.00   75.00  joined
    Total charges: 975.00, of which 75.00 is in the future fees

    WISHES
    """

  with_tool(() => {
    report = run_command("", input: transfers_example).stdout
    expect report.contains(section) and report.contains("\nFuture fees: 7,950.00\n")
  })
}

test "the JSON always has the charges and the transfers" with scenarios {
  with_tool(() => {
    expect compact_json(small_deal).contains(`"total_charges":0.00,"future_charges":0.00`)
    expect compact_json(small_deal).contains(`"transfers":[]`)

    output = compact_json(transfers_example)
    expect output.contains(`"total_charges":975.00,"future_charges":75.00`)
    expect output.contains(
      `{"event":{"from":"2027-06","title":"newts","change":"transferred_in"},`
        + `"price":500.00,"has_joined":false,"over_cap_by":200.00,"charge":0.00}`
    )
  })
}

test "a transfer that can't happen is a mistake" with scenarios {
  (right, wrong, message) = each(
    (
      `"title": "moss"`,
      `"title": "birds"`,
      "'birds' can't arrive in 2027-04, since it's already with the publisher",
    ),
    (
      "5800",
      "999999999999",
      "the transfer of 'moss' would take the minimum spend of 2028 past 1,000,000,000,000.00",
    ),
  )

  with_tool(() => {
    expect run_command("", input: transfers_example.replace(right, wrong)) == complaint(1, message)
  })
}

fn with_new_price(from: Str, price: Str) -> Text {
  event = "\{\"from\": \"{from}\", \"title\": \"algae\", \"change\": \{\"repriced_to\": {price}}}"
  small_deal.replace(`"titles"`, "\"events\": [{event}], \"titles\"")
}

test "a new price changes the figures, and adds no part to the report or the JSON" with scenarios {
  with_tool(() => {
    options = each("", "--json")
    expected = run_command(options, input: small_deal).stdout.replace("104.50", "100.25")
    expect run_command(options, input: with_new_price("2026-01", "100.25"))
      == CommandResult { stdout: expected }
  })
}

test "a new price that can't be given is a mistake" with scenarios {
  field = `"events[0].change.repriced_to"`
  (from, price, message) = each(
    (
      "2026-02",
      "40",
      "'algae' can't be repriced from 2026-02, since prices only change in January",
    ),
    ("2026-01", "-1", "{field}: must be 0 to 1000000000000"),
    ("2026-01", "1000000000000.01", "{field}: must be 0 to 1000000000000"),
    ("2026-01", "1.005", "{field}: must have at most 2 digits after the point"),
    ("2025-01", "1000000000000", "a year's prices add up to more than 1,000,000,000,000.00"),
  )

  with_tool(() => {
    expect run_command("", input: with_new_price(from, price)) == complaint(1, message)
  })
}

test "two new prices for one title and year are a mistake" with scenarios {
  first = `{"from": "2026-01", "title": "algae", "change": {"repriced_to": 40}}`
  input =
    with_new_price("2026-01", each("400", "40")).replace(`"events": [`, `"events": [` + "{first}, ")
  with_tool(() => {
    expect run_command("", input: input) == complaint(1, "'algae' has two new prices for 2026")
  })
}

test "an owned year after the contract is a mistake" with scenarios {
  input = small_deal.replace("100", `100, "owned": [{"first": 2010, "last": 2204}]`)
  with_tool(() => {
    expect run_command("", input: input)
      == complaint(1, "'algae' can't be owned through 2204, which is after the contract ends")
  })
}

test "a misspelled term isn't ignored" with scenarios {
  with_tool(() => {
    result = run_command("", input: small_deal.replace("increase_percent", "increase"))
    expect result.exit_code == 1 and result.stderr.contains("Did you mean increase_percent?")
  })
}

test "a file that can't be read" with scenarios {
  with_tool(() => {
    expect run_command("missing") == complaint(2, `"missing": no such file or folder`)
  })
}

test "output that's lost is reported" with scenarios {
  with_tool(() => {
    process = start_command("small.json")
    process.close_output()
    expect process.wait_for_exit(1m) == 3
  })
}
