import json
import random
import ./deal/deal
import ./deal/random_deals { random_deal }
import ./deal/request { Request, Title, TitleId, Wish }
import ./deal/samples { event, month, nature_deal }
import ./deal/verdict { Excess, Obstacle }
import ./report_reader { rows_under }

test "each refusal says what stood in the way" {
  expect answer(:over_allowance(Excess { needed: 1200, left: 40.5 }))
    == "refused: needs 1,200.00 of the allowance, and 40.50 is left"
  expect answer(:not_in_package(Obstacle { title: "dunes", availability: :on_offer }))
    == "refused: dunes isn't in the package"
  expect answer(:already_in_package(Obstacle { title: "coral", availability: :on_offer }))
    == "refused: coral is in the package already"
  expect answer(:not_on_offer(Obstacle { title: "earth", availability: :upcoming }))
    == "refused: earth is not published yet"
}

test "a section with nothing in it says so" {
  expect write(deal.adjust(nature_deal()))
    .contains("CREDITS\nNone.\nTotal credits: 0.00\n\nWISHES\nNone.\n")
}

fn column(request: Request, section: Str, heading: Str) -> List<Text> {
  rows_under(section, write(deal.adjust(request))).map(row => row[heading])
}

test "a top-up is shown, and counts in the total and the future fees" {
  var request = nature_deal()
  request.contract.years[2].minimum_spend = 2600
  expect column(request, "FEES", "Titles") == ["2,100.00", "2,310.00", "2,541.00"]
  expect column(request, "FEES", "Top-up") == ["0.00", "0.00", "59.00"]
  expect column(request, "FEES", "Total") == ["2,100.00", "2,310.00", "2,600.00"]
  expect write(deal.adjust(request)).contains("\nFuture fees: 2,600.00\n")
}

test "each way of leaving is named in the credit, the refusal and the journal's status" {
  (change, reason, refusal, shown) = each(
    (Change.withdrawn, "was withdrawn", "withdrawn", "withdrawn"),
    (Change.moved_to("Ebb"), "moved to Ebb", "with another publisher", "moved to Ebb"),
    (Change.free, "became free", "free to read", "free to read"),
    (Change.free_back_to(2001), "became free", "free to read", "free to read"),
    (Change.merged_into("algae"), "merged into algae", "merged", "merged into algae"),
  )

  var request = nature_deal([event("2025-07", "birds", change)])
  request.wishes = [Wish { year: 2026, drop: ["birds"] }]
  expect column(request, "CREDITS", "Reason") == ["birds {reason}"]
  expect column(request, "WISHES", "Answer") == ["refused, using no allowance: birds is {refusal}"]
  expect column(request, "READING", "Status") == [
    "in the package",
    shown,
    "in the package",
    "on offer",
    "not published yet",
    "with another publisher",
  ]
}

test "a journal's status and names are those of the month reported on" {
  var request = nature_deal([
    event("2025-02", "algae", :renamed_to("Kelp")),
    event("2025-03", "algae", :moved_to("Ebb")),
    event("2025-04", "algae", :withdrawn),
    event("2025-05", "algae", :arrived),
    event("2025-05", "algae", :renamed_to("Wrack")),
  ])

  (as_of, name, shown) = each(
    ("2025-01", "Algae", "in the package"),
    ("2025-03", "Kelp (was Algae)", "moved to Ebb"),
    ("2025-04", "Kelp (was Algae)", "withdrawn"),
    ("2025-05", "Wrack (was Algae, Kelp)", "on offer"),
  )

  request.as_of = month(as_of)
  expect column(request, "READING RIGHTS AS OF {as_of}", "Journal")[0] == name
  expect column(request, "READING RIGHTS AS OF {as_of}", "Status")[0] == shown
}

test "a wish names every title that it drops and adds" {
  var request = nature_deal([event("2025-01", "ferns", :arrived)])
  request.wishes = [
    Wish { year: 2025, drop: ["algae", "birds", "coral"] },
    Wish { year: 2026, drop: ["coral", "birds"], add: ["ferns", "dunes"] },
  ]

  expect column(request, "WISHES", "Wish")
    == ["cancel algae, birds, coral", "swap coral, birds for ferns, dunes"]
}

test "a wish of many titles doesn't widen the other wishes' lines" {
  var request = nature_deal()
  ids = List.filled_by(200, at => TitleId("1234-{at.zero_pad(4)}"))
  request.titles += ids.map(id => Title { id, name: "Newsletter", price: 1 })
  request.wishes = [Wish { year: 2025, drop: ids }, Wish { year: 2025, drop: ["coral"] }]
  lines = write(deal.adjust(request)).lines()
  expect lines.count(line => line == "2025  cancel coral  granted, using 300.00 of the allowance")
    == 1
}

test "nothing that the desk can make long fills the report with spaces" {
  var request = nature_deal([event("2025-03", "coral", :withdrawn)])
  request.wishes = [Wish { year: 2027, drop: ["birds"] }]
  long = "x".repeat(1000)
  match each("name", "id", "publisher", "former names", "volumes") {
    "name" => request.titles[0].name = long
    "id" => {
      request.titles[0].id = long
      request.wishes.push(Wish { year: 2026, drop: [long] })
    }
    "publisher" => request.events.push(event("2025-07", "algae", :moved_to(long)))
    "former names" => for at in 0..200 {
      request.events.push(event("2025-07", "algae", :renamed_to("Algae {at}")))
    }
    else => for year in 1600..2000 by 2 {
      request.titles[0].owned.push(Span { first: year, last: year })
    }
  }

  statement = deal.adjust(request)
  report = write(statement)
  expect report.count(" ".repeat(200)) == 0

  // Nothing is cut short or left out to save room.
  expect rows_under("CREDITS", report).map(row => amount_in(row["Amount"]))
    == statement.credits.map(credit => Amount(credit.amount))
  expect rows_under("WISHES", report).map(row => row["Wish"])
    == statement.decisions.map(decision => what_was_asked(decision.wish))
  expect rows_under("READING", report)
      .map(row => (row["Id"], row["Journal"], spans_in(row["Readable"])))
    == statement.holdings.map(
      holding => (Text(holding.title), full_name(holding), holding.readable)
    )
}

fn amount_in(cell: Str) -> Amount {
  json.decode<Amount>(cell.replace(",", "")) catch _ { panic("that's an amount") }
}

fn spans_in(cell: Str) -> List<Span> {
  if cell == "-" { return [] }
  cell.split_text(", ").map(range => {
    years = range.split('-').map(year => year.to_int() else panic("that's a year"))
    Span { first: years[0], last: years[years.size - 1] }
  })
}

test "what a reader finds under each heading is what the statement says" (seed: u64) {
  var rng = random.new(seed)
  request = random_deal(edit rng)
  statement = deal.adjust(request)
  report = write(statement)

  rows = rows_under("FEES", report)
  expect rows.size == statement.invoices.size
  for at, invoice in statement.invoices {
    row = rows[at]
    expect row["Year"] == "{invoice.year}" and (row["Invoice"] == "paid") == invoice.is_paid
    expect amount_in(row["Titles"]) == invoice.title_fees
    expect amount_in(row["Minimum"]) == invoice.minimum_spend
    expect amount_in(row["Top-up"]) == invoice.top_up
    expect amount_in(row["Total"]) == invoice.total
    expect amount_in(row["Allowance"]) == invoice.allowance
    expect amount_in(row["Used"]) == invoice.allowance_used
  }

  expect rows_under("CREDITS", report).map(row => (month(row["From"]), amount_in(row["Amount"])))
    == statement.credits.map(credit => (credit.event.from, Amount(credit.amount)))

  expect report.contains("TRANSFERS IN")
    == request.events.any(news => news.change is :transferred_in)
  if not statement.transfers.is_empty() {
    transfers = rows_under("TRANSFERS IN", report)
    expect transfers.size == statement.transfers.size
    for at, transfer in statement.transfers {
      row = transfers[at]
      expect month(row["From"]) == transfer.event.from and row["Title"] == transfer.event.title
      expect amount_in(row["Price"]) == transfer.price
      expect amount_in(row["Charge"]) == transfer.charge
      expect (row["Answer"] == "joined") == transfer.has_joined
    }
  }

  wishes = rows_under("WISHES", report)
  expect wishes.size == statement.decisions.size
  for at, decision in statement.decisions {
    row = wishes[at]
    expect row["Year"] == "{decision.wish.year}"
    expect row["Wish"].replace(",", "").words().filter(word => word.size == 1).join(" ")
      == (decision.wish.drop + decision.wish.add).join(" ")
    expect row["Answer"].starts_with("granted") == (decision.verdict is :granted(_))
  }

  journals = rows_under("READING", report)
  expect journals.size == statement.holdings.size
  for at, holding in statement.holdings {
    row = journals[at]
    at_end = statement.holdings_at_end.first_where(other => other.title == holding.title) else never
    expect row["Id"] == holding.title and row["Journal"].starts_with(holding.name)
    expect (row["Status"] == "in the package") == holding.is_in_package
    expect (row["Status"] == "package ended")
      == (at_end.is_in_package and request.as_of.year > request.contract.term().last)
    expect spans_in(row["Readable"]) == holding.readable
    expect spans_in(row["Permanent"]) == holding.permanent
    expect spans_in(row["Permanent at end"]) == at_end.permanent
  }
}
