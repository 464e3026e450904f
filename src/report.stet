// Writes a statement for people to read.

import unicode { Align }
import ./deal/catalog { Availability }
import ./deal/money { Amount }
import ./deal/request { Change, Wish }
import ./deal/statement { Credit, Decision, Holding, Invoice, Statement, Transfer }
import ./deal/verdict { Verdict }
import ./deal/years { Span }

pub fn write(statement: Statement) -> Text {
  var sections: List<Text> = [
    invoices(statement.invoices) + "Future fees: {figure(statement.future_fees)}\n",
    credits(statement.credits) + "Total credits: {figure(statement.total_credits)}\n",
  ]

  if not statement.transfers.is_empty() { sections.push(transfers(statement)) }
  sections.push(decisions(statement.decisions))
  sections.push(holdings(statement))
  sections.join("\n")
}

fn invoices(items: [Invoice]) -> Text {
  rows: List<List<Text>> = items.map(invoice => [
    "{invoice.year}",
    if invoice.is_paid { "paid" } else { "future" },
    figure(invoice.title_fees),
    figure(invoice.minimum_spend),
    figure(invoice.top_up),
    figure(invoice.total),
    figure(invoice.allowance),
    figure(invoice.allowance_used),
  ])

  "FEES\n"
    + columns(
      ["Year", "Invoice", "Titles", "Minimum", "Top-up", "Total", "Allowance", "Used"],
      rows,
      [:left, :left, :right, :right, :right, :right, :right, :right],
    )
}

fn credits(items: [Credit]) -> Text {
  rows: List<List<Text>> = items.map(credit => [
    "{credit.event.from}",
    "{credit.event.title} {what_happened(credit.event.change)}",
    figure(credit.amount),
  ])

  "CREDITS\n" + columns(["From", "Reason", "Amount"], rows, [:left, :left, :right])
}

fn what_happened(change: Change) -> Text {
  match change {
    :withdrawn => "was withdrawn"
    :moved_to(publisher) => "moved to {publisher}"
    :arrived => "arrived"
    :transferred_in => "transferred in"
    :free | :free_back_to(_) => "became free"
    :renamed_to(name) => "was renamed {name}"
    :repriced_to(price) => "was repriced to {figure(price)}"
    :merged_into(successor) => "merged into {successor}"
  }
}

fn transfers(statement: Statement) -> Text {
  rows: List<List<Text>> = statement.transfers.map(transfer => [
    "{transfer.event.from}",
    "{transfer.event.title}",
    figure(transfer.price),
    figure(transfer.charge),
    outcome(transfer),
  ])

  "TRANSFERS IN\n"
    + columns(["From", "Title", "Price", "Charge", "Answer"], rows, [
      :left,
      :left,
      :right,
      :right,
      :left,
    ])
    + "Total charges: {figure(statement.total_charges)}, "
    + "of which {figure(statement.future_charges)} is in the future fees\n"
}

fn outcome(transfer: Transfer) -> Text {
  if transfer.has_joined { return "joined" }
  "not joined: over the cap by {figure(transfer.over_cap_by)}"
}

fn decisions(items: [Decision]) -> Text {
  rows: List<List<Text>> = items.map(decision => [
    "{decision.wish.year}",
    what_was_asked(decision.wish),
    answer(decision.verdict),
  ])

  "WISHES\n" + columns(["Year", "Wish", "Answer"], rows)
}

fn what_was_asked(wish: Wish) -> Text {
  dropped = wish.drop.join(", ")
  if wish.add.is_empty() { "cancel {dropped}" } else { "swap {dropped} for {wish.add.join(", ")}" }
}

fn answer(verdict: Verdict) -> Text {
  match verdict {
    :granted(grant) => "granted, using {figure(grant.allowance_used)} of the allowance"
    :not_in_package(obstacle) => if obstacle.availability is :on_offer {
      "refused: {obstacle.title} isn't in the package"
    } else {
      "refused, using no allowance: {obstacle.title} is {standing(obstacle.availability)}"
    }
    :already_in_package(obstacle) => "refused: {obstacle.title} is in the package already"
    :not_on_offer(obstacle) => "refused: {obstacle.title} is {standing(obstacle.availability)}"
    :below_minimum(breach) => {
      shortfalls = breach.shortfalls.map(each => "{figure(each.amount)} in {each.year}")
      "refused: short of the minimum spend by {shortfalls.join(" and ")}"
    }
    :leaving(departure) =>
      "refused, using no allowance: {departure.title} is leaving from {departure.from}"
    :over_allowance(excess) =>
      "refused: needs {figure(excess.needed)} of the allowance, and {figure(excess.left)} is left"
  }
}

table standing(availability: Availability) -> Str {
  :on_offer  => "on offer"
  :upcoming  => "not published yet"
  :elsewhere => "with another publisher"
  :withdrawn => "withdrawn"
  :free      => "free to read"
  :merged    => "merged"
}

fn holdings(statement: Statement) -> Text {
  has_ended = statement.is_after_contract()
  var rows = List<List<Text>>()
  for at, now in statement.holdings {
    at_end = statement.holdings_at_end[at]
    rows.push([
      now.title,
      full_name(now),
      if has_ended and at_end.is_in_package { "package ended" } else { status(now) },
      years(now.readable),
      years(now.permanent),
      years(at_end.permanent),
    ])
  }

  "READING RIGHTS AS OF {statement.as_of}\n"
    + columns(["Id", "Journal", "Status", "Readable", "Permanent", "Permanent at end"], rows)
}

fn full_name(holding: Holding) -> Text {
  if holding.former_names.is_empty() { return holding.name }
  "{holding.name} (was {holding.former_names.join(", ")})"
}

fn status(holding: Holding) -> Text {
  if holding.is_in_package { return "in the package" }
  if holding.merged_into is some(successor) { return "merged into {successor}" }
  if holding.availability is :elsewhere and holding.moved_to is some(publisher) {
    return "moved to {publisher}"
  }

  standing(holding.availability)
}

fn years(spans: [Span]) -> Text {
  if spans.is_empty() { "-" } else { spans.map(span => "{span}").join(", ") }
}

fn figure(amount: Amount) -> Text { amount.text().with_commas() }

// A row with an overlong cell is laid out alone, or every other row would be padded to match it.
// format_table also replaces any control characters in the desk's names.
fn columns(take headings: List<Text>, rows: [List<Text>], alignments: [Align] = []) -> Text {
  if rows.is_empty() { return "None.\n" }

  aligned = unicode.format_table([headings] + rows.filter(row => fits_columns(row)), alignments)
  lines = aligned.lines()
  var text = "{lines[0]}\n", next = 1
  for row in rows {
    if fits_columns(row) {
      text.add("{lines[next]}\n")
      next += 1
    } else {
      text.add(unicode.format_table([row], alignments))
    }
  }

  text
}

const max_column_chars = 100

fn fits_columns(row: [Text]) -> Bool { row.all(cell => cell.char_count() <= max_column_chars) }
