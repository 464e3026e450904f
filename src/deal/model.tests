// A slow, plain version of the rules, in whole cents. It calls none of the library's logic, keeps
// no running totals, and tries a wish by carrying it out on a copy.

import random
import ./contract { Limit, Terms }
import ./deal { adjust }
import ./random_deals { random_deal }
import ./request { Change, Event, Request, Title, Wish }
import ./statement { Holding, Statement }
import ./verdict { Verdict }
import ./years { Span }

// Lists of cents have an entry for each contract year.
data Row {
  prices: List<Int>,
  fees: List<Int>?,
  is_upcoming: Bool,
  is_sold: Bool,
  is_free: Bool = false,
  owned: Set<Int>,
  free: Set<Int> = Set(),
}

// `relief` is what the publisher's changes have taken off each year's minimum, less what transfers
// have added.
data Model {
  request: Request,
  rows: Map<Text, Row>,
  relief: List<Int>,
  used: Int = 0,
  joined: List<Int> = [],    // the prices of this year's transfers that joined
  payments: List<Int> = [],  // this year's title fees and charges, and its credits as negatives
}

fn nearest(numerator: Int, denominator: Int) -> Int {
  (2 * numerator + denominator) / (2 * denominator)
}

fn increased(price: Int, terms: Terms) -> Int {
  nearest(price * (1_000_000 + terms.increase_percent.units), 1_000_000)
}

fn years_in(spans: [Span]) -> List<Int> {
  spans.flat_map(span => List.filled_by(span.last - span.first + 1, at => span.first + at))
}

fn row_for(request: Request, title: Title) -> Row {
  var prices = List<Int>(), price = title.price.units
  for terms in request.contract.years {
    if terms.year > (title.price_year else 0) { price = increased(price, terms) }
    prices.push(price)
  }

  Row {
    prices,
    fees: if title.status is :subscribed { prices } else { none },
    is_upcoming: title.status is :upcoming,
    is_sold: title.status is :subscribed | :offered,
    owned: Set.of(years_in(title.owned)),
  }
}

fn Row.fee(self, at: Int) -> Int {
  if @fees is some(fees) { fees[at] } else { 0 }
}

fn Model.spend(self, at: Int) -> Int { @rows.values().sum(row => row.fee(at)) }

fn Model.minimum(self, at: Int) -> Int {
  max(0, @request.contract.years[at].minimum_spend.units - @relief[at])
}

fn Model.allowance(self, at: Int) -> Int { @worth(@request.contract.years[at].allowance, at) }

fn Model.worth(self, limit: Limit, at: Int) -> Int {
  signed = @request.titles.sum(title => row_for(@request, title).fee(at))
  match limit {
    :amount(amount) => amount.units
    :percent(percent) => signed * percent.units / 1_000_000
  }
}

fn Model.apply(edit self, event: Event) {
  before = copy self
  match event.change {
    :renamed_to(_) | :repriced_to(_) => return  // New prices were set as the year began.
    :arrived | :transferred_in => {
      @rows[event.title] = Row { ..@rows[event.title], is_sold: true, is_upcoming: false }
      return
    }
    :free_back_to(first) => for year in first..event.from.year { @rows[event.title].free.add(year) }
    :merged_into(successor) => {
      edit heir = @rows[successor]
      if heir.is_upcoming { heir = Row { ..heir, is_sold: true, is_upcoming: false } }
      if heir.is_sold and before.rows[event.title].fees is some(fees) {
        heir.fees = List.filled_by(fees.size, at => min(heir.prices[at], heir.fee(at) + fees[at]))
      }
    }
    :withdrawn | :moved_to(_) | :free => {}
  }

  is_free = event.change is :free | :free_back_to(_)
  @rows[event.title] = Row {
    ..@rows[event.title],
    fees: none,
    is_sold: false,
    is_upcoming: false,
    is_free,
  }

  for at in 0..@relief.size { @relief[at] += before.spend(at) - @spend(at) }
}

fn Model.reprice(edit self, title: Str, first_price: Int, now: Int) {
  var price = first_price
  for at in now..@relief.size {
    if at > now { price = increased(price, @request.contract.years[at]) }
    spend_before = @spend(at)
    edit row = @rows[title]
    row.prices[at] = price
    if edit row.fees is some(fees) { fees[at] = min(fees[at], price) }
    @relief[at] += spend_before - @spend(at)
  }
}

fn Model.transfer(edit self, event: Event, now: Int, edit figures: Figures) {
  prices = copy @rows[event.title].prices
  if @request.contract.years[now].transfer_cap is some(cap) {
    over = @joined.sum() + prices[now] - @worth(cap, now)
    if over > 0 {
      figures.transfers.push("{event} false {[prices[now], over, 0]}")
      return
    }
  }

  @joined.push(prices[now])
  @rows[event.title].fees = prices
  first_unbilled = if event.from.month == 1 { now } else { now + 1 }
  for at in first_unbilled..@relief.size {
    signed = @request.contract.years[at].minimum_spend.units
    if signed != 0 { @relief[at] = signed - (@minimum(at) + prices[at]) }
  }

  charge = if first_unbilled == now {
    0
  } else {
    nearest(prices[now] * (13 - event.from.month), 12)
  }

  @payments.push(charge)
  figures.transfers.push("{event} true {[prices[now], 0, charge]}")
  figures.total_charges += charge
  if (event.from.year, event.from.month) > (@request.as_of.year, @request.as_of.month) {
    figures.future_charges += charge
    figures.future_fees += charge
  }
}

// What the desk has been told, by January, will happen to the title in that month.
fn Model.foretold(self, title: Str, year: Int, month: Int) -> List<Change> {
  var changes = List<Change>()
  for event in @request.events {
    if event.title != title or (event.from.year, event.from.month) != (year, month) { continue }
    told = event.announced else continue
    if (told.year, told.month) <= (year, 1) { changes.push(event.change) }
  }

  changes
}

fn Model.stays_away(self, title: Str, year: Int, until: Int) -> Bool {
  for month in 2..=until {
    changes = @foretold(title, year, month)
    if changes.has(:arrived) or changes.has(:transferred_in) { return false }
  }

  row = @rows[title]
  not (row.is_sold or row.is_upcoming or row.is_free)
}

fn Model.leaving_month(self, title: Str, year: Int) -> Int? {
  for month in 2..=12 {
    for change in @foretold(title, year, month) {
      if change is :withdrawn | :moved_to(_) { return month }
      if change is :merged_into(successor) and @stays_away(successor, year, month) { return month }
    }
  }

  none
}

fn Model.decide(edit self, wish: Wish, now: Int) -> Text {
  var trial = copy self
  for title in wish.drop {
    if trial.rows[title].fees is none { return "can't drop {title}" }
    trial.rows[title].fees = none
  }

  for title in wish.add {
    edit row = trial.rows[title]
    if row.fees is not none or not row.is_sold { return "can't add {title}" }
    row.fees = row.prices
  }

  var shortfalls = List<(Int, Int)>()
  for at in now..@relief.size {
    if trial.spend(at) < min(@spend(at), @minimum(at)) {
      shortfalls.push((2025 + at, @minimum(at) - trial.spend(at)))
    }
  }

  if not shortfalls.is_empty() { return "short {shortfalls}" }
  for title in wish.drop + wish.add {
    if @leaving_month(title, wish.year) is some(month) {
      return "leaving {title} {wish.year} {month}"
    }
  }

  needed = max(0, @spend(now) - trial.spend(now))
  if @used + needed > @allowance(now) { return "needs {needed} of {@allowance(now) - @used}" }
  @rows = trial.rows
  @used += needed
  "granted {needed}"
}

fn Model.holdings(self) -> List<Text> {
  @rows.map((title, row) => {
    years = [row.owned, row.free, row.owned.union(row.free)].map(set => set.keys().sorted())
    "{title} {row.fees is not none} {years}"
  })
}

// The figures of a statement, in a form that both sides can be put in.
data Figures {
  future_fees: Int = 0,
  total_credits: Int = 0,
  total_charges: Int = 0,
  future_charges: Int = 0,
  invoices: List<Text> = [],
  credits: List<Text> = [],
  transfers: List<Text> = [],
  verdicts: List<Text> = [],
  holdings: List<Text> = [],
  holdings_at_end: List<Text> = [],
}

fn Model.renew(edit self, at: Int, edit figures: Figures) {
  @used = 0
  for wish in copy @request.wishes {
    if wish.year == 2025 + at { figures.verdicts.push(@decide(wish, at)) }
  }

  @payments = [@spend(at)]
  total = max(@spend(at), @minimum(at))
  lines = @rows.filter_map((title, row) => (title, (try row.fees)[at]))
  figures.invoices.push(
    "{[total, total - @spend(at), @minimum(at), @allowance(at), @used]} {lines}"
  )
  if 2025 + at > @request.as_of.year { figures.future_fees += total }
}

fn modeled(request: Request) -> Figures {
  var model = Model {
    request,
    rows: Map.of(request.titles, title => (Text(title.id), row_for(request, title))),
    relief: List.filled(request.contract.years.size, 0),
  }

  var figures = Figures { holdings: model.holdings() }
  for at in 0..request.contract.years.size {
    year = 2025 + at
    model.joined = []
    for event in request.events {
      if event.from.year == year and event.change is :repriced_to(price) {
        model.reprice(event.title, price.units, at)
      }
    }

    for month in 1..=12 {
      for event in request.events {
        if (event.from.year, event.from.month) != (year, month) { continue }
        paid = model.spend(at)
        model.apply(event)
        credit = min(nearest((paid - model.spend(at)) * (13 - month), 12), model.payments.sum())
        if event.change is :transferred_in { model.transfer(event, at, edit figures) }
        if month == 1 or credit == 0 { continue }
        model.payments.push(-credit)
        figures.credits.push("{event} {credit}")
        figures.total_credits += credit
      }

      if month == 1 { model.renew(at, edit figures) }
      for _, edit row in model.rows {
        if row.fees is not none { row.owned.add(year) }
        if row.is_free { row.free.add(year) }
      }

      if (year, month) <= (request.as_of.year, request.as_of.month) {
        figures.holdings = model.holdings()
      }
    }
  }

  figures.holdings_at_end = model.holdings()
  for year in 2025 + request.contract.years.size..=request.as_of.year {
    for _, edit row in model.rows {
      row.fees = none
      if row.is_free { row.free.add(year) }
    }

    figures.holdings = model.holdings()
  }

  figures
}

fn figures_of(statement: Statement) -> Figures {
  Figures {
    future_fees: statement.future_fees.units,
    total_credits: statement.total_credits.units,
    total_charges: statement.total_charges.units,
    future_charges: statement.future_charges.units,
    invoices: statement.invoices.map(bill => {
      amounts = [bill.total, bill.top_up, bill.minimum_spend, bill.allowance, bill.allowance_used]
      "{amounts.map(amount => amount.units)} {bill.lines.map(line => (line.title, line.fee.units))}"
    }),
    credits: statement.credits.map(credit => "{credit.event} {credit.amount.units}"),
    transfers: statement.transfers.map(tried => {
      amounts = [tried.price, tried.over_cap_by, tried.charge]
      "{tried.event} {tried.has_joined} {amounts.map(amount => amount.units)}"
    }),
    verdicts: statement.decisions.map(decision => verdict_text(decision.verdict)),
    holdings: statement.holdings.map(holding_text),
    holdings_at_end: statement.holdings_at_end.map(holding_text),
  }
}

fn verdict_text(verdict: Verdict) -> Text {
  match verdict {
    :granted(grant) => "granted {grant.allowance_used.units}"
    :not_in_package(obstacle) => "can't drop {obstacle.title}"
    :already_in_package(obstacle) | :not_on_offer(obstacle) => "can't add {obstacle.title}"
    :below_minimum(breach) =>
      "short {breach.shortfalls.map(each => (each.year, each.amount.units))}"
    :leaving(departure) => "leaving {departure.title} {departure.from.year} {departure.from.month}"
    :over_allowance(excess) => "needs {excess.needed.units} of {excess.left.units}"
  }
}

fn holding_text(holding: Holding) -> Text {
  years = [holding.permanent, holding.free, holding.readable].map(spans => years_in(spans))
  "{holding.title} {holding.is_in_package} {years}"
}

test "every figure matches the model's" (seed: u64) {
  var rng = random.new(seed)
  request = random_deal(edit rng)
  expect figures_of(adjust(request)) == modeled(request)
}

test "a fixed run of deals matches the model, and gets every kind of answer often" {
  var rng = random.new(1), answers = List<Text>(), transfers = List<Text>()
  for _ in 0..4000 {
    request = random_deal(edit rng)
    expected = modeled(request)
    expect figures_of(adjust(request)) == expected
    answers += expected.verdicts
    transfers += expected.transfers
  }

  for kind in ["granted", "can't drop", "can't add", "short", "leaving", "needs"] {
    expect answers.count(answer => answer.starts_with(kind)) >= 100
  }

  for kind in [" true ", " false "] { expect transfers.count(tried => tried.contains(kind)) >= 500 }
}
