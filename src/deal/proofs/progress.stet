// What holds at the end of each month, from which the claims of `adjust` follow.

part of progress

pub spec fn Progress.has_played(self, request: Request, month: Int) -> Bool {
  @has_applied_events(request, month)
    and @is_billed_through(request, month)
    and @has_rights(request, month)
}

// What holds once the month's events have been applied, whether or not its invoice is written yet.
spec fn Progress.has_applied_events(self, request: Request, month: Int) -> Bool {
  identical(@package.events, request.events)
    and identical(@package.contract, request.contract)
    and @package.catalog.lists(request.titles)
    and knows_what_left(@package.catalog, request.events, month)
    and identical(@credits[..], credits_until(request, month))
    and identical(@transfers[..], transfers_until(request, month))
    and charge_only_months_held(@transfers)
    and are_caps_tracked(@package.plan, @transfers, request)
    and were_prices_given(@package.plan, request)
    and are_yearly(request, @invoices)
    and cost_no_more(@invoices, @transfers, request)
    and @has_renewed_fairly(request)
}

// It's January, and the year's wishes are still to be tried.
spec fn Progress.is_due_to_renew(self, request: Request, year: Int) -> Bool {
  year == request.contract.years[0].year + @invoices.size
    and year == @package.plan.budgets[0].year
    and identical(@package.books(), before_wishes(request, january(year)))
    and (every budget in @package.plan.budgets { budget.allowance_used == 0 })
    and are_as_good_as_signed(@package.plan, @transfers, request, january(year))
    and refund_only_fees(@credits, @invoices, @transfers)
}

// Each year that has begun by `month` has had its wishes tried and its invoice written.
spec fn Progress.is_billed_through(self, request: Request, month: Int) -> Bool {
  @is_on_schedule(request, month)
    and identical(@package.books(), after_month(request, month))
    and (every budget in @package.plan.budgets {
      if january(budget.year) > month { budget.allowance_used == 0 }
    })
    and are_as_good_as_signed(@package.plan, @transfers, request, month + 1)
    and are_covered(
      @credits,
      @invoices,
      @transfers,
      @package.plan.budgets[0].year,
      @package.refundable,
    )
    and (@invoices.size == 0 or @package.has_transfers_or_can_refund_all())
    and is_accounted_for(@package.plan, request, @invoices, @transfers, month)
    and if @invoices.last() is some(invoice) and month == january(invoice.year) {
      is_invoice_for(invoice, @package.plan.budgets[0].books)
    }
}

// The volumes up to the end of `month` have been earned.
spec fn Progress.has_rights(self, request: Request, month: Int) -> Bool {
  is_settled(@rights, request, @invoices, @transfers, month)
    and if month_number(request.as_of) <= month {
      are_rights(@holdings, request, @invoices, @transfers, month_number(request.as_of))
    }
}

spec fn Progress.is_on_schedule(self, request: Request, month: Int) -> Bool {
  first = request.contract.years[0].year
  january(first + @invoices.size - 1) <= month < january(first + @invoices.size)
    and month >= january(first) - 1
    and @package.plan.budgets[0].year == first + max(@invoices.size - 1, 0)
}

spec fn Progress.has_renewed_fairly(self, request: Request) -> Bool {
  are_renewals(@invoices, @decisions, request)
    and use_allowance_only_for_grants(@invoices, @decisions)
    and drop_none_that_left(@decisions, request.events)
    and grant_none_leaving(@decisions, request)
    and bill_none_that_left(@invoices, request.events)
}

// The years that are billed in `month` or later cost no more than the signed ones and the
// transfers.
spec fn are_as_good_as_signed(
  plan: Plan,
  transfers: [Transfer],
  request: Request,
  month: Int,
) -> Bool {
  every budget in plan.budgets {
    if january(budget.year) >= month {
      is_as_good_as_signed(
        request,
        transfers,
        budget.year,
        budget.allowance,
        budget.under_minimum(),
        budget.spend,
      )
    }
  }
}

proof fn costs_are_bounded(
  before: Plan,
  plan: Plan,
  invoices: [Invoice],
  earlier: [Transfer],
  transfers: [Transfer],
  request: Request,
  now: YearMonth,
) {
  require is_no_worse_but_for(transfers, plan, before, request)
  require every transfer in transfers { transfer.event.from == now }
  require cost_no_more(invoices, earlier, request)
  require are_as_good_as_signed(before, earlier, request, month_number(now))

  claim cost_no_more(invoices, earlier + transfers, request)
  claim are_as_good_as_signed(plan, earlier + transfers, request, month_number(now))
}

spec fn are_caps_tracked(plan: Plan, transfers: [Transfer], request: Request) -> Bool {
  keep_to_caps(transfers, request) and every budget in plan.budgets {
    signed_for(request, budget.year) is some(signed)
      and has_cap_left(budget.books, signed, transfers)
  }
}

proof fn caps_are_kept(
  before: Plan,
  plan: Plan,
  earlier: [Transfer],
  transfers: [Transfer],
  request: Request,
  now: YearMonth,
) {
  require is_no_worse_but_for(transfers, plan, before, request), before.budgets[0].year == now.year
  require every transfer in transfers { transfer.event.from == now }
  require are_caps_tracked(before, earlier, request)

  claim are_caps_tracked(plan, earlier + transfers, request)
}

spec fn is_settled(
  rights: Rights,
  request: Request,
  invoices: [Invoice],
  transfers: [Transfer],
  month: Int,
) -> Bool {
  opaque
  every title: TitleId {
    every year: Int {
      is_fair(rights.owns(title, year), request, invoices, transfers, title, year, month)
    }
  }
}

// Each title in the package is on this year's invoice, or has come in by a merger or a transfer
// since.
spec fn is_accounted_for(
  plan: Plan,
  request: Request,
  invoices: [Invoice],
  transfers: [Transfer],
  month: Int,
) -> Bool {
  invoice = invoices.last() else return true
  every title, _ in plan.budgets[0].fees {
    invoice.bills(title)
      or is_successor(request.events, title, january(invoice.year), month)
      or joins(transfers, title, january(invoice.year), month)
  }
}

proof fn entries_are_noted(
  before: Plan,
  plan: Plan,
  request: Request,
  invoices: [Invoice],
  earlier: [Transfer],
  transfers: [Transfer],
  events: [Event],
  now: YearMonth,
) {
  require if now.month > 1 {
    is_accounted_for(before, request, invoices, earlier, month_number(now) - 1)
      and invoices.last() is some(invoice)
      and invoice.year == now.year
  }

  require identical(events, events_in(request.events, month_number(now)))
  require every transfer in transfers { transfer.event.from == now }
  require every title, _ in plan.budgets[0].fees {
    before.budgets[0].fees.has(title)
      or (any event in events { event.change == :merged_into(title) })
      or any transfer in transfers { transfer.has_joined and transfer.event.title == title }
  }

  claim if now.month > 1 {
    is_accounted_for(plan, request, invoices, earlier + transfers, month_number(now))
  }
}

// The invoices for the years that began before `month` are as they were.
spec fn are_continued(earlier: [Invoice], invoices: [Invoice], month: Int) -> Bool {
  earlier.is_prefix_of(invoices)
    and every at in earlier.size..invoices.size { january(invoices[at].year) >= month }
}

// This month's invoice and transfers don't bear on what was earned before it.
proof fn past_rights_stand(before: Progress, after: Progress, request: Request, month: Int) {
  require before.has_rights(request, month - 1)
  require identical(after.rights, before.rights), identical(after.holdings, before.holdings)
  require are_continued(before.invoices, after.invoices, month)
  require before.transfers.is_prefix_of(after.transfers)
  claim after.has_rights(request, month - 1)
}

proof fn earning_is_fair(
  before: Rights,
  rights: Rights,
  plan: Plan,
  request: Request,
  invoices: [Invoice],
  transfers: [Transfer],
  month: Int,
) {
  spec budget = plan.budgets[0]

  require is_settled(before, request, invoices, transfers, month - 1)
  require january(budget.year) <= month < january(budget.year + 1)
  require invoices.last() is some(invoice) and invoice.year == budget.year
  require is_accounted_for(plan, request, invoices, transfers, month)
  require if month == january(budget.year) {
    every title: TitleId {
      if is_billed(invoices, title, budget.year) { budget.fees.has(title) }
    }
  }

  require every title: TitleId {
    every year: Int {
      rights.owns(title, year)
        == (before.owns(title, year) or (year == budget.year and budget.fees.has(title)))
    }
  }

  claim is_settled(rights, request, invoices, transfers, month)
}

spec fn knows_what_left(catalog: Catalog, events: [Event], month: Int) -> Bool {
  every title: TitleId {
    if has_left(events, title, month) { catalog.has_lost(title) }
  }
}

proof fn losses_are_noted(
  before: Catalog,
  catalog: Catalog,
  all: [Event],
  events: [Event],
  now: YearMonth,
) {
  require knows_what_left(before, all, month_number(now) - 1)
  require identical(events, events_in(all, month_number(now)))
  require every title: TitleId {
    if (before.has_lost(title) or any event in events { event.takes_out(title) })
        and not any event in events { event.brings_back(title) } {
      catalog.has_lost(title)
    }
  }

  claim knows_what_left(catalog, all, month_number(now))
}

// The replay is opaque, which keeps the proofs quick. These lemmas open it a step at a time.
proof fn starts_as_signed(request: Request) {
  claim identical(after_month(request, first_month_of(request) - 1), as_signed(request))
  claim credits_until(request, first_month_of(request) - 1).size == 0
  claim transfers_until(request, first_month_of(request) - 1).size == 0
}

proof fn month_is_replayed(request: Request, month: Int) {
  require month >= first_month_of(request)

  spec books = after_month(request, month - 1).carried_into(request, month)
  spec events = events_in(request.events, month)
  claim identical(before_wishes(request, month), books.after_events(events))
  claim identical(
    transfers_until(request, month),
    transfers_until(request, month - 1) + books.transfers_for(events),
  )
  claim identical(
    after_month(request, month),
    if month % 12 == 0 {
      before_wishes(request, month).after_wishes(wishes_in(request, month / 12)).billed()
    } else {
      before_wishes(request, month)
    },
  )
}

proof fn renewal_is_added(
  invoices: [Invoice],
  earlier: [Decision],
  invoice: Invoice,
  decisions: [Decision],
  request: Request,
) {
  spec books = before_wishes(request, january(invoice.year))
  spec wishes = wishes_in(request, invoice.year)

  require are_renewals(invoices, earlier, request)
  require every other in invoices { other.year < invoice.year }
  require books.has_answers(wishes, decisions)
  require books.after_wishes(wishes).years.first() is some(year) and is_invoice_for(invoice, year)

  claim are_renewals(invoices + [invoice], earlier + decisions, request)

  prove every other in invoices { is_renewal(other, earlier + decisions, request) } by {
    prove (earlier + decisions).filter(decision => decision.wish.year == other.year)
      == earlier.filter(decision => decision.wish.year == other.year)
  }
}

proof fn allowance_use_is_added(
  invoices: [Invoice],
  earlier: [Decision],
  invoice: Invoice,
  decisions: [Decision],
) {
  require use_allowance_only_for_grants(invoices, earlier),
    invoice.allowance_used == allowance_granted(decisions)
  require every other in invoices { other.year < invoice.year }
  require every decision in earlier { decision.wish.year < invoice.year }
  require every decision in decisions { decision.wish.year == invoice.year }
  claim use_allowance_only_for_grants(invoices + [invoice], earlier + decisions)
}

// This year's invoice and charges cover both its credits so far and what could still be credited.
spec fn are_covered(
  credits: [Credit],
  invoices: [Invoice],
  transfers: [Transfer],
  year: Int,
  refundable: Amount,
) -> Bool {
  opaque

  claim if result { refund_only_fees(credits, invoices, transfers) }
  claim if credits.size == 0 and invoices.size == 0 { result }

  refund_only_fees(credits, invoices, transfers) and every invoice in invoices {
    if invoice.year == year {
      credited_in(credits, year) + refundable <= invoice.title_fees + charged_in(transfers, year)
    }
  }
}

proof fn credits_are_covered(
  before: Progress,
  credits: [Credit],
  transfers: [Transfer],
  after: Progress,
  now: YearMonth,
) {
  spec year = before.package.plan.budgets[0].year

  require are_covered(
    before.credits, before.invoices, before.transfers, year, before.package.refundable,
  )
  require identical(after.credits[..], before.credits + credits)
  require identical(after.transfers[..], before.transfers + transfers)
  require every transfer in transfers { transfer.event.from == now }
  require every credit in credits { credit.event.from == now and now.month > 1 }
  require identical(after.invoices, before.invoices)
  require if now.month == 1 {
    every invoice in before.invoices { invoice.year < now.year }
  } else {
    before.invoices.last() is some(invoice)
      and invoice.year == now.year
      and year == now.year
      and after.package.refundable
        == before.package.refundable
          + transfers.sum(transfer => transfer.charge)
          - credits.sum(credit => credit.amount)
  }

  claim are_covered(
    after.credits, after.invoices, after.transfers, now.year, after.package.refundable,
  )
}

proof fn new_year_is_covered(
  credits: [Credit],
  invoices: [Invoice],
  invoice: Invoice,
  transfers: [Transfer],
) {
  require refund_only_fees(credits, invoices, transfers), invoice.title_fees >= 0
  require every other in invoices { other.year < invoice.year }
  claim are_covered(credits, invoices + [invoice], transfers, invoice.year, invoice.title_fees)
}
