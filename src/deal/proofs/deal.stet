// The claims of `adjust` that take a step from what holds at the end of the last month.

part of deal

proof fn all_are_answered(request: Request, invoices: [Invoice], decisions: [Decision]) {
  require invoices.size == request.contract.years.size and are_yearly(request, invoices)
  require are_renewals(invoices, decisions, request)
  require every wish in request.wishes { request.contract.term().has(wish.year) }
  claim every wish in request.wishes {
    any decision in decisions { decision.wish == wish }
  } by {
    prove is_renewal(invoices[wish.year - request.contract.years[0].year], decisions, request)
  }
}

proof fn rights_end_with_contract(
  holdings: [Holding],
  request: Request,
  invoices: [Invoice],
  transfers: [Transfer],
  month: Int,
) {
  require request.owns_no_later_year(), month <= last_month_of(request)
  require are_rights(holdings, request, invoices, transfers, month)
  claim own_none_after(request.contract.term().last, holdings)

  spec last = request.contract.term().last
  prove every holding in holdings {
    every span in holding.permanent { span.last <= last }
  } by {
    prove covers(holding.permanent, span.last)
  }
}
