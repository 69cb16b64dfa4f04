// Lemmas about the tolerance.

part of decision

pub proof fn tolerance_only_lifts_refusal(
  strict: Policy,
  tolerant: Policy,
  history: History,
  planned: Statement,
  proposed: Statement,
  request: Period,
  costs: [Size],
) {
  require strict.only_differs_in_tolerance(tolerant) and strict.tolerance == 0
  require planned.lines_explain_totals() and planned.lines_are_in_order()
  require proposed.lines_explain_totals() and proposed.lines_are_in_order()
  require planned.shortfalls_are_in_order() and proposed.shortfalls_are_in_order()
  require every each in proposed.shortfalls { each.date >= request.first }
  require costs.size == epoch_day(request.last) - epoch_day(request.first) + 1

  claim if decide(strict, history, planned, proposed, request, costs) returns before
      and decide(tolerant, history, planned, proposed, request, costs) returns after {
    before == after.without_tolerance()
  }
}

// If nothing is short until the request is over, any extra shortfall is an approved vacation's.
proof fn later_gap_is_approved(
  planned: Statement,
  proposed: Statement,
  request: Period,
  costs: [Size],
) {
  require planned.shortfalls_are_in_order() and proposed.shortfalls_are_in_order()
  require costs.size == epoch_day(request.last) - epoch_day(request.first) + 1

  claim if proposed.shortfalls.first() is some(first)
      and first.date > request.last
      and only_uncovers_request(planned, proposed, request, costs) {
    extra_uncovered(planned, proposed) <= 0
  } by {
    prove every short in proposed.shortfalls { short.date > request.last }
    proposed.shortfalls_stay_within(planned, proposed.shortfalls.size)
  }
}

pub proof fn costs_match_history(
  planned: Statement,
  proposed: Statement,
  history: History,
  request: Vacation,
  costs: [Size],
) {
  require are_costs_of(costs, history, request)

  claim only_uncovers_request(planned, proposed, request.period, costs)
    == keeps_approved_covered(planned, proposed, history, request)
}
