// Lemmas about the tolerance.

part of decision

pub proof fn tolerance_only_lifts_refusal(
  strict: Policy,
  tolerant: Policy,
  history: History,
  planned: Statement,
  proposed: Statement,
  request: Vacation,
  costs: [Size],
) {
  require strict.only_differs_in_tolerance(tolerant) and strict.tolerance == 0
  require planned.lines_explain_totals() and planned.lines_are_in_order()
  require proposed.lines_explain_totals() and proposed.lines_are_in_order()
  require planned.shortfalls_are_in_order() and proposed.shortfalls_are_in_order()
  require every each in proposed.shortfalls { each.date >= request.period.first }
  require are_costs_of(costs, history, request)

  claim if decide(strict, history, planned, proposed, request, costs) returns before
      and decide(tolerant, history, planned, proposed, request, costs) returns after {
    before == after.without_tolerance()
  }
}

// If nothing is short until the request is over, any extra shortfall is an approved vacation's.
proof fn later_gap_is_approved(
  planned: Statement,
  proposed: Statement,
  history: History,
  request: Vacation,
) {
  require planned.shortfalls_are_in_order() and proposed.shortfalls_are_in_order()

  claim if proposed.shortfalls.first() is some(first)
      and first.date > request.period.last
      and keeps_approved_covered(planned, proposed, history, request) {
    extra_uncovered(planned, proposed) <= 0
  } by {
    proposed.shortfalls_stay_within(planned, proposed.shortfalls.size)
  }
}
