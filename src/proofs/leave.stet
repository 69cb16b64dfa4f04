// Lemmas for the claims in leave.stet and laws.stet.

part of leave

// `explain` gives a timeline's statement, so the lemmas about timelines apply to it.
proof fn comes_from_timeline(policy: Policy, history: History, period: Period) {
  claim if explain(policy, history, period) returns statement {
    Timeline.new(policy, history, period) returns built
      and built.statement() returns _
      and built.statement() == statement
      and earning.ledger_days(policy, history, period.last) returns _
  }
}

// With the request's costs added, a timeline has the statement that `explain` gives once it's
// approved.
proof fn is_explained_once_approved(
  policy: Policy,
  history: History,
  request: Vacation,
  costs: [Size],
  before: Timeline,
  after: Timeline,
) {
  require Timeline.new(policy, history, after.period) returns built and built == before
  require after.adds(costs, before) and after.period.first == request.period.first
  require requests.are_costs_of(costs, history, request)
  require every problem: Problem { not problem.is_in_request(history, request) }

  claim if after.statement() returns proposed {
    every approved: History {
      if approved.adds(request, history) and explain(policy, approved, after.period) returns then {
        proposed == then
      }
    }
  }

  prove every approved: History {
    if approved.adds(request, history)
        and Timeline.new(policy, approved, after.period) returns then {
      after == then
    }
  } by {
    after.is_as_if_approved(before, policy, history, request, costs, approved)
  }
}

// If approved vacation is safe, all that a request adds to what's uncovered is on its own days.
proof fn only_own_days_go_short(
  policy: Policy,
  history: History,
  request: Vacation,
  approved: History,
  period: Period,
) {
  require approved.adds(request, history) and period.first == request.period.first
  require every problem: Problem { not problem.is_in_request(history, request) }

  claim if explain(policy, history, period) returns before
      and explain(policy, approved, period) returns after
      and verdict.keeps_approved_covered(before, after, history, request)
      and before.is_covered_during(request.period) {
    after.uncovered_during(request.period) == verdict.extra_uncovered(before, after)
  }

  if explain(policy, history, period) returns before
      and explain(policy, approved, period) returns after
      and verdict.keeps_approved_covered(before, after, history, request)
      and before.is_covered_during(request.period) {
    // No day is less short than it was, and only the request's own days can be shorter.
    comes_from_timeline(policy, history, period)
    comes_from_timeline(policy, approved, period)
    timeline.approval_covers_no_more(policy, history, request, approved, period)
    prove every date: Date { after.uncovered_on(date) >= before.uncovered_on(date) }
    after.only_differs_during(before, request.period)
  }
}

// Under both policies, `assess` decides from the same statements and costs.
proof fn is_decided_alike(strict: Policy, tolerant: Policy, history: History, request: Vacation) {
  require strict.only_differs_in_tolerance(tolerant) and strict.tolerance == 0

  claim if assess(strict, history, request) returns before
      and assess(tolerant, history, request) returns after {
    before == Assessment { ..after, verdict: after.verdict.without_tolerance() }
  }

  period = requests.affected_period(history, request)
  if assess(strict, history, request) returns before
      and Timeline.new(strict, history, period) returns without
      and Timeline.new(tolerant, history, period) returns same
      and without.statement() returns planned
      and requests.checked_costs(history, request) returns costs {
    // These steps keep the proof quick.
    prove same == without
    prove planned.shortfalls_are_in_order() and before.statement.shortfalls_are_in_order()
    decision.tolerance_only_lifts_refusal(
      strict, tolerant, history, planned, before.statement, request, costs,
    )
  }
}

// The extra debt after the last vacation, less what's credited later, is the extra debt on leaving.
proof fn extra_debt_lasts(
  policy: Policy,
  history: History,
  request: Vacation,
  approved: History,
  period: Period,
  final: Period,
) {
  require approved.adds(request, history) and history.last_day == final.last
  require request.period.last <= period.last
  require every each in history.vacations { each.period.last <= period.last }

  claim if explain(policy, history, period) returns planned
      and explain(policy, approved, period) returns proposed
      and explain(policy, history, final) returns before
      and explain(policy, approved, final) returns after
      and earning.ledger_days(policy, history, final.last) returns days {
    after.owed_at_end() - before.owed_at_end()
      == verdict.extra_debt(planned, proposed, earning.credited_after(days, period.last))
  }

  prove every each in approved.vacations { each.period.last <= period.last }

  comes_from_timeline(policy, approved, final)
  if explain(policy, history, period) returns planned
      and explain(policy, approved, period) returns proposed
      and explain(policy, history, final) returns before
      and explain(policy, approved, final) returns after
      and earning.ledger_days(policy, history, final.last) returns days
      and earning.ledger_days(policy, approved, final.last) returns new_days {
    credited = earning.credited_after(days, period.last)
    prove earning.credited_after(new_days, period.last) == credited by {
      earning.ignores_vacations(policy, approved, history, final.last)

      // Days that only differ in vacation have the same credits.
      earning.credits_ignore_vacations(new_days, days, period.last)
    }

    prove before.owed_at_end() == max(planned.owed_at_end() - credited, 0) by {
      timeline.only_repays_after(policy, history, period, final)
    }

    prove after.owed_at_end() == max(proposed.owed_at_end() - credited, 0) by {
      timeline.only_repays_after(policy, approved, period, final)
    }
  }
}
