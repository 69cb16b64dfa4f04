// The proved rules that compare several calls of `explain` and `assess`.

part of leave

// --- Statements ---

// **No minute goes missing between statements.** A period opens with what the one before it left.
pub proof fn periods_join_up(policy: Policy, history: History, earlier: Period, later: Period) {
  require epoch_day(later.first) == epoch_day(earlier.last) + 1

  claim if explain(policy, history, earlier) returns before
      and explain(policy, history, later) returns after {
    after.opens_with(before)
  }

  timeline.joins_up(policy, history, earlier, later)
  if explain(policy, history, earlier) returns before
      and explain(policy, history, later) returns after {
    // These steps keep the proof quick.
    first = Timeline.new(policy, history, earlier)
    second = Timeline.new(policy, history, later)
    prove before == first.statement() and after == second.statement()
    prove every rank: Int {
      balance.remaining_from(before, rank)
          == balance.left_from(first.held, first.debt, first.days, rank)
        and balance.opening_from(after, rank)
          == balance.held_from(second.held, rank) - second.debt.owed
    }

    balance.ranks_settle_terms(before, after)
  }
}

// **Unpaid leave earns the same, however it's recorded:** as one period, working day by working
// day, or in any other pieces. All else in the statement is the same too.
pub proof fn pieces_make_no_difference(
  policy: Policy,
  a: History,
  b: History,
  away: Period,
  period: Period,
) {
  require a.only_differs_in_absences_during(away, b)
  require a.is_unpaid_throughout(away) and b.is_unpaid_throughout(away)

  claim if explain(policy, a, period) returns in_a and explain(policy, b, period) returns in_b {
    in_a == in_b
  }

  calendar.ignores_pieces(a, b, away)
  timeline.goes_by_work(policy, a, b, period)
}

// --- Any yes ---

// **A yes takes no leave from any day.** Each has at least as many minutes paid for as before.
pub proof fn no_day_loses_leave(
  policy: Policy,
  history: History,
  request: Vacation,
  approved: History,
  date: Date,
) {
  require approved.adds(request, history)

  claim if assess(policy, history, request) returns assessment
      and assessment.verdict.is_yes()
      and assessment.statement.period.has(date)
      and explain(policy, history, assessment.statement.period) returns before
      and explain(policy, approved, assessment.statement.period) returns after {
    after.covered_on(date) >= before.covered_on(date)
  }

  if assess(policy, history, request) returns _ {
    timeline.approval_adds_cost(history, request, approved, date)
  }
}

// **No yes adds to what's owed on leaving,** in any statement that ends on the last
// day. One that's refused for that adds just what the verdict says.
pub proof fn leaver_owes_no_more(
  policy: Policy,
  history: History,
  request: Vacation,
  approved: History,
  final: Period,
) {
  require approved.adds(request, history) and history.last_day == final.last

  claim if assess(policy, history, request) returns assessment
      and explain(policy, history, assessment.statement.period) returns _
      and explain(policy, approved, assessment.statement.period) returns _
      and explain(policy, history, final) returns before
      and explain(policy, approved, final) returns after {
    assessment.verdict.tells_of_leaving(final.last, after.owed_at_end() - before.owed_at_end())
  }

  has_laid_out_days(policy, history, final)
  has_laid_out_days(policy, approved, final)
  if assess(policy, history, request) returns assessment
      and explain(policy, history, assessment.statement.period) returns planned
      and explain(policy, approved, assessment.statement.period) returns proposed
      and explain(policy, history, final) returns before
      and explain(policy, approved, final) returns after
      and earning.ledger_days(policy, history, final.last) returns days
      and earning.ledger_days(policy, approved, final.last) returns new_days {
    period = assessment.statement.period
    credited = earning.credited_after(days, period.last)
    prove every each in history.vacations + [request] { each.period.last <= period.last }
    prove every each in approved.vacations { each.period.last <= period.last }
    prove earning.credited_after(new_days, period.last) == credited by {
      earning.ignores_vacations(policy, approved, history, final.last)
      earning.credits_ignore_vacations(new_days, days, period.last)
    }

    prove before.owed_at_end() == max(planned.owed_at_end() - credited, 0) by {
      only_repays_after(policy, history, period, final)
    }

    prove after.owed_at_end() == max(proposed.owed_at_end() - credited, 0) by {
      only_repays_after(policy, approved, period, final)
    }

    prove proposed == assessment.statement
    prove assessment.verdict.tells_of_leaving(
      final.last,
      verdict.extra_debt(planned, proposed, credited),
    )
  }
}

// --- The tolerance ---

// **The tolerance is never given twice for the same day.** Once a nearly covered request is
// approved, all that's uncovered on its days is the minutes that its verdict gave.
pub proof fn tolerance_is_given_once(
  policy: Policy,
  history: History,
  request: Vacation,
  approved: History,
) {
  require approved.adds(request, history)

  claim if assess(policy, history, request) returns assessment
      and assessment.verdict is :nearly_covered(gap)
      and explain(policy, history, assessment.statement.period) returns _
      and explain(policy, approved, assessment.statement.period) returns after {
    after.uncovered_during(request.period) == gap.minutes
  }

  if assess(policy, history, request) returns assessment
      and assessment.verdict is :nearly_covered(_)
      and explain(policy, history, assessment.statement.period) returns before
      and explain(policy, approved, assessment.statement.period) returns after {
    // No day is less short than it was, and only the request's own days can be shorter.
    timeline.approval_covers_no_more(
      policy, history, request, approved, assessment.statement.period,
    )
    prove every date: Date { after.uncovered_on(date) >= before.uncovered_on(date) }
    prove verdict.keeps_approved_covered(before, after, history, request)
    after.only_differs_during(before, request.period)
    prove before.uncovered_during(request.period) == 0
  }
}

// **The tolerance changes no statement.**
pub proof fn tolerance_changes_no_statement(
  a: Policy,
  b: Policy,
  history: History,
  period: Period,
) {
  require a.only_differs_in_tolerance(b)

  claim if explain(a, history, period) returns in_a { explain(b, history, period) == in_a }
}

// **The tolerance changes no yes.** All that it can change in an assessment is a refusal for lack
// of leave, which becomes nearly covered with the same gap.
pub proof fn tolerance_changes_no_yes(
  strict: Policy,
  tolerant: Policy,
  history: History,
  request: Vacation,
) {
  require strict.only_differs_in_tolerance(tolerant) and strict.tolerance == 0

  claim if assess(strict, history, request) returns before
      and assess(tolerant, history, request) returns after {
    after.statement == before.statement
      and after.cost == before.cost
      and before.verdict == after.verdict.without_tolerance()
  }

  period = requests.affected_period(history, request)
  if assess(strict, history, request) returns before
      and Timeline.new(strict, history, period) returns without
      and Timeline.new(tolerant, history, period) returns same
      and without.statement() returns planned
      and requests.checked_costs(history, request) returns costs {
    // These steps keep the proof quick.
    prove same == without
    prove planned.shortfalls_are_in_order() and before.statement.shortfalls_are_in_order()
    decision.tolerance_only_lifts_refusal(
      strict, tolerant, history, planned, before.statement, request, costs,
    )
  }
}
