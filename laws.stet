// The proved rules that compare several calls of `explain` and `assess`.

part of leave

// --- Statements ---

// **No minute goes missing between statements.** A period opens with what the one before it left.
pub proof fn periods_join_up(policy: Policy, history: History, earlier: Period, later: Period) {
  require epoch_day(later.first) == epoch_day(earlier.last) + 1

  claim if explain(policy, history, earlier) returns before
      and explain(policy, history, later) returns after {
    after.opens_with(before)
  }

  timeline.statements_join_up(policy, history, earlier, later)
}

// **Unpaid leave earns the same, however it's recorded:** as one period, working day by working
// day, or in any other pieces. All else in the statement is the same too.
pub proof fn pieces_make_no_difference(
  policy: Policy,
  a: History,
  b: History,
  away: Period,
  period: Period,
) {
  require a.only_differs_in_absences_during(away, b)
  require a.is_unpaid_throughout(away) and b.is_unpaid_throughout(away)

  claim if explain(policy, a, period) returns in_a and explain(policy, b, period) returns in_b {
    in_a == in_b
  }

  calendar.ignores_pieces(a, b, away)
  timeline.goes_by_work(policy, a, b, period)
}

// --- Any yes ---

// **A yes takes no leave from any day.** Each has at least as many minutes paid for as before.
pub proof fn no_day_loses_leave(
  policy: Policy,
  history: History,
  request: Vacation,
  approved: History,
  date: Date,
) {
  require approved.adds(request, history)

  claim if assess(policy, history, request) returns assessment
      and assessment.verdict.is_yes()
      and assessment.statement.period.has(date)
      and explain(policy, history, assessment.statement.period) returns before
      and explain(policy, approved, assessment.statement.period) returns after {
    after.covered_on(date) >= before.covered_on(date)
  }

  if assess(policy, history, request) returns _ {
    timeline.approval_adds_cost(history, request, approved, date)
  }
}

// **No yes adds to what's owed on leaving,** in any statement that ends on the last day. A request
// that's refused for that adds just what the verdict says.
pub proof fn leaver_owes_no_more(
  policy: Policy,
  history: History,
  request: Vacation,
  approved: History,
  final: Period,
) {
  require approved.adds(request, history) and history.last_day == final.last

  claim if assess(policy, history, request) returns assessment
      and explain(policy, history, assessment.statement.period) returns _
      and explain(policy, approved, assessment.statement.period) returns _
      and explain(policy, history, final) returns before
      and explain(policy, approved, final) returns after {
    assessment.verdict.tells_of_leaving(final.last, after.owed_at_end() - before.owed_at_end())
  }

  comes_from_timeline(policy, history, final)
  if assess(policy, history, request) returns assessment {
    extra_debt_lasts(policy, history, request, approved, assessment.statement.period, final)
  }
}

// --- The tolerance ---

// **The tolerance is never given twice for the same day.** Once a nearly covered request is
// approved, all that's uncovered on its days is the minutes that its verdict gave.
pub proof fn tolerance_is_given_once(
  policy: Policy,
  history: History,
  request: Vacation,
  approved: History,
) {
  require approved.adds(request, history)

  claim if assess(policy, history, request) returns assessment
      and assessment.verdict is :nearly_covered(gap)
      and explain(policy, history, assessment.statement.period) returns _
      and explain(policy, approved, assessment.statement.period) returns after {
    after.uncovered_during(request.period) == gap.minutes
  }

  if assess(policy, history, request) returns assessment {
    only_own_days_go_short(policy, history, request, approved, assessment.statement.period)
  }
}

// **The tolerance changes no statement.**
pub proof fn tolerance_changes_no_statement(
  a: Policy,
  b: Policy,
  history: History,
  period: Period,
) {
  require a.only_differs_in_tolerance(b)

  claim if explain(a, history, period) returns in_a { explain(b, history, period) == in_a }
}

// **The tolerance changes no yes.** All that it can change in an assessment is a refusal for lack
// of leave, which becomes nearly covered with the same gap.
pub proof fn tolerance_changes_no_yes(
  strict: Policy,
  tolerant: Policy,
  history: History,
  request: Vacation,
) {
  require strict.only_differs_in_tolerance(tolerant) and strict.tolerance == 0

  claim if assess(strict, history, request) returns before
      and assess(tolerant, history, request) returns after {
    after.statement == before.statement
      and after.cost == before.cost
      and before.verdict == after.verdict.without_tolerance()
  }

  is_decided_alike(strict, tolerant, history, request)
}
