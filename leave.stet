// Explains an employee's leave balance, and tests whether it covers a new vacation. It keeps
// nothing between calls and reads no clock, so the same records always give the same answer.

import time { Date, epoch_day }
import ./src/calendar
import ./src/decision
import ./src/earning
import ./src/history { History, Vacation }
import ./src/ledger
import ./src/policy { Policy }
import ./src/problem { Problem }
import ./src/proofs/balance
import ./src/requests
import ./src/statement { Period, Statement }
import ./src/timeline { Timeline }
import ./src/verdict { Assessment, Verdict }
import ./src/wording

// Returns the statement for a period, past or future, from the morning of its first day to the end
// of its last.
export fn explain(policy: Policy, history: History, period: Period) -> Statement fails Problem
    uses nothing {
  claim if succeeds {
    result.period == period and result.is_sound(policy.borrowing_limit)
  }

  // On the date of an opening balance, it opens with all of that.
  claim if succeeds and history.opening is some(opening) and opening.date == period.first {
    result.totals.opening == opening.held.sum(each => each.minutes) - opening.owed
  }

  // No leave remains that has passed its last day, unless the employee had left by then.
  claim if succeeds { result.holds_no_expired_leave(history.last_day) }

  // **A leaver keeps all that they could have used on their last day.**
  claim if succeeds and history.last_day is some(last) { result.is_settled_on(last) }

  // **Leave is only forfeited on the way into a new year,** and only what's over the limit.
  claim if succeeds {
    every line in result.lines { line.keeps_to_limit(policy.limit_after(history, line.date)) }
  }

  // Each day is charged the vacation that the history has on it, as used or as uncovered.
  claim if succeeds {
    every date: Date {
      if period.has(date) { result.vacation_on(date) == history.vacation_on(date) }
    }
  }

  // **Good records get an answer.** It fails exactly when they have a problem, which it names.
  claim if fails problem { problem.is_in_records(policy, history, period.first) }
  claim if succeeds {
    every problem: Problem { not problem.is_in_records(policy, history, period.first) }
  }

  timeline = Timeline.new(policy, history, period)
  statement = timeline.statement()
  proof timeline.charges_each_day(history, statement)
  statement
}

// **No minute goes missing between statements.** A period opens with what the one before it left.
pub proof fn periods_join_up(policy: Policy, history: History, earlier: Period, later: Period) {
  require epoch_day(later.first) == epoch_day(earlier.last) + 1

  claim if explain(policy, history, earlier) returns before
      and explain(policy, history, later) returns after {
    after.opens_with(before)
  }

  timeline.joins_up(policy, history, earlier, later)
  if explain(policy, history, earlier) returns before
      and explain(policy, history, later) returns after {
    // These steps keep the proof quick.
    first = Timeline.new(policy, history, earlier)
    second = Timeline.new(policy, history, later)
    prove before == first.statement() and after == second.statement()
    prove every rank: Int {
      balance.remaining_from(before, rank)
          == balance.left_from(first.held, first.debt, first.days, rank)
        and balance.opening_from(after, rank)
          == balance.held_from(second.held, rank) - second.debt.owed
    }

    balance.ranks_settle_terms(before, after)
  }
}

// **Unpaid leave earns the same, however it's recorded:** as one period, working day by working
// day, or in any other pieces. All else in the statement is the same too.
pub proof fn pieces_make_no_difference(
  policy: Policy,
  a: History,
  b: History,
  away: Period,
  period: Period,
) {
  require a.only_differs_in_absences_during(away, b)
  require a.is_unpaid_throughout(away) and b.is_unpaid_throughout(away)

  claim if explain(policy, a, period) returns in_a and explain(policy, b, period) returns in_b {
    in_a == in_b
  }

  calendar.ignores_pieces(a, b, away)
  timeline.goes_by_work(policy, a, b, period)
}

// Tests whether a new vacation can be covered without harm to those in `history`. This approves
// nothing: to do that, add the request to the history's vacations before you assess another.
// The verdicts `covered`, `covered_by_borrowing` and `nearly_covered` all mean yes.
export fn assess(policy: Policy, history: History, request: Vacation) -> Assessment fails Problem
    uses nothing {
  claim if succeeds { result.statement.is_sound(policy.borrowing_limit) }
  claim if succeeds { result.statement.holds_no_expired_leave(history.last_day) }

  // The statement is the one that `explain` gives once the request is among the vacations.
  claim if succeeds {
    every approved: History {
      if approved.adds(request, history)
          and explain(policy, approved, result.statement.period) returns then {
        result.statement == then
      }
    }
  }

  // It looks as far ahead as any approved vacation goes.
  claim if succeeds {
    result.statement.period.first == request.period.first
      and result.statement.period.last >= request.period.last
      and every approved in history.vacations {
        result.statement.period.last >= approved.period.last
      }
  }

  // It has a gap exactly when the uncovered days and minutes aren't the same with it as without it.
  claim if succeeds and explain(policy, history, result.statement.period) returns planned {
    result.verdict.has_gap() == (result.statement.shortfalls != planned.shortfalls)
  }

  // **Approved vacation is safe.** After a yes, all that's newly uncovered is the request's own.
  claim if succeeds
      and result.verdict.is_yes()
      and explain(policy, history, result.statement.period) returns planned {
    verdict.keeps_approved_covered(planned, result.statement, history, request)
  }

  // **A request that's nearly covered is short by just what its verdict says,** which is within the
  // tolerance and less than its cost.
  claim if succeeds
      and result.verdict is :nearly_covered(gap)
      and explain(policy, history, result.statement.period) returns planned {
    gap.minutes == verdict.extra_uncovered(planned, result.statement)
      and 1 <= gap.minutes <= policy.tolerance
      and gap.minutes < result.cost
  }

  // **The tolerance is never given twice for the same day.** Nothing was uncovered on the days of a
  // request that's nearly covered. `tolerance_is_given_once` says what is, once it's approved.
  claim if succeeds
      and result.verdict is :nearly_covered(_)
      and explain(policy, history, result.statement.period) returns planned {
    planned.is_covered_during(request.period)
  }

  // Any request that's so little short is nearly covered, unless its days are short already, or it
  // harms approved vacation or adds to a leaver's debt.
  claim if succeeds
      and explain(policy, history, result.statement.period) returns planned
      and 1
        <= verdict.extra_uncovered(planned, result.statement)
        <= min(policy.tolerance, result.cost - 1)
      and planned.is_covered_during(request.period)
      and verdict.keeps_approved_covered(planned, result.statement, history, request)
      and result.verdict is not :nearly_covered(_) {
    history.last_day is some(last)
      and if earning.ledger_days(policy, history, last) returns days {
        credited = earning.credited_after(days, result.statement.period.last)
        verdict.extra_debt(planned, result.statement, credited) > 0
      }
  }

  // It's covered by borrowing, and not just covered, exactly when some day ends with more owed.
  claim if succeeds and explain(policy, history, result.statement.period) returns planned {
    result.verdict.tells_of_borrowing(planned, result.statement)
  }

  // Someone with no last day is only refused for a gap.
  claim if succeeds and history.last_day is none { result.verdict is not :owes_on_leaving(_) }

  // A leaver's extra debt is what the later credits don't repay. `leaver_owes_no_more` says this
  // in terms of statements.
  claim if succeeds
      and history.last_day is some(last)
      and explain(policy, history, result.statement.period) returns planned
      and earning.ledger_days(policy, history, last) returns days {
    credited = earning.credited_after(days, result.statement.period.last)
    result.verdict.tells_of_leaving(last, verdict.extra_debt(planned, result.statement, credited))
  }

  // The cost is the vacation that the request adds. A covered request is paid for in full, on top
  // of all that the approved vacations use.
  claim if succeeds and explain(policy, history, result.statement.period) returns planned {
    ledger.vacation_in(result.statement) == ledger.vacation_in(planned) + result.cost
      and (if result.verdict.is_covered() {
        result.statement.totals.used == planned.totals.used + result.cost
      })
  }

  // **A request whose working days are all in absences never gets a verdict.**
  claim if succeeds { not history.is_absent_throughout(request.period) }

  // **A good request gets a verdict.** It fails exactly when it or the records have a problem.
  claim if fails problem {
    problem.is_in_records(policy, history, request.period.first)
      or problem.is_in_request(history, request)
  }

  claim if succeeds {
    every problem: Problem {
      not problem.is_in_records(policy, history, request.period.first)
        and not problem.is_in_request(history, request)
    }
  }

  // Any other problem comes before that of an absence.
  claim if fails :request_during_absence(_) {
    every problem: Problem {
      not problem.is_in_records(policy, history, request.period.first)
        and (problem is :request_during_absence(_) or not problem.is_in_request(history, request))
    }
  }

  var timeline = Timeline.new(policy, history, requests.affected_period(history, request))
  costs = requests.checked_costs(history, request)
  planned = timeline.statement()

  // This step keeps the proof quick.
  prove if explain(policy, history, timeline.period) returns without { planned == without }
  spec before = timeline
  timeline.add_vacation(costs)
  prove every approved: History {
    if approved.adds(request, history)
        and Timeline.new(policy, approved, timeline.period) returns then {
      timeline == then
    }
  } by {
    timeline.is_as_if_approved(before, policy, history, request, costs, approved)
  }

  proposed = timeline.statement()

  // This step keeps the proof quick.
  prove every approved: History {
    if approved.adds(request, history) and explain(policy, approved, timeline.period) returns then {
      proposed == then
    }
  }

  Assessment {
    verdict: decision.decide(policy, history, planned, proposed, request, costs),
    cost: costs.sum(),
    statement: proposed,
  }
}

// **A yes takes no leave from any day.** Each has at least as many minutes paid for as before.
pub proof fn no_day_loses_leave(
  policy: Policy,
  history: History,
  request: Vacation,
  approved: History,
  date: Date,
) {
  require approved.adds(request, history)

  claim if assess(policy, history, request) returns assessment
      and assessment.verdict.is_yes()
      and assessment.statement.period.has(date)
      and explain(policy, history, assessment.statement.period) returns before
      and explain(policy, approved, assessment.statement.period) returns after {
    after.covered_on(date) >= before.covered_on(date)
  }

  if assess(policy, history, request) returns _ {
    timeline.approval_adds_cost(history, request, approved, date)
  }
}

// **The tolerance is never given twice for the same day.** Once a nearly covered request is
// approved, all that's uncovered on its days is the minutes that its verdict gave.
pub proof fn tolerance_is_given_once(
  policy: Policy,
  history: History,
  request: Vacation,
  approved: History,
) {
  require approved.adds(request, history)

  claim if assess(policy, history, request) returns assessment
      and assessment.verdict is :nearly_covered(gap)
      and explain(policy, history, assessment.statement.period) returns _
      and explain(policy, approved, assessment.statement.period) returns after {
    after.uncovered_during(request.period) == gap.minutes
  }

  if assess(policy, history, request) returns assessment
      and assessment.verdict is :nearly_covered(_)
      and explain(policy, history, assessment.statement.period) returns before
      and explain(policy, approved, assessment.statement.period) returns after {
    // No day is less short than it was, and only the request's own days can be shorter.
    timeline.approval_covers_no_more(
      policy, history, request, approved, assessment.statement.period,
    )
    prove every date: Date { after.uncovered_on(date) >= before.uncovered_on(date) }
    prove verdict.keeps_approved_covered(before, after, history, request)
    after.only_differs_during(before, request.period)
    prove before.uncovered_during(request.period) == 0
  }
}

// **The tolerance changes no statement.**
pub proof fn tolerance_changes_no_statement(
  a: Policy,
  b: Policy,
  history: History,
  period: Period,
) {
  require a.only_differs_in_tolerance(b)

  claim if explain(a, history, period) returns in_a { explain(b, history, period) == in_a }
}

// **The tolerance changes no yes.** All that it can change in an assessment is a refusal for lack
// of leave, which becomes nearly covered with the same gap.
pub proof fn tolerance_changes_no_yes(
  strict: Policy,
  tolerant: Policy,
  history: History,
  request: Vacation,
) {
  require strict.only_differs_in_tolerance(tolerant) and strict.tolerance == 0

  claim if assess(strict, history, request) returns before
      and assess(tolerant, history, request) returns after {
    after.statement == before.statement
      and after.cost == before.cost
      and before.verdict == after.verdict.without_tolerance()
  }

  period = requests.affected_period(history, request)
  if assess(strict, history, request) returns before
      and Timeline.new(strict, history, period) returns without
      and Timeline.new(tolerant, history, period) returns same
      and without.statement() returns planned
      and requests.checked_costs(history, request) returns costs {
    // These steps keep the proof quick.
    prove same == without
    prove planned.shortfalls_are_in_order() and before.statement.shortfalls_are_in_order()
    decision.tolerance_only_lifts_refusal(
      strict, tolerant, history, planned, before.statement, request, costs,
    )
  }
}

// **No yes adds to what's owed on leaving,** in any statement that ends on the last
// day. One that's refused for that adds just what the verdict says.
pub proof fn leaver_owes_no_more(
  policy: Policy,
  history: History,
  request: Vacation,
  approved: History,
  final: Period,
) {
  require approved.adds(request, history) and history.last_day == final.last

  claim if assess(policy, history, request) returns assessment
      and explain(policy, history, assessment.statement.period) returns _
      and explain(policy, approved, assessment.statement.period) returns _
      and explain(policy, history, final) returns before
      and explain(policy, approved, final) returns after {
    assessment.verdict.tells_of_leaving(final.last, after.owed_at_end() - before.owed_at_end())
  }

  has_laid_out_days(policy, history, final)
  has_laid_out_days(policy, approved, final)
  if assess(policy, history, request) returns assessment
      and explain(policy, history, assessment.statement.period) returns planned
      and explain(policy, approved, assessment.statement.period) returns proposed
      and explain(policy, history, final) returns before
      and explain(policy, approved, final) returns after
      and earning.ledger_days(policy, history, final.last) returns days
      and earning.ledger_days(policy, approved, final.last) returns new_days {
    period = assessment.statement.period
    credited = earning.credited_after(days, period.last)
    prove every each in history.vacations + [request] { each.period.last <= period.last }
    prove every each in approved.vacations { each.period.last <= period.last }
    prove earning.credited_after(new_days, period.last) == credited by {
      earning.ignores_vacations(policy, approved, history, final.last)
      earning.credits_ignore_vacations(new_days, days, period.last)
    }

    prove before.owed_at_end() == max(planned.owed_at_end() - credited, 0) by {
      only_repays_after(policy, history, period, final)
    }

    prove after.owed_at_end() == max(proposed.owed_at_end() - credited, 0) by {
      only_repays_after(policy, approved, period, final)
    }

    prove proposed == assessment.statement
    prove assessment.verdict.tells_of_leaving(
      final.last,
      verdict.extra_debt(planned, proposed, credited),
    )
  }
}

proof fn has_laid_out_days(policy: Policy, history: History, period: Period) {
  claim if explain(policy, history, period) returns _ {
    earning.ledger_days(policy, history, period.last) returns _
  }
}

proof fn only_repays_after(policy: Policy, history: History, period: Period, final: Period) {
  require history.last_day == final.last
  require every each in history.vacations { each.period.last <= period.last }

  claim if explain(policy, history, period) returns before
      and explain(policy, history, final) returns after
      and earning.ledger_days(policy, history, final.last) returns all {
    after.owed_at_end() == max(before.owed_at_end() - earning.credited_after(all, period.last), 0)
  }

  timeline.only_repays_after(policy, history, period, final)
}

// Lays out a statement that the library returned, as lines of English.
export fn statement_text(statement: Statement) -> Text { wording.statement_text(statement) }

export fn verdict_text(verdict: Verdict) -> Text { wording.verdict_text(verdict) }

export fn problem_text(problem: Problem) -> Text { problem.text() }
