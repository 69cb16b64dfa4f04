// Explains an employee's leave balance, and tests whether it covers a new vacation. It keeps
// nothing between calls and reads no clock, so the same records always give the same answer.
//
// This file has the five exports: three that put an answer into English, and then `explain` and
// `assess`. The claims here are about one call, and those in laws.stet compare several.

part laws, src/proofs/leave

import time { Date, epoch_day }
import ./src/calendar
import ./src/decision
import ./src/earning
import ./src/history { History, Vacation }
import ./src/ledger
import ./src/policy { Policy }
import ./src/problem { Problem }
import ./src/requests
import ./src/statement { Period, Statement }
import ./src/timeline { Timeline }
import ./src/verdict { Assessment, Verdict }
import ./src/wording

// These three lay out what `explain` or `assess` returned, for an employee to read.
export fn statement_text(statement: Statement) -> Text { wording.statement_text(statement) }

export fn verdict_text(verdict: Verdict) -> Text { wording.verdict_text(verdict) }

export fn problem_text(problem: Problem) -> Text { problem.text() }

// Returns the statement for a period, past or future, from the morning of its first day to the end
// of its last.
export fn explain(policy: Policy, history: History, period: Period) -> Statement fails Problem
    uses nothing {
  claim if succeeds {
    result.period == period and result.is_sound(policy.borrowing_limit)
  }

  // On the date of an opening balance, it opens with all of that.
  claim if succeeds and history.opening is some(opening) and opening.date == period.first {
    result.totals.opening == opening.held.sum(each => each.minutes) - opening.owed
  }

  // No leave remains that has passed its last day, unless the employee had left by then.
  claim if succeeds { result.holds_no_expired_leave(history.last_day) }

  // **A leaver keeps all that they could have used on their last day.**
  claim if succeeds and history.last_day is some(last) { result.is_settled_on(last) }

  // **Leave is only forfeited on the way into a new year,** and only what's over the limit.
  claim if succeeds {
    every line in result.lines { line.keeps_to_limit(policy.limit_after(history, line.date)) }
  }

  // Each day is charged the vacation that the history has on it, as used or as uncovered.
  claim if succeeds {
    every date: Date {
      if period.has(date) { result.vacation_on(date) == history.vacation_on(date) }
    }
  }

  // **Good records get an answer.** It fails exactly when they have a problem, which it names.
  claim if fails problem { problem.is_in_records(policy, history, period.first) }
  claim if succeeds {
    every problem: Problem { not problem.is_in_records(policy, history, period.first) }
  }

  timeline = Timeline.new(policy, history, period)
  statement = timeline.statement()
  proof timeline.charges_each_day(history, statement)
  statement
}

// Tests whether a new vacation can be covered without harm to those in `history`. This approves
// nothing: to do that, add the request to the history's vacations before you assess another.
// The verdicts `covered`, `covered_by_borrowing` and `nearly_covered` all mean yes.
export fn assess(policy: Policy, history: History, request: Vacation) -> Assessment fails Problem
    uses nothing {
  // --- The statement and the cost ---

  claim if succeeds { result.statement.is_sound(policy.borrowing_limit) }
  claim if succeeds { result.statement.holds_no_expired_leave(history.last_day) }

  // The statement is the one that `explain` gives once the request is among the vacations.
  claim if succeeds {
    every approved: History {
      if approved.adds(request, history)
          and explain(policy, approved, result.statement.period) returns then {
        result.statement == then
      }
    }
  }

  // It looks as far ahead as any approved vacation goes.
  claim if succeeds {
    result.statement.period.first == request.period.first
      and result.statement.period.last >= request.period.last
      and every approved in history.vacations {
        result.statement.period.last >= approved.period.last
      }
  }

  // The cost is the vacation that the request adds. A covered request is paid for in full, on top
  // of all that the approved vacations use.
  claim if succeeds and explain(policy, history, result.statement.period) returns planned {
    ledger.vacation_in(result.statement) == ledger.vacation_in(planned) + result.cost
      and (if result.verdict.is_covered() {
        result.statement.totals.used == planned.totals.used + result.cost
      })
  }

  // --- The verdict ---

  // **Approved vacation is safe.** After a yes, all that's newly uncovered is the request's own.
  claim if succeeds
      and result.verdict.is_yes()
      and explain(policy, history, result.statement.period) returns planned {
    verdict.keeps_approved_covered(planned, result.statement, history, request)
  }

  // It has a gap exactly when the uncovered days and minutes aren't the same with it as without it.
  claim if succeeds and explain(policy, history, result.statement.period) returns planned {
    result.verdict.has_gap() == (result.statement.shortfalls != planned.shortfalls)
  }

  // It's covered by borrowing, and not just covered, exactly when some day ends with more owed.
  claim if succeeds and explain(policy, history, result.statement.period) returns planned {
    result.verdict.tells_of_borrowing(planned, result.statement)
  }

  // --- The tolerance ---

  // **A request that's nearly covered is short by just what its verdict says,** which is within the
  // tolerance and less than its cost.
  claim if succeeds
      and result.verdict is :nearly_covered(gap)
      and explain(policy, history, result.statement.period) returns planned {
    gap.minutes == verdict.extra_uncovered(planned, result.statement)
      and 1 <= gap.minutes <= policy.tolerance
      and gap.minutes < result.cost
  }

  // **The tolerance is never given twice for the same day.** Nothing was uncovered on the days of a
  // request that's nearly covered. `tolerance_is_given_once` says what is, once it's approved.
  claim if succeeds
      and result.verdict is :nearly_covered(_)
      and explain(policy, history, result.statement.period) returns planned {
    planned.is_covered_during(request.period)
  }

  // Any request that's so little short is nearly covered, unless its days are short already, or it
  // harms approved vacation or adds to a leaver's debt.
  claim if succeeds
      and explain(policy, history, result.statement.period) returns planned
      and 1
        <= verdict.extra_uncovered(planned, result.statement)
        <= min(policy.tolerance, result.cost - 1)
      and planned.is_covered_during(request.period)
      and verdict.keeps_approved_covered(planned, result.statement, history, request)
      and result.verdict is not :nearly_covered(_) {
    history.last_day is some(last)
      and if earning.ledger_days(policy, history, last) returns days {
        credited = earning.credited_after(days, result.statement.period.last)
        verdict.extra_debt(planned, result.statement, credited) > 0
      }
  }

  // --- Leavers ---

  // Someone with no last day is only refused for a gap.
  claim if succeeds and history.last_day is none { result.verdict is not :owes_on_leaving(_) }

  // A leaver's extra debt is what the later credits don't repay. `leaver_owes_no_more` says this
  // in terms of statements.
  claim if succeeds
      and history.last_day is some(last)
      and explain(policy, history, result.statement.period) returns planned
      and earning.ledger_days(policy, history, last) returns days {
    credited = earning.credited_after(days, result.statement.period.last)
    result.verdict.tells_of_leaving(last, verdict.extra_debt(planned, result.statement, credited))
  }

  // --- Problems ---

  // **A good request gets a verdict.** It fails exactly when it or the records have a problem.
  claim if fails problem {
    problem.is_in_records(policy, history, request.period.first)
      or problem.is_in_request(history, request)
  }

  claim if succeeds {
    every problem: Problem {
      not problem.is_in_records(policy, history, request.period.first)
        and not problem.is_in_request(history, request)
    }
  }

  // Any other problem comes before that of an absence.
  claim if fails :request_during_absence(_) {
    every problem: Problem {
      not problem.is_in_records(policy, history, request.period.first)
        and (problem is :request_during_absence(_) or not problem.is_in_request(history, request))
    }
  }

  // **A request whose working days are all in absences never gets a verdict.**
  claim if succeeds { not history.is_absent_throughout(request.period) }

  // --- The code ---

  var timeline = Timeline.new(policy, history, requests.affected_period(history, request))
  costs = requests.checked_costs(history, request)
  planned = timeline.statement()

  // This step keeps the proof quick.
  prove if explain(policy, history, timeline.period) returns without { planned == without }
  spec before = timeline
  timeline.add_vacation(costs)
  proposed = timeline.statement()
  proof is_explained_once_approved(policy, history, request, costs, before, timeline)

  // The claims about expiry and leavers look at the end of this period.
  prove proposed.period == timeline.period and proposed.holds_no_expired_leave(history.last_day)
  Assessment {
    verdict: decision.decide(policy, history, planned, proposed, request, costs),
    cost: costs.sum(),
    statement: proposed,
  }
}
