// Decides on a request, by comparing the statement that includes it with the one that doesn't.

part proofs/decision

import time { Date, epoch_day }
import ./earning
import ./history { History, Vacation }
import ./policy { Policy }
import ./problem { Problem }
import ./requests { are_costs_of }
import ./statement { Statement, owed_at }
import ./verdict {
  Borrowing, Gap, LeavingDebt, Verdict, extra_debt, extra_uncovered, keeps_approved_covered,
}

// `planned` has only the approved vacations, and `proposed` has the request too. `costs` has the
// minutes that the request takes off on each of its days.
pub fn decide(
  policy: Policy,
  history: History,
  planned: Statement,
  proposed: Statement,
  request: Vacation,
  costs: [Size],
) -> Verdict fails Problem {
  proved require planned.lines_explain_totals() and planned.lines_are_in_order()
  proved require proposed.lines_explain_totals() and proposed.lines_are_in_order()
  proved require planned.shortfalls_are_in_order() and proposed.shortfalls_are_in_order()
  proved require every each in proposed.shortfalls { each.date >= request.period.first }
  proved require are_costs_of(costs, history, request)

  spec short = extra_uncovered(planned, proposed)
  spec is_tolerable = 1 <= short <= policy.tolerance
    and short < costs.sum()
    and planned.is_covered_during(request.period)
    and keeps_approved_covered(planned, proposed, history, request)

  claim if succeeds {
    result.has_gap() == (proposed.shortfalls != planned.shortfalls)
  }

  claim if succeeds and result is :nearly_covered(missing) {
    is_tolerable and missing.minutes == short
  }

  claim if succeeds and is_tolerable and history.last_day is none { result is :nearly_covered(_) }
  claim if succeeds
      and is_tolerable
      and history.last_day is some(last)
      and earning.ledger_days(policy, history, last) returns days
      and extra_debt(planned, proposed, earning.credited_after(days, proposed.period.last)) <= 0 {
    result is :nearly_covered(_)
  }

  claim if succeeds { result.tells_of_borrowing(planned, proposed) }
  claim if succeeds and history.last_day is none { result is not :owes_on_leaving(_) }
  claim if succeeds
      and history.last_day is some(last)
      and earning.ledger_days(policy, history, last) returns days {
    result.tells_of_leaving(
      last,
      extra_debt(planned, proposed, earning.credited_after(days, proposed.period.last)),
    )
  }

  claim if fails problem {
    problem.is_in_policy(policy) or problem.is_in_employment(history)
  }

  if proposed.shortfalls == planned.shortfalls {
    if leaving_debt(policy, history, planned, proposed) is some(debt) {
      return :owes_on_leaving(debt)
    }

    borrowing = extra_borrowing(planned, proposed) else return :covered
    return :covered_by_borrowing(borrowing)
  }

  // The request is always to blame for some of the first shortfall. If it weren't, it would be over
  // by then, both would hold nothing and owe the same, and nothing later could differ.
  first = proposed.shortfalls.first() else panic("more vacation never makes a shortfall go away")
  gap = Gap { from: first.date, minutes: uncovered(proposed) - uncovered(planned) }
  proof later_gap_is_approved(planned, proposed, history, request)
  if not request.period.has(gap.from) { return :uncovers_approved(gap) }

  // These are all of the tolerance's conditions. Days that are short already get none, or many
  // small requests could each add to them. And like any other yes, this mustn't harm approved
  // vacation or add to a leaver's debt.
  is_tolerated = 1 <= gap.minutes <= policy.tolerance
    and gap.minutes < costs.sum()
    and not planned.shortfalls.any(each => request.period.has(each.date))
    and spares_approved(planned, proposed, request, costs)
    and leaving_debt(policy, history, planned, proposed) is none
  if is_tolerated { :nearly_covered(gap) } else { :not_enough_leave(gap) }
}

// Whether each day's extra shortfall fits in the request's own minutes on that day.
fn spares_approved(
  planned: Statement,
  proposed: Statement,
  request: Vacation,
  costs: [Size],
) -> Bool {
  proved require planned.shortfalls_are_in_order() and proposed.shortfalls_are_in_order()

  claim every history: History {
    if are_costs_of(costs, history, request) {
      result == keeps_approved_covered(planned, proposed, history, request)
    }
  }

  proof proposed.shortfalls_stand()
  proposed.shortfalls.all(short => {
    cost = costs.get(short.date.day_number() - request.period.first.day_number()) else 0
    short.minutes - shortfall_on(planned, short.date) <= cost
  })
}

fn shortfall_on(statement: Statement, date: Date) -> Int {
  proved require statement.shortfalls_are_in_order()

  claim result == statement.uncovered_on(date)

  at = statement.shortfalls.partition_point(short => short.date < date)
  if statement.shortfalls.get(at) is some(short) and short.date == date { short.minutes } else { 0 }
}

// The statements reach the end of the last vacation. After that, both debts are only repaid, and by
// the same credits.
fn leaving_debt(
  policy: Policy,
  history: History,
  planned: Statement,
  proposed: Statement,
) -> LeavingDebt? fails Problem {
  claim if fails problem {
    problem.is_in_policy(policy) or problem.is_in_employment(history)
  }

  claim if succeeds and result is some(debt) {
    history.last_day == debt.last_day and debt.minutes > 0
  }

  claim if succeeds
      and history.last_day is some(last)
      and earning.ledger_days(policy, history, last) returns days {
    (result?.minutes else 0)
      == max(extra_debt(planned, proposed, earning.credited_after(days, proposed.period.last)), 0)
  }

  last_day = try history.last_day
  owed = owed_at(proposed.totals.remaining)
  extra = owed - owed_at(planned.totals.remaining)
  if extra <= 0 { return none }

  unpaid = owed - earning.repayable(policy, history, owed, proposed.period.last, last_day)
  if unpaid == 0 { none } else { LeavingDebt { last_day, minutes: min(extra, unpaid) } }
}

fn extra_borrowing(planned: Statement, proposed: Statement) -> Borrowing? {
  proved require planned.lines_explain_totals() and planned.lines_are_in_order()
  proved require proposed.lines_explain_totals() and proposed.lines_are_in_order()

  claim if result is some(borrowing) {
    Verdict.covered_by_borrowing(borrowing).tells_of_borrowing(planned, proposed)
  } else {
    Verdict.covered.tells_of_borrowing(planned, proposed)
  }

  if proposed.totals.opening >= 0 and proposed.lines.all(line => line.balance >= 0) {
    prove every date: Date { proposed.owed_after(date) == 0 } by {
      proposed.balance_stands(date, proposed.lines.partition_point(line => line.date <= date))
    }

    return none
  }

  var found: Borrowing? = none
  spec var worst = proposed.period.first
  for at, date in proposed.period.first.through(proposed.period.last) {
    invariant if found is some(borrowing) {
      proposed.owes_more_than(planned, borrowing.from)
        and epoch_day(borrowing.from) < epoch_day(proposed.period.first) + at
        and proposed.owes_more_than(planned, worst)
        and proposed.owed_after(worst) == borrowing.most_owed
    }

    invariant every earlier: Date {
      if epoch_day(earlier) < epoch_day(proposed.period.first) + at
          and proposed.owes_more_than(planned, earlier) {
        found is some(borrowing)
          and borrowing.from <= earlier
          and proposed.owed_after(earlier) <= borrowing.most_owed
      }
    }

    owed = owed_on(proposed, date)
    if owed > (found?.most_owed else 0) and owed > owed_on(planned, date) {
      found = Borrowing { from: found?.from else date, most_owed: owed }
      spec worst = date
    }
  }

  found
}

// What's owed at the end of `date`.
fn owed_on(statement: Statement, date: Date) -> Int {
  proved require statement.lines_explain_totals() and statement.lines_are_in_order()

  claim result == statement.owed_after(date)

  count = statement.lines.partition_point(line => line.date <= date)
  proof statement.balance_stands(date, count)
  owed_at(statement.lines.get(count - 1)?.balance else statement.totals.opening)
}

fn uncovered(statement: Statement) -> Int {
  statement.shortfalls.sum(shortfall => shortfall.minutes)
}
