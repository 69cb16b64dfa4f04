// What the answer to a request says, and the terms in which claims describe a right one. In those,
// `planned` is the statement with only the approved vacations, and `proposed` has the request too.

import time { Date }
import ./history { History, Vacation }
import ./statement { Statement }

// The vacation that would go uncovered because of a request.
pub data Gap {
  // The first day that's affected.
  from: Date,
  // The total for that day and all later ones.
  minutes: Int,
}

// The days that would end with more owed because of a request.
pub data Borrowing {
  // The first of those days.
  from: Date,
  // The largest whole debt at the end of any of them.
  most_owed: Int,
}

// How much more would be owed at the end of the last day of employment because of a request.
pub data LeavingDebt { last_day: Date, minutes: Int }

// A new case goes last, since callers in C rely on the others' numbers.
pub type Verdict =
  | covered
  // Refused, because the leave runs out during the request itself.
  | not_enough_leave(Gap)
  // Refused, because the request would use leave that a later, approved vacation needs.
  | uncovers_approved(Gap)
  // Covered, but the request or an approved vacation would borrow more.
  | covered_by_borrowing(Borrowing)
  // Refused, because the employee would leave before the extra debt is repaid.
  | owes_on_leaving(LeavingDebt)
  // Yes, though a few of the request's own minutes stay uncovered, within the policy's tolerance.
  | nearly_covered(Gap)

pub data Assessment {
  verdict: Verdict,
  // The working minutes that the request would take off.
  cost: Int,
  // What would happen if it were approved, from its first day to the end of the last vacation.
  statement: Statement,
}

pub spec fn Verdict.is_covered(self) -> Bool { self is :covered | :covered_by_borrowing(_) }

pub spec fn Verdict.is_yes(self) -> Bool { @is_covered() or self is :nearly_covered(_) }

pub spec fn Verdict.has_gap(self) -> Bool {
  self is :not_enough_leave(_) | :uncovers_approved(_) | :nearly_covered(_)
}

pub spec fn Verdict.without_tolerance(self) -> Verdict {
  if self is :nearly_covered(gap) { :not_enough_leave(gap) } else { self }
}

// Whether a verdict that covers the request tells the truth about the days that end with more owed.
pub spec fn Verdict.tells_of_borrowing(self, planned: Statement, proposed: Statement) -> Bool {
  match self {
    :covered => every date: Date { not proposed.owes_more_than(planned, date) }
    :covered_by_borrowing(Borrowing { from, most_owed }) => proposed.owes_more_than(planned, from)
      and (every date: Date {
        if proposed.owes_more_than(planned, date) {
          from <= date and proposed.owed_after(date) <= most_owed
        }
      })
      and any date: Date {
        proposed.owes_more_than(planned, date) and proposed.owed_after(date) == most_owed
      }
    else => true
  }
}

// Whether this verdict is right about a leaver, whom the request would leave owing `extra` minutes
// more at the end of `last_day`. A yes is only right if they would owe no more. `owes_on_leaving`
// has to give that day and those minutes. A refusal for uncovered vacation says nothing of debt.
pub spec fn Verdict.tells_of_leaving(self, last_day: Date, extra: Int) -> Bool {
  match self {
    :covered | :covered_by_borrowing(_) | :nearly_covered(_) => extra <= 0
    :owes_on_leaving(debt) => debt.last_day == last_day and debt.minutes == extra and extra > 0
    :not_enough_leave(_) | :uncovers_approved(_) => true
  }
}

// How much more `proposed` owes than `planned`, once both have had so much more credited.
pub spec fn extra_debt(planned: Statement, proposed: Statement, credited: Int) -> Int {
  max(proposed.owed_at_end() - credited, 0) - max(planned.owed_at_end() - credited, 0)
}

// How many more minutes are uncovered in `proposed` than in `planned`.
pub spec fn extra_uncovered(planned: Statement, proposed: Statement) -> Int {
  proposed.shortfalls.sum(short => short.minutes) - planned.shortfalls.sum(short => short.minutes)
}

// Whether no day's uncovered minutes go up by more than the request takes off on that day.
pub spec fn keeps_approved_covered(
  planned: Statement,
  proposed: Statement,
  history: History,
  request: Vacation,
) -> Bool {
  opaque
  every date: Date {
    proposed.uncovered_on(date) - planned.uncovered_on(date) <= history.cost_on(request, date)
  }
}
