// Checks a request against the history, and works out what it costs. No balance is needed for that.

import time { Date, epoch_day }
import ./calendar { WorkDay }
import ./history { History, Vacation }
import ./problem { Problem }
import ./statement { Period }

// The days on which a request can make a difference to some vacation.
pub fn affected_period(history: History, request: Vacation) -> Period {
  claim result.first == request.period.first and result.last >= request.period.last
  claim every approved in history.vacations { result.last >= approved.period.last }

  var last = request.period.last
  for approved in history.vacations { last = max(last, approved.period.last) }
  Period { first: request.period.first, last }
}

// Returns the minutes that the request takes off on each of its days, or fails with the first of
// the three problems that a request can have.
pub fn checked_costs(history: History, request: Vacation) -> List<Size> fails Problem {
  claim if fails problem {
    problem.is_in_request(history, request) or problem.is_in_employment(history)
  }

  claim if succeeds {
    every problem: Problem { not problem.is_in_request(history, request) }
  }

  claim if fails :request_during_absence(_) {
    every problem: Problem {
      problem is :request_during_absence(_) or not problem.is_in_request(history, request)
    }
  }

  claim if succeeds { not history.is_absent_throughout(request.period) }
  claim if succeeds { are_costs_of(result, history, request) }

  if not is_within_employment(request.period, history) { fail :request_outside_employment }

  work = calendar.work_days(history, request.period.last)
  approved = calendar.vacation_minutes(history, work)
  start = request.period.first.day_number() - history.hired.day_number()
  days = work[start..]
  prove every date: Date {
    if request.period.has(date) {
      at = epoch_day(date) - epoch_day(request.period.first)
      days[at].date == date
        and cost_of(request, days[at]) == history.cost_on(request, date)
        and approved[start..][at] == history.vacation_on(date)
    }
  }

  if first_overlap(request, days, approved[start..]) is some(date) {
    fail :already_on_vacation(date)
  }

  if first_day_if_all_absent(days) is some(date) {
    prove request.period.has(date) and history.is_working_day(date)
    prove history.is_first_working_day(date, request.period)
    prove history.is_absent_throughout(request.period)
    fail :request_during_absence(date)
  }

  days.map(day => cost_of(request, day))
}

pub spec fn are_costs_of(costs: [Size], history: History, request: Vacation) -> Bool {
  first = epoch_day(request.period.first)
  costs.size == epoch_day(request.period.last) - first + 1 and every date: Date {
    if request.period.has(date) {
      costs[epoch_day(date) - first] == history.cost_on(request, date)
    }
  }
}

fn cost_of(request: Vacation, day: WorkDay) -> Size { min(day.due, request.daily_limit()) }

fn is_within_employment(period: Period, history: History) -> Bool {
  history.is_employed_on(period.first) and history.is_employed_on(period.last)
}

// The first day whose working time has no room for both its `approved` vacation and the request.
fn first_overlap(request: Vacation, days: [WorkDay], approved: [Size]) -> Date? {
  require approved.size == days.size

  for at, day in days {
    if approved[at] + cost_of(request, day) > day.due { return day.date }
  }

  none
}

// The first working day, if all of them are in absences. Such a request costs nothing only while
// the absences stand, so a yes would have tested nothing.
fn first_day_if_all_absent(days: [WorkDay]) -> Date? {
  if days.any(day => day.due > 0) { return none }
  days.first_where(day => day.is_working_day)?.date
}
