// Lemmas about timelines.

part of timeline

pub proof fn Timeline.charges_each_day(self, history: History, statement: Statement) {
  spec first = max(@period.first, history.hired)
  spec last = history.last_change_by(@period.last)

  require ledger.has_each_date(@days, first, last) and ledger.shows_vacation_of(statement, @days)
  require every day in @days { day.vacation == history.vacation_on(day.date) }

  claim every date: Date {
    if @period.has(date) { statement.vacation_on(date) == history.vacation_on(date) }
  }

  prove every date: Date {
    if first <= date <= last { statement.vacation_on(date) == history.vacation_on(date) }
  } by {
    prove @days[epoch_day(date) - epoch_day(first)].date == date
  }
}

// Vacation from a period's first day on doesn't change the leave that it opens with, or earns.
pub proof fn ignores_later_vacations(policy: Policy, a: History, b: History, period: Period) {
  require a.only_differs_in_vacations(b)
  require every date: Date {
    if date < period.first { a.vacation_on(date) == b.vacation_on(date) }
  }

  claim if Timeline.new(policy, a, period) returns in_a
      and Timeline.new(policy, b, period) returns in_b {
    in_a.held == in_b.held and ledger.only_differ_in_vacation(in_a.days, in_b.days)
  }

  earning.ignores_vacations(policy, a, b, period.last)
}

// Adding a request's costs to a timeline gives the timeline of the history with it approved.
pub proof fn Timeline.is_as_if_approved(
  self,
  before: Timeline,
  policy: Policy,
  history: History,
  request: Vacation,
  costs: [Size],
  approved: History,
) {
  require Timeline.new(policy, history, @period) returns planned and planned == before
  require @adds(costs, before) and @period.first == request.period.first
  require approved.adds(request, history) and verdict.are_costs_of(costs, history, request)
  require every problem: Problem { not problem.is_in_request(history, request) }

  claim if Timeline.new(policy, approved, @period) returns then { self == then }

  prove every date: Date {
    approved.vacation_on(date) == history.vacation_on(date) + history.cost_on(request, date)
  } by {
    approval_adds_cost(history, request, approved, date)
  }

  ignores_later_vacations(policy, approved, history, @period)
  prove not Problem.request_outside_employment.is_in_request(history, request)
  prove every i, day in @days { (costs.get(i) else 0) == history.cost_on(request, day.date) }
  prove every day in @days { day.vacation == approved.vacation_on(day.date) }
}

proof fn approval_adds_cost(history: History, request: Vacation, approved: History, date: Date) {
  require approved.adds(request, history)
  require not Problem.already_on_vacation(date).is_in_request(history, request)

  claim approved.vacation_on(date) == history.vacation_on(date) + history.cost_on(request, date)

  prove approved.due_on(date) == history.due_on(date)
  prove history.vacations.sum(each => each.asks_on(date)) >= 0
  prove approved.vacations.sum(each => each.asks_on(date))
    == history.vacations.sum(each => each.asks_on(date)) + request.asks_on(date)
}
