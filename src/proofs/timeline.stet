// Lemmas about timelines.

part of timeline

pub proof fn Timeline.charges_each_day(self, history: History, statement: Statement) {
  spec first = max(@period.first, history.hired)
  spec last = history.last_change_by(@period.last)

  require ledger.has_each_date(@days, first, last) and ledger.shows_vacation_of(statement, @days)
  require every day in @days { day.vacation == history.vacation_on(day.date) }

  claim every date: Date {
    if @period.has(date) { statement.vacation_on(date) == history.vacation_on(date) }
  }

  prove every date: Date {
    if first <= date <= last { statement.vacation_on(date) == history.vacation_on(date) }
  } by {
    prove @days[epoch_day(date) - epoch_day(first)].date == date
  }
}

// Vacation from a period's first day on doesn't change the leave that it opens with, or earns.
pub proof fn ignores_later_vacations(policy: Policy, a: History, b: History, period: Period) {
  require a.only_differs_in_vacations(b)
  require every date: Date {
    if date < period.first { a.vacation_on(date) == b.vacation_on(date) }
  }

  claim if Timeline.new(policy, a, period) returns in_a
      and Timeline.new(policy, b, period) returns in_b {
    in_a.held == in_b.held
      and in_a.debt == in_b.debt
      and ledger.only_differ_in_vacation(in_a.days, in_b.days)
  }

  earning.ignores_vacations(policy, a, b, period.last)

  // These steps keep the proof quick.
  if earning.ledger_days(policy, a, period.last) returns all_a
      and earning.ledger_days(policy, b, period.last) returns all_b {
    cut = days_before(all_a, a, period.first)
    prove every i in 0..cut { all_a[i] == all_b[i] }
    prove all_a[..cut] == all_b[..cut]
    prove all_a.partition_point(day => day.date < period.first) == cut
    prove all_b.partition_point(day => day.date < period.first) == cut
  }
}

pub proof fn goes_by_work(policy: Policy, a: History, b: History, period: Period) {
  require a.works_like(b)

  claim if Timeline.new(policy, a, period) returns in_a
      and Timeline.new(policy, b, period) returns in_b {
    in_a == in_b
  }

  earning.goes_by_work(policy, a, b, period.last)
}

// Adding a request's costs to a timeline gives the timeline of the history with it approved.
pub proof fn Timeline.is_as_if_approved(
  self,
  before: Timeline,
  policy: Policy,
  history: History,
  request: Vacation,
  costs: [Size],
  approved: History,
) {
  require Timeline.new(policy, history, @period) returns planned and planned == before
  require @adds(costs, before) and @period.first == request.period.first
  require approved.adds(request, history) and requests.are_costs_of(costs, history, request)
  require every problem: Problem { not problem.is_in_request(history, request) }

  claim if Timeline.new(policy, approved, @period) returns then { self == then }

  prove every date: Date {
    approved.vacation_on(date) == history.vacation_on(date) + history.cost_on(request, date)
  } by {
    approval_adds_cost(history, request, approved, date)
  }

  ignores_later_vacations(policy, approved, history, @period)
  prove not Problem.request_outside_employment.is_in_request(history, request)
  prove every i, day in @days { (costs.get(i) else 0) == history.cost_on(request, day.date) }
  prove every day in @days { day.vacation == approved.vacation_on(day.date) }
}

pub proof fn approval_adds_cost(
  history: History,
  request: Vacation,
  approved: History,
  date: Date,
) {
  require approved.adds(request, history)
  require not Problem.already_on_vacation(date).is_in_request(history, request)

  claim approved.vacation_on(date) == history.vacation_on(date) + history.cost_on(request, date)
}

// Approving a request makes no day less short.
pub proof fn approval_covers_no_more(
  policy: Policy,
  history: History,
  request: Vacation,
  approved: History,
  period: Period,
) {
  require approved.adds(request, history) and period.first == request.period.first
  require every problem: Problem { not problem.is_in_request(history, request) }

  claim if Timeline.new(policy, history, period) returns planned
      and planned.statement() returns before
      and Timeline.new(policy, approved, period) returns proposed
      and proposed.statement() returns after {
    every date: Date { after.uncovered_on(date) >= before.uncovered_on(date) }
  }

  prove every date: Date {
    approved.vacation_on(date) == history.vacation_on(date) + history.cost_on(request, date)
  } by {
    approval_adds_cost(history, request, approved, date)
  }

  ignores_later_vacations(policy, approved, history, period)
  if Timeline.new(policy, history, period) returns planned
      and Timeline.new(policy, approved, period) returns proposed {
    prove balance.takes_more(proposed.days, planned.days)
    proposed.is_no_less_short(
      planned,
      max(period.first, history.hired),
      history.last_change_by(period.last),
    )
  }
}

proof fn Timeline.is_no_less_short(self, other: Timeline, first: Date, last: Date) {
  require @held == other.held and @debt == other.debt and balance.takes_more(@days, other.days)
  require ledger.has_each_date(other.days, first, last)

  claim if @statement() returns after and other.statement() returns before {
    every date: Date { after.uncovered_on(date) >= before.uncovered_on(date) }
  }

  if @statement() returns after and other.statement() returns before {
    prove every date: Date { after.uncovered_on(date) >= before.uncovered_on(date) } by {
      at = epoch_day(date) - epoch_day(first)
      if first <= date <= last {
        prove @days[at].date == date and other.days[at].date == date
        balance.more_leaves_less(
          @held,
          @debt,
          @days[..at],
          other.days[..at],
          balance.usable_on(date),
        )
        prove after.uncovered_on(date) == balance.uncovered_part_at(@held, @debt, @days, at)
        prove before.uncovered_on(date) == balance.uncovered_part_at(@held, @debt, other.days, at)
      } else {
        prove before.vacation_on(date) == 0
        prove before.covered_on(date) >= 0
        prove after.uncovered_on(date) >= 0
      }
    }
  }
}

pub proof fn statements_join_up(policy: Policy, history: History, earlier: Period, later: Period) {
  require epoch_day(later.first) == epoch_day(earlier.last) + 1

  claim if Timeline.new(policy, history, earlier) returns first
      and first.statement() returns before
      and Timeline.new(policy, history, later) returns second
      and second.statement() returns after {
    after.opens_with(before)
  }

  joins_up(policy, history, earlier, later)
  if Timeline.new(policy, history, earlier) returns first
      and first.statement() returns before
      and Timeline.new(policy, history, later) returns second
      and second.statement() returns after {
    // This step keeps the proof quick.
    prove every rank: Int {
      balance.remaining_from(before, rank) == left_from(first.held, first.debt, first.days, rank)
        and balance.opening_from(after, rank) == held_from(second.held, rank) - second.debt.owed
    }

    balance.ranks_settle_terms(before, after)
  }
}

// The leave that's left after one period's days is what the next period's timeline holds or owes.
proof fn joins_up(policy: Policy, history: History, earlier: Period, later: Period) {
  require epoch_day(later.first) == epoch_day(earlier.last) + 1

  claim if Timeline.new(policy, history, earlier) returns before
      and Timeline.new(policy, history, later) returns after {
    every rank: Int {
      held_from(after.held, rank) - after.debt.owed
        == left_from(before.held, before.debt, before.days, rank)
    }
  }

  earning.only_adds_days(policy, history, earlier.last, later.last)
  if Timeline.new(policy, history, earlier) returns before
      and Timeline.new(policy, history, later) returns after
      and earning.ledger_days(policy, history, earlier.last) returns short
      and earning.ledger_days(policy, history, later.last) returns long {
    opening = history.starting_balance()
    debt = Debt { owed: opening.owed, limit: policy.borrowing_limit }
    first = days_before(short, history, opening.date)
    cut = days_before(short, history, earlier.first)
    prove first <= cut and days_before(long, history, opening.date) == first or short.size == 0
    prove days_before(long, history, later.first) == short.size
    prove long[days_before(long, history, opening.date)..short.size]
      == short[first..cut] + short[cut..]
    prove every rank: Int {
      held_from(after.held, rank) - after.debt.owed
        == left_from(before.held, before.debt, before.days, rank)
    } by {
      balance.resumes(
        opening.held,
        debt,
        short[first..cut],
        before.held,
        before.debt,
        short[cut..],
        rank,
      )
    }
  }
}

// A statement ends with the debt that all the days up to its end leave, wherever it begins.
proof fn Timeline.ends_owing(self, all: [Day], history: History) {
  spec opening = history.starting_balance()
  spec debt = Debt { owed: opening.owed, limit: @debt.limit }
  spec first = days_before(all, history, opening.date)

  require @is_cut_from(all, history)

  claim if @statement() returns statement {
    statement.owed_at_end() == balance.debt_left(opening.held, debt, all[first..])
  }

  cut = days_before(all, history, @period.first)
  balance.resumes(opening.held, debt, all[first..cut], @held, @debt, @days, balance.lowest_rank)
  if @statement() returns statement {
    prove balance.remaining_from(statement, balance.lowest_rank) == statement.totals.remaining
  }
}

// A leaver owes what they did after their last vacation, less what's been credited since.
pub proof fn only_repays_after(policy: Policy, history: History, period: Period, final: Period) {
  require history.last_day == final.last
  require every each in history.vacations { each.period.last <= period.last }

  claim if Timeline.new(policy, history, period) returns sooner
      and sooner.statement() returns before
      and Timeline.new(policy, history, final) returns later
      and later.statement() returns after
      and earning.ledger_days(policy, history, final.last) returns all {
    after.owed_at_end() == max(before.owed_at_end() - earning.credited_after(all, period.last), 0)
  }

  if Timeline.new(policy, history, period) returns sooner
      and Timeline.new(policy, history, final) returns later
      and earning.ledger_days(policy, history, period.last) returns some_days
      and earning.ledger_days(policy, history, final.last) returns all {
    sooner.ends_owing(some_days, history)
    later.ends_owing(all, history)
    prove some_days.size <= all.size and some_days == all[..some_days.size] by {
      if period.last <= final.last {
        earning.only_adds_days(policy, history, period.last, final.last)
      } else {
        earning.only_adds_days(policy, history, final.last, period.last)
      }
    }

    prove not Problem.opening_owes_and_holds.is_in_records(policy, history, period.first)
    opening = history.starting_balance()
    prove every date: Date {
      if date > period.last { history.vacation_on(date) == 0 }
    }

    first = days_before(all, history, opening.date)
    prove days_before(some_days, history, opening.date) == first
    debt = Debt { owed: opening.owed, limit: policy.borrowing_limit }
    later_days_repay(opening.held, debt, all, first, some_days.size, period.last)
  }
}

proof fn later_days_repay(held: [Held], debt: Debt, all: [Day], first: Int, cut: Int, date: Date) {
  require debt.owed == 0 or every each in held { each.minutes == 0 }
  require 0 <= first <= cut <= all.size
  require every i, day in all { (day.date > date) == (i >= cut) }
  require every day in all {
    if day.date > date { day.vacation == 0 }
  }

  claim balance.debt_left(held, debt, all[first..])
    == max(balance.debt_left(held, debt, all[first..cut]) - earning.credited_after(all, date), 0)

  balance.only_repays(held, debt, all[first..], cut - first)
  prove earning.credited_after(all[..cut], date) == 0
}

// How many of the employment's first `days` come before `date`.
spec fn days_before(days: [Day], history: History, date: Date) -> Int {
  min(max(epoch_day(date) - epoch_day(history.hired), 0), days.size)
}

// Whether this has the leave that's left after the days from the opening balance up to its period,
// and the rest of the days.
spec fn Timeline.is_cut_from(self, all: [Day], history: History) -> Bool {
  opening = history.starting_balance()
  debt = Debt { owed: opening.owed, limit: @debt.limit }
  first = days_before(all, history, opening.date)
  cut = days_before(all, history, @period.first)
  first <= cut and @days == all[cut..] and every rank: Int {
    held_from(@held, rank) - @debt.owed == left_from(opening.held, debt, all[first..cut], rank)
  }
}
