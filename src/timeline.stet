// Rebuilds the balance up to the start of a period, and lists what happens in the period itself.

part proofs/timeline

import time { Date, epoch_day }
import ./earning
import ./history { Held, History, Opening, Vacation }
import ./ledger { Day, Debt }
import ./policy { Policy }
import ./problem { Problem }
import ./proofs/balance { held_from, left_from }
import ./requests
import ./statement { Period, Statement, owed_at }

pub type Timeline {
  pub readonly period: Period,
  pub readonly held: List<Held>,
  pub readonly debt: Debt,
  pub readonly days: List<Day>,
}
  claim @debt.owed == 0 or every each in @held { each.minutes == 0 }
  claim ledger.follow_on(@days, @held)

pub fn Timeline.new(policy: Policy, history: History, period: Period) -> Timeline fails Problem {
  spec last = history.last_change_by(period.last)

  claim if fails problem { problem.is_in_records(policy, history, period.first) }
  claim if succeeds {
    every problem: Problem { not problem.is_in_records(policy, history, period.first) }
  }

  claim if succeeds {
    result.period == period and result.debt.limit == policy.borrowing_limit
  }

  claim if succeeds and history.opening is some(given) and given.date == period.first {
    result.held == given.held and result.debt.owed == given.owed
  }

  claim if succeeds {
    result.is_cut_from(earning.ledger_days(policy, history, period.last), history)
  }

  claim if succeeds {
    every day in result.days { day.vacation == history.vacation_on(day.date) }
  }

  claim if succeeds { earning.only_limits_carry_over(result.days, policy, history) }
  claim if succeeds { ledger.marks_last_day(result.days, history.last_day) }
  claim if succeeds {
    ledger.has_each_date(result.days, max(period.first, history.hired), last)
  }

  claim if succeeds {
    every each in result.held {
      each.minutes == 0 or not ledger.is_over(each.term.expires, min(period.first, last))
    }
  }

  check_opening(history, period.first)

  // This is the starting balance. The claims say what that is by themselves, so as to check it.
  opening = history.opening else Opening { date: history.hired, held: [] }
  debt = Debt { owed: opening.owed, limit: policy.borrowing_limit }
  var all = earning.ledger_days(policy, history, period.last)
  spec whole = all
  days = all.split_off(all.partition_point(day => day.date < period.first))
  earlier = all[all.partition_point(day => day.date < opening.date)..]

  // The dates are consecutive, so each one gives its own position.
  prove all.size == days_before(whole, history, period.first) and days == whole[all.size..]
  prove all.size - earlier.size == days_before(whole, history, opening.date)
  prove earlier
    == whole[days_before(whole, history, opening.date)..days_before(whole, history, period.first)]

  // This step keeps the proof quick.
  prove if period.first <= last {
    earlier.size == max(0, epoch_day(period.first) - epoch_day(opening.date))
  }

  prove earlier.size > 0 or opening.held.is_empty() or opening.date == period.first <= last
  eve = earlier.last() else return Timeline { period, held: opening.held, debt, days }

  past = ledger.replay(Period { first: opening.date, last: eve.date }, opening.held, earlier, debt)
  held =
    past.portions.map(portion => Held { term: portion.term, minutes: portion.totals.remaining })

  // The eve is the day before the period, or a leaver's last day. What's held outlasts the first,
  // or was good on the second.
  prove epoch_day(eve.date) == min(epoch_day(period.first) - 1, epoch_day(last))
  prove every each in held {
    each.minutes == 0
      or each.term.outlasts(eve.date)
      or eve.date == history.last_day and each.term.expires == eve.date
  }

  // This step keeps the proof quick.
  prove every each in held {
    each.minutes == 0 or not ledger.is_over(each.term.expires, min(period.first, last))
  }

  owed = owed_at(past.totals.remaining)
  prove owed == 0 or every each in held { each.minutes == 0 } by {
    // Beside a debt, the portions come to 0, and none of them is negative.
    ledger.each_is_within_sum(past.portions)
  }

  Timeline { period, held, debt: Debt { ..debt, owed }, days }
}

// Adds these minutes of vacation to the period's first days.
pub fn Timeline.add_vacation(edit self, costs: [Size]) {
  require costs.size <= @days.size

  claim @adds(costs, old self)
  claim @days.sum(day => day.vacation) == (old @days).sum(day => day.vacation) + costs.sum()

  for at, cost in costs { @days[at].vacation += cost }
}

pub spec fn Timeline.adds(self, costs: [Size], before: Timeline) -> Bool {
  @period == before.period
    and @held == before.held
    and @debt == before.debt
    and ledger.only_differ_in_vacation(@days, before.days)
    and every i, day in @days {
      day.vacation == before.days[i].vacation + (costs.get(i) else 0)
    }
}

pub fn Timeline.statement(self) -> Statement { ledger.replay(@period, @held, @days, @debt) }

fn check_opening(history: History, first: Date) fails Problem {
  claim if fails problem { problem.is_in_opening(history, first) }
  claim if succeeds {
    every problem: Problem { not problem.is_in_opening(history, first) }
  }

  claim if succeeds and history.opening is some(opening) {
    history.is_employed_on(opening.date)
      and opening.date <= first
      and (opening.owed == 0 or every held in opening.held { held.minutes == 0 })
      and every held in opening.held { not ledger.is_over(held.term.expires, opening.date) }
  }

  opening = history.opening else return
  if not history.is_employed_on(opening.date) { fail :opening_outside_employment }
  for index, held in opening.held {
    // The policy credits what's earned from the opening date on, so this would be counted twice.
    if held.term.earned_on >= opening.date { fail :opening_not_yet_earned(index) }
    if ledger.is_over(held.term.expires, opening.date) { fail :opening_already_expired(index) }
    if opening.owed > 0 and held.minutes > 0 { fail :opening_owes_and_holds }
  }

  if first < opening.date { fail :before_opening(opening.date) }
}
