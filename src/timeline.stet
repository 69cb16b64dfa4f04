// Rebuilds the balance up to the start of a period, and lists what happens in the period itself.

import ./earning
import ./history { History, Opening }
import ./ledger { Day, Held }
import ./policy { Policy }
import ./problem { Problem }
import ./statement { Period, Statement }

pub data Timeline { period: Period, held: List<Held>, days: List<Day> }

pub fn Timeline.new(policy: Policy, history: History, period: Period) -> Timeline fails Problem {
  if history.opening is some(opening) {
    check_opening(opening, history)
    if period.first < opening.date { fail :before_opening(opening.date) }
  }

  opening = history.opening else Opening { date: history.hired, held: [] }
  var earlier = earning.ledger_days(policy, history, period.last)
  earlier.retain(day => day.date >= opening.date)
  days = earlier.split_off(earlier.partition_point(day => day.date < period.first))
  eve = earlier.last() else return Timeline { period, held: opening.held, days }

  past = ledger.replay(Period { first: opening.date, last: eve.date }, opening.held, earlier)
  held =
    past.portions.map(portion => Held { term: portion.term, minutes: portion.totals.remaining })
  Timeline { period, held, days }
}

// Adds these minutes of vacation to the period's first days.
pub fn Timeline.add_vacation(edit self, costs: [Size]) {
  require costs.size <= @days.size

  claim @period == old @period
  claim @days.sum(day => day.vacation) == (old @days).sum(day => day.vacation) + costs.sum()

  for at, cost in costs { @days[at].vacation += cost }
}

pub fn Timeline.statement(self) -> Statement { ledger.replay(@period, @held, @days) }

fn check_opening(opening: Opening, history: History) fails Problem {
  if not history.is_employed_on(opening.date) { fail :opening_outside_employment }
  for index, held in opening.held {
    // The policy credits what's earned from the opening date on, so this would be counted twice.
    if held.term.earned_on >= opening.date { fail :opening_not_yet_earned(index) }
    if ledger.is_over(held.term.expires, opening.date) { fail :opening_already_expired(index) }
  }
}
