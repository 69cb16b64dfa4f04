// Draws random records for drawn.tests. They fall within the same few years, so that they overlap.

import random { Rng }
import time { Date }
import ../src/fixtures { days_after, on }
import ../src/history { Absence, Held, History, Hours, Opening, Vacation }
import ../src/policy { Allowance, Earning, MonthDay, Policy }
import ../src/statement { Period, Term }

pub fn any_period(edit rng: Rng, earliest: Date, longest: Int) -> Period {
  first = days_after(earliest, rng.below(700))
  Period { first, last: days_after(first, rng.below(longest)) }
}

// Zero is common in real policies, so it's drawn often.
fn maybe_below(edit rng: Rng, limit: Int) -> Int? {
  match rng.below(6) {
    0 | 1 => none
    2 => 0
    else => rng.below(limit)
  }
}

pub fn any_policy(edit rng: Rng) -> Policy {
  starts = [
    on("2020-01-01"),
    on("2020-02-29"),
    on("2020-08-31"),
    days_after(on("2020-01-01"), rng.below(366)),
  ]
  Date { month, day, .. } = starts[rng.below(4)]
  Policy {
    full_time_week: 2000 + rng.below(500),
    allowances: [1 + rng.below(24), 0].map(after_months => Allowance {
      after_months,
      minutes: rng.below(20_000),
    }),
    year: if rng.below(3) == 0 { :from_hire_date } else { :from_date(MonthDay { month, day }) },
    earning: Earning.all[rng.below(2)],
    carry_over_months: maybe_below(edit rng, 16).map(months => Size(months)),
    carry_over_limit: maybe_below(edit rng, 5000).map(minutes => Size(minutes)),
    borrowing_limit: maybe_below(edit rng, 5000) else rng.below(2) * Int.max_value(),
    tolerance: maybe_below(edit rng, 1440) else 1440,
  }
}

fn any_hours(edit rng: Rng, from: Date) -> Hours {
  var hours = Hours { from, week: [0; 7] }
  for _ in 0..7 { hours.week[rng.below(7)] = rng.below(600) }
  hours
}

pub fn any_vacation(edit rng: Rng, earliest: Date) -> Vacation {
  var vacation = Vacation { period: any_period(edit rng, earliest, 21) }
  if rng.below(4) == 0 { vacation.minutes_per_day = rng.below(400) }
  vacation
}

pub fn any_history(edit rng: Rng) -> History {
  hired = days_after(on("2023-01-01"), rng.below(500))
  var history = History { hired, hours: [any_hours(edit rng, hired)] }
  change = days_after(hired, 1 + rng.below(700))
  history.hours.insert(0, any_hours(edit rng, change))
  if rng.below(4) == 0 { history.last_day = days_after(hired, rng.below(900)) }
  for _ in 0..20 { history.holidays.push(days_after(hired, rng.below(700))) }
  for _ in 0..rng.below(7) {
    history.vacations.push(any_vacation(edit rng, days_after(hired, -10)))
  }

  for _ in 0..rng.below(4) {
    history.absences.push(Absence {
      period: any_period(edit rng, hired, 60),
      earns_leave: rng.below(2) == 0,
    })
  }

  if rng.below(2) == 0 {
    date = min(days_after(hired, rng.below(200)), history.last_day else on("9999-12-31"))
    held = List.filled_by(4, _ => {
      expires = maybe_below(edit rng, 800).map(days => days_after(date, days))
      Held {
        term: Term { earned_on: days_after(date, -1 - rng.below(400)), expires },
        minutes: rng.below(2000),
      }
    })

    history.opening = if rng.below(3) == 0 {
      Opening { date, held: [], owed: rng.below(8000) }
    } else {
      Opening { date, held }
    }
  }

  history
}

pub fn first_known(history: History) -> Date { history.opening?.date else history.hired }

// Short absences follow each other closely, with holidays or years of no hours between some of
// them.
pub fn any_broken_history(edit rng: Rng) -> History {
  var history = any_history(edit rng)
  history.hours = [any_hours(edit rng, history.hired)]
  var date = days_after(history.hired, rng.below(2) * rng.below(400))
  for _ in 0..12 {
    last = days_after(date, rng.below(4))
    history.absences.push(Absence {
      period: Period { first: date, last },
      earns_leave: rng.below(5) == 0,
    })

    date = days_after(last, 1 + rng.below(3))
    match rng.below(8) {
      0 | 1 => {
        date = days_after(date, rng.below(40))
        history.holidays.extend(days_after(last, rng.below(2)).through(days_after(date, -1)))
      }
      2 => {
        history.hours.push(Hours { from: date, week: [0; 7] })
        date = days_after(date, 1 + rng.below(800))
        if rng.below(8) > 0 { history.hours.push(any_hours(edit rng, date)) }
      }
      else => {}
    }
  }

  history
}
