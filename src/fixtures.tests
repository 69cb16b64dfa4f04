// Short ways to write the values that tests need. A helper that two files use belongs here.

import time { Date }
import ./history { Absence, Held, History, Hours, Vacation }
import ./ledger { Day }
import ./policy { Allowance, MonthDay, Policy }
import ./statement { Period, Term }
import ./verdict { Gap }

pub fn on(text: Str) -> Date { Date.parse(text) else panic("a test has a bad date") }

pub fn span(first: Str, last: Str) -> Period { Period { first: on(first), last: on(last) } }

pub fn days_after(date: Date, days: Int) -> Date {
  date.plus_days(days) else panic("a test's dates are near")
}

pub fn months_after(date: Date, months: Int) -> Date {
  date.plus_months(months) else panic("a test's dates are near")
}

// By default, 25 days of 8 hours in a calendar year, which is 1,000 minutes at the end of each
// month. They last until March 31.
pub fn usual_policy(allowance: Int = 12_000) -> Policy {
  Policy {
    full_time_week: 2400,
    allowances: [Allowance { after_months: 0, minutes: allowance }],
    year: :from_date(MonthDay { month: 1, day: 1 }),
    earning: :monthly,
    carry_over_months: 3,
    carry_over_limit: none,
  }
}

// The same minutes on each day from Monday to Friday.
pub fn weekdays(from: Str, minutes: Int) -> Hours {
  Hours { from: on(from), week: [minutes, minutes, minutes, minutes, minutes, 0, 0] }
}

pub fn full_timer(hired: Str) -> History {
  History { hired: on(hired), hours: [weekdays(hired, 480)] }
}

// A full-timer who is hired on 2027-01-01, and has these vacations approved.
pub fn newcomer(vacations: [Vacation]) -> History {
  History { ..full_timer("2027-01-01"), vacations }
}

pub fn leaver(last_day: Str, history: History = newcomer([])) -> History {
  History { ..history, last_day: on(last_day) }
}

pub fn off(first: Str, last: Str) -> Vacation { Vacation { period: span(first, last) } }

pub fn part_days(minutes_per_day: Int, first: Str, last: Str) -> Vacation {
  Vacation { period: span(first, last), minutes_per_day }
}

pub fn unpaid(first: Str, last: Str) -> Absence {
  Absence { period: span(first, last), earns_leave: false }
}

pub fn sickness(first: Str, last: Str) -> Absence {
  Absence { period: span(first, last), earns_leave: true }
}

pub fn held(minutes: Int, earned_on: Str, expires: Str?) -> Held {
  Held { term: Term { earned_on: on(earned_on), expires: expires.map(text => on(text)) }, minutes }
}

pub fn gap(from: Str, minutes: Int) -> Gap { Gap { from: on(from), minutes } }

// The ledger needs every date, so this adds the quiet ones from `first` up to the last of `days`.
pub fn with_quiet_days(first: Str, days: [Day]) -> List<Day> {
  on(first)
    .through(days[days.size - 1].date)
    .map(date => days.first_where(day => day.date == date) else Day { date })
}
