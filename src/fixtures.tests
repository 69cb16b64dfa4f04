// Short ways to write the values that tests need.

import time { Date }
import ./history { History, Hours, Vacation }
import ./ledger { Held }
import ./policy { Allowance, MonthDay, Policy }
import ./statement { Period, Term }

pub fn on(text: Str) -> Date { Date.parse(text) else panic("a test has a bad date") }

pub fn span(first: Str, last: Str) -> Period { Period { first: on(first), last: on(last) } }

// The same minutes on each day from Monday to Friday.
pub fn weekdays(from: Str, minutes: Int) -> Hours {
  Hours { from: on(from), week: [minutes, minutes, minutes, minutes, minutes, 0, 0] }
}

pub fn full_timer(hired: Str) -> History {
  History { hired: on(hired), hours: [weekdays(hired, 480)] }
}

pub fn off(first: Str, last: Str) -> Vacation { Vacation { period: span(first, last) } }

// 25 days of 8 hours in a calendar year, which is 1,000 minutes a month. They last until March 31.
pub fn usual_policy() -> Policy {
  Policy {
    full_time_week: 2400,
    allowances: [Allowance { after_months: 0, minutes: 12_000 }],
    year: :from_date(MonthDay { month: 1, day: 1 }),
    earning: :monthly,
    carry_over_months: 3,
    carry_over_limit: none,
  }
}

pub fn held(minutes: Int, earned_on: Str, expires: Str?) -> Held {
  Held { term: Term { earned_on: on(earned_on), expires: expires.map(text => on(text)) }, minutes }
}
