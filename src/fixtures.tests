// Short ways to write the values that tests need.

import time { Date }
import ./history { History, Hours, Vacation }
import ./statement { Period }

pub fn on(text: Str) -> Date { Date.parse(text) else panic("a test has a bad date") }

pub fn span(first: Str, last: Str) -> Period { Period { first: on(first), last: on(last) } }

// The same minutes on each day from Monday to Friday.
pub fn weekdays(from: Str, minutes: Int) -> Hours {
  Hours { from: on(from), week: [minutes, minutes, minutes, minutes, minutes, 0, 0] }
}

pub fn full_timer(hired: Str) -> History {
  History { hired: on(hired), hours: [weekdays(hired, 480)] }
}

pub fn off(first: Str, last: Str) -> Vacation { Vacation { period: span(first, last) } }
