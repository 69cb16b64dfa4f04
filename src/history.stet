// What the personnel system knows about one employee.

import time { Date }
import ./statement { Period, Term }

pub const minutes_in_day = 24 * 60

// All of the years 0 to 9999. Nobody could take more leave than this.
const minutes_in_calendar = 3_652_425 * minutes_in_day

pub type DayMinutes = Int where 0 <= it <= minutes_in_day

// Working hours, which hold from this date until the next change.
pub data Hours {
  from: Date,
  // The working minutes of each day, from Monday to Sunday.
  week: [DayMinutes; 7],
}

// Whole days away that aren't vacation. Typically sickness earns leave, and unpaid leave doesn't.
pub data Absence { period: Period, earns_leave: Bool }

pub data Vacation {
  period: Period,
  // How much of each day is taken off, or none for whole days.
  minutes_per_day: DayMinutes? = none,
}

// The most that this vacation can cost on one day.
pub fn Vacation.daily_limit(self) -> DayMinutes { @minutes_per_day else minutes_in_day }

// Leave that's left from before a statement begins.
pub data Held { term: Term, minutes: Int } where minutes >= 0

// The leave that the employee held or owed on the morning of `date`, before anything was credited
// that day. What's owed may be over the borrowing limit.
pub data Opening { date: Date, held: List<Held>, owed: Int = 0 }
  where held.all(each => each.minutes <= minutes_in_calendar) and 0 <= owed <= minutes_in_calendar

// One spell of employment, past and planned. Its lists may be in any order.
pub data History {
  hired: Date,
  last_day: Date? = none,
  // One of these has to be in force on the hire date.
  hours: List<Hours>,
  absences: List<Absence> = [],
  // Every vacation that's taken or approved.
  vacations: List<Vacation> = [],
  holidays: List<Date> = [],
  // A known balance to start from. With none, it's rebuilt from the hire date.
  opening: Opening? = none,
}

pub fn History.is_employed_on(self, date: Date) -> Bool {
  claim result == not (date < @hired or @last_day is some(last) and last < date)

  @hired <= date <= (@last_day else date)
}

// The balance that all later ones are worked out from. If none is given, nothing is held or owed
// on the hire date.
pub spec fn History.starting_balance(self) -> Opening {
  @opening else Opening { date: @hired, held: [] }
}

// The last day up to `date` on which the balance can change. A leaver's stays as it is.
pub spec fn History.last_change_by(self, date: Date) -> Date {
  if @last_day is some(last) and last < date { last } else { date }
}

// The hours with the latest start that's on or before `date`.
pub spec fn History.hours_on(self, date: Date) -> Hours? {
  @hours.first_where(
    each => each.from <= date and not @hours.any(other => each.from < other.from <= date)
  )
}

// Any other day of employment is a day off. Being away doesn't make it one.
pub spec fn History.is_working_day(self, date: Date) -> Bool {
  @is_employed_on(date)
    and not @holidays.has(date)
    and @hours_on(date) is some(hours)
    and hours.week[date.weekday() - 1] > 0
}

pub spec fn History.is_first_working_day(self, date: Date, period: Period) -> Bool {
  period.has(date) and @is_working_day(date) and every earlier: Date {
    if period.first <= earlier < date { not @is_working_day(earlier) }
  }
}

pub spec fn History.is_absent_on(self, date: Date) -> Bool {
  @absences.any(each => each.period.has(date))
}

// Whether `period` has a working day, and every one of them is in an absence.
pub spec fn History.is_absent_throughout(self, period: Period) -> Bool {
  (any date: Date { period.has(date) and @is_working_day(date) }) and every date: Date {
    if period.has(date) and @is_working_day(date) { @is_absent_on(date) }
  }
}

// Whether `date` is in an absence that earns no leave.
pub spec fn History.is_unpaid_on(self, date: Date) -> Bool {
  @absences.any(each => each.period.has(date) and not each.earns_leave)
}

// Whether the nearest working day on or before `date` is unpaid.
pub spec fn History.is_unpaid_behind(self, date: Date) -> Bool {
  any day: Date {
    day <= date and @is_working_day(day) and @is_unpaid_on(day) and every other: Date {
      if day < other <= date { not @is_working_day(other) }
    }
  }
}

// Whether the nearest working day on or after `date` is unpaid.
pub spec fn History.is_unpaid_ahead(self, date: Date) -> Bool {
  any day: Date {
    date <= day and @is_working_day(day) and @is_unpaid_on(day) and every other: Date {
      if date <= other < day { not @is_working_day(other) }
    }
  }
}

pub spec fn History.earns_nothing_on(self, date: Date) -> Bool {
  @is_unpaid_on(date) or @is_unpaid_behind(date) and @is_unpaid_ahead(date)
}

// The length of the working week that `date` earns leave for.
pub spec fn History.earning_week_on(self, date: Date) -> Int {
  if @earns_nothing_on(date) { return 0 }
  hours = @hours_on(date) else return 0
  hours.week.sum()
}

// The minutes that the employee would work on `date` if they took no vacation.
pub spec fn History.due_on(self, date: Date) -> Int {
  if not @is_employed_on(date) or @holidays.has(date) { return 0 }
  if @is_absent_on(date) { return 0 }
  hours = @hours_on(date) else return 0
  hours.week[date.weekday() - 1]
}

// How many of those are taken as vacation.
pub spec fn History.vacation_on(self, date: Date) -> Int {
  min(@due_on(date), @vacations.sum(each => each.asks_on(date)))
}

pub spec fn Vacation.asks_on(self, date: Date) -> Int {
  if @period.has(date) { @minutes_per_day else minutes_in_day } else { 0 }
}

// The minutes that `request` would take off on `date`.
pub spec fn History.cost_on(self, request: Vacation, date: Date) -> Int {
  min(@due_on(date), request.asks_on(date))
}

pub spec fn History.only_differs_in_vacations(self, other: History) -> Bool {
  self == History { ..other, vacations: @vacations }
}

// Whether `away` runs from one working day to another, and all of its working days are unpaid.
pub spec fn History.is_unpaid_throughout(self, away: Period) -> Bool {
  @is_working_day(away.first) and @is_working_day(away.last) and every date: Date {
    if away.has(date) and @is_working_day(date) { @is_unpaid_on(date) }
  }
}

pub spec fn History.only_differs_in_absences_during(self, away: Period, other: History) -> Bool {
  self == History { ..other, absences: @absences } and every date: Date {
    away.has(date)
      or @is_absent_on(date) == other.is_absent_on(date)
        and @is_unpaid_on(date) == other.is_unpaid_on(date)
  }
}

// Whether this is `before` with the request approved, wherever in the list that's put.
pub spec fn History.adds(self, request: Vacation, before: History) -> Bool {
  @only_differs_in_vacations(before) and is_permutation(@vacations, before.vacations + [request])
}

// Whether every day earns the same in both, and a vacation on it costs the same.
pub spec fn History.works_like(self, other: History) -> Bool {
  self == History { ..other, absences: @absences } and every date: Date {
    @earning_week_on(date) == other.earning_week_on(date) and @due_on(date) == other.due_on(date)
  }
}
