// The months of a leave year. If the year begins on March 15, each runs from a 15th to a 14th. They
// are numbered so that each leave year begins with a multiple of 12.

import time { Date, epoch_day }
import ./policy { MonthDay }

pub const days_in_longest_year = 366

pub data LeaveMonths { year_start: MonthDay }

pub fn LeaveMonths.number_of(self, date: Date) -> Int {
  number = date.year * 12 + date.month - @year_start.month
  if date.day >= @start(number).day { number } else { number - 1 }
}

// The number of the last month of the leave year that `date` is in.
pub fn LeaveMonths.last_in_year(self, date: Date) -> Int {
  @number_of(date).floor_div(12) * 12 + 11
}

pub fn LeaveMonths.length(self, number: Int) -> Int {
  claim 28 <= result <= 31

  start = @start(number)
  time.days_in_month(start.year, start.month) - start.day + @start(number + 1).day
}

// Returns none if that's after the year 9999, where the calendar ends.
pub fn LeaveMonths.last_day(self, number: Int) -> Date? {
  claim if result is some(last) and number.floor_mod(12) == 11 { @year_start.follows(last) }

  start = @start(number)
  if start.day == 1 { return Date.of(start.year, start.month, @length(number)) }
  next = @start(number + 1)
  Date.of(next.year, next.month, next.day - 1)
}

// This isn't a Date, since a month may begin outside the years that a Date can hold.
data Start { year: Int, month: time.Month, day: time.Day }

fn LeaveMonths.start(self, number: Int) -> Start {
  since_year_0 = number + @year_start.month - 1
  (year, month) = (since_year_0.floor_div(12), since_year_0.floor_mod(12) + 1)
  Start { year, month, day: min(@year_start.day, time.days_in_month(year, month)) }
}

// No leave year has more than `days_in_longest_year`.
pub proof fn LeaveMonths.year_is_over(self, date: Date, later: Date) {
  require epoch_day(later) == epoch_day(date) + days_in_longest_year

  claim @last_in_year(date) < @last_in_year(later)

  prove later.year > date.year
  prove later.year > date.year + 1
    or later.month > date.month
    or later.month == date.month and later.day >= date.day
  prove @number_of(later) >= @number_of(date) + 12
}
