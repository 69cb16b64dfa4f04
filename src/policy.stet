// The employer's rules on earning, carrying over and losing leave.

import time { Date }
import ./history { History, minutes_in_day }

pub type WeekMinutes = Int where 1 <= it <= 7 * minutes_in_day
pub type YearMinutes = Int where 0 <= it <= 366 * minutes_in_day
pub type BorrowingLimit = Int where it >= 0
pub type Tolerance = Int where 0 <= it <= minutes_in_day

// A day of the year. February 29 stands for the 28th in a year that has none.
pub data MonthDay { month: time.Month, day: time.Day } where day <= time.days_in_month(2000, month)

pub type LeaveYear = from_date(MonthDay) | from_hire_date

// Leave is credited a twelfth at a time on each month's last day, or all on the year's first day.
pub type Earning = monthly | in_advance

// What a full-time employee earns in a year, once they've served this many months.
pub data Allowance { after_months: Size, minutes: YearMinutes }

pub data Policy {
  // Leave is earned in proportion to the employee's week over this one.
  full_time_week: WeekMinutes,
  // In any order. One of them has to apply after 0 months.
  allowances: List<Allowance>,
  year: LeaveYear,
  earning: Earning,
  // How many months leave lasts after the end of the year it's earned in, or none for ever.
  carry_over_months: Size?,
  // The most minutes that pass into a new leave year, or none for no limit.
  carry_over_limit: Size?,
  // The most minutes that may be owed, whatever the employee's hours. With 0, nothing is borrowed.
  borrowing_limit: BorrowingLimit = 0,
  // The most minutes that a request may be short in all, and still be nearly covered.
  tolerance: Tolerance = 0,
}

pub spec fn Policy.only_differs_in_tolerance(self, other: Policy) -> Bool {
  self == Policy { ..other, tolerance: @tolerance }
}

// The carry-over limit, if this employee passes from `date` into a new leave year.
pub spec fn Policy.limit_after(self, history: History, date: Date) -> Size? {
  stays = history.is_employed_on(date) and history.last_day != date
  if stays and @year_start(history.hired).follows(date) { @carry_over_limit } else { none }
}

pub spec fn Policy.year_start(self, hired: Date) -> MonthDay {
  if @year is :from_date(start) { start } else { MonthDay { month: hired.month, day: hired.day } }
}

// Whether this is the day after `date`.
pub spec fn MonthDay.follows(self, date: Date) -> Bool {
  days = time.days_in_month(date.year, date.month)
  if date.day == days {
    @day == 1 and @month == date.month % 12 + 1
  } else {
    @month == date.month and min(@day, days) == date.day + 1
  }
}
