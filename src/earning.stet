// Applies a policy to a history, to say when leave is credited and when it's lost.

part proofs/earning

import time { Date, epoch_day }
import ./calendar { WorkDay, end_of_calendar }
import ./history { History }
import ./ledger { Day, Grant }
import ./months { LeaveMonths, days_in_longest_year }
import ./policy { Earning, MonthDay, Policy, WeekMinutes }
import ./problem { Problem }

// The least multiple of 28, 29, 30 and 31, so that a day of any month is a whole number of parts.
const parts_in_month = 377_580

// Returns what happens to the balance on each day of employment up to `through`.
pub fn ledger_days(policy: Policy, history: History, through: Date) -> List<Day> fails Problem {
  claim if fails problem {
    problem.is_in_policy(policy) or problem.is_in_employment(history)
  }

  claim if succeeds {
    every problem: Problem {
      not problem.is_in_policy(policy) and not problem.is_in_employment(history)
    }
  }

  claim if succeeds {
    ledger.has_each_date(result, history.hired, history.last_change_by(through))
  }

  claim if succeeds {
    every day in result { day.vacation == history.vacation_on(day.date) }
  }

  claim if succeeds { only_limits_carry_over(result, policy, history) }
  claim if succeeds { ledger.marks_last_day(result, history.last_day) }

  rules = Rules.new(policy, history.hired, history.last_day)
  work = calendar.work_days(history, horizon(through))
  var days = rules.apply_to_years(work)
  days.truncate(days.partition_point(day => day.date <= through))
  book_vacations(edit days, calendar.vacation_minutes(history, work[..days.size]))
  days
}

// How far ahead the work has to be known, to say what's credited by `date`. A credit in advance
// depends on all the rest of its leave year.
fn horizon(date: Date) -> Date { date.plus_days(days_in_longest_year) else end_of_calendar }

// Returns how much of a debt the credits after `date` would repay by the end of `last`.
pub fn repayable(policy: Policy, history: History, owed: Int, date: Date, last: Date) -> Int
    fails Problem {
  claim if fails problem {
    problem.is_in_policy(policy) or problem.is_in_employment(history)
  }

  claim if succeeds and ledger_days(policy, history, last) returns all {
    result == min(credited_after(all, date), owed)
  }

  // `last` may be centuries after the debt is gone, so each pass only doubles the days laid out.
  var through = date, credited = 0
  while credited < owed and through < last {
    invariant if ledger_days(policy, history, last) returns all {
      credited <= credited_after(all, date)
        and (through < last or credited == credited_after(all, date))
    }

    // A pass lays out a year ahead anyway, so a shorter step would save a new employee little.
    more = max(through.day_number() - history.hired.day_number(), days_in_longest_year)
    through = min(through.plus_days(more) else last, last)
    proof credits_only_grow(policy, history, date, through, last)
    credited = ledger_days(policy, history, through)
      .sum(day => if day.date > date { day.grant?.minutes else 0 } else { 0 })
  }

  min(credited, owed)
}

pub spec fn credited_after(days: [Day], date: Date) -> Int {
  days.sum(day => if day.date > date { day.grant?.minutes else 0 } else { 0 })
}

// Whether a day only has a limit if the employee carries leave over from it, and then the policy's.
pub spec fn only_limits_carry_over(days: [Day], policy: Policy, history: History) -> Bool {
  every day in days {
    day.carry_over_limit is none or day.carry_over_limit == policy.limit_after(history, day.date)
  }
}

fn book_vacations(edit days: List<Day>, minutes: [Size]) {
  require minutes.size == days.size

  claim days.size == old days.size
  claim every i, day in days { day == Day { ..(old days)[i], vacation: minutes[i] } }

  for at, vacation in minutes { days[at].vacation = vacation }
}

// An allowance, from the day on which one employee has served long enough for it.
data Rate { from: Date, minutes: Int }

// The parts of a policy that earning depends on, as they apply to one spell of employment. Leaving
// out the rest lets a proof see that the tolerance changes no credit.
type Rules {
  full_time_week: WeekMinutes,
  earning: Earning,
  carry_over_months: Size?,
  carry_over_limit: Size?,
  months: LeaveMonths,
  rates: List<Rate>,
  leaves_on: Date?,
}

fn Rules.new(policy: Policy, hired: Date, leaves_on: Date?) -> Rules fails Problem {
  year_start = match policy.year {
    :from_date(start) => start
    :from_hire_date => MonthDay { month: hired.month, day: hired.day }
  }

  Rules {
    full_time_week: policy.full_time_week,
    earning: policy.earning,
    carry_over_months: policy.carry_over_months,
    carry_over_limit: policy.carry_over_limit,
    months: LeaveMonths { year_start },
    rates: rates_in_order(policy, hired),
    leaves_on,
  }
}

fn rates_in_order(policy: Policy, hired: Date) -> List<Rate> fails Problem {
  claim if fails problem { problem.is_in_policy(policy) }
  claim if succeeds {
    every problem: Problem { not problem.is_in_policy(policy) }
  }

  steps = policy.allowances.sorted_by(step => step.after_months)
  if steps.first()?.after_months != 0 { fail :no_first_allowance }
  for i in 1..steps.size {
    invariant every k in 0..i {
      every j in 0..k {
        steps[j].after_months != steps[k].after_months or steps[j] == steps[k]
      }
    }

    if steps[i].after_months == steps[i - 1].after_months and steps[i] != steps[i - 1] {
      fail :conflicting_allowances(steps[i].after_months)
    }
  }

  // A step that's past the end of the calendar is never reached.
  steps.filter_map(step => Rate {
    from: try hired.plus_months(step.after_months),
    minutes: step.minutes,
  })
}

fn Rules.apply_to_years(self, work: [WorkDay]) -> List<Day> {
  claim result.size == work.size and every i, day in result { day.date == work[i].date }
  claim @goes_by_years(result, work)
  claim @only_limits_year_ends(result) and ledger.marks_last_day(result, @leaves_on)

  var days = List<Day>()
  years = work.chunks_by(day => @months.last_in_year(day.date))
  for at, year in years {
    // The years that are left are those of the work that's left.
    invariant years[at..] == work[days.size..].chunks_by(day => @months.last_in_year(day.date))

    proof @first_year(work[days.size..])
    days.append(@apply_to(year))
  }

  days
}

// `year` has all the days of employment in one leave year.
fn Rules.apply_to(self, year: [WorkDay]) -> List<Day> {
  claim result.size == year.size and every i, day in result { day.date == year[i].date }
  claim @only_limits_year_ends(result) and ledger.marks_last_day(result, @leaves_on)

  var days = year.map(day => Day { date: day.date, ends_employment: day.date == @leaves_on })
  last_month = @months.last_in_year(year[0].date)
  expires = @expiry(last_month)
  for (at, minutes) in @credits(year) {
    if minutes > 0 { days[at].grant = Grant { minutes, expires } }
  }

  // Someone who leaves as the year ends carries nothing over, so their whole balance is settled.
  edit last = days[days.size - 1]
  if @months.last_day(last_month) == last.date and @leaves_on != last.date {
    last.carry_over_limit = @carry_over_limit
  }

  days
}

// Leave that would outlast the calendar never expires.
fn Rules.expiry(self, last_month: Int) -> Date? {
  @months.last_day(last_month + try @carry_over_months)
}

// Returns the position in `year` and the minutes of each credit.
fn Rules.credits(self, year: [WorkDay]) -> List<(Int, Int)> {
  var month_ends = List<Int>(), parts = List<Int>(), end = -1
  for month in year.chunks_by(day => @months.number_of(day.date)) {
    end += month.size
    month_ends.push(end)
    parts.push(@parts_earned(month))
  }

  minutes = in_whole_minutes(parts, 12 * parts_in_month * @full_time_week)
  match @earning {
    :monthly => List.filled_by(minutes.size, i => (month_ends[i], minutes[i]))
    :in_advance => [(0, minutes.sum())]
  }
}

// What some days of one month earn, exactly. With the longest week and the largest allowance, a
// year of these comes to less than 2^55.
fn Rules.parts_earned(self, month: [WorkDay]) -> Int {
  parts_in_day = parts_in_month / @months.length(@months.number_of(month[0].date))
  parts_in_day * month.sum(day => @allowance_on(day.date) * day.earning_week)
}

fn Rules.allowance_on(self, date: Date) -> Int {
  @rates[@rates.partition_point(rate => rate.from <= date) - 1].minutes
}

// Rounds each amount down, and adds the fraction that's left over to the next.
fn in_whole_minutes(amounts: [Int], parts_in_minute: Int) -> List<Int> {
  require parts_in_minute > 0, amounts.all(parts => parts >= 0)

  // **The full allowance.** Rounding each month loses no more than rounding the year once.
  claim result.size == amounts.size and result.sum() == amounts.sum() / parts_in_minute

  var minutes = List<Int>(), left_over = 0
  for at, parts in amounts {
    invariant 0 <= left_over < parts_in_minute
    invariant minutes.sum() * parts_in_minute + left_over == amounts[..at].sum()

    minutes.push((left_over + parts) / parts_in_minute)
    left_over = (left_over + parts) % parts_in_minute
  }

  minutes
}
