// Lays a history out by day, to say what each day earns and what a vacation on it costs.

part proofs/calendar

import time { Date, epoch_day }
import ./history { Absence, DayMinutes, History, Hours, Vacation }
import ./problem { Problem }
import ./statement { Period }

pub const end_of_calendar = Date { year: 9999, month: 12, day: 31 }

pub data WorkDay {
  date: Date,
  // Whether it has working time and is no holiday, even if the employee is away.
  is_working_day: Bool,
  // The length of the working week that this day earns leave for. It's 0 if the day earns none.
  earning_week: Int,
  // The minutes that the employee would work if they took no vacation.
  due: DayMinutes,
}

// Whether `work` has the first days of this employment, as the history describes them.
pub spec fn lays_out(work: [WorkDay], history: History) -> Bool {
  every i, day in work {
    epoch_day(day.date) == epoch_day(history.hired) + i
      and day.is_working_day == history.is_working_day(day.date)
      and day.earning_week == history.earning_week_on(day.date)
      and day.due == history.due_on(day.date)
  }
}

// Returns every day of employment up to `through`, beginning with the hire date.
pub fn work_days(history: History, through: Date) -> List<WorkDay> fails Problem {
  claim if fails problem { problem.is_in_employment(history) }
  claim if succeeds {
    every problem: Problem { not problem.is_in_employment(history) }
  }

  claim if succeeds {
    result.size == max(0, epoch_day(history.last_change_by(through)) - epoch_day(history.hired) + 1)
      and lays_out(result, history)
  }

  if history.last_day is some(last) and last < history.hired { fail :left_before_hired }
  schedule = Schedule { hours: hours_in_order(history), holidays: Set.of(history.holidays) }

  dates = history.hired.through(min(through, history.last_day else through))
  absent = count_absences(history.hired, dates.size, history.absences)
  earns_nothing = unearning_days(history, schedule, dates)

  List.filled_by(dates.size, at => {
    date = dates[at]
    proof schedule.follows(history, date)
    week = schedule.week_on(date)
    minutes = if schedule.holidays.has(date) { 0 } else { week[date.weekday() - 1] }
    WorkDay {
      date,
      is_working_day: minutes > 0,
      earning_week: if earns_nothing[at] { 0 } else { week.sum() },
      due: if absent[at] > 0 { 0 } else { minutes },
    }
  })
}

// Returns whether each of the employment's first `dates` earns nothing: it's unpaid, or it's a day
// off between two unpaid working days.
fn unearning_days(history: History, schedule: Schedule, dates: [Date]) -> List<Bool> {
  proved require schedule.is_from(history)
  proved require every i, date in dates {
    epoch_day(date) == epoch_day(history.hired) + i and history.is_employed_on(date)
  }

  claim result.size == dates.size
  claim every i, date in dates { result[i] == history.earns_nothing_on(date) }

  absences = history.absences.filter(each => not each.earns_leave)
  unpaid = count_absences(history.hired, dates.size, absences).map(count => count > 0)

  // `goes_on` says whether the latest working day and the next one are both unpaid.
  var earns_nothing = List<Bool>(), goes_on = false
  for at, date in dates {
    invariant earns_nothing.size == at
    invariant every i in 0..at { earns_nothing[i] == history.earns_nothing_on(dates[i]) }
    invariant goes_on == (at > 0 and stays_unpaid_after(history, dates[at - 1]))

    proof schedule.follows(history, date)
    proof if at > 0 { steps_to(history, dates[at - 1], date) } else { starts_on(history, date) }
    if unpaid[at] and schedule.has_work_on(date) {
      // The last run of days off may end any time after `dates` do.
      goes_on = next_working_day(history, schedule, date) is some(next)
        and (unpaid.get(next.day_number() - history.hired.day_number())
          else absences.any(each => each.period.has(next)))
    }

    earns_nothing.push(unpaid[at] or goes_on)
  }

  earns_nothing
}

fn next_working_day(history: History, schedule: Schedule, after: Date) -> Date? {
  proved require schedule.is_from(history) and history.hired <= after

  claim if result is some(next) { after < next and history.is_working_day(next) }
  claim every day: Date {
    if after < day and history.is_working_day(day) { result is some(next) and next <= day }
  }

  var date = try after.plus_days(1)
  while history.is_employed_on(date) {
    invariant after < date
    invariant every day: Date {
      if after < day < date { not history.is_working_day(day) }
    }

    decreases epoch_day(end_of_calendar) - epoch_day(date)

    proof schedule.follows(history, date)
    proof schedule.lasts(history, date)
    if schedule.has_work_on(date) { return date }

    // Hours with no working time may last until the calendar ends, so they're passed in one step.
    has_no_hours = schedule.week_on(date).sum() == 0
    date = try if has_no_hours { schedule.next_change(date) } else { date.plus_days(1) }
  }

  none
}

// A history's hours and holidays, arranged to be looked up by date.
type Schedule { hours: List<Hours>, holidays: Set<Date> }

fn Schedule.begun_by(self, date: Date) -> Size { @hours.partition_point(each => each.from <= date) }

fn Schedule.week_on(self, date: Date) -> [DayMinutes; 7] { @hours[@begun_by(date) - 1].week }

fn Schedule.next_change(self, after: Date) -> Date? { @hours.get(@begun_by(after))?.from }

fn Schedule.has_work_on(self, date: Date) -> Bool {
  @week_on(date)[date.weekday() - 1] > 0 and not @holidays.has(date)
}

// Returns how many minutes of each day in `work` are taken as vacation.
pub fn vacation_minutes(history: History, work: [WorkDay]) -> List<Size> {
  proved require lays_out(work, history)

  claim result.size == work.size
  claim every i, day in work { result[i] == history.vacation_on(day.date) }

  limits =
    history.vacations.map(each => Amount { period: each.period, per_day: each.daily_limit() })
  booked = daily_sums(history.hired, work.size, limits)

  // However many vacations overlap, a day can't cost more than its working time.
  List.filled_by(work.size, at => Size(min(booked[at], work[at].due)))
}

fn count_absences(first: Date, days: Size, absences: [Absence]) -> List<Int> {
  claim result.size == days
  claim every i, count in result {
    (count > 0) == absences.any(each => covers(each.period, first, i))
  }

  ones = absences.map(each => Amount { period: each.period, per_day: 1 })
  daily_sums(first, days, ones)
}

// Whether these are the history's hours by date, with just one meaning from the hire date on.
spec fn is_in_order(hours: [Hours], history: History) -> Bool {
  is_permutation(hours, history.hours)
    and hours.size > 0
    and hours[0].from <= history.hired
    and every j, later in hours {
      every i in 0..j { hours[i].from < later.from or hours[i] == later }
    }
}

fn hours_in_order(history: History) -> List<Hours> fails Problem {
  claim if succeeds { is_in_order(result, history) }
  claim if fails problem { problem.is_in_employment(history) }
  claim if succeeds {
    every problem: Problem {
      problem is :left_before_hired or not problem.is_in_employment(history)
    }
  }

  hours = history.hours.sorted_by(each => each.from)
  if hours.is_empty() or hours[0].from > history.hired { fail :no_hours_when_hired }
  for i in 1..hours.size {
    invariant every k in 0..i {
      every j in 0..k {
        hours[j].from != hours[k].from or hours[j].week == hours[k].week
      }
    }

    if hours[i].from == hours[i - 1].from and hours[i].week != hours[i - 1].week {
      fail :conflicting_hours(hours[i].from)
    }
  }

  hours
}

data Amount { period: Period, per_day: Int }

// For each of `days` dates from `first` on, adds up the amounts whose periods include it. Only the
// ends of a period are visited, so an open-ended one takes no longer than any other.
fn daily_sums(first: Date, days: Size, amounts: [Amount]) -> List<Int> {
  claim result.size == days and every i, sum in result { sum == sum_on(amounts, first, i) }

  var sums = List.filled(days + 1, 0)
  for at, Amount { period, per_day } in amounts {
    invariant every i in 0..days { sums[..i + 1].sum() == sum_on(amounts[..at], first, i) }

    sums[(period.first.day_number() - first.day_number()).clamp(0, days)] += per_day
    sums[(period.last.day_number() - first.day_number() + 1).clamp(0, days)] -= per_day
  }

  spec changes = sums
  sums.truncate(days)
  for i in 1..sums.size {
    invariant every k, sum in sums {
      sum == if k < i { changes[..k + 1].sum() } else { changes[k] }
    }

    sums[i] += sums[i - 1]
  }

  sums
}

spec fn sum_on(amounts: [Amount], first: Date, days_later: Int) -> Int {
  amounts.sum(each => if covers(each.period, first, days_later) { each.per_day } else { 0 })
}

spec fn covers(period: Period, first: Date, days_later: Int) -> Bool {
  epoch_day(period.first) <= epoch_day(first) + days_later <= epoch_day(period.last)
}
