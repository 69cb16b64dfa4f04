// Lays a history out by day, to say what each day earns and what a vacation on it costs.

part proofs/calendar

import time { Date, epoch_day }
import ./history { Absence, DayMinutes, History, Hours, Vacation }
import ./problem { Problem }
import ./statement { Period }

pub data WorkDay {
  date: Date,
  // The length of the working week that this day earns leave for. It's 0 if the day earns none.
  earning_week: Int,
  // The minutes that the employee would work if they took no vacation.
  due: DayMinutes,
}

// Whether `work` has the first days of this employment, as the history describes them.
pub spec fn lays_out(work: [WorkDay], history: History) -> Bool {
  every i, day in work {
    epoch_day(day.date) == epoch_day(history.hired) + i
      and day.earning_week == history.earning_week_on(day.date)
      and day.due == history.due_on(day.date)
  }
}

// Returns every day of employment up to `through`, beginning with the hire date.
pub fn work_days(history: History, through: Date) -> List<WorkDay> fails Problem {
  claim if fails problem { problem.is_in_employment(history) }
  claim if succeeds {
    every problem: Problem { not problem.is_in_employment(history) }
  }

  claim if succeeds {
    result.size == max(0, epoch_day(history.last_change_by(through)) - epoch_day(history.hired) + 1)
      and lays_out(result, history)
  }

  if history.last_day is some(last) and last < history.hired { fail :left_before_hired }
  hours = hours_in_order(history)

  dates = history.hired.through(min(through, history.last_day else through))
  absent = count_absences(history.hired, dates.size, history.absences)
  unearning =
    count_absences(history.hired, dates.size, history.absences.filter(each => not each.earns_leave))
  holidays = Set.of(history.holidays)

  List.filled_by(dates.size, at => {
    date = dates[at]
    begun = hours.partition_point(each => each.from <= date)
    week = hours[begun - 1].week
    prove history.hours_on(date) == hours[begun - 1] by {
      latest_is_in_force(history, hours, date, begun)
    }

    due = if absent[at] > 0 or holidays.has(date) { 0 } else { week[date.weekday() - 1] }
    WorkDay { date, earning_week: if unearning[at] > 0 { 0 } else { week.sum() }, due }
  })
}

// Returns how many minutes of each day in `work` are taken as vacation.
pub fn vacation_minutes(history: History, work: [WorkDay]) -> List<Size> {
  proved require lays_out(work, history)

  claim result.size == work.size
  claim every i, day in work { result[i] == history.vacation_on(day.date) }

  limits =
    history.vacations.map(each => Amount { period: each.period, per_day: each.daily_limit() })
  booked = daily_sums(history.hired, work.size, limits)

  // However many vacations overlap, a day can't cost more than its working time.
  List.filled_by(work.size, at => Size(min(booked[at], work[at].due)))
}

fn count_absences(first: Date, days: Size, absences: [Absence]) -> List<Int> {
  claim result.size == days
  claim every i, count in result {
    (count > 0) == absences.any(each => covers(each.period, first, i))
  }

  ones = absences.map(each => Amount { period: each.period, per_day: 1 })
  daily_sums(first, days, ones)
}

// Whether these are the history's hours by date, with just one meaning from the hire date on.
spec fn is_in_order(hours: [Hours], history: History) -> Bool {
  is_permutation(hours, history.hours)
    and hours.size > 0
    and hours[0].from <= history.hired
    and every j, later in hours {
      every i in 0..j { hours[i].from < later.from or hours[i] == later }
    }
}

fn hours_in_order(history: History) -> List<Hours> fails Problem {
  claim if succeeds { is_in_order(result, history) }
  claim if fails problem { problem.is_in_employment(history) }
  claim if succeeds {
    every problem: Problem {
      problem is :left_before_hired or not problem.is_in_employment(history)
    }
  }

  hours = history.hours.sorted_by(each => each.from)
  if hours.is_empty() or hours[0].from > history.hired { fail :no_hours_when_hired }
  for i in 1..hours.size {
    invariant every k in 0..i {
      every j in 0..k {
        hours[j].from != hours[k].from or hours[j].week == hours[k].week
      }
    }

    if hours[i].from == hours[i - 1].from and hours[i].week != hours[i - 1].week {
      fail :conflicting_hours(hours[i].from)
    }
  }

  hours
}

data Amount { period: Period, per_day: Int }

// For each of `days` dates from `first` on, adds up the amounts whose periods include it. Only the
// ends of a period are visited, so an open-ended one takes no longer than any other.
fn daily_sums(first: Date, days: Size, amounts: [Amount]) -> List<Int> {
  claim result.size == days and every i, sum in result { sum == sum_on(amounts, first, i) }

  var sums = List.filled(days + 1, 0)
  for at, Amount { period, per_day } in amounts {
    invariant every i in 0..days { sums[..i + 1].sum() == sum_on(amounts[..at], first, i) }

    sums[(period.first.day_number() - first.day_number()).clamp(0, days)] += per_day
    sums[(period.last.day_number() - first.day_number() + 1).clamp(0, days)] -= per_day
  }

  spec changes = sums
  sums.truncate(days)
  for i in 1..sums.size {
    invariant every k, sum in sums {
      sum == if k < i { changes[..k + 1].sum() } else { changes[k] }
    }

    sums[i] += sums[i - 1]
  }

  sums
}

spec fn sum_on(amounts: [Amount], first: Date, days_later: Int) -> Int {
  amounts.sum(each => if covers(each.period, first, days_later) { each.per_day } else { 0 })
}

spec fn covers(period: Period, first: Date, days_later: Int) -> Bool {
  epoch_day(period.first) <= epoch_day(first) + days_later <= epoch_day(period.last)
}
