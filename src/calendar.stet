// Lays a history out by day, to say what each day earns and what a vacation on it costs.

import time { Date, epoch_day }
import ./history { DayMinutes, History, Hours }
import ./problem { Problem }
import ./statement { Period }

pub data WorkDay {
  date: Date,
  // The length of the working week that this day earns leave for. It's 0 if the day earns none.
  earning_week: Int,
  // The minutes that the employee would work if they took no vacation.
  due: DayMinutes,
  // How many of those are taken as vacation.
  vacation: DayMinutes,
} where vacation <= due

// Returns every day of employment up to `through`, beginning with the hire date.
pub fn work_days(history: History, through: Date) -> List<WorkDay> fails Problem {
  spec hired = epoch_day(history.hired)

  claim if fails problem { problem.is_in_employment(history) }
  claim if succeeds {
    every problem: Problem { not problem.is_in_employment(history) }
  }

  claim if succeeds {
    result.size == max(0, epoch_day(history.last_change_by(through)) - hired + 1)
      and every i, day in result { epoch_day(day.date) == hired + i }
  }

  if history.last_day is some(last) and last < history.hired { fail :left_before_hired }
  hours = hours_in_order(history)

  dates = history.hired.through(min(through, history.last_day else through))
  absences = history.absences
  absent = daily_sums(dates, absences.map(each => (each.period, 1)))
  unearning =
    daily_sums(dates, absences.filter(each => not each.earns_leave).map(each => (each.period, 1)))
  booked = daily_sums(dates, history.vacations.map(each => (each.period, Int(each.daily_limit()))))
  holidays = Set.of(history.holidays)

  List.filled_by(dates.size, at => {
    date = dates[at]
    week = hours[hours.partition_point(each => each.from <= date) - 1].week
    due = if absent[at] > 0 or holidays.has(date) { 0 } else { week[date.weekday() - 1] }
    earning_week = if unearning[at] > 0 { 0 } else { week.sum() }

    // However many vacations overlap, a day can't cost more than its working time.
    WorkDay { date, earning_week, due, vacation: min(booked[at], due) }
  })
}

fn hours_in_order(history: History) -> List<Hours> fails Problem {
  claim if fails problem { problem.is_in_employment(history) }
  claim if succeeds {
    every problem: Problem {
      problem is :left_before_hired or not problem.is_in_employment(history)
    }
  }

  hours = history.hours.sorted_by(each => each.from)
  if hours.is_empty() or hours[0].from > history.hired { fail :no_hours_when_hired }
  for i in 1..hours.size {
    invariant every k in 0..i {
      every j in 0..k {
        hours[j].from != hours[k].from or hours[j].week == hours[k].week
      }
    }

    if hours[i].from == hours[i - 1].from and hours[i].week != hours[i - 1].week {
      fail :conflicting_hours(hours[i].from)
    }
  }

  hours
}

// For each of some consecutive dates, adds up the amounts whose periods include it. Only the ends
// of a period are visited, so an open-ended one takes no longer than any other.
fn daily_sums(dates: [Date], amounts: [(Period, Int)]) -> List<Int> {
  var sums = List.filled(dates.size + 1, 0)
  for (period, amount) in amounts {
    sums[dates.partition_point(date => date < period.first)] += amount
    sums[dates.partition_point(date => date <= period.last)] -= amount
  }

  sums.truncate(dates.size)
  for i in 1..sums.size { sums[i] += sums[i - 1] }
  sums
}
