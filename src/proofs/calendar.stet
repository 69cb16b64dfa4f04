// Lemmas for the claims in calendar.stet.

part of calendar

proof fn latest_is_in_force(history: History, hours: [Hours], date: Date, begun: Int) {
  require is_in_order(hours, history) and 0 < begun <= hours.size
  require every i, each in hours { (each.from <= date) == (i < begun) }

  claim history.hours_on(date) == hours[begun - 1]

  latest = hours[begun - 1]
  prove history.hours.has(latest)
  prove every each in history.hours { hours.has(each) }
  prove every each in hours {
    each.from > date or each.from < latest.from or each == latest
  }

  prove every each in history.hours {
    each.from > date or each.from < latest.from or each == latest
  }

  prove not history.hours.any(other => latest.from < other.from <= date)
  prove history.hours_on(date) is not none
}

proof fn absences_add_up(absences: [Absence], ones: [Amount], first: Date, at: Int) {
  require ones.size == absences.size
    and every i, each in absences { ones[i] == Amount { period: each.period, per_day: 1 } }

  claim sum_on(ones, first, at) >= 0
  claim (sum_on(ones, first, at) > 0) == absences.any(each => covers(each.period, first, at))

  last = ones.size - 1
  if last >= 0 {
    absences_add_up(absences[..last], ones[..last], first, at)
    prove sum_on(ones, first, at)
      == sum_on(ones[..last], first, at)
        + if covers(absences[last].period, first, at) { 1 } else { 0 }
  }
}

proof fn asked_minutes_add_up(
  vacations: [Vacation],
  limits: [Amount],
  first: Date,
  at: Int,
  date: Date,
) {
  require epoch_day(date) == epoch_day(first) + at and limits.size == vacations.size
  require every i, each in vacations {
    limits[i] == Amount { period: each.period, per_day: each.daily_limit() }
  }

  claim sum_on(limits, first, at) == vacations.sum(each => each.asks_on(date))

  last = limits.size - 1
  if last >= 0 {
    asked_minutes_add_up(vacations[..last], limits[..last], first, at, date)
    prove sum_on(limits, first, at)
      == sum_on(limits[..last], first, at) + vacations[last].asks_on(date)
  }
}

pub proof fn ignores_vacations(a: History, b: History, through: Date) {
  require a.only_differs_in_vacations(b)

  claim if work_days(a, through) returns in_a and work_days(b, through) returns in_b {
    in_a == in_b
  }
}
