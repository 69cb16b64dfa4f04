// Lemmas for the claims in calendar.stet.

part of calendar

proof fn latest_is_in_force(history: History, hours: [Hours], date: Date, begun: Int) {
  require is_in_order(hours, history) and 0 < begun <= hours.size
  require every i, each in hours { (each.from <= date) == (i < begun) }

  claim history.hours_on(date) == hours[begun - 1]

  latest = hours[begun - 1]
  prove every each in hours {
    each.from > date or each.from < latest.from or each == latest
  }
}

pub proof fn ignores_vacations(a: History, b: History, through: Date) {
  require a.only_differs_in_vacations(b)

  claim if work_days(a, through) returns in_a and work_days(b, through) returns in_b {
    in_a == in_b
  }
}
