// Lemmas for the claims in calendar.stet.

part of calendar

spec fn Schedule.is_from(self, history: History) -> Bool {
  is_in_order(@hours, history)
    and every date: Date { @holidays.has(date) == history.holidays.has(date) }
}

proof fn Schedule.follows(self, history: History, date: Date) {
  require @is_from(history) and history.hired <= date

  claim @begun_by(date) > 0 and history.hours_on(date) == @hours[@begun_by(date) - 1]

  latest_is_in_force(history, @hours, date, @begun_by(date))
}

// Hours with no working time give no working day until they change.
proof fn Schedule.lasts(self, history: History, date: Date) {
  require @is_from(history) and history.hired <= date

  claim @begun_by(date) > 0 and if @next_change(date) is some(change) { date < change }
  claim every day: Date {
    if @week_on(date).sum() == 0 and date <= day and history.is_working_day(day) {
      @next_change(date) is some(change) and change <= day
    }
  } by {
    @follows(history, date)
    @follows(history, day)
  }
}

// Whether the working days on both sides of the midnight after `date` are unpaid.
spec fn stays_unpaid_after(history: History, date: Date) -> Bool {
  history.is_unpaid_behind(date) and any day: Date {
    date < day and history.is_working_day(day) and history.is_unpaid_on(day) and every other: Date {
      if date < other < day { not history.is_working_day(other) }
    }
  }
}

// A working day starts afresh, and a day off has the same working days on its sides as its eve
// does.
proof fn steps_to(history: History, eve: Date, date: Date) {
  require epoch_day(date) == epoch_day(eve) + 1

  claim if history.is_working_day(date) {
    history.is_unpaid_behind(date) == history.is_unpaid_on(date)
      and (if stays_unpaid_after(history, eve) { history.is_unpaid_on(date) })
  } else {
    stays_unpaid_after(history, date) == stays_unpaid_after(history, eve)
      and stays_unpaid_after(history, date)
        == (history.is_unpaid_behind(date) and history.is_unpaid_ahead(date))
  }
}

// There's no working day before the hire date.
proof fn starts_on(history: History, date: Date) {
  require date == history.hired

  claim history.is_unpaid_behind(date)
    == (history.is_working_day(date) and history.is_unpaid_on(date))
}

proof fn latest_is_in_force(history: History, hours: [Hours], date: Date, begun: Int) {
  require is_in_order(hours, history) and 0 < begun <= hours.size
  require every i, each in hours { (each.from <= date) == (i < begun) }

  claim history.hours_on(date) == hours[begun - 1]

  latest = hours[begun - 1]
  prove every each in hours {
    each.from > date or each.from < latest.from or each == latest
  }
}

pub proof fn ignores_vacations(a: History, b: History, through: Date) {
  require a.only_differs_in_vacations(b)

  claim if work_days(a, through) returns in_a and work_days(b, through) returns in_b {
    in_a == in_b
  }
}

// Two ways of recording the same unpaid leave can only differ on days off that earn nothing anyway.
pub proof fn ignores_pieces(a: History, b: History, away: Period) {
  require a.only_differs_in_absences_during(away, b)
  require a.is_unpaid_throughout(away) and b.is_unpaid_throughout(away)

  claim a.works_like(b)

  prove every date: Date {
    a.is_working_day(date) == b.is_working_day(date)
      and (if a.is_working_day(date) { a.is_unpaid_on(date) == b.is_unpaid_on(date) })
  }

  prove every date: Date { a.earns_nothing_on(date) == b.earns_nothing_on(date) } by {
    if away.has(date) {
      // The day earns nothing in either history.
      earns_nothing_during(a, away, date)
      earns_nothing_during(b, away, date)
    } else {
      prove a.is_unpaid_behind(date) == b.is_unpaid_behind(date)
      prove a.is_unpaid_ahead(date) == b.is_unpaid_ahead(date)
    }
  }
}

proof fn earns_nothing_during(history: History, away: Period, date: Date) {
  require history.is_unpaid_throughout(away) and away.has(date)

  claim history.earns_nothing_on(date)

  is_unpaid_behind_during(history, away, date)
  is_unpaid_ahead_during(history, away, date)
}

proof fn is_unpaid_behind_during(history: History, away: Period, date: Date) {
  require history.is_unpaid_throughout(away) and away.has(date)
  decreases epoch_day(date) - epoch_day(away.first)

  claim history.is_unpaid_behind(date)

  if not history.is_working_day(date) and date.plus_days(-1) is some(eve) {
    is_unpaid_behind_during(history, away, eve)
  }
}

proof fn is_unpaid_ahead_during(history: History, away: Period, date: Date) {
  require history.is_unpaid_throughout(away) and away.has(date)
  decreases epoch_day(away.last) - epoch_day(date)

  claim history.is_unpaid_ahead(date)

  if not history.is_working_day(date) and date.plus_days(1) is some(next) {
    is_unpaid_ahead_during(history, away, next)
  }
}

pub proof fn goes_by_work(a: History, b: History, through: Date) {
  require a.works_like(b)

  claim if work_days(a, through) returns in_a and work_days(b, through) returns in_b {
    in_a == in_b
  }
}
