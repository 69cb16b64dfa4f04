import ./fixtures { full_timer, off, on, span, weekdays }
import ./history { Absence, Vacation }

// Hired on a Monday, and on vacation for all of that week.
fn away() -> History {
  History { ..full_timer("2027-01-04"), vacations: [off("2027-01-04", "2027-01-10")] }
}

fn first_week(history: History) -> List<WorkDay> { work_days(history, on("2027-01-10")) }

fn costs(history: History) -> List<Int> {
  vacation_minutes(history, first_week(history)).map(minutes => Int(minutes))
}

test "a vacation costs nothing on a weekend or a holiday" {
  expect costs(History { ..away(), holidays: [on("2027-01-06")] }) == [480, 480, 0, 480, 480, 0, 0]
}

test "each day follows the hours in force, whatever order they're listed in" {
  history = History { ..away(), hours: [weekdays("2027-01-07", 240), weekdays("2020-01-01", 480)] }
  expect costs(history) == [480, 480, 480, 240, 240, 0, 0]
  expect first_week(history).map(day => day.earning_week)
    == [2400, 2400, 2400, 1200, 1200, 1200, 1200]
}

test "an absence gives back a vacation's days, and only one that earns nothing stops the earning" {
  sick = Absence { period: span("2027-01-05", "2027-01-06"), earns_leave: true }
  unpaid = Absence { period: span("2027-01-06", "2027-01-07"), earns_leave: false }
  history = History { ..away(), absences: [unpaid, sick] }
  expect costs(history) == [480, 0, 0, 0, 480, 0, 0]
  expect first_week(history).map(day => day.earning_week) == [2400, 2400, 0, 0, 2400, 2400, 2400]
}

test "parts of a day add up, but never to more than the day" {
  part = Vacation { period: span("2027-01-04", "2027-01-06"), minutes_per_day: 200 }
  vacations = [
    part,
    Vacation { ..part, period: span("2027-01-05", "2027-01-06") },
    off("2027-01-06", "2027-01-07"),
  ]
  expect costs(History { ..away(), vacations }) == [200, 400, 480, 480, 0, 0, 0]
}

test "only days of employment count" {
  vacations = [off("0000-01-01", "9999-12-31")]
  expect costs(History { ..away(), last_day: on("2027-01-05"), vacations }) == [480, 480]
  expect costs(History { ..full_timer("2027-01-11"), vacations }).is_empty()
}

test "a history with no single meaning is refused" {
  expect first_week(History { ..away(), last_day: on("2027-01-03") }) fails :left_before_hired
  expect first_week(History { ..away(), hours: [] }) fails :no_hours_when_hired
  expect first_week(History {
    ..away(),
    hours: [weekdays("2027-01-05", 480)],
  }) fails :no_hours_when_hired

  var history = away()
  history.hours.push(weekdays("2027-01-04", 480))
  expect costs(history) == costs(away())
  history.hours.push(weekdays("2027-01-04", 240))
  expect first_week(history) fails :conflicting_hours(Date { year: 2027, month: 1, day: 4 })
}
