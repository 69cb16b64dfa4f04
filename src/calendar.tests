import ./fixtures { full_timer, off, on, part_days, sickness, unpaid, weekdays }
import ./history { Absence, Vacation }

// Hired on a Monday, and on vacation for all of that week.
fn away() -> History {
  History { ..full_timer("2027-01-04"), vacations: [off("2027-01-04", "2027-01-10")] }
}

fn first_week(history: History) -> List<WorkDay> { work_days(history, on("2027-01-10")) }

fn costs(history: History) -> List<Int> {
  vacation_minutes(history, first_week(history)).map(minutes => Int(minutes))
}

test "a vacation costs nothing on a weekend or a holiday" {
  expect costs(History { ..away(), holidays: [on("2027-01-06")] }) == [480, 480, 0, 480, 480, 0, 0]
}

test "each day follows the hours in force, whatever order they're listed in" {
  history = History { ..away(), hours: [weekdays("2027-01-07", 240), weekdays("2020-01-01", 480)] }
  expect costs(history) == [480, 480, 480, 240, 240, 0, 0]
  expect first_week(history).map(day => day.earning_week)
    == [2400, 2400, 2400, 1200, 1200, 1200, 1200]
}

test "an absence gives back a vacation's days, and only one that earns nothing stops the earning" {
  absences = [unpaid("2027-01-06", "2027-01-07"), sickness("2027-01-05", "2027-01-06")]
  history = History { ..away(), absences }
  expect costs(history) == [480, 0, 0, 0, 480, 0, 0]
  expect first_week(history).map(day => day.earning_week) == [2400, 2400, 0, 0, 2400, 2400, 2400]
}

fn weekend_earns(history: History) -> List<Int> {
  first_week(history)[5..].map(day => day.earning_week)
}

test "days off between unpaid days earn nothing, whatever other absence is recorded" {
  sick = sickness("2027-01-08", "2027-01-11")
  absences = [unpaid("2027-01-11", "2027-01-11"), sick, unpaid("2027-01-08", "2027-01-08")]
  expect weekend_earns(History { ..away(), absences }) == [0, 0]
}

test "an unpaid day off doesn't stand in for the working day on its side" {
  absences = [unpaid("2027-01-08", "2027-01-08"), unpaid("2027-01-10", "2027-01-10")]
  expect weekend_earns(History { ..away(), absences }) == [2400, 0]
}

test "days off at the start of the employment earn leave" {
  absences = [unpaid("2027-01-08", "2027-01-08"), unpaid("2027-01-11", "2027-01-11")]
  history = History { ..away(), hired: on("2027-01-09"), absences }
  expect first_week(history).map(day => day.earning_week) == [2400, 2400]
}

test "days off are followed to the next working day, however far off it is" {
  absences = [unpaid("2027-01-08", "2027-01-08"), unpaid("9999-12-31", "9999-12-31")]
  var history = History { ..away(), absences }
  history.hours.push(weekdays("2027-01-11", 0))
  expect weekend_earns(history) == [2400, 2400]

  history.hours.push(weekdays("9999-12-30", 480))
  expect weekend_earns(history) == [2400, 2400]

  history.holidays.push(on("9999-12-30"))
  expect weekend_earns(history) == [0, 0]
  expect weekend_earns(History { ..history, last_day: on("9999-12-30") }) == [2400, 2400]

  history.holidays.push(on("9999-12-31"))
  expect weekend_earns(history) == [2400, 2400]
}

test "parts of a day add up, but never to more than the day" {
  vacations = [
    part_days(200, "2027-01-04", "2027-01-06"),
    part_days(200, "2027-01-05", "2027-01-06"),
    off("2027-01-06", "2027-01-07"),
  ]
  expect costs(History { ..away(), vacations }) == [200, 400, 480, 480, 0, 0, 0]
}

test "only days of employment count" {
  vacations = [off("0000-01-01", "9999-12-31")]
  expect costs(History { ..away(), last_day: on("2027-01-05"), vacations }) == [480, 480]
  expect costs(History { ..full_timer("2027-01-11"), vacations }).is_empty()
}

test "a history with no single meaning is refused" {
  expect first_week(History { ..away(), last_day: on("2027-01-03") }) fails :left_before_hired
  expect first_week(History { ..away(), hours: [] }) fails :no_hours_when_hired
  expect first_week(History {
    ..away(),
    hours: [weekdays("2027-01-05", 480)],
  }) fails :no_hours_when_hired

  var history = away()
  history.hours.push(weekdays("2027-01-04", 480))
  expect costs(history) == costs(away())
  history.hours.push(weekdays("2027-01-04", 240))
  expect first_week(history) fails :conflicting_hours(Date { year: 2027, month: 1, day: 4 })
}
