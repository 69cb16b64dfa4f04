import ./fixtures { days_after, full_timer, months_after, on, unpaid, usual_policy, weekdays }
import ./history { Absence, Hours }
import ./policy { Allowance, Earning, YearMinutes }

fn credits(policy: Policy, history: History, through: Str) -> List<Text> {
  ledger_days(policy, history, on(through))
    .filter_map(day => "{day.date} {(try day.grant).minutes}")
}

fn with_allowances(steps: [(Size, YearMinutes)]) -> Policy {
  allowances = steps.map(((after_months, minutes)) => Allowance { after_months, minutes })
  Policy { ..usual_policy(), allowances }
}

test "a month is credited on its last day, and a part of one earns its share" {
  history = History { ..full_timer("2027-04-16"), last_day: on("2027-06-03") }
  expect credits(usual_policy(), history, "2027-12-31")
    == ["2027-04-30 500", "2027-05-31 1000", "2027-06-03 100"]
  expect credits(usual_policy(), history, "2027-05-30") == ["2027-04-30 500"]
}

test "shorter hours and unpaid leave earn less, also when the year is credited in advance" {
  var history = full_timer("2027-01-01")
  history.hours.push(weekdays("2027-02-15", 240))
  history.absences.push(unpaid("2027-03-01", "2027-03-31"))
  expect credits(usual_policy(), history, "2027-04-30")
    == ["2027-01-31 1000", "2027-02-28 750", "2027-04-30 500"]
  expect credits(Policy { ..usual_policy(), earning: :in_advance }, history, "2027-01-01")
    == ["2027-01-01 6250"]
}

test "a higher allowance begins on the day that it has been served for" {
  policy = with_allowances([(2, 24_000), (0, 12_000), (1 << 56, 1)])
  expect credits(policy, full_timer("2027-04-16"), "2027-07-31")[2..]
    == ["2027-06-30 1500", "2027-07-31 2000"]
}

test "fractions of a minute are saved up" {
  expect credits(with_allowances([(0, 3)]), full_timer("2027-01-01"), "2027-12-31")
    == ["2027-04-30 1", "2027-08-31 1", "2027-12-31 1"]
}

test "a month that's too short for the hire day begins on its last day" {
  policy = Policy { ..usual_policy(), year: :from_hire_date }
  expect credits(policy, full_timer("2027-01-31"), "2027-04-30")
    == ["2027-02-27 1000", "2027-03-30 1000", "2027-04-29 1000"]
}

test "a full year earns exactly the allowance" (
  minutes: YearMinutes,
  earning: Earning,
  start: u16,
) {
  hired = Date.from_day_number(start)
  year_end = days_after(months_after(hired, 12), -1)
  policy = Policy { ..with_allowances([(0, minutes)]), year: :from_hire_date, earning }
  expect ledger_days(policy, full_timer("{hired}"), year_end).sum(day => day.grant?.minutes else 0)
    == minutes
}

test "expiry and the carry-over limit follow the leave year" {
  year_start = MonthDay { month: 4, day: 6 }
  policy = Policy { ..usual_policy(), year: :from_date(year_start), carry_over_limit: 60 }
  days = ledger_days(policy, full_timer("2027-03-06"), on("2027-05-05"))
  expect days.filter_map(day => day.grant?.expires) == [on("2027-07-05"), on("2028-07-05")]
  expect days.filter(day => day.carry_over_limit == 60).map(day => day.date) == [on("2027-04-05")]
}

test "the largest numbers fit, at both ends of the calendar" {
  policy = Policy {
    ..with_allowances([(0, 527_040)]),
    full_time_week: 1,
    carry_over_months: 1 << 56,
  }

  year = each("0000", "9999")
  hired = on("{year}-01-01")
  history = History { hired, hours: [Hours { from: hired, week: [1440; 7] }] }
  days = ledger_days(policy, history, on("{year}-12-31"))
  expect days.sum(day => day.grant?.minutes else 0) == 527_040 * 10_080
  expect days.all(day => day.grant?.expires is none)
}

test "a leave month may reach past either end of the calendar" {
  policy = Policy { ..usual_policy(), year: :from_date(MonthDay { month: 7, day: 11 }) }
  expect credits(policy, full_timer("0000-01-01"), "0000-01-31") == ["0000-01-10 322"]
  expect credits(policy, full_timer("9999-12-22"), "9999-12-31") == ["9999-12-31 322"]
}

test "a policy with no single meaning is refused" {
  history = full_timer("2027-01-01")
  expect credits(with_allowances([]), history, "2027-01-01") fails :no_first_allowance
  expect credits(with_allowances([(6, 1)]), history, "2027-01-01") fails :no_first_allowance
  expect credits(
    with_allowances([(6, 1), (0, 1), (6, 2)]),
    history,
    "2027-01-01",
  ) fails :conflicting_allowances(6)
}
