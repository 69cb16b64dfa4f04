// Examples of statements, opening balances and problems, and a test that a full year earns the
// allowance. Each other feature has a file in tests/.

import ./src/fixtures {
  days_after, full_timer, held, leaver, months_after, newcomer, off, on, sickness, span,
  usual_policy, weekdays,
}
import ./src/history { Absence, Held, Hours, Opening }
import ./src/policy { Allowance, Earning, MonthDay, YearMinutes }
import ./src/statement { LineKind, Totals }

fn in_year(year: Int, history: History) -> Statement {
  explain(usual_policy(), history, span("{year}-01-01", "{year}-12-31"))
}

fn opened(date: Str, portions: [Held]) -> History {
  History { ..full_timer("2020-01-01"), opening: Opening { date: on(date), held: portions } }
}

test "a year opens with what the last one left" {
  vacations = [off("2026-08-03", "2026-08-14"), off("2027-02-01", "2027-02-05")]
  history = History { ..full_timer("2026-01-01"), vacations }
  expect in_year(2025, history).totals == Totals {}
  expect in_year(2026, history).totals == Totals { earned: 12_000, used: 4800, remaining: 7200 }
  expect in_year(2027, history).totals
    == Totals { opening: 7200, earned: 12_000, used: 2400, expired: 4800, remaining: 12_000 }
}

test "a statement includes what's lost at the end of its last day" {
  history = full_timer("2026-01-01")
  expect explain(usual_policy(), history, span("2027-03-31", "2027-03-31")).totals
    == Totals { opening: 14_000, earned: 1000, expired: 12_000, remaining: 3000 }
}

test "a statement from before the hire date has nothing but a summary" {
  statement = in_year(2026, newcomer([]))
  expect statement.lines.is_empty() and statement.portions.is_empty()
  expect statement_text(statement) == """
    Leave from 2026-01-01 to 2026-12-31, in hours and minutes

    Summary
      opening    0:00
    + earned     0:00
    - used       0:00
    - expired    0:00
    = remaining  0:00

    """
}

test "a leave year from February 29 has months that end on the 28th, or the 27th if need be" {
  policy = Policy { ..usual_policy(), year: :from_hire_date }
  statement = explain(policy, full_timer("2028-02-29"), span("2028-02-29", "2029-05-31"))
  var dates = List.filled_by(15, month => months_after(on("2028-03-28"), month))
  dates[11] = on("2029-02-27")
  expect statement.lines[..15].map(line => (line.date, line.kind, line.minutes))
    == dates.map(date => (date, LineKind.earned, 1000))
  expect statement.lines[15..].map(line => (line.date, line.kind, line.term?.earned_on))
    == dates[..12].map(date => (on("2029-05-28"), LineKind.expired, some(date)))
  expect statement.totals == Totals { earned: 15_000, expired: 12_000, remaining: 3000 }
  expect statement.portions[12..].map(portion => (portion.totals.remaining, portion.term.expires))
    == List.filled(3, (1000, some(on("2030-05-28"))))
}

test "a carry-over limit of zero takes all that's left, even on a first day or the calendar's last" {
  policy = Policy { ..usual_policy(), carry_over_limit: 0 }
  year = each(2027, 9999)
  (hired, earned) = each(("{year}-01-01", 12_000), ("{year}-12-31", 32))
  statement = explain(policy, full_timer(hired), span("{year}-01-01", "{year}-12-31"))
  expect statement.totals == Totals { earned, expired: earned }
  expect statement.lines.all(line => line.kind is :earned | :forfeited)
}

test "an opening balance stands for all that was credited and taken before it" {
  var history = opened("2027-01-15", [held(700, "2026-12-31", "2027-01-15")])
  history.vacations.push(off("2027-01-11", "2027-01-15"))
  expect explain(usual_policy(), history, span("2027-01-15", "2027-01-31")).totals
    == Totals { opening: 700, earned: 1000, used: 480, expired: 220, remaining: 1000 }
  expect in_year(2027, history) fails :before_opening(_)
}

test "an opening balance that can't be right is refused" {
  fine = held(1, "2026-01-01", none)
  expect in_year(2027, opened("2019-12-31", [])) fails :opening_outside_employment
  expect in_year(2027, opened("2027-01-01", [
    fine,
    held(1, "2027-01-01", none),
  ])) fails :opening_not_yet_earned(1)
  expect in_year(2027, opened("2027-01-01", [
    held(1, "2026-01-01", "2026-12-31"),
  ])) fails :opening_already_expired(0)
}

type DayOfYear = Int where 0 <= it <= 365
type Weekday = Int where 0 <= it <= 6

// Things that divide a year without making it less than a full year's work.
type Split =
  | move_hours(Weekday, Weekday, u8)
  | restate_allowance
  | sickness(u8)
  | vacation(u8)
  | holiday
  | new_statement

type Splits = List<(DayOfYear, Split)> where it.size <= 12

test "a full year earns exactly the allowance, however it's split up" (
  minutes: YearMinutes,
  earning: Earning,
  year_start: DayOfYear,
  year: u8,
  days_served: u8,
  week: [u8; 7],
  splits: Splits,
) {
  in_leap_year = days_after(on("2000-01-01"), year_start)
  first = months_after(in_leap_year, Int(year) * 12)
  next_year = months_after(in_leap_year, Int(year) * 12 + 12)
  dates = first.through(days_after(next_year, -1))

  hired = days_after(first, -Int(days_served))
  var hours = Hours { from: hired, week: [1; 7] }
  for day, more in week { hours.week[day] += Int(more) / 2 }
  var history = History { hired, hours: [hours] }
  var policy = Policy {
    ..usual_policy(),
    full_time_week: hours.week.sum(),
    allowances: [Allowance { after_months: 0, minutes }],
    year: :from_date(MonthDay { month: in_leap_year.month, day: in_leap_year.day }),
    earning,
  }

  var periods: List<Period> = [Period { first, last: dates[dates.size - 1] }]
  for (day, split) in splits.sorted_by(each => each.0) {
    date = dates[min(day, dates.size - 1)]
    match split {
      :move_hours(from, to, most) => if date > hours.from {
        moved = min(hours.week[from], most)
        hours.from = date
        hours.week[from] -= moved
        hours.week[to] += moved
        history.hours.push(hours)
      }
      :restate_allowance =>
        policy.allowances.push(Allowance { after_months: hired.months_until(date), minutes })
      :sickness(days) => history.absences.push(Absence {
        period: Period { first: date, last: days_after(date, days) },
        earns_leave: true,
      })
      :vacation(days) => history.vacations.push(Vacation {
        period: Period { first: date, last: days_after(date, days) },
      })
      :holiday => history.holidays.push(date)
      :new_statement => if date > periods[periods.size - 1].first {
        periods.push(Period { ..periods[periods.size - 1], first: date })
        periods[periods.size - 2].last = days_after(date, -1)
      }
    }
  }

  expect periods.sum(period => explain(policy, history, period).totals.earned) == minutes
}

test "half a year at half time and half at time and a half earn the full allowance" {
  hours = [weekdays("2027-01-01", 240), weekdays("2027-07-01", 720)]
  policy = Policy { ..usual_policy(12_001), earning: each(Earning.all) }
  history = History { ..full_timer("2027-01-01"), hours }
  expect explain(policy, history, span("2027-01-01", "2027-12-31")).totals.earned == 12_001
}

fn expect_problem(policy: Policy, history: History, problem: Problem) {
  expect explain(policy, history, span("2027-01-01", "2027-12-31")) fails found and found == problem
  expect assess(policy, history, off("2027-03-01", "2027-03-01")) fails named and named == problem
}

test "records with several faults get the opening's problem, the policy's, then the employment's" {
  policy = Policy { ..usual_policy(), allowances: [Allowance { after_months: 6, minutes: 12_000 }] }
  no_hours = History { hired: on("2027-01-01"), hours: [] }
  gone = leaver("2026-12-31", no_hours)
  opening = Opening { date: on("2027-03-01"), held: [] }
  expect_problem(policy, History { ..gone, opening }, :opening_outside_employment)
  expect_problem(policy, gone, :no_first_allowance)
  expect_problem(usual_policy(), gone, :left_before_hired)
  expect_problem(usual_policy(), no_hours, :no_hours_when_hired)
}

test "each problem says what's wrong, and counts opening portions from 1" {
  date = on("2027-03-01")
  problems: List<Problem> = [
    :left_before_hired,
    :no_hours_when_hired,
    :conflicting_hours(date),
    :no_first_allowance,
    :conflicting_allowances(6),
    :opening_outside_employment,
    :opening_not_yet_earned(0),
    :opening_already_expired(1),
    :before_opening(date),
    :request_outside_employment,
    :already_on_vacation(date),
    :opening_owes_and_holds,
    :request_during_absence(date),
  ]

  expect problems.map(problem => problem_text(problem)) == [
    "the last day of employment is before the hire date",
    "no working hours are in force on the hire date",
    "two different sets of working hours begin on 2027-03-01",
    "the policy has no allowance that applies after 0 months",
    "two different allowances apply after 6 months",
    "the opening balance is dated outside the employment",
    "opening portion 1 wasn't earned before the opening date",
    "opening portion 2 expired before the opening date",
    "the balance isn't known before 2027-03-01",
    "the request has days outside the employment",
    "the request overlaps an approved vacation on 2027-03-01",
    "the opening balance both owes and holds leave",
    "every working day of the request is in an absence, from 2027-03-01",
  ]
}
