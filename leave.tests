import ./src/fixtures {
  days_after, full_timer, gap, held, leaver, months_after, newcomer, off, on, part_days, sickness,
  span, unpaid, usual_policy, weekdays,
}
import ./src/history { Absence, Hours, Opening }
import ./src/ledger { Held }
import ./src/policy { Allowance, Earning, MonthDay, YearMinutes }
import ./src/statement { Totals }

fn in_year(year: Int, history: History) -> Statement {
  explain(usual_policy(), history, span("{year}-01-01", "{year}-12-31"))
}

fn opened(date: Str, portions: [Held]) -> History {
  History { ..full_timer("2020-01-01"), opening: Opening { date: on(date), held: portions } }
}

test "a year opens with what the last one left" {
  vacations = [off("2026-08-03", "2026-08-14"), off("2027-02-01", "2027-02-05")]
  history = History { ..full_timer("2026-01-01"), vacations }
  expect in_year(2025, history).totals == Totals {}
  expect in_year(2026, history).totals == Totals { earned: 12_000, used: 4800, remaining: 7200 }
  expect in_year(2027, history).totals
    == Totals { opening: 7200, earned: 12_000, used: 2400, expired: 4800, remaining: 12_000 }
}

test "a statement includes what's lost at the end of its last day" {
  history = full_timer("2026-01-01")
  expect explain(usual_policy(), history, span("2027-03-31", "2027-03-31")).totals
    == Totals { opening: 14_000, earned: 1000, expired: 12_000, remaining: 3000 }
}

test "a carry-over limit of zero takes all that's left, even on a first day or the calendar's last" {
  policy = Policy { ..usual_policy(), carry_over_limit: 0 }
  year = each(2027, 9999)
  (hired, earned) = each(("{year}-01-01", 12_000), ("{year}-12-31", 32))
  statement = explain(policy, full_timer(hired), span("{year}-01-01", "{year}-12-31"))
  expect statement.totals == Totals { earned, expired: earned }
  expect statement.lines.all(line => line.kind is :earned | :forfeited)
}

test "a leaver's balance stays as it was on their last day" {
  history = History { ..full_timer("2026-01-01"), last_day: on("2026-06-15") }
  expect in_year(2026, history).totals == Totals { earned: 5500, remaining: 5500 }
  expect in_year(each(2027, 2030), history).totals == Totals { opening: 5500, remaining: 5500 }
}

test "someone who leaves as the year ends carries nothing over, and so loses nothing to the limit" {
  policy = Policy { ..usual_policy(), carry_over_limit: 2400 }
  (last_day, totals) = each(
    ("2027-12-30", Totals { earned: 11_967, remaining: 11_967 }),
    ("2027-12-31", Totals { earned: 12_000, remaining: 12_000 }),
    ("2028-01-01", Totals { earned: 12_032, expired: 9600, remaining: 2432 }),
  )

  history = leaver(last_day)
  expect explain(policy, history, span("2027-01-01", "2028-12-31")).totals == totals
}

test "leave that ends with its year stays to be settled, for someone who leaves by then" {
  policy = Policy { ..usual_policy(), carry_over_months: 0 }
  (last_day, totals) = each(
    ("2027-12-30", Totals { earned: 11_967, remaining: 11_967 }),
    ("2027-12-31", Totals { earned: 12_000, remaining: 12_000 }),
    ("2028-01-01", Totals { earned: 12_032, expired: 12_000, remaining: 32 }),
  )

  expect explain(policy, leaver(last_day), span("2027-01-01", "2028-12-31")).totals == totals
}

test "a leaver's later statements still hold that leave, with its own expiry date" {
  policy = Policy { ..usual_policy(), carry_over_months: 0 }
  year = each(2028, 2030)
  statement = explain(policy, leaver("2027-12-31"), span("{year}-01-01", "{year}-12-31"))
  expect statement.totals == Totals { opening: 12_000, remaining: 12_000 }
  expect statement.lines.is_empty()
  expect statement.portions.all(portion => portion.term.expires == on("2027-12-31"))
}

test "a leaver who takes their last day off keeps the rest of the leave that ends on it" {
  request = off("2028-03-31", "2028-03-31")
  history = History { ..leaver("2028-03-31"), vacations: [request] }
  expect explain(usual_policy(), history, span("2027-01-01", "2028-12-31")).totals
    == Totals { earned: 15_000, used: 480, remaining: 14_520 }

  assessment = assess(usual_policy(), leaver("2028-03-31"), request)
  expect assessment.verdict == :covered and assessment.statement.totals.remaining == 14_520
}

test "a leaver keeps an opening portion that ends on their last day, but not one that ends sooner" {
  portions = [held(300, "2027-04-30", "2027-06-29"), held(700, "2027-05-31", "2027-06-30")]
  opening = Opening { date: on("2027-06-01"), held: portions }
  history = History { ..leaver("2027-06-30"), opening }
  expect explain(usual_policy(), history, span("2027-06-01", "2027-12-31")).totals
    == Totals { opening: 1000, earned: 1000, expired: 300, remaining: 1700 }
}

test "an opening balance stands for all that was credited and taken before it" {
  var history = opened("2027-01-15", [held(700, "2026-12-31", "2027-01-15")])
  history.vacations.push(off("2027-01-11", "2027-01-15"))
  expect explain(usual_policy(), history, span("2027-01-15", "2027-01-31")).totals
    == Totals { opening: 700, earned: 1000, used: 480, expired: 220, remaining: 1000 }
  expect in_year(2027, history) fails :before_opening(_)
}

test "an opening balance that can't be right is refused" {
  fine = held(1, "2026-01-01", none)
  expect in_year(2027, opened("2019-12-31", [])) fails :opening_outside_employment
  expect in_year(2027, opened("2027-01-01", [
    fine,
    held(1, "2027-01-01", none),
  ])) fails :opening_not_yet_earned(1)
  expect in_year(2027, opened("2027-01-01", [
    held(1, "2026-01-01", "2026-12-31"),
  ])) fails :opening_already_expired(0)
}

type DayOfYear = Int where 0 <= it <= 365
type Weekday = Int where 0 <= it <= 6

// Things that divide a year without making it less than a full year's work.
type Split =
  | move_hours(Weekday, Weekday, u8)
  | restate_allowance
  | sickness(u8)
  | vacation(u8)
  | holiday
  | new_statement

type Splits = List<(DayOfYear, Split)> where it.size <= 12

test "a full year earns exactly the allowance, however it's split up" (
  minutes: YearMinutes,
  earning: Earning,
  year_start: DayOfYear,
  year: u8,
  days_served: u8,
  week: [u8; 7],
  splits: Splits,
) {
  in_leap_year = days_after(on("2000-01-01"), year_start)
  first = months_after(in_leap_year, Int(year) * 12)
  next_year = months_after(in_leap_year, Int(year) * 12 + 12)
  dates = first.through(days_after(next_year, -1))

  hired = days_after(first, -Int(days_served))
  var hours = Hours { from: hired, week: [1; 7] }
  for day, more in week { hours.week[day] += Int(more) / 2 }
  var history = History { hired, hours: [hours] }
  var policy = Policy {
    ..usual_policy(),
    full_time_week: hours.week.sum(),
    allowances: [Allowance { after_months: 0, minutes }],
    year: :from_date(MonthDay { month: in_leap_year.month, day: in_leap_year.day }),
    earning,
  }

  var periods: List<Period> = [Period { first, last: dates[dates.size - 1] }]
  for (day, split) in splits.sorted_by(each => each.0) {
    date = dates[min(day, dates.size - 1)]
    match split {
      :move_hours(from, to, most) => if date > hours.from {
        moved = min(hours.week[from], most)
        hours.from = date
        hours.week[from] -= moved
        hours.week[to] += moved
        history.hours.push(hours)
      }
      :restate_allowance =>
        policy.allowances.push(Allowance { after_months: hired.months_until(date), minutes })
      :sickness(days) => history.absences.push(Absence {
        period: Period { first: date, last: days_after(date, days) },
        earns_leave: true,
      })
      :vacation(days) => history.vacations.push(Vacation {
        period: Period { first: date, last: days_after(date, days) },
      })
      :holiday => history.holidays.push(date)
      :new_statement => if date > periods[periods.size - 1].first {
        periods.push(Period { ..periods[periods.size - 1], first: date })
        periods[periods.size - 2].last = days_after(date, -1)
      }
    }
  }

  expect periods.sum(period => explain(policy, history, period).totals.earned) == minutes
}

test "half a year at half time and half at time and a half earn the full allowance" {
  hours = [weekdays("2027-01-01", 240), weekdays("2027-07-01", 720)]
  policy = Policy { ..usual_policy(12_001), earning: each(Earning.all) }
  history = History { ..full_timer("2027-01-01"), hours }
  expect explain(policy, history, span("2027-01-01", "2027-12-31")).totals.earned == 12_001
}

fn absent(absences: [Absence]) -> History { History { ..full_timer("2027-01-01"), absences } }

fn earned_in(history: History, first: Str, last: Str) -> Int {
  explain(usual_policy(), history, span(first, last)).totals.earned
}

test "a year of unpaid leave earns nothing, though it's recorded from each Monday to Friday" {
  var absences: List<Absence> = [unpaid("2027-01-01", "2027-01-01")]
  for week in 0..52 {
    monday = days_after(on("2027-01-04"), 7 * week)
    absences.push(unpaid("{monday}", "{days_after(monday, 4)}"))
  }

  policy = Policy { ..usual_policy(), earning: each(Earning.all) }
  expect explain(policy, absent(absences), span("2027-01-01", "2027-12-31")).totals.earned == 0
}

test "a weekend between unpaid days earns nothing, even if the Monday is after the period" {
  absences: List<Absence> = each(
    [unpaid("2027-01-29", "2027-01-29"), unpaid("2027-02-01", "2027-02-01")],
    [unpaid("2027-01-29", "2027-02-01")],
  )

  expect earned_in(absent(absences), "2027-01-01", "2027-01-31") == 903
}

test "a weekend after an unpaid day earns leave, unless an unpaid working day follows it" {
  (friday, monday) = (unpaid("2027-01-29", "2027-01-29"), unpaid("2027-02-01", "2027-02-01"))
  history = each(
    absent([friday]),
    absent([friday, Absence { ..monday, earns_leave: true }]),
    History { ..absent([friday, monday]), last_day: on("2027-01-31") },
  )

  expect earned_in(history, "2027-01-01", "2027-01-31") == 967
}

test "holidays between unpaid days earn nothing" {
  history = History {
    ..absent([unpaid("2027-03-25", "2027-03-25"), unpaid("2027-03-30", "2027-03-30")]),
    holidays: [on("2027-03-26"), on("2027-03-29")],
  }

  expect earned_in(history, "2027-03-01", "2027-03-31") == 806
}

test "a part-timer's free days between unpaid days earn nothing" {
  history = History {
    ..absent([unpaid("2027-03-01", "2027-03-03"), unpaid("2027-03-08", "2027-03-10")]),
    hours: [Hours { from: on("2027-01-01"), week: [480, 480, 480, 0, 0, 0, 0] }],
  }

  expect earned_in(history, "2027-03-01", "2027-03-31") == 406
}

test "a request can use what will be earned by each of its days, and no more" {
  expect assess(usual_policy(), newcomer([]), off("2027-02-25", "2027-03-02")).verdict == :covered
  expect assess(usual_policy(), newcomer([]), off("2027-02-24", "2027-03-01")).verdict
    == :not_enough_leave(gap("2027-02-26", 440))
}

test "a request is refused if a later vacation would be one minute short" {
  history = newcomer([off("2027-03-01", "2027-03-04")])
  expect assess(usual_policy(), history, part_days(80, "2027-02-01", "2027-02-01")).verdict
    == :covered
  expect assess(usual_policy(), history, part_days(81, "2027-02-01", "2027-02-01")).verdict
    == :uncovers_approved(gap("2027-03-04", 1))
}

test "an approved vacation is protected however far off it is" {
  policy = Policy { ..usual_policy(), carry_over_months: none }
  var history = newcomer([off("2400-01-03", "2400-01-04"), off("2027-01-02", "2027-01-03")])
  history.absences.push(unpaid("2027-02-02", "2399-12-31"))
  expect assess(policy, history, off("2027-02-01", "2027-02-01")).verdict
    == :uncovers_approved(gap("2400-01-04", 405))
}

test "leave that would expire before the approved vacation is free to use" {
  history = History { ..full_timer("2026-01-01"), vacations: [off("2027-04-01", "2027-04-08")] }
  expect assess(usual_policy(), history, off("2027-02-01", "2027-03-05")).verdict == :covered
  expect assess(usual_policy(), history, off("2027-02-01", "2027-03-08")).verdict
    == :uncovers_approved(gap("2027-04-08", 360))
}

test "a vacation that's already short only stops a request that makes it shorter" {
  var history = History { ..full_timer("2026-01-01"), vacations: [off("2027-05-03", "2027-05-28")] }
  history.hours.push(weekdays("2027-01-01", 240))
  harmless = assess(usual_policy(), history, off("2027-03-31", "2027-03-31"))
  expect harmless.verdict == :covered and harmless.statement.shortfalls[0].date == on("2027-05-13")
  expect assess(usual_policy(), history, part_days(1, "2027-04-01", "2027-04-01")).verdict
    == :uncovers_approved(gap("2027-05-13", 1))
}

test "the same time can't be taken off twice" {
  half_day = part_days(240, "2027-06-01", "2027-06-01")
  longer = part_days(241, "2027-06-01", "2027-06-01")
  expect assess(usual_policy(), newcomer([half_day]), half_day).verdict == :covered
  expect assess(usual_policy(), newcomer([half_day]), longer) fails :already_on_vacation(_)
}

test "the same part day twice counts as a morning and an afternoon" {
  half_day = part_days(240, "2027-03-01", "2027-03-01")
  assessment = assess(usual_policy(), newcomer([half_day]), half_day)
  expect assessment.verdict == :covered and assessment.cost == 240
  expect assessment.statement.totals.used == 480
}

test "a request has to be within the employment, and after the opening balance" {
  (policy, history) = (usual_policy(), leaver("2027-06-30"))
  expect assess(policy, history, off("2027-06-30", "2027-06-30")).verdict == :covered
  expect assess(policy, history, off("2027-06-30", "2027-07-01")) fails :request_outside_employment
  expect assess(policy, history, off("2026-12-31", "2027-01-01")) fails :request_outside_employment

  opened_later = opened("2027-01-05", [])
  expect assess(policy, opened_later, off("2027-01-04", "2027-01-05")) fails :before_opening(_)
}

test "each problem says what's wrong, and counts opening portions from 1" {
  date = on("2027-03-01")
  problems: List<Problem> = [
    :left_before_hired,
    :no_hours_when_hired,
    :conflicting_hours(date),
    :no_first_allowance,
    :conflicting_allowances(6),
    :opening_outside_employment,
    :opening_not_yet_earned(0),
    :opening_already_expired(1),
    :before_opening(date),
    :request_outside_employment,
    :already_on_vacation(date),
    :opening_owes_and_holds,
    :request_during_absence(date),
  ]

  expect problems.map(problem => problem_text(problem)) == [
    "the last day of employment is before the hire date",
    "no working hours are in force on the hire date",
    "two different sets of working hours begin on 2027-03-01",
    "the policy has no allowance that applies after 0 months",
    "two different allowances apply after 6 months",
    "the opening balance is dated outside the employment",
    "opening portion 1 wasn't earned before the opening date",
    "opening portion 2 expired before the opening date",
    "the balance isn't known before 2027-03-01",
    "the request has days outside the employment",
    "the request overlaps an approved vacation on 2027-03-01",
    "the opening balance both owes and holds leave",
    "every working day of the request is in an absence, from 2027-03-01",
  ]
}
