// Examples of requests, with no borrowing and no tolerance.

import ../leave { assess }
import ../src/fixtures {
  full_timer, gap, leaver, newcomer, off, on, part_days, span, unpaid, usual_policy, weekdays,
}
import ../src/history { History, Opening }
import ../src/policy { Policy }
import ../src/problem { Problem }
import ../src/statement { Shortfall, Totals }

test "a request can use what will be earned by each of its days, and no more" {
  expect assess(usual_policy(), newcomer([]), off("2027-02-25", "2027-03-02")).verdict == :covered
  expect assess(usual_policy(), newcomer([]), off("2027-02-24", "2027-03-01")).verdict
    == :not_enough_leave(gap("2027-02-26", 440))
}

test "a request is refused if a later vacation would be one minute short" {
  history = newcomer([off("2027-03-01", "2027-03-04")])
  expect assess(usual_policy(), history, part_days(80, "2027-02-01", "2027-02-01")).verdict
    == :covered
  expect assess(usual_policy(), history, part_days(81, "2027-02-01", "2027-02-01")).verdict
    == :uncovers_approved(gap("2027-03-04", 1))
}

test "an approved vacation is protected however far off it is" {
  policy = Policy { ..usual_policy(), carry_over_months: none }
  var history = newcomer([off("2400-01-03", "2400-01-04"), off("2027-01-02", "2027-01-03")])
  history.absences.push(unpaid("2027-02-02", "2399-12-31"))
  expect assess(policy, history, off("2027-02-01", "2027-02-01")).verdict
    == :uncovers_approved(gap("2400-01-04", 405))
}

test "leave that would expire before the approved vacation is free to use" {
  history = History { ..full_timer("2026-01-01"), vacations: [off("2027-04-01", "2027-04-08")] }
  expect assess(usual_policy(), history, off("2027-02-01", "2027-03-05")).verdict == :covered
  expect assess(usual_policy(), history, off("2027-02-01", "2027-03-08")).verdict
    == :uncovers_approved(gap("2027-04-08", 360))
}

test "a vacation that's already short only stops a request that makes it shorter" {
  var history = History { ..full_timer("2026-01-01"), vacations: [off("2027-05-03", "2027-05-28")] }
  history.hours.push(weekdays("2027-01-01", 240))
  harmless = assess(usual_policy(), history, off("2027-03-31", "2027-03-31"))
  expect harmless.verdict == :covered and harmless.statement.shortfalls[0].date == on("2027-05-13")
  expect assess(usual_policy(), history, part_days(1, "2027-04-01", "2027-04-01")).verdict
    == :uncovers_approved(gap("2027-05-13", 1))
}

test "the same time can't be taken off twice" {
  half_day = part_days(240, "2027-06-01", "2027-06-01")
  longer = part_days(241, "2027-06-01", "2027-06-01")
  expect assess(usual_policy(), newcomer([half_day]), half_day).verdict == :covered
  expect assess(usual_policy(), newcomer([half_day]), longer) fails :already_on_vacation(_)
}

test "the same part day twice counts as a morning and an afternoon" {
  half_day = part_days(240, "2027-03-01", "2027-03-01")
  assessment = assess(usual_policy(), newcomer([half_day]), half_day)
  expect assessment.verdict == :covered and assessment.cost == 240
  expect assessment.statement.totals.used == 480
}

test "a request has to be within the employment, and after the opening balance" {
  (policy, history) = (usual_policy(), leaver("2027-06-30"))
  expect assess(policy, history, off("2027-06-30", "2027-06-30")).verdict == :covered
  expect assess(policy, history, off("2027-06-30", "2027-07-01")) fails :request_outside_employment
  expect assess(policy, history, off("2026-12-31", "2027-01-01")) fails :request_outside_employment

  opened_later = History {
    ..full_timer("2020-01-01"),
    opening: Opening { date: on("2027-01-05"), held: [] },
  }

  expect assess(policy, opened_later, off("2027-01-04", "2027-01-05")) fails :before_opening(_)
}

test "a request with several faults gets the opening's problem, the employment's, then an overlap" {
  opening = Opening { date: on("2027-06-01"), held: [] }
  history = History { ..leaver("2027-06-30", newcomer([off("2027-06-28", "2027-06-30")])), opening }
  (request, problem) = each(
    (off("2027-05-31", "2027-07-01"), Problem.before_opening(on("2027-06-01"))),
    (off("2027-06-01", "2027-07-01"), Problem.request_outside_employment),
    (off("2027-06-01", "2027-06-30"), Problem.already_on_vacation(on("2027-06-28"))),
  )

  expect assess(usual_policy(), history, request) fails found and found == problem
}

test "a request for no minutes is covered, even on days of a vacation that's short" {
  history = newcomer([off("2027-03-01", "2027-03-05")])
  assessment = assess(usual_policy(), history, part_days(0, "2027-03-01", "2027-03-02"))
  expect assessment.verdict == :covered and assessment.cost == 0
  expect assessment.statement.period == span("2027-03-01", "2027-03-05")
  expect assessment.statement.totals == Totals { opening: 2000, used: 2000 }
  expect assessment.statement.shortfalls == [Shortfall { date: on("2027-03-05"), minutes: 400 }]
}
