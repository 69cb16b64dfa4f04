// Examples of requests during an absence. Under `policy`, the employee earns 960 minutes a month
// from January 2027.

import ../leave { assess, explain, problem_text, verdict_text }
import ../src/fixtures {
  full_timer, leaver, newcomer, off, on, part_days, sickness, span, unpaid, usual_policy, weekdays,
}
import ../src/history { Absence, History, Opening, Vacation }
import ../src/policy { Allowance, Policy }
import ../src/statement { Shortfall, Totals }

fn policy() -> Policy { Policy { ..usual_policy(11_520), tolerance: 60 } }

fn sick_until(last: Str) -> History {
  History { ..newcomer([]), absences: [sickness("2027-02-15", last)] }
}

fn sick() -> History { sick_until("9999-12-31") }

fn summer() -> Vacation { off("2027-07-05", "2027-08-27") }

fn answer(history: History, request: Vacation) -> Text {
  verdict_text(assess(policy(), history, request).verdict) catch problem { problem_text(problem) }
}

fn expect_covered(history: History, request: Vacation, cost: Int) {
  assessment = assess(policy(), history, request)
  expect assessment.verdict == :covered and assessment.cost == cost
}

test "a request during an absence with no known end gets no verdict" {
  expect answer(sick(), Vacation { ..summer(), minutes_per_day: each(none, 60, 0) })
    == "every working day of the request is in an absence, from 2027-07-05"
}

test "the problem names the request's first working day, which is no weekend or holiday" {
  history = History { ..sick(), holidays: [on("2027-07-05")] }
  expect answer(history, part_days(60, "2027-07-03", "2027-07-09"))
    == "every working day of the request is in an absence, from 2027-07-06"
}

test "several absences may share a request's working days, whether or not they're paid" {
  absences = [unpaid("2027-03-01", "2027-03-05"), sickness("2027-03-08", "2027-03-12")]
  history = History { ..full_timer("2027-01-01"), absences }
  expect_covered(history, off("2027-03-01", "2027-03-15"), 480)
  expect answer(history, off("2027-02-27", "2027-03-14"))
    == "every working day of the request is in an absence, from 2027-03-01"
}

test "a request with no working day is covered, even during an absence" {
  expect_covered(sick(), off("2027-07-03", "2027-07-04"), 0)

  var history = sick()
  history.hours.push(weekdays("2027-07-01", 0))
  expect_covered(history, summer(), 0)
}

test "a request that's only partly in an absence costs its other working days" {
  request = off("2027-02-12", "2027-02-19")
  expect_covered(sick(), request, 480)
  expect_covered(sick(), Vacation { ..request, minutes_per_day: 0 }, 0)
}

test "any other problem comes before that of an absence" {
  expect assess(policy(), leaver("2027-07-31", sick()), summer()) fails :request_outside_employment

  opening = Opening { date: on("2027-08-01"), held: [] }
  expect assess(policy(), History { ..sick(), opening }, summer()) fails :before_opening(_)
  expect assess(Policy { ..policy(), allowances: [] }, sick(), summer()) fails :no_first_allowance
}

test "shortening an absence can uncover approved vacation" {
  (last, uncovered) = each(("9999-12-31", 0), ("2027-02-19", 208 * 60))
  history = History { ..sick_until(last), vacations: [summer()] }
  expect explain(policy(), history, summer().period).shortfalls.sum(short => short.minutes)
    == uncovered
}

test "one working day before an absence gets a long request a yes, until the absence is closed" {
  request = off("2027-02-12", "2027-08-27")
  assessment = assess(usual_policy(), sick(), request)
  expect assessment.verdict == :covered and assessment.cost == 480

  recovered = History { ..sick_until("2027-02-19"), vacations: [request] }
  statement = explain(usual_policy(), recovered, span("2027-01-01", "2027-12-31"))
  expect statement.totals == Totals { earned: 12_000, used: 7000, remaining: 5000 }
  expect statement.shortfalls.sum(short => short.minutes) == 58_280
  expect statement.shortfalls[0] == Shortfall { date: on("2027-02-23"), minutes: 440 }
}
