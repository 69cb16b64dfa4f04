// Examples of the tolerance. Unless one says otherwise, it's 60 minutes, and the employee earns 960
// at the end of each month from January 2027. An unpaid day makes that 929 in January.

import ../leave { assess, explain, verdict_text }
import ../src/fixtures { full_timer, held, off, on, span, usual_policy }
import ../src/history { Absence, History, Opening, Vacation }
import ../src/policy { Allowance, Policy }
import ../src/statement { Shortfall, Totals }
import ../src/verdict { Borrowing, Gap, LeavingDebt, Verdict }

fn tolerating(tolerance: Int = 60) -> Policy {
  allowances = [Allowance { after_months: 0, minutes: 11_520 }]
  Policy { ..usual_policy(), allowances, tolerance }
}

fn lending() -> Policy { Policy { ..tolerating(), borrowing_limit: 480 } }

fn taking(vacations: [Vacation]) -> History {
  unpaid = Absence { period: span("2027-01-13", "2027-01-13"), earns_leave: false }
  History { ..full_timer("2027-01-01"), absences: [unpaid], vacations }
}

fn holding(minutes: Int, vacations: [Vacation]) -> History {
  opening = Opening { date: on("2027-03-01"), held: [held(minutes, "2027-02-28", none)] }
  History { ..taking(vacations), opening }
}

fn daily(minutes: Int, first: Str, last: Str) -> Vacation {
  Vacation { ..off(first, last), minutes_per_day: minutes }
}

fn two_days() -> Vacation { off("2027-02-01", "2027-02-02") }

fn three_days() -> Vacation { off("2027-02-01", "2027-02-03") }

fn verdict_on(history: History, request: Vacation) -> Verdict {
  assess(tolerating(), history, request).verdict
}

fn gap(from: Str, minutes: Int) -> Gap { Gap { from: on(from), minutes } }

test "a request that's a few minutes short is nearly covered" {
  assessment = assess(tolerating(), taking([]), two_days())
  expect assessment.verdict == :nearly_covered(gap("2027-02-02", 31)) and assessment.cost == 960
  expect assessment.statement.period == two_days().period
  expect assessment.statement.totals == Totals { opening: 929, used: 929 }
  expect assessment.statement.shortfalls == [Shortfall { date: on("2027-02-02"), minutes: 31 }]
  expect verdict_text(assessment.verdict)
    == "Nearly covered: 0:31 hours would be uncovered from 2027-02-02."
}

test "a request may be short by the whole tolerance and no more, with the same statement" {
  short = gap("2027-02-02", 31)
  (tolerance, verdict) = each(
    (1440, Verdict.nearly_covered(short)),
    (31, Verdict.nearly_covered(short)),
    (30, Verdict.not_enough_leave(short)),
    (0, Verdict.not_enough_leave(short)),
  )

  assessment = assess(tolerating(tolerance), taking([]), two_days())
  expect assessment.verdict == verdict
  expect assessment.statement == assess(tolerating(), taking([]), two_days()).statement
}

test "a request that's covered or far short keeps its verdict" {
  expect verdict_on(taking([]), off("2027-02-01", "2027-02-01")) == :covered
  expect verdict_on(taking([]), three_days()) == :not_enough_leave(gap("2027-02-02", 511))
}

test "the tolerance is for the whole request, and not for each day" {
  expect verdict_on(holding(100, []), daily(40, "2027-03-01", "2027-03-04"))
    == :nearly_covered(gap("2027-03-03", 60))
  expect verdict_on(holding(100, []), daily(40, "2027-03-01", "2027-03-05"))
    == :not_enough_leave(gap("2027-03-03", 100))
}

test "leave has to cover at least a minute of the request" {
  expect verdict_on(taking([]), daily(30, "2027-01-14", "2027-01-14"))
    == :not_enough_leave(gap("2027-01-14", 30))
  expect verdict_on(holding(1, []), daily(30, "2027-03-01", "2027-03-01"))
    == :nearly_covered(gap("2027-03-01", 29))
}

test "borrowing is tried before the tolerance" {
  expect assess(lending(), taking([]), two_days()).verdict
    == :covered_by_borrowing(Borrowing { from: on("2027-02-02"), most_owed: 31 })

  longer = assess(lending(), taking([]), three_days())
  expect longer.verdict == :nearly_covered(gap("2027-02-03", 31))
  expect longer.statement.totals
    == Totals { opening: 929, used: 1409, remaining: -480, borrowed: 480 }
}

test "the missing minutes aren't charged later, or held against the next request" {
  history = taking([two_days()])
  expect explain(tolerating(), history, span("2027-02-01", "2027-02-28")).totals.remaining == 960
  expect verdict_on(history, off("2027-03-01", "2027-03-02")) == :covered
  expect verdict_on(history, daily(340, "2027-03-01", "2027-03-03"))
    == :nearly_covered(gap("2027-03-03", 60))
}

test "what a later vacation is short anyway doesn't count against the tolerance" {
  opening = Opening { date: on("2027-03-01"), held: [held(450, "2027-02-28", "2027-03-31")] }
  history = History { ..taking([off("2027-04-05", "2027-04-07")]), opening }
  assessment = assess(tolerating(), history, off("2027-03-01", "2027-03-01"))
  expect assessment.verdict == :nearly_covered(gap("2027-03-01", 30))
  expect assessment.statement.shortfalls.map(short => short.minutes) == [30, 480]
}

test "the tolerance takes no minute from an approved vacation" {
  expect verdict_on(taking([off("2027-02-15", "2027-02-15")]), off("2027-02-01", "2027-02-01"))
    == :uncovers_approved(gap("2027-02-15", 31))
}

test "a request that runs out itself is refused if it uncovers a later vacation too" {
  expect verdict_on(taking([daily(1, "2027-02-15", "2027-02-15")]), two_days())
    == :not_enough_leave(gap("2027-02-02", 32))
  expect verdict_on(taking([off("2027-03-01", "2027-03-03")]), two_days())
    == :not_enough_leave(gap("2027-02-02", 511))
}

test "on a day that it shares with an approved vacation, only the request may go short" {
  approved = [daily(100, "2027-03-02", "2027-03-02")]
  request = daily(40, "2027-03-01", "2027-03-02")
  expect verdict_on(holding(140, approved), request) == :nearly_covered(gap("2027-03-02", 40))
  expect verdict_on(holding(139, approved), request) == :not_enough_leave(gap("2027-03-02", 41))
}

fn leaver(last_day: Str) -> History { History { ..taking([]), last_day: on(last_day) } }

test "a leaver who's refused for their debt doesn't get a yes by asking for more" {
  history = leaver("2027-02-13")  // February earns 445.
  expect assess(lending(), history, daily(460, "2027-02-01", "2027-02-03")).verdict
    == :owes_on_leaving(LeavingDebt { last_day: on("2027-02-13"), minutes: 6 })
  expect assess(lending(), history, three_days()).verdict
    == :not_enough_leave(gap("2027-02-03", 31))
}

test "a leaver may be nearly covered if they would owe no more on leaving" {
  expect verdict_on(leaver("2027-02-05"), two_days()) == :nearly_covered(gap("2027-02-02", 31))
  expect assess(lending(), leaver("2027-02-14"), three_days()).verdict
    == :nearly_covered(gap("2027-02-03", 31))
}

// With no unpaid day, so that January earns 960.
fn present(vacations: [Vacation]) -> History { History { ..taking(vacations), absences: [] } }

fn hour_a_day() -> Vacation { daily(60, "2027-01-29", "2027-02-01") }

test "a request that was nearly covered is refused the second time" {
  expect verdict_on(present([]), hour_a_day()) == :nearly_covered(gap("2027-01-29", 60))

  again = assess(tolerating(), present([hour_a_day()]), hour_a_day())
  expect again.verdict == :not_enough_leave(gap("2027-01-29", 60)) and again.cost == 120
  expect again.statement.totals == Totals { earned: 960, used: 120, remaining: 840 }
  expect again.statement.shortfalls == [Shortfall { date: on("2027-01-29"), minutes: 120 }]
  expect again == assess(tolerating(0), present([hour_a_day()]), hour_a_day())
}

test "a few minutes a day can't be asked for again and again" {
  request = daily(3, "2027-01-04", "2027-02-01")
  expect verdict_on(present([]), request) == :nearly_covered(gap("2027-01-04", 60))
  expect verdict_on(present([request]), request) == :not_enough_leave(gap("2027-01-04", 60))
  expect verdict_on(present([request]), daily(1, "2027-01-29", "2027-02-01"))
    == :not_enough_leave(gap("2027-01-29", 1))
}

test "what's uncovered on a request's last day counts against it, but not on the day after" {
  opening = Opening { date: on("2027-03-01"), held: [held(20, "2027-02-28", "2027-03-01")] }
  history = History { ..present([daily(1, "2027-03-03", "2027-03-03")]), opening }
  expect verdict_on(history, daily(10, "2027-03-01", "2027-03-02"))
    == :nearly_covered(gap("2027-03-02", 10))
  expect verdict_on(history, daily(10, "2027-03-01", "2027-03-03"))
    == :not_enough_leave(gap("2027-03-02", 20))
}

test "what's uncovered on other days doesn't count against a request" {
  expect verdict_on(present([hour_a_day()]), off("2027-02-02", "2027-02-03"))
    == :nearly_covered(gap("2027-02-03", 60))
}

test "a request may be nearly covered on days whose approved vacation is covered" {
  half_days = daily(240, "2027-02-01", "2027-02-02")
  expect verdict_on(taking([half_days]), half_days) == :nearly_covered(gap("2027-02-02", 31))
}

test "a request that only shares the covered days of a nearly covered one may be short on them" {
  history = present([daily(60, "2027-01-29", "2027-02-03")])
  expect verdict_on(history, daily(280, "2027-02-01", "2027-02-03"))
    == :nearly_covered(gap("2027-02-03", 60))
}

test "a day that has only borrowed still gets the tolerance, once" {
  policy = Policy { ..tolerating(), borrowing_limit: 60 }
  expect assess(policy, present([hour_a_day()]), hour_a_day()).verdict
    == :nearly_covered(gap("2027-01-29", 60))
  expect assess(policy, present([hour_a_day(), hour_a_day()]), hour_a_day()).verdict
    == :not_enough_leave(gap("2027-01-29", 60))
}
