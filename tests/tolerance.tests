// Examples of the tolerance. Unless one says otherwise, it's 60 minutes, and the employee earns 960
// at the end of each month from January 2027.

import ../leave { assess, explain, verdict_text }
import ../src/fixtures {
  gap, held, leaver, newcomer, off, on, part_days, span, unpaid, usual_policy,
}
import ../src/history { Absence, History, Opening, Vacation }
import ../src/policy { Allowance, Policy }
import ../src/statement { Shortfall, Totals }
import ../src/verdict { Borrowing, Gap, LeavingDebt, Verdict }

fn tolerating(tolerance: Int = 60, borrowing_limit: Int = 0) -> Policy {
  Policy { ..usual_policy(11_520), tolerance, borrowing_limit }
}

// A newcomer who has an unpaid day in January, and so earns only 929 minutes in that month.
fn with_unpaid_day(vacations: [Vacation]) -> History {
  History { ..newcomer(vacations), absences: [unpaid("2027-01-13", "2027-01-13")] }
}

fn holding(minutes: Int, vacations: [Vacation]) -> History {
  opening = Opening { date: on("2027-03-01"), held: [held(minutes, "2027-02-28", none)] }
  History { ..newcomer(vacations), opening }
}

fn two_days() -> Vacation { off("2027-02-01", "2027-02-02") }

fn three_days() -> Vacation { off("2027-02-01", "2027-02-03") }

test "a request that's a few minutes short is nearly covered" {
  assessment = assess(tolerating(), with_unpaid_day([]), two_days())
  expect assessment.verdict == :nearly_covered(gap("2027-02-02", 31)) and assessment.cost == 960
  expect assessment.statement.period == two_days().period
  expect assessment.statement.totals == Totals { opening: 929, used: 929 }
  expect assessment.statement.shortfalls == [Shortfall { date: on("2027-02-02"), minutes: 31 }]
  expect verdict_text(assessment.verdict)
    == "Nearly covered: 0:31 hours would be uncovered from 2027-02-02."
}

test "a request may be short by the whole tolerance and no more, with the same statement" {
  short = gap("2027-02-02", 31)
  (tolerance, verdict) = each(
    (1440, Verdict.nearly_covered(short)),
    (31, Verdict.nearly_covered(short)),
    (30, Verdict.not_enough_leave(short)),
    (0, Verdict.not_enough_leave(short)),
  )

  assessment = assess(tolerating(tolerance), with_unpaid_day([]), two_days())
  expect assessment.verdict == verdict
  expect assessment.statement == assess(tolerating(), with_unpaid_day([]), two_days()).statement
}

test "a request that's covered or far short keeps its verdict" {
  expect assess(tolerating(), with_unpaid_day([]), off("2027-02-01", "2027-02-01")).verdict
    == :covered
  expect assess(tolerating(), with_unpaid_day([]), three_days()).verdict
    == :not_enough_leave(gap("2027-02-02", 511))
}

test "the tolerance is for the whole request, and not for each day" {
  expect assess(tolerating(), holding(100, []), part_days(40, "2027-03-01", "2027-03-04")).verdict
    == :nearly_covered(gap("2027-03-03", 60))
  expect assess(tolerating(), holding(100, []), part_days(40, "2027-03-01", "2027-03-05")).verdict
    == :not_enough_leave(gap("2027-03-03", 100))
}

test "leave has to cover at least a minute of the request" {
  half_hour = part_days(30, "2027-01-14", "2027-01-14")
  expect assess(tolerating(), with_unpaid_day([]), half_hour).verdict
    == :not_enough_leave(gap("2027-01-14", 30))
  expect assess(tolerating(), holding(1, []), part_days(30, "2027-03-01", "2027-03-01")).verdict
    == :nearly_covered(gap("2027-03-01", 29))
}

test "borrowing is tried before the tolerance" {
  expect assess(tolerating(borrowing_limit: 480), with_unpaid_day([]), two_days()).verdict
    == :covered_by_borrowing(Borrowing { from: on("2027-02-02"), most_owed: 31 })

  longer = assess(tolerating(borrowing_limit: 480), with_unpaid_day([]), three_days())
  expect longer.verdict == :nearly_covered(gap("2027-02-03", 31))
  expect longer.statement.totals
    == Totals { opening: 929, used: 1409, remaining: -480, borrowed: 480 }
}

test "the missing minutes aren't charged later, or held against the next request" {
  history = with_unpaid_day([two_days()])
  expect explain(tolerating(), history, span("2027-02-01", "2027-02-28")).totals.remaining == 960
  expect assess(tolerating(), history, off("2027-03-01", "2027-03-02")).verdict == :covered
  expect assess(tolerating(), history, part_days(340, "2027-03-01", "2027-03-03")).verdict
    == :nearly_covered(gap("2027-03-03", 60))
}

test "what a later vacation is short anyway doesn't count against the tolerance" {
  opening = Opening { date: on("2027-03-01"), held: [held(450, "2027-02-28", "2027-03-31")] }
  history = History { ..with_unpaid_day([off("2027-04-05", "2027-04-07")]), opening }
  assessment = assess(tolerating(), history, off("2027-03-01", "2027-03-01"))
  expect assessment.verdict == :nearly_covered(gap("2027-03-01", 30))
  expect assessment.statement.shortfalls.map(short => short.minutes) == [30, 480]
}

test "the tolerance takes no minute from an approved vacation" {
  history = with_unpaid_day([off("2027-02-15", "2027-02-15")])
  expect assess(tolerating(), history, off("2027-02-01", "2027-02-01")).verdict
    == :uncovers_approved(gap("2027-02-15", 31))
}

test "a request that runs out itself is refused if it uncovers a later vacation too" {
  (approved, minutes) =
    each((part_days(1, "2027-02-15", "2027-02-15"), 32), (off("2027-03-01", "2027-03-03"), 511))

  expect assess(tolerating(), with_unpaid_day([approved]), two_days()).verdict
    == :not_enough_leave(gap("2027-02-02", minutes))
}

test "on a day that it shares with an approved vacation, only the request may go short" {
  approved = [part_days(100, "2027-03-02", "2027-03-02")]
  request = part_days(40, "2027-03-01", "2027-03-02")
  expect assess(tolerating(), holding(140, approved), request).verdict
    == :nearly_covered(gap("2027-03-02", 40))
  expect assess(tolerating(), holding(139, approved), request).verdict
    == :not_enough_leave(gap("2027-03-02", 41))
}

test "a leaver who's refused for their debt doesn't get a yes by asking for more" {
  policy = tolerating(borrowing_limit: 480)
  history = leaver("2027-02-13", with_unpaid_day([]))  // February earns 445.
  expect assess(policy, history, part_days(460, "2027-02-01", "2027-02-03")).verdict
    == :owes_on_leaving(LeavingDebt { last_day: on("2027-02-13"), minutes: 6 })
  expect assess(policy, history, three_days()).verdict == :not_enough_leave(gap("2027-02-03", 31))
}

test "a leaver may be nearly covered if they would owe no more on leaving" {
  history = with_unpaid_day([])
  expect assess(tolerating(), leaver("2027-02-05", history), two_days()).verdict
    == :nearly_covered(gap("2027-02-02", 31))
  expect assess(
    tolerating(borrowing_limit: 480),
    leaver("2027-02-14", history),
    three_days(),
  ).verdict == :nearly_covered(gap("2027-02-03", 31))
}

fn hour_a_day() -> Vacation { part_days(60, "2027-01-29", "2027-02-01") }

test "a request that was nearly covered is refused the second time" {
  expect assess(tolerating(), newcomer([]), hour_a_day()).verdict
    == :nearly_covered(gap("2027-01-29", 60))

  again = assess(tolerating(), newcomer([hour_a_day()]), hour_a_day())
  expect again.verdict == :not_enough_leave(gap("2027-01-29", 60)) and again.cost == 120
  expect again.statement.totals == Totals { earned: 960, used: 120, remaining: 840 }
  expect again.statement.shortfalls == [Shortfall { date: on("2027-01-29"), minutes: 120 }]
  expect again == assess(tolerating(0), newcomer([hour_a_day()]), hour_a_day())
}

test "a few minutes a day can't be asked for again and again" {
  request = part_days(3, "2027-01-04", "2027-02-01")
  expect assess(tolerating(), newcomer([]), request).verdict
    == :nearly_covered(gap("2027-01-04", 60))
  expect assess(tolerating(), newcomer([request]), request).verdict
    == :not_enough_leave(gap("2027-01-04", 60))
  expect assess(tolerating(), newcomer([request]), part_days(1, "2027-01-29", "2027-02-01")).verdict
    == :not_enough_leave(gap("2027-01-29", 1))
}

test "what's uncovered on a request's last day counts against it, but not on the day after" {
  opening = Opening { date: on("2027-03-01"), held: [held(20, "2027-02-28", "2027-03-01")] }
  history = History { ..newcomer([part_days(1, "2027-03-03", "2027-03-03")]), opening }
  expect assess(tolerating(), history, part_days(10, "2027-03-01", "2027-03-02")).verdict
    == :nearly_covered(gap("2027-03-02", 10))
  expect assess(tolerating(), history, part_days(10, "2027-03-01", "2027-03-03")).verdict
    == :not_enough_leave(gap("2027-03-02", 20))
}

test "what's uncovered on other days doesn't count against a request" {
  expect assess(tolerating(), newcomer([hour_a_day()]), off("2027-02-02", "2027-02-03")).verdict
    == :nearly_covered(gap("2027-02-03", 60))
}

test "a request may be nearly covered on days whose approved vacation is covered" {
  half_days = part_days(240, "2027-02-01", "2027-02-02")
  expect assess(tolerating(), with_unpaid_day([half_days]), half_days).verdict
    == :nearly_covered(gap("2027-02-02", 31))
}

test "a request that only shares the covered days of a nearly covered one may be short on them" {
  history = newcomer([part_days(60, "2027-01-29", "2027-02-03")])
  expect assess(tolerating(), history, part_days(280, "2027-02-01", "2027-02-03")).verdict
    == :nearly_covered(gap("2027-02-03", 60))
}

test "a day that has only borrowed still gets the tolerance, once" {
  policy = tolerating(borrowing_limit: 60)
  expect assess(policy, newcomer([hour_a_day()]), hour_a_day()).verdict
    == :nearly_covered(gap("2027-01-29", 60))
  expect assess(policy, newcomer([hour_a_day(), hour_a_day()]), hour_a_day()).verdict
    == :not_enough_leave(gap("2027-01-29", 60))
}
