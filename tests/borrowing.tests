// Examples of borrowing. Unless one says otherwise, the employee earns 1,000 minutes at the end of
// each month from January 2027, and may owe 2,400.

import ../leave { assess, explain, statement_text, verdict_text }
import ../src/fixtures { full_timer, held, off, on, span, usual_policy }
import ../src/history { Absence, History, Opening, Vacation }
import ../src/policy { Policy }
import ../src/statement { Statement, Totals }
import ../src/verdict { Borrowing, Gap, LeavingDebt, Verdict }

fn lending() -> Policy { Policy { ..usual_policy(), borrowing_limit: 2400 } }

fn taking(vacations: [Vacation]) -> History { History { ..full_timer("2027-01-01"), vacations } }

fn week_in_february() -> History { taking([off("2027-02-15", "2027-02-19")]) }

fn story(statement: Statement) -> List<Text> {
  statement.lines.map(line => "{line.date} {line.kind.name} {line.minutes} ({line.balance})")
}

fn uncovered(statement: Statement) -> List<Text> {
  statement.shortfalls.map(short => "{short.date} {short.minutes}")
}

test "a vacation borrows once the held leave is gone, and the next credits repay it" {
  statement = explain(lending(), week_in_february(), span("2027-01-01", "2027-03-31"))
  expect statement.totals
    == Totals { earned: 3000, used: 2400, remaining: 600, borrowed: 1400, repaid: 1400 }
  expect story(statement) == [
    "2027-01-31 earned 1000 (1000)",
    "2027-02-15 used 480 (520)",
    "2027-02-16 used 480 (40)",
    "2027-02-17 used 40 (0)",
    "2027-02-17 borrowed 440 (-440)",
    "2027-02-18 borrowed 480 (-920)",
    "2027-02-19 borrowed 480 (-1400)",
    "2027-02-28 earned 1000 (-400)",
    "2027-02-28 repaid 1000 (-400)",
    "2027-03-31 earned 1000 (600)",
    "2027-03-31 repaid 400 (600)",
  ]

  expect statement.lines.all(line => (line.term is none) == (line.kind is :borrowed))
  expect statement.lines[10].term == statement.portions[2].term
  expect statement.portions.map(portion => portion.totals) == [
    Totals { earned: 1000, used: 1000 },
    Totals { earned: 1000, repaid: 1000 },
    Totals { earned: 1000, repaid: 400, remaining: 600 },
  ]
}

test "a period opens with the debt that the last one left" {
  february = explain(lending(), week_in_february(), span("2027-02-01", "2027-02-28"))
  expect february.totals.opening == 1000 and february.totals.remaining == -400
  expect statement_text(february).contains("= remaining  -6:40\n")
  expect statement_text(february).contains("owed at the end   6:40\n")
  expect explain(lending(), week_in_february(), span("2027-03-01", "2027-03-31")).totals
    == Totals { opening: -400, earned: 1000, remaining: 600, repaid: 400 }
}

fn whole_allowance(borrowing_limit: Int) -> Statement {
  policy = Policy { ..lending(), carry_over_months: 0, borrowing_limit }
  vacations = [
    off("2027-02-15", "2027-02-19"),
    off("2027-07-12", "2027-07-30"),
    off("2027-12-20", "2027-12-24"),
  ]
  explain(policy, taking(vacations), span("2027-01-01", "2027-12-31"))
}

test "someone who takes just their allowance loses none of it, if they may borrow enough" {
  ample = whole_allowance(3600)
  expect ample.totals == Totals { earned: 12_000, used: 12_000, borrowed: 6000, repaid: 6000 }
  expect ample.shortfalls.is_empty()

  tight = whole_allowance(2400)
  expect tight.totals
    == Totals { earned: 12_000, used: 10_800, expired: 1200, borrowed: 3800, repaid: 3800 }
  expect uncovered(tight) == ["2027-07-28 240", "2027-07-29 480", "2027-07-30 480"]

  strict = whole_allowance(0)
  expect strict.totals == Totals { earned: 12_000, used: 8400, expired: 3600 }
  expect strict.shortfalls.sum(short => short.minutes) == 3600
}

fn last_week_of_year() -> History {
  opening = Opening { date: on("2027-12-01"), held: [] }
  History { ..taking([off("2027-12-27", "2027-12-31")]), opening }
}

test "a debt passes whole into a new year, though no leave does" {
  policy = Policy { ..lending(), carry_over_months: 0, carry_over_limit: 0 }
  december = explain(policy, last_week_of_year(), span("2027-12-01", "2027-12-31"))
  expect december.totals
    == Totals { earned: 1000, used: 2400, remaining: -1400, borrowed: 2400, repaid: 1000 }
  expect story(december).filter(line => line.starts_with("2027-12-31")) == [
    "2027-12-31 earned 1000 (-920)",
    "2027-12-31 repaid 1000 (-920)",
    "2027-12-31 borrowed 480 (-1400)",
  ]

  expect explain(policy, last_week_of_year(), span("2028-01-01", "2028-02-29")).totals
    == Totals { opening: -1400, earned: 2000, remaining: 600, repaid: 1400 }
}

test "a credit in advance repays last year's debt" {
  policy = Policy { ..lending(), earning: :in_advance, carry_over_months: 0, carry_over_limit: 0 }
  expect explain(policy, last_week_of_year(), span("2027-12-01", "2027-12-31")).totals
    == Totals { used: 2400, remaining: -2400, borrowed: 2400 }
  expect explain(policy, last_week_of_year(), span("2028-01-01", "2028-01-01")).totals
    == Totals { opening: -2400, earned: 12_000, remaining: 9600, repaid: 2400 }
}

test "a leaver's debt stays to be settled" {
  history = History { ..week_in_february(), last_day: on("2027-02-28") }
  expect explain(lending(), history, span("2027-01-01", "2027-12-31")).totals.remaining == -400

  later = explain(lending(), history, span("2028-01-01", "2028-12-31"))
  expect later.totals == Totals { opening: -400, remaining: -400 } and later.lines.is_empty()
}

fn in_june(opening: Opening) -> History {
  History { ..taking([off("2027-06-29", "2027-07-01")]), opening }
}

fn owing(owed: Int) -> Opening { Opening { date: on("2027-06-01"), held: [], owed } }

test "nothing is borrowed until an opening debt is under the limit" {
  (history, period) = (in_june(owing(3000)), span("2027-06-01", "2027-07-01"))
  statement = explain(lending(), history, period)
  expect statement.totals == Totals {
    opening: -3000,
    earned: 1000,
    used: 400,
    remaining: -2400,
    borrowed: 400,
    repaid: 1000,
  }

  expect uncovered(statement) == ["2027-06-29 480", "2027-06-30 80", "2027-07-01 480"]
  expect explain(usual_policy(), history, period).totals
    == Totals { opening: -3000, earned: 1000, remaining: -2000, repaid: 1000 }
}

test "an opening balance can't both owe and hold leave" {
  history = in_june(Opening { ..owing(3000), held: [held(1, "2027-05-31", none)] })
  expect explain(lending(), history, span("2027-06-01", "2027-07-01")) fails :opening_owes_and_holds
  expect assess(lending(), history, off("2027-06-01", "2027-06-01")) fails :opening_owes_and_holds
}

test "an opening balance that owes may list empty portions" {
  history = in_june(Opening { ..owing(3000), held: [held(0, "2027-05-31", none)] })
  period = span("2027-06-01", "2027-07-01")
  expect explain(lending(), history, period) == explain(lending(), in_june(owing(3000)), period)
}

fn verdict_on(history: History, first: Str, last: Str) -> Verdict {
  assess(lending(), history, off(first, last)).verdict
}

fn borrows(from: Str, most_owed: Int) -> Verdict {
  :covered_by_borrowing(Borrowing { from: on(from), most_owed })
}

fn gap(from: Str, minutes: Int) -> Gap { Gap { from: on(from), minutes } }

test "a request may borrow up to the limit" {
  verdict = verdict_on(taking([]), "2027-01-14", "2027-01-15")
  expect verdict == borrows("2027-01-14", 960)
  expect verdict_text(verdict)
    == "Covered by borrowing from 2027-01-14, with up to 16:00 hours owed."
  expect verdict_on(taking([]), "2027-01-11", "2027-01-18")
    == :not_enough_leave(gap("2027-01-18", 480))
  expect verdict_on(taking([]), "2027-02-01", "2027-02-02") == :covered
}

test "a request may push an approved vacation into borrowing, but not past the limit" {
  expect verdict_on(week_in_february(), "2027-02-01", "2027-02-02") == borrows("2027-02-15", 2360)
  expect verdict_on(week_in_february(), "2027-02-01", "2027-02-03")
    == :uncovers_approved(gap("2027-02-19", 440))
}

test "a request that adds to no debt is just covered, though another vacation borrows" {
  opening = Opening { date: on("2027-03-01"), held: [held(480, "2027-02-28", "2027-03-31")] }
  history = History { ..taking([off("2027-04-05", "2027-04-09")]), opening }
  assessment = assess(lending(), history, off("2027-03-15", "2027-03-15"))
  expect assessment.verdict == :covered and assessment.statement.totals.borrowed == 1400
}

test "a larger debt that the request adds nothing to isn't the one in its verdict" {
  policy = Policy { ..lending(), carry_over_months: 0 }
  history = taking([off("2028-01-10", "2028-01-14")])
  expect assess(policy, history, off("2027-01-14", "2027-01-14")).verdict
    == borrows("2027-01-14", 480)
}

fn leaving(history: History, last_day: Str) -> History {
  History { ..history, last_day: on(last_day) }
}

fn owes(last_day: Str, minutes: Int) -> Verdict {
  :owes_on_leaving(LeavingDebt { last_day: on(last_day), minutes })
}

test "a leaver may only borrow what's repaid by their last day" {
  history = leaving(taking([]), "2027-02-28")
  expect verdict_on(history, "2027-01-11", "2027-01-14") == borrows("2027-01-11", 1920)

  refused = assess(lending(), history, off("2027-01-11", "2027-01-15"))
  expect refused.verdict == owes("2027-02-28", 400)
  expect refused.cost == 2400 and refused.statement.period == span("2027-01-11", "2027-01-15")
  expect verdict_text(refused.verdict)
    == "Refused: 6:40 more hours would be owed on leaving on 2027-02-28."
}

test "a leaver's refusal has just the extra debt, and comes after one for uncovered leave" {
  history = leaving(week_in_february(), "2027-02-28")
  request = Vacation { ..off("2027-02-01", "2027-02-01"), minutes_per_day: 40 }
  expect assess(lending(), history, request).verdict == owes("2027-02-28", 40)
  expect verdict_on(history, "2027-02-22", "2027-02-24")
    == :not_enough_leave(gap("2027-02-24", 440))
}

test "a leaver who will owe anyway may still use leave that would expire" {
  opening = Opening { date: on("2027-03-01"), held: [held(480, "2027-02-28", "2027-03-31")] }
  history = leaving(History { ..taking([off("2027-04-05", "2027-04-30")]), opening }, "2027-04-08")
  assessment = assess(lending(), history, off("2027-03-15", "2027-03-15"))
  expect assessment.verdict == :covered and assessment.statement.totals.remaining == -654
  expect verdict_on(history, "2027-03-15", "2027-03-16") == owes("2027-04-08", 480)
}

test "a debt on leaving counts however far off that is" {
  var history = taking([])
  history.absences.push(Absence { period: span("2027-02-01", "2399-12-31"), earns_leave: false })
  expect verdict_on(leaving(history, "2400-01-31"), "2027-01-11", "2027-01-15")
    == owes("2400-01-31", 400)
  expect verdict_on(leaving(history, "2400-02-29"), "2027-01-11", "2027-01-15")
    == borrows("2027-01-11", 2400)
}

test "a last day at the end of the calendar is like any other" {
  expect verdict_on(leaving(taking([]), "9999-12-31"), "2027-01-11", "2027-01-15")
    == borrows("2027-01-11", 2400)
  expect verdict_on(leaving(full_timer("9999-12-01"), "9999-12-31"), "9999-12-06", "9999-12-08")
    == owes("9999-12-31", 440)
}
