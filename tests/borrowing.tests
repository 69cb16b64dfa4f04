// Examples of borrowing. Unless one says otherwise, the employee earns 1,000 minutes at the end of
// each month from January 2027, and may owe 2,400.

import ../leave { assess, explain, statement_text, verdict_text }
import ../src/fixtures {
  full_timer, gap, held, leaver, newcomer, off, on, part_days, span, unpaid, usual_policy,
}
import ../src/history { Absence, History, Opening, Vacation }
import ../src/policy { Policy }
import ../src/statement { Statement, Totals }
import ../src/verdict { Borrowing, Gap, LeavingDebt, Verdict }

fn lending() -> Policy { Policy { ..usual_policy(), borrowing_limit: 2400 } }

fn week_in_february() -> History { newcomer([off("2027-02-15", "2027-02-19")]) }

fn running_balance(statement: Statement) -> List<Text> {
  statement.lines.map(line => "{line.date} {line.kind.name} {line.minutes} ({line.balance})")
}

fn uncovered(statement: Statement) -> List<Text> {
  statement.shortfalls.map(short => "{short.date} {short.minutes}")
}

test "a vacation borrows once the held leave is gone, and the next credits repay it" {
  statement = explain(lending(), week_in_february(), span("2027-01-01", "2027-03-31"))
  expect statement.totals
    == Totals { earned: 3000, used: 2400, remaining: 600, borrowed: 1400, repaid: 1400 }
  expect running_balance(statement) == [
    "2027-01-31 earned 1000 (1000)",
    "2027-02-15 used 480 (520)",
    "2027-02-16 used 480 (40)",
    "2027-02-17 used 40 (0)",
    "2027-02-17 borrowed 440 (-440)",
    "2027-02-18 borrowed 480 (-920)",
    "2027-02-19 borrowed 480 (-1400)",
    "2027-02-28 earned 1000 (-400)",
    "2027-02-28 repaid 1000 (-400)",
    "2027-03-31 earned 1000 (600)",
    "2027-03-31 repaid 400 (600)",
  ]

  expect statement.lines.all(line => (line.term is none) == (line.kind is :borrowed))
  expect statement.lines[10].term == statement.portions[2].term
  expect statement.portions.map(portion => portion.totals) == [
    Totals { earned: 1000, used: 1000 },
    Totals { earned: 1000, repaid: 1000 },
    Totals { earned: 1000, repaid: 400, remaining: 600 },
  ]
}

test "a period opens with the debt that the last one left" {
  february = explain(lending(), week_in_february(), span("2027-02-01", "2027-02-28"))
  expect february.totals.opening == 1000 and february.totals.remaining == -400
  expect statement_text(february).contains("= remaining  -6:40\n")
  expect statement_text(february).contains("owed at the end   6:40\n")
  expect explain(lending(), week_in_february(), span("2027-03-01", "2027-03-31")).totals
    == Totals { opening: -400, earned: 1000, remaining: 600, repaid: 400 }
}

fn whole_allowance(borrowing_limit: Int) -> Statement {
  policy = Policy { ..lending(), carry_over_months: 0, borrowing_limit }
  vacations = [
    off("2027-02-15", "2027-02-19"),
    off("2027-07-12", "2027-07-30"),
    off("2027-12-20", "2027-12-24"),
  ]
  explain(policy, newcomer(vacations), span("2027-01-01", "2027-12-31"))
}

test "someone who takes just their allowance loses none of it, if they may borrow enough" {
  ample = whole_allowance(3600)
  expect ample.totals == Totals { earned: 12_000, used: 12_000, borrowed: 6000, repaid: 6000 }
  expect ample.shortfalls.is_empty()

  tight = whole_allowance(2400)
  expect tight.totals
    == Totals { earned: 12_000, used: 10_800, expired: 1200, borrowed: 3800, repaid: 3800 }
  expect uncovered(tight) == ["2027-07-28 240", "2027-07-29 480", "2027-07-30 480"]

  strict = whole_allowance(0)
  expect strict.totals == Totals { earned: 12_000, used: 8400, expired: 3600 }
  expect strict.shortfalls.sum(short => short.minutes) == 3600
}

fn last_week_of_year() -> History {
  opening = Opening { date: on("2027-12-01"), held: [] }
  History { ..newcomer([off("2027-12-27", "2027-12-31")]), opening }
}

test "a debt passes whole into a new year, though no leave does" {
  policy = Policy { ..lending(), carry_over_months: 0, carry_over_limit: 0 }
  december = explain(policy, last_week_of_year(), span("2027-12-01", "2027-12-31"))
  expect december.totals
    == Totals { earned: 1000, used: 2400, remaining: -1400, borrowed: 2400, repaid: 1000 }
  expect running_balance(december).filter(line => line.starts_with("2027-12-31")) == [
    "2027-12-31 earned 1000 (-920)",
    "2027-12-31 repaid 1000 (-920)",
    "2027-12-31 borrowed 480 (-1400)",
  ]

  expect explain(policy, last_week_of_year(), span("2028-01-01", "2028-02-29")).totals
    == Totals { opening: -1400, earned: 2000, remaining: 600, repaid: 1400 }
}

test "a credit in advance repays last year's debt" {
  policy = Policy { ..lending(), earning: :in_advance, carry_over_months: 0, carry_over_limit: 0 }
  expect explain(policy, last_week_of_year(), span("2027-12-01", "2027-12-31")).totals
    == Totals { used: 2400, remaining: -2400, borrowed: 2400 }
  expect explain(policy, last_week_of_year(), span("2028-01-01", "2028-01-01")).totals
    == Totals { opening: -2400, earned: 12_000, remaining: 9600, repaid: 2400 }
}

test "someone who is hired during their vacation borrows from next year's credit in advance" {
  policy = Policy { ..lending(), earning: :in_advance, carry_over_months: 0, borrowing_limit: 480 }
  history = History { ..full_timer("2027-12-16"), vacations: [off("2027-12-13", "2027-12-21")] }
  statement = explain(policy, history, span("2027-12-01", "2028-01-31"))
  expect running_balance(statement) == [
    "2027-12-16 earned 516 (516)",
    "2027-12-16 used 480 (36)",
    "2027-12-17 used 36 (0)",
    "2027-12-17 borrowed 444 (-444)",
    "2027-12-20 borrowed 36 (-480)",
    "2028-01-01 earned 12000 (11520)",
    "2028-01-01 repaid 480 (11520)",
  ]

  expect uncovered(statement) == ["2027-12-20 444", "2027-12-21 480"]
  expect statement.totals
    == Totals { earned: 12_516, used: 996, remaining: 11_520, borrowed: 480, repaid: 480 }
}

test "a leaver's debt stays to be settled" {
  history = leaver("2027-02-28", week_in_february())
  expect explain(lending(), history, span("2027-01-01", "2027-12-31")).totals.remaining == -400

  later = explain(lending(), history, span("2028-01-01", "2028-12-31"))
  expect later.totals == Totals { opening: -400, remaining: -400 } and later.lines.is_empty()
}

fn in_june(opening: Opening) -> History {
  History { ..newcomer([off("2027-06-29", "2027-07-01")]), opening }
}

fn owing(owed: Int) -> Opening { Opening { date: on("2027-06-01"), held: [], owed } }

test "nothing is borrowed until an opening debt is under the limit" {
  (history, period) = (in_june(owing(3000)), span("2027-06-01", "2027-07-01"))
  statement = explain(lending(), history, period)
  expect statement.totals == Totals {
    opening: -3000,
    earned: 1000,
    used: 400,
    remaining: -2400,
    borrowed: 400,
    repaid: 1000,
  }

  expect uncovered(statement) == ["2027-06-29 480", "2027-06-30 80", "2027-07-01 480"]
  expect explain(usual_policy(), history, period).totals
    == Totals { opening: -3000, earned: 1000, remaining: -2000, repaid: 1000 }
}

test "an opening balance can't both owe and hold leave" {
  history = in_june(Opening { ..owing(3000), held: [held(1, "2027-05-31", none)] })
  expect explain(lending(), history, span("2027-06-01", "2027-07-01")) fails :opening_owes_and_holds
  expect assess(lending(), history, off("2027-06-01", "2027-06-01")) fails :opening_owes_and_holds
}

test "an opening balance that owes may list empty portions" {
  history = in_june(Opening { ..owing(3000), held: [held(0, "2027-05-31", none)] })
  period = span("2027-06-01", "2027-07-01")
  expect explain(lending(), history, period) == explain(lending(), in_june(owing(3000)), period)
}

fn borrows(from: Str, most_owed: Int) -> Verdict {
  :covered_by_borrowing(Borrowing { from: on(from), most_owed })
}

test "a request may borrow up to the limit" {
  verdict = assess(lending(), newcomer([]), off("2027-01-14", "2027-01-15")).verdict
  expect verdict == borrows("2027-01-14", 960)
  expect verdict_text(verdict)
    == "Covered by borrowing from 2027-01-14, with up to 16:00 hours owed."
  expect assess(lending(), newcomer([]), off("2027-01-11", "2027-01-18")).verdict
    == :not_enough_leave(gap("2027-01-18", 480))
  expect assess(lending(), newcomer([]), off("2027-02-01", "2027-02-02")).verdict == :covered
}

test "a request may push an approved vacation into borrowing, but not past the limit" {
  expect assess(lending(), week_in_february(), off("2027-02-01", "2027-02-02")).verdict
    == borrows("2027-02-15", 2360)
  expect assess(lending(), week_in_february(), off("2027-02-01", "2027-02-03")).verdict
    == :uncovers_approved(gap("2027-02-19", 440))
}

test "a request that adds to no debt is just covered, though another vacation borrows" {
  opening = Opening { date: on("2027-03-01"), held: [held(480, "2027-02-28", "2027-03-31")] }
  history = History { ..newcomer([off("2027-04-05", "2027-04-09")]), opening }
  assessment = assess(lending(), history, off("2027-03-15", "2027-03-15"))
  expect assessment.verdict == :covered and assessment.statement.totals.borrowed == 1400
}

test "a larger debt that the request adds nothing to isn't the one in its verdict" {
  policy = Policy { ..lending(), carry_over_months: 0 }
  history = newcomer([off("2028-01-10", "2028-01-14")])
  expect assess(policy, history, off("2027-01-14", "2027-01-14")).verdict
    == borrows("2027-01-14", 480)
}

fn owes(last_day: Str, minutes: Int) -> Verdict {
  :owes_on_leaving(LeavingDebt { last_day: on(last_day), minutes })
}

test "a leaver may only borrow what's repaid by their last day" {
  history = leaver("2027-02-28")
  expect assess(lending(), history, off("2027-01-11", "2027-01-14")).verdict
    == borrows("2027-01-11", 1920)

  refused = assess(lending(), history, off("2027-01-11", "2027-01-15"))
  expect refused.verdict == owes("2027-02-28", 400)
  expect refused.cost == 2400 and refused.statement.period == span("2027-01-11", "2027-01-15")
  expect verdict_text(refused.verdict)
    == "Refused: 6:40 more hours would be owed on leaving on 2027-02-28."
}

test "a leaver's refusal has just the extra debt, and comes after one for uncovered leave" {
  history = leaver("2027-02-28", week_in_february())
  request = part_days(40, "2027-02-01", "2027-02-01")
  expect assess(lending(), history, request).verdict == owes("2027-02-28", 40)
  expect assess(lending(), history, off("2027-02-22", "2027-02-24")).verdict
    == :not_enough_leave(gap("2027-02-24", 440))
}

test "a leaver who will owe anyway may still use leave that would expire" {
  opening = Opening { date: on("2027-03-01"), held: [held(480, "2027-02-28", "2027-03-31")] }
  history = leaver("2027-04-08", History { ..newcomer([off("2027-04-05", "2027-04-30")]), opening })
  assessment = assess(lending(), history, off("2027-03-15", "2027-03-15"))
  expect assessment.verdict == :covered and assessment.statement.totals.remaining == -654
  expect assess(lending(), history, off("2027-03-15", "2027-03-16")).verdict
    == owes("2027-04-08", 480)
}

test "a debt on leaving counts however far off that is" {
  var history = newcomer([])
  history.absences.push(unpaid("2027-02-01", "2399-12-31"))
  expect assess(lending(), leaver("2400-01-31", history), off("2027-01-11", "2027-01-15")).verdict
    == owes("2400-01-31", 400)
  expect assess(lending(), leaver("2400-02-29", history), off("2027-01-11", "2027-01-15")).verdict
    == borrows("2027-01-11", 2400)
}

test "a last day at the end of the calendar is like any other" {
  expect assess(lending(), leaver("9999-12-31"), off("2027-01-11", "2027-01-15")).verdict
    == borrows("2027-01-11", 2400)
  expect assess(
    lending(),
    leaver("9999-12-31", full_timer("9999-12-01")),
    off("9999-12-06", "9999-12-08"),
  ).verdict == owes("9999-12-31", 440)
}
