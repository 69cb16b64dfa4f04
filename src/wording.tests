import ./fixtures { gap, held, on, span, with_quiet_days }
import ./ledger { Day, Debt, Grant }

test "a statement says what happened to each portion" {
  opening = [held(600, "2026-11-30", "2027-03-31")]
  days = with_quiet_days("2027-01-01", [
    Day { date: on("2027-02-01"), vacation: 485 },
    Day { date: on("2027-06-01"), vacation: 30 },
    Day {
      date: on("2027-12-31"),
      grant: Grant { minutes: 90, expires: none },
      carry_over_limit: 60,
    },
  ])

  expect statement_text(ledger.replay(span("2027-01-01", "2027-12-31"), opening, days)) == """
    Leave from 2027-01-01 to 2027-12-31, in hours and minutes

    Summary
      opening    10:00
    + earned      1:30
    - used        8:05
    - expired     2:25
    = remaining   1:00

    Changes, and the balance after each
    2027-02-01  used                   -8:05  1:55  leave of 2026-11-30, good through 2027-03-31
    2027-03-31  expired                -1:55  0:00  leave of 2026-11-30, good through 2027-03-31
    2027-12-31  earned                 +1:30  1:30  leave of 2027-12-31, never expires
    2027-12-31  over carry-over limit  -0:30  1:00  leave of 2027-12-31, never expires

    What remains, in the order it will be spent
    1:00  leave of 2027-12-31, never expires

    Vacation that no leave covers
    2027-06-01  0:30

    """
}

test "a statement shows what's borrowed, repaid and owed" {
  days = with_quiet_days("2027-01-01", [
    Day { date: on("2027-01-04"), vacation: 130 },
    Day { date: on("2027-01-31"), grant: Grant { minutes: 60, expires: none } },
  ])

  opening = [held(30, "2026-11-30", none)]
  statement = ledger.replay(span("2027-01-01", "2027-01-31"), opening, days, Debt { limit: 100 })
  expect statement_text(statement) == """
    Leave from 2027-01-01 to 2027-01-31, in hours and minutes

    Summary
      opening     0:30
    + earned      1:00
    - used        2:10
    - expired     0:00
    = remaining  -0:40

    Borrowing
    borrowed         1:40
    repaid           1:00
    owed at the end  0:40

    Changes, and the balance after each
    2027-01-04  used      -0:30   0:00  leave of 2026-11-30, never expires
    2027-01-04  borrowed  -1:40  -1:40
    2027-01-31  earned    +1:00  -0:40  leave of 2027-01-31, never expires
    2027-01-31  repaid     1:00  -0:40  leave of 2027-01-31, never expires

    """
}

test "each figure of borrowing is left out if it's 0" {
  date = on("2027-01-04")
  (day, rows) = each(
    (Day { date }, "owed at the end  0:01\n"),
    (Day { date, vacation: 1 }, "borrowed         0:01\nowed at the end  0:02\n"),
    (Day { date, grant: Grant { minutes: 1, expires: none } }, "repaid  0:01\n"),
  )

  statement = ledger.replay(span("2027-01-01", "2027-01-31"), [], [day], Debt { owed: 1, limit: 2 })
  expect statement_text(statement).cut_text("\nChanges").0.ends_with("\nBorrowing\n{rows}")
}

test "a refusal says when and by how much" {
  short = gap("2027-08-02", 61)
  expect verdict_text(:not_enough_leave(short))
    == "Refused: leave runs out on 2027-08-02, and 1:01 hours would be uncovered."
  expect verdict_text(:uncovers_approved(short))
    == "Refused: it takes 1:01 hours that approved vacation needs from 2027-08-02."
}

test "a single minute is listed as remaining" {
  statement = ledger.replay(span("2027-01-01", "2027-01-01"), [held(1, "2026-11-30", none)], [])
  expect statement_text(statement)
    .ends_with("will be spent\n0:01  leave of 2026-11-30, never expires\n")
}
