import ./fixtures { held, on, span }
import ./ledger { Day, Grant }
import ./verdict { Gap }

test "a statement says what happened to each portion" {
  opening = [held(600, "2026-11-30", "2027-03-31")]
  days = [
    Day { date: on("2027-02-01"), vacation: 485 },
    Day { date: on("2027-06-01"), vacation: 30 },
    Day {
      date: on("2027-12-31"),
      grant: Grant { minutes: 90, expires: none },
      carry_over_limit: 60,
    },
  ]

  expect statement_text(ledger.replay(span("2027-01-01", "2027-12-31"), opening, days)) == """
    Leave from 2027-01-01 to 2027-12-31, in hours and minutes

    Summary
      opening    10:00
    + earned      1:30
    - used        8:05
    - expired     2:25
    = remaining   1:00

    Changes, and the balance after each
    2027-02-01  used                   -8:05  1:55  leave of 2026-11-30, good through 2027-03-31
    2027-03-31  expired                -1:55  0:00  leave of 2026-11-30, good through 2027-03-31
    2027-12-31  earned                 +1:30  1:30  leave of 2027-12-31, never expires
    2027-12-31  over carry-over limit  -0:30  1:00  leave of 2027-12-31, never expires

    What remains, in the order it will be spent
    1:00  leave of 2027-12-31, never expires

    Vacation that no leave covers
    2027-06-01  0:30

    """
}

test "a refusal says when and by how much" {
  gap = Gap { from: on("2027-08-02"), minutes: 61 }
  expect verdict_text(:not_enough_leave(gap))
    == "Refused: leave runs out on 2027-08-02, and 1:01 hours would be uncovered."
  expect verdict_text(:uncovers_approved(gap))
    == "Refused: it takes 1:01 hours that approved vacation needs from 2027-08-02."
}

test "a single minute is listed as remaining" {
  statement = ledger.replay(span("2027-01-01", "2027-01-01"), [held(1, "2026-11-30", none)], [])
  expect statement_text(statement)
    .ends_with("will be spent\n0:01  leave of 2026-11-30, never expires\n")
}
