// Examples of what someone has to settle when they leave.

import ../leave { assess, explain }
import ../src/fixtures { full_timer, held, leaver, off, on, span, usual_policy }
import ../src/history { History, Opening }
import ../src/policy { Policy }
import ../src/statement { Totals }

test "a leaver's balance stays as it was on their last day" {
  history = leaver("2026-06-15", full_timer("2026-01-01"))
  expect explain(usual_policy(), history, span("2026-01-01", "2026-12-31")).totals
    == Totals { earned: 5500, remaining: 5500 }

  year = each(2027, 2030)
  expect explain(usual_policy(), history, span("{year}-01-01", "{year}-12-31")).totals
    == Totals { opening: 5500, remaining: 5500 }
}

test "someone who leaves as the year ends carries nothing over, and so loses nothing to the limit" {
  policy = Policy { ..usual_policy(), carry_over_limit: 2400 }
  (last_day, totals) = each(
    ("2027-12-30", Totals { earned: 11_967, remaining: 11_967 }),
    ("2027-12-31", Totals { earned: 12_000, remaining: 12_000 }),
    ("2028-01-01", Totals { earned: 12_032, expired: 9600, remaining: 2432 }),
  )

  history = leaver(last_day)
  expect explain(policy, history, span("2027-01-01", "2028-12-31")).totals == totals
}

test "leave that ends with its year stays to be settled, for someone who leaves by then" {
  policy = Policy { ..usual_policy(), carry_over_months: 0 }
  (last_day, totals) = each(
    ("2027-12-30", Totals { earned: 11_967, remaining: 11_967 }),
    ("2027-12-31", Totals { earned: 12_000, remaining: 12_000 }),
    ("2028-01-01", Totals { earned: 12_032, expired: 12_000, remaining: 32 }),
  )

  expect explain(policy, leaver(last_day), span("2027-01-01", "2028-12-31")).totals == totals
}

test "a leaver's later statements still hold that leave, with its own expiry date" {
  policy = Policy { ..usual_policy(), carry_over_months: 0 }
  year = each(2028, 2030)
  statement = explain(policy, leaver("2027-12-31"), span("{year}-01-01", "{year}-12-31"))
  expect statement.totals == Totals { opening: 12_000, remaining: 12_000 }
  expect statement.lines.is_empty()
  expect statement.portions.all(portion => portion.term.expires == on("2027-12-31"))
}

test "a leaver who takes their last day off keeps the rest of the leave that ends on it" {
  request = off("2028-03-31", "2028-03-31")
  history = History { ..leaver("2028-03-31"), vacations: [request] }
  expect explain(usual_policy(), history, span("2027-01-01", "2028-12-31")).totals
    == Totals { earned: 15_000, used: 480, remaining: 14_520 }

  assessment = assess(usual_policy(), leaver("2028-03-31"), request)
  expect assessment.verdict == :covered and assessment.statement.totals.remaining == 14_520
}

test "a leaver keeps an opening portion that ends on their last day, but not one that ends sooner" {
  portions = [held(300, "2027-04-30", "2027-06-29"), held(700, "2027-05-31", "2027-06-30")]
  opening = Opening { date: on("2027-06-01"), held: portions }
  history = History { ..leaver("2027-06-30"), opening }
  expect explain(usual_policy(), history, span("2027-06-01", "2027-12-31")).totals
    == Totals { opening: 1000, earned: 1000, expired: 300, remaining: 1700 }
}

test "an opening balance may be dated on the last day, which still earns its month" {
  opening = Opening { date: on("2027-06-30"), held: [held(700, "2027-05-31", "2027-06-30")] }
  history = History { ..leaver("2027-06-30"), opening }
  expect explain(usual_policy(), history, span("2027-06-30", "2027-06-30")).totals
    == Totals { opening: 700, earned: 1000, remaining: 1700 }

  later = explain(usual_policy(), history, span("2029-01-01", "2029-12-31"))
  expect later.totals == Totals { opening: 1700, remaining: 1700 } and later.lines.is_empty()
}
