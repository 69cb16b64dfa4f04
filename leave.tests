import ./src/fixtures { full_timer, held, off, on, span, usual_policy }
import ./src/history { Opening }
import ./src/ledger { Held }
import ./src/statement { Totals }

fn in_year(year: Int, history: History) -> Statement {
  explain(usual_policy(), history, span("{year}-01-01", "{year}-12-31"))
}

fn opened(date: Str, portions: [Held]) -> History {
  History { ..full_timer("2020-01-01"), opening: Opening { date: on(date), held: portions } }
}

test "a year opens with what the last one left" {
  vacations = [off("2026-08-03", "2026-08-14"), off("2027-02-01", "2027-02-05")]
  history = History { ..full_timer("2026-01-01"), vacations }
  expect in_year(2025, history).totals == Totals {}
  expect in_year(2026, history).totals == Totals { earned: 12_000, used: 4800, remaining: 7200 }
  expect in_year(2027, history).totals
    == Totals { opening: 7200, earned: 12_000, used: 2400, expired: 4800, remaining: 12_000 }
}

test "a statement includes what's lost at the end of its last day" {
  history = full_timer("2026-01-01")
  expect explain(usual_policy(), history, span("2027-03-31", "2027-03-31")).totals
    == Totals { opening: 14_000, earned: 1000, expired: 12_000, remaining: 3000 }
}

test "a leaver's balance stays as it was on their last day" {
  history = History { ..full_timer("2026-01-01"), last_day: on("2026-06-15") }
  expect in_year(2026, history).totals == Totals { earned: 5500, remaining: 5500 }
  expect in_year(each(2027, 2030), history).totals == Totals { opening: 5500, remaining: 5500 }
}

test "an opening balance stands for all that was credited and taken before it" {
  var history = opened("2027-01-15", [held(700, "2026-12-31", "2027-01-15")])
  history.vacations.push(off("2027-01-11", "2027-01-15"))
  expect explain(usual_policy(), history, span("2027-01-15", "2027-01-31")).totals
    == Totals { opening: 700, earned: 1000, used: 480, expired: 220, remaining: 1000 }
  expect in_year(2027, history) fails :before_opening(_)
}

test "an opening balance that can't be right is refused" {
  fine = held(1, "2026-01-01", none)
  expect in_year(2027, opened("2019-12-31", [])) fails :opening_outside_employment
  expect in_year(2027, opened("2027-01-01", [
    fine,
    held(1, "2027-01-01", none),
  ])) fails :opening_not_yet_earned(1)
  expect in_year(2027, opened("2027-01-01", [
    held(1, "2026-01-01", "2026-12-31"),
  ])) fails :opening_already_expired(0)
}
