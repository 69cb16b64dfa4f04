import ./src/fixtures { full_timer, held, off, on, span, usual_policy, weekdays }
import ./src/history { Absence, Opening }
import ./src/ledger { Held }
import ./src/statement { Totals }
import ./src/verdict { Gap, Verdict }

fn in_year(year: Int, history: History) -> Statement {
  explain(usual_policy(), history, span("{year}-01-01", "{year}-12-31"))
}

fn opened(date: Str, portions: [Held]) -> History {
  History { ..full_timer("2020-01-01"), opening: Opening { date: on(date), held: portions } }
}

test "a year opens with what the last one left" {
  vacations = [off("2026-08-03", "2026-08-14"), off("2027-02-01", "2027-02-05")]
  history = History { ..full_timer("2026-01-01"), vacations }
  expect in_year(2025, history).totals == Totals {}
  expect in_year(2026, history).totals == Totals { earned: 12_000, used: 4800, remaining: 7200 }
  expect in_year(2027, history).totals
    == Totals { opening: 7200, earned: 12_000, used: 2400, expired: 4800, remaining: 12_000 }
}

test "a statement includes what's lost at the end of its last day" {
  history = full_timer("2026-01-01")
  expect explain(usual_policy(), history, span("2027-03-31", "2027-03-31")).totals
    == Totals { opening: 14_000, earned: 1000, expired: 12_000, remaining: 3000 }
}

test "a leaver's balance stays as it was on their last day" {
  history = History { ..full_timer("2026-01-01"), last_day: on("2026-06-15") }
  expect in_year(2026, history).totals == Totals { earned: 5500, remaining: 5500 }
  expect in_year(each(2027, 2030), history).totals == Totals { opening: 5500, remaining: 5500 }
}

test "an opening balance stands for all that was credited and taken before it" {
  var history = opened("2027-01-15", [held(700, "2026-12-31", "2027-01-15")])
  history.vacations.push(off("2027-01-11", "2027-01-15"))
  expect explain(usual_policy(), history, span("2027-01-15", "2027-01-31")).totals
    == Totals { opening: 700, earned: 1000, used: 480, expired: 220, remaining: 1000 }
  expect in_year(2027, history) fails :before_opening(_)
}

test "an opening balance that can't be right is refused" {
  fine = held(1, "2026-01-01", none)
  expect in_year(2027, opened("2019-12-31", [])) fails :opening_outside_employment
  expect in_year(2027, opened("2027-01-01", [
    fine,
    held(1, "2027-01-01", none),
  ])) fails :opening_not_yet_earned(1)
  expect in_year(2027, opened("2027-01-01", [
    held(1, "2026-01-01", "2026-12-31"),
  ])) fails :opening_already_expired(0)
}

// Earns 1,000 minutes at the end of each month from January 2027.
fn newcomer(vacations: [Vacation]) -> History { History { ..full_timer("2027-01-01"), vacations } }

fn verdict_on(history: History, request: Vacation) -> Verdict {
  assess(usual_policy(), history, request).verdict
}

fn part_day(date: Str, minutes: Int) -> Vacation {
  Vacation { ..off(date, date), minutes_per_day: minutes }
}

fn gap(from: Str, minutes: Int) -> Gap { Gap { from: on(from), minutes } }

test "a request can use what will be earned by each of its days, and no more" {
  expect verdict_on(newcomer([]), off("2027-02-25", "2027-03-02")) == :covered
  expect verdict_on(newcomer([]), off("2027-02-24", "2027-03-01"))
    == :not_enough_leave(gap("2027-02-26", 440))
}

test "a request is refused if a later vacation would be one minute short" {
  history = newcomer([off("2027-03-01", "2027-03-04")])
  expect verdict_on(history, part_day("2027-02-01", 80)) == :covered
  expect verdict_on(history, part_day("2027-02-01", 81)) == :uncovers_approved(gap("2027-03-04", 1))
}

test "an approved vacation is protected however far off it is" {
  policy = Policy { ..usual_policy(), carry_over_months: none }
  var history = newcomer([off("2400-01-03", "2400-01-04"), off("2027-01-02", "2027-01-03")])
  history.absences.push(Absence { period: span("2027-02-02", "2399-12-31"), earns_leave: false })
  expect assess(policy, history, off("2027-02-01", "2027-02-01")).verdict
    == :uncovers_approved(gap("2400-01-04", 405))
}

test "leave that would expire before the approved vacation is free to use" {
  history = History { ..full_timer("2026-01-01"), vacations: [off("2027-04-01", "2027-04-08")] }
  expect verdict_on(history, off("2027-02-01", "2027-03-05")) == :covered
  expect verdict_on(history, off("2027-02-01", "2027-03-08"))
    == :uncovers_approved(gap("2027-04-08", 360))
}

test "a vacation that's already short only stops a request that makes it shorter" {
  var history = History { ..full_timer("2026-01-01"), vacations: [off("2027-05-03", "2027-05-28")] }
  history.hours.push(weekdays("2027-01-01", 240))
  harmless = assess(usual_policy(), history, off("2027-03-31", "2027-03-31"))
  expect harmless.verdict == :covered and harmless.statement.shortfalls[0].date == on("2027-05-13")
  expect verdict_on(history, part_day("2027-04-01", 1)) == :uncovers_approved(gap("2027-05-13", 1))
}

test "the same time can't be taken off twice" {
  history = newcomer([part_day("2027-06-01", 240)])
  expect verdict_on(history, part_day("2027-06-01", 240)) == :covered
  expect verdict_on(history, part_day("2027-06-01", 241)) fails :already_on_vacation(_)
}

test "a request has to be within the employment, and after the opening balance" {
  history = History { ..newcomer([]), last_day: on("2027-06-30") }
  expect verdict_on(history, off("2027-06-30", "2027-06-30")) == :covered
  expect verdict_on(history, off("2027-06-30", "2027-07-01")) fails :request_outside_employment
  expect verdict_on(history, off("2026-12-31", "2027-01-01")) fails :request_outside_employment
  expect verdict_on(
    opened("2027-01-05", []),
    off("2027-01-04", "2027-01-05"),
  ) fails :before_opening(_)
}
