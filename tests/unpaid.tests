// Examples of what unpaid leave earns. A month without any earns 1,000 minutes.

import ../leave { explain }
import ../src/fixtures { days_after, full_timer, on, span, unpaid, usual_policy }
import ../src/history { Absence, History, Hours }
import ../src/policy { Earning, Policy }

fn absent(absences: [Absence]) -> History { History { ..full_timer("2027-01-01"), absences } }

fn earned_in(history: History, first: Str, last: Str) -> Int {
  explain(usual_policy(), history, span(first, last)).totals.earned
}

test "a year of unpaid leave earns nothing, though it's recorded from each Monday to Friday" {
  var absences: List<Absence> = [unpaid("2027-01-01", "2027-01-01")]
  for week in 0..52 {
    monday = days_after(on("2027-01-04"), 7 * week)
    absences.push(unpaid("{monday}", "{days_after(monday, 4)}"))
  }

  policy = Policy { ..usual_policy(), earning: each(Earning.all) }
  expect explain(policy, absent(absences), span("2027-01-01", "2027-12-31")).totals.earned == 0
}

test "a weekend between unpaid days earns nothing, even if the Monday is after the period" {
  absences: List<Absence> = each(
    [unpaid("2027-01-29", "2027-01-29"), unpaid("2027-02-01", "2027-02-01")],
    [unpaid("2027-01-29", "2027-02-01")],
  )

  expect earned_in(absent(absences), "2027-01-01", "2027-01-31") == 903
}

test "a weekend after an unpaid day earns leave, unless an unpaid working day follows it" {
  (friday, monday) = (unpaid("2027-01-29", "2027-01-29"), unpaid("2027-02-01", "2027-02-01"))
  history = each(
    absent([friday]),
    absent([friday, Absence { ..monday, earns_leave: true }]),
    History { ..absent([friday, monday]), last_day: on("2027-01-31") },
  )

  expect earned_in(history, "2027-01-01", "2027-01-31") == 967
}

test "holidays between unpaid days earn nothing" {
  history = History {
    ..absent([unpaid("2027-03-25", "2027-03-25"), unpaid("2027-03-30", "2027-03-30")]),
    holidays: [on("2027-03-26"), on("2027-03-29")],
  }

  expect earned_in(history, "2027-03-01", "2027-03-31") == 806
}

test "a part-timer's free days between unpaid days earn nothing" {
  history = History {
    ..absent([unpaid("2027-03-01", "2027-03-03"), unpaid("2027-03-08", "2027-03-10")]),
    hours: [Hours { from: on("2027-01-01"), week: [480, 480, 480, 0, 0, 0, 0] }],
  }

  expect earned_in(history, "2027-03-01", "2027-03-31") == 406
}
