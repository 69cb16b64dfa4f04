// Follows README.md's advice on a change of policy, for someone who is hired on 2027-01-01. Unless
// a test says otherwise, they earn 11,520 minutes a year, which are credited in advance.

import random { Rng }
import time { Date }
import ../leave { explain }
import ../src/fixtures { days_after, held, leaver, months_after, off, on, usual_policy, weekdays }
import ../src/history { History, Opening }
import ../src/policy { Allowance, Earning, MonthDay, Policy }
import ../src/statement { Period }

fn in_advance(minutes: Int = 11_520) -> Policy {
  Policy { ..usual_policy(minutes), earning: :in_advance }
}

fn credited_ahead(policy: Policy, history: History, eve: Date) -> Int {
  so_far = Period { first: history.hired, last: eve }
  explain(policy, history, so_far).totals.earned
    - explain(policy, History { ..history, last_day: eve }, so_far).totals.earned
}

// No leave expires in these tests, so one portion stands for all of it.
fn advised_opening(before: Policy, after: Policy, history: History, date: Date) -> Opening {
  eve = days_after(date, -1)
  balance = explain(before, history, Period { first: eve, last: eve }).totals.remaining
    - credited_ahead(before, history, eve)
    + credited_ahead(after, history, eve)
  Opening { date, held: [held(max(balance, 0), "{eve}", none)], owed: max(-balance, 0) }
}

fn to_settle(policy: Policy, history: History, opening: Opening) -> Int {
  last = history.last_day else panic("these tests are about leavers")
  explain(policy, History { ..history, opening }, Period { first: last, last }).totals.remaining
}

fn after_change(before: Policy, after: Policy, history: History, date: Date) -> Int {
  to_settle(after, history, advised_opening(before, after, history, date))
}

test "an opening balance in mid-year fixes that year's advance credit" {
  history = leaver("2027-06-30")
  expect to_settle(in_advance(), history, Opening { date: on("2027-01-01"), held: [] }) == 5760

  whole_year = [held(11_520, "2027-01-01", "2028-03-31")]
  expect to_settle(in_advance(), history, Opening { date: on("2027-03-01"), held: whole_year })
    == 11_520
}

test "a new borrowing limit in mid-year doesn't change what a leaver has to settle" {
  lending = Policy { ..in_advance(), borrowing_limit: 480 }
  expect after_change(in_advance(), lending, leaver("2027-06-30"), on("2027-03-01")) == 5760
}

test "moving the leave year credits some months twice, unless the balance is corrected" {
  (history, date) = (leaver("2028-03-31"), on("2027-04-01"))
  moved = Policy { ..in_advance(12_000), year: :from_date(MonthDay { month: 4, day: 1 }) }
  uncorrected = Opening { date, held: [held(12_000, "2027-01-01", "2028-03-31")] }
  expect to_settle(moved, history, uncorrected) == 400 * 60
  expect after_change(in_advance(12_000), moved, history, date) == 250 * 60
}

test "a new way of crediting in mid-month loses no day, and counts none twice" {
  monthly = Policy { ..in_advance(), earning: :monthly }
  (before, after) = each((monthly, in_advance()), (in_advance(), monthly))
  expect after_change(before, after, leaver("2027-12-31"), on("2027-07-15")) == 11_520
}

test "advance credit that's already spent is owed after a switch to monthly" {
  monthly = Policy { ..in_advance(), earning: :monthly }
  history = History { ..leaver("2027-12-31"), vacations: [off("2027-02-01", "2027-02-05")] }
  expect advised_opening(in_advance(), monthly, history, on("2027-03-01")).owed == 480
  expect after_change(in_advance(), monthly, history, on("2027-03-01")) == 11_520 - 2400
}

// Half of its month's leave is whole minutes too, and none expires.
fn any_policy_without_rounding(edit rng: Rng) -> Policy {
  Policy {
    ..in_advance(24 * rng.below(1000)),
    year: :from_date(MonthDay { month: 1 + rng.below(12), day: 1 }),
    earning: Earning.all[rng.below(2)],
    carry_over_months: none,
  }
}

fn month_start(number: Int) -> Date { months_after(on("2027-01-01"), number) }

test "whatever changes, a leaver settles each month once, by the policy in force then" (seed: u64) {
  var rng = random.new(seed)
  (before, after) = (any_policy_without_rounding(edit rng), any_policy_without_rounding(edit rng))
  changed = 1 + rng.below(24)
  (left, halved) = (changed + 1 + rng.below(15), changed + rng.below(15))
  var history = leaver("{days_after(month_start(left), -1)}")
  history.hours.push(weekdays("{month_start(halved)}", 240))

  var due = 0
  for month in 0..left {
    in_force = if month < changed { before } else { after }
    due += in_force.allowances[0].minutes / if month < halved { 12 } else { 24 }
  }

  expect after_change(before, after, history, month_start(changed)) == due
}
