// Tests the library on drawn records, mostly against the slow model.

import random
import ../leave
import ../src/fixtures { days_after, months_after, on }
import ../src/history { Absence, Held, History, Opening, Vacation }
import ../src/policy { Allowance, Policy }
import ../src/statement { Period, Shortfall, Term, Totals }
import ./model { covers, first_year_start, is_away, is_day_off, lived, time_off }
import ./records {
  any_broken_history, any_history, any_period, any_policy, any_vacation, first_known,
}

test "a statement has the model's lines and shortfalls" (seed: u64) {
  var rng = random.new(seed)
  (policy, history) = (any_policy(edit rng), any_history(edit rng))
  period = any_period(edit rng, first_known(history), 700)
  statement = leave.explain(policy, history, period)
  model = lived(policy, history, period)
  expect statement.lines == model.lines
  expect statement.shortfalls == model.shortfalls
  expect statement.totals.remaining == model.balance()
  for held in model.pot {
    same = statement.portions.filter(portion => portion.term == held.term)
    expect same.sum(portion => portion.totals.remaining)
      == model.pot.filter(each => each.term == held.term).sum(each => each.minutes)
  }
}

test "a long career has the model's lines, with many allowances and a long carry-over" (seed: u64) {
  var rng = random.new(seed)
  var policy = any_policy(edit rng)
  history = History { ..any_history(edit rng), last_day: none }
  for year in 3..7 {
    policy.allowances.insert(rng.below(3), Allowance {
      after_months: year * 12 + rng.below(12),
      minutes: rng.below(20_000),
    })
  }

  policy.carry_over_months = rng.below(61)
  period = Period { first: first_known(history), last: on("2030-12-31") }
  expect leave.explain(policy, history, period).lines == lived(policy, history, period).lines
}

test "someone who leaves at the turn of a month or a year has the model's lines" (seed: u64) {
  var rng = random.new(seed)
  (policy, staying) = (any_policy(edit rng), any_history(edit rng))
  turn = months_after(first_year_start(policy, staying), 72 + each(-1, 0, 1))
  history = History { ..staying, last_day: days_after(turn, each(-2, -1, 0)) }
  period = Period { first: first_known(history), last: days_after(turn, 400) }
  expect leave.explain(policy, history, period).lines == lived(policy, history, period).lines
}

test "a leaver has all the leave to settle that they could have used on their last day" (
  seed: u64,
) {
  var rng = random.new(seed)
  (policy, staying) = (any_policy(edit rng), History { ..any_history(edit rng), last_day: none })
  first = first_known(staying)
  expiries = leave.explain(policy, staying, Period { first, last: days_after(first, 400) }).portions
    .filter_map(portion => portion.term.expires)
  last = max(first, days_after(rng.choice(expiries) else first, each(-1, 0, 1)))
  history = History { ..staying, last_day: last }
  career = Period { first, last: days_after(last, 400) }
  expect leave.explain(policy, history, career).lines == lived(policy, history, career).lines

  final = leave.explain(policy, history, Period { first: last, last }).totals
  unspent = final.opening + final.earned - final.used
  expect final.remaining == unspent

  later = any_period(edit rng, days_after(last, 1), 700)
  expect leave.explain(policy, history, later).totals
    == Totals { opening: unspent, remaining: unspent }
}

test "days off between absences earn as in the model, wherever the statement ends" (seed: u64) {
  var rng = random.new(seed)
  (policy, broken) = (any_policy(edit rng), any_broken_history(edit rng))
  ends = broken.absences.map(each => min(each.period.last, on("2029-12-31")))
  first = first_known(broken)
  last = max(first, days_after(rng.choice(ends) else first, rng.below(40)))
  var history = broken
  if rng.below(4) == 0 { history.last_day = days_after(last, rng.below(4)) }
  period = Period { first, last }
  expect leave.explain(policy, history, period).lines == lived(policy, history, period).lines
}

test "unpaid leave earns the same as one period, or working day by working day" (seed: u64) {
  var rng = random.new(seed)
  (policy, history) = (any_policy(edit rng), any_broken_history(edit rng))
  around = any_period(edit rng, history.hired, 900)
  working = around.first.through(min(around.last, history.last_day else around.last))
    .filter(date => not is_day_off(history, date))
  first = working.first() else return

  var whole = copy history, pieces = copy history
  away = Period { first, last: working[working.size - 1] }
  whole.absences.push(Absence { period: away, earns_leave: false })
  for date in working {
    pieces.absences.push(Absence { period: Period { first: date, last: date }, earns_leave: false })
  }

  period = any_period(edit rng, first_known(history), 700)
  expect leave.explain(policy, pieces, period) == leave.explain(policy, whole, period)
}

fn expect_models_verdict(policy: Policy, history: History, request: Vacation) {
  approved = History { ..history, vacations: history.vacations + [request] }
  dates = request.period.first.through(request.period.last)
  cost = dates.sum(date => time_off(History { ..history, vacations: [request] }, date))
  if history.last_day is some(last) and last < request.period.last {
    expect leave.assess(policy, history, request) fails :request_outside_employment
    return
  }

  if dates.sum(date => time_off(approved, date) - time_off(history, date)) < cost {
    expect leave.assess(policy, history, request) fails :already_on_vacation(_)
    return
  }

  working = dates.filter(date => not is_day_off(history, date))
  if working.first() is some(first) and working.all(date => is_away(history, date)) {
    expect leave.assess(policy, history, request) fails :request_during_absence(named)
      and named == first
    return
  }

  assessment = leave.assess(policy, history, request)
  expect assessment.cost == cost
  expect assessment.statement == leave.explain(policy, approved, assessment.statement.period)

  career = Period {
    first: history.hired,
    last: history.last_day else days_after(history.hired, 1000),
  }

  (planned, proposed) = (lived(policy, history, career), lived(policy, approved, career))
  before = Map.of(planned.shortfalls, each => (each.date, each.minutes))
  after = proposed.shortfalls
  deeper = proposed.debts.entry_list().filter(each => each.value > planned.debts[each.key])
  harmed = after.first_where(each => each.minutes > (before.get(each.date) else 0))?.date
  unpaid = history.last_day.map(last => proposed.debts[last] - planned.debts[last]) else 0
  short = after.sum(each => each.minutes) - before.values().sum()

  // A day's leave goes to its approved vacation first.
  harms_approved = after.any(each => {
    covered = time_off(approved, each.date) - each.minutes
    time_off(history, each.date) - covered > (before.get(each.date) else 0)
  })

  was_short = dates.any(date => before.has(date))
  is_tolerable = 1 <= short <= policy.tolerance and short < cost and not was_short
  expect (assessment.verdict is :nearly_covered(_))
    == (is_tolerable and not harms_approved and unpaid == 0)
  match assessment.verdict {
    :covered => { expect harmed is none and deeper.is_empty() }
    :covered_by_borrowing(borrowing) => {
      expect harmed is none and unpaid == 0
      expect deeper.first()?.key == borrowing.from
      expect deeper.map(each => each.value).max() == borrowing.most_owed
    }
    :owes_on_leaving(debt) => {
      expect harmed is none and unpaid > 0
      expect history.last_day == debt.last_day and debt.minutes == unpaid
    }
    :nearly_covered(gap) => { expect harmed == gap.from and gap.minutes == short }
    :not_enough_leave(gap) | :uncovers_approved(gap) => {
      expect harmed == gap.from and gap.minutes == short
      expect (assessment.verdict is :uncovers_approved(_)) == (gap.from > request.period.last)
    }
  }
}

test "a verdict says what happens in the model if the request is approved" (seed: u64) {
  var rng = random.new(seed)
  (policy, history) = (any_policy(edit rng), any_history(edit rng))
  expect_models_verdict(policy, history, any_vacation(edit rng, first_known(history)))
}

test "a leaver who takes years to repay gets the model's verdict" (seed: u64) {
  var rng = random.new(seed)
  var policy = any_policy(edit rng), history = any_history(edit rng)
  policy.allowances = [Allowance { after_months: 0, minutes: rng.below(6000) }]
  policy.borrowing_limit = 50_000
  request = any_vacation(edit rng, first_known(history))
  history.last_day = days_after(request.period.last, rng.below(1800))
  expect_models_verdict(policy, history, request)
}

test "a small request among other part days gets the model's verdict" (seed: u64) {
  var rng = random.new(seed)
  policy = Policy { ..any_policy(edit rng), borrowing_limit: each(0, 50) }
  var history = any_history(edit rng)
  date = days_after(history.hired, 1 + rng.below(400))
  term = Term { earned_on: history.hired, expires: days_after(date, rng.below(20)) }
  history.opening = Opening { date, held: [Held { term, minutes: rng.below(300) }] }
  history.last_day = each(none, days_after(date, 12))
  history.vacations = List.filled_by(1 + rng.below(3), _ => {
    first = days_after(date, rng.below(6))
    Vacation {
      period: Period { first, last: days_after(first, rng.below(8)) },
      minutes_per_day: rng.below(100),
    }
  })

  request = history.vacations.remove(0)
  expect_models_verdict(policy, history, request)
}

test "a request among short absences gets the model's verdict, or none" (seed: u64) {
  var rng = random.new(seed)
  (policy, history) = (any_policy(edit rng), any_broken_history(edit rng))
  starts = history.absences.map(each => min(each.period.first, days_after(history.hired, 900)))
  first = max(first_known(history), days_after(starts[rng.below(starts.size)], rng.below(5) - 2))
  period = Period { first, last: days_after(first, rng.below(12)) }
  expect_models_verdict(policy, history, Vacation { period, minutes_per_day: each(none, 0) })
}

test "however many requests are approved in a row, no day gets the tolerance twice" (seed: u64) {
  var rng = random.new(seed)
  policy = Policy { ..any_policy(edit rng), earning: :monthly, borrowing_limit: each(0, 50) }
  var history = History { ..any_history(edit rng), last_day: none, absences: [], vacations: [] }

  // The employee holds nothing until a credit, and the requests are all around that.
  credit = days_after(months_after(first_year_start(policy, history), 60), -1)
  around = Period { first: days_after(credit, -6), last: days_after(credit, 12) }
  history.opening = Opening { date: around.first, held: [] }

  var forgiven = List<Shortfall>()
  for _ in 0..12 {
    first = days_after(around.first, rng.below(10))
    period = Period { first, last: days_after(first, rng.below(10)) }
    request = Vacation { period, minutes_per_day: rng.below(30) }
    verdict = leave.assess(policy, history, request).verdict catch :already_on_vacation(_) {
      continue
    }

    if verdict is :not_enough_leave(_) | :uncovers_approved(_) { continue }

    history.vacations.push(request)
    uncovered = lived(policy, history, around).shortfalls
    if verdict is :nearly_covered(gap) {
      own = uncovered.filter(each => covers(period, each.date))
      expect own.sum(each => each.minutes) == gap.minutes
      forgiven.extend(own)
    }

    expect uncovered == forgiven.sorted_by(each => each.date)
  }
}

test "a statement's remaining leave or debt can stand in for the history before it" (seed: u64) {
  var rng = random.new(seed)
  (policy, history) = (any_policy(edit rng), History { ..any_history(edit rng), last_day: none })
  past = any_period(edit rng, first_known(history), 100)
  next = Period { first: days_after(past.last, 1), last: days_after(past.last, 500) }
  statement = leave.explain(policy, history, past)
  owed = max(-statement.totals.remaining, 0)
  held = statement.portions
    .filter(portion => portion.totals.remaining > 0)
    .map(portion => Held { term: portion.term, minutes: portion.totals.remaining })
  restarted = History { ..history, opening: Opening { date: next.first, held, owed } }
  expect leave.explain(policy, restarted, next) == leave.explain(policy, history, next)
}
