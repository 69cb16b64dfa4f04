// Compares the library with a slow model that shares none of its code. The model lives through each
// day, searches every list each time, and keeps its portions in no order.

import random { Rng }
import time { Date }
import ../leave
import ../src/fixtures { days_after, months_after, on }
import ../src/history { Absence, History, Hours, Opening, Vacation }
import ../src/ledger { Held }
import ../src/policy { Allowance, Earning, MonthDay, Policy }
import ../src/statement { Line, LineKind, Period, Shortfall, Term, Totals }

type Model {
  pot: List<Held> = [],
  owed: Int = 0,
  lines: List<Line> = [],
  shortfalls: List<Shortfall> = [],
  // What's owed at the end of each day.
  debts: Map<Date, Int> = Map(),
}

fn Model.balance(self) -> Int { @pot.sum(held => held.minutes) - @owed }

fn Model.note(edit self, date: Date, kind: LineKind, minutes: Int, term: Term?) {
  @pot.retain(held => held.minutes > 0)
  if minutes > 0 {
    @lines.push(Line { date, kind, minutes, term, balance: @balance() })
  }
}

// Returns the minutes that it couldn't find.
fn Model.remove(edit self, date: Date, kind: LineKind, minutes: Int) -> Int {
  var left = minutes
  while left > 0 and @pot.find_min_by(held => urgency(held.term)) is some(at) {
    part = min(left, @pot[at].minutes)
    @pot[at].minutes -= part
    left -= part
    @note(date, kind, part, @pot[at].term)
  }

  left
}

fn Model.earn(edit self, credit: Held) {
  date = credit.term.earned_on
  @pot.push(credit)
  @note(date, :earned, credit.minutes, credit.term)

  repaid = min(@owed, credit.minutes)
  if repaid > 0 { @pot[@pot.size - 1].minutes -= repaid }
  @owed -= repaid
  @note(date, :repaid, repaid, credit.term)
}

fn Model.take_off(edit self, date: Date, minutes: Int, borrowing_limit: Int) {
  rest = @remove(date, :used, minutes)
  borrowed = if @owed < borrowing_limit { min(rest, borrowing_limit - @owed) } else { 0 }
  @owed += borrowed
  @note(date, :borrowed, borrowed, none)
  if rest > borrowed {
    @shortfalls.push(Shortfall { date, minutes: rest - borrowed })
  }
}

fn Model.expire(edit self, date: Date) {
  ending = @pot.sum(held => if held.term.expires == date { held.minutes } else { 0 })
  _ = @remove(date, :expired, ending)
}

fn urgency(term: Term) -> (Date, Date) { (term.expires else on("9999-12-31"), term.earned_on) }

fn covers(period: Period, date: Date) -> Bool { period.first <= date <= period.last }

fn week_on(history: History, date: Date) -> List<Int> {
  hours = history.hours.filter(each => each.from <= date)
  latest = hours.max_by(each => each.from) else panic("there are hours from the hire date")
  latest.week.map(minutes => Int(minutes))
}

fn is_away(history: History, date: Date) -> Bool {
  history.absences.any(each => covers(each.period, date))
}

fn time_off(history: History, date: Date) -> Int {
  if history.holidays.has(date) or is_away(history, date) { return 0 }

  due = week_on(history, date)[date.weekday() - 1]
  vacations = history.vacations.filter(each => covers(each.period, date))
  min(due, vacations.sum(each => each.minutes_per_day else due))
}

fn is_day_off(history: History, date: Date) -> Bool {
  history.holidays.has(date) or week_on(history, date)[date.weekday() - 1] == 0
}

// The days that earn nothing, in the whole of the employment.
fn unearning_days(history: History) -> Set<Date> {
  end = history.absences.map(each => each.period.last).max() else history.hired
  var found = Set<Date>(), days_off = List<Date>(), was_unpaid = false
  for date in history.hired.through(min(end, history.last_day else end)) {
    is_unpaid = history.absences.any(each => covers(each.period, date) and not each.earns_leave)
    if is_unpaid { found.add(date) }
    if is_day_off(history, date) {
      days_off.push(date)
    } else {
      if was_unpaid and is_unpaid { found.extend(days_off) }
      days_off.clear()
      was_unpaid = is_unpaid
    }
  }

  found
}

// The year's allowance times the week's minutes.
fn rate_on(policy: Policy, history: History, date: Date) -> Int {
  reached = policy.allowances.filter(each => months_after(history.hired, each.after_months) <= date)
  allowance = reached.max_by(each => each.after_months) else panic("there's a first allowance")
  allowance.minutes * week_on(history, date).sum()
}

// A day on which a leave year begins, no later than the hire date.
fn first_year_start(policy: Policy, history: History) -> Date {
  match policy.year {
    :from_date(start) => Date { year: 2020, month: start.month, day: start.day }
    :from_hire_date => history.hired
  }
}

// The last day of each leave year that has begun by `through`.
fn year_ends(policy: Policy, history: History, through: Date) -> List<Date> {
  anchor = first_year_start(policy, history)
  var ends = List<Date>()
  while months_after(anchor, ends.size * 12) <= through {
    ends.push(days_after(months_after(anchor, ends.size * 12 + 12), -1))
  }

  ends
}

// All that's credited in so many leave years from `first_year_start`.
fn credits(policy: Policy, history: History, years: Int) -> List<Held> {
  anchor = first_year_start(policy, history)
  scale = 28 * 29 * 30 * 31
  last = history.last_day else on("9999-12-31")
  unearning = unearning_days(history)
  var found = List<Held>()
  for year in 0..years {
    expires = policy.carry_over_months.map(
      more => days_after(months_after(anchor, year * 12 + 12 + more), -1)
    )
    var exact = 0, credited = 0
    for month in year * 12..year * 12 + 12 {
      dates = months_after(anchor, month).through(days_after(months_after(anchor, month + 1), -1))
      worked = dates.filter(date => history.hired <= date <= last)
      end = worked.last() else continue
      earning = worked.filter(date => not unearning.has(date))
      exact += earning.sum(date => rate_on(policy, history, date)) * (scale / dates.size)
      minutes = exact / (scale * 12 * policy.full_time_week) - credited
      credited += minutes
      if policy.earning is :monthly {
        found.push(Held { term: Term { earned_on: end, expires }, minutes })
      }
    }

    if policy.earning is :in_advance and credited > 0 {
      earned_on = max(history.hired, months_after(anchor, year * 12))
      found.push(Held { term: Term { earned_on, expires }, minutes: credited })
    }
  }

  found
}

// Returns the model at the end of `period`, with just that period's lines and shortfalls.
fn lived(policy: Policy, history: History, period: Period) -> Model {
  ends = year_ends(policy, history, period.last)
  due = credits(policy, history, ends.size)
  last = history.last_day else on("9999-12-31")

  var model = Model {}
  if history.opening is some(opening) { model = Model { pot: opening.held, owed: opening.owed } }
  for date in (history.opening?.date else history.hired).through(min(last, period.last)) {
    if due.first_where(held => held.term.earned_on == date) is some(held) { model.earn(held) }
    model.take_off(date, time_off(history, date), policy.borrowing_limit)
    model.debts[date] = model.owed
    if date == last { break }

    model.expire(date)
    if ends.has(date) and policy.carry_over_limit is some(limit) {
      _ = model.remove(date, :forfeited, model.balance() - limit)
    }
  }

  model.lines.retain(line => line.date >= period.first)
  model.shortfalls.retain(short => short.date >= period.first)
  model
}

// These draw records that fall within the same few years, so that they overlap.
fn any_period(edit rng: Rng, earliest: Date, longest: Int) -> Period {
  first = days_after(earliest, rng.below(700))
  Period { first, last: days_after(first, rng.below(longest)) }
}

// Zero is common in real policies, so it's drawn often.
fn maybe_below(edit rng: Rng, limit: Int) -> Int? {
  match rng.below(6) {
    0 | 1 => none
    2 => 0
    else => rng.below(limit)
  }
}

fn any_policy(edit rng: Rng) -> Policy {
  starts = [
    on("2020-01-01"),
    on("2020-02-29"),
    on("2020-08-31"),
    days_after(on("2020-01-01"), rng.below(366)),
  ]
  Date { month, day, .. } = starts[rng.below(4)]
  Policy {
    full_time_week: 2000 + rng.below(500),
    allowances: [1 + rng.below(24), 0].map(after_months => Allowance {
      after_months,
      minutes: rng.below(20_000),
    }),
    year: if rng.below(3) == 0 { :from_hire_date } else { :from_date(MonthDay { month, day }) },
    earning: Earning.all[rng.below(2)],
    carry_over_months: maybe_below(edit rng, 16).map(months => Size(months)),
    carry_over_limit: maybe_below(edit rng, 5000).map(minutes => Size(minutes)),
    borrowing_limit: maybe_below(edit rng, 5000) else rng.below(2) * Int.max_value(),
    tolerance: maybe_below(edit rng, 1440) else 1440,
  }
}

fn any_hours(edit rng: Rng, from: Date) -> Hours {
  var hours = Hours { from, week: [0; 7] }
  for _ in 0..7 { hours.week[rng.below(7)] = rng.below(600) }
  hours
}

fn any_vacation(edit rng: Rng, earliest: Date) -> Vacation {
  var vacation = Vacation { period: any_period(edit rng, earliest, 21) }
  if rng.below(4) == 0 { vacation.minutes_per_day = rng.below(400) }
  vacation
}

fn any_history(edit rng: Rng) -> History {
  hired = days_after(on("2023-01-01"), rng.below(500))
  var history = History { hired, hours: [any_hours(edit rng, hired)] }
  change = days_after(hired, 1 + rng.below(700))
  history.hours.insert(0, any_hours(edit rng, change))
  if rng.below(4) == 0 { history.last_day = days_after(hired, rng.below(900)) }
  for _ in 0..20 { history.holidays.push(days_after(hired, rng.below(700))) }
  for _ in 0..rng.below(7) {
    history.vacations.push(any_vacation(edit rng, days_after(hired, -10)))
  }

  for _ in 0..rng.below(4) {
    history.absences.push(Absence {
      period: any_period(edit rng, hired, 60),
      earns_leave: rng.below(2) == 0,
    })
  }

  if rng.below(2) == 0 {
    date = min(days_after(hired, rng.below(200)), history.last_day else on("9999-12-31"))
    held = List.filled_by(4, _ => {
      expires = maybe_below(edit rng, 800).map(days => days_after(date, days))
      Held {
        term: Term { earned_on: days_after(date, -1 - rng.below(400)), expires },
        minutes: rng.below(2000),
      }
    })

    history.opening = if rng.below(3) == 0 {
      Opening { date, held: [], owed: rng.below(8000) }
    } else {
      Opening { date, held }
    }
  }

  history
}

fn first_known(history: History) -> Date { history.opening?.date else history.hired }

test "a statement has the model's lines and shortfalls" (seed: u64) {
  var rng = random.new(seed)
  (policy, history) = (any_policy(edit rng), any_history(edit rng))
  period = any_period(edit rng, first_known(history), 700)
  statement = leave.explain(policy, history, period)
  model = lived(policy, history, period)
  expect statement.lines == model.lines
  expect statement.shortfalls == model.shortfalls
  expect statement.totals.remaining == model.balance()
  for held in model.pot {
    same = statement.portions.filter(portion => portion.term == held.term)
    expect same.sum(portion => portion.totals.remaining)
      == model.pot.filter(each => each.term == held.term).sum(each => each.minutes)
  }
}

test "a long career has the model's lines, with many allowances and a long carry-over" (seed: u64) {
  var rng = random.new(seed)
  var policy = any_policy(edit rng)
  history = History { ..any_history(edit rng), last_day: none }
  for year in 3..7 {
    policy.allowances.insert(rng.below(3), Allowance {
      after_months: year * 12 + rng.below(12),
      minutes: rng.below(20_000),
    })
  }

  policy.carry_over_months = rng.below(61)
  period = Period { first: first_known(history), last: on("2030-12-31") }
  expect leave.explain(policy, history, period).lines == lived(policy, history, period).lines
}

test "someone who leaves at the turn of a month or a year has the model's lines" (seed: u64) {
  var rng = random.new(seed)
  (policy, staying) = (any_policy(edit rng), any_history(edit rng))
  turn = months_after(first_year_start(policy, staying), 72 + each(-1, 0, 1))
  history = History { ..staying, last_day: days_after(turn, each(-2, -1, 0)) }
  period = Period { first: first_known(history), last: days_after(turn, 400) }
  expect leave.explain(policy, history, period).lines == lived(policy, history, period).lines
}

test "a leaver has all the leave to settle that they could have used on their last day" (
  seed: u64,
) {
  var rng = random.new(seed)
  (policy, staying) = (any_policy(edit rng), History { ..any_history(edit rng), last_day: none })
  first = first_known(staying)
  expiries = leave.explain(policy, staying, Period { first, last: days_after(first, 400) }).portions
    .filter_map(portion => portion.term.expires)
  last = max(first, days_after(rng.choice(expiries) else first, each(-1, 0, 1)))
  history = History { ..staying, last_day: last }
  career = Period { first, last: days_after(last, 400) }
  expect leave.explain(policy, history, career).lines == lived(policy, history, career).lines

  final = leave.explain(policy, history, Period { first: last, last }).totals
  unspent = final.opening + final.earned - final.used
  expect final.remaining == unspent

  later = any_period(edit rng, days_after(last, 1), 700)
  expect leave.explain(policy, history, later).totals
    == Totals { opening: unspent, remaining: unspent }
}

// Short absences follow each other closely, with holidays or years of no hours between some of
// them.
fn any_broken_history(edit rng: Rng) -> History {
  var history = any_history(edit rng)
  history.hours = [any_hours(edit rng, history.hired)]
  var date = days_after(history.hired, rng.below(2) * rng.below(400))
  for _ in 0..12 {
    last = days_after(date, rng.below(4))
    history.absences.push(Absence {
      period: Period { first: date, last },
      earns_leave: rng.below(5) == 0,
    })

    date = days_after(last, 1 + rng.below(3))
    match rng.below(8) {
      0 | 1 => {
        date = days_after(date, rng.below(40))
        history.holidays.extend(days_after(last, rng.below(2)).through(days_after(date, -1)))
      }
      2 => {
        history.hours.push(Hours { from: date, week: [0; 7] })
        date = days_after(date, 1 + rng.below(800))
        if rng.below(8) > 0 { history.hours.push(any_hours(edit rng, date)) }
      }
      else => {}
    }
  }

  history
}

test "days off between absences earn as in the model, wherever the statement ends" (seed: u64) {
  var rng = random.new(seed)
  (policy, broken) = (any_policy(edit rng), any_broken_history(edit rng))
  ends = broken.absences.map(each => min(each.period.last, on("2029-12-31")))
  first = first_known(broken)
  last = max(first, days_after(rng.choice(ends) else first, rng.below(40)))
  var history = broken
  if rng.below(4) == 0 { history.last_day = days_after(last, rng.below(4)) }
  period = Period { first, last }
  expect leave.explain(policy, history, period).lines == lived(policy, history, period).lines
}

test "unpaid leave earns the same as one period, or working day by working day" (seed: u64) {
  var rng = random.new(seed)
  (policy, history) = (any_policy(edit rng), any_broken_history(edit rng))
  around = any_period(edit rng, history.hired, 900)
  working = around.first.through(min(around.last, history.last_day else around.last))
    .filter(date => not is_day_off(history, date))
  first = working.first() else return

  var whole = copy history, pieces = copy history
  away = Period { first, last: working[working.size - 1] }
  whole.absences.push(Absence { period: away, earns_leave: false })
  for date in working {
    pieces.absences.push(Absence { period: Period { first: date, last: date }, earns_leave: false })
  }

  period = any_period(edit rng, first_known(history), 700)
  expect leave.explain(policy, pieces, period) == leave.explain(policy, whole, period)
}

fn expect_models_verdict(policy: Policy, history: History, request: Vacation) {
  approved = History { ..history, vacations: history.vacations + [request] }
  dates = request.period.first.through(request.period.last)
  cost = dates.sum(date => time_off(History { ..history, vacations: [request] }, date))
  if history.last_day is some(last) and last < request.period.last {
    expect leave.assess(policy, history, request) fails :request_outside_employment
    return
  }

  if dates.sum(date => time_off(approved, date) - time_off(history, date)) < cost {
    expect leave.assess(policy, history, request) fails :already_on_vacation(_)
    return
  }

  working = dates.filter(date => not is_day_off(history, date))
  if working.first() is some(first) and working.all(date => is_away(history, date)) {
    expect leave.assess(policy, history, request) fails :request_during_absence(named)
      and named == first
    return
  }

  assessment = leave.assess(policy, history, request)
  expect assessment.cost == cost
  expect assessment.statement == leave.explain(policy, approved, assessment.statement.period)

  career = Period {
    first: history.hired,
    last: history.last_day else days_after(history.hired, 1000),
  }

  (planned, proposed) = (lived(policy, history, career), lived(policy, approved, career))
  before = Map.of(planned.shortfalls, each => (each.date, each.minutes))
  after = proposed.shortfalls
  deeper = proposed.debts.entry_list().filter(each => each.value > planned.debts[each.key])
  harmed = after.first_where(each => each.minutes > (before.get(each.date) else 0))?.date
  unpaid = history.last_day.map(last => proposed.debts[last] - planned.debts[last]) else 0
  short = after.sum(each => each.minutes) - before.values().sum()

  // A day's leave goes to its approved vacation first.
  harms_approved = after.any(each => {
    covered = time_off(approved, each.date) - each.minutes
    time_off(history, each.date) - covered > (before.get(each.date) else 0)
  })

  was_short = dates.any(date => before.has(date))
  is_tolerable = 1 <= short <= policy.tolerance and short < cost and not was_short
  expect (assessment.verdict is :nearly_covered(_))
    == (is_tolerable and not harms_approved and unpaid == 0)
  match assessment.verdict {
    :covered => { expect harmed is none and deeper.is_empty() }
    :covered_by_borrowing(borrowing) => {
      expect harmed is none and unpaid == 0
      expect deeper.first()?.key == borrowing.from
      expect deeper.map(each => each.value).max() == borrowing.most_owed
    }
    :owes_on_leaving(debt) => {
      expect harmed is none and unpaid > 0
      expect history.last_day == debt.last_day and debt.minutes == unpaid
    }
    :nearly_covered(gap) => { expect harmed == gap.from and gap.minutes == short }
    :not_enough_leave(gap) | :uncovers_approved(gap) => {
      expect harmed == gap.from and gap.minutes == short
      expect (assessment.verdict is :uncovers_approved(_)) == (gap.from > request.period.last)
    }
  }
}

test "a verdict says what happens in the model if the request is approved" (seed: u64) {
  var rng = random.new(seed)
  (policy, history) = (any_policy(edit rng), any_history(edit rng))
  expect_models_verdict(policy, history, any_vacation(edit rng, first_known(history)))
}

test "a leaver who takes years to repay gets the model's verdict" (seed: u64) {
  var rng = random.new(seed)
  var policy = any_policy(edit rng), history = any_history(edit rng)
  policy.allowances = [Allowance { after_months: 0, minutes: rng.below(6000) }]
  policy.borrowing_limit = 50_000
  request = any_vacation(edit rng, first_known(history))
  history.last_day = days_after(request.period.last, rng.below(1800))
  expect_models_verdict(policy, history, request)
}

test "a small request among other part days gets the model's verdict" (seed: u64) {
  var rng = random.new(seed)
  policy = Policy { ..any_policy(edit rng), borrowing_limit: each(0, 50) }
  var history = any_history(edit rng)
  date = days_after(history.hired, 1 + rng.below(400))
  term = Term { earned_on: history.hired, expires: days_after(date, rng.below(20)) }
  history.opening = Opening { date, held: [Held { term, minutes: rng.below(300) }] }
  history.last_day = each(none, days_after(date, 12))
  history.vacations = List.filled_by(1 + rng.below(3), _ => {
    first = days_after(date, rng.below(6))
    Vacation {
      period: Period { first, last: days_after(first, rng.below(8)) },
      minutes_per_day: rng.below(100),
    }
  })

  request = history.vacations.remove(0)
  expect_models_verdict(policy, history, request)
}

test "a request among short absences gets the model's verdict, or none" (seed: u64) {
  var rng = random.new(seed)
  (policy, history) = (any_policy(edit rng), any_broken_history(edit rng))
  starts = history.absences.map(each => min(each.period.first, days_after(history.hired, 900)))
  first = max(first_known(history), days_after(starts[rng.below(starts.size)], rng.below(5) - 2))
  period = Period { first, last: days_after(first, rng.below(12)) }
  expect_models_verdict(policy, history, Vacation { period, minutes_per_day: each(none, 0) })
}

test "however many requests are approved in a row, no day gets the tolerance twice" (seed: u64) {
  var rng = random.new(seed)
  policy = Policy { ..any_policy(edit rng), earning: :monthly, borrowing_limit: each(0, 50) }
  var history = History { ..any_history(edit rng), last_day: none, absences: [], vacations: [] }

  // The employee holds nothing until a credit, and the requests are all around that.
  credit = days_after(months_after(first_year_start(policy, history), 60), -1)
  around = Period { first: days_after(credit, -6), last: days_after(credit, 12) }
  history.opening = Opening { date: around.first, held: [] }

  var forgiven = List<Shortfall>()
  for _ in 0..12 {
    first = days_after(around.first, rng.below(10))
    period = Period { first, last: days_after(first, rng.below(10)) }
    request = Vacation { period, minutes_per_day: rng.below(30) }
    verdict = leave.assess(policy, history, request).verdict catch :already_on_vacation(_) {
      continue
    }

    if verdict is :not_enough_leave(_) | :uncovers_approved(_) { continue }

    history.vacations.push(request)
    uncovered = lived(policy, history, around).shortfalls
    if verdict is :nearly_covered(gap) {
      own = uncovered.filter(each => covers(period, each.date))
      expect own.sum(each => each.minutes) == gap.minutes
      forgiven.extend(own)
    }

    expect uncovered == forgiven.sorted_by(each => each.date)
  }
}

test "a statement's remaining leave or debt can stand in for the history before it" (seed: u64) {
  var rng = random.new(seed)
  (policy, history) = (any_policy(edit rng), History { ..any_history(edit rng), last_day: none })
  past = any_period(edit rng, first_known(history), 100)
  next = Period { first: days_after(past.last, 1), last: days_after(past.last, 500) }
  statement = leave.explain(policy, history, past)
  owed = max(-statement.totals.remaining, 0)
  held = statement.portions
    .filter(portion => portion.totals.remaining > 0)
    .map(portion => Held { term: portion.term, minutes: portion.totals.remaining })
  restarted = History { ..history, opening: Opening { date: next.first, held, owed } }
  expect leave.explain(policy, restarted, next) == leave.explain(policy, history, next)
}
