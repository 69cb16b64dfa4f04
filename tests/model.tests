// A slow model of the library, which shares none of its code. It lives through each day, searches
// every list each time, and keeps its portions in no order. drawn.tests compares the two.

import time { Date }
import ../src/fixtures { days_after, months_after, on }
import ../src/history { Held, History }
import ../src/policy { Policy }
import ../src/statement { Line, LineKind, Period, Shortfall, Term }

pub data Model {
  pot: List<Held> = [],
  owed: Int = 0,
  lines: List<Line> = [],
  shortfalls: List<Shortfall> = [],
  // What's owed at the end of each day.
  debts: Map<Date, Int> = Map(),
}

pub fn Model.balance(self) -> Int { @pot.sum(held => held.minutes) - @owed }

fn Model.note(edit self, date: Date, kind: LineKind, minutes: Int, term: Term?) {
  @pot.retain(held => held.minutes > 0)
  if minutes > 0 {
    @lines.push(Line { date, kind, minutes, term, balance: @balance() })
  }
}

// Returns the minutes that it couldn't find.
fn Model.remove(edit self, date: Date, kind: LineKind, minutes: Int) -> Int {
  var left = minutes
  while left > 0 and @pot.find_min_by(held => urgency(held.term)) is some(at) {
    part = min(left, @pot[at].minutes)
    @pot[at].minutes -= part
    left -= part
    @note(date, kind, part, @pot[at].term)
  }

  left
}

fn Model.earn(edit self, credit: Held) {
  date = credit.term.earned_on
  @pot.push(credit)
  @note(date, :earned, credit.minutes, credit.term)

  repaid = min(@owed, credit.minutes)
  if repaid > 0 { @pot[@pot.size - 1].minutes -= repaid }
  @owed -= repaid
  @note(date, :repaid, repaid, credit.term)
}

fn Model.take_off(edit self, date: Date, minutes: Int, borrowing_limit: Int) {
  rest = @remove(date, :used, minutes)
  borrowed = if @owed < borrowing_limit { min(rest, borrowing_limit - @owed) } else { 0 }
  @owed += borrowed
  @note(date, :borrowed, borrowed, none)
  if rest > borrowed {
    @shortfalls.push(Shortfall { date, minutes: rest - borrowed })
  }
}

fn Model.expire(edit self, date: Date) {
  ending = @pot.sum(held => if held.term.expires == date { held.minutes } else { 0 })
  _ = @remove(date, :expired, ending)
}

fn urgency(term: Term) -> (Date, Date) { (term.expires else on("9999-12-31"), term.earned_on) }

pub fn covers(period: Period, date: Date) -> Bool { period.first <= date <= period.last }

fn week_on(history: History, date: Date) -> List<Int> {
  hours = history.hours.filter(each => each.from <= date)
  latest = hours.max_by(each => each.from) else panic("there are hours from the hire date")
  latest.week.map(minutes => Int(minutes))
}

pub fn is_away(history: History, date: Date) -> Bool {
  history.absences.any(each => covers(each.period, date))
}

pub fn time_off(history: History, date: Date) -> Int {
  if history.holidays.has(date) or is_away(history, date) { return 0 }

  due = week_on(history, date)[date.weekday() - 1]
  vacations = history.vacations.filter(each => covers(each.period, date))
  min(due, vacations.sum(each => each.minutes_per_day else due))
}

pub fn is_day_off(history: History, date: Date) -> Bool {
  history.holidays.has(date) or week_on(history, date)[date.weekday() - 1] == 0
}

// The days that earn nothing, in the whole of the employment.
fn unearning_days(history: History) -> Set<Date> {
  end = history.absences.map(each => each.period.last).max() else history.hired
  var found = Set<Date>(), days_off = List<Date>(), was_unpaid = false
  for date in history.hired.through(min(end, history.last_day else end)) {
    is_unpaid = history.absences.any(each => covers(each.period, date) and not each.earns_leave)
    if is_unpaid { found.add(date) }
    if is_day_off(history, date) {
      days_off.push(date)
    } else {
      if was_unpaid and is_unpaid { found.extend(days_off) }
      days_off.clear()
      was_unpaid = is_unpaid
    }
  }

  found
}

// The year's allowance times the week's minutes.
fn rate_on(policy: Policy, history: History, date: Date) -> Int {
  reached = policy.allowances.filter(each => months_after(history.hired, each.after_months) <= date)
  allowance = reached.max_by(each => each.after_months) else panic("there's a first allowance")
  allowance.minutes * week_on(history, date).sum()
}

// A day on which a leave year begins, no later than the hire date.
pub fn first_year_start(policy: Policy, history: History) -> Date {
  match policy.year {
    :from_date(start) => Date { year: 2020, month: start.month, day: start.day }
    :from_hire_date => history.hired
  }
}

// The last day of each leave year that has begun by `through`.
fn year_ends(policy: Policy, history: History, through: Date) -> List<Date> {
  anchor = first_year_start(policy, history)
  var ends = List<Date>()
  while months_after(anchor, ends.size * 12) <= through {
    ends.push(days_after(months_after(anchor, ends.size * 12 + 12), -1))
  }

  ends
}

// All that's credited in so many leave years from `first_year_start`.
fn credits(policy: Policy, history: History, years: Int) -> List<Held> {
  anchor = first_year_start(policy, history)
  scale = 28 * 29 * 30 * 31
  last = history.last_day else on("9999-12-31")
  unearning = unearning_days(history)
  var found = List<Held>()
  for year in 0..years {
    expires = policy.carry_over_months.map(
      more => days_after(months_after(anchor, year * 12 + 12 + more), -1)
    )
    var exact = 0, credited = 0
    for month in year * 12..year * 12 + 12 {
      dates = months_after(anchor, month).through(days_after(months_after(anchor, month + 1), -1))
      worked = dates.filter(date => history.hired <= date <= last)
      end = worked.last() else continue
      earning = worked.filter(date => not unearning.has(date))
      exact += earning.sum(date => rate_on(policy, history, date)) * (scale / dates.size)
      minutes = exact / (scale * 12 * policy.full_time_week) - credited
      credited += minutes
      if policy.earning is :monthly {
        found.push(Held { term: Term { earned_on: end, expires }, minutes })
      }
    }

    if policy.earning is :in_advance and credited > 0 {
      earned_on = max(history.hired, months_after(anchor, year * 12))
      found.push(Held { term: Term { earned_on, expires }, minutes: credited })
    }
  }

  found
}

// Returns the model at the end of `period`, with just that period's lines and shortfalls.
pub fn lived(policy: Policy, history: History, period: Period) -> Model {
  ends = year_ends(policy, history, period.last)
  due = credits(policy, history, ends.size)
  last = history.last_day else on("9999-12-31")

  var model = Model {}
  if history.opening is some(opening) { model = Model { pot: opening.held, owed: opening.owed } }
  for date in (history.opening?.date else history.hired).through(min(last, period.last)) {
    if due.first_where(held => held.term.earned_on == date) is some(held) { model.earn(held) }
    model.take_off(date, time_off(history, date), policy.borrowing_limit)
    model.debts[date] = model.owed
    if date == last { break }

    model.expire(date)
    if ends.has(date) and policy.carry_over_limit is some(limit) {
      _ = model.remove(date, :forfeited, model.balance() - limit)
    }
  }

  model.lines.retain(line => line.date >= period.first)
  model.shortfalls.retain(short => short.date >= period.first)
  model
}
