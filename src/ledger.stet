// Follows each portion of leave until it's used or expires. This is the only module that changes a
// balance. It's told what each day brings, and knows nothing of earning or working hours.

part proofs/ledger

import time { Date, epoch_day }
import ./history { Held }
import ./policy { BorrowingLimit }
import ./proofs/balance {
  at_end_of, granted_from, held_from, left_from, opening_from, outlasting, rank_of, remaining_from,
  uncovered_part, uncovered_part_at, usable_on,
}
import ./statement { Line, LineKind, Period, Portion, Shortfall, Statement, Term, Totals, owed_at }

// What's owed from before a statement begins, and the most that borrowing may take that to.
pub data Debt { owed: Size = 0, limit: BorrowingLimit = 0 }

// Leave that's newly earned. It never expires if `expires` is none.
pub data Grant { minutes: Int, expires: Date? } where minutes > 0

// What happens to the balance on one day, in the order of these fields.
pub data Day {
  date: Date,
  grant: Grant? = none,
  vacation: Size = 0,
  // Leave that's good through the last day of employment doesn't expire. It stays to be settled.
  ends_employment: Bool = false,
  carry_over_limit: Size? = none,
} where not is_over(grant?.expires, date)

// Applies `days` to the leave that was `held`, or the `debt`, when the period began. No date may be
// skipped, even a quiet one, since leave only expires on a day that's passed in.
pub fn replay(period: Period, held: [Held], days: [Day], debt: Debt = Debt {}) -> Statement {
  require held.all(each => each.term.earned_on < period.first)
  require days.all(day => period.has(day.date))
  require every i in 1..days.size { days[i - 1].date < days[i].date }
  proved require follow_on(days, held)
  proved require debt.owed == 0 or every each in held { each.minutes == 0 }

  claim result.is_sound(debt.limit)
  claim if days.last() is some(last) { ends_with(result, last) } else { result.lines.is_empty() }
  claim every portion in result.portions {
    days.size > 0 or held.has(Held { term: portion.term, minutes: portion.totals.remaining })
  }

  // Nothing that was passed in is left out.
  claim result.period == period
  claim result.totals.opening == held.sum(each => each.minutes) - debt.owed
  claim result.totals.earned == days.sum(day => day.grant?.minutes else 0)
  claim vacation_in(result) == days.sum(day => day.vacation)
  claim shows_vacation_of(result, days)
  claim keeps_to_limits(result.lines, days)

  // What each day is short by.
  claim every i, day in days {
    result.uncovered_on(day.date) == uncovered_part_at(held, debt, days, i)
  }

  // Which leave is there at the start and the end.
  claim every rank: Int {
    opening_from(result, rank) == held_from(held, rank) - debt.owed
  }

  claim every rank: Int {
    remaining_from(result, rank) == left_from(held, debt, days, rank)
  }

  var ledger = Ledger.open(period, held, debt)
  for at, day in days {
    // These say what the days so far have done, which is why the claims hold after the last one.
    invariant every line in ledger.statement.lines { at > 0 and line.date <= days[at - 1].date }
    invariant every short in ledger.statement.shortfalls {
      at > 0 and short.date <= days[at - 1].date
    }

    invariant ledger.statement.totals.earned == days[..at].sum(each => each.grant?.minutes else 0)
    invariant vacation_in(ledger.statement) == days[..at].sum(each => each.vacation)
    invariant shows_vacation_of(ledger.statement, days[..at])
    invariant keeps_to_limits(ledger.statement.lines, days)
    invariant every i in 0..at {
      ledger.statement.uncovered_on(days[i].date) == uncovered_part_at(held, debt, days, i)
    }

    invariant at == 0 or ends_with(ledger.statement, days[at - 1])
    invariant at == days.size or not is_over(ledger.next_expiry(), days[at].date)
    invariant at > 0 or ledger == Ledger.open(period, held, debt)
    invariant every rank: Int {
      opening_from(ledger.statement, rank) == held_from(held, rank) - debt.owed
    }

    invariant every rank: Int {
      ledger.left_from(rank) == left_from(held, debt, days[..at], rank)
    }

    // Each earlier day has another date, so this one's vacation isn't added to it.
    prove every earlier in days[..at] { earlier.date < day.date }
    prove ledger.statement.vacation_on(day.date) == 0
    ledger.pass(day)

    // Nothing that's left has run out by the next day.
    prove if at + 1 < days.size {
      epoch_day(days[at + 1].date) == epoch_day(day.date) + 1 and not day.ends_employment
    }

    prove if ledger.next_expiry() is some(last) and at + 1 < days.size {
      epoch_day(day.date) < epoch_day(last)
    }

    prove if at + 1 < days.size { not is_over(ledger.next_expiry(), days[at + 1].date) }
  }

  ledger.statement
}

// Whether no leave can run out unseen: all that's `held` is still good on the first of `days`, they
// skip no date, and none comes after the last day of employment.
pub spec fn follow_on(days: [Day], held: [Held]) -> Bool {
  (days.is_empty() or every each in held {
    each.minutes == 0 or not is_over(each.term.expires, days[0].date)
  })
    and every i in 1..days.size {
      epoch_day(days[i].date) == epoch_day(days[i - 1].date) + 1 and not days[i - 1].ends_employment
    }
}

// Whether `days` has each date from `first` to `last`, in order. It's empty if `last` is earlier.
pub spec fn has_each_date(days: [Day], first: Date, last: Date) -> Bool {
  days.size == max(0, epoch_day(last) - epoch_day(first) + 1)
    and every i, day in days { epoch_day(day.date) == epoch_day(first) + i }
}

pub spec fn marks_last_day(days: [Day], last_day: Date?) -> Bool {
  every day in days { day.ends_employment == (day.date == last_day) }
}

pub spec fn vacation_in(statement: Statement) -> Int {
  statement.totals.used + statement.shortfalls.sum(shortfall => shortfall.minutes)
}

// Whether the statement has each day's vacation on that day, and none on any other.
pub spec fn shows_vacation_of(statement: Statement, days: [Day]) -> Bool {
  (every day in days { statement.vacation_on(day.date) == day.vacation }) and every date: Date {
    statement.vacation_on(date) == 0
      or days.size > 0 and days[0].date <= date <= days[days.size - 1].date
  }
}

// Whether the leave that's over by the end of `day` is gone, and none of what a leaver keeps.
pub spec fn ends_with(statement: Statement, day: Day) -> Bool {
  if not day.ends_employment { return statement.only_holds_leave_beyond(day.date) }
  statement.only_holds_leave_good_on(day.date)
    and (day.carry_over_limit is not none or statement.is_settled_on(day.date))
}

// Whether leave is only forfeited on a day that has a limit, and only down to that.
pub spec fn keeps_to_limits(lines: [Line], days: [Day]) -> Bool {
  every line in lines {
    line.kind is not :forfeited or any day in days {
      day.date == line.date and line.keeps_to_limit(day.carry_over_limit)
    }
  }
}

pub spec fn only_differ_in_vacation(a: [Day], b: [Day]) -> Bool {
  a.size == b.size and every i, day in a { day == Day { ..b[i], vacation: day.vacation } }
}

pub fn is_over(expires: Date?, date: Date) -> Bool { expires is some(last) and last < date }

fn expires_before(a: Term, b: Term) -> Bool {
  if b.expires is some(last) { is_over(a.expires, last) } else { a.expires is not none }
}

// Whether `a` expires together with `b`, and was earned before it.
spec fn is_older_twin(a: Term, b: Term) -> Bool {
  a.expires == b.expires and a.earned_on < b.earned_on
}

// A statement that's being written.
type Ledger { statement: Statement, borrowing_limit: BorrowingLimit, today: Date, next: Size = 0 }
  claim @statement.adds_up()
  claim @statement.lines_explain_totals()
  claim @statement.lines_explain_portions()
  claim @statement.lines_are_in_order()
  claim @statement.keeps_to_terms()
  claim @statement.spends_soonest_first()
  claim @statement.only_borrows_within(@borrowing_limit)
  claim @statement.repays_first()
  claim @statement.is_only_short_at(@borrowing_limit)
  // The portions before `next` are empty, and the rest are in the order of spending.
  claim @next <= @statement.portions.size
  claim (@next < @statement.portions.size) == (@statement.totals.remaining > 0)
  claim every i, portion in @statement.portions { (portion.totals.remaining > 0) == (i >= @next) }
  claim every j, later in @statement.portions {
    every i in @next..j { not expires_before(later.term, @statement.portions[i].term) }
  }
  claim every j, later in @statement.portions {
    every i in @next..j { not is_older_twin(later.term, @statement.portions[i].term) }
  }
  claim every portion in @statement.portions { portion.term.earned_on <= @today }
  claim every line in @statement.lines {
    line.date <= @today and not is_over(@next_expiry(), line.date)
  }
  claim @statement.period.has(@today)
  claim @statement.totals.remaining
    == @statement.totals.opening + @statement.lines.sum(line => line.change())
  // All that's left was earned after the last shortfall.
  claim every short in @statement.shortfalls {
    short.date <= @today and every portion in @statement.portions {
      portion.totals.remaining == 0 or short.date < portion.term.earned_on
    }
  }

fn Ledger.open(period: Period, held: [Held], debt: Debt) -> Ledger {
  proved require debt.owed == 0 or every each in held { each.minutes == 0 }
  proved require held.all(each => each.term.earned_on < period.first)

  claim result.today == period.first and result.statement.period == period
  claim result.statement.lines.is_empty() and result.statement.shortfalls.is_empty()
  claim result.borrowing_limit == debt.limit
  claim result.statement.totals.opening == held.sum(each => each.minutes) - debt.owed
  claim every rank: Int {
    opening_from(result.statement, rank) == held_from(held, rank) - debt.owed
  }

  claim every rank: Int { result.left_from(rank) == held_from(held, rank) - debt.owed }

  portions = in_spending_order(held)
    .map(each => Portion { term: each.term, totals: untouched(each.minutes) })
  totals = untouched(held.sum(each => each.minutes) - debt.owed)
  Ledger {
    statement: Statement { period, totals, portions },
    borrowing_limit: debt.limit,
    today: period.first,
  }
}

fn in_spending_order(held: [Held]) -> List<Held> {
  claim result.sum(each => each.minutes) == held.sum(each => each.minutes)
  claim every each in result { each.minutes > 0 and held.has(each) }
  claim every j, later in result {
    every i in 0..j { not expires_before(later.term, result[i].term) }
  }

  claim every j, later in result {
    every i in 0..j { not is_older_twin(later.term, result[i].term) }
  }

  claim every rank: Int { held_from(result, rank) == held_from(held, rank) }

  var sorted = held.filter(each => each.minutes > 0)
  sorted.sort_by(each => each.term.earned_on)
  sorted.sort_with((a, b) => expires_before(a.term, b.term))
  sorted
}

fn untouched(minutes: Int) -> Totals { Totals { opening: minutes, remaining: minutes } }

fn Ledger.pass(edit self, day: Day) {
  proved require @today <= day.date and every line in @statement.lines { line.date < day.date }
  proved require @has_no_shortfall_from(day.date)
  proved require @statement.period.has(day.date) and not is_over(@next_expiry(), day.date)

  claim @today == day.date and @has_added(old self, day.grant?.minutes else 0, day.vacation)
  claim ends_with(@statement, day)
  claim @only_forfeits_over(old self, day.carry_over_limit)
  claim @has_fallen_short(
    old self,
    uncovered_part(day, (old self).left_from(usable_on(day.date)), @borrowing_limit),
  )
  claim @balance() == at_end_of(
    day,
    (old self).left_from(usable_on(day.date)),
    (old self).left_from(outlasting(day.date)),
    @borrowing_limit,
  )
  claim every rank: Int {
    @left_from(rank)
      == min(max((old self).left_from(rank), 0) + granted_from(day, rank), @balance())
  }

  proof @splits_at(usable_on(day.date))
  @today = day.date
  if day.grant is some(grant) { @earn(grant) }
  @spend(day.vacation)
  if not day.ends_employment { @expire_todays() }

  // The excess comes out of what would expire soonest, so the employee keeps what lasts longest.
  if day.carry_over_limit is some(limit) and @balance() > limit {
    @draw(:forfeited, @balance() - limit)
  }
}

fn Ledger.balance(self) -> Int { @statement.totals.remaining }

fn Ledger.next_expiry(self) -> Date? { (try @statement.portions.get(@next)).term.expires }

// The credit first repays what's owed. The rest of it is spent after any older portions that expire
// on the same day.
fn Ledger.earn(edit self, grant: Grant) {
  proved require not is_over(grant.expires, @today) and not is_over(@next_expiry(), @today)
  proved require every line in @statement.lines { line.date < @today }
  proved require @has_no_shortfall_from(@today)

  claim @has_no_shortfall_from(@today) and @has_lost_nothing_today()
  claim @today == old @today and @has_added(old self, grant.minutes, 0)
  claim @only_forfeits_over(old self, none)
  claim not is_over(@next_expiry(), @today) and @balance() == old @balance() + grant.minutes
  claim every rank: Int {
    @left_from(rank) == min(
      max((old self).left_from(rank), 0) + granted_from(Day { date: @today, grant }, rank),
      @balance(),
    )
  }

  minutes = grant.minutes
  repaid = min(minutes, owed_at(@balance()))
  remaining = minutes - repaid
  term = Term { earned_on: @today, expires: grant.expires }
  edit portions = @statement.portions
  var at = portions.size
  while at > @next and expires_before(term, portions[at - 1].term) { at -= 1 }
  portions.insert(at, Portion { term, totals: Totals { earned: minutes, repaid, remaining } })
  if remaining == 0 { @next += 1 }

  edit totals = @statement.totals
  totals.earned += minutes
  totals.repaid += repaid
  totals.remaining += minutes
  line = Line { date: @today, kind: :earned, minutes, term, balance: totals.remaining }
  @statement.lines.push(line)
  if repaid > 0 {
    @statement.lines.push(Line { ..line, kind: :repaid, minutes: repaid })
  }
}

fn Ledger.spend(edit self, minutes: Size) {
  proved require not is_over(@next_expiry(), @today)
  proved require @has_no_shortfall_from(@today) and @has_lost_nothing_today()

  // Vacation only goes uncovered once all the leave is gone, and no more can be borrowed.
  claim @statement.totals.used
    == old @statement.totals.used + min(minutes, max(old @balance() + @borrowing_limit, 0))
  claim @has_fallen_short(old self, max(minutes - max(old @balance() + @borrowing_limit, 0), 0))
  claim @today == old @today and @has_added(old self, 0, minutes)
  claim @only_forfeits_over(old self, none)
  claim not is_over(@next_expiry(), @today) and @has_lost_nothing_today()
  claim @keeps_the_last_of(old self)
  claim @balance() == max(old @balance() - minutes, min(old @balance(), -@borrowing_limit))

  used = min(minutes, max(@balance(), 0))
  @draw(:used, used)

  // An opening debt may be over the limit.
  borrowed = min(minutes - used, max(@borrowing_limit - owed_at(@balance()), 0))
  if borrowed > 0 { @borrow(borrowed) }

  covered = used + borrowed
  prove @statement.balance_after(@today) == @balance()
  if covered < minutes {
    proof each_is_within_sum(@statement.portions)
    prove every portion in @statement.portions { portion.totals.remaining == 0 }
    @statement.shortfalls.push(Shortfall { date: @today, minutes: minutes - covered })
  }
}

fn Ledger.borrow(edit self, minutes: Int) {
  proved require @balance() <= 0 and 0 < minutes <= @borrowing_limit + @balance()
  proved require @has_no_shortfall_from(@today) and @has_lost_nothing_today()

  claim @today == old @today and @has_added(old self, 0, minutes)
  claim @has_no_shortfall_from(@today) and @has_lost_nothing_today()
  claim @keeps_the_last_of(old self) and @balance() == old @balance() - minutes
  claim @only_forfeits_over(old self, none)

  edit totals = @statement.totals
  totals.borrowed += minutes
  deduct(edit totals, :used, minutes)
  balance = totals.remaining
  @statement.lines.push(Line { date: @today, kind: :borrowed, minutes, term: none, balance })
}

fn Ledger.expire_todays(edit self) {
  proved require not is_over(@next_expiry(), @today)

  claim @today == old @today and @has_added(old self, 0, 0)
  claim not is_over(@next_expiry(), @today) and @next_expiry() != @today
  claim @keeps_the_last_of(old self) and @balance() == (old self).left_from(outlasting(@today))
  claim @only_forfeits_over(old self, none)

  while @next_expiry() == @today { @expire_next() }

  proof @splits_at(outlasting(@today))
}

fn Ledger.expire_next(edit self) {
  proved require @next_expiry() == @today

  claim @today == old @today and @has_added(old self, 0, 0)
  claim not is_over(@next_expiry(), @today)
  claim @keeps_the_last_of(old self) and @balance() >= (old self).left_from(outlasting(@today))
  claim @only_forfeits_over(old self, none)

  proof @splits_at_next()
  @draw_on_next(:expired, @statement.portions[@next].totals.remaining)
}

fn Ledger.draw(edit self, kind: LineKind, minutes: Int) {
  proved require kind is :used | :forfeited
  proved require 0 <= minutes <= max(@balance(), 0) and not is_over(@next_expiry(), @today)

  claim @today == old @today and @has_added(old self, 0, if kind is :used { minutes } else { 0 })
  claim @balance() == old @balance() - minutes and not is_over(@next_expiry(), @today)
  claim if old @next_expiry() != @today { @next_expiry() != @today }
  claim @statement.shortfalls == old @statement.shortfalls
  claim if kind is :used and (old self).has_lost_nothing_today() { @has_lost_nothing_today() }

  claim @keeps_the_last_of(old self)
  claim @only_forfeits_over(old self, if kind is :forfeited { @balance() } else { none })

  proof @splits_at_next()
  var left = minutes
  while left > 0 {
    invariant 0 <= left and @balance() == old @balance() - minutes + left
    invariant @has_added(old self, 0, if kind is :used { minutes - left } else { 0 })
    invariant if kind is :used and (old self).has_lost_nothing_today() { @has_lost_nothing_today() }

    part = min(left, @statement.portions[@next].totals.remaining)
    @draw_on_next(kind, part)
    left -= part
  }
}

// Every minute that's used or lost from a portion goes through here.
fn Ledger.draw_on_next(edit self, kind: LineKind, minutes: Int) {
  proved require @statement.portions.get(@next) is some(next)
    and 0 < minutes <= next.totals.remaining
  proved require match kind {
    :earned | :borrowed | :repaid => false
    :expired => @next_expiry() == @today
    :used | :forfeited => not is_over(@next_expiry(), @today)
  }

  claim @today == old @today and @has_added(old self, 0, if kind is :used { minutes } else { 0 })
  claim @balance() == old @balance() - minutes
  claim if @next_expiry() is some(last) { old @next_expiry() is some(was) and was <= last }

  claim @keeps_the_last_of(old self)
  claim @only_forfeits_over(old self, if kind is :forfeited { @balance() } else { none })

  proof @splits_at_next()
  prove @statement.portions[@next].totals.remaining <= @balance() by {
    each_is_within_sum(@statement.portions)
  }

  spec before = @statement
  edit portion = @statement.portions[@next]
  deduct(edit portion.totals, kind, minutes)
  deduct(edit @statement.totals, kind, minutes)
  balance = @statement.totals.remaining
  @statement.lines.push(Line { date: @today, kind, minutes, term: portion.term, balance })
  if portion.totals.remaining == 0 { @next += 1 }
  proof still_adds_up(before, @statement, old @next, @statement.lines[before.lines.size])
  proof has_next_if_in_credit(@statement, @next)
}

fn deduct(edit totals: Totals, kind: LineKind, minutes: Int) {
  if kind is :used { totals.used += minutes } else { totals.expired += minutes }
  totals.remaining -= minutes
}
