// What a statement says, and the rules that every statement keeps. All amounts are whole minutes.

part proofs/statement

import time { Date, epoch_day }

// Both dates are included.
pub data Period { first: Date, last: Date } where first <= last

pub fn Period.has(self, date: Date) -> Bool {
  claim result == (epoch_day(@first) <= epoch_day(date) <= epoch_day(@last))

  @first <= date <= @last
}

// When a portion of leave can be used. Both dates are included.
pub data Term {
  earned_on: Date,
  // None for leave that never expires.
  expires: Date?,
} where earned_on <= (expires else earned_on)

// Where leave came from and where it went. In a statement's own totals, a debt is a negative
// `opening` or `remaining`. None of a portion's figures is negative.
pub data Totals {
  opening: Int = 0,
  earned: Int = 0,
  used: Int = 0,
  expired: Int = 0,
  remaining: Int = 0,
  // The part of `used` that came from no portion. It's 0 in a portion's totals.
  borrowed: Int = 0,
  // The part of `earned` that paid off a debt. A portion doesn't count it as used.
  repaid: Int = 0,
}

// What someone with this balance owes.
pub fn owed_at(balance: Int) -> Int { max(-balance, 0) }

// Leave that was earned on one day, and what became of it in the statement's period.
pub data Portion { term: Term, totals: Totals }

// Leave that's `forfeited` was over the carry-over limit. The totals count it as expired, and
// `borrowed` leave as used. A `repaid` line says how much of the credit just above it paid off a
// debt, and leaves the balance as it is.
pub type LineKind = earned | used | expired | forfeited | borrowed | repaid

// One change to one portion, or to the debt. A day of vacation that draws on two has two lines.
pub data Line {
  date: Date,
  kind: LineKind,
  minutes: Int,
  // The term of the portion that changed, or none on a `borrowed` line.
  term: Term?,
  // What remains in all portions after this line, less what's owed.
  balance: Int,
}

// Vacation on one day that there was no leave to cover.
pub data Shortfall { date: Date, minutes: Int }

pub data Statement {
  period: Period,
  totals: Totals,
  // In the order in which they ran out, and then in which the rest would be spent.
  portions: List<Portion>,
  lines: List<Line> = [],
  shortfalls: List<Shortfall> = [],
}

pub spec fn Statement.is_sound(self, borrowing_limit: Int) -> Bool {
  @adds_up()
    and @lines_explain_totals()
    and @lines_explain_portions()
    and @lines_are_in_order()
    and @keeps_to_terms()
    and @spends_soonest_first()
    and @only_borrows_within(borrowing_limit)
    and @repays_first()
    and @is_only_short_at(borrowing_limit)
}

// **No minute goes missing,** in the whole or in any portion. **Nobody both owes and holds leave,**
// since the portions come to 0 beside a debt.
pub spec fn Statement.adds_up(self) -> Bool {
  @totals.is_balanced()
    and every portion in @portions { portion.is_balanced() }
    and max(@totals.opening, 0) == @portions.sum(portion => portion.totals.opening)
    and @totals.earned == @portions.sum(portion => portion.totals.earned)
    and @totals.used == @portions.sum(portion => portion.totals.used) + @totals.borrowed
    and @totals.repaid == @portions.sum(portion => portion.totals.repaid)
    and @totals.expired == @portions.sum(portion => portion.totals.expired)
    and max(@totals.remaining, 0) == @portions.sum(portion => portion.totals.remaining)
}

pub spec fn Totals.is_balanced(self) -> Bool {
  @opening + @earned == @used + @expired + @remaining
    and max(-@opening, 0) + @borrowed - @repaid == max(-@remaining, 0)
    and 0 <= min(max(-@opening, 0), @earned) <= @repaid <= @earned
    and 0 <= @borrowed <= @used
    and @expired >= 0
}

pub spec fn Portion.is_balanced(self) -> Bool {
  Totals { opening, earned, used, expired, remaining, borrowed, repaid } = @totals
  opening + earned == used + repaid + expired + remaining
    and opening >= 0
    and earned >= 0
    and used >= 0
    and repaid >= 0
    and expired >= 0
    and remaining >= 0
    and borrowed == 0
}

// The lines add up to the totals, and each one's balance follows from the one before.
pub spec fn Statement.lines_explain_totals(self) -> Bool {
  @totals.earned == minutes_of(@lines, :earned)
    and @totals.used == minutes_of(@lines, :used) + minutes_of(@lines, :borrowed)
    and @totals.borrowed == minutes_of(@lines, :borrowed)
    and @totals.repaid == minutes_of(@lines, :repaid)
    and @totals.expired == minutes_of(@lines, :expired) + minutes_of(@lines, :forfeited)
    and @totals.remaining == @balance_before(@lines.size)
    and every i, line in @lines { line.balance == @balance_before(i) + line.change() }
}

pub spec fn minutes_of(lines: [Line], kind: LineKind) -> Int {
  lines.sum(line => if line.kind == kind { line.minutes } else { 0 })
}

// **None is spent twice.** Each portion's own lines add up to its totals. A line names its portion
// by its term, so opening portions that have the same term count as one.
pub spec fn Statement.lines_explain_portions(self) -> Bool {
  every term: Term {
    @portions.sum(each => if each.term == term { each.totals.earned } else { 0 })
        == minutes_in(@lines, term, :earned)
      and @portions.sum(each => if each.term == term { each.totals.used } else { 0 })
        == minutes_in(@lines, term, :used)
      and @portions.sum(each => if each.term == term { each.totals.repaid } else { 0 })
        == minutes_in(@lines, term, :repaid)
      and @portions.sum(each => if each.term == term { each.totals.expired } else { 0 })
        == minutes_in(@lines, term, :expired) + minutes_in(@lines, term, :forfeited)
  }
}

pub spec fn minutes_in(lines: [Line], term: Term, kind: LineKind) -> Int {
  lines.sum(line => if line.term == term and line.kind == kind { line.minutes } else { 0 })
}

// The lines are in date order, and inside the period.
pub spec fn Statement.lines_are_in_order(self) -> Bool {
  every j, later in @lines {
    @period.has(later.date) and every i in 0..j { @lines[i].date <= later.date }
  }
}

pub spec fn Statement.balance_before(self, index: Int) -> Int {
  @lines.get(index - 1)?.balance else @totals.opening
}

// **Only leave that's there is spent.** A portion is only touched within its term. It's credited
// and repays on the first day of that, and only expires on the last.
pub spec fn Statement.keeps_to_terms(self) -> Bool {
  every line in @lines {
    line.minutes > 0
      and (if line.kind is :used | :expired | :forfeited { line.balance >= 0 })
      and (line.term is none) == (line.kind is :borrowed)
      and if line.term is some(term) {
        term.earned_on <= line.date
          and (if term.expires is some(last) { line.date <= last })
          and (if line.kind is :earned | :repaid { term.earned_on == line.date })
          and (if line.kind is :expired { term.expires == line.date })
      }
  }
}

// **Borrowing never takes the debt over the limit,** and only begins once no leave is held.
pub spec fn Statement.only_borrows_within(self, limit: Int) -> Bool {
  every line in @lines {
    if line.kind is :borrowed { -limit <= line.balance <= -line.minutes }
  }
}

// **Every credit first repays what's owed,** on the very next line, and nothing else repays.
pub spec fn Statement.repays_first(self) -> Bool {
  @due_before(@lines.size) == 0 and every i, line in @lines {
    if line.kind is :repaid {
      line.minutes == @due_before(i) and i > 0 and line.term == @lines[i - 1].term
    } else {
      @due_before(i) == 0
    }
  }
}

// How much debt the line before this one can pay off, if that's a credit.
pub spec fn Statement.due_before(self, index: Int) -> Int {
  line = @lines.get(index - 1) else return 0
  if line.kind is :earned { min(line.minutes, max(line.minutes - line.balance, 0)) } else { 0 }
}

pub spec fn Line.is_loss(self) -> Bool { @kind is :expired | :forfeited }

// Whether this line forfeits nothing, or only leave that's over `limit`.
pub spec fn Line.keeps_to_limit(self, limit: Int?) -> Bool {
  @kind is not :forfeited or limit is some(kept) and @balance >= kept
}

// **Expired leave is gone.** Whatever remains can still be used after the period or, once the
// employee has left, could be used on their last day.
pub spec fn Statement.holds_no_expired_leave(self, last_day: Date?) -> Bool {
  if last_day is some(last) and last <= @period.last {
    @only_holds_leave_good_on(last)
  } else {
    @only_holds_leave_beyond(@period.last)
  }
}

pub spec fn Statement.only_holds_leave_beyond(self, date: Date) -> Bool {
  every portion in @portions { portion.totals.remaining == 0 or portion.term.outlasts(date) }
}

pub spec fn Statement.only_holds_leave_good_on(self, date: Date) -> Bool {
  every portion in @portions {
    portion.totals.remaining == 0 or portion.term.outlasts(date) or portion.term.expires == date
  }
}

// Whether no leave is lost on `last_day`, and nothing at all changes after it.
pub spec fn Statement.is_settled_on(self, last_day: Date) -> Bool {
  every line in @lines {
    line.date < last_day or line.date == last_day and not line.is_loss()
  }
}

pub spec fn Term.outlasts(self, date: Date) -> Bool {
  if @expires is some(last) { last > date } else { true }
}

// **Soonest first.** Leave that a vacation passed over would show up in a later line, or remain at
// the end, and none does.
pub spec fn Statement.spends_soonest_first(self) -> Bool {
  every j, later in @lines {
    every i in 0..j {
      if later.term is some(term) { not @lines[i].passes_over(term) }
    }
  }
    and every portion in @portions {
      every line in @lines {
        portion.totals.remaining == 0 or not line.passes_over(portion.term)
      }
    }
}

// Whether this line uses leave that lasts longer than `other`, which was earned by then.
pub spec fn Line.passes_over(self, other: Term) -> Bool {
  @kind is :used
    and other.earned_on <= @date
    and other.expires is some(sooner)
    and (if @term?.expires is some(later) { sooner < later })
}

// **No false shortfall.** A day is listed once, and only if vacation used up the whole balance and
// all that could be borrowed, and no leave was lost that day.
pub spec fn Statement.is_only_short_at(self, borrowing_limit: Int) -> Bool {
  every j, short in @shortfalls {
    short.minutes > 0
      and @period.has(short.date)
      and (every i in 0..j { @shortfalls[i].date < short.date })
      and @balance_after(short.date) <= -borrowing_limit
      and every line in @lines { line.date != short.date or not line.is_loss() }
  }
}

pub spec fn Statement.balance_after(self, date: Date) -> Int {
  @totals.opening + @lines.sum(line => if line.date <= date { line.change() } else { 0 })
}

pub spec fn Statement.owed_at_end(self) -> Int { max(-@totals.remaining, 0) }

pub spec fn Statement.owed_after(self, date: Date) -> Int { max(-@balance_after(date), 0) }

// Whether `date` is in the period, and ends with more owed in this than in `other`.
pub spec fn Statement.owes_more_than(self, other: Statement, date: Date) -> Bool {
  @period.has(date) and @owed_after(date) > other.owed_after(date)
}

pub spec fn Line.change(self) -> Int {
  match @kind {
    :earned => @minutes
    :repaid => 0
    :used | :borrowed | :expired | :forfeited => -@minutes
  }
}

// The minutes of vacation that this shows for one day, whether or not leave covered them.
pub spec fn Statement.vacation_on(self, date: Date) -> Int {
  @covered_on(date) + @uncovered_on(date)
}

pub spec fn Statement.covered_on(self, date: Date) -> Int {
  @lines.sum(line => if line.date == date and line.kind is :used | :borrowed {
    line.minutes
  } else {
    0
  })
}

pub spec fn Statement.uncovered_on(self, date: Date) -> Int {
  @shortfalls.sum(short => if short.date == date { short.minutes } else { 0 })
}

pub spec fn Statement.uncovered_during(self, days: Period) -> Int {
  @shortfalls.sum(short => if days.has(short.date) { short.minutes } else { 0 })
}

pub spec fn Statement.is_covered_during(self, days: Period) -> Bool {
  every short in @shortfalls { not days.has(short.date) }
}

// Each day that's short is listed once, in date order.
pub spec fn Statement.shortfalls_are_in_order(self) -> Bool {
  every j, later in @shortfalls {
    later.minutes > 0 and every i in 0..j { @shortfalls[i].date < later.date }
  }
}

// Whether this opens with just what `before` left, in total and of each term.
pub spec fn Statement.opens_with(self, before: Statement) -> Bool {
  @totals.opening == before.totals.remaining and every term: Term {
    @portions.sum(each => if each.term == term { each.totals.opening } else { 0 })
      == before.portions.sum(each => if each.term == term { each.totals.remaining } else { 0 })
  }
}
