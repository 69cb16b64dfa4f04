// Says what leave is left after some days, without portions or lines. Only proofs use this.
//
// Leave always goes in one order, so a balance is known from how much of it is at each rank in that
// order or later. Each function here gives that amount, for any rank. A debt is the same negative
// amount at every rank.

import time { Date, epoch_day }
import ../history { Held }
import ../ledger { Day, Debt }
import ../statement { Statement, Term }

// More days than the calendar has.
const ranks_in_day = 4_000_000

// `epoch_day` counts from 1970-01-01, which is this many days after the calendar's first.
const days_before_1970 = 719_528

// All leave is at this rank or later.
pub const lowest_rank = -ranks_in_day * ranks_in_day

// Leave with a lower rank is spent first: the soonest to expire, and of that the oldest.
pub spec fn rank_of(term: Term) -> Int {
  claim -ranks_in_day * ranks_in_day < result < 2 * ranks_in_day * ranks_in_day

  expiry = if term.expires is some(last) { epoch_day(last) } else { ranks_in_day }
  expiry * ranks_in_day + days_since_year_0(term.earned_on)
}

spec fn days_since_year_0(date: Date) -> Int {
  claim 0 <= result < ranks_in_day

  epoch_day(date) + days_before_1970
}

// The lowest rank of leave that hasn't expired before `date`, and of leave that outlasts it.
pub spec fn usable_on(date: Date) -> Int {
  claim -ranks_in_day * ranks_in_day < result < ranks_in_day * ranks_in_day

  epoch_day(date) * ranks_in_day
}

pub spec fn outlasting(date: Date) -> Int { usable_on(date) + ranks_in_day }

pub spec fn held_from(held: [Held], rank: Int) -> Int {
  held.sum(each => if rank_of(each.term) >= rank { each.minutes } else { 0 })
}

pub spec fn opening_from(statement: Statement, rank: Int) -> Int {
  statement.portions.sum(each => if rank_of(each.term) >= rank { each.totals.opening } else { 0 })
    + min(statement.totals.opening, 0)
}

pub spec fn remaining_from(statement: Statement, rank: Int) -> Int {
  statement.portions.sum(each => if rank_of(each.term) >= rank { each.totals.remaining } else { 0 })
    + min(statement.totals.remaining, 0)
}

pub spec fn granted_from(day: Day, rank: Int) -> Int {
  grant = day.grant else return 0
  if rank_of(Term { earned_on: day.date, expires: grant.expires }) >= rank {
    grant.minutes
  } else {
    0
  }
}

// The whole balance at the end of a day, given how much of the morning's can be used that day, and
// how much outlasts it.
pub spec fn at_end_of(day: Day, usable: Int, lasting: Int, borrowing_limit: Int) -> Int {
  credited = usable + granted_from(day, usable_on(day.date))
  unspent = max(credited - day.vacation, min(credited, -borrowing_limit))
  lasts = max(lasting, 0) + granted_from(day, outlasting(day.date))
  unexpired = if day.ends_employment { unspent } else { min(unspent, lasts) }
  if day.carry_over_limit is some(limit) { min(unexpired, limit) } else { unexpired }
}

pub spec fn left_from(held: [Held], debt: Debt, days: [Day], rank: Int) -> Int {
  decreases days.size

  day = days.last() else return held_from(held, rank) - debt.owed
  earlier = days[..days.size - 1]
  usable = left_from(held, debt, earlier, usable_on(day.date))
  lasting = left_from(held, debt, earlier, outlasting(day.date))
  most = max(left_from(held, debt, earlier, rank), 0) + granted_from(day, rank)
  min(most, at_end_of(day, usable, lasting, debt.limit))
}

// How much of a day's vacation goes uncovered, given how much of the morning's balance can be used.
pub spec fn uncovered_part(day: Day, usable: Int, borrowing_limit: Int) -> Int {
  max(day.vacation - max(usable + granted_from(day, usable_on(day.date)) + borrowing_limit, 0), 0)
}

// The same for the day at `at`, after all the days before it.
pub spec fn uncovered_part_at(held: [Held], debt: Debt, days: [Day], at: Int) -> Int {
  day = days.get(at) else return 0
  uncovered_part(day, left_from(held, debt, days[..at], usable_on(day.date)), debt.limit)
}

pub spec fn takes_more(more: [Day], fewer: [Day]) -> Bool {
  ledger.only_differ_in_vacation(more, fewer)
    and every i, day in more { day.vacation >= fewer[i].vacation }
}

// More vacation never leaves more leave.
pub proof fn more_leaves_less(held: [Held], debt: Debt, more: [Day], fewer: [Day], rank: Int) {
  require takes_more(more, fewer) and Int.min_value() <= rank <= Int.max_value()
  decreases more.size

  claim left_from(held, debt, more, rank) <= left_from(held, debt, fewer, rank)

  if more.last() is some(day) {
    count = more.size - 1
    more_leaves_less(held, debt, more[..count], fewer[..count], rank)
    more_leaves_less(held, debt, more[..count], fewer[..count], usable_on(day.date))
    more_leaves_less(held, debt, more[..count], fewer[..count], outlasting(day.date))
  }
}

// Stopping after the `earlier` days, and going on from what was left, changes nothing.
pub proof fn resumes(
  held: [Held],
  debt: Debt,
  earlier: [Day],
  left: [Held],
  unpaid: Debt,
  later: [Day],
  rank: Int,
) {
  require unpaid.limit == debt.limit
  require every each: Int {
    held_from(left, each) - unpaid.owed == left_from(held, debt, earlier, each)
  }

  require Int.min_value() <= rank <= Int.max_value()
  decreases later.size

  claim left_from(left, unpaid, later, rank) == left_from(held, debt, earlier + later, rank)

  if later.last() is some(day) {
    rest = later[..later.size - 1]
    resumes(held, debt, earlier, left, unpaid, rest, rank)
    resumes(held, debt, earlier, left, unpaid, rest, usable_on(day.date))
    resumes(held, debt, earlier, left, unpaid, rest, outlasting(day.date))
  }
}

// What's owed once all of `days` have passed.
pub spec fn debt_left(held: [Held], debt: Debt, days: [Day]) -> Int {
  max(-left_from(held, debt, days, lowest_rank), 0)
}

// Without vacation, a debt only changes by what's credited.
pub proof fn only_repays(held: [Held], debt: Debt, days: [Day], count: Int) {
  require debt.owed == 0 or every each in held { each.minutes == 0 }
  require 0 <= count <= days.size and every i in count..days.size { days[i].vacation == 0 }
  decreases days.size

  claim debt_left(held, debt, days) == max(
    debt_left(held, debt, days[..count]) - days[count..].sum(day => day.grant?.minutes else 0),
    0,
  )

  if count < days.size { only_repays(held, debt, days[..days.size - 1], count) }
}

// Two balances that agree from every rank on have the same leave of each term.
pub proof fn ranks_settle_terms(before: Statement, after: Statement) {
  require before.adds_up() and after.adds_up()
  require every rank: Int { opening_from(after, rank) == remaining_from(before, rank) }

  claim after.opens_with(before)

  prove opening_from(after, lowest_rank) == after.totals.opening
  prove every term: Term {
    after.portions.sum(each => if each.term == term { each.totals.opening } else { 0 })
      == before.portions.sum(each => if each.term == term { each.totals.remaining } else { 0 })
  } by {
    term_is_one_rank(after, term)
    term_is_one_rank(before, term)
  }
}

proof fn term_is_one_rank(statement: Statement, term: Term) {
  spec rank = rank_of(term)

  claim statement.portions.sum(each => if each.term == term { each.totals.opening } else { 0 })
    == opening_from(statement, rank) - opening_from(statement, rank + 1)
  claim statement.portions.sum(each => if each.term == term { each.totals.remaining } else { 0 })
    == remaining_from(statement, rank) - remaining_from(statement, rank + 1)

  prove every each in statement.portions { (each.term == term) == (rank_of(each.term) == rank) }
}
