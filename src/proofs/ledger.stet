// Terms and lemmas for the claims in ledger.stet.

part of ledger

// Whether this has just so much more earned leave and vacation than `before`.
spec fn Ledger.has_added(self, before: Ledger, earned: Int, vacation: Int) -> Bool {
  @statement.period == before.statement.period
    and @borrowing_limit == before.borrowing_limit
    and @statement.totals.opening == before.statement.totals.opening
    and @statement.totals.earned == before.statement.totals.earned + earned
    and vacation_in(@statement) == vacation_in(before.statement) + vacation
    and (every rank: Int {
      opening_from(@statement, rank) == opening_from(before.statement, rank)
    })
    and every date: Date {
      @statement.vacation_on(date)
        == before.statement.vacation_on(date) + if date == @today { vacation } else { 0 }
    }
}

// Whether the only shortfall since `before` is today's, of these minutes.
spec fn Ledger.has_fallen_short(self, before: Ledger, minutes: Int) -> Bool {
  every date: Date {
    @statement.uncovered_on(date)
      == before.statement.uncovered_on(date) + if date == @today { minutes } else { 0 }
  }
}

// Whether all that's been forfeited since `before` was over `limit`, and went today.
spec fn Ledger.only_forfeits_over(self, before: Ledger, limit: Int?) -> Bool {
  every line in @statement.lines {
    line.kind is not :forfeited
      or before.statement.lines.has(line)
      or line.date == @today and line.keeps_to_limit(limit)
  }
}

spec fn Ledger.left_from(self, rank: Int) -> Int { remaining_from(@statement, rank) }

// Whether all that has gone since `before` was the leave that's first in the order of spending.
spec fn Ledger.keeps_the_last_of(self, before: Ledger) -> Bool {
  @balance() <= before.balance()
    and every rank: Int { @left_from(rank) == min(before.left_from(rank), @balance()) }
}

spec fn Ledger.has_no_shortfall_from(self, date: Date) -> Bool {
  every short in @statement.shortfalls { short.date < date }
}

spec fn Ledger.has_lost_nothing_today(self) -> Bool {
  every line in @statement.lines { line.date < @today or not line.is_loss() }
}

spec fn is_deducted(before: Totals, after: Totals, kind: LineKind, minutes: Int) -> Bool {
  used = if kind is :used { minutes } else { 0 }
  after.opening == before.opening
    and after.earned == before.earned
    and after.used == before.used + used
    and after.expired == before.expired + minutes - used
    and after.remaining == before.remaining - minutes
    and after.remaining >= 0
    and after.borrowed == before.borrowed
    and after.repaid == before.repaid
}

// Whether `after` has one more line, whose minutes came out of the totals and the portion `at`.
spec fn is_drawn(before: Statement, after: Statement, at: Int, line: Line) -> Bool {
  after.lines == before.lines + [line]
    and line.kind is :used | :expired | :forfeited
    and line.minutes > 0
    and line.balance == after.totals.remaining
    and 0 <= at < before.portions.size
    and after.portions.size == before.portions.size
    and after.portions == before.portions.with_item_at(at, after.portions[at])
    and after.portions[at].term == before.portions[at].term
    and line.term == before.portions[at].term
    and is_deducted(before.totals, after.totals, line.kind, line.minutes)
    and is_deducted(before.portions[at].totals, after.portions[at].totals, line.kind, line.minutes)
}

// These sums are too slow to prove among all of a ledger's other claims.
proof fn still_adds_up(before: Statement, after: Statement, at: Int, line: Line) {
  require is_drawn(before, after, at, line)

  claim if before.adds_up() { after.adds_up() }
  claim if before.lines_explain_totals() { after.lines_explain_totals() }
  claim if before.lines_explain_portions() { after.lines_explain_portions() }
}

proof fn has_next_if_in_credit(statement: Statement, next: Int) {
  require statement.adds_up() and next >= 0
  require every i, portion in statement.portions { (portion.totals.remaining > 0) == (i >= next) }

  claim (next < statement.portions.size) == (statement.totals.remaining > 0)
}

pub proof fn each_is_within_sum(portions: [Portion]) {
  require every portion in portions { portion.totals.remaining >= 0 }

  claim every portion in portions {
    portion.totals.remaining <= portions.sum(each => each.totals.remaining)
  }
}

// The whole balance is at the next portion's rank or later, and that portion is before any later
// rank.
proof fn Ledger.splits_at_next(self) {
  claim every rank: Int {
    if @statement.portions.get(@next) is some(next) and rank_of(next.term) < rank {
      0 <= @left_from(rank) <= @balance() - next.totals.remaining
    } else {
      @left_from(rank) == @balance()
    }
  }

  prove every rank: Int {
    if @statement.portions.get(@next) is some(next) and rank_of(next.term) < rank {
      0 <= @left_from(rank) <= @balance() - next.totals.remaining
    } else {
      @left_from(rank) == @balance()
    }
  } by {
    @splits_at(rank)
  }
}

proof fn Ledger.splits_at(self, rank: Int) {
  claim if @statement.portions.get(@next) is some(next) and rank_of(next.term) < rank {
    0 <= @left_from(rank) <= @balance() - next.totals.remaining
  } else {
    @left_from(rank) == @balance()
  }

  if @statement.portions.get(@next) is some(next) and rank_of(next.term) < rank {
    sum_without(@statement.portions, @next, each => each.totals.remaining)
    sum_without(@statement.portions, @next, each => if rank_of(each.term) >= rank {
      each.totals.remaining
    } else {
      0
    })

    sum_le(
      @statement.portions.without(@next),
      each => if rank_of(each.term) >= rank { each.totals.remaining } else { 0 },
      each => each.totals.remaining,
    )
  } else {
    prove every i in @next..@statement.portions.size {
      rank_of(@statement.portions[i].term) >= rank
    } by {
      ranks_follow_the_order(@statement.portions[@next].term, @statement.portions[i].term)
    }

    sum_same(
      @statement.portions,
      each => if rank_of(each.term) >= rank { each.totals.remaining } else { 0 },
      each => each.totals.remaining,
    )
  }
}

proof fn ranks_follow_the_order(a: Term, b: Term) {
  claim (rank_of(b) < rank_of(a)) == (expires_before(b, a) or is_older_twin(b, a))
}
