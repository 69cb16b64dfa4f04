// Lemmas about a statement's running balance and its shortfalls.

part of statement

// A day ends with the balance of its last line, or of the last one before it.
pub proof fn Statement.balance_stands(self, date: Date, count: Int) {
  require @lines_explain_totals() and 0 <= count <= @lines.size
  require every i, line in @lines { (line.date <= date) == (i < count) }

  claim @balance_after(date) == @balance_before(count)

  @changes_add_up(count)
  prove @lines[..count].sum(line => if line.date <= date { line.change() } else { 0 })
    == @lines[..count].sum(line => line.change())
}

proof fn Statement.changes_add_up(self, count: Int) {
  require @lines_explain_totals() and 0 <= count <= @lines.size
  decreases count

  claim @balance_before(count) == @totals.opening + @lines[..count].sum(line => line.change())

  if count > 0 { @changes_add_up(count - 1) }
}

// A day has just its own shortfall uncovered, or nothing if it isn't listed.
pub proof fn Statement.shortfalls_stand(self) {
  require @shortfalls_are_in_order()

  claim every short in @shortfalls { @uncovered_on(short.date) == short.minutes }
  claim every date: Date {
    @uncovered_on(date) == 0 or any short in @shortfalls { short.date == date }
  }
}

// If no day is shorter than in `other`, then nor are the first `count` short days together.
pub proof fn Statement.shortfalls_stay_within(self, other: Statement, count: Int) {
  require @shortfalls_are_in_order() and other.shortfalls_are_in_order()
  require every short in @shortfalls { short.minutes <= other.uncovered_on(short.date) }
  require 1 <= count <= @shortfalls.size
  decreases count

  claim @shortfalls[..count].sum(short => short.minutes)
    <= other.uncovered_by(@shortfalls[count - 1].date)

  if count > 1 { @shortfalls_stay_within(other, count - 1) }
}

// Two statements with the same shortfalls on all other days only differ in those of these `days`.
pub proof fn Statement.only_differs_during(self, other: Statement, days: Period) {
  require @shortfalls_are_in_order() and other.shortfalls_are_in_order()
  require every date: Date {
    days.has(date) or @uncovered_on(date) == other.uncovered_on(date)
  }

  claim @shortfalls.sum(short => short.minutes) - @uncovered_during(days)
    == other.shortfalls.sum(short => short.minutes) - other.uncovered_during(days)

  @shortfalls_stand()
  other.shortfalls_stand()
  ours = @shortfalls.filter(short => not days.has(short.date))
  theirs = other.shortfalls.filter(short => not days.has(short.date))
  prove every short in @shortfalls { days.has(short.date) or other.shortfalls.has(short) }
  prove every short in other.shortfalls { days.has(short.date) or @shortfalls.has(short) }
  same_members_sorted(ours, theirs, (a, b) => a.date < b.date)
  prove ours.sum(short => short.minutes)
    == @shortfalls.sum(short => short.minutes) - @uncovered_during(days)
  prove theirs.sum(short => short.minutes)
    == other.shortfalls.sum(short => short.minutes) - other.uncovered_during(days)
}

pub spec fn Statement.uncovered_by(self, date: Date) -> Int {
  @shortfalls.sum(short => if short.date <= date { short.minutes } else { 0 })
}
