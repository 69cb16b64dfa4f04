// Lemmas about a statement's running balance.

part of statement

// A day ends with the balance of its last line, or of the last one before it.
pub proof fn Statement.balance_stands(self, date: Date, count: Int) {
  require @lines_explain_totals() and 0 <= count <= @lines.size
  require every i, line in @lines { (line.date <= date) == (i < count) }

  claim @balance_after(date) == @balance_before(count)

  @changes_add_up(count)
  prove @lines[..count].sum(line => if line.date <= date { line.change() } else { 0 })
    == @lines[..count].sum(line => line.change())
}

proof fn Statement.changes_add_up(self, count: Int) {
  require @lines_explain_totals() and 0 <= count <= @lines.size
  decreases count

  claim @balance_before(count) == @totals.opening + @lines[..count].sum(line => line.change())

  if count > 0 { @changes_add_up(count - 1) }
}
