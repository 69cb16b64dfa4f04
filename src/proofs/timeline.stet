// Lemmas about timelines.

part of timeline

pub proof fn Timeline.charges_each_day(self, history: History, statement: Statement) {
  spec first = max(@period.first, history.hired)
  spec last = history.last_change_by(@period.last)

  require ledger.has_each_date(@days, first, last) and ledger.shows_vacation_of(statement, @days)
  require every day in @days { day.vacation == history.vacation_on(day.date) }

  claim every date: Date {
    if @period.has(date) { statement.vacation_on(date) == history.vacation_on(date) }
  }

  prove every date: Date {
    if first <= date <= last { statement.vacation_on(date) == history.vacation_on(date) }
  } by {
    prove @days[epoch_day(date) - epoch_day(first)].date == date
  }
}
