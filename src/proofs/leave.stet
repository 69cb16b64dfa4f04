// Lemmas for the claims in leave.stet and laws.stet.

part of leave

proof fn has_laid_out_days(policy: Policy, history: History, period: Period) {
  claim if explain(policy, history, period) returns _ {
    earning.ledger_days(policy, history, period.last) returns _
  }
}

proof fn only_repays_after(policy: Policy, history: History, period: Period, final: Period) {
  require history.last_day == final.last
  require every each in history.vacations { each.period.last <= period.last }

  claim if explain(policy, history, period) returns before
      and explain(policy, history, final) returns after
      and earning.ledger_days(policy, history, final.last) returns all {
    after.owed_at_end() == max(before.owed_at_end() - earning.credited_after(all, period.last), 0)
  }

  timeline.only_repays_after(policy, history, period, final)
}
