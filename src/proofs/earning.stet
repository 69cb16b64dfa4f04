// Lemmas that compare two calls of `ledger_days`.

part of earning

pub proof fn ignores_vacations(policy: Policy, a: History, b: History, through: Date) {
  require a.only_differs_in_vacations(b)

  claim if ledger_days(policy, a, through) returns in_a
      and ledger_days(policy, b, through) returns in_b {
    ledger.only_differ_in_vacation(in_a, in_b)
  }

  horizon = through.plus_days(366) else end_of_calendar
  calendar.ignores_vacations(a, b, horizon)
}
