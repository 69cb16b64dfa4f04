// Lemmas that compare two calls of `ledger_days`.

part of earning

pub proof fn ignores_vacations(policy: Policy, a: History, b: History, through: Date) {
  require a.only_differs_in_vacations(b)

  claim if ledger_days(policy, a, through) returns in_a
      and ledger_days(policy, b, through) returns in_b {
    ledger.only_differ_in_vacation(in_a, in_b)
  }

  calendar.ignores_vacations(a, b, horizon(through))
}

pub proof fn goes_by_work(policy: Policy, a: History, b: History, through: Date) {
  require a.works_like(b)

  claim if ledger_days(policy, a, through) returns in_a
      and ledger_days(policy, b, through) returns in_b {
    in_a == in_b
  }

  calendar.goes_by_work(a, b, horizon(through))
}

// Looking further ahead doesn't change what happens on the earlier days.
pub proof fn only_adds_days(policy: Policy, history: History, sooner: Date, later: Date) {
  require sooner <= later

  claim if ledger_days(policy, history, sooner) returns short
      and ledger_days(policy, history, later) returns long {
    short.size <= long.size and short == long[..short.size]
  }

  count = max(0, epoch_day(history.last_change_by(sooner)) - epoch_day(history.hired) + 1)
  if Rules.new(policy, history.hired, history.last_day) returns rules
      and calendar.work_days(history, horizon(sooner)) returns some_work
      and calendar.work_days(history, horizon(later)) returns more_work
      and rules.apply_to_years(some_work) returns some_days
      and rules.apply_to_years(more_work) returns more_days {
    prove some_work.size <= more_work.size and some_work == more_work[..some_work.size]
    if some_work.size < more_work.size and count > 0 {
      last = some_work[some_work.size - 1].date
      rules.months.year_is_over(sooner, last)
      rules.same_years(some_work, more_work, some_days, more_days, 0, count)
    }

    prove every i in 0..count { some_days[i] == more_days[i] }
    if ledger_days(policy, history, sooner) returns short
        and ledger_days(policy, history, later) returns long {
      prove short.size == count and count <= long.size
      prove every i, day in long { day == Day { ..more_days[i], vacation: day.vacation } }

      // These steps keep the proof quick.
      prove every i, day in short { day == Day { ..some_days[i], vacation: day.vacation } }
      prove every i, day in short { day.vacation == long[i].vacation }
      prove every i, day in short { day == long[i] }
    }
  }
}

proof fn credits_only_grow(
  policy: Policy,
  history: History,
  date: Date,
  sooner: Date,
  later: Date,
) {
  require sooner <= later

  claim if ledger_days(policy, history, sooner) returns short
      and ledger_days(policy, history, later) returns long {
    credited_after(short, date) <= credited_after(long, date)
  }

  only_adds_days(policy, history, sooner, later)
}

pub proof fn credits_ignore_vacations(a: [Day], b: [Day], date: Date) {
  require ledger.only_differ_in_vacation(a, b)
  decreases a.size

  claim credited_after(a, date) == credited_after(b, date)

  if a.size > 0 {
    credits_ignore_vacations(a[..a.size - 1], b[..b.size - 1], date)
  }
}

spec fn Rules.only_limits_year_ends(self, days: [Day]) -> Bool {
  every day in days {
    day.carry_over_limit is none
      or day.carry_over_limit == @carry_over_limit
        and @months.year_start.follows(day.date)
        and day.date != @leaves_on
  }
}

spec fn Rules.year_of(self, day: WorkDay) -> Int { @months.last_in_year(day.date) }

spec fn Rules.is_between_years(self, work: [WorkDay], at: Int) -> Bool {
  at <= 0 or at >= work.size or @year_of(work[at - 1]) != @year_of(work[at])
}

spec fn Rules.is_year(self, work: [WorkDay], start: Int, end: Int) -> Bool {
  0 <= start < end <= work.size
    and @is_between_years(work, start)
    and @is_between_years(work, end)
    and every i in start..end { @year_of(work[i]) == @year_of(work[start]) }
}

// Whether each leave year that `days` reaches into was worked out from that year's work alone.
spec fn Rules.goes_by_years(self, days: [Day], work: [WorkDay]) -> Bool {
  every start in 0..days.size {
    every end in 0..=work.size {
      if @is_year(work, start, end) {
        end <= days.size
          and @apply_to(work[start..end]) returns _
          and days[start..end] == @apply_to(work[start..end])
      }
    }
  }
}

proof fn Rules.first_year(self, work: [WorkDay]) {
  spec years = work.chunks_by(day => @months.last_in_year(day.date))

  require work.size > 0

  claim @is_year(work, 0, years[0].size) and years[0] == work[..years[0].size]
  claim years[1..] == work[years[0].size..].chunks_by(day => @months.last_in_year(day.date))
}

// If `some_work` goes on past the year of its first `count` days, more work doesn't change those.
proof fn Rules.same_years(
  self,
  some_work: [WorkDay],
  more_work: [WorkDay],
  some_days: [Day],
  more_days: [Day],
  start: Int,
  count: Int,
) {
  require 0 <= start < count <= some_work.size <= more_work.size
  require some_work == more_work[..some_work.size] and @is_between_years(some_work, start)
  require some_days.size == some_work.size and @goes_by_years(some_days, some_work)
  require more_days.size == more_work.size and @goes_by_years(more_days, more_work)
  require @year_of(some_work[count - 1]) != @year_of(some_work[some_work.size - 1])
  decreases count - start

  claim every i in start..count { some_days[i] == more_days[i] }

  end = start + some_work[start..].chunks_by(day => @months.last_in_year(day.date))[0].size
  prove @is_year(some_work, start, end) and end < some_work.size
  prove @is_year(more_work, start, end)
  prove some_work[start..end] == more_work[start..end]
  prove some_days[start..end] == more_days[start..end]
  if end < count {
    @same_years(some_work, more_work, some_days, more_days, end, count)
  }
}
