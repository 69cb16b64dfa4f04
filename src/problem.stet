import time { Date }
import ./history { History, Vacation }
import ./policy { Policy }

// Why there's no answer: the records contradict each other, or leave out something that's needed.
// A new case goes last, since callers in C rely on the others' numbers.
pub type Problem =
  | left_before_hired
  | no_hours_when_hired
  | conflicting_hours(Date)
  | no_first_allowance
  | conflicting_allowances(Size)
  | opening_outside_employment
  // These two hold an index into the opening balance's list.
  | opening_not_yet_earned(Size)
  | opening_already_expired(Size)
  | before_opening(Date)
  | request_outside_employment
  | already_on_vacation(Date)
  | opening_owes_and_holds
  // This holds the request's first working day.
  | request_during_absence(Date)

Problem is Shown {
  fn text(self) -> Text {
    match self {
      :left_before_hired => "the last day of employment is before the hire date"
      :no_hours_when_hired => "no working hours are in force on the hire date"
      :conflicting_hours(date) => "two different sets of working hours begin on {date}"
      :no_first_allowance => "the policy has no allowance that applies after 0 months"
      :conflicting_allowances(months) => "two different allowances apply after {months} months"
      :opening_outside_employment => "the opening balance is dated outside the employment"
      :opening_not_yet_earned(index) =>
        "opening portion {index + 1} wasn't earned before the opening date"
      :opening_already_expired(index) =>
        "opening portion {index + 1} expired before the opening date"
      :before_opening(date) => "the balance isn't known before {date}"
      :request_outside_employment => "the request has days outside the employment"
      :already_on_vacation(date) => "the request overlaps an approved vacation on {date}"
      :opening_owes_and_holds => "the opening balance both owes and holds leave"
      :request_during_absence(date) =>
        "every working day of the request is in an absence, from {date}"
    }
  }
}

// Whether this really is wrong with these records, for a statement that begins on `first`.
pub spec fn Problem.is_in_records(self, policy: Policy, history: History, first: Date) -> Bool {
  @is_in_policy(policy) or @is_in_employment(history) or @is_in_opening(history, first)
}

pub spec fn Problem.is_in_policy(self, policy: Policy) -> Bool {
  steps = policy.allowances
  match self {
    :no_first_allowance => every step in steps { step.after_months != 0 }
    :conflicting_allowances(months) => any a in steps {
      any b in steps {
        a.after_months == months == b.after_months and a.minutes != b.minutes
      }
    }
    else => false
  }
}

pub spec fn Problem.is_in_employment(self, history: History) -> Bool {
  match self {
    :left_before_hired => history.last_day is some(last) and last < history.hired
    :no_hours_when_hired => every hours in history.hours { hours.from > history.hired }
    :conflicting_hours(date) => any a in history.hours {
      any b in history.hours { a.from == date == b.from and a.week != b.week }
    }
    else => false
  }
}

pub spec fn Problem.is_in_opening(self, history: History, first: Date) -> Bool {
  opening = history.opening else return false
  match self {
    :opening_outside_employment => not history.is_employed_on(opening.date)
    :opening_not_yet_earned(index) =>
      opening.held.get(index) is some(held) and held.term.earned_on >= opening.date
    :opening_already_expired(index) =>
      opening.held.get(index)?.term.expires is some(last) and last < opening.date
    :opening_owes_and_holds => opening.owed > 0 and any held in opening.held { held.minutes > 0 }
    :before_opening(date) => date == opening.date and first < date
    else => false
  }
}

pub spec fn Problem.is_in_request(self, history: History, request: Vacation) -> Bool {
  match self {
    :request_outside_employment => not history.is_employed_on(request.period.first)
      or not history.is_employed_on(request.period.last)
    :already_on_vacation(date) =>
      history.vacation_on(date) + history.cost_on(request, date) > history.due_on(date)
    :request_during_absence(date) => history.is_absent_throughout(request.period)
      and history.is_first_working_day(date, request.period)
    else => false
  }
}
