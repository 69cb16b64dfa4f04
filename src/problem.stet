import time { Date }

// Why there's no answer: the records contradict each other, or leave out something that's needed.
pub type Problem =
  | left_before_hired
  | no_hours_when_hired
  | conflicting_hours(Date)
  | no_first_allowance
  | conflicting_allowances(Size)
  | opening_outside_employment
  // These two hold an index into the opening balance's list.
  | opening_not_yet_earned(Size)
  | opening_already_expired(Size)
  | before_opening(Date)
  | request_outside_employment
  | already_on_vacation(Date)

Problem is Shown {
  fn text(self) -> Text {
    match self {
      :left_before_hired => "the last day of employment is before the hire date"
      :no_hours_when_hired => "no working hours are in force on the hire date"
      :conflicting_hours(date) => "two different sets of working hours begin on {date}"
      :no_first_allowance => "the policy has no allowance that applies after 0 months"
      :conflicting_allowances(months) => "two different allowances apply after {months} months"
      :opening_outside_employment => "the opening balance is dated outside the employment"
      :opening_not_yet_earned(index) =>
        "opening portion {index + 1} wasn't earned before the opening date"
      :opening_already_expired(index) =>
        "opening portion {index + 1} expired before the opening date"
      :before_opening(date) => "the balance isn't known before {date}"
      :request_outside_employment => "the request has days outside the employment"
      :already_on_vacation(date) => "the request overlaps an approved vacation on {date}"
    }
  }
}
