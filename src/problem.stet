import time { Date }

// Why there's no answer: the records contradict each other, or leave out something that's needed.
pub type Problem =
  | left_before_hired
  | no_hours_when_hired
  | conflicting_hours(Date)
  | no_first_allowance
  | conflicting_allowances(Size)

Problem is Shown {
  fn text(self) -> Text {
    match self {
      :left_before_hired => "the last day of employment is before the hire date"
      :no_hours_when_hired => "no working hours are in force on the hire date"
      :conflicting_hours(date) => "two different sets of working hours begin on {date}"
      :no_first_allowance => "the policy has no allowance that applies after 0 months"
      :conflicting_allowances(months) => "two different allowances apply after {months} months"
    }
  }
}
