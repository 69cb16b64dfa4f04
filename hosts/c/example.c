// The example in README.md. It prints a new employee's statement for her first two months.
#include "leave.h"
#include <stdio.h>

int main(void) {
  // 25 days of 8 hours in a calendar year, credited monthly. They last until March 31.
  leave_Allowance allowance = {.after_months = 0, .minutes = 25 * 480};
  leave_Policy policy = {
      .full_time_week = 5 * 480,
      .allowances = {.data = &allowance, .size = 1},
      .year = {.kind = leave_LeaveYear_from_date, .from_date = {.month = 1, .day = 1}},
      .earning = leave_Earning_monthly,
      .carry_over_months = {.is_some = true, .value = 3},
  };

  // She works from Monday to Friday, and takes two days off in February.
  leave_Hours hours = {.from = {2027, 1, 1}, .week = {{480, 480, 480, 480, 480, 0, 0}}};
  leave_Vacation vacation = {.period = {{2027, 2, 15}, {2027, 2, 16}}};
  leave_History history = {
      .hired = {2027, 1, 1},
      .hours = {.data = &hours, .size = 1},
      .vacations = {.data = &vacation, .size = 1},
  };

  leave_Period period = {.first = {2027, 1, 1}, .last = {2027, 2, 28}};
  leave_StatementOrProblem result;
  if (leave_TRY(NULL, result = leave_explain(&policy, &history, &period)) != leave_RETURNED) {
    fprintf(stderr, "%s\n", leave_stopped());
    return 1;
  }

  bool is_ok = result.kind == leave_StatementOrProblem_ok;
  leave_Text text = is_ok ? leave_statement_text(&result.ok) : leave_problem_text(&result.failed);
  fwrite(text.data, 1, text.size, stdout);  // The text has no zero byte after it.
  leave_drop_Text(&text);
  if (is_ok) leave_drop_Statement(&result.ok);
  return is_ok ? 0 : 1;
}
