// A new employee asks for leave that she hasn't earned yet. This assesses each of her requests,
// approves those that are covered, and prints her statement.
#include "leave.h"
#include <stdio.h>

static leave_Allowance allowance = {.after_months = 0, .minutes = 25 * 480};

// Leave is credited monthly, and up to 5 days of it may be owed.
static const leave_Policy policy = {
    .full_time_week = 5 * 480,
    .allowances = {.data = &allowance, .size = 1},
    .year = {.kind = leave_LeaveYear_from_date, .from_date = {.month = 1, .day = 1}},
    .earning = leave_Earning_monthly,
    .carry_over_months = {.is_some = true, .value = 3},
    .borrowing_limit = 5 * 480,
};

enum { REQUESTS = 3 };

static const leave_Vacation requests[REQUESTS] = {
    {.period = {{2027, 2, 15}, {2027, 2, 19}}},  // This borrows, and is repaid by March 31.
    {.period = {{2027, 2, 22}, {2027, 2, 24}}},  // This would take her debt over the limit.
    {.period = {{2027, 3, 22}, {2027, 3, 23}}},  // She would leave before this is repaid.
};

static leave_Hours hours = {.from = {2027, 1, 1}, .week = {{480, 480, 480, 480, 480, 0, 0}}};
static leave_Vacation approved[REQUESTS];

static leave_History history = {
    .hired = {2027, 1, 1},
    .last_day = {.is_some = true, .value = {2027, 3, 31}},
    .hours = {.data = &hours, .size = 1},
    .vacations = {.data = approved, .size = 0},
};

// The library's text has no zero byte after it.
static void print_and_drop(FILE *file, leave_Text text, const char *end) {
  fwrite(text.data, 1, text.size, file);
  fputs(end, file);
  leave_drop_Text(&text);
}

static bool report_stop(void) {
  fprintf(stderr, "%s\n", leave_stopped());
  return false;
}

static bool report_problem(const leave_Problem *problem) {
  print_and_drop(stderr, leave_problem_text(problem), "\n");
  return false;
}

static bool answer_request(const leave_Vacation *request) {
  leave_AssessmentOrProblem result;
  if (leave_TRY(NULL, result = leave_assess(&policy, &history, request)) != leave_RETURNED) {
    return report_stop();
  }
  if (result.kind == leave_AssessmentOrProblem_failed) return report_problem(&result.failed);

  // All three of these verdicts mean yes.
  if (result.ok.verdict.kind == leave_Verdict_covered ||
      result.ok.verdict.kind == leave_Verdict_covered_by_borrowing ||
      result.ok.verdict.kind == leave_Verdict_nearly_covered) {
    approved[history.vacations.size++] = *request;
  }
  print_and_drop(stdout, leave_verdict_text(&result.ok.verdict), "\n");
  leave_drop_Assessment(&result.ok);
  return true;
}

static bool show_statement(const leave_Period *period) {
  leave_StatementOrProblem result;
  if (leave_TRY(NULL, result = leave_explain(&policy, &history, period)) != leave_RETURNED) {
    return report_stop();
  }
  if (result.kind == leave_StatementOrProblem_failed) return report_problem(&result.failed);

  print_and_drop(stdout, leave_statement_text(&result.ok), "");
  leave_drop_Statement(&result.ok);
  return true;
}

int main(void) {
  for (int i = 0; i < REQUESTS; i++) {
    if (!answer_request(&requests[i])) return 1;
  }
  putchar('\n');
  return show_statement(&(leave_Period){.first = {2027, 1, 1}, .last = {2027, 2, 28}}) ? 0 : 1;
}
