// A small personnel system. It prints one employee's statement for 2027 or, given two dates, its
// verdict on a vacation between them.
#include "leave.h"
#include <stdio.h>

// The library reads a list in place, and keeps nothing after the call.
#define LIST(array) {.data = (array), .size = sizeof(array) / sizeof *(array)}

enum { ANSWERED, REFUSED, NO_ANSWER };

// 25 days of 8 hours a year, and 30 after five years. Up to 5 days carry over, until March 31.
static leave_Allowance allowances[] = {
    {.after_months = 0, .minutes = 25 * 480},
    {.after_months = 60, .minutes = 30 * 480},
};

static const leave_Policy policy = {
    .full_time_week = 5 * 480,
    .allowances = LIST(allowances),
    .year = {.kind = leave_LeaveYear_from_date, .from_date = {.month = 1, .day = 1}},
    .earning = leave_Earning_monthly,
    .carry_over_months = {.is_some = true, .value = 3},
    .carry_over_limit = {.is_some = true, .value = 5 * 480},
};

// She goes down to four days a week in May, and takes November off unpaid.
static leave_Hours hours[] = {
    {.from = {2026, 9, 1}, .week = {{480, 480, 480, 480, 480, 0, 0}}},
    {.from = {2027, 5, 1}, .week = {{480, 480, 480, 480, 0, 0, 0}}},
};

static leave_Absence absences[] = {{.period = {{2027, 11, 1}, {2027, 11, 30}}, .earns_leave = false}};
static leave_Date holidays[] = {{2027, 1, 1}, {2027, 3, 26}, {2027, 3, 29}};

static leave_Vacation vacations[] = {
    {.period = {{2027, 2, 15}, {2027, 2, 17}}},
    {.period = {{2027, 8, 2}, {2027, 8, 19}}},
};

static const leave_History history = {
    .hired = {2026, 9, 1},
    .hours = LIST(hours),
    .absences = LIST(absences),
    .vacations = LIST(vacations),
    .holidays = LIST(holidays),
};

// The library's text has no zero byte after it.
static void print_and_drop(FILE *file, leave_Text text, const char *end) {
  fwrite(text.data, 1, text.size, file);
  fputs(end, file);
  leave_drop_Text(&text);
}

// A value that can't exist, such as February 30, stops a call. Outside leave_TRY, it would abort the
// whole process.
static int report_stop(void) {
  fprintf(stderr, "%s\n", leave_stopped());
  return NO_ANSWER;
}

static int report_problem(const leave_Problem *problem) {
  print_and_drop(stderr, leave_problem_text(problem), "\n");
  return NO_ANSWER;
}

static int show_statement(const leave_Period *period) {
  leave_StatementOrProblem result;
  if (leave_TRY(NULL, result = leave_explain(&policy, &history, period)) != leave_RETURNED) {
    return report_stop();
  }
  if (result.kind == leave_StatementOrProblem_failed) return report_problem(&result.failed);

  print_and_drop(stdout, leave_statement_text(&result.ok), "");
  leave_drop_Statement(&result.ok);
  return ANSWERED;
}

static int show_verdict(const leave_Vacation *request) {
  leave_AssessmentOrProblem result;
  if (leave_TRY(NULL, result = leave_assess(&policy, &history, request)) != leave_RETURNED) {
    return report_stop();
  }
  if (result.kind == leave_AssessmentOrProblem_failed) return report_problem(&result.failed);

  bool is_yes = result.ok.verdict.kind == leave_Verdict_covered ||
                result.ok.verdict.kind == leave_Verdict_covered_by_borrowing ||
                result.ok.verdict.kind == leave_Verdict_nearly_covered;
  print_and_drop(stdout, leave_verdict_text(&result.ok.verdict), "\n");
  leave_drop_Assessment(&result.ok);
  return is_yes ? ANSWERED : REFUSED;
}

static bool read_date(const char *text, leave_Date *date) {
  int year, month, day;
  char extra;
  if (sscanf(text, "%4d-%2d-%2d%c", &year, &month, &day, &extra) != 3) return false;
  *date = (leave_Date){.year = year, .month = month, .day = day};
  return true;
}

int main(int argc, char **argv) {
  if (argc == 1) return show_statement(&(leave_Period){.first = {2027, 1, 1}, .last = {2027, 12, 31}});

  leave_Period period;
  if (argc != 3 || !read_date(argv[1], &period.first) || !read_date(argv[2], &period.last)) {
    fputs("usage: demo [YYYY-MM-DD YYYY-MM-DD]\n", stderr);
    return NO_ANSWER;
  }
  return show_verdict(&(leave_Vacation){.period = period});
}
