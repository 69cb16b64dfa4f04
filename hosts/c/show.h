// What demo.c and borrowing.c share: making a call safely, printing its answer and freeing it.
#pragma once
#include "leave.h"
#include <stdio.h>

// How a call ended. These are also the demo's exit codes.
typedef enum { ANSWERED, REFUSED, NO_ANSWER } Outcome;

// All three of these verdicts mean yes.
static inline bool is_yes(const leave_Verdict *verdict) {
  return verdict->kind == leave_Verdict_covered ||
         verdict->kind == leave_Verdict_covered_by_borrowing ||
         verdict->kind == leave_Verdict_nearly_covered;
}

// The library's text has no zero byte after it.
static inline void print_and_drop(FILE *file, leave_Text text, const char *end) {
  fwrite(text.data, 1, text.size, file);
  fputs(end, file);
  leave_drop_Text(&text);
}

// A value that can't exist, such as February 30, stops a call. Outside leave_TRY, it would abort the
// whole process.
static inline Outcome report_stop(void) {
  fprintf(stderr, "%s\n", leave_stopped());
  return NO_ANSWER;
}

static inline Outcome report_problem(const leave_Problem *problem) {
  print_and_drop(stderr, leave_problem_text(problem), "\n");
  return NO_ANSWER;
}

static inline Outcome show_statement(const leave_Policy *policy, const leave_History *history,
                                     const leave_Period *period) {
  leave_StatementOrProblem result;
  if (leave_TRY(NULL, result = leave_explain(policy, history, period)) != leave_RETURNED) {
    return report_stop();
  }
  if (result.kind == leave_StatementOrProblem_failed) return report_problem(&result.failed);

  print_and_drop(stdout, leave_statement_text(&result.ok), "");
  leave_drop_Statement(&result.ok);
  return ANSWERED;
}

// Returns ANSWERED for a yes, and REFUSED for any other verdict.
static inline Outcome show_verdict(const leave_Policy *policy, const leave_History *history,
                                   const leave_Vacation *request) {
  leave_AssessmentOrProblem result;
  if (leave_TRY(NULL, result = leave_assess(policy, history, request)) != leave_RETURNED) {
    return report_stop();
  }
  if (result.kind == leave_AssessmentOrProblem_failed) return report_problem(&result.failed);

  Outcome outcome = is_yes(&result.ok.verdict) ? ANSWERED : REFUSED;
  print_and_drop(stdout, leave_verdict_text(&result.ok.verdict), "\n");
  leave_drop_Assessment(&result.ok);
  return outcome;
}
