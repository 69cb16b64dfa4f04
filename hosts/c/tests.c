// Tests what only a caller in C can see: the structs, values that Stet couldn't make, memory, threads
// and the longest history that there can be.
#undef NDEBUG
#include "leave.h"
#include <assert.h>
#include <pthread.h>
#include <stdlib.h>
#include <string.h>

// Works 8 hours on all seven days, and earns 1,000 minutes a month that never expire.
static leave_Allowance allowance = {.after_months = 0, .minutes = 12000};
static leave_Hours every_day = {.from = {0, 1, 1}, .week = {{480, 480, 480, 480, 480, 480, 480}}};

static const leave_Policy policy = {
    .full_time_week = 7 * 480,
    .allowances = {.data = &allowance, .size = 1},
    .year = {.kind = leave_LeaveYear_from_hire_date},
    .earning = leave_Earning_monthly,
};

static leave_Vacation in_march = {.period = {{2027, 3, 1}, {2027, 3, 4}}};

static const leave_History history = {
    .hired = {2027, 1, 1},
    .hours = {.data = &every_day, .size = 1},
    .vacations = {.data = &in_march, .size = 1},
};

static const leave_Period year = {{2027, 1, 1}, {2027, 12, 31}};

static bool is_date(leave_Date date, int year, int month, int day) {
  return date.year == year && date.month == month && date.day == day;
}

static void test_statement_fields(void) {
  leave_Held held = {.term = {.earned_on = {2026, 6, 1}, .expires = {true, {2027, 3, 1}}}, .minutes = 500};
  leave_History opened = history;
  opened.opening = (leave_OpeningOrNone){true, {.date = {2027, 1, 1}, .held = {.data = &held, .size = 1}}};

  leave_StatementOrProblem result = leave_explain(&policy, &opened, &year);
  assert(result.kind == leave_StatementOrProblem_ok);
  leave_Totals totals = result.ok.totals;
  assert(totals.opening == 500 && totals.earned == 12000);
  assert(totals.used == 1920 && totals.expired == 20 && totals.remaining == 10560);

  leave_Line line = result.ok.lines.data[3];
  assert(line.kind == leave_LineKind_expired && is_date(line.date, 2027, 3, 1));
  assert(line.minutes == 20 && line.balance == 2000);
  assert(line.term.is_some && is_date(line.term.value.earned_on, 2026, 6, 1));
  assert(result.ok.portions.size == 13 && result.ok.portions.data[0].totals.used == 480);
  assert(held.minutes == 500);
  leave_drop_Statement(&result.ok);
}

static void test_verdict_fields(void) {
  leave_Vacation request = {.period = {{2027, 2, 1}, {2027, 2, 1}}, .minutes_per_day = {true, 81}};
  leave_AssessmentOrProblem result = leave_assess(&policy, &history, &request);
  assert(result.kind == leave_AssessmentOrProblem_ok && result.ok.cost == 81);
  assert(result.ok.verdict.kind == leave_Verdict_uncovers_approved);
  leave_Gap gap = result.ok.verdict.uncovers_approved;
  assert(is_date(gap.from, 2027, 3, 4) && gap.minutes == 1);
  leave_drop_Assessment(&result.ok);

  result = leave_assess(&policy, &history, &in_march);
  assert(result.kind == leave_AssessmentOrProblem_failed);
  assert(result.failed.kind == leave_Problem_already_on_vacation);
  assert(is_date(result.failed.already_on_vacation, 2027, 3, 1));
}

static void test_verdict_numbers(void) {
  assert(leave_Verdict_covered == 0 && leave_Verdict_not_enough_leave == 1);
  assert(leave_Verdict_uncovers_approved == 2 && leave_Verdict_covered_by_borrowing == 3);
  assert(leave_Verdict_owes_on_leaving == 4 && leave_Verdict_nearly_covered == 5);
}

static void test_problem_numbers(void) {
  assert(leave_Problem_left_before_hired == 0 && leave_Problem_no_hours_when_hired == 1);
  assert(leave_Problem_conflicting_hours == 2 && leave_Problem_no_first_allowance == 3);
  assert(leave_Problem_conflicting_allowances == 4 && leave_Problem_opening_outside_employment == 5);
  assert(leave_Problem_opening_not_yet_earned == 6 && leave_Problem_opening_already_expired == 7);
  assert(leave_Problem_before_opening == 8 && leave_Problem_request_outside_employment == 9);
  assert(leave_Problem_already_on_vacation == 10 && leave_Problem_opening_owes_and_holds == 11);
  assert(leave_Problem_request_during_absence == 12);
}

static void test_nearly_covered(void) {
  leave_Policy tolerant = policy;
  tolerant.tolerance = 60;
  leave_Vacation request = {.period = {{2027, 4, 1}, {2027, 4, 3}}, .minutes_per_day = {true, 380}};
  leave_AssessmentOrProblem result = leave_assess(&tolerant, &history, &request);
  assert(result.kind == leave_AssessmentOrProblem_ok && result.ok.cost == 1140);
  assert(result.ok.verdict.kind == leave_Verdict_nearly_covered);
  leave_Gap gap = result.ok.verdict.nearly_covered;
  assert(is_date(gap.from, 2027, 4, 3) && gap.minutes == 60);
  leave_drop_Assessment(&result.ok);
}

static void test_opening_debt(void) {
  const int64_t most = 3652425LL * 1440;
  leave_History owing = history;
  owing.opening = (leave_OpeningOrNone){true, {.date = {2027, 1, 1}, .owed = most}};
  leave_Policy lending = policy;
  lending.borrowing_limit = INT64_MAX;

  leave_StatementOrProblem result = leave_explain(&lending, &owing, &year);
  assert(result.kind == leave_StatementOrProblem_ok);
  leave_Totals totals = result.ok.totals;
  assert(totals.opening == -most && totals.borrowed == 1920 && totals.repaid == 12000);
  leave_Line repaid = result.ok.lines.data[3], borrowed = result.ok.lines.data[4];
  assert(repaid.kind == leave_LineKind_repaid && is_date(repaid.term.value.earned_on, 2027, 2, 28));
  assert(borrowed.kind == leave_LineKind_borrowed && !borrowed.term.is_some);
  assert(borrowed.balance == -most + 2000 - 480);
  leave_drop_Statement(&result.ok);

  owing.opening.value.owed = most + 1;
  assert(leave_TRY(NULL, leave_explain(&lending, &owing, &year)) == leave_PANICKED);
  assert(strstr(leave_stopped(), "valid Opening"));
  owing.opening.value.owed = -1;
  assert(leave_TRY(NULL, leave_explain(&lending, &owing, &year)) == leave_PANICKED);
  assert(strstr(leave_stopped(), "valid Opening"));
}

static void expect_stop(leave_Policy rules, leave_Vacation request, const char *reason) {
  assert(leave_TRY(NULL, leave_assess(&rules, &history, &request)) == leave_PANICKED);
  assert(strstr(leave_stopped(), reason));
}

static void test_impossible_values(void) {
  expect_stop(policy, (leave_Vacation){.period = {{2027, 2, 29}, {2027, 3, 1}}}, "valid Date");
  expect_stop(policy, (leave_Vacation){.period = {{2027, 6, 2}, {2027, 6, 1}}}, "valid Period");
  expect_stop(policy, (leave_Vacation){.period = year, .minutes_per_day = {true, -1}}, "valid DayMinutes");

  leave_Policy no_week = policy;
  no_week.full_time_week = 0;
  expect_stop(no_week, in_march, "valid WeekMinutes");

  leave_Policy negative = policy;
  negative.borrowing_limit = -1;
  expect_stop(negative, in_march, "valid BorrowingLimit");

  leave_Policy tolerant = policy;
  tolerant.tolerance = -1;
  expect_stop(tolerant, in_march, "valid Tolerance");
  tolerant.tolerance = 1441;
  expect_stop(tolerant, in_march, "valid Tolerance");
  assert(leave_TRY(NULL, leave_explain(&tolerant, &history, &year)) == leave_PANICKED);
  assert(strstr(leave_stopped(), "valid Tolerance"));
}

static void test_nothing_leaks(void) {
  leave_Heap heap = {0};
  leave_StatementOrProblem result;
  assert(leave_TRY(&heap, result = leave_explain(&policy, &history, &year)) == leave_RETURNED);
  assert(heap.size > 0);
  assert(leave_TRY(&heap, leave_drop_Statement(&result.ok)) == leave_RETURNED);
  assert(heap.size == 0);
}

static void *repeat_calls(void *unused) {
  for (int i = 0; i < 200; i++) {
    test_statement_fields();
    test_verdict_fields();
    test_impossible_values();
  }
  return unused;
}

static void test_threads_share_records(void) {
  pthread_t threads[4];
  for (int i = 0; i < 4; i++) assert(pthread_create(&threads[i], NULL, repeat_calls, NULL) == 0);
  for (int i = 0; i < 4; i++) assert(pthread_join(threads[i], NULL) == 0);
}

// Two days off in every month from February of the year 0 until the calendar ends.
static void test_longest_history(void) {
  enum { MONTHS = 120000 };
  leave_Vacation *vacations = calloc(MONTHS, sizeof *vacations);
  assert(vacations);
  for (int i = 0; i < MONTHS; i++) {
    vacations[i].period = (leave_Period){{i / 12, i % 12 + 1, 10}, {i / 12, i % 12 + 1, 11}};
  }

  leave_History longest = history;
  longest.hired = (leave_Date){0, 1, 1};
  longest.vacations = (leave_VacationList){.data = vacations + 1, .size = MONTHS - 1};
  leave_Vacation request = {.period = {{1, 1, 1}, {1, 1, 1}}};
  leave_AssessmentOrProblem result = leave_assess(&policy, &longest, &request);
  assert(result.kind == leave_AssessmentOrProblem_ok);
  assert(result.ok.verdict.kind == leave_Verdict_covered);
  assert(result.ok.statement.totals.remaining == (MONTHS - 1) * (1000 - 960) - 480);
  leave_drop_Assessment(&result.ok);
  free(vacations);
}

// Every day of the calendar is taken off, so the debt grows until the employee leaves at its end.
static void test_longest_debt(void) {
  leave_Policy lending = policy;
  lending.borrowing_limit = INT64_MAX;
  leave_Vacation request = {.period = {{0, 1, 1}, {0, 1, 1}}};
  leave_Vacation the_rest = {.period = {{0, 1, 2}, {9999, 12, 31}}};
  leave_History longest = history;
  longest.hired = request.period.first;
  longest.last_day = (leave_DateOrNone){true, the_rest.period.last};
  longest.vacations = (leave_VacationList){.data = &the_rest, .size = 1};

  leave_AssessmentOrProblem result = leave_assess(&lending, &longest, &request);
  assert(result.kind == leave_AssessmentOrProblem_ok);
  assert(result.ok.verdict.kind == leave_Verdict_owes_on_leaving);
  leave_LeavingDebt debt = result.ok.verdict.owes_on_leaving;
  assert(is_date(debt.last_day, 9999, 12, 31) && debt.minutes == 480);
  assert(result.ok.statement.totals.remaining == 10000 * 12000 - 3652425LL * 480);
  leave_drop_Assessment(&result.ok);
}

// The request uses leave that would expire. Every later day of the calendar is taken off, and most are
// short, so each has to be compared before the answer is yes.
static void test_most_shortfalls(void) {
  leave_Policy tolerant = policy;
  tolerant.tolerance = 1440;
  leave_Vacation request = {.period = {{0, 1, 2}, {0, 1, 2}}};
  leave_Vacation the_rest = {.period = {{0, 1, 3}, {9999, 12, 31}}};
  leave_Held held = {.term = {.earned_on = {0, 1, 1}, .expires = {true, {0, 1, 2}}}, .minutes = 1};
  leave_History longest = history;
  longest.hired = held.term.earned_on;
  longest.last_day = (leave_DateOrNone){true, the_rest.period.last};
  longest.opening = (leave_OpeningOrNone){true, {.date = {0, 1, 2}, .held = {.data = &held, .size = 1}}};
  longest.vacations = (leave_VacationList){.data = &the_rest, .size = 1};

  leave_AssessmentOrProblem result = leave_assess(&tolerant, &longest, &request);
  assert(result.kind == leave_AssessmentOrProblem_ok);
  assert(result.ok.verdict.kind == leave_Verdict_nearly_covered);
  leave_Gap gap = result.ok.verdict.nearly_covered;
  assert(is_date(gap.from, 0, 1, 2) && gap.minutes == 479);
  leave_drop_Assessment(&result.ok);
}

// The request and the absence both fill the calendar, whose first day is a holiday.
static void test_longest_request_during_absence(void) {
  leave_Vacation request = {.period = {{0, 1, 1}, {9999, 12, 31}}};
  leave_Absence sickness = {.period = request.period, .earns_leave = true};
  leave_History away = {
      .hired = request.period.first,
      .hours = history.hours,
      .absences = {.data = &sickness, .size = 1},
      .holidays = {.data = &request.period.first, .size = 1},
  };

  leave_AssessmentOrProblem result = leave_assess(&policy, &away, &request);
  assert(result.kind == leave_AssessmentOrProblem_failed);
  assert(result.failed.kind == leave_Problem_request_during_absence);
  assert(is_date(result.failed.request_during_absence, 0, 1, 2));
}

static leave_Date day_after(leave_Date date) {
  static const int lengths[] = {31, 28, 31, 30, 31, 30, 31, 31, 30, 31, 30, 31};
  bool is_leap = date.year % 4 == 0 && (date.year % 100 != 0 || date.year % 400 == 0);
  int length = lengths[date.month - 1] + (is_leap && date.month == 2);
  if (date.day < length) return (leave_Date){date.year, date.month, date.day + 1};
  if (date.month < 12) return (leave_Date){date.year, date.month + 1, 1};
  return (leave_Date){date.year + 1, 1, 1};
}

// Each working day from Monday, January 3 of the year 0 until the calendar ends is its own absence.
static void test_longest_unpaid_leave(void) {
  enum { DAYS = 3652423 };
  leave_Absence *absences = calloc(DAYS, sizeof *absences);
  assert(absences);
  leave_Date hired = {0, 1, 3}, date = hired;
  int count = 0;
  for (int i = 0; i < DAYS; i++, date = day_after(date)) {
    if (i % 7 < 5) absences[count++] = (leave_Absence){.period = {date, date}, .earns_leave = false};
  }

  leave_Hours weekdays = {.from = hired, .week = {{480, 480, 480, 480, 480, 0, 0}}};
  leave_History away = {
      .hired = hired,
      .hours = {.data = &weekdays, .size = 1},
      .absences = {.data = absences, .size = count},
  };
  leave_Period career = {hired, {9999, 12, 31}};
  leave_StatementOrProblem result = leave_explain(&policy, &away, &career);
  assert(result.kind == leave_StatementOrProblem_ok && result.ok.totals.earned == 0);
  leave_drop_Statement(&result.ok);
  free(absences);
}

int main(void) {
  test_impossible_values();
  test_statement_fields();
  test_verdict_fields();
  test_verdict_numbers();
  test_problem_numbers();
  test_nearly_covered();
  test_opening_debt();
  test_nothing_leaks();
  test_threads_share_records();
  test_longest_history();
  test_longest_debt();
  test_most_shortfalls();
  test_longest_request_during_absence();
  test_longest_unpaid_leave();
}
