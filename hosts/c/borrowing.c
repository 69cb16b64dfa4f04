// A new employee asks for leave that she hasn't earned yet. This assesses each of her requests,
// approves those that are covered, and prints her statement.
#include "show.h"

static leave_Allowance allowance = {.after_months = 0, .minutes = 25 * 480};

// Leave is credited monthly, and up to 5 days of it may be owed.
static const leave_Policy policy = {
    .full_time_week = 5 * 480,
    .allowances = {.data = &allowance, .size = 1},
    .year = {.kind = leave_LeaveYear_from_date, .from_date = {.month = 1, .day = 1}},
    .earning = leave_Earning_monthly,
    .carry_over_months = {.is_some = true, .value = 3},
    .borrowing_limit = 5 * 480,
};

enum { REQUESTS = 3 };

static const leave_Vacation requests[REQUESTS] = {
    {.period = {{2027, 2, 15}, {2027, 2, 19}}},  // This borrows, and is repaid by March 31.
    {.period = {{2027, 2, 22}, {2027, 2, 24}}},  // This would take her debt over the limit.
    {.period = {{2027, 3, 22}, {2027, 3, 23}}},  // She would leave before this is repaid.
};

static leave_Hours hours = {.from = {2027, 1, 1}, .week = {{480, 480, 480, 480, 480, 0, 0}}};
static leave_Vacation approved[REQUESTS];

static leave_History history = {
    .hired = {2027, 1, 1},
    .last_day = {.is_some = true, .value = {2027, 3, 31}},
    .hours = {.data = &hours, .size = 1},
    .vacations = {.data = approved, .size = 0},
};

int main(void) {
  for (int i = 0; i < REQUESTS; i++) {
    Outcome outcome = show_verdict(&policy, &history, &requests[i]);
    if (outcome == NO_ANSWER) return 1;
    if (outcome == ANSWERED) approved[history.vacations.size++] = requests[i];
  }

  putchar('\n');
  leave_Period period = {.first = {2027, 1, 1}, .last = {2027, 2, 28}};
  return show_statement(&policy, &history, &period) == NO_ANSWER ? 1 : 0;
}
