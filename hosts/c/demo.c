// A small personnel system. It prints one employee's statement for 2027 or, given two dates, its
// verdict on a vacation between them.
#include "show.h"

// The library reads a list in place, and keeps nothing after the call.
#define LIST(array) {.data = (array), .size = sizeof(array) / sizeof *(array)}

// 25 days of 8 hours a year, and 30 after five years. Up to 5 days carry over, until March 31.
static leave_Allowance allowances[] = {
    {.after_months = 0, .minutes = 25 * 480},
    {.after_months = 60, .minutes = 30 * 480},
};

static const leave_Policy policy = {
    .full_time_week = 5 * 480,
    .allowances = LIST(allowances),
    .year = {.kind = leave_LeaveYear_from_date, .from_date = {.month = 1, .day = 1}},
    .earning = leave_Earning_monthly,
    .carry_over_months = {.is_some = true, .value = 3},
    .carry_over_limit = {.is_some = true, .value = 5 * 480},
};

// She goes down to four days a week in May, and takes November off unpaid.
static leave_Hours hours[] = {
    {.from = {2026, 9, 1}, .week = {{480, 480, 480, 480, 480, 0, 0}}},
    {.from = {2027, 5, 1}, .week = {{480, 480, 480, 480, 0, 0, 0}}},
};

static leave_Absence absences[] = {{.period = {{2027, 11, 1}, {2027, 11, 30}}, .earns_leave = false}};
static leave_Date holidays[] = {{2027, 1, 1}, {2027, 3, 26}, {2027, 3, 29}};

static leave_Vacation vacations[] = {
    {.period = {{2027, 2, 15}, {2027, 2, 17}}},
    {.period = {{2027, 8, 2}, {2027, 8, 19}}},
};

static const leave_History history = {
    .hired = {2026, 9, 1},
    .hours = LIST(hours),
    .absences = LIST(absences),
    .vacations = LIST(vacations),
    .holidays = LIST(holidays),
};

static bool read_date(const char *text, leave_Date *date) {
  int year, month, day;
  char extra;
  if (sscanf(text, "%4d-%2d-%2d%c", &year, &month, &day, &extra) != 3) return false;
  *date = (leave_Date){.year = year, .month = month, .day = day};
  return true;
}

int main(int argc, char **argv) {
  leave_Period period = {.first = {2027, 1, 1}, .last = {2027, 12, 31}};
  if (argc == 1) return show_statement(&policy, &history, &period);

  if (argc != 3 || !read_date(argv[1], &period.first) || !read_date(argv[2], &period.last)) {
    fputs("usage: demo [YYYY-MM-DD YYYY-MM-DD]\n", stderr);
    return NO_ANSWER;
  }
  return show_verdict(&policy, &history, &(leave_Vacation){.period = period});
}
