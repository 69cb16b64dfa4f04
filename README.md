# Paid Leave Statement

This is a library for a personnel system written in C. It explains why an employee's leave balance is
what it is, and says whether that balance covers a new vacation. You pass it the employer's policy and
the employee's history, and it follows each portion of leave from the day it's earned until it's used or
expires. Approvals and records stay with you: it keeps nothing between calls, and reads no clock or file.

## Get a statement
This program is hosts/c/example.c. Amounts are whole minutes, and a period includes both of its dates.

```c
#include "leave.h"
#include <stdio.h>

int main(void) {
  // 25 days of 8 hours in a calendar year, credited monthly. They last until March 31.
  leave_Allowance allowance = {.after_months = 0, .minutes = 25 * 480};
  leave_Policy policy = {
      .full_time_week = 5 * 480,
      .allowances = {.data = &allowance, .size = 1},
      .year = {.kind = leave_LeaveYear_from_date, .from_date = {.month = 1, .day = 1}},
      .earning = leave_Earning_monthly,
      .carry_over_months = {.is_some = true, .value = 3},
  };

  // She works from Monday to Friday, and takes two days off in February.
  leave_Hours hours = {.from = {2027, 1, 1}, .week = {{480, 480, 480, 480, 480, 0, 0}}};
  leave_Vacation vacation = {.period = {{2027, 2, 15}, {2027, 2, 16}}};
  leave_History history = {
      .hired = {2027, 1, 1},
      .hours = {.data = &hours, .size = 1},
      .vacations = {.data = &vacation, .size = 1},
  };

  leave_Period period = {.first = {2027, 1, 1}, .last = {2027, 2, 28}};
  leave_StatementOrProblem result;
  if (leave_TRY(NULL, result = leave_explain(&policy, &history, &period)) != leave_RETURNED) {
    fprintf(stderr, "%s\n", leave_stopped());
    return 1;
  }

  bool is_ok = result.kind == leave_StatementOrProblem_ok;
  leave_Text text = is_ok ? leave_statement_text(&result.ok) : leave_problem_text(&result.failed);
  fwrite(text.data, 1, text.size, stdout);  // The text has no zero byte after it.
  leave_drop_Text(&text);
  if (is_ok) leave_drop_Statement(&result.ok);
  return is_ok ? 0 : 1;
}
```

Build the library and the example from this folder. The first release takes a few minutes, since it
proves the claims and runs the tests.

    stet release --lib c leave.stet -o dist/c
    cc -O2 -iquote dist/c hosts/c/example.c dist/c/leave_rt.c dist/c/libleave.a -pthread -o dist/example

Then `dist/example` prints this:

```text
Leave from 2027-01-01 to 2027-02-28, in hours and minutes

Summary
  opening     0:00
+ earned     33:20
- used       16:00
- expired     0:00
= remaining  17:20

Changes, and the balance after each
2027-01-31  earned  +16:40  16:40  leave of 2027-01-31, good through 2028-03-31
2027-02-15  used     -8:00   8:40  leave of 2027-01-31, good through 2028-03-31
2027-02-16  used     -8:00   0:40  leave of 2027-01-31, good through 2028-03-31
2027-02-28  earned  +16:40  17:20  leave of 2027-02-28, good through 2028-03-31

What remains, in the order it will be spent
 0:40  leave of 2027-01-31, good through 2028-03-31
16:40  leave of 2027-02-28, good through 2028-03-31
```

## Assess a request
`leave_assess(&policy, &history, &request)` takes a `leave_Vacation`, and compares what happens with it
and without it. [hosts/c/show.h](hosts/c/show.h) has the whole call, and two larger examples use it:

    cc -O2 -iquote dist/c hosts/c/demo.c dist/c/leave_rt.c dist/c/libleave.a -pthread -o dist/demo
    cc -O2 -iquote dist/c hosts/c/borrowing.c dist/c/leave_rt.c dist/c/libleave.a -pthread -o dist/borrowing

`dist/borrowing` has a policy that lends up to five days, and prints
[three verdicts and a statement with a debt](hosts/c/borrowing.txt). `dist/demo` prints
[a whole year's statement](hosts/c/statement.txt) or, given two dates, a verdict:

    $ dist/demo 2027-03-25 2027-03-30
    Covered.
    $ dist/demo 2027-06-07 2027-06-10
    Refused: it takes 21:20 hours that approved vacation needs from 2027-08-17.

Vacation is *uncovered* if neither held leave nor borrowing pays for it, and a request is *short* by all
that it adds to the uncovered minutes. The verdict is the first of these that applies. **Three of them
mean yes,** so test for all three.

| Verdict | Answer | It applies if | It gives |
|-|-|-|-|
| `nearly_covered` | Yes | The request is short, but [the tolerance](#allow-a-tolerance) allows that. | The first day that has more uncovered, and the minutes that the request is short |
| `not_enough_leave` | No | More is uncovered, beginning during the request. | The same |
| `uncovers_approved` | No | More is uncovered, beginning after the request. | The same |
| `owes_on_leaving` | No | More is owed at the end of the last day of employment, however far off that is. | That day, and how much more |
| `covered_by_borrowing` | Yes | Some day ends with more owed. | The first such day, and the largest whole debt at the end of any such day |
| `covered` | Yes | None of the above does, even if other vacations borrow. | Nothing |

A verdict is about the history that you passed. **Store an approval before you assess the same employee's
next request,** or both may count on the same leave.

## Call it from your own program
The header, dist/c/leave.h, has all the structs.

| You supply | It has |
|-|-|
| `leave_Policy` | The full-time week, allowances by length of service, when the leave year begins, whether leave is credited monthly or in advance, how much carries over for how long, the borrowing limit and the tolerance |
| `leave_History` | The hire date and any last day, changes in working hours, absences, vacations taken or approved, holidays, and any opening balance, held or owed |

| You call | It returns |
|-|-|
| `leave_explain` | A statement: totals, a dated line for each change, what became of each portion, and the `shortfalls`, which are the days with uncovered vacation |
| `leave_assess` | A verdict, the request's cost, and the statement as it would be if the request were approved |
| `leave_statement_text`, `leave_verdict_text`, `leave_problem_text` | The same in English |

**Make calls inside `leave_TRY`,** as the examples do. A value that can't exist, such as February 30 or a
period that ends before it begins, stops the call, and outside `leave_TRY` it aborts the process. Records
that contradict each other come back as a `leave_Problem`. Free each result with its `leave_drop_`
function. Threads may call at the same time.

While you edit, use `stet build` in place of `stet release`. It makes the same interface without trying
the proofs, so its header calls the claims "not proved". Ship a release, whose header lists them as proved.

## Finer points
Read each of these before you do what its title says. [NOTES.md](NOTES.md) has the detailed rules of
earning, spending and borrowing.

### Store part days
A part day that's stored twice is charged twice, with no warning. The records can't tell a retry from a
morning and an afternoon, so the two add up, to at most the day's working minutes. Make sure that a retry
can't store an approval again, as by giving each request an id of your own.

### Record absences
Days of absence cost no leave, so **shortening an absence can uncover approved vacation.** When you
shorten or remove one, get a statement to the end of the last vacation, and look at its `shortfalls`.

A request that has working days, all of them in absences, gets no verdict, even if it's for 0 minutes a
day. Unless it has another problem, it gets `request_during_absence`, with the first of those days. A
request that's only partly in an absence is assessed on its other working days, even if there's only one.

You can record unpaid leave whole, or by the week or the working day. Weekends and holidays between two
unpaid working days earn nothing, so recording an unpaid Monday can lower a credit that fell on the
weekend before it.

### Allow borrowing
The `borrowing_limit` is the most minutes that may be owed, whatever the employee's hours. With 0, nothing
is borrowed. A debt is a negative balance, in a statement's `opening` and `remaining` and on its lines.
A statement's `used` includes what was `borrowed`, but a portion's `used` doesn't include what it `repaid`.
A `borrowed` line has no `term`, so test `term.is_some`. A `repaid` line doesn't move the balance.

### Allow a tolerance
The `tolerance` is 0 to 1,440 minutes, whatever the employee's hours. With 0, nothing is nearly covered.
Otherwise a request is nearly covered if all of these hold:
- It's short in all by at least a minute, by no more than the tolerance, and by less than its cost.
- No vacation is already uncovered from its first day to its last.
- It leaves no approved vacation less covered, and adds nothing to what's owed on leaving.

The text is as in "Nearly covered: 0:31 hours would be uncovered from 2027-02-02." Those minutes stay
uncovered and are never charged, so settle them yourself.

### Change the policy
A call has one policy. So after any change to it, even just of the borrowing limit, pass what remained or
was owed as an opening balance. Otherwise the new policy applies to the past, and vacation that was once
uncovered may now borrow.

If you can, make the change on a day when a leave year begins under both policies. On any other day, what
remained may be the wrong amount, since the library never reworks an opening balance:
- **An opening balance in mid-year fixes that year's advance credit,** whatever then changes in the last
  day, hours, absences or allowance. Someone who is credited 192 hours on January 1 and leaves on June 30
  has 96 to settle. With an opening balance of those 192 on March 1, they have 192.
- **Moving the leave year can credit some months twice.** With 200 hours a year in advance, a move from
  January 1 to April 1 credits 400 hours for 15 months, and not 250.
- **A new way of crediting can repeat or skip months.** A switch on July 1 turns a calendar year's 200
  hours into 300 if it's to monthly, and 100 if it's to credit in advance.

So keep the old policy, and work the opening balance out like this, from the history as it now stands:
1. Get the old policy's statement up to the day before the change, and start from what remains or is owed.
2. For each policy, find what it has credited ahead by that day. Call `leave_explain` from the hire date
   to that day with no opening balance, and again with that day as `last_day`. Subtract the second
   `earned` from the first. With monthly earning, the answer is 0 or less.
3. Take the old policy's figure off the balance, and add the new one's. Make that change in the newest
   leave, and if the balance ends below 0, pass it as `owed`.
4. **Do it all again whenever the last day, hours, absences or allowance change** for a leave year, old
   or new, that the opening date falls in, and always before you settle with a leaver.

### Pass a very long history
Time and memory grow with the days since the hire date. A 40-year history takes about 4 ms, or 6 ms
to assess with a debt. One that fills the years 0 to 9999 with vacation takes about 3 s and up to
1.4 GB, and its text 9 s more. If a request leaves a leaver owing more, the days until that's repaid
or they leave count too.

## What's proved, and what's only tested
[leave.stet](leave.stet) has the exact claims about one call, which leave.h lists too, and
[laws.stet](laws.stet) has those that compare calls. In short, these are proved:
- **No minute goes missing.** Opening plus earned leave equals used, expired and remaining leave. The
  lines, the portions and the debt agree with those totals. A period opens with what the one before it
  left, or with the opening balance's total if it begins on that date.
- **The leave that expires soonest is spent first,** and none before it's earned or after it expires. No
  expired leave remains while someone is employed. Leave is only forfeited on the way into a new leave
  year, and never to below the carry-over limit.
- **Each day is charged the vacation that the history has on it.** Leave is only borrowed when none is
  held, and never so as to take the debt over the limit. A day is only uncovered when no more can be
  borrowed. Every credit first repays what's owed, so nobody both owes and holds leave.
- **A leaver loses nothing on their last day,** and their balance doesn't change after it.
- **No yes takes leave from an approved vacation,** or adds to what's owed on leaving.
- **The verdict follows the table above,** apart from the details that are listed as tested below. Its
  statement is the one that `leave_explain` gives once the request is approved, and its cost is the
  vacation that the request adds.
- **The tolerance is given just when its conditions hold.** Right after the approval, all that's uncovered
  on the request's days is the minutes that its verdict gave. The tolerance changes no statement or cost,
  and no verdict except a `not_enough_leave`.
- **Unpaid leave from one working day to another gives the same statement,** however it's split up.
- **A call returns a problem exactly when there is one** of those in src/problem.stet, and the one that it
  names is real. A request whose working days are all in absences never gets a verdict.

These are only tested, by examples and against a slow model (tests/model.tests):
- **How much is earned, when it's credited and when it expires.** A wrong credit or expiry date would pass
  the proofs. Finding the unpaid days and the rounding are each proved alone, but it isn't proved that
  unpaid leave earns nothing, that a year earns its allowance, or that no year's end skips the carry-over limit.
- **Some details of a verdict.** These are the choice between `not_enough_leave` and `uncovers_approved`,
  their amount, that the date in those and in `nearly_covered` is the first that's really worse off, and
  that the days after a verdict's statement wouldn't change what it says of borrowing.

With no carry-over limit, it's also tested that no other order of spending would cover vacations that this
one doesn't. So are the steps for changing the policy, the wording, and the callers in C, with the example above.
`stet test --scripts` runs all the tests, and slow/release.sh runs this page's build commands.

The proofs are about the Stet source, and the calls that return. They trust the code that passes values to
and from C, and count opening portions that have the same two dates as one. The rest is checked on every
call, which stops if a check fails: the ranges of what C passes in, any overflow, index or order of days
that the compiler didn't rule out, and that a request that changes what's uncovered leaves some day uncovered.
