# Paid Leave Statement

A library for C that explains why an employee's leave balance is what it is. It rebuilds the balance
from their work history, follows each earned portion until it's used or expires, and tests whether a
new vacation can be covered. A policy may allow borrowing, and let a request be a few minutes short.
Approvals and records stay with the caller: the library keeps nothing between calls, and reads no
clock or file.

## Build it, and try the demo

    stet release --lib c leave.stet -o dist/c
    cc -O2 -iquote dist/c hosts/c/demo.c dist/c/leave_rt.c dist/c/libleave.a -pthread -o dist/demo
    cc -O2 -iquote dist/c hosts/c/borrowing.c dist/c/leave_rt.c dist/c/libleave.a -pthread -o dist/borrowing

A release proves the claims and runs the tests first, and its leave.h lists each export's claims as
proved. `stet build` makes the same interface without trying the proofs, so its header calls the same
claims "not proved". Use that while you edit, and ship a release.

`dist/demo` prints [one employee's statement](hosts/c/statement.txt). Given two dates, it assesses a
vacation:

    $ dist/demo 2027-03-25 2027-03-30
    Covered.
    $ dist/demo 2027-06-07 2027-06-10
    Refused: it takes 21:20 hours that approved vacation needs from 2027-08-17.

`dist/borrowing` has [a policy that lends up to five days](hosts/c/borrowing.c). It prints
[three verdicts, and a statement with a debt](hosts/c/borrowing.txt).

## Call it
Start from [hosts/c/demo.c](hosts/c/demo.c). The header, dist/c/leave.h, has all the structs.
Amounts are whole minutes, and a period includes both of its dates.

| You supply | It has |
|-|-|
| `leave_Policy` | The full-time week, allowances by length of service, when the leave year begins, whether leave is credited monthly or in advance, how much carries over for how long, the borrowing limit and the tolerance |
| `leave_History` | The hire date and any last day, changes in working hours, absences, vacations taken or approved, holidays, and any opening balance, held or owed |

| You call | It returns |
|-|-|
| `leave_explain(&policy, &history, &period)` | A statement: totals, a dated line for each change, what became of each portion, and any vacation that no leave covers |
| `leave_assess(&policy, &history, &request)` | A verdict (`covered`, `covered_by_borrowing`, `nearly_covered`, `not_enough_leave`, `uncovers_approved` or `owes_on_leaving`), the request's cost, and the statement as it would be if the request were approved |
| `leave_statement_text`, `leave_verdict_text`, `leave_problem_text` | The same in English |

- **Make calls inside `leave_TRY`,** as the demo does. A value that can't exist, such as February 30
  or a period that ends before it begins, stops the call, and outside `leave_TRY` aborts the process.
  Records that contradict each other come back as a `leave_Problem`.
- **A verdict is about the history that you passed.** Store an approval before you assess the same
  employee's next request, or both may count on the same leave.
- **A part day that's stored twice is charged twice, with no warning.** The records can't tell a retry
  from a morning and an afternoon, so the two add up, to at most the day's working minutes. Make sure
  that a retry can't store an approval again, as by giving each request an id of your own.
- **`covered`, `covered_by_borrowing` and `nearly_covered` all mean yes,** so test for all three. With
  a `borrowing_limit` of 0, nothing is borrowed. With a `tolerance` of 0, nothing is nearly covered.
- **A request is nearly covered** if, after held leave and borrowing, it's short in all by no more than
  the `tolerance` (0 to 1,440 minutes) and by less than its cost. The text is as in "Nearly covered:
  0:31 hours would be uncovered from 2027-02-02." Those minutes are never charged, so settle them
  yourself. It's still refused if any vacation is already uncovered from its first day to its last, or
  if it would leave an approved vacation less covered, or add to what's owed on leaving.
- **Shortening an absence can uncover approved vacation,** since days of absence cost no leave. So when
  you shorten or remove one, get a statement to the end of the last vacation, and look at its
  `shortfalls`. A request whose working days are all in absences gets the problem
  `request_during_absence`, with the first of them. One that's only partly in an absence is assessed on
  its other days, however few those are.
- **A debt is a negative balance,** in a statement's `opening` and `remaining` and on its lines. Its
  `used` includes what was `borrowed`, but a portion's `used` doesn't include what it `repaid`. A
  `borrowed` line has no `term`, so test `term.is_some`. A `repaid` line doesn't move the balance.
- **Unpaid leave can be recorded whole, or by the week or the working day.** Weekends and holidays
  between two unpaid working days earn nothing. So recording an unpaid Monday can lower a credit
  that fell on the weekend before it.
- **A call has one policy,** so see [Change the policy](#change-the-policy) before you change any of it.
- Free each result with its `leave_drop_` function. Threads may call at the same time.

Time and memory grow with the days since the hire date. A 40-year history takes about 4 ms, or 6 ms
to assess with a debt. One that fills the years 0 to 9999 with vacation takes about 3 s and up to
1.4 GB, and its text 9 s more. If a request leaves a leaver owing more, the days until that's repaid
or they leave count too.

## Change the policy
After a change of policy, even just of the borrowing limit, pass what remained or was owed as an opening
balance. Otherwise the new policy applies to the past, and vacation that was once uncovered may now borrow.
If you can, make the change on a day when a leave year begins under both policies. On any other day, what
remained may be the wrong amount, since the library never reworks an opening balance:
- **An opening balance in mid-year fixes that year's advance credit,** whatever then changes in the last
  day, hours, absences or allowance. Someone who is credited 192 hours on January 1 and leaves on June 30
  has 96 to settle. With an opening balance of those 192 on March 1, they have 192.
- **Moving the leave year can credit some months twice.** With 200 hours a year in advance, a move from
  January 1 to April 1 credits 400 hours for 15 months, and not 250.
- **A new way of crediting can repeat or skip months.** A switch on July 1 turns a calendar year's 200
  hours into 300 if it's to monthly, and 100 if it's to credit in advance.

So keep the old policy, and work the opening balance out like this, from the history as it now stands:
1. Get the old policy's statement up to the day before the change, and start from what remains or is owed.
2. For each policy, find what it has credited ahead by that day. Call `leave_explain` from the hire date
   to that day with no opening balance, and again with that day as `last_day`. Subtract the second
   `earned` from the first. With monthly earning, the answer is 0 or less.
3. Take the old policy's figure off the balance, and add the new one's. Make that change in the newest
   leave, and if the balance ends below 0, pass it as `owed`.
4. **Do it all again whenever the last day, hours, absences or allowance change** for a leave year, old
   or new, that the opening date falls in, and always before you settle with a leaver.

## What's proved
The claims are in [leave.stet](leave.stet), and the terms that they use are in src/statement.stet,
src/history.stet, src/policy.stet, src/problem.stet and src/verdict.stet. leave.h only lists those that
are written on `explain` and `assess` themselves.

Of every statement that's returned:
- Opening plus earned leave equals used, expired and remaining leave.
- Each portion adds up in the same way, counting what it repaid, and none of its figures is negative.
- The lines, the portions and the debt agree with the totals, and each portion agrees with its own lines.
- What was owed at the start, plus what's borrowed, less what's repaid, is what's owed at the end.
- It never both owes and holds leave, at its start or its end, whichever days those are.
- If it begins on the date of an opening balance, it opens with that balance's total, or its debt.
- Leave is only borrowed when none is held, and never so as to take the debt over the limit.
- Every credit at once repays as much of the debt as it can, and nothing else repays.
- The lines are in date order and inside the period, and each one's balance follows from the last.
- Of the leave that's been earned by a day, what expires soonest is spent first.
- No line uses a portion before it's earned or after it expires, and only borrowing adds to a debt.
- No leave remains that has passed its last day, unless the employee had left by that day.
- A leaver loses nothing on their last day, and their balance doesn't change after it. So all the
  unspent leave that they could have used on that day stays to be settled.
- Leave is only forfeited to the carry-over limit on a leave year's last day, by someone who stays
  on, and never so as to leave less than the limit.
- Each day's used, borrowed and uncovered minutes come to the vacation that the history has on that
  day, by its hours, holidays and absences.
- A day is only listed as uncovered if it ends with no leave held and at least the borrowing limit
  owed, and none was lost on it.

Of two statements:
- A period opens with just what the one before it left, in total, of each portion and in debt.
- Unpaid leave from one working day to another gives the same statement, whether it's recorded as
  one period, working day by working day, or in other pieces.

Of every verdict, which compares what happens with the request and without it:
- Its statement is the one that `leave_explain` gives with the request among the vacations, and it
  reaches the end of the last of them. Its cost is the vacation that the request adds.
- No yes takes leave from an approved vacation: each day of its statement has at least as many minutes
  covered as before. Nor does a yes add to what's owed on leaving.
- If it's `covered` or `covered_by_borrowing`, the leave used goes up by the request's whole cost.
- It's the first of these that applies:
  1. `nearly_covered`, if the request is short by at least a minute, by no more than the tolerance and
     by less than its cost, nothing is uncovered on its days without it, and it neither takes leave from
     an approved vacation nor adds to what's owed on leaving. It gives just the minutes that it's short.
  2. `not_enough_leave` or `uncovers_approved`, if the request changes what's uncovered on any day.
  3. `owes_on_leaving`, if more would be owed at the end of the last day of employment. It gives that
     day, and how much more.
  4. `covered_by_borrowing`, if some day of its statement ends with more owed. It gives the first such
     day, and the largest debt on any of them.
  5. `covered`.

Of the tolerance:
- It's never given to a request that has a day on which vacation is already uncovered. Just after a
  nearly covered request is approved, all that's uncovered on its days is the minutes that its verdict gave.
- It changes no statement, and no request's cost.
- A verdict is the same as with a tolerance of 0, except that `not_enough_leave` may become
  `nearly_covered`, with the same day and minutes.

Both calls return a problem exactly when the records or the request have one of those in
src/problem.stet, and the one that they name is real. A request that has working days, all of them in
absences, never gets a verdict. `request_during_absence` names the first of those days, and is only
returned if there's no other problem.

Where the proofs stop:
- A line names its portion by two dates, so opening portions that share both count as one above.
- How much is earned, when it's credited and when it expires are only tested, so a wrong credit or
  expiry date would pass. What's proved is that credits don't depend on vacations, on the period that's
  asked for or on how unpaid leave is split up.
- Two steps of the earning are proved alone: finding the unpaid days and the days off between them, and
  rounding that loses less than a minute in all. That the credits use those steps correctly is only
  tested. So it isn't proved that unpaid leave earns nothing, or that a year earns its allowance.
- They cover the calls that return, and not one that's stopped or runs out of memory.
- They're about the Stet source. The code that passes values to and from C is trusted.

## What's only tested
These are tested by examples, and against a slow model of their own (tests/model.tests):
- how much is earned and when
- expiry dates, and that no year's end skips the carry-over limit
- which refusal uncovered vacation gets, its date and amount, and that this day is really worse off
- that the date in `nearly_covered` is the first with more uncovered
- that the days after a verdict's statement wouldn't change what it says of borrowing

Other tests cover that a full leave year earns the allowance however it's split up, that no other
order of spending would cover vacations that this one doesn't (with no carry-over limit), the steps
for changing the policy, the wording, and the callers in C. slow/release.sh checks that the commands
above give a header that says "proved".

## What's checked on every call
A call stops if one of these fails: the ranges of what C passes in; overflow, indexes and the order
of days, wherever the compiler didn't rule out a fault; and that a request that changes what's uncovered
leaves some day uncovered.

[NOTES.md](NOTES.md) has the finer rules, and the limits.
