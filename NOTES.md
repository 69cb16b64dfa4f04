# Notes

## Open questions
None.

## Rules that must always hold
1. **No minute goes missing.** My opening leave plus what I earned equals what I used, what expired
   and what remains, in whole minutes, and the statement's lines add up to those figures. Each period
   opens with what the one before it left.
2. **The leave that expires soonest is spent first.**
3. **I only spend leave that I have or may borrow:** no portion before it's earned, none after it
   expires, and none twice. While I'm employed, leave that has expired is off my balance.
4. **No request that's covered or nearly covered, by borrowing or not, leaves an approved vacation less
   covered or adds to what I owe when I leave.**
5. **A request that my leave and my borrowing limit cover isn't refused,** unless it would break rule 4.
6. **A full leave year of work earns the full allowance,** however it's split up and rounded.
7. **Good records get an answer.** A problem is only returned if it's really there.
8. **I only forfeit leave when I pass into a new leave year,** and only what's over the carry-over limit.
9. **When I leave, all the unspent leave that I could have used on my last day is there to be settled.**
10. **Unpaid leave from one working day to another earns the same,** whether it's recorded as one
    period or working day by working day.
11. **No debt goes missing.** What I owed at the start, plus what I borrowed, less what I repaid, is
    what I owe at the end, and the next period opens with it.
12. **I never owe leave and hold leave at the end of the same day.**
13. **Borrowing never takes my debt over the limit.**
14. **A request that's nearly covered is short by just the minutes that its verdict gives,** and never
    by more than the tolerance.
15. **The tolerance changes no statement, and no verdict that's a yes without it.**
16. **The tolerance is never given twice for the same day.** Once a nearly covered request is approved,
    all that's uncovered on its days is the minutes that its verdict gave.
17. **A request whose working days are all in absences never gets a verdict.**

## Other rules
Earning:
- Each month of the leave year earns a twelfth of the allowance, spread evenly over its calendar
  days. A leave year that begins on a 15th has months from the 15th to the 14th.
- A day of employment is a day off if it's a holiday, or the hours in force give it no working time.
  Any other is a working day, even if the employee was away.
- An unbroken run of days off earns nothing if the working days just before and after it are both in
  absences that earn no leave, whatever other absence is recorded on it. That holds however long the
  run is, across the end of a month or a leave year, and whichever period the statement is for. In
  any other run, a day only earns nothing if it's in such an absence itself.
- A week that's longer than full time earns more than the allowance, in proportion.
- A fraction of a minute passes to the next month, and is dropped at the end of the leave year.
- Only a leave year earns exactly the allowance. Another twelve months may earn a little more or less.
- With monthly earning, a month's leave is credited on its last day. So if nothing carries over, the
  year's last credit can only be used on that day.
- A leaver's last month is credited on their last day.
- Leave that's credited in advance follows that whole year's history. So recording shorter hours,
  unpaid leave or a last day reduces the credit, and vacation that's already taken may then be
  borrowed or uncovered.
- An opening balance replaces all credits and vacations before its date, and is never reworked.
  A credit on or after that date is given in full, even for a month that began earlier.

Spending and losing:
- A day's order is credit, repayment, vacation, expiry, and then the carry-over limit. So leave can be
  used on the day it's credited and on the day it expires, and a statement includes its last day's
  losses. Someone's last day of employment has none.
- Of portions that expire together, the oldest is spent first. Those that never expire go last.
- The carry-over limit applies to the whole balance, and takes the leave that would expire soonest.
  It doesn't apply to someone who leaves on the leave year's last day, since they carry nothing over.
- Leave that can still be used on the last day of employment doesn't expire, even if it's an opening
  portion, and still shows its own expiry date. After that day nothing is earned, used or lost, so
  every later statement has the same balance to be settled.
- A vacation costs its days' working minutes. Holidays, days of any other absence and days outside
  the employment cost nothing. Vacations that overlap add up, to at most the day's working minutes.
- A day's vacation spends held leave, and then borrows what the borrowing limit still allows. The
  rest is listed as uncovered, and isn't charged later. The caller settles it.
- Sickness doesn't put off expiry, and new hours don't revalue leave that's already earned.
- Leave that would expire after the year 9999 never expires.

Borrowing:
- The borrowing limit is the most minutes that may be owed, 0 or more, whatever the employee's hours.
- Every credit first repays what's owed. Only the rest of it can be spent, expire or be forfeited.
- A debt never expires, and passes whole into a new leave year. A leaver's stays to be settled.
- An opening balance may owe as much as a portion may hold, even over the borrowing limit. Nothing
  more is then borrowed until the debt is under the limit. It's a problem if it both owes and holds
  more than 0 minutes.
- A debt is a negative balance. Borrowed minutes count as used on the vacation's day. A portion shows
  what it repaid apart from what was used of it, and is listed even if all of it went to repay.
- A borrowed line follows the day's used lines, lowers the balance and names no portion. A repaid line
  follows the earned line, which shows the whole credit. It names that portion, and leaves the balance.
- The text gives the total borrowed, the total repaid and what's owed at the end, each unless it's 0.
  A repaid line's minutes have no sign there.

Requests:
- The verdict compares what happens with the request and without it, and is the first that applies:
  1. It's short by 1 minute up to the tolerance, and by less than its cost, it keeps rule 4, and without
     it nothing is uncovered from its first day to its last: `nearly_covered`, with the first day that
     has more uncovered, and the minutes that it's short.
  2. More is uncovered: `not_enough_leave` if that begins during the request, or `uncovers_approved`.
  3. More is owed at the end of the last day of employment, however far off: `owes_on_leaving`.
  4. Some day ends with more owed: `covered_by_borrowing`, with the first such day, and the largest
     whole debt at the end of any such day.
  5. Otherwise it's `covered`, even if other vacations borrow.
- A request is short by all the minutes that are uncovered with it, less all those that are uncovered
  without it, once held leave and borrowing have been tried.
- The tolerance is 0 to 1,440 minutes, whatever the employee's hours. It applies to each request's
  total, whatever is uncovered on other days, and has no yearly cap. The missing minutes stay uncovered.
- Only a day that's uncovered has had the tolerance. So a later request that shares just the covered
  days of a nearly covered one may be nearly covered too, and go short on those.
- Where a request shares a day with approved vacation, that day's leave goes to the approved vacation
  first. So it's only less covered if the day as a whole has fewer minutes covered than before.
- A request may be in the past. One with no working day in it is covered, and costs nothing.
- An approved vacation that's already short only stops a request that makes some day shorter. The
  statement beside a covered request still lists the old shortfall.
- A request gets a problem, and no verdict, if it's outside the employment, begins before the opening
  balance, or together with approved vacation comes to more than a day's working minutes.
- If there's no other problem, a request gets `request_during_absence` if it has a working day and all of
  those are in absences, paid or unpaid, even if it's for 0 minutes a day. That names the first of them.

Limits:
- A call has one spell of employment and one policy. After a rehire or a change of policy, the caller
  passes what remained or was owed as an opening balance, corrected as README.md says if the policy
  changed. Service counts from the hire date that's passed.
- Hours have to be in force on the hire date, even with an opening balance.
- A statement can't begin before the opening balance.
