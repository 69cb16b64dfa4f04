# Notes

## Open questions
There are none.

## Rules that must always hold
1. **No minute goes missing.** My opening leave plus what I earned equals what I used, what expired
   and what remains, in whole minutes, and the statement's lines add up to those figures. Each period
   opens with what the one before it left.
2. **The leave that expires soonest is spent first.**
3. **I only spend leave that I have:** none before it's earned, none after it expires, and none twice.
   While I'm employed, leave that has expired is off my balance.
4. **A new request never takes leave from a vacation that's already approved.**
5. **A request that my leave covers isn't refused.**
6. **A full leave year of work earns the full allowance,** however it's split up and rounded.
7. **Good records get an answer.** A problem is only returned if it's really there.
8. **I only forfeit leave when I pass into a new leave year,** and only what's over the carry-over limit.
9. **When I leave, all the unspent leave that I could have used on my last day is there to be settled.**
10. **Unpaid leave from one working day to another earns the same,** whether it's recorded as one
    period or working day by working day.

## Other rules
Earning:
- Each month of the leave year earns a twelfth of the allowance, spread evenly over its calendar
  days. A leave year that begins on a 15th has months from the 15th to the 14th.
- A day of employment is a day off if it's a holiday, or the hours in force give it no working time.
  Any other is a working day, even if the employee was away.
- An unbroken run of days off earns nothing if the working days just before and after it are both in
  absences that earn no leave, whatever other absence is recorded on it. That holds however long the
  run is, across the end of a month or a leave year, and whichever period the statement is for. In
  any other run, a day only earns nothing if it's in such an absence itself.
- A week that's longer than full time earns more than the allowance, in proportion.
- A fraction of a minute passes to the next month, and is dropped at the end of the leave year.
- Only a leave year earns exactly the allowance. Another twelve months may earn a little more or less.
- With monthly earning, a month's leave is credited on its last day. So if nothing carries over, the
  year's last credit can only be used on that day.
- A leaver's last month is credited on their last day.
- Leave that's credited in advance follows that whole year's history. So recording shorter hours,
  unpaid leave or a last day reduces the credit, and may uncover vacation that's already taken.
- An opening balance replaces all credits and vacations before its date, and is never reworked.
  A credit on or after that date is given in full, even for a month that began earlier.

Spending and losing:
- A day's order is credit, vacation, expiry, and then the carry-over limit. So leave can be used on
  the day it's credited and on the day it expires, and a statement includes its last day's losses.
  Someone's last day of employment has none.
- Of portions that expire together, the oldest is spent first. Those that never expire go last.
- The carry-over limit applies to the whole balance, and takes the leave that would expire soonest.
  It doesn't apply to someone who leaves on the leave year's last day, since they carry nothing over.
- Leave that can still be used on the last day of employment doesn't expire, even if it's an opening
  portion, and still shows its own expiry date. After that day nothing is earned, used or lost, so
  every later statement has the same balance to be settled.
- A vacation costs its days' working minutes. Holidays, days of any other absence and days outside
  the employment cost nothing. Vacations that overlap add up, to at most the day's working minutes.
- A balance doesn't go below zero, and an opening balance can't be negative. Vacation that the
  balance doesn't cover on its day is listed as uncovered, and isn't charged later. The caller
  settles it.
- Sickness doesn't put off expiry, and new hours don't revalue leave that's already earned.
- Leave that would expire after the year 9999 never expires.

Requests:
- A request may be in the past. One with no working time in it is covered, and costs nothing.
- An approved vacation that's already short only stops a request that makes some day shorter. The
  statement beside a `covered` verdict still lists the old shortfall.
- A request gets a problem, and no verdict, if it's outside the employment, begins before the opening
  balance, or together with approved vacation comes to more than a day's working minutes.

Limits:
- A call has one spell of employment and one policy. After a rehire or a change of policy, the caller
  passes what remained as an opening balance. Service counts from the hire date that's passed.
- Hours have to be in force on the hire date, even with an opening balance.
- A statement can't begin before the opening balance.
