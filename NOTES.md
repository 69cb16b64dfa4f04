# Notes

## Rules that must always hold
1. **No minute goes missing.** My opening leave plus what I earned equals what I used, what expired
   and what remains, in whole minutes, and the statement's lines add up to those figures. What I owed
   at the start, plus what I borrowed, less what I repaid, is what I owe at the end. Each period opens
   with the leave or the debt that the one before it left.
2. **The leave that expires soonest is spent first.**
3. **I only spend leave that I have or may borrow:** no portion before it's earned, none after it
   expires, and none twice. Borrowing never takes my debt over the limit. While I'm employed, leave
   that has expired is off my balance.
4. **No yes leaves an approved vacation less covered, or adds to what I owe when I leave.**
5. **A request that my leave and my borrowing limit cover isn't refused,** unless it would break rule 4.
6. **A full leave year of work earns the full allowance,** however it's split up and rounded.
7. **Good records get an answer.** A problem is only returned if it's really there.
8. **I only forfeit leave when I pass into a new leave year,** and only what's over the carry-over limit.
9. **When I leave, all the unspent leave that I could have used on my last day is there to be settled.**
10. **Unpaid leave from one working day to another earns the same,** whether it's recorded as one
    period or working day by working day.
11. **I never owe leave and hold leave at the end of the same day.**
12. **The tolerance is never exceeded, or given twice for the same day.** A nearly covered request is
    short by just the minutes that its verdict gives. Right after it's approved, those are all that's
    uncovered on its days.
13. **The tolerance changes no statement, and no verdict that's a yes without it.**
14. **A request that has working days, all of them in absences, never gets a verdict.**

## Other rules
Earning:
- Each month of the leave year earns a twelfth of the allowance, spread evenly over its calendar
  days. A leave year that begins on a 15th has months from the 15th to the 14th.
- A day of employment is a day off if it's a holiday, or the hours in force give it no working time.
  Any other is a working day, even if the employee was away.
- Days off between two unpaid working days earn nothing whatever other absence is recorded on them,
  however many they are, across the end of a month or a leave year, and whichever period the statement
  is for. Any other day only earns nothing if it's in an absence that earns no leave.
- A week that's longer than full time earns more than the allowance, in proportion.
- A fraction of a minute passes to the next month, and is dropped at the end of the leave year.
- Only a leave year earns exactly the allowance. Another twelve months may earn a little more or less.
- With monthly earning, a month's leave is credited on its last day. So if nothing carries over, the
  year's last credit can only be used on that day.
- A leaver's last month is credited on their last day.
- Leave that's credited in advance follows that whole year's history. So recording shorter hours,
  unpaid leave or a last day reduces the credit, and vacation that's already taken may then be
  borrowed or uncovered.
- An opening balance replaces all credits and vacations before its date. A credit on or after that
  date is given in full, even for a month that began earlier.

Spending and losing:
- A day's order is credit, repayment, vacation, expiry, and then the carry-over limit. So leave can be
  used on the day it's credited and on the day it expires, and a statement includes its last day's
  losses.
- Of portions that expire together, the oldest is spent first. Those that never expire go last.
- The carry-over limit applies to the whole balance, and takes the leave that would expire soonest.
- What a leaver has to settle includes opening portions, and each portion still shows its own expiry date.
- A vacation costs its days' working minutes. Holidays and days outside the employment cost nothing.
  Vacations that overlap add up, to at most the day's working minutes.
- Uncovered vacation isn't charged later, whatever its cause. The caller settles it.
- Sickness doesn't put off expiry, and new hours don't revalue leave that's already earned.
- Leave that would expire after the year 9999 never expires.

Borrowing:
- Only what's left of a credit after repaying can be spent, expire or be forfeited.
- A debt never expires, and passes whole into a new leave year. A leaver's stays to be settled.
- An opening balance may owe as much as a portion may hold, even over the borrowing limit. Nothing
  more is then borrowed until the debt is under the limit. It's a problem if it both owes and holds
  more than 0 minutes.
- Borrowed minutes count as used on the vacation's day, on a line that follows the day's used lines.
- A repaid line follows the earned line, which shows the whole credit, and names that portion. A portion
  is listed even if all of it went to repay.
- The text gives the total borrowed, the total repaid and what's owed at the end, each unless it's 0.
  A repaid line's minutes have no sign there.

Requests:
- The tolerance applies to each request afresh, whatever is uncovered on other days, and has no yearly cap.
- Only a day that's uncovered has had the tolerance. So a later request that shares just the covered
  days of a nearly covered one may be nearly covered too, and go short on those.
- Where a request shares a day with approved vacation, that day's leave goes to the approved vacation
  first. So it's only less covered if the day as a whole has fewer minutes covered than before.
- A request may be in the past. One with no working day in it is covered, and costs nothing.
- An approved vacation that's already short only stops a request that makes some day shorter. The
  statement beside a covered request still lists the old shortfall.
- A request gets a problem, and no verdict, if it begins before the opening balance, is outside the
  employment, or together with approved vacation comes to more than a day's working minutes.

Limits:
- A call has one spell of employment. After a rehire, the caller passes what remained or was owed as
  an opening balance. Service counts from the hire date that's passed.
- Hours have to be in force on the hire date, even with an opening balance.
- A statement can't begin before the opening balance.
