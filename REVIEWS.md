# Reviews

## 2027-01-07, of commit 04daeff
**I found no bug.**

What I tried, all through the C interface:
- The ticket's six cases, and README.md's demo.
- 55,000 random statements and 110,000 requests, against a new model in exact fractions that follows
  NOTES.md. All lines, shortfalls, costs and verdicts agreed, and 992 requests were nearly covered.
  They mixed leavers, borrowing, opening balances with tied portions, part days, repeated and unsorted
  records, leave years from February 29 or a 31st, the years 0 and 9999, and the largest limits.
- Impossible values and contradictory records. Each stopped the call, or came back as a problem.
- 100,000 opening portions, or as many changes of hours, allowances and vacations, took under 1 s.
  Assessing a request for all 10,000 years took 2.4 s.
- 2,000 more calls under valgrind, which found no leak or bad access.

### For the owner to decide
These all follow NOTES.md, but could hurt someone. Dates are in 2027. The first three use the ticket's
employee, who earns 929 minutes in January and has a tolerance of 60.

1. **The order of asking decides whether 31 minutes are forgiven.** With February 1 approved, February 2
   is nearly covered. With February 2 approved, February 1 is refused: "it takes 0:31 hours that approved
   vacation needs". The days off and the shortfall are the same. So anyone who books a later vacation
   first still needs overruling by hand. This is the open question in NOTES.md.
2. **Allowing borrowing can turn a leaver's yes into a refusal.** Credit in advance, set the last day to
   January 31, and ask for January 28 to 29. With a borrowing limit of 0, it's nearly covered. With 480,
   it's refused, since 0:31 more would be owed on leaving. With 10, it's refused with "leave runs out on
   2027-01-29, and 0:21 hours would be uncovered". That's within the tolerance, and the text doesn't
   give the real reason, which is the 10 borrowed minutes.
3. **The tolerance has no yearly cap.** Going 60 short after each credit got eleven yeses from February
   to December, and 11 hours that are never charged. With a tolerance of 480, it's 88 hours.
4. **An opening balance fixes the year's advance credit, with no warning.** Someone who is credited 200
   hours on January 1 and leaves on June 30 has 100 to settle. But if the borrowing limit changed on
   March 1, and the caller passed what then remained as an opening balance, as README.md advises, they
   have 200. Likewise, raising the allowance on July 1 adds nothing that year, and moving the leave year
   to April 1 credits 400 hours for 15 months, and not 250. README.md only says to correct the balance
   when the way of crediting changes.

## 2027-01-07, a second review, of commit 685812e
**I found no bug.**

The first review compared answers with a model of NOTES.md. So I compared the library's answers with
each other, and tried its text and its host. All was through the C interface of README.md's release:
- 12,000 random histories, each with 12 requests in a row, where each yes was approved before the next.
  No yes uncovered a day outside its request, and the release always agreed with `stet build`.
- 150,000 statement texts, read back. Each agreed with its struct, and its signed lines added up. Each
  verdict's text had its date and minutes.
- The same history with its records split by the day, shuffled or (but for vacations) repeated, moved by
  400 years, given a last day of 9999-12-31, or handed over by an opening balance. No statement changed.
- One thing made more generous: the allowance, the carry-over or the tolerance, or a vacation canceled.
  Nothing got worse, except that a slightly larger allowance can round one month a minute lower. A larger
  borrowing limit lost some yeses, but only as in case 2 above, or where vacation was already uncovered.
- Records in read-only memory, null lists, garbage in absent values, 7,700 limits on the heap, and 16
  threads with small stacks that mixed good calls with stopped ones, also under helgrind and across forks.

### For the owner to decide
These too follow NOTES.md, but could hurt someone. Unless it says otherwise, each uses the ticket's policy
and employee without the unpaid day, so a month earns 960 minutes. Dates are in 2027.

5. **Someone with no leave can take half an hour off every day after all,** which the ticket set out to
   prevent. They hold nothing until January 31, and 30 a day from January 4 to 29 is refused. But 3 a day
   from January 4 to February 1 is nearly covered, since it costs 63 and is 60 short, and it's nearly
   covered again after each approval. Ten such requests give 30 minutes off on all 20 days, for 30 minutes
   of leave. With 160, all 20 days are off for one day's leave. More simply, January 29 to February 1 is
   refused, but passes as eight requests of 60 a day. So case 3's 11 hours a year is no upper bound.
6. **During an absence with no known end, any request is "Covered."** Record sickness from February 15 to
   9999-12-31, and ask for July 5 to August 27. It's covered, at a cost of 0, which the text doesn't give.
   Once the sickness is closed on February 19, that approved vacation has 208 hours uncovered.
7. **A part day that's recorded twice is charged twice, with no warning.** With 240 minutes approved on
   March 1, the same request is "Covered." again, and storing it uses 480. A whole day that's asked for
   twice gets a problem, and costs one day if it's stored twice. So only part days suffer from a retry.
8. **Leave that "never expires" is lost to the carry-over limit.** Open on January 1 with 160 such hours,
   as for long service, under a limit of 40. Even with all of December taken off, 120 of them go on
   December 31, since newer leave is spent first. Until then the statement says "never expires".
9. **An unpaid day costs a part-timer much less than its share, unless the next is unpaid too.** Someone
   who works only Mondays earns 2,304 minutes a year. With 26 unpaid Mondays in a row they earn 1,183, but
   with every other Monday unpaid they earn 2,139, for the same half of the work. For a full-timer in
   March, an unpaid Friday and Monday lose 124 minutes, and a Tuesday and Wednesday lose 62.
10. **A last credit that falls on a day off can't be taken without borrowing.** Someone who leaves on
    Friday, January 29 may take that day off. If their last day is recorded as Sunday, January 31, it's
    refused. And if nothing carries over, December 2028's 16 hours are credited and lost on a Sunday.
