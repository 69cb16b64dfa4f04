# Reviews

## 2027-01-07, of commit 04daeff
**I found no bug.**

What I tried, all through the C interface:
- The ticket's six cases, and README.md's demo.
- 55,000 random statements and 110,000 requests, against a new model in exact fractions that follows
  NOTES.md. All lines, shortfalls, costs and verdicts agreed, and 992 requests were nearly covered.
  They mixed leavers, borrowing, opening balances with tied portions, part days, repeated and unsorted
  records, leave years from February 29 or a 31st, the years 0 and 9999, and the largest limits.
- Impossible values and contradictory records. Each stopped the call, or came back as a problem.
- 100,000 opening portions, or as many changes of hours, allowances and vacations, took under 1 s.
  Assessing a request for all 10,000 years took 2.4 s.
- 2,000 more calls under valgrind, which found no leak or bad access.

### For the owner to decide
These all follow NOTES.md, but could hurt someone. Dates are in 2027. The first three use the ticket's
employee, who earns 929 minutes in January and has a tolerance of 60.

1. **The order of asking decides whether 31 minutes are forgiven.** With February 1 approved, February 2
   is nearly covered. With February 2 approved, February 1 is refused: "it takes 0:31 hours that approved
   vacation needs". The days off and the shortfall are the same. So anyone who books a later vacation
   first still needs overruling by hand. This is the open question in NOTES.md.
2. **Allowing borrowing can turn a leaver's yes into a refusal.** Credit in advance, set the last day to
   January 31, and ask for January 28 to 29. With a borrowing limit of 0, it's nearly covered. With 480,
   it's refused, since 0:31 more would be owed on leaving. With 10, it's refused with "leave runs out on
   2027-01-29, and 0:21 hours would be uncovered". That's within the tolerance, and the text doesn't
   give the real reason, which is the 10 borrowed minutes.
3. **The tolerance has no yearly cap.** Going 60 short after each credit got eleven yeses from February
   to December, and 11 hours that are never charged. With a tolerance of 480, it's 88 hours.
4. **An opening balance fixes the year's advance credit, with no warning.** Someone who is credited 200
   hours on January 1 and leaves on June 30 has 100 to settle. But if the borrowing limit changed on
   March 1, and the caller passed what then remained as an opening balance, as README.md advises, they
   have 200. Likewise, raising the allowance on July 1 adds nothing that year, and moving the leave year
   to April 1 credits 400 hours for 15 months, and not 250. README.md only says to correct the balance
   when the way of crediting changes.
