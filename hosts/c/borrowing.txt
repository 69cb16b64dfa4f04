Covered by borrowing from 2027-02-17, with up to 23:20 hours owed.
Refused: leave runs out on 2027-02-24, and 7:20 hours would be uncovered.
Refused: 6:00 more hours would be owed on leaving on 2027-03-31.

Leave from 2027-01-01 to 2027-02-28, in hours and minutes

Summary
  opening     0:00
+ earned     33:20
- used       40:00
- expired     0:00
= remaining  -6:40

Borrowing
borrowed         23:20
repaid           16:40
owed at the end   6:40

Changes, and the balance after each
2027-01-31  earned    +16:40   16:40  leave of 2027-01-31, good through 2028-03-31
2027-02-15  used       -8:00    8:40  leave of 2027-01-31, good through 2028-03-31
2027-02-16  used       -8:00    0:40  leave of 2027-01-31, good through 2028-03-31
2027-02-17  used       -0:40    0:00  leave of 2027-01-31, good through 2028-03-31
2027-02-17  borrowed   -7:20   -7:20
2027-02-18  borrowed   -8:00  -15:20
2027-02-19  borrowed   -8:00  -23:20
2027-02-28  earned    +16:40   -6:40  leave of 2027-02-28, good through 2028-03-31
2027-02-28  repaid     16:40   -6:40  leave of 2027-02-28, good through 2028-03-31
