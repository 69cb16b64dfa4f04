Leave from 2027-01-01 to 2027-12-31, in hours and minutes

Summary
  opening     40:00
+ earned     160:00
- used       120:00
- expired     40:00
= remaining   40:00

Changes, and the balance after each
2027-01-31  earned                 +16:40   56:40  leave of 2027-01-31, good through 2028-03-31
2027-02-15  used                    -6:40   50:00  leave of 2026-10-31, good through 2027-03-31
2027-02-15  used                    -1:20   48:40  leave of 2026-11-30, good through 2027-03-31
2027-02-16  used                    -8:00   40:40  leave of 2026-11-30, good through 2027-03-31
2027-02-17  used                    -7:20   33:20  leave of 2026-11-30, good through 2027-03-31
2027-02-17  used                    -0:40   32:40  leave of 2026-12-31, good through 2027-03-31
2027-02-28  earned                 +16:40   49:20  leave of 2027-02-28, good through 2028-03-31
2027-03-31  earned                 +16:40   66:00  leave of 2027-03-31, good through 2028-03-31
2027-03-31  expired                -16:00   50:00  leave of 2026-12-31, good through 2027-03-31
2027-04-30  earned                 +16:40   66:40  leave of 2027-04-30, good through 2028-03-31
2027-05-31  earned                 +13:20   80:00  leave of 2027-05-31, good through 2028-03-31
2027-06-30  earned                 +13:20   93:20  leave of 2027-06-30, good through 2028-03-31
2027-07-31  earned                 +13:20  106:40  leave of 2027-07-31, good through 2028-03-31
2027-08-02  used                    -8:00   98:40  leave of 2027-01-31, good through 2028-03-31
2027-08-03  used                    -8:00   90:40  leave of 2027-01-31, good through 2028-03-31
2027-08-04  used                    -0:40   90:00  leave of 2027-01-31, good through 2028-03-31
2027-08-04  used                    -7:20   82:40  leave of 2027-02-28, good through 2028-03-31
2027-08-05  used                    -8:00   74:40  leave of 2027-02-28, good through 2028-03-31
2027-08-09  used                    -1:20   73:20  leave of 2027-02-28, good through 2028-03-31
2027-08-09  used                    -6:40   66:40  leave of 2027-03-31, good through 2028-03-31
2027-08-10  used                    -8:00   58:40  leave of 2027-03-31, good through 2028-03-31
2027-08-11  used                    -2:00   56:40  leave of 2027-03-31, good through 2028-03-31
2027-08-11  used                    -6:00   50:40  leave of 2027-04-30, good through 2028-03-31
2027-08-12  used                    -8:00   42:40  leave of 2027-04-30, good through 2028-03-31
2027-08-16  used                    -2:40   40:00  leave of 2027-04-30, good through 2028-03-31
2027-08-16  used                    -5:20   34:40  leave of 2027-05-31, good through 2028-03-31
2027-08-17  used                    -8:00   26:40  leave of 2027-05-31, good through 2028-03-31
2027-08-18  used                    -8:00   18:40  leave of 2027-06-30, good through 2028-03-31
2027-08-19  used                    -5:20   13:20  leave of 2027-06-30, good through 2028-03-31
2027-08-19  used                    -2:40   10:40  leave of 2027-07-31, good through 2028-03-31
2027-08-31  earned                 +13:20   24:00  leave of 2027-08-31, good through 2028-03-31
2027-09-30  earned                 +13:20   37:20  leave of 2027-09-30, good through 2028-03-31
2027-10-31  earned                 +13:20   50:40  leave of 2027-10-31, good through 2028-03-31
2027-12-31  earned                 +13:20   64:00  leave of 2027-12-31, good through 2028-03-31
2027-12-31  over carry-over limit  -10:40   53:20  leave of 2027-07-31, good through 2028-03-31
2027-12-31  over carry-over limit  -13:20   40:00  leave of 2027-08-31, good through 2028-03-31

What remains, in the order it will be spent
13:20  leave of 2027-09-30, good through 2028-03-31
13:20  leave of 2027-10-31, good through 2028-03-31
13:20  leave of 2027-12-31, good through 2028-03-31
