# Notes

## Open questions
- **An approved vacation is already short without the request. Is the request refused?** Only if it
  makes some day shorter. A request that uses leave which would expire first harms nothing, so it's
  covered, and the statement beside the verdict still lists the old shortfall.
- **May a balance go below zero?** No. Vacation that the balance doesn't cover on its day is listed
  as uncovered, and isn't taken out of leave that's earned later. The caller settles it.

## Rules that must always hold
1. **No minute goes missing.** My opening leave plus what I earned equals what I used, what expired
   and what remains, in whole minutes, and the statement's lines add up to those figures.
2. **The leave that expires soonest is spent first.**
3. **I only spend leave that I have:** none before it's earned, none after it expires, and none twice.
4. **A new request never takes leave from a vacation that's already approved.**
5. **A request that my leave covers isn't refused.**
6. **A full year of work earns the full allowance,** however it's split up and rounded.
