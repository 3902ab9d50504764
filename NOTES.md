# Notes

## Open questions
- **Should the first check after the upgrade confirm fibers that were already waiting?** It does, if it
  passes. Nothing says what reference the pass before them was against, and we take "trusted until
  that instrument's next check" to include that check. So rule 10 rests on trust for those fibers. If
  such a pass may have been against a wrong reference, have the instrument send `CHECK number ?` first.

## Rules that must always hold
1. Every fiber is counted once, as down, coarse or rejected, even if it's sent twice or the power
   fails.
2. Coarse hair and rejected fibers never count toward my fineness.
3. Thousands of fibers from one tuft never stand in for sampling several sacks.
4. A grade is final only when its whole uncertainty range fits that grade.
5. My grade never rests on an instrument that didn't pass its reference check, both before and after
   it measured my fibers.
6. Nobody can decide my lot's grade, or have it called undecided, by choosing which of its sacks to
   open or to go back to.
7. Once I'm told that a grade is final, it never changes.
8. No lot gets a new final grade until all of its sacks count, or the first 30 drawn.
9. How my tufts are numbered never changes a verdict.
10. No fiber is confirmed unless its instrument passed against the same reference before and after
    measuring it.

## Other rules
- Every buyer can read every lot, and every instrument can measure for any lot.
- A lot is never removed, and its name is never free again.
- A tuft that several instruments measure under one label is one tuft.
- A message with one malformed word, or for a lot or sack that doesn't exist, is refused whole. Its
  fibers aren't counted until it's corrected and sent again.
- If an instrument breaks with fibers unchecked, their lots wait until someone signs in as it and
  sends `CHECK number ?`, which rejects those fibers.
- A message with a used number gets `ERR repeat` even if it differs from the one that was counted. So
  an instrument that has lost its place has to go on from `next=`.
- An instrument with 10,000 unchecked tufts gets `ERR check` for any other, until it sends a check.
- A sack that has shown 1,000 coarse fibers, and more of them than down, is called mostly hair. It
  isn't skipped, so its lot waits until it gives two tufts that count.
- A range is rounded outward to 0.01 µm, and never goes outside 5 to 30 µm.
- A connection that's silent for 30 minutes, or takes over a minute to send a line, is closed.
- Tufts that counted before the server kept their order stay in the order of their numbers, ahead of
  any that count later.
- A pass that was saved before the server kept its reference is trusted for any reference, until that
  instrument's next check.
