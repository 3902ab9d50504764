# Notes

## Open questions
SPEC.md gives no numbers, so those in README.md are our choices. The owner should confirm these
before anyone is paid by them.
- **Are these the buyer's grades?** We end them at 15.50, 16.50, 17.50 and 19.00 µm. A width on a
  boundary gets the finer grade, in the herder's favor.
- **Do a lot's sacks hold about the same amount of down?** The instruments send no weights, so each
  sack counts equally. A lot with a very small sack among large ones should be split.
- **What is paid for a lot that sits on a boundary?** No amount of sampling makes it final. We say
  so, name the grades that it could be, and leave the price to the buyer and the herder.
- **When should we give up on a lot?** We do once its range is within 0.40 µm. So two in three lots of
  16.32 µm are called undecided, though more tufts could make them `first`. We could keep asking
  while the mean is over 0.10 µm from the boundary, at the cost of hundreds of tufts.
- **Should hair or unreadable fibers hold up a grade?** They don't. A lot that's 90% either is graded
  on the rest, and only COUNT and SACKS show it. Yet one sack with no down holds up its lot for good
  once its turn comes, and the others have to be opened as a new lot.
- **Can a lot of one or two sacks be graded?** It has no "several sacks" to sample. We grade it once
  every sack is sampled, from as many tufts as a larger lot needs.
- **Who watches the operator?** We take labels and checks as they're sent. Someone could send one
  tuft under two labels, fail a check to discard fibers, or open the same sacks as a new lot.
  They also choose where in a sack each tuft is taken, and how many of its fibers to measure.
- **Should a check expire?** It doesn't with time.

## Rules that must always hold
1. Every fiber is counted once, as down, coarse or rejected, even if it's sent twice or the power
   fails.
2. Coarse hair and rejected fibers never count toward my fineness.
3. Thousands of fibers from one tuft never stand in for sampling several sacks.
4. A grade is final only when its whole uncertainty range fits that grade.
5. My grade never rests on an instrument that didn't pass its reference check, both before and after
   it measured my fibers.
6. Nobody can decide my lot's grade, or have it called undecided, by choosing which of its sacks to
   open or to go back to.
7. Once I'm told that a grade is final, it never changes.
8. No lot gets a new final grade until all of its sacks count, or the first 30 drawn.
9. How my tufts are numbered never changes a verdict.
10. No fiber is confirmed unless its instrument passed against the same reference before and after
    measuring it.

## Other rules
- Every buyer can read every lot, and every instrument can measure for any lot.
- A lot is never removed, and its name is never free again.
- A tuft that several instruments measure under one label is one tuft.
- A message with one malformed word, or for a lot or sack that doesn't exist, is refused whole. Its
  fibers aren't counted until it's corrected and sent again.
- If an instrument breaks with fibers unchecked, their lots wait until someone signs in as it and
  sends `CHECK number ?`, which rejects those fibers.
- A message with a used number gets `ERR repeat` even if it differs from the one that was counted. So
  an instrument that has lost its place has to go on from `next=`.
- An instrument with 10,000 unchecked tufts gets `ERR check` for any other, until it sends a check.
- A sack that has shown 1,000 coarse fibers, and more of them than down, is called mostly hair. It
  isn't skipped, so its lot waits until it gives two tufts that count.
- A range is rounded outward to 0.01 µm, and never goes outside 5 to 30 µm.
- A connection that's silent for 30 minutes, or takes over a minute to send a line, is closed.
- Tufts that counted before the server kept their order stay in the order of their numbers, ahead of
  any that count later.
- A pass that was saved before the server kept its reference is trusted for any reference. That lasts
  through the instrument's next check, which confirms its waiting fibers if it passes.
