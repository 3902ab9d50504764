# Notes

## Open questions
SPEC.md gives no numbers, so those in README.md are our choices. The owner should confirm these
before anyone is paid by them.
- **Are these the buyer's grades?** We end them at 15.50, 16.50, 17.50 and 19.00 µm. A width on a
  boundary gets the finer grade, in the herder's favor.
- **Do a lot's sacks hold about the same amount of down?** The instruments send no weights, so each
  sack counts equally. A lot with a very small sack among large ones should be split.
- **What is paid for a lot that sits on a boundary?** No amount of sampling makes it final. We say
  so, name the grades that it could be, and leave the price to the buyer and the herder.
- **Can a lot of one or two sacks be graded?** It has no "several sacks" to sample. We grade it once
  every sack is sampled, from as many tufts as a larger lot needs.
- **Should every sack be opened?** We stop once a random sample is enough, which can miss one sack
  that's unlike all the rest.
- **Who watches the operator?** We take labels and checks as they're sent. Someone could send one
  tuft under two labels, fail a check to discard fibers, or open the same sacks as a new lot.
  They also choose where in a sack each tuft is taken.

## Rules that must always hold
1. Every fiber is counted once, as down, coarse or rejected, even if it's sent twice or the power
   fails.
2. Coarse hair and rejected fibers never count toward my fineness.
3. Thousands of fibers from one tuft never stand in for sampling several sacks.
4. A grade is final only when its whole uncertainty range fits that grade.
5. My grade never rests on an instrument that didn't pass its reference check, both before and after
   it measured my fibers.
6. Nobody can decide my lot's grade, or have it called undecided, by choosing which of its sacks to
   open or to go back to.
7. Once I'm told that a grade is final, it never changes.

## Other rules
- Every buyer can read every lot, and every instrument can measure for any lot.
- A lot is never removed, and its name is never free again.
- A tuft that several instruments measure under one label is one tuft.
- A message with one malformed word, or for a lot or sack that doesn't exist, is refused whole. Its
  fibers aren't counted until it's corrected and sent again.
- A check never expires. If an instrument breaks with fibers unchecked, their lots wait until someone
  signs in as it and sends `CHECK number ?`, which rejects those fibers.
- An instrument with 10,000 unchecked tufts gets `ERR check` for any other, until it sends a check.
- A sack that has shown 1,000 coarse fibers, and more of them than down, is called mostly hair. It
  isn't skipped, so its lot waits until it gives two tufts that count.
- A range is rounded outward to 0.01 µm, and never goes outside 5 to 30 µm.
- A connection that's silent for 30 minutes, or takes over a minute to send a line, is closed.
