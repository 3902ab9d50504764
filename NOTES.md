# Notes

## Open questions
SPEC.md gives no numbers, so those in README.md are our choices. The owner should confirm these
before anyone is paid by them.
- **Are these the buyer's grades?** We end them at 15.50, 16.50, 17.50 and 19.00 µm. A width on a
  boundary gets the finer grade, in the herder's favor.
- **Do a lot's sacks hold about the same amount of down?** The instruments send no weights, so each
  sack counts equally. A lot with a very small sack among large ones should be split.
- **What is paid for a lot that sits on a boundary?** No amount of sampling makes it final. We say
  so, name the grades that it could be, and leave the price to the buyer and the herder.
- **Can a lot of one or two sacks be graded?** It has no "several sacks" to sample. We grade it once
  every sack is sampled, from as many tufts as a larger lot needs.

## Rules that must always hold
1. Every fiber is counted once, as down, coarse or rejected, even if it's sent twice or the power
   fails.
2. Coarse hair and rejected fibers never count toward my fineness.
3. Thousands of fibers from one tuft never stand in for sampling several sacks.
4. A grade is final only when its whole uncertainty range fits that grade.
5. My grade never rests on an instrument that didn't pass its reference check, both before and after
   it measured my fibers.
6. Nobody can decide my grade by choosing which sacks to open.
7. Once I'm told that a grade is final, it never changes.
