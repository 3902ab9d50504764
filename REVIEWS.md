# Reviews

## 2027-01-09, of 9949a76
**No bug found.**

### What was tried
All of it was against the built server.
- Some 350,000 verdicts on 1,768 random lots, with and without weights, agreed with a separate model in
  Python, as did COUNT and SACKS. The histories had three instruments, corrections, tufts out of turn
  and in parts, failed checks, and some 3,500 kills, some with a change of reference.
- The edges of widths, checks, weights, names and line lengths; lines cut short; pipelining; names
  that begin alike; wrong tokens and roles; bad settings; README.md's examples; both earlier releases'
  data.
- 25 kills while eight instruments and a buyer were writing, and 500 races of two corrections with a
  first fiber. Nothing that was answered was lost or counted twice.
- Data files cut, changed or removed, a folder reached through a link, and a second server on it.
- 1,000 sacks of 100 tufts: GRADE takes 17 ms, a restart 0.2 s, and the server 36 MB.

### For the owner to decide
These are gaps that could hurt someone, worst first. Tufts have 100 fibers of one width, and the
advice was followed unless the tufts are listed.

1. **Sacks with coarse pockets get a wrong final grade about one time in five.** README.md says that
   its simulated lots vary normally, but this isn't among the buyer's limits. In `OPEN a 3`, let a fifth
   of each sack's tufts be 21.00 and the rest 14.50, so that the lot is 15.80, `first`. Of 300 such lots,
   66 got `FINAL grade=superfine`, as in `mean=14.50 low=13.80 high=15.20 sacks=3 tufts=6`, and the rest
   were undecided. Weighing doesn't help: with 6, 8, 35, 40, 40 and 25 kg, and a tenth of the tufts at
   21.00 among 15.00, 59 of 300 did. Should a grade need more tufts, or the buyer be warned?
2. **One stray fiber fixes a mistyped weight** (the open question in NOTES.md). After
   `OPEN slip 6 60 8 35 40 40 25`, an instrument that had never passed a check sent
   `FIBERS 1 slip 3 1 ?`. That showed no width, but `WEIGH slip 1 6` got `ERR fixed`. The ticket's
   `second` clip then got `FINAL grade=first mean=16.18`. Nothing marks an abandoned lot as void.
3. **An operator can choose the grade.** Three sacks of six tufts at 15.80 fit `first`. Sending 2,000
   more fibers at 13.50 under each of sack 1's old labels gave `FINAL grade=superfine mean=15.07`. In
   another lot, SACKS showed two waiting tufts at 19.00, `CHECK n ?` discarded them, and tufts at 14.50
   then gave `superfine`. The same widths under six labels are also enough for a grade.
4. **Hair counts as weight.** Of two sacks of 40 kg, one was 90% hair with down at 14.50, and the other
   all down at 17.20. Six tufts of each gave `FINAL grade=first mean=15.85`, though nearly all of the
   lot's down is `second`.
5. **A large lot with no weights can hide odd sacks.** With 95 sacks at 15.30 and five at 21.00, the
   lot is 15.59, `first`. Of 200 such lots, 11 got `FINAL grade=superfine`.
6. **Unreadable fibers hold up nothing.** Six tufts that were each 90% `?` gave a final grade that
   didn't mention them.
7. **A lot can be held up for good.** One unchecked `?` from an instrument that never came back kept a
   lot at `CHECK instruments=`, and a sack of only hair kept another at `need=down`.
8. **An earlier release's pass serves for any reference.** With test/earlier-data and
   `--reference 18.00`, `east` had 100 new fibers confirmed by its first check against 18.00.
9. **Tampering with the data folder can undo an answered correction.** Both cases are the store's way.
   With the last 60 bytes of the log cut off after a kill, the server started with a line in its log,
   and a weight was 60.00 again. (After a clean stop, it refused to start.) With the folder moved and a
   copy put in its place while the server ran, `WEIGH` got `OK` and was saved only in the moved folder,
   with no warning. README.md says nothing on backups or moving the data.

### What's called proved
Each of these slips, made in a scratch clone, passed `stet prove` and made a sentence of "What's
proved" false. The tests caught all four. README.md now says that those parts are only tested.
- `State.verdict_to_tell` calls a lot undecided when it has earned a grade. No claim ties GRADE's
  unsaved verdicts to `judge`.
- `Instrument.new` starts an instrument as passed, before any check.
- `State.is_latest` accepts every earlier sign-in. The claims use it as their own definition.
- `Sack.new` puts the newest tuft first, so that extra tufts move the mean.

## 2027-01-09, of b278ee5
**No bug found.** Gap 10 comes closest, since it goes against the wording of rule 6.

### What was tried
This looked where the review above didn't, again against the built server.
- Four earlier releases, built from the history: 143 upgrades in random chains kept every count, sack,
  message number and final grade. The three from before weights refuse weighed data, and leave it whole.
- 50 kills, clean stops and spells of refused disk writes during six million messages, 11 of them in a
  rewrite of the log. Nothing that was answered was lost or counted twice.
- With the disk refusing writes, or memory full (1.2 million tufts in 64 MB), a write gets `ERR down`
  and reads go on. Once the disk has room, writes work again with no restart.
- A check of 10,000 tufts takes 0.07 s, and GRADE of the largest lot, measured by six instruments,
  0.12 s. While one buyer sent 1,500 GRADEs at once, an instrument's check waited 0.02 s.
- Half-closed and dropped connections, streams that trickle for over a minute, 600 silent strangers,
  100 wrong tokens, and odd lists of tokens.
- Lots of 300 and 1,000 sacks at 15.51 µm, varying normally by 1 to 1.5 µm. Of 3,320, 18 got a wrong
  final grade (0.5%), as did 74 of 3,000 (2.5%) with an instrument at the edge of its tolerance. Both
  are within README.md's figures. All but 320 were followed only as far as 120 sacks.

### For the owner to decide
These go on from the list above. Tufts again have 100 fibers of one width, unless it says otherwise.

10. **Opening one more sack can turn a grade into undecided.** In `OPEN a 42`, follow the advice, with
    each sack's first two tufts at 15.31 and its third at 15.29. After 30 sacks there's no more to
    sample, and a check gives `FINAL grade=superfine … high=15.50 sacks=30 tufts=90`. But if two tufts
    at 15.29 are taken from the 31st sack drawn before that check, it's
    `UNDECIDED grades=superfine,first … high=15.51 sacks=31 tufts=62`, as the 30 third tufts stop
    counting. One more tuft from that sack makes it final, but the server doesn't ask for it. Opening
    the 32nd instead changes nothing. In simulated lots of 15.28 that had earned their grade, opening
    the next sack left 11 of 410 undecided. It's listed as a gap since README.md says that a sack counts
    once those before it do, and the lot stays open. Should the server ask that sack to catch up, or
    should rule 6 allow this?
11. **Any buyer can change another's weights unnoticed.** After `OPEN clip 6 6 8 35 40 40 25`, a second
    buyer set sack 1 to 60, and sacks 4 and 5 to 13. The total was still `kg=154.00`, and the ticket's
    `second` clip got `FINAL grade=first mean=15.90`. SACKS shows the new weights, but nothing records
    that they changed, or who changed them.
12. **The draw of a large lot with no weights can be used to hide sacks.** With 95 sacks at 15.25 and
    five at 21.00, a lot is `first`. Opening it under new names until the first 30 missed those five
    took four tries on average, and gave `superfine` 20 times in 20. OPEN also tells which sacks come
    last. With the last 30 of 60 at 21.00 and the rest at 14.50, a `third` lot got
    `FINAL grade=superfine`, even though a tuft from each coarse sack had been measured and confirmed.
13. **Tufts just short of 100 fibers of down are ignored, however many there are.** Three sacks each gave
    two tufts at 14.50, and ten with 99 fibers at 19.00 and one hair. That got
    `FINAL grade=superfine mean=14.50`, though the down that was measured averages 18.24. An instrument
    that stops at 100 fibers would lose every tuft that has a hair in this way.
14. **A grade from an early release stands, with no warning.** The release at d3e593b called a lot of 100
    `FINAL grade=superfine … sacks=3`, and today's repeats it. That's rule 7, but README.md doesn't tell
    a buyer that such grades may be wrong, and no request lists them.
15. **Fibers can be confirmed without their own instrument's pass.** `CHECK 8 14.503` got `ERR bad` for
    its third decimal, so it rejected nothing, and `CHECK 8 16.00` then confirmed 600 fibers for a final
    grade. And with `INSTRUMENTS=east:one-token,east:another-token`, the server starts with no warning,
    and a check from the second device confirmed the first one's fibers.
16. **`ERR repeat` can hide lost fibers.** An instrument that signed in again and reused number 2 for
    another tuft got `ERR repeat`, which README.md says means that it was counted. It wasn't.
17. **Two limits that the owner has accepted, and what they cost.** Of 120 lots at 15.70 µm, in 31 to 100
    sacks, 60 were undecided, after hundreds of tufts or more. And in `OPEN v 2 40 1`, 100 tufts from
    sack 1 (15.50 and 16.50 in turn) and three from sack 2 (16.00) are `FINAL grade=first`. With 97 more
    from the 1 kg sack (13.00 and 19.00 in turn), it's `UNDECIDED grades=superfine,first,second`.
