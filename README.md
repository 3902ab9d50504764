# Cashmere

A buyer pays herders by the fineness of their cashmere, so a careless sample can cost a family money.
This TCP server collects fiber widths from measuring instruments. It tells the buyer either a lot's
grade, with its uncertainty, or which sack to sample next.

- **Down** is the soft fiber that's paid for, from 5 to 30 µm wide. Wider fibers, up to 200 µm, are
  coarse hair, and all others are rejected. A lot's **fineness** is the mean width of its down.
- A **lot** is the sacks that are graded together. A **tuft** is a pinch of fibers from one spot in a
  sack. Those fibers are alike, so a tuft is one observation, however many of them are measured.
- **The draw** is the random order in which a lot's sacks are to be sampled. The server makes it, so
  that nobody can choose the sacks.
- In a **check**, an instrument measures the **reference**, a sample whose width is certified.

| Grade | superfine | first | second | third | ungraded |
|-|-|-|-|-|-|
| Fineness in µm | up to 15.50 | up to 16.50 | up to 17.50 | up to 19.00 | above 19.00 |

## Grading a lot
Build the server, and start it with a token for each user and the width of your reference:

    stet build
    export BUYERS=saraa:a-long-random-token INSTRUMENTS=east:another-random-token
    tmp/main --listen 127.0.0.1:7000 --reference 16.00 --data data

In another bash, play both the buyer and the instrument. The buyer opens a lot of three sacks. The
instrument passes a check, measures ten tufts from each sack, and passes another.

    exec 3<> /dev/tcp/127.0.0.1/7000 4<> /dev/tcp/127.0.0.1/7000
    buyer() { echo "$*" >&3; head -n 1 <&3; }
    scope() { echo "$*" >&4; head -n 1 <&4; }
    buyer BUYER a-long-random-token
    buyer OPEN bat-1 3
    scope INSTRUMENT another-random-token
    n=0
    scope CHECK $((++n)) 16.03
    for sack in 1 2 3; do for tuft in $(seq 10); do
      scope FIBERS $((++n)) bat-1 $sack $tuft $(seq 12 0.05 17.$sack) 68.4 '?'
    done; done
    scope CHECK $((++n)) 15.98
    buyer GRADE bat-1

The last reply gives the grade, the fineness, and the **range** that the true fineness should be in:

    OK FINAL grade=superfine mean=14.60 low=14.37 high=14.83 sacks=3 tufts=30 tuft_sd=0.00 sack_sd=0.05

If the sacks differ in size, give their kilograms as you open the lot. In the same bash, this corrects
a 6 that was typed as 60, and then measures whichever sack GRADE asks for:

    buyer OPEN clip 6 60 8 35 40 40 25
    buyer WEIGH clip 1 6
    given=()
    while [[ $(buyer GRADE clip) =~ SAMPLE\ sack=([0-9]+) ]]; do
      sack=${BASH_REMATCH[1]}
      width=$( ((sack <= 2)) && echo 14.50 || echo 17.00)
      scope FIBERS $((++n)) clip $sack $((++given[sack])) $(yes $width | head -n 100)
    done
    scope CHECK $((++n)) 16.00
    buyer GRADE clip

The two small sacks have the finest down, so with no weights this lot would be `first`. It gets:

    OK FINAL grade=second mean=16.77 low=16.54 high=17.01 sacks=6 tufts=30 tuft_sd=0.00 sack_sd=1.29 kg=154.00

## How a lot is graded
- **Fibers need a passed check both before and after them,** against the same `--reference`. A check
  passes if it's within 0.10 µm. Without the first, fibers are rejected as they arrive. Otherwise they
  wait for their instrument's next check to confirm or reject them, even across a restart.
- **A tuft counts once it has 100 fibers of down,** confirmed or waiting, from any instruments. One with
  50 to 99 has to be finished before anything else. A sack's tufts count in the order that they reached
  100, whatever their numbers. One that a check takes below 100 loses its place.
- **A sack counts once two of its tufts do, and all the sacks drawn before it count.**
- **The sample** is the same number of tufts from each sack that counts, starting with its earliest.
  The fineness is the mean of those sacks' means. Extra tufts, and sacks with two tufts that are ahead
  of their turn, can only widen the range. So choosing sacks can't sway the grade.
- **The range** is a 99% Student's t interval for a two-stage sample, plus the instruments' 0.10 µm.
  Sacks and tufts are never assumed to vary by less than 0.25 µm.
- **A verdict shows no figures** until the sample has 30 tufts, from every sack or the first 30 drawn.
- **A grade is final** once the whole range fits it and no fiber is waiting. It's saved the first time
  that it's read, and fibers that come after that are rejected.
- **A lot that fits no grade is undecided** once its range is within 0.40 µm, or every sack has given
  100 tufts. But sampling goes on if the sample alone fits a grade, or if a later sack that counts has
  fewer tufts than each of the first 30. An undecided lot stays open for more.

A weighed lot differs in these ways.
- **Every sack has to count,** and its share of the fineness is its share of the weight.
- **Heavier sacks give more tufts, in rounds.** By round r, a sack owes r times its weight divided by
  the heaviest sack's, rounded up, but at least 2 tufts and at most 100. The sample is what each sack
  owed by the last round that all have completed.
- **It's undecided after round 100** instead of after 100 tufts from every sack, and it doesn't wait for
  later sacks to catch up with the first 30.
- **Only the buyer who opened it can correct a weight, and only until its first fiber arrives,** even a
  rejected one. Otherwise someone who had seen the widths could pick the grade. The draw stays the same.

## Limits that a buyer needs to know
The worst come first. These can give a lot the wrong grade for good:
1. **The operator is trusted, and can choose the grade.** An operator could send finer fibers under an
   earlier tuft's label, send one tuft under several labels, hold a tuft back, fail a check to discard
   fibers, measure in private before giving the weights, or open the same sacks as a new lot. Any
   instrument can measure for any lot, and any buyer can read and grade it.
2. **A heavy sack can be graded from very few tufts,** since the 30 are counted over the whole lot. So
   39 sacks of 1 kg supply the 30, and one of 161 kg can be graded from four. If a fifth of its tufts are
   21.00 µm and all the rest 14.50, the lot is `first`, but is told `superfine` about two times in five.
3. **Rare coarse pockets can be missed in any lot.** When they were a fifth, a tenth and a twentieth of
   the tufts, 6, 40 and 236 of 1,000 simulated lots of three sacks got a wrong grade. Pockets that are
   all in one sack are missed far more often, since a sack may give only two tufts.
4. **A lot of over 30 sacks with no weights can hide odd ones.** In a lot of 100, the first 30 drawn
   miss a single odd sack seven times in ten. A cheat could put the coarse sacks last once the draw is
   known, or open the lot under new names until a draw misses them. Weigh or split such a lot.
5. **Sacks don't count by how much down they have.** With no weights they count equally, and none can
   be added later. Weights are taken on trust and include the hair, so a hairy sack counts for too much.
6. **One stray fiber locks in a mistyped weight,** so check the weights with SACKS before measuring.
   After that you have to open a new lot, and nothing marks the old one as void.
7. **Some fibers are left out with no warning.** A tuft with under 50 fibers of down is ignored, and a
   lot that's 90% hair or unreadable is graded on its down. Only COUNT and SACKS show this. So measure
   each tuft until it has 100 fibers of down, not counting hair.
8. **A pass never expires, and a refused check rejects nothing.** A bad reading that's sent as `14.503`
   gets `ERR bad`, so send it again with two decimals, or the next pass will confirm its fibers.
9. **Data from past releases keeps their weaknesses.** Their grades stand, though some rest on only three
   sacks of a large lot or on six tufts, as `sacks=` and `tufts=` show. Any buyer can correct a lot that
   was saved with no owner, and nothing records it. A pass that was saved with no reference serves for
   any reference, until that instrument's next check.

These can leave a lot with no grade:

10. **One sack or tuft can hold up its lot for good.** A sack with no down isn't skipped, and a confirmed
    tuft that runs out at 50 to 99 fibers of down can't be withdrawn. The way out is a new lot.
11. **A lot on a boundary stays undecided,** and its price is left to the buyer and the herder. So may
    one that's within 0.20 µm of a boundary, though more tufts than were asked for can settle that.
12. **Sampling more than was asked for can cost a lot a grade that nobody has read yet.** The next sack
    in the draw counts like any other, and so do extra tufts once their round is complete. The lot may
    then be undecided, or get another grade. Past round 100, it can be undecided with a wide range.
13. **A broken instrument holds up every lot that it has fibers waiting in.** Sign in as it and send
    `CHECK number ?`, which rejects those fibers.

## Running the server
BUYERS and INSTRUMENTS are comma-separated lists of `name:token`. A buyer may have several tokens, but
each instrument needs a name of its own. The reference is from 5 to 30 µm. The server exits with code 2
for a bad setting, 3 if another server is using the data, and 4 if the data is damaged.

Make each token from at least 16 random bytes. Connections aren't encrypted, so keep them on a network
that you trust.

**Move or copy the data folder only while the server is stopped.** A running server goes on saving to a
folder that has been moved, with no warning, and a copy may lack what it has answered. Keep a copy before
you upgrade, since a past release may refuse newer data.

## The protocol
A request is a line of words. Requests may be sent without waiting, and are answered in order. A write
is on disk before it's answered. The first line signs in, as a buyer or an instrument.

| A buyer sends | The reply is `OK` and |
|-|-|
| `BUYER token` | Nothing more. |
| `OPEN lot sacks` | The draw, as in `draw=2,3,1`. Number the sacks from 1 first. A lot has up to 1,000, and its name is up to 64 of `a-z`, `0-9` and `-`. |
| `OPEN lot sacks weight…` | The same. Give a weight for each sack, in the order of their numbers, from 0.01 to 1000.00 kg with up to two decimals. |
| `WEIGH lot sack weight` | `kg=`, the whole lot's weight once that sack's is replaced. |
| `COUNT lot` | `down= coarse= rejected= unchecked=`. The first three add up to every fiber sent, and the last is how many of those are waiting. |
| `SACKS lot` | The number of sacks, and then a line for each, as drawn: `sack= tufts= down= coarse= rejected=`. It adds `mean= tuft_sd= fiber_sd=` once the sack has two tufts, and `kg=` if it's weighed. |
| `GRADE lot` | One of the verdicts below. |

| Verdict | Meaning |
|-|-|
| `FINAL grade=` | This is the grade, for good. |
| `SAMPLE sack= need=` | Sample this sack next. It needs its first two tufts (`start`) or one more (`tuft`). With `down`, it still needs its first two, and has shown mostly hair. |
| `SAMPLE sack= need=finish tuft=` | Send more of this tuft. This verdict has no figures. |
| `CHECK instruments=` | There's no more to sample, but these instruments have to send a check. |
| `UNDECIDED grades=` | The lot could have any of these grades, and more sampling won't help much. |

A verdict's figures are `mean= low= high= sacks= tufts=`, and then the standard deviations of tufts
within a sack (`tuft_sd=`) and of the sacks' means (`sack_sd=`, if there are several). Those two ignore
weights. A weighed lot's figures end with its whole weight, as `kg=`.

| An instrument sends | The reply is `OK` and |
|-|-|
| `INSTRUMENT token` | `next=`, the number for its next message. |
| `FIBERS number lot sack tuft width…` | `down= coarse= rejected=` for this message. Tufts are numbered from 1 to 100 in each sack, and one may take many messages. |
| `CHECK number width` | `passed confirmed=` or `failed rejected=`, with the number of fibers that were waiting. If a change of reference rejects some, it's `passed confirmed=0 rejected=`. |

A width is in µm, with up to two decimals, or is `?` if it couldn't be measured. An instrument numbers
its messages 1, 2, 3 and so on for life. If a reply is lost, it sends the same message with the same
number. If it has lost its place, it signs in again and goes on from `next=`.

A refused request gets `ERR` and one of these words. Unless that's `down`, it changes nothing and
doesn't use up its number. WEIGH gets the first that applies.

| Word | Meaning | Closes the connection |
|-|-|-|
| `bad` | An argument is missing, left over, malformed or out of range. | no |
| `exists` | A lot already has that name. | no |
| `missing` | There's no such lot, or it has no such sack. | no |
| `owner` | Another buyer opened the lot. | no |
| `fixed` | The lot has no weights, or it has been measured or graded. | no |
| `repeat` | That number is used. The message that first had it was counted, and **a different one is lost.** | no |
| `gap` | The instrument has skipped a number. | no |
| `check` | The instrument has 10,000 tufts waiting, and has to send a check before it starts another. | no |
| `replaced` | The instrument has since signed in on another connection. | yes |
| `unknown` | There's no such command for this kind of user. | yes |
| `token` | The first line isn't a valid sign-in. | yes |
| `long` | The line is over 64 KiB, or a sign-in is over 1 KiB. | yes |
| `busy` | The server has no room for another connection. | yes |
| `down` | The server couldn't save. A write may or may not have been kept. | yes |

## What's proved
The numbers are those of the rules in NOTES.md. The proofs cover what's saved and how a lot is judged.
They trust the store to keep what it's given, and don't rule out a request that ends with no answer.

- **Each accepted fiber is counted once (1, 2),** as one of the three kinds and under its own label, and
  only down adds to a width. A message is accepted only with its instrument's next number, which it uses
  up for good. Such a message is refused only for a missing sack, a replaced sign-in or too many waiting
  tufts.
- **Only a check confirms fibers (5),** and it does so just as described above. It settles all of its
  instrument's waiting fibers and no others. The one exception is a pass with no reference (limit 9).
- **A draw has each sack exactly once, and never changes.** A lot is judged on all of its sacks in that
  order, from the fibers and weights that are stored for them.
- **A grade needs enough sacks and tufts (3, 8).** A tuft counts as one at most. A lot gets no figures
  and no new grade while it has too few sacks or tufts, or an unfinished tuft.
- **A final grade fits its whole range (4),** and a range that fits a grade gets it once no fiber is
  waiting. A range reaches 0.10 µm to each side of its mean, as far as 5 and 30 µm, and rounding takes
  nothing off its margin beyond a float's error.
- **A saved grade never changes (7).** It's just what the lot's confirmed fibers came to. It's the only
  grade that's called final, and it's the answer to every later request.
- **Choosing sacks decides nothing (6).** If a lot with extra tufts or with sacks out of turn is final
  or undecided, it would have the same outcome without them, though they can delay it. Whoever samples
  still chooses when to stop (limit 12). A lot is undecided only as described above.
- **The advice can be followed.** It names the lowest-numbered unfinished tuft of the first sack that
  has one, or the next sack in the draw, or the first that's short of the next round. A sack is called
  hair only if it has shown more coarse fibers than down.
- **A tuft goes last in its sack as it reaches 100 fibers of down,** and no other message of fibers moves
  a tuft.
- **A measured lot's weights never change (10 to 12).** A lot never gains or loses its weights or its
  owner. A correction replaces just the weight that it names, and gets `ERR missing`, `ERR owner` or
  `ERR fixed` exactly when the table above says.

The store's rules are also checked on the rows that each change saves. A few assumptions are only checked
as the server runs, and a request that broke one would get no answer. They are that a lot which is being
corrected has a place in the draw and a weight for each sack, that a sack has at most 100 tufts, and that
an estimate has finite margins and a mean within the limits of down.

## What's only tested
- **The statistics are only tested,** including how each sack counts by its weight. So it isn't proved
  that a range holds the true fineness, and asking after every tuft gives a misleading sample more
  chances than "99%" suggests. In simulated lots that vary normally and are 0.01 µm from a boundary,
  under 1% got a wrong grade, with or without weights, even from a cheat who chose the sacks. Under 4% did
  with an instrument at the edge of its tolerance. Coarse pockets are simulated too (limit 3).
- **Crashes, disk faults and races are simulated.** Through those, nothing is answered until it's on
  disk, fibers are counted once (1), a check is all or nothing, and grades and corrections are kept
  (7, 11).
- **Everything on a connection is only tested.** That's parsing, sign-in, time limits, the wording and
  totals of replies, and passing on each request with the right buyer, instrument and reference. So is
  that GRADE's verdicts other than `FINAL` match how the lot was judged.
- **The proofs lean on some tested facts.** Each instrument has its own name, a new one counts as failed
  until it passes, and the server can tell its latest sign-in. The server also finds how much down a tuft
  had before a message, and takes a sack's earliest tufts as its sample, so that their numbers don't
  matter (9).
- **Tests also show** that every draw is about as likely and can't be foreseen, that the advice chooses
  well between a sack and a tuft and ends in a verdict, and that past releases' data opens.

## The source
In src/, **talk**, **protocol** and **replies** handle a connection. **state** has the stored tables,
with a part in state/ for each job on them. **fibers**, **instruments** and **readings** do the counting.
**verdicts** and its parts judge a lot, using **orders**, **sacks**, **rounds**, **estimates** and
**grades**. The tests in scenes/ run the whole server, with a file for each subject. `stet prove` checks
the proofs, and `stet test --scripts` runs the tests.
