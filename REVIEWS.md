# Reviews

## 2027-01-06, at 013b558
I read all of the code, and played the built program in a terminal and through a `Session`: whole
seasons, each page, going back, sizes from 0 by 0 to 500 by 200, and seeds that are out of range. I
also tried `a` and `u` in thousands of rhythms, with towers of 5 to 16 floors and cables and brakes
from end to end, and winching in rhythm, which never ran away. I found nothing wrong with coins,
refunds, rent or going back. A tick below is 50 ms, and a day is 30 ticks.

### Bugs
**1. With a loose brake, pressing `a` and `u` in turn shakes the tower without limit, until the game
panics.**
- Input: `--seed 5`, Enter, and `-` six times, for brake 0. From Sep 2, press `a` and `u` in turn, a
  quarter of a second (5 ticks) apart, and keep on. The timing needn't be exact: in the built
  program, it also panicked with each key up to 40 ms off, and ran away at ten keys a second.
- Right answer: no panic, and motion like that of the ghost, which gets the same floors and gives no
  notice. Rule 7 in NOTES.md says that building never jolts the tower. Without the `a` and `u`, the
  same season at brake 0 has no notices, and its worst motion is 137%.
- What it did: all five tenants left from Sep 25 to Oct 1, after about 40 seconds, in a breeze of 3
  to 5 m/s. Floor 5 read 587% of the limit on Oct 1 and 837402% on Nov 1, when the ghost's read 1%.
  On Jan 6, after three minutes, the clock stopped at "A bug stopped the last change", and stayed
  so until I went back. The panic is `Where at src/recorder.stet:63 (not a valid Size)`.
- The notices can name a storm that hasn't come, where SPEC.md wants the one responsible. With
  `--seed 1`, brake 0 and a cable of 0.30 m, start after the first tick, and repeat `a`, 2 ticks,
  `u`, 7 ticks. On Sep 8, floor 5 says "Storm Alf made us seasick", while the forecast says "Alf in
  2 days" and the log says "No storm has arrived yet."
- It needs no gusts: in a steady 6 m/s, the first input's keys empty the tower too. Nor is it only
  at brake 0: with `--seed 5` and a cable of 0.30 m, the second input's rhythm runs away at 1 and 2.

**2. Without gusts, buying and taking back several floors in time with the sway upsets tenants, even
with no pendulum.** This was seen only in a test, since no season has such a wind.
- Input: `leaning(10)` in src/game.tests, which is ten floors in a steady 33 m/s. Buy six floors,
  wait 34 ticks, take all six back, and wait 20 ticks. Do that 30 times.
- Right answer: everyone stays steady. Rule 7 says "without gusts, nothing that I buy or take back
  upsets a tenant".
- What it did: the ghost reached 201% of the limit, and gave four notices. With 36 ticks in place of
  34, the player's own tower reached 125%, with the opening cable and brake.

### For the owner to decide
- **Should `a` and `u` be a free way to calm the tower?** With `--seed 2` on fast forward, press
  `uaa` at every beat (4 ticks) until the end of May 21. That wins with no notices, no brace and the
  opening pendulum, which swings in 1.27 s on a tower of 3.30 s. The ghost ends with 15 floors
  occupied. It takes pausing or a script. Such play won three of the seeds 0 to 9, and buying alone
  won none.
- **Should `u` give the ticket's ten days?** With `--seed 5`, press `a` early on Sep 2 and `u` later
  on Sep 9. The news is "Floor 6 has tenants, so it can't be taken back." It's the open question in
  NOTES.md, but the ticket's reason for `u` is that "a week has gone by before I notice", and in
  calm weather that's just when it stops working.
- **Should the summary ask before it drops a season with second chances left?** Enter closes the
  log, and a second Enter starts the next season. `q` quits at once, too. Either way, the player can
  no longer go back.

## 2027-01-06, at cf19f1d
The code hasn't changed since the review above, so its findings stand, and I looked elsewhere. I
found one small bug, and nothing wrong in these:
- **The terminal,** with the built program: Ctrl, Alt and function keys, a paste, bytes that aren't
  UTF-8, Ctrl-Z and `fg`, `NO_COLOR`, and no terminal. A month took its 42 seconds at 400 by 110,
  and with an arrow held down.
- **Blame:** 1,515 notices from 150 seasons of ordinary play. In each, the tenants were still there
  at that moment when I replayed it without the named storm's wind.
- **"Typical sway"** against the top floor's readings in real gusts, for 40 towers and tunings. It
  was never more than 9 points off. The tests' simple player won 261 of the seeds 0 to 299.
- **One slip:** an `a` and a later `u`, at 9,360 timings in real seasons, never cost more tenants
  than both keeping the floor and never buying it. Without gusts, buying up to 11 floors with braces
  and taking them back once reached at most 72% of the limit.
- **Mixed keys:** 30 random seasons in a `Session`, with 62 returns. The coins shown always added
  up, and slips that were taken back in one pause left no trace. A scrolled list of notices was
  right after going back.

### Bugs
**1. A single `a` jolts a swaying tower, and can make steady tenants queasy at once.**
- Input: `--seed 0`, Enter, and `a` at the first moment of Sep 2, Oct 2 and Nov 2. Pause as Nov 16
  begins, and pick floor 8, which says "Steady" and 96%. Press `a`, and play on.
- Right answer: the floor's motion changes smoothly. Rule 7 in NOTES.md says "Building never jolts
  the tower", and README.md that "new work takes up its load over five days". Without the last `a`,
  floor 8's next four readings are 98, 98, 95 and 90% of the limit, and it stays steady.
- What it did: they were 129, 12, 39 and 132%, within a fifth of a second. The built program showed
  "Queasy" and "Motion 129% of limit" on the next tick, and the floor stayed queasy for two days.
- It happens between storms too. With `--seed 9`, make the same three purchases, and set 0.80 m and
  brake 0 on Sep 2. An `a` four ticks before Nov 26, in a breeze, takes floor 8 from 56% to 122% in
  one tick, and leaves it queasy for 54 ticks.
- It's small. The rest of rule 7 speaks only of a wind without gusts, where one purchase is fine,
  and I saw no tenant leave from the jolt alone. Of 113,476 purchases over a steady, occupied top
  floor, about 2,000 put it over the limit within four ticks, when it would have stayed under. Most
  of those were at brake 0, but 180 were with a pendulum that was "In tune".

### For the owner to decide
- **Should the game warn that queasy tenants leave at the month's end?** NOTES.md has the rule, but
  the help says only that they hold their rent back, and that seasick ones leave. With `--seed 18`,
  set brake 0 at the start, and press `a` on the 2nd of each month until there are ten floors. Floor
  4 leaves on May 28, at 85% of the limit and under 2% of unbearable queasiness, and says that it's
  seasick. It's rare: 4 of 5,596 notices came from tenants who were only queasy.
- **Should retuning in a storm be able to cost tenants?** NOTES.md says only that winching far out
  of tune "can be felt". Play `--seed 9` as the winning player in src/balance.tests does, and winch
  from 0.82 m to 0.10 m in a pause at tick 7222, on May 17. The top floor goes from 172% to 252% in
  three ticks, and there are six more notices within two days. Following the advice can cost one
  too: the same player, kept at brake 0 in `--seed 3`, gets an extra notice by tightening it to 3 at
  tick 5244, on Mar 7.
