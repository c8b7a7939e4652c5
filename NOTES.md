# Notes

## Rules that must always hold
1. My tower and the ghost always get the same gusts, and only the pendulum sets them apart.
2. Tenants leave only because of the motion recorded on their own floor.
3. Everyone who leaves gives one notice, and it names the storm that did most to make them sick.
4. Each occupied floor pays its rent once a month, in whole coins, and only while it feels steady.
5. I pay just the price shown, never go into debt, and lose nothing when a purchase is refused.
6. Tuning matters: a tuned pendulum calms the tower, and every floor or brace changes its rhythm.
7. Building never jolts the tower, whether it's still or swaying. Without gusts, nothing that I buy
   or take back upsets a tenant, however often I do it. No pressing of `a` and `u`, in any rhythm
   and with any cable and brake, makes the sway run away, stops the game, or is a substitute for
   tuning and bracing.
8. A floor that counts down to its letting has tenants by the season's end, so long as it stays
   steady and I keep it. One that says "Too late to let" never gets any, unless I go back.
9. Taking back a floor returns just what I paid for it and its braces, and only once. If I bought it
   in the same pause, the season is exactly as if I never had.
10. The log's notices add up to each tower's total, and looking at it changes nothing.
11. Only `b` and then `y` takes me back, three times a season at most, and that leaves no trace in
    either tower. I meet the same gusts, and the season runs exactly as if I'd made only the moves
    that I kept. No coin, rent or notice survives the days undone.
12. No single `q` loses a season that's still being played, whatever the terminal's size.
13. Enter alone never drops a lost season that has a second chance left.

## Other rules

### Time
- A season is nine months of 28 days, with ten storms that never overlap. A day is 30 ticks, and
  takes 1.5 seconds. Fast forward is four times as quick.
- The clock stops while a page is open or the terminal is too small. In a small terminal an open
  page waits, and only the keys for quitting work.

### Tenants
- A floor feels steady while its motion is within a hundredth of gravity and earlier queasiness has
  worn off, which takes about a quiet week from the brink of leaving.
- Floor 1 pays 5 coins a month, and each floor above pays one more. Rent falls due on the 1st, and
  new tenants pay the whole month when they move in. Those who leave with their rent held back
  never pay it.
- A storm answers for all motion until the next one arrives, even motion that I caused. The first
  also answers for the opening calm. Of two that did equal harm, a notice names the later.
- A new floor stands empty for 7 days and an abandoned one for 40, and then until it feels steady.
- An empty floor says "Too late to let" from the moment that it couldn't be let before the season
  ends, however still it stayed, even if it's only its queasiness that can't wear off in time. So
  does every floor that's empty when the season is over.
- The ghost has tenants of its own, whose rent is only a comparison.

### Building and tuning
- I start with five floors and 30 coins. The sixth floor costs 40, and each after it costs 4 more. A
  story takes three braces, at 5, 8 and 11 coins.
- From May 22, a floor is refused as too late whatever my coins, unless the tower is topped out.
  Braces are sold to the end.
- If I'm short of coins, I'm reminded that rent is due on the 1st, but not from May 1 on, even by a
  refusal that's still showing from April.
- A floor takes up its weight and its wind gradually over ten days, and the pendulum moves up to it
  as gradually. One that's taken back sheds them and its braces in the same way, so a floor that
  comes and goes counts for the share of the time that it stands. The dashboard and the news give
  the rhythm that the tower will have once all its work has settled.
- Retuning is free and immediate, so in a storm it can cost tenants. The cable runs from 0.1 to 5 m,
  and winching never adds energy to the swing. `=` works as `+`, and `_` as `-`.
- The sway is drawn much larger than life, and to the same scale for both towers.

### Taking back a floor
- `u` takes the top floor and its story's braces off both towers, at any time that I'm playing with
  no page open, and spends no chance. The first five floors never go, and nothing else can be sold
  back. A new floor whose tenants have already left can go, and their rent and their notice stay.
- The news is then "Floor 6 is taken back. You get 53 coins." If that story was picked, the new top
  one is. With no new floor, it's "There's no new floor to take back." If the floor is new but has
  tenants, the refusal says so, and says if they're only the ghost's.
- A floor that's bought in its place starts afresh, with no braces or queasiness, 7 days to wait and
  ten to be taken back. But it pays no rent for a month that the old one paid for.

### The storm log
- It opens in play or on the summary, and closes like the notices. Each storm that has arrived has a
  line, oldest first. `↑` and `↓` start on the latest and stop at the ends.
- A line gives my floors, cable and brake as the clock reached the storm's arrival, before any key
  that I pressed then, and each tower's notices that name the storm, whenever they were given. It's
  bold and red if any of mine do.
- A storm's worst motion is the highest reading on any floor, occupied or not, while it answers for
  the motion, in percent of the limit, rounded down. A peak that lingers from earlier doesn't count.

### Going back
- `b` asks first, and `n` or Esc returns to the same line of the log. With no chances left `b` only
  says so, until the log is closed, even if the log is empty. Otherwise it does nothing in an empty
  log.
- `y` restores the game and its log as they were when the clock last reached five days before that
  storm's arrival, before any key that I pressed then. The game is paused, with no page open and
  fast forward off, and the news gives the date and the chances left. The picked story stays, or
  becomes the top one if it's gone. A storm whose line disappears remembers my worst motion from it,
  in place of any older figure, and shows that as "Last try" once it arrives again.

### Ending a season
- The summary counts the chances used, if any, and they don't count against a win. A replay or the
  next season starts with three chances, an empty log and no last tries.
- If I didn't win and have a chance left, Enter on the summary asks "Start the next season? You can
  still go back in this one." `y` starts it, `n` or Esc returns to the summary, and Enter does
  nothing. Otherwise Enter starts the next season at once. `r` never asks. The next season has the
  next number, and after 4294967295 comes 0.
- `q` asks first, in place of any open page, and only `y`, `n` and Esc answer. The question stays
  open through a resize, and in a small terminal it replaces the message about the size. Once the
  season is over, `q` quits at once from the summary, and always in a small terminal.
