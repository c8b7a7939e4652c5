# Notes

## Open questions
None.

## Rules that must always hold
1. My tower and the ghost always get the same gusts, and only the pendulum sets them apart.
2. Tenants leave only because of the motion recorded on their own floor.
3. Everyone who leaves gives one notice, and it names the storm that did most to make them sick.
4. Each occupied floor pays its rent once a month, in whole coins, and only while it feels steady.
5. I pay just the price shown, never go into debt, and lose nothing when a purchase is refused.
6. Tuning matters: a tuned pendulum calms the tower, and every floor or brace changes its rhythm.
7. Building never jolts the tower, whether it's still or swaying. Without gusts, nothing that I buy
   or take back upsets a tenant, however often I do it.
8. No single `q` loses a season that's still being played, whatever the terminal's size.
9. A floor that counts down to its letting has tenants by the season's end, so long as it stays
   steady and I keep it. One that says "Too late to let" never gets any, unless I go back.
10. Going back leaves no trace in either tower. I meet the same gusts, and the season runs exactly
    as if I'd made only the moves that I kept. No coin, rent or notice survives the days undone.
11. The log's notices add up to each tower's total, and looking at it changes nothing.
12. Only `b` and then `y` takes me back, three times a season at most.
13. Taking back a floor returns just what I paid for it and its braces, and only once.
14. A floor that's bought and taken back in the same pause leaves the season exactly as if I'd never
    bought it.
15. No pressing of `a` and `u`, in any rhythm and with any cable and brake, makes the sway run away
    or stops the game. Nor is it a substitute for tuning and bracing.
16. Enter alone never drops a lost season that has a second chance left.

## Other rules
- A game is one season, and is won by ending it with 16 occupied floors.
- A season is nine months of 28 days, with ten storms. A day takes 1.5 seconds.
- A floor feels steady while its motion is within a hundredth of gravity and earlier queasiness has
  worn off, which takes about a quiet week from the brink of leaving.
- A storm answers for the motion until the next one arrives. Of two that did equal harm, a notice
  names the later.
- Floor 1 pays 5 coins a month, and each floor above pays one more. New tenants pay the whole month
  when they move in.
- Rent falls due on the 1st. Queasy tenants hold it back until the floor feels steady, and leave
  without paying if the month ends without a steady moment.
- A new floor stands empty for 7 days and an abandoned one for 40, and then until it feels steady.
- An empty floor says "Too late to let" from the moment that it couldn't be let before the season
  ends, however still it stayed, even if it's only its queasiness that can't wear off in time. So
  does every floor that's empty when the season is over.
- The player starts with five floors and 30 coins. The sixth floor costs 40, and each after it costs
  4 more. A story takes three braces, at 5, 8 and 11 coins.
- `u` takes the top floor and its story's braces off both towers, if it was bought less than ten
  days (300 ticks) ago. The first five floors never go, and nothing else can be sold back. It works
  during a pause and from May 22, but not under a page or in a small terminal, and spends no chance.
- `u` never turns tenants out, in either tower. So in calm weather there are only seven days for it.
- The news is then "Floor 6 is taken back. You get 53 coins." If that story was picked, the new top
  one is. With no such floor, it's "There's no new floor to take back." If the floor is new enough
  but has tenants, the refusal says so, and says if they're only the ghost's.
- A new floor whose tenants have already left can be taken back. Their rent and their notice stay.
- A floor that's bought in place of one taken back starts afresh, with no braces or queasiness, 7
  days to wait and ten to be taken back. But it pays no rent for a month that the old one paid for.
- A new floor takes up its weight and its wind gradually, over ten days, and the pendulum moves up
  to it as gradually. One that's taken back sheds them in the same way, and the rest of the tower
  feels it until then. A floor that comes and goes counts for the share of the time that it stands.
- From the start of May 22, a new floor couldn't be let in time, so none is sold. The refusal says
  so whatever the coins, unless the tower is topped out. Braces are sold to the end.
- A player who's short of coins is reminded that rent is due on the 1st, but not from May 1 on, even
  by a refusal that's still showing from April.
- A brace takes up its load gradually over 5 days. On the story of a floor that's less than ten days
  old it takes ten, and as long to shed it, since it can be taken back. The dashboard and the news
  give the rhythm that the tower will have once all its work has settled.
- Retuning is free and immediate, so in a storm it can cost tenants. The cable runs from 0.1 to 5 m,
  and winching never adds energy to the swing.
- The ghost gets every floor and brace. It has tenants of its own, whose rent is only a comparison.
- The sway is drawn much larger than life, and to the same scale for both towers.
- The clock stops while a page is open or the terminal is too small. Building and tuning still work
  during a pause.
- `q` asks first, and the question stays open through a resize. It takes the place of any open page.
  In a small terminal it replaces the message about the size, and only `y`, `n` and Esc answer it.
- Once the season is over, `q` quits at once from the summary, and always in a small terminal.
- `l`, in play or on the summary, opens the storm log, which closes like the notices. Each storm
  that has arrived has a line, oldest first. `↑` and `↓` start on the latest and stop at the ends.
- A line gives my floors, cable and brake as the clock reached the storm's arrival, before any key
  that I pressed then, and each tower's notices that name the storm, whenever they were given. It's
  bold and red if any of mine do.
- A storm's worst motion is the highest reading on any floor, occupied or not, while it answers for
  the motion, in percent of the limit, rounded down. A peak that lingers from earlier doesn't count.
  The first storm's includes the opening calm.
- In the log, `b` asks before going back. `y` spends a chance, and `n` or Esc returns to the same
  line. With no chances left `b` only says so, until the log is closed, even if the log is empty.
  Otherwise it does nothing in an empty log.
- Going back restores the game and its log as they were when the clock last reached five days before
  that storm's arrival, before any key that I pressed then. It works after the season's end too.
- After going back, the game is paused, with no page open and fast forward off, and the news gives
  the date and the chances left. The picked story stays, or becomes the top one if it's gone.
- A storm whose line disappears remembers my worst motion from it, in place of any older figure, and
  shows that as "Last try" once it arrives again.
- Going back doesn't affect winning, but the summary counts the chances used, if any. A replay or
  the next season starts with three chances, an empty log and no last tries.
- If I didn't win and have a chance left, Enter on the summary asks "Start the next season? You can
  still go back in this one." `y` starts it, `n` or Esc returns to the summary, and Enter does
  nothing. Otherwise Enter starts the next season at once. `r` never asks.
- `q` treats the log, its question and the next season's like the notices. In a small terminal they
  wait, and nothing answers either question.
