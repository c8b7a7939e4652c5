# Pendulum in the Penthouse

This is a terminal game about how a heavy pendulum can calm a tall building. You add floors to a
swaying tower during storm season, and retune the weight that hangs in its penthouse so that the
tenants don't get seasick. A ghost tower with no pendulum sways alongside in the same gusts, to show
what your tuning is worth.

You win by having 16 floors, all occupied, at the end of May. A season starts in September and takes
about six minutes. Nothing is saved.

## Starting a game
You need a UTF-8 terminal of at least 80 columns by 24 rows.

    stet build
    tmp/main              # a random season
    tmp/main --seed 1     # the same storms every time

To see how it goes, start with `--seed 1`, and try this:

1. Press Enter to close the help. The first rent arrives at once, and the line under the towers
   says "Rent comes in: 35 coins."
2. Press Space to pause, and `a` to add a floor. That line now says "Floor 6 is up. The tower's
   rhythm slows to 1.30 s." The top line shows "5/6 occupied" and "25 coins", and the advice under
   the chart is "Swings too fast: lengthen it →".
3. Press `→` six times. The pendulum shows "Length 0.52 m", and the advice is "In tune". Press Space
   to play on.

## How to play

| Key | What it does |
|-|-|
| `a` | Add a floor |
| `u` | Take back the top floor, if it's empty and less than ten days old |
| `↑` `↓`, then `s` | Pick a story, and stiffen it with a brace |
| `←` `→` | Shorten or lengthen the pendulum |
| `-` `+` | Loosen or tighten its brake |
| Space | Pause. You can still build and tune |
| `f` | Fast forward |
| `l` | Read the storm log. There, `↑` `↓` pick a storm, and `b` goes back to before it |
| `n`, `?`, `q` | Read the tenants' notices, read the help, or quit |

**Keep the tenants steady,** since their rent pays for your building. Steady tenants `^_^` pay once
a month. Queasy ones `o_O` hold their rent back until their floor feels steady again, and leave if a
month ends with it still held back. Seasick ones `@~@` are about to leave. Those who leave give a
notice that names the storm responsible.

**Retune as you build.** Each floor slows the tower's rhythm, and each brace quickens it. The chart
shows how much your tower (in gold) and the ghost sway in quick gusts and in slow ones. Follow the
advice under it, or make its two gold humps low and level.

**Brace a tall tower.** It needs two or three braces for each new floor, and they do most near the
ground. A brace takes five days to reach its full strength, or ten if its floor is less than ten
days old. A floor takes a week to find tenants, so the last day to buy one is May 21.

**You can undo a mistake.** If you didn't mean to buy a floor, `u` returns what you paid for it and
its braces. That works for ten days, but only while the floor is empty in both towers, so in calm
weather you have a week. The storm log shows what you had when each storm arrived, how hard it shook
each tower, and how many tenants it drove out. Three times a season, even after its end, you can go
back to five days before one of those storms, and the log then shows how your last try compares.

[NOTES.md](NOTES.md) has the prices and the finer rules.

## What's proved
`stet prove` shows that these rules hold in every season, whatever moves are made. The proofs are
about the game's state, and stop short of the screen and the keys. Buying and retuning are proved
never to crash. Nothing else is, so each other rule holds as long as the game doesn't stop with an
error.

- Both towers have the same floors and braces, and get the same wind, which no move can change. The
  pendulum acts only by pulling on the top of yours.
- While no floor is coming or going, each floor, including the top one, speeds up by just the forces
  on it. That those forces are right for what you've built is only tested.
- Buying or taking back doesn't move either tower at that instant.
- Tenants leave only because of their own floor's motion, and never while it feels steady. Each
  departure gives one notice, for the storm that did most to make them queasy.
- An occupied floor pays once a month, and only while it feels steady. You get every coin of your
  own tenants' rent, and none of the ghost's.
- A purchase goes through whenever there's time, room and money for it. It costs just its price and
  builds just what you asked for. A refused one changes nothing, and you never go into debt.
- Taking back works just when the season is in play and the top floor is less than ten days old and
  empty in both towers. It returns just the price of that floor and its braces.
- The log has just the storms that have arrived. Going back restores the whole game as it was saved
  five days before a storm, at most three times. That the screen's clock makes those saves is only
  tested.
- You win just when the season ends with tenants on all 16 of your floors.

## What's only tested
`stet test --scripts` tries these on chosen and generated cases.

- The physics agrees with textbook formulas, and a tuned pendulum calms the tower.
- Building doesn't jolt the tower in the days that follow, and no rhythm of `a` and `u` makes the
  sway run away. If it ever grew too large for the game's numbers, the clock would stop with an
  error.
- A floor that says "Too late to let" never gets tenants.
- A simple player who retunes and braces usually wins, and one who does just one of them seldom
  does.
- A season in which you go back ends just like one with only the moves that you kept.
- The screen shows the right figures for each tower, and the keys do what this page says. No single
  `q` quits a season in play, and no single Enter drops a lost one that you could still go back in.
