# Pendulum in the Penthouse

Add floors to a swaying tower during storm season, and retune the hanging weight that keeps its
tenants from getting seasick. A ghost tower with no pendulum sways alongside in the same gusts.

You win by having 16 floors, all occupied, at the end of May. That takes about six minutes, and
nothing is saved.

    stet build
    tmp/main              # a random season
    tmp/main --seed 1     # the same storms every time

It needs a UTF-8 terminal of at least 80 by 24.

| Key | What it does |
|-|-|
| `a` | Add a floor |
| `u` | Take back the top floor, if it's empty and less than ten days old |
| `↑` `↓`, then `s` | Pick a story, and stiffen it with a brace |
| `←` `→` | Shorten or lengthen the pendulum |
| `-` `+` | Loosen or tighten its brake |
| Space, `f` | Pause, fast forward |
| `l` | Read the storm log. There, `↑` `↓` pick a storm, and `b` goes back to before it |
| `n`, `?`, `q` | Notices, help, quit |

Steady tenants `^_^` pay rent, queasy ones `o_O` hold it back, and seasick ones `@~@` are about to
leave. Each floor slows the tower's rhythm and each brace quickens it, so retune as you build: make
the chart's two gold humps low and level. A tall tower also needs two or three braces for each new
floor, and they do most near the ground. A brace takes five days to reach its full strength. A floor
takes a week to let, so the last day to buy one is May 21.

If you didn't mean to buy a floor, `u` takes it back, and returns what you paid for it and its
braces. You have ten days, but only until tenants move in, in your tower or the ghost. In calm
weather that's a week. A floor takes up its load over ten days, as do any braces that its story gets
in that time, and sheds it as slowly. So one that comes and goes just weighs on the tower for the
share of the time that it stands.

The storm log shows what you had when each storm arrived, how hard it shook each tower, and how many
tenants it drove out. Three times a season, even after the end, you can go back to five days before
one of those storms. Everything since is undone, and the log shows how your last try compares. If
you lose with a chance left, Enter on the summary asks before it starts the next season.

## What's proved
The proofs are about the game's state, and stop short of the screen and the keys. Buying and
retuning are proved never to crash. Taking back a floor, going back and a tick (one step of the
clock) aren't, so the rules below hold only when those finish.

Nothing is proved about how hard the towers sway in the days after a move.

- **The two towers.** They start alike, and have the same floors and braces. In each tick they get
  the same wind, and it pushes each floor of both equally. The pendulum acts only by its pull at the
  top of the tower. No move changes the weather. Buying or taking back doesn't move either tower, or
  change the loads that they sway under in the next tick.
- **Motion.** Each floor's recorder reads that floor's own change of speed. The floor is steady just
  when its lingering peak is within a hundredth of gravity and no queasiness is left.
- **Leaving.** Whether a floor's tenants pay or leave depends on no other floor's motion. They leave
  only if it's unbearable, or if a month ends with their rent still held back. Nobody leaves a
  steady floor, or stays on an unbearable one.
- **Notices.** Each departure gives one notice, for the storm with the largest share of that floor's
  queasiness, or the later of two equal ones. Storms never overlap. Each takes the blame for all
  motion from its arrival until the next one's, even motion that the player caused. The first also
  takes the blame for the opening calm, so a notice can name it before it arrives.
- **Rent.** An occupied floor pays at its first steady moment in a 28-day month, and not again that
  month: 5 coins for floor 1, and one more for each floor above. An empty floor pays nothing. Nobody
  stays into the next month without paying, and the player gets every coin, and none of the ghost's.
- **Empty floors.** A new floor waits 7 days and an abandoned one 40, and is then let at its first
  steady moment.
- **Too late to let.** An empty floor counts as too late if its wait outlasts the season, and so
  does every empty floor once the season is over. A steady floor counts as too late for no other
  reason, and one that's in time has tenants by the end if it stays steady and is kept.
- **Buying.** The player starts with five floors and 30 coins. The sixth floor costs 40 and each
  after it 4 more, and a story's braces cost 5, 8 and 11. A purchase goes through whenever there's
  time, room and money for it, takes just that price, and builds just what was asked for. A refused
  one changes nothing, and the coins never fall below zero. Floors are sold until the end of May 21,
  and never when their wait would outlast the season. Braces are sold to the end.
- **Taking back** works just when the season is in play, and the top floor was bought less than ten
  days ago and is empty in both towers. A refusal changes nothing. Otherwise the floor and its
  braces go, and the player gets back just their price, once. Nobody is turned out, and no rent or
  notice is lost. The pendulum's settings, the clock and the log stay as they are.
- **After taking back,** a floor that's bought in its place owes no rent for a month that the old
  one paid. Buying a floor, bracing its story and taking it back restores the whole game exactly, if
  no tick or other move comes between.
- **Retuning** is free and immediate, and changes nothing but the one setting. The cable stays
  between 0.1 and 5 m.
- **The storm log** records just the storms that have arrived, each with the floors and the pendulum
  of that moment, and no move changes it. A storm's worst motion is the highest reading on any floor
  while that storm takes the blame. Once the first storm has arrived, the log's notices add up to
  each tower's total.
- **Going back** replaces the whole game with the one that was saved as the clock reached five days
  before the storm, and drops every later save. The season is then in play, with the same weather.
  Each return spends one of three chances. Each storm that leaves the log keeps the player's worst
  motion as its last try, and the other last tries stay. It's only tested that the interface plays
  every tick in the way that makes those saves.
- **Winning** takes the whole season, and tenants on all 16 of the player's own floors.
- **Asking for the next season** only opens the question if this one wasn't won and a chance is
  left. Otherwise the next one starts. It's only tested that Enter asks in this way.

## What's only tested
- That the physics is true to life: the tower's rhythm, its lean in a steady wind and the recorders'
  readings against textbook formulas, and the dashboard's "typical sway" against the simulation.
- That a tuned pendulum calms the tower, that every floor and brace changes its rhythm, and that
  neither a setting nor winching feeds the sway.
- That the loads which a tower sways under are those of what's built, and how a floor moves while it
  bears only part of its load.
- That building doesn't jolt the tower, whether it's still or swaying: a floor's load comes and goes
  over ten days, and the pendulum moves smoothly to the new roof. In a strong wind without gusts, no
  run of buying and taking back upsets anyone, even in time with the sway.
- That no rhythm of `a` and `u` makes the sway run away, or calms it much more than keeping some of
  those floors or never buying them would.
- That the opening breeze alone upsets nobody.
- That a floor which is taken back in the same pause leaves no trace when you also retune or brace
  other stories in between, or buy several. The news and the picked story after `u` are tested too.
- The length of a day and of the season, the dates, the storms' names and winds, how much queasiness
  is unbearable, and how fast it fades.
- The balance: a simple player who retunes and braces usually wins, and one who does only one of
  them seldom does.
- The screen. Tests read it back, and check that each tower is drawn with its own sway and tenants
  and to one scale, that the dashboard, the news and the summary give the right tower's figures,
  that the price shown is the price paid, and that a notice shows the storm that it blames.
- The keys, against a game that's played without a screen, and that pages and pauses stop the clock.
- That an unsteady floor says "Too late to let" just when it couldn't be let even in perfect
  stillness, and that no floor which says so is ever let. Only one step of that is proved: no tick's
  motion leaves a floor better off than stillness would.
- That the news promises no rent day in May.
- That it takes `q` and then `y` to quit a season that's being played, at any terminal size.
- That a season with returns ends exactly like one in which only the kept moves were made.
- That only `b` and then `y` goes back, what the screen shows afterward, and that a new season has
  three chances again.
- That Enter alone never drops a lost season with a chance left, whatever page is open.
- That the log's page shows the recorded figures, and that reading it changes nothing.

That a floor's motion fits in the game's numbers is checked at run time. If it doesn't, the clock
stops with an error.
