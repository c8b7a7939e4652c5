# Pendulum in the Penthouse

Add floors to a swaying tower during storm season, and retune the hanging weight that keeps its
tenants from getting seasick. A ghost tower with no pendulum sways alongside in the same gusts.

You win by having 16 floors, all occupied, at the end of May. That takes about six minutes, and
nothing is saved.

    stet build
    tmp/main              # a random season
    tmp/main --seed 1     # the same storms every time

It needs a UTF-8 terminal of at least 80 by 24.

| Key | What it does |
|-|-|
| `a` | Add a floor |
| `↑` `↓`, then `s` | Pick a story, and stiffen it with a brace |
| `←` `→` | Shorten or lengthen the pendulum |
| `-` `+` | Loosen or tighten its brake |
| Space, `f` | Pause, fast forward |
| `n`, `?`, `q` | Notices, help, quit |

Steady tenants `^_^` pay rent, queasy ones `o_O` hold it back, and seasick ones `@~@` are about to
leave. Each floor slows the tower's rhythm and each brace quickens it, so retune as you build: make
the chart's two gold humps low and level. A tall tower also needs two or three braces for each new
floor, and they do most near the ground.

## What's proved
These hold for each step of the game that finishes. It isn't proved that a step can't crash.
- In each tick, both towers get the same wind and have the same floors and braces.
- Whether a floor's tenants pay or leave depends on no other floor's motion. Nobody leaves a steady
  floor, or stays on an unbearable one.
- Each departure gives one notice, which names the storm with the largest share of that floor's
  queasiness. Which storm is blowing at a given moment is only tested.
- An occupied floor pays at its first steady moment in a month, and not again that month. Nobody
  stays into the next month without paying, and the player gets every coin.
- A purchase takes just its quoted price and builds what was asked for, a refused one changes
  nothing, and the coins never fall below zero.

## What's only tested
- The physics: the tower's rhythm against a textbook formula, the dashboard's "typical sway"
  against the simulation, and that neither a setting nor winching feeds the sway.
- The calendar, the weather, the amounts of rent and prices, and how fast queasiness builds and
  fades.
- The balance: a simple player who retunes and braces usually wins, and one who does only one of
  them seldom does.
- The screen and the keys.

That a floor's motion stays a finite number is checked at run time.
