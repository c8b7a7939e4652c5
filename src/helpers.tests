import ./app { App }
import ./calendar { season_ticks, ticks_per_day, ticks_per_month }
import ./floor { Floor }
import ./game { Game, Work }
import ./pendulum { Adjustment }
import ./tower { Level, Tower, max_braces, max_floors, new_floor_ticks, starting_floors }

pub type Height = Int where starting_floors <= it <= max_floors
pub type Move = buy(Work) | take_back | adjust(Adjustment)

// The first tick of a date that's written as the screen shows it, such as "Dec 10".
pub fn moment(date: Str) -> Int {
  (name, some(digits)) = date.cut(' ') else panic("{date} has no day")
  month = ["Sep", "Oct", "Nov", "Dec", "Jan", "Feb", "Mar", "Apr", "May"].find(name) else never
  day = digits.to_int() else never
  tick = month * ticks_per_month + (day - 1) * ticks_per_day
  expect calendar.date(tick) == date
  tick
}

// Builds a tower, and braces each listed story that's there and has room for another brace.
// All of that work has settled.
pub fn tower_of(height: Height, braced: [Level] = []) -> Tower {
  var built = Tower.new()
  while built.height() < height { built.add_floor() }
  for level in braced {
    if level < height and built.braces[level] < max_braces { built.stiffen(level) }
  }

  for _ in 0..new_floor_ticks { built.tick() }
  built
}

// A move that's refused does nothing.
pub fn make(edit season: Game, move: Move) {
  match move {
    :buy(work) => season.buy(work) catch _ {}
    :take_back => _ = season.take_back() catch _ {}
    :adjust(adjustment) => season.adjust(adjustment)
  }
}

// Buys floors up to this height, all in one pause.
pub fn build_to(edit season: Game, height: Int) {
  while season.tower.height() < height { season.buy(:add_floor) }
}

pub fn wait(edit season: Game, ticks: Int) {
  for _ in 0..ticks { season.tick() }
}

// Plays like someone who builds as fast as the rent allows, and never braces or retunes. So the two
// towers' fortunes soon part. A beat is one tick, except on fast forward.
pub fn neglect(edit app: App, beats: Int) {
  for _ in 0..beats {
    app.game.buy(:add_floor) catch _ {}
    app.advance()
  }
}

// A season after this many ticks of neglect.
pub fn neglected(seed: Int, ticks: Int) -> Game {
  var app = App { ..App.new(0), game: Game.new(seed) }
  neglect(edit app, ticks)
  app.game
}

// What becomes of a floor by the season's end, if it never moves again.
pub fn after_stillness(home: Floor, season: Game) -> Floor {
  if season.is_over() { return home }
  var still = home
  for tick in season.now()..season_ticks {
    still = still.after(0, season.weather.storm_responsible(tick), tick).floor
  }

  still
}
