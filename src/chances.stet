// A season's second chances: the moments that the player can go back to, and all that's remembered
// of the days undone.
import ./calendar { Tick, ticks_per_day }
import ./game { Game }
import ./sway { Motion }
import ./weather { StormId, Weather, storm_count }

pub const per_season = 3

pub type Chances {
  pub readonly used: Size = 0,
  // The player's worst motion in each storm, when it was last undone.
  pub readonly last_tries: [Motion?; storm_count] = [none; storm_count],
  // The whole game at each storm's return tick, as far as the clock has come. They're frozen
  // because the screen copies its state at every event.
  saves: List<Frozen<Game>> = [],
}

pub fn Chances.new() -> Chances { Chances {} }

pub fn Chances.left(self) -> Int { per_season - @used }

// The moment that going back before this storm returns to.
pub fn return_tick(season: Weather, storm: StormId) -> Tick {
  season.storms[storm].start - 5 * ticks_per_day
}

// Plays a tick. A game is saved here, as the clock reaches the moment, so that no move made at that
// moment is saved with it.
pub fn Chances.tick(edit self, edit season: Game) {
  season.tick()
  if @saves.size < storm_count and season.now() == return_tick(season.weather, @saves.size) {
    @saves.push(Frozen.of(season))
  }
}

pub fn Chances.go_back(edit self, edit season: Game, storm: StormId) {
  require @left() > 0, storm < season.arrivals.size

  for undone in storm..season.arrivals.size {
    @last_tries[undone] = season.real.worst_motions[undone]
  }

  season = copy @saves[storm].value
  @saves.truncate(storm + 1)
  @used += 1
}
