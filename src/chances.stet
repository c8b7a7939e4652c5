// A season's second chances: the moments that the player can go back to, and all that's remembered
// of the days undone.
import ./calendar { Tick, ticks_per_day }
import ./game { Game }
import ./sway { Motion }
import ./weather { StormId, Weather, storm_count }

pub const per_season = 3

pub type Chances {
  pub readonly used: Size = 0,
  // The player's worst motion in each storm, when it was last undone.
  pub readonly last_tries: [Motion?; storm_count] = [none; storm_count],
  // The whole game at each storm's return tick, as far as the clock has come. They're frozen
  // because the screen copies its state at every event.
  saves: List<Frozen<Game>> = [],
}
  claim @used <= 3
  // Each save is from five days before its storm, and its log has just the storms before that one.
  claim @saves.size <= storm_count
  claim every id, save in @saves {
    save.value.now() + 5 * ticks_per_day == save.weather.storms[id].start
      and save.arrivals.size == id
  }
  claim every pub method except [go_back] { @used == old @used and @last_tries == old @last_tries }

pub fn Chances.new() -> Chances {
  claim result.left() == 3 and every last_try in result.last_tries { last_try is none }

  Chances {}
}

pub fn Chances.left(self) -> Int { per_season - @used }

// The moment that going back before this storm returns to.
pub fn return_tick(season: Weather, storm: StormId) -> Tick {
  season.storms[storm].start - 5 * ticks_per_day
}

// Plays a tick. A game is saved here, as the clock reaches the moment, so that no move made at that
// moment is saved with it.
pub fn Chances.tick(edit self, edit season: Game) {
  claim identical(season, (old season).ticked())
  claim if (old self).has_saves_for(old season) { @has_saves_for(season) }

  // A save is the whole game as a tick left it, and later ticks don't alter it.
  claim @saves.size >= old @saves.size
  claim every id, save in @saves {
    if id < old @saves.size {
      identical(save, (old @saves)[id])
    } else {
      identical(save.value, season)
    }
  }

  season.tick()
  if @saves.size < storm_count and season.now() == return_tick(season.weather, @saves.size) {
    @saves.push(Frozen.of(season))
  }
}

pub fn Chances.go_back(edit self, edit season: Game, storm: StormId) {
  require @left() > 0, storm < season.arrivals.size
  claim @left() == (old self).left() - 1

  // Nothing of the days undone is left in the game, or in a save that a later return could use.
  claim identical(season, (old @saves)[storm].value)
  claim identical(@saves[..], (old @saves)[..storm + 1])

  // The season is being played again, in the same gusts, from five days before the storm.
  claim if (old self).has_saves_for(old season) {
    @has_saves_for(season)
      and identical(season.weather, old season.weather)
      and season.now() + 5 * ticks_per_day == season.weather.storms[storm].start
      and not season.is_over()
  }

  // Just the storms whose lines disappear get a new last try.
  claim every id, last_try in @last_tries {
    if season.arrivals.size <= id < old season.arrivals.size {
      last_try == (old season.real.worst_motions)[id]
    } else {
      last_try == (old @last_tries)[id]
    }
  }

  for undone in storm..season.arrivals.size {
    @last_tries[undone] = season.real.worst_motions[undone]
  }

  season = copy @saves[storm].value
  @saves.truncate(storm + 1)
  @used += 1
}

// There's a save, in this season's weather, for just the return ticks that its clock has reached.
spec fn Chances.has_saves_for(self, season: Game) -> Bool {
  (every id in 0..storm_count {
    (id < @saves.size) == (return_tick(season.weather, id) <= season.now())
  }) and every save in @saves { identical(save.weather, season.weather) }
}

// That's so at the start, and no move changes the clock or the weather. So every storm in the log
// has a save to go back to.
pub proof fn logged_storms_are_saved(seed: Int, chances: Chances, season: Game) {
  claim Chances.new().has_saves_for(Game.new(seed))
  claim if chances.has_saves_for(season) { season.arrivals.size <= chances.saves.size }
}
