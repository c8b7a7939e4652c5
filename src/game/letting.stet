// Whether an empty floor can still get tenants before the season ends.
part of game

// Whether the floor is empty, and will still be at the season's end even if it never moves again.
pub fn Game.is_too_late_to_let(self, home: Floor) -> Bool {
  // It's never too late for an occupied floor, and always for one whose wait outlasts the season.
  claim if home.is_occupied() { not result }
  claim if @is_over() { result == not home.is_occupied() }
  claim if home.lease is :vacant(ticks) and ticks >= season_ticks - @ticks_played { result }

  // A steady floor keeps its chance to the last moment.
  claim if home.lease is :vacant(ticks) and home.recorder.is_steady() {
    result == (ticks >= season_ticks - @ticks_played)
  }

  :vacant(wait) = home.lease else return false

  // Tenants come in the tick after the wait runs out, at the earliest.
  if @ticks_played + wait >= season_ticks { return true }
  if home.recorder.is_steady() { return false }

  // They won't come until its queasiness has worn off, either.
  var record = home.recorder
  for tick in @ticks_played..season_ticks {
    record = record.after(0, @weather.storm_responsible(tick))
    if record.is_steady() { return false }
  }

  true
}

// A floor that's in time stays so while it's steady. No empty floor is in time once the season is
// over, so by then it has tenants.
pub proof fn steady_floor_stays_in_time(game: Game, later: Game, home: Floor, motion: Motion) {
  require not game.is_over(), later.ticks_played == game.ticks_played + 1

  spec storm = game.weather.storm_responsible(game.now())
  claim if home.after(motion, storm, game.now()) returns next {
    if game.is_too_late_to_let(home) returns was_too_late {
      if later.is_too_late_to_let(next.floor) returns is_too_late {
        if not was_too_late and next.floor.recorder.is_steady() { not is_too_late }
      }
    }
  }
}
