import ../helpers { after_stillness }
import ../recorder { comfort_limit, unbearable }

type Wait = Int where 0 <= it <= 40 * ticks_per_day
type Shaking = Int where 0 <= it <= 20 * comfort_limit

// A floor that was abandoned `waited` ticks ago, and has been shaken this hard ever since.
fn abandoned(waited: Wait, shaking: Shaking) -> Floor {
  var home = Floor.occupied().after(unbearable + comfort_limit, 0, 0).floor
  for _ in 0..waited { home = home.after(shaking, 0, 0).floor }
  home
}

test "a floor is too late to let from the very tick that it loses its last chance" (
  waited: Wait,
  shaking: Shaking,
) {
  set_time_limit(120s)
  var game = Game.new(1)
  home = abandoned(waited, shaking)
  ticks = List.filled_by(season_ticks + 1, tick => tick)
  first_too_late = ticks.partition_point(tick => {
    after_stillness(home, Game { ..game, ticks_played: tick }).is_occupied()
  })

  for tick in [0, first_too_late - 1, first_too_late, season_ticks] {
    game.ticks_played = tick
    expect game.is_too_late_to_let(home) == (tick >= first_too_late)
  }
}
