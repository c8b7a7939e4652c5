// What the storm log records as each storm arrives.
part of game

// What the player had as the clock reached a storm's arrival.
pub data Arrival { floors: Size, pendulum: Pendulum }

// Whether the next storm arrives at this tick, after `arrived` others.
fn is_arriving(season: Weather, arrived: Size, tick: Int) -> Bool {
  season.storms.get(arrived) is some(next) and next.start == tick
}

// From the first storm's arrival, the log's lines count each of a tower's notices once.
pub proof fn logged_notices_add_up(game: Game) {
  require game.arrivals.size > 0

  claim game.real.tenants.notices_naming_first(game.arrivals.size) == game.real.tenants.notices.size
  claim game.ghost.tenants.notices_naming_first(game.arrivals.size)
    == game.ghost.tenants.notices.size
}
