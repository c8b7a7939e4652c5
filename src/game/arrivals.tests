import ../helpers { Move, wait }

test "an arrival is recorded as the clock reaches it, and later moves don't alter it" {
  var game = Game.new(5)
  wait(edit game, game.weather.storms[0].start - 1)
  game.adjust(:lengthen)
  expect game.arrivals == []
  game.tick()
  arrival = Arrival { floors: 5, pendulum: Pendulum { length: 42, brake: 6 } }
  expect game.arrivals == [arrival]
  game.buy(:add_floor)
  game.adjust(:tighten)
  wait(edit game, game.weather.storms[1].start - game.now())
  expect game.arrivals == [arrival, Arrival { floors: 6, pendulum: game.pendulum }]
}

test "a storm's worst motion is the highest reading while it answers" (
  seed: Int,
  moves: List<Move>,
) {
  set_time_limit(120s)
  var game = Game.new(seed), real = [0; 10], ghost = [0; 10]
  for tick in 0..season_ticks {
    game.make_daily_move(moves)
    arrived = game.weather.storms.count(storm => storm.start <= tick)
    expect game.arrivals.size == arrived
    game.tick()

    id = max(arrived - 1, 0)  // The first storm answers for the opening calm too.
    for level in 0..game.tower.height() {
      real[id] = max(real[id], game.real.sway.motions[level])
      ghost[id] = max(ghost[id], game.ghost.sway.motions[level])
    }

    expect game.real.worst_motions == real and game.ghost.worst_motions == ghost
  }
}
