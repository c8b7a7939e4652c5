import ./calendar { season_ticks }
import ./helpers { Move, make }

type LongWait = Int where 0 <= it <= 100 * ticks_per_day
type Step = make(Move) | wait(LongWait) | wait_for_return_tick | go_back(StormId)

// A season that never goes back, after this many ticks. Each move is made at its own tick.
fn replayed(seed: Int, moves: [(Int, Move)], ticks: Int) -> Game {
  var season = Game.new(seed)
  for tick in 0..=ticks {
    for (at, move) in moves {
      if at == tick { make(edit season, move) }
    }

    if tick < ticks { season.tick() }
  }

  season
}

fn Chances.wait_until(edit self, edit season: Game, tick: Int) {
  while season.now() < tick and not season.is_over() { @tick(edit season) }
}

test "the season runs as if only the moves that were kept had been made" (
  seed: Int,
  steps: List<Step>,
) {
  set_time_limit(120s)
  var season = Game.new(seed), chances = Chances.new(), kept = List<(Int, Move)>()
  return_ticks = season.weather.storms.map(storm => storm.start - 150)
  for step in steps.first_items(40) {
    match step {
      :make(move) => if not season.is_over() {
        kept.push((season.now(), move))
        make(edit season, move)
      }
      :wait(ticks) => chances.wait_until(edit season, season.now() + ticks)
      :wait_for_return_tick => {
        next = return_ticks.first_where(tick => tick > season.now()) else season_ticks
        chances.wait_until(edit season, next)
      }
      :go_back(storm) => if chances.left() > 0 {
        chances.wait_until(edit season, season.weather.storms[storm].start)
        chances.go_back(edit season, storm)
        kept.retain(((at, _)) => at < return_ticks[storm])
        expect season == replayed(seed, kept, return_ticks[storm])
      }
    }
  }

  chances.wait_until(edit season, season_ticks)
  expect season == replayed(seed, kept, season_ticks)
}

test "a second return is to the days as they were replayed, with their work still settling" {
  var season = Game.new(5), chances = Chances.new()
  chances.wait_until(edit season, season_ticks)
  chances.go_back(edit season, 1)
  chances.wait_until(edit season, return_tick(season.weather, 2) - 1)
  season.buy(:stiffen(0))
  chances.tick(edit season)
  braced = season
  season.buy(:add_floor)
  chances.wait_until(edit season, season_ticks)
  chances.go_back(edit season, 2)
  expect season == braced
}

test "a last try is replaced only when its storm is undone again" {
  var season = Game.new(5), chances = Chances.new()
  chances.wait_until(edit season, season.weather.storms[3].end)
  first = season.real.worst_motions
  chances.go_back(edit season, 1)
  season.buy(:add_floor)
  chances.wait_until(edit season, season.weather.storms[2].end)
  second = season.real.worst_motions
  chances.go_back(edit season, 2)
  expect first[1] != second[1] and first[2] != second[2]
  expect chances.last_tries[..5] == [none, first[1], second[2], first[3], none]
}
