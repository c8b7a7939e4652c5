// The season as a whole. The tests of each part are beside it, and those of jolts are in
// jolts.tests.
import ./calendar { ticks_per_month }
import ./helpers { Height, Move, build_to, make, wait }
import ./recorder { comfort_limit }

// A season with the coins for all that can be built.
pub fn rich_in(season: Weather) -> Game { Game { weather: season, coins: 10_000 } }

pub fn rich(seed: Int) -> Game { rich_in(Weather.new(seed)) }

// The keys move the cable in steps, so they can't reach every setting.
pub fn with_pendulum(game: Game, weight: Pendulum) -> Game { Game { ..game, pendulum: weight } }

// Makes the listed moves in turn, one a day, and starts the list again when it runs out.
fn Game.make_daily_move(edit self, moves: [Move]) {
  if moves.is_empty() or @now() % ticks_per_day != 0 { return }
  make(edit self, moves[@now() / ticks_per_day % moves.size])
}

fn Game.spend_on(edit self, work: Work) -> Int {
  coins_before = @coins
  @buy(work)
  coins_before - @coins
}

fn Game.can_take_back(self) -> Bool {
  var tried = self
  make(edit tried, :take_back)
  tried != self
}

// The two towers

test "retuning changes the real tower and not the ghost" {
  var left_alone = Game.new(1), retuned = Game.new(1)
  retuned.adjust(each(Adjustment.all))
  wait(edit left_alone, ticks_per_month)
  wait(edit retuned, ticks_per_month)
  expect retuned.ghost == left_alone.ghost and retuned.real != left_alone.real
}

test "two players who build alike have the same ghost, however they tune" (
  seed: Int,
  moves: List<Move>,
) {
  set_time_limit(120s)
  var tuner = rich(seed), builder = copy tuner
  for move in moves.first_items(30) {
    match move {
      :buy(work) => {
        tuner.buy(work) catch _ {}
        builder.buy(work) catch _ {}
      }
      :take_back => if tuner.can_take_back() and builder.can_take_back() {
        make(edit tuner, move)
        make(edit builder, move)
      }
      :adjust(adjustment) => tuner.adjust(adjustment)
    }

    wait(edit tuner, ticks_per_day)
    wait(edit builder, ticks_per_day)
    expect tuner.ghost == builder.ghost
  }
}

// A whole season

// The first storm answers for the calm before it, so nobody may be upset by then.
test "the opening breeze upsets nobody, even in the tallest bare tower" (
  seed: Int,
  height: Height,
) {
  var game = rich(seed)
  build_to(edit game, height)
  while game.now() < game.weather.storms[0].start {
    game.tick()
    for building in [game.real, game.ghost] {
      expect building.tenants.floors.all(home => home.recorder.is_steady())
    }
  }
}

// This keeps its own books, from nothing but each floor's motion and whether it's lived in.
test "a whole season's rent and notices add up" (seed: Int, moves: List<Move>) {
  set_time_limit(120s)
  var game = Game.new(seed), paid = Set<(Int, Int)>(), shaken_by = Set<(Int, Int)>()
  for tick in 0..season_ticks {
    game.make_daily_move(moves)
    (coins_before, before) = (game.coins, game.real.tenants)
    game.tick()

    var rent_due = 0, leavers = List<Int>()
    for level, home in game.real.tenants.floors {
      receipt = (level, tick / ticks_per_month)
      if game.real.sway.motions[level] > comfort_limit {
        expect not home.recorder.is_steady()
        shaken_by.add((level, game.weather.storms.count(storm => storm.start <= tick) - 1))
      }

      if home.is_occupied() and home.recorder.is_steady() and not paid.has(receipt) {
        paid.add(receipt)
        rent_due += 5 + level
      }

      if home.is_occupied() and (tick + 1) % ticks_per_month == 0 { expect paid.has(receipt) }
      if before.floors[level].is_occupied() and not home.is_occupied() { leavers.push(level) }
    }

    notices = game.real.tenants.notices[before.notices.size..]
    expect game.coins == coins_before + rent_due
    expect notices.map(notice => notice.level) == leavers
    expect notices.all(notice => shaken_by.has((notice.level, notice.storm)))
  }
}

test "nothing moves once the season is over" {
  var game = Game.new(1)
  wait(edit game, season_ticks - 1)
  expect not game.is_over()
  game.tick()
  ended = game
  game.tick()
  expect game.is_over() and game == ended
}
