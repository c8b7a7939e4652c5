import ./calendar { ticks_per_month }
import ./helpers { Height, Move, after_stillness, build_to, make, moment, wait }
import ./recorder { comfort_limit }

// A season with the coins for all that can be built.
pub fn rich_in(season: Weather) -> Game { Game { weather: season, coins: 10_000 } }

pub fn rich(seed: Int) -> Game { rich_in(Weather.new(seed)) }

// The keys move the cable in steps, so they can't reach every setting.
pub fn with_pendulum(game: Game, weight: Pendulum) -> Game { Game { ..game, pendulum: weight } }

// Makes the listed moves in turn, one a day, and starts the list again when it runs out.
fn Game.make_daily_move(edit self, moves: [Move]) {
  if moves.is_empty() or @now() % ticks_per_day != 0 { return }
  make(edit self, moves[@now() / ticks_per_day % moves.size])
}

fn Game.can_take_back(self) -> Bool {
  var tried = self
  make(edit tried, :take_back)
  tried != self
}

test "the first rent pays for a floor and two braces" {
  var game = Game.new(1)
  expect game.buy(:add_floor) fails :short_by(10)
  game.tick()
  expect game.coins == 65
  game.buy(:add_floor)
  game.buy(:stiffen(1))
  game.buy(:stiffen(1))
  expect game.coins == 12 and game.tower.braces == [0, 2, 0, 0, 0, 0]
}

fn Game.spend_on(edit self, work: Work) -> Int {
  coins_before = @coins
  @buy(work)
  coins_before - @coins
}

test "every floor and every brace costs what the price list says" {
  var game = rich(1)
  for price in [40, 44, 48, 52, 56, 60, 64, 68, 72, 76, 80] {
    expect game.spend_on(:add_floor) == price
  }

  for level in 0..16 {
    for price in [5, 8, 11] { expect game.spend_on(:stiffen(level)) == price }
  }
}

test "the last coin can be spent, and one coin short isn't enough" {
  (work, price) = each((Work.add_floor, 40), (Work.stiffen(4), 5))
  var exact = Game { ..Game.new(1), coins: price }, short = Game { ..exact, coins: price - 1 }
  exact.buy(work)
  expect exact.coins == 0
  expect short.buy(work) fails :short_by(1)
}

test "some work is refused at any price" {
  var game = rich(1)
  expect game.buy(:stiffen(5)) fails :no_such_story
  for _ in 0..3 { game.buy(:stiffen(0)) }
  expect game.buy(:stiffen(0)) fails :fully_braced
  build_to(edit game, 16)
  expect game.buy(:add_floor) fails :topped_out
  wait(edit game, season_ticks)
  expect game.buy(:stiffen(1)) fails :season_over
}

test "a floor is for sale at just the moments when it could still be let" {
  set_time_limit(120s)
  var game = Game.new(1)
  for ticks_played in 0..=season_ticks {
    game.ticks_played = ticks_played
    can_be_let = after_stillness(Floor.just_built(), game).is_occupied()
    expect (game.quote(:add_floor) is :costs(_)) == can_be_let
  }
}

test "from May 22 a floor is refused as too late, with or without coins, unless it's topped out" {
  var game = rich(1)
  (height, reason) = each((5, Refusal.too_late_to_let), (15, :too_late_to_let), (16, :topped_out))
  build_to(edit game, height)
  game.coins = each(0, 10_000)
  game.ticks_played = each(moment("May 22"), season_ticks - 1)
  before = game
  expect game.buy(:add_floor) fails (reason)
  expect game == before
}

test "nothing moves once the season is over" {
  var game = Game.new(1)
  wait(edit game, season_ticks - 1)
  expect not game.is_over()
  game.tick()
  ended = game
  game.tick()
  expect game.is_over() and game == ended
}

test "retuning changes the real tower and not the ghost" {
  var left_alone = Game.new(1), retuned = Game.new(1)
  retuned.adjust(each(Adjustment.all))
  wait(edit left_alone, ticks_per_month)
  wait(edit retuned, ticks_per_month)
  expect retuned.ghost == left_alone.ghost and retuned.real != left_alone.real
}

test "two players who build alike have the same ghost, however they tune" (
  seed: Int,
  moves: List<Move>,
) {
  set_time_limit(120s)
  var tuner = rich(seed), builder = copy tuner
  for move in moves.first_items(30) {
    match move {
      :buy(work) => {
        tuner.buy(work) catch _ {}
        builder.buy(work) catch _ {}
      }
      :take_back => if tuner.can_take_back() and builder.can_take_back() {
        make(edit tuner, move)
        make(edit builder, move)
      }
      :adjust(adjustment) => tuner.adjust(adjustment)
    }

    wait(edit tuner, ticks_per_day)
    wait(edit builder, ticks_per_day)
    expect tuner.ghost == builder.ghost
  }
}

// The first storm answers for the calm before it, so nobody may be upset by then.
test "the opening breeze upsets nobody, even in the tallest bare tower" (
  seed: Int,
  height: Height,
) {
  var game = rich(seed)
  build_to(edit game, height)
  while game.now() < game.weather.storms[0].start {
    game.tick()
    for building in [game.real, game.ghost] {
      expect building.tenants.floors.all(home => home.recorder.is_steady())
    }
  }
}

// This keeps its own books, from nothing but each floor's motion and whether it's lived in.
test "a whole season's rent and notices add up" (seed: Int, moves: List<Move>) {
  set_time_limit(120s)
  var game = Game.new(seed), paid = Set<(Int, Int)>(), shaken_by = Set<(Int, Int)>()
  for tick in 0..season_ticks {
    game.make_daily_move(moves)
    (coins_before, before) = (game.coins, game.real.tenants)
    game.tick()

    var rent_due = 0, leavers = List<Int>()
    for level, home in game.real.tenants.floors {
      receipt = (level, tick / ticks_per_month)
      if game.real.sway.motions[level] > comfort_limit {
        expect not home.recorder.is_steady()
        shaken_by.add((level, game.weather.storms.count(storm => storm.start <= tick) - 1))
      }

      if home.is_occupied() and home.recorder.is_steady() and not paid.has(receipt) {
        paid.add(receipt)
        rent_due += 5 + level
      }

      if home.is_occupied() and (tick + 1) % ticks_per_month == 0 { expect paid.has(receipt) }
      if before.floors[level].is_occupied() and not home.is_occupied() { leavers.push(level) }
    }

    notices = game.real.tenants.notices[before.notices.size..]
    expect game.coins == coins_before + rent_due
    expect notices.map(notice => notice.level) == leavers
    expect notices.all(notice => shaken_by.has((notice.level, notice.storm)))
  }
}

test "a floor returns what it and its braces cost, and only once" {
  var game = rich(1), paid = List<Int>()
  braces = each(0..=3)
  for level in 5..16 {
    paid.push(game.spend_on(:add_floor))
    for _ in 0..braces { paid[level - 5] += game.spend_on(:stiffen(level)) }
    wait(edit game, 1)
  }

  for price in reverse paid {
    coins_before = game.coins
    expect game.take_back() == price and game.coins == coins_before + price
  }

  expect game.take_back() fails :no_new_floor
  expect game.coins == 10_000 + 35
  wait(edit game, 10 * ticks_per_day)
  expect game.tower == Tower.new()
}

// Season 5, with floors up to this height just bought at this tick.
fn built_at(tick: Int, height: Height) -> Game {
  var game = rich(5)
  wait(edit game, tick)
  build_to(edit game, height)
  game
}

fn Game.expect_refusal(edit self, reason: Refusal) {
  before = self
  expect @take_back() fails (reason)
  expect self == before
}

test "a floor that's too shaky to let can be taken back until it's ten days old" {
  var game = built_at(moment("Sep 13"), 16)
  wait(edit game, 10 * ticks_per_day - 1)
  var in_time = copy game
  expect in_time.take_back() == 80
  game.tick()
  game.expect_refusal(:no_new_floor)
}

test "a floor can't be taken back once tenants have moved in" {
  var game = built_at(moment("Sep 2"), 6)
  wait(edit game, 7 * ticks_per_day)
  var in_time = copy game
  expect in_time.take_back() == 40
  game.tick()
  game.expect_refusal(:has_tenants(5))
}

test "the ghost's tenants can't be turned out either" {
  var game = built_at(moment("Sep 13"), 10)
  wait(edit game, 10 * ticks_per_day - 1)
  expect not game.real.tenants.floors[9].is_occupied()
  game.expect_refusal(:has_ghost_tenants(9))
}

test "a floor whose tenants paid and left can be taken back, but not charged again that month" {
  var game = built_at(moment("Nov 2"), 10)
  wait(edit game, 10 * ticks_per_day - 1)
  before = game
  expect before.real.tenants.floors[9].has_paid(2)
  expect before.real.tenants.notices.any(notice => notice.level == 9)
  expect game.take_back() == 56 and game.coins == before.coins + 56
  expect game.real.tenants.notices == before.real.tenants.notices

  game.buy(:add_floor)
  while not game.real.tenants.floors[9].is_occupied() {
    (coins_before, floors_before) = (game.coins, game.real.tenants.floors)
    game.tick()
    paid_below = List.filled_by(9, level => level).filter(level => {
      game.real.tenants.floors[level].has_paid(2) and not floors_before[level].has_paid(2)
    })

    expect game.coins == coins_before + paid_below.sum(level => 5 + level)
  }

  expect calendar.month(game.now()) == 2
}

test "a floor can be taken back until the season is over" {
  var game = built_at(moment("May 21"), 6)
  wait(edit game, 7 * ticks_per_day)
  expect calendar.date(game.now()) == "May 28"
  var in_time = copy game
  expect in_time.take_back() == 40
  wait(edit game, ticks_per_day)
  game.expect_refusal(:season_over)
}

test "a floor that's bought and taken back in one pause leaves no trace" (
  earlier: List<Move>,
  meanwhile: List<Move>,
  days: u8,
) {
  set_time_limit(120s)
  var plain = rich(5)
  for _ in 0..Int(days) % 20 * ticks_per_day + 1 {
    if plain.tower.height() < 15 { plain.make_daily_move(earlier) }
    plain.tick()
  }

  var slipped = copy plain
  slipped.buy(:add_floor)
  for _ in 0..each(0, 2) { slipped.buy(:stiffen(plain.tower.height())) }
  for move in meanwhile.filter(move => move is :adjust(_) | :buy(:stiffen(_))) {
    make(edit slipped, move)
    make(edit plain, move)  // This refuses a brace for the new story.
  }

  _ = slipped.take_back()
  expect slipped == plain
}
