import ../helpers { Height, Move, build_to, make, moment, wait }

// Season 5, with floors up to this height just bought at this tick.
fn built_at(tick: Int, height: Height) -> Game {
  var game = rich(5)
  wait(edit game, tick)
  build_to(edit game, height)
  game
}

fn Game.expect_refusal(edit self, reason: Refusal) {
  before = self
  expect @take_back() fails (reason)
  expect self == before
}

test "a floor returns what it and its braces cost, and only once" {
  var game = rich(1), paid = List<Int>()
  braces = each(0..=3)
  for level in 5..16 {
    paid.push(game.spend_on(:add_floor))
    for _ in 0..braces { paid[level - 5] += game.spend_on(:stiffen(level)) }
    wait(edit game, 1)
  }

  for price in reverse paid {
    coins_before = game.coins
    expect game.take_back() == price and game.coins == coins_before + price
  }

  expect game.take_back() fails :no_new_floor
  expect game.coins == 10_000 + 35
  wait(edit game, 10 * ticks_per_day)
  expect game.tower == Tower.new()
}

test "a floor that's bought and taken back in one pause leaves no trace" (
  earlier: List<Move>,
  meanwhile: List<Move>,
  days: u8,
) {
  set_time_limit(120s)
  var plain = rich(5)
  for _ in 0..Int(days) % 20 * ticks_per_day + 1 {
    if plain.tower.height() < 15 { plain.make_daily_move(earlier) }
    plain.tick()
  }

  var slipped = copy plain
  slipped.buy(:add_floor)
  for _ in 0..each(0, 2) { slipped.buy(:stiffen(plain.tower.height())) }
  for move in meanwhile.filter(move => move is :adjust(_) | :buy(:stiffen(_))) {
    make(edit slipped, move)
    make(edit plain, move)  // This refuses a brace for the new story.
  }

  _ = slipped.take_back()
  expect slipped == plain
}

test "a floor that's too shaky to let can be taken back until it's ten days old" {
  var game = built_at(moment("Sep 13"), 16)
  wait(edit game, 10 * ticks_per_day - 1)
  var in_time = copy game
  expect in_time.take_back() == 80
  game.tick()
  game.expect_refusal(:no_new_floor)
}

test "a floor can be taken back until the season is over" {
  var game = built_at(moment("May 21"), 6)
  wait(edit game, 7 * ticks_per_day)
  expect calendar.date(game.now()) == "May 28"
  var in_time = copy game
  expect in_time.take_back() == 40
  wait(edit game, ticks_per_day)
  game.expect_refusal(:season_over)
}

test "a floor can't be taken back once tenants have moved in" {
  var game = built_at(moment("Sep 2"), 6)
  wait(edit game, 7 * ticks_per_day)
  var in_time = copy game
  expect in_time.take_back() == 40
  game.tick()
  game.expect_refusal(:has_tenants(5))
}

test "the ghost's tenants can't be turned out either" {
  var game = built_at(moment("Sep 13"), 10)
  wait(edit game, 10 * ticks_per_day - 1)
  expect not game.real.tenants.floors[9].is_occupied()
  game.expect_refusal(:has_ghost_tenants(9))
}

test "a floor whose tenants paid and left can be taken back, but not charged again that month" {
  var game = built_at(moment("Nov 2"), 10)
  wait(edit game, 10 * ticks_per_day - 1)
  before = game
  expect before.real.tenants.floors[9].has_paid(2)
  expect before.real.tenants.notices.any(notice => notice.level == 9)
  expect game.take_back() == 56 and game.coins == before.coins + 56
  expect game.real.tenants.notices == before.real.tenants.notices

  game.buy(:add_floor)
  while not game.real.tenants.floors[9].is_occupied() {
    (coins_before, floors_before) = (game.coins, game.real.tenants.floors)
    game.tick()
    paid_below = List.filled_by(9, level => level).filter(level => {
      game.real.tenants.floors[level].has_paid(2) and not floors_before[level].has_paid(2)
    })

    expect game.coins == coins_before + paid_below.sum(level => 5 + level)
  }

  expect calendar.month(game.now()) == 2
}
