import ../helpers { after_stillness, build_to, moment, wait }

test "the first rent pays for a floor and two braces" {
  var game = Game.new(1)
  expect game.buy(:add_floor) fails :short_by(10)
  game.tick()
  expect game.coins == 65
  game.buy(:add_floor)
  game.buy(:stiffen(1))
  game.buy(:stiffen(1))
  expect game.coins == 12 and game.tower.braces == [0, 2, 0, 0, 0, 0]
}

test "every floor and every brace costs what the price list says" {
  var game = rich(1)
  for price in [40, 44, 48, 52, 56, 60, 64, 68, 72, 76, 80] {
    expect game.spend_on(:add_floor) == price
  }

  for level in 0..16 {
    for price in [5, 8, 11] { expect game.spend_on(:stiffen(level)) == price }
  }
}

test "the last coin can be spent, and one coin short isn't enough" {
  (work, price) = each((Work.add_floor, 40), (Work.stiffen(4), 5))
  var exact = Game { ..Game.new(1), coins: price }, short = Game { ..exact, coins: price - 1 }
  exact.buy(work)
  expect exact.coins == 0
  expect short.buy(work) fails :short_by(1)
}

test "some work is refused at any price" {
  var game = rich(1)
  expect game.buy(:stiffen(5)) fails :no_such_story
  for _ in 0..3 { game.buy(:stiffen(0)) }
  expect game.buy(:stiffen(0)) fails :fully_braced
  build_to(edit game, 16)
  expect game.buy(:add_floor) fails :topped_out
  wait(edit game, season_ticks)
  expect game.buy(:stiffen(1)) fails :season_over
}

test "a floor is for sale at just the moments when it could still be let" {
  set_time_limit(120s)
  var game = Game.new(1)
  for ticks_played in 0..=season_ticks {
    game.ticks_played = ticks_played
    can_be_let = after_stillness(Floor.just_built(), game).is_occupied()
    expect (game.quote(:add_floor) is :costs(_)) == can_be_let
  }
}

test "from May 22 a floor is refused as too late, with or without coins, unless it's topped out" {
  var game = rich(1)
  (height, reason) = each((5, Refusal.too_late_to_let), (15, :too_late_to_let), (16, :topped_out))
  build_to(edit game, height)
  game.coins = each(0, 10_000)
  game.ticks_played = each(moment("May 22"), season_ticks - 1)
  before = game
  expect game.buy(:add_floor) fails (reason)
  expect game == before
}
