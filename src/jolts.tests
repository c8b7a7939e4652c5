// Building never jolts the tower, whatever is bought or taken back, and in whatever rhythm.
import ./calendar { ticks_per_day, ticks_per_month }
import ./game { Game, Work, rich, rich_in, with_pendulum }
import ./helpers { Height, Move, build_to, make, moment, wait }
import ./pendulum { Pendulum }
import ./recorder { comfort_limit }
import ./tower { Braces, max_braces, max_floors }
import ./weather

type Floors = Int where 1 <= it <= 11
type ShortWait = Int where 0 <= it <= 120

// Buying floors, and taking them back, over and over. They stand for some ticks, and are then gone
// for some.
data Habit { floors: Floors = 1, standing: ShortWait, gone: ShortWait } where standing > 0

// Both towers lean hard and stand still, in a wind as strong as any storm's, but with no gusts.
fn leaning(height: Height, bought_first: [Work] = []) -> Game {
  var game = rich_in(weather.rising_to(33.0, ticks_per_month))
  build_to(edit game, height)
  for work in bought_first { game.buy(work) }
  wait(edit game, ticks_per_month)
  game
}

// Both towers have just been set ringing by a gust, and the air is still from now on.
fn ringing(height: Height, weight: Pendulum) -> Game {
  gust_ends = moment("Sep 13")
  var game = with_pendulum(rich_in(weather.one_gust(gust_ends)), weight)
  build_to(edit game, height)
  wait(edit game, gust_ends)
  game
}

// Builds up to this height, waits, and then takes all of those floors back in one pause.
fn Game.build_and_regret(edit self, height: Height, ticks: Int) {
  kept = @tower.height()
  build_to(edit self, height)
  wait(edit self, ticks)
  while @tower.height() > kept { _ = @take_back() }
}

// Takes back every floor above this height and buys it again, which is how to get rid of braces.
fn Game.rebuild_above(edit self, height: Height, braces: Braces) {
  top = @tower.height()
  while @tower.height() > height { _ = @take_back() }
  while @tower.height() < top {
    @buy(:add_floor)
    for _ in 0..braces { @buy(:stiffen(@tower.height() - 1)) }
  }
}

// Makes whatever moves are due this many ticks into a habit.
fn Game.follow(edit self, habit: Habit, ticks: Int) {
  round = habit.standing + habit.gone
  if ticks > 0 and ticks % round == habit.standing % round {
    for _ in 0..habit.floors { make(edit self, :take_back) }
  }

  if ticks % round == 0 {
    for _ in 0..habit.floors { make(edit self, :buy(:add_floor)) }
  }
}

// Waits, and returns the most that any floor of either tower moved.
fn Game.roughest_in(edit self, ticks: Int) -> Int {
  var roughest = 0
  for _ in 0..ticks {
    @tick()
    for motion in @real.sway.motions { roughest = max(roughest, motion) }
    for motion in @ghost.sway.motions { roughest = max(roughest, motion) }
  }

  roughest
}

// The most that the first five floors move from the 15th day of a habit to the 20th, in the real
// tower and in the ghost. It counts from a fiftieth of the limit, below which all is as good as
// still.
fn Game.roughest_late_in(self, before_tick: fn(edit Game, Int)) -> [Int; 2] {
  var game = self, roughest = [0, 0]
  for tick in 0..20 * ticks_per_day {
    before_tick(edit game, tick)
    game.tick()
    if tick < 15 * ticks_per_day { continue }
    for level in 0..5 {
      roughest[0] = max(roughest[0], game.real.sway.motions[level])
      roughest[1] = max(roughest[1], game.ghost.sway.motions[level])
    }
  }

  [roughest[0] + comfort_limit / 50, roughest[1] + comfort_limit / 50]
}

// Whether every level of both towers reads within this much of what it does in the other game.
fn Game.reads_like(self, other: Game, margin: Int) -> Bool {
  [(@real.sway, other.real.sway), (@ghost.sway, other.ghost.sway)].all(((one, another)) => {
    List
      .filled_by(max_floors, level => one.motions[level] - another.motions[level])
      .all(difference => difference.abs() <= margin)
  })
}

// How work settles

test "a floor settles in ten days and a brace in five, and each is then as good as old" {
  (work, days) = each((Work.add_floor, 10), (Work.stiffen(2), 5))
  var late = leaning(8), early = leaning(8, bought_first: [work])
  late.buy(work)
  wait(edit late, days * ticks_per_day - 1)
  wait(edit early, days * ticks_per_day - 1)
  expect late.tower != early.tower
  late.tick()
  early.tick()
  expect late.tower == early.tower
  expect (
    late.real.sway.roof_offset(late.tower) / early.real.sway.roof_offset(early.tower) - 1.0
  ).abs() < 0.01
}

test "ten days after floors are taken back, the tower leans as if they'd never been built" {
  var game = leaning(5), left_alone = copy game
  game.build_and_regret(8, 7 * ticks_per_day)
  wait(edit game, 10 * ticks_per_day)
  wait(edit left_alone, 17 * ticks_per_day)
  expect game.tower == left_alone.tower
  for (tried, plain) in [(game.real, left_alone.real), (game.ghost, left_alone.ghost)] {
    expect (tried.sway.offsets[4] / plain.sway.offsets[4] - 1.0).abs() < 0.02
  }
}

// Buying and taking back, without gusts

test "without gusts, one purchase can hardly be felt" {
  var game = leaning(each(5, 10, 15))
  game.buy(each(Work.add_floor, :stiffen(0), :stiffen(4)))
  expect game.roughest_in(10 * ticks_per_day) <= comfort_limit / 10
}

test "without gusts, buying everything in one pause upsets nobody" {
  var game = leaning(each(5, 10, 16))
  build_to(edit game, max_floors)
  for count in 0..each(0, max_floors * max_braces) { game.buy(:stiffen(count % max_floors)) }
  expect game.roughest_in(10 * ticks_per_day) <= comfort_limit
}

test "without gusts, taking back a floor can hardly be felt, even if it's bought again" {
  var game = leaning(each(5, 10, 15))
  game.build_and_regret(game.tower.height() + 1, each(1, 75, 7 * ticks_per_day))
  if each(false, true) { game.buy(:add_floor) }
  expect game.roughest_in(10 * ticks_per_day) <= comfort_limit / 10
}

test "without gusts, taking back eleven floors in one pause upsets nobody" {
  var game = with_pendulum(leaning(5), Pendulum { length: each(10, 500) })
  wait(edit game, ticks_per_month)
  game.build_and_regret(16, each(40, 75, 110, 7 * ticks_per_day))
  expect game.roughest_in(10 * ticks_per_day) <= comfort_limit
}

test "without gusts, no run of moves upsets anyone" (height: Height, moves: List<(Move, u8)>) {
  set_time_limit(120s)
  var game = leaning(height)
  for (move, pause) in moves.first_items(20) {
    make(edit game, move)
    expect game.roughest_in(pause % 32) <= comfort_limit
  }

  expect game.roughest_in(10 * ticks_per_day) <= comfort_limit
}

// Buying and taking back, in a swaying tower

test "building in mid-sway doesn't stop either tower" {
  var game = rich(1)
  wait(edit game, moment("Sep 16"))
  before = game
  game.buy(each(Work.add_floor, :stiffen(0)))
  expect before.real.sway.offsets[4] != 0.0 and before.ghost.sway.offsets[4] != 0.0
  expect game.real.sway == before.real.sway and game.ghost.sway == before.ghost.sway
}

test "a brace that's bought in a gust doesn't drive anyone out" {
  var left_alone = Game.new(1)
  wait(edit left_alone, moment("Sep 19"))
  expect left_alone.weather.wind(left_alone.now()) > 25.0
  var braced = copy left_alone
  braced.buy(:stiffen(0))
  wait(edit left_alone, 5 * ticks_per_day)
  wait(edit braced, 5 * ticks_per_day)
  expect left_alone.real.tenants.floors.all(home => home.recorder.is_steady())
  expect braced.real.tenants.notices == []
  expect braced.real.tenants.floors.all(home => home.recorder.is_steady())
}

test "a ninth floor doesn't jolt a swaying tower" {
  (seed, weight, bought_at) = each(
    (0, Pendulum {}, moment("Nov 16")),
    (9, Pendulum { length: 80, brake: 0 }, moment("Nov 26") - 4),
  )
  var left_alone = Game.new(seed)
  for tick in 0..bought_at {
    if tick == moment("Sep 2") { left_alone = with_pendulum(left_alone, weight) }
    if tick % ticks_per_month == ticks_per_day { left_alone.buy(:add_floor) }
    left_alone.tick()
  }

  var built = copy left_alone
  built.buy(:add_floor)
  for _ in 0..4 {
    left_alone.tick()
    built.tick()
    expect built.reads_like(left_alone, comfort_limit * 5 / 100)
  }
}

test "whenever floors are bought or taken back, the next readings are as they would have been" (
  height: Height,
  weight: Pendulum,
  presses: List<(Bool, Floors, ShortWait)>,
) {
  set_time_limit(120s)
  var game = ringing(height, weight)
  for (is_buying, floors, pause) in presses.first_items(12) {
    var left_alone = copy game
    for _ in 0..floors {
      make(edit game, if is_buying { :buy(:add_floor) } else { :take_back })
    }

    var pressed = copy game
    for _ in 0..4 {
      left_alone.tick()
      pressed.tick()
      expect pressed.reads_like(left_alone, comfort_limit / 100)
    }

    wait(edit game, pause)
  }
}

// Buying and taking back in a rhythm

test "without gusts, buying and taking back floors thirty times over upsets nobody" {
  (height, habit) = each(
    (10, Habit { floors: 6, standing: 34, gone: 20 }),
    (10, Habit { floors: 6, standing: 36, gone: 20 }),
    (10, Habit { floors: 6, standing: 66, gone: 0 }),
    (13, Habit { floors: 3, standing: 66, gone: 0 }),
  )
  var game = leaning(height)
  for tick in 0..30 * (habit.standing + habit.gone) {
    game.follow(habit, tick)
    expect game.roughest_in(1) <= comfort_limit
  }

  expect game.real.tenants.notices == [] and game.ghost.tenants.notices == []
}

// A habit would seldom hit the tower's rhythm by chance. So this player watches one tower, like
// someone who pushes a swing, and has the floors stand while it's thrown downwind, some ticks late.
test "without gusts, floors that come and go in time with the sway upset nobody" (
  height: Height,
  weight: Pendulum,
  floors: Floors,
  watches_ghost: Bool,
  delay: ShortWait,
) {
  set_time_limit(120s)
  var game = with_pendulum(leaning(height), weight), seen = List.filled(delay + 2, 0.0)
  for tick in 0..3 * ticks_per_month {
    seen.push((if watches_ghost { game.ghost } else { game.real }).sway.offsets[4])
    is_thrown = seen[tick + 2] - seen[tick + 1] > seen[tick + 1] - seen[tick]

    // The floors come off every six days in any case, or they'd be let.
    wanted = height + if is_thrown and tick % (6 * ticks_per_day) > 0 { floors } else { 0 }
    build_to(edit game, min(wanted, max_floors))
    while game.tower.height() > wanted { _ = game.take_back() }
    expect game.roughest_in(1) <= comfort_limit
  }
}

test "without gusts, rebuilding eleven floors with braces and without, in turn, upsets nobody" {
  var game = with_pendulum(leaning(5), Pendulum { length: 250, brake: 0 })
  build_to(edit game, max_floors)
  for _ in 0..100 {
    game.rebuild_above(5, braces: 3)
    expect game.roughest_in(16) <= comfort_limit
    game.rebuild_above(5, braces: 0)
    expect game.roughest_in(38) <= comfort_limit
  }
}

test "in any rhythm, floors that come and go leave the sway much as floors that stay would" (
  height: Height,
  weight: Pendulum,
  habit: Habit,
) {
  set_time_limit(120s)
  start = ringing(height, weight)
  found = start.roughest_late_in((edit game, tick) => game.follow(habit, tick))
  if_kept = List.filled_by(min(habit.floors, max_floors - height) + 1, floors => {
    start.roughest_late_in((edit game, tick) => {
      if tick == 0 { build_to(edit game, height + floors) }
    })
  })

  for which in 0..2 {
    expect if_kept.any(kept => 3 * found[which] >= 2 * kept[which])  // It isn't calmed,
    expect if_kept.any(kept => found[which] <= 2 * kept[which])      // and it isn't fed.
  }
}

test "a season of buying and taking back in turn runs to its end, and doesn't wreck the tower" {
  (seed, weight, start, habit) = each(
    (5, Pendulum { brake: 0 }, moment("Sep 2"), Habit { standing: 5, gone: 5 }),
    (1, Pendulum { length: 30, brake: 0 }, 1, Habit { standing: 2, gone: 7 }),
    (5, Pendulum { length: 30, brake: 1 }, 1, Habit { standing: 2, gone: 7 }),
    (5, Pendulum { length: 30, brake: 2 }, 1, Habit { standing: 2, gone: 7 }),
  )
  var game = with_pendulum(Game.new(seed), weight)
  while not game.is_over() {
    if start <= game.now() < moment("May 22") { game.follow(habit, game.now() - start) }
    game.tick()
    expect game.real.sway.motions[..5].all(motion => motion <= comfort_limit * 250 / 100)
  }

  expect game.real.tenants.notices.all(notice => notice.tick >= moment("Jan 1"))
}

test "taking back a floor and buying it again is no way to win" {
  var game = Game.new(each(2, 7, 8))
  while not game.is_over() {
    if game.now() < moment("May 22") and game.now() % 4 == 0 {
      for move in [Move.take_back, :buy(:add_floor), :buy(:add_floor)] { make(edit game, move) }
    }

    game.tick()
  }

  expect not game.is_won()
}
