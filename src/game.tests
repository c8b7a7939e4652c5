import ./calendar { ticks_per_month }
import ./helpers { Height, Move, after_stillness, build_to, make, moment, wait }
import ./recorder { comfort_limit, unbearable }

// A season with the coins for all that can be built.
pub fn rich(seed: Int) -> Game { Game { ..Game.new(seed), coins: 10_000 } }

// Makes the listed moves in turn, one a day, and starts the list again when it runs out.
fn Game.make_daily_move(edit self, moves: [Move]) {
  if moves.is_empty() or @now() % ticks_per_day != 0 { return }
  make(edit self, moves[@now() / ticks_per_day % moves.size])
}

fn Game.can_take_back(self) -> Bool {
  var tried = self
  make(edit tried, :take_back)
  tried != self
}

test "the first rent pays for a floor and two braces" {
  var game = Game.new(1)
  expect game.buy(:add_floor) fails :short_by(10)
  game.tick()
  expect game.coins == 65
  game.buy(:add_floor)
  game.buy(:stiffen(1))
  game.buy(:stiffen(1))
  expect game.coins == 12 and game.tower.braces == [0, 2, 0, 0, 0, 0]
}

fn Game.spend_on(edit self, work: Work) -> Int {
  coins_before = @coins
  @buy(work)
  coins_before - @coins
}

test "every floor and every brace costs what the price list says" {
  var game = rich(1)
  for price in [40, 44, 48, 52, 56, 60, 64, 68, 72, 76, 80] {
    expect game.spend_on(:add_floor) == price
  }

  for level in 0..16 {
    for price in [5, 8, 11] { expect game.spend_on(:stiffen(level)) == price }
  }
}

test "the last coin can be spent, and one coin short isn't enough" {
  (work, price) = each((Work.add_floor, 40), (Work.stiffen(4), 5))
  var exact = Game { ..Game.new(1), coins: price }, short = Game { ..exact, coins: price - 1 }
  exact.buy(work)
  expect exact.coins == 0
  expect short.buy(work) fails :short_by(1)
}

test "some work is refused at any price" {
  var game = rich(1)
  expect game.buy(:stiffen(5)) fails :no_such_story
  for _ in 0..3 { game.buy(:stiffen(0)) }
  expect game.buy(:stiffen(0)) fails :fully_braced
  build_to(edit game, 16)
  expect game.buy(:add_floor) fails :topped_out
  wait(edit game, season_ticks)
  expect game.buy(:stiffen(1)) fails :season_over
}

test "a floor is for sale at just the moments when it could still be let" {
  set_time_limit(120s)
  var game = Game.new(1)
  for ticks_played in 0..=season_ticks {
    game.ticks_played = ticks_played
    can_be_let = after_stillness(Floor.just_built(), game).is_occupied()
    expect (game.quote(:add_floor) is :costs(_)) == can_be_let
  }
}

test "from May 22 a floor is refused as too late, with or without coins, unless it's topped out" {
  var game = rich(1)
  (height, reason) = each((5, Refusal.too_late_to_let), (15, :too_late_to_let), (16, :topped_out))
  build_to(edit game, height)
  game.coins = each(0, 10_000)
  game.ticks_played = each(moment("May 22"), season_ticks - 1)
  before = game
  expect game.buy(:add_floor) fails (reason)
  expect game == before
}

type Wait = Int where 0 <= it <= 40 * ticks_per_day
type Shaking = Int where 0 <= it <= 20 * comfort_limit

// A floor that was abandoned `waited` ticks ago, and has been shaken this hard ever since.
fn abandoned(waited: Wait, shaking: Shaking) -> Floor {
  var home = Floor.occupied().after(unbearable + comfort_limit, 0, 0).floor
  for _ in 0..waited { home = home.after(shaking, 0, 0).floor }
  home
}

test "a floor is too late to let from the very tick that it loses its last chance" (
  waited: Wait,
  shaking: Shaking,
) {
  set_time_limit(120s)
  var game = Game.new(1)
  home = abandoned(waited, shaking)
  ticks = List.filled_by(season_ticks + 1, tick => tick)
  first_too_late = ticks.partition_point(tick => {
    after_stillness(home, Game { ..game, ticks_played: tick }).is_occupied()
  })

  for tick in [0, first_too_late - 1, first_too_late, season_ticks] {
    game.ticks_played = tick
    expect game.is_too_late_to_let(home) == (tick >= first_too_late)
  }
}

test "nothing moves once the season is over" {
  var game = Game.new(1)
  wait(edit game, season_ticks - 1)
  expect not game.is_over()
  game.tick()
  ended = game
  game.tick()
  expect game.is_over() and game == ended
}

test "retuning changes the real tower and not the ghost" {
  var left_alone = Game.new(1), retuned = Game.new(1)
  retuned.adjust(each(Adjustment.all))
  wait(edit left_alone, ticks_per_month)
  wait(edit retuned, ticks_per_month)
  expect retuned.ghost == left_alone.ghost and retuned.real != left_alone.real
}

test "building in mid-sway doesn't stop either tower" {
  var game = Game { ..Game.new(1), coins: 100 }
  wait(edit game, moment("Sep 16"))
  before = game
  game.buy(each(Work.add_floor, :stiffen(0)))
  expect before.real.sway.offsets[4] != 0.0 and before.ghost.sway.offsets[4] != 0.0
  expect game.real.sway == before.real.sway and game.ghost.sway == before.ghost.sway
}

test "a brace that's bought in a gust doesn't drive anyone out" {
  var left_alone = Game.new(1)
  wait(edit left_alone, moment("Sep 19"))
  expect left_alone.weather.wind(left_alone.now()) > 25.0
  var braced = copy left_alone
  braced.buy(:stiffen(0))
  wait(edit left_alone, 5 * ticks_per_day)
  wait(edit braced, 5 * ticks_per_day)
  expect left_alone.real.tenants.floors.all(home => home.recorder.is_steady())
  expect braced.real.tenants.notices == []
  expect braced.real.tenants.floors.all(home => home.recorder.is_steady())
}

// Both towers lean hard and stand still, in a wind as strong as any storm's, but with no gusts.
fn leaning(height: Height, bought_first: [Work] = []) -> Game {
  var game = Game { weather: weather.rising_to(33.0, ticks_per_month), coins: 10_000 }
  build_to(edit game, height)
  for work in bought_first { game.buy(work) }
  wait(edit game, ticks_per_month)
  game
}

// Waits, and returns the most that any floor of either tower moved.
fn Game.roughest_in(edit self, ticks: Int) -> Int {
  var roughest = 0
  for _ in 0..ticks {
    @tick()
    for motion in @real.sway.motions { roughest = max(roughest, motion) }
    for motion in @ghost.sway.motions { roughest = max(roughest, motion) }
  }

  roughest
}

test "without gusts, no run of moves upsets anyone" (height: Height, moves: List<(Move, u8)>) {
  set_time_limit(120s)
  var game = leaning(height)
  for (move, pause) in moves.first_items(20) {
    make(edit game, move)
    expect game.roughest_in(pause % 32) <= comfort_limit
  }

  expect game.roughest_in(10 * ticks_per_day) <= comfort_limit
}

test "without gusts, one purchase can hardly be felt" {
  var game = leaning(each(5, 10, 15))
  game.buy(each(Work.add_floor, :stiffen(0), :stiffen(4)))
  expect game.roughest_in(10 * ticks_per_day) <= comfort_limit / 10
}

test "without gusts, buying everything in one pause upsets nobody" {
  var game = leaning(each(5, 10, 16))
  build_to(edit game, max_floors)
  for count in 0..each(0, max_floors * max_braces) { game.buy(:stiffen(count % max_floors)) }
  expect game.roughest_in(10 * ticks_per_day) <= comfort_limit
}

// Builds up to this height, waits, and then takes all of those floors back in one pause.
fn Game.build_and_regret(edit self, height: Height, ticks: Int) {
  kept = @tower.height()
  build_to(edit self, height)
  wait(edit self, ticks)
  while @tower.height() > kept { _ = @take_back() }
}

test "without gusts, taking back a floor can hardly be felt, even if it's bought again" {
  var game = leaning(each(5, 10, 15))
  game.build_and_regret(game.tower.height() + 1, each(1, 75, 7 * ticks_per_day))
  if each(false, true) { game.buy(:add_floor) }
  expect game.roughest_in(10 * ticks_per_day) <= comfort_limit / 10
}

test "without gusts, taking back eleven floors in one pause upsets nobody" {
  var game = leaning(5)
  game.pendulum = Pendulum { length: each(10, 500) }
  wait(edit game, ticks_per_month)
  game.build_and_regret(16, each(40, 75, 110, 7 * ticks_per_day))
  expect game.roughest_in(10 * ticks_per_day) <= comfort_limit
}

test "ten days after floors are taken back, the tower leans as if they'd never been built" {
  var game = leaning(5), left_alone = copy game
  game.build_and_regret(8, 7 * ticks_per_day)
  wait(edit game, 10 * ticks_per_day)
  wait(edit left_alone, 17 * ticks_per_day)
  expect game.tower == left_alone.tower
  for (tried, plain) in [(game.real, left_alone.real), (game.ghost, left_alone.ghost)] {
    expect (tried.sway.offsets[4] / plain.sway.offsets[4] - 1.0).abs() < 0.02
  }
}

test "a floor settles in ten days and a brace in five, and each is then as good as old" {
  (work, days) = each((Work.add_floor, 10), (Work.stiffen(2), 5))
  var late = leaning(8), early = leaning(8, bought_first: [work])
  late.buy(work)
  wait(edit late, days * ticks_per_day - 1)
  wait(edit early, days * ticks_per_day - 1)
  expect late.tower != early.tower
  late.tick()
  early.tick()
  expect late.tower == early.tower
  expect (
    late.real.sway.roof_offset(late.tower) / early.real.sway.roof_offset(early.tower) - 1.0
  ).abs() < 0.01
}

test "two players who build alike have the same ghost, however they tune" (
  seed: Int,
  moves: List<Move>,
) {
  set_time_limit(120s)
  var tuner = rich(seed), builder = copy tuner
  for move in moves.first_items(30) {
    match move {
      :buy(work) => {
        tuner.buy(work) catch _ {}
        builder.buy(work) catch _ {}
      }
      :take_back => if tuner.can_take_back() and builder.can_take_back() {
        make(edit tuner, move)
        make(edit builder, move)
      }
      :adjust(adjustment) => tuner.adjust(adjustment)
    }

    wait(edit tuner, ticks_per_day)
    wait(edit builder, ticks_per_day)
    expect tuner.ghost == builder.ghost
  }
}

// The first storm answers for the calm before it, so nobody may be upset by then.
test "the opening breeze upsets nobody, even in the tallest bare tower" (
  seed: Int,
  height: Height,
) {
  var game = rich(seed)
  build_to(edit game, height)
  while game.now() < game.weather.storms[0].start {
    game.tick()
    for building in [game.real, game.ghost] {
      expect building.tenants.floors.all(home => home.recorder.is_steady())
    }
  }
}

// This keeps its own books, from nothing but each floor's motion and whether it's lived in.
test "a whole season's rent and notices add up" (seed: Int, moves: List<Move>) {
  set_time_limit(120s)
  var game = Game.new(seed), paid = Set<(Int, Int)>(), shaken_by = Set<(Int, Int)>()
  for tick in 0..season_ticks {
    game.make_daily_move(moves)
    (coins_before, before) = (game.coins, game.real.tenants)
    game.tick()

    var rent_due = 0, leavers = List<Int>()
    for level, home in game.real.tenants.floors {
      receipt = (level, tick / ticks_per_month)
      if game.real.sway.motions[level] > comfort_limit {
        expect not home.recorder.is_steady()
        shaken_by.add((level, game.weather.storms.count(storm => storm.start <= tick) - 1))
      }

      if home.is_occupied() and home.recorder.is_steady() and not paid.has(receipt) {
        paid.add(receipt)
        rent_due += 5 + level
      }

      if home.is_occupied() and (tick + 1) % ticks_per_month == 0 { expect paid.has(receipt) }
      if before.floors[level].is_occupied() and not home.is_occupied() { leavers.push(level) }
    }

    notices = game.real.tenants.notices[before.notices.size..]
    expect game.coins == coins_before + rent_due
    expect notices.map(notice => notice.level) == leavers
    expect notices.all(notice => shaken_by.has((notice.level, notice.storm)))
  }
}

test "an arrival is recorded as the clock reaches it, and later moves don't alter it" {
  var game = Game.new(5)
  wait(edit game, game.weather.storms[0].start - 1)
  game.adjust(:lengthen)
  expect game.arrivals == []
  game.tick()
  arrival = Arrival { floors: 5, pendulum: Pendulum { length: 42, brake: 6 } }
  expect game.arrivals == [arrival]
  game.buy(:add_floor)
  game.adjust(:tighten)
  wait(edit game, game.weather.storms[1].start - game.now())
  expect game.arrivals == [arrival, Arrival { floors: 6, pendulum: game.pendulum }]
}

test "a storm's worst motion is the highest reading while it answers" (
  seed: Int,
  moves: List<Move>,
) {
  set_time_limit(120s)
  var game = Game.new(seed), real = [0; 10], ghost = [0; 10]
  for tick in 0..season_ticks {
    game.make_daily_move(moves)
    arrived = game.weather.storms.count(storm => storm.start <= tick)
    expect game.arrivals.size == arrived
    game.tick()

    id = max(arrived - 1, 0)  // The first storm answers for the opening calm too.
    for level in 0..game.tower.height() {
      real[id] = max(real[id], game.real.sway.motions[level])
      ghost[id] = max(ghost[id], game.ghost.sway.motions[level])
    }

    expect game.real.worst_motions == real and game.ghost.worst_motions == ghost
  }
}

test "a floor returns what it and its braces cost, and only once" {
  var game = rich(1), paid = List<Int>()
  braces = each(0..=3)
  for level in 5..16 {
    paid.push(game.spend_on(:add_floor))
    for _ in 0..braces { paid[level - 5] += game.spend_on(:stiffen(level)) }
    wait(edit game, 1)
  }

  for price in reverse paid {
    coins_before = game.coins
    expect game.take_back() == price and game.coins == coins_before + price
  }

  expect game.take_back() fails :no_new_floor
  expect game.coins == 10_000 + 35
  wait(edit game, 10 * ticks_per_day)
  expect game.tower == Tower.new()
}

// Season 5, with floors up to this height just bought at this tick.
fn built_at(tick: Int, height: Height) -> Game {
  var game = rich(5)
  wait(edit game, tick)
  build_to(edit game, height)
  game
}

fn Game.expect_refusal(edit self, reason: Refusal) {
  before = self
  expect @take_back() fails (reason)
  expect self == before
}

test "a floor that's too shaky to let can be taken back until it's ten days old" {
  var game = built_at(moment("Sep 13"), 16)
  wait(edit game, 10 * ticks_per_day - 1)
  var in_time = copy game
  expect in_time.take_back() == 80
  game.tick()
  game.expect_refusal(:no_new_floor)
}

test "a floor can't be taken back once tenants have moved in" {
  var game = built_at(moment("Sep 2"), 6)
  wait(edit game, 7 * ticks_per_day)
  var in_time = copy game
  expect in_time.take_back() == 40
  game.tick()
  game.expect_refusal(:has_tenants(5))
}

test "the ghost's tenants can't be turned out either" {
  var game = built_at(moment("Sep 13"), 10)
  wait(edit game, 10 * ticks_per_day - 1)
  expect not game.real.tenants.floors[9].is_occupied()
  game.expect_refusal(:has_ghost_tenants(9))
}

test "a floor whose tenants paid and left can be taken back, but not charged again that month" {
  var game = built_at(moment("Nov 2"), 10)
  wait(edit game, 10 * ticks_per_day - 1)
  before = game
  expect before.real.tenants.floors[9].has_paid(2)
  expect before.real.tenants.notices.any(notice => notice.level == 9)
  expect game.take_back() == 56 and game.coins == before.coins + 56
  expect game.real.tenants.notices == before.real.tenants.notices

  game.buy(:add_floor)
  while not game.real.tenants.floors[9].is_occupied() {
    (coins_before, floors_before) = (game.coins, game.real.tenants.floors)
    game.tick()
    paid_below = List.filled_by(9, level => level).filter(level => {
      game.real.tenants.floors[level].has_paid(2) and not floors_before[level].has_paid(2)
    })

    expect game.coins == coins_before + paid_below.sum(level => 5 + level)
  }

  expect calendar.month(game.now()) == 2
}

test "a floor can be taken back until the season is over" {
  var game = built_at(moment("May 21"), 6)
  wait(edit game, 7 * ticks_per_day)
  expect calendar.date(game.now()) == "May 28"
  var in_time = copy game
  expect in_time.take_back() == 40
  wait(edit game, ticks_per_day)
  game.expect_refusal(:season_over)
}

test "a floor that's bought and taken back in one pause leaves no trace" (
  earlier: List<Move>,
  meanwhile: List<Move>,
  days: u8,
) {
  set_time_limit(120s)
  var plain = rich(5)
  for _ in 0..Int(days) % 20 * ticks_per_day + 1 {
    if plain.tower.height() < 15 { plain.make_daily_move(earlier) }
    plain.tick()
  }

  var slipped = copy plain
  slipped.buy(:add_floor)
  for _ in 0..each(0, 2) { slipped.buy(:stiffen(plain.tower.height())) }
  for move in meanwhile.filter(move => move is :adjust(_) | :buy(:stiffen(_))) {
    make(edit slipped, move)
    make(edit plain, move)  // This refuses a brace for the new story.
  }

  _ = slipped.take_back()
  expect slipped == plain
}

type Floors = Int where 1 <= it <= 11
type ShortWait = Int where 0 <= it <= 120

// Buying floors, and taking them back, over and over. They stand for some ticks, and are then gone
// for some.
data Habit { floors: Floors = 1, standing: ShortWait, gone: ShortWait } where standing > 0

// Makes whatever moves are due this many ticks into a habit.
fn Game.follow(edit self, habit: Habit, ticks: Int) {
  round = habit.standing + habit.gone
  if ticks > 0 and ticks % round == habit.standing % round {
    for _ in 0..habit.floors { make(edit self, :take_back) }
  }

  if ticks % round == 0 {
    for _ in 0..habit.floors { make(edit self, :buy(:add_floor)) }
  }
}

test "a season of buying and taking back in turn runs to its end, and doesn't wreck the tower" {
  (seed, weight, start, habit) = each(
    (5, Pendulum { brake: 0 }, moment("Sep 2"), Habit { standing: 5, gone: 5 }),
    (1, Pendulum { length: 30, brake: 0 }, 1, Habit { standing: 2, gone: 7 }),
    (5, Pendulum { length: 30, brake: 1 }, 1, Habit { standing: 2, gone: 7 }),
    (5, Pendulum { length: 30, brake: 2 }, 1, Habit { standing: 2, gone: 7 }),
  )
  var game = Game { ..Game.new(seed), pendulum: weight }
  while not game.is_over() {
    if start <= game.now() < moment("May 22") { game.follow(habit, game.now() - start) }
    game.tick()
    expect game.real.sway.motions[..5].all(motion => motion <= comfort_limit * 250 / 100)
  }

  expect game.real.tenants.notices.all(notice => notice.tick >= moment("Jan 1"))
}

test "taking back a floor and buying it again is no way to win" {
  var game = Game.new(each(2, 7, 8))
  while not game.is_over() {
    if game.now() < moment("May 22") and game.now() % 4 == 0 {
      for move in [Move.take_back, :buy(:add_floor), :buy(:add_floor)] { make(edit game, move) }
    }

    game.tick()
  }

  expect not game.is_won()
}

// Whether every level of both towers reads within this much of what it does in the other game.
fn Game.reads_like(self, other: Game, margin: Int) -> Bool {
  [(@real.sway, other.real.sway), (@ghost.sway, other.ghost.sway)].all(((one, another)) => {
    List
      .filled_by(max_floors, level => one.motions[level] - another.motions[level])
      .all(difference => difference.abs() <= margin)
  })
}

test "a ninth floor doesn't jolt a swaying tower" {
  (seed, weight, bought_at) = each(
    (0, Pendulum {}, moment("Nov 16")),
    (9, Pendulum { length: 80, brake: 0 }, moment("Nov 26") - 4),
  )
  var left_alone = Game.new(seed)
  for tick in 0..bought_at {
    if tick == moment("Sep 2") { left_alone.pendulum = weight }
    if tick % ticks_per_month == ticks_per_day { left_alone.buy(:add_floor) }
    left_alone.tick()
  }

  var built = copy left_alone
  built.buy(:add_floor)
  for _ in 0..4 {
    left_alone.tick()
    built.tick()
    expect built.reads_like(left_alone, comfort_limit * 5 / 100)
  }
}

test "without gusts, buying and taking back floors thirty times over upsets nobody" {
  (height, habit) = each(
    (10, Habit { floors: 6, standing: 34, gone: 20 }),
    (10, Habit { floors: 6, standing: 36, gone: 20 }),
    (10, Habit { floors: 6, standing: 66, gone: 0 }),
    (13, Habit { floors: 3, standing: 66, gone: 0 }),
  )
  var game = leaning(height)
  for tick in 0..30 * (habit.standing + habit.gone) {
    game.follow(habit, tick)
    expect game.roughest_in(1) <= comfort_limit
  }

  expect game.real.tenants.notices == [] and game.ghost.tenants.notices == []
}

// Both towers have just been set ringing by a gust, and the air is still from now on.
fn ringing(height: Height, weight: Pendulum) -> Game {
  gust_ends = moment("Sep 13")
  var game = Game { weather: weather.one_gust(gust_ends), pendulum: weight, coins: 10_000 }
  build_to(edit game, height)
  wait(edit game, gust_ends)
  game
}

test "whenever floors are bought or taken back, the next readings are as they would have been" (
  height: Height,
  weight: Pendulum,
  presses: List<(Bool, Floors, ShortWait)>,
) {
  set_time_limit(120s)
  var game = ringing(height, weight)
  for (is_buying, floors, pause) in presses.first_items(12) {
    var left_alone = copy game
    for _ in 0..floors {
      make(edit game, if is_buying { :buy(:add_floor) } else { :take_back })
    }

    var pressed = copy game
    for _ in 0..4 {
      left_alone.tick()
      pressed.tick()
      expect pressed.reads_like(left_alone, comfort_limit / 100)
    }

    wait(edit game, pause)
  }
}

// The most that the first five floors move from the 15th day of a habit to the 20th, in the real
// tower and in the ghost. It counts from a fiftieth of the limit, below which all is as good as
// still.
fn Game.roughest_late_in(self, before_tick: fn(edit Game, Int)) -> [Int; 2] {
  var game = self, roughest = [0, 0]
  for tick in 0..20 * ticks_per_day {
    before_tick(edit game, tick)
    game.tick()
    if tick < 15 * ticks_per_day { continue }
    for level in 0..5 {
      roughest[0] = max(roughest[0], game.real.sway.motions[level])
      roughest[1] = max(roughest[1], game.ghost.sway.motions[level])
    }
  }

  [roughest[0] + comfort_limit / 50, roughest[1] + comfort_limit / 50]
}

test "in any rhythm, floors that come and go leave the sway much as floors that stay would" (
  height: Height,
  weight: Pendulum,
  habit: Habit,
) {
  set_time_limit(120s)
  start = ringing(height, weight)
  found = start.roughest_late_in((edit game, tick) => game.follow(habit, tick))
  if_kept = List.filled_by(min(habit.floors, max_floors - height) + 1, floors => {
    start.roughest_late_in((edit game, tick) => {
      if tick == 0 { build_to(edit game, height + floors) }
    })
  })

  for which in 0..2 {
    expect if_kept.any(kept => 3 * found[which] >= 2 * kept[which])  // It isn't calmed,
    expect if_kept.any(kept => found[which] <= 2 * kept[which])      // and it isn't fed.
  }
}

// A habit would seldom hit the tower's rhythm by chance. So this player watches one tower, like
// someone who pushes a swing, and has the floors stand while it's thrown downwind, some ticks late.
test "without gusts, floors that come and go in time with the sway upset nobody" (
  height: Height,
  weight: Pendulum,
  floors: Floors,
  watches_ghost: Bool,
  delay: ShortWait,
) {
  set_time_limit(120s)
  var game = Game { ..leaning(height), pendulum: weight }, seen = List.filled(delay + 2, 0.0)
  for tick in 0..3 * ticks_per_month {
    seen.push((if watches_ghost { game.ghost } else { game.real }).sway.offsets[4])
    is_thrown = seen[tick + 2] - seen[tick + 1] > seen[tick + 1] - seen[tick]

    // The floors come off every six days in any case, or they'd be let.
    wanted = height + if is_thrown and tick % (6 * ticks_per_day) > 0 { floors } else { 0 }
    build_to(edit game, min(wanted, max_floors))
    while game.tower.height() > wanted { _ = game.take_back() }
    expect game.roughest_in(1) <= comfort_limit
  }
}

// Takes back every floor above this height and buys it again, which is how to get rid of braces.
fn Game.rebuild_above(edit self, height: Height, braces: Braces) {
  top = @tower.height()
  while @tower.height() > height { _ = @take_back() }
  while @tower.height() < top {
    @buy(:add_floor)
    for _ in 0..braces { @buy(:stiffen(@tower.height() - 1)) }
  }
}

test "without gusts, rebuilding eleven floors with braces and without, in turn, upsets nobody" {
  var game = Game { ..leaning(5), pendulum: Pendulum { length: 250, brake: 0 } }
  build_to(edit game, max_floors)
  for _ in 0..100 {
    game.rebuild_above(5, braces: 3)
    expect game.roughest_in(16) <= comfort_limit
    game.rebuild_above(5, braces: 0)
    expect game.roughest_in(38) <= comfort_limit
  }
}
