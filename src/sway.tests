import math { tau }
import ./helpers { Height, tower_of }

fn after_gust(built: Tower, weight: Pendulum?) -> Sway {
  var moving = Sway.new()
  for _ in 0..20 { moving.blow(built.loads, weight, 25.0) }
  moving
}

// The roof's total motion in the 20 seconds after a gust.
fn total_motion(built: Tower, weight: Pendulum?) -> Int {
  var moving = after_gust(built, weight), total = 0
  for _ in 0..400 {
    moving.blow(built.loads, weight, 0.0)
    total += moving.motions[built.height() - 1]
  }

  total
}

fn Sway.energy(self, built: Tower, weight: Pendulum) -> F64 {
  lift = (@weight_offset - @roof_offset(built)).powi(2) / (2.0 * weight.meters())
  var total = pendulum.mass * (@weight_speed.powi(2) / 2.0 + gravity * lift), below = 0.0
  for level in 0..built.height() {
    total += @speeds[level].powi(2) / 2.0
    total += built.loads.stiffnesses[level] * (@offsets[level] - below).powi(2) / 2.0
    below = @offsets[level]
  }

  total
}

test "a tower rings at its stated rhythm" (height: Height, braced: List<Level>) {
  built = tower_of(height, braced)
  var moving = after_gust(built, none), crossings = List<Int>()
  for tick in 0..1600 {
    was_left = moving.roof_offset(built) < 0.0
    moving.blow(built.loads, none, 0.0)
    if was_left and moving.roof_offset(built) >= 0.0 { crossings.push(tick) }
  }

  period = F64(crossings[15] - crossings[5]) * calendar.tick_time.float_seconds() / 10.0
  expect (period - built.rhythm().period).abs() < 0.02
}

test "in still air, no setting feeds the sway" (
  height: Height,
  braced: List<Level>,
  weight: Pendulum,
) {
  built = tower_of(height, braced)
  var moving = after_gust(built, weight)
  at_first = moving.energy(built, weight)
  for _ in 0..400 { moving.blow(built.loads, weight, 0.0) }
  expect moving.energy(built, weight) < at_first
}

// The sway averages out, and leaves the lean that the wind's push would give a tower at rest.
test "a steady wind bends a tower as far with a pendulum as without" {
  (built, wind) = (tower_of(each(5, 16), [0, 0, 2]), each(6.0, 30.0))
  weight: Pendulum? = each(none, some(Pendulum {}), some(Pendulum { length: 500, brake: 0 }))
  var moving = Sway.new(), mean = [0.0; max_floors]
  for _ in 0..4000 {
    moving.blow(built.loads, weight, wind)
    for level in 0..max_floors { mean[level] += moving.offsets[level] / 4000.0 }
  }

  pushes = List.filled_by(built.height(), level => {
    wind_push * wind.powi(2) * (1.0 + exposure_per_level * F64(level))
  })

  var lean = 0.0
  for level in 0..built.height() {
    lean += pushes[level..].sum() / built.loads.stiffnesses[level]
    expect (mean[level] / lean - 1.0).abs() < 0.01
  }
}

// A floor that swings x either way, once every T seconds, peaks at x(2π/T)².
test "each recorder reads its own floor's acceleration, in millionths of gravity" {
  built = tower_of(12)
  var moving = after_gust(built, none), widest = [0.0; max_floors], roughest = [0; max_floors]
  for _ in 0..1200 { moving.blow(built.loads, none, 0.0) }  // The quicker shivers die away.
  for _ in 0..60 {
    moving.blow(built.loads, none, 0.0)
    for level in 0..12 {
      widest[level] = max(widest[level], moving.offsets[level].abs())
      roughest[level] = max(roughest[level], moving.motions[level])
    }
  }

  for level in 0..12 {
    peak = widest[level] * (tau / built.rhythm().period).powi(2)
    expect (F64(roughest[level]) * 9.81e-6 / peak - 1.0).abs() < 0.02
  }
}

test "the stiffest and the softest towers settle at every extreme of the pendulum" {
  every_brace: List<Level> = List.filled_by(each(0, 48), count => count % 16)
  built = tower_of(each(5, 16), every_brace)
  weight = Pendulum { length: each(10, 500), brake: each(0, 10) }
  var moving = after_gust(built, weight)
  at_first = moving.energy(built, weight)
  for _ in 0..2000 { moving.blow(built.loads, weight, 0.0) }
  expect moving.energy(built, weight) < at_first / 2.0
}

test "no turn of the winch adds energy" (height: Height, before: Pendulum, after: Pendulum) {
  built = tower_of(height)
  var moving = after_gust(built, before)
  at_first = moving.energy(built, before)
  moving.winch_to(built.loads, after.meters())
  expect moving.energy(built, after) <= at_first * (1.0 + 1e-12)  // for rounding
}

test "a tuned pendulum stills the tower, and a wrong length or brake does worse" {
  built = tower_of(12)
  tuned = total_motion(built, Pendulum { length: 175, brake: 3 })
  expect tuned * 2 < total_motion(built, none)
  expect tuned * 3 < 2 * total_motion(built, Pendulum { length: each(70, 400), brake: 3 })
  expect tuned < total_motion(built, Pendulum { length: 175, brake: each(0, 10) })
}

test "a floor that's added in mid-sway starts right above the old roof" {
  var built = tower_of(8), moving = after_gust(built, Pendulum {})
  built.add_floor()
  built.tick()
  expect built.loads.highest_roof == 8 and moving.offsets[7] > 0.0
  expect moving.offsets[8] == moving.offsets[7] and moving.speeds[8] == moving.speeds[7]

  // It now moves under its own forces, and keeps up with the floor below.
  moving.blow(built.loads, Pendulum {}, 25.0)
  expect (moving.offsets[8] / moving.offsets[7] - 1.0).abs() < 1e-6
}

// A player can do this by pausing. It would double the sway again and again if the winch did work.
test "winching in time with the swing can't pump up the sway" {
  (built, long) = (tower_of(12), Pendulum { length: pendulum.max_length, brake: 0 })
  var moving = after_gust(built, long)
  at_first = moving.energy(built, long)
  for _ in 0..2000 {
    is_returning = (moving.weight_offset - moving.roof_offset(built))
        * (moving.weight_speed - moving.speeds[11])
      < 0.0
    weight = if is_returning { Pendulum { ..long, length: pendulum.min_length } } else { long }
    moving.blow(built.loads, weight, 0.0)
  }

  expect moving.energy(built, long) < at_first
}

test "as floors come off in mid-sway, the weight keeps its swing, and ends up on the new roof" {
  var built = tower_of(5), moving = after_gust(built, Pendulum {})
  for _ in 0..3 { built.add_floor() }
  for tick in 0..7 * calendar.ticks_per_day + tower.new_floor_ticks {
    while tick == 7 * calendar.ticks_per_day and built.height() > 5 { built.remove_floor() }
    moving.blow(built.loads, Pendulum {}, 25.0)
    swing = moving.swing_offset(built.loads)
    built.tick()
    expect (moving.swing_offset(built.loads) - swing).abs() < 0.0002
  }

  expect moving.swing_offset(built.loads) == moving.weight_offset - moving.offsets[4]
}

// By pausing, a player can add floors while the roof is fastest, and take them back as it turns.
// If their mass came and went at once, that would feed the sway until it ran away.
test "building and taking back in time with the sway can't pump it up" {
  height = each(6, 16)
  var built = tower_of(5), moving = after_gust(built, none), roughest = [0, 0]
  for tick in 0..2000 {
    speed = moving.speeds[4]
    moving.blow(built.loads, none, 0.0)
    built.tick()
    roughest[tick / 1000] = max(roughest[tick / 1000], moving.highest_reading(built))
    if speed * moving.speeds[4] < 0.0 {
      while built.height() > 5 { built.remove_floor() }
    } else if moving.speeds[4].abs() < speed.abs() {
      while built.height() < height { built.add_floor() }
    }
  }

  expect roughest[1] < roughest[0] / 2
}
