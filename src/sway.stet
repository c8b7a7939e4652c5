// How a tower moves in the wind, with or without a pendulum. Lengths are in meters.
import ./calendar
import ./loads { Loads, PerLevel }
import ./pendulum { Pendulum, gravity }
import ./tower { Level, Tower, max_floors }

// The stiffest tower shivers at about 80 radians a second, so these steps are well inside the
// limit of 2 radians at which the method would blow up.
const steps_per_tick = 10
const step_seconds = calendar.tick_time.float_seconds() / F64(steps_per_tick)

// A story's own friction, in seconds. It's slight, so a tower without a pendulum rings on and on.
pub const story_friction = 0.006

// The push on the first floor in m/s², for each (m/s)² of wind, and its growth with each level.
const wind_push = 0.000145
const exposure_per_level = 0.06

// What a floor's motion recorder reads: its sideways acceleration, in millionths of gravity.
pub type Motion = Size

// Levels that bear no load move with the roof, so a new floor starts out moving as it does.
pub type Sway {
  pub readonly offsets: [F64; max_floors] = [0.0; max_floors],
  speeds: [F64; max_floors] = [0.0; max_floors],
  pub readonly motions: [Motion; max_floors] = [0; max_floors],
  // Like the floors' offsets, this is measured from the ground and not from the roof.
  pub readonly weight_offset: F64 = 0.0,
  weight_speed: F64 = 0.0,
  cable: F64 = 0.0,  // its length during the last tick
}

pub fn Sway.new() -> Sway { Sway {} }

pub fn Sway.roof_offset(self, built: Tower) -> F64 { @offsets[built.height() - 1] }

// How far the weight is from hanging straight down.
pub fn Sway.swing_offset(self, loads: Loads) -> F64 { @weight_offset - loads.at_hook(@offsets) }

// The most that any floor moved in the last tick.
pub fn Sway.highest_reading(self, built: Tower) -> Motion {
  claim every level in 0..built.height() { @motions[level] <= result }
  claim any level in 0..built.height() { @motions[level] == result }

  @motions[..built.height()].max() else panic("a tower has at least one floor")
}

// Moves the tower through one tick of a wind that's given in m/s.
pub fn Sway.blow(edit self, loads: Loads, weight: Pendulum?, wind: F64) {
  // Everything moves by a tick's steps in this one wind, and by nothing else.
  claim identical(self, Sway {
    ..(old self).winched(loads, weight).stepped(loads, weight, wind, steps_per_tick),
    motions: @motions,
  })

  // Each recorder reads its own floor's change of speed.
  claim every level in 0..max_floors {
    reading_for((old @speeds)[level], @speeds[level]) == @motions[level]
  }

  if weight is some(hanging) { @winch_to(loads, hanging.meters()) }
  speeds_before = @speeds
  for done in 0..steps_per_tick {
    invariant identical(self, (old self).winched(loads, weight).stepped(loads, weight, wind, done))

    @step(loads, weight, wind)
  }

  for level in 0..max_floors {
    acceleration = (@speeds[level] - speeds_before[level]) / calendar.tick_time.float_seconds()
    reading = (acceleration.abs() / gravity * 1e6).round()
    @motions[level] = reading.to_int() else panic("the sway has run away")
  }
}

// Shortening the cable draws the weight toward the middle, by enough that its swing gains no
// energy.
fn Sway.winch_to(edit self, loads: Loads, cable: F64) {
  claim identical(@offsets, old @offsets) and identical(@speeds, old @speeds)

  if cable < @cable {
    @weight_offset = loads.at_hook(@offsets) + @swing_offset(loads) * (cable / @cable).sqrt()
  }

  @cable = cable
}

// Changes the speeds first and the offsets after, which keeps a swing from gaining energy.
fn Sway.step(edit self, loads: Loads, weight: Pendulum?, wind: F64) {
  // The wind pushes a floor just as hard with a pendulum as without: `forces` can't see the weight,
  // except as a pull on the roof, and that pull doesn't depend on the wind.
  spec pull = (old self).weight_pull(loads, weight)
  spec gains = loads.accelerations(forces(old @offsets, old @speeds, loads, wind, pull))
  claim every level in 0..loads.highest_roof + 1 {
    identical(@speeds[level], (old @speeds)[level] + gains[level] * step_seconds)
  }

  // While no floor is coming or going, each one speeds up by just the force on it, even the roof.
  claim if loads.lowest_roof == loads.highest_roof {
    every level in 0..loads.highest_roof + 1 {
      identical(
        @speeds[level],
        (old @speeds)[level]
          + force_on(level, old @offsets, old @speeds, loads, wind, pull) * step_seconds,
      )
    }
  }

  claim every level in loads.highest_roof + 1..max_floors {
    identical(@speeds[level], @speeds[loads.highest_roof])
  }

  claim every level in 0..max_floors {
    identical(@offsets[level], (old @offsets)[level] + @speeds[level] * step_seconds)
  }

  roof_pull = if weight is some(hanging) { @swing(loads, hanging) } else { 0.0 }
  accelerations = loads.accelerations(forces(@offsets, @speeds, loads, wind, roof_pull))
  roof = loads.highest_roof
  for level in 0..roof + 1 { @speeds[level] += accelerations[level] * step_seconds }
  for level in roof + 1..max_floors { @speeds[level] = @speeds[roof] }
  for level in 0..max_floors { @offsets[level] += @speeds[level] * step_seconds }
}

// Moves the weight through a step, and returns its pull on the roof.
fn Sway.swing(edit self, loads: Loads, weight: Pendulum) -> F64 {
  pull = gravity / weight.meters() * @swing_offset(loads)
    + weight.drag() * (@weight_speed - loads.at_hook(@speeds))
  @weight_speed -= pull * step_seconds
  @weight_offset += @weight_speed * step_seconds
  pull * pendulum.mass
}

// The sideways force on each level, as far as the highest roof.
fn forces(
  offsets: PerLevel,
  speeds: PerLevel,
  loads: Loads,
  wind: F64,
  roof_pull: F64,
) -> PerLevel {
  claim every level in 0..loads.highest_roof + 1 {
    identical(result[level], force_on(level, offsets, speeds, loads, wind, roof_pull))
  }

  var totals = [0.0; max_floors], pull_from_above = 0.0
  for level in reverse 0..loads.highest_roof + 1 {
    invariant identical(pull_from_above, spring_pull(offsets, speeds, loads, level))

    (offset_below, speed_below) = if level == 0 {
      (0.0, 0.0)
    } else {
      (offsets[level - 1], speeds[level - 1])
    }

    lean = offsets[level] - offset_below
    pull_from_below =
      loads.stiffnesses[level] * (lean + story_friction * (speeds[level] - speed_below))
    var push =
      wind_push * wind * wind * (1.0 + exposure_per_level * F64(level)) * loads.shares[level]
    if level >= loads.lowest_roof { push += roof_pull * loads.roof_share(level) }
    totals[level] = push + pull_from_above - pull_from_below
    pull_from_above = pull_from_below
  }

  totals
}

// The rest of this file is only for the claims.

// Within a step, a pendulum makes no difference to any floor below those that it hangs from.
pub proof fn only_the_roof_feels_the_weight(
  start: Sway,
  loads: Loads,
  weight: Pendulum,
  wind: F64,
) {
  claim every level in 0..loads.lowest_roof {
    identical(
      start.after_step(loads, weight, wind).speeds[level],
      start.after_step(loads, none, wind).speeds[level],
    )
  }
}

pub fn Sway.blown(self, loads: Loads, weight: Pendulum?, wind: F64) -> Sway {
  var next = self
  next.blow(loads, weight, wind)
  next
}

// The wind and whatever is above push a level, and its story pulls it back.
spec fn force_on(
  level: Int,
  offsets: PerLevel,
  speeds: PerLevel,
  loads: Loads,
  wind: F64,
  roof_pull: F64,
) -> F64 {
  if not (0 <= level <= loads.highest_roof) { return 0.0 }
  push = wind_push * wind * wind * (1.0 + exposure_per_level * F64(level)) * loads.shares[level]
  outside = if level < loads.lowest_roof {
    push
  } else {
    push + roof_pull * loads.roof_share(level)
  }

  outside
    + spring_pull(offsets, speeds, loads, level + 1)
    - spring_pull(offsets, speeds, loads, level)
}

spec fn spring_pull(offsets: PerLevel, speeds: PerLevel, loads: Loads, level: Int) -> F64 {
  if not (0 <= level <= loads.highest_roof) { return 0.0 }
  lean = offsets[level] - if level == 0 { 0.0 } else { offsets[level - 1] }
  slip = speeds[level] - if level == 0 { 0.0 } else { speeds[level - 1] }
  loads.stiffnesses[level] * (lean + story_friction * slip)
}

spec fn Sway.weight_pull(self, loads: Loads, weight: Pendulum?) -> F64 {
  hanging = weight else return 0.0
  (
    gravity / hanging.meters() * (@weight_offset - loads.at_hook(@offsets))
      + hanging.drag() * (@weight_speed - loads.at_hook(@speeds))
  ) * pendulum.mass
}

spec fn reading_for(speed_before: F64, speed: F64) -> Int? {
  (((speed - speed_before) / calendar.tick_time.float_seconds()).abs() / gravity * 1e6).round()
    .to_int()
}

spec fn Sway.stepped(self, loads: Loads, weight: Pendulum?, wind: F64, steps: Int) -> Sway {
  if steps <= 0 {
    self
  } else {
    @stepped(loads, weight, wind, steps - 1).after_step(loads, weight, wind)
  }
}

fn Sway.after_step(self, loads: Loads, weight: Pendulum?, wind: F64) -> Sway {
  var next = self
  next.step(loads, weight, wind)
  next
}

fn Sway.winched(self, loads: Loads, weight: Pendulum?) -> Sway {
  var next = self
  if weight is some(hanging) { next.winch_to(loads, hanging.meters()) }
  next
}
