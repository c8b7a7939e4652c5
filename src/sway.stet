// How a tower moves in the wind, with or without a pendulum. Lengths are in meters.
import ./calendar
import ./pendulum { Pendulum, gravity }
import ./tower { Level, Tower, max_floors, settling_ticks }

// The stiffest tower shivers at about 80 radians a second, so these steps are well inside the
// limit of 2 radians at which the method would blow up.
const steps_per_tick = 10
const step_seconds = calendar.tick_time.float_seconds() / F64(steps_per_tick)

// A story's own friction, in seconds. It's slight, so a tower without a pendulum rings on and on.
pub const story_friction = 0.006

// The push on the first floor in m/s², for each (m/s)² of wind, and its growth with each level.
const wind_push = 0.000145
const exposure_per_level = 0.06

// What a floor's motion recorder reads: its sideways acceleration, in millionths of gravity.
pub type Motion = Size

// The pull that a story had on the floor under it, at the moment that it was taken back.
data Leftover { level: Level, pull: F64, ticks_left: Size = settling_ticks }

// Levels that haven't been built move with the roof, so a new floor joins in without a jolt.
pub type Sway {
  pub readonly offsets: [F64; max_floors] = [0.0; max_floors],
  speeds: [F64; max_floors] = [0.0; max_floors],
  pub readonly motions: [Motion; max_floors] = [0; max_floors],
  // Like the floors' offsets, this is measured from the ground and not from the roof.
  pub readonly weight_offset: F64 = 0.0,
  weight_speed: F64 = 0.0,
  cable: F64 = 0.0,  // its length during the last tick
  leftovers: List<Leftover> = [],
}

pub fn Sway.new() -> Sway { Sway {} }

pub fn Sway.roof_offset(self) -> F64 { @offsets[max_floors - 1] }

// The most that any floor moved in the last tick.
pub fn Sway.highest_reading(self, built: Tower) -> Motion {
  claim every level in 0..built.height() { @motions[level] <= result }
  claim any level in 0..built.height() { @motions[level] == result }

  @motions[..built.height()].max() else panic("a tower has at least one floor")
}

// Moves the tower through one tick of a wind that's given in m/s.
pub fn Sway.blow(edit self, built: Tower, weight: Pendulum?, wind: F64) {
  // Everything moves by a tick's steps in this one wind, and by nothing else.
  claim identical(self, Sway {
    ..(old self).winched(weight).stepped(built, weight, wind, steps_per_tick),
    motions: @motions,
    leftovers: @leftovers,
  })

  // A tick only lets leftover pulls fade, so a tower that has lost no floor never feels one.
  claim @leftovers.size <= old @leftovers.size

  // Each recorder reads its own floor's change of speed.
  claim every level in 0..max_floors {
    reading_for((old @speeds)[level], @speeds[level]) == @motions[level]
  }

  if weight is some(hanging) { @winch_to(hanging.meters()) }
  speeds_before = @speeds
  for done in 0..steps_per_tick {
    invariant identical(self, (old self).winched(weight).stepped(built, weight, wind, done))

    @step(built, weight, wind)
  }

  for level in 0..max_floors {
    acceleration = (@speeds[level] - speeds_before[level]) / calendar.tick_time.float_seconds()
    reading = (acceleration.abs() / gravity * 1e6).round()
    @motions[level] = reading.to_int() else panic("the sway has run away")
  }

  for edit leftover in @leftovers { leftover.ticks_left -= 1 }
  @leftovers.retain(leftover => leftover.ticks_left > 0)
}

// Takes the top floor off `built` without a jolt. Every force on what remains is as it was: the
// floor below still feels the story's pull, which then fades, and the weight moves to the new roof
// with the same swing.
pub fn Sway.remove_floor(edit self, built: Tower) {
  require built.height() > 1

  (top, roof) = (built.height() - 1, built.height() - 2)
  @leftovers.retain(leftover => leftover.level != top)
  @leftovers.push(Leftover { level: roof, pull: @story_pull(built, top) })
  @weight_offset += @offsets[roof] - @offsets[top]
  @weight_speed += @speeds[roof] - @speeds[top]
  for level in top..max_floors {
    @offsets[level] = @offsets[roof]
    @speeds[level] = @speeds[roof]
  }
}

// What a floor still feels of the stories that were taken off it.
fn leftover_pull(leftovers: [Leftover], level: Size) -> F64 {
  leftovers.sum(leftover => {
    if leftover.level == level { leftover.pull * tower.unsettled(leftover.ticks_left) } else { 0.0 }
  })
}

// Shortening the cable draws the weight toward the middle, by enough that its swing gains no
// energy.
fn Sway.winch_to(edit self, cable: F64) {
  claim identical(@offsets, old @offsets) and identical(@speeds, old @speeds)

  if cable < @cable {
    @weight_offset = @roof_offset() + (@weight_offset - @roof_offset()) * (cable / @cable).sqrt()
  }

  @cable = cable
}

// Changes the speeds first and the offsets after, which keeps a swing from gaining energy.
fn Sway.step(edit self, built: Tower, weight: Pendulum?, wind: F64) {
  // The wind pushes a floor just as hard with a pendulum as without: `speed_after` can't see the
  // weight, except as a pull on the roof, and that pull doesn't depend on the wind.
  spec pull = (old self).weight_pull(weight, built.height() - 1)
  claim every level in 0..built.height() {
    identical(
      @speeds[level],
      speed_after(old @offsets, old @speeds, old @leftovers, built, level, wind, pull),
    )
  }

  claim every level in built.height()..max_floors {
    identical(@speeds[level], @speeds[built.height() - 1])
  }

  claim every level in 0..max_floors {
    identical(@offsets[level], (old @offsets)[level] + @speeds[level] * step_seconds)
  }

  roof = built.height() - 1
  var pull_from_above = if weight is some(hanging) { @swing(hanging, roof) } else { 0.0 }
  for level in reverse 0..built.height() {
    invariant identical(
      pull_from_above,
      if level == built.height() {
        pull
      } else {
        spring_pull(old @offsets, old @speeds, built, level)
      },
    )

    pull_from_below = @story_pull(built, level)
    push = wind_push * wind * wind * (1.0 + exposure_per_level * F64(level)) * built.cladding(level)
    leftover = leftover_pull(@leftovers, level)
    @speeds[level] += (push + leftover + pull_from_above - pull_from_below) * step_seconds
    pull_from_above = pull_from_below
  }

  for level in built.height()..max_floors { @speeds[level] = @speeds[roof] }
  for level in 0..max_floors { @offsets[level] += @speeds[level] * step_seconds }
}

// Moves the weight through a step, and returns its pull on the roof.
fn Sway.swing(edit self, weight: Pendulum, roof: Size) -> F64 {
  pull = gravity / weight.meters() * (@weight_offset - @offsets[roof])
    + weight.drag() * (@weight_speed - @speeds[roof])
  @weight_speed -= pull * step_seconds
  @weight_offset += @weight_speed * step_seconds
  pull * pendulum.mass
}

// How hard a story pulls its floor back over the one below.
fn Sway.story_pull(self, built: Tower, level: Size) -> F64 {
  (offset_below, speed_below) = if level == 0 {
    (0.0, 0.0)
  } else {
    (@offsets[level - 1], @speeds[level - 1])
  }

  lean = @offsets[level] - offset_below
  built.stiffness(level) * (lean + story_friction * (@speeds[level] - speed_below))
}

// The rest of this file is only for the claims.

// Within a step, a pendulum makes no difference to any floor but the one that it hangs from.
pub proof fn only_the_roof_feels_the_weight(
  start: Sway,
  built: Tower,
  weight: Pendulum,
  wind: F64,
) {
  claim every level in 0..built.height() - 1 {
    identical(
      start.after_step(built, weight, wind).speeds[level],
      start.after_step(built, none, wind).speeds[level],
    )
  }
}

pub fn Sway.blown(self, built: Tower, weight: Pendulum?, wind: F64) -> Sway {
  var next = self
  next.blow(built, weight, wind)
  next
}

pub spec fn Sway.moves_like(self, other: Sway, level: Int) -> Bool {
  0 <= level < max_floors
    and identical(@offsets[level], other.offsets[level])
    and identical(@speeds[level], other.speeds[level])
}

// A floor's speed after a step: the wind and whatever is or was above push it, and its story pulls
// it back.
spec fn speed_after(
  offsets: [F64; max_floors],
  speeds: [F64; max_floors],
  leftovers: [Leftover],
  built: Tower,
  level: Int,
  wind: F64,
  roof_pull: F64,
) -> F64 {
  if not (0 <= level < built.height()) { return 0.0 }
  push = wind_push * wind * wind * (1.0 + exposure_per_level * F64(level)) * built.cladding(level)
  above = if level == built.height() - 1 {
    roof_pull
  } else {
    spring_pull(offsets, speeds, built, level + 1)
  }

  below = spring_pull(offsets, speeds, built, level)
  speeds[level] + (push + leftover_pull(leftovers, level) + above - below) * step_seconds
}

spec fn spring_pull(
  offsets: [F64; max_floors],
  speeds: [F64; max_floors],
  built: Tower,
  level: Int,
) -> F64 {
  if not (0 <= level < built.height()) { return 0.0 }
  lean = offsets[level] - if level == 0 { 0.0 } else { offsets[level - 1] }
  slip = speeds[level] - if level == 0 { 0.0 } else { speeds[level - 1] }
  built.stiffness(level) * (lean + story_friction * slip)
}

spec fn Sway.weight_pull(self, weight: Pendulum?, roof: Level) -> F64 {
  hanging = weight else return 0.0
  (
    gravity / hanging.meters() * (@weight_offset - @offsets[roof])
      + hanging.drag() * (@weight_speed - @speeds[roof])
  ) * pendulum.mass
}

spec fn reading_for(speed_before: F64, speed: F64) -> Int? {
  (((speed - speed_before) / calendar.tick_time.float_seconds()).abs() / gravity * 1e6).round()
    .to_int()
}

spec fn Sway.stepped(self, built: Tower, weight: Pendulum?, wind: F64, steps: Int) -> Sway {
  if steps <= 0 {
    self
  } else {
    @stepped(built, weight, wind, steps - 1).after_step(built, weight, wind)
  }
}

fn Sway.after_step(self, built: Tower, weight: Pendulum?, wind: F64) -> Sway {
  var next = self
  next.step(built, weight, wind)
  next
}

fn Sway.winched(self, weight: Pendulum?) -> Sway {
  var next = self
  if weight is some(hanging) { next.winch_to(hanging.meters()) }
  next
}
