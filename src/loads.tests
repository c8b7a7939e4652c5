import ./tower { Braces, Tower }

const rounding = 1e-12

type Pause = Int where 0 <= it <= 200

// Two of these last five seconds at most. Nothing rings as slowly, even on the longest cable.
type HalfSwing = Int where 1 <= it <= 50

// Shows the loads of each tick, while a tower is built up or taken down to each height in turn. As
// in the game, only new floors come down.
fn watch_loads(steps: [(Level, Pause)], look: fn(Loads)) {
  var built = Tower.new()
  for (top, pause) in steps.first_items(10) {
    while built.height() <= top { built.add_floor() }
    while built.height() > top + 1 and built.is_new(built.height() - 1) { built.remove_floor() }
    for _ in 0..pause {
      built.tick()
      look(built.loads)
    }
  }
}

test "a share changes by under a hundredth a tick, and the pendulum is always hung once" (
  steps: List<(Level, Pause)>,
) {
  var before = Tower.new().loads
  watch_loads(steps, now => {
    for level, share in now.shares { expect (share - before.shares[level]).abs() < 0.01 }
    hung = List.filled_by(now.highest_roof + 1, level => now.roof_share(level))
    expect hung.all(share => share >= -rounding) and (hung.sum() - 1.0).abs() < rounding
    expect (now.at_hook([1.0; max_floors]) - 1.0).abs() < rounding
    before = now
  })
}

// A grip acts equally on both of its levels, so it can't push the tower as a whole.
test "each level's force goes into its own mass and the two grips on it" (
  steps: List<(Level, Pause)>,
  pushes: [i8; max_floors],
) {
  var forces = [0.0; max_floors]
  for level, push in pushes { forces[level] = F64(push) }
  watch_loads(steps, now => {
    found = now.accelerations(forces)
    var grip_above = 0.0
    for level in reverse 0..=now.highest_roof {
      below = if level == 0 { 0.0 } else { found[level - 1] }
      grip = (1.0 - now.shares[level]) * (found[level] - below)
      expect (now.shares[level] * found[level] + grip - grip_above - forces[level]).abs() < 1e-9
      grip_above = grip
    }
  })
}

// Floor 6 is rebuilt at the start of each half of a round, with that many braces, or else left off.
test "no load follows what comes and goes at a rhythm that the tower could ring at" (
  halves: [(HalfSwing, Braces?); 2],
) {
  var built = Tower.new(), shares = List<F64>(), stiffnesses = List<F64>()
  while shares.size < 3 * tower.new_floor_ticks {
    for (ticks, braces) in halves {
      if built.height() == 6 { built.remove_floor() }
      if braces is some(count) {
        built.add_floor()
        for _ in 0..count { built.stiffen(5) }
      }

      for _ in 0..ticks {
        built.tick()
        shares.push(built.loads.shares[5])
        stiffnesses.push(built.loads.stiffnesses[5] / built.loads.stiffnesses[0])
      }
    }
  }

  for values in [shares, stiffnesses] {
    later = values[tower.new_floor_ticks..]
    expect later.all(value => (value - later[0]).abs() < 0.01)
  }
}
