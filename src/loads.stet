// What a tower is like during one tick, which is all that its sway can see of it.
//
// A floor that's coming or going counts for a share of a floor. It has that share of a floor's mass
// and wind, and the pendulum moves between it and the floor below in step.
import ./tower { Level, max_floors }

pub type PerLevel = [F64; max_floors]

pub type Loads {
  // Each is from 0 to 1, and no more than the one below.
  pub readonly shares: PerLevel,
  pub readonly stiffnesses: PerLevel,
  // The top of the whole floors, and the top level with any share. The pendulum hangs from these
  // and those between. Once a tower has settled, both are its roof.
  pub readonly lowest_roof: Level,
  pub readonly highest_roof: Level,
}
  claim @lowest_roof <= @highest_roof
  claim every level in 1..@lowest_roof + 1 { @shares[level] == 1.0 }
  claim every level in @highest_roof + 1..max_floors { @shares[level] == 0.0 }
  claim @lowest_roof == @highest_roof or @shares[@lowest_roof + 1] != 1.0

pub fn Loads.new(shares: PerLevel, stiffnesses: PerLevel) -> Loads {
  var lowest_roof: Level = 0, highest_roof: Level = max_floors - 1
  while highest_roof > 0 and shares[highest_roof] == 0.0 { highest_roof -= 1 }
  while lowest_roof < highest_roof and shares[lowest_roof + 1] == 1.0 { lowest_roof += 1 }
  Loads { shares, stiffnesses, lowest_roof, highest_roof }
}

// How much of the pendulum hangs from this level.
pub fn Loads.roof_share(self, level: Level) -> F64 {
  @shares[level] - if level < @highest_roof { @shares[level + 1] } else { 0.0 }
}

// The offset or the speed of the pendulum's hook, given those of the levels.
pub fn Loads.at_hook(self, values: PerLevel) -> F64 {
  var total = 0.0
  for level in @lowest_roof..=@highest_roof { total += @roof_share(level) * values[level] }
  total
}

// How fast these forces speed up each level, as far as the highest roof.
//
// A floor with next to no mass would rattle on its story, faster than any step could follow. So in
// place of the mass that it lacks, it has a grip on the level below, which resists any difference
// in their accelerations. With no share at all, it would ride on that level and add nothing to it.
pub fn Loads.accelerations(self, forces: PerLevel) -> PerLevel {
  // Under the roof, each floor has a mass of 1, and nothing grips it.
  claim every level in 0..@lowest_roof { identical(result[level], forces[level]) }

  // So has the roof, while no floor is coming or going.
  claim if @lowest_roof == @highest_roof { identical(result[@highest_roof], forces[@highest_roof]) }

  // On the way down, each level hands part of its force and its mass to the one that it grips.
  var totals = forces, masses = [1.0; max_floors]
  for level in reverse @lowest_roof + 1..@highest_roof + 1 {
    grip = 1.0 - @shares[level]
    handed = grip / masses[level]
    totals[level - 1] += handed * totals[level]
    masses[level - 1] += handed * (masses[level] - grip)
  }

  var found = forces
  found[@lowest_roof] = totals[@lowest_roof] / masses[@lowest_roof]
  for level in @lowest_roof + 1..@highest_roof + 1 {
    found[level] = (totals[level] + (1.0 - @shares[level]) * found[level - 1]) / masses[level]
  }

  found
}
