import ./tower { Level, Tower, max_braces, max_floors, settling_ticks, starting_floors }

pub type Height = Int where starting_floors <= it <= max_floors

// Builds a tower, and braces each listed story that's there and has room for another brace.
// All of that work has settled.
pub fn tower_of(height: Height, braced: [Level] = []) -> Tower {
  var built = Tower.new()
  while built.height() < height { built.add_floor() }
  for level in braced {
    if level < height and built.braces[level] < max_braces { built.stiffen(level) }
  }

  for _ in 0..settling_ticks { built.settle() }
  built
}
