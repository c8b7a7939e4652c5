import math { pi }
import ./helpers { Height, tower_of }

test "a bare tower has the textbook period of a chain of equal springs" {
  height = each(starting_floors..=max_floors)
  frequency = 2.0 * bare_stiffness.sqrt() * (pi / F64(4 * height + 2)).sin()
  expect (tower_of(height).rhythm().period - tau / frequency).abs() < 1e-9
}

test "every floor slows the rhythm" (height: Height, braced: List<Level>) {
  var built = tower_of(height, braced)
  while built.height() < max_floors {
    before = built.rhythm().period
    built.add_floor()
    expect built.rhythm().period > before
  }
}

test "every brace quickens the rhythm" (height: Height, braced: List<Level>, level: Level) {
  var built = tower_of(height, braced)
  while level < height and built.braces[level] < max_braces {
    before = built.rhythm().period
    built.stiffen(level)
    expect built.rhythm().period < before
  }
}

test "a brace does more near the ground" {
  level = each(1..12)
  expect tower_of(12, [level - 1]).rhythm().period < tower_of(12, [level]).rhythm().period
}

test "the rhythm counts new work in full" {
  var built = tower_of(8)
  built.stiffen(0)
  built.add_floor()
  expect built.rhythm() == tower_of(9, [0]).rhythm()
}

test "a brace sets in five days, or in ten if its floor could still be taken back" {
  (floor_age, days) = each((0, 10), (10 * ticks_per_day - 1, 10), (10 * ticks_per_day, 5))
  var built = Tower.new()
  built.add_floor()
  for _ in 0..floor_age { built.tick() }
  built.stiffen(5)
  for _ in 0..days * ticks_per_day - 1 { built.tick() }
  expect built.loads != tower_of(6, [5]).loads
  built.tick()
  expect built == tower_of(6, [5])
}
