// A season without gusts. Its wind rises too slowly to stir a tower, and then holds.
pub fn rising_to(speed: F64, rise_ticks: Int) -> Weather {
  winds = List.filled_by(season_ticks, tick => speed * ease(min(tick, rise_ticks), rise_ticks))
  Weather { ..Weather.new(1), winds: Frozen.of(winds) }
}

// A season of still air, but for a gust that lasts for a second and ends at this tick.
pub fn one_gust(end: Int) -> Weather {
  winds = List.filled_by(season_ticks, tick => if end - 20 <= tick < end { 25.0 } else { 0.0 })
  Weather { ..Weather.new(1), winds: Frozen.of(winds) }
}

test "a seed always gives the same season, and another gives another" {
  expect Weather.new(7) == Weather.new(7)
  expect Weather.new(7).winds != Weather.new(8).winds
}

test "the storms fit in the season, with lulls between them" (seed: Int) {
  storms = Weather.new(seed).storms
  expect storms.size == storm_count
  for id, storm in storms {
    expect 0 < storm.start < storm.end < season_ticks
    if storms.get(id + 1) is some(next) { expect storm.end <= next.start - 5 * ticks_per_day }
  }
}

test "any wind above a breeze is blamed on the storm that's blowing" (seed: Int) {
  season = Weather.new(seed)
  for tick in 0..season_ticks {
    storm = season.storms[season.storm_responsible(tick)]
    expect 0.0 < season.wind(tick) <= F64(storm.strength)
    if season.wind(tick) > breeze { expect storm.start <= tick < storm.end }
  }
}

test "in a lull, the last storm is blamed and the next is forecast" {
  season = Weather.new(1)
  tick = each(season.storms[3].end, season.storms[4].start - 1)
  expect season.storm_responsible(tick) == 3
  expect season.forecast(tick) == season.storms[4]
}

expect Weather.new(1).forecast(season_ticks - 1) is none

test "no two of a season's storms share a name, so a notice is never ambiguous" (seed: Int) {
  expect Set.of(Weather.new(seed).storms.map(storm => storm.name)).size == 10
}
