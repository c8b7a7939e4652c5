import ./balance { Player }

test "only a full tower wins" {
  set_time_limit(120s)
  seasons = List.filled_by(4, seed => Player { retunes: true, braces_per_floor: 3 }.play(seed))
  expect 0 < seasons.count(season => season.is_won()) < seasons.size
  for season in seasons {
    is_full = season.real.tenants.floors.count(home => home.is_occupied()) == 16
    expect verdict(season).contains(if is_full { "You win" } else { "some floors stand empty" })
  }
}

expect verdict(Game.new(1)) == "The tower stopped at 5 of its 16 floors."
