import ./calendar { ticks_per_day }
import ./helpers { moment }
import ./sway { Motion }

fn shaken(home: Floor, ticks: Int, motion: Motion) -> Floor {
  var next = home
  for tick in 0..ticks { next = next.after(motion, 0, tick).floor }
  next
}

test "tenants are described by how they feel" {
  season = Game.new(1)
  expect tenancy(Floor.occupied(), season) == "Steady"
  expect tenancy(shaken(Floor.occupied(), 1, 20_000), season) == "Queasy"
  expect tenancy(shaken(Floor.occupied(), 30, 20_000), season) == "Seasick!"
  expect tenancy(shaken(Floor.occupied(), 60, 20_000), season) == "To let in 40 days"
}

test "an empty floor counts down, and is only called too shaky if it is" {
  season = Game.new(1)
  expect tenancy(Floor.just_built(), season) == "To let in 7 days"
  expect tenancy(shaken(Floor.just_built(), 7 * ticks_per_day - 1, 0), season) == "To let in 1 day"
  expect tenancy(shaken(Floor.just_built(), 7 * ticks_per_day, 11_000), season)
    == "Too shaky to let"
  expect tenancy(shaken(Floor.just_built(), 7 * ticks_per_day, 0), season) == "To let today"
}

test "rent shows as paid for this month only, and as held back only by the queasy" {
  paid = shaken(Floor.occupied(), 1, 0)
  expect rent_state(paid, moment("Oct 1") - 1) == ", paid"
  expect rent_state(paid, moment("Oct 1")) == ""
  expect rent_state(shaken(paid, 1, 20_000), moment("Oct 1") - 1) == ", paid"
  expect rent_state(shaken(paid, 1, 20_000), moment("Oct 1")) == ", held back"
  expect rent_state(shaken(Floor.just_built(), 1, 20_000), 0) == ""
}

test "a notice names the storm that it blames, even if a later one is blowing" {
  (season, given) = (Weather.new(1), Notice { level: 6, storm: 2, tick: moment("Dec 5") })
  expect season.storm_responsible(given.tick) == 3
  expect notice(given, season) == `Dec 5, floor 7: "Storm Cosmo made us seasick. We're leaving."`
}

test "advice ends with the key that follows it" {
  (adjustment, key) = each(
    (Adjustment.lengthen, "→"),
    (Adjustment.shorten, "←"),
    (Adjustment.tighten, "+"),
    (Adjustment.loosen, "-"),
  )
  expect advice(adjustment).ends_with(key)
}

expect percent(9_999) == "99%" and percent(10_000) == "100%"
