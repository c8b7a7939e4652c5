import ./app { App }
import ./floor { Floor }
import ./helpers { after_stillness, moment, neglect, neglected, wait }
import ./pendulum { Adjustment }
import ./tower { max_floors }

type LastWeeks = Int where 0 <= it <= 45 * calendar.ticks_per_day

// The dashboard's lines, with single spaces between their words.
fn lines_shown(season: Game, selected: Level, rows: Size = 40) -> List<Text> {
  var session = ui.Session.new((width + 2, rows))
  frame = session.render((edit provider) => with ui.View = edit provider { show(season, selected) })
  frame.text().lines().map(line => line.words().list().join(" "))
}

fn lines_under(title: Str, lines: [Text]) -> [Text] {
  heading = lines.find_where(line => line.starts_with("{title} ─")) else panic("no {title}")
  rest = lines[heading + 1..]
  rest[..rest.find_where(line => line.is_empty()) else rest.size]
}

fn percent_of_limit(home: Floor) -> Int { home.recorder.felt / 100 }

// The tag for this work ends in a price that buying it then takes, or in -- if it can't be bought.
fn check_tag(edit season: Game, work: Work, tag: Str) {
  coins_before = season.coins
  season.buy(work) catch reason {
    match reason {
      :short_by(amount) => expect tag.ends_with(" {coins_before + amount} coins")
      else => expect tag.ends_with(" --")
    }

    return
  }

  expect tag.ends_with(" {coins_before - season.coins} coins")
}

test "the floor report is about the player's own floor, with the ghost's motion beside it" {
  set_time_limit(120s)
  var app = App.new(1), differences = Set<Text>()
  while not app.game.is_over() {
    neglect(edit app, 90)
    (season, now) = (app.game, app.game.now())
    for level, home in season.real.tenants.floors {
      twin = season.ghost.tenants.floors[level]
      expect lines_under("Floor {level + 1}", lines_shown(season, level)) == [
        "{words.tenancy(home, season)} Rent {5 + level}{words.rent_state(home, now)}",
        "Motion {percent_of_limit(home)}% of limit Ghost {percent_of_limit(twin)}%",
      ]

      if words.tenancy(home, season) != words.tenancy(twin, season) { differences.add("tenants") }
      if words.rent_state(home, now) != words.rent_state(twin, now) { differences.add("rent") }
      if percent_of_limit(home) != percent_of_limit(twin) { differences.add("motion") }
    }
  }

  expect differences == Set.of(["tenants", "rent", "motion"])
}

test "a floor says that it's too late to let just when it can't get tenants" (
  seed: Int,
  ticks_left: LastWeeks,
) {
  set_time_limit(120s)
  var season = neglected(seed, calendar.season_ticks - ticks_left), too_late = List<Level>()
  for level, home in season.real.tenants.floors {
    report = lines_under("Floor {level + 1}", lines_shown(season, level))[0]
    is_hopeless = not home.is_occupied() and not after_stillness(home, season).is_occupied()
    expect report.starts_with("Too late to let Rent") == is_hopeless
    if is_hopeless { too_late.push(level) }
  }

  while not season.is_over() {
    season.tick()
    expect too_late.all(level => not season.real.tenants.floors[level].is_occupied())
  }
}

test "the latest notices are the player's own, newest first" {
  var app = App.new(1)
  while not app.game.is_over() {
    neglect(edit app, calendar.ticks_per_day)
    season = app.game
    var expected = season.real.tenants.notices.reversed().map(notice => {
      name = season.weather.storms[notice.storm].name
      "Floor {notice.level + 1} blames {name} {calendar.date(notice.tick)}"
    })

    if expected.is_empty() { expected.push("Nobody has left.") }
    expect lines_under("Notices", lines_shown(season, 0)) == expected.first_items(4)
    expect lines_under("Notices", lines_shown(season, 0, rows: 21)) == expected[..1]
  }

  expect app.game.real.tenants.notices.size > 4
  expect app.game.real.tenants.notices != app.game.ghost.tenants.notices
}

test "a notice is listed with the storm that it blames, even if a later one is blowing" {
  (season, notice) = (Weather.new(1), Notice { level: 6, storm: 2, tick: moment("Dec 5") })
  expect season.storm_responsible(notice.tick) == 3
  var session = ui.Session.new((width, 1))
  frame = session.render((edit provider) => with ui.View = edit provider {
    latest_notices([notice], season, 1)
  })

  expect frame.text().trim() == "Floor 7 blames Cosmo       Dec 5"
}

test "every price that's shown is the price that's asked" {
  var season = Game.new(1)
  for day in 0..=calendar.season_ticks / calendar.ticks_per_day {
    level = day % 4
    braces = season.tower.braces[level]
    tags = lines_under("Build", lines_shown(season, level))
    expect tags[0].starts_with("a Add a floor")
    expect tags[1].starts_with("s Stiffen {level + 1} ({braces}/3)")
    check_tag(edit season, :stiffen(level), tags[1])
    check_tag(edit season, :add_floor, tags[0])
    while tuning.advice(season.tower.rhythm(), season.pendulum) is some(adjustment) {
      season.adjust(adjustment)
    }

    wait(edit season, calendar.ticks_per_day)
  }

  expect season.tower.height() == max_floors and season.tower.braces[..4] == [3, 3, 3, 3]
}

test "the tuner shows the pendulum's settings, and the sway that they leave" {
  var season = Game.new(1)
  for adjustment in [Adjustment.lengthen, :lengthen, :loosen] { season.adjust(adjustment) }
  lines = lines_under("Pendulum", lines_shown(season, 0))
  expect lines[..2] == ["Length 0.44 m Brake 5/10", "Swing 1.33 s Tower 1.10 s"]

  left = 100.0 - 100.0 * tuning.calming(season.tower.rhythm(), season.pendulum)
  expect left < 45.0 and lines.has("Typical sway: {left.to_fixed(0)}% of the ghost")

  // Only the ghost's peak reaches the top of the chart.
  expect lines[2].contains("░") and lines[2].replace("░", "").is_blank()
}

test "the chart's gold humps follow the pendulum" {
  var season = Game.new(1)
  tuned = lines_under("Pendulum", lines_shown(season, 0))[2..8].join("")
  for _ in 0..30 { season.adjust(:lengthen) }
  detuned = lines_under("Pendulum", lines_shown(season, 0))[2..8].join("")
  expect detuned.count("░") < tuned.count("░")
}

test "the forecast counts down to a storm and through it, and gives the wind of the moment" {
  storm = Weather.new(1).storms[0]
  (tick, headline) = each(
    (storm.start - 3 * calendar.ticks_per_day, "{storm.name} in 3 days up to {storm.strength} m/s"),
    (storm.start - 1, "{storm.name} in 1 day up to {storm.strength} m/s"),
    (storm.end - 7 * calendar.ticks_per_day, "Storm {storm.name} 7 days to go"),
    (calendar.season_ticks - 1, "The last storm has passed."),
  )

  season = neglected(1, tick)
  lines = lines_under("Weather", lines_shown(season, 0))
  expect lines[0] == headline
  expect lines[1].ends_with(" {season.weather.wind(tick).to_fixed(0)} m/s")
}
