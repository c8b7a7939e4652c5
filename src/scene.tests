import extra/tui { Color, Run }
import ./app { App }
import ./helpers { build_to, neglect, neglected, wait }

// One row of a tower, as a player sees it. Its wall is in eighths of a column.
data Slab { wall: Int, front: Text, ink: Color }

// Something that has moved by `meters`, and how far it's drawn from where it rests.
data Sighting { meters: F64, drawn: Int }

fn picture(season: Game) -> Text {
  var frame = Frame.new((46, 21))
  draw(edit frame, season, 2)
  frame.text()
}

// Finds the solid runs in a row, from left to right.
fn slabs(row: [Run]) -> List<Slab> {
  var found = List<Slab>(), column = 0
  for run in row {
    if run.style.reverse {
      edge = eighths.find_where(mark => run.text.starts_with(mark)) else panic("it has no wall")
      found.push(Slab { wall: 8 * column + edge, front: run.text, ink: run.style.color })
    }

    column += run.text.char_count()
  }

  found
}

// Each floor's slabs from the ground up, with the player's tower first and the ghost second.
fn floors_seen(season: Game, columns: Size) -> List<List<Slab>> {
  var frame = Frame.new((columns, 21))
  draw(edit frame, season, 0)
  frame.runs().map(row => slabs(row)).filter(row => not row.is_empty()).reversed()
}

fn expected_front(home: Floor) -> Str {
  if not home.is_occupied() { return "▫     ▫" }
  match home.recorder.feeling() {
    :steady => "▪ ^_^ ▪"
    :queasy => "▪ o_O ▪"
    :seasick => "▪ @~@ ▪"
  }
}

// Whatever has moved further is drawn at least as far.
fn is_one_scale(sightings: [Sighting]) -> Bool {
  sightings.sorted_by(sighting => sighting.meters).map(sighting => sighting.drawn).is_sorted()
}

test "both towers show their tenants and their braces" {
  var season = Game.new(1)
  season.buy(:stiffen(2))
  expect picture(season).count("^_^") == 10
  row = picture(season).lines().first_where(line => line.contains("3▸")) else panic("no selection")
  expect row.count("/▪▪ ^_^ ▪▪\\") == 2
}

test "a neglected tower has empty floors, and leans in the wind" {
  drawn = picture(neglected(1, 4300))
  expect drawn.contains("▫▫     ▫▫")
  expect eighths[1..].any(edge => drawn.contains(edge))
}

test "it can be drawn at any size" (columns: u8, rows: u8) {
  var frame = Frame.new((Int(columns), Int(rows)))
  draw(edit frame, neglected(1, 400), 0)
}

test "only the real tower has a penthouse" { expect picture(Game.new(1)).count("╭") == 1 }

test "each tower shows its own tenants, floor by floor" {
  set_time_limit(120s)
  var app = App.new(1), pairs = Set<(Text, Text)>()
  while not app.game.is_over() {
    neglect(edit app, 20)
    season = app.game
    seen = floors_seen(season, 46)
    expect seen.size == season.tower.height()
    for level, row in seen {
      real = expected_front(season.real.tenants.floors[level])
      ghost = expected_front(season.ghost.tenants.floors[level])
      expect row.size == 2 and row[0].front.contains(real) and row[1].front.contains(ghost)
      if real != ghost { pairs.add((real, ghost)) }
    }
  }

  // Each of the four fronts was seen on each tower while the other showed something else.
  expect Set.of(pairs.map(pair => pair.0)).size == 4
  expect Set.of(pairs.map(pair => pair.1)).size == 4
}

test "each tower is drawn with its own sway, and both to one scale" {
  columns = each(46, 86)
  var season = Game.new(1), sightings = List<Sighting>(), widest_gap = 0
  at_rest = floors_seen(season, columns)[0]
  wait(edit season, season.weather.storms[0].start + 150)
  for _ in 0..100 {
    season.tick()
    for level, row in floors_seen(season, columns) {
      (real, ghost) = (row[0].wall - at_rest[0].wall, row[1].wall - at_rest[1].wall)
      sightings.push(Sighting { meters: season.real.sway.offsets[level], drawn: real })
      sightings.push(Sighting { meters: season.ghost.sway.offsets[level], drawn: ghost })
      widest_gap = max(widest_gap, (ghost - real).abs())
    }
  }

  expect is_one_scale(sightings)
  expect widest_gap >= 4  // The pendulum makes a difference of half a column or more.
}

test "the penthouse rides on the real roof, and the weight swings inside it" {
  var season = Game.new(1), swings = List<Sighting>()
  wait(edit season, season.weather.storms[0].start + 150)
  for _ in 0..100 {
    season.tick()
    lines = picture(season).lines().map(line => line.char_list())
    top = lines.find_where(line => line.has('╭')) else panic("there's no penthouse")
    left = lines[top].find('╭') else never
    expect (8 * left - floors_seen(season, 46)[4][0].wall).abs() <= 4

    weight = lines[top + 2][left + 1..].find_where(mark => mark != ' ') else never
    moving = season.real.sway
    swings.push(Sighting { meters: moving.weight_offset - moving.offsets[4], drawn: weight })
  }

  expect is_one_scale(swings) and swings.any(swing => swing.drawn != swings[0].drawn)
}

test "each tower stands over its own name" {
  street_line = picture(Game.new(1)).lines()[20].words().list()
  expect street_line == ["your", "tower", "ghost", "tower"]
}

test "a floor's color says how its tenants feel" {
  var app = App.new(1), looks = List<(Text, Color)>()
  while not app.game.is_over() {
    neglect(edit app, 20)
    season = app.game
    if floors_seen(season, 46).get(6) is some(row) {
      looks.push_unique((expected_front(season.real.tenants.floors[6]), row[0].ink))
    }
  }

  expect looks.size == 4
  expect looks.all(look => looks.count(other => other.0 == look.0 or other.1 == look.1) == 1)
}

test "a story's marks show how many braces it has" {
  var season = Game.new(1)
  season.tick()
  for level in [1, 2, 2, 3, 3, 3] { season.buy(:stiffen(level)) }
  marks =
    floors_seen(season, 46).map(row => row.map(slab => "{slab.front.char_list()[1]}").join(""))
  expect marks == ["  ", "//", "XX", "##", "  "]
}

test "the penthouse shows the cable that's been let out" {
  var season = Game.new(1)
  for _ in 0..80 { season.adjust(:lengthen) }
  rows = picture(season).lines().filter(line => line.contains("│"))
  for at, line in penthouse.picture(season.pendulum, 0.0, 10) {
    expect rows[at].contains("│{line}│")
  }
}

test "the penthouse stands on the new roof, while floors that were taken back still lean above it" {
  var season = Game.new(5)
  wait(edit season, season.weather.storms[8].start)
  build_to(edit season, 11)
  wait(edit season, 200)
  for _ in 0..6 { _ = season.take_back() }
  for _ in 0..60 {
    season.tick()
    lines = picture(season).lines().map(line => line.char_list())
    top = lines.first_where(line => line.has('╭')) else panic("there's no penthouse")
    left = top.find('╭') else never
    expect (8 * left - floors_seen(season, 46)[4][0].wall).abs() <= 4
  }
}
