fn picture(season: Game) -> Text {
  var frame = Frame.new((46, 21))
  draw(edit frame, season, 2)
  frame.text()
}

fn after_ticks(ticks: Int) -> Game {
  var season = Game.new(1)
  for _ in 0..ticks {
    season.tick()
    season.buy(:add_floor) catch _ {}
  }

  season
}

test "both towers show their tenants and their braces" {
  var season = Game.new(1)
  season.buy(:stiffen(2))
  expect picture(season).count("^_^") == 10
  row = picture(season).lines().first_where(line => line.contains("3▸")) else panic("no selection")
  expect row.count("/▪▪ ^_^ ▪▪\\") == 2
}

test "a neglected tower has empty floors, and leans in the wind" {
  drawn = picture(after_ticks(4300))
  expect drawn.contains("▫▫     ▫▫")
  expect eighths[1..].any(edge => drawn.contains(edge))
}

test "it can be drawn at any size" (columns: u8, rows: u8) {
  var frame = Frame.new((Int(columns), Int(rows)))
  draw(edit frame, after_ticks(400), 0)
}

test "only the real tower has a penthouse" { expect picture(Game.new(1)).count("╭") == 1 }
