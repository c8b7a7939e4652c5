// The backdrop: a city at dusk, and the weather that blows across it.
import random
import extra/tui { Frame }
import ./game { Game }
import ./paint { Paint }
import ./weather

const zenith: Paint = (14, 20, 58)
const horizon: Paint = (88, 56, 104)
const storm_cloud: Paint = (30, 35, 44)
const shadow: Paint = (20, 20, 36)

const skyline = [1, 3, 2, 1, 2, 3, 1, 2, 4, 1, 2]  // rows

// The stars, the city's lights and the rain are scattered the same way in every frame.
const scatter_seed = 3

pub data Sky { rows: Size, fury: F64 }

pub fn Sky.new(season: Game, rows: Size) -> Sky {
  Sky { rows, fury: season.weather.storms.sum(storm => storm.fury(season.now())) }
}

pub fn Sky.paint(self, row: Int) -> Paint {
  clear = paint.mix(zenith, horizon, (F64(row) / F64(@rows)).powi(2))

  // It darkens in steps, so that the whole screen needn't be sent for every frame.
  paint.mix(clear, storm_cloud, (@fury * 8.0).round() / 9.0)
}

pub fn Sky.draw(self, edit frame: Frame, season: Game) {
  if frame.columns == 0 or @rows == 0 { return }
  for row in 0..@rows {
    frame.put(0, row, " ".repeat(frame.columns), paint.style(paint.mist, @paint(row)))
  }

  if @fury < 0.3 { @draw_stars(edit frame) }
  @draw_weather(edit frame, season)
  @draw_skyline(edit frame)
}

fn Sky.draw_stars(self, edit frame: Frame) {
  var rng = random.new(scatter_seed)
  for _ in 0..frame.columns * @rows / 50 {
    @put_faint(edit frame, rng.below(frame.columns), rng.below(@rows) * 2 / 3, "·", 0.8)
  }
}

// Rain and streaks are carried along by the real wind, so each gust can be seen as it hits.
fn Sky.draw_weather(self, edit frame: Frame, season: Game) {
  var blown = 0.0, rng = random.new(scatter_seed)
  for tick in 0..season.now() { blown += season.weather.wind(tick) }

  gust = season.weather.wind(season.now()) - weather.breeze
  for index in 0..frame.columns * @rows / 14 {
    (pace, shyness) = (0.6 + 0.4 * rng.float(), rng.float())
    column = drift(rng.below(frame.columns), blown * pace * 0.06, frame.columns)
    row = rng.below(@rows)
    if index % 3 == 0 {
      if shyness < (gust - 10.0) / 14.0 { @put_faint(edit frame, column, row, "───", 0.7) }
    } else if shyness < @fury {
      @put_faint(edit frame, column, drift(row, F64(season.now()) * pace * 0.5, @rows), "\\", 0.3)
    }
  }
}

// Moves a cell along, and brings it back at one edge when it leaves by the other.
fn drift(start: Int, distance: F64, size: Size) -> Int {
  (start + (distance.floor().to_int() else panic("a season's wind is finite"))) % size
}

fn Sky.put_faint(self, edit frame: Frame, column: Int, row: Int, mark: Str, strength: F64) {
  paper = @paint(row)
  frame.put(column, row, mark, paint.style(paint.mix(paper, paint.mist, strength), paper))
}

fn Sky.draw_skyline(self, edit frame: Frame) {
  var rng = random.new(scatter_seed)
  lit = paint.style(paint.mix(shadow, paint.gold, 0.6), shadow)
  for column in 0..frame.columns {
    for row in @skyline_top(column)..@rows {
      frame.put(column, row, if rng.chance(0.2) { "·" } else { " " }, lit)
    }
  }
}

fn Sky.skyline_top(self, column: Int) -> Int {
  @rows - skyline[(column / 3).floor_mod(skyline.size)]
}

// The color that shows around anything that covers only part of a cell.
pub fn Sky.behind(self, column: Int, row: Int) -> Paint {
  if row >= @skyline_top(column) { shadow } else { @paint(row) }
}
