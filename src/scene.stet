// Draws the real tower and its ghost, side by side and to the same scale.
import extra/tui { Frame, Style }
import ./building { Building }
import ./floor { Floor }
import ./game { Game }
import ./paint { Paint }
import ./penthouse
import ./recorder { Feeling }
import ./sky { Sky }
import ./tower { Braces, Level, max_floors }

const street: Paint = (44, 46, 58)
const penthouse_rows = penthouse.rows + 1  // with its roof
const label_columns = 4
const widest_swing = 4.0  // columns

// The left eighths of a cell, which let a wall move by less than a column.
const eighths = [" ", "▏", "▎", "▍", "▌", "▋", "▊", "▉"]

table face(feeling: Feeling) -> Str {
  :steady  => "^_^"
  :queasy  => "o_O"
  :seasick => "@~@"
}

table brace_marks(braces: Braces) -> (Str, Str) {
  0    => (" ", " ")
  1    => ("/", "\\")
  2    => ("X", "X")
  else => ("#", "#")
}

// Where one tower stands in the frame. `left` is its wall's column when it's at rest.
type Site {
  sky: Sky,
  is_ghost: Bool,
  left: Int,
  width: Int,
  floor_rows: Int,
  columns_per_meter: F64,
}

pub fn draw(edit frame: Frame, season: Game, selected: Level) {
  if frame.rows == 0 { return }
  backdrop = Sky.new(season, frame.rows - 1)
  backdrop.draw(edit frame, season)
  frame.put(0, backdrop.rows, " ".repeat(frame.columns), paint.style(paint.mist, street))

  plot = (frame.columns - label_columns) / 2
  width = (plot / 4 * 2 + 2).clamp(12, 24)
  real = Site {
    sky: backdrop,
    is_ghost: false,
    left: label_columns + (plot - width) / 3,
    width,
    floor_rows: max(1, (backdrop.rows - penthouse_rows) / max_floors),
    // Real sway is a few centimeters, and a low tower's is less, so that's magnified most.
    columns_per_meter: 130.0 * F64(width) / F64(season.tower.height()),
  }

  ghost = Site { ..real, is_ghost: true, left: real.left + plot }

  real.draw_numbers(edit frame, season.tower.height(), selected)
  ghost.draw_building(edit frame, season.ghost, season.tower.braces)
  real.draw_building(edit frame, season.real, season.tower.braces)
  real.draw_penthouse(edit frame, season)
}

// The top row of a floor.
fn Site.row(self, level: Int) -> Int { @sky.rows - (level + 1) * @floor_rows }

// Where a floor's left wall is, in eighths of a column. The widest swings are eased to fit the
// plot.
fn Site.wall(self, offset: F64) -> Int {
  room = F64(@width) * if offset < 0.0 { 0.3 } else { 0.5 }  // There's more downwind.
  lean = eased(offset * @columns_per_meter, room)
  @left * 8 + (lean * 8.0).round().to_int_clamped(-8 * @width, 8 * @width)
}

fn eased(distance: F64, limit: F64) -> F64 { limit * (distance / limit).tanh() }

// Floors that are still to be built are numbered faintly, to show how far there is to go.
fn Site.draw_numbers(self, edit frame: Frame, height: Size, selected: Level) {
  for level in 0..max_floors {
    ink = if level == selected {
      paint.gold
    } else if level < height {
      paint.mist
    } else {
      paint.slate
    }

    number = "{level + 1}".pad_start(2) + if level == selected { "▸" } else { " " }
    frame.put(0, @row(level), number, paint.style(ink, @sky.behind(0, @row(level))))
  }
}

fn Site.draw_building(self, edit frame: Frame, building: Building, braces: [Braces]) {
  for level, home in building.tenants.floors {
    wall = @wall(building.sway.offsets[level])
    for below_top in 0..@floor_rows {
      front = facade(home, braces[level], @width - 1, shows_tenant: below_top == 0)
      @draw_slab(edit frame, wall, @row(level) + below_top, front, @wall_paint(home, level))
    }
  }

  (name, ink) = if @is_ghost { ("ghost tower", paint.mist) } else { ("your tower", paint.gold) }
  frame.put(@left + (@width - name.size) / 2, @sky.rows, name, paint.style(ink, street))
}

fn Site.draw_penthouse(self, edit frame: Frame, season: Game) {
  moving = season.real.sway
  column = (@wall(moving.roof_offset(season.tower)) + 4).floor_div(8)
  top = @row(season.tower.height() - 1) - penthouse_rows
  inside = @width - 2
  frame.put(column, top, "╭{"─".repeat(inside)}╮", paint.style(paint.mist, @sky.paint(top)))

  swing = moving.swing_offset(season.tower.loads) * @columns_per_meter
  for at, line in penthouse.picture(season.pendulum, eased(swing, widest_swing), inside) {
    row = top + 1 + at
    frame.put(column, row, "│{line}│", paint.style(paint.mist, @sky.paint(row)))
    frame.put(column + 1, row, line, paint.style(paint.gold, @sky.paint(row)))
  }
}

fn Site.wall_paint(self, home: Floor, level: Size) -> Paint {
  plain = if home.is_occupied() { paint.of_feeling(home.recorder.feeling()) } else { paint.slate }
  banded = paint.mix(plain, street, 0.07 * F64(level % 2))
  if @is_ghost { paint.mix(banded, (70, 95, 165), 0.55) } else { banded }
}

// Draws a solid row with `front` cut out of it. Reverse video keeps it solid with colors off.
fn Site.draw_slab(self, edit frame: Frame, wall: Int, row: Int, front: Str, ink: Paint) {
  (column, edge) = (wall.floor_div(8), eighths[wall.floor_mod(8)])
  style = paint.style(ink, @sky.behind(column, row))
  frame.put(column, row, edge + front, Style { ..style, reverse: true })
  right = column + 1 + front.char_count()
  frame.put(right, row, edge, paint.style(ink, @sky.behind(right, row)))
}

fn facade(home: Floor, braces: Braces, columns: Int, shows_tenant: Bool) -> Text {
  (left_brace, right_brace) = brace_marks(braces)
  window = if home.is_occupied() { "▪" } else { "▫" }
  windows = window.repeat((columns - 7) / 2)
  middle = if shows_tenant and home.is_occupied() { face(home.recorder.feeling()) } else { "   " }
  "{left_brace}{windows} {middle} {windows}{right_brace}"
}
