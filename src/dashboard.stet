// The instruments beside the towers.
import extra/term_ui as ui
import extra/tui { Frame, Run, Style }
import ./calendar
import ./game { Game, Work }
import ./paint
import ./pendulum { max_brake }
import ./recorder { comfort_limit }
import ./tenants { Notice }
import ./tower { Level, max_braces }
import ./tuning
import ./weather { Weather }
import ./words

const width = 32
const bars = [" ", "▁", "▂", "▃", "▄", "▅", "▆", "▇", "█"]

// With fewer rows than this, there's no room for gaps between the parts.
const roomy_rows = 30

pub fn show(season: Game, selected: Level) {
  ui.with_size(width: :fixed(width + 2), (_, rows) => {
    is_roomy = rows >= roomy_rows
    ui.column(gap: if is_roomy { 1 } else { 0 }, padding: (1, 0), () => {
      section("Weather", () => forecast(season))
      section("Pendulum", () => tuner(season, chart_rows: if is_roomy { 6 } else { 4 }))
      section("Build", () => prices(season, selected))
      section("Floor {selected + 1}", () => floor_report(season, selected))
      section("Notices", () => {
        latest_notices(season.real.tenants.notices, season.weather, if is_roomy { 4 } else { 1 })
      })
    })
  })
}

fn section(title: Str, children: fn()) {
  ui.column(height: :fit, () => {
    rule = Run { text: "─".repeat(width - title.size - 1), style: Style { dim: true } }
    ui.styled_text([Run { text: "{title} ", style: Style { color: :cyan, bold: true } }, rule])
    children()
  })
}

// One line, with text against each side.
fn spread(left: Str, right: Str, style: Style = Style {}) {
  ui.label(left.pad_end(width - right.char_count()) + right, style: style)
}

fn forecast(season: Game) {
  now = season.now()
  match season.weather.forecast(now) {
    some(storm) if now < storm.start =>
      spread("{storm.name} in {words.days(storm.start - now)}", "up to {storm.strength} m/s")
    some(storm) => {
      warning = Style { color: :yellow, bold: true }
      spread("Storm {storm.name}", "{words.days(storm.end - now)} to go", warning)
    }
    none => ui.label("The last storm has passed.")
  }

  wind = season.weather.wind(now)
  spread("Wind " + "»".repeat((wind / 2.0).to_int_clamped(0, 18)), "{wind.to_fixed(0)} m/s")
}

fn tuner(season: Game, chart_rows: Size) {
  (rhythm, weight) = (season.tower.rhythm(), season.pendulum)
  spread("Length {words.cable(weight)}", "Brake {weight.brake}/{max_brake}")
  spread("Swing  {words.seconds(weight.period())}", "Tower {words.seconds(rhythm.period)}")
  ui.canvas(height: :fixed(chart_rows), (edit frame) => {
    draw_chart(edit frame, tuning.curve(rhythm, weight, width), tuning.curve(rhythm, none, width))
  })

  spread("quick gusts", "slow gusts", Style { dim: true })

  remaining = 100.0 * (1.0 - tuning.calming(rhythm, weight))
  ui.label("Typical sway: {remaining.to_fixed(0)}% of the ghost")
  advice = tuning.advice(rhythm, weight)
  ui.label(words.advice(advice), style: Style {
    color: if advice is none { :green } else { :yellow },
  })
}

// The scale is logarithmic, or the ghost's peak would flatten the two humps that tuning evens out.
fn draw_chart(edit frame: Frame, real: [F64], ghost: [F64]) {
  peak = ghost.max_by(height => height) else return
  for column in 0..real.size {
    real_eighths = bar_height(real[column], peak, frame.rows)
    ghost_eighths = bar_height(ghost[column], peak, frame.rows)
    for above in 0..frame.rows {
      row = frame.rows - 1 - above
      if real_eighths > 8 * above {
        bar = bars[min(real_eighths - 8 * above, 8)]
        frame.put(column, row, bar, Style { color: paint.color(paint.gold) })
      } else if ghost_eighths >= 8 * above + 4 {
        frame.put(column, row, "░", Style { color: paint.color(paint.mist) })
      }
    }
  }
}

fn bar_height(sway: F64, peak: F64, rows: Size) -> Int {
  (sway.ln() / peak.ln() * F64(8 * rows)).round().to_int_clamped(1, 8 * rows + 1)
}

fn prices(season: Game, selected: Level) {
  price_tag(season, "a  Add a floor", :add_floor)
  braces = season.tower.braces[selected]
  price_tag(season, "s  Stiffen {selected + 1} ({braces}/{max_braces})", :stiffen(selected))
}

fn price_tag(season: Game, title: Str, work: Work) {
  match season.quote(work) {
    :costs(price) => spread(title, words.coins(price), Style { dim: price > season.coins })
    :refused(_) => spread(title, "--", Style { dim: true })
  }
}

fn floor_report(season: Game, level: Level) {
  home = season.real.tenants.floors[level]
  spread(
    words.tenancy(home, season),
    "Rent {tenants.rent(level)}{words.rent_state(home, season.now())}",
  )
  ghost_felt = season.ghost.tenants.floors[level].recorder.felt
  spread(
    "Motion {words.percent(home.recorder.felt)} of limit",
    "Ghost {words.percent(ghost_felt)}",
    Style { color: if home.recorder.felt > comfort_limit { :red } else { :usual } },
  )
}

fn latest_notices(notices: [Notice], season: Weather, count: Size) {
  if notices.is_empty() { ui.label("Nobody has left.", style: Style { dim: true }) }
  for notice in reverse notices.last_items(count) {
    storm = season.storms[notice.storm]
    spread("Floor {notice.level + 1} blames {storm.name}", calendar.date(notice.tick), Style {
      color: :red,
    })
  }
}
