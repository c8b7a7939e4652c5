// How the screen is laid out, and what each key does.
import extra/term_ui as ui
import extra/tui { Run, Style }
import ./app { App }
import ./calendar
import ./dashboard
import ./keys { is_typed }
import ./pages
import ./scene
import ./words

const min_columns = 80
const min_rows = 24

const key_hints = [
  ("a", "floor"),
  ("s", "stiffen"),
  ("↑↓", "story"),
  ("←→", "length"),
  ("-+", "brake"),
  ("space", "pause"),
  ("l", "log"),
  ("?", "help"),
  ("q", "quit"),
]

pub fn show(edit app: App) {
  ui.with_size((columns, rows) => {
    if columns < min_columns or rows < min_rows { wait_for_room(edit app) } else { play(edit app) }
  })
}

fn wait_for_room(edit app: App) {
  if app.page is :confirm_quit {
    pages.confirm_quit_without_box(edit app)
  } else {
    ui.text("The game is paused until the terminal is at least {min_columns} by {min_rows}.")
  }

  if is_typed("q") {
    if app.game.is_over() { ui.quit() } else { app.page = :confirm_quit }
  }
}

fn play(edit app: App) {
  header(app)
  ui.row(height: :fill, () => {
    ui.canvas((edit frame) => scene.draw(edit frame, app.game, app.selected))
    dashboard.show(app.game, app.selected)
  })

  news_line(app)
  key_line()

  if app.page is some(page) { return pages.show(edit app, page) }
  handle_keys(edit app)
  if not app.is_paused and ui.every("tick", calendar.tick_time) { app.advance() }
}

fn handle_keys(edit app: App) {
  if is_typed("a") { app.buy(:add_floor) }
  if is_typed("s") { app.buy(:stiffen(app.selected)) }
  if is_typed("u") { app.take_back() }
  if ui.is_pressed(:up) { app.select_above() }
  if ui.is_pressed(:down) { app.select_below() }
  if ui.is_pressed(:right) { app.game.adjust(:lengthen) }
  if ui.is_pressed(:left) { app.game.adjust(:shorten) }
  if is_typed("+=") { app.game.adjust(:tighten) }
  if is_typed("-_") { app.game.adjust(:loosen) }
  if is_typed(" ") { app.is_paused = not app.is_paused }
  if is_typed("f") { app.is_fast = not app.is_fast }
  if is_typed("n") { app.page = :notices }
  if is_typed("l") { app.open_log() }
  if is_typed("?") { app.page = :help }
  if is_typed("q") { app.page = :confirm_quit }  // It's right next to a and s.
}

fn header(app: App) {
  game = app.game
  bar = Style { bold: true }
  ui.row(gap: 3, padding: (1, 0), style: Style { reverse: true }, () => {
    ui.label("Pendulum in the Penthouse", style: bar, width: :fill)
    ui.label(if app.is_paused { "PAUSED" } else if app.is_fast { "FAST" } else { "" }, style: bar)
    ui.label(calendar.date(game.now()).pad_end(6), style: bar)
    ui.label("{game.real.tenants.occupied_floors()}/{game.tower.height()} occupied", style: bar)
    ui.label(words.coins(game.coins).pad_start(9), style: bar)
  })
}

fn news_line(app: App) {
  event = app.headline() else return ui.label("")
  ui.label(" {words.news(event, app.game)}", style: Style {
    color: if event.is_bad() { :red } else { :green },
    bold: true,
  })
}

fn key_line() {
  var runs = List<Run>()
  for (key, action) in key_hints {
    runs.push(Run { text: " {key}", style: Style { color: :cyan, bold: true } })
    runs.push(Run { text: " {action}" })
  }

  ui.styled_text(runs, wraps: false)
}
