// The game on a screen with no terminal behind it, for the tests that press keys and read it back.
import extra/term_ui as ui
import extra/tui { Style }
import ./app { App }
import ./calendar { season_ticks }
import ./helpers { moment, neglect }
import ./view

pub const up = "\x1b[A"
pub const down = "\x1b[B"
pub const right = "\x1b[C"
pub const left = "\x1b[D"
pub const size_message = "The game is paused until the terminal is at least 80 by 24."

pub type Columns = Int where 1 <= it <= 100
pub type Rows = Int where 1 <= it <= 30
pub type Key = quit | yes | no | escape | enter | help | build | pause | log | back
pub type Input = press(Key) | resize(Columns, Rows) | restore_size | beat

pub data Screen { app: App = App.new(1), session: ui.Session = ui.Session.new((80, 24)) }

// Where tests start

// A season's first moment, with the opening help closed.
pub fn started(seed: u32 = 1) -> Screen {
  var screen = Screen { app: App.new(seed) }
  _ = screen.press("\r")
  screen
}

// Season 5, left alone until this tick and then paused.
pub fn paused_at(tick: Int) -> Screen {
  var screen = started(seed: 5)
  screen.skip_to(tick)
  _ = screen.press(" ")
  screen
}

// Season 5 at its summary, after six floors went up just before Igor.
pub fn overbuilt() -> Screen {
  var screen = paused_at(moment("Apr 10"))
  _ = screen.press("a".repeat(7) + up.repeat(10))
  screen.skip_to(season_ticks)
  screen
}

// Season 5 at its summary, after going back to before Juno this many times.
pub fn lost(returns: Int) -> Screen {
  var screen = paused_at(season_ticks)
  for _ in 0..returns {
    _ = screen.press("lby")
    screen.skip_to(season_ticks)
  }

  screen
}

// Playing

pub fn Screen.press(edit self, keys: Str) -> Text {
  @session.send_keys(keys)
  @text()
}

pub fn Screen.wait(edit self, beats: Int) -> Text {
  for _ in 0..beats {
    @session.advance(calendar.tick_time)
    _ = @text()
  }

  @text()
}

pub fn Screen.resize(edit self, size: (Int, Int)) -> Text {
  @session.resize(size)
  @text()
}

pub fn Screen.receive(edit self, input: Input) {
  _ = match input {
    :press(key) => @press(bytes_for(key))
    :resize(columns, rows) => @resize((columns, rows))
    :restore_size => @resize((80, 24))
    :beat => @wait(1)
  }
}

table bytes_for(key: Key) -> Str {
  :quit   => "q"
  :yes    => "y"
  :no     => "n"
  :escape => "\x1b"
  :enter  => "\r"
  :help   => "?"
  :build  => "a"
  :pause  => " "
  :log    => "l"
  :back   => "b"
}

// Plays on to this tick, or to the season's end, without buying or changing anything.
pub fn Screen.skip_to(edit self, tick: Int) {
  while @app.game.now() < tick and not @app.game.is_over() { @app.advance() }
}

// Stops once this many tenants have left, or at the season's end.
pub fn Screen.neglect_until(edit self, notices: Size) {
  while @app.game.real.tenants.notices.size < notices and not @app.game.is_over() {
    neglect(edit @app, 1)
  }
}

// Reading the screen

fn Screen.frame(edit self) -> tui.Frame {
  edit state = @app
  @session.render((edit provider) => with ui.View = edit provider { view.show(edit state) })
}

pub fn Screen.text(edit self) -> Text { @frame().text() }

pub fn Screen.has_line(edit self, wanted: Str) -> Bool {
  @text().lines().any(line => line.words().list().join(" ").contains(wanted))
}

pub fn Screen.news(edit self) -> Text { @text().lines()[22].trim() }

// Presses these keys, and returns the news.
pub fn Screen.news_after(edit self, keys: Str) -> Text {
  _ = @press(keys)
  @news()
}

// The open log's lines, with one space between their cells.
pub fn Screen.log_lines(edit self) -> List<Text> {
  expect @text().contains("Storm log")
  rows = @text().lines().filter(line => line.starts_with("│") and line.contains("%"))
  rows.map(row => row.replace("│", "").words().list().join(" "))
}

// The storms whose lines in the open log are drawn in this way.
pub fn Screen.storms_drawn(edit self, has_style: fn(Style) -> Bool) -> List<Text> {
  runs = @frame().runs().flat_map(row => row.filter(run => has_style(run.style)))
  runs.filter(run => run.text.contains("%")).map(run => "{run.text.trim().cut(' ').0}")
}

pub fn Screen.picked(edit self) -> Text { @storms_drawn(style => style.reverse).join(", ") }
