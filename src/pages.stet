// The pages that open over the game, and their keys.
import extra/term_ui as ui
import extra/tui { Style }
import ./app { App, OpenLog, Page }
import ./building { Building }
import ./calendar
import ./chances
import ./game { Game }
import ./keys { is_typed }
import ./storm_log
import ./tower { max_floors }
import ./weather { StormId }
import ./words

const prompt = Style { color: :cyan, bold: true }

const instructions = """
  Build to {max_floors} floors, and have them all occupied at the end of May.

  ^_^  Steady tenants pay rent once a month.
  o_O  Queasy ones hold it back until their floor settles.
  @~@  Seasick ones are about to leave, and the floor is slow to relet.

  Each floor slows the tower's rhythm and each brace quickens it, so keep
  retuning the pendulum. Make the chart's two gold humps low and level.
  The peak behind them is the ghost, which has no pendulum. A tall tower
  needs braces, which do most near the ground and take five days to set.

  a    add a floor             ← →  shorten or lengthen the pendulum
  ↑ ↓  pick a story            - +  loosen or tighten its brake
  s    stiffen that story      n    read the tenants' notices
  f    fast forward            space  pause (you can still work)
  u    take back the top floor, if it's empty and under ten days old
  l    read the storm log. There, b takes you back to five days before a
       storm, to try again. You have three second chances a season.
  """

type Answer = yes | no

pub fn show(edit app: App, page: Page) {
  match page {
    :help => help(edit app)
    :notices => notices(edit app)
    :log(open) => log(edit app, open)
    :confirm_going_back(storm) => confirm_going_back(edit app, storm)
    :confirm_next_season => confirm_next_season(edit app)
    :confirm_quit => confirm_quit(edit app)
    :summary => summary(edit app)
  }
}

// Every page is drawn in this. A dialog hides the keys outside it, so `q` is handled here.
fn box(edit app: App, title: Str, width: Size, hints: Str, children: fn(edit App)) {
  ui.dialog(title, title, width: :fixed(width), gap: 1, () => {
    children(edit app)
    ui.label(hints, style: prompt, align: :center)
    if is_typed("q") {
      if app.page is :summary { ui.quit() } else { app.page = :confirm_quit }
    }
  })
}

// Shows a question, and returns its answer if that has just been given.
fn ask(edit app: App, title: Str, width: Size, question: Str, hints: Str) -> Answer? {
  var given: Answer? = none
  box(edit app, title, width, hints, (edit _) => {
    ui.label(question, align: :center)
    given = typed_answer()
  })

  given
}

fn typed_answer() -> Answer? {
  if is_typed("y") { :yes } else if is_typed("n") or ui.is_pressed(:escape) { :no } else { none }
}

fn handle_closing(edit app: App) {
  if ui.is_pressed(:enter) or ui.is_pressed(:escape) or is_typed(" ") { app.close_page() }
}

fn help(edit app: App) {
  box(edit app, "Storm season {app.seed}", 76, "Press Enter to play", (edit state) => {
    ui.text(instructions)
    handle_closing(edit state)
  })
}

fn notices(edit app: App) {
  lines = app.game.real.tenants.notices.map(notice => words.notice(notice, app.game.weather))
  box(edit app, "Notices, newest first", 76, "↑↓ scroll   Enter close", (edit state) => {
    if lines.is_empty() {
      ui.label("Nobody has left.")
    } else {
      ui.scroll_list("notices", lines.size, height: :at_most(14), at => {
        ui.label(lines[lines.size - 1 - at])
      })
    }

    handle_closing(edit state)
  })
}

fn log(edit app: App, open: OpenLog) {
  box(edit app, "Storm log", 80, "↑↓ pick a storm   b go back   Enter close", (edit state) => {
    storm_log.show(state.game, state.chances.last_tries, open.picked)
    if open.was_refused {
      ui.label(words.chances_left(0), style: Style { color: :red, bold: true })
    } else {
      ui.label("Second chances left: {state.chances.left()}")
    }

    if ui.is_pressed(:up) { state.pick_earlier_storm() }
    if ui.is_pressed(:down) { state.pick_later_storm() }
    if is_typed("b") { state.ask_to_go_back(open.picked) }
    handle_closing(edit state)
  })
}

fn confirm_going_back(edit app: App, storm: StormId) {
  date = calendar.date(chances.return_tick(app.game.weather, storm))
  question = "Go back to {date}, five days before {app.game.weather.storms[storm].name}?"
  match ask(edit app, "Second chance", 52, question, "y go back   n return to the log") {
    some(:yes) => app.go_back(storm)
    some(:no) => app.page = :log(OpenLog { picked: storm })
    none => {}
  }
}

fn confirm_next_season(edit app: App) {
  question = "Start the next season? You can still go back in this one."
  match ask(edit app, "Next season", 62, question, "y next season   n return to the summary") {
    some(:yes) => app = app.next_season()
    some(:no) => app.close_page()
    none => {}
  }
}

fn confirm_quit(edit app: App) {
  answer = ask(edit app, "Quit?", 40, "This tower won't be saved.", "y quit   n keep playing")
  handle_quit_answer(edit app, answer)
}

// The same question, for a terminal that's too small for the game.
pub fn confirm_quit_without_box(edit app: App) {
  ui.text("Quit? y quit, n keep playing. This tower won't be saved.")
  handle_quit_answer(edit app, typed_answer())
}

fn handle_quit_answer(edit app: App, answer: Answer?) {
  match answer {
    some(:yes) => ui.quit()
    some(:no) => app.close_page()
    none => {}
  }
}

fn summary(edit app: App) {
  hints = "Enter next season   r replay   n notices   l log   q quit"
  box(edit app, "Season {app.seed} is over", 62, hints, (edit state) => {
    ui.text(verdict(state.game), style: Style { bold: true }, align: :center)
    ui.column(() => {
      ui.label("                Occupied      Notices    Rent paid", style: Style { dim: true })
      score_line("Your tower", state.game.real)
      score_line("Ghost tower", state.game.ghost)
    })

    if state.chances.used > 0 {
      ui.label("Second chances used: {state.chances.used} of {chances.per_season}")
    }

    if ui.is_pressed(:enter) { state.leave_summary() }
    if is_typed("r") { state = state.same_season() }
    if is_typed("n") { state.page = :notices }
    if is_typed("l") { state.open_log() }
  })
}

fn verdict(season: Game) -> Text {
  if season.is_won() {
    "You win: {max_floors} floors, and a light on in every one!"
  } else if season.tower.height() == max_floors {
    "You topped out, but some floors stand empty."
  } else {
    "The tower stopped at {season.tower.height()} of its {max_floors} floors."
  }
}

fn score_line(name: Str, building: Building) {
  roll = building.tenants
  scores = [roll.occupied_floors(), roll.notices.size, roll.rent_paid]
  ui.label(name.pad_end(11) + scores.map(score => "{score}".pad_start(13)).join(""))
}
