// The pages that open over the game, and their keys.
import extra/term_ui as ui
import extra/tui { Style }
import ./app { App, Page }
import ./building { Building }
import ./calendar
import ./chances
import ./game { Game }
import ./storm_log
import ./tower { max_floors }
import ./weather { StormId }
import ./words

const prompt = Style { color: :cyan, bold: true }

const instructions = """
  Build to {max_floors} floors, and have them all occupied at the end of May.

  ^_^  Steady tenants pay rent once a month.
  o_O  Queasy ones hold it back until their floor settles.
  @~@  Seasick ones are about to leave, and the floor is slow to relet.

  Each floor slows the tower's rhythm and each brace quickens it, so keep
  retuning the pendulum. Make the chart's two gold humps low and level.
  The peak behind them is the ghost, which has no pendulum. A tall tower
  needs braces, which do most near the ground and take five days to set.

  a    add a floor             ← →  shorten or lengthen the pendulum
  ↑ ↓  pick a story            - +  loosen or tighten its brake
  s    stiffen that story      n    read the tenants' notices
  f    fast forward            space  pause (you can still work)
  u    take back the top floor, if it's empty and under ten days old
  l    read the storm log. There, b takes you back to five days before a
       storm, to try again. You have three second chances a season.
  """

pub fn show(edit app: App, page: Page) {
  match page {
    :help => help(edit app)
    :notices => notices(edit app)
    :log(picked, was_refused) => log(edit app, picked, was_refused)
    :confirm_going_back(storm) => confirm_going_back(edit app, storm)
    :confirm_next_season => confirm_next_season(edit app)
    :confirm_quit => confirm_quit(edit app)
    :summary => summary(edit app)
  }
}

fn box(title: Str, width: Size, keys: Str, children: fn()) {
  ui.dialog(title, title, width: :fixed(width), gap: 1, () => {
    children()
    ui.label(keys, style: prompt, align: :center)
  })
}

fn handle_leaving(edit app: App) {
  if ui.is_pressed(:enter) or ui.is_pressed(:escape) or ui.is_pressed(:char(' ')) {
    app.close_page()
  }

  if ui.is_pressed(:char('q')) { app.page = :confirm_quit }
}

fn help(edit app: App) {
  box("Storm season {app.seed}", 76, "Press Enter to play", () => {
    ui.text(instructions)
    handle_leaving(edit app)
  })
}

fn notices(edit app: App) {
  lines = app.game.real.tenants.notices.map(notice => words.notice(notice, app.game.weather))
  box("Notices, newest first", 76, "↑↓ scroll   Enter close", () => {
    if lines.is_empty() {
      ui.label("Nobody has left.")
    } else {
      ui.scroll_list("notices", lines.size, height: :at_most(14), at => {
        ui.label(lines[lines.size - 1 - at])
      })
    }

    handle_leaving(edit app)
  })
}

fn log(edit app: App, picked: StormId, was_refused: Bool) {
  box("Storm log", 80, "↑↓ pick a storm   b go back   Enter close", () => {
    storm_log.show(app.game, app.chances.last_tries, picked)
    if was_refused {
      ui.label(words.chances_left(0), style: Style { color: :red, bold: true })
    } else {
      ui.label("Second chances left: {app.chances.left()}")
    }

    if ui.is_pressed(:up) and picked > 0 { app.page = :log(picked - 1, was_refused) }
    if ui.is_pressed(:down) and picked + 1 < app.game.arrivals.size {
      app.page = :log(picked + 1, was_refused)
    }

    if ui.is_pressed(:char('b')) { app.ask_to_go_back(picked) }
    handle_leaving(edit app)
  })
}

fn confirm_going_back(edit app: App, storm: StormId) {
  date = calendar.date(chances.return_tick(app.game.weather, storm))
  question = "Go back to {date}, five days before {app.game.weather.storms[storm].name}?"
  box("Second chance", 52, "y go back   n return to the log", () => {
    ui.label(question, align: :center)

    if ui.is_pressed(:char('y')) { app.go_back(storm) }
    if ui.is_pressed(:char('n')) or ui.is_pressed(:escape) {
      app.page = :log(storm, was_refused: false)
    }

    if ui.is_pressed(:char('q')) { app.page = :confirm_quit }
  })
}

fn confirm_next_season(edit app: App) {
  box("Next season", 62, "y next season   n return to the summary", () => {
    ui.label("Start the next season? You can still go back in this one.", align: :center)

    if ui.is_pressed(:char('y')) { app = app.next_season() }
    if ui.is_pressed(:char('n')) or ui.is_pressed(:escape) { app.close_page() }
    if ui.is_pressed(:char('q')) { app.page = :confirm_quit }
  })
}

fn confirm_quit(edit app: App) {
  box("Quit?", 40, "y quit   n keep playing", () => {
    ui.label("This tower won't be saved.", align: :center)
    handle_quit_answer(edit app)
  })
}

// The same question, for a terminal that's too small for the game.
pub fn confirm_quit_without_box(edit app: App) {
  ui.text("Quit? y quit, n keep playing. This tower won't be saved.")
  handle_quit_answer(edit app)
}

fn handle_quit_answer(edit app: App) {
  if ui.is_pressed(:char('y')) { ui.quit() }
  if ui.is_pressed(:char('n')) or ui.is_pressed(:escape) { app.close_page() }
}

fn summary(edit app: App) {
  keys = "Enter next season   r replay   n notices   l log   q quit"
  box("Season {app.seed} is over", 62, keys, () => {
    ui.text(verdict(app.game), style: Style { bold: true }, align: :center)
    ui.column(() => {
      ui.label("                Occupied      Notices    Rent paid", style: Style { dim: true })
      score_line("Your tower", app.game.real)
      score_line("Ghost tower", app.game.ghost)
    })

    if app.chances.used > 0 {
      ui.label("Second chances used: {app.chances.used} of {chances.per_season}")
    }

    if ui.is_pressed(:enter) { app.ask_for_next_season() }
    if ui.is_pressed(:char('r')) { app = app.same_season() }
    if ui.is_pressed(:char('n')) { app.page = :notices }
    if ui.is_pressed(:char('l')) { app.open_log() }
    if ui.is_pressed(:char('q')) { ui.quit() }
  })
}

fn verdict(season: Game) -> Text {
  if season.is_won() {
    "You win: {max_floors} floors, and a light on in every one!"
  } else if season.tower.height() == max_floors {
    "You topped out, but some floors stand empty."
  } else {
    "The tower stopped at {season.tower.height()} of its {max_floors} floors."
  }
}

fn score_line(name: Str, building: Building) {
  roll = building.tenants
  scores = [roll.occupied_floors(), roll.notices.size, roll.rent_paid]
  ui.label(name.pad_end(11) + scores.map(score => "{score}".pad_start(13)).join(""))
}
