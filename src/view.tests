import ./balance { Player }
import ./calendar { season_ticks, ticks_per_day }
import ./game { Building, Game, Work }
import ./helpers { moment, tower_of }
import ./pendulum { Adjustment, Pendulum }
import ./screen {
  Input, Screen, down, left, lost, overbuilt, paused_at, right, size_message, started, up,
}

test "rent comes in, and buys a floor" {
  var screen = started()
  expect screen.press("a").contains("You're 10 coins short.")
  expect screen.wait(1).contains("Rent comes in: 35 coins.")
  expect screen.press("a").contains("Floor 6 is up.")
  expect screen.text().contains("5/6 occupied    25 coins")
  expect not screen.wait(5 * ticks_per_day).contains("Floor 6 is up.")
}

test "the arrows pick the story to stiffen, and stop at the tower's ends" {
  var screen = started()
  expect screen.press(down + "s").contains("Story 1 is stiffer.")
  expect screen.press(up.repeat(9) + down + "s").contains("Story 4 is stiffer.")
  expect screen.app.game.tower.braces == [1, 0, 0, 1, 0]
}

test "single keys retune the pendulum" {
  var screen = started()
  _ = screen.press(right + right + left + "+=+-")
  expect screen.app.game.pendulum == Pendulum { length: 42, brake: 8 }
}

test "space stops the clock, and f speeds it up" {
  var screen = started()
  expect screen.press(" ").contains("PAUSED")
  expect screen.wait(ticks_per_day).contains("Sep 1 ")
  expect screen.press(" f").contains("FAST")
  expect screen.wait(ticks_per_day).contains("Sep 5 ")
}

const small_question = "Quit? y quit, n keep playing. This tower won't be saved."

test "the game waits while the terminal is too small, and can still be quit" {
  var screen = started()
  screen.session.resize(each((79, 24), (80, 23)))
  expect screen.text().contains("at least 80 by 24")
  _ = screen.wait(5)
  _ = screen.press("qy")
  expect screen.app.game.now() == 0 and screen.session.has_quit()
}

test "q asks first in a small terminal, and the tower is still there afterward" {
  var screen = started()
  _ = screen.press("s")
  before = screen.app.game
  _ = screen.resize((79, 24))
  expect screen.press("q").trim() == small_question
  expect screen.press("a").trim() == small_question
  expect screen.press(each("n", "\x1b")).trim() == size_message
  expect screen.resize((80, 24)).contains("Stiffen 1 (1/3)")
  expect screen.has_line("Sep 1 5/5 occupied 25 coins") and screen.app.page is none
  expect screen.app.game == before and not screen.session.has_quit()
}

test "the question stays open as the terminal grows and shrinks" {
  var screen = started()
  _ = screen.resize((80, 23))
  _ = screen.press("q")
  expect screen.resize((80, 24)).contains("y quit   n keep playing")
  expect screen.resize((10, 2)).starts_with("Quit? y") and not screen.session.has_quit()
  _ = screen.press("y")
  expect screen.session.has_quit()
}

test "once the season is over, q in a small terminal quits at once" {
  var screen = started()
  screen.skip_to(season_ticks)
  expect screen.text().contains("Season 1 is over")
  _ = screen.press(each("", "n", "nq", "l", "lq", "lb", "\r"))  // The summary, or a page.
  _ = screen.resize((79, 24))
  _ = screen.press("q")
  expect screen.session.has_quit()
}

test "a new floor puts the pendulum out of tune, until it's lengthened" {
  var screen = started()
  expect screen.wait(1).contains("In tune")
  expect screen.press("a").contains("lengthen it")
  expect screen.press(right.repeat(6)).contains("In tune")
}

test "the price shown is the price paid" {
  var screen = started()
  expect screen.wait(1).contains("Add a floor          40 coins")
  expect screen.press("a").contains("Stiffen 1 (0/3)       5 coins")
  expect screen.press("s").contains("Stiffen 1 (1/3)       8 coins")
  expect screen.app.game.coins == 65 - 40 - 5
}

test "a notice on the screen names the floor and the storm that emptied it" {
  var screen = started()
  screen.neglect(notices: 1)
  expect not screen.app.game.real.tenants.floors[8].is_occupied()
  expect screen.text().contains("Storm Cosmo          1 day to go")
  expect screen.text().contains("Floor 9 blames Cosmo")
  expect screen.text().contains(`Nov 19, floor 9: "Storm Cosmo made us seasick. We're leaving."`)
}

test "the game opens with all of its instructions, and waits" {
  var screen = Screen {}
  expect screen.wait(5).contains("Build to 16 floors") and screen.text().contains("Press Enter")
  expect screen.app.game.now() == 0
}

test "a page stops the clock and the building keys, until it's closed" {
  var screen = started()
  _ = screen.press(each("?", "n", "l", "q") + "s")
  _ = screen.wait(5)
  expect screen.app.game == App.new(1).game and not screen.session.has_quit()
  _ = screen.press("\x1b")
  _ = screen.wait(5)
  expect screen.app.game.now() == 5
}

test "every notice can be read, however many there are" {
  var screen = started()
  screen.neglect(notices: 16)
  var seen = screen.press("n")
  for _ in 0..5 { seen.add(screen.press(down)) }
  notices = screen.app.game.real.tenants.notices
  expect notices.size >= 16
  expect notices.all(notice => seen.contains(words.notice(notice, screen.app.game.weather)))
  expect not screen.press("\r").contains("newest first")
}

test "the notices page lists the newest first" {
  var screen = started()
  screen.neglect(notices: 5)
  game = screen.app.game
  screen.app.news = none
  listed = screen.press("n").lines().filter(line => line.contains("We're leaving."))
  expect listed.size == game.real.tenants.notices.size
  for at, notice in game.real.tenants.notices.reversed() {
    expect listed[at].contains(words.notice(notice, game.weather))
  }
}

test "the season ends with a summary, from which another can be played" {
  var screen = started()
  screen.neglect(notices: 1000)
  expect screen.text().contains("Season 1 is over") and screen.text().contains("The tower stopped")
  expect screen.press("n\r").contains("Season 1 is over")
  (key, seed) = each(("r", 1), ("\ry", 2))
  _ = screen.press(key)
  expect screen.app.game == App.new(u32(seed)).game and screen.app.page is none
}

test "no keys break the screen" (choices: List<u8>, extra_columns: u8, extra_rows: u8) {
  set_time_limit(120s)
  var screen = Screen { session: ui.Session.new((80 + Int(extra_columns), 24 + extra_rows / 4)) }
  _ = screen.text()
  for choice in choices.first_items(40) {
    events = screen.session.active_events()
    screen.session.send_event(events[choice % events.size])
    _ = screen.wait(1)
    expect screen.app.selected < screen.app.game.tower.height()
    if screen.session.has_quit() { break }
  }
}

test "late rent doesn't push a notice off the screen" {
  var screen = started()
  screen.neglect(notices: each(1..=15))
  for _ in 0..4 * ticks_per_day {
    screen.app.advance()
    expect screen.app.news is some(news) and news.text.contains("We're leaving.")
  }
}

fn scores(building: Building) -> [Int; 3] {
  roll = building.tenants
  [roll.floors.count(home => home.lease is :occupied), roll.notices.size, roll.rent_paid]
}

test "the summary gives each tower its own figures, under the right headings" {
  var screen = started()
  screen.app.game = Player { retunes: true, braces_per_floor: 1 }.play(1)
  _ = screen.wait(1)
  (real, ghost) = (scores(screen.app.game.real), scores(screen.app.game.ghost))
  for column in 0..3 { expect real[column] != ghost[column] }
  expect screen.has_line("Occupied Notices Rent paid")
  expect screen.has_line("Your tower {real[0]} {real[1]} {real[2]} ")
  expect screen.has_line("Ghost tower {ghost[0]} {ghost[1]} {ghost[2]} ")

  height = screen.app.game.tower.height()
  expect screen.has_line("May 28 {real[0]}/{height} occupied {screen.app.game.coins} coins")
  _ = screen.press("q")
  expect screen.session.has_quit()
}

test "the news tells of the player's own rent and notices, and never the ghost's" {
  var app = App { ..App.new(1), page: none, is_fast: each(false, true) }
  var ghost_only_rents = 0
  while not app.game.is_over() {
    app.game.buy(:add_floor) catch _ {}
    app.news = none
    before = app.game
    app.advance()

    earned = app.game.coins - before.coins
    latest = app.game.real.tenants.notices.last()
    if latest is some(notice) and latest != before.real.tenants.notices.last() {
      expect app.news?.text == words.notice(notice, app.game.weather)
    } else if earned == 0 {
      expect app.news is none
      if app.game.ghost.tenants.rent_paid > before.ghost.tenants.rent_paid { ghost_only_rents += 1 }
    } else if latest is some(notice) and app.game.now() < notice.tick + 5 * ticks_per_day {
      expect app.news is none
    } else {
      expect app.news?.text == "Rent comes in: {earned} coins."
    }
  }

  expect ghost_only_rents > 0
}

type Action =
  | build
  | stiffen
  | take_back
  | pick_above
  | pick_below
  | adjust(Adjustment)
  | pause
  | fast
  | beat

// What README.md says that the keys do, worked out on a bare game.
type Model { game: Game, story: Int = 0, is_paused: Bool = false, is_fast: Bool = false }

fn Model.act(edit self, action: Action) {
  match action {
    :build => @game.buy(:add_floor) catch _ {}
    :stiffen => @game.buy(:stiffen(@story)) catch _ {}
    :take_back => {
      _ = @game.take_back() catch _ {}
      if @story == @game.tower.height() { @story -= 1 }
    }
    :pick_above => @story = min(@story + 1, @game.tower.height() - 1)
    :pick_below => @story = max(@story - 1, 0)
    :adjust(adjustment) => @game.adjust(adjustment)
    :pause => @is_paused = not @is_paused
    :fast => @is_fast = not @is_fast
    :beat => if not @is_paused {
      for _ in 0..(if @is_fast { 4 } else { 1 }) { @game.tick() }
    }
  }
}

table key_for(action: Action) -> Str {
  :build             => "a"
  :stiffen           => "s"
  :take_back         => "u"
  :pick_above        => up
  :pick_below        => down
  :adjust(:lengthen) => right
  :adjust(:shorten)  => left
  :adjust(:tighten)  => "+"
  :adjust(:loosen)   => "-"
  :pause             => " "
  :fast              => "f"
  :beat              => ""
}

test "each key makes its one move in the game, and nothing else does" (actions: List<Action>) {
  set_time_limit(120s)
  var screen = started()
  screen.skip_to(moment("Oct 1") + 1)  // Two months' rent is in.
  var model = Model { game: screen.app.game }
  for action in actions.first_items(20) {
    model.act(action)
    _ = if action is :beat { screen.wait(1) } else { screen.press(key_for(action)) }
    expect screen.app.game == model.game and screen.app.selected == model.story
  }
}

test "building and tuning still work during a pause" {
  var screen = started()
  _ = screen.wait(1)
  _ = screen.press(" as" + right + "-")
  _ = screen.wait(5)
  expect screen.app.game.now() == 1 and screen.app.game.tower.braces == [1, 0, 0, 0, 0, 0]
  expect screen.app.game.pendulum == Pendulum { length: 42, brake: 5 }
}

test "a refused key says why, and costs nothing" {
  var screen = started()
  expect screen.press("sss").contains("Story 1 is stiffer.")
  before = screen.app.game
  expect screen.press("s").contains("That story is as stiff as it gets.")
  expect screen.press("a").contains("You're 34 coins short.")
  expect screen.app.game == before
}

test "at any size, only q and then y ends a season that's being played" (inputs: List<Input>) {
  set_time_limit(120s)
  var screen = Screen {}, is_asking = false
  _ = screen.text()
  for input in inputs.first_items(40) {
    (before, was_asking) = (screen.app.game, is_asking)
    screen.receive(input)

    expect screen.session.has_quit() == (was_asking and input is :press(:yes))
    if screen.session.has_quit() { break }
    if input is :press(:quit) { is_asking = true }
    if input is :press(:no | :escape) { is_asking = false }
    expect (screen.app.page is :confirm_quit) == is_asking
    if was_asking { expect screen.app.game == before }
  }
}

test "a floor that's bought at the last moment of May 21 is let at the season's last" {
  var screen = paused_at(moment("May 22") - 1)
  expect screen.has_line("May 21 5/5 occupied 345 coins")
  expect screen.press("a" + up.repeat(5)).contains("To let in 7 days")
  expect screen.has_line("May 21 5/6 occupied 305 coins")
  screen.skip_to(season_ticks - 1)
  expect screen.has_line("May 28 5/6 occupied") and screen.has_line("To let today")
  screen.skip_to(season_ticks)
  expect screen.has_line("Your tower 6 0 325 ")
}

test "from May 22, braces are sold but floors aren't" {
  var screen = paused_at(moment("May 22"))
  expect screen.has_line("a Add a floor --")
  expect screen.press("a").contains("It's too late to let a new floor this season.")
  expect screen.has_line("May 22 5/5 occupied 345 coins")
  expect screen.press("s").contains("Story 1 is stiffer.")
  expect screen.has_line("May 22 5/5 occupied 340 coins")
}

test "a floor that's abandoned in April is too late to let" {
  var screen = paused_at(moment("Apr 10"))
  _ = screen.press("a".repeat(7) + up.repeat(10))
  while not screen.app.game.real.tenants.notices.any(notice => notice.level == 10) {
    screen.app.advance()
  }

  expect screen.has_line("Floor 11 blames Igor Apr")
  expect screen.has_line("Too late to let Rent 15")
}

test "a floor that's too shaky to let is too late once it can't recover in time" {
  var screen = started()
  while screen.app.game.now() < moment("May 28") {
    screen.app.game.buy(:add_floor) catch _ {}
    screen.app.advance()
  }

  level = screen.app.game.real.tenants.floors.find_last_where(home => home.lease is :vacant(0))
  _ = screen.press(up.repeat(level else panic("no floor has finished its wait")))
  expect screen.has_line("Too late to let")
}

test "a player who's short is told of rent day in April, but not in May" {
  (date, coins, news) = each(
    ("Apr 10", 10, "You're 54 coins short. Rent is due on the 1st."),
    ("May 10", 45, "You're 19 coins short."),
  )
  var screen = paused_at(moment(date))
  _ = screen.press("a".repeat(7))
  expect screen.has_line("{date} 5/11 occupied {coins} coins") and screen.news() == news
}

// Returns whether the news says that the player is short, and checks how it goes on.
fn check_shortfall(app: App) -> Bool {
  (_, some(rest)) = (app.news?.text else "").cut_text(" short.") else return false
  is_may = calendar.date(app.game.now()).starts_with("May")
  expect rest == if is_may { "" } else { " Rent is due on the 1st." }
  true
}

test "the news promises a rent day just while there's one to come" {
  set_time_limit(120s)
  var refused = Set<(Bool, Bool)>()
  (is_fast, ticks_between_sprees) = (each(false, true), each(1, 100))
  for seed in 1..=5 {
    var app = App { ..App.new(u32(seed)), page: none, is_fast }
    while not app.game.is_over() {
      if app.game.now() % ticks_between_sprees == 0 {
        // If bracing began sooner, there'd be no braces left to buy in May.
        stories = if app.game.now() < moment("Mar 1") { 0 } else { app.game.tower.height() }
        for work in List.filled_by(stories, level => Work.stiffen(level)) + [:add_floor] {
          app.buy(work)
          if check_shortfall(app) {
            refused.add((work is :add_floor, app.game.now() >= moment("May 1")))
          }
        }
      }

      app.advance()
      _ = check_shortfall(app)  // News stays up for days, so April's can last into May.
    }
  }

  expect refused.size == 4  // Floors and braces were both refused, before May and in it.
}

test "the log is empty until the first storm arrives, and closes like the notices" {
  arrival = Game.new(5).weather.storms[0].start
  var screen = paused_at(each(0, arrival - 1))
  expect screen.press("l" + up + down).contains("No storm has arrived yet.")
  expect not screen.press(each("\r", "\x1b", " ")).contains("Storm log") and screen.app.is_paused
  screen.skip_to(arrival)
  expect not screen.press("l").contains("No storm") and screen.log_lines().size == 1
}

test "the summary opens a log of all ten storms" {
  var screen = overbuilt()
  expect screen.has_line("Your tower 4 7 381 ") and screen.has_line("Ghost tower 2 9 366 ")
  expect not screen.has_line("chances used")
  _ = screen.press("l")
  lines = screen.log_lines()
  expect screen.has_line("Worst motion Notices")
  expect screen.has_line("Storm Arrived Floors Cable Brake Mine Ghost Mine Ghost Last try")
  expect lines.size == 10
  expect lines[0] == "Alf Sep 8 5 0.40 m 6 61% 131% 0 0"
  expect lines[4] == "Enid Dec 26 5 0.40 m 6 88% 87% 0 0"
  expect lines[8] == "Igor Apr 14 11 0.40 m 6 298% 377% 7 9"
  expect lines[9] == "Juno May 10 11 0.40 m 6 165% 384% 0 0"
  expect screen.storms_drawn(style => style.bold and style.color is :red) == ["Igor"]
  expect screen.press("\r").contains("Season 5 is over")
}

test "the arrows pick a line of the log, from the latest, and stop at its ends" {
  var screen = paused_at(moment("Dec 10"))
  for (keys, storm) in [
    ("l", "Dagmar"),
    (down, "Dagmar"),
    (up.repeat(9), "Alf"),
    (down.repeat(3), "Dagmar"),
    (up + "\rl", "Dagmar"),
  ] {
    _ = screen.press(keys)
    expect screen.picked() == storm and screen.app.selected == 0
  }
}

test "the help, the bottom line and the summary show all of their keys" {
  var screen = Screen {}
  expect screen.has_line("Build to 16 floors") and screen.has_line("l read the storm log")
  expect screen.has_line("three second chances") and screen.has_line("Press Enter to play")
  for keys in [
    "a add a floor ← → shorten or lengthen the pendulum",
    "↑ ↓ pick a story - + loosen or tighten its brake",
    "s stiffen that story n read the tenants' notices",
    "f fast forward space pause (you can still work)",
    "u take back the top floor, if it's empty and under ten days old",
  ] {
    expect screen.has_line("│ {keys} │")
  }

  expect screen.has_line("Sep 1 5/5 occupied") and screen.has_line("? help q quit")
  expect screen.press("\r").lines()[23].trim()
    == "a floor s stiffen ↑↓ story ←→ length -+ brake space pause l log ? help q quit"
  screen.skip_to(season_ticks)
  expect screen.has_line("Enter next season r replay n notices l log q quit")
}

test "the log's notices add up to each tower's total, and reading it changes nothing" (seed: u32) {
  set_time_limit(120s)
  var screen = Screen { app: App { ..App.new(seed), page: none } }
  while not screen.app.game.is_over() {
    _ = screen.press("aa")
    screen.skip_to(screen.app.game.now() + 20 * ticks_per_day)
    before = screen.app
    _ = screen.press("l" + up)
    for (column, building) in [(9, before.game.real), (10, before.game.ghost)] {
      counts = screen.log_lines().filter_map(line => line.words().list()[column].to_int())
      expect counts.sum() == building.tenants.notices.size
    }

    _ = screen.wait(2)
    _ = screen.press("\r")
    expect screen.app == before
  }
}

test "b and y do nothing in an empty log" {
  var screen = paused_at(0)
  empty_log = screen.press("l")
  expect empty_log.contains("Second chances left: 3")
  expect screen.press("b") == empty_log and screen.press("y") == empty_log
}

test "b asks first, and n or Esc returns to the same line" {
  var screen = overbuilt()
  _ = screen.press("l" + up)
  before = screen.app
  expect screen.press("b").contains("Go back to Apr 9, five days before Igor?")
  _ = screen.press(each("n", "\x1b"))
  expect screen.picked() == "Igor" and screen.app == before
}

test "going back after the end puts the season in play again" {
  var screen = overbuilt()
  _ = screen.press("l" + up + "by")
  expect screen.has_line("PAUSED Apr 9 5/5 occupied 310 coins") and screen.app.page is none
  expect screen.has_line("Nobody has left.") and screen.has_line("Stiffen 5 (0/3)")
  expect screen.news() == "Back to Apr 9. 2 second chances left."
  expect screen.press("l").contains("Second chances left: 2") and screen.log_lines().size == 8
  expect screen.press("\rq").contains("Quit?") and not screen.session.has_quit()
}

test "going back pauses, ends fast forward and keeps the picked story" {
  var screen = paused_at(0)
  _ = screen.press(" f" + up + up)
  screen.skip_to(moment("Dec 10"))
  storm = each(0..4)
  _ = screen.press("l" + up.repeat(3 - storm) + "by")
  _ = screen.wait(5)
  expect screen.app.is_paused and not screen.app.is_fast and screen.app.selected == 2

  // Fast forward takes four ticks at a time, and mustn't step over the moment.
  expect screen.app.game == paused_at(screen.app.game.weather.storms[storm].start - 150).app.game
}

test "three chances can be spent, and each undoes the keys pressed after the last" {
  var screen = paused_at(moment("Dec 10"))
  expect screen.has_line("Dec 10 5/5 occupied 170 coins")
  _ = screen.press("lby")
  expect screen.has_line("Nov 23 5/5 occupied 135 coins")
  _ = screen.press("as")
  expect screen.has_line("Nov 23 5/6 occupied 90 coins")
  screen.skip_to(moment("Dec 10"))
  expect screen.press("l").contains("135 coins")
  expect screen.log_lines()[3] == "Dagmar Nov 28 6 0.40 m 6 72% 135% 0 0 65%"

  _ = screen.press("by")
  expect screen.has_line("Nov 23 5/5 occupied 135 coins") and screen.has_line("Stiffen 1 (0/3)")
  expect screen.news() == "Back to Nov 23. 1 second chance left."
  screen.skip_to(moment("Dec 10"))
  expect screen.press("l").contains("170 coins")
  expect screen.log_lines()[3] == "Dagmar Nov 28 5 0.40 m 6 65% 72% 0 0 72%"

  _ = screen.press(up.repeat(3) + "by")
  expect screen.has_line("Sep 3 5/5 occupied 65 coins")
  expect screen.news() == "Back to Sep 3. No second chances left."
  expect screen.press("l").contains("Second chances left: 0") and screen.log_lines().is_empty()
  expect screen.press("b").contains("│ No second chances left.")
  _ = screen.press("\r")
  screen.skip_to(moment("Dec 10"))
  expect not screen.press("l").contains("No second chances left.")
  expect screen.log_lines().map(line => line.last_bytes(4)).join("") == " 61% 66% 54% 65%"
  refusal = screen.press("b")
  expect refusal.contains("No second chances left.") and screen.press("y") == refusal
}

test "the question waits in a small terminal, and q replaces it" {
  var screen = paused_at(moment("Dec 10"))
  _ = screen.press(" lb")
  _ = screen.wait(5)
  _ = screen.resize((79, 24))
  expect screen.press(each("y", "n", "\x1b")).trim() == size_message
  expect screen.resize((80, 24)).contains("Go back to Nov 23, five days before Dagmar?")
  expect screen.press("q").contains("Quit?") and not screen.text().contains("Go back")
  _ = screen.press("n")
  expect screen.app.page is none and screen.app.game.now() == moment("Dec 10")
  expect screen.has_line("Dec 10 5/5 occupied 170 coins")
  expect screen.press("l").contains("Second chances left: 3")
}

// Random keys would seldom go back, so they're mixed into five tries that would.
test "only b and then y goes back, three times at most" (strays: List<(u8, Input)>) {
  set_time_limit(120s)
  var inputs = List<Input>()
  for _ in 0..5 {
    inputs.extend([:restore_size, :press(:log), :press(:back), :press(:yes)])
  }

  for (at, stray) in strays.first_items(20) { inputs.insert(at % inputs.size, stray) }

  var screen = paused_at(0), is_asking = false, returns = 0
  for input in inputs {
    if screen.app.page is none { screen.skip_to(moment("Sep 11")) }  // Alf has arrived.
    (shown, before) = (screen.text(), screen.app.game.now())
    has_room = shown.contains("Pendulum in the Penthouse")
    screen.receive(input)
    if screen.session.has_quit() { break }

    went_back = screen.app.game.now() < before
    expect went_back == (is_asking and has_room and input is :press(:yes))
    if went_back { returns += 1 }
    if input is :press(:back) and shown.contains("Storm log") { is_asking = returns < 3 }
    if input is :press(:quit) or (has_room and input is :press(:yes | :no | :escape)) {
      is_asking = false
    }
  }
}

// Goes back from the summary to before Igor, presses these keys on April 10, and plays to the end.
fn Screen.retry_igor(edit self, keys: Str) {
  _ = @press("l" + up + "by")
  @skip_to(moment("Apr 10"))
  _ = @press(keys)
  @skip_to(season_ticks)
}

test "the same moves give the same season again, and a longer cable saves it" {
  var screen = overbuilt()
  _ = screen.press("l")
  first = screen.log_lines()
  _ = screen.press("\r")

  screen.retry_igor("a".repeat(7))
  expect screen.has_line("Your tower 4 7 381 ") and screen.has_line("Ghost tower 2 9 366 ")
  expect screen.has_line("Second chances used: 1 of 3")
  _ = screen.press("l")
  expect screen.log_lines() == first[..8] + ["{first[8]} 298%", "{first[9]} 165%"]
  _ = screen.press("\r")

  screen.retry_igor("a".repeat(7) + right.repeat(40))
  expect screen.has_line("Your tower 11 0 465 ") and screen.has_line("Ghost tower 2 9 366 ")
  expect screen.has_line("Second chances used: 2 of 3")
  _ = screen.press("l")
  expect screen.log_lines()[8] == "Igor Apr 14 11 1.50 m 6 175% 377% 0 9 298%"
  expect screen.log_lines()[9] == "Juno May 10 11 1.50 m 6 203% 384% 0 0 165%"
  expect screen.storms_drawn(style => style.bold or style.color is :red).is_empty()
}

test "a replay or the next season has three chances, an empty log and no last tries" {
  var screen = overbuilt()
  screen.retry_igor("")
  expect screen.press(each("r", "\ry") + "l").contains("No storm has arrived yet.")
  expect screen.has_line("Second chances left: 3")
  screen.skip_to(season_ticks)
  expect screen.has_line("is over") and not screen.has_line("chances used")
  _ = screen.press("l")
  expect screen.log_lines().count(line => not line.ends_with("%")) == 10
}

const no_new_floor = "There's no new floor to take back."

test "u takes back a new floor once, and the dashboard is as it was" {
  var screen = paused_at(moment("Sep 2"))
  expect screen.news_after("u") == no_new_floor and screen.has_line("Sep 2 5/5 occupied 65 coins")
  before = screen.text()
  expect screen.press("a").contains("25 coins")
  expect screen.news_after("u") == "Floor 6 is taken back. You get 40 coins."
  expect screen.text().lines()[..22] == before.lines()[..22]
  expect screen.press("u") == before
}

test "the story's braces go with it, and the other stories keep theirs" {
  var screen = paused_at(moment("Sep 2"))
  _ = screen.press("sa" + up.repeat(5) + "ss" + right)
  expect screen.has_line("5/6 occupied 7 coins")
  screen.skip_to(moment("Sep 4"))
  expect screen.news_after("u") == "Floor 6 is taken back. You get 53 coins."
  expect screen.has_line("Sep 4 5/5 occupied 60 coins") and screen.has_line("Stiffen 5 (0/3)")
  expect screen.has_line("Add a floor 40 coins") and screen.has_line("Length 0.42 m Brake 6/10")
  expect screen.has_line("Tower {words.seconds(tower_of(5, [0]).rhythm().period)}")
  expect screen.app.game.tower.braces == [1, 0, 0, 0, 0]
  _ = screen.press("a" + up)
  expect screen.has_line("5/6 occupied 20 coins") and screen.has_line("Stiffen 6 (0/3)")
}

test "six floors that are bought and taken back in one pause leave the season as it was" {
  var screen = paused_at(moment("Apr 10")), no_moves = paused_at(season_ticks)
  expect screen.has_line("Apr 10 5/5 occupied 310 coins")
  _ = screen.press("a".repeat(6))
  expect screen.has_line("5/11 occupied 10 coins")
  for (number, refund) in [(11, 60), (10, 56), (9, 52), (8, 48), (7, 44), (6, 40)] {
    expect screen.news_after("u") == "Floor {number} is taken back. You get {refund} coins."
  }

  expect screen.news_after("u") == no_new_floor
  screen.skip_to(season_ticks)
  expect screen.has_line("5/5 occupied 345 coins")
  expect screen.has_line("Your tower 5 0 315 ") and screen.has_line("Ghost tower 5 0 315 ")
  _ = screen.press("l")
  expect screen.log_lines()[9] == "Juno May 10 5 0.40 m 6 72% 108% 0 0"
  expect screen.app.game == no_moves.app.game and screen.app.chances == no_moves.app.chances
}

test "a floor that's ten days old stays, even once a newer one has gone" {
  var screen = paused_at(moment("Sep 2"))
  _ = screen.press("a")
  screen.skip_to(moment("Sep 12"))
  expect screen.news_after("u") == no_new_floor and screen.has_line("6/6 occupied 35 coins")
  screen.skip_to(moment("Oct 2"))
  expect screen.has_line("80 coins") and screen.press("a").contains("36 coins")
  expect screen.news_after("u") == "Floor 7 is taken back. You get 44 coins."
  expect screen.news_after("u") == no_new_floor and screen.has_line("6/6 occupied 80 coins")
}

test "u says why a new floor with tenants stays" {
  var screen = paused_at(moment("Sep 2"))
  _ = screen.press("a")
  screen.skip_to(moment("Sep 10"))
  expect screen.news_after("u") == "Floor 6 has tenants, so it can't be taken back."
  expect screen.has_line("6/6 occupied 35 coins")

  // With so short a cable and no brake, my new floor is too shaky to let, but the ghost's isn't.
  screen = paused_at(0)
  _ = screen.press(left.repeat(15) + "-".repeat(6))
  screen.skip_to(moment("Oct 12"))
  _ = screen.press("a")
  screen.skip_to(moment("Oct 22") - 1)
  expect screen.news_after("u")
    == "Floor 6 has tenants in the ghost tower, so it can't be taken back."
  expect screen.has_line("/6 occupied 60 coins")
}

test "after going back, a floor can be taken back as it could the first time" {
  var screen = paused_at(moment("Nov 22"))
  _ = screen.press("a")
  screen.skip_to(moment("Nov 24"))
  expect screen.news_after("u") == "Floor 6 is taken back. You get 40 coins."
  screen.skip_to(moment("Dec 10"))
  _ = screen.press("lby")
  expect screen.has_line("Nov 23 5/6 occupied 95 coins")
  _ = screen.press("u")
  expect screen.has_line("Nov 23 5/5 occupied 135 coins")
  expect screen.press("l").contains("Second chances left: 2")
}

test "taking back spends no chance, and a storm's line keeps its floors" {
  var screen = paused_at(moment("Nov 28"))
  _ = screen.press("a")
  screen.skip_to(moment("Dec 1"))
  _ = screen.press("u")
  expect screen.has_line("Dec 1 5/5 occupied")
  expect screen.press("l").contains("Second chances left: 3")
  expect screen.log_lines()[3].starts_with("Dagmar Nov 28 6 ")
}

test "u does nothing under a page or in a small terminal, and doesn't end a pause" {
  var screen = paused_at(moment("Sep 2"))
  _ = screen.press("a")
  before = screen.app
  for page in ["?", "n", "l", "q"] { _ = screen.press(page + "u\x1b") }
  _ = screen.resize((79, 24))
  _ = screen.press("u")
  _ = screen.resize((80, 24))
  expect screen.app == before
  expect screen.news_after("u") == "Floor 6 is taken back. You get 40 coins."
  expect screen.has_line("PAUSED Sep 2 5/5 occupied 65 coins")
}

test "u still works from May 22, but not on the summary" {
  var screen = paused_at(moment("May 21"))
  _ = screen.press("aa")
  screen.skip_to(moment("May 22"))
  expect screen.news_after("u") == "Floor 7 is taken back. You get 44 coins."
  expect screen.has_line("a Add a floor --")
  screen.skip_to(season_ticks)
  summary = screen.text()
  expect screen.press("u") == summary
}

const next_season_question = "Start the next season? You can still go back in this one."

test "a stray Enter after the log asks first, and the lost season can still be saved" {
  var screen = paused_at(season_ticks)
  expect screen.has_line("5/5 occupied 345 coins")
  expect screen.has_line("Your tower 5 0 315 ") and screen.has_line("Ghost tower 5 0 315 ")
  before = screen.app
  _ = screen.press("l")
  expect screen.log_lines()[9] == "Juno May 10 5 0.40 m 6 72% 108% 0 0"
  expect screen.press("\r\r\r").contains(next_season_question) and screen.app.seed == 5
  expect screen.press(each("n", "\x1b")).contains("Season 5 is over") and screen.app == before
  expect screen.news_after("lby") == "Back to May 5. 2 second chances left."
}

type Returns = Int where 0 <= it < 3

// Enter comes after every stray input too, so that it meets each page that they can open.
test "while a chance is left, only y to the question starts the next season" (
  returns: Returns,
  strays: List<Input>,
) {
  set_time_limit(120s)
  var screen = lost(returns)
  for stray in strays.first_items(20) {
    for input in [stray, :press(:enter)] {
      was_asked = screen.text().contains(next_season_question)
      screen.receive(input)
      expect (screen.app.seed != 5) == (was_asked and input is :press(:yes))
      if screen.session.has_quit() or not screen.app.game.is_over() { return }
    }
  }
}

test "the next season's question waits in a small terminal, and y then starts it afresh" {
  var screen = lost(returns: each(0, 2))
  _ = screen.press("\r")
  _ = screen.resize((79, 24))
  expect screen.press(each("y", "n", "\x1b")).trim() == size_message
  expect screen.resize((80, 24)).contains(next_season_question)
  _ = screen.press("y")
  expect screen.app == App { ..App.new(6), page: none }
  expect screen.press("l").contains("No storm has arrived yet.")
  expect screen.has_line("Second chances left: 3")
}

test "q replaces the next season's question, and other keys leave it open" {
  var screen = lost(returns: 0)
  asked = screen.press("\r")
  expect screen.has_line("y next season n return to the summary")
  expect screen.press("\r rlbau") == asked
  expect screen.press("q").contains("Quit?") and not screen.text().contains("Start the next")
  expect screen.press("n").contains("Season 5 is over") and not screen.session.has_quit()
}

test "with no chances left, Enter starts the next season at once" {
  var screen = lost(returns: 3)
  expect screen.has_line("Second chances used: 3 of 3")
  _ = screen.press("\r")
  expect screen.app == App { ..App.new(6), page: none }
}

test "after a win, Enter starts the next season at once" {
  var screen = Screen { app: App.new(0) }
  screen.app.game = Player { retunes: true, braces_per_floor: 3 }.play(0)
  expect screen.press("\r").contains("You win") and screen.app.chances.left() == 3
  _ = screen.press("\r")
  expect screen.app == App { ..App.new(1), page: none }
}
