import ./calendar { season_ticks, ticks_per_day }
import ./game { Game, Work }
import ./helpers { moment, tower_of }
import ./pendulum { Adjustment, Pendulum }
import ./screen { Screen, down, left, paused_at, right, started, up }

test "rent comes in, and buys a floor" {
  var screen = started()
  expect screen.press("a").contains("You're 10 coins short.")
  expect screen.wait(1).contains("Rent comes in: 35 coins.")
  expect screen.press("a").contains("Floor 6 is up.")
  expect screen.text().contains("5/6 occupied    25 coins")
  expect not screen.wait(5 * ticks_per_day).contains("Floor 6 is up.")
}

test "the arrows pick the story to stiffen, and stop at the tower's ends" {
  var screen = started()
  expect screen.press(down + "s").contains("Story 1 is stiffer.")
  expect screen.press(up.repeat(9) + down + "s").contains("Story 4 is stiffer.")
  expect screen.app.game.tower.braces == [1, 0, 0, 1, 0]
}

test "single keys retune the pendulum" {
  var screen = started()
  _ = screen.press(right + right + left + "+=+-")
  expect screen.app.game.pendulum == Pendulum { length: 42, brake: 8 }
}

test "space stops the clock, and f speeds it up" {
  var screen = started()
  expect screen.press(" ").contains("PAUSED")
  expect screen.wait(ticks_per_day).contains("Sep 1 ")
  expect screen.press(" f").contains("FAST")
  expect screen.wait(ticks_per_day).contains("Sep 5 ")
}

test "a new floor puts the pendulum out of tune, until it's lengthened" {
  var screen = started()
  expect screen.wait(1).contains("In tune")
  expect screen.press("a").contains("lengthen it")
  expect screen.press(right.repeat(6)).contains("In tune")
}

test "the price shown is the price paid" {
  var screen = started()
  expect screen.wait(1).contains("Add a floor          40 coins")
  expect screen.press("a").contains("Stiffen 1 (0/3)       5 coins")
  expect screen.press("s").contains("Stiffen 1 (1/3)       8 coins")
  expect screen.app.game.coins == 65 - 40 - 5
}

test "a notice on the screen names the floor and the storm that emptied it" {
  var screen = started()
  screen.neglect(notices: 1)
  expect not screen.app.game.real.tenants.floors[8].is_occupied()
  expect screen.text().contains("Storm Cosmo          1 day to go")
  expect screen.text().contains("Floor 9 blames Cosmo")
  expect screen.text().contains(`Nov 19, floor 9: "Storm Cosmo made us seasick. We're leaving."`)
}

test "no keys break the screen" (choices: List<u8>, extra_columns: u8, extra_rows: u8) {
  set_time_limit(120s)
  var screen = Screen { session: ui.Session.new((80 + Int(extra_columns), 24 + extra_rows / 4)) }
  _ = screen.text()
  for choice in choices.first_items(40) {
    events = screen.session.active_events()
    screen.session.send_event(events[choice % events.size])
    _ = screen.wait(1)
    expect screen.app.selected < screen.app.game.tower.height()
    if screen.session.has_quit() { break }
  }
}

test "late rent doesn't push a notice off the screen" {
  var screen = started()
  screen.neglect(notices: each(1..=15))
  for _ in 0..4 * ticks_per_day {
    screen.app.advance()
    expect screen.app.news is some(news) and news.text.contains("We're leaving.")
  }
}

test "the news tells of the player's own rent and notices, and never the ghost's" {
  var app = App { ..App.new(1), page: none, is_fast: each(false, true) }
  var ghost_only_rents = 0
  while not app.game.is_over() {
    app.game.buy(:add_floor) catch _ {}
    app.news = none
    before = app.game
    app.advance()

    earned = app.game.coins - before.coins
    latest = app.game.real.tenants.notices.last()
    if latest is some(notice) and latest != before.real.tenants.notices.last() {
      expect app.news?.text == words.notice(notice, app.game.weather)
    } else if earned == 0 {
      expect app.news is none
      if app.game.ghost.tenants.rent_paid > before.ghost.tenants.rent_paid { ghost_only_rents += 1 }
    } else if latest is some(notice) and app.game.now() < notice.tick + 5 * ticks_per_day {
      expect app.news is none
    } else {
      expect app.news?.text == "Rent comes in: {earned} coins."
    }
  }

  expect ghost_only_rents > 0
}

type Action =
  | build
  | stiffen
  | take_back
  | pick_above
  | pick_below
  | adjust(Adjustment)
  | pause
  | fast
  | beat

// What README.md says that the keys do, worked out on a bare game.
type Model { game: Game, story: Int = 0, is_paused: Bool = false, is_fast: Bool = false }

fn Model.act(edit self, action: Action) {
  match action {
    :build => @game.buy(:add_floor) catch _ {}
    :stiffen => @game.buy(:stiffen(@story)) catch _ {}
    :take_back => {
      _ = @game.take_back() catch _ {}
      if @story == @game.tower.height() { @story -= 1 }
    }
    :pick_above => @story = min(@story + 1, @game.tower.height() - 1)
    :pick_below => @story = max(@story - 1, 0)
    :adjust(adjustment) => @game.adjust(adjustment)
    :pause => @is_paused = not @is_paused
    :fast => @is_fast = not @is_fast
    :beat => if not @is_paused {
      for _ in 0..(if @is_fast { 4 } else { 1 }) { @game.tick() }
    }
  }
}

table key_for(action: Action) -> Str {
  :build             => "a"
  :stiffen           => "s"
  :take_back         => "u"
  :pick_above        => up
  :pick_below        => down
  :adjust(:lengthen) => right
  :adjust(:shorten)  => left
  :adjust(:tighten)  => "+"
  :adjust(:loosen)   => "-"
  :pause             => " "
  :fast              => "f"
  :beat              => ""
}

test "each key makes its one move in the game, and nothing else does" (actions: List<Action>) {
  set_time_limit(120s)
  var screen = started()
  screen.skip_to(moment("Oct 1") + 1)  // Two months' rent is in.
  var model = Model { game: screen.app.game }
  for action in actions.first_items(20) {
    model.act(action)
    _ = if action is :beat { screen.wait(1) } else { screen.press(key_for(action)) }
    expect screen.app.game == model.game and screen.app.selected == model.story
  }
}

test "building and tuning still work during a pause" {
  var screen = started()
  _ = screen.wait(1)
  _ = screen.press(" as" + right + "-")
  _ = screen.wait(5)
  expect screen.app.game.now() == 1 and screen.app.game.tower.braces == [1, 0, 0, 0, 0, 0]
  expect screen.app.game.pendulum == Pendulum { length: 42, brake: 5 }
}

test "a refused key says why, and costs nothing" {
  var screen = started()
  expect screen.press("sss").contains("Story 1 is stiffer.")
  before = screen.app.game
  expect screen.press("s").contains("That story is as stiff as it gets.")
  expect screen.press("a").contains("You're 34 coins short.")
  expect screen.app.game == before
}

test "a floor that's bought at the last moment of May 21 is let at the season's last" {
  var screen = paused_at(moment("May 22") - 1)
  expect screen.has_line("May 21 5/5 occupied 345 coins")
  expect screen.press("a" + up.repeat(5)).contains("To let in 7 days")
  expect screen.has_line("May 21 5/6 occupied 305 coins")
  screen.skip_to(season_ticks - 1)
  expect screen.has_line("May 28 5/6 occupied") and screen.has_line("To let today")
  screen.skip_to(season_ticks)
  expect screen.has_line("Your tower 6 0 325 ")
}

test "from May 22, braces are sold but floors aren't" {
  var screen = paused_at(moment("May 22"))
  expect screen.has_line("a Add a floor --")
  expect screen.press("a").contains("It's too late to let a new floor this season.")
  expect screen.has_line("May 22 5/5 occupied 345 coins")
  expect screen.press("s").contains("Story 1 is stiffer.")
  expect screen.has_line("May 22 5/5 occupied 340 coins")
}

test "a floor that's abandoned in April is too late to let" {
  var screen = paused_at(moment("Apr 10"))
  _ = screen.press("a".repeat(7) + up.repeat(10))
  while not screen.app.game.real.tenants.notices.any(notice => notice.level == 10) {
    screen.app.advance()
  }

  expect screen.has_line("Floor 11 blames Igor Apr")
  expect screen.has_line("Too late to let Rent 15")
}

test "a floor that's too shaky to let is too late once it can't recover in time" {
  var screen = started()
  while screen.app.game.now() < moment("May 28") {
    screen.app.game.buy(:add_floor) catch _ {}
    screen.app.advance()
  }

  level = screen.app.game.real.tenants.floors.find_last_where(home => home.lease is :vacant(0))
  _ = screen.press(up.repeat(level else panic("no floor has finished its wait")))
  expect screen.has_line("Too late to let")
}

test "a player who's short is told of rent day in April, but not in May" {
  (date, coins, news) = each(
    ("Apr 10", 10, "You're 54 coins short. Rent is due on the 1st."),
    ("May 10", 45, "You're 19 coins short."),
  )
  var screen = paused_at(moment(date))
  _ = screen.press("a".repeat(7))
  expect screen.has_line("{date} 5/11 occupied {coins} coins") and screen.news() == news
}

// Returns whether the news says that the player is short, and checks how it goes on.
fn check_shortfall(app: App) -> Bool {
  (_, some(rest)) = (app.news?.text else "").cut_text(" short.") else return false
  is_may = calendar.date(app.game.now()).starts_with("May")
  expect rest == if is_may { "" } else { " Rent is due on the 1st." }
  true
}

test "the news promises a rent day just while there's one to come" {
  set_time_limit(120s)
  var refused = Set<(Bool, Bool)>()
  (is_fast, ticks_between_sprees) = (each(false, true), each(1, 100))
  for seed in 1..=5 {
    var app = App { ..App.new(u32(seed)), page: none, is_fast }
    while not app.game.is_over() {
      if app.game.now() % ticks_between_sprees == 0 {
        // If bracing began sooner, there'd be no braces left to buy in May.
        stories = if app.game.now() < moment("Mar 1") { 0 } else { app.game.tower.height() }
        for work in List.filled_by(stories, level => Work.stiffen(level)) + [:add_floor] {
          app.buy(work)
          if check_shortfall(app) {
            refused.add((work is :add_floor, app.game.now() >= moment("May 1")))
          }
        }
      }

      app.advance()
      _ = check_shortfall(app)  // News stays up for days, so April's can last into May.
    }
  }

  expect refused.size == 4  // Floors and braces were both refused, before May and in it.
}

const no_new_floor = "There's no new floor to take back."

test "u takes back a new floor once, and the dashboard is as it was" {
  var screen = paused_at(moment("Sep 2"))
  expect screen.news_after("u") == no_new_floor and screen.has_line("Sep 2 5/5 occupied 65 coins")
  before = screen.text()
  expect screen.press("a").contains("25 coins")
  expect screen.news_after("u") == "Floor 6 is taken back. You get 40 coins."
  expect screen.text().lines()[..22] == before.lines()[..22]
  expect screen.press("u") == before
}

test "the story's braces go with it, and the other stories keep theirs" {
  var screen = paused_at(moment("Sep 2"))
  _ = screen.press("sa" + up.repeat(5) + "ss" + right)
  expect screen.has_line("5/6 occupied 7 coins")
  screen.skip_to(moment("Sep 4"))
  expect screen.news_after("u") == "Floor 6 is taken back. You get 53 coins."
  expect screen.has_line("Sep 4 5/5 occupied 60 coins") and screen.has_line("Stiffen 5 (0/3)")
  expect screen.has_line("Add a floor 40 coins") and screen.has_line("Length 0.42 m Brake 6/10")
  expect screen.has_line("Tower {words.seconds(tower_of(5, [0]).rhythm().period)}")
  expect screen.app.game.tower.braces == [1, 0, 0, 0, 0]
  _ = screen.press("a" + up)
  expect screen.has_line("5/6 occupied 20 coins") and screen.has_line("Stiffen 6 (0/3)")
}

test "six floors that are bought and taken back in one pause leave the season as it was" {
  var screen = paused_at(moment("Apr 10")), no_moves = paused_at(season_ticks)
  expect screen.has_line("Apr 10 5/5 occupied 310 coins")
  _ = screen.press("a".repeat(6))
  expect screen.has_line("5/11 occupied 10 coins")
  for (number, refund) in [(11, 60), (10, 56), (9, 52), (8, 48), (7, 44), (6, 40)] {
    expect screen.news_after("u") == "Floor {number} is taken back. You get {refund} coins."
  }

  expect screen.news_after("u") == no_new_floor
  screen.skip_to(season_ticks)
  expect screen.has_line("5/5 occupied 345 coins")
  expect screen.has_line("Your tower 5 0 315 ") and screen.has_line("Ghost tower 5 0 315 ")
  _ = screen.press("l")
  expect screen.log_lines()[9] == "Juno May 10 5 0.40 m 6 72% 108% 0 0"
  expect screen.app.game == no_moves.app.game and screen.app.chances == no_moves.app.chances
}

test "a floor that's ten days old stays, even once a newer one has gone" {
  var screen = paused_at(moment("Sep 2"))
  _ = screen.press("a")
  screen.skip_to(moment("Sep 12"))
  expect screen.news_after("u") == no_new_floor and screen.has_line("6/6 occupied 35 coins")
  screen.skip_to(moment("Oct 2"))
  expect screen.has_line("80 coins") and screen.press("a").contains("36 coins")
  expect screen.news_after("u") == "Floor 7 is taken back. You get 44 coins."
  expect screen.news_after("u") == no_new_floor and screen.has_line("6/6 occupied 80 coins")
}

test "u says why a new floor with tenants stays" {
  var screen = paused_at(moment("Sep 2"))
  _ = screen.press("a")
  screen.skip_to(moment("Sep 10"))
  expect screen.news_after("u") == "Floor 6 has tenants, so it can't be taken back."
  expect screen.has_line("6/6 occupied 35 coins")

  // With so short a cable and no brake, my new floor is too shaky to let, but the ghost's isn't.
  screen = paused_at(0)
  _ = screen.press(left.repeat(15) + "-".repeat(6))
  screen.skip_to(moment("Oct 12"))
  _ = screen.press("a")
  screen.skip_to(moment("Oct 22") - 1)
  expect screen.news_after("u")
    == "Floor 6 has tenants in the ghost tower, so it can't be taken back."
  expect screen.has_line("/6 occupied 60 coins")
}

test "after going back, a floor can be taken back as it could the first time" {
  var screen = paused_at(moment("Nov 22"))
  _ = screen.press("a")
  screen.skip_to(moment("Nov 24"))
  expect screen.news_after("u") == "Floor 6 is taken back. You get 40 coins."
  screen.skip_to(moment("Dec 10"))
  _ = screen.press("lby")
  expect screen.has_line("Nov 23 5/6 occupied 95 coins")
  _ = screen.press("u")
  expect screen.has_line("Nov 23 5/5 occupied 135 coins")
  expect screen.press("l").contains("Second chances left: 2")
}

test "taking back spends no chance, and a storm's line keeps its floors" {
  var screen = paused_at(moment("Nov 28"))
  _ = screen.press("a")
  screen.skip_to(moment("Dec 1"))
  _ = screen.press("u")
  expect screen.has_line("Dec 1 5/5 occupied")
  expect screen.press("l").contains("Second chances left: 3")
  expect screen.log_lines()[3].starts_with("Dagmar Nov 28 6 ")
}

test "u does nothing under a page or in a small terminal, and doesn't end a pause" {
  var screen = paused_at(moment("Sep 2"))
  _ = screen.press("a")
  before = screen.app
  for page in ["?", "n", "l", "q"] { _ = screen.press(page + "u\x1b") }
  _ = screen.resize((79, 24))
  _ = screen.press("u")
  _ = screen.resize((80, 24))
  expect screen.app == before
  expect screen.news_after("u") == "Floor 6 is taken back. You get 40 coins."
  expect screen.has_line("PAUSED Sep 2 5/5 occupied 65 coins")
}

test "u still works from May 22, but not on the summary" {
  var screen = paused_at(moment("May 21"))
  _ = screen.press("aa")
  screen.skip_to(moment("May 22"))
  expect screen.news_after("u") == "Floor 7 is taken back. You get 44 coins."
  expect screen.has_line("a Add a floor --")
  screen.skip_to(season_ticks)
  summary = screen.text()
  expect screen.press("u") == summary
}
