// The keys that work while no page is open.
import ./calendar { season_ticks, ticks_per_day }
import ./game { Game }
import ./helpers { moment, neglect, tower_of }
import ./pendulum { Adjustment, Pendulum }
import ./screen { Screen, down, left, paused_at, right, started, up }

const no_new_floor = "There's no new floor to take back."

type Action =
  | build
  | stiffen
  | take_back
  | pick_above
  | pick_below
  | adjust(Adjustment)
  | pause
  | fast
  | beat

// What README.md says that the keys do, worked out on a bare game.
type Model { game: Game, story: Int = 0, is_paused: Bool = false, is_fast: Bool = false }

fn Model.act(edit self, action: Action) {
  match action {
    :build => @game.buy(:add_floor) catch _ {}
    :stiffen => @game.buy(:stiffen(@story)) catch _ {}
    :take_back => {
      _ = @game.take_back() catch _ {}
      if @story == @game.tower.height() { @story -= 1 }
    }
    :pick_above => @story = min(@story + 1, @game.tower.height() - 1)
    :pick_below => @story = max(@story - 1, 0)
    :adjust(adjustment) => @game.adjust(adjustment)
    :pause => @is_paused = not @is_paused
    :fast => @is_fast = not @is_fast
    :beat => if not @is_paused {
      for _ in 0..(if @is_fast { 4 } else { 1 }) { @game.tick() }
    }
  }
}

table key_for(action: Action) -> Str {
  :build             => "a"
  :stiffen           => "s"
  :take_back         => "u"
  :pick_above        => up
  :pick_below        => down
  :adjust(:lengthen) => right
  :adjust(:shorten)  => left
  :adjust(:tighten)  => "+"
  :adjust(:loosen)   => "-"
  :pause             => " "
  :fast              => "f"
  :beat              => ""
}

// All of the keys

test "the example in README.md runs as shown" {
  var screen = started(seed: 1)
  expect screen.wait(1).contains("Rent comes in: 35 coins.")
  expect screen.news_after(" a") == "Floor 6 is up. The tower's rhythm slows to 1.30 s."
  expect screen.has_line("5/6 occupied 25 coins")
  expect screen.has_line("Swings too fast: lengthen it →")
  _ = screen.press(right.repeat(6))
  expect screen.has_line("Length 0.52 m") and screen.has_line("In tune")
}

test "each key makes its one move in the game, and nothing else does" (actions: List<Action>) {
  set_time_limit(120s)
  var screen = started()
  screen.skip_to(moment("Oct 1") + 1)  // Two months' rent is in.
  var model = Model { game: screen.app.game }
  for action in actions.first_items(20) {
    model.act(action)
    _ = if action is :beat { screen.wait(1) } else { screen.press(key_for(action)) }
    expect screen.app.game == model.game and screen.app.selected == model.story
  }
}

test "no keys break the screen" (choices: List<u8>, extra_columns: u8, extra_rows: u8) {
  set_time_limit(120s)
  var screen = Screen { session: ui.Session.new((80 + Int(extra_columns), 24 + extra_rows / 4)) }
  _ = screen.text()
  for choice in choices.first_items(40) {
    events = screen.session.active_events()
    screen.session.send_event(events[choice % events.size])
    _ = screen.wait(1)
    expect screen.app.selected < screen.app.game.tower.height()
    if screen.session.has_quit() { break }
  }
}

// The clock

test "space stops the clock, and f speeds it up" {
  var screen = started()
  expect screen.press(" ").contains("PAUSED")
  expect screen.wait(ticks_per_day).contains("Sep 1 ")
  expect screen.press(" f").contains("FAST")
  expect screen.wait(ticks_per_day).contains("Sep 5 ")
}

test "building and tuning still work during a pause" {
  var screen = started()
  _ = screen.wait(1)
  _ = screen.press(" as" + right + "-")
  _ = screen.wait(5)
  expect screen.app.game.now() == 1 and screen.app.game.tower.braces == [1, 0, 0, 0, 0, 0]
  expect screen.app.game.pendulum == Pendulum { length: 42, brake: 5 }
}

// Tuning

test "single keys retune the pendulum" {
  var screen = started()
  _ = screen.press(right + right + left + "+=+-")
  expect screen.app.game.pendulum == Pendulum { length: 42, brake: 8 }
}

test "_ loosens the brake and = tightens it" {
  var screen = started()
  expect screen.press("__").contains("Brake 4/10")
  expect screen.press("=").contains("Brake 5/10")
}

test "a new floor puts the pendulum out of tune, until it's lengthened" {
  var screen = started()
  expect screen.wait(1).contains("In tune")
  expect screen.press("a").contains("lengthen it")
  expect screen.press(right.repeat(6)).contains("In tune")
}

// Buying

test "the arrows pick the story to stiffen, and stop at the tower's ends" {
  var screen = started()
  expect screen.press(down + "s").contains("Story 1 is stiffer.")
  expect screen.press(up.repeat(9) + down + "s").contains("Story 4 is stiffer.")
  expect screen.app.game.tower.braces == [1, 0, 0, 1, 0]
}

test "the price shown is the price paid" {
  var screen = started()
  expect screen.wait(1).contains("Add a floor          40 coins")
  expect screen.press("a").contains("Stiffen 1 (0/3)       5 coins")
  expect screen.press("s").contains("Stiffen 1 (1/3)       8 coins")
  expect screen.app.game.coins == 65 - 40 - 5
}

test "once the tower is topped out, a says so and costs nothing" {
  var screen = started(seed: 0)
  while screen.app.game.quote(:add_floor) is :costs(price) {
    if price <= screen.app.game.coins { _ = screen.press("a") } else { screen.app.advance() }
  }

  expect screen.news().starts_with("Floor 16 is up.") and screen.has_line("Mar 11")
  expect screen.has_line("/16 occupied 3 coins")
  expect screen.news_after("a") == "The tower is topped out at 16 floors. Now keep them full!"
  expect screen.has_line("/16 occupied 3 coins")
}

// The end of the letting season

test "a floor that's bought at the last moment of May 21 is let at the season's last" {
  var screen = paused_at(moment("May 22") - 1)
  expect screen.has_line("May 21 5/5 occupied 345 coins")
  expect screen.press("a" + up.repeat(5)).contains("To let in 7 days")
  expect screen.has_line("May 21 5/6 occupied 305 coins")
  screen.skip_to(season_ticks - 1)
  expect screen.has_line("May 28 5/6 occupied") and screen.has_line("To let today")
  screen.skip_to(season_ticks)
  expect screen.has_line("Your tower 6 0 325 ")
}

test "from May 22, braces are sold but floors aren't" {
  var screen = paused_at(moment("May 22"))
  expect screen.has_line("a Add a floor --")
  expect screen.press("a").contains("It's too late to let a new floor this season.")
  expect screen.has_line("May 22 5/5 occupied 345 coins")
  expect screen.press("s").contains("Story 1 is stiffer.")
  expect screen.has_line("May 22 5/5 occupied 340 coins")
}

test "a floor that's abandoned in April is too late to let" {
  var screen = paused_at(moment("Apr 10"))
  _ = screen.press("a".repeat(7) + up.repeat(10))
  while not screen.app.game.real.tenants.notices.any(notice => notice.level == 10) {
    screen.app.advance()
  }

  expect screen.has_line("Floor 11 blames Igor Apr")
  expect screen.has_line("Too late to let Rent 15")
}

test "a floor that's too shaky to let is too late once it can't recover in time" {
  var screen = started()
  neglect(edit screen.app, moment("May 28"))
  level = screen.app.game.real.tenants.floors.find_last_where(home => home.lease is :vacant(0))
  _ = screen.press(up.repeat(level else panic("no floor has finished its wait")))
  expect screen.has_line("Too late to let")
}

// Taking back a floor

test "u takes back a new floor once, and the dashboard is as it was" {
  var screen = paused_at(moment("Sep 2"))
  expect screen.news_after("u") == no_new_floor and screen.has_line("Sep 2 5/5 occupied 65 coins")
  before = screen.text()
  expect screen.press("a").contains("25 coins")
  expect screen.news_after("u") == "Floor 6 is taken back. You get 40 coins."
  expect screen.text().lines()[..22] == before.lines()[..22]
  expect screen.press("u") == before
}

test "the story's braces go with it, and the other stories keep theirs" {
  var screen = paused_at(moment("Sep 2"))
  _ = screen.press("sa" + up.repeat(5) + "ss" + right)
  expect screen.has_line("5/6 occupied 7 coins")
  screen.skip_to(moment("Sep 4"))
  expect screen.news_after("u") == "Floor 6 is taken back. You get 53 coins."
  expect screen.has_line("Sep 4 5/5 occupied 60 coins") and screen.has_line("Stiffen 5 (0/3)")
  expect screen.has_line("Add a floor 40 coins") and screen.has_line("Length 0.42 m Brake 6/10")
  expect screen.has_line("Tower {words.seconds(tower_of(5, [0]).rhythm().period)}")
  expect screen.app.game.tower.braces == [1, 0, 0, 0, 0]
  _ = screen.press("a" + up)
  expect screen.has_line("5/6 occupied 20 coins") and screen.has_line("Stiffen 6 (0/3)")
}

test "six floors that are bought and taken back in one pause leave the season as it was" {
  var screen = paused_at(moment("Apr 10")), no_moves = paused_at(season_ticks)
  expect screen.has_line("Apr 10 5/5 occupied 310 coins")
  _ = screen.press("a".repeat(6))
  expect screen.has_line("5/11 occupied 10 coins")
  for (number, refund) in [(11, 60), (10, 56), (9, 52), (8, 48), (7, 44), (6, 40)] {
    expect screen.news_after("u") == "Floor {number} is taken back. You get {refund} coins."
  }

  expect screen.news_after("u") == no_new_floor
  screen.skip_to(season_ticks)
  expect screen.has_line("5/5 occupied 345 coins")
  expect screen.has_line("Your tower 5 0 315 ") and screen.has_line("Ghost tower 5 0 315 ")
  _ = screen.press("l")
  expect screen.log_lines()[9] == "Juno May 10 5 0.40 m 6 72% 108% 0 0"
  expect screen.app.game == no_moves.app.game and screen.app.chances == no_moves.app.chances
}

test "a floor that's ten days old stays, even once a newer one has gone" {
  var screen = paused_at(moment("Sep 2"))
  _ = screen.press("a")
  screen.skip_to(moment("Sep 12"))
  expect screen.news_after("u") == no_new_floor and screen.has_line("6/6 occupied 35 coins")
  screen.skip_to(moment("Oct 2"))
  expect screen.has_line("80 coins") and screen.press("a").contains("36 coins")
  expect screen.news_after("u") == "Floor 7 is taken back. You get 44 coins."
  expect screen.news_after("u") == no_new_floor and screen.has_line("6/6 occupied 80 coins")
}

test "u says why a new floor with tenants stays" {
  var screen = paused_at(moment("Sep 2"))
  _ = screen.press("a")
  screen.skip_to(moment("Sep 10"))
  expect screen.news_after("u") == "Floor 6 has tenants, so it can't be taken back."
  expect screen.has_line("6/6 occupied 35 coins")

  // With so short a cable and no brake, my new floor is too shaky to let, but the ghost's isn't.
  screen = paused_at(0)
  _ = screen.press(left.repeat(15) + "-".repeat(6))
  screen.skip_to(moment("Oct 12"))
  _ = screen.press("a")
  screen.skip_to(moment("Oct 22") - 1)
  expect screen.news_after("u")
    == "Floor 6 has tenants in the ghost tower, so it can't be taken back."
  expect screen.has_line("/6 occupied 60 coins")
}

test "u does nothing under a page or in a small terminal, and doesn't end a pause" {
  var screen = paused_at(moment("Sep 2"))
  _ = screen.press("a")
  before = screen.app
  for page in ["?", "n", "l", "q"] { _ = screen.press(page + "u\x1b") }
  _ = screen.resize((79, 24))
  _ = screen.press("u")
  _ = screen.resize((80, 24))
  expect screen.app == before
  expect screen.news_after("u") == "Floor 6 is taken back. You get 40 coins."
  expect screen.has_line("PAUSED Sep 2 5/5 occupied 65 coins")
}

test "u still works from May 22, but not on the summary" {
  var screen = paused_at(moment("May 21"))
  _ = screen.press("aa")
  screen.skip_to(moment("May 22"))
  expect screen.news_after("u") == "Floor 7 is taken back. You get 44 coins."
  expect screen.has_line("a Add a floor --")
  screen.skip_to(season_ticks)
  summary = screen.text()
  expect screen.press("u") == summary
}

test "taking back spends no chance, and a storm's line keeps its floors" {
  var screen = paused_at(moment("Nov 28"))
  _ = screen.press("a")
  screen.skip_to(moment("Dec 1"))
  _ = screen.press("u")
  expect screen.has_line("Dec 1 5/5 occupied")
  expect screen.press("l").contains("Second chances left: 3")
  expect screen.log_lines()[3].starts_with("Dagmar Nov 28 6 ")
}

test "after going back, a floor can be taken back as it could the first time" {
  var screen = paused_at(moment("Nov 22"))
  _ = screen.press("a")
  screen.skip_to(moment("Nov 24"))
  expect screen.news_after("u") == "Floor 6 is taken back. You get 40 coins."
  screen.skip_to(moment("Dec 10"))
  _ = screen.press("lby")
  expect screen.has_line("Nov 23 5/6 occupied 95 coins")
  _ = screen.press("u")
  expect screen.has_line("Nov 23 5/5 occupied 135 coins")
  expect screen.press("l").contains("Second chances left: 2")
}
