import ./balance { Player }
import ./calendar { season_ticks, ticks_per_day }
import ./helpers { moment }
import ./screen {
  Input, Screen, down, lost, overbuilt, paused_at, right, size_message, started, up,
}

const small_question = "Quit? y quit, n keep playing. This tower won't be saved."
const next_season_question = "Start the next season? You can still go back in this one."

type Returns = Int where 0 <= it < 3

fn scores(building: Building) -> [Int; 3] {
  roll = building.tenants
  [roll.floors.count(home => home.lease is :occupied), roll.notices.size, roll.rent_paid]
}

// Goes back from the summary to before Igor, presses these keys on April 10, and plays to the end.
fn Screen.retry_igor(edit self, keys: Str) {
  _ = @press("l" + up + "by")
  @skip_to(moment("Apr 10"))
  _ = @press(keys)
  @skip_to(season_ticks)
}

// Every page

test "a page stops the clock and the building keys, until it's closed" {
  var screen = started()
  _ = screen.press(each("?", "n", "l", "q") + "s")
  _ = screen.wait(5)
  expect screen.app.game == App.new(1).game and not screen.session.has_quit()
  _ = screen.press("\x1b")
  _ = screen.wait(5)
  expect screen.app.game.now() == 5
}

test "the help, the bottom line and the summary show all of their keys" {
  var screen = Screen {}
  expect screen.has_line("Build to 16 floors") and screen.has_line("l read the storm log")
  expect screen.has_line("three second chances") and screen.has_line("Press Enter to play")
  for keys in [
    "a add a floor ← → shorten or lengthen the pendulum",
    "↑ ↓ pick a story - + loosen or tighten its brake",
    "s stiffen that story n read the tenants' notices",
    "f fast forward space pause (you can still work)",
    "u take back the top floor, if it's empty and under ten days old",
  ] {
    expect screen.has_line("│ {keys} │")
  }

  expect screen.has_line("Sep 1 5/5 occupied") and screen.has_line("? help q quit")
  expect screen.press("\r").lines()[23].trim()
    == "a floor s stiffen ↑↓ story ←→ length -+ brake space pause l log ? help q quit"
  screen.skip_to(season_ticks)
  expect screen.has_line("Enter next season r replay n notices l log q quit")
}

// The help

test "the game opens with all of its instructions, and waits" {
  var screen = Screen {}
  expect screen.wait(5).contains("Build to 16 floors") and screen.text().contains("Press Enter")
  expect screen.app.game.now() == 0
}

// The notices

test "every notice can be read, however many there are" {
  var screen = started()
  screen.neglect_until(notices: 16)
  var seen = screen.press("n")
  for _ in 0..5 { seen.add(screen.press(down)) }
  notices = screen.app.game.real.tenants.notices
  expect notices.size >= 16
  expect notices.all(notice => seen.contains(words.notice(notice, screen.app.game.weather)))
  expect not screen.press("\r").contains("newest first")
}

test "the notices page lists the newest first" {
  var screen = started()
  screen.neglect_until(notices: 5)
  game = screen.app.game
  screen.app.news = none
  listed = screen.press("n").lines().filter(line => line.contains("We're leaving."))
  expect listed.size == game.real.tenants.notices.size
  for at, notice in game.real.tenants.notices.reversed() {
    expect listed[at].contains(words.notice(notice, game.weather))
  }
}

// The storm log

test "the log is empty until the first storm arrives, and closes like the notices" {
  arrival = Game.new(5).weather.storms[0].start
  var screen = paused_at(each(0, arrival - 1))
  expect screen.press("l" + up + down).contains("No storm has arrived yet.")
  expect not screen.press(each("\r", "\x1b", " ")).contains("Storm log") and screen.app.is_paused
  screen.skip_to(arrival)
  expect not screen.press("l").contains("No storm") and screen.log_lines().size == 1
}

test "the summary opens a log of all ten storms" {
  var screen = overbuilt()
  expect screen.has_line("Your tower 4 7 381 ") and screen.has_line("Ghost tower 2 9 366 ")
  expect not screen.has_line("chances used")
  _ = screen.press("l")
  lines = screen.log_lines()
  expect screen.has_line("Worst motion Notices")
  expect screen.has_line("Storm Arrived Floors Cable Brake Mine Ghost Mine Ghost Last try")
  expect lines.size == 10
  expect lines[0] == "Alf Sep 8 5 0.40 m 6 61% 131% 0 0"
  expect lines[4] == "Enid Dec 26 5 0.40 m 6 88% 87% 0 0"
  expect lines[8] == "Igor Apr 14 11 0.40 m 6 298% 377% 7 9"
  expect lines[9] == "Juno May 10 11 0.40 m 6 165% 384% 0 0"
  expect screen.storms_drawn(style => style.bold and style.color is :red) == ["Igor"]
  expect screen.press("\r").contains("Season 5 is over")
}

test "the arrows pick a line of the log, from the latest, and stop at its ends" {
  var screen = paused_at(moment("Dec 10"))
  for (keys, storm) in [
    ("l", "Dagmar"),
    (down, "Dagmar"),
    (up.repeat(9), "Alf"),
    (down.repeat(3), "Dagmar"),
    (up + "\rl", "Dagmar"),
  ] {
    _ = screen.press(keys)
    expect screen.picked() == storm and screen.app.selected == 0
  }
}

test "the log's notices add up to each tower's total, and reading it changes nothing" (seed: u32) {
  set_time_limit(120s)
  var screen = Screen { app: App { ..App.new(seed), page: none } }
  while not screen.app.game.is_over() {
    _ = screen.press("aa")
    screen.skip_to(screen.app.game.now() + 20 * ticks_per_day)
    before = screen.app
    _ = screen.press("l" + up)
    for (column, building) in [(9, before.game.real), (10, before.game.ghost)] {
      counts = screen.log_lines().filter_map(line => line.words().list()[column].to_int())
      expect counts.sum() == building.tenants.notices.size
    }

    _ = screen.wait(2)
    _ = screen.press("\r")
    expect screen.app == before
  }
}

// Going back

test "b and y do nothing in an empty log" {
  var screen = paused_at(0)
  empty_log = screen.press("l")
  expect empty_log.contains("Second chances left: 3")
  expect screen.press("b") == empty_log and screen.press("y") == empty_log
}

test "b asks first, and n or Esc returns to the same line" {
  var screen = overbuilt()
  _ = screen.press("l" + up)
  before = screen.app
  expect screen.press("b").contains("Go back to Apr 9, five days before Igor?")
  _ = screen.press(each("n", "\x1b"))
  expect screen.picked() == "Igor" and screen.app == before
}

test "the question waits in a small terminal, and q replaces it" {
  var screen = paused_at(moment("Dec 10"))
  _ = screen.press(" lb")
  _ = screen.wait(5)
  _ = screen.resize((79, 24))
  expect screen.press(each("y", "n", "\x1b")).trim() == size_message
  expect screen.resize((80, 24)).contains("Go back to Nov 23, five days before Dagmar?")
  expect screen.press("q").contains("Quit?") and not screen.text().contains("Go back")
  _ = screen.press("n")
  expect screen.app.page is none and screen.app.game.now() == moment("Dec 10")
  expect screen.has_line("Dec 10 5/5 occupied 170 coins")
  expect screen.press("l").contains("Second chances left: 3")
}

// Random keys would seldom go back, so they're mixed into five tries that would.
test "only b and then y goes back, three times at most" (strays: List<(u8, Input)>) {
  set_time_limit(120s)
  var inputs = List<Input>()
  for _ in 0..5 {
    inputs.extend([:restore_size, :press(:log), :press(:back), :press(:yes)])
  }

  for (at, stray) in strays.first_items(20) { inputs.insert(at % inputs.size, stray) }

  var screen = paused_at(0), is_asking = false, returns = 0
  for input in inputs {
    if screen.app.page is none { screen.skip_to(moment("Sep 11")) }  // Alf has arrived.
    (shown, before) = (screen.text(), screen.app.game.now())
    has_room = shown.contains("Pendulum in the Penthouse")
    screen.receive(input)
    if screen.session.has_quit() { break }

    went_back = screen.app.game.now() < before
    expect went_back == (is_asking and has_room and input is :press(:yes))
    if went_back { returns += 1 }
    if input is :press(:back) and shown.contains("Storm log") { is_asking = returns < 3 }
    if input is :press(:quit) or (has_room and input is :press(:yes | :no | :escape)) {
      is_asking = false
    }
  }
}

test "going back after the end puts the season in play again" {
  var screen = overbuilt()
  _ = screen.press("l" + up + "by")
  expect screen.has_line("PAUSED Apr 9 5/5 occupied 310 coins") and screen.app.page is none
  expect screen.has_line("Nobody has left.") and screen.has_line("Stiffen 5 (0/3)")
  expect screen.news() == "Back to Apr 9. 2 second chances left."
  expect screen.press("l").contains("Second chances left: 2") and screen.log_lines().size == 8
  expect screen.press("\rq").contains("Quit?") and not screen.session.has_quit()
}

test "going back pauses, ends fast forward and keeps the picked story" {
  var screen = paused_at(0)
  _ = screen.press(" f" + up + up)
  screen.skip_to(moment("Dec 10"))
  storm = each(0..4)
  _ = screen.press("l" + up.repeat(3 - storm) + "by")
  _ = screen.wait(5)
  expect screen.app.is_paused and not screen.app.is_fast and screen.app.selected == 2

  // Fast forward takes four ticks at a time, and mustn't step over the moment.
  expect screen.app.game == paused_at(screen.app.game.weather.storms[storm].start - 150).app.game
}

test "three chances can be spent, and each undoes the keys pressed after the last" {
  var screen = paused_at(moment("Dec 10"))
  expect screen.has_line("Dec 10 5/5 occupied 170 coins")
  _ = screen.press("lby")
  expect screen.has_line("Nov 23 5/5 occupied 135 coins")
  _ = screen.press("as")
  expect screen.has_line("Nov 23 5/6 occupied 90 coins")
  screen.skip_to(moment("Dec 10"))
  expect screen.press("l").contains("135 coins")
  expect screen.log_lines()[3] == "Dagmar Nov 28 6 0.40 m 6 72% 135% 0 0 65%"

  _ = screen.press("by")
  expect screen.has_line("Nov 23 5/5 occupied 135 coins") and screen.has_line("Stiffen 1 (0/3)")
  expect screen.news() == "Back to Nov 23. 1 second chance left."
  screen.skip_to(moment("Dec 10"))
  expect screen.press("l").contains("170 coins")
  expect screen.log_lines()[3] == "Dagmar Nov 28 5 0.40 m 6 65% 72% 0 0 72%"

  _ = screen.press(up.repeat(3) + "by")
  expect screen.has_line("Sep 3 5/5 occupied 65 coins")
  expect screen.news() == "Back to Sep 3. No second chances left."
  expect screen.press("l").contains("Second chances left: 0") and screen.log_lines().is_empty()
  expect screen.press("b").contains("│ No second chances left.")
  _ = screen.press("\r")
  screen.skip_to(moment("Dec 10"))
  expect not screen.press("l").contains("No second chances left.")
  expect screen.log_lines().map(line => line.last_bytes(4)).join("") == " 61% 66% 54% 65%"
  refusal = screen.press("b")
  expect refusal.contains("No second chances left.") and screen.press("y") == refusal
  expect screen.press(up).contains("No second chances left.") and screen.picked() == "Cosmo"
  expect screen.press(down) == refusal
}

test "going back undoes later tuning, and keeps earlier tuning" {
  var screen = paused_at(moment("Sep 2"))
  _ = screen.press("-")
  screen.skip_to(moment("Dec 10"))
  _ = screen.press("++" + right)
  expect screen.has_line("Length 0.42 m Brake 7/10")
  _ = screen.press("lby")
  expect screen.has_line("Nov 23 5/5 occupied 135 coins")
  expect screen.has_line("Length 0.40 m Brake 5/10")
}

test "a floor that was taken back still sheds its load after going back, and stays gone" {
  var screen = paused_at(moment("Nov 16"))
  _ = screen.press("a" + up.repeat(5) + "ss")
  expect screen.has_line("5/6 occupied 82 coins")
  screen.skip_to(moment("Nov 22"))
  expect screen.news_after("u") == "Floor 6 is taken back. You get 53 coins."
  screen.skip_to(moment("Dec 10"))
  _ = screen.press("l")

  // With no moves, it's 72%.
  expect screen.log_lines()[3] == "Dagmar Nov 28 5 0.40 m 6 65% 63% 0 0"

  _ = screen.press("by")
  expect screen.has_line("Nov 23 5/5 occupied 135 coins")
  expect screen.news_after("u") == "There's no new floor to take back."
  screen.skip_to(moment("Dec 10"))
  _ = screen.press("l")
  expect screen.log_lines()[3] == "Dagmar Nov 28 5 0.40 m 6 65% 63% 0 0 65%"
}

test "the same moves give the same season again, and a longer cable saves it" {
  var screen = overbuilt()
  _ = screen.press("l")
  first = screen.log_lines()
  _ = screen.press("\r")

  screen.retry_igor("a".repeat(7))
  expect screen.has_line("Your tower 4 7 381 ") and screen.has_line("Ghost tower 2 9 366 ")
  expect screen.has_line("Second chances used: 1 of 3")
  _ = screen.press("l")
  expect screen.log_lines() == first[..8] + ["{first[8]} 298%", "{first[9]} 165%"]
  _ = screen.press("\r")

  screen.retry_igor("a".repeat(7) + right.repeat(40))
  expect screen.has_line("Your tower 11 0 465 ") and screen.has_line("Ghost tower 2 9 366 ")
  expect screen.has_line("Second chances used: 2 of 3")
  _ = screen.press("l")
  expect screen.log_lines()[8] == "Igor Apr 14 11 1.50 m 6 175% 377% 0 9 298%"
  expect screen.log_lines()[9] == "Juno May 10 11 1.50 m 6 203% 384% 0 0 165%"
  expect screen.storms_drawn(style => style.bold or style.color is :red).is_empty()
}

// The summary

test "the season ends with a summary, from which another can be played" {
  var screen = started()
  screen.neglect_until(notices: 1000)
  expect screen.text().contains("Season 1 is over") and screen.text().contains("The tower stopped")
  expect screen.press("n\r").contains("Season 1 is over")
  (key, seed) = each(("r", 1), ("\ry", 2))
  _ = screen.press(key)
  expect screen.app.game == App.new(u32(seed)).game and screen.app.page is none
}

test "the summary gives each tower its own figures, under the right headings" {
  var screen = started()
  screen.app.game = Player { retunes: true, braces_per_floor: 1 }.play(1)
  _ = screen.wait(1)
  (real, ghost) = (scores(screen.app.game.real), scores(screen.app.game.ghost))
  for column in 0..3 { expect real[column] != ghost[column] }
  expect screen.has_line("Occupied Notices Rent paid")
  expect screen.has_line("Your tower {real[0]} {real[1]} {real[2]} ")
  expect screen.has_line("Ghost tower {ghost[0]} {ghost[1]} {ghost[2]} ")

  height = screen.app.game.tower.height()
  expect screen.has_line("May 28 {real[0]}/{height} occupied {screen.app.game.coins} coins")
  _ = screen.press("q")
  expect screen.session.has_quit()
}

test "only a full tower wins" {
  set_time_limit(120s)
  seasons = List.filled_by(4, seed => Player { retunes: true, braces_per_floor: 3 }.play(seed))
  expect 0 < seasons.count(season => season.is_won()) < seasons.size
  for season in seasons {
    is_full = season.real.tenants.floors.count(home => home.is_occupied()) == 16
    expect verdict(season).contains(if is_full { "You win" } else { "some floors stand empty" })
  }
}

expect verdict(Game.new(1)) == "The tower stopped at 5 of its 16 floors."

// The next season

test "a stray Enter after the log asks first, and the lost season can still be saved" {
  var screen = paused_at(season_ticks)
  expect screen.has_line("5/5 occupied 345 coins")
  expect screen.has_line("Your tower 5 0 315 ") and screen.has_line("Ghost tower 5 0 315 ")
  before = screen.app
  _ = screen.press("l")
  expect screen.log_lines()[9] == "Juno May 10 5 0.40 m 6 72% 108% 0 0"
  expect screen.press("\r\r\r").contains(next_season_question) and screen.app.seed == 5
  expect screen.press(each("n", "\x1b")).contains("Season 5 is over") and screen.app == before
  expect screen.news_after("lby") == "Back to May 5. 2 second chances left."
}

// Enter comes after every stray input too, so that it meets each page that they can open.
test "while a chance is left, only y to the question starts the next season" (
  returns: Returns,
  strays: List<Input>,
) {
  set_time_limit(120s)
  var screen = lost(returns)
  for stray in strays.first_items(20) {
    for input in [stray, :press(:enter)] {
      was_asked = screen.text().contains(next_season_question)
      screen.receive(input)
      expect (screen.app.seed != 5) == (was_asked and input is :press(:yes))
      if screen.session.has_quit() or not screen.app.game.is_over() { return }
    }
  }
}

test "the next season's question waits in a small terminal, and y then starts it afresh" {
  var screen = lost(returns: each(0, 2))
  _ = screen.press("\r")
  _ = screen.resize((79, 24))
  expect screen.press(each("y", "n", "\x1b")).trim() == size_message
  expect screen.resize((80, 24)).contains(next_season_question)
  _ = screen.press("y")
  expect screen.app == App { ..App.new(6), page: none }
  expect screen.press("l").contains("No storm has arrived yet.")
  expect screen.has_line("Second chances left: 3")
}

test "q replaces the next season's question, and other keys leave it open" {
  var screen = lost(returns: 0)
  asked = screen.press("\r")
  expect screen.has_line("y next season n return to the summary")
  expect screen.press("\r rlbau") == asked
  expect screen.press("q").contains("Quit?") and not screen.text().contains("Start the next")
  expect screen.press("n").contains("Season 5 is over") and not screen.session.has_quit()
}

test "with no chances left, Enter starts the next season at once" {
  var screen = lost(returns: 3)
  expect screen.has_line("Second chances used: 3 of 3")
  _ = screen.press("\r")
  expect screen.app == App { ..App.new(6), page: none }
}

test "after a win, Enter starts the next season at once" {
  var screen = Screen { app: App.new(0) }
  screen.app.game = Player { retunes: true, braces_per_floor: 3 }.play(0)
  expect screen.press("\r").contains("You win") and screen.app.chances.left() == 3
  _ = screen.press("\r")
  expect screen.app == App { ..App.new(1), page: none }
}

test "a replay or the next season has three chances, an empty log and no last tries" {
  var screen = overbuilt()
  screen.retry_igor("")
  expect screen.press(each("r", "\ry") + "l").contains("No storm has arrived yet.")
  expect screen.has_line("Second chances left: 3")
  screen.skip_to(season_ticks)
  expect screen.has_line("is over") and not screen.has_line("chances used")
  _ = screen.press("l")
  expect screen.log_lines().count(line => not line.ends_with("%")) == 10
}

test "after the highest season number comes season 0" {
  var screen = started(seed: 4_294_967_295)
  screen.skip_to(season_ticks)
  expect screen.has_line("Season 4294967295 is over")
  expect screen.press("\ry?").contains("Storm season 0 ")
}

// Quitting

test "the game waits while the terminal is too small, and can still be quit" {
  var screen = started()
  screen.session.resize(each((79, 24), (80, 23)))
  expect screen.text().contains("at least 80 by 24")
  _ = screen.wait(5)
  _ = screen.press("qy")
  expect screen.app.game.now() == 0 and screen.session.has_quit()
}

test "q asks first in a small terminal, and the tower is still there afterward" {
  var screen = started()
  _ = screen.press("s")
  before = screen.app.game
  _ = screen.resize((79, 24))
  expect screen.press("q").trim() == small_question
  expect screen.press("a").trim() == small_question
  expect screen.press(each("n", "\x1b")).trim() == size_message
  expect screen.resize((80, 24)).contains("Stiffen 1 (1/3)")
  expect screen.has_line("Sep 1 5/5 occupied 25 coins") and screen.app.page is none
  expect screen.app.game == before and not screen.session.has_quit()
}

test "the question stays open as the terminal grows and shrinks" {
  var screen = started()
  _ = screen.resize((80, 23))
  _ = screen.press("q")
  expect screen.resize((80, 24)).contains("y quit   n keep playing")
  expect screen.resize((10, 2)).starts_with("Quit? y") and not screen.session.has_quit()
  _ = screen.press("y")
  expect screen.session.has_quit()
}

test "once the season is over, q in a small terminal quits at once" {
  var screen = started()
  screen.skip_to(season_ticks)
  expect screen.text().contains("Season 1 is over")
  _ = screen.press(each("", "n", "nq", "l", "lq", "lb", "\r"))  // The summary, or a page.
  _ = screen.resize((79, 24))
  _ = screen.press("q")
  expect screen.session.has_quit()
}

test "at any size, only q and then y ends a season that's being played" (inputs: List<Input>) {
  set_time_limit(120s)
  var screen = Screen {}, is_asking = false
  _ = screen.text()
  for input in inputs.first_items(40) {
    (before, was_asking) = (screen.app.game, is_asking)
    screen.receive(input)

    expect screen.session.has_quit() == (was_asking and input is :press(:yes))
    if screen.session.has_quit() { break }
    if input is :press(:quit) { is_asking = true }
    if input is :press(:no | :escape) { is_asking = false }
    expect (screen.app.page is :confirm_quit) == is_asking
    if was_asking { expect screen.app.game == before }
  }
}
