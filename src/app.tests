// What the news line says, and for how long.
import ./calendar { ticks_per_day }
import ./helpers { moment, neglect }
import ./screen { paused_at, started, up }
import ./words

// The words on the news line, if any, without drawing the screen.
fn App.news_text(self) -> Text? { @headline().map(event => words.news(event, @game)) }

// Returns whether the news says that the player is short, and checks how it goes on.
fn check_shortfall(app: App) -> Bool {
  (_, some(rest)) = (app.news_text() else "").cut_text(" short.") else return false
  is_may = calendar.date(app.game.now()).starts_with("May")
  expect rest == if is_may { "" } else { " Rent is due on the 1st." }
  true
}

// Rent and notices

test "rent comes in, and buys a floor" {
  var screen = started()
  expect screen.press("a").contains("You're 10 coins short.")
  expect screen.wait(1).contains("Rent comes in: 35 coins.")
  expect screen.press("a").contains("Floor 6 is up.")
  expect screen.text().contains("5/6 occupied    25 coins")
  expect not screen.wait(5 * ticks_per_day).contains("Floor 6 is up.")
}

test "a notice on the screen names the floor and the storm that emptied it" {
  var screen = started()
  screen.neglect_until(notices: 1)
  expect not screen.app.game.real.tenants.floors[8].is_occupied()
  expect screen.text().contains("Storm Cosmo          1 day to go")
  expect screen.text().contains("Floor 9 blames Cosmo")
  expect screen.text().contains(`Nov 19, floor 9: "Storm Cosmo made us seasick. We're leaving."`)
}

test "queasy tenants leave, with a notice, if a month ends with their rent held back" {
  var screen = started(seed: 115)
  _ = screen.press("-".repeat(6))
  for date in ["Sep 2", "Oct 2", "Nov 2"] {
    screen.skip_to(moment(date))
    _ = screen.press("a")
  }

  screen.skip_to(moment("Mar 1") - 1)
  _ = screen.press(up.repeat(5))
  expect screen.has_line("Feb 28 6/8 occupied 215 coins")
  expect screen.has_line("Queasy Rent 10, held back")
  _ = screen.wait(1)
  expect screen.has_line("Mar 1 5/8 occupied 215 coins") and screen.has_line("To let in 40 days")
  expect screen.news() == `Feb 28, floor 6: "Storm Gustav made us seasick. We're leaving."`
}

test "late rent doesn't push a notice off the screen" {
  var screen = started()
  screen.neglect_until(notices: each(1..=15))
  for _ in 0..4 * ticks_per_day {
    screen.app.advance()
    expect screen.app.news_text() is some(text) and text.contains("We're leaving.")
  }
}

test "the news tells of the player's own rent and notices, and never the ghost's" {
  var app = App { ..App.new(1), page: none, is_fast: each(false, true) }
  var ghost_only_rents = 0
  while not app.game.is_over() {
    app.news = none
    before = app.game
    neglect(edit app, 1)

    earned = app.game.real.tenants.rent_paid - before.real.tenants.rent_paid
    latest = app.game.real.tenants.notices.last()
    if latest is some(notice) and latest != before.real.tenants.notices.last() {
      expect app.news_text() == words.notice(notice, app.game.weather)
    } else if earned == 0 {
      expect app.news is none
      if app.game.ghost.tenants.rent_paid > before.ghost.tenants.rent_paid { ghost_only_rents += 1 }
    } else if latest is some(notice) and app.game.now() < notice.tick + 5 * ticks_per_day {
      expect app.news is none
    } else {
      expect app.news_text() == "Rent comes in: {earned} coins."
    }
  }

  expect ghost_only_rents > 0
}

// Refusals

test "a refused key says why, and costs nothing" {
  var screen = started()
  expect screen.press("sss").contains("Story 1 is stiffer.")
  before = screen.app.game
  expect screen.press("s").contains("That story is as stiff as it gets.")
  expect screen.press("a").contains("You're 34 coins short.")
  expect screen.app.game == before
}

test "a player who's short is told of rent day in April, but not in May" {
  (date, coins, news) = each(
    ("Apr 10", 10, "You're 54 coins short. Rent is due on the 1st."),
    ("May 10", 45, "You're 19 coins short."),
  )
  var screen = paused_at(moment(date))
  _ = screen.press("a".repeat(7))
  expect screen.has_line("{date} 5/11 occupied {coins} coins") and screen.news() == news
}

test "the news promises a rent day just while there's one to come" {
  set_time_limit(120s)
  var refused = Set<(Bool, Bool)>()
  (is_fast, ticks_between_sprees) = (each(false, true), each(1, 100))
  for seed in 1..=5 {
    var app = App { ..App.new(u32(seed)), page: none, is_fast }
    while not app.game.is_over() {
      if app.game.now() % ticks_between_sprees == 0 {
        // If bracing began sooner, there'd be no braces left to buy in May.
        stories = if app.game.now() < moment("Mar 1") { 0 } else { app.game.tower.height() }
        for work in List.filled_by(stories, level => Work.stiffen(level)) + [:add_floor] {
          app.buy(work)
          if check_shortfall(app) {
            refused.add((work is :add_floor, app.game.now() >= moment("May 1")))
          }
        }
      }

      app.advance()
      _ = check_shortfall(app)  // News stays up for days, so April's can last into May.
    }
  }

  expect refused.size == 4  // Floors and braces were both refused, before May and in it.
}
