// The state of the interface around a game. It knows nothing of keys or the screen.
import ./calendar { ticks_per_day }
import ./game { Game, Work }
import ./tower { Level }
import ./words

const news_ticks = 5 * ticks_per_day
const fast_forward_ticks = 4

pub data News { text: Text, is_bad: Bool, until: Int }

pub data App {
  seed: u32,
  game: Game,
  selected: Level = 0,
  is_paused: Bool = false,
  is_fast: Bool = false,
  news: News? = none,
}

pub fn App.new(seed: u32) -> App { App { seed, game: Game.new(seed) } }

// Moves the game on by one beat of the screen's timer.
pub fn App.advance(edit self) {
  rent_before = @game.real.tenants.rent_paid
  notices_before = @game.real.tenants.notices.size
  for _ in 0..(if @is_fast { fast_forward_ticks } else { 1 }) { @game.tick() }

  if @news is some(shown) and @game.now() >= shown.until { @news = none }
  rent = @game.real.tenants.rent_paid - rent_before
  if @game.real.tenants.notices[notices_before..].last() is some(notice) {
    @announce(words.notice(notice, @game.weather), is_bad: true)
  } else if rent > 0 {
    @announce("Rent comes in: {words.coins(rent)}.")
  }
}

pub fn App.buy(edit self, work: Work) {
  @game.buy(work) catch reason { return @announce(words.refusal(reason), is_bad: true) }
  period = words.seconds(@game.tower.rhythm().period)
  @announce(match work {
    :add_floor => "Floor {@game.tower.height()} is up. The tower's rhythm slows to {period}."
    :stiffen(level) => "Story {level + 1} is stiffer. The tower's rhythm quickens to {period}."
  })
}

pub fn App.select_above(edit self) {
  if @selected + 1 < @game.tower.height() { @selected += 1 }
}

pub fn App.select_below(edit self) {
  if @selected > 0 { @selected -= 1 }
}

fn App.announce(edit self, take text: Text, is_bad: Bool = false) {
  @news = News { text, is_bad, until: @game.now() + news_ticks }
}
