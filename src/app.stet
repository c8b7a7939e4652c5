// The state of the interface around a game. It knows nothing of keys or the screen.
import ./calendar { ticks_per_day }
import ./chances { Chances }
import ./game { Game, Refusal, Work }
import ./tower { Level }
import ./weather { StormId }
import ./words

const news_ticks = 5 * ticks_per_day
const fast_forward_ticks = 4

pub data News { text: Text, is_bad: Bool, until: Int, refusal: Refusal? = none }

// `was_refused` is set once the player has tried to go back with no chances left.
pub data OpenLog { picked: StormId, was_refused: Bool = false }

// The clock stops while a page is open.
pub type Page =
  | help
  | notices
  | log(OpenLog)
  | confirm_going_back(StormId)
  | confirm_next_season
  | confirm_quit
  | summary

pub data App {
  seed: u32,
  game: Game,
  chances: Chances = Chances.new(),
  selected: Level = 0,
  is_paused: Bool = false,
  is_fast: Bool = false,
  news: News? = none,
  page: Page? = :help,
}

pub fn App.new(seed: u32) -> App { App { seed, game: Game.new(seed) } }

pub fn App.next_season(self) -> App { App { ..App.new(@seed +% 1), page: none } }

pub fn App.same_season(self) -> App { App { ..App.new(@seed), page: none } }

// Starts the next season, but asks first if this one could still be saved.
pub fn App.leave_summary(edit self) {
  claim if not (old @game).is_won() and (old @chances).left() > 0 {
    identical(self, App { ..old self, page: :confirm_next_season })
  } else {
    @seed == old @seed +% 1 and @game.now() == 0 and @page is none
  }

  if @game.is_won() or @chances.left() == 0 {
    self = @next_season()
  } else {
    @page = :confirm_next_season
  }
}

pub fn App.close_page(edit self) {
  @page = if @game.is_over() { :summary } else { none }
}

pub fn App.open_log(edit self) {
  @page = :log(OpenLog { picked: max(@game.arrivals.size - 1, 0) })
}

pub fn App.pick_earlier_storm(edit self) {
  if edit @page is some(:log(log)) and log.picked > 0 { log.picked -= 1 }
}

pub fn App.pick_later_storm(edit self) {
  if edit @page is some(:log(log)) and log.picked + 1 < @game.arrivals.size { log.picked += 1 }
}

pub fn App.ask_to_go_back(edit self, storm: StormId) {
  if @chances.left() == 0 {
    @page = :log(OpenLog { picked: storm, was_refused: true })
  } else if storm < @game.arrivals.size {
    @page = :confirm_going_back(storm)
  }
}

pub fn App.go_back(edit self, storm: StormId) {
  @chances.go_back(edit @game, storm)
  @selected = min(@selected, @game.tower.height() - 1)
  @is_paused = true
  @is_fast = false
  @page = none
  @announce("Back to {calendar.date(@game.now())}. {words.chances_left(@chances.left())}")
}

// Moves the game on by one beat of the screen's timer.
pub fn App.advance(edit self) {
  rent_before = @game.real.tenants.rent_paid
  notices_before = @game.real.tenants.notices.size
  for _ in 0..(if @is_fast { fast_forward_ticks } else { 1 }) { @chances.tick(edit @game) }

  if @game.is_over() { @page = :summary }
  if @news is some(shown) and @game.now() >= shown.until { @news = none }

  // A refusal from the end of April mustn't go on promising a rent day in May.
  if edit @news is some(shown) and shown.refusal is some(reason) {
    shown.text = words.refusal(reason, @game.now())
  }

  rent = @game.real.tenants.rent_paid - rent_before
  if @game.real.tenants.notices[notices_before..].last() is some(notice) {
    @announce(words.notice(notice, @game.weather), is_bad: true)
  } else if rent > 0 and not @has_fresh_notice() {
    @announce("Rent comes in: {words.coins(rent)}.")
  }
}

// Late rent comes in just after a storm, and mustn't push a notice off the screen unread.
fn App.has_fresh_notice(self) -> Bool {
  @game.real.tenants.notices.last() is some(notice) and @game.now() < notice.tick + news_ticks
}

pub fn App.buy(edit self, work: Work) {
  @game.buy(work) catch reason { return @refuse(reason) }

  period = words.seconds(@game.tower.rhythm().period)
  @announce(match work {
    :add_floor => "Floor {@game.tower.height()} is up. The tower's rhythm slows to {period}."
    :stiffen(level) => "Story {level + 1} is stiffer. The tower's rhythm quickens to {period}."
  })
}

pub fn App.take_back(edit self) {
  number = @game.tower.height()
  refund = @game.take_back() catch reason { return @refuse(reason) }
  @selected = min(@selected, @game.tower.height() - 1)
  @announce("Floor {number} is taken back. You get {words.coins(refund)}.")
}

pub fn App.select_above(edit self) {
  if @selected + 1 < @game.tower.height() { @selected += 1 }
}

pub fn App.select_below(edit self) {
  if @selected > 0 { @selected -= 1 }
}

fn App.refuse(edit self, reason: Refusal) {
  @announce(words.refusal(reason, @game.now()), is_bad: true, refusal: reason)
}

fn App.announce(edit self, take text: Text, is_bad: Bool = false, refusal: Refusal? = none) {
  @news = News { text, is_bad, until: @game.now() + news_ticks, refusal }
}
