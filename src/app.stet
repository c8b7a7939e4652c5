// The state of the interface around a game. It knows nothing of keys or the screen.
import ./chances { Chances }
import ./game { Game, Work }
import ./news { Event, News, is_fresh }
import ./tower { Level }
import ./weather { StormId }

const fast_forward_ticks = 4

// `was_refused` is set once the player has tried to go back with no chances left.
pub data OpenLog { picked: StormId, was_refused: Bool = false }

// The clock stops while a page is open.
pub type Page =
  | help
  | notices
  | log(OpenLog)
  | confirm_going_back(StormId)
  | confirm_next_season
  | confirm_quit
  | summary

pub data App {
  seed: u32,
  game: Game,
  chances: Chances = Chances.new(),
  selected: Level = 0,
  is_paused: Bool = false,
  is_fast: Bool = false,
  news: News? = none,
  page: Page? = :help,
}

pub fn App.new(seed: u32) -> App { App { seed, game: Game.new(seed) } }

pub fn App.next_season(self) -> App { App { ..App.new(@seed +% 1), page: none } }

pub fn App.same_season(self) -> App { App { ..App.new(@seed), page: none } }

// Starts the next season, but asks first if this one could still be saved.
pub fn App.leave_summary(edit self) {
  claim if not (old @game).is_won() and (old @chances).left() > 0 {
    identical(self, App { ..old self, page: :confirm_next_season })
  } else {
    @seed == old @seed +% 1 and @game.now() == 0 and @page is none
  }

  if @game.is_won() or @chances.left() == 0 {
    self = @next_season()
  } else {
    @page = :confirm_next_season
  }
}

pub fn App.close_page(edit self) {
  @page = if @game.is_over() { :summary } else { none }
}

pub fn App.open_log(edit self) {
  @page = :log(OpenLog { picked: max(@game.arrivals.size - 1, 0) })
}

pub fn App.pick_earlier_storm(edit self) {
  if edit @page is some(:log(log)) and log.picked > 0 { log.picked -= 1 }
}

pub fn App.pick_later_storm(edit self) {
  if edit @page is some(:log(log)) and log.picked + 1 < @game.arrivals.size { log.picked += 1 }
}

pub fn App.ask_to_go_back(edit self, storm: StormId) {
  if @chances.left() == 0 {
    @page = :log(OpenLog { picked: storm, was_refused: true })
  } else if storm < @game.arrivals.size {
    @page = :confirm_going_back(storm)
  }
}

pub fn App.go_back(edit self, storm: StormId) {
  @chances.go_back(edit @game, storm)
  @selected = min(@selected, @game.tower.height() - 1)
  @is_paused = true
  @is_fast = false
  @page = none
  @announce(:went_back(@game.now(), @chances.left()))
}

// Moves the game on by one beat of the screen's timer.
pub fn App.advance(edit self) {
  rent_before = @game.real.tenants.rent_paid
  notices_before = @game.real.tenants.notices.size
  for _ in 0..(if @is_fast { fast_forward_ticks } else { 1 }) { @chances.tick(edit @game) }

  if @game.is_over() { @page = :summary }
  if @tenants_news(rent_before, notices_before) is some(event) { @announce(event) }
}

// What's worth telling of the player's tenants, since their totals were these.
fn App.tenants_news(self, rent_before: Int, notices_before: Size) -> Event? {
  roll = @game.real.tenants
  if roll.notices.last() is some(notice) {
    if roll.notices.size > notices_before { return :notice(notice) }

    // Late rent comes in just after a storm, and mustn't push a notice off the screen unread.
    if is_fresh(notice.tick, @game.now()) { return none }
  }

  if roll.rent_paid > rent_before { :rent(roll.rent_paid - rent_before) } else { none }
}

pub fn App.buy(edit self, work: Work) {
  @game.buy(work) catch reason { return @announce(:refused(reason)) }

  period = @game.tower.rhythm().period
  @announce(match work {
    :add_floor => :built(@game.tower.height() - 1, period)
    :stiffen(level) => :stiffened(level, period)
  })
}

pub fn App.take_back(edit self) {
  top = @game.tower.height() - 1
  refund = @game.take_back() catch reason { return @announce(:refused(reason)) }
  @selected = min(@selected, @game.tower.height() - 1)
  @announce(:took_back(top, refund))
}

pub fn App.select_above(edit self) {
  if @selected + 1 < @game.tower.height() { @selected += 1 }
}

pub fn App.select_below(edit self) {
  if @selected > 0 { @selected -= 1 }
}

// What the news line shows now.
pub fn App.headline(self) -> Event? {
  if @news is some(latest) and is_fresh(latest.since, @game.now()) { latest.event } else { none }
}

fn App.announce(edit self, event: Event) { @news = News { event, since: @game.now() } }
