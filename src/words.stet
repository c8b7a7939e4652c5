// How the game's events and amounts are put to the player.
import ./calendar
import ./floor { Floor }
import ./game { Game, Refusal }
import ./news { Event }
import ./pendulum { Adjustment, Pendulum }
import ./recorder { comfort_limit }
import ./sway { Motion }
import ./tenants { Notice }
import ./tower { max_floors }
import ./weather { Weather }

pub fn coins(amount: Int) -> Text { amount.with_noun("coin", "coins") }

pub fn days(ticks: Int) -> Text {
  ticks.ceil_div(calendar.ticks_per_day).with_noun("day", "days")
}

pub fn seconds(period: F64) -> Text { "{period.to_fixed(2)} s" }

pub fn cable(weight: Pendulum) -> Text { "{weight.meters().to_fixed(2)} m" }

// As a share of the limit, rounded down.
pub fn percent(motion: Motion) -> Text { "{motion * 100 / comfort_limit}%" }

pub fn chances_left(count: Int) -> Text {
  if count == 0 { return "No second chances left." }
  "{count.with_noun("second chance", "second chances")} left."
}

pub fn notice(given: Notice, season: Weather) -> Text {
  reason = "Storm {season.storms[given.storm].name} made us seasick. We're leaving."
  "{calendar.date(given.tick)}, floor {given.level + 1}: \"{reason}\""
}

pub fn news(event: Event, season: Game) -> Text {
  match event {
    :built(level, period) =>
      "Floor {level + 1} is up. The tower's rhythm slows to {seconds(period)}."
    :stiffened(level, period) =>
      "Story {level + 1} is stiffer. The tower's rhythm quickens to {seconds(period)}."
    :took_back(level, refund) => "Floor {level + 1} is taken back. You get {coins(refund)}."
    :refused(reason) => refusal(reason, season.now())
    :went_back(tick, chances) => "Back to {calendar.date(tick)}. {chances_left(chances)}"
    :rent(amount) => "Rent comes in: {coins(amount)}."
    :notice(given) => notice(given, season.weather)
  }
}

fn refusal(reason: Refusal, now: calendar.Tick) -> Text {
  match reason {
    :season_over => "The season is over."
    :topped_out => "The tower is topped out at {max_floors} floors. Now keep them full!"
    :too_late_to_let => "It's too late to let a new floor this season."
    :no_such_story => "That story hasn't been built."
    :fully_braced => "That story is as stiff as it gets. Pick another with ↑ and ↓."
    :short_by(amount) if calendar.is_last_month(now) => "You're {coins(amount)} short."
    :short_by(amount) => "You're {coins(amount)} short. Rent is due on the 1st."
    :no_new_floor => "There's no new floor to take back."
    :has_tenants(level) => "Floor {level + 1} has tenants, so it can't be taken back."
    :has_ghost_tenants(level) =>
      "Floor {level + 1} has tenants in the ghost tower, so it can't be taken back."
  }
}

pub table advice(adjustment: Adjustment?) -> Str {
  some(:lengthen) => "Swings too fast: lengthen it →"
  some(:shorten)  => "Swings too slowly: shorten it ←"
  some(:tighten)  => "The brake is too loose: press +"
  some(:loosen)   => "The brake is too tight: press -"
  none            => "In tune"
}

pub fn tenancy(home: Floor, season: Game) -> Text {
  if season.is_too_late_to_let(home) { return "Too late to let" }
  match (home.lease, home.recorder.feeling()) {
    (:occupied, :steady) => "Steady"
    (:occupied, :queasy) => "Queasy"
    (:occupied, :seasick) => "Seasick!"
    (:vacant(0), :steady) => "To let today"
    (:vacant(0), _) => "Too shaky to let"
    (:vacant(ticks_left), _) => "To let in {days(ticks_left)}"
  }
}

pub fn rent_state(home: Floor, now: calendar.Tick) -> Str {
  if home.has_paid(calendar.month(now)) { return ", paid" }
  if home.is_occupied() and not home.recorder.is_steady() { ", held back" } else { "" }
}
