// How the game's events and amounts are put to the player.
import ./calendar
import ./game { Refusal }
import ./tenants { Notice }
import ./tower { max_floors }
import ./weather { Weather }

pub fn coins(amount: Int) -> Text { amount.with_noun("coin", "coins") }

pub fn seconds(period: F64) -> Text { "{period.to_fixed(2)} s" }

pub fn notice(given: Notice, season: Weather) -> Text {
  reason = "Storm {season.storms[given.storm].name} made us seasick. We're leaving."
  "{calendar.date(given.tick)}, floor {given.level + 1}: \"{reason}\""
}

pub fn refusal(reason: Refusal) -> Text {
  match reason {
    :season_over => "The season is over."
    :topped_out => "The tower is topped out at {max_floors} floors. Now keep them full!"
    :no_such_story => "That story hasn't been built."
    :fully_braced => "That story is as stiff as it gets. Pick another with ↑ and ↓."
    :short_by(amount) => "You're {coins(amount)} short. Rent is due on the 1st."
  }
}
