// One season: two towers in the same weather, and the coins that build them.
import ./building { Building }
import ./calendar { Tick, season_ticks, ticks_per_day }
import ./floor { Floor }
import ./pendulum { Adjustment, Pendulum }
import ./sway { Motion }
import ./tower { Braces, Level, Tower, max_braces, max_floors }
import ./weather { Weather }

part game/arrivals, game/buying, game/letting, game/taking_back

const starting_coins = 30

// Why a purchase or taking back a floor didn't go through.
pub type Refusal =
  | season_over
  | topped_out
  | too_late_to_let
  | no_such_story
  | fully_braced
  | short_by(Int)
  | no_new_floor
  | has_tenants(Level)
  | has_ghost_tenants(Level)

// The two buildings share one `tower`, so the ghost has every floor and brace that the real one
// has.
pub type Game {
  pub readonly weather: Weather,
  pub readonly tower: Tower = Tower.new(),
  pub readonly pendulum: Pendulum = Pendulum {},
  pub readonly real: Building = Building {},
  pub readonly ghost: Building = Building {},
  pub readonly coins: Int = starting_coins,
  // One for each storm that has arrived, in order.
  pub readonly arrivals: List<Arrival> = [],
  ticks_played: Size = 0,
}
  claim @coins >= 0
  claim @real.tenants.floors.size == @tower.height()
  claim @ghost.tenants.floors.size == @tower.height()
  // Coins come only from rent, and all that's spent and not returned is standing in the tower.
  claim every pub method {
    @coins + list_price(@tower.braces) - @real.tenants.rent_paid
      == old @coins + list_price(old @tower.braces) - old @real.tenants.rent_paid
  }
  // No move makes a level's rent due again, even if its floor is taken back and bought again.
  claim every pub method except [tick] {
    every level in 0..max_floors {
      @real.tenants.last_month_paid(level) == (old @real.tenants).last_month_paid(level)
        and @ghost.tenants.last_month_paid(level) == (old @ghost.tenants).last_month_paid(level)
    }
  }
  // Only time ages a floor. No move renews its ten days, or cuts them short.
  claim every pub method except [tick] {
    every level in 0..min(@tower.height(), (old @tower).height()) {
      @tower.ticks_left_as_new(level) == (old @tower).ticks_left_as_new(level)
    }
  }
  // The log has a line for just the storms that have arrived.
  claim @arrivals.size <= 10
  claim every id, storm in @weather.storms {
    (id < @arrivals.size) == (storm.start <= @ticks_played)
  }
  // No storm is blamed before it arrives, except that the first answers for the opening calm.
  claim @real.tenants.blame_only_first(max(@arrivals.size, 1))
  claim @ghost.tenants.blame_only_first(max(@arrivals.size, 1))
  // No move changes a gust, the clock, either tower's sway, or the loads that it sways under.
  claim every pub method { identical(@weather, old @weather) }
  claim every pub method except [tick] { @ticks_played == old @ticks_played }
  claim every pub method except [tick] {
    identical(@real.sway, old @real.sway)
      and identical(@ghost.sway, old @ghost.sway)
      and identical(@tower.loads, old @tower.loads)
  }
  // Nor does any move change the log.
  claim every pub method except [tick] {
    @arrivals == old @arrivals
      and @real.worst_motions == old @real.worst_motions
      and @ghost.worst_motions == old @ghost.worst_motions
  }

pub fn Game.new(seed: Int) -> Game {
  claim result.coins == 30 and result.tower.braces == [0, 0, 0, 0, 0] and result.now() == 0
  claim identical(result.real, result.ghost)

  Game { weather: Weather.new(seed) }
}

pub fn Game.is_over(self) -> Bool { @ticks_played >= season_ticks }

// The clock stops at the season's last tick.
pub fn Game.now(self) -> Tick { min(@ticks_played, season_ticks - 1) }

pub fn Game.is_won(self) -> Bool {
  // It takes the whole season, all 16 floors, and tenants in every one of the player's own.
  claim result
    == (@ticks_played >= season_ticks
      and @tower.height() == 16
      and every home in @real.tenants.floors { home.lease is :occupied })

  @is_over() and @real.tenants.occupied_floors() == max_floors
}

pub fn Game.tick(edit self) {
  // Both towers get the season's wind for this tick, and differ only in the pendulum.
  claim if not (old self).is_over() {
    identical(@real, (old @real).after(old @tower, @pendulum, @weather, (old self).now()))
      and identical(@ghost, (old @ghost).after(old @tower, none, @weather, (old self).now()))
      and @ticks_played == old @ticks_played + 1
  }

  // The player gets all of the real tenants' rent, and none of the ghosts'.
  claim @coins - old @coins == @real.tenants.rent_paid - old @real.tenants.rent_paid

  // Time lets new work settle. It builds nothing, retunes nothing, and stops when the season ends.
  claim if not (old self).is_over() { identical(@tower, (old @tower).ticked()) }
  claim @tower.braces == old @tower.braces and @pendulum == old @pendulum
  claim if (old self).is_over() { identical(self, old self) }

  // A storm's line has the floors and the pendulum of the moment that it arrived, and keeps them.
  claim @arrivals == old @arrivals
    or @arrivals == old @arrivals + [Arrival { floors: @tower.height(), pendulum: @pendulum }]

  if @is_over() { return }
  rent_before = @real.tenants.rent_paid
  @real = @real.after(@tower, @pendulum, @weather, @now())
  @ghost = @ghost.after(@tower, none, @weather, @now())
  @coins += @real.tenants.rent_paid - rent_before
  @tower.tick()
  @ticks_played += 1
  if is_arriving(@weather, @arrivals.size, @ticks_played) {
    @arrivals.push(Arrival { floors: @tower.height(), pendulum: @pendulum })
  }
}

// `tick` in a form that a claim can call.
pub fn Game.ticked(self) -> Game {
  var next = self
  next.tick()
  next
}

pub fn Game.adjust(edit self, adjustment: Adjustment) {
  // Retuning is free, and leaves the tenants and the ghost alone.
  claim identical(self, Game { ..old self, pendulum: @pendulum })

  // It always works, and takes effect at once.
  claim never panics
  claim @pendulum == (old @pendulum).adjusted(adjustment)

  @pendulum.adjust(adjustment)
}
