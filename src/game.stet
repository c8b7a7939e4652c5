// One season: two towers in the same weather, and the coins that build them.
import ./building { Building }

import ./calendar { Tick, season_ticks, ticks_per_day }
import ./floor { Floor }
import ./pendulum { Adjustment, Pendulum }
import ./sway { Motion }
import ./tower { Braces, Level, Tower, max_braces, max_floors }
import ./weather { Weather }

part game/arrivals, game/letting

const starting_coins = 30

pub type Work = add_floor | stiffen(Level)

pub type Refusal =
  | season_over
  | topped_out
  | too_late_to_let
  | no_such_story
  | fully_braced
  | short_by(Int)
  | no_new_floor
  | has_tenants(Level)
  | has_ghost_tenants(Level)

pub type Quote = costs(Int) | refused(Refusal)

// The two buildings share one `tower`, so the ghost has every floor and brace that the real one
// has.
pub type Game {
  pub readonly weather: Weather,
  pub readonly tower: Tower = Tower.new(),
  pub readonly pendulum: Pendulum = Pendulum {},
  pub readonly real: Building = Building {},
  pub readonly ghost: Building = Building {},
  pub readonly coins: Int = starting_coins,
  // One for each storm that has arrived, in order.
  pub readonly arrivals: List<Arrival> = [],
  ticks_played: Size = 0,
}
  claim @coins >= 0
  claim @real.tenants.floors.size == @tower.height()
  claim @ghost.tenants.floors.size == @tower.height()
  // Coins come only from rent, and all that's spent and not returned is standing in the tower.
  claim every pub method {
    @coins + list_price(@tower.braces) - @real.tenants.rent_paid
      == old @coins + list_price(old @tower.braces) - old @real.tenants.rent_paid
  }
  // No move makes a level's rent due again, even if its floor is taken back and bought again.
  claim every pub method except [tick] {
    every level in 0..max_floors {
      @real.tenants.last_month_paid(level) == (old @real.tenants).last_month_paid(level)
        and @ghost.tenants.last_month_paid(level) == (old @ghost.tenants).last_month_paid(level)
    }
  }
  // Only time ages a floor. No move renews its ten days, or cuts them short.
  claim every pub method except [tick] {
    every level in 0..min(@tower.height(), (old @tower).height()) {
      @tower.ticks_left_as_new(level) == (old @tower).ticks_left_as_new(level)
    }
  }
  // The log has a line for just the storms that have arrived.
  claim @arrivals.size <= 10
  claim every id, storm in @weather.storms {
    (id < @arrivals.size) == (storm.start <= @ticks_played)
  }
  // No storm is blamed before it arrives, except that the first answers for the opening calm.
  claim @real.tenants.blame_only_first(max(@arrivals.size, 1))
  claim @ghost.tenants.blame_only_first(max(@arrivals.size, 1))
  // No move changes a gust, the clock, either tower's sway, or the loads that it sways under.
  claim every pub method { identical(@weather, old @weather) }
  claim every pub method except [tick] { @ticks_played == old @ticks_played }
  claim every pub method except [tick] {
    identical(@real.sway, old @real.sway)
      and identical(@ghost.sway, old @ghost.sway)
      and identical(@tower.loads, old @tower.loads)
  }
  // Nor does any move change the log.
  claim every pub method except [tick] {
    @arrivals == old @arrivals
      and @real.worst_motions == old @real.worst_motions
      and @ghost.worst_motions == old @ghost.worst_motions
  }

pub fn Game.new(seed: Int) -> Game {
  claim result.coins == 30 and result.tower.braces == [0, 0, 0, 0, 0] and result.now() == 0
  claim identical(result.real, result.ghost)

  Game { weather: Weather.new(seed) }
}

pub fn Game.is_over(self) -> Bool { @ticks_played >= season_ticks }

// The clock stops at the season's last tick.
pub fn Game.now(self) -> Tick { min(@ticks_played, season_ticks - 1) }

pub fn Game.is_won(self) -> Bool {
  // It takes the whole season, all 16 floors, and tenants in every one of the player's own.
  claim result
    == (@ticks_played >= season_ticks
      and @tower.height() == 16
      and every home in @real.tenants.floors { home.lease is :occupied })

  @is_over() and @real.tenants.occupied_floors() == max_floors
}

pub fn Game.tick(edit self) {
  // Both towers get the season's wind for this tick, and differ only in the pendulum.
  claim if not (old self).is_over() {
    identical(@real, (old @real).after(old @tower, @pendulum, @weather, (old self).now()))
      and identical(@ghost, (old @ghost).after(old @tower, none, @weather, (old self).now()))
      and @ticks_played == old @ticks_played + 1
  }

  // The player gets all of the real tenants' rent, and none of the ghosts'.
  claim @coins - old @coins == @real.tenants.rent_paid - old @real.tenants.rent_paid

  // Time lets new work settle. It builds nothing, retunes nothing, and stops when the season ends.
  claim if not (old self).is_over() { identical(@tower, (old @tower).ticked()) }
  claim @tower.braces == old @tower.braces and @pendulum == old @pendulum
  claim if (old self).is_over() { identical(self, old self) }

  // A storm's line has the floors and the pendulum of the moment that it arrived, and keeps them.
  claim @arrivals == old @arrivals
    or @arrivals == old @arrivals + [Arrival { floors: @tower.height(), pendulum: @pendulum }]

  if @is_over() { return }
  rent_before = @real.tenants.rent_paid
  @real = @real.after(@tower, @pendulum, @weather, @now())
  @ghost = @ghost.after(@tower, none, @weather, @now())
  @coins += @real.tenants.rent_paid - rent_before
  @tower.tick()
  @ticks_played += 1
  if is_arriving(@weather, @arrivals.size, @ticks_played) {
    @arrivals.push(Arrival { floors: @tower.height(), pendulum: @pendulum })
  }
}

// `tick` in a form that a claim can call.
pub fn Game.ticked(self) -> Game {
  var next = self
  next.tick()
  next
}

pub fn Game.adjust(edit self, adjustment: Adjustment) {
  // Retuning is free, and leaves the tenants and the ghost alone.
  claim identical(self, Game { ..old self, pendulum: @pendulum })

  // It always works, and takes effect at once.
  claim never panics
  claim @pendulum == (old @pendulum).adjusted(adjustment)

  @pendulum.adjust(adjustment)
}

pub fn Game.quote(self, work: Work) -> Quote {
  // Work has a price whenever there's time and room for it. A floor's time runs out on May 22.
  claim (result is :costs(_))
    == (not @is_over() and match work {
      :add_floor => @tower.height() < 16 and @now() < (8 * 28 + 21) * ticks_per_day
      :stiffen(story) => story < @tower.height() and @tower.braces[story] < 3
    })

  // The sixth floor costs 40 and each after it 4 more. A story's braces cost 5, 8 and 11.
  claim if result is :costs(price) {
    match work {
      :add_floor => price == 40 + 4 * (@tower.height() + 1 - 6)
      :stiffen(story) => price == [5, 8, 11][@tower.braces[story]]
    }
  }

  if @is_over() { return :refused(:season_over) }
  match work {
    :add_floor if @tower.height() == max_floors => :refused(:topped_out)
    :add_floor if @is_too_late_to_let(Floor.just_built()) => :refused(:too_late_to_let)
    :add_floor => :costs(floor_price(@tower.height()))
    :stiffen(level) if level >= @tower.height() => :refused(:no_such_story)
    :stiffen(level) if @tower.braces[level] == max_braces => :refused(:fully_braced)
    :stiffen(level) => :costs(brace_price(@tower.braces[level]))
  }
}

fn floor_price(level: Level) -> Int { 20 + 4 * level }

fn brace_price(braces_before: Size) -> Int { 5 + 3 * braces_before }

pub fn Game.buy(edit self, work: Work) {
  claim never panics
  claim succeeds == ((old self).quote(work) is :costs(price) and price <= old @coins)
  claim if succeeds {
    (old self).quote(work) is :costs(price) and @coins == old @coins - price
  }

  claim if fails { identical(self, old self) }

  // Nothing is free, and building never earns coins.
  claim if succeeds { @coins < old @coins }

  // Nobody pays for a floor whose wait for tenants would outlast the season.
  claim if succeeds and work is :add_floor {
    @real.tenants.floors[old @tower.height()].lease is :vacant(wait)
      and @ticks_played + wait < season_ticks
  }

  // Building evicts nobody, and doesn't make anyone's rent due again.
  claim every story, home in old @real.tenants.floors { @real.tenants.floors[story] == home }

  // Each tower gains an empty floor if one was bought. Nothing else about its tenants changes.
  spec has_new_floor = succeeds and work is :add_floor
  claim @real.tenants.is_extension_of(old @real.tenants, has_new_floor)
  claim @ghost.tenants.is_extension_of(old @ghost.tenants, has_new_floor)
  claim @pendulum == old @pendulum

  // A floor's ten days start now.
  claim if has_new_floor {
    @tower.ticks_left_as_new(old @tower.height()) == 10 * ticks_per_day
  }

  // The player gets what was paid for, and no more.
  claim if succeeds and work is :add_floor { @tower.braces == old @tower.braces + [0] }
  claim if succeeds and work is :stiffen(story) {
    @tower.braces[story] == (old @tower.braces)[story] + 1
      and @tower.height() == (old @tower).height()
      and every other, braces in old @tower.braces {
        other == story or @tower.braces[other] == braces
      }
  }

  cost = match @quote(work) {
    :costs(coins) => coins
    :refused(reason) => fail reason
  }

  if cost > @coins { fail Refusal.short_by(cost - @coins) }
  @coins -= cost
  match work {
    :add_floor => {
      @tower.add_floor()
      @real.tenants.add_floor()
      @ghost.tenants.add_floor()
    }
    :stiffen(level) => @tower.stiffen(level)
  }
}

// Takes the top floor and its braces off both towers, and returns the coins that it gives back.
pub fn Game.take_back(edit self) -> Int {
  spec kept = old @tower.height() - 1

  // It works on just a floor that was bought less than ten days ago, and is empty in both towers.
  claim succeeds
    == (not (old self).is_over()
      and kept >= 5
      and (old @tower).ticks_left_as_new(kept) > 0
      and (old @real.tenants.floors)[kept].lease is :vacant(_)
      and (old @ghost.tenants.floors)[kept].lease is :vacant(_))
  claim if fails { identical(self, old self) }

  // The player gets the price of that floor and its braces, and they're gone.
  claim if succeeds {
    result == 40 + 4 * (kept + 1 - 6) + [0, 5, 5 + 8, 5 + 8 + 11][(old @tower.braces)[kept]]
      and @coins == old @coins + result
      and @tower.braces == (old @tower.braces)[..kept]
  }

  // Nobody is turned out, and no rent or notice is lost.
  claim @real.keeps_everyone_in(old @real) and @ghost.keeps_everyone_in(old @ghost)
  claim @pendulum == old @pendulum

  if @is_over() { fail Refusal.season_over }
  top = @tower.height() - 1
  if not @tower.is_new(top) { fail Refusal.no_new_floor }

  // A floor can be let before it's ten days old, and only its motion may drive tenants out.
  if @real.tenants.floors[top].is_occupied() { fail Refusal.has_tenants(top) }
  if @ghost.tenants.floors[top].is_occupied() { fail Refusal.has_ghost_tenants(top) }

  var refund = floor_price(top)
  for braces_before in 0..@tower.braces[top] { refund += brace_price(braces_before) }
  @coins += refund
  @tower.remove_floor()
  @real.tenants.remove_floor()
  @ghost.tenants.remove_floor()
  refund
}

// A floor that's taken back before the clock moves leaves no trace, and nor do its braces.
pub fn taking_back_undoes_buying(game: Game, braces: Braces) -> ProofOnly<Bool> {
  claim succeeds and result

  var slipped = game
  slipped.buy(:add_floor) catch _ { return proof_only(true) }
  story = Work.stiffen(game.tower.height())
  if braces >= 1 {
    slipped.buy(story) catch _ {}
  }

  if braces >= 2 {
    slipped.buy(story) catch _ {}
  }

  if braces >= 3 {
    slipped.buy(story) catch _ {}
  }

  _ = slipped.take_back()
  proof_only(identical(slipped, game))
}

// What a tower with these braces costs, at 20 + 4 * level for each floor. That counts the first
// five too, which makes no difference to a change in the total.
spec fn list_price(braces: [Braces]) -> Int {
  20 * braces.size
    + 2 * braces.size * (braces.size - 1)
    + braces.sum(count => [0, 5, 5 + 8, 5 + 8 + 11][count])
}
