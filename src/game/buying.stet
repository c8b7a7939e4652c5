// What floors and braces cost, and buying them.
part of game

pub type Work = add_floor | stiffen(Level)
pub type Quote = costs(Int) | refused(Refusal)

pub fn Game.quote(self, work: Work) -> Quote {
  // Work has a price whenever there's time and room for it. A floor's time runs out on May 22.
  claim (result is :costs(_))
    == (not @is_over() and match work {
      :add_floor => @tower.height() < 16 and @now() < (8 * 28 + 21) * ticks_per_day
      :stiffen(story) => story < @tower.height() and @tower.braces[story] < 3
    })

  // The sixth floor costs 40 and each after it 4 more. A story's braces cost 5, 8 and 11.
  claim if result is :costs(price) {
    match work {
      :add_floor => price == 40 + 4 * (@tower.height() + 1 - 6)
      :stiffen(story) => price == [5, 8, 11][@tower.braces[story]]
    }
  }

  if @is_over() { return :refused(:season_over) }
  match work {
    :add_floor if @tower.height() == max_floors => :refused(:topped_out)
    :add_floor if @is_too_late_to_let(Floor.just_built()) => :refused(:too_late_to_let)
    :add_floor => :costs(floor_price(@tower.height()))
    :stiffen(level) if level >= @tower.height() => :refused(:no_such_story)
    :stiffen(level) if @tower.braces[level] == max_braces => :refused(:fully_braced)
    :stiffen(level) => :costs(brace_price(@tower.braces[level]))
  }
}

fn floor_price(level: Level) -> Int { 20 + 4 * level }

fn brace_price(braces_before: Size) -> Int { 5 + 3 * braces_before }

pub fn Game.buy(edit self, work: Work) {
  claim never panics
  claim succeeds == ((old self).quote(work) is :costs(price) and price <= old @coins)
  claim if fails { identical(self, old self) }

  // The player pays the price, which is never nothing, and gets that work and no more.
  claim if succeeds {
    (old self).quote(work) is :costs(price) and price > 0 and @coins == old @coins - price
  }

  claim if succeeds { @has_gained_just(work, old self) }

  cost = match @quote(work) {
    :costs(coins) => coins
    :refused(reason) => fail reason
  }

  if cost > @coins { fail Refusal.short_by(cost - @coins) }
  @coins -= cost
  match work {
    :add_floor => {
      @tower.add_floor()
      @real.tenants.add_floor()
      @ghost.tenants.add_floor()
    }
    :stiffen(level) => @tower.stiffen(level)
  }
}

// The rest of this file is only for the claims.

// This is the `earlier` game with the work done. Both towers gain an empty floor if that was the
// work, and nothing else about their tenants changes, so building evicts nobody.
spec fn Game.has_gained_just(self, work: Work, earlier: Game) -> Bool {
  @real.tenants.is_extension_of(earlier.real.tenants, work is :add_floor)
    and @ghost.tenants.is_extension_of(earlier.ghost.tenants, work is :add_floor)
    and @pendulum == earlier.pendulum
    and match work {
      :add_floor => @has_new_floor_on(earlier.tower)
      :stiffen(story) => @has_new_brace_on(earlier.tower, story)
    }
}

// The floor is bare, its ten days start now, and its wait for tenants doesn't outlast the season.
spec fn Game.has_new_floor_on(self, earlier: Tower) -> Bool {
  @tower.braces == earlier.braces + [0]
    and @tower.ticks_left_as_new(earlier.height()) == 10 * ticks_per_day
    and @real.tenants.floors[earlier.height()].lease is :vacant(wait)
    and @ticks_played + wait < season_ticks
}

spec fn Game.has_new_brace_on(self, earlier: Tower, story: Level) -> Bool {
  story < @tower.height() == earlier.height() and every level, braces in earlier.braces {
    @tower.braces[level] == braces + if level == story { 1 } else { 0 }
  }
}

// What a tower with these braces costs, at 20 + 4 * level for each floor. That counts the first
// five too, which makes no difference to a change in the total.
spec fn list_price(braces: [Braces]) -> Int {
  20 * braces.size
    + 2 * braces.size * (braces.size - 1)
    + braces.sum(count => [0, 5, 5 + 8, 5 + 8 + 11][count])
}
