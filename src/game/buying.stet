// What floors and braces cost, and buying them.
part of game

pub type Work = add_floor | stiffen(Level)
pub type Quote = costs(Int) | refused(Refusal)

pub fn Game.quote(self, work: Work) -> Quote {
  // Work has a price whenever there's time and room for it. A floor's time runs out on May 22.
  claim (result is :costs(_))
    == (not @is_over() and match work {
      :add_floor => @tower.height() < 16 and @now() < (8 * 28 + 21) * ticks_per_day
      :stiffen(story) => story < @tower.height() and @tower.braces[story] < 3
    })

  // The sixth floor costs 40 and each after it 4 more. A story's braces cost 5, 8 and 11.
  claim if result is :costs(price) {
    match work {
      :add_floor => price == 40 + 4 * (@tower.height() + 1 - 6)
      :stiffen(story) => price == [5, 8, 11][@tower.braces[story]]
    }
  }

  if @is_over() { return :refused(:season_over) }
  match work {
    :add_floor if @tower.height() == max_floors => :refused(:topped_out)
    :add_floor if @is_too_late_to_let(Floor.just_built()) => :refused(:too_late_to_let)
    :add_floor => :costs(floor_price(@tower.height()))
    :stiffen(level) if level >= @tower.height() => :refused(:no_such_story)
    :stiffen(level) if @tower.braces[level] == max_braces => :refused(:fully_braced)
    :stiffen(level) => :costs(brace_price(@tower.braces[level]))
  }
}

fn floor_price(level: Level) -> Int { 20 + 4 * level }

fn brace_price(braces_before: Size) -> Int { 5 + 3 * braces_before }

pub fn Game.buy(edit self, work: Work) {
  claim never panics
  claim succeeds == ((old self).quote(work) is :costs(price) and price <= old @coins)
  claim if succeeds {
    (old self).quote(work) is :costs(price) and @coins == old @coins - price
  }

  claim if fails { identical(self, old self) }

  // Nothing is free, and building never earns coins.
  claim if succeeds { @coins < old @coins }

  // Nobody pays for a floor whose wait for tenants would outlast the season.
  claim if succeeds and work is :add_floor {
    @real.tenants.floors[old @tower.height()].lease is :vacant(wait)
      and @ticks_played + wait < season_ticks
  }

  // Building evicts nobody, and doesn't make anyone's rent due again.
  claim every story, home in old @real.tenants.floors { @real.tenants.floors[story] == home }

  // Each tower gains an empty floor if one was bought. Nothing else about its tenants changes.
  spec has_new_floor = succeeds and work is :add_floor
  claim @real.tenants.is_extension_of(old @real.tenants, has_new_floor)
  claim @ghost.tenants.is_extension_of(old @ghost.tenants, has_new_floor)
  claim @pendulum == old @pendulum

  // A floor's ten days start now.
  claim if has_new_floor {
    @tower.ticks_left_as_new(old @tower.height()) == 10 * ticks_per_day
  }

  // The player gets what was paid for, and no more.
  claim if succeeds and work is :add_floor { @tower.braces == old @tower.braces + [0] }
  claim if succeeds and work is :stiffen(story) {
    @tower.braces[story] == (old @tower.braces)[story] + 1
      and @tower.height() == (old @tower).height()
      and every other, braces in old @tower.braces {
        other == story or @tower.braces[other] == braces
      }
  }

  cost = match @quote(work) {
    :costs(coins) => coins
    :refused(reason) => fail reason
  }

  if cost > @coins { fail Refusal.short_by(cost - @coins) }
  @coins -= cost
  match work {
    :add_floor => {
      @tower.add_floor()
      @real.tenants.add_floor()
      @ghost.tenants.add_floor()
    }
    :stiffen(level) => @tower.stiffen(level)
  }
}

// The rest of this file is only for the claims.

// What a tower with these braces costs, at 20 + 4 * level for each floor. That counts the first
// five too, which makes no difference to a change in the total.
spec fn list_price(braces: [Braces]) -> Int {
  20 * braces.size
    + 2 * braces.size * (braces.size - 1)
    + braces.sum(count => [0, 5, 5 + 8, 5 + 8 + 11][count])
}
