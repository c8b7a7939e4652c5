// Taking back a new floor, for what it cost.
part of game

// Takes the top floor and its braces off both towers, and returns the coins that it gives back.
pub fn Game.take_back(edit self) -> Int {
  spec kept = old @tower.height() - 1

  // It works on just a floor that was bought less than ten days ago, and is empty in both towers.
  claim succeeds
    == (not (old self).is_over()
      and kept >= 5
      and (old @tower).ticks_left_as_new(kept) > 0
      and (old @real.tenants.floors)[kept].lease is :vacant(_)
      and (old @ghost.tenants.floors)[kept].lease is :vacant(_))
  claim if fails { identical(self, old self) }

  // The player gets the price of that floor and its braces, and they're gone.
  claim if succeeds {
    result == 40 + 4 * (kept + 1 - 6) + [0, 5, 5 + 8, 5 + 8 + 11][(old @tower.braces)[kept]]
      and @coins == old @coins + result
      and @tower.braces == (old @tower.braces)[..kept]
  }

  // Nobody is turned out, and no rent or notice is lost.
  claim @real.keeps_everyone_in(old @real) and @ghost.keeps_everyone_in(old @ghost)
  claim @pendulum == old @pendulum

  if @is_over() { fail Refusal.season_over }
  top = @tower.height() - 1
  if not @tower.is_new(top) { fail Refusal.no_new_floor }

  // A floor can be let before it's ten days old, and only its motion may drive tenants out.
  if @real.tenants.floors[top].is_occupied() { fail Refusal.has_tenants(top) }
  if @ghost.tenants.floors[top].is_occupied() { fail Refusal.has_ghost_tenants(top) }

  var refund = floor_price(top)
  for braces_before in 0..@tower.braces[top] { refund += brace_price(braces_before) }
  @coins += refund
  @tower.remove_floor()
  @real.tenants.remove_floor()
  @ghost.tenants.remove_floor()
  refund
}

// A floor that's taken back before the clock moves leaves no trace, and nor do its braces. This is
// only here to be proved. It's a function, since a claim can't make calls that edit.
pub fn taking_back_undoes_buying(game: Game, braces: Braces) -> ProofOnly<Bool> {
  claim succeeds and result

  var slipped = game
  slipped.buy(:add_floor) catch _ { return proof_only(true) }
  top = game.tower.height()
  for _ in 0..braces {
    // The braces so far are all on the new story, and bear no load yet.
    invariant slipped.tower.has_just_risen_from(game.tower)

    slipped.buy(:stiffen(top)) catch _ {}
  }

  _ = slipped.take_back()
  proof_only(identical(slipped, game))
}
