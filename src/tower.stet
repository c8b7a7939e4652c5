// What has been built, and the natural rhythm that follows from it.
//
// The tower is a stack of equal floors, each held up by a story that bends like a spring. A floor
// and the story under it share a level, which counts from 0. Masses are measured in floors.
import math { tau }
import ./calendar { ticks_per_day }
import ./loads { Loads }

pub const starting_floors = 5
pub const max_floors = 16
pub const max_braces = 3

// The pull of a bare story, in m/s² for each meter that it leans.
const bare_stiffness = 400.0
const stiffness_per_brace = 400.0

// A floor is new for this long. Until then it can be taken back, and its braces set gently.
pub const new_floor_ticks = 10 * ticks_per_day

// Each round shrinks the error in the shape severalfold.
const shape_rounds = 16

pub type Level = Int where 0 <= it < max_floors
pub type Braces = Int where 0 <= it <= max_braces

// How long work takes to take up or shed its load. All at once, it would strike the tower like a
// hammer. What can be taken back has to go gently, since it can come and go in time with the sway.
table Pace | ticks: Size {
  brisk    | 5 * ticks_per_day
  gentle   | new_floor_ticks
}

// A floor or a brace that's still taking up its load, or shedding it.
data Change { level: Level, pace: Pace, ticks_left: Size, is_taken_back: Bool = false }

pub type Tower {
  pub readonly braces: List<Braces>,
  pub readonly loads: Loads,
  floor_changes: List<Change> = [],
  brace_changes: List<Change> = [],
}
  claim starting_floors <= @braces.size <= max_floors
  // The starting floors were never new, and no floor is new for more than ten days.
  claim every change in @floor_changes {
    change.level >= starting_floors and 0 < change.ticks_left <= new_floor_ticks
  }
  // Only time changes a load, so the sway can't tell that anything was just built or taken back.
  claim every pub method except [tick] { identical(@loads, old @loads) }

// The slowest way that a tower sways, which is the one that gusts stir up most.
pub data Rhythm {
  period: F64,  // seconds
  // The mass that would hold the same energy if all of it moved with the roof.
  moving_mass: F64,
}

pub fn Tower.new() -> Tower {
  braces: List<Braces> = List.filled(starting_floors, 0)
  Tower { braces, loads: loads_of(braces, [], []) }
}

pub fn Tower.height(self) -> Size { @braces.size }

// A floor is new until it has taken up all of its load.
pub fn Tower.is_new(self, level: Level) -> Bool {
  require level < @height()
  claim result == (@ticks_left_as_new(level) > 0)

  @floor_changes.any(change => change.level == level)
}

pub fn Tower.add_floor(edit self) {
  require @height() < max_floors
  claim @braces == old @braces + [0]
  claim @ticks_left_as_new(old @braces.size) == 10 * ticks_per_day

  @floor_changes.push(Change.new(@height(), :gentle))
  @braces.push(0)
}

// Its story goes with it, and so do any braces there.
pub fn Tower.remove_floor(edit self) {
  require @is_new(@height() - 1)
  claim @braces == (old @braces)[..old @braces.size - 1]

  // Game claims this of every move. It's here too, since it speeds up Game.take_back's proof.
  claim every level in 0..@height() {
    @ticks_left_as_new(level) == (old self).ticks_left_as_new(level)
  }

  // A floor that goes in the moment that it came leaves no trace.
  claim every earlier: Tower {
    if (old self).has_just_risen_from(earlier) { identical(self, earlier) }
  }

  top = @height() - 1
  just_bought = Change.new(top, :gentle)
  reverse_change(edit @floor_changes, just_bought)
  for _ in 0..@braces[top] { reverse_change(edit @brace_changes, just_bought) }
  @braces.truncate(top)
}

// Work that was bought at this very moment bears no load yet, so it just goes. Any other purchase
// runs its course, and an opposite change follows it, so that no load ever turns sharply.
fn reverse_change(edit changes: List<Change>, just_bought: Change) {
  // The proof that `remove_floor` leaves no trace relies on this.
  claim if (old changes).last() == just_bought { changes == (old changes)[..old changes.size - 1] }

  if changes.find_last_where(change => change == just_bought) is some(at) {
    _ = changes.remove(at)
  } else {
    changes.push(Change { ..just_bought, is_taken_back: true })
  }
}

pub fn Tower.stiffen(edit self, level: Level) {
  require level < @height(), @braces[level] < max_braces

  // `taking_back_undoes_buying` relies on this.
  claim every earlier: Tower {
    if level == earlier.height() and (old self).has_just_risen_from(earlier) {
      @has_just_risen_from(earlier)
    }
  }

  @brace_changes.push(Change.new(level, if @is_new(level) { :gentle } else { :brisk }))
  @braces[level] += 1
}

// Lets each change take up or shed one more tick's worth of its load.
pub fn Tower.tick(edit self) {
  claim every level in 0..max_floors {
    @ticks_left_as_new(level) == max((old self).ticks_left_as_new(level) - 1, 0)
  }

  @floor_changes = a_tick_later(@floor_changes)
  @brace_changes = a_tick_later(@brace_changes)
  @loads = loads_of(@braces, @floor_changes, @brace_changes)
}

// `tick` in a form that a claim can call.
pub fn Tower.ticked(self) -> Tower {
  var next = self
  next.tick()
  next
}

fn a_tick_later(changes: [Change]) -> List<Change> {
  // Tower.tick claims the same, and its proof needs this.
  claim every level in 0..max_floors {
    longest_left(result, level) == max(longest_left(changes, level) - 1, 0)
  }

  changes.filter_map(change => {
    if change.ticks_left > 1 {
      Change { ..change, ticks_left: change.ticks_left - 1 }
    } else {
      none
    }
  })
}

// What's standing, less the part of each change that's still to come.
fn loads_of(braces: [Braces], floor_changes: [Change], brace_changes: [Change]) -> Loads {
  // While no floor is coming or going, the only roof is the top floor.
  claim if floor_changes.is_empty() and braces.size > 0 {
    result.lowest_roof == result.highest_roof == braces.size - 1
  }

  var shares = [0.0; max_floors], stiffnesses = [bare_stiffness; max_floors]
  for level, count in braces {
    shares[level] = 1.0
    stiffnesses[level] = settled_stiffness(count)
  }

  for change in floor_changes { shares[change.level] -= change.still_to_come() }
  for change in brace_changes {
    stiffnesses[change.level] -= stiffness_per_brace * change.still_to_come()
  }

  Loads.new(shares, stiffnesses)
}

fn Change.new(level: Level, pace: Pace) -> Change { Change { level, pace, ticks_left: pace.ticks } }

// This goes from 1 to 0, or from -1 if the work is taken back. It's slow at both ends, since even a
// sudden start or stop would be felt.
//
// The gentle curve is the integral of a Blackman window. So a load is a weighted average of what
// stood there in the last ten days, which keeps about a thousandth of any rhythm that a tower
// or its pendulum can ring at. A shorter or a plainer curve lets through enough to rock the tower.
fn Change.still_to_come(self) -> F64 {
  left = F64(@ticks_left) / F64(@pace.ticks)
  part = match @pace {
    :brisk => left * left * (3.0 - 2.0 * left)
    :gentle => left - (0.5 * (tau * left).sin() - 0.04 * (2.0 * tau * left).sin()) / (0.42 * tau)
  }

  if @is_taken_back { -part } else { part }
}

fn settled_stiffness(braces: Braces) -> F64 { bare_stiffness + stiffness_per_brace * F64(braces) }

// This is the rhythm once new work has settled, so the player can retune for it straight away.
//
// Uses Stodola's method: push each floor in proportion to a guess at the shape of the sway, and
// take the shape that the tower bends into as the next guess.
pub fn Tower.rhythm(self) -> Rhythm {
  var shape = List.filled(@height(), 1.0), roof_offset = 0.0
  for _ in 0..shape_rounds {
    offsets = @bend(shape)
    roof_offset = offsets[offsets.size - 1]
    shape = offsets.map(offset => offset / roof_offset)
  }

  Rhythm { period: tau * roof_offset.sqrt(), moving_mass: shape.sum(part => part * part) }
}

// Returns how far each floor moves under steady sideways pushes.
fn Tower.bend(self, pushes: [F64]) -> List<F64> {
  var offsets = List<F64>(), push_above = pushes.sum(), offset = 0.0
  for level, push in pushes {
    offset += push_above / settled_stiffness(@braces[level])
    offsets.push(offset)
    push_above -= push
  }

  offsets
}

// The rest of this file is only for the claims.

// How much longer the floor at this level is new. Floors that stood there before it may have
// changes left too, but those began no later than its own.
pub spec fn Tower.ticks_left_as_new(self, level: Int) -> Int { longest_left(@floor_changes, level) }

// This is the `earlier` tower with one more floor, and any braces on its story, all bought just
// now.
pub spec fn Tower.has_just_risen_from(self, earlier: Tower) -> Bool {
  top = earlier.braces.size
  if @braces.size != top + 1 { return false }
  just_bought = Change.new(top, :gentle)
  @braces[..top] == earlier.braces
    and identical(@loads, earlier.loads)
    and @floor_changes == earlier.floor_changes + [just_bought]
    and @brace_changes == earlier.brace_changes + List.filled(@braces[top], just_bought)
}

spec fn longest_left(changes: [Change], level: Int) -> Int {
  changes.filter(change => change.level == level).map(change => change.ticks_left).max() else 0
}
