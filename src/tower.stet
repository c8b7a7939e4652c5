// What has been built, and the natural rhythm that follows from it.
//
// The tower is a stack of equal floors, each held up by a story that bends like a spring. A floor
// and the story under it share a level, which counts from 0. Masses are measured in floors.
import math { tau }
import ./calendar { ticks_per_day }

pub const starting_floors = 5
pub const max_floors = 16
pub const max_braces = 3

// The pull of a bare story, in m/s² for each meter that it leans.
const bare_stiffness = 400.0
const stiffness_per_brace = 400.0

// New work takes up its load over this long. All at once, it would strike the tower like a hammer.
pub const settling_ticks = 5 * ticks_per_day

// Each round shrinks the error in the shape severalfold.
const shape_rounds = 16

pub type Level = Int where 0 <= it < max_floors
pub type Braces = Int where 0 <= it <= max_braces

// A floor or a brace that hasn't taken up its whole load yet.
data NewWork { level: Level, ticks_left: Size = settling_ticks }

pub type Tower {
  pub readonly braces: List<Braces>,
  new_floors: List<NewWork> = [],
  new_braces: List<NewWork> = [],
}
  claim 1 <= @braces.size <= max_floors
  claim every work in @new_floors { work.level < @braces.size }
  claim every work in @new_braces { work.level < @braces.size }

// The slowest way that a tower sways, which is the one that gusts stir up most.
pub data Rhythm {
  period: F64,  // seconds
  // The mass that would hold the same energy if all of it moved with the roof.
  moving_mass: F64,
}

pub fn Tower.new() -> Tower { Tower { braces: List.filled(starting_floors, 0) } }

pub fn Tower.height(self) -> Size { @braces.size }

pub fn Tower.add_floor(edit self) {
  require @height() < max_floors
  claim @braces == old @braces + [0]

  @new_floors.push(NewWork { level: @height() })
  @braces.push(0)
}

// Its story goes with it, and so do any braces there.
pub fn Tower.remove_floor(edit self) {
  require @height() > 1

  top = @height() - 1
  @new_floors.retain(work => work.level != top)
  @new_braces.retain(work => work.level != top)
  @braces.truncate(top)
}

pub fn Tower.stiffen(edit self, level: Level) {
  require level < @height(), @braces[level] < max_braces

  @new_braces.push(NewWork { level })
  @braces[level] += 1
}

// Lets new work take up one more tick's worth of its load.
pub fn Tower.settle(edit self) {
  @new_floors = a_tick_later(@new_floors)
  @new_braces = a_tick_later(@new_braces)
}

// `settle` in a form that a claim can call.
pub fn Tower.settled(self) -> Tower {
  var next = self
  next.settle()
  next
}

fn a_tick_later(works: [NewWork]) -> List<NewWork> {
  works.filter_map(work => {
    if work.ticks_left > 1 { NewWork { ..work, ticks_left: work.ticks_left - 1 } } else { none }
  })
}

// How much of a level's new work bears no load yet.
fn slack(works: [NewWork], level: Size) -> F64 {
  works.sum(work => if work.level == level { unsettled(work.ticks_left) } else { 0.0 })
}

// How much of a change is still to come. It goes from 1 to 0, slowly at both ends, since even a
// sudden start or stop would be felt.
pub fn unsettled(ticks_left: Size) -> F64 {
  left = F64(ticks_left) / F64(settling_ticks)
  left * left * (3.0 - 2.0 * left)
}

// The share of its wind that a floor catches now.
pub fn Tower.cladding(self, level: Size) -> F64 { 1.0 - slack(@new_floors, level) }

// How stiff a story is now.
pub fn Tower.stiffness(self, level: Size) -> F64 {
  @settled_stiffness(level) - stiffness_per_brace * slack(@new_braces, level)
}

fn Tower.settled_stiffness(self, level: Size) -> F64 {
  bare_stiffness + stiffness_per_brace * F64(@braces[level])
}

// This is the rhythm once new work has settled, so the player can retune for it straight away.
//
// Uses Stodola's method: load each floor in proportion to a guess at the shape of the sway, and
// take the shape that the tower bends into as the next guess.
pub fn Tower.rhythm(self) -> Rhythm {
  var shape = List.filled(@height(), 1.0), roof_offset = 0.0
  for _ in 0..shape_rounds {
    offsets = @bend(shape)
    roof_offset = offsets[offsets.size - 1]
    shape = offsets.map(offset => offset / roof_offset)
  }

  Rhythm { period: tau * roof_offset.sqrt(), moving_mass: shape.sum(part => part * part) }
}

// Returns how far each floor moves under steady sideways loads.
fn Tower.bend(self, loads: [F64]) -> List<F64> {
  var offsets = List<F64>(), load_above = loads.sum(), offset = 0.0
  for level, load in loads {
    offset += load_above / @settled_stiffness(level)
    offsets.push(offset)
    load_above -= load
  }

  offsets
}
