// What has been built, and the natural rhythm that follows from it.
//
// The tower is a stack of equal floors, each held up by a story that bends like a spring. A floor
// and the story under it share a level, which counts from 0. Masses are measured in floors.
import math { tau }

pub const starting_floors = 5
pub const max_floors = 16
pub const max_braces = 3

// The pull of a bare story, in m/s² for each meter that it leans.
const bare_stiffness = 400.0
const stiffness_per_brace = 400.0

// Each round shrinks the error in the shape severalfold.
const shape_rounds = 16

pub type Level = Int where 0 <= it < max_floors
pub type Braces = Int where 0 <= it <= max_braces

pub type Tower { pub readonly braces: List<Braces> }
  claim 1 <= @braces.size <= max_floors

// The slowest way that a tower sways, which is the one that gusts stir up most.
pub data Rhythm {
  period: F64,  // seconds
  // The mass that would hold the same energy if all of it moved with the roof.
  moving_mass: F64,
}

pub fn Tower.new() -> Tower { Tower { braces: List.filled(starting_floors, 0) } }

pub fn Tower.height(self) -> Size { @braces.size }

pub fn Tower.add_floor(edit self) {
  require @height() < max_floors
  claim @braces == old @braces + [0]

  @braces.push(0)
}

pub fn Tower.stiffen(edit self, level: Level) {
  require level < @height(), @braces[level] < max_braces

  @braces[level] += 1
}

pub fn Tower.stiffness(self, level: Size) -> F64 {
  bare_stiffness + stiffness_per_brace * F64(@braces[level])
}

// Uses Stodola's method: load each floor in proportion to a guess at the shape of the sway, and
// take the shape that the tower bends into as the next guess.
pub fn Tower.rhythm(self) -> Rhythm {
  var shape = List.filled(@height(), 1.0), roof_offset = 0.0
  for _ in 0..shape_rounds {
    offsets = @bend(shape)
    roof_offset = offsets[offsets.size - 1]
    shape = offsets.map(offset => offset / roof_offset)
  }

  Rhythm { period: tau * roof_offset.sqrt(), moving_mass: shape.sum(part => part * part) }
}

// Returns how far each floor moves under steady sideways loads.
fn Tower.bend(self, loads: [F64]) -> List<F64> {
  var offsets = List<F64>(), load_above = loads.sum(), offset = 0.0
  for level, load in loads {
    offset += load_above / @stiffness(level)
    offsets.push(offset)
    load_above -= load
  }

  offsets
}
