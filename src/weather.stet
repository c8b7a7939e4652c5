// A season of named storms. All of its wind is drawn in advance from a seed, so nothing that the
// player does can change a gust.
import math { pi }
import random
import ./calendar { Tick, season_ticks, ticks_per_day }

pub const storm_count = 10

// Each season picks one name for each letter.
const names = [
  ["Agnes", "Alf", "Astrid"],
  ["Bruno", "Bertha", "Basil"],
  ["Clara", "Cosmo", "Cecil"],
  ["Dudley", "Doris", "Dagmar"],
  ["Edith", "Elmer", "Enid"],
  ["Fergus", "Freya", "Fritz"],
  ["Greta", "Gustav", "Gladys"],
  ["Hector", "Hilda", "Horace"],
  ["Ingrid", "Igor", "Isolde"],
  ["Jasper", "Juno", "Jethro"],
]

// Wind speeds are in m/s.
pub const breeze = 6.0
const first_strength = 27
const strength_spread = 2

// Each storm has its own slot of the season, which leaves a lull after it. The last blows almost
// until the end, so there's no quiet time in which to finish the tower.
const opening_calm = 7 * ticks_per_day
const slot_ticks = 25 * ticks_per_day

// Between gusts, the wind drops to this share of its strength.
const lull_share = 0.55

pub type StormId = Int where 0 <= it < storm_count

// No gust is faster than `strength`.
pub data Storm { name: Text, start: Int, end: Int, strength: Int }

pub type Weather { pub readonly storms: List<Storm>, winds: Frozen<List<F64>> }
  // There are ten storms, which come in order and never overlap.
  claim @storms.size == 10 and @winds.size == season_ticks
  claim every id, storm in @storms { storm.is_in_slot(id) }

pub fn Weather.new(seed: Int) -> Weather {
  var rng = random.new(seed), storms = List<Storm>()
  for id in 0..storm_count { storms.push(draw_storm(edit rng, id)) }

  gusts = draw_gusts(edit rng)
  winds = List.filled_by(season_ticks, tick => {
    strength = breeze + storms.sum(storm => (F64(storm.strength) - breeze) * storm.fury(tick))
    strength * (lull_share + (1.0 - lull_share) * gusts[tick])
  })

  Weather { storms, winds: Frozen.of(winds) }
}

pub fn Weather.wind(self, tick: Tick) -> F64 { @winds[tick] }

// The storm that answers for the motion at this tick. A tower rings on after the wind has dropped,
// so a storm stays responsible until the next one arrives.
pub fn Weather.storm_responsible(self, tick: Tick) -> StormId {
  // A storm answers from its arrival until the next one's. The first also has the opening calm.
  claim result == 0 or @storms[result].start <= tick
  claim every later in result + 1..storm_count { tick < @storms[later].start }

  // While one storm is blowing, no other takes the blame.
  claim every id, storm in @storms {
    if storm.start <= tick < storm.end { result == id }
  }

  for id in reverse 1..storm_count {
    if @storms[id].start <= tick { return id }
  }

  0
}

// The storm that's blowing now, or else the next one.
pub fn Weather.forecast(self, tick: Tick) -> read Storm? {
  @storms.first_where(storm => tick < storm.end)
}

// How hard the storm is blowing, from 0 to 1. It builds, holds, and dies away.
pub fn Storm.fury(self, tick: Int) -> F64 {
  if tick < @start or tick >= @end { return 0.0 }
  min(1.0, 1.5 * (pi * F64(tick - @start) / F64(@end - @start)).sin())
}

// It arrives in the slot's first three days, and is over by its end.
spec fn Storm.is_in_slot(self, id: Int) -> Bool {
  opening_calm + id * slot_ticks <= @start < @end <= opening_calm + (id + 1) * slot_ticks
    and @start < opening_calm + id * slot_ticks + 3 * ticks_per_day
}

fn draw_storm(edit rng: random.Rng, id: StormId) -> Storm {
  start = opening_calm + id * slot_ticks + rng.below(3 * ticks_per_day)
  Storm {
    name: names[id][rng.below(names[id].size)],
    start,
    end: start + rng.between(14 * ticks_per_day, 16 * ticks_per_day),
    strength: first_strength + id / 2 + rng.between(0, strength_spread),
  }
}

// Returns a gustiness from 0 to 1 for each tick. A gust hits quickly and fades slowly, which stirs
// a tower of any rhythm, but a slow one most. That's what makes braces worth buying.
fn draw_gusts(edit rng: random.Rng) -> List<F64> {
  var gusts = List<F64>()
  while gusts.size < season_ticks {
    (rise, fade) = (rng.between(10, 20), rng.between(25, 90))
    peak = 0.8 + 0.2 * rng.float()
    for at in 0..rise { gusts.push(peak * ease(at, rise)) }
    for at in reverse 0..=fade { gusts.push(peak * ease(at, fade)) }
    gusts.grow_by(rng.between(0, 25), 0.0)
  }

  gusts
}

// Rises smoothly from 0 to 1 as `at` goes from 0 to `ticks`.
fn ease(at: Int, ticks: Int) -> F64 { (pi / 2.0 * F64(at) / F64(ticks)).sin().powi(2) }
