// Predicts how well a pendulum suits a tower, so that it can be tuned before the storm arrives.
// The tower is taken as a single mass that sways at its natural rhythm.
import math { tau }
import ./pendulum { Adjustment, Pendulum }
import ./sway { story_friction }
import ./tower { Rhythm }

// A curve covers gusts from this many times quicker than the tower to this many times slower.
const span = 1.5
const samples_per_band = 16
const overall_samples = 1000

// Advice is only given when the pendulum's period is off by more than this share. Finer tuning is
// left to the player.
const period_tolerance = 0.05

// How far the tower sways in each band of gust rhythms, from quick to slow, where 1 is how far the
// same wind would bend it if it blew steadily. The tower's own rhythm is in the middle.
pub fn curve(rhythm: Rhythm, weight: Pendulum?, bands: Size) -> List<F64> {
  List.filled_by(bands, band => {
    var power = 0.0
    for sample in 0..samples_per_band {
      across = (F64(band) + (F64(sample) + 0.5) / F64(samples_per_band)) / F64(bands)
      gust_period = rhythm.period * span.pow(2.0 * across - 1.0)
      power += squared_response(rhythm, weight, tau / gust_period)
    }

    (power / F64(samples_per_band)).sqrt()
  })
}

// The share of the ghost's sway that the pendulum takes away, over gusts of every rhythm.
pub fn calming(rhythm: Rhythm, weight: Pendulum) -> F64 {
  1.0 - overall_sway(rhythm, weight) / overall_sway(rhythm, none)
}

// This looks further than a curve does, since a badly tuned weight can push a peak off its end.
fn overall_sway(rhythm: Rhythm, weight: Pendulum?) -> F64 {
  var power = 0.0
  for sample in 0..overall_samples {
    frequency = 2.0 * tau / rhythm.period * (F64(sample) + 0.5) / F64(overall_samples)
    power += squared_response(rhythm, weight, frequency)
  }

  power.sqrt()
}

// Compares the pendulum with Warburton's best settings for random gusts.
pub fn advice(rhythm: Rhythm, weight: Pendulum) -> Adjustment? {
  mass_ratio = pendulum.mass / rhythm.moving_mass
  best_period = rhythm.period * (1.0 + mass_ratio) / (1.0 + mass_ratio / 2.0).sqrt()
  if weight.period() < best_period * (1.0 - period_tolerance) { return :lengthen }
  if weight.period() > best_period * (1.0 + period_tolerance) { return :shorten }

  best_drag = mass_ratio.sqrt() * weight.frequency()
  if weight.drag() < best_drag * 0.7 { return :tighten }
  if weight.drag() > best_drag * 1.4 { return :loosen }
  none
}

fn squared_response(rhythm: Rhythm, weight: Pendulum?, frequency: F64) -> F64 {
  (in_step, lagging) = if weight is some(hanging) { follow(hanging, frequency) } else { (0.0, 0.0) }
  mass_ratio = pendulum.mass / rhythm.moving_mass
  inertia = (frequency * rhythm.period / tau).powi(2)
  spring = 1.0 - inertia * (1.0 + mass_ratio * in_step)
  friction = story_friction * frequency + inertia * mass_ratio * lagging
  1.0 / (spring * spring + friction * friction)
}

// How far the weight moves for each meter that the roof does: the part that's in step with the
// roof, and the part that's a quarter of a swing behind. It's the second that drains the sway.
fn follow(weight: Pendulum, frequency: F64) -> (F64, F64) {
  pull = weight.frequency().powi(2)
  mismatch = pull - frequency * frequency
  drag = weight.drag() * frequency
  scale = mismatch * mismatch + drag * drag
  ((pull * mismatch + drag * drag) / scale, drag * frequency * frequency / scale)
}
