import ./helpers { Height, tower_of }
import ./sway { Sway }
import ./tower { Level, Tower }

// The size of the roof's sway after one sharp gust, which holds every rhythm.
fn simulated_sway(built: Tower, weight: Pendulum?) -> F64 {
  var moving = Sway.new(), power = 0.0
  for tick in 0..20_000 {  // With the brake off, it rings for many minutes.
    moving.blow(built.loads, weight, if tick == 0 { 30.0 } else { 0.0 })
    power += moving.roof_offset(built).powi(2)
  }

  power.sqrt()
}

fn follow_advice(rhythm: Rhythm, start: Pendulum) -> Pendulum {
  var weight = start
  for _ in 0..120 {
    if advice(rhythm, weight) is some(adjustment) { weight.adjust(adjustment) }
  }

  expect advice(rhythm, weight) is none
  weight
}

test "the predicted calming is what the simulation gives" {
  built = tower_of(each(5, 10, 16), [0, 0, 1, 3])
  weight = Pendulum { length: each(40, 150, 350, 500), brake: each(0, 1, 4, 10) }
  simulated = 1.0 - simulated_sway(built, weight) / simulated_sway(built, none)
  expect (calming(built.rhythm(), weight) - simulated).abs() < 0.05
}

test "advice leads near the best tuning" (height: Height, braced: List<Level>, start: Pendulum) {
  set_time_limit(120s)
  rhythm = tower_of(height, braced).rhythm()
  weight = follow_advice(rhythm, start)

  // A short, stiff tower has less sway to take away, so this is measured against the other
  // settings.
  for length in pendulum.min_length..=pendulum.max_length by 15 {
    for brake in 2..=5 {
      expect calming(rhythm, weight) > 0.9 * calming(rhythm, Pendulum { length, brake })
    }
  }
}

test "the first day's tuning goes wrong as the tower grows" {
  expect advice(tower_of(5).rhythm(), Pendulum {}) is none
  height = each(6..=16)
  (lower, taller) = (tower_of(height - 1).rhythm(), tower_of(height).rhythm())
  expect calming(taller, Pendulum {}) < calming(lower, Pendulum {})
  expect advice(taller, Pendulum {}) == :lengthen
}

test "the winch can tune the quickest towers and the slowest" {
  braced: List<Level> = List.filled_by(each(0..=15), count => count % 5)
  expect follow_advice(tower_of(each(5, 16), braced).rhythm(), Pendulum {}).brake > 0
}

test "the first day's brake is too tight for a finished tower" {
  expect follow_advice(tower_of(16).rhythm(), Pendulum {}).brake < Pendulum {}.brake
}
