// The record of one floor's motion, and how it leaves anyone who lives there feeling.
import ./sway { Motion }
import ./weather { StormId, storm_count }

// Nobody minds motion up to a hundredth of gravity.
pub const comfort_limit = 10_000

// Queasiness is motion above the limit, added up over ticks. Tenants leave at this much.
pub const unbearable = 600_000

pub type Feeling = steady | queasy | seasick

pub type Recorder {
  // The latest peak, which lingers so that a floor doesn't feel still in the middle of each swing.
  pub readonly felt: Motion = 0,
  // How much of the present queasiness each storm is responsible for.
  pub readonly doses: [Size; storm_count] = [0; storm_count],
}

pub fn Recorder.new() -> Recorder { Recorder {} }

// Returns the record after one more tick.
pub fn Recorder.after(self, motion: Motion, storm: StormId) -> Recorder {
  // Rough motion always tells, and is put down to the storm that made it and no other.
  claim if motion > comfort_limit {
    result.doses[storm] > @doses[storm] and not result.is_steady()
  }

  claim every other in 0..storm_count { other == storm or result.doses[other] <= @doses[other] }

  // A storm's share grows by just what's felt above the limit. Below it, every share wears off.
  claim motion <= result.felt <= max(motion, @felt)
  claim if motion < @felt { result.felt < @felt }
  claim every id, dose in @doses {
    if result.felt > comfort_limit {
      result.doses[id] == dose + if id == storm { result.felt - comfort_limit } else { 0 }
    } else {
      result.doses[id] == 0 or result.doses[id] < dose
    }
  }

  // Wearing off never puts a lesser storm ahead of a worse one.
  claim if result.felt <= comfort_limit {
    every lesser in 0..storm_count {
      every worse in 0..storm_count {
        if @doses[lesser] <= @doses[worse] { result.doses[lesser] <= result.doses[worse] }
      }
    }
  }

  // The peak and the doses fade at rates that depend on nothing but their own size.
  claim result.felt == max(motion, lingering(@felt))
  claim if result.felt <= comfort_limit {
    every id, dose in @doses { result.doses[id] == faded(dose) }
  }

  // Gentle motion never upsets a floor.
  claim if motion <= comfort_limit and @is_steady() { result.is_steady() }

  felt = max(motion, lingering(@felt))
  var doses = @doses
  if felt > comfort_limit {
    doses[storm] += felt - comfort_limit
  } else {
    for edit dose in doses { dose = faded(dose) }
  }

  Recorder { felt, doses }
}

// No motion leaves a floor better off than stillness does, so stillness is its best chance.
pub proof fn stillness_is_best(still: Recorder, moved: Recorder, motion: Motion, storm: StormId) {
  require still.is_no_worse_than(moved)

  claim if still.after(0, storm) returns rested {
    if moved.after(motion, storm) returns shaken { rested.is_no_worse_than(shaken) }
  }

  claim if moved.is_steady() { still.is_steady() }
}

spec fn Recorder.is_no_worse_than(self, other: Recorder) -> Bool {
  @felt <= other.felt and every id, dose in @doses { dose <= other.doses[id] }
}

fn lingering(peak: Motion) -> Motion { peak - peak.ceil_div(60) }

// From the brink of leaving, it takes about a quiet week to feel steady again.
fn faded(dose: Size) -> Size { max(dose - dose / 64 - 500, 0) }

pub fn Recorder.queasiness(self) -> Int { @doses.sum(dose => Int(dose)) }

pub fn Recorder.is_steady(self) -> Bool {
  // The limit is a hundredth of gravity, and motion is measured in millionths.
  claim result == (@felt * 100 <= 1_000_000 and every dose in @doses { dose == 0 })

  @felt <= comfort_limit and @queasiness() == 0
}

pub fn Recorder.feeling(self) -> Feeling {
  if @is_steady() { :steady } else if @queasiness() < unbearable / 2 { :queasy } else { :seasick }
}

// Of two storms that did equal harm, the later one is blamed.
pub fn Recorder.worst_storm(self) -> StormId {
  claim every dose in @doses { dose <= @doses[result] }
  claim every later in result + 1..storm_count { @doses[later] < @doses[result] }

  var worst: StormId = 0
  for id in 0..storm_count {
    if @doses[id] >= @doses[worst] { worst = id }
  }

  worst
}
