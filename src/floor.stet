// When one floor's tenants pay, leave and move in. They know of no floor but their own.
import ./calendar { Tick, ticks_per_day }
import ./recorder { Recorder, comfort_limit, unbearable }
import ./sway { Motion }
import ./weather { StormId }

// How long a floor stands empty, at least, when it's new and when it has made someone sick.
const ticks_to_let = 7 * ticks_per_day
const ticks_to_relet = 40 * ticks_per_day

pub type Lease = occupied | vacant(ticks_left: Size)

pub type Floor {
  pub readonly recorder: Recorder = Recorder.new(),
  pub readonly lease: Lease,
  // This stays with the floor and not with its tenants, so that no month is charged twice.
  pub readonly last_month_paid: Size? = none,
}

// A floor after a tick, and what its tenants did. `blames` is set if they left.
pub data Outcome { floor: Floor, pays: Bool = false, blames: StormId? = none }

pub fn Floor.occupied() -> Floor { Floor { lease: :occupied } }

// It owes nothing for a month that was paid by a floor that it replaces.
pub fn Floor.just_built(last_month_paid: Size? = none) -> Floor {
  claim result.lease == :vacant(7 * ticks_per_day)
  claim result.recorder.is_steady() and result.last_month_paid == last_month_paid

  Floor { lease: :vacant(ticks_to_let), last_month_paid }
}

pub fn Floor.is_occupied(self) -> Bool { @lease is :occupied }

pub fn Floor.has_paid(self, month: Size) -> Bool { @last_month_paid == month }

pub fn Floor.after(self, motion: Motion, storm: StormId, tick: Tick) -> Outcome {
  claim result.floor.recorder == @recorder.after(motion, storm)

  // Rent is paid at an occupied floor's first steady moment in each month, and at no other.
  claim result.pays
    == (result.floor.is_occupied()
      and result.floor.recorder.is_steady()
      and @last_month_paid != calendar.month(tick))
  claim if result.pays { result.floor.last_month_paid == calendar.month(tick) }
  claim if not result.pays { result.floor.last_month_paid == @last_month_paid }

  // Nobody pays while being shaken, and nobody stays into a new month without paying.
  claim if motion > comfort_limit { not result.pays }
  claim if calendar.ends_month(tick) and result.floor.is_occupied() {
    result.floor.last_month_paid == calendar.month(tick)
  }

  // Those who leave, and only they, blame a storm. It did harm them, and none did more.
  claim (result.blames is not none) == (@is_occupied() and not result.floor.is_occupied())
  claim if result.blames is some(blamed) {
    result.floor.recorder.doses[blamed] > 0
      and every dose in result.floor.recorder.doses { dose <= result.floor.recorder.doses[blamed] }
  }

  claim if result.blames is some(blamed) { blamed == result.floor.recorder.worst_storm() }

  // Tenants only leave if the floor is unbearable, or if a whole month's rent was held back.
  claim if result.blames is not none {
    result.floor.recorder.queasiness() >= unbearable
      or (calendar.ends_month(tick) and @last_month_paid != calendar.month(tick))
  }

  // Nobody leaves a steady floor, or stays on an unbearable one.
  claim if result.floor.recorder.is_steady() { result.blames is none }
  claim if result.floor.recorder.queasiness() >= unbearable { not result.floor.is_occupied() }

  // An abandoned floor waits 40 days. An empty one counts down, and is then let once it's steady.
  claim if result.blames is not none { result.floor.lease == :vacant(40 * ticks_per_day) }
  claim if @lease is :vacant(wait) and wait > 0 { result.floor.lease == :vacant(wait - 1) }
  claim if @lease is :vacant(0) {
    if result.floor.recorder.is_steady() {
      result.floor.lease is :occupied
    } else {
      result.floor.lease is :vacant(0)
    }
  }

  // An empty floor never pays.
  claim if result.floor.lease is :vacant(_) { not result.pays }

  month = calendar.month(tick)
  record = @recorder.after(motion, storm)
  floor = Floor { ..self, recorder: record, lease: @lease.after(record.is_steady()) }
  if not floor.is_occupied() { return Outcome { floor } }

  owes_rent = not @has_paid(month)
  if owes_rent and record.is_steady() {
    Outcome { floor: Floor { ..floor, last_month_paid: month }, pays: true }
  } else if record.queasiness() >= unbearable or (owes_rent and calendar.ends_month(tick)) {
    Outcome {
      floor: Floor { ..floor, lease: :vacant(ticks_to_relet) },
      blames: record.worst_storm(),
    }
  } else {
    Outcome { floor }
  }
}

// New tenants only take a floor that feels steady.
fn Lease.after(self, is_steady: Bool) -> Lease {
  match self {
    :vacant(ticks_left) if ticks_left > 0 => :vacant(ticks_left - 1)
    :vacant(_) if not is_steady => self
    else => :occupied
  }
}
