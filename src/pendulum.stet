// The two settings of the weight that hangs in the penthouse.
import math { tau }

pub const gravity = 9.81

// The weight never grows, so it has to be tuned more closely as the tower does.
pub const mass = 0.6  // floors

pub const min_length = 10
pub const max_length = 500
pub const max_brake = 10

// A share of the damping that would just stop the weight from swinging.
const damping_per_notch = 0.04

pub type Length = Int where min_length <= it <= max_length  // centimeters
pub type Brake = Int where 0 <= it <= max_brake
pub type Adjustment = lengthen | shorten | tighten | loosen

pub data Pendulum { length: Length = 40, brake: Brake = 6 }

// The winch and the brake both stop at the ends of their travel.
pub fn Pendulum.adjust(edit self, adjustment: Adjustment) {
  // Each adjustment moves its own setting the right way, and leaves the other alone.
  claim match adjustment {
    :lengthen => @brake == old @brake and (@length > old @length or @length == 500)
    :shorten => @brake == old @brake and (@length < old @length or @length == 10)
    :tighten => @length == old @length and (@brake == old @brake + 1 or @brake == max_brake)
    :loosen => @length == old @length and (@brake == old @brake - 1 or @brake == 0)
  }

  // The cable runs from 0.1 to 5 m.
  claim 10 <= @length <= 500

  match adjustment {
    :lengthen => @length = min(@length + step_above(@length), max_length)
    :shorten => @length = max(@length - step_above(@length - 1), min_length)
    :tighten => @brake = min(@brake + 1, max_brake)
    :loosen => @brake = max(@brake - 1, 0)
  }
}

// `adjust` in a form that a claim can call.
pub fn Pendulum.adjusted(self, adjustment: Adjustment) -> Pendulum {
  var next = self
  next.adjust(adjustment)
  next
}

// A short cable needs finer steps, or the right tuning could fall between two of them.
fn step_above(length: Int) -> Int {
  if length < 100 { 2 } else if length < 200 { 5 } else { 10 }
}

pub fn Pendulum.meters(self) -> F64 { F64(@length) / 100.0 }

// In radians a second, for small swings.
pub fn Pendulum.frequency(self) -> F64 { (gravity / @meters()).sqrt() }

pub fn Pendulum.period(self) -> F64 { tau / @frequency() }

// How hard the brake slows the weight, in m/s² for each m/s that it moves against the roof.
pub fn Pendulum.drag(self) -> F64 { 2.0 * damping_per_notch * F64(@brake) * @frequency() }

test "a meter of cable swings there and back in two seconds" {
  expect (Pendulum { length: 100 }.period() - 2.006).abs() < 0.001
}

test "the winch and the brake stop at their ends" {
  var weight = Pendulum {}
  for _ in 0..200 {
    weight.adjust(:lengthen)
    weight.adjust(:loosen)
  }

  expect weight == Pendulum { length: max_length, brake: 0 }
  for _ in 0..200 {
    weight.adjust(:shorten)
    weight.adjust(:tighten)
  }

  expect weight == Pendulum { length: min_length, brake: max_brake }
}

test "shortening undoes lengthening" {
  var weight = Pendulum { length: min_length }
  while weight.length < max_length {
    before = weight
    weight.adjust(:lengthen)
    weight.adjust(:shorten)
    expect weight == before
    weight.adjust(:lengthen)
  }
}
