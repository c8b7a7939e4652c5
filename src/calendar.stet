// The game's time, which is counted in ticks from the start of the storm season.

pub const tick_time = 50ms
pub const ticks_per_day = 30
pub const days_per_month = 28
pub const ticks_per_month = ticks_per_day * days_per_month
pub const months = 9
pub const season_ticks = ticks_per_month * months

const month_names = ["Sep", "Oct", "Nov", "Dec", "Jan", "Feb", "Mar", "Apr", "May"]

pub type Tick = Int where 0 <= it < season_ticks

pub fn month(tick: Tick) -> Size {
  claim result < 9 and result * 28 <= tick / ticks_per_day < (result + 1) * 28

  tick / ticks_per_month
}

pub fn ends_month(tick: Tick) -> Bool {
  claim result == (tick == season_ticks - 1 or month(tick + 1) != month(tick))

  (tick + 1) % ticks_per_month == 0
}

pub fn is_last_month(tick: Tick) -> Bool { month(tick) == months - 1 }

pub fn date(tick: Tick) -> Text {
  "{month_names[month(tick)]} {tick % ticks_per_month / ticks_per_day + 1}"
}

expect tick_time * ticks_per_day == 1.5s
expect date(0) == "Sep 1"
expect date(ticks_per_month - 1) == "Sep 28" and ends_month(ticks_per_month - 1)
expect date(ticks_per_month) == "Oct 1" and not ends_month(ticks_per_month)
expect date(season_ticks - 1) == "May 28"

test "the months run from September to May" {
  firsts = List.filled_by(9, index => date(index * ticks_per_month)).join(", ")
  expect firsts == "Sep 1, Oct 1, Nov 1, Dec 1, Jan 1, Feb 1, Mar 1, Apr 1, May 1"
}
