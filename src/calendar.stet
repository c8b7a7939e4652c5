// The game's time, which is counted in ticks from the start of the storm season.

pub const tick_time = 50ms
pub const ticks_per_day = 30
pub const days_per_month = 28
pub const ticks_per_month = ticks_per_day * days_per_month
pub const months = 9
pub const season_ticks = ticks_per_month * months

const month_names = ["Sep", "Oct", "Nov", "Dec", "Jan", "Feb", "Mar", "Apr", "May"]

pub type Tick = Int where 0 <= it < season_ticks

pub fn month(tick: Tick) -> Size { tick / ticks_per_month }

pub fn ends_month(tick: Tick) -> Bool { (tick + 1) % ticks_per_month == 0 }

pub fn date(tick: Tick) -> Text {
  "{month_names[month(tick)]} {tick % ticks_per_month / ticks_per_day + 1}"
}

expect date(0) == "Sep 1"
expect date(ticks_per_month - 1) == "Sep 28" and ends_month(ticks_per_month - 1)
expect date(ticks_per_month) == "Oct 1" and not ends_month(ticks_per_month)
expect date(season_ticks - 1) == "May 28"
