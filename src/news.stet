// What the news line tells of. It's put into words only when it's shown, by `words.news`.
import ./calendar { Tick, ticks_per_day }
import ./game { Refusal }
import ./tenants { Notice }
import ./tower { Level }

// How long a piece of news stays up, unless another replaces it.
const shown_ticks = 5 * ticks_per_day

// A `period` is the tower's new rhythm, in seconds.
pub type Event =
  | built(Level, period: F64)
  | stiffened(Level, period: F64)
  | took_back(Level, refund: Int)
  | refused(Refusal)
  | went_back(to: Tick, chances_left: Int)
  | rent(Int)
  | notice(Notice)

pub data News { event: Event, since: Tick }

pub fn Event.is_bad(self) -> Bool { self is :refused(_) | :notice(_) }

// Whether something that happened at `since` is still news.
pub fn is_fresh(since: Tick, now: Tick) -> Bool { now < since + shown_ticks }
