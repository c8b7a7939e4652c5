// All of a tower's floors, the rent that they've paid and the notices that they've given.
import ./calendar { Tick }
import ./floor { Floor }
import ./sway { Motion }
import ./tower { max_floors, starting_floors }
import ./weather { StormId, storm_count }

const first_floor_rent = 5

pub data Notice { level: Int, storm: StormId, tick: Tick }

pub type Tenants {
  pub readonly floors: List<Floor>,
  pub readonly rent_paid: Size = 0,
  pub readonly notices: List<Notice> = [],
  // The last month that each level had paid for, when its floor was last taken back.
  paid_when_removed: [Size?; max_floors] = [none; max_floors],
}
  claim @floors.size <= max_floors

// A month's rent in coins, which goes up by one a floor, with the view.
pub fn rent(level: Size) -> Int {
  claim result == 5 + level

  first_floor_rent + level
}

pub fn Tenants.new() -> Tenants {
  Tenants { floors: List.filled(starting_floors, Floor.occupied()) }
}

pub fn Tenants.occupied_floors(self) -> Size { @floors.count(home => home.is_occupied()) }

pub fn Tenants.notices_naming(self, storm: StormId) -> Size {
  @notices.count(notice => notice.storm == storm)
}

pub fn Tenants.add_floor(edit self) {
  require @floors.size < max_floors

  @floors.push(Floor.just_built(@paid_when_removed[@floors.size]))
}

pub fn Tenants.remove_floor(edit self) {
  require @floors.last() is some(top) and not top.is_occupied()

  removed = @floors.remove(@floors.size - 1)
  @paid_when_removed[@floors.size] = removed.last_month_paid
}

// Lives through one tick.
pub fn Tenants.live(edit self, motions: [Motion; max_floors], storm: StormId, tick: Tick) {
  // What happens on a floor follows from its own motion alone.
  claim @floors.size == old @floors.size
  claim every level in 0..@floors.size {
    @floors[level] == (old @floors)[level].after(motions[level], storm, tick).floor
  }

  // A level that's been taken back remembers what it paid.
  claim @paid_when_removed == old @paid_when_removed

  // Each payment is counted once, and each departure gives one notice for the right floor.
  claim @rent_paid == old @rent_paid + rent_from(old @floors, motions, storm, tick, @floors.size)
  claim @notices == old @notices + notices_from(old @floors, motions, storm, tick, @floors.size)

  // No storm after this one gains any blame. The claims above imply it, but it steadies the proof
  // of Game.tick.
  claim every count in storm + 1..storm_count + 1 {
    if (old self).blame_only_first(count) { @blame_only_first(count) }
  }

  for level in 0..@floors.size {
    // So far, only the floors below this one have paid.
    invariant @rent_paid == old @rent_paid + rent_from(old @floors, motions, storm, tick, level)

    // Only they have given notice, too.
    invariant @notices == old @notices + notices_from(old @floors, motions, storm, tick, level)

    outcome = @floors[level].after(motions[level], storm, tick)
    @floors[level] = outcome.floor
    if outcome.pays { @rent_paid += rent(level) }
    if outcome.blames is some(blamed) { @notices.push(Notice { level, storm: blamed, tick }) }
  }
}

// `live` in a form that a claim can call.
pub fn Tenants.lived(self, motions: [Motion; max_floors], storm: StormId, tick: Tick) -> Tenants {
  var next = self
  next.live(motions, storm, tick)
  next
}

// These are the `earlier` tenants, with the same rent and notices, and maybe a new floor on top.
pub spec fn Tenants.is_extension_of(self, earlier: Tenants, has_new_floor: Bool) -> Bool {
  added = if has_new_floor {
    [Floor.just_built(earlier.last_month_paid(earlier.floors.size))]
  } else {
    []
  }

  @floors == earlier.floors + added
    and @rent_paid == earlier.rent_paid
    and @notices == earlier.notices
}

// The last month that a level paid for, whether or not its floor still stands.
pub spec fn Tenants.last_month_paid(self, level: Int) -> Size? {
  if not (0 <= level < max_floors) { return none }
  if level < @floors.size { @floors[level].last_month_paid } else { @paid_when_removed[level] }
}

// No notice, and no floor's queasiness, is put down to any but the first `count` storms.
pub spec fn Tenants.blame_only_first(self, count: Int) -> Bool {
  (every notice in @notices { notice.storm < count }) and every home in @floors {
    every id, dose in home.recorder.doses { id < count or dose == 0 }
  }
}

// The total of the first `count` storms' lines in the log.
pub spec fn Tenants.notices_naming_first(self, count: Int) -> Int {
  claim if count <= storm_count { result == @notices.count(notice => notice.storm < count) }

  if not (0 < count <= storm_count) { return 0 }
  @notices_naming_first(count - 1) + @notices_naming(count - 1)
}

// What the lowest `count` floors pay in a tick.
spec fn rent_from(
  floors: [Floor],
  motions: [Motion; max_floors],
  storm: StormId,
  tick: Tick,
  count: Int,
) -> Int {
  if not (0 < count <= floors.size <= max_floors) { return 0 }
  level = count - 1
  rent_from(floors, motions, storm, tick, level)
    + if floors[level].after(motions[level], storm, tick).pays { rent(level) } else { 0 }
}

// The notices that the lowest `count` floors give in a tick.
spec fn notices_from(
  floors: [Floor],
  motions: [Motion; max_floors],
  storm: StormId,
  tick: Tick,
  count: Int,
) -> [Notice] {
  if not (0 < count <= floors.size <= max_floors) { return [] }
  level = count - 1
  below = notices_from(floors, motions, storm, tick, level)
  blamed = floors[level].after(motions[level], storm, tick).blames else return below
  below + [Notice { level, storm: blamed, tick }]
}
