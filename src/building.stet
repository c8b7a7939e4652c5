// One tower's side of a season: how it sways, who lives in it, and the worst that each storm did.
import ./calendar { Tick }
import ./pendulum { Pendulum }
import ./sway { Motion, Sway }
import ./tenants { Tenants }
import ./tower { Tower }
import ./weather { Weather, storm_count }

pub data Building {
  sway: Sway = Sway.new(),
  tenants: Tenants = Tenants.new(),
  // For each storm, the highest reading on any floor while it answered for the motion.
  worst_motions: [Motion; storm_count] = [0; storm_count],
}

// Returns the building one tick later. The ghost has no `weight`.
pub fn Building.after(
  take self,
  built: Tower,
  weight: Pendulum?,
  season: Weather,
  tick: Tick,
) -> Building {
  // The tower takes this tick's wind, and its tenants then feel that tower's motion, once each.
  // Nothing else moves the tower, or adds to its rent or its notices.
  claim identical(result.sway, @sway.blown(built.loads, weight, season.wind(tick)))
  claim result.tenants == @tenants.lived(result.sway.motions, season.storm_responsible(tick), tick)

  // The answering storm's worst motion rises to this tick's highest reading, and no other changes.
  claim every id, worst in result.worst_motions {
    if id == season.storm_responsible(tick) {
      worst == max(@worst_motions[id], result.sway.highest_reading(built))
    } else {
      worst == @worst_motions[id]
    }
  }

  responsible = season.storm_responsible(tick)
  var next = self
  next.sway.blow(built.loads, weight, season.wind(tick))
  next.tenants.live(next.sway.motions, responsible, tick)
  next.worst_motions[responsible] =
    max(next.worst_motions[responsible], next.sway.highest_reading(built))
  next
}

// Each floor that had tenants is still there, and each one that's there is just as it was.
pub spec fn Building.keeps_everyone_in(self, earlier: Building) -> Bool {
  @tenants.rent_paid == earlier.tenants.rent_paid
    and @tenants.notices == earlier.tenants.notices
    and every level, home in earlier.tenants.floors {
      if level < @tenants.floors.size {
        @tenants.floors[level] == home
      } else {
        not home.is_occupied()
      }
    }
}
