// Simple players, whose results show that both retuning and bracing are worth the trouble.
import ./calendar { ticks_per_day }
import ./game { Game, Work }
import ./tower { max_braces, max_floors, starting_floors }
import ./tuning

pub data Player { retunes: Bool, braces_per_floor: Int }

pub fn Player.play(self, seed: Int) -> Game {
  var season = Game.new(seed)
  while not season.is_over() {
    if season.now() % ticks_per_day == 0 {
      season.buy(@next_work(season)) catch _ {}  // It tries again tomorrow.
      while @retunes and tuning.advice(season.tower.rhythm(), season.pendulum) is some(adjustment) {
        season.adjust(adjustment)
      }
    }

    season.tick()
  }

  season
}

// Braces go on before each floor, most of them low down, and take all the rent once it's topped
// out.
fn Player.next_work(self, season: Game) -> Work {
  braces = season.tower.braces
  wanted = @braces_per_floor
    * if braces.size == max_floors { 100 } else { braces.size - starting_floors }
  if braces.sum(count => Int(count)) >= wanted { return :add_floor }
  unfinished =
    List.filled_by(braces.size, level => level).filter(level => braces[level] < max_braces)
  weakest = unfinished.min_by(level => level + 6 * braces[level]) else return :add_floor
  :stiffen(weakest)
}

const seasons = 10

fn Player.wins(self) -> Size {
  List.filled_by(seasons, seed => @play(seed).is_won()).count(won => won)
}

test "a player who retunes and braces usually wins" {
  set_time_limit(120s)
  expect Player { retunes: true, braces_per_floor: 3 }.wins() >= 7
}

test "a player who only retunes, or only braces, seldom wins" {
  set_time_limit(120s)
  retunes = each(true, false)
  expect Player { retunes, braces_per_floor: if retunes { 0 } else { 3 } }.wins() <= 2
}
