import ./calendar { ticks_per_day }
import ./helpers { moment }

const full_rent = 5 + 6 + 7 + 8 + 9

// A house whose clock runs on from one stretch of weather to the next.
type House { roll: Tenants = Tenants.new(), tick: Size = 0 }

fn House.shake(edit self, days: Int, level: Size, motion: Motion, storm: StormId = 0) {
  var motions: [Motion; max_floors] = [0; max_floors]
  motions[level] = motion
  for _ in 0..days * ticks_per_day {
    @roll.live(motions, storm, @tick)
    @tick += 1
  }
}

fn House.wait(edit self, ticks: Int) {
  for _ in 0..ticks {
    @roll.live([0; max_floors], 0, @tick)
    @tick += 1
  }
}

fn House.rest(edit self, days: Int) { @wait(days * ticks_per_day) }

test "steady floors pay on the 1st, and not again until the next 1st" {
  var house = House {}
  house.rest(1)
  expect house.roll.rent_paid == full_rent
  house.rest(27)
  expect house.roll.rent_paid == full_rent
  house.rest(1)
  expect house.roll.rent_paid == 2 * full_rent
}

test "a queasy floor holds its rent back until it feels steady" {
  var house = House {}
  house.shake(5, 4, 11_000)
  expect house.roll.rent_paid == full_rent - 9
  house.rest(23)
  expect house.roll.rent_paid == full_rent and house.roll.notices.is_empty()
}

test "only the floor that's shaken leaves, with one notice that names the storm" {
  var house = House {}
  house.shake(10, 2, 20_000, storm: 6)
  expect house.roll.notices == [Notice { level: 2, storm: 6, tick: 59 }]
  expect house.roll.floors.map(home => home.is_occupied()) == [true, true, false, true, true]
}

test "tenants who had no steady moment all month leave without paying" {
  var house = House {}
  house.shake(20, 4, 10_100, storm: 1)
  house.shake(8, 4, 10_100, storm: 2)
  expect house.roll.notices == [Notice { level: 4, storm: 1, tick: moment("Oct 1") - 1 }]
  expect house.roll.rent_paid == full_rent - 9
}

test "an empty floor pays nothing until it's let again" {
  var house = House {}
  house.rest(1)
  house.shake(2, 4, 20_000)
  house.rest(40)
  expect house.roll.occupied_floors() == 4 and house.roll.rent_paid == 2 * full_rent - 9
  house.rest(1)
  expect house.roll.occupied_floors() == 5 and house.roll.rent_paid == 2 * full_rent
}

test "a new floor stands empty for 7 days, and its tenants then pay the whole month" {
  var house = House {}
  house.rest(10)
  house.roll.add_floor()
  house.rest(7)
  expect house.roll.occupied_floors() == 5 and house.roll.rent_paid == full_rent
  house.wait(1)
  expect house.roll.occupied_floors() == 6 and house.roll.rent_paid == full_rent + 10
}

test "an abandoned floor stands empty for 40 days" {
  var house = House {}
  house.shake(2, 4, 20_000)
  expect house.roll.notices.map(notice => notice.tick) == [house.tick - 1]
  house.rest(40)
  expect house.roll.occupied_floors() == 4
  house.wait(1)
  expect house.roll.occupied_floors() == 5
}

test "a new floor isn't let while it's unsteady" {
  var house = House {}
  house.roll.add_floor()
  house.shake(10, 5, 11_000)
  expect house.roll.occupied_floors() == 5 and house.roll.rent_paid == full_rent
  house.rest(10)
  expect house.roll.occupied_floors() == 6 and house.roll.rent_paid == full_rent + 10
}
