import ./calendar { ticks_per_day }

fn Recorder.after_ticks(self, ticks: Int, motion: Motion, storm: StormId) -> Recorder {
  var record = self
  for _ in 0..ticks { record = record.after(motion, storm) }
  record
}

test "motion at the limit is steady, and any more isn't" {
  expect Recorder.new().after_ticks(1000, comfort_limit, 0).feeling() == :steady
  expect Recorder.new().after(comfort_limit + 1, 0).feeling() == :queasy
}

test "a floor doesn't recover in the still middle of a swing" {
  jolted = Recorder.new().after(15_000, 0)
  expect jolted.after_ticks(10, 0, 0).queasiness() > jolted.queasiness()
}

test "seasickness wears off, but not at once" {
  sick = Recorder.new().after_ticks(100, 15_000, 0)
  expect sick.feeling() == :seasick
  expect sick.after_ticks(150, 0, 0).feeling() == :queasy
  expect sick.after_ticks(220, 0, 0).feeling() == :steady
}

test "the storm that did most is blamed, and not the last straw" {
  sick = Recorder.new().after_ticks(200, 12_000, 2)
  expect sick.after_ticks(199, 12_000, 3).worst_storm() == 2
  expect sick.after_ticks(200, 12_000, 3).worst_storm() == 3
}

test "a storm that has worn off isn't blamed" {
  recovered = Recorder.new().after_ticks(100, 15_000, 2).after_ticks(300, 0, 2)
  expect recovered.after(10_001, 3).worst_storm() == 3
}

test "the harm of two storms adds up" {
  sick = Recorder.new().after_ticks(100, 12_000, 2).after_ticks(50, 12_000, 3)
  expect sick.queasiness() == 300_000 and sick.feeling() == :seasick
  expect Recorder { ..sick, doses: [29_999; storm_count] }.feeling() == :queasy
}

test "from the brink of leaving, it takes about a quiet week to feel steady" {
  brink = Recorder.new().after_ticks(599, 11_000, 0)
  expect brink.queasiness() < unbearable <= brink.after(11_000, 0).queasiness()
  expect not brink.after_ticks(6 * ticks_per_day, 0, 0).is_steady()
  expect brink.after_ticks(7 * ticks_per_day, 0, 0).is_steady()
}
