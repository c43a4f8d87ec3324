import math { tau }

const sun = Wheel { period: 360, start: 0 }

test "a steady body moves evenly, before year 0 too" {
  orbit = Orbit.steady(sun)
  expect [-1, 0, 90, 360].map(day => orbit.degree(day)) == [359, 0, 90, 0]
  expect not orbit.is_retrograde(each(-1, 0, 1, 360))
}

test "an outer planet runs backward once a lap, while it's opposite the sun" {
  orbit = Orbit.looping(Wheel { period: each(1080, 10_800), start: 40 }, sun)
  var turns = 0
  for day in 0..10_800 {
    // It turns 40 degrees of anomaly from opposition, where the widest swing adds 24 more.
    if orbit.is_retrograde(day) { expect 114 < (orbit.degree(day) - day).floor_mod(360) < 246 }
    if orbit.is_retrograde(day) and not orbit.is_retrograde(day + 1) { turns += 1 }
  }

  expect turns == 30 - 10_800 / orbit.wheel.period
}

test "an orbit matches the same motion in floating point" (orbit: Orbit, day: Day) {
  turn = orbit.wheel.turns(day)
  swing = F64(orbit.swing) / 3600.0 * ((orbit.epicycle.turns(day) - turn) * tau).sin()
  expected = (turn * 360.0 + swing).floor().to_int() else panic("it's a few hundred at most")
  expect (orbit.degree(day) - expected).floor_mod(360) is 0 | 1 | 359
}

fn Wheel.turns(self, day: Int) -> F64 {
  F64(@start) / 360.0 + F64(day.floor_mod(@period)) / F64(@period)
}
