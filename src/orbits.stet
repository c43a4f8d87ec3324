// How a body moves across the sky: on a wheel, with a second wheel that swings it ahead and behind.
// All of it is whole-number arithmetic on the day, so every machine gets the same sky.
import json { Json }
import ./calendar { Day }

const seconds_in_degree = 3600
const circle = 360 * seconds_in_degree
const half_circle = circle / 2
const seconds_in_radian = 206_265

pub type Degree = Int where 0 <= it < 360
type ArcSeconds = Int where 0 <= it < circle
type Swing = Int where 0 <= it <= circle / 4

// The days that one turn takes.
pub type Period = Int where 10 <= it <= 100_000

// `start` is where the wheel stood on day 0.
pub data Wheel { period: Period, start: Degree }

// `swing` is the farthest that the epicycle takes the body from its place on the main wheel.
pub data Orbit { wheel: Wheel, epicycle: Wheel, swing: Swing }
pub Orbit is Json

pub fn Orbit.steady(wheel: Wheel) -> Orbit { Orbit { wheel, epicycle: wheel, swing: 0 } }

// An orbit that runs backward for about a fifth of the time. The epicycle has to be at least twice
// as fast as the wheel.
pub fn Orbit.looping(wheel: Wheel, epicycle: Wheel) -> Orbit {
  require wheel.period >= 2 * epicycle.period

  // This swing would just bring the body to a halt.
  halting = seconds_in_radian * epicycle.period / (wheel.period - epicycle.period)
  Orbit { wheel, epicycle, swing: halting * 13 / 10 }
}

// Where a saved orbit puts its body, in seconds of arc. A book holds its orbits but not this
// arithmetic, so to change it would move the sky of every old book. It shares nothing with the code
// below, which is checked against it.
spec fn formula_place(orbit: Orbit, day: Int) -> Int {
  mean = formula_turn(orbit.wheel, day)
  anomaly = (formula_turn(orbit.epicycle, day) - mean).floor_mod(1_296_000)
  (mean + formula_swing(orbit.swing, anomaly)).floor_mod(1_296_000)
}

spec fn formula_turn(wheel: Wheel, day: Int) -> Int {
  (wheel.start * 3600 + day.floor_mod(wheel.period) * 1_296_000 / wheel.period) % 1_296_000
}

spec fn formula_swing(swing: Int, anomaly: Int) -> Int {
  arch = (anomaly % 648_000) * (648_000 - anomaly % 648_000)
  size = swing * 16 * arch / (5 * 648_000 * 648_000 - 4 * arch)
  if anomaly < 648_000 { size } else { -size }
}

pub fn Orbit.degree(self, day: Day) -> Degree uses nothing {
  claim result == formula_place(self, day) / 3600

  @longitude(day) / seconds_in_degree
}

// Whether the body has moved backward since the day before.
pub fn Orbit.is_retrograde(self, day: Day) -> Bool uses nothing {
  claim result
    == (0
      < (formula_place(self, day - 1) - formula_place(self, day)).floor_mod(1_296_000)
      < 648_000)

  (@longitude(day) - @longitude(day - 1)).floor_mod(circle) > half_circle
}

fn Orbit.longitude(self, day: Int) -> ArcSeconds {
  mean = @wheel.angle(day)
  anomaly = (@epicycle.angle(day) - mean).floor_mod(circle)
  (mean + times_sine(@swing, anomaly)).floor_mod(circle)
}

fn Wheel.angle(self, day: Int) -> ArcSeconds {
  (@start * seconds_in_degree + day.floor_mod(@period) * circle / @period) % circle
}

// Bhaskara's approximation, which is within 0.2% of the true sine.
fn times_sine(swing: Swing, angle: ArcSeconds) -> Int {
  within_half = angle % half_circle
  arch = within_half * (half_circle - within_half)
  size = swing * 16 * arch / (5 * half_circle * half_circle - 4 * arch)
  if angle < half_circle { size } else { -size }
}
