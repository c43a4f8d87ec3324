// How a body moves across the sky: on a wheel, with a second wheel that swings it ahead and behind.
// All of it is whole-number arithmetic on the day, so every machine gets the same sky.
import json { Json }
import ./calendar { Day }

const seconds_in_degree = 3600
const circle = 360 * seconds_in_degree
const half_circle = circle / 2
const seconds_in_radian = 206_265

pub type Degree = Int where 0 <= it < 360
type ArcSeconds = Int where 0 <= it < circle
type Swing = Int where 0 <= it <= circle / 4

// The days that one turn takes.
pub type Period = Int where 10 <= it <= 100_000

// `start` is where the wheel stood on day 0.
pub data Wheel { period: Period, start: Degree }

// `swing` is the farthest that the epicycle takes the body from its place on the main wheel.
pub data Orbit { wheel: Wheel, epicycle: Wheel, swing: Swing }
pub Orbit is Json

pub fn Orbit.steady(wheel: Wheel) -> Orbit { Orbit { wheel, epicycle: wheel, swing: 0 } }

// An orbit that runs backward for about a fifth of the time. The epicycle has to be at least twice
// as fast as the wheel.
pub fn Orbit.looping(wheel: Wheel, epicycle: Wheel) -> Orbit {
  require wheel.period >= 2 * epicycle.period

  // This swing would just bring the body to a halt.
  halting = seconds_in_radian * epicycle.period / (wheel.period - epicycle.period)
  Orbit { wheel, epicycle, swing: halting * 13 / 10 }
}

pub fn Orbit.degree(self, day: Day) -> Degree uses nothing { @longitude(day) / seconds_in_degree }

// Whether the body has moved backward since the day before.
pub fn Orbit.is_retrograde(self, day: Day) -> Bool uses nothing {
  (@longitude(day) - @longitude(day - 1)).floor_mod(circle) > half_circle
}

fn Orbit.longitude(self, day: Int) -> ArcSeconds {
  mean = @wheel.angle(day)
  anomaly = (@epicycle.angle(day) - mean).floor_mod(circle)
  (mean + times_sine(@swing, anomaly)).floor_mod(circle)
}

fn Wheel.angle(self, day: Int) -> ArcSeconds {
  (@start * seconds_in_degree + day.floor_mod(@period) * circle / @period) % circle
}

// Bhaskara's approximation, which is within 0.2% of the true sine.
fn times_sine(swing: Swing, angle: ArcSeconds) -> Int {
  within_half = angle % half_circle
  arch = within_half * (half_circle - within_half)
  size = swing * 16 * arch / (5 * half_circle * half_circle - 4 * arch)
  if angle < half_circle { size } else { -size }
}
