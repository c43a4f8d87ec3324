// A world's sky, and where everything in it stands on a given day.
import json { Json }
import ./calendar { Calendar, Day }
import ./lore { Figure, Sign }
import ./orbits { Degree, Orbit }

// `first_name` is the name that it had when the sky was made, and is what her records know it by. A
// body is strong while it's in its `home` constellation.
pub data Body { first_name: Text, figure: Figure, orbit: Orbit, home: Sign }
pub Body is Json { first_name as "name" }

// It reaches from `start` to where the next one starts.
pub data Constellation { sign: Sign, name: Text, start: Degree }

pub type Seed = Int

// The sun is the first body, and the great moon is the second.
pub data Sky {
  seed: Seed,
  world: Text,
  calendar: Calendar,
  bodies: List<Body>,
  constellations: List<Constellation>,
} where bodies.size >= 2 and is_zodiac(constellations)

pub Sky is Json

fn is_zodiac(constellations: [Constellation]) -> Bool {
  constellations.size > 0
    and constellations[0].start == 0
    and every i in 1..constellations.size { constellations[i - 1].start < constellations[i].start }
}

pub fn Sky.sun(self) -> read Body { @bodies[0] }
pub fn Sky.great_moon(self) -> read Body { @bodies[1] }

// Only this module can make a Position, so no reading can put a body where it isn't.
pub type Position {
  pub readonly body: Body,
  pub readonly day: Day,
  pub readonly degree: Degree,
  pub readonly constellation: Constellation,
  pub readonly is_retrograde: Bool,
}
  claim @degree == @body.orbit.degree(@day)
  claim @is_retrograde == @body.orbit.is_retrograde(@day)

pub fn Position.is_at_home(self) -> Bool { @constellation.sign == @body.home }

// The degree after the last one of the constellation at this index.
pub fn Sky.end_of(self, index: Size) -> Int { @constellations.get(index + 1)?.start else 360 }

pub fn Sky.constellation_at(self, degree: Degree) -> Constellation {
  claim any index in 0..@constellations.size {
    result == @constellations[index] and result.start <= degree < @end_of(index)
  }

  index = @constellations.find_last_where(each => each.start <= degree)
    else panic("the first constellation starts at 0")
  @constellations[index]
}

pub fn Sky.position(self, body: Body, day: Day) -> Position uses nothing {
  degree = body.orbit.degree(day)
  Position {
    body,
    day,
    degree,
    constellation: @constellation_at(degree),
    is_retrograde: body.orbit.is_retrograde(day),
  }
}

// Where every body stands on this day.
pub fn Sky.chart(self, day: Day) -> List<Position> uses nothing {
  claim result.size == @bodies.size
  claim every index, position in result {
    position.body == @bodies[index]
      and position.day == day
      and position.constellation == @constellation_at(position.degree)
  }

  @bodies.map(body => @position(body, day))
}

pub type Phase = new | waxing | full | waning

// What each phase means. It's worded apart from the code below, which is checked against it.
pub spec fn is_in_phase(moon: Degree, phase: Phase, sun: Degree) -> Bool {
  ahead = (moon - sun).floor_mod(360)
  behind = (sun - moon).floor_mod(360)
  match phase {
    :new => min(ahead, behind) <= 15
    :full => min(ahead, behind) >= 180 - 15
    :waxing => 15 < ahead < 180 - 15
    :waning => 15 < behind < 180 - 15
  }
}

// How a moon looks, which depends on how far ahead of the sun it is.
pub fn Sky.phase(self, moon: Body, day: Day) -> Phase {
  claim every phase: Phase {
    (result == phase) == is_in_phase(moon.orbit.degree(day), phase, @bodies[0].orbit.degree(day))
  }

  match (moon.orbit.degree(day) - @sun().orbit.degree(day)).floor_mod(360) {
    16..=164 => :waxing
    165..=195 => :full
    196..=344 => :waning
    else => :new
  }
}

pub fn Body.is_moon(self) -> Bool { @figure is :moon | :dark_moon }
