// The angles between two bodies that an astrologer finds meaningful.
import json { Json }
import ./orbits { Degree }
import ./sky { Position }

// How many degrees an angle may be from exact, and still count.
pub const orb = 5

pub table Aspect | degrees: Degree | noun: Str {
  conjunct       | 0               | "conjunction"
  sextile        | 60              | "sextile"
  square         | 90              | "square"
  trine          | 120             | "trine"
  opposite       | 180             | "opposition"
}

pub Aspect is Json

// It's 1 at the edge of the orb, and greatest when the angle is exact.
pub type Closeness = Int where 1 <= it <= orb + 1

pub data Angle { aspect: Aspect, closeness: Closeness }

// What it means for two places to be at an angle. It's worded apart from the code below, which is
// checked against it.
pub spec fn is_at_angle(a: Degree, aspect: Aspect, b: Degree) -> Bool {
  exact = match aspect {
    :conjunct => 0
    :sextile => 60
    :square => 90
    :trine => 120
    :opposite => 180
  }

  exact - 5 <= min((a - b).floor_mod(360), (b - a).floor_mod(360)) <= exact + 5
}

pub fn angle_between(a: Degree, b: Degree) -> Angle? {
  claim every aspect: Aspect { is_at_angle(a, aspect, b) == (result?.aspect == aspect) }

  one_way = (a - b).abs()
  apart = min(one_way, 360 - one_way)
  for aspect in Aspect.all {
    off = (apart - aspect.degrees).abs()
    if off <= orb { return Angle { aspect, closeness: orb + 1 - off } }
  }

  none
}

// Two bodies at a meaningful angle. Only this module can make one.
pub type Contact {
  pub readonly from: Position,
  pub readonly to: Position,
  pub readonly angle: Angle,
}
  claim is_at_angle(@from.degree, @angle.aspect, @to.degree)

// Every angle from a body of one chart to a body of the other.
pub fn contacts(chart: [Position], other: [Position]) -> List<Contact> {
  claim every contact in result { chart.has(contact.from) and other.has(contact.to) }
  claim every from in chart {
    every to in other {
      every aspect: Aspect {
        if is_at_angle(from.degree, aspect, to.degree) {
          any contact in result {
            contact.from == from and contact.to == to and contact.angle.aspect == aspect
          }
        }
      }
    }
  }

  var found = List<Contact>()
  for from in chart {
    for to in other {
      if angle_between(from.degree, to.degree) is some(angle) {
        found.push(Contact { from, to, angle })
      }
    }
  }

  found
}

pub fn Contact.is_harmonious(self) -> Bool {
  match @angle.aspect {
    :sextile | :trine => true
    :square | :opposite => false
    :conjunct => not @from.body.figure.is_harsh and not @to.body.figure.is_harsh
  }
}

expect angle_between(358, 2) == Angle { aspect: :conjunct, closeness: 2 }
expect angle_between(10, 250) == Angle { aspect: :trine, closeness: 6 }
expect angle_between(0, 95) == Angle { aspect: :square, closeness: 1 }
expect angle_between(0, 96) is none
