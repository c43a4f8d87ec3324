// What a day's sky holds for one person, and how much she makes of each thing in it.
import json { Json }
import ./angles { Aspect, Contact, contacts }
import ./calendar { days_in_year }
import ./lore { Topic }
import ./sky { Body, Position }

// A transit is an angle from a body in the day's sky to one in the birth chart.
pub type Omen = transit(Contact) | retrograde(Position) | at_home(Position)

// A kind of omen, such as one planet's squares. This is what she gives a weight to. `body` is a
// first name.
pub data Influence { body: Text, manner: Manner }
pub type Manner = angle(Aspect) | retrograde | at_home
pub Influence is Json

// A Contact's angle and a Position's degree are true by their types. This says the rest.
pub spec fn Omen.is_in(self, day_chart: [Position], birth_chart: [Position]) -> Bool {
  match self {
    :transit(contact) => day_chart.has(contact.from) and birth_chart.has(contact.to)
    :retrograde(position) => day_chart.has(position) and position.is_retrograde
    :at_home(position) =>
      day_chart.has(position) and position.constellation.sign == position.body.home
  }
}

// Nothing in the sky is left out, so when she finds nothing to blame, there is nothing.
pub spec fn has_every_omen(found: [Omen], day_chart: [Position], birth_chart: [Position]) -> Bool {
  every contact in contacts(day_chart, birth_chart) { found.has(:transit(contact)) }
    and every position in day_chart {
      (not position.is_retrograde or found.has(:retrograde(position)))
        and (position.constellation.sign != position.body.home or found.has(:at_home(position)))
    }
}

pub fn omens(day_chart: [Position], birth_chart: [Position]) -> List<Omen> {
  claim every omen in result { omen.is_in(day_chart, birth_chart) }
  claim has_every_omen(result, day_chart, birth_chart)

  var found = contacts(day_chart, birth_chart).map(contact => Omen.transit(contact))
  for position in day_chart {
    if position.is_retrograde { found.push(:retrograde(position)) }
    if position.is_at_home() { found.push(:at_home(position)) }
  }

  found
}

pub fn Omen.influence(self) -> Influence {
  match self {
    :transit(contact) => Influence {
      body: contact.from.body.first_name,
      manner: :angle(contact.angle.aspect),
    }
    :retrograde(position) => Influence { body: position.body.first_name, manner: :retrograde }
    :at_home(position) => Influence { body: position.body.first_name, manner: :at_home }
  }
}

pub fn Omen.involves(self, body: Body) -> Bool {
  match self {
    :transit(contact) => contact.from.body == body or contact.to.body == body
    :retrograde(position) | :at_home(position) => position.body == body
  }
}

pub fn Omen.is_fair(self) -> Bool {
  match self {
    :transit(contact) => match contact.angle.aspect {
      :sextile | :trine => true
      :square | :opposite => false
      :conjunct => not contact.from.body.figure.is_harsh
    }
    :retrograde(_) => false
    :at_home(_) => true
  }
}

// A transit touches whatever the body in the birth chart rules.
pub fn Omen.topic(self) -> Topic {
  match self {
    :transit(contact) => contact.to.body.figure.topic
    :retrograde(position) | :at_home(position) => position.body.figure.topic
  }
}

type Strength = Int where 1 <= it <= 9

// Swift bodies count for more, or a slow planet would give the same forecast for months.
fn Omen.strength(self) -> Strength {
  :transit(contact) = self else return 3
  period = contact.from.body.orbit.wheel.period
  contact.angle.closeness
    + if period < days_in_year { 3 } else if period == days_in_year { 1 } else { 0 }
}

// Every influence starts with a weight of 1, and gains 1 for each miss that she blames on it.
pub data Weights { misses: Map<Influence, u32> = Map() }
pub Weights is Json

pub fn Weights.of(self, influence: Influence) -> Int { 1 + Int(@misses.get(influence) else 0) }

pub fn Weights.raise(edit self, influence: Influence) { @misses.get_or_insert(influence, 0) += 1 }

pub fn Weights.force(self, omen: Omen) -> Int { omen.strength() * @of(omen.influence()) }

pub type Luck = bad | mixed | good
pub Luck is Json

// The few omens that she goes by, and their total force each way. She overlooks the rest.
pub data Outlook { heeded: List<Omen> = [], fair: Int = 0, ill: Int = 0 }

const omens_to_heed = 3

// Heeds the most forceful omens that come from different bodies and touch different topics.
pub fn outlook(all_omens: [Omen], weights: Weights) -> Outlook {
  claim every omen in result.heeded { all_omens.has(omen) }

  var outlook = Outlook {}
  for omen in all_omens.sorted_by(omen => -weights.force(omen)) {
    if outlook.heeded.size == omens_to_heed { break }
    if outlook.heeded.any(other => overlaps(omen, other)) { continue }

    force = weights.force(omen)
    if omen.is_fair() { outlook.fair += force } else { outlook.ill += force }
    outlook.heeded.push(omen)
  }

  outlook
}

fn overlaps(omen: Omen, other: Omen) -> Bool {
  omen.topic() == other.topic() or omen.influence().body == other.influence().body
}

// One side has to be more than twice as strong as the other.
pub fn Outlook.luck(self) -> Luck {
  if @fair > 2 * @ill { :good } else if @ill > 2 * @fair { :bad } else { :mixed }
}
