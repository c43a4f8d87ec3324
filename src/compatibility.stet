// Reads how two characters suit each other, from the angles between their birth charts.
import ./almanac { cite_contact, cite_place }
import ./angles { Contact, contacts }
import ./book { Character }
import ./lore { Element }
import ./names { Names }
import ./prose { capitalized, cited, paragraph }
import ./sky { Sky }

const angles_of_each_kind = 2

pub fn read_match(sky: Sky, names: Names, one: Character, other: Character) -> Text {
  angles = contacts(sky.chart(one.birthday), sky.chart(other.birthday))
    .sorted_by(contact => -importance(contact))
  bonds = angles.filter(contact => contact.is_harmonious())
  strains = angles.filter(contact => not contact.is_harmonious())
  suns = (sky.position(sky.sun(), one.birthday), sky.position(sky.sun(), other.birthday))

  var text = paragraph("{one.name} and {other.name}: {verdict(harmony(angles))}.")
    + paragraph(
      mixture(suns.0.constellation.sign.element, suns.1.constellation.sign.element),
      indent: 2,
    )
    + "    ({one.name}'s {cite_place(suns.0, names)})\n"
    + "    ({other.name}'s {cite_place(suns.1, names)})\n"

  for (heading, kind) in [("What binds them:\n", bonds), ("What divides them:\n", strains)] {
    if not kind.is_empty() { text.add(heading) }
    for contact in kind.first_items(angles_of_each_kind) {
      text.add(
        cited(
          read_angle(contact, one.name, other.name),
          cite_contact(contact, names, "{one.name}'s ", "{other.name}'s "),
        )
      )
    }
  }

  text
}

// An angle counts double if it touches the sun, the great moon or the planet of love.
fn importance(contact: Contact) -> Int {
  is_personal = [contact.from.body.figure, contact.to.body.figure].any(
    figure => figure is :sun | :moon or figure.topic == :love
  )
  contact.angle.closeness * if is_personal { 2 } else { 1 }
}

// The harmonious angles' share of them all, in percent. It's none if there are no angles.
fn harmony(angles: [Contact]) -> Int? {
  if angles.is_empty() { return none }
  100 * angles.filter(contact => contact.is_harmonious()).sum(importance) / angles.sum(importance)
}

table verdict(harmony: Int?) -> Str {
  none          => "their stars have never been introduced"
  some(0..=34)  => "keep them apart, or keep the crockery cheap"
  some(35..=47) => "a stormy pair, though never a dull one"
  some(48..=59) => "a workable match, if both will work"
  some(60..=72) => "a warm match, with enough grit to make a pearl"
  else          => "a match that ballads get written about"
}

fn mixture(one: Element, other: Element) -> Str {
  match (one, other) {
    (:ember, :ember) => "Two embers make a fine blaze, and nobody to fetch water."
    (:tide, :tide) => "Two tides understand each other without a word, and sulk the same way."
    (:stone, :stone) => "Two stones will make a wall, once they agree on where."
    (:gale, :gale) => "Two gales will never run out of talk, or get around to supper."
    (:ember, :tide) | (:tide, :ember) =>
      "Ember and tide make steam: much power, and poor visibility."
    (:ember, :stone) | (:stone, :ember) => "Ember and stone make a hearth, or else a kiln."
    (:ember, :gale) | (:gale, :ember) => "Gale feeds ember, and the neighbors should be told."
    (:tide, :stone) | (:stone, :tide) =>
      "Tide and stone make a harbor, and one wears the other smooth."
    (:tide, :gale) | (:gale, :tide) => "Gale and tide can carry a ship a long way, or sink it."
    (:stone, :gale) | (:gale, :stone) =>
      "Gale howls and stone waits, and each thinks it is winning."
  }
}

fn read_angle(contact: Contact, one: Str, other: Str) -> Text {
  first = "{contact.from.body.figure.urge} in {one}"
  second = "{contact.to.body.figure.urge} in {other}"
  capitalized(match contact.angle.aspect {
    :conjunct if contact.is_harmonious() => "{first} recognizes {second} at first sight."
    :conjunct => "{first} brings out the worst of {second}."
    :sextile => "{first} makes room for {second}."
    :square => "{first} grates on {second}."
    :trine => "{first} is just what {second} needs."
    :opposite => "{first} and {second} pull opposite ways."
  })
}
