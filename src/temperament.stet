// Reads a character's nature from the sky at their birth.
import ./almanac { cite_contact, cite_place, describe_positions }
import ./angles { Contact, contacts }
import ./book { Character }
import ./lore { Element }
import ./names { Names }
import ./prose { capitalized, cited, paragraph }
import ./sky { Position, Sky }

const angles_to_read = 3

pub fn read_chart(sky: Sky, names: Names, person: Character) -> Text {
  chart = sky.chart(person.birthday)
  name = person.name
  sun = sky.position(sky.sun(), person.birthday)
  moon = sky.position(sky.great_moon(), person.birthday)
  sign = sun.constellation.sign

  var text = paragraph("The birth chart of {name}, {sky.calendar.show(person.birthday)}:")
    + describe_positions(sky, names, person.birthday)
    + "Temperament:\n"
    + cited("{name} is {sign.gift}, but {sign.flaw}.", cite_place(sun, names))
    + cited("In private, {name} longs {moon.constellation.sign.longing}.", cite_place(moon, names))
    + read_element(chart, names)

  for contact in closest_angles(chart).first_items(angles_to_read) {
    text.add(cited(read_angle(contact), cite_contact(contact, names)))
  }

  if chart.first_where(position => position.is_retrograde) is some(planet) {
    text.add(
      cited("What {name} hides best is {planet.body.figure.urge}.", cite_place(planet, names))
    )
  }

  text
}

fn read_element(chart: [Position], names: Names) -> Text {
  element = Element.all.max_by(element => bodies_in(chart, element).size)
    else panic("there are four elements")
  cited(
    "This is someone who {element.nature}.",
    "in {element} constellations: "
      + bodies_in(chart, element).map(body => names.of(body)).join(", "),
  )
}

fn bodies_in(chart: [Position], element: Element) -> List<Text> {
  chart.filter(each => each.constellation.sign.element == element).map(each => each.body.first_name)
}

// Each angle within the chart once, the most exact first. It goes by first names, since those never
// change.
fn closest_angles(chart: [Position]) -> List<Contact> {
  contacts(chart, chart)
    .filter(contact => contact.from.body.first_name < contact.to.body.first_name)
    .sorted_by(contact => -contact.angle.closeness)
}

fn read_angle(contact: Contact) -> Text {
  first = contact.from.body.figure.urge
  second = contact.to.body.figure.urge
  capitalized(match contact.angle.aspect {
    :conjunct => "{first} and {second} are one and the same feeling."
    :sextile => "{first} finds a quiet ally in {second}."
    :square => "{first} is forever tripping over {second}."
    :trine => "{first} comes easily, and brings {second} with it."
    :opposite => "life swings between {first} and {second}, and rests at neither."
  })
}
