// Plain descriptions of the sky. Every reading cites the sky through the functions here.
import ./angles { Contact }
import ./calendar { Day, days_in_year }
import ./names { Names }
import ./omens { Influence, Omen }
import ./prose { columns, paragraph }
import ./sky { Body, Position, Sky }

pub fn describe_world(sky: Sky, names: Names) -> Text {
  bodies: List<List<Text>> = sky.bodies.map(body => [
    names.of(body.first_name),
    body.figure.title,
    "rules {body.figure.topic}",
    describe_motion(body),
  ])

  var constellations = List<List<Text>>()
  for index, each in sky.constellations {
    residents =
      sky.bodies.filter(body => body.home == each.sign).map(body => names.of(body.first_name))
    constellations.push([
      "the {each.name}",
      "{each.start}° to {sky.end_of(index) - 1}°",
      "{each.sign.element}",
      if residents.is_empty() { "" } else { "home of " + residents.join(", ") },
    ])
  }

  months = List.filled_by(12, index => "{sky.calendar.months[index]} ({index + 1})")
  "The lights above {sky.world} (seed {sky.seed}):\n"
    + columns(bodies)
    + "Its constellations:\n"
    + columns(constellations)
    + "Its months, of 30 days each:\n"
    + columns(months.chunks(4).map(row => copy row))
}

fn describe_motion(body: Body) -> Text {
  period = body.orbit.wheel.period
  if body.figure.is_planet() and period == days_in_year { return "stays near the sun" }
  "goes round in {period.with_commas()} days"
}

// A table of where everything stands on this day.
pub fn describe_positions(sky: Sky, names: Names, day: Day) -> Text {
  rows: List<List<Text>> = sky.chart(day).map(position => [
    names.of(position.body.first_name),
    position.body.figure.title,
    "{position.degree}°",
    "in the {position.constellation.name}",
    remarks(sky, position).join(", "),
  ])

  columns(rows, [:left, :left, :right])
}

fn remarks(sky: Sky, position: Position) -> List<Text> {
  var remarks = List<Text>()
  if position.body.is_moon() { remarks.push(sky.phase(position.body, position.day).name) }
  if position.is_retrograde { remarks.push("retrograde") }
  if position.is_at_home() { remarks.push("at home") }
  remarks
}

pub fn describe_day(sky: Sky, names: Names, day: Day) -> Text {
  paragraph("The sky on {sky.calendar.show(day)}:") + describe_positions(sky, names, day)
}

pub fn cite_place(position: Position, names: Names) -> Text {
  motion = if position.is_retrograde { "retrograde " } else { "" }
  home = if position.is_at_home() { ", its home" } else { "" }
  "{body_at(position, names)} is {motion}in the {position.constellation.name}{home}"
}

// The two labels say whose bodies these are, as in "Mira's ".
pub fn cite_contact(
  contact: Contact,
  names: Names,
  from_label: Str = "",
  to_label: Str = "",
) -> Text {
  "{from_label}{body_at(contact.from, names)} is {contact.angle.aspect} "
    + "{to_label}{body_at(contact.to, names)}"
}

pub fn cite_omen(omen: Omen, names: Names) -> Text {
  match omen {
    :transit(contact) => cite_contact(contact, names, to_label: "birth ")
    :retrograde(position) | :at_home(position) => cite_place(position, names)
  }
}

pub fn name_influence(influence: Influence, names: Names) -> Text {
  body = names.of(influence.body)
  match influence.manner {
    :angle(aspect) => "{body}'s {aspect.noun}s"
    :retrograde => "{body} in retrograde"
    :at_home => "{body} at home"
  }
}

pub fn describe_renaming(body: Body, old_name: Str, new_name: Str) -> Text {
  "{old_name}, {body.figure.title}, is now called {new_name}."
}

fn body_at(position: Position, names: Names) -> Text {
  "{names.of(position.body.first_name)} at {position.degree}°"
}
