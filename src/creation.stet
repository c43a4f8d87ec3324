// Makes a sky from a seed.
import random { Rng }
import ./calendar { Calendar, days_in_year }
import ./lore { Figure, Sign, Topic }
import ./orbits { Orbit, Period, Wheel }
import ./prose { capitalized }
import ./sky { Body, Constellation, Seed, Sky }

const name_starts = """
  Ash Bel Cor Dru Esk Fal Gor Hal Ish Jor Kes Lum
  Mor Nym Orr Pel Quil Rhe Sar Thes Ulm Vesh Wyr Yss Zan
  """

const name_ends = "a ara eth iel ion is oth une ux ai en ira"
const month_starts = "Frost Thaw Seed Rain Bloom Bright Hay Gold Reap Rust Mist Night"
const month_ends = "tide fall wane mere rise march wake"

const epithets = """
  Glass Drowned Iron Sleeping Burning Salt Crooked Silver
  Blind Laughing Hollow Winter Copper Lost Amber Patient
  """

// The sun starts each year at 0 degrees, and moves one degree a day.
const year = Wheel { period: days_in_year, start: 0 }

pub fn create_sky(seed: Seed) -> Sky uses nothing {
  var rng = random.new(seed)
  constellations = draw_constellations(edit rng)
  months = month_starts.words().map(start => "{start}{draw_word(edit rng, month_ends)}")
  orbits = draw_orbits(edit rng)

  // Each name starts differently, so that no two are confused.
  names = rng.sample(name_starts.words().list(), orbits.size + 1)
    .map(start => "{start}{draw_word(edit rng, name_ends)}")

  var bodies = List<Body>()
  for index, (figure, orbit) in orbits {
    home = constellations[rng.below(constellations.size)].sign
    bodies.push(Body { first_name: names[index + 1], figure, orbit, home })
  }

  Sky { seed, world: names[0], calendar: Calendar { months }, bodies, constellations }
}

// Draws 9 to 13 constellations of unequal widths.
fn draw_constellations(edit rng: Rng) -> List<Constellation> {
  count = 9 + rng.below(5)
  signs = rng.sample(Sign.all, count)
  adjectives = rng.sample(epithets.words().list(), count)
  var constellations = List<Constellation>()
  for index, sign in signs {
    start = if index == 0 { 0 } else { index * 360 / count + rng.below(17) - 8 }
    noun = capitalized(sign.name)
    constellations.push(Constellation { sign, name: "{adjectives[index]} {noun}", start })
  }

  constellations
}

// Draws the sun, one or two moons, and four to six planets that each rule a different topic.
fn draw_orbits(edit rng: Rng) -> List<(Figure, Orbit)> {
  var orbits: List<(Figure, Orbit)> = [(:sun, Orbit.steady(year))]
  orbits.push((:moon, Orbit.steady(draw_wheel(edit rng, 23, 34))))
  if rng.below(2) == 0 {
    orbits.push((:dark_moon, Orbit.steady(draw_wheel(edit rng, 41, 67))))
  }

  // The sun and the great moon already rule health and travel.
  var topics: List<Topic> = [:love, :wealth, :battle, :secrets]
  topics.extend(rng.sample([Topic.health, Topic.travel], rng.below(3)))
  rng.shuffle(edit topics)

  for index, topic in topics {
    figures = Figure.all.filter(figure => figure.is_planet() and figure.topic == topic)
    orbits.push((figures[rng.below(figures.size)], draw_planet_orbit(edit rng, index)))
  }

  orbits
}

// The first two planets stay near the sun. Each of the rest is about twice as slow as the last.
fn draw_planet_orbit(edit rng: Rng, index: Size) -> Orbit {
  match index {
    0 => Orbit.looping(year, draw_wheel(edit rng, 70, 100))
    1 => Orbit.looping(year, draw_wheel(edit rng, 115, 150))
    else => {
      shortest = 900 << (index - 2)
      Orbit.looping(draw_wheel(edit rng, shortest, shortest * 3 / 2), year)
    }
  }
}

fn draw_wheel(edit rng: Rng, shortest: Period, longest: Period) -> Wheel {
  Wheel { period: shortest + rng.below(longest - shortest + 1), start: rng.below(360) }
}

fn draw_word(edit rng: Rng, choices: Str) -> Text {
  words = choices.words().list()
  words[rng.below(words.size)]
}
