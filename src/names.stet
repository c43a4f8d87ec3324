// What the bodies are called, and which word stands for which body. Names are kept apart from the
// sky and the weights, which go by first names, so that a new name can't change either.
import json { Json }
import ./sky { Body, Sky }

// The name that the user last gave each body, by its first name.
pub data Names { given: Map<Text, Text> = Map() }
pub Names is Json

pub fn Names.of(self, first_name: Str) -> Str { @given.get(first_name) else first_name }

// Drops each "the" and "is", which conditions and `rename` let the user put around a body.
pub fn without_filler(words: [Str]) -> List<Str> {
  words.filter(word => word.lower_ascii() is not "the" | "is")
}

// The body that these words stand for. They have to be without filler.
pub fn find_body(sky: Sky, names: Names, words: [Str]) -> Body? {
  claim if result is some(body) { sky.bodies.has(body) }

  phrase = words.join(" ")
  sky.bodies.first_where(body => stands_for(names, phrase, body))
}

// It's the body's present name, or its title without "the". "sun" and "moon" work in any sky.
pub fn stands_for(names: Names, phrase: Str, body: Body) -> Bool {
  names.of(body.first_name).equals_no_case_ascii(phrase)
    or body.figure.title.trim_prefix("the ").equals_no_case_ascii(phrase)
    or (body.figure is :sun | :moon and body.figure.name.equals_no_case_ascii(phrase))
}

// Letter case makes no difference to what a phrase stands for.
pub proof fn ignores_case(names: Names, phrase: Str, respelled: Str, body: Body) {
  require respelled.equals_no_case_ascii(phrase)

  claim stands_for(names, respelled, body) == stands_for(names, phrase, body)
}

// Nothing that can be typed stands for two bodies. Their first names have to differ too, or
// renaming one would rename both.
pub spec fn is_unambiguous(sky: Sky, names: Names) -> Bool {
  every one in sky.bodies {
    every other in sky.bodies {
      one == other
        or (one.first_name != other.first_name and every phrase: Text {
          not (stands_for(names, phrase, one) and stands_for(names, phrase, other))
        })
    }
  }
}
