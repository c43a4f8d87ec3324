// The astrologer's book, which is everything that she remembers.
import json { Json }
import unicode
import ./calendar { Day, days_in_year }
import ./sky { Sky }

pub data Character { name: Text, birthday: Day }

// The whole sky is saved, and not just its seed, so that a change to how skies are made can't move
// the planets of a story that has begun.
pub type Book {
  pub readonly sky: Sky,
  pub today: Day,
  pub readonly characters: List<Character> = [],
}

pub Book is Json { is_saved = true }

pub fn Book.new(take sky: Sky) -> Book { Book { sky, today: 1000 * days_in_year } }

pub fn Book.show(self, day: Day) -> Text { @sky.calendar.show(day) }

pub fn Book.character(self, name: Str) -> Character? {
  key = unicode.name_key(name)
  @characters.first_where(character => unicode.name_key(character.name) == key)
}

// Replaces anyone who has this name.
pub fn Book.enter(edit self, take character: Character) {
  @forget(character.name)
  @characters.push(character)
}

pub fn Book.forget(edit self, name: Str) {
  key = unicode.name_key(name)
  @characters.retain(character => unicode.name_key(character.name) != key)
}
