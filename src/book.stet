// The astrologer's book, which is everything that she remembers.
import json { Json }
import ./calendar { Day, days_in_year }
import ./sky { Sky }

// The whole sky is saved, and not just its seed, so that a change to how skies are made can't move
// the planets of a story that has begun.
pub type Book { pub readonly sky: Sky, pub today: Day }
pub Book is Json { is_saved = true }

pub fn Book.new(take sky: Sky) -> Book { Book { sky, today: 1000 * days_in_year } }

pub fn Book.show(self, day: Day) -> Text { @sky.calendar.show(day) }
