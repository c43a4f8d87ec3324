// What the bodies and the constellations mean. Each sky draws its own from these tables.
import json { Json }

// A part of life that a body rules.
pub type Topic = love | wealth | travel | battle | health | secrets

// The character of a body. To meet a harsh one is bad luck. `urge` is what it stirs in a person.
pub table Figure | title: Str          | topic: Topic | is_harsh: Bool | urge: Str {
  sun            | "the sun"           | :health      | false          | "pride"
  moon           | "the great moon"    | :travel      | false          | "homesickness"
  dark_moon      | "the dark moon"     | :secrets     | true           | "a taste for the forbidden"
  bride          | "the Bride"         | :love        | false          | "tenderness"
  piper          | "the Piper"         | :love        | false          | "a need to be adored"
  giver          | "the Open Hand"     | :wealth      | false          | "generosity"
  miser          | "the Tax Collector" | :wealth      | true           | "a fear of want"
  pilgrim        | "the Pilgrim"       | :travel      | false          | "wanderlust"
  wrecker        | "the Wrecker"       | :travel      | true           | "recklessness"
  champion       | "the Champion"      | :battle      | false          | "courage"
  butcher        | "the Butcher"       | :battle      | true           | "a hot temper"
  midwife        | "the Midwife"       | :health      | false          | "an urge to mend things"
  digger         | "the Gravedigger"   | :health      | true           | "melancholy"
  scribe         | "the Scribe"        | :secrets     | false          | "curiosity"
  whisperer      | "the Whisperer"     | :secrets     | true           | "suspicion"
}

pub Figure is Json

pub fn Figure.is_planet(self) -> Bool { self is not :sun | :moon | :dark_moon }

pub table Element | nature: Str {
  ember           | "acts first and understands later"
  tide            | "feels everything, and forgets none of it"
  stone           | "is slow to start and impossible to stop"
  gale            | "lives on talk, news and open doors"
}

// The picture in a constellation. `gift` and `flaw` follow "is", and `longing` follows "longs".
pub table Sign | element: Element | gift: Str                 | flaw: Str                     | longing: Str {
  anvil        | :ember           | "tireless"                | "deaf to advice"              | "to make one thing that lasts"
  lantern      | :ember           | "honest"                  | "merciless about it"          | "to be the one who is followed home"
  moth         | :ember           | "devoted"                 | "drawn to whatever burns"     | "to be consumed by a cause"
  crown        | :ember           | "born to command"         | "unable to apologize"         | "to be told that it was enough"
  fox          | :ember           | "quick-witted"            | "too pleased with a trick"    | "to meet an equal"
  heron        | :tide            | "patient"                 | "cruelly sudden"              | "to be left alone, but not for long"
  whale        | :tide            | "great-hearted"           | "given to long silences"      | "for an answer from far away"
  well         | :tide            | "a keeper of confidences" | "hard to fathom"              | "to be asked the right question"
  ferry        | :tide            | "kind to strangers"       | "always about to leave"       | "for a shore to stay on"
  eel          | :tide            | "a born survivor"         | "slippery about promises"     | "for a half-remembered home"
  ox           | :stone           | "dependable"              | "stubborn past all reason"    | "to put the load down"
  gate         | :stone           | "fiercely protective"     | "slow to let anyone in"       | "to be worth the siege"
  hive         | :stone           | "industrious"             | "quick to sting"              | "for a full house and a full larder"
  thorn        | :stone           | "unafraid of hard truths" | "a nurser of grudges"         | "to be handled gently"
  loom         | :stone           | "far-sighted"             | "a meddler"                   | "to see the whole pattern once"
  kite         | :gale            | "light-hearted"           | "at the mercy of every whim"  | "for a hand on the string"
  bell         | :gale            | "eloquent"                | "unable to keep a secret"     | "to be heard in the next valley"
  mask         | :gale            | "charming"                | "never the same person twice" | "to be recognized anyway"
  hare         | :gale            | "alert to every change"   | "first to bolt"               | "for one night without listening"
  key          | :gale            | "ingenious"               | "no respecter of locks"       | "for the door that nobody has opened"
}

pub Sign is Json
