// What the bodies are called. Names are kept apart from the sky and the weights, which go by first
// names, so that a new name can't change either.
import json { Json }

// The name that the user last gave each body, by its first name.
pub data Names { given: Map<Text, Text> = Map() }
pub Names is Json

pub fn Names.of(self, first_name: Str) -> Str { @given.get(first_name) else first_name }
