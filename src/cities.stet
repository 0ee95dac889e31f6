// Says when two spellings are the same city.
import unicode

// Two spellings of a city have the same key if they differ only in case, in the spaces around their
// words, or in characters that aren't drawn.
pub fn city_key(city: Str) -> Text {
  // ASCII has no such character, and a long trip compares its cities very often.
  if city.is_ascii() { return key_of_words(city) }

  // These go first, since one may be between two spaces, or between a letter and its accent.
  var visible = ""
  for char in city.chars {
    if not unicode.is_default_ignorable(char) { visible.push_char(char) }
  }

  key_of_words(visible)
}

fn key_of_words(text: Str) -> Text { unicode.name_key(unicode.words(text).join(" ")) }

pub spec fn is_same_city(one: Str, other: Str) -> Bool {
  city_key(one) returns _ and city_key(other) returns _ and city_key(one) == city_key(other)
}
