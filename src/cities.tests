import ./samples

table Gap  | text: Str {
  space    | " "
  doubled  | "  "
  tab      | "\t"
  no_break | "\u{a0}"
  narrow   | "\u{202f}"
  wide     | "\u{3000}"
}

type Word = san | new | york

// Each word has a gap after it, and is in capitals if its Bool is true.
type Spelling = List<(Word, Bool, Gap)> where 1 <= it.size <= 3

fn spell(spelling: Spelling) -> Text {
  spelling
    .map(
      ((word, is_loud, gap)) => (if is_loud { word.name.upper_ascii() } else { word.name })
        + gap.text
    )
    .join("")
}

test "two spellings are one city just if they have the same words" (
  one: Spelling,
  other: Spelling,
) {
  plain = one.map(part => part.0.name).join(" ")
  expect city_key(spell(one)) == city_key(plain)
  expect (city_key(spell(one)) == city_key(spell(other)))
    == (one.map(part => part.0) == other.map(part => part.0))
}

test "no invisible character makes another city, even beside a space or before an accent" {
  city = " Sa\u{303}o  Paulo "
  for (first, last) in samples.invisible_ranges {
    for code in first..=last {
      for at in 0..=city.char_count() {
        expect city_key(samples.with_character(city, at, code)) == "são paulo"
      }
    }
  }
}

test "a character that's drawn does make another city" {
  expect city_key("Lon{each("-", ".", "1", "\u{303}", "\u{600}", "京")}don") != city_key("London")
}
