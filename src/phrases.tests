// Mottos of many shapes, for tests. They're in capitals, and a word with a letter has an ASCII one.
import ./motto

pub table Word | text: Str {
  short        | "I"
  stems        | "HILL"
  wide         | "WWW"
  long         | "BUTCHERS"
  first        | "ABCDEFGHIJKLM"
  second       | "NOPQRSTUVWXYZ"
  clause       | "YES,"
  number       | "1,000"
  digits       | "23456789,"
  comma        | ","
  marks        | "(&!?)"
  raised       | "1º"
  hyphenated   | "HOME-MADE"
  accented     | "PÃO"
  stacked      | "VIỆT,"
  below        | "ÇĄŅQ"
}

pub type Phrase = List<Word> where 1 <= it.size <= 6

pub fn words(phrase: Phrase) -> List<Text> { phrase.map(word => "{word.text}") }

// A motto that's accepted: as much of the phrase as fits, with a letter if it has none.
pub fn fitting(phrase: Phrase) -> Text {
  var kept = words(phrase)
  loop {
    _ = motto.fit(kept.join(" ")) catch e {
      if e is :too_long { _ = kept.pop() } else { kept.insert(0, "A") }
      continue
    }

    return kept.join(" ")
  }
}
