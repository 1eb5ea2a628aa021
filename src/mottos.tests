// Mottos of many shapes, for tests. They're in capitals, and a word with a letter has an ASCII one.
pub table Word | text: Str {
  short        | "I"
  stems        | "HILL"
  wide         | "WWW"
  long         | "BUTCHERS"
  first        | "ABCDEFGHIJKLM"
  second       | "NOPQRSTUVWXYZ"
  clause       | "YES,"
  number       | "1,000"
  digits       | "23456789,"
  comma        | ","
  marks        | "(&!?)"
  raised       | "1º"
  hyphenated   | "HOME-MADE"
  accented     | "PÃO"
  stacked      | "VIỆT,"
  below        | "ÇĄŅQ"
}

pub type Phrase = List<Word> where 1 <= it.size <= 6

pub fn words(phrase: Phrase) -> List<Text> { phrase.map(word => "{word.text}") }
