// The parts of English that don't depend on any game.
import unicode

// A word's two forms: a noun's singular and plural, or a verb's forms after "you" and after "she".
pub data Forms { plain: Text, inflected: Text }

pub fn Forms.has(self, word: Str) -> Bool { word == @plain or word == @inflected }

pub fn Forms.pick(self, is_plain: Bool) -> Str {
  if is_plain { @plain } else { @inflected }
}

// Whether a verb is like "can't", "don't" or "are", which can't be a command or follow "may".
pub fn Forms.is_helper_verb(self) -> Bool {
  @plain == @inflected or @plain == "are" or @plain.ends_with("n't") or @plain.ends_with("n’t")
}

pub fn is_article(word: Str) -> Bool { word is "a" | "an" }

// Whether the word begins a noun phrase, which then has no room for an article.
pub fn is_determiner(word: Str) -> Bool {
  is_article(word)
    or word is "the" | "your" | "their" | "each" | "any" | "another" | "this" | "that" | "these"
      | "those"
}

// Whether the word can come after "one" but not after "a", as in "one of" and "one more".
pub fn refuses_article(word: Str) -> Bool {
  is_determiner(word)
    or word is "of" | "or" | "and" | "more" | "less" | "fewer" | "other" | "to" | "from" | "in"
      | "into" | "on" | "at" | "for" | "with" | "by" | "per"
}

const cardinals: List<Text> = [
  "zero", "one", "two", "three", "four", "five", "six", "seven", "eight", "nine", "ten",
]

const ordinals: List<Text> = [
  "first", "second", "third", "fourth", "fifth", "sixth", "seventh", "eighth", "ninth", "tenth",
]

pub fn cardinal(number: Int) -> Text {
  if cardinals.get(number) is some(word) { word } else { "{number}" }
}

// Reads a whole number written as "2" or "two", or as "a" for 1.
pub fn read_number(word: Str) -> Int? {
  if is_article(word) { return 1 }
  if cardinals.find_where(name => name == word) is some(number) { return number }
  Int.of(try word.to_u64())
}

pub fn ordinal(number: Int) -> Text {
  require number >= 1

  if ordinals.get(number - 1) is some(word) { return word }
  if 11 <= number % 100 <= 13 { return "{number}th" }
  match number % 10 {
    1 => "{number}st"
    2 => "{number}nd"
    3 => "{number}rd"
    else => "{number}th"
  }
}

pub fn times(number: Int) -> Text {
  match number {
    1 => "once"
    2 => "twice in a row"
    else => "{cardinal(number)} times in a row"
  }
}

// How a word's start decides between "a" and "an". The first row that fits wins.
const articles: List<(Text, Text)> = [
  ("unid", "an"),
  ("unim", "an"),
  ("unin", "an"),
  ("uni", "a"),
  ("use", "a"),
  ("usu", "a"),
  ("uti", "a"),
  ("ura", "a"),
  ("eu", "a"),
  ("one", "a"),
  ("heir", "an"),
  ("hono", "an"),
  ("honest", "an"),
  ("hour", "an"),
  ("8", "an"),
  ("a", "an"),
  ("e", "an"),
  ("i", "an"),
  ("o", "an"),
  ("u", "an"),
]

pub fn with_article(noun: Str) -> Text {
  letters = unicode.lower(unicode.nfd(noun))
  for (start, article) in articles {
    if letters.starts_with(start) { return "{article} {noun}" }
  }

  "a {noun}"
}

pub fn capitalized(text: Str) -> Text {
  first = text.chars.first() else return ""
  "{unicode.title_char(first)}{text[first.utf8_size()..]}"
}

pub fn is_capitalized(text: Str) -> Bool {
  text.chars.first() is some(first) and unicode.is_upper(first)
}

fn letter_runs(text: Str) -> List<Text> {
  lower = unicode.lower(text)
  unicode.split_where(lower, c => not unicode.is_letter(c)).map(run => "{run}")
}

// Whether the text has the word in any case, even as a part of another, as "Elf's" has "elf".
pub fn says(text: Str, word: Str) -> Bool {
  runs = letter_runs(text)
  letter_runs(word).all(run => runs.has(run))
}

// Whether the text has "it" in any form, such as "It's" or "itself".
pub fn says_it(text: Str) -> Bool { letter_runs(text).any(run => run is "it" | "its" | "itself") }
