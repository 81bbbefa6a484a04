// Finds declarations that could be printed as the same words, such as `Strike N` and `Strike 2`.
// This looks at one step at a time, and errs on the side of finding a likeness.
import unicode
import ./clauses
import ./english
import ./keywords { Keyword }
import ./vocabulary { Part, Phrase, PhraseKind, Slot, Vocabulary }

// What may be printed in one place. Only a name takes more than one word.
type Place = one_of(List<Text>) | number | bonus | name(Slot)

fn one_of(words: [Text]) -> Place { :one_of(words.map(word => unicode.name_key(word))) }

fn listed(list: Str, known: Vocabulary) -> Place { one_of(known.spellings(list)) }

fn place(part: Part, known: Vocabulary) -> Place {
  match part {
    :fixed(word) if english.is_article(word.plain) => one_of(["a", "an", word.inflected])
    :fixed(word) => one_of([word.plain, word.inflected])
    :their => one_of(["your", "their"])
    :slot(:word(list)) => listed(list, known)
    :slot(:number | :count) => :number
    :slot(:bonus) => :bonus
    :slot(slot) => :name(slot)
  }
}

fn phrase_places(phrase: Phrase, known: Vocabulary) -> List<Place> {
  parts = [Part.slot(phrase.subject), :fixed(phrase.verb)] + phrase.parts
  parts.map(part => place(part, known))
}

fn keyword_places(keyword: Keyword, known: Vocabulary) -> List<Place> {
  name = keyword.name.words().map(word => one_of(["{word}"]))
  arguments = keyword.parameters.map(parameter => place(:slot(parameter.kind()), known))
  name + arguments
}

fn Place.can_be(self, word: Str) -> Bool {
  match self {
    :one_of(words) => words.has(word)
    :number => english.read_number(word) is not none
    :bonus => clauses.read_bonus(word) is not none
    :name(_) => false
  }
}

fn Place.overlaps(self, other: Place) -> Bool {
  match (self, other) {
    (:one_of(words), _) => words.any(word => other.can_be(word))
    (_, :one_of(words)) => words.any(word => @can_be(word))
    (:name(:anyone), :name(_)) | (:name(_), :name(:anyone)) => true
    else => self == other
  }
}

const determiners: List<Text> = ["a", "an", "another", "each", "target", "that", "the", "this"]

const qualifiers: List<Text> = ["other", "than", "this", "target", "targeted", "triggering", "in"]
  + List.filled_by(10, at => english.ordinal(at + 1))

// Whether the places can name a player or a thing, as "you" and "each enemy creature" do.
fn can_name(slot: Slot, places: [Place], known: Vocabulary) -> Bool {
  if places is [only] {
    return slot != :thing and only.overlaps(one_of(["you", "yourself"]))
  }

  if not places[0].overlaps(one_of(determiners)) { return false }

  var nouns: List<Text> = ["question"]
  if slot != :thing { nouns.extend(["player", "opponent"]) }
  if slot != :player { nouns.append(known.spellings("type")) }
  inner = one_of(qualifiers + known.spellings("adjective") + nouns)
  places[places.size - 1].overlaps(one_of(nouns)) and places[1..].all(each => each.overlaps(inner))
}

// Whether the first starts with a name that the second spells out, and they go on alike.
fn spells_out_name(first: [Place], second: [Place], known: Vocabulary) -> Bool {
  :name(slot) = first[0] else return false
  for size in 1..=second.size {
    if can_name(slot, second[..size], known) and read_alike(first[1..], second[size..], known) {
      return true
    }
  }

  false
}

// The writer puts these words in by itself, so they don't tell one declaration from another.
fn Place.is_joining_word(self) -> Bool {
  self is :one_of([word, ..]) and word is "and" | "then" | "may"
}

fn read_alike(first: [Place], second: [Place], known: Vocabulary) -> Bool {
  if first.is_empty() or second.is_empty() { return first.size == second.size }
  if first[0].is_joining_word() { return read_alike(first[1..], second, known) }
  if second[0].is_joining_word() { return read_alike(first, second[1..], known) }
  (first[0].overlaps(second[0]) and read_alike(first[1..], second[1..], known))
    or spells_out_name(first, second, known)
    or spells_out_name(second, first, known)
}

// What follows the last point where a step of this kind could end, as in "Once, draw a card".
fn last_step(places: [Place], kind: PhraseKind) -> [Place]? {
  pause = try places.find_last_where(each => {
    :one_of([word]) = each else return false
    word.ends_with(",") or word.ends_with(".") or (word == "and" and kind == :trait)
  })

  places[pause + 1..]
}

fn reads_as_phrase(keyword: [Place], phrase: Phrase, known: Vocabulary) -> Bool {
  whole = phrase_places(phrase, known)
  bare = whole[1..]
  can_omit_you = phrase.kind == :action and phrase.subject != :thing
  if read_alike(keyword, whole, known) or (can_omit_you and read_alike(keyword, bare, known)) {
    return true
  }

  // A later step may leave out any subject.
  last = last_step(keyword, phrase.kind) else return false
  read_alike(last, whole, known) or read_alike(last, bare, known)
}

fn reads_as_keyword(keyword: [Place], other: [Place], known: Vocabulary) -> Bool {
  read_alike(keyword, other, known)
    or (last_step(keyword, :action) is some(last) and read_alike(last, other, known))
}

// A trait that an action could be taken for, or the reverse. Neither `on play` nor `always` is
// printed, so the phrase is all that says whether something happens once or lasts.
pub fn phrase_like(phrase: Phrase, known: Vocabulary) -> Text? {
  own = phrase_places(phrase, known)
  for other in known.phrases {
    if (phrase.kind, other.kind) is (:action, :trait) | (:trait, :action)
        and read_alike(own, phrase_places(other.value, known), known) {
      return other.description()
    }
  }

  none
}

// An action, a trait or another keyword that a use of this keyword could be taken for.
pub fn keyword_like(keyword: Keyword, known: Vocabulary, defined: [Frozen<Keyword>]) -> Text? {
  own = keyword_places(keyword, known)
  for phrase in known.phrases {
    if phrase.kind is :action | :trait and reads_as_phrase(own, phrase.value, known) {
      return phrase.description()
    }
  }

  for other in defined {
    places = keyword_places(other.value, known)
    if reads_as_keyword(own, places, known) or reads_as_keyword(places, own, known) {
      return "the keyword {other.name}"
    }
  }

  none
}
