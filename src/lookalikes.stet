// Finds declarations that could be printed as the same words, such as `Strike N` and `Strike 2`.
// This looks at one step at a time, and errs on the side of finding a likeness.
import unicode
import ./clauses
import ./english
import ./keywords { Keyword }
import ./vocabulary { Part, Phrase, Slot, Vocabulary }

// What may be printed in one place. Only a name takes more than one word.
type Place = one_of(List<Text>) | number | bonus | name(Slot)

fn one_of(words: [Text]) -> Place { :one_of(words.map(word => unicode.name_key(word))) }

fn listed(list: Str, known: Vocabulary) -> Place { one_of(known.spellings(list)) }

fn place(part: Part, known: Vocabulary) -> Place {
  match part {
    :fixed(word) => one_of([word.plain, word.inflected])
    :their => one_of(["your", "their"])
    :slot(:word(list)) => listed(list, known)
    :slot(:number | :count) => :number
    :slot(:bonus) => :bonus
    :slot(slot) => :name(slot)
  }
}

// The writer puts these words in by itself, so they don't tell one declaration from another.
fn without_joining_words(take places: List<Place>) -> List<Place> {
  var rest = places.split_off(1)
  rest.retain(later => not (later is :one_of([word, ..]) and word is "and" | "then" | "may"))
  places + rest
}

fn phrase_places(phrase: Phrase, known: Vocabulary) -> List<Place> {
  parts = [Part.slot(phrase.subject), :fixed(phrase.verb)] + phrase.parts
  without_joining_words(parts.map(part => place(part, known)))
}

fn keyword_places(keyword: Keyword, known: Vocabulary) -> List<Place> {
  name = keyword.name.words().map(word => one_of(["{word}"]))
  arguments = keyword.parameters.map(parameter => place(:slot(parameter.kind()), known))
  without_joining_words(name + arguments)
}

fn Place.can_be(self, word: Str) -> Bool {
  match self {
    :one_of(words) => words.has(word)
    :number => english.read_number(word) is not none
    :bonus => clauses.read_bonus(word) is not none
    :name(_) => false
  }
}

fn Place.overlaps(self, other: Place) -> Bool {
  match (self, other) {
    (:one_of(words), _) => words.any(word => other.can_be(word))
    (_, :one_of(words)) => words.any(word => @can_be(word))
    (:name(:anyone), :name(_)) | (:name(_), :name(:anyone)) => true
    else => self == other
  }
}

const determiners: List<Text> = ["a", "an", "another", "each", "target", "that", "the", "this"]
const qualifiers: List<Text> = ["other", "target", "targeted", "triggering"]

// Whether the places can name a player or a thing, as "you" and "each enemy creature" do.
fn can_name(slot: Slot, places: [Place], known: Vocabulary) -> Bool {
  last = places[places.size - 1]
  if places.size == 1 {
    return slot != :thing and last.overlaps(one_of(["you", "yourself"]))
  }

  is_player = slot != :thing and last.overlaps(one_of(["player", "opponent"]))
  is_thing = slot != :player and last.overlaps(listed("type", known))
  adjective = one_of(qualifiers + known.spellings("adjective"))
  (is_player or is_thing)
    and places[0].overlaps(one_of(determiners))
    and places[1..places.size - 1].all(inner => inner.overlaps(adjective))
}

// Whether the first starts with a name that the second spells out, and they go on alike.
fn spells_out_name(first: [Place], second: [Place], known: Vocabulary) -> Bool {
  :name(slot) = first[0] else return false
  for size in 1..=second.size {
    if can_name(slot, second[..size], known) and read_alike(first[1..], second[size..], known) {
      return true
    }
  }

  false
}

fn read_alike(first: [Place], second: [Place], known: Vocabulary) -> Bool {
  if first.is_empty() or second.is_empty() { return first.size == second.size }
  (first[0].overlaps(second[0]) and read_alike(first[1..], second[1..], known))
    or spells_out_name(first, second, known)
    or spells_out_name(second, first, known)
}

// Whether a keyword reads as the step, or as a sentence that ends in it, as "Once, draw a card"
// does.
fn ends_as(keyword: [Place], step: [Place], known: Vocabulary) -> Bool {
  pause = keyword.find_last_where(
    each => each is :one_of([word]) and (word.ends_with(",") or word.ends_with("."))
  )
  read_alike(keyword, step, known)
    or (pause is some(at) and read_alike(keyword[at + 1..], step, known))
}

// A trait that an action could be taken for, or the reverse. Neither `on play` nor `always` is
// printed, so the phrase is all that says whether something happens once or lasts.
pub fn phrase_like(phrase: Phrase, known: Vocabulary) -> Text? {
  own = phrase_places(phrase, known)
  for other in known.phrases {
    if (phrase.kind, other.kind) is (:action, :trait) | (:trait, :action)
        and read_alike(own, phrase_places(other.value, known), known) {
      return other.description()
    }
  }

  none
}

// An action, a trait or another keyword that a use of this keyword could be taken for.
pub fn keyword_like(keyword: Keyword, known: Vocabulary, defined: [Frozen<Keyword>]) -> Text? {
  own = keyword_places(keyword, known)
  for phrase in known.phrases {
    if phrase.kind is :event | :condition { continue }
    places = phrase_places(phrase.value, known)
    can_omit_you = phrase.kind == :action and phrase.subject != :thing
    if ends_as(own, places, known) or (can_omit_you and ends_as(own, places[1..], known)) {
      return phrase.description()
    }
  }

  for other in defined {
    places = keyword_places(other.value, known)
    if ends_as(own, places, known) or ends_as(places, own, known) {
      return "the keyword {other.name}"
    }
  }

  none
}
