// Finds a phrase's own target: words in a deck's phrase or moment that choose targets, as "two
// targets" does. There's no telling how many they choose, so players can't count past them. A text
// that goes on to name a target again, as "that creature" does, makes the deck be refused.
import unicode
import ./effects { Effect }
import ./english
import ./vocabulary { Part, Phrase }

// A word of a phrase. A part goes by its index in `Phrase.parts`.
pub type Place = verb | part(Int)

pub data OwnTarget {
  place: Place,   // the first word that chooses targets, from which on it counts
  is_bare: Bool,  // whether any such word after the verb is just "target". See `is_crowded`
}

fn says_target(word: Str) -> Bool {
  english.says(word, "target") or english.says(word, "targets")
}

// Whether a "target" just after this word is one that has already been chosen.
fn looks_back(word: Str) -> Bool {
  (_, bare) = unicode.split_prefix_where(word, c => unicode.is_punctuation_or_symbol(c))
  bare.lower_ascii() is "the" | "that" | "this" | "your" | "their"
}

fn chooses_targets(part: Part, previous: Part) -> Bool {
  :fixed(word) = part else return false
  is_chosen = previous is :their or (previous is :fixed(before) and looks_back(before.plain))
  (says_target(word.plain) or says_target(word.inflected)) and not is_chosen
}

pub fn of_phrase(phrase: Phrase) -> OwnTarget? {
  verb = Part.fixed(phrase.verb)
  var places = List<Place>(), is_bare = false
  if chooses_targets(verb, :slot(phrase.subject)) { places.push(:verb) }
  for at, part in phrase.parts {
    if not chooses_targets(part, phrase.parts[..at].last() else verb) { continue }
    places.push(:part(at))
    if part is :fixed(word) and word.plain == "target" { is_bare = true }
  }

  OwnTarget { place: try places.first(), is_bare }
}

fn is_in_moment(moment: Str) -> Bool {
  var previous = ""
  for word in moment.words() {
    if says_target(word) and not looks_back(previous) { return true }
    previous = word
  }

  false
}

// What a player has read of such words, up to some point in an ability.
pub type Seen {
  pub readonly first: Text? = none,  // the first phrase or moment that has any, for `refusal`
  has_bare: Bool = false,
}

pub fn Seen.new() -> Seen { Seen {} }

pub fn Seen.merge(edit self, later: Seen) {
  if @first is none { @first = later.first }
  if later.has_bare { @has_bare = true }
}

// Takes note of the phrase's own target, if it's at this place.
pub fn Seen.note_word(edit self, phrase: Phrase, place: Place) {
  if phrase.own_target is some(own) and own.place == place {
    @merge(Seen { first: phrase.description(), has_bare: own.is_bare })
  }
}

pub fn Seen.note_moment(edit self, moment: Str) {
  if is_in_moment(moment) { @merge(Seen { first: "the moment `{moment}`" }) }
}

// Whether the option has `any target`, and a phrase's bare "target" is in it or has been seen. Both
// go by the word "target" alone, so they count as two targets, and an option with two isn't worded
// without the options above it. A phrase's own target doesn't count that way in any other case.
pub fn Seen.is_crowded(self, option: [Effect]) -> Bool {
  effects.terms_in(option).any(term => term.is_any_target())
    and (@has_bare
      or effects.clauses_in(option).any(clause => clause.phrase.own_target?.is_bare else false))
}

// The mistake of a card or a keyword that names a target again after this phrase or moment.
pub fn refusal(name: Str, source: Str) -> Text {
  "{name} names a target again after {source}, which could choose any number of targets. "
    + "Use a phrase with a slot such as `<thing>` instead"
}
