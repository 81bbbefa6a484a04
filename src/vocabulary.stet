// The words and phrases that cards are made of. Each is declared once, so it has one wording.
import ./english { Forms }
import ./lookalikes
import ./outline { Entry }
import ./own_targets { OwnTarget }

const standard_file: [u8] = embed "standard.cards"

// What can fill a gap in a phrase.
pub type Slot =
  | player
  | thing
  | anyone      // a player or a thing
  | number      // printed in digits
  | count       // printed in words, as in "a card" and "two cards"
  | bonus       // such as +2/-1
  | word(Text)  // from the list of this name

pub fn Slot.name(self) -> Str {
  match self {
    :player => "player"
    :thing => "thing"
    :anyone => "anyone"
    :number => "number"
    :count => "count"
    :bonus => "bonus"
    :word(list) => list
  }
}

const basic_slots: List<Slot> = [:player, :thing, :anyone, :number, :count, :bonus]

pub type Part =
  | fixed(Forms)
  | slot(Slot)
  | their  // "your" or "their", to suit the subject

pub type PhraseKind = action | trait | event | condition

// What a card may have to do with a keyword. Taking one away counts as asking about it.
pub type Relation = has | gives | asks

// A sentence with gaps, such as `<player> draw|draws <count> card|cards`.
pub data Phrase {
  kind: PhraseKind,
  rank: Int,      // its place among the declarations
  pattern: Text,  // as it was declared, for messages
  subject: Slot,
  verb: Forms,
  // A keyword that's named straight after the verb. Its arguments are the clause's only objects.
  keyword: (Relation, Text)? = none,
  parts: List<Part>,
  own_target: OwnTarget? = none,
}

pub fn Phrase.description(self) -> Text { "the {@kind} `{@pattern}`" }

// Whether this part is an "a" or an "an" that has to suit whatever fills the slot after it.
pub fn Phrase.is_open_article(self, at: Int) -> Bool {
  @parts[at..] is [:fixed(word), :slot(:word(_) | :number | :bonus), ..]
    and english.is_article(word.plain)
}

pub type Vocabulary {
  lists: Map<Text, List<Forms>> = Map(),
  pub readonly phrases: List<Frozen<Phrase>> = [],
  pub readonly moments: List<Text> = [],
}

pub fn standard_source() -> Str { standard_file.utf8() else panic("standard.cards is UTF-8") }

pub fn standard() -> Vocabulary {
  var vocabulary = Vocabulary {}
  vocabulary.learn(outline.parse(standard_source())) catch _ { panic("standard.cards is valid") }
  vocabulary
}

// Whether the word has a meaning of its own inside an effect.
pub fn is_reserved(word: Str) -> Bool {
  word is "you" | "self" | "target" | "each" | "a" | "an" | "other" | "another" | "as" | "player"
    | "opponent" | "if" | "else" | "may" | "for" | "repeat" | "choose" | "option" | "cost"
}

pub fn is_declaration(entry: Entry) -> Bool {
  entry.head() is "words" | "moment" or PhraseKind.from_name(entry.head()) is not none
}

// Only the program writes "it", since only the program checks what else it could mean.
pub fn refuse_it(entry: Entry) {
  if entry.words.any(word => english.says_it(word)) {
    fail entry.mistake("leave out `it` and `its`: the program writes `it` where that's clear")
  }
}

// Adds the declarations among the entries. Lists go first, so that any phrase can use them.
pub fn Vocabulary.learn(edit self, entries: [Entry]) {
  for entry in entries {
    if not is_declaration(entry) { continue }
    entry.expect_no_children()
    refuse_it(entry)
    if entry.head() == "words" { @add_words(entry) }
    if entry.head() == "moment" { @add_moment(entry) }
  }

  for entry in entries {
    if PhraseKind.from_name(entry.head()) is some(kind) { @add_phrase(entry, kind) }
  }
}

pub fn Vocabulary.find_word(self, list: Str, word: Str) -> Forms? {
  (try @lists.get(list)).first_where(forms => forms.has(word))
}

// Both forms of every word in the list.
pub fn Vocabulary.spellings(self, list: Str) -> List<Text> {
  words = @lists.get(list) else return []
  words.flat_map(forms => [forms.plain, forms.inflected])
}

pub fn Vocabulary.read_slot(self, entry: Entry, name: Str) -> Slot {
  if basic_slots.first_where(slot => slot.name() == name) is some(slot) { return slot }
  if @lists.has(name) { return :word(name) }
  names = basic_slots.map(slot => "{slot.name()}") + @lists.keys()
  fail entry.mistake("`{name}` isn't a kind of slot. The kinds are {names.join(", ")}")
}

fn read_forms(entry: Entry, word: Str) -> Forms {
  (plain, second) = word.cut('|')
  inflected = second else plain
  if plain.is_empty()
      or inflected.is_empty()
      or inflected.has('|')
      or word.has('<')
      or word.has('>') {
    fail entry.mistake("`{word}` should be a word, or a word's two forms, as in `coin|coins`")
  }

  Forms { plain, inflected }
}

fn Vocabulary.add_words(edit self, entry: Entry) {
  [_, list, _, ..] = entry.words else fail entry.mistake(
    "name a list and then its words, as in `words resource mana coin|coins`"
  )

  if list == "their" or basic_slots.any(slot => slot.name() == list) {
    fail entry.mistake("a list can't be called `{list}`")
  }

  edit known = @lists.get_or_insert(list, [])
  for word in entry.words[2..] {
    forms = read_forms(entry, word)
    if is_reserved(forms.plain) or is_reserved(forms.inflected) {
      fail entry.mistake("`{word}` already has a meaning of its own")
    }

    if known.has(forms) { continue }
    if known.any(other => other.has(forms.plain) or other.has(forms.inflected)) {
      fail entry.mistake("`{word}` is already in this list, with different forms")
    }

    known.push(forms)
  }
}

fn Vocabulary.add_moment(edit self, entry: Entry) {
  if entry.rest().is_empty() { fail entry.mistake("name the moment, as in `moment dawn`") }
  @moments.push_unique(entry.rest().join(" "))
}

fn Vocabulary.read_part(self, entry: Entry, word: Str) -> Part {
  if word == "<their>" { return :their }
  name = word.strip_prefix("<")?.strip_suffix(">") else return :fixed(read_forms(entry, word))
  :slot(@read_slot(entry, name))
}

fn Vocabulary.add_phrase(edit self, entry: Entry, kind: PhraseKind) {
  all_parts = entry.rest().map(word => @read_part(entry, word))
  [:slot(subject), :fixed(verb), ..] = all_parts else fail bad_start(entry)
  if subject is not :player | :thing | :anyone { fail bad_start(entry) }

  parts = all_parts[2..]
  if parts.has(:their) and subject != :player {
    fail entry.mistake("<their> can only be used in a phrase that starts with <player>")
  }

  pattern = entry.rest().join(" ")
  if @phrases.any(known => known.kind == kind and known.pattern == pattern) { return }
  var phrase = Phrase { kind, rank: @phrases.size, pattern, subject, verb, parts }
  phrase.own_target = own_targets.of_phrase(phrase)
  if lookalikes.phrase_like(phrase, self) is some(other) {
    fail entry.mistake("players could take this for {other}, so word it another way")
  }

  @phrases.push(Frozen.of(phrase))
}

fn bad_start(entry: Entry) -> outline.Mistake {
  entry.mistake("a phrase starts with <player>, <thing> or <anyone>, and then a verb")
}
