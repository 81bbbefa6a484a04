// Decides what to call a thing or a player, from what the ability's reader has been told so far.
import unicode
import ./effects { Description, Entity, Term }
import ./english
import ./own_targets { Seen }
import ./vocabulary { Slot }

pub type Mention =
  | spoken(Term)
  | implied(Term)    // by a keyword, so that only a player who knows the keyword has it in mind
  | noun(Text)       // any other word that may name something, such as the card in "draw a card"
  | adjective(Text)  // no rival for "it", but "is artifact" is one for "that artifact"
  | token            // whatever fills a `<token>` slot, such as a Soldier

// Words that "it" can't be taken to mean. Any other word might name a thing, since a deck can
// bring in its own.
const harmless_words: Set<Text> = Set.of(
  "a an the of to on in into from with at for by and or no your their be until start end turn".words()
    .map(word => "{word}")
)

// No other word is known to mean a player.
const player_words: List<Text> = ["player", "opponent", "owner", "controller"]

fn Mention.term(self) -> Term? {
  match self {
    :spoken(term) | :implied(term) => term
    :noun(_) | :adjective(_) | :token => none
  }
}

fn Mention.is_rival_of(self, term: Term) -> Bool {
  other = @term() else return self is not :adjective(_)
  other != term and other.kind() is :thing | :anyone
}

fn Mention.is_target(self) -> Bool { @term() is some(term) and term.has_role(:target) }

fn Mention.description(self) -> read Description? {
  :spoken(term) | :implied(term) = self else return none
  :entity(Entity { description, .. }) | :any(description) = term else return none
  description
}

// Whether the word is the description's type, in any case.
fn is_type_of(word: Str, description: Description) -> Bool {
  not description.is_player() and unicode.name_key(word) == unicode.name_key(description.noun)
}

fn Mention.is_token(self) -> Bool {
  match self {
    :token => true
    :noun(word) => english.says(word, "token") or english.says(word, "tokens")
    :spoken(_) | :implied(_) => @description() is some(own)
      and own.kind() == :thing
      and (is_type_of("token", own) or own.adjectives.any(word => word.lower_ascii() == "token"))
    :adjective(_) => false
  }
}

// How something that was mentioned can be of a type. Those that are counted have a place in "the
// second targeted artifact".
table Overlap  | is_counted: Bool {
  by_adjective | true   // an artifact creature is an artifact
  by_type      | true   // a creature is a creature, and an opponent is a player
  possible     | false  // nothing says so, but a token may be a creature
}

// How this can be of the wanted type, if it can. Every overlap of types is decided here.
fn Mention.overlap(self, wanted: Description) -> Overlap? {
  if @description() is some(own) {
    if own.adjectives.any(word => is_type_of(word, wanted)) { return :by_adjective }
    if own.noun == wanted.noun or (own.is_player() and wanted.noun == "player") { return :by_type }
  }

  is_possible = match (self, wanted.kind()) {
    // Every target may be "that target".
    (_, :anyone) => @is_target()

    // `any target` may be of every type, and a parameter of every type of its kind.
    (:spoken(term) | :implied(term), _) if term.is_any_target() => true
    (:spoken(:parameter(_, slot)) | :implied(:parameter(_, slot)), kind) =>
      slot == :anyone or slot == kind
    (_, :player) => false

    // A token may be a thing of every type, and any thing but this card may be "that card".
    _ if @is_token() => true
    (:noun(word), _) =>
      wanted.deck_types is some(types) and types.any(noun => english.says(word, noun))
    else => @description() is some(own) and own.kind() == :thing and is_type_of("card", wanted)
  }

  if is_possible { :possible } else { none }
}

fn Mention.counts_among(self, wanted: Description) -> Bool {
  @overlap(wanted) is some(overlap) and overlap.is_counted
}

// Whether "that NOUN" could be taken to mean this, by what it can be or just by how it's worded.
fn Mention.answers_to(self, wanted: Description) -> Bool {
  if @overlap(wanted) is not none { return true }
  noun = match self {
    :noun(word) => word
    :adjective(word) => return is_type_of(word, wanted)
    else => @description()?.noun else return false
  }

  if wanted.is_player() {
    player_words.any(word => english.says(noun, word))
  } else {
    english.says(noun, wanted.noun)
  }
}

// What one ability has said.
pub type Context {
  mentions: List<Mention>,     // in order of first mention
  pub loops: List<Term> = [],  // what each heading that covers this point is over, outermost first
  pub own_targets: Seen = Seen(),
  displaced: Set<Int> = Set(),  // each loop's own that's no longer the nearest of its type, by id
}

pub fn Context.new() -> Context { Context { mentions: [] } }

pub fn Context.has_spoken_of(self, term: Term) -> Bool { @mentions.has(:spoken(term)) }

pub fn Context.has_other_player(self) -> Bool {
  @mentions.any(
    mention => mention is :spoken(term) and term != :you and term.kind() is :player | :anyone
  )
}

fn is_other(term: Term) -> Bool {
  term is :entity(Entity { description, .. }) | :any(description) and description.is_other
}

// Whether these terms could be named without sending the reader back up the text, to find one
// that was named before, to see what `other` leaves out, or to count targets.
pub fn Context.is_self_contained(self, terms: [Term]) -> Bool {
  in_sight = @mentions.filter_map(mention => mention.term()) + terms
  Set.of(in_sight.filter(term => term.has_role(:target))).size <= 1
    and not terms.any(term => is_other(term) or (term != :you and @has_spoken_of(term)))
}

fn Context.add(edit self, mention: Mention) {
  // Each "a card" or "a creature" is a new one, and a parameter is nearest again once it's said.
  if mention.term() is none | some(:any(_) | :parameter(_, _)) or not @mentions.has(mention) {
    @mentions.push(mention)
  }
}

// Takes in what another context came to say after its start.
pub fn Context.absorb(edit self, start: Context, end: Context) {
  for mention in end.mentions[start.mentions.size..] { @add(mention) }
  @own_targets.merge(end.own_targets)
  @displaced.add_all(end.displaced)
}

// Takes in what a keyword's definition says, which can rule out "it" but never be what "it" means.
pub fn Context.imply(edit self, definition: Context) {
  @own_targets.merge(definition.own_targets)
  @displaced.add_all(definition.displaced)
  for mention in definition.mentions {
    match mention.term() {
      some(term) if term is not :any(_) and @has_spoken_of(term) => {}
      some(term) => @add(:implied(term))
      none => @add(mention)
    }
  }
}

// Takes note of words that the deck's vocabulary puts in the text.
pub fn Context.hear(edit self, text: Str) {
  for word in text.words() {
    bare = unicode.trim_where(word, c => unicode.is_punctuation_or_symbol(c))
    if not harmless_words.has(bare) { @add(:noun(bare)) }
  }
}

pub fn Context.hear_adjective(edit self, word: Str) { @add(:adjective(word)) }

// Takes note of what a slot says about whatever fills it. A Soldier is a token, by any name.
pub fn Context.hear_slot(edit self, slot: Slot) {
  if slot is :word("token") { @add(:token) }
}

fn Context.has_rival(self, term: Term) -> Bool {
  @mentions.any(mention => mention.is_rival_of(term))
}

// Whether a reader could take "it" for this. It's worded apart from `Term.kind`, which it checks.
spec fn may_be_thing(term: Term) -> Bool {
  match term {
    :this_card => true
    :entity(Entity { description, .. }) | :any(description) =>
      description.noun is not "player" | "opponent"
    :parameter(_, slot) => slot is :thing | :anyone
    :you | :number(_) | :bonus(_) | :word(_, _) => false
  }
}

// The term is one particular thing that was named, and no other thing or noun has come up.
// `any target` may be a player, so it's never "it".
spec fn Context.is_only_thing(self, term: Term) -> Bool {
  term is :this_card | :entity(_)
    and may_be_thing(term)
    and not (term is :entity(entity) and entity.description.noun == "target")
    and @mentions.has(:spoken(term))
    and every mention in @mentions {
      mention is :adjective(_)
        or (mention is :spoken(other) | :implied(other)
          and (other == term or not may_be_thing(other)))
    }
}

pub fn Context.can_say_it(self, term: Term) -> Bool {
  claim result == @is_only_thing(term)

  term is :this_card | :entity(_)
    and term.kind() == :thing
    and @has_spoken_of(term)
    and not @has_rival(term)
}

// At no point in a text could "it" stand for either of two things.
pub proof fn it_has_one_meaning(context: Context, first: Term, second: Term) {
  claim if context.can_say_it(first) and context.can_say_it(second) { first == second }
}

// Returns the words for a thing or a player, and takes note that they were said.
pub fn Context.name(edit self, term: Term) -> Text {
  // A parameter is printed as its own name, which a deck can't make "it".
  claim if term is not :parameter(_, _) { (result == "it") == (old self).is_only_thing(term) }

  // Nothing is forgotten, and what's named here counts against any later "it".
  claim @mentions.has(:spoken(term)) and (old @mentions).is_prefix_of(@mentions)

  if @can_say_it(term) { return "it" }
  is_described = term is :any(_) or not @has_spoken_of(term)
  words: Text = match term {
    :you => "you"
    :this_card => "this card"
    :parameter(name, _) => name
    :entity(entity) if term.is_any_target() => if @has_spoken_of(term) {
      @recall_any_target(entity)
    } else {
      "any target"
    }
    :entity(entity) if @has_spoken_of(term) => @recall(entity)
    :entity(Entity { role: :target, description, .. }) => @introduce(:target, description)
    :entity(Entity { role: :each, description, .. }) => @introduce(:each, description)
    :entity(Entity { role: :trigger, description, .. }) | :any(description) =>
      @introduce(:a, description)
    :number(_) | :bonus(_) | :word(_, _) => panic("only things and players are named")
  }

  @add(:spoken(term))
  if is_described and term.asked_keyword() is some(keyword) { @hear(keyword) }
  words
}

type Determiner = a | target | each

fn Context.introduce(edit self, determiner: Determiner, description: Description) -> Text {
  noun = description.words()

  // Once anything else has come up, a bare "other" could mean other than that.
  says_other = description.is_other and not @has_rival(:this_card)
  words: Text = match (determiner, says_other) {
    (:a, false) => english.with_article(noun)
    (:a, true) => "another {noun}"
    (:target, false) => "target {noun}"
    (:target, true) => "another target {noun}"
    (:each, false) => "each {noun}"
    (:each, true) => "each other {noun}"
  }

  if says_other or not description.is_other { return words }
  @add(:spoken(:this_card))
  "{words} other than this card"
}

// An entity is listed only where it's first named. Naming it again puts it nearer than each loop's
// own that it could be taken for, as "that token" does for a loop's creature.
fn Context.displace_loops(edit self, entity: Entity) {
  named = Mention.spoken(:entity(entity))
  for mention in @mentions {
    :spoken(:entity(over)) = mention else continue
    if over.role != :each or over.id == entity.id { continue }
    overlap = named.overlap(over.description) else continue

    // A loop over a thing's own type is left to `recall`, which hears the noun that it prints. But
    // an "artifact artifact" is one by its adjective too, and then neither of the two is nearest.
    own = entity.description
    if own.kind() != :thing or not is_type_of(own.noun, over.description) {
      @displaced.add(over.id)
    } else if overlap == :by_adjective {
      @displaced.extend([over.id, entity.id])
    }
  }
}

// Names an entity again, in the fewest words that tell it from the others.
fn Context.recall(edit self, entity: Entity) -> Text {
  @displace_loops(entity)
  noun = entity.description.noun
  alike = @mentions.filter(mention => mention.answers_to(entity.description))
  own = Mention.spoken(:entity(entity))
  is_nearest = alike.last() == own and not @displaced.has(entity.id)
  if is_nearest and (alike.size == 1 or entity.role == :each) { return "that {noun}" }

  // From here on, "that creature" could be taken for this one, and not for a loop's.
  @add(:noun(noun))
  if entity.role == :each { return @in_question(entity) }

  peers = alike.filter(
    mention => mention.term() is some(term)
      and term.has_role(entity.role)
      and mention.counts_among(entity.description)
  )
  role = if entity.role == :target { "targeted" } else { "triggering" }
  if peers.size == 1 { return "the {role} {noun}" }
  position = peers.find(own) else panic("a recalled entity has been mentioned")
  "the {english.ordinal(position + 1)} {role} {noun}"
}

// Names an `any target` again. It has no type to tell it by, so targets of every kind are counted.
fn Context.recall_any_target(edit self, entity: Entity) -> Text {
  @displace_loops(entity)
  alike = @mentions.filter(mention => mention.answers_to(effects.any_target))
  if alike.size == 1 { return "that target" }

  peers = alike.filter(mention => mention.is_target())
  if peers.size == 1 { return "the chosen target" }
  position = peers.find(:spoken(:entity(entity))) else panic("a recalled target has been mentioned")
  "the {english.ordinal(position + 1)} target"
}

// A loop over artifacts may be inside one over artifact creatures, or around it, and so may one
// over players and one over opponents.
fn Context.in_question(self, entity: Entity) -> Text {
  noun = entity.description.noun
  peers = @loops.filter(over => Mention.spoken(over).counts_among(entity.description))
  if peers.size > 1 and peers.find(:entity(entity)) is some(position) {
    return "the {english.ordinal(position + 1)} {noun} in question"
  }

  "the {noun} in question"
}
