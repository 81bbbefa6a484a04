// What a card does. Nothing here holds a card's name or its author's labels, so the wording can't
// depend on them.
import ./english { Forms }
import ./matching
import ./vocabulary { Phrase, Slot }

// Narrows a description to the things that have a keyword, or to those that don't.
pub data Qualifier { is_with: Bool, keyword: Text }

// A class of things or players, such as "other enemy creature".
pub data Description {
  is_other: Bool,          // not the card itself
  adjectives: List<Text>,  // sorted, so that the order they were typed in is lost
  noun: Text,
  also_types: List<Text> = [],           // the adjectives that are types too, as "artifact" may be
  qualifier: Frozen<Qualifier>? = none,  // behind a pointer, since terms are often copied
  // Only for a card: every type that the deck has, since "that card" could mean a thing of any.
  deck_types: Frozen<List<Text>>? = none,
}

// Adjectives that are types too stay next to the noun, as in "enemy artifact creature".
pub fn Description.words(self) -> Text {
  plain = (@adjectives.sorted_by(word => @also_types.has(word)) + [@noun]).join(" ")
  qualifier = @qualifier else return plain
  "{plain} {if qualifier.is_with { "with" } else { "without" }} {qualifier.keyword}"
}

pub fn Description.is_player(self) -> Bool { @noun is "player" | "opponent" }

// What `any target` describes. A deck can't have a type called "target".
pub const any_target = Description { is_other: false, adjectives: [], noun: "target" }

pub fn Description.is_any_target(self) -> Bool { @noun == "target" }

pub fn Description.kind(self) -> Slot {
  if @is_any_target() { :anyone } else if @is_player() { :player } else { :thing }
}

// How an ability comes to be about something.
pub type Role = target | trigger | each

// One thing or player, which an ability can come back to. Its id is unique within the ability.
pub data Entity { id: Int, role: Role, description: Description }

// What fills a slot.
pub type Term =
  | you
  | this_card
  | entity(Entity)
  | any(Description)  // "a creature": picked afresh each time that it's said
  | number(Int)
  | bonus(Text)
  | word(list: Text, Forms)
  | parameter(name: Text, Slot)  // only in a keyword's definition

// The narrowest slot that takes this term.
pub fn Term.kind(self) -> Slot {
  match self {
    :you => :player
    :this_card => :thing
    :entity(Entity { description, .. }) | :any(description) => description.kind()
    :number(_) => :number
    :bonus(_) => :bonus
    :word(list, _) => :word(list)
    :parameter(_, :count) => :number
    :parameter(_, slot) => slot
  }
}

pub fn Term.fits(self, slot: Slot) -> Bool {
  match (@kind(), slot) {
    (:player | :thing, :anyone) | (:number, :count) => true
    (kind, wanted) => kind == wanted
  }
}

// The keyword in this term's `with K` or `without K`.
pub fn Term.asked_keyword(self) -> Text? {
  :entity(Entity { description, .. }) | :any(description) = self else return none
  description.qualifier?.keyword
}

pub fn Term.is_any_target(self) -> Bool {
  self is :entity(entity) and entity.description.is_any_target()
}

pub fn Term.has_role(self, role: Role) -> Bool { self is :entity(entity) and entity.role == role }

// Whether all of this term's uses in a whole ability fall within one part of it.
pub fn Term.is_confined_to(self, part: [Term], whole: [Term]) -> Bool {
  part.count(term => term == self) == whole.count(term => term == self)
}

pub fn Term.possessive(self) -> Str {
  if self is :you { "your" } else { "their" }
}

// A phrase with its slots filled, in order.
pub data Clause { phrase: Frozen<Phrase>, subject: Term, objects: List<Term> }

pub fn Clause.terms(self) -> List<Term> { [@subject] + @objects }

pub type Effect =
  | clause(Clause)  // an action, or in an `always` ability a trait
  // The test is a condition that may hold, or an action that a player may take.
  | branch(test: Clause, yes: List<Effect>, no: List<Effect>)
  // Happens a number of times, or once for everything that an `each` entity describes.
  | repeat(over: Term, body: List<Effect>)
  | choice(count: Int, options: List<List<Effect>>)

// When an ability's effects happen.
pub type Opening = on_play | always | when(Clause) | at(Text) | activate(costs: List<Clause>)

// Costs are paid together, so the order that they were typed in is dropped.
pub fn activation(costs: [Clause]) -> Opening {
  :activate(costs.sorted_by(cost => {
    terms = cost.terms()
    others = terms.filter(term => term.kind() != :number)
    (cost.phrase.rank, cost.phrase.pattern, "{others}", "{terms}")
  }))
}

pub data Ability { opening: Opening, effects: List<Effect> }

pub fn clauses_in(block: [Effect]) -> List<Clause> {
  block.flat_map(effect => match effect {
    :clause(clause) => [clause]
    :branch(test, yes, no) => [test] + clauses_in(yes) + clauses_in(no)
    :repeat(_, body) => clauses_in(body)
    :choice(_, options) => options.flat_map(option => clauses_in(option))
  })
}

// Every term in the effects, once for each time that it's used, in reading order.
pub fn terms_in(effects: [Effect]) -> List<Term> {
  claim every term: Term {
    result.count(each => each == term) == matching.uses_in(term, effects)
  }

  effects.flat_map(effect => effect.terms())
}

pub fn Effect.terms(self) -> List<Term> {
  claim every term: Term {
    result.count(each => each == term) == matching.uses_in_effect(term, self)
  }

  match self {
    :clause(clause) => clause.terms()
    :branch(test, yes, no) => test.terms() + terms_in(yes) + terms_in(no)
    :repeat(over, body) => [over] + terms_in(body)
    :choice(_, options) => options.flat_map(option => terms_in(option))
  }
}

pub fn Opening.terms(self) -> List<Term> {
  match self {
    :on_play | :always | :at(_) => []
    :when(event) => event.terms()
    :activate(costs) => costs.flat_map(cost => cost.terms())
  }
}

pub fn Ability.terms(self) -> List<Term> {
  claim every term: Term {
    result.count(each => each == term) == matching.uses_in_ability(term, self)
  }

  @opening.terms() + terms_in(@effects)
}
