// What a card does. Nothing here holds a card's name or its author's labels, so the wording can't
// depend on them.
import ./english { Forms }
import ./vocabulary { Phrase, Slot }

// A class of things or players, such as "other enemy creature".
pub data Description {
  is_other: Bool,          // not the card itself
  adjectives: List<Text>,  // sorted, so that the order they were typed in is lost
  noun: Text,
}

pub fn Description.is_player(self) -> Bool { @noun is "player" | "opponent" }

// How an ability comes to be about something.
pub type Role = target | trigger | each

// One thing or player, which an ability can come back to. Its id is unique within the ability.
pub data Entity { id: Int, role: Role, description: Description }

// What fills a slot.
pub type Term =
  | you
  | this_card
  | entity(Entity)
  | any(Description)  // "a creature": picked afresh each time that it's said
  | number(Int)
  | bonus(Text)
  | word(list: Text, Forms)

// The narrowest slot that takes this term.
pub fn Term.kind(self) -> Slot {
  match self {
    :you => :player
    :this_card => :thing
    :entity(Entity { description, .. }) | :any(description) => if description.is_player() {
      :player
    } else {
      :thing
    }
    :number(_) => :number
    :bonus(_) => :bonus
    :word(list, _) => :word(list)
  }
}

pub fn Term.fits(self, slot: Slot) -> Bool {
  match (@kind(), slot) {
    (:player | :thing, :anyone) | (:number, :count) => true
    (kind, wanted) => kind == wanted
  }
}

pub fn Term.possessive(self) -> Str {
  if self is :you { "your" } else { "their" }
}

// A phrase with its slots filled, in order.
pub data Clause { phrase: Frozen<Phrase>, subject: Term, objects: List<Term> }

pub fn Clause.terms(self) -> List<Term> { [@subject] + @objects }
