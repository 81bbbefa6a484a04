import ./helpers { complaint }

// These take up lines 1 to 5.
const defined = """
  keyword Salvage N:number [ when self dies [ you draw N cards ] ]
  keyword Scavenge [ Salvage 1 ]
  """

const rat = "card Rat [ Salvage 1 ]"

fn giver(name: Str) -> Text { "card Gift [ always [ each token has {name} ] ]" }

fn asker(name: Str) -> Text {
  "card Purge [ on play [ you banish target creature with {name} ] ]"
}

test "a card has a keyword under the name that's printed, and gives it under the one that's typed" {
  expect complaint("{defined} {rat} {giver("Salvage 1")}")
    == "8: one ability would have two names: Scavenge on Rat, and Salvage 1 on Gift"
  expect complaint("{defined} {rat} {giver(each("Scavenge", "Salvage 2"))}") == "accepted"
}

test "asking about a keyword can't miss an ability that fits it" {
  expect complaint("{defined} {rat} {asker("Salvage")}")
    == "8: asking about Salvage on Purge would miss Scavenge on Rat, which fits its definition"
  expect complaint("{defined} {asker("Scavenge")} {giver("Salvage 1")}")
    == "9: asking about Scavenge on Purge would miss Salvage 1 on Gift, which fits its definition"
}

// What a card may do, the name and the number of cards that it has or gives, and what it asks
// about.
table Deed       | ability: Str                         | name: Str?                | draws: Int? | asks: Str? {
  has_one        | "when self dies [ you draw a card ]" | "Scavenge"                | 1           | none
  has_two        | "Salvage 2"                          | "Salvage"                 | 2           | none
  gives_one      | "on play [ self gains Salvage 1 until end of turn ]" | "Salvage" | 1           | none
  gives_scavenge | "always [ each token has Scavenge ]" | "Scavenge"                | 1           | none
  gives_trash    | "always [ each token has Trash 2 ]"  | "Trash"                   | 2           | none
  bequeaths      | "on play [ Bequeath 1 ]"             | "Salvage"                 | 1           | none
  tutors         | "Tutor 1"                            | "Salvage"                 | 1           | none
  gives_tutor    | "always [ each spell has Tutor 2 ]"  | "Salvage"                 | 2           | none
  removes        | "on play [ self loses Salvage until end of turn ]" | none        | none        | "Salvage"
  checks         | "always [ if self has Scavenge [ self can't block ] ]" | none    | none        | "Scavenge"
  gives_hunter   | "always [ each spell has Hunter ]"   | none                      | none        | "Salvage"
}

// Trash is Salvage by another name. It's never spotted, since it comes later in the alphabet.
const more = """
  keyword Bequeath N:number [ target creature gains Salvage N until end of turn ]
  keyword Tutor N:number [ always [ each artifact has Salvage N ] ]
  keyword Hunter [ when self attacks [ you tap each creature without Salvage ] ]
  keyword Trash N:number [ Salvage N ]
  """

fn Deed.conflicts_with(self, other: Deed) -> Bool {
  name = other.name else return false
  if @asks is some(asked) {
    return asked != name and (asked == "Salvage" or other.draws == 1)
  }

  @draws == other.draws and @name != other.name
}

test "a deck is refused just when two of its deeds conflict, on one card or on two" {
  (first, second) = (each(Deed.all), each(Deed.all))
  between = each(";", "] card Between; card B [")
  outcome = complaint("{defined} {more} card A [ {first.ability} {between} {second.ability} ]")
  if first.conflicts_with(second) or second.conflicts_with(first) {
    for deed in [first, second] {
      expect outcome.contains(" {deed.name else deed.asks else ""} ")
    }
  } else {
    expect outcome == "accepted"
  }
}

test "abilities are compared whatever their labels, and the order of their targets and costs" {
  expect complaint("""
    keyword Jab [ activate [
      cost you tap self; cost you pay 1 gold;
      target token as x; target spell as y; y deals 1 damage to x
    ] ]
    keyword Poke N:number [ activate [
      cost you pay N gold; cost you tap self; target spell deals 1 damage to target token
    ] ]
    card A [ Jab ] {giver("Poke 1")}
    """)
    .ends_with("two names: Jab on A, and Poke 1 on Gift")
}

test "one ability can't go by two orders of a keyword's arguments" {
  price = """
    keyword Price N:number M:number [
      activate [ cost you pay N gold; cost you pay M gold; you draw a card ]
    ]
    card A [ always [ each token has Price 1 2 ] ]
    """
  expect complaint("{price} {giver("Price 2 1")}")
    .ends_with("two names: Price 1 and 2 on A, and Price 2 and 1 on Gift")
  expect complaint("{price} {giver("Price 1 2")} {asker("Price")}") == "accepted"
}

test "the names in the reminder of a keyword that's asked about count too" {
  mentor = "keyword Mentor [ always [ each token has Salvage 1 ] ]"
  expect complaint("{defined} {mentor} {giver("Scavenge")} {asker("Mentor")}")
    .ends_with("two names: Scavenge on Gift, and Salvage 1 on Purge")
  expect complaint("{defined} {more} {rat} {asker("Tutor")}") == "accepted"
}

test "keywords that no card names don't count" {
  expect complaint("{defined} {more} {rat} {asker("Scavenge")}") == "accepted"
}
