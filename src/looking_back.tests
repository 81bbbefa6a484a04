// When a card comes back to a player or a thing, its words have one reading, the right one, or the
// deck is refused. These tests try that on whole decks, and mentions.tests tries it name by name.
import ./helpers { deck_of, rule_for }
import ./listings

const pointing = """
  action <anyone> point|points at <anyone>; action <anyone> can't point at <anyone>;
  action <player> wave|waves <thing> at <anyone>; action <anyone> rest|rests;
  condition <anyone> look|looks at <anyone>; trait <anyone> stare|stares at <anyone>;
  """

// Each has a phrase that ends the text, with a subject S and an object O.
const pointing_abilities: List<Text> = [
  "on play [ # S points at O ]",
  "on play [ # S rests; S points at O ]",
  "on play [ # O rests; S waves self at O ]",
  "on play [ # may S points at O ]",
  "on play [ # may S can't point at O ]",
  "on play [ # choose 1 [ option [ O rests ] option [ S points at O ] ] ]",
  "always [ # S stares at O ]",
  "always [ # if S looks at O [ S stares at O ] ]",
]

// Each way to bring in a player S, around the steps.
fn with_player(ability: Str, source: Str) -> Text {
  if source.starts_with("target") { return ability.replace("#", "# {source} as S;") }
  if source.starts_with("each") { return ability.replace("#", "# for {source} as S [") + " ]" }
  "when {source} as S draws a card [ {ability.cut('[').1 else ""}"
}

test "a phrase's object is themselves just when it's the player who is the subject" {
  ability = pointing_abilities[each(0..pointing_abilities.size)]
  source = each("target player", "target opponent", "each player", "each opponent", "a player")
  if ability.starts_with("always") and source == "a player" { return }

  (object, other) = each(("S", ""), ("R", "target player as R;"), ("R", "target opponent as R;"))
  typed = with_player(ability, source).replace("#", other).replace("O", object)
  text = listings.texts(deck_of("{pointing} card A [ {typed} ]"))
  expect (text, text.ends_with(" at themselves.\n")) == (text, object == "S")
}

test "that goes for a parameter too, unless it may be a thing" {
  (kind, name) = each(("player", "themselves"), ("thing", "itself"), ("anyone", "S"))
  (object, expected) = each(("S", name), ("R", "R"))
  keyword = "keyword Taunt S:{kind} R:{kind} [ R rests; S points at {object} ]"
  expect listings.glossary(deck_of("{pointing} {keyword}"))
    .starts_with("Taunt S and R: R rests. S points at {expected}.\n")
}

// Each puts a word W between a player's two mentions, in another part of a deck.
const interruptions: List<(Text, Text)> = [
  ("action <player> thank the W's friend", "you thank the W's friend"),
  ("words rank W; action <player> salute the <rank>", "you salute the W"),
  ("words type W", "you tap a W"),
  ("keyword Greet the W [ you tap self ]", "Greet the W"),
  ("action <player> thank the W; keyword Bow [ you thank the W ]", "Bow"),
  ("keyword W Bane [ always [ self can't block ] ]", "self gains W Bane until end of turn"),
]

test "owner and controller rule out that player wherever the word player does" {
  (declarations, step) = interruptions[each(0..interruptions.size)]
  (ability, noun, clear_name) = each(
    ("on play [ target player as p draws a card; # ]", "player", "the targeted player"),
    ("when an opponent as p draws a card [ # ]", "opponent", "the triggering opponent"),
    ("on play [ for each player as p [ # ] ]", "player", "the player in question"),
  )
  word = each("Player", "Owner", "Controller", "Keeper")
  card = ability.replace("#", "{step}; self deals 1 damage to p")
  written = rule_for(card.replace("W", word), declarations.replace("W", word)).lines[0].text
  expect written.ends_with(if word == "Keeper" { "to that {noun}." } else { "to {clear_name}." })
}

const summoning = """
  words adjective token; action <player> summon|summons a <token>;
  action <player> call|calls two tokens; action <player> find|finds a <type>;
  action <player> meet|meets a spell; keyword Recruit [ you create a Soldier token ]
  keyword Bury [ you sacrifice a spell ] keyword Raise T:token [ you summon a T ]
  """

// Each has a step, and the types that what it brings up may be of.
const arrivals: List<(Text, Text)> = [
  ("you create a Soldier token", "creature artifact token card"),
  ("you create 2 Treasure tokens", "creature artifact token card"),
  ("you summon a Soldier", "creature artifact token card"),
  ("you call two tokens", "creature artifact token card"),
  ("you sacrifice a token", "creature artifact token card"),
  ("you tap each token", "creature artifact token card"),
  ("you sacrifice a token spell", "creature artifact token card"),
  ("Recruit", "creature artifact token card"),
  ("Raise Spirit", "creature artifact token card"),
  ("you sacrifice a creature", "creature card"),
  ("you tap each artifact", "artifact card"),
  ("you find an artifact", "artifact card"),
  ("you meet a spell", "card"),
  ("Bury", "card"),
  ("you draw a card", "card"),
  ("you sacrifice a card", "card"),
  ("you tap self", ""),
  ("you put a poison counter on each opponent", ""),
  ("if self is token [ you win the game ]", "token"),
]

test "that creature and the like are said just when nothing else may be of the type" {
  (step, types) = arrivals[each(0..arrivals.size)]
  noun = each("creature", "artifact", "token", "card")
  steps = "you tap target {noun} as x; you gain 1 life; {step}; you destroy x"
  written = rule_for("on play [ {steps} ]", summoning).lines[0].text
  expect written.ends_with(
    if types.contains(noun) { " the targeted {noun}." } else { " that {noun}." }
  )
}

test "a token that a parameter names counts too" {
  keyword = "keyword Rally T:token [ you tap target creature as c; you summon a T; you untap c ]"
  expect listings.glossary(deck_of("{summoning} {keyword}"))
    .contains("then summon a T, then untap the targeted creature.")
}
