// When a card comes back to a player or a thing, its words have one reading, the right one, or the
// deck is refused. These tests try that on whole decks, and mentions.tests tries it name by name.
import ./deck
import ./helpers { unfold_outline }
import ./listings

const pointing = """
  action <anyone> point|points at <anyone>; action <anyone> can't point at <anyone>;
  action <player> wave|waves <thing> at <anyone>; action <anyone> rest|rests;
  condition <anyone> look|looks at <anyone>; trait <anyone> stare|stares at <anyone>;
  """

// Each has a phrase that ends the text, with a subject S and an object O.
const pointing_abilities: List<Text> = [
  "on play [ # S points at O ]",
  "on play [ # S rests; S points at O ]",
  "on play [ # O rests; S waves self at O ]",
  "on play [ # may S points at O ]",
  "on play [ # may S can't point at O ]",
  "on play [ # choose 1 [ option [ O rests ] option [ S points at O ] ] ]",
  "always [ # S stares at O ]",
  "always [ # if S looks at O [ S stares at O ] ]",
]

// Each way to bring in a player S, around the steps.
fn with_player(ability: Str, source: Str) -> Text {
  if source.starts_with("target") { return ability.replace("#", "# {source} as S;") }
  if source.starts_with("each") { return ability.replace("#", "# for {source} as S [") + " ]" }
  "when {source} as S draws a card [ {ability.cut('[').1 else ""}"
}

test "a phrase's object is themselves just when it's the player who is the subject" {
  ability = pointing_abilities[each(0..pointing_abilities.size)]
  source = each("target player", "target opponent", "each player", "each opponent", "a player")
  if ability.starts_with("always") and source == "a player" { return }

  (object, other) = each(("S", ""), ("R", "target player as R;"), ("R", "target opponent as R;"))
  typed = with_player(ability, source).replace("#", other).replace("O", object)
  text = listings.texts(deck.parse(unfold_outline("{pointing} card A [ {typed} ]")))
  expect (text, text.ends_with(" at themselves.\n")) == (text, object == "S")
}

test "that goes for a parameter too, unless it may be a thing" {
  (kind, name) = each(("player", "themselves"), ("thing", "itself"), ("anyone", "S"))
  (object, expected) = each(("S", name), ("R", "R"))
  keyword = "keyword Taunt S:{kind} R:{kind} [ R rests; S points at {object} ]"
  expect listings.glossary(deck.parse(unfold_outline("{pointing} {keyword}")))
    .starts_with("Taunt S and R: R rests. S points at {expected}.\n")
}
