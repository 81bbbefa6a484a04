import ./deck
import ./helpers { unfold_outline }

fn text(ability: Str, declarations: Str = "") -> Text {
  parsed = deck.parse(unfold_outline("{declarations}; card A [ {ability} ]"))
  rules_text(parsed.cards[0].abilities[0]).map(line => line.indented()).join("\n")
}

fn played(steps: Str, declarations: Str = "") -> Text { text("on play [ {steps} ]", declarations) }

test "verbs, nouns and articles agree" {
  expect played("you draws 1 cards") == "Draw a card."
  expect played("target player draw 12 card") == "Target player draws 12 cards."
  expect played("you gain 1 points; you lose 0 point") == "Gain 1 point, then lose 0 points."
  expect played("you create 1 Elf token", "words token Elf") == "Create an Elf token."
  expect played("target opponent reveals their hand") == "Target opponent reveals their hand."
  expect played("you can't win", "action <player> can't win") == "You can't win."
}

test "each kind of ability has its opening" {
  expect text("when you gain point [ you draw 2 cards ]")
    == "Whenever you gain points, draw two cards."
  expect text("at the end of your turn [ you untap self ]")
    == "At the end of your turn, untap this card."
  expect text("activate [ cost you sacrifice self; cost you pay 2 gold; you draw a card ]")
    == "Pay 2 gold, sacrifice this card: Draw a card."
  expect text("always [ you can't be targeted ]") == "You can't be targeted."
}

test "a repeated subject is said once" {
  expect played("target player as p draws 2 cards; p loses 2 life; you gain 2 life")
    == "Target player draws two cards, then loses 2 life. Gain 2 life."
  expect text("always [ self gets +1/+0; self can't block ]")
    == "This card gets +1/+0 and can't block."
}

test "subjects that only look alike, or aren't next to each other, aren't joined" {
  expect played("target player draws a card; target player loses 2 life")
    == "Target player draws a card. Target player loses 2 life."
  expect played("target player as p draws a card; you draw a card; p loses 2 life")
    == "Target player draws a card. Draw a card. That player loses 2 life."
}

test "it is used for the only thing in sight" {
  expect text("when self enters [ self deals 2 damage to target creature ]")
    == "Whenever this card enters, it deals 2 damage to target creature."
  expect text("when another creature as c enters [ you tap c ]")
    == "Whenever another creature enters, tap it."
}

test "it isn't used once a second thing is in sight" {
  expect played("self deals 2 damage to target creature as c; you tap c")
    == "This card deals 2 damage to target creature. Tap that creature."
  expect text("when self dies [ you create a Spirit token; you banish self ]")
    == "Whenever this card dies, create a Spirit token, then banish this card."
  expect played("you tap target card as c; you draw a card; you banish c")
    == "Tap target card, then draw a card, then banish the targeted card."
}

test "a subject that's also the object is reflexive" {
  expect played("target creature as c deals 1 damage to c")
    == "Target creature deals 1 damage to itself."
  expect played("you put a poison counter on you") == "Put a poison counter on yourself."
}
