// When a card comes back to a player or a thing, its words have one reading, the right one, or the
// deck is refused. These tests try that on whole decks, and mentions.tests tries it name by name.
import server/scenarios
import ./helpers { deck_of, either, played, rule_for, text }
import ./keywords
import ./listings
import ./main { expect_output }
import ./wording

test "it is used for the only thing in sight" {
  expect text("when self enters [ self deals 2 damage to target creature ]")
    == "Whenever this card enters, it deals 2 damage to target creature."
  expect text("when another creature as c enters [ you tap c ]")
    == "Whenever another creature enters, tap it."
}

test "it isn't used once a second thing is in sight" {
  expect played("self deals 2 damage to target creature as c; you tap c")
    == "This card deals 2 damage to target creature. Tap that creature."
  expect text("when self dies [ you create a Spirit token; you banish self ]")
    == "Whenever this card dies, create a Spirit token, then banish this card."
  expect played("you tap target card as c; you draw a card; you banish c")
    == "Tap target card, then draw a card, then banish the targeted card."
}

test "a noun in a moment is a rival for it" {
  expect text("at the dragon's feast [ you tap self; you untap self ]", "moment the dragon's feast")
    == "At the dragon's feast, tap this card, then untap this card."
}

test "a subject that's also the object is reflexive" {
  expect played("target creature as c deals 1 damage to c")
    == "Target creature deals 1 damage to itself."
  expect played("you put a poison counter on you") == "Put a poison counter on yourself."
}

test "a player who does something to themselves isn't taken for an earlier one" with scenarios {
  expect_output(
    "text",
    """
      keyword Blight P:player [ P loses 2 life; P puts a poison counter on P ]
      card Plague [
        on play [ target player draws a card; each player as p puts a poison counter on p ]
      ]
      card Scapegoat [
        on play [ target player as p draws a card; each player puts a poison counter on p ]
      ]
      card Cure [ when a player as p draws a card [ p removes a poison counter from p ] ]
      card Bargain [
        on play [ may target opponent as foe puts a poison counter on foe [ foe draws 2 cards ] ]
      ]
      card Curse [ on play [ Blight target player ] ]
      card Penance [ on play [ you put a poison counter on you ] ]
      """,
    """
      Plague
        Target player draws a card. Each player puts a poison counter on themselves.

      Scapegoat
        Target player draws a card. Each player puts a poison counter on the targeted player.

      Cure
        Whenever a player draws a card, that player removes a poison counter from themselves.

      Bargain
        Target opponent may put a poison counter on themselves. If that opponent does, that opponent draws two cards.

      Curse
        Blight target player.
        (Blight P: P loses 2 life, then puts a poison counter on themselves.)

      Penance
        Put a poison counter on yourself.

      """,
  )
}

const pointing = """
  action <anyone> point|points at <anyone>; action <anyone> can't point at <anyone>;
  action <player> wave|waves <thing> at <anyone>; action <anyone> rest|rests;
  condition <anyone> look|looks at <anyone>; trait <anyone> stare|stares at <anyone>;
  """

// Each has a phrase that ends the text, with a subject S and an object O.
const pointing_abilities: List<Text> = [
  "on play [ # S points at O ]",
  "on play [ # S rests; S points at O ]",
  "on play [ # O rests; S waves self at O ]",
  "on play [ # may S points at O ]",
  "on play [ # may S can't point at O ]",
  "on play [ # choose 1 [ option [ O rests ] option [ S points at O ] ] ]",
  "always [ # S stares at O ]",
  "always [ # if S looks at O [ S stares at O ] ]",
]

// Each way to bring in a player S, around the steps.
fn with_player(ability: Str, source: Str) -> Text {
  if source.starts_with("target") { return ability.replace("#", "# {source} as S;") }
  if source.starts_with("each") { return ability.replace("#", "# for {source} as S [") + " ]" }
  "when {source} as S draws a card [ {ability.cut('[').1 else ""}"
}

test "a phrase's object is themselves just when it's the player who is the subject" {
  ability = pointing_abilities[each(0..pointing_abilities.size)]
  source = each("target player", "target opponent", "each player", "each opponent", "a player")
  if ability.starts_with("always") and source == "a player" { return }

  (object, other) = each(("S", ""), ("R", "target player as R;"), ("R", "target opponent as R;"))
  typed = with_player(ability, source).replace("#", other).replace("O", object)
  written = listings.texts(deck_of("{pointing} card A [ {typed} ]"))
  expect (written, written.ends_with(" at themselves.\n")) == (written, object == "S")
}

test "that goes for a parameter too, unless it may be a thing" {
  (kind, name) = each(("player", "themselves"), ("thing", "itself"), ("anyone", "S"))
  (object, expected) = each(("S", name), ("R", "R"))
  keyword = "keyword Taunt S:{kind} R:{kind} [ R rests; S points at {object} ]"
  expect listings.glossary(deck_of("{pointing} {keyword}"))
    .starts_with("Taunt S and R: R rests. S points at {expected}.\n")
}

test "that creature isn't said where a parameter or a deck's word could be the one" {
  trade =
    "keyword Trade P:player [ target player as q draws a card; P discards a card; q loses 1 life ]"
  expect wording.definition(keywords.blank_use(deck_of(trade).keywords[0])).lines()[0].text
    == "Trade P: Target player draws a card. P discards a card. The targeted player loses 1 life."
  expect played(
    "you tap target soldier as s; you create a Soldier token; you untap s",
    "words type soldier",
  ) == "Tap target soldier, then create a Soldier token, then untap the targeted soldier."
  expect played(
    "you tap target creature as c; you guess a creature's name; you untap c",
    "action <player> guess|guesses a creature's name",
  ).ends_with("then untap the targeted creature.")
}

test "a lone target opponent isn't called the second" {
  expect played(
    "target player draws a card; target opponent as o taps self; you tap self; o wins the game"
  ).ends_with("The targeted opponent wins the game.")
}

test "that player isn't said after an owner or a controller" with scenarios {
  expect_output(
    "text",
    """
      action <player> give|gives <thing> to the last controller;
      card Recoil [
        on play [
          target player as friend draws a card;
          you return target creature to the owner's hand;
          friend gains 3 life
        ]
      ]
      card Undertow [
        when an opponent as foe draws a card [
          you return target enemy creature to the owner's hand;
          foe discards 2 cards
        ]
      ]
      card Low Tide [
        on play [
          for each player as p [ you give each token to the last controller; p gains 3 life ]
        ]
      ]
      card Gift [
        on play [
          target player as friend draws a card;
          you gain 1 life;
          friend gains 3 life;
          you return target creature to the owner's hand
        ]
      ]
      """,
    """
      Recoil
        Target player draws a card. You return target creature to the owner's hand. The targeted player gains 3 life.

      Undertow
        Whenever an opponent draws a card, you return target enemy creature to the owner's hand. The triggering opponent discards two cards.

      Low Tide
        For each player, you give each token to the last controller, then the player in question gains 3 life.

      Gift
        Target player draws a card. You gain 1 life. That player gains 3 life. You return target creature to the owner's hand.

      """,
  )
}

// Each puts a word W between a player's two mentions, in another part of a deck.
const interruptions: List<(Text, Text)> = [
  ("action <player> thank the W's friend", "you thank the W's friend"),
  ("words rank W; action <player> salute the <rank>", "you salute the W"),
  ("words type W", "you tap a W"),
  ("keyword Greet the W [ you tap self ]", "Greet the W"),
  ("action <player> thank the W; keyword Bow [ you thank the W ]", "Bow"),
  ("keyword W Bane [ always [ self can't block ] ]", "self gains W Bane until end of turn"),
]

test "owner and controller rule out that player wherever the word player does" {
  (declarations, step) = interruptions[each(0..interruptions.size)]
  (ability, noun, clear_name) = each(
    ("on play [ target player as p draws a card; # ]", "player", "the targeted player"),
    ("when an opponent as p draws a card [ # ]", "opponent", "the triggering opponent"),
    ("on play [ for each player as p [ # ] ]", "player", "the player in question"),
  )
  word = each("Player", "Owner", "Controller", "Keeper")
  card = ability.replace("#", "{step}; self deals 1 damage to p")
  written = rule_for(card.replace("W", word), declarations.replace("W", word)).lines[0].text
  expect written.ends_with(if word == "Keeper" { "to that {noun}." } else { "to {clear_name}." })
}

test "that creature isn't said after a token, nor that card after another thing" with scenarios {
  expect_output(
    "text",
    """
      card Muster [
        on play [
          you tap target creature as veteran;
          you create a Soldier token;
          veteran gets +1/+1 until end of turn
        ]
      ]
      card Echo [
        when you play a card as played [
          you return target creature to the owner's hand;
          you banish played
        ]
      ]
      card Sift [ on play [ you tap target creature as prey; you draw 1 card; you destroy prey ] ]
      card Toll [
        when you play a card as played [ self gets +1/+1 until end of turn; you banish played ]
      ]
      card Cull [
        on play [ you tap target creature as prey; you destroy target token; you banish prey ]
      ]
      """,
    """
      Muster
        Tap target creature, then create a Soldier token. The targeted creature gets +1/+1 until end of turn.

      Echo
        Whenever you play a card, return target creature to the owner's hand, then banish the triggering card.

      Sift
        Tap target creature, then draw a card, then destroy that creature.

      Toll
        Whenever you play a card, this card gets +1/+1 until end of turn. Banish that card.

      Cull
        Tap target creature, then destroy target token, then banish the targeted creature.

      """,
  )
}

const summoning = """
  words adjective token; action <player> summon|summons a <token>;
  action <player> call|calls two tokens; action <player> find|finds a <type>;
  action <player> meet|meets a spell; keyword Recruit [ you create a Soldier token ]
  keyword Bury [ you sacrifice a spell ] keyword Raise T:token [ you summon a T ]
  """

// Each has a step, and the types that what it brings up may be of.
const arrivals: List<(Text, Text)> = [
  ("you create a Soldier token", "creature artifact token card"),
  ("you create 2 Treasure tokens", "creature artifact token card"),
  ("you summon a Soldier", "creature artifact token card"),
  ("you call two tokens", "creature artifact token card"),
  ("you sacrifice a token", "creature artifact token card"),
  ("you tap each token", "creature artifact token card"),
  ("you sacrifice a token spell", "creature artifact token card"),
  ("Recruit", "creature artifact token card"),
  ("Raise Spirit", "creature artifact token card"),
  ("you sacrifice a creature", "creature card"),
  ("you tap each artifact", "artifact card"),
  ("you find an artifact", "artifact card"),
  ("you meet a spell", "card"),
  ("Bury", "card"),
  ("you draw a card", "card"),
  ("you sacrifice a card", "card"),
  ("you tap self", ""),
  ("you put a poison counter on each opponent", ""),
  ("if self is token [ you win the game ]", "token"),
]

test "that creature and the like are said just when nothing else may be of the type" {
  (step, types) = arrivals[each(0..arrivals.size)]
  noun = each("creature", "artifact", "token", "card")
  steps = "you tap target {noun} as x; you gain 1 life; {step}; you destroy x"
  written = rule_for("on play [ {steps} ]", summoning).lines[0].text
  expect written.ends_with(
    if types.contains(noun) { " the targeted {noun}." } else { " that {noun}." }
  )
}

test "a token that a parameter names counts too" {
  keyword = "keyword Rally T:token [ you tap target creature as c; you summon a T; you untap c ]"
  expect listings.glossary(deck_of("{summoning} {keyword}"))
    .contains("then summon a T, then untap the targeted creature.")
}

test "a loop's own creature is told from other creatures" {
  expect text(
    "when a creature as c dies [ for each enemy creature as e [ c deals 1 damage to e; you tap e ] ]"
  )
    == "Whenever a creature dies, for each enemy creature, the triggering creature deals 1 damage to "
      + "the creature in question, then you tap the creature in question."
  expect played("for each enemy creature as e [ you sacrifice a creature; you tap e ]")
    == "For each enemy creature, sacrifice a creature, then tap the creature in question."
}

test "a noun that comes up again inside a loop is a new rival" {
  expect played("you draw a card; for each enemy card as c [ you draw a card; you tap c ]")
    == "Draw a card. For each enemy card, draw a card, then tap the card in question."
}

test "that player isn't said just after an outer loop's opponent" {
  expect played(
    "for each opponent as o [ for each player as p [ o draws a card; p loses 1 life ] ]"
  )
    .ends_with(
      "the opponent in question draws a card, then the second player in question loses 1 life."
    )
}

test "the player in question is numbered only under a loop over opponents too" {
  expect played(
    "for each player as host [ for each opponent as foe [ host draws 1 card; foe discards 1 card ] ]"
  ) == """
    For each player:
    – For each opponent, the first player in question draws a card, then the opponent in question discards a card.
    """
  expect played(
    "for each opponent [ you draw a card ]; for each player as p [ self deals 1 damage to an opponent; p draws a card ]"
  ).ends_with("then the player in question draws a card.")
}

test "a loop's own isn't that creature once another that may be one is named again" with scenarios {
  expect_output(
    "text",
    """
      words adjective artifact;
      card Drill [
        on play [
          target artifact creature as golem;
          for each artifact as part [ you tap golem; you untap part ]
        ]
      ]
      card Rally [
        on play [
          target token as ally;
          for each creature as friend [ you tap ally; you untap friend ]
        ]
      ]
      card Barrage [
        on play [
          any target as victim;
          for each creature as friend [ friend deals 1 damage to victim; you tap friend ]
        ]
      ]
      """,
    """
      Drill
        Choose target artifact creature. For each artifact, tap that creature, then untap the artifact in question.

      Rally
        Choose target token. For each creature, tap that token, then untap the creature in question.

      Barrage
        Choose any target. For each creature, that creature deals 1 damage to that target, then you tap the creature in question.

      """,
  )
}

test "a loop's own gives way only to what may be of its type" {
  (earlier, over, name) = each(
    ("target artifact creature", "artifact", "the artifact in question"),
    ("target token", "creature", "the creature in question"),
    ("target creature", "card", "the card in question"),
    ("any target", "opponent", "the opponent in question"),
    ("target artifact", "artifact creature", "that creature"),
    ("target creature", "token", "that token"),
    ("target card", "creature", "that creature"),
    ("target token", "opponent", "that opponent"),
  )
  between = each("x rests", either("x rests", "you win the game"), "Lull x")
  written = played(
    "{earlier} as x; for each {over} as y [ {between}; self deals 1 damage to y ]",
    "words adjective artifact; action <anyone> rest|rests; keyword Lull A:anyone [ A rests; A rests ]",
  )
  expect written.ends_with("damage to {name}.")
}

test "a loop's own whose type is also its adjective gives way to another loop of that type" {
  (before, name) =
    each(("", "that artifact"), ("you tap each artifact;", "the artifact in question"))
  expect played(
    "{before} for each artifact artifact as part [ self deals 1 damage to part; you tap part ]",
    "words adjective artifact",
  ).ends_with("tap {name}.")
}
