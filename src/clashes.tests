import ./helpers { complaint }

test "two cards that differ can't read the same" {
  expect complaint("""
      action <player> tap|taps this card;
      card A [ on play [ you tap self ] ]
      card B [ on play [ you tap this card ] ]
      """)
    == "5: \"Tap this card.\" would mean one thing on B and another on A. "
      + "Reword a phrase or a keyword that it uses"
}

// Each is a declaration, and two abilities that it makes read the same.
const misleading: List<(Text, Text, Text)> = [
  (
    "trait <thing> get|gets <bonus> and can't block",
    "always [ self gets +1/+0 and can't block ]",
    "always [ self gets +1/+0; self can't block ]",
  ),
  (
    "condition <player> do",
    "on play [ may you pay 1 gold; if you do [ you draw a card ] ]",
    "on play [ may you pay 1 gold [ you draw a card ] ]",
  ),
  (
    "moment dawn; action <player> at|ats dawn, win the game",
    "at dawn [ you win the game ]",
    "on play [ you at dawn, win the game ]",
  ),
  (
    "keyword Choose X:thing [ you banish X ]",
    "on play [ you banish target card as c; repeat 2 [ you tap c ] ]",
    "on play [ target card as c; repeat 2 [ you tap c ] ]",
  ),
]

test "nor can two abilities, whatever else their cards do" {
  (declaration, first, second) = misleading[each(0..misleading.size)]
  other = "when self dies [ you gain 1 life ]"
  cards = each(
    "card A [ {first} ] card Between; card B [ {second} ]",
    "card A [ {other} {first} ] card B [ {second} {other} ]",
    "card A [ {first} {second} ]",
  )
  expect complaint("{declaration}; {cards}").contains("would mean one thing")
  expect complaint("{declaration}; card A [ {first} ] card B [ {first} {other} ]") == "accepted"
}

test "two abilities can't read as one" {
  listed = "if self is tapped [ may you tap self; you win the game ]"
  expect complaint("""
    action <player> then|thens draw a card;
    card A [ on play [ {listed}; you draw a card ] ]
    card B [ on play [ {listed} ] on play [ you then draw a card ] ]
    """)
    .contains("would mean one thing on B and another on A")
}

test "cards that do the same thing may read the same, however they were typed" {
  expect complaint("""
    keyword Jab X:thing [ X deals 1 damage to target creature ]
    card A [ on play [ target creature as x; target artifact as y; y deals 1 damage to x ] ]
    card B [ on play [ Jab target artifact ] ]
    card C; card D
    """)
    == "accepted"
}
