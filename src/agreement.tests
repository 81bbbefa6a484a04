import server/scenarios
import ./helpers { played }
import ./main { expect_output }

test "verbs, nouns and articles agree" {
  expect played("you draws 1 cards") == "Draw a card."
  expect played("target player draw 12 card") == "Target player draws 12 cards."
  expect played("you gain 1 points; you lose 0 point") == "Gain 1 point, then lose 0 points."
  expect played("you create 1 Elf token", "words token Elf") == "Create an Elf token."
  expect played("target opponent reveals their hand") == "Target opponent reveals their hand."
  expect played("you can't win", "action <player> can't win") == "You can't win."
}

test "a count of one is only a where an article can go" {
  expect played(
    "you look at the top 1 card of your deck",
    "action <player> look|looks at the top <count> card|cards of <their> deck",
  ) == "Look at the top one card of your deck."
  expect played(
    "if you control 1 or more creatures [ you win the game ]",
    "condition <player> control|controls <count> or more creatures",
  ) == "If you control one or more creatures, win the game."
}

test "a phrase's own article suits the word that fills its slot" {
  summon = "words token Elf; action <player> summon|summons a <token>"
  expect played("you summon {each("a", "an")} Elf", summon) == "Summon an Elf."
}

// What may come before a count: as it's declared, as it's typed, and whether "a" can follow.
const lead_ins: List<(Text, Text, Bool)> = [
  ("", "", true),
  ("for", "for", true),
  ("<player>", "target player", true),
  ("the", "the", false),
  ("at the top", "at the top", false),
  ("<their> next", "your next", false),
  ("any", "any", false),
]

// What may come after one: as it's declared, as it's typed, and its article if it can have one.
const follow_ons: List<(Text, Text, Text?)> = [
  ("coin|coins", "coin", "a"),
  ("extra coin|coins", "extra coin", "an"),
  ("<resource>", "energy", "an"),
  ("<bonus> badge|badges", "+1/+1 badge", "a"),
  ("", "", none),
  ("again", "again", none),
  ("more coin|coins", "more coin", none),
  ("or more coins", "or more coins", none),
  ("of <their> coins", "of your coins", none),
  ("from each pile|piles", "from each pile", none),
  ("<thing>", "target creature", none),
]

test "a count of one reads as English wherever a phrase has it" {
  (before, typed_before, allows_article) = lead_ins[each(0..lead_ins.size)]
  (after, typed_after, article) = follow_ons[each(0..follow_ons.size)]
  one = if allows_article and article is some(word) { word } else { "one" }
  expect played(
    "you grab {typed_before} 1 {typed_after}",
    "action <player> grab|grabs {before} <count> {after}",
  ) == "{"Grab {typed_before} {one} {typed_after}".words().list().join(" ")}."
}

test "either article can be declared or typed before a slot, and the right one is printed" {
  (slot, printed) = each(
    ("<resource>", "an energy"),
    ("<resource>", "a point"),
    ("<number>", "an 8"),
    ("<bonus>", "a +1/+1"),
  )
  expect played(
    "you grab {each("a", "an")} {printed.cut(' ').1 else ""}",
    "action <player> grab|grabs {each("a", "an")} {slot}",
  ) == "Grab {printed}."
}

test "a count of one, and a phrase's own article, on whole cards" with scenarios {
  expect_output(
    "text",
    """
      words token Elf;
      action <player> look|looks at the top <count> card|cards of <their> deck;
      action <player> summon|summons a <token>;
      condition <player> control|controls <count> or more creatures;
      card Scout [
        on play [
          you look at the top 1 card of your deck;
          you summon a Elf;
          you create 1 Elf token
        ]
      ]
      card Census [
        on play [
          if target player as host controls 1 or more creatures [
            host looks at the top 3 cards of their deck
          ]
        ]
      ]
      """,
    """
      Scout
        Look at the top one card of your deck, then summon an Elf, then create an Elf token.

      Census
        If target player controls one or more creatures, that player looks at the top three cards of their deck.

      """,
  )
}
