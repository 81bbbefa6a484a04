import server/scenarios
import ./helpers { either, played, text }
import ./main { expect_output }

test "each kind of ability has its opening" {
  expect text("when you gain point [ you draw 2 cards ]")
    == "Whenever you gain points, draw two cards."
  expect text("at the end of your turn [ you untap self ]")
    == "At the end of your turn, untap this card."
  expect text("activate [ cost you sacrifice self; cost you pay 2 gold; you draw a card ]")
    == "Pay 2 gold, sacrifice this card: Draw a card."
  expect text("always [ you can't be targeted ]") == "You can't be targeted."
}

test "a repeated subject is said once" {
  expect played("target player as p draws 2 cards; p loses 2 life; you gain 2 life")
    == "Target player draws two cards, then loses 2 life. You gain 2 life."
  expect text("always [ self gets +1/+0; self can't block ]")
    == "This card gets +1/+0 and can't block."
}

test "subjects that only look alike, or aren't next to each other, aren't joined" {
  expect played("target player draws a card; target player loses 2 life")
    == "Target player draws a card. Target player loses 2 life."
  expect played("target player as p draws a card; you draw a card; p loses 2 life")
    == "Target player draws a card. You draw a card. That player loses 2 life."
}

test "a condition covers one sentence" {
  expect played("if you control an artifact [ you draw a card; you gain 1 life ]")
    == "If you control an artifact, draw a card, then gain 1 life."
  expect played("if you control an artifact [ you draw a card ]; you gain 1 life")
    == "If you control an artifact, draw a card. Gain 1 life."
  expect played("if target creature as c is tapped [ you destroy c ]; else [ you tap c ]")
    == "If target creature is tapped, destroy it. Otherwise, tap it."
  expect text("always [ if self is damaged [ self can't block ] ]")
    == "As long as this card is damaged, it can't block."
}

test "you is said when the subject changes within a sentence" {
  expect played("if self is tapped [ target player draws a card; you draw a card ]")
    == "If this card is tapped, target player draws a card, then you draw a card."
}

test "you is said once another player has come up" {
  expect played("may target opponent pays 2 gold [ you gain 2 gold ]")
    == "Target opponent may pay 2 gold. If that opponent does, you gain 2 gold."
}

test "an optional action says who decides" {
  expect played("may you discard a card [ you draw a card ]")
    == "You may discard a card. If you do, draw a card."
  expect played("may target opponent as o pays 2 gold; else [ o loses 2 life ]")
    == "Target opponent may pay 2 gold. If that opponent doesn't, that opponent loses 2 life."
  expect played("may self deals 1 damage to you; you draw a card")
    == "You may have this card deal 1 damage to you. Draw a card."
}

test "nesting that one sentence would blur becomes a list" {
  expect played("if self is tapped [ may you draw a card ]")
    == "If this card is tapped, you may draw a card."
  expect played("if self is tapped [ may you draw a card; you gain 1 life ]; you win the game")
    == """
      If this card is tapped:
      – You may draw a card.
      – Gain 1 life.
      Then win the game.
      """
  expect played("may you pay 1 gold [ may you draw a card ]; else [ you lose 1 life ]") == """
    You may pay 1 gold. If you do:
    – You may draw a card.
    If you don't, lose 1 life.
    """
}

test "a target that's needed outside a branch is named before it" {
  expect played("target creature as c; if self is tapped [ you tap c ]; else [ you banish c ]")
    == "Choose target creature. If this card is tapped, tap that creature. "
      + "Otherwise, banish that creature."
}

test "whole cards with an offer, costs and a list" with scenarios {
  expect_output(
    "text",
    """
      card Toll [
        at the end of your turn [
          may target opponent as foe pays 2 gold [ you gain 2 gold ]
          else [ foe discards 1 card ]
        ]
      ]
      card Gamble [
        activate [
          cost you sacrifice self;
          cost you pay 1 energy;
          if you have no cards in hand [
            may you pay 2 life [ you draw 2 cards ]
            you gain 1 gold
          ]
          you shuffle your deck
        ]
      ]
      """,
    """
      Toll
        At the end of your turn, target opponent may pay 2 gold. If that opponent does, you gain 2 gold. If that opponent doesn't, that opponent discards a card.

      Gamble
        Pay 1 energy, sacrifice this card: If you have no cards in hand:
        – You may pay 2 life. If you do, draw two cards.
        – Gain 1 gold.
        Then shuffle your deck.

      """,
  )
}

test "a loop folds into its sentence where that means the same" {
  expect played(each("you tap each other creature", "for each other creature as c [ you tap c ]"))
    == "Tap each other creature."
  expect played("for each opponent as o [ o discards a card; o loses 1 life ]")
    == "Each opponent discards a card, then loses 1 life."
  expect text("always [ each friendly creature gets +1/+1 ]")
    == "Each friendly creature gets +1/+1."
}

test "a loop stays spelled out where folding would change how often something happens" {
  expect played("for each opponent as o [ o loses 1 life; you gain 1 life ]")
    == "For each opponent, that opponent loses 1 life, then you gain 1 life."
  expect played("for each artifact [ you draw a card ]") == "For each artifact, draw a card."
  expect played("each opponent discards a card; each opponent loses 1 life")
    == "Each opponent discards a card. Each opponent loses 1 life."
}

test "a target is named before the loop that uses it" {
  expect played("target creature as c; repeat 3 [ self deals 1 damage to c ]")
    == "Choose target creature. Three times in a row, this card deals 1 damage to that creature."
}

test "each option of a choice stands alone" {
  expect played(
    "choose one [ option [ you tap target creature ]; option [ you untap target creature as c; you banish c ] ]; you draw a card"
  ) == """
    Choose one:
    • Tap target creature.
    • Untap target creature, then banish it.
    Then draw a card.
    """
}

test "a target that options share is named before them" {
  expect played("target creature as c; choose 1 [ option [ you tap c ]; option [ you untap c ] ]")
    == """
      Choose target creature. Choose one:
      • Tap it.
      • Untap it.
      """
}

test "what an option brings up rules out it wherever that option may have been read" {
  options =
    "[ option [ you tap target artifact ]; option [ you untap self ]; option [ you tap self ] ]"
  expect text("when self dies [ choose 1 {options}; you banish self ]")
    .ends_with("• Tap this card.\nThen banish this card.")
  expect text("when self dies [ choose 2 {options} ]").ends_with("• Tap this card.")

  own = "option [ you tap target creature as c; you banish c ]"
  expect played("choose 2 [ option [ you tap self ] option [ you untap self ] {own} ]")
    .ends_with("• Tap target creature, then banish that creature.")
}

test "an option that looks back past another can't be taken to mean what's in that one" {
  destroy = "you destroy target creature"
  expect text("when self dies [ {either(destroy, "you banish self")} ]")
    .ends_with("• Destroy target creature.\n• Banish this card.")
  expect text("when a creature as c dies [ {either(destroy, "you banish c")} ]")
    .ends_with("• Banish the triggering creature.")
  expect played(either(destroy, "you banish target other creature"))
    .ends_with("• Banish target creature other than this card.")
  expect played("{destroy}; {either(destroy, "you tap target creature as c; you banish c")}")
    .ends_with("• Tap target creature, then banish the third targeted creature.")
}

pub const shorthand = """
  keyword Zap N:number [ self deals N damage to target creature ]
  keyword Stun X:thing [ you tap X; you put a shield counter on X ]
  keyword Duel A:thing B:thing [ A deals 1 damage to B; B deals 1 damage to A ]
  keyword Hoard N:number R:resource [ you gain N R; you shuffle your deck ]
  keyword Sneaky [ always [ self can't be blocked ] ]
  """

test "a keyword is written with its arguments, however deep it is" {
  expect text("always [ self can't be blocked ]", shorthand) == "Sneaky."
  expect played("Duel self target creature; Hoard 2 point", shorthand)
    == "Duel this card and target creature. Hoard 2 points."
  expect played("Stun each artifact", shorthand) == "For each artifact, Stun it."
  expect played(
    "may you pay 1 gold [ each player draws a card; self deals 2 damage to target creature ]",
    shorthand,
  ) == "You may pay 1 gold. If you do, each player draws a card, then you Zap 2."
}

test "what a keyword hides still rules out it" {
  expect text("when self dies [ Zap 1; you banish self ]", shorthand)
    == "Whenever this card dies, Zap 1. Banish this card."
  expect played("Stun target artifact as x; you banish x", shorthand)
    == "Stun target artifact. Banish that artifact."
}

test "so does a noun in a keyword's name" {
  expect text(
    "when self enters [ Wake the Dragon; self gets +1/+1 until end of turn ]",
    "keyword Wake the Dragon [ you untap self ]",
  ) == "Whenever this card enters, Wake the Dragon. This card gets +1/+1 until end of turn."
}

test "what a keyword hides rules out it, however many keywords came before" {
  rests = "Rest; ".repeat(each(0..4))
  expect text(
    "when self dies [ {rests} Zap 1; you banish self ]",
    "{shorthand} keyword Rest [ you untap self ]",
  ).ends_with("Zap 1. Banish this card.")
}

test "a keyword in a loop doesn't turn one target into several" {
  expect played("target creature as c; repeat 2 [ self deals 1 damage to c ]", shorthand)
    == "Choose target creature. Twice in a row, this card deals 1 damage to that creature."
}

test "a keyword doesn't take the trigger's target for its own" {
  expect text("when target creature as c attacks [ self deals 1 damage to c ]", shorthand)
    == "Whenever target creature attacks, this card deals 1 damage to that creature."
}

test "rarer wordings keep their meaning" {
  expect played("repeat 1 [ you draw a card ]") == "Once, draw a card."
  expect played("you scry 1", "action <player> scry|scries <count>") == "Scry one."
  expect played("you roll a die", "action <player> roll|rolls a die|dice") == "Roll a die."
  expect played("may self can't untap", "action <thing> can't untap")
    == "You may decide that this card can't untap."
  expect text(
    "always [ if self is tapped [ if you are damaged [ self can't block ] ]; self gets +1/+1 ]"
  ) == """
    As long as this card is tapped:
    – As long as you are damaged, it can't block.
    Also, this card gets +1/+1.
    """
}

const prohibitions = """
  action <player> can't block; action <player> can't play <thing>;
  action <thing> don't|doesn't untap;
  trait <player> can't attack; trait <player> play|plays with <their> hand revealed
  """

test "shortening doesn't change what can't covers" {
  expect text("always [ you can't attack; you play with your hand revealed ]", prohibitions)
    == "You can't attack and you play with your hand revealed."
  expect played("you can't block; you draw a card", prohibitions)
    == "You can't block, then you draw a card."
  expect played("you can't play each spell", prohibitions)
    == "For each spell, you can't play that spell."
}

test "can't and doesn't aren't written as commands" {
  expect played("you draw a card; you can't block", prohibitions)
    == "Draw a card, then you can't block."
  expect played("may self doesn't untap", prohibitions)
    == "You may decide that this card doesn't untap."
}

// A helper such as "can't" reaches over any bare verb after it, and can't be a command.
const verbs: List<(Text, Bool)> = [
  ("rest|rests", false),
  ("have|has", false),
  ("can't", true),
  ("must", true),
  ("don't|doesn't", true),
  ("don’t|doesn’t", true),
  ("are|is", true),
  ("aren't|isn't", true),
]

test "a verb only shares you with one of its own sort" {
  (first, is_first_helper) = verbs[each(0..verbs.size)]
  (second, is_second_helper) = verbs[each(0..verbs.size)]
  (kind, opening) = each(("action", "on play"), ("trait", "always"))
  written = text(
    "{opening} [ you {first.cut('|').0} here; you {second.cut('|').0} there ]",
    "{kind} <player> {first} here; {kind} <player> {second} there",
  )
  expect written.ends_with(" you {second.cut('|').0} there.")
    == (is_first_helper != is_second_helper)
}

test "only an ordinary verb is a command, follows may, or takes each as its object" {
  (forms, is_helper) = verbs[each(0..verbs.size)]
  (verb, phrase) = (forms.cut('|').0, "action <anyone> {forms} near <thing>")
  expect played("you {verb} near self", phrase).starts_with("You ") == is_helper
  expect played("may {each("you", "self")} {verb} near self", phrase).contains("may decide")
    == is_helper
  expect played("you {verb} near each card", phrase).starts_with("For each card") == is_helper
}

test "every number reaches the text as it was typed" {
  (number, word) = each((3, "three"), (4, "four"), (10, "ten"), (11, "11"))
  expect played("you draw {number} cards") == "Draw {word} cards."
  expect played("you gain {number} life") == "Gain {number} life."
  expect played("repeat {number} [ you tap self ]").lower_ascii()
    == "{word} times in a row, tap this card."
  expect played("choose {number} [ {"option [ you win the game ] ".repeat(12)} ]")
    == "Choose {word}:{"\n• Win the game.".repeat(12)}"
}

test "so does each side of a bonus, with its sign" (power: i16, toughness: i16) {
  bonus = [power, toughness].map(side => if side < 0 { "{side}" } else { "+{side}" }).join("/")
  expect text("always [ self gets {bonus} ]") == "This card gets {bonus}."
}

test "so does every adjective" {
  expect played("you banish target untapped enemy damaged attacking creature")
    == "Banish target attacking damaged enemy untapped creature."
}
