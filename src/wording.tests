import ./helpers { deck_of, played, text }

test "each kind of ability has its opening" {
  expect text("when you gain point [ you draw 2 cards ]")
    == "Whenever you gain points, draw two cards."
  expect text("at the end of your turn [ you untap self ]")
    == "At the end of your turn, untap this card."
  expect text("activate [ cost you sacrifice self; cost you pay 2 gold; you draw a card ]")
    == "Pay 2 gold, sacrifice this card: Draw a card."
  expect text("always [ you can't be targeted ]") == "You can't be targeted."
}

test "a repeated subject is said once" {
  expect played("target player as p draws 2 cards; p loses 2 life; you gain 2 life")
    == "Target player draws two cards, then loses 2 life. You gain 2 life."
  expect text("always [ self gets +1/+0; self can't block ]")
    == "This card gets +1/+0 and can't block."
}

test "subjects that only look alike, or aren't next to each other, aren't joined" {
  expect played("target player draws a card; target player loses 2 life")
    == "Target player draws a card. Target player loses 2 life."
  expect played("target player as p draws a card; you draw a card; p loses 2 life")
    == "Target player draws a card. You draw a card. That player loses 2 life."
}

test "it is used for the only thing in sight" {
  expect text("when self enters [ self deals 2 damage to target creature ]")
    == "Whenever this card enters, it deals 2 damage to target creature."
  expect text("when another creature as c enters [ you tap c ]")
    == "Whenever another creature enters, tap it."
}

test "it isn't used once a second thing is in sight" {
  expect played("self deals 2 damage to target creature as c; you tap c")
    == "This card deals 2 damage to target creature. Tap that creature."
  expect text("when self dies [ you create a Spirit token; you banish self ]")
    == "Whenever this card dies, create a Spirit token, then banish this card."
  expect played("you tap target card as c; you draw a card; you banish c")
    == "Tap target card, then draw a card, then banish the targeted card."
}

test "a subject that's also the object is reflexive" {
  expect played("target creature as c deals 1 damage to c")
    == "Target creature deals 1 damage to itself."
  expect played("you put a poison counter on you") == "Put a poison counter on yourself."
}

test "a condition covers one sentence" {
  expect played("if you control an artifact [ you draw a card; you gain 1 life ]")
    == "If you control an artifact, draw a card, then gain 1 life."
  expect played("if you control an artifact [ you draw a card ]; you gain 1 life")
    == "If you control an artifact, draw a card. Gain 1 life."
  expect played("if target creature as c is tapped [ you destroy c ]; else [ you tap c ]")
    == "If target creature is tapped, destroy it. Otherwise, tap it."
  expect text("always [ if self is damaged [ self can't block ] ]")
    == "As long as this card is damaged, it can't block."
}

test "you is said when the subject changes within a sentence" {
  expect played("if self is tapped [ target player draws a card; you draw a card ]")
    == "If this card is tapped, target player draws a card, then you draw a card."
}

test "an optional action says who decides" {
  expect played("may you discard a card [ you draw a card ]")
    == "You may discard a card. If you do, draw a card."
  expect played("may target opponent as o pays 2 gold; else [ o loses 2 life ]")
    == "Target opponent may pay 2 gold. If that opponent doesn't, that opponent loses 2 life."
  expect played("may self deals 1 damage to you; you draw a card")
    == "You may have this card deal 1 damage to you. Draw a card."
}

test "nesting that one sentence would blur becomes a list" {
  expect played("if self is tapped [ may you draw a card ]")
    == "If this card is tapped, you may draw a card."
  expect played("if self is tapped [ may you draw a card; you gain 1 life ]; you win the game")
    == """
      If this card is tapped:
      – You may draw a card.
      – Gain 1 life.
      Then win the game.
      """
  expect played("may you pay 1 gold [ may you draw a card ]; else [ you lose 1 life ]") == """
    You may pay 1 gold. If you do:
    – You may draw a card.
    If you don't, lose 1 life.
    """
}

test "a loop folds into its sentence where that means the same" {
  expect played(each("you tap each other creature", "for each other creature as c [ you tap c ]"))
    == "Tap each other creature."
  expect played("for each opponent as o [ o discards a card; o loses 1 life ]")
    == "Each opponent discards a card, then loses 1 life."
  expect text("always [ each friendly creature gets +1/+1 ]")
    == "Each friendly creature gets +1/+1."
}

test "a loop stays spelled out where folding would change how often something happens" {
  expect played("for each opponent as o [ o loses 1 life; you gain 1 life ]")
    == "For each opponent, that opponent loses 1 life, then you gain 1 life."
  expect played("for each artifact [ you draw a card ]") == "For each artifact, draw a card."
  expect played("each opponent discards a card; each opponent loses 1 life")
    == "Each opponent discards a card. Each opponent loses 1 life."
}

test "a target is named before the loop that uses it" {
  expect played("target creature as c; repeat 3 [ self deals 1 damage to c ]")
    == "Choose target creature. Three times in a row, this card deals 1 damage to that creature."
}

test "a loop's own creature is told from other creatures" {
  expect text(
    "when a creature as c dies [ for each enemy creature as e [ c deals 1 damage to e; you tap e ] ]"
  )
    == "Whenever a creature dies, for each enemy creature, the triggering creature deals 1 damage to "
      + "the creature in question, then you tap the creature in question."
  expect played("for each enemy creature as e [ you sacrifice a creature; you tap e ]")
    == "For each enemy creature, sacrifice a creature, then tap the creature in question."
}

test "each option of a choice stands alone" {
  expect played(
    "choose one [ option [ you tap target creature ]; option [ you untap target creature as c; you banish c ] ]; you draw a card"
  ) == """
    Choose one:
    • Tap target creature.
    • Untap target creature, then banish it.
    Then draw a card.
    """
}

test "a target that options share is named before them" {
  expect played("target creature as c; choose 1 [ option [ you tap c ]; option [ you untap c ] ]")
    == """
      Choose target creature. Choose one:
      • Tap it.
      • Untap it.
      """
}

test "what an option brings up rules out it wherever that option may have been read" {
  options =
    "[ option [ you tap target artifact ]; option [ you untap self ]; option [ you tap self ] ]"
  expect text("when self dies [ choose 1 {options}; you banish self ]")
    .ends_with("• Tap this card.\nThen banish this card.")
  expect text("when self dies [ choose 2 {options} ]").ends_with("• Tap this card.")

  own = "option [ you tap target creature as c; you banish c ]"
  expect played("choose 2 [ option [ you tap self ] option [ you untap self ] {own} ]")
    .ends_with("• Tap target creature, then banish that creature.")
}

fn either(first: Str, second: Str) -> Text { "choose 1 [ option [ {first} ] option [ {second} ] ]" }

test "an option that looks back past another can't be taken to mean what's in that one" {
  destroy = "you destroy target creature"
  expect text("when self dies [ {either(destroy, "you banish self")} ]")
    .ends_with("• Destroy target creature.\n• Banish this card.")
  expect text("when a creature as c dies [ {either(destroy, "you banish c")} ]")
    .ends_with("• Banish the triggering creature.")
  expect played(either(destroy, "you banish target other creature"))
    .ends_with("• Banish target creature other than this card.")
  expect played("{destroy}; {either(destroy, "you tap target creature as c; you banish c")}")
    .ends_with("• Tap target creature, then banish the third targeted creature.")
}

const shorthand = """
  keyword Zap N:number [ self deals N damage to target creature ]
  keyword Stun X:thing [ you tap X; you put a shield counter on X ]
  keyword Duel A:thing B:thing [ A deals 1 damage to B; B deals 1 damage to A ]
  keyword Hoard N:number R:resource [ you gain N R; you shuffle your deck ]
  keyword Sneaky [ always [ self can't be blocked ] ]
  """

test "a keyword is written with its arguments, however deep it is" {
  expect text("always [ self can't be blocked ]", shorthand) == "Sneaky."
  expect played("Duel self target creature; Hoard 2 point", shorthand)
    == "Duel this card and target creature. Hoard 2 points."
  expect played("Stun each artifact", shorthand) == "For each artifact, Stun it."
  expect played(
    "may you pay 1 gold [ each player draws a card; self deals 2 damage to target creature ]",
    shorthand,
  ) == "You may pay 1 gold. If you do, each player draws a card, then you Zap 2."
}

test "what a keyword hides still rules out it" {
  expect text("when self dies [ Zap 1; you banish self ]", shorthand)
    == "Whenever this card dies, Zap 1. Banish this card."
  expect played("Stun target artifact as x; you banish x", shorthand)
    == "Stun target artifact. Banish that artifact."
}

test "so does a noun in a keyword's name" {
  expect text(
    "when self enters [ Wake the Dragon; self gets +1/+1 until end of turn ]",
    "keyword Wake the Dragon [ you untap self ]",
  ) == "Whenever this card enters, Wake the Dragon. This card gets +1/+1 until end of turn."
}

test "a keyword in a loop doesn't turn one target into several" {
  expect played("target creature as c; repeat 2 [ self deals 1 damage to c ]", shorthand)
    == "Choose target creature. Twice in a row, this card deals 1 damage to that creature."
}

test "you is said once another player has come up" {
  expect played("may target opponent pays 2 gold [ you gain 2 gold ]")
    == "Target opponent may pay 2 gold. If that opponent does, you gain 2 gold."
}

test "a target that's needed outside a branch is named before it" {
  expect played("target creature as c; if self is tapped [ you tap c ]; else [ you banish c ]")
    == "Choose target creature. If this card is tapped, tap that creature. "
      + "Otherwise, banish that creature."
}

test "a noun that comes up again inside a loop is a new rival" {
  expect played("you draw a card; for each enemy card as c [ you draw a card; you tap c ]")
    == "Draw a card. For each enemy card, draw a card, then tap the card in question."
}

test "a keyword doesn't take the trigger's target for its own" {
  expect text("when target creature as c attacks [ self deals 1 damage to c ]", shorthand)
    == "Whenever target creature attacks, this card deals 1 damage to that creature."
}

test "a noun in a moment is a rival for it" {
  expect text("at the dragon's feast [ you tap self; you untap self ]", "moment the dragon's feast")
    == "At the dragon's feast, tap this card, then untap this card."
}

test "rarer wordings keep their meaning" {
  expect played("repeat 1 [ you draw a card ]") == "Once, draw a card."
  expect played("you scry 1", "action <player> scry|scries <count>") == "Scry one."
  expect played("you roll a die", "action <player> roll|rolls a die|dice") == "Roll a die."
  expect played("may self can't untap", "action <thing> can't untap")
    == "You may decide that this card can't untap."
  expect text(
    "always [ if self is tapped [ if you are damaged [ self can't block ] ]; self gets +1/+1 ]"
  ) == """
    As long as this card is tapped:
    – As long as you are damaged, it can't block.
    Also, this card gets +1/+1.
    """
}

test "that creature isn't said where a parameter or a deck's word could be the one" {
  trade =
    "keyword Trade P:player [ target player as q draws a card; P discards a card; q loses 1 life ]"
  expect definition(keywords.blank_use(deck_of(trade).keywords[0])).lines()[0].text
    == "Trade P: Target player draws a card. P discards a card. The targeted player loses 1 life."
  expect played(
    "you tap target soldier as s; you create a Soldier token; you untap s",
    "words type soldier",
  ) == "Tap target soldier, then create a Soldier token, then untap the targeted soldier."
  expect played(
    "you tap target creature as c; you guess a creature's name; you untap c",
    "action <player> guess|guesses a creature's name",
  ).ends_with("then untap the targeted creature.")
}

test "that player isn't said just after an outer loop's opponent" {
  expect played(
    "for each opponent as o [ for each player as p [ o draws a card; p loses 1 life ] ]"
  )
    .ends_with(
      "the opponent in question draws a card, then the second player in question loses 1 life."
    )
}

test "the player in question is numbered only under a loop over opponents too" {
  expect played(
    "for each player as host [ for each opponent as foe [ host draws 1 card; foe discards 1 card ] ]"
  ) == """
    For each player:
    – For each opponent, the first player in question draws a card, then the opponent in question discards a card.
    """
  expect played(
    "for each opponent [ you draw a card ]; for each player as p [ self deals 1 damage to an opponent; p draws a card ]"
  ).ends_with("then the player in question draws a card.")
}

test "a lone target opponent isn't called the second" {
  expect played(
    "target player draws a card; target opponent as o taps self; you tap self; o wins the game"
  ).ends_with("The targeted opponent wins the game.")
}

const prohibitions = """
  action <player> can't block; action <player> can't play <thing>;
  action <thing> don't|doesn't untap;
  trait <player> can't attack; trait <player> play|plays with <their> hand revealed
  """

test "shortening doesn't change what can't covers" {
  expect text("always [ you can't attack; you play with your hand revealed ]", prohibitions)
    == "You can't attack and you play with your hand revealed."
  expect played("you can't block; you draw a card", prohibitions)
    == "You can't block, then you draw a card."
  expect played("you can't play each spell", prohibitions)
    == "For each spell, you can't play that spell."
}

test "can't and doesn't aren't written as commands" {
  expect played("you draw a card; you can't block", prohibitions)
    == "Draw a card, then you can't block."
  expect played("may self doesn't untap", prohibitions)
    == "You may decide that this card doesn't untap."
}

// A helper such as "can't" reaches over any bare verb after it, and can't be a command.
const verbs: List<(Text, Bool)> = [
  ("rest|rests", false),
  ("have|has", false),
  ("can't", true),
  ("must", true),
  ("don't|doesn't", true),
  ("don’t|doesn’t", true),
  ("are|is", true),
  ("aren't|isn't", true),
]

test "a verb only shares you with one of its own sort" {
  (first, is_first_helper) = verbs[each(0..verbs.size)]
  (second, is_second_helper) = verbs[each(0..verbs.size)]
  (kind, opening) = each(("action", "on play"), ("trait", "always"))
  written = text(
    "{opening} [ you {first.cut('|').0} here; you {second.cut('|').0} there ]",
    "{kind} <player> {first} here; {kind} <player> {second} there",
  )
  expect written.ends_with(" you {second.cut('|').0} there.")
    == (is_first_helper != is_second_helper)
}

test "only an ordinary verb is a command, follows may, or takes each as its object" {
  (forms, is_helper) = verbs[each(0..verbs.size)]
  (verb, phrase) = (forms.cut('|').0, "action <anyone> {forms} near <thing>")
  expect played("you {verb} near self", phrase).starts_with("You ") == is_helper
  expect played("may {each("you", "self")} {verb} near self", phrase).contains("may decide")
    == is_helper
  expect played("you {verb} near each card", phrase).starts_with("For each card") == is_helper
}

test "every number reaches the text as it was typed" {
  (number, word) = each((3, "three"), (4, "four"), (10, "ten"), (11, "11"))
  expect played("you draw {number} cards") == "Draw {word} cards."
  expect played("you gain {number} life") == "Gain {number} life."
  expect played("repeat {number} [ you tap self ]").lower_ascii()
    == "{word} times in a row, tap this card."
  expect played("choose {number} [ {"option [ you win the game ] ".repeat(12)} ]")
    == "Choose {word}:{"\n• Win the game.".repeat(12)}"
}

test "so does each side of a bonus, with its sign" (power: i16, toughness: i16) {
  bonus = [power, toughness].map(side => if side < 0 { "{side}" } else { "+{side}" }).join("/")
  expect text("always [ self gets {bonus} ]") == "This card gets {bonus}."
}

test "so does every adjective" {
  expect played("you banish target untapped enemy damaged attacking creature")
    == "Banish target attacking damaged enemy untapped creature."
}

test "what a keyword hides rules out it, however many keywords came before" {
  rests = "Rest; ".repeat(each(0..4))
  expect text(
    "when self dies [ {rests} Zap 1; you banish self ]",
    "{shorthand} keyword Rest [ you untap self ]",
  ).ends_with("Zap 1. Banish this card.")
}

const artifacts = "words adjective artifact"

test "a deck can have both artifacts and artifact creatures" {
  expect played("you destroy target artifact", artifacts) == "Destroy target artifact."
  expect played("you destroy target artifact creature", artifacts)
    == "Destroy target artifact creature."
  expect text("when an artifact as part enters [ you untap part ]", artifacts)
    == "Whenever an artifact enters, untap it."
}

// Each place where a description can go, with # standing for it.
const described: List<Text> = [
  "on play [ you tap target # ]",
  "on play [ target # as x; repeat 2 [ you untap x ] ]",
  "on play [ target # deals 1 damage to target # ]",
  "on play [ you return each other # to the owner's hand ]",
  "on play [ you revive target # tapped ]",
  "on play [ for each # [ you draw a card ] ]",
  "on play [ if you control another # [ you draw a card ] ]",
  "on play [ if target # is tapped [ may you sacrifice another # ] ]",
  "on play [ Duel target # target # ]",
  "when another # deals damage to another # as x [ you draw a card ]",
  "activate [ cost you sacrifice another #; you draw a card ]",
  "always [ each # can't block ]",
]

test "wherever a description can go, a type reads the same if it's also an adjective" {
  ability = described[each(0..described.size)].replace("#", each("artifact", "enemy artifact"))
  declarations = "{shorthand} action <player> revive|revives <thing> tapped"
  expect text(ability, "{declarations}; {artifacts}") == text(ability, declarations)
}

test "for keywords, an artifact and an artifact creature are different" {
  defined = each("artifact", "artifact creature", "creature")
  typed = each("artifact", "artifact creature", "creature")
  expect played(
    "you destroy target {typed}",
    "{artifacts}; keyword Shatter [ you destroy target {defined} ]",
  ) == if typed == defined { "Shatter." } else { "Destroy target {typed}." }
}

test "adjectives that are also types come last, however they were typed" {
  var words: List<Text> = ["artifact", "enemy", "goblin", "tapped"]
  for at in 1..words.size { words.swap(at, each(0..at + 1)) }
  expect played(
    "you banish target {words.join(" ")} creature",
    "words adjective goblin artifact; words type goblin",
  ) == "Banish target enemy tapped artifact goblin creature."
}

test "the article suits the adjective that's printed first" {
  expect played("you sacrifice an artifact friendly creature", artifacts)
    == "Sacrifice a friendly artifact creature."
}

test "moving an adjective doesn't reorder the costs" {
  costs = "cost you tap a damaged creature; cost you tap an artifact enemy creature"
  expect text("activate [ {costs}; you draw a card ]", artifacts)
    == "Tap an enemy artifact creature, tap a damaged creature: Draw a card."
}

test "an artifact creature counts among the artifacts, and is recalled as a creature" {
  expect played(
    "you tap target artifact as part; you untap target artifact creature; you destroy part",
    artifacts,
  )
    == "Tap target artifact, then untap target artifact creature, then destroy the first targeted artifact."
  expect played(
    "you tap target artifact creature; you untap target artifact as part; you destroy part",
    artifacts,
  )
    == "Tap target artifact creature, then untap target artifact, then destroy the second targeted artifact."
  expect played(
    "you tap target artifact creature as golem; you untap target artifact; you destroy golem",
    artifacts,
  ) == "Tap target artifact creature, then untap target artifact, then destroy that creature."
  expect played(
    "you tap target artifact as part; you untap target creature; you destroy part",
    artifacts,
  ) == "Tap target artifact, then untap target creature, then destroy that artifact."
}

test "a loop's artifact is told from an artifact creature that has just come up again" {
  expect played(
    "target artifact creature as golem; for each artifact as part [ you tap golem; you untap part ]",
    artifacts,
  ).ends_with("For each artifact, tap that creature, then untap the artifact in question.")
}

const forge = """
  words adjective artifact Artifact non-artifact;
  words model Soldier; action <player> build|builds a <adjective> <model>;
  keyword Scrap [ you destroy target artifact creature ]
  keyword Melt [ you sacrifice an artifact creature ]
  keyword Assemble A:adjective [ you build a A Soldier ]
  """

// Each way to bring up something else, and what a target artifact from before is then called.
const interruptions: List<(Text, Text)> = [
  ("you tap target enemy artifact creature", "the first targeted artifact"),
  ("you tap target Artifact creature", "the first targeted artifact"),
  ("Scrap", "the first targeted artifact"),
  ("you sacrifice an artifact creature", "the targeted artifact"),
  ("you tap each artifact creature", "the targeted artifact"),
  ("Melt", "the targeted artifact"),
  ("you build an artifact Soldier", "the targeted artifact"),
  ("Assemble artifact", "the targeted artifact"),
  ("if self is artifact [ you win the game ]", "the targeted artifact"),
  ("you tap target enemy creature", "that artifact"),
  ("you tap target non-artifact creature", "that artifact"),
  ("you build a tapped Soldier", "that artifact"),
]

test "that artifact isn't said once anything else has been called an artifact" {
  (step, name) = interruptions[each(0..interruptions.size)]
  between = each(step, either("you win the game", step))
  written = played("you tap target artifact as part; {between}; you destroy part", forge)
  expect written.lower_ascii().ends_with("destroy {name}.")
}

test "calling a thing an artifact doesn't rule out it" {
  expect played("if target creature as c is artifact [ you destroy c ]", artifacts)
    == "If target creature is artifact, destroy it."
}

test "the artifact in question has one reading, whichever loops are around it" {
  others: List<Text> =
    each([], ["artifact creature"], ["enemy creature"], ["artifact spell", "artifact creature"])
  position = each(0..others.size + 1)
  loops = others[..position] + ["artifact as part"] + others[position..]
  finished = each("", "for each artifact token [ you draw a card ];")
  written = played(
    "{finished} {loops.map(over => "for each {over} [ ").join("")} you sacrifice an artifact; you tap part {"] ".repeat(loops.size)}",
    artifacts,
  )
  ordinal = if others.any(over => over.contains("artifact")) {
    ["first ", "second ", "third "][position]
  } else {
    ""
  }

  expect written.ends_with("tap the {ordinal}artifact in question.")
}
