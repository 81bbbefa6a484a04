// A word may be both an adjective and a type, as in "target artifact creature".
import server/scenarios { run_command }
import ./helpers { either, played, text }
import ./main { with_deck }
import ./wording { shorthand }

test "a deck with artifacts and artifact creatures" with scenarios {
  with_deck(
    """
      words adjective artifact;
      keyword Shatter [ you destroy target artifact ]
      card Smash [ on play [ you destroy target artifact ] ]
      card Scrap [ on play [ you destroy target artifact creature ] ]
      card Rust [ on play [ you banish target artifact enemy creature ] ]
      card Corrode [ on play [ you banish target enemy artifact creature ] ]
      card Oil Can [ when an artifact as part enters [ you untap part ] ]
      card Forge [ activate [
        cost you sacrifice an artifact;
        each artifact friendly creature gets +1/+1 until end of turn
      ] ]
      """,
    () => {
      expect run_command("text deck").stdout == """
        Smash
          Shatter.
          (Shatter: Destroy target artifact.)

        Scrap
          Destroy target artifact creature.

        Rust
          Banish target enemy artifact creature.

        Corrode
          Banish target enemy artifact creature.

        Oil Can
          Whenever an artifact enters, untap it.

        Forge
          Sacrifice an artifact: Each friendly artifact creature gets +1/+1 until end of turn.

        """
    },
  )
}

const artifacts = "words adjective artifact"

test "a deck can have both artifacts and artifact creatures" {
  expect played("you destroy target artifact", artifacts) == "Destroy target artifact."
  expect played("you destroy target artifact creature", artifacts)
    == "Destroy target artifact creature."
  expect text("when an artifact as part enters [ you untap part ]", artifacts)
    == "Whenever an artifact enters, untap it."
}

// Each place where a description can go, with # standing for it.
const described: List<Text> = [
  "on play [ you tap target # ]",
  "on play [ target # as x; repeat 2 [ you untap x ] ]",
  "on play [ target # deals 1 damage to target # ]",
  "on play [ you return each other # to the owner's hand ]",
  "on play [ you revive target # tapped ]",
  "on play [ for each # [ you draw a card ] ]",
  "on play [ if you control another # [ you draw a card ] ]",
  "on play [ if target # is tapped [ may you sacrifice another # ] ]",
  "on play [ Duel target # target # ]",
  "when another # deals damage to another # as x [ you draw a card ]",
  "activate [ cost you sacrifice another #; you draw a card ]",
  "always [ each # can't block ]",
]

test "wherever a description can go, a type reads the same if it's also an adjective" {
  ability = described[each(0..described.size)].replace("#", each("artifact", "enemy artifact"))
  declarations = "{shorthand} action <player> revive|revives <thing> tapped"
  expect text(ability, "{declarations}; {artifacts}") == text(ability, declarations)
}

test "for keywords, an artifact and an artifact creature are different" {
  defined = each("artifact", "artifact creature", "creature")
  typed = each("artifact", "artifact creature", "creature")
  expect played(
    "you destroy target {typed}",
    "{artifacts}; keyword Shatter [ you destroy target {defined} ]",
  ) == if typed == defined { "Shatter." } else { "Destroy target {typed}." }
}

test "adjectives that are also types come last, however they were typed" {
  var words: List<Text> = ["artifact", "enemy", "goblin", "tapped"]
  for at in 1..words.size { words.swap(at, each(0..at + 1)) }
  expect played(
    "you banish target {words.join(" ")} creature",
    "words adjective goblin artifact; words type goblin",
  ) == "Banish target enemy tapped artifact goblin creature."
}

test "the article suits the adjective that's printed first" {
  expect played("you sacrifice an artifact friendly creature", artifacts)
    == "Sacrifice a friendly artifact creature."
}

test "moving an adjective doesn't reorder the costs" {
  costs = "cost you tap a damaged creature; cost you tap an artifact enemy creature"
  expect text("activate [ {costs}; you draw a card ]", artifacts)
    == "Tap an enemy artifact creature, tap a damaged creature: Draw a card."
}

test "an artifact creature counts among the artifacts, and is recalled as a creature" {
  expect played(
    "you tap target artifact as part; you untap target artifact creature; you destroy part",
    artifacts,
  )
    == "Tap target artifact, then untap target artifact creature, then destroy the first targeted artifact."
  expect played(
    "you tap target artifact creature; you untap target artifact as part; you destroy part",
    artifacts,
  )
    == "Tap target artifact creature, then untap target artifact, then destroy the second targeted artifact."
  expect played(
    "you tap target artifact creature as golem; you untap target artifact; you destroy golem",
    artifacts,
  ) == "Tap target artifact creature, then untap target artifact, then destroy that creature."
  expect played(
    "you tap target artifact as part; you untap target creature; you destroy part",
    artifacts,
  ) == "Tap target artifact, then untap target creature, then destroy that artifact."
}

test "a loop's artifact is told from an artifact creature that has just come up again" {
  expect played(
    "target artifact creature as golem; for each artifact as part [ you tap golem; you untap part ]",
    artifacts,
  ).ends_with("For each artifact, tap that creature, then untap the artifact in question.")
}

const forge = """
  words adjective artifact Artifact non-artifact;
  words model Soldier; action <player> build|builds a <adjective> <model>;
  keyword Scrap [ you destroy target artifact creature ]
  keyword Melt [ you sacrifice an artifact creature ]
  keyword Assemble A:adjective [ you build a A Soldier ]
  """

// Each way to bring up something else, and what a target artifact from before is then called.
const interruptions: List<(Text, Text)> = [
  ("you tap target enemy artifact creature", "the first targeted artifact"),
  ("you tap target Artifact creature", "the first targeted artifact"),
  ("Scrap", "the first targeted artifact"),
  ("you sacrifice an artifact creature", "the targeted artifact"),
  ("you tap each artifact creature", "the targeted artifact"),
  ("Melt", "the targeted artifact"),
  ("you build an artifact Soldier", "the targeted artifact"),
  ("Assemble artifact", "the targeted artifact"),
  ("if self is artifact [ you win the game ]", "the targeted artifact"),
  ("you tap target enemy creature", "that artifact"),
  ("you tap target non-artifact creature", "that artifact"),
  ("you build a tapped Soldier", "that artifact"),
]

test "that artifact isn't said once anything else has been called an artifact" {
  (step, name) = interruptions[each(0..interruptions.size)]
  between = each(step, either("you win the game", step))
  written = played("you tap target artifact as part; {between}; you destroy part", forge)
  expect written.lower_ascii().ends_with("destroy {name}.")
}

test "calling a thing an artifact doesn't rule out it" {
  expect played("if target creature as c is artifact [ you destroy c ]", artifacts)
    == "If target creature is artifact, destroy it."
}

test "the artifact in question has one reading, whichever loops are around it" {
  others: List<Text> =
    each([], ["artifact creature"], ["enemy creature"], ["artifact spell", "artifact creature"])
  position = each(0..others.size + 1)
  loops = others[..position] + ["artifact as part"] + others[position..]
  finished = each("", "for each artifact token [ you draw a card ];")
  written = played(
    "{finished} {loops.map(over => "for each {over} [ ").join("")} you sacrifice an artifact; you tap part {"] ".repeat(loops.size)}",
    artifacts,
  )
  ordinal = if others.any(over => over.contains("artifact")) {
    ["first ", "second ", "third "][position]
  } else {
    ""
  }

  expect written.ends_with("tap the {ordinal}artifact in question.")
}
