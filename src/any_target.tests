import server/scenarios { run_command }
import ./helpers { complaint, played, text, unfold_outline }
import ./main { expect_output, with_deck }
import ./vocabulary

// The steps start on line 3.
fn mistake_in_steps(steps: Str, declarations: Str = "") -> Text {
  complaint("card A [ on play [ {steps} ] ] {declarations}")
}

const resting = "action <anyone> rest|rests"

test "a card deals damage to any target" with scenarios {
  expect_output(
    "text",
    """
      card Bolt [ on play [ self deals 3 damage to any target ] ]
      card Imp [ when self enters [ self deals 1 damage to any target; you draw 1 card ] ]
      """,
    """
      Bolt
        This card deals 3 damage to any target.

      Imp
        Whenever this card enters, it deals 1 damage to any target. You draw a card.

      """,
  )
}

test "the text comes back to that target" with scenarios {
  expect_output(
    "text",
    """
      card Sting [
        on play [ you put 1 poison counter on any target as victim; self deals 1 damage to victim ]
      ]
      card Volley [ on play [ any target as victim; repeat 3 [ self deals 1 damage to victim ] ] ]
      card Finish [
        on play [ self deals 2 damage to any target as victim;
        if you have at most 5 life [ self deals 2 damage to victim ] ]
      ]
      """,
    """
      Sting
        Put a poison counter on any target. This card deals 1 damage to that target.

      Volley
        Choose any target. Three times in a row, this card deals 1 damage to that target.

      Finish
        This card deals 2 damage to any target. If you have at most 5 life, this card deals 2 damage to that target.

      """,
  )
}

test "any target can fill an anyone slot in every kind of phrase" {
  expect played("any target as v rests; v rests", resting) == "Any target rests, then rests."
  expect played("if any target as v is tapped [ self deals 1 damage to v ]")
    == "If any target is tapped, this card deals 1 damage to that target."
  expect text("always [ any target can't be targeted ]") == "Any target can't be targeted."
  expect text("when self deals damage to any target [ you draw a card ]")
    == "Whenever this card deals damage to any target, you draw a card."
}

test "it's never it or itself, and rules out it for anything else" {
  expect played("any target as v rests; you win the game; v rests", resting)
    .ends_with("That target rests.")
  expect played("any target as v guards v", "action <anyone> guard|guards <anyone>")
    == "Any target guards that target."
  expect played("any target guards self; you tap self", "action <anyone> guard|guards <anyone>")
    == "Any target guards this card. You tap this card."
}

test "it takes no adjectives, other or keyword" {
  target = each(
    "any enemy target",
    "any other target",
    "another any target",
    "enemy any target",
    "any target enemy",
    "any target other",
    "any target creature",
    "any target with Sly",
    "any target without Sly as v",
    "each any target",
    "target any target",
    "target target",
    "each target",
    "a target",
  )
  expect mistake_in_steps(
    "self deals 1 damage to {target}",
    "keyword Sly [ always [ self can't block ] ]",
  ).starts_with("3: expected ")
}

test "it's chosen once, like any other target" {
  expect mistake_in_steps("repeat 2 [ self deals 1 damage to any target ]")
    .starts_with("3: a target is chosen only once")
  expect mistake_in_steps(
    "Jab each creature",
    "keyword Jab X:thing [ X deals 1 damage to any target ]",
  ).starts_with("3: Jab has a target")
  expect complaint("card A [ activate [ cost self deals 1 damage to any target; you tap self ] ]")
    .starts_with("3: a cost can't")
}

test "it can't take an optional action, since who decides would depend on what it is" {
  expect mistake_in_steps("may any target rests", resting)
    .starts_with("3: it isn't clear who decides")
  expect played("may self deals 1 damage to any target")
    == "You may have this card deal 1 damage to any target."
}

const sly = "keyword Sly [ always [ self can't attack ] ]"

// Each has a place for an X, with the kind that the place wants.
const places: List<(Text, Text)> = [
  ("self deals 1 damage to X", "anyone"),
  ("X rests", "anyone"),
  ("if X is tapped [ you win the game ]", "anyone"),
  ("may you put 1 poison counter on X", "anyone"),
  ("you destroy X", "thing"),
  ("X deals 1 damage to you", "thing"),
  ("X gains Sly until end of turn", "thing"),
  ("X loses Sly until end of turn", "thing"),
  ("if X has Sly [ you win the game ]", "thing"),
  ("if you control X [ you win the game ]", "thing"),
  ("may you tap X", "thing"),
  ("X draws a card", "player"),
  ("if X controls self [ you win the game ]", "player"),
  ("may X discards a card", "player"),
  ("you gain X life", "number"),
  ("repeat X [ you win the game ]", "number"),
]

test "it goes only where anyone can, directly, by a label or through keywords" {
  (step, kind) = places[each(0..places.size)]
  declarations = "{resting}; {sly} keyword Inner X:{kind} [ {step} ]"
  target = each("any target", "v")
  line = each(step.replace("X", target), "Inner {target}")
  found = mistake_in_steps("self deals 2 damage to any target as v; {line}", declarations)
  expect if kind == "anyone" { found == "accepted" } else { found.starts_with("4: ") }

  // A definition can't pass it on to anything narrower, whether it's an argument or its own.
  outer = each(
    "keyword Outer v:anyone [ v rests; {line} ]".replace(" v", " V"),
    "keyword Outer [ any target as v rests; {line} ]",
  )
  in_definition = complaint("{declarations} {outer}")
  last_line = unfold_outline("{declarations} keyword Outer [ x; x ]").trim().lines().size
  expect if kind == "anyone" {
    in_definition == "accepted"
  } else {
    in_definition.starts_with("{last_line}: ")
  }
}

test "any target is a mistake where just a thing or a player is wanted" with scenarios {
  steps = each(
    "self deals 1 damage to any target; you destroy any target",
    "self deals 1 damage to any target as victim; victim discards 1 card",
  )
  with_deck("card Doom [ on play [ {steps} ] ]", () => {
    ran = run_command("text deck")
    expect ran.exit_code == 1 and ran.stdout == "" and ran.stderr.starts_with("deck:4: ")
  })
}

test "the mistake says why" {
  expect mistake_in_steps("you destroy any target")
    == "3: expected a thing, such as `self`, `target creature` or a label, "
      + "but `any target` may be a player or a thing. The phrase is `<player> destroy|destroys <thing>`"
}

const aimed = """
  keyword Zap N:number V:anyone [ self deals N damage to V; you gain N life ]
  keyword Ping [ activate [ cost you tap self; self deals 1 damage to any target ] ]
  keyword Singe [ self deals 3 damage to target creature ]
  card Leech [ on play [ self deals 2 damage to any target; you gain 2 life ] ]
  card Tick [ on play [ Zap 1 any target ] ]
  card Mage [ activate [ cost you tap self; self deals 1 damage to any target ] ]
  card Archer [ activate [ cost you tap self; self deals 1 damage to target creature ] ]
  card Bolt [ on play [ self deals 3 damage to any target ] ]
  """

test "any target is a keyword's argument, or a part of its definition" with scenarios {
  expect_output("text", aimed, """
    Leech
      Zap 2 any target.
      (Zap 2 V: This card deals 2 damage to V. You gain 2 life.)

    Tick
      Zap 1 any target.
      (Zap 1 V: This card deals 1 damage to V. You gain 1 life.)

    Mage
      Ping.
      (Ping: Tap this card: It deals 1 damage to any target.)

    Archer
      Tap this card: It deals 1 damage to target creature.

    Bolt
      This card deals 3 damage to any target.

    """)
}

test "the glossary keeps any target apart from target creature" with scenarios {
  expect_output("glossary", aimed, """
    Ping: Tap this card: It deals 1 damage to any target.
      On: Mage

    Singe: This card deals 3 damage to target creature.
      Not on any card.

    Zap N V: This card deals N damage to V. You gain N life.
      On: Leech; Tick

    """)
}

test "to a keyword it's a description of its own" {
  targets = ["any target", "target creature", "target player"]
  (own, typed) = (targets[each(0..3)], targets[each(0..3)])
  start = "self deals 1 damage to"
  expect (played("{start} {typed}", "keyword Jab [ {start} {own} ]") == "Jab.") == (own == typed)
}

test "a keyword is spotted with it as an argument only if the parameter is anyone" {
  kind = each("anyone", "thing", "player")
  expect played("any target rests", "{resting}; keyword Lull X:{kind} [ X rests ]")
    == if kind == "anyone" { "Lull any target." } else { "Any target rests." }
}

test "it can be named on a line by itself, and reads the same as where it's first used" {
  expect played("any target as v; you draw a card; self deals 1 damage to v")
    == played("you draw a card; self deals 1 damage to any target")
  expect played(
    "self deals 1 damage to any target",
    "keyword Jab [ any target as v; self deals 1 damage to v ]",
  ) == "Jab."
}

test "a line by itself has the same mistakes as any other target's" {
  expect mistake_in_steps("any target as v; you draw a card")
    == "2: nothing below this line uses `any target`"
  expect mistake_in_steps("any target as v [ v rests ]", resting)
    .starts_with("4: this line is indented")
  expect mistake_in_steps("any target as v; any target as v").starts_with("4: `v` already means")
  expect mistake_in_steps("any target as v; you tap v").starts_with("4: expected a thing")
  line = each("any target as", "any enemy target as v", "any target with Sly as v")
  expect mistake_in_steps("{line}; v rests", "{resting}; {sly}").starts_with("3: expected ")
}

const hit = "self deals 1 damage to"

test "among several targets it's numbered, and every kind counts" {
  other = each("any target", "target creature", "target opponent")
  expect played("{hit} any target as v; {hit} {other}; {hit} v").ends_with("to the first target.")
  expect played("{hit} {other}; {hit} any target as v; {hit} v").ends_with("to the second target.")
  expect played(
    "Jab any target as v; Jab any target as w; {hit} w",
    "keyword Jab V:anyone [ {hit} V; {hit} {other} ]",
  ).ends_with("to the third target.")
  expect played(
    "choose 1 [ option [ {hit} {other} ] option [ {hit} any target as v; {hit} {other}; {hit} v ] ]"
  ).ends_with("to the second target.")
}

test "what isn't a target is no rival for that target" {
  expect text(
    "when a creature as c dies [ c deals 1 damage to any target as v; {hit} v; you banish c ]"
  ).ends_with("to that target. You banish the triggering creature.")
  expect played("{hit} any target as v; you tap each creature; {hit} v")
    .ends_with("to that target.")
}

test "it may be a creature or a player, so that creature and that player could mean it" {
  expect played("you tap target creature as c; {hit} any target; you banish c")
    .ends_with("You banish the targeted creature.")
  expect played("{hit} any target; target player as p draws a card; {hit} p")
    .ends_with("to the targeted player.")
  expect played("any target as v; for each creature as c [ you tap c; {hit} v; you banish c ]")
    == "Choose any target. For each creature, you tap that creature, "
      + "then this card deals 1 damage to that target, then you banish the creature in question."
}

test "a thing that's called Target is a rival, but isn't counted" {
  steps = "you create a Target token; {hit} any target as v"
  expect played("{steps}; {hit} v", "words token Target").ends_with("to the chosen target.")
  expect played("{steps}; {hit} any target; {hit} v", "words token Target")
    .ends_with("to the first target.")
}

test "the standard words show the form" {
  expect vocabulary.standard_source().contains("`any target as victim`")
}
