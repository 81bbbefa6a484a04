import server/scenarios
import ./helpers { complaint, deck_of, played }
import ./listings
import ./main { expect_output, expect_refusal }
import ./samples

const freeze_pattern = "<player> freeze|freezes target creature"

// Each has a deck, the line that's refused, its card or keyword, and the phrase.
const uncounted_targets: List<(Text, Int, Text, Text)> = [
  (
    """
      action <player> freeze|freezes target creature;
      card Swap [
        on play [
          you freeze target creature;
          you tap target creature as first;
          you untap target creature as second;
          you destroy first
        ]
      ]
      """,
    3,
    "Swap",
    freeze_pattern,
  ),
  (
    """
      action <thing> deal|deals <number> damage to two targets;
      keyword Fork [ self deals 1 damage to two targets ]
      card Storm [
        on play [
          Fork;
          self deals 1 damage to any target as victim;
          you put a poison counter on victim
        ]
      ]
      """,
    5,
    "Storm",
    "<thing> deal|deals <number> damage to two targets",
  ),
  (
    """
      action {freeze_pattern};
      keyword Shatter [ you freeze target creature; you tap target token as t; you destroy t ]
      """,
    2,
    "Shatter",
    freeze_pattern,
  ),
]

test "every command refuses to name a target again after a phrase's own target" with scenarios {
  (folded, line, name, phrase) = uncounted_targets[each(0..uncounted_targets.size)]
  expect_refusal(
    folded,
    "{line}: {name} names a target again after the action `{phrase}`, which could "
      + "choose any number of targets. Use a phrase with a slot such as `<thing>` instead",
  )
}

test "a phrase may have its own target where no target is named again after it" with scenarios {
  expect_output(
    "text",
    """
      action <player> freeze|freezes target creature;
      event <thing> become|becomes the target of a spell;
      card Frost [ on play [ you freeze target creature; you tap target creature ] ]
      card Thaw [
        on play [
          you untap target creature as friend;
          friend gets +1/+1 until end of turn;
          you freeze target creature
        ]
      ]
      card Ward [
        when self becomes the target of a spell [
          you untap target creature as friend;
          friend gets +1/+1 until end of turn
        ]
      ]
      """,
    """
      Frost
        Freeze target creature, then tap target creature.

      Thaw
        Untap target creature. It gets +1/+1 until end of turn. Freeze target creature.

      Ward
        Whenever this card becomes the target of a spell, untap target creature. That creature gets +1/+1 until end of turn.

      """,
  )
}

// Whether the deck is refused for a phrase's own target. It mustn't be for anything else.
fn is_refused(folded: Str) -> Bool {
  found = complaint(folded)
  expect found == "accepted" or found.contains("names a target again")
  found != "accepted"
}

// Whether the finished text comes back to a target after "frozen" or Chill.
fn looks_back_past_phrase(text: Str) -> Bool {
  start = ["frozen", "Chill"].filter_map(word => text.find_bytes(word)).min() else return false
  ["that creature", "that player", "that target", "the targeted", "the first", "the second"].any(
    name => text[start..].lower_ascii().contains(name)
  )
}

fn with_adjective(adjective: Str, folded: Str) -> Text {
  "action <player> freeze|freezes # creature; {folded}".replace("#", adjective)
}

test "a deck is refused just when some text of it would come back to a target after the phrase" {
  set_time_limit(120s)
  keywords =
    each("", "keyword Chill [ you freeze # creature ] keyword Gift Q:player [ Q draws a card ]")
  var refused = 0
  for sample in samples.with_own_phrase("{each("you", "P")} freeze # creature") {
    if sample.steps.contains("choose") { continue }

    // With another word for "target", the same deck shows what its texts would be.
    card = "{keywords} card A [ {sample.typed()} ]"
    harmless = deck_of(with_adjective("frozen", card))
    (printed, in_full) = listings.reference(harmless).cut_text("In full:")
    expected = looks_back_past_phrase(printed) or looks_back_past_phrase(in_full else "")
    expect (card, is_refused(with_adjective("target", card))) == (card, expected)
    if expected { refused += 1 }

    definition = "{keywords} keyword Trick [ {sample.effects()} ]"
    expect (definition, is_refused(with_adjective("target", definition)))
      == (definition, looks_back_past_phrase(in_full else printed))
  }

  expect refused >= 10
}

// What follows a phrase's subject, and whether it has a target of its own.
const wordings: List<(Text, Bool)> = [
  ("hex target creature", true),
  ("hex any target", true),
  ("hex two targets", true),
  ("hex two target|targets", true),
  ("hex two foe|targets", true),
  ("hex two targets, and rest", true),
  ("hex any target's deck", true),
  ("hex Target creature", true),
  ("hex the first target", true),
  ("hex that target and target creature", true),
  ("target two creatures", true),
  ("target", true),
  ("hex the target", false),
  ("hex that target", false),
  ("hex this target", false),
  ("hex your targets", false),
  ("hex their target's deck", false),
  ("hex <their> target", false),
  ("hex (the target)", false),
  ("hex each targeted creature", false),
  ("hex a targetless spell", false),
]

const recalling = "self deals 1 damage to target creature as c; you destroy c"

test "a phrase of any kind has its own target if it says target or targets, and doesn't look back" {
  (words, has_target) = wordings[each(0..wordings.size)]
  (kind, ability) = each(
    ("action", "on play [ #; {recalling} ]"),
    ("action", "activate [ cost #; {recalling} ]"),
    ("action", "on play [ may # [ {recalling} ] ]"),
    ("event", "when # [ {recalling} ]"),
    ("condition", "on play [ if # [ you draw a card ]; {recalling} ]"),
    ("trait", "always [ #; if target creature as c is tapped [ c can't block ] ]"),
  )
  typed = "you {words.replace("<their>", "your").cut('|').0}"
  expect is_refused("{kind} <player> {words}; card A [ {ability.replace("#", typed)} ]")
    == has_target
}

test "so does a moment" {
  (moment, has_target) = each(("target player's dawn", true), ("the target's dawn", false))
  expect is_refused("moment {moment}; card A [ at {moment} [ {recalling} ] ]") == has_target
}

const freezing = """
  action <player> freeze|freezes target creature; action <player> tie|ties <thing> to target spell;
  action <player> swap|swaps target spell for <thing>;
  keyword Icy [ when self dies [ you freeze target creature ] ]
  """

const freeze = "you freeze target creature"

// Each has an ability, and whether it names a target again after a phrase's own.
const orders: List<(Text, Bool)> = [
  ("on play [ you tap target token as t; you tie t to target spell ]", false),
  ("on play [ you tap target token as t; you swap target spell for t ]", true),
  ("on play [ target player as p freezes target creature; p puts a poison counter on p ]", false),
  ("when a creature as c dies [ {freeze}; you banish c ]", false),
  ("on play [ {freeze} ] on play [ {recalling} ]", false),
  ("on play [ self gains Icy until end of turn; {recalling} ]", false),
  ("on play [ choose 1 [ option [ {freeze} ] option [ {recalling} ] ] ]", false),
  ("on play [ choose 1 [ option [ {recalling} ] option [ {freeze} ] ] ]", false),
  ("on play [ choose 1 [ option [ {freeze}; {recalling} ] option [ you tap self ] ] ]", true),
  ("on play [ choose 1 [ option [ {freeze} ] option [ you tap self ] ]; {recalling} ]", true),
  ("on play [ {freeze}; choose 1 [ option [ you tap self ] option [ {recalling} ] ] ]", true),
  (
    "on play [ you tap target token as t; choose 1 [ option [ {freeze} ] option [ you untap t ] ] ]",
    true,
  ),
  (
    "on play [ choose 2 [ option [ {freeze} ] option [ {recalling} ] option [ you tap self ] ] ]",
    true,
  ),
]

test "a phrase counts from its own target on, but not for an option that's worded without it" {
  (ability, expected) = orders[each(0..orders.size)]
  expect is_refused("{freezing} card A [ {ability} ]") == expected
}

const hit = "self deals 1 damage to"

test "any target can't be named again after a target in a deck's own words, unless they look back" {
  phrases = """
    action <player> curse|curses any target; action <player> rob|robs target opponent;
    action <player> mock|mocks that target; keyword Hex [ you curse any target ]
    """
  own = each("you curse any target", "you rob target opponent", "Hex")
  steps = "{hit} any target as v; {hit} v"
  above = "option [ you tap target card ]"
  refused = each(
    "{own}; {steps}",
    "{own}; you mock that target; {steps}",
    "any target as v rests; {own}; {hit} v",
    "choose 1 [ {above} option [ {own}; {steps} ] ]",
    "{own}; choose 1 [ {above} option [ {steps} ] ]",
  )
  expect complaint("card A [ on play [ {refused} ] ] {phrases} action <anyone> rest|rests")
    .starts_with("2: A names a target again")
  expect played("you mock that target; {steps}", phrases).ends_with("to the chosen target.")
  expect played("choose 1 [ {above} option [ {steps} ] ]").ends_with("to that target.")

  // With such words in the option, the count runs from the top of the ability.
  expect played("choose 1 [ {above} option [ {steps}; {own} ] ]", phrases)
    .contains("to the second target.")
}

test "a deck's own target doesn't bring the options above into sight for the other kinds" {
  own_phrase = "action <thing> deal|deals <number> damage to any target"
  steps = "you tap target creature as c; you banish c; self deals 1 damage to any target"
  expect played("choose 1 [ option [ you tap target creature ] option [ {steps} ] ]", own_phrase)
    .contains("Tap target creature, then banish it.")
}

test "only an option with any target is worded with those above it for a phrase's bare target"
    with scenarios {
  expect_output(
    "text",
    """
      action <player> freeze|freezes target creature;
      card Venom [
        on play [
          choose one [
            option [ you tap target creature ]
            option [
              self deals 1 damage to any target as victim;
              you put 1 poison counter on victim
            ]
          ]
        ]
      ]
      card Frostbite [
        on play [
          choose one [
            option [ you tap target creature ]
            option [
              self deals 1 damage to any target as victim;
              you put 1 poison counter on victim;
              you freeze target creature
            ]
          ]
        ]
      ]
      card Exile [
        on play [
          choose one [
            option [ you freeze target creature ]
            option [ you tap target creature as prey; you banish prey ]
          ]
        ]
      ]
      """,
    """
      Venom
        Choose one:
        • Tap target creature.
        • This card deals 1 damage to any target. You put a poison counter on that target.

      Frostbite
        Choose one:
        • Tap target creature.
        • This card deals 1 damage to any target. You put a poison counter on the second target, then freeze target creature.

      Exile
        Choose one:
        • Freeze target creature.
        • Tap target creature, then banish it.

      """,
  )
}
