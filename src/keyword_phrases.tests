import server/scenarios { CommandResult, read_file, run_command }
import ./helpers { complaint, played, text }
import ./main { expect_output, expect_refusal, printed_words, with_deck }

// These take up lines 1 to 12.
const defined = """
  keyword Elusive [ always [ self can't be blocked ] ]
  keyword Salvage N:number [ when self dies [ you draw N cards ] ]
  keyword Drain N:number [ each opponent loses N life; you gain N life ]
  keyword Last Word [ when self dies [ self deals 1 damage to target creature ] ]
  """

// The ability starts on line 14.
fn mistake_in_ability(ability: Str) -> Text { complaint("{defined} card A [ {ability} ]") }

test "a keyword is given with its arguments, and joined like any action or trait" {
  expect played("each friendly creature gain Salvage two until end of turn", defined)
    == "Each friendly creature gains Salvage 2 until end of turn."
  expect played("may self gains Last Word until end of turn", defined)
    == "You may have this card gain Last Word until end of turn."
  expect text("always [ for each other creature as c [ c gets +1/+1; c has Elusive ] ]", defined)
    == "Each other creature gets +1/+1 and has Elusive."
  expect text(
    "always [ each creature has Hire 2 1 points ]",
    "{defined} keyword Hire N:count M:number R:resource [ when self dies [ you draw N cards; you gain M R ] ]",
  ) == "Each creature has Hire 2 and 1 point."
}

test "a keyword is taken away or checked for by its name alone" {
  expect played("target creature loses Salvage until end of turn", defined)
    == "Target creature loses Salvage until end of turn."
  expect text("always [ if self has Salvage [ self can't block ] ]", defined)
    == "As long as this card has Salvage, this card can't block."
  expect mistake_in_ability("on play [ self loses Salvage 2 until end of turn ]")
    == "15: expected `until`, but found `2`. "
      + "The phrase is `<thing> lose|loses Salvage until end of turn`"
}

test "a keyword's name rules out it, as any noun does" {
  expect text("when self attacks [ self gains Elusive until end of turn; you untap self ]", defined)
    == "Whenever this card attacks, it gains Elusive until end of turn. Untap this card."
  expect played(
    "target creature as c gains Creature Bane until end of turn; you untap c",
    "{defined} keyword Creature Bane [ when self blocks [ you gain 1 life ] ]",
  ).ends_with("Untap the targeted creature.")
}

test "what the keyword's definition mentions doesn't count, nor do its targets" {
  start = "target creature as c gains Last Word until end of turn"
  expect played("{start}; you untap c", defined).ends_with("Untap that creature.")
  expect played("{start}; you tap target creature as d; you untap d", defined)
    .ends_with("untap the second targeted creature.")
}

test "a definition may give the keywords above it, and is spotted only with the same keyword" {
  bequeath = """
    {defined}
    keyword Mourn N:number [ when self dies [ you gain N life ] ]
    keyword Bequeath N:number [ target creature gains Salvage N until end of turn ]
    """
  expect played("target creature gains Salvage 3 until end of turn", bequeath) == "Bequeath 3."
  expect played("target creature gains Mourn 3 until end of turn", bequeath)
    == "Target creature gains Mourn 3 until end of turn."
  expect complaint(
    "keyword Echo [ always [ each creature has {each("Echo", "Elusive")} ] ] {defined}"
  ).starts_with("3: expected the name of a known keyword, but found `E")
}

test "the order of costs that name keywords doesn't matter" {
  costs = ["Elusive", "Salvage"].map(name => "cost self loses {name} until end of turn")
  expect text(
    "activate [ {each(costs, costs.reversed()).join("; ")}; cost you tap self; you win the game ]",
    defined,
  )
    == "Tap this card, it loses Elusive until end of turn, "
      + "this card loses Salvage until end of turn: Win the game."
}

test "a keyword for effects can't be given or asked about" {
  ability = each(
    "on play [ target creature gains Drain 2 until end of turn ]",
    "on play [ self loses Drain until end of turn ]",
    "on play [ if self has Drain [ you win the game ] ]",
    "always [ each creature has Drain 2 ]",
    "on play [ you tap target creature with Drain ]",
    "on play [ target creature without Drain as c; you tap c ]",
    "on play [ for each creature with Drain [ you win the game ] ]",
  )
  expect mistake_in_ability(ability)
    .starts_with("15: Drain stands for effects, and not for a whole ability")
}

test "a card can't always have a keyword by a trait, unless that's inside if or for each" {
  expect mistake_in_ability("always [ self can't block; self has Salvage 2 ]")
    == "16: this card always has Salvage, so put Salvage on a line of its own"
  expect complaint("{defined} keyword Sly [ always [ self has Elusive ] ]")
    .starts_with("15: this card")
  ability = each(
    "if self is tapped [ self has Elusive ]",
    "if self is tapped [ self can't block ] else [ self has Elusive ]",
    "for each artifact [ self has Salvage 1 ]",
  )
  expect mistake_in_ability("always [ {ability} ]") == "accepted"
}

test "other mistakes say what was expected" {
  expect mistake_in_ability("on play [ self gains Salvage until end of turn ]")
    == "15: expected a whole number, but found `until`. "
      + "The phrase is `<thing> gain|gains Salvage <number> until end of turn`"
  expect mistake_in_ability("on play [ self gains Flying until end of turn ]")
    == "15: expected the name of a known keyword, but found `Flying`"
  expect mistake_in_ability("always [ you have Elusive ]")
    .starts_with("15: the subject has to be a thing")
}

test "the standard words show each form" {
  form = each(Form.all)
  pattern = "{form.kind} <thing> {form.verb}|{form.inflected} K {form.ending}"
  expect vocabulary.standard_source().contains("{pattern.trim()}\n")
}

// Each is an ability with a description in another place, and its text.
const places: List<(Text, Text)> = [
  ("on play [ you tap target enemy creature Q ]", "Tap target enemy creature Q."),
  ("on play [ target creature Q as c; you tap c ]", "Tap target creature Q."),
  ("on play [ for each token Q [ you draw a card ] ]", "For each token Q, draw a card."),
  ("on play [ Stun target creature Q ]", "Stun target creature Q."),
  (
    "on play [ if you control an artifact Q [ Stun self ] ]",
    "If you control an artifact Q, Stun this card.",
  ),
  ("on play [ may you sacrifice a creature Q ]", "You may sacrifice a creature Q."),
  ("always [ each other creature Q has Elusive ]", "Each other creature Q has Elusive."),
  (
    "when another creature Q as c dies [ you banish c ]",
    "Whenever another creature Q dies, banish that creature.",
  ),
  ("activate [ cost you tap a creature Q; you win the game ]", "Tap a creature Q: Win the game."),
  (
    "on play [ you draw a card; you tap each other creature Q ]",
    "Draw a card, then tap each creature Q other than this card.",
  ),
]

test "with or without a keyword can follow a thing's type wherever a description can go" {
  (ability, expected) = places[each(0..places.size)]
  qualifier = "{each("with", "without")} {each("Salvage", "Last Word")}"
  expect text(
    ability.replace("Q", qualifier),
    "{defined} keyword Stun X:thing [ X gets -1/-1 until end of turn ]",
  ) == expected.replace("Q", qualifier)
}

test "a thing is recalled without its keyword, and is still one of its type" {
  expect played(
    "you tap target creature with Elusive as c; you tap target creature; you banish c",
    defined,
  ).ends_with("then banish the first targeted creature.")
}

test "to a keyword, a description with a keyword is a different one" {
  qualifiers = ["", "with Elusive", "without Elusive", "with Salvage"]
  (own, typed) = (qualifiers[each(0..4)], qualifiers[each(0..4)])
  start = "you destroy {each("target", "each", "a")} creature"
  expect (played("{start} {typed}", "{defined} keyword Shoot [ {start} {own} ]") == "Shoot.")
    == (own == typed)
}

test "the order of costs that differ only in a keyword doesn't matter" {
  costs = ["", "with Elusive", "with Salvage"].map(rest => "cost you tap a creature {rest}")
  expect text("activate [ {costs.join("; ")}; you win the game ]", defined)
    == text("activate [ {costs.reversed().join("; ")}; you win the game ]", defined)
}

test "a description takes one keyword, by name alone, and only for a thing" {
  step = each(
    "you tap target creature with Elusive without Salvage",
    "you tap target creature with Salvage 2",
    "you tap target creature as c with Elusive",
    "self deals 1 damage to target player with Elusive",
  )
  expect mistake_in_ability("on play [ {step} ]").starts_with("15: expected the end of the line")
  expect mistake_in_ability("on play [ you tap target creature with Flying ]")
    .contains("but found `with`, and `Flying` isn't a known keyword")
  expect mistake_in_ability("on play [ target with Elusive deals 1 damage to you ]")
    == "15: expected a known adjective or type, but found `with`"
}

// The whole decks below start with these, on lines 1 to 6.
const abilities = """
  keyword Elusive [ always [ self can't be blocked ] ]
  keyword Salvage N:number [ when self dies [ you draw N cards ] ]
  """

test "cards give keywords" with scenarios {
  expect_output(
    "text",
    """
      {abilities}
      card Cloak [
        on play [ target creature as friend gets +2/+2 until end of turn;
        friend gains Elusive until end of turn; you untap friend ]
      ]
      card Captain [
        Elusive; always [ for each other friendly creature as ally [ ally gets +1/+1;
        ally has Elusive ] ]
      ]
      card Last Will [ on play [ each friendly creature gains Salvage 2 until end of turn ] ]
      card Thief [ always [ if you control an artifact [ self has Elusive ] ] ]
      card Sprite [ when self attacks [ self gains Elusive until end of turn ] ]
      card Fog [ always [ each friendly creature can't be blocked ] ]
      """,
    """
      Cloak
        Target creature gets +2/+2 until end of turn, then gains Elusive until end of turn. Untap that creature.
        (A card with Elusive has "This card can't be blocked.")

      Captain
        Elusive.
        (Elusive: This card can't be blocked.)
        Each other friendly creature gets +1/+1 and has Elusive.

      Last Will
        Each friendly creature gains Salvage 2 until end of turn.
        (A card with Salvage 2 has "Whenever this card dies, draw two cards.")

      Thief
        As long as you control an artifact, this card has Elusive.
        (A card with Elusive has "This card can't be blocked.")

      Sprite
        Whenever this card attacks, it gains Elusive until end of turn.
        (A card with Elusive has "This card can't be blocked.")

      Fog
        Each friendly creature can't be blocked.

      """,
  )
}

test "cards ask about keywords" with scenarios {
  expect_output(
    "text",
    """
      {abilities}
      card Quake [ on play [ self deals 2 damage to each creature without Elusive ] ]
      card Broker [
        when another friendly creature with Salvage as newcomer enters [ you untap newcomer ]
      ]
      card Ground [ on play [ target creature loses Salvage until end of turn ] ]
      card Snipe [
        on play [ if target creature as prey has Elusive [ you destroy prey ] else [ you tap prey ]
        ]
      ]
      card Altar [
        activate [ cost you sacrifice a creature with Salvage;
        you tap target enemy creature with Elusive ] Elusive
      ]
      """,
    """
      Quake
        This card deals 2 damage to each creature without Elusive.
        (A card with Elusive has "This card can't be blocked.")

      Broker
        Whenever another friendly creature with Salvage enters, untap that creature.
        (A card with Salvage N has "Whenever this card dies, draw N cards.")

      Ground
        Target creature loses Salvage until end of turn.
        (A card with Salvage N has "Whenever this card dies, draw N cards.")

      Snipe
        If target creature has Elusive, destroy that creature. Otherwise, tap that creature.
        (A card with Elusive has "This card can't be blocked.")

      Altar
        Sacrifice a creature with Salvage: Tap target enemy creature with Elusive.
        (A card with Salvage N has "Whenever this card dies, draw N cards.")
        (A card with Elusive has "This card can't be blocked.")
        Elusive.

      """,
  )
}

const passed_on = """
  keyword Bequeath N:number [ target creature gains Salvage N until end of turn ]
  keyword Shoot [ you destroy target creature with Elusive ]
  card Heirloom [ on play [ target creature gains Salvage 3 until end of turn ] ]
  card Arrow [ on play [ you destroy target creature with Elusive ] ]
  card Pit [ on play [ you destroy target creature without Elusive ] ]
  card Doom [ on play [ you destroy target creature ] ]
  card Wisp [ Elusive; always [ each other creature has Elusive ] ]
  """

test "keywords give and ask about other keywords" with scenarios {
  expect_output(
    "text",
    "{abilities} {passed_on}",
    """
      Heirloom
        Bequeath 3.
        (Bequeath 3: Target creature gains Salvage 3 until end of turn.)
        (A card with Salvage 3 has "Whenever this card dies, draw three cards.")

      Arrow
        Shoot.
        (Shoot: Destroy target creature with Elusive.)
        (A card with Elusive has "This card can't be blocked.")

      Pit
        Destroy target creature without Elusive.
        (A card with Elusive has "This card can't be blocked.")

      Doom
        Destroy target creature.

      Wisp
        Elusive.
        (Elusive: This card can't be blocked.)
        Each other creature has Elusive.

      """,
  )
}

test "the glossary says which cards give a keyword, and which ask about it" with scenarios {
  expect_output(
    "glossary",
    "{abilities} {passed_on}",
    """
      Bequeath N: Target creature gains Salvage N until end of turn.
        On: Heirloom

      Elusive: This card can't be blocked.
        On: Wisp
        Given by: Wisp
        Asked about by: Arrow; Pit

      Salvage N: Whenever this card dies, draw N cards.
        Given by: Heirloom

      Shoot: Destroy target creature with Elusive.
        On: Arrow

      """,
  )
}

test "the reference keeps a keyword that's given or asked about by name" with scenarios {
  with_deck("{abilities} {passed_on}", () => {
    reference = run_command("reference deck").stdout
    expect reference.contains("Shoot.\n  In full:\n    Destroy target creature with Elusive.\n")
    expect reference.contains("In full:\n    Target creature gains Salvage 3 until end of turn.\n")
    expect reference.ends_with(
      "In full:\n    This card can't be blocked.\n    Each other creature has Elusive.\n"
    )
  })
}

test "the sheets have these reminders too, and drop them for room" with scenarios {
  gift = "always [ each token has Elusive ] "
  with_deck("{abilities} card A [ {gift} ] card B [ {gift.repeat(13)} ]", () => {
    expect run_command("sheets deck out")
      == CommandResult { stderr: "note: B had no room for 1 reminder\n" }
    expect printed_words(read_file("out") else "").replace("&quot;", "\"").replace("&#39;", "'")
      == "A Each token has Elusive. (A card with Elusive has \"This card can't be blocked.\") B"
        + " Each token has Elusive.".repeat(13)
  })
}

// Each is the rest of a deck, and what's wrong with it.
const keyword_mistakes: List<(Text, Text)> = [
  (
    """
      keyword Drain N:number [ each opponent loses N life; you gain N life ]
      card Fangs [ on play [ target creature gains Drain 2 until end of turn ] ]
      """,
    "12: Drain stands for effects, and not for a whole ability, so no card can have it",
  ),
  (
    "card Wisp [ always [ self has Elusive ] ]",
    "9: this card always has Elusive, so put Elusive on a line of its own",
  ),
  (
    """
      keyword Scavenge [ Salvage 1 ]
      card Rat [ Salvage 1 ]
      card Purge [ on play [ you banish target creature with Salvage ] ]
      """,
    "11: asking about Salvage on Purge would miss Scavenge on Rat, which fits its definition",
  ),
]

test "a keyword that's misused is a mistake for every command" with scenarios {
  (rest, message) = keyword_mistakes[each(0..keyword_mistakes.size)]
  expect_refusal("{abilities} {rest}", message)
}
