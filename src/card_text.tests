import ./helpers { deck_of, joined }

fn box(folded: Str) -> Text {
  parsed = deck_of(folded)
  joined(passages(parsed.cards[0].rules, parsed.keywords).flat_map(passage => passage.lines))
}

test "a reminder follows a keyword's first use, with its numbers filled in" {
  expect box("""
    keyword Stun X:thing [ you tap X ]
    keyword Freeze X:thing N:number [ Stun X; you put N charge counters on X ]
    card A [ on play [ Freeze target creature 1 ] when self dies [ Freeze self 1; Freeze self 2 ] ]
    """)
    == """
      Freeze target creature 1.
      (Freeze X 1: Tap X, then put a charge counter on X.)
      Whenever this card dies, Freeze it 1. Freeze this card 2.
      (Freeze X 2: Tap X, then put two charge counters on X.)
      """
}

test "an ability that a card has twice is printed twice" {
  expect box("keyword Rich [ when self dies [ you gain 1 gold ] ] card A [ Rich; Rich ]")
    == "Rich.\n(Rich: Whenever this card dies, gain 1 gold.)\nRich."
}

test "in a reminder, neither it nor other can be taken for the keyword's argument" {
  expect box("""
    keyword Guard X:thing [ you tap self; self deals 1 damage to X ]
    keyword Splash X:thing [ you tap each other creature; you untap X ]
    card A [ on play [ Guard target creature; Splash target creature ] ]
    """)
    == """
      Guard target creature. Splash target creature.
      (Guard X: Tap this card. This card deals 1 damage to X.)
      (Splash X: Tap each creature other than this card, then untap X.)
      """
}

test "in a definition, a word that's left blank is a rival for it" {
  parsed = deck_of("keyword Mine R:resource [ you tap self; you gain 1 R; you untap self ]")
  expect wording.definition(keywords.blank_use(parsed.keywords[0])).lines()[0].text
    == "Mine R: Tap this card, then gain 1 R, then untap this card."
}

test "every keyword in an ability gets its reminder, in order" {
  numbers = List.filled_by(each(1..6), at => at + 1)
  definitions = numbers.map(n => "keyword Tip{n} [ you gain {n} gold ]").join(" ")
  steps = numbers.map(n => "you gain {n} gold").join("; ")
  expect box("{definitions} card A [ on play [ {steps} ] ]").lines()[1..].join(" ")
    == numbers.map(n => "(Tip{n}: Gain {n} gold.)").join(" ")
}

const abilities = """
  keyword Elusive [ always [ self can't be blocked ] ]
  keyword Salvage N:number [ when self dies [ you draw N cards ] ]
  """

test "a keyword that's given or asked about is explained without saying that this card has it" {
  expect box("""
    {abilities} card A [ on play [ self gains Salvage 2 until end of turn; you tap a token with Salvage ] ]
    """)
    == """
      This card gains Salvage 2 until end of turn. Tap a token with Salvage.
      (A card with Salvage 2 has "Whenever this card dies, draw two cards.")
      (A card with Salvage N has "Whenever this card dies, draw N cards.")
      """
}

test "the quotes hold all that the usual reminder has after its colon" {
  (heading, definition) = each(
    ("Fork", "on play [ choose 1 [ option [ you draw a card ] option [ you gain 1 life ] ] ]"),
    ("Tend", "activate [ cost you tap self; you untap self ]"),
    ("Wake the Dragon", "when self enters [ you untap self ]"),
  )
  start = "keyword {heading} [ {definition} ] card A"
  quoted = box("{start} [ {heading} ]").trim_prefix("{heading}.\n({heading}: ").trim_suffix(")")
  expect box("{start} [ always [ each token has {heading} ] ]")
    == "Each token has {heading}.\n(A card with {heading} has \"{quoted}\")"
}

test "a keyword and its arguments get one reminder, in the form of their first use" {
  gift = "always [ each token has Salvage 1 ]"
  expect box("{abilities} card A [ Salvage 1; {gift} ]")
    == "Salvage 1.\n(Salvage 1: Whenever this card dies, draw a card.)\nEach token has Salvage 1."
  expect box("{abilities} card A [ {gift} Salvage 1 ]") == """
    Each token has Salvage 1.
    (A card with Salvage 1 has "Whenever this card dies, draw a card.")
    Salvage 1.
    """
}

test "reminders come in reading order, but a keyword inside one gets its own straight after" {
  expect box("""
    {abilities}
    keyword Mentor [ always [ each token has Salvage 1 ] ]
    keyword Train X:thing [ X gains Mentor until end of turn ]
    card A [ on play [ Train target creature with Elusive; self gains Salvage 1 until end of turn ] ]
    """)
    == """
      Train target creature with Elusive. This card gains Salvage 1 until end of turn.
      (Train X: X gains Mentor until end of turn.)
      (A card with Mentor has "Each token has Salvage 1.")
      (A card with Salvage 1 has "Whenever this card dies, draw a card.")
      (A card with Elusive has "This card can't be blocked.")
      """
}

test "a parameter that's passed on in a reminder is the same as one that's asked about" {
  expect box("""
    {abilities} keyword Tutor N:{each("number", "count")} [ always [ each token has Salvage N ] ]
    card A [ on play [ self loses Tutor until end of turn; self loses Salvage until end of turn ] ]
    """)
    == """
      This card loses Tutor until end of turn, then loses Salvage until end of turn.
      (A card with Tutor N has "Each token has Salvage N.")
      (A card with Salvage N has "Whenever this card dies, draw N cards.")
      """
}
