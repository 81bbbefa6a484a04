import ./deck
import ./helpers { unfold_outline }

fn box(folded: Str) -> Text {
  parsed = deck.parse(unfold_outline(folded))
  passages(parsed.cards[0].rules)
    .flat_map(passage => passage.lines.map(line => line.indented()))
    .join("\n")
}

test "a reminder follows a keyword's first use, with its numbers filled in" {
  expect box("""
    keyword Stun X:thing [ you tap X ]
    keyword Freeze X:thing N:number [ Stun X; you put N charge counters on X ]
    card A [ on play [ Freeze target creature 1 ] when self dies [ Freeze self 1; Freeze self 2 ] ]
    """)
    == """
      Freeze target creature 1.
      (Freeze X 1: Tap X, then put a charge counter on X.)
      Whenever this card dies, Freeze it 1. Freeze this card 2.
      (Freeze X 2: Tap X, then put two charge counters on X.)
      """
}

test "an ability that a card has twice is printed twice" {
  expect box("keyword Rich [ when self dies [ you gain 1 gold ] ] card A [ Rich; Rich ]")
    == "Rich.\n(Rich: Whenever this card dies, gain 1 gold.)\nRich."
}

test "in a reminder, neither it nor other can be taken for the keyword's argument" {
  expect box("""
    keyword Guard X:thing [ you tap self; self deals 1 damage to X ]
    keyword Splash X:thing [ you tap each other creature; you untap X ]
    card A [ on play [ Guard target creature; Splash target creature ] ]
    """)
    == """
      Guard target creature. Splash target creature.
      (Guard X: Tap this card. This card deals 1 damage to X.)
      (Splash X: Tap each creature other than this card, then untap X.)
      """
}

test "in a definition, a word that's left blank is a rival for it" {
  parsed = deck.parse(
    unfold_outline("keyword Mine R:resource [ you tap self; you gain 1 R; you untap self ]")
  )
  expect wording.definition(keywords.blank_use(parsed.keywords[0]))[0].text
    == "Mine R: Tap this card, then gain 1 R, then untap this card."
}

test "every keyword in an ability gets its reminder, in order" {
  numbers = List.filled_by(each(1..6), at => at + 1)
  definitions = numbers.map(n => "keyword Tip{n} [ you gain {n} gold ]").join(" ")
  steps = numbers.map(n => "you gain {n} gold").join("; ")
  expect box("{definitions} card A [ on play [ {steps} ] ]").lines()[1..].join(" ")
    == numbers.map(n => "(Tip{n}: Gain {n} gold.)").join(" ")
}
