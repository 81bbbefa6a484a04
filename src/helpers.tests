// What the tests share for writing decks and reading their text. To run the whole command on a
// deck, use `with_deck` or `expect_output` from main.tests.
import ./deck { Deck }
import ./prose { Line }
import ./wording { Wording }

// Lets a test write an outline on one line, as in "card A [ on play [ x; y ] ]".
pub fn unfold_outline(folded: Str) -> Text {
  var source = "", depth = 0, is_line_start = true
  for word in folded.replace(";", " ;").words() {
    if word is "[" | "]" | ";" {
      if word == "[" { depth += 1 }
      if word == "]" { depth -= 1 }
      if not is_line_start { source += "\n" }
      is_line_start = true
    } else {
      source += if is_line_start { "  ".repeat(depth) } else { " " }
      source += word
      is_line_start = false
    }
  }

  source
}

// Reads a deck that's written that way.
pub fn deck_of(folded: Str) -> Deck { deck.parse(unfold_outline(folded)) }

// Reads a deck with a numbered card for each of these, which may be one ability or several.
pub fn deck_with_cards(cards: [Text], declarations: Str) -> Deck {
  var folded = "{declarations}"
  for index, card in cards { folded += " card {index} [ {card} ]" }
  deck_of(folded)
}

// Why the deck is refused, or "accepted".
pub fn complaint(folded: Str) -> Text {
  _ = deck_of(folded) catch mistake { return "{mistake.line_number}: {mistake.message}" }

  "accepted"
}

// The ability as it's read and worded, on a card of its own below the declarations.
pub fn rule_for(ability: Str, declarations: Str = "") -> Wording {
  deck_of("{declarations}; card A [ {ability} ]").cards[0].rules[0]
}

pub fn joined(lines: [Line]) -> Text { lines.map(line => line.indented()).join("\n") }

// The ability's rules text, without reminders.
pub fn text(ability: Str, declarations: Str = "") -> Text {
  joined(rule_for(ability, declarations).lines)
}

// The same for steps that go below `on play`.
pub fn played(steps: Str, declarations: Str = "") -> Text {
  text("on play [ {steps} ]", declarations)
}

// A `choose one` between these two runs of steps.
pub fn either(first: Str, second: Str) -> Text {
  "choose 1 [ option [ {first} ] option [ {second} ] ]"
}
