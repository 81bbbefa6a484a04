// The program's plain-text outputs.
import ./deck { Card, Deck }
import ./prose { Line }
import ./wording

fn indented(lines: [Line], margin: Str) -> Text {
  lines.map(line => "{margin}{line.indented()}\n").join("")
}

fn card_text(card: Card) -> Text {
  "{card.name}\n{indented(card.abilities.flat_map(ability => wording.rules_text(ability)), "  ")}"
}

// Each card's name and text, in the deck's order.
pub fn texts(deck: Deck) -> Text { deck.cards.map(card => card_text(card)).join("\n") }
