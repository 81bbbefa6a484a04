// The program's plain-text outputs.
import ./card_text
import ./deck { Card, Deck }
import ./prose { Line }

fn indented(lines: [Line], margin: Str) -> Text {
  lines.map(line => "{margin}{line.indented()}\n").join("")
}

fn text_box(card: Card, deck: Deck) -> Text {
  indented(
    card_text.passages(card.abilities, deck.keywords).flat_map(passage => passage.lines),
    "  ",
  )
}

// Each card's name and text, in the deck's order.
pub fn texts(deck: Deck) -> Text {
  deck.cards.map(card => "{card.name}\n{text_box(card, deck)}").join("\n")
}
