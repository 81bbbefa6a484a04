// The program's plain-text outputs.
import unicode
import ./card_text
import ./dealings
import ./deck { Card, Deck }
import ./keywords
import ./prose { Line }
import ./vocabulary { Relation }
import ./wording

fn indented(lines: [Line], margin: Str) -> Text {
  lines.map(line => "{margin}{line.indented()}\n").join("")
}

fn text_box(card: Card, deck: Deck) -> Text {
  indented(card_text.passages(card.rules, deck.keywords).flat_map(passage => passage.lines), "  ")
}

// Each card's name and text, in the deck's order.
pub fn texts(deck: Deck) -> Text {
  deck.cards.map(card => "{card.name}\n{text_box(card, deck)}").join("\n")
}

// Sorts by letter, whatever the case and accents.
fn alphabetical(name: Str) -> (Text, Text) {
  decomposed = unicode.nfd(unicode.fold_full(name))
  letters = unicode.split_where(decomposed, c => unicode.char_width(c) == 0).join("")
  (letters, name)
}

fn cards_by_name(deck: Deck) -> List<Card> { deck.cards.sorted_by(card => alphabetical(card.name)) }

table label(relation: Relation) -> Str {
  :has   => "On"
  :gives => "Given by"
  :asks  => "Asked about by"
}

// Each keyword's definition, and the cards that it's printed on, given by and asked about by.
pub fn glossary(deck: Deck) -> Text {
  var cards_with = Map<(Text, Relation), Set<Text>>()
  for card in cards_by_name(deck) {
    for naming in dealings.of_card(card, deck.keywords) {
      cards_with.get_or_insert((naming.name, naming.relation), Set()).add(card.name)
    }
  }

  entries = deck.keywords.sorted_by(keyword => alphabetical(keyword.name)).map(keyword => {
    var usage = Relation.all.filter_map(relation => {
      names = try cards_with.get((keyword.name, relation))
      "{label(relation)}: {names.keys().join("; ")}"
    })

    if usage.is_empty() { usage.push("Not on any card.") }

    lines = wording.definition(keywords.blank_use(keyword)).lines()
    "{lines[0].text}\n{indented(lines[1..], "  ")}  {usage.join("\n  ")}\n"
  })

  if entries.is_empty() { "This deck has no keywords.\n" } else { entries.join("\n") }
}

fn reference_entry(card: Card) -> Text {
  var entry = "{card.name} ({card.copies.with_noun("copy", "copies")})\n"
  if not card.type_line.is_empty() { entry += "  Type: {card.type_line}\n" }
  if not card.cost.is_empty() { entry += "  Cost: {card.cost}\n" }
  if not card.stats.is_empty() { entry += "  Stats: {card.stats}\n" }

  printed = card.rules.flat_map(rule => rule.lines)
  in_full = card.rules.flat_map(rule => wording.rules_text(rule.ability, []).lines)
  if not printed.is_empty() { entry += "  Rules:\n{indented(printed, "    ")}" }
  if in_full != printed { entry += "  In full:\n{indented(in_full, "    ")}" }
  entry
}

// Everything about each card, with its rules both as printed and without keywords.
pub fn reference(deck: Deck) -> Text {
  cards_by_name(deck).map(card => reference_entry(card)).join("\n")
}
