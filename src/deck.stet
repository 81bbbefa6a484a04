// Reads a whole deck file.
import unicode
import ./abilities
import ./effects { Ability }
import ./outline { Entry }
import ./vocabulary { Vocabulary }

pub type Copies = Int where it >= 1

// A card's type, cost and stats are printed as they were typed, and may be empty.
pub data Card {
  name: Text,
  type_line: Text = "",
  cost: Text = "",
  stats: Text = "",
  copies: Copies = 1,
  abilities: List<Ability> = [],
}

pub data Deck { cards: List<Card> }

fn read_card(entry: Entry, known: Vocabulary) -> Card {
  if entry.rest().is_empty() { fail entry.mistake("a card needs a name") }
  var card = Card { name: entry.rest().join(" ") }, given = Set<Text>()
  for line in entry.children {
    if line.head() is not "type" | "cost" | "stats" | "copies" {
      card.abilities.push(abilities.read_ability(line, known))
      continue
    }

    line.expect_no_children()
    if given.has(line.head()) { fail line.mistake("this card already has its {line.head()}") }
    given.add(line.head())
    value = line.rest().join(" ")
    match line.head() {
      "type" => card.type_line = value
      "cost" => card.cost = value
      "stats" => card.stats = value
      else => card.copies =
        read_copies(value) else fail line.mistake("expected a number of copies, from 1 up")
    }
  }

  card
}

fn read_copies(text: Str) -> Copies? { Copies.of(try text.to_int()) }

pub fn parse(source: Str) -> Deck {
  entries = outline.parse(source)
  var known = vocabulary.standard()
  known.learn(entries)

  var cards = List<Card>(), names = Set<Text>()
  for entry in entries {
    if vocabulary.is_declaration(entry) { continue }
    if entry.head() != "card" {
      fail entry.mistake(
        "expected `card`, `words`, `action`, `trait`, `event`, `moment` or `condition`, or an indent"
      )
    }

    card = read_card(entry, known)
    key = unicode.name_key(card.name)
    if names.has(key) {
      fail entry.mistake("there's already a card called {card.name}")
    }

    names.add(key)
    cards.push(card)
  }

  Deck { cards }
}
