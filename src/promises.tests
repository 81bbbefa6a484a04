// Tries the rules in NOTES.md on every small ability, looking only at the finished English.
import ./deck
import ./helpers { unfold_outline }
import ./listings
import ./sheets

// X and Y are target creatures, P is a target player, and E is the creature of a `for each`.
const plain_steps: List<Text> = [
  "you tap X",
  "you tap Y",
  "X deals 1 damage to Y",
  "you tap self",
  "you draw a card",
  "P draws a card",
]

const loop_steps: List<Text> = ["you tap E", "E deals 1 damage to X"]

const definitions: List<Text> = [
  "keyword Rest T:thing [ you tap T; you draw a card ]",
  "keyword Nap [ you tap self; you draw a card ]",
  "keyword Jab T:thing [ T deals 1 damage to target creature ]",
  "keyword Gift N:number [ target player draws N cards ]",
  "keyword Sweep [ you tap each creature ]",
]

// Every effect that has this many steps and headings.
fn all_effects(size: Int, is_in_loop: Bool) -> List<Text> {
  if size == 1 {
    return plain_steps + ["may you pay 1 gold"] + loop_steps.filter(_ => is_in_loop)
  }

  var found = List<Text>()
  for body in all_blocks(size - 1, is_in_loop) {
    for heading in [
      "if self is tapped",
      "may you pay 1 gold",
      "may you pay 1 gold; else",
      "repeat 2",
    ] {
      found.push("{heading} [ {body} ]")
    }
  }

  if not is_in_loop {
    for body in all_blocks(size - 1, true) { found.push("for each creature as E [ {body} ]") }
  }

  for first_size in 1..size - 1 {
    for first in all_blocks(first_size, is_in_loop) {
      for second in all_blocks(size - 1 - first_size, is_in_loop) {
        found.push("if self is tapped [ {first} ] else [ {second} ]")
        found.push("may you pay 1 gold [ {first} ] else [ {second} ]")
        found.push("choose 1 [ option [ {first} ] option [ {second} ] ]")
      }
    }
  }

  found
}

fn all_blocks(size: Int, is_in_loop: Bool) -> List<Text> {
  var found = all_effects(size, is_in_loop)
  for first_size in 1..size {
    rests = all_blocks(size - first_size, is_in_loop)
    for first in all_effects(first_size, is_in_loop) {
      for rest in rests { found.push("{first}; {rest}") }
    }
  }

  found
}

// Swapping X and Y gives the same ability, so only those with X first are kept.
fn small_abilities() -> List<Text> {
  [1, 2, 3, 4]
    .flat_map(size => all_blocks(size, false))
    .filter(steps => steps.find_or_end('X') <= steps.find_or_end('Y'))
}

fn targets_of(steps: Str) -> List<Text> {
  declarations: List<Text> = ["target creature as X", "target creature as Y", "target player as P"]
  declarations.filter(line => steps.contains(line.last_bytes(1)))
}

fn played(steps: Str) -> Text { "on play [ {targets_of(steps).join("; ")}; {steps} ]" }

fn texts_of(cards: [Text], keywords: [Text]) -> List<Text> {
  var source = keywords.join(" ")
  for index, card in cards { source += " card {index} [ {card} ]" }
  parsed = deck.parse(unfold_outline(source))
  parsed.cards.map(card => {
    lines = card.rules[card.rules.size - 1].lines
    lines.map(line => line.indented()).join("\n")
  })
}

test "different abilities never read the same" {
  set_time_limit(120s)
  cards = small_abilities().map(steps => played(steps))
  expect cards.size > 10_000

  var card_with = Map<Text, Text>()
  for index, text in texts_of(cards, definitions.first_items(each(0, 5))) {
    expect card_with.get_or_insert(text, cards[index]) == cards[index]
  }
}

test "labels, the order of declarations and the rest of the card don't change the text" {
  set_time_limit(120s)
  abilities = small_abilities()
  disguised = abilities.map(steps => {
    card = "type Spell; when self dies [ Gift 2 ] on play [ {targets_of(steps).reversed().join("; ")}; {steps} ]"
    card.replace("X", "zed").replace("Y", "abe").replace("a card", "1 cards")
  })

  expect texts_of(disguised.reversed(), definitions.reversed()).reversed()
    == texts_of(abilities.map(steps => played(steps)), definitions)
}

// How many things a reader has met, counting those in the keywords' definitions.
fn things_in(text: Str) -> Int {
  lower = text.lower_ascii()
  newcomers = ["target creature", "each creature", "a card", "gold", "rest", "nap", "gift", "sweep"]
  newcomers.sum(words => lower.count(words)) + if lower.contains("this card") { 1 } else { 0 }
}

// A player who reads one option has skipped the option above it.
fn without_skipped_option(text: Str) -> Text {
  parts = text.split_text("•").list()
  if parts is [start, _, own] and not own.contains("\nThen") { "{start}{own}" } else { text }
}

test "exactly one thing comes before any it" {
  set_time_limit(120s)
  var seen = 0
  for text in texts_of(
    small_abilities().map(steps => played(steps)),
    definitions.first_items(each(0, 5)),
  ) {
    var start = 0
    while text[start..].lower_ascii().find_bytes(" it") is some(offset) {
      start += offset

      // A keyword's argument is read before its definition is.
      before = without_skipped_option(text[..start].trim_suffix("Rest").trim_suffix("Jab"))
      expect (text, things_in(before) + before.count("Jab")) == (text, 1)
      start += 1
      seen += 1
    }
  }

  expect seen > 1000
}

const example: [u8] = embed "../examples/embers.cards"

// Swapping words keeps much of a deck valid, and so reaches further than random text would.
test "a damaged deck is refused or printed" (swaps: [(u16, u16); 2]) {
  original = example.utf8_lossy().replace("\n", " \n ").split(' ').map(word => "{word}")
  var words = copy original
  for (to, from) in swaps {
    words[Int(to) * 7 % words.size] = original[Int(from) * 7 % words.size]
  }

  parsed = deck.parse(words.join(" ").replace(" \n ", "\n")) catch _ { return }
  _ = listings.glossary(parsed) + listings.reference(parsed)
  expect sheets.fit_cards(parsed).size == parsed.cards.size
}
