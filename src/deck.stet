// Reads a whole deck file.
import unicode
import ./abilities
import ./aliases { Alias }
import ./clashes { Clash }
import ./keywords { Keyword }
import ./lookalikes
import ./outline { Entry }
import ./own_targets
import ./vocabulary { Vocabulary }
import ./wording { Wording }

const max_copies = 999  // The owner chose this, so that a slip can't fill the disk.

pub type Copies = Int where 1 <= it <= max_copies

// A card's type, cost and stats are printed as they were typed, and may be empty.
pub data Card {
  name: Text,
  type_line: Text = "",
  cost: Text = "",
  stats: Text = "",
  copies: Copies = 1,
  rules: List<Wording> = [],  // one for each ability
}

pub data Deck { keywords: List<Frozen<Keyword>>, cards: List<Card> }

fn read_card(entry: Entry, known: Vocabulary, defined: [Frozen<Keyword>]) -> Card {
  if entry.rest().is_empty() { fail entry.mistake("a card needs a name") }
  var card = Card { name: entry.rest().join(" ") }, given = Set<Text>()
  for line in entry.children {
    if line.head() is not "type" | "cost" | "stats" | "copies" {
      for ability in abilities.read_abilities(line, known, defined) {
        rule = wording.rules_text(ability, defined)
        if rule.unclear_after is some(phrase) {
          fail line.mistake(own_targets.refusal(card.name, phrase))
        }

        card.rules.push(rule)
      }

      continue
    }

    line.expect_no_children()
    if given.has(line.head()) { fail line.mistake("this card already has its {line.head()}") }
    given.add(line.head())
    value = line.rest().join(" ")
    match line.head() {
      "type" => card.type_line = value
      "cost" => card.cost = value
      "stats" => card.stats = value
      else => card.copies = read_copies(value)
        else fail line.mistake("expected a number of copies, from 1 to {max_copies}")
    }
  }

  card
}

fn read_copies(text: Str) -> Copies? { Copies.of(try text.to_int()) }

// Why a keyword can't join the ones that are defined, if it can't.
fn keyword_problem(keyword: Keyword, known: Vocabulary, defined: [Frozen<Keyword>]) -> Text? {
  key = unicode.name_key(keyword.name)
  if defined.any(other => unicode.name_key(other.name) == key) {
    return "there's already a keyword called {keyword.name}"
  }

  if known.phrases.any(phrase => phrase.kind == :action and phrase.verb.plain == key) {
    return "players would take {keyword.name} for the action of that name, so choose another"
  }

  if lookalikes.keyword_like(keyword, known, defined) is some(other) {
    return "players could take {keyword.name} for {other}, so choose another name"
  }

  used = keyword.terms()
  if not keyword.parameters.all(parameter => used.has(parameter)) {
    return "the definition has to use every parameter"
  }

  if keyword.opening is not none and keyword.parameters.any(parameter => parameter.fits(:anyone)) {
    return "a keyword for a whole ability can't take a player or a thing"
  }

  definition = wording.definition(keywords.blank_use(Frozen.of(keyword)))
  definition.unclear_after.map(phrase => own_targets.refusal(keyword.name, phrase))
}

fn read_keywords(entries: [Entry], known: Vocabulary) -> List<Frozen<Keyword>> {
  var defined = List<Frozen<Keyword>>()
  for entry in entries {
    if entry.head() != "keyword" { continue }
    keyword = abilities.read_keyword(entry, known, defined)
    if keyword_problem(keyword, known, defined) is some(problem) { fail entry.mistake(problem) }
    defined.push(Frozen.of(keyword))
  }

  defined
}

fn card_entry(entries: [Entry], at: Int) -> Entry {
  entries.filter(entry => entry.head() == "card")[at]
}

fn describe(sighting: aliases.Sighting, cards: [Card]) -> Text {
  use = sighting.use
  name = if sighting.is_asked { use.keyword.name } else { wording.definition(use).heading }
  "{name} on {cards[sighting.card].name}"
}

fn alias_mistake(alias: Alias, cards: [Card], entries: [Entry]) -> outline.Mistake {
  (first, second) = (describe(alias.first, cards), describe(alias.second, cards))
  message = if alias.first.is_asked {
    "asking about {first} would miss {second}, which fits its definition"
  } else {
    "one ability would have two names: {first}, and {second}"
  }

  card_entry(entries, max(alias.first.card, alias.second.card)).mistake(message)
}

fn clash_mistake(clash: Clash, cards: [Card], entries: [Entry]) -> outline.Mistake {
  (earlier, later) = (cards[clash.earlier].name, cards[clash.later].name)
  card_entry(entries, clash.later).mistake(
    "\"{clash.text.replace("\n", " ")}\" would mean one thing on {later} and another on {earlier}. "
      + "Reword a phrase or a keyword that it uses"
  )
}

pub fn parse(source: Str) -> Deck {
  claim if succeeds { clashes.are_told_apart(result.cards) }
  claim if succeeds {
    aliases.are_clear(aliases.sightings(result.cards, result.keywords))
  }

  entries = outline.parse(source)
  var known = vocabulary.standard()
  known.learn(entries)
  defined = read_keywords(entries, known)

  var cards = List<Card>(), names = Set<Text>()
  for entry in entries {
    if vocabulary.is_declaration(entry) or entry.head() == "keyword" { continue }
    if entry.head() != "card" {
      fail entry.mistake(
        "expected an indent, or card, keyword, words, action, trait, event, moment or condition"
      )
    }

    card = read_card(entry, known, defined)
    key = unicode.name_key(card.name)
    if names.has(key) {
      fail entry.mistake("there's already a card called {card.name}")
    }

    names.add(key)
    cards.push(card)
  }

  if aliases.find(aliases.sightings(cards, defined)) is some(alias) {
    fail alias_mistake(alias, cards, entries)
  }

  if clashes.find(cards) is some(clash) { fail clash_mistake(clash, cards, entries) }
  Deck { keywords: defined, cards }
}
