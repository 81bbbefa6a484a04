// Tries the rules in NOTES.md on every small ability, looking only at the finished English.
import ./card_text
import ./dealings
import ./deck
import ./helpers { joined }
import ./listings
import ./samples { Sample }
import ./sheets

const definitions: List<Text> = [
  "keyword Rest T:thing [ you tap T; you draw a card ]",
  "keyword Nap [ you tap self; you draw a card ]",
  "keyword Jab T:thing [ T deals 1 damage to target creature ]",
  "keyword Gift N:number [ target player draws N cards ]",
  "keyword Sweep [ you tap each creature ]",
  "keyword Snare [ you tap self; you tap target other creature ]",
  "keyword Haunt [ when a creature as c dies [ you tap c ] ]",
  "keyword Hire N:number [ activate [ cost you tap self; cost you pay N gold; you tap target creature ] ]",
  "keyword Meek [ always [ self can't block ] ]",
  "keyword Zap A:anyone [ self deals 1 damage to A; you tap self ]",
  "keyword Nip [ self deals 1 damage to any target; you tap target creature ]",
]

type Family = nested | varied | with_keywords | with_any_target

fn Family.samples(self) -> List<Sample> {
  match self {
    :nested => samples.nested()
    :varied => samples.varied()
    :with_keywords => samples.with_keywords()
    :with_any_target => samples.with_any_target()
  }
}

fn Family.typed(self) -> List<Text> { @samples().map(sample => sample.typed()) }

// The texts of each card's last ability, of which an `always` that's split has several.
fn parts_of(cards: [Text], keywords: [Text]) -> List<List<Text>> {
  samples.as_deck(cards, keywords).cards.map(card => {
    start = card.rules.find_where(rule => rule.ability.opening is :always) else card.rules.size - 1
    card.rules[start..].map(rule => joined(rule.lines))
  })
}

fn texts_of(cards: [Text], keywords: [Text]) -> List<Text> {
  parts_of(cards, keywords).map(parts => parts.join("\n"))
}

test "different abilities never read the same" {
  set_time_limit(120s)
  cards = each(Family.all).typed()
  expect cards.size > 10_000

  var card_with = Map<Text, Text>()
  for index, text in texts_of(cards, definitions.first_items(each(0, definitions.size))) {
    expect card_with.get_or_insert(text, cards[index]) == cards[index]
  }
}

test "labels, the order of declarations and the rest of the card don't change the text" {
  set_time_limit(120s)
  family = each(Family.all)
  disguised =
    family.samples().map(sample => "type Spell; when self dies [ Gift 2 ] {sample.disguised()}")
  expect texts_of(disguised.reversed(), definitions.reversed()).reversed()
    == texts_of(family.typed(), definitions)
}

// The claims only say that a keyword is never wrong, which a program that spotted none would meet.
test "whatever a keyword is defined as, a card that spells it out gets the keyword" {
  set_time_limit(120s)
  for sample in samples.nested(3)
      + samples.varied(2)
      + samples.with_keywords(2)
      + samples.with_any_target(2) {
    texts = texts_of([sample.disguised()], ["keyword Trick [ {sample.typed()} ]"])
    expect (sample, texts[0]) == (sample, "Trick.")
  }
}

test "so does one that spells it out among other steps, with arguments" {
  set_time_limit(120s)
  for sample in samples.nested(3) {
    steps = "you gain 2 life; {sample.effects()}"
    parameterized = steps.replace("2", "N").replace("self", "S")
    (parameters, arguments) = if steps.contains("self") {
      ("N:number S:thing", "2 it")
    } else {
      ("N:number", "2")
    }

    texts = texts_of(
      ["when self dies [ {steps}; you win the game ]"],
      ["keyword Trick {parameters} [ {parameterized} ]"],
    )
    expect (steps, texts[0].trim_suffix(" Win the game.").trim_suffix(" You win the game."))
      == (steps, "Whenever this card dies, Trick {arguments}.")
  }
}

// How many things the last of these words brings in, counting those in a keyword's definition.
table newcomers(previous: Str, word: Str) -> Int {
  "that" or "the" or "targeted" or "triggering" | "creature" => 0
  _     | "creature" or "gold" or "damage" => 1
  "a"   | "card"                           => 1
  _     | "rest" or "nap" or "gift" or "sweep" or "snare" => 1
  _     | "sly" or "lucky"                 => 1
  "any" | "target"                         => 1
  _     | "zap"                            => 1
  _     | "nip"                            => 3
  _     | "jab"                            => 2
  _     | _                                => 0
}

// How many things other than this card a reader has met.
fn others_in(words: [Text]) -> Int {
  var count = 0
  for at, word in words { count += newcomers(words[..at].last() else "", word) }
  count
}

fn names_this_card(words: [Text]) -> Bool {
  words.any(word => word is "this" | "nap" | "snare" | "zap" | "nip")
}

// For each place where the text has these words, the words that a player has read by then.
fn read_before(text: Str, wanted: Str) -> List<List<Text>> {
  words = text.replace("\nThen", " ¶").words().map(word => "{word.trim_chars(marks).lower_ascii()}")
  var found = List<List<Text>>()
  for at in 0..words.size {
    if words[at..].first_items(wanted.words().count()).join(" ") != wanted { continue }
    var before = copy words[..at]

    // A keyword's argument is read before its definition is.
    if before.last() is some(last) and last is "rest" | "jab" | "zap" { _ = before.pop() }
    found.push(before)
  }

  found
}

const marks = ascii_set(",.:")

fn things_in(words: [Text]) -> Int {
  others_in(words) + if names_this_card(words) { 1 } else { 0 }
}

// How many things a word could refer to. A player reads every option in order to choose, so those
// above count too, unless the word's own option has already named something that it could mean.
fn candidates(before: [Text], count: fn([Text]) -> Int) -> Int {
  if before.find("•") is some(first)
      and before.find_last_where(each => each == "•") is some(own)
      and not before[own..].has("¶")
      and count(before[own..]) > 0 {
    return count(before[..first] + before[own..])
  }

  count(before)
}

test "exactly one thing comes before any it, and none but this card before a bare other" {
  set_time_limit(120s)
  family = each(Family.all)
  var its = 0, others = 0
  keywords = definitions.first_items(each(0, definitions.size))
  for text in parts_of(family.typed(), keywords).flat_map(parts => parts) {
    for before in read_before(text, "it") {
      expect (text, candidates(before, things_in)) == (text, 1)
      its += 1
    }

    bare = text.replace(" other than", "")
    for before in read_before(bare, "other") + read_before(bare, "another") {
      expect (text, others_in(before)) == (text, 0)
      others += 1
    }
  }

  expect its > 1000 and (others > 1000 or family == :nested)
}

fn creatures_in(words: [Text]) -> Int {
  others_in(words.filter(word => word is not "card" | "gold" | "damage" | "sly" | "lucky"))
}

test "outside a loop, exactly one creature comes before any that creature" {
  set_time_limit(120s)
  var checked = 0
  for text in texts_of(each(Family.all).typed().filter(card => not card.contains("for each")), []) {
    for before in read_before(text, "that creature") {
      expect (text, candidates(before, creatures_in)) == (text, 1)
      checked += 1
    }
  }

  expect checked > 100
}

// How many targets these words bring in.
fn targets_in(words: [Text]) -> Int {
  var count = 0
  for at, word in words {
    looks_back = at > 0 and words[at - 1] is "that" | "first" | "second" | "third" | "fourth"
    if word == "target" and not looks_back { count += 1 }
  }

  count
}

test "exactly one target comes before any that target, and it's an any target" {
  set_time_limit(120s)
  var checked = 0
  for text in texts_of(Family.with_any_target.typed(), []) {
    for before in read_before(text, "that target") {
      expect (text, candidates(before, targets_in), before.has("any")) == (text, 1, true)
      checked += 1
    }
  }

  expect checked > 1000
}

test "targets are counted from the top of the ability, whichever options they're in" {
  (above, passed, count) = (each(0..3), each(0..3), each(1, 2))
  (tap, win) = ("you tap target creature; ", "you win the game")
  own = "target creature as c deals 1 damage to target creature; you banish c"
  options = "option [ {win} ] option [ {tap.repeat(passed)} {win} ] option [ {own} ]"
  text = texts_of(["on play [ {tap.repeat(above)} choose {count} [ {options} ] ]"], [])[0]
  ordinal = ["first", "second", "third", "fourth", "fifth"][above + passed]
  expect text.ends_with("Banish the {ordinal} targeted creature.")
}

// All but the last of these bring another keyword into its reminder.
const passing_on: List<Text> = [
  "keyword Mentor N:number [ always [ each spell has Lucky N; each spell with Sly gets +1/+1 ] ]",
  "keyword Bless T:thing [ T gains Sly until end of turn ]",
  "keyword Cull [ you tap target creature with Sly ]",
  "keyword Jinx [ self gains Lucky 2 until end of turn; self loses Lucky until end of turn ]",
  "keyword Stun T:thing [ you tap T ]",
]

// The keywords in a line, as the headings that their reminders should have.
fn headings_in(line: Str) -> List<Text> {
  words = line.words().map(word => "{word.trim_chars(brackets)}")
  var found = List<Text>()
  for at, word in words {
    if word is "Sly" | "Cull" | "Jinx" { found.push(word) }
    if word is "Bless" | "Stun" { found.push("{word} T") }
    if word is "Lucky" | "Mentor" {
      found.push(
        "{word} {if words.get(at + 1) is some(next) and next.to_int() is some(n) { "{n}" } else { "N" }}"
      )
    }
  }

  found
}

const brackets = ascii_set(",.:()\"")

// Takes the reminders that these keywords need from the lines, each followed by its own.
fn expect_reminders(headings: [Text], edit lines: Deque<Text>, edit covered: Set<Text>) {
  for heading in headings {
    if covered.has(heading) { continue }
    covered.add(heading)
    line = lines.pop_front() else ""
    expect line.starts_with("({heading}: ") or line.starts_with("(A card with {heading} has \"")
    expect_reminders(headings_in(line), edit lines, edit covered)
  }
}

test "each keyword in the rules or in a reminder gets one reminder, as soon as it can" {
  set_time_limit(120s)
  other = each(
    "Mentor 1",
    "always [ each token has Mentor 2 ]",
    "on play [ you banish a token with Mentor ]",
  )
  cards = samples.with_keywords(2)
    .flat_map(sample => ["{sample.typed()} {other}", "{other}; {sample.typed()}"])
  parsed = samples.as_deck(cards, passing_on)
  for card in parsed.cards {
    var lines = Deque<Text>(), covered = Set<Text>()
    for passage in card_text.passages(card.rules, parsed.keywords) {
      lines.push_back(passage.lines.map(line => line.text).join(" "))
    }

    while lines.pop_front() is some(rules) {
      expect not rules.starts_with("(")
      expect_reminders(headings_in(rules), edit lines, edit covered)
    }

    // The rule of one name is checked on the same keywords, though it finds them another way.
    found = dealings.of_card(card, parsed.keywords, follows_asking: true)
    expect Set.of(found.map(naming => naming.name))
      == Set.of(covered.map(heading => "{heading.cut(' ').0}"))
  }
}

const example: [u8] = embed "../examples/embers.cards"

// Swapping words keeps much of a deck valid, and so reaches further than random text would.
test "a damaged deck is refused or printed" (swaps: [(u16, u16); 2]) {
  original = example.utf8_lossy().replace("\n", " \n ").split(' ').map(word => "{word}")
  var words = copy original
  for (to, from) in swaps {
    words[Int(to) * 7 % words.size] = original[Int(from) * 7 % words.size]
  }

  parsed = deck.parse(words.join(" ").replace(" \n ", "\n")) catch _ { return }
  _ = listings.glossary(parsed) + listings.reference(parsed)
  expect sheets.fit_cards(parsed).size == parsed.cards.size
}
