import ./helpers { complaint }
import ./samples

// Defines a keyword that uses whichever of these parameters its heading has.
fn keyword(heading: Str) -> Text {
  steps = [
    ("N:", "you gain N life"),
    ("M:", "you lose M life"),
    ("R:", "you gain 1 R"),
    ("B:", "self gets B until end of turn"),
    ("X:", "self deals 1 damage to X"),
    ("Y:", "self deals 2 damage to Y"),
  ].filter(step => heading.contains(step.0))
  "keyword {heading} [ you lose 1 life; {steps.map(step => step.1).join("; ")} ]"
}

test "an action can't read as a trait" {
  expect complaint("action <thing> get|gets <bonus>")
    == "1: players could take this for the trait `<thing> get|gets <bonus>`, so word it another way"
  expect complaint(
    each(
      "action <anyone> get|gets <bonus>",
      "action <thing> gets +1/+1",
      "action <thing> get|gets <counter>",
      "action <thing> Can't Block",
      "trait <player> draw|draws two cards",
      "trait <player> may draw <number> cards",
      "trait <player> tap|taps each other enemy creature",
      "trait <player> sacrifice|sacrifices <count> <type>",
      "trait <player> reveal|reveals your hand",
      "trait <thing> deal|deals 1 damage to you",
    )
  ).starts_with("1: players could take this for the ")
}

test "an action and a trait may share some of their words" {
  expect complaint(
    each(
      "action <thing> get|gets <bonus> permanently",
      "action <thing> get|gets <resource>",
      "action <player> get|gets <bonus>",
      "action <thing> can't block this turn",
      "trait <player> tap|taps each opponent",
      "event <thing> get|gets <bonus>",
    )
  ) == "accepted"
}

test "a keyword can't read as another keyword with its arguments, whichever comes first" {
  expect complaint(
    "keyword Strike N:number [ you gain N life ] keyword Strike 2 [ you lose 1 life ]"
  ) == "3: players could take Strike 2 for the keyword Strike, so choose another name"

  (first, second) = each(
    ("Strike N:number", "STRIKE Two"),
    ("Strike N:number M:number", "Strike 1 and M:number"),
    ("Hoard R:resource", "Hoard Points"),
    ("Boost B:bonus", "Boost +1/+1"),
    ("Stun X:thing", "Stun this card"),
    ("Stun X:anyone N:number", "Stun another target enemy creature N:number"),
    ("Duel X:player Y:thing", "Duel you and Y:anyone"),
    ("Zap", "Once, Zap"),
  )
  names = each([first, second], [second, first])
  expect complaint(names.map(name => keyword(name)).join(" ")).contains("for the keyword")
}

test "a keyword can't read as an action or a trait" {
  expect complaint("keyword Draw a card [ you lose 1 life ]")
    == "1: players could take Draw a card for the action `<player> draw|draws <count> card|cards`, "
      + "so choose another name"
  expect complaint(
    keyword(
      each(
        "Draw Two Cards",
        "Gain 2 R:resource",
        "Gain control of X:thing",
        "Tap target creature",
        "Win the game",
        "You may draw a card",
        "Each opponent loses N:number R:resource",
        "This card gets B:bonus",
        "This card can't block",
        "Whenever this card dies, draw a card",
        "Zap, then draw a card",
      )
    )
  ).starts_with("1: players could take ")
  expect complaint("action <player> Scry <number>; {keyword("Scry N:number")}")
    .starts_with("2: players could take ")
}

test "keywords may share some of their words with each other and with actions" {
  headings = [
    "Strike N:number",
    "Strike Back",
    "Strike 2 N:number",
    "Stun X:thing",
    "Stun you",
    "Gain Focus",
    "Draw Power N:number",
    "Target Lock",
    "Ready, Aim",
    "Steady, Aim",
    "Hit and Run",
    "Run",
    "Can't Block",
    "Then",
    "May",
  ]
  expect complaint(headings.map(heading => keyword(heading)).join(" ")) == "accepted"
}

test "names that look like the program's own words are the author's to avoid" {
  expect complaint("keyword Choose X:thing [ you tap X ]") == "accepted"
  expect complaint("keyword Gift You:player [ You draws a card ]") == "accepted"
}

test "whatever is printed for a step or two can't be a keyword's name" {
  set_time_limit(120s)
  abilities = (samples.nested(2) + samples.varied(2)).map(sample => sample.typed())
  names = samples.as_deck(abilities, []).cards.filter_map(card => {
    [line] = card.rules[0].lines else return none
    if line.text.has(':') { none } else { "{line.text.trim_suffix(".")}" }
  })

  expect names.size > 300
  expect names.filter(name => complaint("keyword {name} [ you lose 1 life ]") == "accepted") == []
}

test "a keyword can't get past a phrase by its article" {
  summon = "words token Elf; action <player> summon|summons {each("a", "an")} <token>"
  expect complaint("{summon}; keyword Summon {each("a", "an")} Elf [ you tap self ]")
    .contains("players could take")
}
