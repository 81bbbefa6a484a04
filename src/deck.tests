import server/scenarios { CommandResult, run_command }
import ./effects { Ability }
import ./helpers { complaint, deck_of }
import ./main { expect_refusal, with_deck }

fn abilities_of(folded: Str) -> List<Ability> {
  deck_of("card A [ {folded} ]").cards[0].rules.map(rule => rule.ability)
}

test "a card's fields are kept as typed" {
  expect deck_of("card Ember Imp [ type Creature - Imp; cost 2; stats 2/1; copies 3 ]").cards
    == [Card { name: "Ember Imp", type_line: "Creature - Imp", cost: "2", stats: "2/1", copies: 3 }]
}

test "a card may have 999 copies" with scenarios {
  with_deck("card Coin [ copies 999; on play [ you gain 1 gold ] ]", () => {
    expect run_command("reference deck")
      == CommandResult { stdout: "Coin (999 copies)\n  Rules:\n    Gain 1 gold.\n" }
  })
}

test "more copies are a mistake for every command" with scenarios {
  copies = each("1000", "99999999999999999999")
  expect_refusal(
    "card Coin [ copies {copies}; on play [ you gain 1 gold ] ]",
    "2: expected a number of copies, from 1 to 999",
  )
}

test "a target is the same whatever its label, and wherever it's declared" {
  expect abilities_of("on play [ target creature as x; you tap x; you destroy x ]")
    == abilities_of("on play [ you tap target creature as y; you destroy y ]")
  expect abilities_of("on play [ target card as y; target card as x; x deals 1 damage to y ]")
    == abilities_of("on play [ target card deals 1 damage to target card ]")
}

test "the order of costs doesn't matter" {
  expect abilities_of(
    "activate [ cost you tap self; cost you pay 2 life; cost you pay 3 gold; you win the game ]"
  )
    == abilities_of(
      "activate [ cost you pay 3 gold; cost you pay 2 life; cost you tap self; you win the game ]"
    )
}

test "mistakes in a card name their line" {
  expect complaint("card") == "1: a card needs a name"
  expect complaint("card Imp; card IMP") == "2: there's already a card called IMP"
  expect complaint("card A [ cost 1; cost 2 ]") == "3: this card already has its cost"
  expect complaint("card A [ copies 0 ]") == "2: expected a number of copies, from 1 to 999"
  expect complaint("card A; cost 1").starts_with("2: expected an indent, or card")
  expect complaint("card A [ you draw a card ]").starts_with("2: expected an ability")
}

test "mistakes in an ability name their line" {
  expect complaint("card A [ on play ]") == "2: this line needs an effect indented below it"
  expect complaint("card A [ at dawn [ you tap self ] ]").starts_with("2: expected a known moment")
  expect complaint("card A [ activate [ you tap self ] ]").starts_with("2: `activate` needs")
  expect complaint("card A [ activate [ cost you tap target card ] ]")
    .starts_with("3: a cost can't")
  expect complaint("card A [ always [ you draw a card ] ]").starts_with("3: expected a known trait")
  expect complaint("card A [ on play [ a player wins the game ] ]").starts_with("3: say which one")
  expect complaint("card A [ on play [ you tap self [ x ] ] ]")
    .starts_with("4: this line is indented")
  expect complaint("card A [ on play [ target spell as x; you tap self ] ]")
    == "2: nothing below this line uses the target spell"
}

test "misplaced branches are refused" {
  expect complaint("card A [ on play [ you tap self; else [ you tap self ] ] ]")
    .starts_with("4: `else` goes")
  expect complaint("card A [ on play [ may you tap self; else if [ you tap self ] ] ]")
    .starts_with("4: `else` goes")
  expect complaint("card A [ on play [ if self is tapped ] ]").starts_with("3: this line needs")
  expect complaint("card A [ always [ may you tap self ] ]").starts_with("3: `may` can't")
}

test "loops with no clear meaning are refused" {
  expect complaint("card A [ on play [ repeat 2 [ you tap target card ] ] ]")
    .starts_with("3: a target is chosen")
  expect complaint("card A [ on play [ may each player wins the game ] ]")
    .starts_with("3: `each` can't follow")
  expect complaint("card A [ on play [ each card deals 1 damage to each card ] ]")
    .starts_with("3: one `each card`")
  expect complaint("card A [ on play [ you tap each card as c; you tap c ] ]")
    .starts_with("4: expected a thing")
  expect complaint("card A [ on play [ for you [ you tap self ] ] ]")
    .starts_with("3: expected `for each`")
}

test "a choice needs options to choose among" {
  expect complaint("card A [ on play [ choose 1 [ option [ you tap self ] ] ] ]")
    .starts_with("3: say how many")
  expect complaint("card A [ on play [ choose 1 [ you tap self ] ] ]")
    .starts_with("4: expected `option`")
}

test "typing a keyword is the same as typing its definition" {
  cards = deck_of("""
    card A [ Last Word 2 ]
    card B [ when self dies [ self deals 2 damage to target creature as c; you tap c ] ]
    keyword Last X:thing [ you tap X ]
    keyword Zap N:number [ self deals N damage to target creature as c; Last c ]
    keyword Last Word N:count [ when self dies [ Zap N ] ]
    """).cards
  expect cards[0].rules == cards[1].rules
}

test "keywords that would mislead are refused" {
  expect complaint("keyword zap [ you tap self ]").starts_with("1: a keyword's name")
  expect complaint("keyword Zap It [ you tap self ]").starts_with("1: leave out `it`")
  expect complaint("keyword Destroy X:thing [ you tap X ]").starts_with("1: players would take")
  expect complaint("keyword Zap N:number [ you tap self ]").starts_with("1: the definition has")
  expect complaint("keyword Zap n:number [ you tap self ]").starts_with("1: a parameter is")
  expect complaint("keyword Zap [ you tap self ] keyword ZAP [ you tap self ]")
    .starts_with("3: there's already")
  expect complaint("keyword Zap [ Zap ]").starts_with("2: expected a player or a thing")
  expect complaint("keyword Zap X:thing [ on play [ you tap X ] ]")
    .starts_with("1: a keyword for a whole")
}

test "keywords in the wrong place are refused" {
  start = "keyword Zap X:thing [ X deals 1 damage to target player ] card A ["
  expect complaint("{start} on play [ Zap a creature ] ]").starts_with("5: say which one")
  expect complaint("{start} on play [ Zap each creature ] ]").starts_with("5: Zap has a target")
  expect complaint("{start} on play [ may Zap self ] ]").starts_with("5: a keyword such as Zap")
  expect complaint("{start} always [ Zap self ] ]").starts_with("5: Zap can't go here")
  expect complaint("{start} Zap self ]").starts_with("4: expected an ability")
}

test "a label can't turn a step into a comment" {
  expect complaint("card A [ on play [ you tap target creature as #1; #1 deals 2 damage to you ] ]")
    == "3: a line that starts with `#` is a comment, so choose another label. "
      + "The phrase is `<player> tap|taps <thing>`"
}

test "an unusual line break doesn't hide the lines after it" {
  expect parse("card A\r  on play\r    you draw a card\r") fails outline.Mistake {
    line_number: 1,
    ..,
  }

  expect parse(
    "card A\n  on play\n    # note\u{2028}    you draw a card\n    you win the game"
  ) fails outline.Mistake { line_number: 3, .. }
}

fn is_refused_or_read_as(source: Str, expected: Deck) -> Bool {
  (parse(source) == expected) catch _ { true }
}

test "no step is lost, whatever its label starts with and whatever ends a line" {
  set_time_limit(120s)
  lines = [
    "card A",
    "  on play",
    "    you tap target creature as LABEL",
    "    # note",
    "    LABEL deals 2 damage to you",
  ]
  source = lines.join("\n")
  expected = parse(source)
  for code in 0..0x2100 {
    c = Char.of(u32(code)) else panic("surrogates come later")
    expect (code, is_refused_or_read_as(source.replace("LABEL", "{c}1"), expected)) == (code, true)

    // Any control character but a tab may show as a line break, as Unicode's two separators do.
    if unicode.category(c) is not :control | :line_separator | :paragraph_separator or c == '\t' {
      continue
    }

    for at in 1..lines.size {
      broken = "{lines[..at].join("\n")}{c}{lines[at..].join("\n")}"
      expect (broken, is_refused_or_read_as(broken, expected)) == (broken, true)
    }
  }
}
