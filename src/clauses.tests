fn read_line(line: Str, kind: PhraseKind = :action, declarations: Str = "") -> Clause {
  var known = vocabulary.standard()
  known.learn(outline.parse(declarations))
  entries = outline.parse(line)
  var scope = Scope {}
  Reader { vocabulary: known, entry: entries[0] }.clause(edit scope, kind)
}

fn mistake_in_line(line: Str, declarations: Str = "") -> Text {
  _ = read_line(line, :action, declarations) catch mistake { return mistake.message }
  "accepted"
}

test "a line fills a phrase's slots" {
  expect read_line("self deals 2 damage to you").terms() == [Term.this_card, :number(2), :you]
  expect read_line("you gain control of self").objects == [Term.this_card]
}

test "different spellings of a clause are the same clause" {
  expect read_line(each("you draw a card", "you draws one cards")) == read_line("you draw 1 card")
  expect read_line("self gets +02/-0 until end of turn")
    == read_line("self gets +2/+0 until end of turn")
  expect read_line("you tap target tapped other enemy enemy creature as x")
    == read_line("you tap target other enemy tapped creature")
}

test "only a trigger remembers which creature `a creature` was" {
  expect read_line("a creature dies", :event).subject is :entity(Entity { role: :trigger, .. })
  expect read_line("you sacrifice another creature").objects
    is [:any(Description { is_other: true, .. })]
}

test "a mistake is explained by the phrase that came closest" {
  expect mistake_in_line("you gain 2 health")
    == "expected a word that's listed by `words resource`, but found `health`. "
      + "The phrase is `<player> gain|gains <number> <resource>`"
  expect mistake_in_line("you gain control of target player")
    .starts_with("expected a thing, but found a player")
  expect mistake_in_line("self draws a card").starts_with("the subject has to be a player")
  expect mistake_in_line("you dance").starts_with("expected a known action (banish, create, ")
  expect mistake_in_line("you tap it").starts_with("expected a thing, such as")
  expect mistake_in_line("you draw -1 cards").starts_with("expected a whole number")
  expect mistake_in_line("you draw 2 cards twice").starts_with("expected the end of the line")
  expect mistake_in_line("target player reveals your hand").starts_with("expected `their`")
  expect mistake_in_line("you tap target creature as self").starts_with("`self` already means")
  expect mistake_in_line("each other player wins the game").starts_with("`other` means")
}

test "a line that fits two phrases is refused" {
  expect mistake_in_line("you draw a card", "action <player> draw a card")
    .starts_with("this line fits both")
}

// Words of each sort, with the noun that each can be and whether it can come before one.
table Word | noun: Str? | can_lead: Bool {
  other    | none       | true
  tapped   | none       | true
  artifact | "artifact" | true
  goblin   | "goblin"   | true
  goblins  | "goblin"   | false
  creature | "creature" | false
  dies     | none       | false
}

// Every run of up to this many words, with no `other` straight after another.
fn runs(size: Int) -> List<List<Word>> {
  var found: List<List<Word>> = [[]]
  if size == 0 { return found }
  for rest in runs(size - 1) {
    for word in Word.all {
      if word != :other or rest.first() != Word.other { found.push([word] + rest) }
    }
  }

  found
}

test "a description is the longest start of the words that's adjectives and then a type" {
  var known = vocabulary.standard()
  known.learn(outline.parse("words type goblin|goblins\nwords adjective artifact goblin"))
  determiner = each("target", "each", "a")
  for run in runs(4) {
    line = "{determiner} {run.map(word => "{word.name}").join(" ")}"
    entries = outline.parse(line)
    var reader = Reader { vocabulary: known, entry: entries[0] }, scope = Scope {}
    end = List
        .filled_by(run.size, at => at)
        .last_where(at => run[at].noun is not none and run[..at].all(word => word.can_lead)) else {
      expect reader.term(edit scope, :thing) fails Mistake { .. }
      continue
    }

    :entity(Entity { description, .. }) | :any(description) =
      reader.term(edit scope, :thing) else panic("{line} describes something")
    adjectives = Set.of(run[..end].filter(word => word != :other).map(word => "{word.name}"))
    expect (line, reader.at) == (line, end + 2)
    expect description.noun == run[end].noun and Set.of(description.adjectives) == adjectives
    expect description.is_other == run[..end].has(:other)
  }
}
