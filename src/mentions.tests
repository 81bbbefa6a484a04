fn entity(id: Int, role: effects.Role, noun: Str, is_other: Bool = false) -> Term {
  :entity(Entity { id, role, description: Description { is_other, adjectives: [], noun } })
}

fn names(terms: [Term]) -> Text {
  var context = Context()
  terms.map(term => context.name(term)).join(", ")
}

const creature = entity(0, :target, "creature")

test "a lone thing becomes it, and players don't get in its way" {
  player = entity(1, :target, "player")
  expect names([creature, :you, player, creature, player])
    == "target creature, you, target player, it, that player"
}

test "a second thing rules out it for both" {
  expect names([:this_card, creature, creature, :this_card])
    == "this card, target creature, that creature, this card"
}

test "so does any noun in a phrase" {
  var context = Context()
  _ = context.name(creature)
  context.hear("until end of turn")
  expect context.name(creature) == "it"
  context.hear("a die")
  expect context.name(creature) == "that creature"
  context.hear("the leftmost creature,")
  expect context.name(creature) == "the targeted creature"
}

test "things of one type are told apart by their roles, and then by their order" {
  visitor = entity(1, :trigger, "creature")
  second = entity(2, :target, "creature")
  expect names([visitor, creature, visitor, creature, second, second])
    == "a creature, target creature, the triggering creature, the targeted creature, "
      + "target creature, the second targeted creature"
}

test "an opponent is a player too" {
  player = entity(0, :target, "player")
  expect names([player, entity(1, :trigger, "opponent"), player])
    == "target player, an opponent, the targeted player"
}

test "other is spelled out once it could mean other than something else" {
  others = entity(1, :each, "creature", is_other: true)
  expect names([others]) == "each other creature"
  expect names([creature, others]) == "target creature, each creature other than this card"
}

// Whatever a text may bring up, with each noun that a reader could take to mean it.
table Cue         | nouns: Str {
  first_creature  | "creature"
  second_creature | "creature"
  visitor         | "creature"
  each_creature   | "creature"
  some_thing      | "creature"
  capitalized     | "creature"
  possessive      | "creature"
  target_player   | "player opponent"
  first_opponent  | "player opponent"
  second_opponent | "player opponent"
  each_player     | "player opponent"
  each_opponent   | "player opponent"
  some_player     | "player opponent"
  someone         | "creature player opponent"
  first_artifact  | "artifact"
  second_artifact | "artifact"
  new_artifact    | "artifact"
  each_artifact   | "artifact"
  target_golem    | "artifact creature"
  new_golem       | "artifact creature"
  each_golem      | "artifact creature"
  first_any       | "creature player opponent"
  second_any      | "creature player opponent"
  owner           | "player opponent"
  controller      | "player opponent"
  target_token    | "token"
  each_token      | "token"
  created_token   | "token"
  target_card     | "card"
  new_card        | "card"
  each_card       | "card"
}

// A token may be of any type, and any thing may be a card.
fn Cue.may_be(self, noun: Str) -> Bool {
  @nouns.contains(noun)
    or (@nouns == "token" and noun is not "player" | "opponent")
    or (noun == "card" and @nouns != "player opponent")
}

fn golem(id: Int, role: effects.Role) -> Term {
  description = Description {
    is_other: false,
    adjectives: ["artifact"],
    noun: "creature",
    also_types: ["artifact"],
  }

  :entity(Entity { id, role, description })
}

// The term that the program names, or none for a deck's own words.
fn Cue.term(self) -> Term? {
  match self {
    :first_creature | :second_creature => entity(Int(self), :target, "creature")
    :visitor => entity(Int(self), :trigger, "creature")
    :each_creature => entity(Int(self), :each, "creature")
    :target_player => entity(Int(self), :target, "player")
    :first_opponent | :second_opponent => entity(Int(self), :target, "opponent")
    :each_player => entity(Int(self), :each, "player")
    :each_opponent => entity(Int(self), :each, "opponent")
    :some_thing => Term.parameter("X", :thing)
    :some_player => Term.parameter("P", :player)
    :someone => Term.parameter("A", :anyone)
    :first_artifact | :second_artifact => entity(Int(self), :target, "artifact")
    :new_artifact => entity(Int(self), :trigger, "artifact")
    :each_artifact => entity(Int(self), :each, "artifact")
    :target_golem => golem(Int(self), :target)
    :new_golem => golem(Int(self), :trigger)
    :each_golem => golem(Int(self), :each)
    :first_any | :second_any => entity(Int(self), :target, "target")
    :target_token => entity(Int(self), :target, "token")
    :each_token => entity(Int(self), :each, "token")
    :target_card => entity(Int(self), :target, "card")
    :new_card => entity(Int(self), :trigger, "card")
    :each_card => entity(Int(self), :each, "card")
    :capitalized | :possessive | :owner | :controller | :created_token => none
  }
}

table own_words(cue: Cue) -> Str {
  :capitalized   => "a Creature token"
  :possessive    => "a creature's name"
  :created_token => "a Soldier token"
  :owner         => "the owner's hand"
  :controller    => "the last Controller"
  else           => ""
}

// Whether the text brought it in with this role and noun. An opponent is a player too, and an
// artifact creature is an artifact.
fn Cue.was_called(self, role: effects.Role, noun: Str) -> Bool {
  some(:entity(own)) = @term() else return false
  own.role == role
    and (own.description.noun == noun
      or (own.description.noun, noun) == ("opponent", "player")
      or (@name.ends_with("golem") and noun == "artifact"))
}

// What a reader could take the words for, after all that was said. None if they don't look back.
fn readings(words: Str, said: [Cue]) -> List<Cue>? {
  known = Set.of(said).keys()
  targets = known.filter(cue => cue.term() is some(:entity(own)) and own.role == :target)
  match words.words().list() {
    ["that", "target"] => targets
    ["the", ordinal, "target"] => {
      position =
        ["first", "second", "third", "fourth"].find(ordinal) else panic("no cue is the {ordinal}")
      if targets.get(position) is some(cue) { [cue] } else { [] }
    }
    ["that", noun] => {
      fitting = said.filter(cue => cue.may_be(noun))

      // A loop's own is the one at hand, until another comes up.
      if fitting.last() is some(last) and last.was_called(:each, noun) { return [last] }
      Set.of(fitting).keys()
    }
    ["the", noun, "in", "question"] =>
      known.filter(cue => cue.name.replace("golem", "creature") == "each_{noun}")
    ["the", "triggering", noun] => known.filter(cue => cue.was_called(:trigger, noun))
    ["the", "targeted", noun] => known.filter(cue => cue.was_called(:target, noun))
    ["the", ordinal, role, noun] if role is "targeted" | "triggering" => {
      position = ["first", "second", "third"].find(ordinal) else panic("no cue is the {ordinal}")
      peers = known.filter(
        cue => cue.was_called(if role == "targeted" { :target } else { :trigger }, noun)
      )
      if peers.get(position) is some(cue) { [cue] } else { [] }
    }
    else => none
  }
}

// Tries every way for the text to go on, and returns how many names looked back.
fn check_names(context: Context, choices: [Cue], said: [Cue], length: Int) -> Int {
  if said.size == length { return 0 }
  var checked = 0
  for cue in choices {
    var next = copy context
    if cue.term() is some(term) {
      words = next.name(term)
      if readings(words, said) is some(cues) {
        expect (said, words, cues) == (said, words, [cue])
        checked += 1
      }
    } else {
      next.hear(own_words(cue))
    }

    checked += check_names(next, choices, said + [cue], length)
  }

  checked
}

test "a name that looks back can only be read as the one that it's for" {
  set_time_limit(120s)
  choices: List<Cue> = [
    :first_creature,
    :second_creature,
    :visitor,
    :each_creature,
    :some_thing,
    :capitalized,
    :possessive,
    :target_player,
    :first_opponent,
    :second_opponent,
    :each_player,
    :each_opponent,
    :some_player,
    :someone,
  ]
  expect check_names(Context(), choices, [], 5) > 50_000
}

test "so can one among artifacts, creatures and artifact creatures" {
  set_time_limit(120s)
  choices =
    Cue.all.filter(cue => cue.nouns.contains("artifact") or cue is :first_creature | :visitor)
  expect check_names(Context(), choices, [], 5) > 10_000
}

test "so can one among targets that may be anything" {
  set_time_limit(120s)
  choices: List<Cue> = [
    :first_any,
    :second_any,
    :first_creature,
    :second_creature,
    :visitor,
    :each_creature,
    :target_player,
    :first_opponent,
    :each_opponent,
    :someone,
  ]
  expect check_names(Context(), choices, [], 5) > 10_000
}

test "so can one among players, owners and controllers" {
  set_time_limit(120s)
  choices = Cue.all.filter(cue => cue.nouns == "player opponent" or cue is :first_any)
  expect check_names(Context(), choices, [], 5) > 10_000
}

test "so can one among tokens, cards and other things" {
  set_time_limit(120s)
  others: List<Cue> = [:first_creature, :each_creature, :target_golem, :first_any]
  choices = Cue.all.filter(cue => cue.nouns is "token" | "card") + others
  expect check_names(Context(), choices, [], 5) > 10_000
}
