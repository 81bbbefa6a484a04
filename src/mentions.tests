fn entity(id: Int, role: effects.Role, noun: Str, is_other: Bool = false) -> Term {
  :entity(Entity { id, role, description: Description { is_other, adjectives: [], noun } })
}

fn names(terms: [Term]) -> Text {
  var context = Context()
  terms.map(term => context.name(term)).join(", ")
}

const creature = entity(0, :target, "creature")

test "a lone thing becomes it, and players don't get in its way" {
  player = entity(1, :target, "player")
  expect names([creature, :you, player, creature, player])
    == "target creature, you, target player, it, that player"
}

test "a second thing rules out it for both" {
  expect names([:this_card, creature, creature, :this_card])
    == "this card, target creature, that creature, this card"
}

test "so does any noun in a phrase" {
  var context = Context()
  _ = context.name(creature)
  context.hear("until end of turn")
  expect context.name(creature) == "it"
  context.hear("a die")
  expect context.name(creature) == "that creature"
  context.hear("the leftmost creature,")
  expect context.name(creature) == "the targeted creature"
}

test "things of one type are told apart by their roles, and then by their order" {
  visitor = entity(1, :trigger, "creature")
  second = entity(2, :target, "creature")
  expect names([visitor, creature, visitor, creature, second, second])
    == "a creature, target creature, the triggering creature, the targeted creature, "
      + "target creature, the second targeted creature"
}

test "an opponent is a player too" {
  player = entity(0, :target, "player")
  expect names([player, entity(1, :trigger, "opponent"), player])
    == "target player, an opponent, the targeted player"
}

test "other is spelled out once it could mean other than something else" {
  others = entity(1, :each, "creature", is_other: true)
  expect names([others]) == "each other creature"
  expect names([creature, others]) == "target creature, each creature other than this card"
}
