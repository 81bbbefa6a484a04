import ./helpers { deck_of }

const defined = """
  keyword Elusive [ always [ self can't be blocked ] ]
  keyword Salvage N:number [ when self dies [ you draw N cards ] ]
  keyword Hunter [ when self attacks [ you tap target creature with Elusive ] ]
  keyword Tutor N:number [ always [ each token has Salvage N; each token has Hunter ] ]
  keyword Train X:thing [ X gains Tutor 2 until end of turn ]
  """

fn dealings(abilities: Str) -> Text {
  parsed = deck_of("{defined} card A [ {abilities} ]")
  of_card(parsed.cards[0], parsed.keywords)
    .map(naming => {
      numbers = naming.arguments.filter_map(term => if term is :number(n) { " {n}" } else { none })
      "{naming.relation} {naming.name}{numbers.join("")}"
    })
    .sorted()
    .join(", ")
}

test "giving and asking count through the keywords that a card has or gives" {
  expect dealings("Hunter") == "asks Elusive, has Hunter"
  expect dealings("Tutor 3") == "asks Elusive, gives Hunter, gives Salvage 3, has Tutor 3"
  expect dealings("on play [ Train self ]")
    == "asks Elusive, gives Hunter, gives Salvage 2, gives Tutor 2, has Train"
}

test "asking about a keyword doesn't do what that keyword does" {
  expect dealings("on play [ you tap a token with Tutor; self loses Hunter until end of turn ]")
    == "asks Hunter, asks Tutor"
}

test "a keyword is found wherever it is in an ability" {
  (step, expected) = each(
    ("self gains Elusive until end of turn", "gives Elusive"),
    ("self loses Elusive until end of turn", "asks Elusive"),
    ("you tap a token without Elusive", "asks Elusive"),
  )
  ability = each(
    "activate [ cost STEP; you win the game ]",
    "on play [ may STEP ]",
    "on play [ may you tap self [ STEP ] ]",
    "on play [ may you tap self; else [ STEP ] ]",
    "on play [ repeat 2 [ STEP ] ]",
    "on play [ choose 1 [ option [ you win the game ] option [ STEP ] ] ]",
  )
  expect dealings("on play [ you win the game ] {ability.replace("STEP", step)}") == expected
}

test "so is one in a trigger, a condition or a loop's heading" {
  heading = each("if self has Elusive", "for each token with Elusive")
  expect dealings("when a token with Salvage dies [ {heading} [ you win the game ] ]")
    == "asks Elusive, asks Salvage"
}
