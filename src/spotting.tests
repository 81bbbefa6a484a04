import ./helpers { deck_of }

// The keyword for each step of the ability, or "-" for a step that has none.
fn spotted(definitions: Str, steps: Str, opening: Str = "on play") -> Text {
  parsed = deck_of("{definitions} card A [ {opening} [ {steps} ] ]")
  ability = parsed.cards[0].rules[0].ability
  if keyword_for(ability, parsed.keywords) is some(use) { return "all {use.keyword.name}" }
  shorten(ability.effects, parsed.keywords, ability.terms())
    .map(step => if step is :keyword(use) { use.keyword.name } else { "-" })
    .join(" ")
}

const drain = "keyword Drain N:number [ target opponent loses N life; you gain N life ]"

test "a keyword is found among other steps" {
  expect spotted(drain, "you tap self; target opponent loses 2 life; you gain 2 life; you tap self")
    == "- Drain -"
}

test "a near miss isn't a match" {
  steps = each(
    "target opponent loses 2 life",
    "target opponent loses 2 life; you gain 3 life",
    "target opponent loses 2 life; you gain 2 gold",
    "target player loses 2 life; you gain 2 life",
    "each opponent loses 2 life; you gain 2 life",
    "you gain 2 life; target opponent loses 2 life",
    "target opponent loses 2 life; you tap self; you gain 2 life",
    "target opponent loses 2 life; may you gain 2 life",
  )
  expect not spotted(drain, steps).contains("Drain")
}

test "a keyword never hides a target that the card uses elsewhere" {
  expect spotted(drain, "target opponent as o loses 2 life; you gain 2 life; o discards a card")
    == "- - -"
  expect spotted(drain, "target opponent as o discards a card; o loses 2 life; you gain 2 life")
    == "- - -"
}

test "one target isn't two, and two aren't one" {
  twins = "keyword Twins [ you tap target card; you banish target card ]"
  single = "keyword Single [ you tap target card as c; you banish c ]"
  mixed = "keyword Mixed X:thing [ you tap X; you banish target card ]"
  expect spotted(each(twins, mixed), "you tap target card as c; you banish c") == "- -"
  expect spotted(single, "you tap target card; you banish target card") == "- -"
}

test "a creature, said twice, isn't one argument" {
  expect spotted(
    "keyword Purge X:thing [ you tap X; you banish X ]",
    "you tap a creature; you banish a creature",
  ) == "- -"
}

test "a keyword for an ability needs the same trigger or costs" {
  salvage = "keyword Salvage [ when self dies [ you draw a card ] ]"
  expect spotted(salvage, "you draw a card", "when self dies") == "all Salvage"
  expect spotted(salvage, "you draw a card", each("when self enters", "on play")) == "-"
  expect spotted(salvage, "you draw a card; you tap self", "when self dies") == "- -"

  study = "keyword Study N:number [ activate [ cost you pay N gold; cost you tap self; you draw a card ] ]"
  expect spotted(study, "cost you tap self; cost you pay 2 gold; you draw a card", "activate")
    == "all Study"
  expect spotted(study, "cost you pay 2 gold; you draw a card", "activate") == "-"
}

test "the longest keyword wins, then the most specific, then the first in the alphabet" {
  short = "keyword Air N:number [ you draw N cards ]"
  long = "keyword Loot [ you draw a card; you discard a card ]"
  expect spotted("{short} {long}", "you draw a card; you discard a card") == "Loot"
  expect spotted(
    "{short} keyword Zip [ you draw a card ] keyword Peek [ you draw a card ]",
    "you draw a card",
  ) == "Peek"
}

test "a keyword is found wherever its arguments put its costs" {
  buy = "keyword Buy N:number R:resource [ activate [ cost you pay N R; cost you pay 2 gold; you tap self ] ]"
  price = "{each(1, 2, 3)} {each("energy", "gold", "life")}"
  expect spotted(buy, "cost you pay {price}; cost you pay 2 gold; you tap self", "activate")
    == "all Buy"
}

// "N0:number N1:number …", and the costs that pay each of them in a resource of its own.
fn price_list(size: Int) -> (Text, Text) {
  names = List.filled_by(size, at => "m{at}").join(" ")
  parameters = List.filled_by(size, at => "N{at}:number").join(" ")
  costs = List.filled_by(size, at => "cost you pay N{at} m{at}; ").join("")
  (
    "words resource {names}; keyword Price {parameters} [ activate [ {costs} you tap self ] ]",
    costs,
  )
}

test "a keyword with eight prices is found in good time" {
  (definition, costs) = price_list(8)
  expect spotted(definition, "{costs.replace("N", "")} you tap self", "activate") == "all Price"
}

type Amount = Int where 0 <= it <= 11
type Resource = life | energy | gold

// One cost of a keyword. Its amount and its resource may each be a parameter, which others share.
data Price { amount: Amount, is_amount_open: Bool, resource: Resource, is_resource_open: Bool }

test "a keyword is found whatever its costs are, and a card that misses by one is passed over" (
  prices: [Price; 12],
  last: Amount,
) {
  var parameters = Set<Text>(), defined = "", typed = ""
  for Price { amount, is_amount_open, resource, is_resource_open } in prices[..=last] {
    if is_amount_open { parameters.add("N{amount}:number") }
    if is_resource_open { parameters.add("R{resource}:resource") }
    defined += "cost you pay {if is_amount_open { "N" } else { "" }}{amount} "
    defined += "{if is_resource_open { "R" } else { "" }}{resource}; "

    // The arguments are chosen so that the card's costs sort differently from the definition's.
    typed += "cost you pay {if is_amount_open { 11 - amount } else { amount }} "
    typed += "{Resource.all[if is_resource_open { 2 - Int(resource) } else { Int(resource) }]}; "
  }

  definition = "keyword Price {parameters.keys().join(" ")} "
    + "[ activate [ {defined} cost you pay 20 points; you tap self ] ]"
  expect spotted(definition, "{typed} cost you pay 20 points; you tap self", "activate")
    == "all Price"
  expect spotted(definition, "{typed} cost you pay 21 points; you tap self", "activate") == "-"
}
