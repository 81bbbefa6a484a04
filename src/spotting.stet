// Finds where keywords apply. A quick guess proposes a keyword's arguments, and the keyword is
// only used if its definition, filled in with those, is exactly what the card says.
import ./effects { Ability, Clause, Effect, Term, terms_in }
import ./keywords { Keyword, Use }
import ./matching

pub type Step = effect(Effect) | keyword(Use)

spec fn has_all_blanks(use: Use) -> Bool {
  use.arguments.size == use.keyword.parameters.size and use.locals.size == use.keyword.locals.size
}

// A definition's terms, each opposite one of the card's.
data Lineup { pattern: List<Term>, terms: List<Term> }

// Takes the term opposite each blank.
fn guess(keyword: Frozen<Keyword>, lineup: Lineup) -> Use? {
  Lineup { pattern, terms } = lineup
  if pattern.size != terms.size { return none }
  Use {
    keyword,
    arguments: keyword.parameters.map(parameter => terms[position(parameter, pattern)]),
    locals: keyword.locals.map(local => terms[position(:entity(local), pattern)]),
  }
}

fn position(blank: Term, pattern: [Term]) -> Int {
  pattern.find(blank) else panic("a definition uses all of its parameters and locals")
}

// Whether a player could rebuild these terms from the keyword's name and arguments alone.
// `part` has the terms that it would replace, and `whole` has all of the ability's.
fn is_faithful(use: Use, part: [Term], whole: [Term]) -> Bool {
  proved require has_all_blanks(use)
  claim if result {
    matching.has_right_arguments(use) and matching.has_right_locals(use)
  }

  claim if result {
    every local in use.locals {
      part.count(term => term == local) == whole.count(term => term == local)
    }
  }

  // "A creature" can't be an argument, since each mention of it may be a different creature.
  for at, argument in use.arguments {
    if argument is :any(_) or not argument.fits(use.keyword.parameters[at].kind()) { return false }
  }

  // The keyword hides its own targets, so nothing else may refer to them.
  for at, local in use.locals {
    :entity(entity) = local else return false
    defined = use.keyword.locals[at]
    if entity.role != defined.role or entity.description != defined.description { return false }
    if use.arguments.has(local) or use.locals[..at].has(local) { return false }
    if not local.is_confined_to(part, whole) { return false }
  }

  true
}

// The longest definition wins, and then the most specific. The order of the file never decides.
fn preference(use: Use) -> (Int, Int, Text) {
  (-use.keyword.effects.size, use.keyword.parameters.size, use.keyword.name)
}

// The keyword's use for the effects at the start of the block, if it has one.
fn match_start(keyword: Frozen<Keyword>, block: [Effect], whole: [Term]) -> Use? {
  claim if result is some(use) {
    use.keyword == keyword
      and keyword.effects.size <= block.size
      and matching.stands_for_effects(use, block[..keyword.effects.size], whole)
  }

  size = keyword.effects.size
  if keyword.opening is not none or size > block.size { return none }
  part = terms_in(block[..size])
  use = try guess(keyword, Lineup { pattern: keyword.terms(), terms: part })
  if is_faithful(use, part, whole) and use.effects() == block[..size] { use } else { none }
}

// The steps cover the block from first to last. Each is the next effect as it stands, or one of the
// deck's keywords that stands for the next few.
spec fn covers(steps: [Step], block: [Effect], defined: [Frozen<Keyword>], whole: [Term]) -> Bool {
  last = steps.last() else return block.is_empty()
  start = block.size - if last is :keyword(use) { use.keyword.effects.size } else { 1 }
  start >= 0 and covers(steps[..steps.size - 1], block[..start], defined, whole) and match last {
    :effect(effect) => effect == block[start]
    :keyword(use) =>
      defined.has(use.keyword) and matching.stands_for_effects(use, block[start..], whole)
  }
}

// Puts keywords in place of runs of effects, from first to last. It doesn't look inside a nested
// effect that no keyword covers.
pub fn shorten(block: [Effect], defined: [Frozen<Keyword>], whole: [Term]) -> List<Step> {
  claim covers(result, block, defined, whole)

  var steps = List<Step>(), at = 0
  while at < block.size {
    // Each round adds one step, and moves past exactly the effects that it stands for.
    invariant 0 <= at <= block.size and covers(steps, block[..at], defined, whole)

    uses = defined.filter_map(keyword => match_start(keyword, block[at..], whole))
    if uses.min_by(preference) is some(use) {
      steps.push(:keyword(use))
      at += use.keyword.effects.size
    } else {
      steps.push(:effect(block[at]))
      at += 1
    }
  }

  steps
}

// Puts a card's cost opposite a definition's, unless they differ or a blank would get two values.
fn Lineup.with_cost(self, defined: Clause, cost: Clause) -> Lineup? {
  if defined.phrase != cost.phrase { return none }
  (pattern, terms) = (@pattern + defined.terms(), @terms + cost.terms())
  for at in @pattern.size..pattern.size {
    term = pattern[at]
    expected = if term is :parameter(_, _) { terms[position(term, pattern)] } else { term }
    if terms[at] != expected { return none }
  }

  Lineup { pattern, terms }
}

// Costs are sorted after a keyword is filled in, so each may have moved to any of the card's.
fn Lineup.with_costs(self, defined: [Clause], costs: [Clause]) -> Lineup? {
  // The one with the fewest places to go is paired first, so that a dead end shows at once.
  next = defined.find_min_by(own => costs.count(cost => @with_cost(own, cost) is not none))
    else return self
  others = defined[..next] + defined[next + 1..]
  for at, cost in costs {
    if costs[..at].has(cost) { continue }
    longer = @with_cost(defined[next], cost) else continue
    if longer.with_costs(others, costs[..at] + costs[at + 1..]) is some(whole) { return whole }
  }

  none
}

fn line_up(keyword: Keyword, ability: Ability) -> Lineup? {
  (some(:activate(defined)), :activate(costs)) = (keyword.opening, ability.opening)
    else return Lineup { pattern: keyword.terms(), terms: ability.terms() }
  (pattern, terms) = (terms_in(keyword.effects), terms_in(ability.effects))
  if pattern.size != terms.size or defined.size != costs.size { return none }
  Lineup { pattern, terms }.with_costs(defined, costs)
}

fn match_ability(keyword: Frozen<Keyword>, ability: Ability, terms: [Term]) -> Use? {
  claim if result is some(use) {
    use.keyword == keyword and matching.stands_for_ability(use, ability)
  }

  if keyword.opening is none { return none }
  use = try guess(keyword, try line_up(keyword.value, ability))
  if is_faithful(use, terms, terms) and use.ability() == ability { use } else { none }
}

// The keyword that stands for this whole ability, with its trigger or costs, if there's one.
pub fn keyword_for(ability: Ability, defined: [Frozen<Keyword>]) -> Use? {
  claim if result is some(use) {
    defined.has(use.keyword) and matching.stands_for_ability(use, ability)
  }

  terms = ability.terms()
  defined.filter_map(keyword => match_ability(keyword, ability, terms)).min_by(preference)
}

// How many traits, from the first, are the longest run that's a keyword's whole `always`.
fn longest_run(traits: [Effect], defined: [Frozen<Keyword>]) -> Int? {
  sizes = defined.filter_map(keyword => {
    size = keyword.effects.size
    if keyword.opening is not some(:always) or size > traits.size { return none }
    run = Ability { opening: :always, effects: copy traits[..size] }
    match_ability(keyword, run, run.terms()).map(_ => size)
  })

  sizes.max()
}

// Gives each run of traits that's a keyword an `always` of its own, and so too the traits between
// those. An `always` with a target stays whole, since its traits may share that.
pub fn split(take ability: Ability, defined: [Frozen<Keyword>]) -> List<Ability> {
  // No trait is lost or reordered, and none changes when it applies.
  claim result.flat_map(part => part.effects) == ability.effects
  claim every part in result { part.opening == ability.opening }

  if ability.opening is not :always or ability.terms().any(term => term.has_role(:target)) {
    return [ability]
  }

  traits = ability.effects
  var parts = List<Ability>(), start = 0, at = 0
  while at < traits.size {
    invariant 0 <= start <= at <= traits.size
    invariant parts.flat_map(part => part.effects) == traits[..start]

    size = longest_run(traits[at..], defined) else {
      at += 1
      continue
    }

    if start < at {
      parts.push(Ability { opening: :always, effects: traits[start..at] })
    }

    parts.push(Ability { opening: :always, effects: traits[at..at + size] })
    at += size
    start = at
  }

  if start < at {
    parts.push(Ability { opening: :always, effects: traits[start..] })
  }

  parts
}
