// Finds where keywords apply. A quick guess proposes a keyword's arguments, and the keyword is
// only used if its definition, filled in with those, is exactly what the card says.
import ./effects { Ability, Effect, Opening, Term, terms_in }
import ./keywords { Keyword, Use }

pub type Step = effect(Effect) | keyword(Use)

// What a step stands for.
pub fn Step.effects(self) -> List<Effect> {
  match self {
    :effect(effect) => [effect]
    :keyword(use) => use.effects()
  }
}

// Lines the card's terms up with the definition's, and takes the one opposite each blank.
fn guess(keyword: Frozen<Keyword>, terms: [Term]) -> Use? {
  pattern = keyword.terms()
  if pattern.size != terms.size { return none }
  Use {
    keyword,
    arguments: keyword.parameters.map(parameter => terms[position(parameter, pattern)]),
    locals: keyword.locals.map(local => terms[position(:entity(local), pattern)]),
  }
}

fn position(blank: Term, pattern: [Term]) -> Int {
  pattern.find(blank) else panic("a definition uses all of its parameters and locals")
}

// Whether a player could rebuild these terms from the keyword's name and arguments alone.
// `part` has the terms that it would replace, and `whole` has all of the ability's.
fn is_faithful(use: Use, part: [Term], whole: [Term]) -> Bool {
  // "A creature" can't be an argument, since each mention of it may be a different creature.
  for at, argument in use.arguments {
    if argument is :any(_) or not argument.fits(use.keyword.parameters[at].kind()) { return false }
  }

  // The keyword hides its own targets, so nothing else may refer to them.
  for at, local in use.locals {
    :entity(entity) = local else return false
    defined = use.keyword.locals[at]
    if entity.role != defined.role or entity.description != defined.description { return false }
    if use.arguments.has(local) or use.locals[..at].has(local) { return false }
    if not local.is_confined_to(part, whole) { return false }
  }

  true
}

// The longest definition wins, and then the most specific. The order of the file never decides.
fn preference(use: Use) -> (Int, Int, Text) {
  (-use.keyword.effects.size, use.keyword.parameters.size, use.keyword.name)
}

// The keyword's use for the effects at the start of the block, if it has one.
fn match_start(keyword: Frozen<Keyword>, block: [Effect], whole: [Term]) -> Use? {
  claim if result is some(use) { stands_for_start(use, block, whole) }

  size = keyword.effects.size
  if keyword.opening is not none or size > block.size { return none }
  part = terms_in(block[..size])
  use = try guess(keyword, part)
  if is_faithful(use, part, whole) and use.effects() == block[..size] { use } else { none }
}

spec fn stands_for_start(use: Use, block: [Effect], whole: [Term]) -> Bool {
  size = use.keyword.effects.size
  use.keyword.opening is none
    and size <= block.size
    and use.effects() == block[..size]
    and is_faithful(use, terms_in(block[..size]), whole)
}

spec fn hides_nothing_shared(step: Step, whole: [Term]) -> Bool {
  :keyword(use) = step else return true
  every local in use.locals { local.is_confined_to(terms_in(use.effects()), whole) }
}

// Puts keywords in place of runs of effects, from first to last. It doesn't look inside a nested
// effect that no keyword covers.
pub fn shorten(block: [Effect], defined: [Frozen<Keyword>], whole: [Term]) -> List<Step> {
  // Spelling the keywords out again gives back exactly the effects, in order.
  claim result.flat_map(step => step.effects()) == block

  // No keyword swallows a target that the rest of the ability still needs to name.
  claim every step in result { hides_nothing_shared(step, whole) }

  var steps = List<Step>(), at = 0
  while at < block.size {
    invariant 0 <= at <= block.size and steps.flat_map(step => step.effects()) == block[..at]
    invariant every step in steps { hides_nothing_shared(step, whole) }

    uses = defined.filter_map(keyword => match_start(keyword, block[at..], whole))
    if uses.min_by(preference) is some(use) {
      steps.push(:keyword(use))
      at += use.keyword.effects.size
    } else {
      steps.push(:effect(block[at]))
      at += 1
    }
  }

  steps
}

// Costs are sorted after a keyword is filled in, so an argument may have moved to any of them.
fn guesses_among_costs(first: Use, opening: Opening) -> List<Use> {
  var uses: List<Use> = [first]
  if first.keyword.opening is not some(:activate(_)) { return uses }
  cost_terms = opening.terms()
  for at, argument in first.arguments {
    if not cost_terms.has(argument) { continue }
    kind = first.keyword.parameters[at].kind()
    candidates = Set.of(cost_terms.filter(term => term.fits(kind))).keys()
    uses = uses.flat_map(use => candidates.map(term => use.with_argument(at, term)))
  }

  uses
}

fn match_ability(keyword: Frozen<Keyword>, ability: Ability, terms: [Term]) -> Use? {
  if keyword.opening is none { return none }
  uses = guesses_among_costs(try guess(keyword, terms), ability.opening)
  uses.first_where(use => is_faithful(use, terms, terms) and use.ability() == ability)
}

// The keyword that stands for this whole ability, with its trigger or costs, if there's one.
pub fn keyword_for(ability: Ability, defined: [Frozen<Keyword>]) -> Use? {
  claim if result is some(use) { use.ability() == ability }

  terms = ability.terms()
  defined.filter_map(keyword => match_ability(keyword, ability, terms)).min_by(preference)
}
