// What it means for a keyword's whole definition to match, for the claims in spotting.stet,
// and where `any target` may go, for those in clauses.stet.
// This calls none of the code that it judges, so keep it apart from keywords.stet and effects.stet.
import ./effects { Ability, Clause, Effect, Opening, Term }
import ./keywords { Use }
import ./vocabulary { Part, Slot }

// What a term of the definition means in this use.
pub spec fn meant_term(use: Use, term: Term) -> Term {
  if use.keyword.parameters.find(term) is some(at) { return use.arguments.get(at) else term }
  match term {
    :entity(entity) if use.keyword.locals.find(entity) is some(at) => use.locals.get(at) else term
    else => term
  }
}

pub spec fn meant_clause(use: Use, clause: Clause) -> Clause {
  Clause {
    phrase: clause.phrase,
    subject: meant_term(use, clause.subject),
    objects: clause.objects.map(term => meant_term(use, term)),
  }
}

pub spec fn means_effect(use: Use, defined: Effect, actual: Effect) -> Bool {
  match defined {
    :clause(clause) => actual is :clause(own) and own == meant_clause(use, clause)
    :branch(test, yes, no) => actual is :branch(own, own_yes, own_no)
      and own == meant_clause(use, test)
      and means_block(use, yes, own_yes)
      and means_block(use, no, own_no)
    :repeat(over, body) => actual is :repeat(own, own_body)
      and own == meant_term(use, over)
      and means_block(use, body, own_body)
    :choice(count, options) => actual is :choice(own, own_options)
      and own == count
      and own_options.size == options.size
      and every at in 0..options.size { means_block(use, options[at], own_options[at]) }
  }
}

// The effects are the definition's, one for one and in order, with nothing left over.
pub spec fn means_block(use: Use, defined: [Effect], actual: [Effect]) -> Bool {
  defined.size == actual.size
    and every at in 0..defined.size { means_effect(use, defined[at], actual[at]) }
}

// Costs are paid together, so they may come in any order.
pub spec fn means_opening(use: Use, defined: Opening, actual: Opening) -> Bool {
  match defined {
    :on_play | :always | :at(_) => actual == defined
    :when(event) => actual is :when(own) and own == meant_clause(use, event)
    :activate(costs) =>
      actual is :activate(own) and is_permutation(own, costs.map(cost => meant_clause(use, cost)))
  }
}

pub spec fn means_ability(use: Use, ability: Ability) -> Bool {
  means_opening(use, use.keyword.opening else Opening.on_play, ability.opening)
    and means_block(use, use.keyword.effects, ability.effects)
}

// Whether the term may turn out to be a player or a thing: `any target`, or a parameter for it.
pub spec fn may_be_either(term: Term) -> Bool {
  term is :parameter(_, :anyone)
    or (term is :entity(entity) and entity.description.noun == "target")
}

// Whatever may be either is in a slot for anyone.
pub spec fn has_room(term: Term, slot: Slot) -> Bool {
  if may_be_either(term) { slot == :anyone }
}

pub spec fn slots_in(parts: [Part]) -> [Slot] {
  parts.filter_map(part => if part is :slot(slot) { slot } else { none })
}

pub spec fn all_have_room(terms: [Term], slots: [Slot]) -> Bool {
  terms.size == slots.size and every at in 0..terms.size { has_room(terms[at], slots[at]) }
}

// Whether a keyword can be printed with this argument in the slot. "A creature" never can, since
// each mention of it may be a different creature.
pub spec fn suits(argument: Term, slot: Slot) -> Bool {
  match argument {
    :you => slot is :player | :anyone
    :this_card => slot is :thing | :anyone
    :entity(entity) if entity.description.noun is "player" | "opponent" => slot is :player | :anyone
    :entity(entity) if entity.description.noun == "target" => slot is :anyone
    :entity(_) => slot is :thing | :anyone
    :any(_) => false
    :number(_) => slot is :number | :count
    :bonus(_) => slot is :bonus
    :word(list, _) => slot is :word(wanted) and wanted == list
    :parameter(_, _) => true  // Only a keyword's definition has one.
  }
}

pub spec fn has_right_arguments(use: Use) -> Bool {
  parameters = use.keyword.parameters
  use.arguments.size == parameters.size and every at in 0..parameters.size {
    if parameters[at] is :parameter(_, slot) { suits(use.arguments[at], slot) }
  }
}

// Each target or other entity that the keyword hides is just what the definition describes. It's
// neither an argument nor another hidden one, since a player would take those to be chosen apart.
pub spec fn has_right_locals(use: Use) -> Bool {
  defined = use.keyword.locals
  use.locals.size == defined.size and every at in 0..defined.size {
    use.locals[at] is :entity(entity)
      and entity.role == defined[at].role
      and entity.description == defined[at].description
      and not use.arguments.has(use.locals[at])
      and not use.locals[..at].has(use.locals[at])
  }
}

pub spec fn uses_in_clause(term: Term, clause: Clause) -> Int {
  (if clause.subject == term { 1 } else { 0 }) + clause.objects.count(object => object == term)
}

pub spec fn uses_in_effect(term: Term, effect: Effect) -> Int {
  match effect {
    :clause(clause) => uses_in_clause(term, clause)
    :branch(test, yes, no) => uses_in_clause(term, test) + uses_in(term, yes) + uses_in(term, no)
    :repeat(over, body) => (if over == term { 1 } else { 0 }) + uses_in(term, body)
    :choice(_, options) => options.sum(option => uses_in(term, option))
  }
}

// How many times the effects use the term, at any depth.
pub spec fn uses_in(term: Term, block: [Effect]) -> Int {
  block.sum(effect => uses_in_effect(term, effect))
}

pub spec fn uses_in_ability(term: Term, ability: Ability) -> Int {
  uses_in(term, ability.effects) + match ability.opening {
    :on_play | :always | :at(_) => 0
    :when(event) => uses_in_clause(term, event)
    :activate(costs) => costs.sum(cost => uses_in_clause(term, cost))
  }
}

// The keyword can be printed in place of these effects. `whole` has each use of a term in the
// ability, and none of the uses of a hidden one is outside the effects.
pub spec fn stands_for_effects(use: Use, part: [Effect], whole: [Term]) -> Bool {
  use.keyword.opening is none
    and means_block(use, use.keyword.effects, part)
    and has_right_arguments(use)
    and has_right_locals(use)
    and every local in use.locals { uses_in(local, part) == whole.count(term => term == local) }
}

// The keyword can be printed in place of the ability, trigger or costs and all.
pub spec fn stands_for_ability(use: Use, ability: Ability) -> Bool {
  use.keyword.opening is not none
    and means_ability(use, ability)
    and has_right_arguments(use)
    and has_right_locals(use)
}
