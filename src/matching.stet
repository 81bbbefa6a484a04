// What it means for a keyword's whole definition to match, for the claims in spotting.stet.
// This calls none of the code that it judges, so keep it apart from keywords.stet and effects.stet.
import ./effects { Ability, Clause, Effect, Opening, Term }
import ./keywords { Use }

// What a term of the definition means in this use.
pub spec fn meant_term(use: Use, term: Term) -> Term {
  if use.keyword.parameters.find(term) is some(at) { return use.arguments.get(at) else term }
  match term {
    :entity(entity) if use.keyword.locals.find(entity) is some(at) => use.locals.get(at) else term
    else => term
  }
}

pub spec fn meant_clause(use: Use, clause: Clause) -> Clause {
  Clause {
    phrase: clause.phrase,
    subject: meant_term(use, clause.subject),
    objects: clause.objects.map(term => meant_term(use, term)),
  }
}

pub spec fn means_effect(use: Use, defined: Effect, actual: Effect) -> Bool {
  match defined {
    :clause(clause) => actual is :clause(own) and own == meant_clause(use, clause)
    :branch(test, yes, no) => actual is :branch(own, own_yes, own_no)
      and own == meant_clause(use, test)
      and means_block(use, yes, own_yes)
      and means_block(use, no, own_no)
    :repeat(over, body) => actual is :repeat(own, own_body)
      and own == meant_term(use, over)
      and means_block(use, body, own_body)
    :choice(count, options) => actual is :choice(own, own_options)
      and own == count
      and own_options.size == options.size
      and every at in 0..options.size { means_block(use, options[at], own_options[at]) }
  }
}

// The effects are the definition's, one for one and in order, with nothing left over.
pub spec fn means_block(use: Use, defined: [Effect], actual: [Effect]) -> Bool {
  defined.size == actual.size
    and every at in 0..defined.size { means_effect(use, defined[at], actual[at]) }
}

// Costs are paid together, so they may come in any order.
pub spec fn means_opening(use: Use, defined: Opening, actual: Opening) -> Bool {
  match defined {
    :on_play | :always | :at(_) => actual == defined
    :when(event) => actual is :when(own) and own == meant_clause(use, event)
    :activate(costs) =>
      actual is :activate(own) and is_permutation(own, costs.map(cost => meant_clause(use, cost)))
  }
}

pub spec fn means_ability(use: Use, ability: Ability) -> Bool {
  means_opening(use, use.keyword.opening else Opening.on_play, ability.opening)
    and means_block(use, use.keyword.effects, ability.effects)
}
