// Keywords, which are shorthand for a run of effects or for a whole ability.
import ./effects { Ability, Clause, Effect, Entity, Opening, Term }
import ./matching
import ./vocabulary { Relation }

pub data Keyword {
  name: Text,
  parameters: List<Term>,
  locals: List<Entity>,  // the targets and other entities that the definition brings in
  opening: Opening?,     // only if it stands for a whole ability
  effects: List<Effect>,
}

pub fn Keyword.terms(self) -> List<Term> {
  (@opening else Opening.on_play).terms() + effects.terms_in(@effects)
}

fn starts_with_name(words: [Text], name: Str) -> Bool {
  var at = 0
  for word in name.words() {
    if at == words.size or words[at] != word { return false }
    at += 1
  }

  true
}

// The keyword with the longest name that the words start with.
pub fn at_start(words: [Text], defined: [Frozen<Keyword>]) -> Frozen<Keyword>? {
  defined
    .filter(keyword => starts_with_name(words, keyword.name))
    .max_by(keyword => keyword.name.size)
}

// A keyword, with a term in place of each of its parameters and locals.
pub data Use { keyword: Frozen<Keyword>, arguments: List<Term>, locals: List<Term> }

fn Use.fill_term(self, term: Term) -> Term {
  claim result == matching.meant_term(self, term)

  if @keyword.parameters.find(term) is some(at) { return @arguments[at] }
  if term is :entity(entity) and @keyword.locals.find(entity) is some(at) { return @locals[at] }
  term
}

fn Use.fill_clause(self, clause: Clause) -> Clause {
  claim result == matching.meant_clause(self, clause)

  objects = clause.objects.map(term => @fill_term(term))
  Clause { phrase: clause.phrase, subject: @fill_term(clause.subject), objects }
}

fn Use.fill(self, block: [Effect]) -> List<Effect> {
  claim matching.means_block(self, block, result)

  block.map(effect => match effect {
    :clause(clause) => Effect.clause(@fill_clause(clause))
    :branch(test, yes, no) => :branch(@fill_clause(test), @fill(yes), @fill(no))
    :repeat(over, body) => :repeat(@fill_term(over), @fill(body))
    :choice(count, options) => :choice(count, options.map(option => @fill(option)))
  })
}

// The effects that this use stands for.
pub fn Use.effects(self) -> List<Effect> { @fill(@keyword.effects) }

// The ability that this use stands for. Bare effects read as they would when played.
pub fn Use.ability(self) -> Ability {
  claim matching.means_ability(self, result)

  opening: Opening = match @keyword.opening {
    none => :on_play
    some(:when(event)) => :when(@fill_clause(event))
    some(:activate(costs)) => effects.activation(costs.map(cost => @fill_clause(cost)))
    some(fixed) => fixed
  }

  Ability { opening, effects: @effects() }
}

// The keyword with its blanks left in, as a glossary shows it.
pub fn blank_use(keyword: Frozen<Keyword>) -> Use {
  Use {
    keyword,
    arguments: keyword.parameters,
    locals: keyword.locals.map(local => Term.entity(local)),
  }
}

// A keyword as a card names it. One that's asked about has no arguments.
pub data Naming { relation: Relation, name: Text, arguments: List<Term> = [] }

// Keeps the numbers and words, but has the parameters' names for things and players, and for all
// the arguments of a keyword that's asked about.
pub fn Naming.general_use(self, defined: [Frozen<Keyword>]) -> Use {
  keyword = defined.first_where(each => each.name == @name) else panic("{@name} is defined")
  var general = blank_use(keyword)
  for at, argument in @arguments {
    if not argument.fits(:anyone) { general.arguments[at] = argument }
  }

  general
}

// Numbers the ability's entities in order of first use, so that two abilities with identical
// effects are equal, wherever their targets were declared.
pub fn renumbered(ability: Ability) -> Ability {
  used = ability.terms().filter_map(term => if term is :entity(entity) { entity } else { none })
  entities = Set.of(used).keys()

  // Filling in a keyword swaps each of its locals for another term, at every depth. So the ability
  // is taken as the definition of a keyword, which is never printed and needs no name.
  Ability { opening, effects: body } = ability
  stand_in = Keyword { name: "", parameters: [], locals: entities, opening, effects: body }
  locals = List.filled_by(entities.size, id => Term.entity(Entity { ..entities[id], id }))
  Use { keyword: Frozen.of(stand_in), arguments: [], locals }.ability()
}
