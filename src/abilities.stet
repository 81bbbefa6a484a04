// Reads an ability: a line that says when it happens, and the effects indented below that.
import ./clauses { Reader, Scope }
import ./effects { Ability, Clause, Effect, Entity, Opening, Term }
import ./english
import ./keywords { Keyword, Use }
import ./outline { Entry }
import ./spotting
import ./vocabulary { PhraseKind, Vocabulary }

// The state of reading one ability.
type Parser {
  vocabulary: read Vocabulary,
  keywords: [Frozen<Keyword>],
  scope: Scope = Scope {},
  step_kind: PhraseKind = :action,
}

fn Parser.clause(edit self, entry: Entry, start: Int, kind: PhraseKind) -> Clause {
  if @find_keyword(entry.words[start..]) is some(keyword) {
    fail entry.mistake("a keyword such as {keyword.name} needs a line of its own")
  }

  reader = Reader { vocabulary: @vocabulary, keywords: @keywords, entry, at: start }
  clause = reader.clause(edit @scope, kind)
  if kind is :action | :trait and clause.subject is :any(_) {
    fail entry.mistake("say which one does this, with `target`, `each` or a label")
  }

  clause
}

// Reads `target creature as NAME` or `any target as NAME`, and returns false for any other line.
fn Parser.declare_target(edit self, entry: Entry) -> Bool {
  reader = Reader { vocabulary: @vocabulary, keywords: @keywords, entry }
  if not reader.lone_target(edit @scope, @step_kind) { return false }
  entry.expect_no_children()
  true
}

// The entities with this role that came after the first `known` ones.
fn Parser.added_since(self, known: Int, role: effects.Role) -> List<Entity> {
  @scope.entities[known..].filter(entity => entity.role == role)
}

// Reads the clause after `when`, `if` or `may`, where `each` would have no clear meaning.
fn Parser.heading(edit self, entry: Entry, kind: PhraseKind) -> Clause {
  known = @scope.entities.size
  clause = @clause(entry, 1, kind)
  if not @added_since(known, :each).is_empty() {
    fail entry.mistake("`each` can't follow `{entry.head()}`. Use `a`, or a `for each` line")
  }

  clause
}

// Ends a loop over an entity, whose label means nothing outside it.
fn Parser.close_loop(edit self, entry: Entry, over: Entity, take body: List<Effect>) -> Effect {
  noun = over.description.noun
  if @added_since(over.id + 1, :each).any(inner => inner.description.noun == noun) {
    fail entry.mistake("one `each {noun}` inside another can't be worded clearly")
  }

  @scope.labels.retain((_, term) => not (term is :entity(entity) and entity == over))
  :repeat(:entity(over), body)
}

// A line with `each` in it is short for a `for each` around that line.
fn Parser.step(edit self, entry: Entry) -> List<Effect> {
  entry.expect_no_children()
  known = @scope.entities.size
  keyword = @find_keyword(entry.words) else {
    clause = @clause(entry, 0, @step_kind)
    return @close_loops(entry, @added_since(known, :each), [:clause(clause)])
  }

  if keyword.opening is not none or @step_kind == :trait {
    fail entry.mistake("{keyword.name} can't go here: a keyword goes where its definition could")
  }

  arguments = @arguments(entry, keyword.value)
  loops = @added_since(known, :each)
  if not loops.is_empty() and keyword.locals.any(local => local.role == :target) {
    fail entry.mistake(
      "{keyword.name} has a target, which is chosen only once, so it can't take `each`"
    )
  }

  @close_loops(entry, loops, @use(keyword, arguments).effects())
}

fn Parser.close_loops(
  edit self,
  entry: Entry,
  loops: [Entity],
  take steps: List<Effect>,
) -> List<Effect> {
  for over in reverse loops { steps = [@close_loop(entry, over, steps)] }
  steps
}

// The keyword that the words start with, unless they start with a label.
fn Parser.find_keyword(self, words: [Text]) -> Frozen<Keyword>? {
  if words.first() is some(first) and @scope.labels.has(first) { return none }
  keywords.at_start(words, @keywords)
}

fn Parser.arguments(edit self, entry: Entry, keyword: Keyword) -> List<Term> {
  entry.expect_no_children()
  at = keyword.name.words().count()
  reader = Reader { vocabulary: @vocabulary, keywords: @keywords, entry, at }
  arguments = reader.arguments(edit @scope, keyword.parameters.map(parameter => parameter.kind()))
  if arguments.any(argument => argument is :any(_)) {
    fail entry.mistake("say which one {keyword.name} applies to, with `target`, `each` or a label")
  }

  arguments
}

// Each use of a keyword gets targets of its own.
fn Parser.use(edit self, keyword: Frozen<Keyword>, take arguments: List<Term>) -> Use {
  locals = keyword.locals.map(local => @scope.add_entity(local.role, local.description))
  Use { keyword, arguments, locals }
}

// Reads `for each …` or `repeat N`, and what's below it.
fn Parser.repetition(edit self, entry: Entry) -> Effect {
  if entry.words is not ["for", "each", ..] | ["repeat", ..] {
    fail entry.mistake("expected `for each`, as in `for each opponent as foe`")
  }

  var reader = Reader { vocabulary: @vocabulary, keywords: @keywords, entry, at: 1 }
  over = reader.term(edit @scope, if entry.head() == "for" { :anyone } else { :number })
  reader.expect_end()
  known = @scope.entities.size
  body = @block(entry, entry.children)
  if not @added_since(known, :target).is_empty() {
    fail entry.mistake(
      "a target is chosen only once, so give it a line above this one, as in `target creature as victim`"
    )
  }

  if over is :entity(entity) { @close_loop(entry, entity, body) } else { :repeat(over, body) }
}

// Reads an `if` or a `may`, with the `else` that follows it if there's one.
fn Parser.branch(edit self, entry: Entry, following: [Entry]) -> Effect {
  is_optional = entry.head() == "may"
  test = @heading(entry, if is_optional { :action } else { :condition })
  if is_optional and test.subject.is_any_target() {
    fail entry.mistake("it isn't clear who decides, since `any target` may be a player or a thing")
  }

  if is_optional and test.subject.kind() == :anyone {
    fail entry.mistake("it isn't clear who decides, so make this parameter a player or a thing")
  }

  var yes = List<Effect>(), no = List<Effect>()
  if not is_optional or not entry.children.is_empty() { yes = @block(entry, entry.children) }
  if following.first() is some(next) and next.head() == "else" { no = @block(next, next.children) }
  :branch(test, yes, no)
}

fn Parser.choice(edit self, entry: Entry) -> Effect {
  var options = List<List<Effect>>()
  for child in entry.children {
    if child.words is not ["option"] {
      fail child.mistake("expected `option`, on a line of its own")
    }

    options.push(@block(child, child.children))
  }

  if english.read_number(entry.rest().join(" ")) is some(count) and 1 <= count < options.size {
    return :choice(count, options)
  }

  fail entry.mistake("say how many, as in `choose one`, and give more options than that")
}

// An `else` is read along with the branch before it, so there has to be one.
fn check_else(entry: Entry, earlier: [Entry]) {
  follows_branch = earlier.last() is some(previous) and previous.head() is "if" | "may"
  if not follows_branch or not entry.rest().is_empty() {
    fail entry.mistake("`else` goes on a line of its own, in line with an `if` or a `may`")
  }
}

// Directly below `always`, `self has K` would be a second way to say `K`.
fn refuse_own_keyword(entry: Entry, steps: [Effect]) {
  if steps is [:clause(Clause { phrase, subject: :this_card, .. })]
      and phrase.keyword is some((_, name)) {
    fail entry.mistake("this card always has {name}, so put {name} on a line of its own")
  }
}

fn Parser.block(edit self, parent: Entry, entries: [Entry]) -> List<Effect> {
  var block = List<Effect>()
  for index, entry in entries {
    if @step_kind == :trait and entry.head() is "may" | "repeat" | "choose" {
      fail entry.mistake("`{entry.head()}` can't go below `always`, which only takes traits")
    }

    match entry.head() {
      "if" | "may" => block.push(@branch(entry, entries[index + 1..]))
      "else" => check_else(entry, entries[..index])
      "for" | "repeat" => block.push(@repetition(entry))
      "choose" => block.push(@choice(entry))
      "cost" => fail entry.mistake("an ability's costs go first below `activate`")
      else => if not @declare_target(entry) {
        steps = @step(entry)
        if parent.head() == "always" { refuse_own_keyword(entry, steps) }
        block.append(steps)
      }
    }
  }

  if block.is_empty() {
    fail parent.mistake("this line needs an effect indented below it")
  }

  block
}

fn Parser.cost(edit self, entry: Entry) -> Clause {
  entry.expect_no_children()
  cost = @clause(entry, 1, :action)
  if not @scope.entities.is_empty() {
    fail entry.mistake(
      "a cost can't have `target` or `each`. Use `self`, or `a` as in `a creature`"
    )
  }

  cost
}

fn Parser.opening(edit self, entry: Entry, costs: [Entry]) -> Opening {
  match entry.words {
    ["on", "play"] => :on_play
    ["always"] => :always
    ["when", ..] => :when(@heading(entry, :event))
    ["at", ..] => {
      moment = entry.rest().join(" ")
      if not @vocabulary.moments.has(moment) {
        fail entry.mistake("expected a known moment ({@vocabulary.moments.join(", ")})")
      }

      :at(moment)
    }
    ["activate"] => {
      if costs.is_empty() {
        fail entry.mistake("`activate` needs a `cost` indented below it")
      }

      effects.activation(costs.map(cost => @cost(cost)))
    }
    else =>
      fail entry.mistake("expected an ability: `on play`, `when …`, `at …`, `activate` or `always`")
  }
}

// A target that nothing uses would silently vanish from the text.
fn Parser.refuse_unused_targets(self, entry: Entry, used: [Term]) {
  if @scope.entities.first_where(entity => not used.has(:entity(entity))) is some(unused) {
    description = unused.description
    name = if description.is_any_target() {
      "`any target`"
    } else {
      "the target {description.noun}"
    }

    fail entry.mistake("nothing below this line uses {name}")
  }
}

fn Parser.ability(edit self, entry: Entry) -> Ability {
  if @find_keyword(entry.words) is some(keyword) and keyword.opening is not none {
    return @use(keyword, @arguments(entry, keyword.value)).ability()
  }

  var cost_count = 0
  if entry.head() == "activate" {
    cost_count = entry.children.find_where(child => child.head() != "cost") else entry.children.size
  }

  opening = @opening(entry, entry.children[..cost_count])
  if opening is :always { @step_kind = :trait }
  ability = Ability { opening, effects: @block(entry, entry.children[cost_count..]) }
  @refuse_unused_targets(entry, ability.terms())
  ability
}

// Reads one of a card's abilities, which is several if it's an `always` with keywords among its
// lines.
pub fn read_abilities(
  entry: Entry,
  known: Vocabulary,
  defined: [Frozen<Keyword>],
) -> List<Ability> {
  var parser = Parser { vocabulary: known, keywords: defined }
  spotting.split(parser.ability(entry), defined).map(part => keywords.renumbered(part))
}

fn Parser.starts_ability(self, entry: Entry) -> Bool {
  entry.head() is "on" | "always" | "when" | "at" | "activate"
    or (@find_keyword(entry.words) is some(keyword) and keyword.opening is not none)
}

fn Parser.parameter(edit self, entry: Entry, word: Str) -> Term {
  (name, kind) = word.cut(':')
  if kind is some(slot) and english.is_capitalized(name) {
    parameter = Term.parameter(name, @vocabulary.read_slot(entry, slot))
    @scope.add_label(entry, name, parameter)
    return parameter
  }

  fail entry.mistake("a parameter is a name in capitals and its kind, as in `N:number`")
}

// Reads `keyword NAME PARAMETERS`, and its definition, which may use the keywords before it.
pub fn read_keyword(entry: Entry, known: Vocabulary, defined: [Frozen<Keyword>]) -> Keyword {
  vocabulary.refuse_it(entry)
  name_size = entry.rest().find_where(word => word.has(':')) else entry.rest().size
  name = entry.rest()[..name_size].join(" ")
  if not english.is_capitalized(name) {
    fail entry.mistake("a keyword's name starts with a capital letter")
  }

  var parser = Parser { vocabulary: known, keywords: defined }
  parameters = entry.rest()[name_size..].map(word => parser.parameter(entry, word))
  var keyword = Keyword { name, parameters, locals: [], opening: none, effects: [] }
  if entry.children.any(child => parser.starts_ability(child)) {
    [only] = entry.children
      else fail entry.mistake("a keyword stands for one ability, or else for effects")
    ability = parser.ability(only)
    keyword.opening = ability.opening
    keyword.effects = ability.effects
  } else {
    keyword.effects = parser.block(entry, entry.children)
  }

  parser.refuse_unused_targets(entry, keyword.terms())
  keyword.locals = parser.scope.entities
  keyword
}
