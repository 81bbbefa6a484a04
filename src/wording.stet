// Writes an ability as English.
//
// A reader has to see where a nested effect ends. So whatever a heading such as "If …" covers is
// either the rest of that one sentence, or an indented list.
import ./agreement
import ./effects { Ability, Clause, Effect, Opening, Term }
import ./english
import ./keywords { Keyword, Naming, Use }
import ./mentions { Context }
import ./prose { Line, Prose }
import ./spotting { Step }
import ./vocabulary { Phrase }

// More steps than this in one sentence are hard to follow.
const steps_per_sentence = 3

type Writer {
  keywords: [Frozen<Keyword>],
  is_ongoing: Bool,   // an `always` ability
  terms: List<Term>,  // all of the ability's
  prose: Prose = Prose(),
  context: Context = Context(),
  named: List<Naming> = [],
  unclear_after: Text? = none,  // as in Wording, but for this text alone
}

fn Writer.new(ability: Ability, defined: [Frozen<Keyword>]) -> Writer {
  Writer { keywords: defined, is_ongoing: ability.opening is :always, terms: ability.terms() }
}

// An ability, its text, and the keywords that the text names, in reading order.
pub data Wording {
  ability: Ability,
  lines: List<Line>,
  named: List<Naming>,
  // A phrase with a target of its own, if this text or the one without keywords goes on to name a
  // target again. Players couldn't tell which that is, so the deck has to be refused.
  unclear_after: Text?,
}

fn written(ability: Ability, defined: [Frozen<Keyword>]) -> Writer {
  var writer = Writer(ability, defined)
  writer.ability(ability)
  writer
}

pub fn rules_text(ability: Ability, defined: [Frozen<Keyword>]) -> Wording {
  writer = written(ability, defined)

  // The reference list also prints the ability without keywords, and that text may name a target
  // again where a keyword hides it in this one. It matters only if a phrase has its own target.
  var unclear_after = writer.unclear_after
  if unclear_after is none and writer.context.own_targets.first is not none {
    unclear_after = written(ability, []).unclear_after
  }

  Wording { ability, lines: writer.prose.lines(), named: writer.named, unclear_after }
}

// What a keyword means. It names no other keyword, except those that it gives or asks about.
pub data Definition { heading: Text, body: List<Line>, named: List<Naming>, unclear_after: Text? }

// As in "Drain 2: Each opponent …".
pub fn Definition.lines(self) -> List<Line> {
  var lines = copy @body
  lines[0].text.insert(0, "{@heading}: ")
  lines
}

pub fn definition(use: Use) -> Definition {
  ability = use.ability()
  var writer = Writer(ability, [])
  writer.keyword_words(use)
  heading = replace(edit writer.prose, Prose()).lines()[0].text
  writer.ability(ability)
  Definition {
    heading,
    body: writer.prose.lines(),
    named: writer.named,
    unclear_after: writer.unclear_after,
  }
}

fn Writer.ability(edit self, ability: Ability) {
  if spotting.keyword_for(ability, @keywords) is some(use) { return @series([:keyword(use)]) }
  @opening(ability.opening)
  @sentences(@plan(ability.effects), depth: 0, is_list: false)
}

fn Writer.keyword_words(edit self, use: Use) {
  @prose.say(use.keyword.name)

  // The first word reads as a verb, but a later one may name a thing, as in "Wake the Dragon".
  @context.hear(use.keyword.name.cut(' ').1 else "")
  @arguments(use.arguments)
}

fn Writer.arguments(edit self, arguments: [Term]) {
  for index, argument in arguments {
    previous = arguments[..index].last()
    if previous is some(term)
        and term.fits(:anyone) == argument.fits(:anyone)
        and argument.kind() is not :word(_) {
      @prose.say("and")
    }

    is_plural = previous is some(term) and term.kind() == :number and term != :number(1)
    @prose.say(@term(argument, is_singular: not is_plural))
  }
}

fn Writer.keyword(edit self, use: Use) {
  @named.push(Naming { relation: :has, name: use.keyword.name, arguments: use.arguments })
  @keyword_words(use)
  @context.imply(written(use.ability(), []).context)
}

// Whether the terms are certainly one and the same, which "a creature" and "a creature" aren't.
fn is_same(first: Term, second: Term) -> Bool { first == second and first is not :any(_) }

fn is_command(clause: Clause) -> Bool {
  clause.phrase.kind == :action and not clause.phrase.verb.is_helper_verb()
}

// Every thing and player is put into words here, so that no `with K` goes unnoticed, and nor does a
// target that's named again.
fn Writer.words_for(edit self, term: Term) -> Text {
  if term.asked_keyword() is some(name) { @named.push(Naming { relation: :asks, name }) }
  if @unclear_after is none and term.has_role(:target) and @context.has_spoken_of(term) {
    @unclear_after = @context.own_targets.first
  }

  @context.name(term)
}

fn Writer.name(edit self, term: Term) { @prose.say(@words_for(term)) }

fn Writer.term(edit self, term: Term, is_singular: Bool) -> Text {
  match term {
    :number(number) => "{number}"
    :bonus(bonus) => bonus
    :parameter(name, :word(_)) => {
      @context.hear(name)
      name
    }
    :word("adjective", word) => {
      @context.hear_adjective(word.plain)
      word.plain
    }
    :word(_, word) => {
      @context.hear(word.plain)
      word.pick(is_singular)
    }
    else => @words_for(term)
  }
}

fn Writer.object(edit self, term: Term, subject: Term, is_singular: Bool) -> Text {
  if is_same(term, subject) and term is :you { return "yourself" }
  if is_same(term, subject) and term.kind() == :player { return "themselves" }
  if is_same(term, subject) and term.kind() == :thing { return "itself" }
  @term(term, is_singular)
}

// Writes the keyword that the clause gives or asks about, if it has one.
fn Writer.keyword_after_verb(edit self, clause: Clause) {
  (relation, name) = clause.phrase.keyword else return
  @named.push(Naming { relation, name, arguments: clause.objects })
  @prose.say(name)
  @context.hear(name)
  @arguments(clause.objects)
}

// Takes note of what a part of the phrase itself tells the reader, whatever fills its slots.
fn Writer.hear_part(edit self, phrase: Phrase, at: Int) {
  @context.own_targets.note_word(phrase, :part(at))
  match phrase.parts[at] {
    :fixed(word) => @context.hear(word.plain)
    :slot(slot) => @context.hear_slot(slot)
    :their => {}
  }
}

// Writes what follows the verb. Each part is heard as it's written, since an object's name depends
// on the words before it.
fn Writer.predicate(edit self, clause: Clause) {
  @context.own_targets.note_word(clause.phrase, :verb)
  @keyword_after_verb(clause)
  for at, piece in agreement.pieces(clause) {
    @hear_part(clause.phrase, at)
    match piece {
      :words(words) => @prose.say(words)
      :article => @prose.article()
      :object(index, is_singular) =>
        @prose.say(@object(clause.objects[index], clause.subject, is_singular))
    }
  }
}

fn Writer.clause(edit self, clause: Clause, says_subject: Bool = true) {
  if says_subject { @name(clause.subject) }
  @prose.say(clause.phrase.verb.pick(clause.subject is :you))
  @predicate(clause)
}

// Writes "draw a card" in place of "you draw a card", until another player has come up.
fn Writer.instruction(edit self, clause: Clause) {
  is_understood = clause.subject is :you and is_command(clause) and not @context.has_other_player()
  @clause(clause, says_subject: not is_understood)
}

fn Writer.opening(edit self, opening: Opening) {
  match opening {
    :on_play | :always => {}
    :when(event) => {
      @prose.say("whenever")
      @clause(event)
      @prose.comma()
    }
    :at(moment) => {
      @context.hear(moment)
      @context.own_targets.note_moment(moment)
      @prose.say("at {moment}")
      @prose.comma()
    }
    :activate(costs) => {
      for index, cost in costs {
        if index > 0 { @prose.comma() }
        @instruction(cost)
      }

      @prose.stop(":")
    }
  }
}

// Writes an action that a player may take, and returns that player.
fn Writer.offer(edit self, action: Clause) -> Term {
  chooser: Term = if action.subject.kind() == :player { action.subject } else { :you }
  @name(chooser)
  @prose.say("may")
  if not is_command(action) {
    @prose.say("decide that")
    @clause(action)
    return chooser
  }

  if chooser != action.subject {
    @prose.say("have")
    @name(action.subject)
  }

  @prose.say(action.phrase.verb.plain)
  @predicate(action)
  chooser
}

// Actions are joined by "then", since "and" would lose their order.
fn Writer.conjunction(edit self) {
  if @is_ongoing { return @prose.say("and") }
  @prose.comma()
  @prose.say("then")
}

// Writes steps to the end of a sentence, and leaves out a subject that's the same as the last one.
fn Writer.series(edit self, steps: [Step]) {
  for index, step in steps {
    if index > 0 { @conjunction() }
    match step {
      :keyword(use) => {
        // After another subject, a bare keyword would read as that subject's verb.
        if index > 0 and steps[index - 1] is :effect(:clause(last)) and last.subject != :you {
          @name(:you)
        }

        @keyword(use)
      }
      :effect(:clause(clause)) if index == 0 => @instruction(clause)
      :effect(:clause(clause)) =>
        @clause(clause, says_subject: not can_omit_subject(steps[index - 1], clause))
      :effect(:branch(action, [], [])) => _ = @offer(action)
      else => panic("a nested effect has sentences of its own")
    }
  }

  @prose.stop()
}

fn share_subject(first: Step, second: Step) -> Bool {
  (first, second) is (:effect(:clause(earlier)), :effect(:clause(later)))
    and is_same(earlier.subject, later.subject)
}

// A verb after "you" has no ending to set it apart, so "can't attack and draw" would forbid both.
fn can_omit_subject(previous: Step, clause: Clause) -> Bool {
  :effect(:clause(earlier)) = previous else return false
  are_alike = earlier.phrase.verb.is_helper_verb() == clause.phrase.verb.is_helper_verb()
  is_same(earlier.subject, clause.subject) and (clause.subject != :you or are_alike)
}

// How many of the steps, from the first, go in one sentence.
fn sentence_size(steps: [Step]) -> Int {
  var size = 1
  while size < min(steps.size, steps_per_sentence) and share_subject(steps[0], steps[size]) {
    size += 1
  }

  size
}

// Whether "each creature" can be said inside the loop's steps, in place of "for each creature".
// That's so if it's the subject of one joined sentence, or is used once by a lone command.
// "You can't play each spell" would only forbid playing them all.
fn can_fold_loop(over: Term, body: [Step]) -> Bool {
  is_subject = body.all(step => step is :effect(:clause(clause)) and clause.subject == over)
  is_lone_object = body is [:effect(:clause(clause))]
    and is_command(clause)
    and clause.terms().count(term => term == over) == 1
  over.has_role(:each) and body.size <= steps_per_sentence and (is_subject or is_lone_object)
}

// The steps that a block of effects is written as.
fn Writer.plan(self, block: [Effect]) -> List<Step> {
  var steps = List<Step>()
  for step in spotting.shorten(block, @keywords, @terms) {
    if step is :effect(:repeat(over, body)) {
      inner = spotting.shorten(body, @keywords, @terms)
      if can_fold_loop(over, inner) {
        steps.append(inner)
        continue
      }
    }

    steps.push(step)
  }

  steps
}

// A "you may" can only come last, and with no "otherwise" after it, or it would seem to cover that.
fn fits_one_sentence(steps: [Step], has_otherwise: Bool) -> Bool {
  ends_with_offer = not has_otherwise and steps.last() is some(:effect(:branch(_, [], [])))
  others = if ends_with_offer { steps[..steps.size - 1] } else { steps }
  steps.size <= steps_per_sentence and others.all(step => step is :effect(:clause(_)) | :keyword(_))
}

// Writes the steps that the heading just written covers.
fn Writer.nested(edit self, block: [Effect], depth: Int, has_otherwise: Bool = false) {
  steps = @plan(block)
  if fits_one_sentence(steps, has_otherwise) {
    @prose.comma()
    @series(steps)
  } else {
    @prose.stop(":")
    @sentences(steps, depth + 1, is_list: true)
  }
}

fn Writer.conditional(edit self, condition: Clause, yes: [Effect], no: [Effect], depth: Int) {
  @prose.say(if @is_ongoing { "as long as" } else { "if" })
  @clause(condition)
  @nested(yes, depth, has_otherwise: not no.is_empty())
  if no.is_empty() { return }

  _ = @prose.leave_list(depth)
  @prose.say("otherwise")
  @nested(no, depth)
}

fn Writer.optional(edit self, action: Clause, yes: [Effect], no: [Effect], depth: Int) {
  chooser = @offer(action)
  @prose.stop()
  does = if chooser is :you { "do" } else { "does" }
  if not yes.is_empty() {
    @prose.say("if {@words_for(chooser)} {does}")
    @nested(yes, depth, has_otherwise: not no.is_empty())
  }

  if not no.is_empty() {
    _ = @prose.leave_list(depth)
    @prose.say("if {@words_for(chooser)} {does}n't")
    @nested(no, depth)
  }
}

// Gives a target a sentence of its own, unless the reader already knows of it.
fn Writer.announce(edit self, target: Term) {
  if @context.has_spoken_of(target) { return }
  @prose.say("choose")
  @name(target)
  @prose.stop()
  @terms.push(target)  // This counts as a use, so that no keyword takes the target for its own.
}

// A player may skip a branch that doesn't apply, so it can't be the first to name a target that's
// needed outside it. The branch's heading is always read.
fn Writer.announce_shared(edit self, branch: [Effect], heading: [Term]) {
  inside = effects.terms_in(branch)
  for term in inside {
    if not term.has_role(:target) or heading.has(term) or @context.has_spoken_of(term) { continue }
    if not term.is_confined_to(inside, @terms) { @announce(term) }
  }
}

fn Writer.branch(edit self, test: Clause, yes: [Effect], no: [Effect], depth: Int) {
  @announce_shared(yes, test.terms())
  @announce_shared(no, test.terms())
  if test.phrase.kind == :action {
    @optional(test, yes, no, depth)
  } else {
    @conditional(test, yes, no, depth)
  }
}

fn Writer.repetition(edit self, over: Term, body: [Effect], depth: Int) {
  // A target that was first named inside the loop would seem to be a new one each time around.
  for term in effects.terms_in(body) {
    if term.has_role(:target) { @announce(term) }
  }

  match over {
    :number(number) => @prose.say(english.times(number))
    :parameter(name, _) => @prose.say("{name} times in a row")
    else => @prose.say("for {@words_for(over)}")
  }

  @context.loops.push(over)
  @nested(body, depth)
  _ = @context.loops.pop()
}

// Whether the option can be worded without the ones above it, after what came before the choice.
// That takes at most one target in sight, and beside `any target` a phrase's own may be a second.
fn can_stand_alone(option: [Effect], before: Context) -> Bool {
  before.is_self_contained(effects.terms_in(option)) and not before.own_targets.is_crowded(option)
}

// A player may take just one option, but reads them all in order to choose.
fn Writer.choice(edit self, count: Int, options: [List<Effect>], depth: Int) {
  for option in options { @announce_shared(option, []) }
  @prose.say("choose {english.cardinal(count)}")
  @prose.stop(":")
  before = @context
  var after = copy before
  for option in options {
    stands_alone = count == 1 and can_stand_alone(option, before)
    start = if stands_alone { before } else { after }
    @context = start
    @prose.start_line(depth + 1, :option)
    @sentences(@plan(option), depth + 1, is_list: false)
    after.absorb(start, @context)
  }

  @context = after
}

// Writes steps one after another, or as a list with a line for each.
fn Writer.sentences(edit self, steps: [Step], depth: Int, is_list: Bool) {
  var at = 0
  while at < steps.size {
    if is_list {
      @prose.start_line(depth, :step)
    } else if @prose.leave_list(depth) {
      // Without this word, the new line would look like a new ability.
      @prose.say(if @is_ongoing { "also," } else { "then" })
    }

    size = sentence_size(steps[at..])
    match steps[at] {
      :effect(:clause(_)) | :keyword(_) => @series(steps[at..at + size])
      :effect(:branch(test, yes, no)) => @branch(test, yes, no, depth)
      :effect(:repeat(over, body)) => @repetition(over, body, depth)
      :effect(:choice(count, options)) => @choice(count, options, depth)
    }

    at += size
  }
}
