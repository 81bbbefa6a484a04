// Writes an ability as English.
import ./effects { Ability, Clause, Effect, Opening, Term }
import ./english
import ./mentions { Context }
import ./prose { Line, Prose }

// More steps than this in one sentence are hard to follow.
const steps_per_sentence = 3

type Writer { prose: Prose = Prose(), context: Context = Context() }

pub fn rules_text(ability: Ability) -> List<Line> {
  var writer = Writer {}
  writer.opening(ability.opening)
  writer.sentences(ability.effects)
  writer.prose.lines()
}

// Whether the terms are certainly one and the same, which "a creature" and "a creature" aren't.
fn is_same(first: Term, second: Term) -> Bool { first == second and first is not :any(_) }

// Whether the verb can be a command or follow "may", as "draw" can and "can't" and "are" can't.
fn is_command(clause: Clause) -> Bool {
  verb = clause.phrase.verb
  clause.phrase.kind == :action and verb.plain != verb.inflected and verb.plain != "are"
}

fn Writer.name(edit self, term: Term) { @prose.say(@context.name(term)) }

fn Writer.object(edit self, term: Term, subject: Term, is_singular: Bool) -> Text {
  match term {
    :number(number) => "{number}"
    :bonus(bonus) => bonus
    :word("adjective", word) => word.plain
    :word(_, word) => {
      @context.hear(word.plain)
      word.pick(is_singular)
    }
    :you if subject is :you => "yourself"
    _ if is_same(term, subject) and term.kind() == :thing => "itself"
    else => @context.name(term)
  }
}

// Writes what follows the verb. A noun agrees with the number before it, or else is plural.
fn Writer.predicate(edit self, clause: Clause) {
  var next_object = 0, is_singular = false, owes_article = false
  for part in clause.phrase.parts {
    words: Text = match part {
      :their => clause.subject.possessive()
      :fixed(word) => {
        @context.hear(word.plain)
        if word.plain is "a" | "an" { is_singular = true }
        word.pick(is_singular)
      }
      :slot(slot) => {
        term = clause.objects[next_object]
        next_object += 1
        if slot is :number | :count { is_singular = term == :number(1) }
        if slot is :count and is_singular and not owes_article {
          owes_article = true
          continue
        }

        if (slot, term) is (:count, :number(count)) {
          english.cardinal(count)
        } else {
          @object(term, clause.subject, is_singular)
        }
      }
    }

    @prose.say(if owes_article { english.with_article(words) } else { words })
    owes_article = false
  }

  if owes_article { @prose.say("one") }
}

fn Writer.clause(edit self, clause: Clause, says_subject: Bool = true) {
  if says_subject { @name(clause.subject) }
  @prose.say(clause.phrase.verb.pick(clause.subject is :you))
  @predicate(clause)
}

// Writes "draw a card" in place of "you draw a card".
fn Writer.instruction(edit self, clause: Clause) {
  @clause(clause, says_subject: not (clause.subject is :you and is_command(clause)))
}

fn Writer.opening(edit self, opening: Opening) {
  match opening {
    :on_play | :always => {}
    :when(event) => {
      @prose.say("whenever")
      @clause(event)
      @prose.comma()
    }
    :at(moment) => {
      @context.hear(moment)
      @prose.say("at {moment}")
      @prose.comma()
    }
    :activate(costs) => {
      for index, cost in costs {
        if index > 0 { @prose.comma() }
        @instruction(cost)
      }

      @prose.stop(":")
    }
  }
}

// Writes steps within one sentence, and leaves out a subject that's the same as the last one.
// Actions are joined by "then", since "and" would lose their order.
fn Writer.series(edit self, steps: [Effect]) {
  for index, step in steps {
    :clause(clause) = step
    if index == 0 {
      @instruction(clause)
      continue
    }

    if clause.phrase.kind == :trait {
      @prose.say("and")
    } else {
      @prose.comma()
      @prose.say("then")
    }

    @clause(clause, says_subject: not share_subject(steps[index - 1], step))
  }
}

fn share_subject(first: Effect, second: Effect) -> Bool {
  (:clause(earlier), :clause(later)) = (first, second)
  is_same(earlier.subject, later.subject)
}

// How many of the steps, from the first, go in one sentence.
fn sentence_size(steps: [Effect]) -> Int {
  var size = 1
  while size < min(steps.size, steps_per_sentence) and share_subject(steps[0], steps[size]) {
    size += 1
  }

  size
}

fn Writer.sentences(edit self, steps: [Effect]) {
  var at = 0
  while at < steps.size {
    size = sentence_size(steps[at..])
    @series(steps[at..at + size])
    @prose.stop()
    at += size
  }
}
