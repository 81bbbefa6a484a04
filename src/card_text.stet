// The text in a card's box: its rules, with a reminder after each keyword's first use.
import ./effects { Term }
import ./keywords { Keyword, Naming }
import ./prose { Line }
import ./wording { Wording }

// One ability's rules, or one reminder.
pub data Passage {
  is_reminder: Bool,
  lines: List<Line>,
  named: List<Naming> = [],  // the keywords in its text, besides a reminder's own
  explains: Topic? = none,
}

// What one reminder covers: a keyword and its arguments.
pub data Topic { name: Text, arguments: List<Term> }

fn topic(naming: Naming, defined: [Frozen<Keyword>]) -> Topic {
  // `N:count` and `N:number` are both printed as N.
  arguments = naming.general_use(defined).arguments
    .map(term => if term is :parameter(name, _) { Term.parameter(name, term.kind()) } else { term })
  Topic { name: naming.name, arguments }
}

// A reminder stands apart from the rules, and neither refers to the other, so that the rules read
// the same whether or not it's dropped.
fn reminder(naming: Naming, defined: [Frozen<Keyword>]) -> Passage {
  claim result.is_reminder and result.explains == topic(naming, defined)

  definition = wording.definition(naming.general_use(defined))

  // "This card" would mislead on a card that doesn't have the keyword.
  (start, end) = if naming.relation == :has {
    ("({definition.heading}: ", ")")
  } else {
    ("(A card with {definition.heading} has \"", "\")")
  }

  var lines = copy definition.body
  last = lines.size - 1
  lines[0].text.insert(0, start)
  lines[last].text += end
  Passage { is_reminder: true, lines, named: definition.named, explains: topic(naming, defined) }
}

spec fn is_explained(wanted: Topic, all: [Passage]) -> Bool {
  any passage in all { passage.is_reminder and passage.explains == wanted }
}

// The reminders that these keywords still need, each followed by those for the keywords in it.
fn reminders(
  named: [Naming],
  defined: [Frozen<Keyword>],
  edit covered: Set<Topic>,
) -> List<Passage> {
  claim every passage in result { passage.is_reminder }
  claim every each in old covered { covered.has(each) }
  claim every each in covered { (old covered).has(each) or is_explained(each, result) }
  claim every naming in named { covered.has(topic(naming, defined)) }
  claim every passage in result {
    every naming in passage.named { covered.has(topic(naming, defined)) }
  }

  var found = List<Passage>(), pending = named.reversed()
  while not pending.is_empty() {
    invariant every naming in named { pending.has(naming) or covered.has(topic(naming, defined)) }
    invariant every passage in found {
      every naming in passage.named { pending.has(naming) or covered.has(topic(naming, defined)) }
    }

    next = pending.remove(pending.size - 1)
    own = topic(next, defined)
    if covered.has(own) { continue }
    covered.add(own)
    passage = reminder(next, defined)
    pending.append(passage.named.reversed())
    found.push(passage)
  }

  found
}

pub fn passages(rules: [Wording], defined: [Frozen<Keyword>]) -> List<Passage> {
  // Without the reminders, it's exactly the rules, in order.
  claim result.filter(passage => not passage.is_reminder).map(passage => passage.lines)
    == rules.map(rule => rule.lines)

  // Every keyword that the rules or a reminder names has its reminder.
  claim every rule in rules {
    every naming in rule.named { is_explained(topic(naming, defined), result) }
  }

  claim every passage in result {
    every naming in passage.named { is_explained(topic(naming, defined), result) }
  }

  var all = List<Passage>(), covered = Set<Topic>()
  for at, rule in rules {
    invariant all.filter(passage => not passage.is_reminder).map(passage => passage.lines)
      == rules[..at].map(done => done.lines)
    invariant every each in covered { is_explained(each, all) }
    invariant every done in rules[..at] {
      every naming in done.named { covered.has(topic(naming, defined)) }
    }

    invariant every passage in all {
      every naming in passage.named { covered.has(topic(naming, defined)) }
    }

    all.push(Passage { is_reminder: false, lines: rule.lines, named: rule.named })
    all.append(reminders(rule.named, defined, edit covered))
  }

  all
}
