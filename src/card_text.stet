// The text in a card's box: its rules, with a reminder after each keyword's first use.
import ./effects { Term }
import ./keywords { Keyword, Naming }
import ./prose { Line }
import ./wording { Wording }

// One ability's rules, or one reminder.
pub data Passage { is_reminder: Bool, lines: List<Line> }

// What one reminder covers: a keyword and its arguments.
data Topic { name: Text, arguments: List<Term> }

fn topic(naming: Naming, defined: [Frozen<Keyword>]) -> Topic {
  // `N:count` and `N:number` are both printed as N.
  arguments = naming.general_use(defined).arguments
    .map(term => if term is :parameter(name, _) { Term.parameter(name, term.kind()) } else { term })
  Topic { name: naming.name, arguments }
}

// A reminder stands apart from the rules, and neither refers to the other, so that the rules read
// the same whether or not it's dropped.
fn reminder(naming: Naming, definition: wording.Definition) -> Passage {
  // "This card" would mislead on a card that doesn't have the keyword.
  (start, end) = if naming.relation == :has {
    ("({definition.heading}: ", ")")
  } else {
    ("(A card with {definition.heading} has \"", "\")")
  }

  var lines = copy definition.body
  last = lines.size - 1
  lines[0].text.insert(0, start)
  lines[last].text += end
  Passage { is_reminder: true, lines }
}

// The reminders that these keywords still need, each followed by those for the keywords in it.
fn reminders(
  named: [Naming],
  defined: [Frozen<Keyword>],
  edit covered: Set<Topic>,
) -> List<Passage> {
  var found = List<Passage>(), pending = named.reversed()
  while pending.pop() is some(naming) {
    own = topic(naming, defined)
    if covered.has(own) { continue }
    covered.add(own)
    definition = wording.definition(naming.general_use(defined))
    found.push(reminder(naming, definition))
    pending.append(definition.named.reversed())
  }

  found
}

pub fn passages(rules: [Wording], defined: [Frozen<Keyword>]) -> List<Passage> {
  // Without the reminders, it's exactly the rules, in order.
  claim result.filter(passage => not passage.is_reminder).map(passage => passage.lines)
    == rules.map(rule => rule.lines)

  var all = List<Passage>(), covered = Set<Topic>()
  for rule in rules {
    all.push(Passage { is_reminder: false, lines: rule.lines })
    all.append(reminders(rule.named, defined, edit covered))
  }

  all
}
