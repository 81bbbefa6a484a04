// The text in a card's box: its rules, with a reminder after each keyword's first use.
import ./keywords { Use }
import ./prose { Line }
import ./wording { Wording }

// One ability's rules, or one reminder.
pub data Passage { is_reminder: Bool, lines: List<Line> }

// A reminder stands apart from the rules, and neither refers to the other, so that the rules read
// the same whether or not it's dropped.
fn reminder(use: Use) -> Passage {
  var lines = wording.definition(use.without_subjects())
  last = lines.size - 1
  lines[0].text.insert(0, "(")
  lines[last].text += ")"
  Passage { is_reminder: true, lines }
}

pub fn passages(rules: [Wording]) -> List<Passage> {
  // Without the reminders, it's exactly the rules, in order.
  claim result.filter(passage => not passage.is_reminder).map(passage => passage.lines)
    == rules.map(rule => rule.lines)

  var all = List<Passage>()
  for rule in rules {
    all.push(Passage { is_reminder: false, lines: rule.lines })
    for use in rule.uses { all.push_unique(reminder(use)) }
  }

  all
}
