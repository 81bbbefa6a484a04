// Finds cards that do different things but read the same. A deck's own phrases can spell out
// anything that the writer can, so only the finished text shows this for certain.
import ./deck { Card }
import ./prose { Line }
import ./wording { Wording }

// The rules as they're printed, without reminders, which may be dropped.
fn printed(lines: [Line]) -> Text { lines.map(line => line.indented()).join("\n") }

spec fn lines_of(rules: [Wording]) -> [Line] { rules.flat_map(rule => rule.lines) }

// If the two read the same, then they do the same.
spec fn agree(first: [Wording], second: [Wording]) -> Bool {
  if lines_of(first) == lines_of(second) { first == second }
}

// No two cards that differ read the same, and nor do any two of their abilities.
pub spec fn are_told_apart(cards: [Card]) -> Bool {
  every first in cards {
    every second in cards {
      agree(first.rules, second.rules) and every one in first.rules {
        every other in second.rules { agree([one], [other]) }
      }
    }
  }
}

// What a player reads as a whole: all of a card's abilities, or any one of them.
data Reading { card: Int, rules: [Wording] }

spec fn is_covered(card: Card, readings: [Reading]) -> Bool {
  (any reading in readings { reading.rules == card.rules }) and every rule in card.rules {
    any reading in readings { reading.rules == [rule] }
  }
}

fn readings_of(cards: [Card]) -> List<Reading> {
  claim every card in cards { is_covered(card, result) }

  var readings = List<Reading>()
  for at, card in cards {
    readings.push(Reading { card: at, rules: card.rules })
    for one in 0..card.rules.size {
      readings.push(Reading { card: at, rules: card.rules[one..one + 1] })
    }
  }

  readings
}

// Two cards, by their places in the deck, and a text that has a different meaning on each.
pub data Clash { earlier: Int, later: Int, text: Text }

pub fn find(cards: [Card]) -> Clash? {
  claim if result is none { are_told_apart(cards) }

  readings = readings_of(cards)
  var first_with = Map<Text, Int>()
  for at, reading in readings {
    invariant every _, seen in first_with { 0 <= seen < at }
    invariant every earlier in readings[..at] {
      lines_of(earlier.rules).size <= Size.max_items()
        and first_with.get(printed(lines_of(earlier.rules))) is some(seen)
        and readings[seen].rules == earlier.rules
    }

    text = printed(reading.rules.flat_map(rule => rule.lines))
    first = readings[first_with.get_or_insert(text, at)]
    if first.rules != reading.rules {
      return Clash { earlier: first.card, later: reading.card, text }
    }
  }

  none
}
