// Finds cards that do different things but read the same. A deck's own phrases can spell out
// anything that the writer can, so only the finished text shows this for certain.
import ./deck { Card }
import ./wording { Wording }

// The rules as they're printed, without reminders, which may be dropped.
pub fn printed(rules: [Wording]) -> Text {
  rules.flat_map(rule => rule.lines).map(line => line.indented()).join("\n")
}

// What a player reads as a whole: all of a card's abilities, or any one of them.
data Reading { card: Int, rules: [Wording] }

fn readings_of(cards: [Card]) -> List<Reading> {
  var readings = List<Reading>()
  for at, card in cards {
    readings.push(Reading { card: at, rules: card.rules })
    for one in 0..card.rules.size {
      readings.push(Reading { card: at, rules: card.rules[one..one + 1] })
    }
  }

  readings
}

// Two cards, by their places in the deck, and a text that has a different meaning on each.
pub data Clash { earlier: Int, later: Int, text: Text }

pub fn find(cards: [Card]) -> Clash? {
  readings = readings_of(cards)
  var first_with = Map<Text, Int>()
  for at, reading in readings {
    text = printed(reading.rules)
    first = readings[first_with.get_or_insert(text, at)]
    if first.rules != reading.rules {
      return Clash { earlier: first.card, later: reading.card, text }
    }
  }

  none
}
