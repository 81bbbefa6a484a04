const card = Card { name: "Ember Imp", cost: "2", type_line: "Creature", stats: "2/1" }

fn passage(word_count: Int, is_reminder: Bool = false, depth: Int = 0) -> Passage {
  Passage { is_reminder, lines: [Line { depth, text: "word ".repeat(word_count) }] }
}

fn outcome(passages: [Passage]) -> Text {
  face = fit(card, passages) else return "refused"
  counts = face.blocks.map(block => "{block.rows.sum(row => row.words.size)}")
  "{counts.join(" ")} at {face.footer.font.size}"
}

test "reminders are kept while there's room, and dropped before the type shrinks" {
  expect outcome([passage(10), passage(20, true)]) == "10 20 at 318"
  expect outcome([passage(10), passage(50, true), passage(80), passage(5, true)])
    == "10 80 5 at 318"
}

test "long rules shrink the type, and at last are refused" {
  expect outcome([passage(260)]) == "260 at 212"
  expect outcome([passage(400)]) == "refused"
}

test "a long name wraps, and a word too wide for the card is refused" {
  expect fit(Card { ..card, name: "Very ".repeat(8) }, [])?.header.left.size == 2
  expect fit(Card { ..card, name: "W".repeat(40) }, []) is none
}

type WordCount = Int where 1 <= it <= 90
type Depth = Int where 0 <= it <= 4

test "nothing leaves the box, and reminders never cost the rules anything" (
  shapes: List<(WordCount, Bool, Depth)>,
) {
  passages = shapes.map(((count, is_reminder, depth)) => passage(count, is_reminder, depth))
  bare = fit(card, passages.filter(given => not given.is_reminder))
  face = fit(card, passages) else {
    expect bare is none
    return
  }

  expect bare?.blocks == face.blocks.filter(block => not block.is_reminder)
  expect face.blocks.sum(block => block.height()) <= box_height(face.header, face.footer)
  for block in face.blocks {
    expect block.rows.all(row => row.indent + block.font.width(row.words) <= inner_width)
  }
}
