// Reads the saved page back as a printer would, and measures where everything lands.
import ./card_text { Passage }
import ./deck
import ./helpers { deck_of }
import ./prose { Line }

// Lengths are in hundredths of a millimeter.
data Area { left: Int, top: Int, right: Int, bottom: Int }

fn Area.holds(self, inner: Area) -> Bool {
  @left <= inner.left <= inner.right <= @right and @top <= inner.top <= inner.bottom <= @bottom
}

fn Area.overlaps(self, other: Area) -> Bool {
  @left < other.right and other.left < @right and @top < other.bottom and other.top < @bottom
}

fn are_apart(areas: [Area]) -> Bool {
  for at, area in areas {
    if areas[..at].any(earlier => earlier.overlaps(area)) { return false }
  }

  true
}

data Run { area: Area, font: Font, text: Text }

// The outline is on the sheet, and the rest is measured from the outline's corner.
data PrintedCard { outline: Area, runs: List<Run>, dividers: List<Area> }
data Sheet { width: Int, height: Int, view: Area, cards: List<PrintedCard> }

fn between(text: Str, start: Str, end: Str) -> Text {
  rest = text.cut_text(start).1 else panic("no {start} in {text}")
  rest.cut_text(end).0
}

fn numbers(text: Str) -> List<Int> {
  text.words().map(word => word.trim_suffix("mm").to_int() else panic("{word} isn't a number"))
}

fn attribute(tag: Str, name: Str) -> Int { numbers(between(tag, " {name}=\"", "\""))[0] }

fn tags(text: Str, name: Str) -> List<Text> { text.split_text("<{name}").map(tag => "{tag}")[1..] }

// Helvetica's letters reach at most 0.93 of the type size above the baseline, and 0.23 below it.
fn read_run(tag: Str) -> Run {
  (left, baseline, size) = (attribute(tag, "x"), attribute(tag, "y"), attribute(tag, "font-size"))
  style = font.Style.from_name(between(tag, "class=\"", "\"")) else panic("no style in {tag}")
  Run {
    area: Area {
      left,
      top: baseline - size * 93 / 100,
      right: left + attribute(tag, "textLength"),
      bottom: baseline + size * 23 / 100,
    },
    font: Font { size: u16(size), style },
    text: between(tag, ">", "</text>").replace("&#39;", "'").replace("&quot;", "\""),
  }
}

fn read_divider(tag: Str) -> Area {
  Area {
    left: attribute(tag, "x1"),
    top: attribute(tag, "y1"),
    right: attribute(tag, "x2"),
    bottom: attribute(tag, "y2"),
  }
}

fn area_at(corner: [Int], width: Int, height: Int) -> Area {
  Area { left: corner[0], top: corner[1], right: corner[0] + width, bottom: corner[1] + height }
}

fn read_card(group: Str) -> PrintedCard {
  rect = between(group, "<rect", ">")
  corner = numbers(between(group, "translate(", ")"))
  PrintedCard {
    outline: area_at(corner, attribute(rect, "width"), attribute(rect, "height")),
    runs: tags(group, "text").map(tag => read_run(tag)),
    dividers: tags(group, "line").map(tag => read_divider(tag)),
  }
}

fn printed(cards: [FittedCard]) -> List<Sheet> {
  var page = List<u8>()
  write(cards, piece => page.extend(piece))
  tags(page.utf8_lossy(), "svg").map(svg => {
    view = numbers(between(svg, "viewBox=\"", "\""))
    Sheet {
      width: attribute(svg, "width") * 100,
      height: attribute(svg, "height") * 100,
      view: area_at(view, view[2], view[3]),
      cards: tags(svg, "g ").map(group => read_card(group)),
    }
  })
}

fn printed_deck(folded: Str) -> List<Sheet> { printed(fit_cards(deck_of(folded))) }

test "every copy is printed at 63 by 88 mm, on the paper and clear of the others" {
  copies = each(1, 8, 9, 10, 19)
  all = printed_deck("card A [ copies {copies} ] card B")
  expect all.size == (copies + 1).ceil_div(9)
  expect all.flat_map(sheet => sheet.cards.map(card => card.runs[0].text)).join("")
    == "A".repeat(copies) + "B"

  // A4 is the narrower paper, and Letter the shorter.
  page_margin = numbers(between(page_start.text(), "@page \{ margin:", "}"))[0] * 100
  for sheet in all {
    expect sheet.width + 2 * page_margin <= 21_000 and sheet.height + 2 * page_margin <= 27_940
    expect sheet.view == area_at([sheet.view.left, sheet.view.top], sheet.width, sheet.height)
    outlines = sheet.cards.map(card => card.outline)
    expect are_apart(outlines)
    for outline in outlines {
      expect sheet.view.holds(outline)
      expect outline == area_at([outline.left, outline.top], 6300, 8800)
    }
  }
}

// A cut may stray by 3 mm.
const safe_area = Area { left: 300, top: 300, right: 6000, bottom: 8500 }

fn expect_legible(card: PrintedCard) {
  areas = card.runs.map(run => run.area) + card.dividers
  expect areas.filter(area => not safe_area.holds(area)) == []
  expect are_apart(areas)
  for run in card.runs {
    expect run.font.size >= 212  // 6 points
    expect run.area.right - run.area.left == run.font.width([run.text])
  }
}

// The text from top to bottom and left to right, whatever order it was drawn in.
fn reading(runs: [Run]) -> Text {
  runs.sorted_by(run => (run.area.bottom, run.area.left)).map(run => run.text).join(" ")
}

type WordCount = Int where 1 <= it <= 45
type Depth = Int where 0 <= it <= 4
data Shape { words: WordCount, depth: Depth, bullet: prose.Bullet }

// Every word starts with its line's depth, and no two are the same.
fn passage(name: Str, shapes: [Shape], is_reminder: Bool) -> Passage {
  lines = List.filled_by(shapes.size, at => {
    Shape { words, depth, bullet } = shapes[at]
    text = List.filled_by(words, word => "{depth}{name}{at}w{word}").join(" ")
    Line { depth, bullet: if depth == 0 { :plain } else { bullet }, text }
  })

  Passage { is_reminder, lines }
}

fn as_read(passages: [Passage]) -> Text {
  lines = passages.flat_map(each => each.lines)
  lines
    .map(line => if line.bullet == :plain { line.text } else { "{line.bullet.mark} {line.text}" })
    .join(" ")
}

// Returns false if the rules don't fit on a card.
fn expect_printed_whole(card: Card, passages: [Passage]) -> Bool {
  face = layout.fit(card, passages) else return false
  drawn = printed([FittedCard { card, face, dropped_reminders: 0 }])[0].cards[0]
  expect_legible(drawn)

  rules = drawn.runs.filter(run => run.font.style == :regular)
  expect reading(rules) == as_read(passages.filter(given => not given.is_reminder))

  // Only its indent shows what a row belongs to.
  for run in rules {
    depth = run.text.bytes[0].to_digit(10) else continue
    expect run.area.left == 350 + depth * Int(run.font.size)
  }

  // The bands are above and below all the rest.
  (top, bottom) = (drawn.dividers[0].top, drawn.dividers[drawn.dividers.size - 1].top)
  expect drawn.runs.all(run => (run.font.style == :bold) != (top < run.area.top < bottom))
  bands = drawn.runs.filter(run => run.font.style == :bold).map(run => run.text)
  expect bands.join(" ") == [card.name, card.cost, card.type_line, card.stats].join(" ")
  true
}

type Repeats = Int where 1 <= it <= 9
type Shapes = List<Shape> where 1 <= it.size <= 3

fn labeled(repeats: [Repeats; 4]) -> Card {
  labels = repeats.map(count => List.filled(count, "Wow").join(" "))
  Card { name: labels[0], cost: labels[1], type_line: labels[2], stats: labels[3] }
}

test "any card that fits is printed whole, with nothing over its edge or over anything else" (
  repeats: [Repeats; 4],
  given: List<(Shapes, Bool)>,
) {
  var passages = List<Passage>()
  for at, (shapes, is_reminder) in given {
    passages.push(passage("p{at}l", shapes, is_reminder))
    if not expect_printed_whole(labeled(repeats), passages) { break }
  }
}

test "so is every card from an empty one to the fullest, a row at a time" {
  card = labeled(each([1, 1, 1, 1], [9, 1, 1, 9], [1, 9, 9, 1]))
  (row, per_passage) = (Shape { words: 1, depth: each(0, 2), bullet: :step }, each(1, 40))
  var rows = List<Shape>()
  loop {
    passages = rows.chunks(per_passage).map(shapes => passage("l", shapes, false))
    if not expect_printed_whole(card, passages) { break }
    rows.push(row)
  }

  expect rows.size > 12
}

const example: [u8] = embed "../examples/embers.cards"

test "the example's cards are printed with all of their text" {
  parsed = deck.parse(example.utf8_lossy())
  cards = parsed.cards.map(card => Card { ..card, copies: 1 })
  drawn = printed(fit_cards(Deck { ..parsed, cards })).flat_map(sheet => sheet.cards)
  expect drawn.size == cards.size
  for at, card in cards {
    expect_legible(drawn[at])
    text = reading(drawn[at].runs.filter(run => run.font.style != :bold))
    expect text == as_read(card_text.passages(card.rules, parsed.keywords))
  }
}
