// Draws cards nine to a sheet, as a web page to print. Nine fit on both A4 and Letter paper.
// The sheets are SVG, so that the browser can't wrap the text differently from the layout.
import markup
import ./card_text { Passage }
import ./deck { Card, Deck }
import ./font { Font }
import ./keywords { Keyword }
import ./layout { Band, Block, Face, card_height, card_width, gap, margin }
import ./wording { Wording }

const cards_across = 3
const cards_per_sheet = 9

// Spare room becomes a space to sketch in, if it's at least this high.
const min_sketch_height = 1200
const max_sketch_height = 3200

pub data FittedCard { card: read Card, face: Face, dropped_reminders: Int }

// The names of the cards whose text can't be made to fit.
pub data TooLong { names: List<Text> }

spec fn shows_all_rules(face: Face, card: Card) -> Bool {
  layout.rules_shown(face.blocks) == card.rules.flat_map(rule => layout.line_words(rule.lines))
}

proof fn same_lines_have_same_words(passages: [Passage], rules: [Wording]) {
  require passages.filter(passage => not passage.is_reminder).map(passage => passage.lines)
    == rules.map(rule => rule.lines)
  claim layout.rules_given(passages) == rules.flat_map(rule => layout.line_words(rule.lines))
}

fn fit_card(card: Card, defined: [Frozen<Keyword>]) -> FittedCard? {
  claim if result is some(fitted) { fitted.card == card and shows_all_rules(fitted.face, card) }

  passages = card_text.passages(card.rules, defined)
  proof same_lines_have_same_words(passages, card.rules)
  face = try layout.fit(card, passages)
  FittedCard { card, dropped_reminders: passages.size - face.blocks.size, face }
}

pub fn fit_cards(deck: Deck) -> List<FittedCard> {
  // No card is left out, and each has every word of its rules, in order.
  claim if succeeds {
    result.size == deck.cards.size
      and every at in 0..result.size { result[at].card == deck.cards[at] }
  }

  claim if succeeds {
    every fitted in result { shows_all_rules(fitted.face, fitted.card) }
  }

  var cards = List<FittedCard>(), names = List<Text>()
  for at, card in deck.cards {
    invariant if names.is_empty() {
      cards.size == at and every done in 0..at { cards[done].card == deck.cards[done] }
    }

    if fit_card(card, deck.keywords) is some(fitted) {
      cards.push(fitted)
    } else {
      names.push(card.name)
    }
  }

  if not names.is_empty() { fail TooLong { names } }
  cards
}

spec fn is_within_margins(top: Int, height: Int) -> Bool {
  margin <= top and top + height <= card_height - margin
}

// `textLength` holds a row to its measured width, whichever font the printer has.
fn draw_row(words: [Text], lettering: Font, left: Int, top: Int) -> Html {
  // All text is drawn here, so none can be outside a card's margins.
  proved require margin <= left and left + lettering.width(words) <= card_width - margin
  proved require is_within_margins(top, lettering.row_height())

  baseline = top + lettering.row_height() * 4 / 5
  """
    <text x="{left}" y="{baseline}" font-size="{lettering.size}" class="{lettering.style.name}"
      textLength="{lettering.width(words)}" lengthAdjust="spacingAndGlyphs">{words.join(" ")}</text>

    """
}

fn draw_band(band: Band, top: Int) -> Html {
  proved require band.fits() and is_within_margins(top, band.height())

  var drawing: Html = ""
  for at, words in band.left {
    drawing.add(draw_row(words, band.font, margin, top + at * band.font.row_height()))
  }

  for at, words in band.right {
    left = card_width - margin - band.font.width(words)
    drawing.add(draw_row(words, band.font, left, top + at * band.font.row_height()))
  }

  drawing
}

fn draw_block(block: Block, top: Int) -> Html {
  proved require layout.rows_fit(block.rows, block.font)
  proved require is_within_margins(top, block.height())

  var drawing: Html = ""
  for at, row in block.rows {
    left = margin + row.indent
    row_top = top + at * block.font.row_height()
    if row.bullet != :plain {
      drawing.add(draw_row(["{row.bullet.mark}"], block.font, left - block.font.size, row_top))
    }

    drawing.add(draw_row(row.words, block.font, left, row_top))
  }

  drawing
}

fn draw_divider(y: Int) -> Html {
  "<line x1=\"{margin}\" x2=\"{card_width - margin}\" y1=\"{y}\" y2=\"{y}\"/>\n"
}

fn draw_face(face: Face) -> Html {
  var drawing: Html = "<rect width=\"{card_width}\" height=\"{card_height}\"/>\n"
  drawing.add(draw_band(face.header, margin))
  var y = margin + face.header.height() + gap
  drawing.add(draw_divider(y))

  spare = layout.box_height(face.header, face.footer) - face.blocks.sum(block => block.height())
  if spare >= min_sketch_height {
    y += min(spare, max_sketch_height)
    drawing.add(draw_divider(y))
  }

  for at, block in face.blocks {
    invariant y >= margin
      and y + face.blocks[at..].sum(each => each.height()) + gap <= card_height - margin

    drawing.add(draw_block(block, y + gap))
    y += block.height()
  }

  footer_top = card_height - margin - face.footer.height()
  drawing.add(draw_divider(footer_top - gap))
  drawing.add(draw_band(face.footer, footer_top))
  drawing
}

fn place_face(face: Html, x: Int, y: Int) -> Html {
  // The whole card is inside the sheet's 190 by 265 mm, with half a millimeter all around.
  proved require 0 <= x and x + card_width <= 18_900 and 0 <= y and y + card_height <= 26_400

  "<g transform=\"translate({x} {y})\">\n{face}</g>\n"
}

// The cards touch, so that one cut serves two of them.
fn draw_sheet(faces: [Html]) -> Html {
  proved require faces.size <= cards_per_sheet

  var placed: Html = ""
  for at, face in faces {
    x = at % cards_across * card_width
    y = at / cards_across * card_height
    placed.add(place_face(face, x, y))
  }

  """
    <svg xmlns="http://www.w3.org/2000/svg" width="190mm" height="265mm"
      viewBox="-50 -50 19000 26500">
    {placed}</svg>

    """
}

const page_start: Html = embed "sheets.html"

// How every page of sheets begins. Pages that are already saved are known by it, so it can't
// change.
pub const signature =
  "<!doctype html>\n<html lang=\"en\">\n<meta charset=\"utf-8\">\n<title>Cards to cut out</title>"

// Passes the page to `add` a sheet at a time, since a deck may have any number of cards.
pub fn write<E>(cards: [FittedCard], add: fn([u8]) fails E) {
  add(page_start.text())
  var faces = List<Html>()
  for fitted in cards {
    for _ in 0..fitted.card.copies {
      faces.push(draw_face(fitted.face))
      if faces.size == cards_per_sheet { add(draw_sheet(replace(edit faces, [])).text()) }
    }
  }

  if not faces.is_empty() { add(draw_sheet(faces).text()) }
}
