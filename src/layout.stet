// Fits a card's text on its face. All lengths are in hundredths of a millimeter.
import ./card_text { Passage }
import ./deck { Card }
import ./font { Font }
import ./prose { Bullet, Line }

// A poker card's size, so that a prototype slides into an ordinary sleeve.
pub const card_width = 6300
pub const card_height = 8800
pub const margin = 350
pub const inner_width = card_width - 2 * margin

// The space after a passage, and on each side of a dividing line.
pub const gap = 140

// These are 9, 8, 7 and 6 points. Anything smaller is too hard to read.
const type_sizes: List<u16> = [318, 282, 247, 212]

pub data Row { indent: Int, bullet: Bullet, words: List<Text> }

// A passage, wrapped to the card's width.
pub data Block { is_reminder: Bool, font: Font, rows: List<Row> }

pub fn Block.height(self) -> Int { @rows.size * @font.row_height() + gap }

// A strip with text on each side: the name and the cost, or the type and the stats.
pub data Band { font: Font, left: List<List<Text>>, right: List<List<Text>> }

pub fn Band.height(self) -> Int { max(max(@left.size, @right.size), 1) * @font.row_height() }

// Each row is between the margins, and so is its bullet, which hangs in the indent.
pub spec fn rows_fit(rows: [Row], lettering: Font) -> Bool {
  lettering.style != :bold and every row in rows {
    row.indent >= (if row.bullet == :plain { 0 } else { Int(lettering.size) })
      and row.indent + lettering.width(row.words) <= inner_width
  }
}

pub spec fn Band.fits(self) -> Bool {
  (every words in @left { @font.width(words) <= inner_width })
    and every words in @right { @font.width(words) <= inner_width }
}

pub type Face {
  pub readonly header: Band,
  pub readonly blocks: List<Block>,
  pub readonly footer: Band,
}
  // Nothing runs past the bottom of the box, or past either margin.
  claim @blocks.sum(block => block.height()) <= box_height(@header, @footer)
  claim @header.fits() and @footer.fits()
  claim every block in @blocks { rows_fit(block.rows, block.font) }

// The height that's left between the bands.
pub fn box_height(header: Band, footer: Band) -> Int {
  card_height - 2 * margin - 3 * gap - header.height() - footer.height()
}

fn words_of(text: Str) -> List<Text> {
  claim result == text.word_list()

  text.words().map(word => "{word}")
}

pub spec fn rules_given(passages: [Passage]) -> [Text] {
  passages.filter(passage => not passage.is_reminder).flat_map(passage => line_words(passage.lines))
}

pub spec fn rules_shown(blocks: [Block]) -> [Text] {
  blocks.filter(block => not block.is_reminder).flat_map(block => row_words(block.rows))
}

pub spec fn line_words(lines: [Line]) -> [Text] { lines.flat_map(line => words_of(line.text)) }
spec fn row_words(rows: [Row]) -> [Text] { rows.flat_map(row => row.words) }

fn set_line(line: Line, lettering: Font) -> List<Row>? {
  proved require lettering.style != :bold
  claim if result is some(rows) {
    row_words(rows) == words_of(line.text) and rows_fit(rows, lettering)
  }

  indent = line.depth * lettering.size
  wrapped = try lettering.wrap(words_of(line.text), inner_width - indent)
  var rows = List<Row>()
  for at, words in wrapped {
    invariant row_words(rows) == wrapped[..at].flat_map(row => row)

    rows.push(Row { indent, bullet: if at == 0 { line.bullet } else { :plain }, words })
  }

  rows
}

fn set_passage(passage: Passage, size: u16) -> Block? {
  claim if result is some(block) {
    block.is_reminder == passage.is_reminder and row_words(block.rows) == line_words(passage.lines)
  }

  claim if result is some(block) { rows_fit(block.rows, block.font) }

  lettering = Font { size, style: if passage.is_reminder { :italic } else { :regular } }
  var rows = List<Row>()
  for line in passage.lines { rows.append(try set_line(line, lettering)) }

  Block { is_reminder: passage.is_reminder, font: lettering, rows }
}

fn set_passages(passages: [Passage], size: u16) -> List<Block>? {
  claim if result is some(blocks) { rules_shown(blocks) == rules_given(passages) }
  claim if result is some(blocks) {
    every block in blocks { rows_fit(block.rows, block.font) }
  }

  var blocks = List<Block>()
  for at, passage in passages {
    invariant rules_shown(blocks) == rules_given(passages[..at])

    if set_passage(passage, size) is some(block) {
      blocks.push(block)
    } else if not passage.is_reminder {
      return none
    }
  }

  blocks
}

// The height that a block can't do without.
fn Block.needed_height(self) -> Int {
  if @is_reminder { 0 } else { @height() }
}

// Sets aside the room that the rules need, and gives what's left to each reminder that fits in it.
fn fill_box(blocks: [Block], height: Int) -> List<Block>? {
  claim if result is some(kept) {
    kept.filter(block => not block.is_reminder) == blocks.filter(block => not block.is_reminder)
      and kept.sum(block => block.height()) <= height
      and every block in kept { blocks.has(block) }
  }

  // Reminders are never the reason that a box is too small.
  claim (result is none) == (blocks.sum(block => block.needed_height()) > height)

  var spare = height - blocks.sum(block => block.needed_height())
  if spare < 0 { return none }
  var kept = List<Block>()
  for at, block in blocks {
    invariant spare >= 0
      and kept.sum(each => each.height()) + blocks[at..].sum(each => each.needed_height()) + spare
        == height

    if block.is_reminder {
      if block.height() > spare { continue }
      spare -= block.height()
    }

    kept.push(block)
  }

  kept
}

fn set_band(left: Str, right: Str, size: u16) -> Band? {
  claim if result is some(band) { band.fits() }

  lettering = Font { size, style: :bold }
  right_rows = try lettering.wrap(words_of(right), inner_width / 2)
  taken = right_rows.map(row => lettering.width(row) + size).max() else 0
  Band {
    font: lettering,
    left: try lettering.wrap(words_of(left), inner_width - taken),
    right: right_rows,
  }
}

fn fit_at(card: Card, passages: [Passage], size: u16) -> Face? {
  header = try set_band(card.name, card.cost, size + size / 6)
  footer = try set_band(card.type_line, card.stats, size)
  blocks = try fill_box(try set_passages(passages, size), box_height(header, footer))
  Face { header, blocks, footer }
}

// Uses the largest type in which the rules fit. Returns none if they don't fit in any.
pub fn fit(card: Card, passages: [Passage]) -> Face? {
  // Every word of the rules is on the face, in order.
  claim if result is some(face) { rules_shown(face.blocks) == rules_given(passages) }

  for size in type_sizes {
    if fit_at(card, passages, size) is some(face) { return face }
  }

  none
}
