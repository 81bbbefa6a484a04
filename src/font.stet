// Measures and wraps text. All lengths are in hundredths of a millimeter.
import unicode

// Helvetica's and Arial's widths, in thousandths of the type size, from the space to the tilde.
const ascii_widths: List<Int> = [
  278, 278, 355, 556, 556, 889, 667, 191, 333, 333, 389, 584, 278, 333, 278, 278,
  556, 556, 556, 556, 556, 556, 556, 556, 556, 556, 278, 278, 584, 584, 584, 556,
  1015, 667, 667, 722, 722, 667, 611, 778, 722, 278, 500, 667, 556, 833, 722, 778,
  667, 778, 722, 667, 611, 722, 667, 944, 667, 667, 611, 278, 278, 278, 469, 556,
  333, 556, 556, 500, 556, 556, 278, 556, 556, 222, 222, 500, 222, 833, 556, 556,
  556, 556, 333, 500, 278, 556, 500, 722, 500, 500, 500, 334, 260, 334, 584,
]

// This is an estimate beyond ASCII, as is bold type. The sheet has each row drawn at exactly its
// measured width, so a poor estimate squeezes a row, and can't push it off the card.
fn char_width(c: Char) -> Int {
  claim result >= 0

  if ' ' <= c <= '~' { return ascii_widths[Int(c) - 32] }
  min(unicode.char_width(c) * 620, 1000)
}

pub type Style = regular | bold | italic

pub data Font { size: u16, style: Style = :regular }

pub fn Font.row_height(self) -> Int { Int(@size) * 6 / 5 }

pub fn Font.width(self, words: [Text]) -> Int {
  claim result >= 0

  // A bullet fits in an indent of one type size.
  claim if @style != :bold and words is [word] and (word == "•" or word == "–") { result <= @size }

  text = words.join(" ")
  spec is_bullet = text == "•" or text == "–"
  var thousandths = 0
  for c in text.chars {
    invariant if is_bullet {
      (thousandths == 0 and _rest == text) or (thousandths <= 1000 and _rest.is_empty())
    }

    thousandths += char_width(c)
  }

  if @style == :bold { thousandths = thousandths * 108 / 100 }
  (thousandths * @size).ceil_div(1000)
}

// Breaks the words into rows. Returns none if a word is too wide even by itself.
pub fn Font.wrap(self, words: [Text], max_width: Int) -> List<List<Text>>? {
  claim if result is none {
    any at in 0..words.size { @width(words[at..at + 1]) > max_width }
  }

  claim if result is some(rows) { rows.flat_map(row => row) == words }
  claim if result is some(rows) {
    every row in rows { @width(row) <= max_width }
  }

  var rows = List<List<Text>>(), start = 0
  while start < words.size {
    var end = start + 1
    if @width(words[start..end]) > max_width { return none }
    while end < words.size and @width(words[start..end + 1]) <= max_width {
      invariant start < end <= words.size and @width(words[start..end]) <= max_width

      end += 1
    }

    rows.push(words[start..end])
    start = end
  }

  rows
}
