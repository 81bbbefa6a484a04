// Reads a deck file as an outline: lines of words, each with the lines indented below it.
import unicode

// Something wrong in a deck file, worded for its author.
pub data Mistake { line_number: Int, message: Text }

pub data Entry { line_number: Int, words: List<Text>, children: List<Entry> = [] }
  where words.size > 0

pub fn Entry.head(self) -> Str { @words[0] }
pub fn Entry.rest(self) -> [Text] { @words[1..] }

pub fn Entry.mistake(self, message: Str) -> Mistake {
  Mistake { line_number: @line_number, message }
}

pub fn Entry.expect_no_children(self) {
  if @children.first() is some(child) {
    fail child.mistake("this line is indented, but the line above it takes nothing below it")
  }
}

data Line { indent: Text, entry: Entry }

pub fn is_comment(text: Str) -> Bool { text.starts_with("#") }

// An editor may show what follows this on a line of its own, as it does after a lone CR.
fn may_break_line(c: Char) -> Bool {
  c != '\t' and unicode.category(c) is :control | :line_separator | :paragraph_separator
}

fn read_lines(source: Str) -> List<Line> {
  var lines = List<Line>()
  for index, text in source.trim_prefix("\u{feff}").lines() {
    line_number = index + 1
    (visible, _) = unicode.split_suffix_where(text, c => c.is_space())
    if visible.chars.any(may_break_line) {
      fail Mistake {
        line_number,
        message: "this line has a control character or an unusual line break. End lines with LF or CR LF",
      }
    }

    (indent, content) = unicode.split_prefix_where(text, c => c.is_space())
    if content.is_empty() or is_comment(content) { continue }

    words = unicode.words(content).map(word => unicode.nfc(word))
    if words.any(word => word.chars.any(c => c.is_unsafe_to_print())) {
      fail Mistake { line_number, message: "this line has a character that can't be printed" }
    }

    lines.push(Line { indent, entry: Entry { line_number, words } })
  }

  lines
}

// Reads the lines from `next` on that have exactly this indent, with all that's below them.
fn read_level(lines: [Line], edit next: Int, indent: Str) -> List<Entry> {
  var entries = List<Entry>()
  while lines.get(next) is some(line) and line.indent == indent {
    next += 1
    var children = List<Entry>()
    if lines.get(next) is some(below)
        and below.indent != indent
        and below.indent.starts_with(indent) {
      children = read_level(lines, edit next, below.indent)
    }

    entries.push(Entry { ..line.entry, children })
  }

  entries
}

pub fn parse(source: Str) -> List<Entry> {
  lines = read_lines(source)
  var next = 0
  entries = read_level(lines, edit next, "")
  if lines.get(next) is some(stray) {
    fail stray.entry.mistake("this line's indent doesn't line up with any line above it")
  }

  entries
}
