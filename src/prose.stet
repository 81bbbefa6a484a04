// Collects words into sentences, and sentences into lines.
import ./english

pub table Bullet | mark: Str {
  plain          | ""
  option         | "•"
  step           | "–"
}

// A paragraph, before it's wrapped. Depth 0 is the margin, and has no bullet.
pub data Line { depth: Int = 0, bullet: Bullet = :plain, text: Text }
  where depth > 0 or (depth == 0 and bullet == :plain)

pub fn Line.indented(self) -> Text {
  if @depth == 0 { return @text }
  mark = if @bullet == :plain { " " } else { @bullet.mark }
  "{"  ".repeat(@depth - 1)}{mark} {@text}"
}

pub type Prose {
  finished: List<Line>,
  line: Line,
  starts_sentence: Bool,
  owes_article: Bool = false,
}

pub fn Prose.new() -> Prose {
  Prose { finished: [], line: Line { text: "" }, starts_sentence: true }
}

pub fn Prose.say(edit self, words: Str) {
  if replace(edit @owes_article, false) { return @say(english.with_article(words)) }
  if not @line.text.is_empty() { @line.text += " " }
  @line.text += if @starts_sentence { english.capitalized(words) } else { words }
  @starts_sentence = false
}

// Puts "a" or "an" before whatever is said next.
pub fn Prose.article(edit self) { @owes_article = true }

pub fn Prose.comma(edit self) { @line.text += "," }

// Ends a sentence with a period, or the costs or a heading with a colon.
pub fn Prose.stop(edit self, mark: Str = ".") {
  @line.text += mark
  @starts_sentence = true
}

pub fn Prose.start_line(edit self, depth: Int, bullet: Bullet) {
  @finished.push(replace(edit @line, Line { depth, bullet, text: "" }))
}

// Comes back to this depth after a list. Returns whether there was a list to come back from.
pub fn Prose.leave_list(edit self, depth: Int) -> Bool {
  if @line.depth == depth { return false }
  @start_line(depth, :plain)
  true
}

pub fn Prose.lines(self) -> List<Line> { @finished + [@line] }
