fn sketch(entries: [Entry]) -> Text {
  entries.map(entry => "{entry.words.join("+")}({sketch(entry.children)})").join(" ")
}

test "indented lines belong to the line above" {
  expect sketch(parse("a  b\n  c\n     d\n  e\nf\n\tg")) == "a+b(c(d()) e()) f(g())"
}

test "comments, blank lines and what editors add are ignored" {
  expect sketch(parse("\u{feff}a #1\r\n\r\n# note\r\n\u{a0}\u{a0}b \r\n")) == "a+#1(b())"
  expect parse("").is_empty()
}

test "a line that doesn't line up is refused" {
  expect parse("a\n    b\n  c") fails Mistake { line_number: 3, .. }
  expect parse("a\n  b\n\tc") fails Mistake { line_number: 3, .. }
  expect parse("\n a") fails Mistake { line_number: 2, .. }
}

test "control characters are refused" {
  expect parse("a\nb\u{1b}[2J") fails Mistake { line_number: 2, .. }
  expect parse("a\nb\u{202e}c") fails Mistake { line_number: 2, .. }
}

test "any text is read or refused" (source: Text) {
  _ = parse(source) catch mistake { expect mistake.line_number >= 1 }
}
