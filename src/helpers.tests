import ./deck

// Lets a test write an outline on one line, as in "card A [ on play [ x; y ] ]".
pub fn unfold_outline(folded: Str) -> Text {
  var source = "", depth = 0, is_line_start = true
  for word in folded.replace(";", " ;").words() {
    if word is "[" | "]" | ";" {
      if word == "[" { depth += 1 }
      if word == "]" { depth -= 1 }
      if not is_line_start { source += "\n" }
      is_line_start = true
    } else {
      source += if is_line_start { "  ".repeat(depth) } else { " " }
      source += word
      is_line_start = false
    }
  }

  source
}

// Why a deck that's written that way is refused, or "accepted".
pub fn complaint(folded: Str) -> Text {
  _ = deck.parse(unfold_outline(folded)) catch mistake {
    return "{mistake.line_number}: {mistake.message}"
  }

  "accepted"
}
