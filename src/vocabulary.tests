fn extended(source: Str) -> Vocabulary {
  var vocabulary = standard()
  vocabulary.learn(outline.parse(source))
  vocabulary
}

test "a deck adds words, and phrases that use lists declared anywhere" {
  vocabulary = extended("action <player> brew|brews <potion>\nwords potion elixir|elixirs")
  expect vocabulary.find_word("potion", "elixirs")
    == Forms { plain: "elixir", inflected: "elixirs" }
  expect vocabulary.find_word("resource", "elixir") is none
  expect vocabulary.phrases.last() is some(phrase) and phrase.parts == [Part.slot(:word("potion"))]
}

test "declaring something again changes nothing" {
  expect extended(standard_source()) == standard()
}

test "a deck can't bring in its own it" {
  source = each("action <player> flip <thing> and tap it", "words token It", "moment its end")
  expect extended(source) fails outline.Mistake {
    message: "leave out `it` and `its`: the program writes `it` where that's clear",
    ..,
  }
}

test "malformed declarations are refused" {
  source = each(
    "words type",
    "words number x",
    "words type target",
    "words type a|b|c",
    "words type card|cards",
    "moment",
    "action",
    "action draw",
    "action <number> win",
    "action <player> eat <pie>",
    "action <player> eat <thing>,",
    "action <thing> lose|loses <their> way",
    "moment dawn\n  x",
  )
  expect extended(source) fails outline.Mistake { .. }
}
