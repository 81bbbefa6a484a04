test "numbers up to ten are spelled out" {
  expect [0, 2, 10, 11].map(cardinal).join(" ") == "zero two ten 11"
  expect [1, 10, 11, 21, 22, 23, 112].map(n => ordinal(n)).join(" ")
    == "first tenth 11th 21st 22nd 23rd 112th"
}

test "a number reads back" (number: u32) { expect read_number(cardinal(number)) == Int(number) }

test "negative and oversized numbers aren't read" {
  expect read_number(each("-1", "+1", "1.5", "", "9223372036854775808")) is none
}

test "the article goes by sound" {
  expect ["ally", "card", "unit", "untapped unit", "Élan", "heir", "honey"]
      .map(noun => with_article(noun))
      .join(", ")
    == "an ally, a card, a unit, an untapped unit, an Élan, an heir, a honey"
}

expect capitalized("élan vital") == "Élan vital"

test "it is found in any form, but not inside other words" {
  expect says_it(each("it", "It's", "(its)", "hit itself."))
  expect not says_it(each("item", "hit", "spirits"))
}
