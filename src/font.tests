const large = Font { size: 1000 }

test "widths are Helvetica's" {
  expect large.width(["Wi", "~"]) == 944 + 222 + 278 + 584
  expect large.width(["火"]) == 1000
}

test "a row takes as many words as fit" {
  words: List<Text> = ["aa", "a", "a"]
  expect large.wrap(words, 1946)?.map(row => row.size) == [2, 1]
  expect large.wrap(words, 1945)?.map(row => row.size) == [1, 2]
  expect large.wrap(words, 1111) is none
}
