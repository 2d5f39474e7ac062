import ./tokens { tokenize }

expect topic_words(tokenize("The 12 MRIs of Nerves (and a nerve's B-cells)"), "MRI")
  == ["cell", "nerve"]

expect topic_words(["-LRB-", "-RRB-"], "MRI").is_empty()

test "the context reaches twenty tokens each way" {
  filler = "of ".repeat(19)
  all = tokenize("far left {filler} MRI {filler} right away")
  expect around(all, 21, 22, "MRI") == ["left", "right"]
}
