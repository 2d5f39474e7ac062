import ./tokens { tokenize }

test "a definition says where it is, and which words surround it" {
  document = Document("manual", tokenize("Two central processing units (CPUs) share a cache."))
  expect document.definitions == [
    Definition {
      document: "manual",
      short_form: "CPU",
      position: 5,
      expansion: "central processing units",
      start: 1,
      start_offset: 0,
      end: 4,
      fit: 100,
      context: ["cache", "central", "processing", "share", "two", "unit"],
      variant_key: "centralprocessingunit",
    },
  ]
}

test "every definition in a text is kept, in order" {
  document =
    Document("paper", tokenize("multiple sclerosis (MS), MS (mass spectrometry), heart rate (HR)"))
  expect document.definitions.map(found => (found.position, found.expansion))
    == [(3, "multiple sclerosis"), (6, "mass spectrometry"), (15, "heart rate")]
}

const pieces: List<Text> = [
  "(", ")", ",", ".", "-", "", "the", "AB", "ABs", "alpha", "beta", "é", "é–alpha", "/alpha-",
]

test "any jumble of tokens is read, and what's learned is quoted from it" (
  picks: List<u8>,
  odd: Text,
) {
  choices = pieces + [odd]
  all = picks.map(pick => choices[Int(pick) % choices.size])
  for found in Document("jumble", all).definitions {
    quoted = all[found.start..found.end].join("")
    expect found.expansion.replace(" ", "") == quoted[found.start_offset..].replace(" ", "")
    expect not (found.start <= found.position < found.end)
  }
}
