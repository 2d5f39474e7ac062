// Examples of adding and removing documents, and of the calls that fail. Each other subject has a
// file in tests/.

import ./tests/helpers { corpus_of, expansions_of }

test "removing a document leaves the corpus as if it had never been added" {
  kept = ("a", "heart rate (HR) at rest")
  var corpus =
    corpus_of([("b", "Heart Rate (HR), human resources (HR), blood pressure (BP)"), kept])
  earlier_answer = corpus.meanings("HR")
  expect corpus.remove("b")
  expect corpus == corpus_of([kept])
  expect earlier_answer.map(found => found.source_count()) == [2, 1]

  expect not corpus.remove("b")
  expect corpus.remove("a")
  expect corpus == Corpus()
}

test "two sources that share a position keep their order through a removal" {
  var corpus = corpus_of([("a", "heart rate (HR)"), ("b", "heart rate (HR (heart rate))")])
  expect corpus.remove("a")
  expect corpus.meanings("HR")[0].sources().map(source => source.start) == [0, 5]
}

test "an id can't be used twice, until its document is removed" {
  var corpus = corpus_of([("a", "heart rate (HR)")])
  expect corpus.add("a", tokenize("human resources (HR)")) fails :duplicate_id("a")
  expect expansions_of(corpus, "HR") == ["heart rate"]

  expect corpus.remove("a")
  corpus.add("a", tokenize("human resources (HR)"))
  expect expansions_of(corpus, "HR") == ["human resources"]
}

test "a text that was split only at spaces is refused" {
  var corpus = Corpus()
  expect corpus.add("a", ["heart", "rate", "(HR),"]) fails :unsplit_brackets("(HR),")
  corpus.add("a", ["poly(A)", "(RS)-ibuprofen", "(a)", ":)"])
  corpus.add("b", ["(HR)", "blood", "pressure", "(", "BP", ")"])
  corpus.add("c", [])
}

test "a use has to exist, but needn't be defined" {
  corpus = corpus_of([("a", "an MRI")])
  expect corpus.expand("a", each(0, 1)).is_empty()
  expect corpus.expand("b", 0) fails :no_such_document("b")
  expect corpus.expand("a", each(-1, 2, Int.max_value())) fails :no_such_token(_)
}

fn failure_message<E: Shown>(call: fn() fails E) -> Text? {
  call() catch failure { return "{failure}" }
  none
}

test "a call that fails says why" {
  var corpus = corpus_of([("a", "heart rate (HR)")])
  expect failure_message(() => corpus.add("a", [])) == "there's already a document called a"
  expect failure_message(() => { _ = corpus.expand("b", 0) }) == "there's no document called b"
  expect failure_message(() => { _ = corpus.expand("a", 5) })
    == "the document has no token at position 5"
  expect failure_message(() => corpus.add("b", ["heart", "rate", "(HR),"]))
    == "the brackets in (HR), have to be tokens of their own"
}
