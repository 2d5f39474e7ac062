fn corpus_of(texts: [(Str, Str)]) -> Corpus {
  var corpus = Corpus()
  for (id, text) in texts { corpus.add(id, tokenize(text)) }
  corpus
}

fn Corpus.expansions(self, short_form: Str) -> List<Text> {
  @meanings(short_form).map(found => found.expansion())
}

test "trivial variants are one meaning, and other expansions aren't" {
  corpus = corpus_of([
    ("a", "a cost per unit (CPU)"),
    ("b", "the central processing unit (CPU)"),
    ("c", "two Central-Processing Units (CPUs)"),
    ("d", "its C.P.U. (central processing unit)"),
  ])

  expect corpus.expansions(each("CPU", "CPUs")) == ["central processing unit", "cost per unit"]
  expect corpus.meanings("CPU")[0].sources().map(source => source.document) == ["b", "c", "d"]
  expect corpus.meanings(each("cpu", "GPU", "")).is_empty()
}

test "a source leads back to its tokens" {
  corpus = corpus_of([("a", "Her heart rate (HR) fell.")])
  source = corpus.meanings("HR")[0].sources()[0]
  expect corpus.tokens(source.document) is some(all)
    and all[source.start..source.end] == ["heart", "rate"]
  expect corpus.tokens("b") is none
}

test "removing a document leaves the corpus as if it had never been added" {
  kept = ("a", "heart rate (HR) at rest")
  var corpus =
    corpus_of([("b", "Heart Rate (HR), human resources (HR), blood pressure (BP)"), kept])
  earlier_answer = corpus.meanings("HR")
  expect corpus.remove("b")
  expect corpus == corpus_of([kept])
  expect earlier_answer.map(found => found.source_count()) == [2, 1]

  expect not corpus.remove("b")
  expect corpus.remove("a")
  expect corpus == Corpus()
}

test "an id can't be used twice, until its document is removed" {
  var corpus = corpus_of([("a", "heart rate (HR)")])
  expect corpus.add("a", tokenize("human resources (HR)")) fails :duplicate_id("a")
  expect corpus.expansions("HR") == ["heart rate"]

  expect corpus.remove("a")
  corpus.add("a", tokenize("human resources (HR)"))
  expect corpus.expansions("HR") == ["human resources"]
}

test "a text that was split only at spaces is refused" {
  var corpus = Corpus()
  expect corpus.add("a", ["heart", "rate", "(HR),"]) fails :unsplit_brackets("(HR),")
  corpus.add("a", ["poly(A)", "(RS)-ibuprofen", "(a)", ":)"])
  corpus.add("b", ["(HR)", "blood", "pressure", "(", "BP", ")"])
  corpus.add("c", [])
}
