// Examples of making, withdrawing and listing corrections.

import abbreviations { Correction, Corpus, tokenize }

fn corpus_of(texts: [(Str, Str)]) -> Corpus {
  var corpus = Corpus()
  for (id, text) in texts { corpus.add(id, tokenize(text)) }
  corpus
}

fn expansions_at(corpus: Corpus, id: Str, position: Int) -> List<Text> {
  corpus.expand(id, position).map(candidate => candidate.expansion)
}

fn undefined_forms(corpus: Corpus) -> List<Text> {
  corpus.glossary().undefined.map(entry => entry.short_form)
}

// Returns why a correction is refused, having checked that it changes nothing.
fn refusal(corpus: Corpus, correction: Correction) -> Text? {
  var tried = copy corpus
  tried.correct(correction) catch reason {
    expect tried == corpus and not tried.withdraw(correction) and tried == corpus
    return "{reason}"
  }

  none
}

test "a known form is left off the undefined list, and can still be defined" {
  var corpus = corpus_of([("a", "NAME: the FDA reads APIs and API-based tools")])
  for form in ["NAME", "API", "APIs"] { corpus.correct(:mark_known(form)) }
  expect corpus.corrections() == [:mark_known("API"), :mark_known("NAME")]
  expect undefined_forms(corpus) == ["FDA"]

  corpus.add("b", tokenize("application programming interface (API)"))
  expect corpus.glossary().defined.map(entry => entry.short_form) == ["API"]
  expect expansions_at(corpus, "a", 5) == ["application programming interface"]
}

test "a form stays known until that's withdrawn, whatever documents come and go" {
  var corpus = corpus_of([("a", "NAME")])
  corpus.correct(:mark_known("NAME"))
  expect corpus.remove("a")
  corpus.add("b", ["NAME"])
  expect undefined_forms(corpus) == [] and not corpus.withdraw(:mark_known("Name"))

  expect corpus.withdraw(:mark_known("N.A.M.E.")) and not corpus.withdraw(:mark_known("NAME"))
  expect corpus == corpus_of([("b", "NAME")])
}

test "only a short form can be marked as known" {
  token = each("(", "", "A", "42", "-LRB-", "if", "A B", "ABCDEFGHIJKLM")
  expect refusal(Corpus(), :mark_known(token)) == "\"{token}\" can't be a short form"
}
