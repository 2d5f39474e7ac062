// Examples of making, withdrawing and listing corrections.

import abbreviations { Correction, Corpus, tokenize }

fn corpus_of(texts: [(Str, Str)]) -> Corpus {
  var corpus = Corpus()
  for (id, text) in texts { corpus.add(id, tokenize(text)) }
  corpus
}

fn expansions_at(corpus: Corpus, id: Str, position: Int) -> List<Text> {
  corpus.expand(id, position).map(candidate => candidate.expansion)
}

fn undefined_forms(corpus: Corpus) -> List<Text> {
  corpus.glossary().undefined.map(entry => entry.short_form)
}

// Returns why a correction is refused, having checked that it changes nothing.
fn refusal(corpus: Corpus, correction: Correction) -> Text? {
  var tried = copy corpus
  tried.correct(correction) catch reason {
    expect tried == corpus and not tried.withdraw(correction) and tried == corpus
    return "{reason}"
  }

  none
}

test "a known form is left off the undefined list, and can still be defined" {
  var corpus = corpus_of([("a", "NAME: the FDA reads APIs and API-based tools")])
  for form in ["NAME", "API", "APIs"] { corpus.correct(:mark_known(form)) }
  expect corpus.corrections() == [:mark_known("API"), :mark_known("NAME")]
  expect undefined_forms(corpus) == ["FDA"]

  corpus.add("b", tokenize("application programming interface (API)"))
  expect corpus.glossary().defined.map(entry => entry.short_form) == ["API"]
  expect expansions_at(corpus, "a", 5) == ["application programming interface"]
}

test "a form stays known until that's withdrawn, whatever documents come and go" {
  var corpus = corpus_of([("a", "NAME")])
  corpus.correct(:mark_known("NAME"))
  expect corpus.remove("a")
  corpus.add("b", ["NAME"])
  expect undefined_forms(corpus) == [] and not corpus.withdraw(:mark_known("Name"))

  expect corpus.withdraw(:mark_known("N.A.M.E.")) and not corpus.withdraw(:mark_known("NAME"))
  expect corpus == corpus_of([("b", "NAME")])
}

test "only a short form can be marked as known" {
  token = each("(", "", "A", "42", "-LRB-", "if", "A B", "ABCDEFGHIJKLM")
  expect refusal(Corpus(), :mark_known(token)) == "\"{token}\" can't be a short form"
}

const ed_manual = "Patterns are roughly those of ed (RE). Each RE matches."

test "a rejected expansion doesn't count, even for its own document's uses" {
  var corpus = corpus_of([("a", ed_manual), ("b", "a regular expression (RE)")])
  corpus.correct(:reject("RE", "Roughly those of ed"))
  expect corpus.expand("a", 11) is [only]
    and only.expansion == "regular expression"
    and only.nearest == :elsewhere
    and only.score == 0.2
  expect corpus.glossary().conflicts().is_empty()

  expect corpus.remove("b")
  expect corpus.glossary().defined.is_empty() and undefined_forms(corpus) == ["RE"]
  expect corpus.glossary().undefined[0].uses.map(use => use.position) == [7, 11]

  expect corpus.withdraw(:reject("RE", "Roughly those of ed"))
  expect expansions_at(corpus, "a", 11) == ["roughly those of ed"]
  expect corpus.expand("a", 11)[0].nearest is :earlier(source) and source.position == 7
}

test "a rejection covers trivial variants and later documents, but no other short form" {
  var corpus = Corpus()
  corpus.correct(:reject("HRs", "Heart-Rates"))
  corpus.correct(:reject("HR", "heart rate"))
  expect corpus.corrections() == [:reject("HR", "Heart-Rates")]

  corpus.add("a", tokenize("heart rate (H.R.), heart rate (HRT)"))
  expect corpus.glossary().defined.map(entry => entry.short_form) == ["HRT"]
  expect corpus.withdraw(:reject("H.R.", "heartrate")) and corpus.corrections().is_empty()
}

test "a rejected definition doesn't decide which form a hyphenated token is a use of" {
  (part, whole) = ("tumor necrosis factor", "another new trial in tumor necrosis factor")
  var corpus = corpus_of([("a", "{part} (TNF) anti-TNF"), ("b", "{whole} (anti-TNF)")])
  corpus.correct(:reject("TNF", part))
  expect expansions_at(corpus, "a", 6) == [whole]

  own = "any new trial in tumor necrosis factor"
  corpus =
    corpus_of([("a", "{part} (TNF) anti-TNF. {own} (anti-TNF)"), ("b", "{whole} (anti-TNF)")])
  expect expansions_at(corpus, "a", 6) == [own, whole]
  corpus.correct(:reject("anti-TNF", own))
  expect expansions_at(corpus, "a", 6) == [part]
}

test "only an expansion that has the letters in order can be rejected" {
  expansion = each("", "pulse", "rate of health")
  expect refusal(Corpus(), :reject("HRs", expansion))
    == "\"{expansion}\" lacks the letters of HR, in order"
  expect refusal(Corpus(), :reject("H", "heart")) == "\"H\" can't be a short form"
  expect refusal(Corpus(), :reject("HR", "three")) is none
}
