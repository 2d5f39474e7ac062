// Examples of making, withdrawing and listing corrections.

import abbreviations { Correction, Corpus, tokenize }

fn corpus_of(texts: [(Str, Str)]) -> Corpus {
  var corpus = Corpus()
  for (id, text) in texts { corpus.add(id, tokenize(text)) }
  corpus
}

fn expansions_at(corpus: Corpus, id: Str, position: Int) -> List<Text> {
  corpus.expand(id, position).map(candidate => candidate.expansion)
}

fn source_counts(corpus: Corpus, form: Str) -> List<Int> {
  corpus.meanings(form).map(meaning => meaning.source_count())
}

fn undefined_forms(corpus: Corpus) -> List<Text> {
  corpus.glossary().undefined.map(entry => entry.short_form)
}

// Returns why a correction is refused, having checked that it changes nothing.
fn refusal(corpus: Corpus, correction: Correction) -> Text? {
  var tried = copy corpus
  tried.correct(correction) catch reason {
    expect tried == corpus and not tried.withdraw(correction) and tried == corpus
    return "{reason}"
  }

  none
}

test "a known form is left off the undefined list, and can still be defined" {
  var corpus = corpus_of([("a", "NAME: the FDA reads APIs and API-based tools")])
  for form in ["NAME", "API", "APIs"] { corpus.correct(:mark_known(form)) }
  expect corpus.corrections() == [:mark_known("API"), :mark_known("NAME")]
  expect undefined_forms(corpus) == ["FDA"]

  corpus.add("b", tokenize("application programming interface (API)"))
  expect corpus.glossary().defined.map(entry => entry.short_form) == ["API"]
  expect expansions_at(corpus, "a", 5) == ["application programming interface"]
}

test "a form stays known until that's withdrawn, whatever documents come and go" {
  var corpus = corpus_of([("a", "NAME")])
  corpus.correct(:mark_known("NAME"))
  expect corpus.remove("a")
  corpus.add("b", ["NAME"])
  expect undefined_forms(corpus) == [] and not corpus.withdraw(:mark_known("Name"))

  expect corpus.withdraw(:mark_known("N.A.M.E.")) and not corpus.withdraw(:mark_known("NAME"))
  expect corpus == corpus_of([("b", "NAME")])
}

test "only a short form can be marked as known" {
  token = each("(", "", "A", "42", "-LRB-", "if", "A B", "ABCDEFGHIJKLM")
  expect refusal(Corpus(), :mark_known(token)) == "\"{token}\" can't be a short form"
}

const ed_manual = "Patterns are roughly those of ed (RE). Each RE matches."

test "a rejected expansion doesn't count, even for its own document's uses" {
  var corpus = corpus_of([("a", ed_manual), ("b", "a regular expression (RE)")])
  corpus.correct(:reject("RE", "Roughly those of ed"))
  expect corpus.expand("a", 11) is [only]
    and only.expansion == "regular expression"
    and only.nearest == :elsewhere
    and only.score == 0.2
  expect corpus.glossary().conflicts().is_empty()

  expect corpus.remove("b")
  expect corpus.glossary().defined.is_empty() and undefined_forms(corpus) == ["RE"]
  expect corpus.glossary().undefined[0].uses.map(use => use.position) == [7, 11]

  expect corpus.withdraw(:reject("RE", "Roughly those of ed"))
  expect expansions_at(corpus, "a", 11) == ["roughly those of ed"]
  expect corpus.expand("a", 11)[0].nearest is :earlier(source) and source.position == 7
}

test "a rejection covers trivial variants and later documents, but no other short form" {
  var corpus = Corpus()
  corpus.correct(:reject("HRs", "Heart-Rates"))
  corpus.correct(:reject("HR", "heart rate"))
  expect corpus.corrections() == [:reject("HR", "Heart-Rates")]

  corpus.add("a", tokenize("heart rate (H.R.), heart rate (HRT)"))
  expect corpus.glossary().defined.map(entry => entry.short_form) == ["HRT"]
  expect corpus.withdraw(:reject("H.R.", "heartrate")) and corpus.corrections().is_empty()
}

test "a rejected definition doesn't decide which form a hyphenated token is a use of" {
  (part, whole) = ("tumor necrosis factor", "another new trial in tumor necrosis factor")
  var corpus = corpus_of([("a", "{part} (TNF) anti-TNF"), ("b", "{whole} (anti-TNF)")])
  corpus.correct(:reject("TNF", part))
  expect expansions_at(corpus, "a", 6) == [whole]

  own = "any new trial in tumor necrosis factor"
  corpus =
    corpus_of([("a", "{part} (TNF) anti-TNF. {own} (anti-TNF)"), ("b", "{whole} (anti-TNF)")])
  expect expansions_at(corpus, "a", 6) == [own, whole]
  corpus.correct(:reject("anti-TNF", own))
  expect expansions_at(corpus, "a", 6) == [part]
}

test "only an expansion that has the letters in order can be rejected" {
  expansion = each("", "pulse", "rate of health")
  expect refusal(Corpus(), :reject("HRs", expansion))
    == "\"{expansion}\" lacks the letters of HR, in order"
  expect refusal(Corpus(), :reject("H", "heart")) == "\"H\" can't be a short form"
  expect refusal(Corpus(), :reject("HR", "three")) is none
}

const tnf_texts: List<(Str, Str)> = [
  ("a", "tumour necrosis factor (TNF) TNF"),
  ("b", "tumor necrosis factor (TNF)"),
  ("c", "tumor necrosis factor (TNF)"),
  ("d", "TNF"),
]

test "merged expansions are one meaning, and a document still sees its own words" {
  (british, american) = ("tumour necrosis factor", "tumor necrosis factor")
  var corpus = corpus_of(tnf_texts)
  corpus.correct(:merge("TNF", british, american))
  expect source_counts(corpus, "TNF") == [3]

  meaning = corpus.meanings("TNF")[0]
  expect meaning.expansion() == american and meaning.variants() == [(american, 2), (british, 1)]
  expect meaning.vocabulary() == [("factor", 3), ("necrosis", 3), ("tumor", 2), ("tumour", 1)]
  expect expansions_at(corpus, "a", 6) == [british] and expansions_at(corpus, "d", 0) == [american]

  expect corpus.remove("b") and corpus.remove("c")
  expect expansions_at(corpus, "d", 0) == [british]
}

test "merges chain, even through an expansion that's rejected or in no document" {
  middle = "randomized controlled trial"
  var corpus = Corpus()
  corpus.correct(:merge("RCT", "randomised controlled trial", middle))
  corpus.correct(:merge("RCT", middle, "randomized clinical trial"))
  corpus.add("a", tokenize("randomised controlled trials (RCTs)"))
  corpus.add("b", tokenize("randomized clinical trial (RCT)"))
  expect source_counts(corpus, "RCT") == [2]

  corpus.add("c", tokenize("{middle} (RCT)"))
  expect source_counts(corpus, "RCT") == [3]
  corpus.correct(:reject("RCT", middle))
  expect source_counts(corpus, "RCT") == [2] and corpus.glossary().conflicts().is_empty()

  expect corpus.withdraw(:merge("RCT", "randomized clinical trial", middle))
  expect corpus.glossary().conflicts() is [entry] and entry.meanings.size == 2
  expect not corpus.withdraw(:merge("RCT", "randomized clinical trial", middle))
}

test "withdrawing a merge separates only what no other merges join" {
  var corpus = corpus_of([("a", "main store (MS), mass storage (MS), memory system (MS)")])
  before = copy corpus
  corpus.correct(:merge("MS", "main store", "mass storage"))
  corpus.correct(:merge("MS", "mass storage", "memory system"))
  expect not corpus.withdraw(:merge("MS", "main store", "memory system"))

  corpus.correct(:merge("MS", "main store", "memory system"))
  corpus.correct(:merge("M.S.", "Memory Systems", "main-store"))
  expect corpus.corrections().size == 3
  expect corpus.withdraw(:merge("MS", "main store", "mass storage"))
  expect source_counts(corpus, "MS") == [3]
  expect corpus.withdraw(:merge("MS", "main store", "memory system"))
  expect source_counts(corpus, "MS") == [2, 1]
  expect corpus.withdraw(:merge("MS", "mass storage", "memory system")) and corpus == before
}

test "a merge that joins no two terms is listed, but changes no answer, even on a tie" {
  var corpus = corpus_of([("a", "heart rate (HR), human resources (HR)")])
  before = corpus.glossary()
  merge = Correction.merge("HR", "human resources", each("half range", "Human Resource"))
  corpus.correct(merge)
  expect corpus.glossary() == before and corpus.corrections() == [merge]
}

test "both of a merge's expansions need the letters" {
  (one, other) = each(("heart rate", "pulse"), ("pulse", "heart rate"))
  expect refusal(Corpus(), :merge("HR", one, other))
    == "\"pulse\" lacks the letters of HR, in order"
  expect refusal(Corpus(), :merge("H", "heart", "head")) == "\"H\" can't be a short form"
}
