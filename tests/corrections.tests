// Examples of making, withdrawing and listing corrections. Preferences are in preferences.tests.

import abbreviations { Correction, Corpus, tokenize }
import json
import ./helpers {
  Saved, corpus_of, expansions_at, refusal, source_counts, undefined_forms, undefined_uses,
}

test "a known form is left off the undefined list, and can still be defined" {
  var corpus = corpus_of([("a", "NAME: the FDA reads APIs and API-based tools")])
  for form in ["NAME", "API", "APIs"] { corpus.correct(:mark_known(form)) }
  expect corpus.corrections() == [:mark_known("API"), :mark_known("NAME")]
  expect undefined_forms(corpus) == ["FDA"]

  corpus.add("b", tokenize("application programming interface (API)"))
  expect corpus.glossary().defined.map(entry => entry.short_form) == ["API"]
  expect expansions_at(corpus, "a", 5) == ["application programming interface"]
}

test "a form stays known until that's withdrawn, whatever documents come and go" {
  var corpus = corpus_of([("a", "NAME")])
  corpus.correct(:mark_known("NAME"))
  expect corpus.remove("a")
  corpus.add("b", ["NAME"])
  expect undefined_forms(corpus) == [] and not corpus.withdraw(:mark_known("Name"))

  expect corpus.withdraw(:mark_known("N.A.M.E.")) and not corpus.withdraw(:mark_known("NAME"))
  expect corpus == corpus_of([("b", "NAME")])
}

test "a correction takes a hyphenated short form whole" {
  var corpus = corpus_of([("a", "tumor necrosis factor: anti-TNF")])
  corpus.correct(:mark_known("anti-TNF"))
  expect undefined_uses(corpus) == ["TNF a:4"]
  expect refusal(corpus, :point_out("a", 4, 0, 3))
    == "\"tumor necrosis factor\" lacks the letters of antiTNF, in order"

  corpus.correct(:mark_known("TNF"))
  expect undefined_uses(corpus) == []
}

test "only a short form can be marked as known" {
  token = each("(", "", "A", "42", "-LRB-", "if", "10m", "A B", "ABCDEFGHIJKLM")
  expect refusal(Corpus(), :mark_known(token)) == "\"{token}\" can't be a short form"
}

const ed_manual = "Patterns are roughly those of ed (RE). Each RE matches."

test "a rejected expansion doesn't count, even for its own document's uses" {
  var corpus = corpus_of([("a", ed_manual), ("b", "a regular expression (RE)")])
  corpus.correct(:reject("RE", "Roughly those of ed"))
  expect corpus.expand("a", 11) is [only]
    and only.expansion == "regular expression"
    and only.nearest == :elsewhere
    and only.score == 0.2
  expect corpus.glossary().conflicts().is_empty()

  expect corpus.remove("b")
  expect corpus.glossary().defined.is_empty() and undefined_forms(corpus) == ["RE"]
  expect corpus.glossary().undefined[0].uses.map(use => use.position) == [7, 11]

  expect corpus.withdraw(:reject("RE", "Roughly those of ed"))
  expect expansions_at(corpus, "a", 11) == ["roughly those of ed"]
  expect corpus.expand("a", 11)[0].nearest is :earlier(source) and source.position == 7
}

test "a rejection covers trivial variants and later documents, but no other short form" {
  var corpus = Corpus()
  corpus.correct(:reject("HRs", "Heart-Rates"))
  corpus.correct(:reject("HR", "heart rate"))
  expect corpus.corrections() == [:reject("HR", "Heart-Rates")]

  corpus.add("a", tokenize("heart rate (H.R.), heart rate (HRT)"))
  expect corpus.glossary().defined.map(entry => entry.short_form) == ["HRT"]
  expect corpus.withdraw(:reject("H.R.", "heartrate")) and corpus.corrections().is_empty()
}

test "a rejected definition doesn't decide which form a hyphenated token is a use of" {
  (part, whole) = ("tumor necrosis factor", "another new trial in tumor necrosis factor")
  var corpus = corpus_of([("a", "{part} (TNF) anti-TNF"), ("b", "{whole} (anti-TNF)")])
  corpus.correct(:reject("TNF", part))
  expect expansions_at(corpus, "a", 6) == [whole]

  own = "any new trial in tumor necrosis factor"
  corpus =
    corpus_of([("a", "{part} (TNF) anti-TNF. {own} (anti-TNF)"), ("b", "{whole} (anti-TNF)")])
  expect expansions_at(corpus, "a", 6) == [own, whole]
  corpus.correct(:reject("anti-TNF", own))
  expect expansions_at(corpus, "a", 6) == [part]
}

test "only an expansion that has the letters in order can be rejected" {
  expansion = each("", "pulse", "rate of health")
  expect refusal(Corpus(), :reject("HRs", expansion))
    == "\"{expansion}\" lacks the letters of HR, in order"
  expect refusal(Corpus(), :reject("H", "heart")) == "\"H\" can't be a short form"
  expect refusal(Corpus(), :reject("HR", "three")) is none
}

test "a variant withdraws a rejection, even if it lacks the letters to make one" {
  var corpus = Corpus()
  expect refusal(corpus, :reject("HRS", "heart rate"))
    == "\"heart rate\" lacks the letters of HRS, in order"

  corpus.correct(:reject("HRS", "heart rates"))
  expect corpus.withdraw(:reject("HRS", "heart rate")) and corpus.corrections().is_empty()
}

const tnf_texts: List<(Str, Str)> = [
  ("a", "tumour necrosis factor (TNF) TNF"),
  ("b", "tumor necrosis factor (TNF)"),
  ("c", "tumor necrosis factor (TNF)"),
  ("d", "TNF"),
]

test "merged expansions are one meaning, and a document still sees its own words" {
  (british, american) = ("tumour necrosis factor", "tumor necrosis factor")
  var corpus = corpus_of(tnf_texts)
  corpus.correct(:merge("TNF", british, american))
  expect source_counts(corpus, "TNF") == [3]

  meaning = corpus.meanings("TNF")[0]
  expect meaning.expansion() == american and meaning.variants() == [(american, 2), (british, 1)]
  expect meaning.vocabulary() == [("factor", 3), ("necrosis", 3), ("tumor", 2), ("tumour", 1)]
  expect expansions_at(corpus, "a", 6) == [british] and expansions_at(corpus, "d", 0) == [american]

  expect corpus.remove("b") and corpus.remove("c")
  expect expansions_at(corpus, "d", 0) == [british]
}

test "merges chain, even through an expansion that's rejected or in no document" {
  middle = "randomized controlled trial"
  var corpus = Corpus()
  corpus.correct(:merge("RCT", "randomised controlled trial", middle))
  corpus.correct(:merge("RCT", middle, "randomized clinical trial"))
  corpus.add("a", tokenize("randomised controlled trials (RCTs)"))
  corpus.add("b", tokenize("randomized clinical trial (RCT)"))
  expect source_counts(corpus, "RCT") == [2]

  corpus.add("c", tokenize("{middle} (RCT)"))
  expect source_counts(corpus, "RCT") == [3]
  corpus.correct(:reject("RCT", middle))
  expect source_counts(corpus, "RCT") == [2] and corpus.glossary().conflicts().is_empty()

  expect corpus.withdraw(:merge("RCT", "randomized clinical trial", middle))
  expect corpus.glossary().conflicts() is [entry] and entry.meanings.size == 2
  expect not corpus.withdraw(:merge("RCT", "randomized clinical trial", middle))
}

test "withdrawing a merge separates only what no other merges join" {
  var corpus = corpus_of([("a", "main store (MS), mass storage (MS), memory system (MS)")])
  before = copy corpus
  corpus.correct(:merge("MS", "main store", "mass storage"))
  corpus.correct(:merge("MS", "mass storage", "memory system"))
  expect not corpus.withdraw(:merge("MS", "main store", "memory system"))

  corpus.correct(:merge("MS", "main store", "memory system"))
  corpus.correct(:merge("M.S.", "Memory Systems", "main-store"))
  expect corpus.corrections().size == 3
  expect corpus.withdraw(:merge("MS", "main store", "mass storage"))
  expect source_counts(corpus, "MS") == [3]
  expect corpus.withdraw(:merge("MS", "main store", "memory system"))
  expect source_counts(corpus, "MS") == [2, 1]
  expect corpus.withdraw(:merge("MS", "mass storage", "memory system")) and corpus == before
}

test "a merge that joins no two terms is listed, but changes no answer, even on a tie" {
  var corpus = corpus_of([("a", "heart rate (HR), human resources (HR)")])
  before = corpus.glossary()
  merge = Correction.merge("HR", "human resources", each("half range", "Human Resource"))
  corpus.correct(merge)
  expect corpus.glossary() == before and corpus.corrections() == [merge]
}

test "both of a merge's expansions need the letters" {
  (one, other) = each(("heart rate", "pulse"), ("pulse", "heart rate"))
  expect refusal(Corpus(), :merge("HR", one, other))
    == "\"pulse\" lacks the letters of HR, in order"
  expect refusal(Corpus(), :merge("H", "heart", "head")) == "\"H\" can't be a short form"
}

test "a definition that's pointed out needs no brackets, and goes for good with its document" {
  paper = "Abbreviations: HR, hazard ratio. The HR fell."
  var corpus = corpus_of([("a", paper), ("b", "heart rate (HR)")])
  corpus.correct(:point_out("a", 2, 4, 6))
  expect expansions_at(corpus, "a", 8) == ["hazard ratio", "heart rate"]
  best = corpus.expand("a", 8)[0]
  expect best.fit == 100 and best.nearest is :earlier(source) and source.position == 2

  expect corpus.remove("a")
  corpus.add("a", tokenize(paper))
  expect expansions_at(corpus, "a", 8) == ["heart rate"] and corpus.corrections().is_empty()
}

const dns = "Domain Name System server (DNS)"
const cdc = "Centers for Disease Control and Prevention (CDC)"

test "a definition that's pointed out replaces what was found, and fits at least 55" {
  var corpus = corpus_of([("a", dns), ("b", cdc)])
  corpus.correct(:point_out("a", 5, 0, 3))
  corpus.correct(:point_out("b", 7, 0, 6))
  expect source_counts(corpus, "DNS") == [1]
  expect corpus.meanings("DNS")[0].expansion() == "Domain Name System"
  expect corpus.expand_among("CDC", []) is [only]
    and only.expansion == "Centers for Disease Control and Prevention"
    and only.fit == 55
  expect refusal(corpus, :point_out("a", 5, 0, 4))
    == "tokens 0..3 are already pointed out for that short form"

  expect corpus.withdraw(:point_out("a", 5, 0, 3))
  expect expansions_at(corpus, "a", 5) == ["Domain Name System server"]
}

test "both of a token's definitions are replaced, and one withdrawal brings them back" {
  var corpus = corpus_of([("a", "main store at Microsoft (MS (manuscript)), heart rate (HR)")])
  before = copy corpus
  expect expansions_at(corpus, "a", 5).size == 2

  (start, end, expansion) = each((0, 2, "main store"), (3, 4, "Microsoft"), (7, 8, "manuscript"))
  for _ in 0..2 { corpus.correct(:point_out("a", 5, start, end)) }
  expect expansions_at(corpus, "a", 5) == [expansion]
  expect corpus.corrections() == [:point_out("a", 5, start, end)]
  expect corpus.withdraw(:point_out("a", 5, start, end)) and corpus == before
}

test "a definition that's pointed out can be merged, or rejected without reviving what it replaced" {
  var corpus = corpus_of([("a", dns), ("b", "domain name service (DNS)")])
  corpus.correct(:point_out("a", 5, 0, 3))
  corpus.correct(:merge("DNS", "domain name system", "domain name service"))
  expect source_counts(corpus, "DNS") == [2]
  corpus.correct(:reject("DNS", "domain name system"))
  expect expansions_at(corpus, "a", 5) == ["domain name service"]
}

test "none of the rules for guessing apply to a run that's pointed out" {
  (phrase, form, fit) = each(
    ("GNU's Not Unix", "GNU", 100),
    ("a neural network", "ANN", 100),
    ("heart (.) rate", "HR", 100),
    ("heart quick rate", "HR", 70),
    ("heart very quick rate", "HR", 55),
    ("three", "HR", 55),
    ("approximately", "approx", 59),
  )

  var corpus = corpus_of([("a", "{form} : {phrase}")])
  corpus.correct(:point_out("a", 0, 2, 2 + tokenize(phrase).size))
  for ranked in [corpus.expand("a", 0), corpus.expand_among(form, [])] {
    expect ranked is [only] and only.expansion == phrase and only.fit == fit
  }
}

test "any odd tokens can be part of a run that's pointed out" (odd: List<Text>) {
  run = odd + ["h", "(", "", "r"] + odd
  var corpus = Corpus()
  corpus.add("a", ["HR"] + run)
  before = copy corpus
  correction = Correction.point_out("a", 0, 1, 1 + run.size)
  corpus.correct(correction)
  expect expansions_at(corpus, "a", 0)[0].replace(" ", "") == run.join("").replace(" ", "")
  expect corpus.expand_among("HR", odd)[0].fit >= 55
  expect corpus.withdraw(correction) and corpus == before
}

test "a run that I point out has no space before a period or inside its brackets" {
  var corpus =
    corpus_of([("a", "Acme Widget Holdings, Inc. (AWH)"), ("b", "poly(ethylene glycol) (PEG)")])
  corpus.correct(:point_out("a", 7, 0, 6))
  corpus.correct(:point_out("b", 6, 0, 5))
  expect corpus.glossary().defined.map(entry => entry.meanings[0].expansion())
    == ["Acme Widget Holdings, Inc.", "poly (ethylene glycol)"]
}

test "20 tokens may lie between a run and its short form, on either side, and no more" {
  gap = each(0, 20, 21)
  filler = " x ".repeat(gap)
  corpus = corpus_of([("a", "HR {filler} heart rate"), ("b", "heart rate {filler} HR")])
  correction =
    each(Correction.point_out("a", 0, gap + 1, gap + 3), Correction.point_out("b", gap + 2, 0, 2))
  if gap <= 20 {
    expect refusal(corpus, correction) is none
  } else {
    expect refusal(corpus, correction)
      == "more than 20 tokens lie between the expansion and the short form"
  }
}

test "a refusal says why, and changes nothing" {
  corpus = corpus_of([("a", "two-factor authentication (2FA)")])
  cases: List<(Correction, Text)> = [
    (:point_out("a", 3, 0, 2), "\"two-factor authentication\" lacks the letters of 2FA, in order"),
    (:point_out("a", 3, 0, 4), "the expansion includes the short form's own token"),
    (:point_out("a", 3, 3, 5), "the expansion includes the short form's own token"),
    (:point_out("a", 9, 0, 2), "the document has no token at position 9"),
    (:point_out("a", 3, -1, 2), "the document has no token at position -1"),
    (:point_out("a", 3, 4, 6), "the document has no token at position 5"),
    (:point_out("a", 3, 1, 1), "the expansion has no tokens"),
    (:point_out("a", 3, 2, 0), "the expansion has no tokens"),
    (:point_out("a", 2, 0, 2), "\"(\" can't be a short form"),
    (:point_out("z", 3, 0, 2), "there's no document called z"),
    (:mark_known("("), "\"(\" can't be a short form"),
    (:merge("HR", "heart rate", "pulse"), "\"pulse\" lacks the letters of HR, in order"),
  ]

  for (correction, reason) in cases { expect refusal(corpus, correction) == reason }
  expect corpus.corrections().is_empty() and undefined_forms(corpus) == ["2FA"]
}

test "positions that are far out of range are refused without a panic" {
  far = [Int.min_value(), 0, Int.max_value()]
  correction = Correction.point_out("a", each(far), each(far), each(far))
  expect refusal(corpus_of([("a", "HR: heart rate")]), correction) is not none
}

test "the listed corrections can be saved, and made last first on another corpus" {
  texts =
    tnf_texts + [("ed", ed_manual), ("re", "a regular expression (RE)"), ("dns", dns), ("cdc", cdc)]
  var corpus = corpus_of(texts), other = corpus_of(texts)
  corpus.correct(:reject("RE", "Roughly those of ed"))
  corpus.correct(:merge("TNF", "tumour necrosis factor", "tumor necrosis factor"))
  corpus.correct(:point_out("dns", 5, 0, 3))
  corpus.correct(:point_out("cdc", 7, 0, 6))
  expect corpus.corrections().size == 4

  file = json.encode(Saved { corrections: corpus.corrections() })
  for correction in reverse json.decode<Saved>(file).corrections { other.correct(correction) }
  expect other == corpus and other.glossary() == corpus.glossary()
  for (id, text) in texts {
    for at in 0..tokenize(text).size { expect other.expand(id, at) == corpus.expand(id, at) }
  }
}

test "a list that was saved before there were preferences still loads" {
  file = `{"corrections":[{"reject":["RE","roughly those of ed"]},`
    + `{"merge":["PID","process ID","process identifier"]},`
    + `{"mark_known":"NAME"},{"point_out":["paper",2,4,6]}]}`
  expect json.decode<Saved>(file).corrections == [
    :reject("RE", "roughly those of ed"),
    :merge("PID", "process ID", "process identifier"),
    :mark_known("NAME"),
    :point_out("paper", 2, 4, 6),
  ]
}
