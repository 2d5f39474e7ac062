// Examples of which definitions a corpus learns, and how they're quoted.

import abbreviations { Corpus, tokenize }
import ./helpers { corpus_of, expansions_at, expansions_of, undefined_uses }

test "a source leads back to its tokens" {
  corpus = corpus_of([("a", "Her heart rate (HR) fell.")])
  source = corpus.meanings("HR")[0].sources()[0]
  expect corpus.tokens(source.document) is some(all)
    and all[source.start..source.end] == ["heart", "rate"]
  expect corpus.tokens("b") is none
}

test "a term that's joined to the word before it doesn't conflict with the term alone" {
  var corpus = corpus_of([
    ("a", "Patients were treated with anti-tumor necrosis factor (TNF) agents."),
    ("b", "tumor necrosis factor (TNF)"),
  ])

  expect corpus.meanings("TNF").map(found => found.variants()) == [[("tumor necrosis factor", 2)]]
  expect corpus.glossary().conflicts().is_empty()
  expect corpus.meanings("TNF")[0].sources().map(one => (one.document, one.fit, one.start, one.end))
    == [("a", 100, 4, 7), ("b", 100, 0, 3)]
  expect corpus.meanings("TNF")[0].sources().map(one => one.start_offset) == ["anti-".size, 0]

  expect corpus.remove("b")
  expect corpus.meanings("TNF").map(found => found.variants()) == [[("tumor necrosis factor", 1)]]
  expect corpus.meanings("TNF")[0].source_count() == 1
}

test "a term is learned after a hyphen or a slash" {
  corpus = corpus_of([
    ("a", "We used liquid chromatography-mass spectrometry (MS)."),
    ("b", "positron emission tomography/computed tomography (CT)"),
    ("c", "We stained α-smooth muscle actin (SMA)."),
  ])

  expect expansions_of(corpus, "MS") == ["mass spectrometry"]
  expect expansions_of(corpus, "CT") == ["computed tomography"]
  expect expansions_of(corpus, "SMA") == ["smooth muscle actin"]
  expect corpus.glossary().undefined.is_empty()
}

test "a source says where to cut the token in which it begins" {
  corpus = corpus_of([("a", "We stained α-smooth muscle actin (SMA).")])
  source = corpus.meanings("SMA")[0].sources()[0]
  expect source.start == 2
  expect corpus.tokens("a") is some(all) and all[2][source.start_offset..] == "smooth"
}

test "a token that begins with the short form's first letter is kept whole" {
  corpus = corpus_of([
    ("a", "non-negative matrix factorization (NMF)"),
    ("b", "non-small cell lung cancer (NSCLC)"),
  ])

  expect corpus.expand("a", 4).map(found => (found.expansion, found.fit))
    == [("non-negative matrix factorization", 80)]
  expect corpus.expand("b", 5).map(found => (found.expansion, found.fit))
    == [("non-small cell lung cancer", 100)]
}

expect corpus_of([("a", "state-of-the-art tool (TAT)")]).glossary().defined.is_empty()

test "a suspended hyphen keeps its space, and one inside a compound has none" {
  corpus =
    corpus_of([("a", "low- to middle-income countries (LMICs)"), ("b", "peer - to - peer (PTP)")])
  expect expansions_of(corpus, "LMIC") == ["low- to middle-income countries"]
  expect expansions_of(corpus, "PTP") == ["peer-to-peer"]
}

test "a subscript or a soft hyphen doesn't leave half a word to be read" {
  corpus =
    corpus_of([("a", "NO₂ isn't nitric oxide (NO). Inter\u{ad}national normalized ratio (INR)")])
  expect expansions_at(corpus, "a", 0) == []
  expect corpus.meanings("INR").map(found => found.sources()[0].fit) == [100]
}

test "ER+ isn't given the meaning of ER-" {
  text = "Tumors were estrogen receptor-positive (ER+) or estrogen receptor-negative (ER-)."
  corpus = corpus_of([("a", "{text} ER+ tumors did better.")])
  expect expansions_at(corpus, "a", 16) == []
  expect undefined_uses(corpus) == ["ER a:5", "ER a:12", "ER a:16"]
}

test "a form with a sign doesn't override the definition of the form alone" {
  signed = "estrogen receptor-negative (ER{each("-", "−")})"
  corpus =
    corpus_of([("a", "The estrogen receptor (ER) is absent in {signed} tumors. The ER binds.")])
  expect expansions_at(corpus, "a", 18) == ["estrogen receptor"]
}

test "a form with a sign is still defined by a perfect fit" {
  corpus = corpus_of([
    ("a", "nicotinamide adenine dinucleotide (NAD+)"),
    ("b", "lymph node negative (LN-)"),
  ])
  expect expansions_of(corpus, "NAD") == ["nicotinamide adenine dinucleotide"]
  expect expansions_of(corpus, "LN") == ["lymph node"]
}

test "a reported value doesn't override the real definition" {
  text = "The hazard ratio (HR) was computed. Smokers had a higher risk (HR = 1.4). The HR for men"
  corpus = corpus_of([("a", text)])
  expect expansions_at(corpus, "a", 21) == ["hazard ratio"]
  expect corpus.glossary().conflicts().is_empty()
}

test "a form that's compared with a value is undefined until I point out its expansion" {
  var corpus = corpus_of([("a", "odds ratio (OR > 2)"), ("b", "dimethyl sulfoxide (DMSO, 99.9%)")])
  expect expansions_of(corpus, "DMSO") == ["dimethyl sulfoxide"]
  expect undefined_uses(corpus) == ["OR a:3"]

  corpus.correct(:point_out("a", 3, 0, 2))
  expect expansions_of(corpus, "OR") == ["odds ratio"]
}

test "a token that's too long for a short form is passed over, however well it lines up" {
  corpus = corpus_of([
    ("longest", "{"AN ".repeat(12)} ({"A".repeat(12)})"),
    ("too long", "{"AN ".repeat(5000)} ({"A".repeat(each(13, 5000))})"),
  ])

  expect corpus.glossary().defined.map(entry => entry.short_form.size) == [12]
}

test "odd tokens around a definition neither hide it nor cause a panic" (odd: List<Text>) {
  all = odd + tokenize(". heart rate (HR) . HR") + odd
  var corpus = Corpus()
  corpus.add("odd", all)
  for position in 0..all.size { _ = corpus.expand("odd", position) }
  expect corpus.expand("odd", odd.size + 7)[0].nearest is :earlier(source)
    and source.expansion == "heart rate"
  expect corpus.expand_among("HR", odd).all(candidate => 0.0 <= candidate.score <= 1.0)
  expect corpus.glossary().defined.any(entry => entry.short_form == "HR")
}
