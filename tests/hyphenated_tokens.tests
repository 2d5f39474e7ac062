// Examples of which short form a hyphenated token is a use of.

import abbreviations { tokenize }
import ./helpers { corpus_of, expansions_at, undefined_forms, undefined_uses }

test "a word that's joined to a hyphenated form doesn't hide it" {
  var corpus = corpus_of([
    ("a", "angiotensin II (Ang-II) causes Ang-II-induced hypertension"),
    ("b", "image intensifier (II)"),
    ("c", "Ang-II-induced"),
  ])

  expect expansions_at(corpus, "a", 6) == ["angiotensin II"]
  expect expansions_at(corpus, "c", 0) == ["angiotensin II"]
  expect corpus.remove("b")
  expect undefined_uses(corpus) == ["II a:1"]
}

test "a word that's joined to a form with few capitals doesn't hide it, but another form does" {
  corpus = corpus_of([
    ("a", "hemoglobin (Hb). Hb-based"),
    ("b", "heat shock protein 90 (Hsp90). Hsp90-dependent"),
    ("c", "mass spectrometry (MS). LC-MS-based"),
  ])

  expect expansions_at(corpus, "a", 5) == ["hemoglobin"]
  expect expansions_at(corpus, "b", 8) == ["heat shock protein 90"]
  expect expansions_at(corpus, "c", 6) == []
  expect undefined_uses(corpus) == ["LCMS c:6"]
}

test "a hyphenated token's short form isn't made up from parts that are apart" {
  corpus = corpus_of([
    ("a", "N-methyl-D-aspartate, DNS-over-TLS, Suspend-to-RAM, ex-CEO"),
    ("b", "North Dakota (ND)"),
  ])

  expect expansions_at(corpus, "a", 0) == []
  expect undefined_forms(corpus) == ["CEO", "DNS", "RAM"]
}

test "a hyphenated token is a use of its part, except while the whole of it is defined" {
  var corpus = corpus_of([("a", "tumor necrosis factor (TNF) and anti-TNF"), ("c", "anti-TNF")])
  before = copy corpus
  expect expansions_at(corpus, "c", 0) == ["tumor necrosis factor"]
  expect expansions_at(corpus, "a", 7) == ["tumor necrosis factor"]

  corpus.add("b", tokenize("another new trial in tumor necrosis factor (anti-TNF)"))
  expect corpus.expand("c", 0)[0].meaning.sources().map(source => source.document) == ["b"]
  expect corpus.expand("a", 7) == before.expand("a", 7)

  expect corpus.remove("b")
  expect corpus.expand("c", 0) == before.expand("c", 0)
  expect corpus.expand("a", 7) == before.expand("a", 7) and corpus.glossary() == before.glossary()
}

test "a token is a use of its longest defined form, unless my document has defined another" {
  corpus = corpus_of([
    ("a", "RNA sequencing (RNA-seq). RNA-seq-based"),
    ("b", "ribonucleic acid (RNA). RNA-seq-based"),
    ("c", "RNA-seq-based"),
  ])

  expect expansions_at(corpus, "a", 6) == ["RNA sequencing"]
  expect expansions_at(corpus, "b", 6) == ["ribonucleic acid"]
  expect expansions_at(corpus, "c", 0) == ["RNA sequencing"]
}

test "another document can't take a hyphenated use away from an earlier definition" {
  var corpus = corpus_of([("a", "multiple sclerosis (MS) and ex-MS")])
  expect corpus.expand("a", 6)[0].expansion == "multiple sclerosis"

  corpus.add("b", tokenize("exact mass spectrometry (exMS)"))
  expect corpus.expand("a", 6)[0].expansion == "multiple sclerosis"
}

test "a document that defines both a token and its part means the whole token" {
  corpus = corpus_of([("a", "exact mass spectrometry (exMS), multiple sclerosis (MS), ex-MS")])
  expect expansions_at(corpus, "a", 13) == ["exact mass spectrometry"]
}

test "a longer form that my document defines after the use takes it, unless that's rejected" {
  var corpus =
    corpus_of([("a", "ribonucleic acid (RNA). RNA-seq-based work. RNA sequencing (RNA-seq)")])
  expect corpus.expand("a", 6) is [longer]
    and longer.expansion == "RNA sequencing"
    and longer.nearest is :later(source)
    and source.position == 12

  corpus.correct(:reject("RNA-seq", "RNA sequencing"))
  expect corpus.expand("a", 6) is [shorter]
    and shorter.expansion == "ribonucleic acid"
    and shorter.nearest is :earlier(source)
    and source.position == 3
  expect undefined_forms(corpus) == []
}

test "a possessive on a joined word doesn't hide a form" {
  corpus = corpus_of([("a", "the European Union (EU). An EU-citizen's rights")])
  expect expansions_at(corpus, "a", 8) == ["European Union"]
}

test "forms that are joined to each other or to a number make a form of their own" {
  definitions = "magnetic resonance imaging (MRI), computed tomography (CT), "
    + "human immunodeficiency virus (HIV)."
  corpus = corpus_of([("a", "{definitions} MRI/CT in HIV-1")])
  expect expansions_at(corpus, "a", each(20, 22)) == []
  expect undefined_uses(corpus) == ["HIV1 a:22", "MRI/CT a:20"]
}
