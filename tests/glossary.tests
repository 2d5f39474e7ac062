// Examples of what the glossary lists as defined, conflicting and undefined.

import abbreviations { Corpus, Glossary, Undefined, Use }
import ./helpers { clinic, corpus_of, lab, undefined_forms }

test "a glossary lists meanings, conflicts and undefined forms" {
  found = corpus_of([
    ("lab", "{lab} It took an MRI-guided sample of messenger RNA (mRNA)."),
    ("clinic", "MRIs helped. {clinic} See TERMS OF USE."),
    ("notes", "Messenger RNAs (mRNAs) and MS-related work"),
  ]).glossary()

  expect found.defined.map(entry => (entry.short_form, entry.meanings.size))
    == [("mRNA", 1), ("MS", 2)]
  expect found.conflicts().map(entry => entry.short_form) == ["MS"]
  expect found.undefined.map(entry => entry.short_form) == ["MRI", "RNA"]
  expect found.undefined[0].uses
    == [Use { document: "clinic", position: 0 }, Use { document: "lab", position: 17 }]
}

test "removing documents settles a conflict, and then leaves the form undefined" {
  var corpus = corpus_of([("clinic", clinic), ("lab", lab), ("memo", "MS")])
  expect corpus.remove("lab")
  expect corpus.glossary().conflicts().is_empty() and corpus.glossary().undefined.is_empty()

  expect corpus.remove("clinic")
  unexplained = Undefined { short_form: "MS", uses: [Use { document: "memo", position: 0 }] }
  expect corpus.glossary() == Glossary { defined: [], undefined: [unexplained] }
}

test "forms that differ only in case or accents are listed in one order, whichever came first" {
  texts = [
    ("a", "Department of Defense (DoD) and PhD"),
    ("b", "date of death (DOD) and PHD"),
    ("c", "dóra ó dea (DÓD) and PĤD"),
  ]

  found = corpus_of(if each(false, true) { texts.reversed() } else { texts }).glossary()
  expect found.defined.map(entry => entry.short_form) == ["DOD", "DoD", "DÓD"]
  expect found.undefined.map(entry => entry.short_form) == ["PHD", "PhD", "PĤD"]
}

test "the Penn Treebank's names for brackets aren't short forms" {
  var corpus = Corpus()
  corpus.add("a", ["least", "significant", "bit", "-LRB-", "LSB", "-RRB-", "-LSB-", "1", "-RSB-"])
  expect undefined_forms(corpus) == []
  expect corpus.expand("a", 6).is_empty()
}

test "a list of short forms is undefined even if one of them spells a function word" {
  corpus = corpus_of([("a", "AML, ALL, CML and other leukemias")])
  expect undefined_forms(corpus) == ["ALL", "AML", "CML"]
}
