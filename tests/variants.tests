// Examples of which spellings are one meaning or one short form, and which of them a use is shown.

import ./helpers { corpus_of, expansions_at, expansions_of, undefined_forms, undefined_uses }

test "trivial variants are one meaning, and other expansions aren't" {
  corpus = corpus_of([
    ("a", "a cost per unit (CPU)"),
    ("b", "the central processing unit (CPU)"),
    ("c", "two Central-Processing Units (CPUs)"),
    ("d", "its C.P.U. (central processing unit)"),
  ])

  expect expansions_of(corpus, each("CPU", "CPUs")) == ["central processing unit", "cost per unit"]
  expect corpus.meanings("CPU")[0].sources().map(source => source.document) == ["b", "c", "d"]
  expect corpus.meanings(each("cpu", "GPU", "")).is_empty()
}

test "spacing, case or a plural doesn't make a conflict" {
  text = each(
    "pulse width (PW), pulsewidth (PW)",
    "base pair (bp), basepairs (bp)",
    "follow-up (FU), follow-ups (FUs)",
    "object IDs (OIDs), object ids (OIDs)",
    "guest OS (GOS), guest OSes (GOSes)",
  )

  expect corpus_of([("a", text)])
      .glossary().defined
      .map(entry => entry.meanings.map(found => found.source_count()))
    == [[2]]
}

test "a heading in capitals defines the same meaning as the prose under it" {
  corpus = corpus_of([("a", "ALZHEIMER'S DISEASE (AD). Alzheimer's disease (AD) is common.")])
  expect corpus.meanings("AD").map(found => found.sources().map(source => source.fit))
    == [[100, 100]]
}

test "a possessive changes neither a meaning nor its fit, whatever follows it" {
  text = each(
    "‘Alzheimer’s’ type dementia (ATD)",
    "Alzheimer's-type dementia (ATD)",
    "Alzheimer ' s type dementia (ATD)",
  )
  corpus = corpus_of([("a", "Alzheimer type dementia (ATD)"), ("b", text)])
  expect corpus.meanings("ATD").map(found => found.sources().map(source => source.fit))
    == [[100, 100]]
}

test "other documents' C doesn't replace my C++" {
  corpus = corpus_of([("a", "C++ compiler (CC)"), ("b", "C compiler (CC), C compiler (CC)")])
  expect expansions_at(corpus, "a", 5) == ["C++ compiler", "C compiler"]
}

test "my own wording is shown to me, and the commonest to a document that has none" {
  corpus = corpus_of([
    ("a", "our new service (NS)"),
    ("b", "a new service (NS)"),
    ("c", "NS is the news service (NS), and NS pays"),
    ("d", "NS"),
  ])

  expect expansions_at(corpus, "c", each(0, 10)) == ["news service"]
  expect expansions_at(corpus, "d", 0) == ["new service"]
  expect corpus.glossary().defined is [entry]
    and entry.short_form == "NS"
    and entry.meanings is [only]
    and only.expansion() == "new service"
    and only.source_count() == 3
}

test "other documents' root DN doesn't replace my root DNS" {
  corpus = corpus_of([("a", "root DN (RD), root DN (RD)"), ("b", "root DNS (RD) RD")])
  expect expansions_at(corpus, "b", 5) == ["root DNS"]
}

test "of my own two spellings, a use gets the nearest earlier one" {
  corpus = corpus_of([("a", "Heart Rates (HR) HR, heart rate (HR) HR")])
  expect expansions_at(corpus, "a", 5) == ["Heart Rates"]
  expect expansions_at(corpus, "a", 12) == ["heart rate"]
}

test "my own definition gives the fit, before or after the use" {
  corpus = corpus_of([("a", "pulse width (PW), pulse width (PW)"), ("b", "PW. pulsewidth (PW) PW")])
  expect corpus.expand("b", each(0, 6)).map(candidate => candidate.fit) == [75]
  expect corpus.expand_among("PW", []).map(candidate => candidate.fit) == [100]
}

expect expansions_of(corpus_of([("a", "heart rate (HR)")]), "HRs'") == ["heart rate"]

test "my definition of NAbs beats another document's of NAb" {
  corpus =
    corpus_of([("a", "neutralizing antibodies (NAbs). Each NAb"), ("b", "natural antibody (NAb)")])
  expect expansions_at(corpus, "a", 7) == ["neutralizing antibodies", "natural antibody"]
  found = corpus.glossary()
  expect found.defined.map(entry => entry.short_form) == ["NAb"]
    and found.conflicts() == found.defined
}

test "defining HDACis defines HDACi" {
  corpus = corpus_of([("a", "histone deacetylase inhibitors (HDACis). One HDACi")])
  expect expansions_at(corpus, "a", 8) == ["histone deacetylase inhibitors"]
  expect undefined_uses(corpus) == []
}

test "an s after any other small letter isn't a plural" {
  corpus = corpus_of([("a", "DBus, MLOps, UV-Vis and SGLT2is")])
  expect undefined_forms(corpus) == ["DBus", "MLOps", "SGLT2i", "UV"]
}
