// Examples of the order that a use's candidates come in.

import abbreviations { Candidate, Corpus, tokenize }
import ./helpers { clinic, corpus_of, expansions_at, lab }

// Ranks the last "MS" before any "|" in a text, which joins a corpus that has both meanings.
fn ranked_in(text: Str) -> List<Candidate> {
  (before, _) = text.cut('|')
  position = tokenize(before).find_last_where(token => token.starts_with("MS")) else panic("no MS")
  corpus_of([("clinic", clinic), ("lab", lab), ("new", text)]).expand("new", position)
}

fn best_in(text: Str) -> Text { ranked_in(text)[0].expansion }

test "the surrounding words choose between other documents' meanings" {
  expect best_in("A lesion showed that the patient had MS.") == "multiple sclerosis"
  expect best_in("We ran MS on the peptides.") == "mass spectrometry"
  expect best_in("An MS-related lesion") == "multiple sclerosis"
}

test "a candidate has its sources and the reasons for its rank" {
  [first, second] = ranked_in("MS lesions in the brain relapse") else panic("MS has two meanings")
  expect first.meaning.sources().map(source => (source.document, source.start, source.end))
    == [("clinic", 2, 4)]
  expect (first.fit, first.context_match, first.score.to_fixed(3)) == (100, 0.75, "0.500")
  expect (second.fit, second.context_match, second.score.to_fixed(3)) == (100, 0.0, "0.200")
  expect first.nearest == :elsewhere
}

test "a common meaning doesn't drown a rare one whose words match" {
  var corpus = corpus_of([("lab", lab), ("odd", "A peptide sample in multiple sclerosis (MS)")])
  for n in 0..100 { corpus.add("clinic {n}", tokenize(clinic)) }
  expect corpus.expand_among("MS", ["peptide", "samples"])[0].expansion == "mass spectrometry"
  expect corpus.expand_among("MS", [])[0].expansion == "multiple sclerosis"
}

test "a plural in -es is the same surrounding word as its singular" {
  corpus = corpus_of([("a", "main store (MS)"), ("b", "metal signal (MS) processes viruses")])
  expect corpus.expand_among("MS", [each("process", "virus")])[0].expansion == "metal signal"
  expect corpus.meanings("MS")[1].vocabulary().map(entry => entry.0)
    == ["metal", "process", "signal", "virus"]
}

test "letter fit decides when the words don't, and then the number of definitions" {
  corpus = corpus_of([
    ("a", "Microsoft (MS). Microsoft (MS). Microsoft (MS)."),
    ("b", clinic),
    ("c", clinic),
    ("d", lab),
    ("e", "MS"),
  ])

  expect expansions_at(corpus, "e", 0) == ["multiple sclerosis", "mass spectrometry", "Microsoft"]
}

test "a distant, poorly fitting earlier definition beats a hundred other documents" {
  var corpus = Corpus()
  for n in 0..100 { corpus.add("clinic {n}", tokenize(clinic)) }
  all = tokenize("Microsoft (MS) {"and ".repeat(5000)} patients relapse with brain lesions MS")
  corpus.add("new", all)
  ranked = corpus.expand("new", all.size - 1)
  expect ranked.map(candidate => candidate.expansion) == ["Microsoft", "multiple sclerosis"]
  expect ranked[0].nearest is :earlier(source) and source.position == 2
}

test "the nearest earlier definition wins, even over a later one that's closer" {
  expect best_in("multiple sclerosis (MS), Microsoft (MS), lesions MS") == "Microsoft"
  expect best_in("Microsoft (MS) and so on and on. MS | multiple sclerosis (MS)") == "Microsoft"
  expect best_in("multiple sclerosis (MS), Microsoft (MS)") == "Microsoft"
  expect best_in("multiple sclerosis (MS), MS (Microsoft)") == "Microsoft"
}

test "every meaning that's defined earlier beats other documents, however they agree" {
  var corpus = Corpus()
  for n in 0..100 { corpus.add("clinic {n}", tokenize(clinic)) }
  all = tokenize(
    "Microsoft (MS), manuscript (MS), main store (MS) {"and ".repeat(5000)} brain lesions MS"
  )
  corpus.add("new", all)
  expect expansions_at(corpus, "new", all.size - 1)
    == ["main store", "manuscript", "Microsoft", "multiple sclerosis"]
}

test "two meanings that share one short form's token both beat other documents" {
  expect ranked_in("Microsoft (MS (manuscript)), brain lesions MS").map(found => found.expansion)
    == ["manuscript", "Microsoft", "multiple sclerosis", "mass spectrometry"]
}

test "of two meanings that share one token, the one that's defined more often is first" {
  var corpus = corpus_of([("a", "Microsoft (MS (manuscript)) MS"), ("b", "Microsoft (MS)")])
  expect expansions_at(corpus, "a", 7) == ["Microsoft", "manuscript"]
  expect corpus.expand("a", 7) is [first, second] and first.score == second.score

  expect corpus.remove("b")
  corpus.add("b", tokenize("manuscript (MS)"))
  expect expansions_at(corpus, "a", 7) == ["manuscript", "Microsoft"]
}

test "a later definition counts for less the further off it is" {
  expect best_in("MS lesion | {"and ".repeat(30)} main store (MS)") == "main store"
  expect best_in("MS lesion | {"and ".repeat(3000)} main store (MS)") == "multiple sclerosis"
  expect ranked_in("MS | main store (MS), main store (MS)")[0].nearest is :later(source)
    and source.position == 5
}
