// Examples of preferring a spelling, and of how answers are then spelled.

import abbreviations { Corpus, tokenize }
import json
import ./helpers { Saved, corpus_of, expansions_at, refusal }

// Returns how the glossary spells a form's meanings, having checked that their list agrees.
fn shown(corpus: Corpus, form: Str) -> List<Text> {
  meanings = corpus.meanings(form)
  expect corpus.glossary().defined
    .any(entry => entry.short_form == form and entry.meanings == meanings)
  meanings.map(meaning => meaning.expansion())
}

const british = "tumour necrosis factor"
const american = "tumor necrosis factor"

fn tnf_corpus() -> Corpus {
  corpus_of([
    ("a", "{american} (TNF)"),
    ("b", "{american} (TNF)"),
    ("c", "{british} (TNF)"),
    ("d", "TNF"),
  ])
}

fn tnf_in_house_style() -> Corpus {
  var corpus = tnf_corpus()
  corpus.correct(:merge("TNF", american, british))
  corpus.correct(:prefer("TNF", british))
  corpus
}

test "a preference is named by any spelling of its short form, and by its own exactly" {
  var corpus = Corpus()
  corpus.correct(:prefer("HRs", "heart rate"))
  corpus.correct(:prefer("HR", "Heart Rate"))
  corpus.correct(:prefer("H.R.", "heart rate"))
  expect corpus.corrections() == [:prefer("HR", "Heart Rate"), :prefer("HR", "heart rate")]

  expect not corpus.withdraw(:prefer("HR", "heart rates"))
  expect not corpus.withdraw(:prefer("HRT", "heart rate"))
  expect corpus.withdraw(:prefer("HRs", "Heart Rate"))
  expect not corpus.withdraw(:prefer("HR", "Heart Rate"))
  expect corpus.corrections() == [:prefer("HR", "heart rate")]
  expect corpus.withdraw(:prefer("HR", "heart rate")) and corpus == Corpus()
}

test "a preference is refused for the same reasons as a rejection" {
  expect refusal(Corpus(), :prefer("HR", "pulse")) == "\"pulse\" lacks the letters of HR, in order"
  expect refusal(Corpus(), :prefer("(", "heart rate")) == "\"(\" can't be a short form"

  form = each("HRs", "H", "", "if")
  spelling = each("", "three", "rate of health", "Héart Rate")
  expect refusal(Corpus(), :prefer(form, spelling)) == refusal(Corpus(), :reject(form, spelling))
}

test "a merged meaning is shown in the preferred spelling, until that's withdrawn" {
  var corpus = tnf_in_house_style()
  expect shown(corpus, "TNF") == [british]
  meaning = corpus.meanings("TNF")[0]
  expect meaning.source_count() == 3 and meaning.variants() == [(american, 2), (british, 1)]
  expect corpus.expand("d", 0) is [only] and only.expansion == british and only.score == 0.2

  expect corpus.withdraw(:prefer("TNF", british))
  expect shown(corpus, "TNF") == [american] and expansions_at(corpus, "d", 0) == [american]
  expect meaning.expansion() == british
}

test "a preference can be made before its documents are added, and stays when they go" {
  (plain, heading) = ("randomized controlled trial", "Randomized Controlled Trials")
  var corpus = Corpus()
  for form in ["RCTs", "RCT"] { corpus.correct(:prefer(form, plain)) }
  expect corpus.corrections() == [:prefer("RCT", plain)]

  for id in ["a", "b"] { corpus.add(id, tokenize("{heading} (RCTs)")) }
  corpus.add("c", tokenize("{plain} (RCT)"))
  expect shown(corpus, "RCT") == [plain]
  before = corpus.glossary()
  expect not corpus.withdraw(:prefer("RCT", heading)) and corpus.glossary() == before

  expect corpus.remove("c") and shown(corpus, "RCT") == [heading]
  expect corpus.corrections() == [:prefer("RCT", plain)]
  corpus.add("d", tokenize("{plain} (RCT)"))
  expect shown(corpus, "RCT") == [plain]
}

test "a candidate has the fit of the spelling that's shown, and its score follows" {
  var corpus = corpus_of([("a", "data base (DB)"), ("b", "data base (DB)"), ("c", "database (DB)")])
  expect corpus.expand_among("DB", []) is [spaced]
    and (spaced.expansion, spaced.fit, spaced.score) == ("data base", 100, 0.2)

  corpus.correct(:prefer("DB", "database"))
  expect corpus.expand_among("DB", []) is [closed]
    and (closed.expansion, closed.fit, closed.score) == ("database", 75, 0.15)
}

test "of several preferred spellings the commonest is shown, and a tie goes to the first" {
  var corpus = corpus_of([("f", "Heart Rate (HR)")])
  for id in ["a", "b", "c"] { corpus.add(id, tokenize("heart rate (HR)")) }
  for id in ["d", "e"] { corpus.add(id, tokenize("heart-rate (HR)")) }
  for spelling in each(["Heart Rate", "heart-rate"], ["heart-rate", "Heart Rate"]) {
    corpus.correct(:prefer("HR", spelling))
  }

  expect corpus.corrections().size == 2 and shown(corpus, "HR") == ["heart-rate"]
  expect corpus.remove("e") and shown(corpus, "HR") == ["Heart Rate"]
}

test "a preference respells only its own meaning, and doesn't promote it" {
  var corpus = corpus_of([("d", "Mass Spectrometry (MS)"), ("e", "mass spectrometry (MS)")])
  for id in ["a", "b", "c"] { corpus.add(id, tokenize("multiple sclerosis (MS)")) }
  expect shown(corpus, "MS") == ["multiple sclerosis", "Mass Spectrometry"]

  corpus.correct(:prefer("MS", "mass spectrometry"))
  expect shown(corpus, "MS") == ["multiple sclerosis", "mass spectrometry"]
  expect corpus.glossary().conflicts().map(entry => entry.short_form) == ["MS"]
  expect corpus.expand_among("MS", []).map(candidate => candidate.expansion) == shown(corpus, "MS")
}

test "a preference can be saved, and made before its merge on another corpus" {
  file = json.encode(Saved { corrections: tnf_in_house_style().corrections() })
  var other = tnf_corpus()
  for correction in reverse json.decode<Saved>(file).corrections { other.correct(correction) }
  expect shown(other, "TNF") == [british] and expansions_at(other, "d", 0) == [british]
}

test "a spelling that none of the form's definitions has is listed, but never shown" {
  var corpus = tnf_corpus()
  corpus.add("e", tokenize("Tumor Necrosis Factor (TF)"))
  spelling = each("Tumor Necrosis Factor", "tumor  necrosis factor", "tumoral necrosis factor")
  corpus.correct(:merge("TNF", american, spelling))
  before = copy corpus
  corpus.correct(:prefer("TNF", spelling))
  expect corpus.corrections().has(:prefer("TNF", spelling))
  expect corpus.glossary() == before.glossary() and corpus.expand("d", 0) == before.expand("d", 0)
}

test "a spelling that's rejected is never shown, and doesn't displace another that's preferred" {
  var corpus = tnf_in_house_style()
  corpus.add("e", tokenize("tumor necrosis factors (TNFs)"))
  corpus.correct(:reject("TNF", british))
  expect shown(corpus, "TNF") == [american]
  corpus.correct(:prefer("TNF", "tumor necrosis factors"))
  expect shown(corpus, "TNF") == ["tumor necrosis factors"]
}

test "a spelling that's pointed out can be preferred" {
  var corpus = corpus_of([("a", "Hazard Ratio (HR)"), ("b", "HR: hazard ratio")])
  corpus.correct(:prefer("HR", "hazard ratio"))
  expect shown(corpus, "HR") == ["Hazard Ratio"]
  corpus.correct(:point_out("b", 0, 2, 4))
  expect shown(corpus, "HR") == ["hazard ratio"]
}

test "a document that defines the meaning keeps its own words and fit, before or after the use" {
  var corpus = corpus_of([("a", "DB. data base (DB) DB"), ("b", "database (DB)")])
  corpus.correct(:prefer("DB", "database"))
  expect corpus.expand("a", each(0, 7)) is [only]
    and only.expansion == "data base"
    and only.fit == 100
    and only.meaning.expansion() == "database"
}

test "my text's own spelling can be preferred, though it has a suspended hyphen" {
  (mine, heading) = ("small- and medium-sized enterprises", "Small and Medium-Sized Enterprises")
  var corpus =
    corpus_of([("a", "{heading} (SMEs)"), ("b", "{heading} (SMEs)"), ("c", "{mine} (SMEs)")])
  corpus.correct(:prefer("SME", mine))
  expect shown(corpus, "SME") == [mine]
}
