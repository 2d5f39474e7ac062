// The helpers that several test files share.

import abbreviations { Corpus, Correction, tokenize }
import json { Json }
import random

// How a caller would save a list of corrections.
pub data Saved is Json { corrections: List<Correction> }

// Two texts that give "MS" different meanings, among different words.
pub const clinic = "Patients with multiple sclerosis (MS) had new brain lesions after a relapse."
pub const lab = "Peptide ions from each sample were weighed by mass spectrometry (MS)."

pub fn corpus_of(texts: [(Str, Str)]) -> Corpus {
  var corpus = Corpus()
  for (id, text) in texts { corpus.add(id, tokenize(text)) }
  corpus
}

pub fn expansions_at(corpus: Corpus, id: Str, position: Int) -> List<Text> {
  corpus.expand(id, position).map(candidate => candidate.expansion)
}

pub fn expansions_of(corpus: Corpus, form: Str) -> List<Text> {
  corpus.meanings(form).map(meaning => meaning.expansion())
}

pub fn source_counts(corpus: Corpus, form: Str) -> List<Int> {
  corpus.meanings(form).map(meaning => meaning.source_count())
}

pub fn undefined_forms(corpus: Corpus) -> List<Text> {
  corpus.glossary().undefined.map(entry => entry.short_form)
}

// Returns each use of an undefined form, as in "FDA memo:4".
pub fn undefined_uses(corpus: Corpus) -> List<Text> {
  corpus.glossary().undefined
    .flat_map(entry => entry.uses.map(use => "{entry.short_form} {use.document}:{use.position}"))
}

// Returns why a correction is refused, having checked that it changes nothing.
pub fn refusal(corpus: Corpus, correction: Correction) -> Text? {
  var tried = copy corpus
  tried.correct(correction) catch reason {
    expect tried == corpus and not tried.withdraw(correction) and tried == corpus
    return "{reason}"
  }

  none
}

pub fn pick<T: Copy>(edit rng: random.Rng, choices: [T]) -> T { choices[rng.below(choices.size)] }
