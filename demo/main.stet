// Learns from a few short texts, explains each one's use of "MS", and then forgets one of them.

import abbreviations { Candidate, Corpus, tokenize }

const texts: List<(Text, Text)> = [
  ("clinic", "Patients with multiple sclerosis (MS) had new brain lesions on MRI."),
  ("review", "Relapses are common in Multiple Sclerosis (M.S.), even in young patients."),
  ("lab", "Peptides from each sample were weighed by mass spectrometry (MS)."),
  ("letter", "The MRI shows lesions, so this patient may have MS."),
  ("memo", "Please book the MS for my peptide samples."),
  ("invoice", "Microsoft (MS) hosts the scans of patients' brain lesions, and MS bills monthly."),
]

fn reason(candidate: Candidate) -> Text {
  match candidate.nearest {
    :earlier(source) => "defined earlier, at token {source.position}"
    :later(source) => "defined later, at token {source.position}"
    :elsewhere =>
      "defined in " + candidate.meaning.sources().map(source => source.document).join(", ")
  }
}

fn explain_last_use(corpus: Corpus, id: Str) {
  tokens = corpus.tokens(id) else panic("{id} should have been added")
  position = tokens.find_last_where(token => token == "MS") else panic("{id} should mention MS")
  Console.print("MS in {id}:")
  for candidate in corpus.expand(id, position) {
    Console.print("  {candidate.score.to_fixed(2)} {candidate.expansion} ({reason(candidate)})")
  }
}

fn print_glossary(corpus: Corpus) {
  glossary = corpus.glossary()
  for entry in glossary.conflicts() {
    expansions = entry.meanings.map(meaning => meaning.expansion())
    Console.print("Conflict: {entry.short_form} is {expansions.join(" or ")}")
  }

  for entry in glossary.undefined {
    Console.print(
      "Undefined: {entry.short_form} in {entry.uses.map(use => use.document).join(", ")}"
    )
  }
}

fn main() {
  var corpus = Corpus()
  for (id, text) in texts { corpus.add(id, tokenize(text)) }
  for id in ["letter", "memo", "invoice"] { explain_last_use(corpus, id) }
  print_glossary(corpus)

  if corpus.remove("lab") { Console.print("Removed lab.") }
  explain_last_use(corpus, "memo")
}
