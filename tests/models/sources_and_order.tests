// Checks which sources each answer cites, and that earlier definitions come first, as documents
// come and go at random. They're made of a few fixed sentences whose meanings are written out here,
// so the model works out no fits or scores.

import abbreviations { Corpus, tokenize }

type Id = a | b | c

// Each sentence has one short form, which is its token number `at`. A mere use has no meaning.
table Sentence  | words: Str                              | form: Str | at: Int | meaning: Str {
  disease       | "nerves in multiple sclerosis ( MS ) ." | "MS"      | 5       | "disease"
  disease_again | "M.S. ( Multiple-Sclerosis ) lesions ." | "MS"      | 0       | "disease"
  method        | "ions in mass spectrometry ( MS ) ."    | "MS"      | 5       | "method"
  company       | "Microsoft ( MS ) ."                    | "MS"      | 2       | "company"
  pulse         | "heart rates ( HRs ) ."                 | "HR"      | 3       | "pulse"
  nerves        | "MS harms nerves ."                     | "MS"      | 0       | ""
  ions          | "ions and MS ."                         | "MS"      | 2       | ""
  resting       | "a resting HR ."                        | "HR"      | 2       | ""
}

type Step = add(Id, List<Sentence>) | remove(Id)
type Model { documents: Map<Id, List<Sentence>> = Map() }
type Mention { document: Text, position: Int, form: Text, meaning: Text }

fn tokens_of(sentences: [Sentence]) -> List<Text> {
  sentences.flat_map(sentence => tokenize(sentence.words))
}

// Returns every short form in the documents, in order of id and then of position.
fn Model.mentions(self) -> List<Mention> {
  var all = List<Mention>()
  for id in Id.all {
    sentences = @documents.get(id) else continue
    var start = 0
    for sentence in sentences {
      all.push(Mention {
        document: id.name,
        position: start + sentence.at,
        form: sentence.form,
        meaning: sentence.meaning,
      })

      start += sentence.words.words().count()
    }
  }

  all
}

// Builds a corpus that has never had a removal, and gets its documents in a fixed order.
fn Model.fresh_corpus(self) -> Corpus {
  var corpus = Corpus()
  for id in Id.all {
    if @documents.get(id) is some(sentences) { corpus.add(id.name, tokens_of(sentences)) }
  }

  corpus
}

fn places(mentions: [Mention]) -> List<Text> {
  mentions.map(one => "{one.document}:{one.position}")
}

fn expect_ranking(corpus: Corpus, use: Mention, definitions: [Mention]) {
  ranked = corpus.expand(use.document, use.position)
  cited =
    ranked.map(candidate => candidate.meaning.sources().map(one => "{one.document}:{one.position}"))
  groups = definitions.group_by(one => one.meaning)
  expect cited.sorted() == groups.map((_, group) => places(group)).sorted()

  var nearest_first = List<List<Text>>()
  for one in reverse definitions {
    if one.document == use.document and one.position <= use.position {
      nearest_first.push_unique(places(groups[one.meaning]))
    }
  }

  expect cited[..nearest_first.size] == nearest_first
  for at in 1..ranked.size { expect ranked[at - 1].score >= ranked[at].score }
}

fn expect_agreement(corpus: Corpus, model: Model, form: Str) {
  uses = model.mentions().filter(one => one.form == form)
  definitions = uses.filter(one => one.meaning != "")
  for use in uses { expect_ranking(corpus, use, definitions) }

  glossary = corpus.glossary()
  meaning_count = definitions.group_by(one => one.meaning).size
  expect glossary.defined.any(entry => entry.short_form == form) == (meaning_count > 0)
  expect glossary.conflicts().any(entry => entry.short_form == form) == (meaning_count > 1)

  unexplained =
    glossary.undefined.filter(entry => entry.short_form == form).flat_map(entry => entry.uses)
  expect unexplained.map(one => "{one.document}:{one.position}")
    == (if meaning_count == 0 { places(uses) } else { [] })
}

test "a corpus answers for the documents that it has now, whatever its history" (
  steps: List<Step>,
) {
  var corpus = Corpus(), model = Model {}
  for step in steps {
    match step {
      :add(id, sentences) if model.documents.has(id) => {
        expect corpus.add(id.name, tokens_of(sentences)) fails :duplicate_id(_)
      }
      :add(id, sentences) => {
        corpus.add(id.name, tokens_of(sentences))
        model.documents[id] = sentences
      }
      :remove(id) => expect corpus.remove(id.name) == (model.documents.swap_remove(id) is not none)
    }
  }

  for form in ["MS", "HR"] { expect_agreement(corpus, model, form) }

  fresh = model.fresh_corpus()
  expect corpus == fresh and corpus.glossary() == fresh.glossary()
  for use in model.mentions() {
    expect corpus.expand(use.document, use.position) == fresh.expand(use.document, use.position)
  }
}
