// Compares a corpus with a model that reads all its documents again for each answer, through random
// additions and removals of generated documents.

import abbreviations { Corpus, Meaning }
import ./drafts { Draft, Form, Piece, Written }

const ids: List<Text> = ["", "a", "A", "a b", "b", "10", "9", "é"]

type Id = Int where 0 <= it < 8
type Pieces = List<Piece> where it.size <= 12
type Step = put(Id, Pieces) | duplicate(Id, Id) | remove(Id)
type Steps = List<Step> where it.size <= 16

type Model { documents: Map<Text, Draft> = Map() }
type Source { document: Text, written: Written, context: List<Text> }

// Returns the topics of the tokens that are at most 20 from one in first..=last.
fn topics_near(draft: Draft, first: Int, last: Int, form: Form) -> List<Text> {
  var found = Set<Text>()
  for at, token in draft.tokens {
    if first - at <= 20 and at - last <= 20 { found.extend(token.topics) }
  }

  found.keys().filter(topic => topic != form.name).sorted()
}

// Returns the sources of each of a form's meanings.
fn Model.meanings(self, form: Form) -> List<List<Source>> {
  var sources = List<Source>()
  for document in @documents.keys().sorted() {
    draft = @documents[document]
    for written in draft.definitions.filter(one => one.sense.form == form) {
      first = min(written.start, written.position)
      last = max(written.end - 1, written.position)
      sources.push(Source { document, written, context: topics_near(draft, first, last, form) })
    }
  }

  sources.group_by(source => source.written.sense).values()
}

fn Model.uses(self, form: Form) -> List<(Text, Int)> {
  var found = List<(Text, Int)>()
  for document, draft in @documents {
    for position, token in draft.tokens {
      if token.form == form { found.push((document, position)) }
    }
  }

  found.sorted()
}

fn commonest_first(words: [Text]) -> List<(Text, Int)> {
  Set.of(words)
    .keys()
    .sorted()
    .map(word => (word, words.count(other => other == word)))
    .sorted_by(entry => -entry.1)
}

fn variants(sources: [Source]) -> List<(Text, Int)> {
  commonest_first(sources.map(source => source.written.expansion))
}

// Returns the model's sources for the meaning that starts at the same place.
fn counterpart(meaning: Meaning, modeled: [List<Source>]) -> List<Source> {
  first = meaning.sources()[0]
  modeled.first_where(sources => {
    sources[0].document == first.document and sources[0].written.position == first.position
  }) else panic("the model has no such meaning")
}

fn expect_meanings(meanings: [Frozen<Meaning>], modeled: [List<Source>]) {
  counterparts = meanings.map(meaning => counterpart(meaning.value, modeled))
  expect counterparts.size == modeled.size and modeled.all(sources => counterparts.has(sources))
  for at, meaning in meanings {
    sources = counterparts[at]
    expect meaning.sources().map(one => (one.document, one.context))
      == sources.map(one => (one.document, one.context))
    expect meaning.sources()
        .map(one => "{one.position} {one.start} {one.end} {one.expansion} {one.fit}")
      == sources
        .map(one => one.written)
        .map(one => "{one.position} {one.start} {one.end} {one.expansion} {one.fit}")
    expect meaning.source_count() == sources.size
    expect meaning.variants() == variants(sources)
    expect meaning.expansion() == variants(sources)[0].0
    expect meaning.vocabulary() == commonest_first(sources.flat_map(source => source.context))
  }
}

fn expect_listings(corpus: Corpus, model: Model) {
  forms = Form.all.sorted_by(form => form.name)
  for form in forms {
    meanings = corpus.meanings(form.letters)
    expect_meanings(meanings, model.meanings(form))
    expect meanings.map(meaning => -meaning.source_count()).is_sorted()
  }

  glossary = corpus.glossary()
  expect glossary.defined.map(entry => (entry.short_form, entry.meanings))
    == forms
      .filter(form => model.meanings(form).size > 0)
      .map(form => (Text(form.letters), corpus.meanings(form.letters)))
  expect glossary.conflicts().map(entry => entry.short_form)
    == forms.filter(form => model.meanings(form).size > 1).map(form => Text(form.letters))
  for form in forms {
    listed = glossary.undefined.filter(entry => entry.short_form == form.letters)
    expect listed.flat_map(entry => entry.uses).map(use => (use.document, Int(use.position)))
      == (if model.meanings(form).is_empty() { model.uses(form) } else { [] })
  }
}

fn remove(edit corpus: Corpus, edit model: Model, id: Str) {
  expect corpus.remove(id) == (model.documents.swap_remove(id) is not none)
}

// Adds a document, in place of any that has the same id.
fn put(edit corpus: Corpus, edit model: Model, id: Str, take draft: Draft) {
  remove(edit corpus, edit model, id)
  corpus.add(id, draft.texts())
  model.documents[id] = draft
}

fn apply(edit corpus: Corpus, edit model: Model, step: Step) {
  match step {
    :put(id, pieces) => put(edit corpus, edit model, ids[id], Draft(pieces))
    :duplicate(from, to) => if model.documents.get(ids[from]) is some(draft) {
      put(edit corpus, edit model, ids[to], draft)
    }
    :remove(id) => remove(edit corpus, edit model, ids[id])
  }
}

test "after each change, the meanings and the glossary are those of the documents" (steps: Steps) {
  var corpus = Corpus(), model = Model {}
  for step in steps {
    apply(edit corpus, edit model, step)
    expect_listings(corpus, model)
  }

  for id in ids { remove(edit corpus, edit model, id) }
  expect corpus == Corpus()
}
