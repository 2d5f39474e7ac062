// Checks every part of each answer, down to its scores, as documents and corrections come and go at
// random. The documents are generated by drafts.tests, and the model reads them all again for each
// answer.

import abbreviations { Candidate, Corpus, Correction, Meaning, tokenize }
import random
import ./drafts { Draft, Form, Piece, Sense, Written, random_piece }
import ../helpers { pick }

const ids: List<Text> = ["", "a", "A", "a b", "b", "10", "9", "é"]

type Id = Int where 0 <= it < 8
type Pieces = List<Piece> where it.size <= 12
type Step = put(Id, Pieces) | duplicate(Id, Id) | remove(Id)
type Steps = List<Step> where it.size <= 16

// A correction, apart from any spelling that doesn't matter.
type Fix =
  | rejected(Sense)
  | merged(Sense, Sense)
  | known(Form)
  | pointed(Text, Written)
  | preferred(Form, Text)

// Each fix is kept with the correction that should be listed for it.
type Model { documents: Map<Text, Draft> = Map(), fixes: Map<Fix, Correction> = Map() }
type Source { document: Text, written: Written, context: List<Text> }

// Returns the topics of the tokens that are at most 20 from one in first..=last.
fn topics_near(draft: Draft, first: Int, last: Int, form: Form) -> List<Text> {
  var found = Set<Text>()
  for at, token in draft.tokens {
    if first - at <= 20 and at - last <= 20 { found.extend(token.topics) }
  }

  found.keys().filter(topic => topic != form.name).sorted()
}

fn Model.pointed_out(self, id: Str) -> List<Written> {
  @fixes.filter_map((fix, _) => if fix is :pointed(document, run) and document == id {
    run
  } else {
    none
  })
}

// Returns the definitions that count in a document, in order.
fn Model.definitions(self, id: Str) -> List<Written> {
  given = @pointed_out(id)
  found = @documents[id].definitions.filter(one => given.all(run => run.position != one.position))
  (found + given).filter(one => not @fixes.has(:rejected(one.sense))).sorted_by(one => one.position)
}

// Returns all the senses that merges lead to from this one, in a fixed order.
fn Model.chained_to(self, sense: Sense) -> List<Sense> {
  var reached: List<Sense> = [sense]
  for _ in 0..@fixes.size {
    for fix, _ in @fixes {
      :merged(one, other) = fix else continue
      if reached.has(one) { reached.push_unique(other) }
      if reached.has(other) { reached.push_unique(one) }
    }
  }

  reached.sorted_by(one => "{one}")
}

// Returns the sources of each of a form's meanings.
fn Model.meanings(self, form: Form) -> List<List<Source>> {
  var sources = List<Source>()
  for document in @documents.keys().sorted() {
    draft = @documents[document]
    for written in @definitions(document).filter(one => one.sense.form == form) {
      first = min(written.start, written.position)
      last = max(written.end - 1, written.position)
      sources.push(Source { document, written, context: topics_near(draft, first, last, form) })
    }
  }

  sources.group_by(source => @chained_to(source.written.sense)).values()
}

fn Model.uses(self, form: Form) -> List<(Text, Int)> {
  var found = List<(Text, Int)>()
  for document, draft in @documents {
    for position, token in draft.tokens {
      if token.form == form { found.push((document, position)) }
    }
  }

  found.sorted()
}

fn commonest_first(words: [Text]) -> List<(Text, Int)> {
  Set.of(words)
    .keys()
    .sorted()
    .map(word => (word, words.count(other => other == word)))
    .sorted_by(entry => -entry.1)
}

fn variants(sources: [Source]) -> List<(Text, Int)> {
  commonest_first(sources.map(source => source.written.expansion))
}

// Returns the commonest of a meaning's spellings that are preferred, or else of them all.
fn Model.spelling(self, sources: [Source]) -> Text {
  form = sources[0].written.sense.form
  spellings = variants(sources).map(variant => variant.0)
  spellings.first_where(one => @fixes.has(:preferred(form, one))) else spellings[0]
}

// Returns the model's sources for the meaning that starts at the same place.
fn counterpart(meaning: Meaning, modeled: [List<Source>]) -> List<Source> {
  first = meaning.sources()[0]
  modeled.first_where(sources => {
    sources[0].document == first.document and sources[0].written.position == first.position
  }) else panic("the model has no such meaning")
}

fn expect_meanings(meanings: [Frozen<Meaning>], model: Model, modeled: [List<Source>]) {
  counterparts = meanings.map(meaning => counterpart(meaning.value, modeled))
  expect counterparts.size == modeled.size and modeled.all(sources => counterparts.has(sources))
  for at, meaning in meanings {
    sources = counterparts[at]
    expect meaning.sources().map(one => (one.document, one.context))
      == sources.map(one => (one.document, one.context))
    expect meaning.sources().map(
      one => "{one.position} {one.start}+{one.start_offset} {one.end} {one.expansion} {one.fit}"
    )
      == sources
        .map(one => one.written)
        .map(
          one => "{one.position} {one.start}+{one.start_offset} {one.end} {one.expansion} {one.fit}"
        )
    expect meaning.source_count() == sources.size
    expect meaning.variants() == variants(sources)
    expect meaning.expansion() == model.spelling(sources)
    expect meaning.vocabulary() == commonest_first(sources.flat_map(source => source.context))
  }
}

fn expect_listings(corpus: Corpus, model: Model) {
  forms = Form.all.sorted_by(form => form.name)
  for form in forms {
    meanings = corpus.meanings(form.letters)
    expect_meanings(meanings, model, model.meanings(form))
    expect meanings.map(meaning => -meaning.source_count()).is_sorted()
  }

  corrections = corpus.corrections()
  expect corrections.size == model.fixes.size
    and Set.of(corrections) == Set.of(model.fixes.values())

  glossary = corpus.glossary()
  expect glossary.defined.map(entry => (entry.short_form, entry.meanings))
    == forms
      .filter(form => model.meanings(form).size > 0)
      .map(form => (Text(form.letters), corpus.meanings(form.letters)))
  expect glossary.conflicts().map(entry => entry.short_form)
    == forms.filter(form => model.meanings(form).size > 1).map(form => Text(form.letters))
  for form in forms {
    is_unexplained = model.meanings(form).is_empty() and not model.fixes.has(:known(form))
    listed = glossary.undefined.filter(entry => entry.short_form == form.letters)
    expect listed.flat_map(entry => entry.uses).map(use => (use.document, Int(use.position)))
      == (if is_unexplained { model.uses(form) } else { [] })
  }
}

// A word votes for each meaning in proportion to the share of its definitions that it's near. One
// more vote is never cast.
fn context_match(sources: [Source], modeled: [List<Source>], topics: [Text]) -> F64 {
  voters = topics.filter(topic => modeled.any(rival => share_near(rival, topic) > 0.0))
  votes =
    voters.sum(topic => share_near(sources, topic) / modeled.sum(rival => share_near(rival, topic)))
  votes / F64(voters.size + 1)
}

fn share_near(sources: [Source], topic: Text) -> F64 {
  F64(sources.count(source => source.context.has(topic))) / F64(sources.size)
}

fn nearness(distance: Int) -> F64 { 1.0 / (1.0 + F64(distance) / 500.0) }

// The model does its arithmetic in another order, so the last bits may differ.
fn is_close(a: F64, b: F64) -> Bool { (a - b).abs() < 1e-12 }

// The use is at `position` in `document`, which is none for a use outside the corpus.
fn expect_ranking(
  ranked: [Candidate],
  model: Model,
  modeled: [List<Source>],
  topics: [Text],
  document: Text?,
  position: Int,
) {
  counterparts = ranked.map(candidate => counterpart(candidate.meaning.value, modeled))
  expect counterparts.size == modeled.size and modeled.all(sources => counterparts.has(sources))
  for at, candidate in ranked {
    sources = counterparts[at]
    own = sources.filter(one => one.document == document).map(one => one.written)
    nearest = own.last_where(one => one.position <= position) else own.first()
    expect candidate.expansion == (nearest?.expansion else model.spelling(sources))
    expect candidate.meaning.expansion() == model.spelling(sources)
    expect sources.all(
      one => one.written.expansion != candidate.expansion or one.written.fit == candidate.fit
    )
    expect is_close(candidate.context_match, context_match(sources, modeled, topics))

    local = own.map(one => one.position)
    support = 0.4 * candidate.context_match + 0.2 * F64(candidate.fit) / 100.0
    if local.filter(place => place <= position).max() is some(place) {
      expect candidate.nearest is :earlier(one)
        and one.document == document
        and one.position == place
      expect is_close(candidate.score, 1.0 + nearness(position - place))
    } else if local.min() is some(place) {
      expect candidate.nearest is :later(one) and one.document == document and one.position == place
      expect is_close(candidate.score, support + 0.4 * nearness(place - position))
    } else {
      expect candidate.nearest == :elsewhere and is_close(candidate.score, support)
    }
  }

  expect ranked.map(candidate => (-candidate.score, -candidate.meaning.source_count())).is_sorted()
}

// Each answer is also compared, to the last bit, with that of a corpus which has had no removals
// and got the same documents and corrections in another order.
fn expect_rankings(corpus: Corpus, model: Model, edit rng: random.Rng) {
  var order = model.documents.keys(), fresh = Corpus()
  rng.shuffle(edit order)
  var corrections = corpus.corrections()
  rng.shuffle(edit corrections)
  for correction in corrections.filter(one => one is not :point_out(_, _, _, _)) {
    fresh.correct(correction)
  }

  for id in order { fresh.add(id, model.documents[id].texts()) }
  for correction in corrections { fresh.correct(correction) }
  expect fresh.corrections() == corpus.corrections()
  expect corpus == fresh and corpus.glossary() == fresh.glossary()

  for form in Form.all {
    modeled = model.meanings(form)
    for (id, position) in model.uses(form) {
      ranked = corpus.expand(id, position)
      topics = topics_near(model.documents[id], position, position, form)
      expect_ranking(ranked, model, modeled, topics, id, position)
      expect ranked == fresh.expand(id, position)
    }

    // Outside the corpus, all the tokens that are given count, however many there are.
    for _, draft in model.documents {
      ranked = corpus.expand_among(form.letters, draft.texts())
      topics = topics_near(draft, 0, draft.tokens.size, form)
      expect_ranking(ranked, model, modeled, topics, none, 0)
      expect ranked == fresh.expand_among("anti-{form.letters}", draft.texts())
    }
  }
}

fn remove(edit corpus: Corpus, edit model: Model, id: Str) {
  expect corpus.remove(id) == (model.documents.swap_remove(id) is not none)
  model.fixes.retain((fix, _) => not (fix is :pointed(document, _) and document == id))
}

// Adds a document, in place of any that has the same id.
fn put(edit corpus: Corpus, edit model: Model, id: Str, take draft: Draft) {
  remove(edit corpus, edit model, id)
  corpus.add(id, draft.texts())
  model.documents[id] = draft
}

fn apply(edit corpus: Corpus, edit model: Model, step: Step) {
  match step {
    :put(id, pieces) => put(edit corpus, edit model, ids[id], Draft(pieces))
    :duplicate(from, to) => if model.documents.get(ids[from]) is some(draft) {
      put(edit corpus, edit model, ids[to], draft)
    }
    :remove(id) => remove(edit corpus, edit model, ids[id])
  }
}

test "after each change, the meanings and the glossary are those of the documents" (steps: Steps) {
  var corpus = Corpus(), model = Model {}
  for step in steps {
    apply(edit corpus, edit model, step)
    expect_listings(corpus, model)
  }

  for id in ids { remove(edit corpus, edit model, id) }
  expect corpus == Corpus()
}

test "every use is scored as the README says, whatever the corpus's history" (
  steps: Steps,
  seed: u64,
) {
  var corpus = Corpus(), model = Model {}, rng = random.new(seed)
  for step in steps { apply(edit corpus, edit model, step) }
  expect_rankings(corpus, model, edit rng)
}

// Generated steps are few, and seldom give a form many meanings that each have many sources.
test "the model holds for forty documents that come and go" {
  var corpus = Corpus(), model = Model {}, rng = random.new(each(1, 2))
  for _ in 0..150 {
    id = "paper {rng.below(40)}"
    if rng.below(5) == 0 {
      remove(edit corpus, edit model, id)
    } else {
      put(edit corpus, edit model, id, Draft(List.filled_by(12, _ => random_piece(edit rng))))
    }
  }

  expect Form.all.all(form => model.meanings(form).size == 8)
  expect_listings(corpus, model)
  expect_rankings(corpus, model, edit rng)

  // Here a meaning's preferred spellings have many counts, and some of them tie.
  for _ in 0..40 {
    sense = drafts.random_sense(edit rng, pick(edit rng, Form.all))
    fix = Fix.preferred(sense.form, drafts.random_wording(edit rng, sense))
    correct(edit corpus, edit model, edit rng, fix)
  }

  expect_listings(corpus, model)
}

// Returns each pairing of an expansion with a whole token of its short form in the same document.
fn Model.possible_runs(self) -> List<Fix> {
  var runs = List<Fix>()
  for id, draft in @documents {
    for written in draft.definitions.filter(one => one.start_offset == 0) {
      for position, token in draft.tokens {
        if token.form == written.sense.form and not token.text.has('-') {
          runs.push(:pointed(id, Written { ..written, position }))
        }
      }
    }
  }

  runs
}

fn Model.refuses(self, fix: Fix) -> Bool {
  :pointed(id, run) = fix else return false
  positions = List.filled_by(@documents[id].tokens.size, at => at)
  between = positions.count(at => run.position < at < run.start or run.end <= at < run.position)
  between > 20 or @pointed_out(id).any(other => other.position == run.position and other != run)
}

fn random_fix(edit rng: random.Rng, model: Model) -> Fix {
  form = pick(edit rng, Form.all)
  senses = List.filled_by(2, _ => drafts.random_sense(edit rng, form)).sorted_by(one => "{one}")
  runs = model.possible_runs()
  in_use = model.meanings(form).flat_map(sources => sources.map(one => one.written.expansion))
  match rng.below(12) {
    0..=2 if not runs.is_empty() => pick(edit rng, runs)
    3..=5 => :merged(senses[0], senses[1])
    6 => :known(form)
    8..=9 if not in_use.is_empty() => :preferred(form, pick(edit rng, in_use))
    8..=11 => :preferred(form, drafts.random_wording(edit rng, senses[0]))
    else => :rejected(pick(edit rng, senses))
  }
}

// Words a fix in any of the ways that should mean the same. Returns that, and how it would be
// listed.
fn worded(edit rng: random.Rng, fix: Fix) -> (Correction, Correction) {
  match fix {
    :rejected(sense) => {
      form = drafts.random_spelling(edit rng, sense.form)
      expansion = drafts.random_wording(edit rng, sense)
      (:reject(form, expansion), :reject(sense.form.letters, expansion))
    }
    :merged(one, other) => {
      form = drafts.random_spelling(edit rng, one.form)
      var both = [one, other].map(sense => drafts.random_wording(edit rng, sense))
      rng.shuffle(edit both)
      (:merge(form, both[0], both[1]), :merge(one.form.letters, both[0], both[1]))
    }
    :known(form) => (:mark_known(drafts.random_spelling(edit rng, form)), :mark_known(form.letters))
    :pointed(id, run) => {
      correction = Correction.point_out(id, run.position, run.start, run.end)
      (correction, correction)
    }
    :preferred(form, spelling) =>
      (:prefer(drafts.random_spelling(edit rng, form), spelling), :prefer(form.letters, spelling))
  }
}

fn correct(edit corpus: Corpus, edit model: Model, edit rng: random.Rng, fix: Fix) {
  (given, listed) = worded(edit rng, fix)
  if model.refuses(fix) {
    expect corpus.correct(given) fails :run_too_far | :already_pointed_out(_, _)
  } else {
    corpus.correct(given)
    _ = model.fixes.get_or_insert(fix, listed)
  }
}

fn withdraw(edit corpus: Corpus, edit model: Model, edit rng: random.Rng, fix: Fix) {
  (given, _) = worded(edit rng, fix)
  expect corpus.withdraw(given) == (model.fixes.swap_remove(fix) is not none)
}

test "the model holds as corrections and documents come and go" {
  var corpus = Corpus(), model = Model {}, rng = random.new(u64(each(0..8)))
  document_count = each(1, 4)
  for step in 1..=120 {
    id = ids[rng.below(document_count)]
    fix = random_fix(edit rng, model)
    match rng.below(12) {
      0 => remove(edit corpus, edit model, id)
      1..=2 =>
        put(edit corpus, edit model, id, Draft(List.filled_by(12, _ => random_piece(edit rng))))
      3 => withdraw(edit corpus, edit model, edit rng, fix)
      4..=5 if not model.fixes.is_empty() => {
        in_force = pick(edit rng, model.fixes.keys())
        withdraw(edit corpus, edit model, edit rng, in_force)
      }
      else => correct(edit corpus, edit model, edit rng, fix)
    }

    expect_listings(corpus, model)
    if step % 20 == 0 { expect_rankings(corpus, model, edit rng) }
  }

  for fix in model.fixes.keys() { withdraw(edit corpus, edit model, edit rng, fix) }
  expect_rankings(corpus, model, edit rng)
}

fn treebank_name(token: Str) -> Text {
  match token {
    "(" => "-LRB-"
    ")" => "-RRB-"
    "[" => "-LSB-"
    "]" => "-RSB-"
    "\{" => "-LCB-"
    "}" => "-RCB-"
    else => token
  }
}

test "no answer depends on how the brackets are written" (pieces: Pieces) {
  all = Draft(pieces).texts() + tokenize(". \{lower side band (LSB), red rubber ball [RRB]}")
  var plain = Corpus(), named = Corpus()
  plain.add("a", all)
  named.add("a", all.map(token => treebank_name(token)))
  for position in 0..all.size {
    expect named.expand("a", position) == plain.expand("a", position)
  }

  expect named.glossary() == plain.glossary()
}
