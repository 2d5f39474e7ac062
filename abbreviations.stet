// Finds where abbreviations are defined in a collection of texts, and ranks what a use of one may
// stand for.

pub module

part rules

import ./src/alignment
import ./src/context
import ./src/corrections {
  can_be_short_form, can_expand, can_point_out, run_refusal, wording_refusal,
}
import ./src/document { Document }
import ./src/evidence { Evidence }
import ./src/glossary
import ./src/meaning
import ./src/ranking
import ./src/readings { form_of, meant_form, readings_of }
import ./src/short_forms
import ./src/tokens
import ./src/unsplit { unsplit_token }
import ./src/words

pub type Fit = alignment.Fit
pub type Definition = document.Definition
pub type Meaning = meaning.Meaning
pub type Candidate = ranking.Candidate
pub type Nearest = ranking.Nearest
pub type Glossary = glossary.Glossary
pub type Entry = glossary.Entry
pub type Undefined = glossary.Undefined
pub type Use = glossary.Use
pub type Correction = corrections.Correction
pub type CorrectionError = corrections.CorrectionError

pub type AddError = duplicate_id(Text) | unsplit_brackets(Text)

pub AddError is Shown {
  fn text(self) -> Text {
    match self {
      :duplicate_id(id) => "there's already a document called {id}"
      :unsplit_brackets(token) => "the brackets in {token} have to be tokens of their own"
    }
  }
}

pub type UseError = no_such_document(Text) | no_such_token(Int)

pub UseError is Shown {
  fn text(self) -> Text {
    match self {
      :no_such_document(id) => "there's no document called {id}"
      :no_such_token(position) => "the document has no token at position {position}"
    }
  }
}

// Splits a text into words and punctuation marks, for callers who have no tokenizer of their own.
pub fn tokenize(text: Str) -> List<Text> { tokens.tokenize(text) }

// A collection of documents, and what they say about abbreviations.
pub type Corpus { documents: Map<Text, Document>, evidence: Evidence }
  claim every id, document in @documents { document.id == id }

  // The evidence is exactly the definitions in the documents that are here now.
  claim every source: Definition { @evidence.has(source) == is_supplied(@documents, source) }

pub Corpus is Equal

pub fn Corpus.new() -> Corpus { Corpus { documents: Map(), evidence: Evidence() } }

// Adds a document and learns its definitions. Each bracket has to be a token of its own.
pub fn Corpus.add(edit self, id: Str, take tokens: List<Text>) fails AddError {
  claim fails == ((old @documents).has(id) or unsplit_token(old tokens) is not none)
  claim if fails { identical(self, old self) } else { @documents.get(id)?.tokens == old tokens }
  claim @keeps_other_documents(old self, id)
  claim every made: Correction { @is_in_force(made) == (old self).is_in_force(made) }

  if @documents.has(id) { fail :duplicate_id(id) }
  if unsplit_token(tokens) is some(token) { fail :unsplit_brackets(token) }

  document = Document(id, tokens)
  for at, source in document.definitions {
    invariant every other: Definition {
      @evidence.has(other) == ((old @evidence).has(other) or document.definitions[..at].has(other))
    }

    @evidence.add(source)
  }

  @documents[id] = document
}

// Removes a document, all that was learned from it and all that was pointed out in it. Returns
// false if there was no such document.
pub fn Corpus.remove(edit self, id: Str) -> Bool {
  claim result == (old @documents).has(id) and not @documents.has(id)
  claim @keeps_other_documents(old self, id)
  claim every source: Definition {
    @evidence.has(source) == (source.document != id and (old @evidence).has(source))
  }

  claim every made: Correction {
    @is_in_force(made)
      == ((old self).is_in_force(made) and not (made is :point_out(owner, _, _, _) and owner == id))
  }

  document = @documents.swap_remove(id) else return false
  @evidence.replace(document.definitions, [])
  true
}

// Puts a correction in force, unless it already is.
pub fn Corpus.correct(edit self, correction: Correction) fails CorrectionError {
  claim succeeds == match correction {
    :reject(form, expansion) => can_expand(form, expansion)
    :merge(form, one, other) => can_expand(form, one) and can_expand(form, other)
    :mark_known(form) => can_be_short_form(form)
    :point_out(id, position, start, end) =>
      @documents.get(id) is some(document) and can_point_out(document, position, start, end)
    :prefer(form, spelling) => can_expand(form, spelling)
  }

  claim if fails { identical(self, old self) } else { @has_documents_of(old self) }
  claim if succeeds {
    every made: Correction {
      @is_in_force(made) == ((old self).is_in_force(made) or made.is_same_as(correction))
    }
  }

  match correction {
    :reject(short_form, expansion) => {
      if wording_refusal(short_form, [expansion]) is some(reason) { fail reason }
      @evidence.rulings.reject(short_forms.standard(short_form), expansion)
    }
    :merge(short_form, one, other) => {
      if wording_refusal(short_form, [one, other]) is some(reason) { fail reason }
      @evidence.rulings.merge(short_forms.standard(short_form), one, other)
    }
    :mark_known(short_form) => {
      if wording_refusal(short_form, []) is some(reason) { fail reason }
      @evidence.rulings.mark_known(short_forms.standard(short_form))
    }
    :point_out(id, position, start, end) => @point_out(id, position, start, end)
    :prefer(short_form, spelling) => {
      if wording_refusal(short_form, [spelling]) is some(reason) { fail reason }
      @evidence.rulings.prefer(short_forms.standard(short_form), spelling)
    }
  }
}

fn Corpus.point_out(edit self, id: Str, position: Int, start: Int, end: Int) fails CorrectionError {
  edit document = @documents.get(id) else fail :no_such_document(id)
  if run_refusal(document, position, start, end) is some(reason) { fail reason }
  if document.points_out(position, start, end) { return }
  found = document.definitions_at(position)
  document.point_out(position, start, end)
  @evidence.replace(found, document.definitions_at(position))
}

// Withdraws a correction, which may be named by trivial variants of anything but a preferred
// spelling. Returns false if it wasn't in force.
pub fn Corpus.withdraw(edit self, correction: Correction) -> Bool {
  claim result == (old self).is_in_force(correction) and @has_documents_of(old self)
  claim every made: Correction {
    @is_in_force(made) == ((old self).is_in_force(made) and not made.is_same_as(correction))
  }

  match correction {
    :reject(short_form, expansion) =>
      @evidence.rulings.withdraw_rejection(short_forms.standard(short_form), expansion)
    :merge(short_form, one, other) =>
      @evidence.rulings.withdraw_merge(short_forms.standard(short_form), one, other)
    :mark_known(short_form) => @evidence.rulings.withdraw_known(short_forms.standard(short_form))
    :point_out(id, position, start, end) => @withdraw_run(id, position, start, end)
    :prefer(short_form, spelling) =>
      @evidence.rulings.withdraw_preference(short_forms.standard(short_form), spelling)
  }
}

fn Corpus.withdraw_run(edit self, id: Str, position: Int, start: Int, end: Int) -> Bool {
  edit document = @documents.get(id) else return false
  if not document.points_out(position, start, end) { return false }
  given = document.definitions_at(position)
  document.restore(position)
  @evidence.replace(given, document.definitions_at(position))
  true
}

// Returns the corrections that are in force. Making them in any order, on a corpus with the
// same documents, gives the same answers.
pub fn Corpus.corrections(self) -> List<Correction> {
  var runs = List<(Text, Int, Int, Int)>()
  for id, document in @documents {
    for position, run in document.pointed_out { runs.push((id, position, run.start, run.end)) }
  }

  var all = @evidence.rulings.corrections()
  for (id, position, start, end) in runs.sorted() { all.push(:point_out(id, position, start, end)) }
  all
}

// Returns a document's tokens, as for quoting a source, or none if there's no such document.
pub fn Corpus.tokens(self, id: Str) -> [Text]? {
  claim if @documents.get(id) is some(document) {
    result is some(all) and all == document.tokens
  } else {
    result is none
  }

  (try @documents.get(id)).tokens
}

// Returns everything that a short form is defined to mean, the most often defined first.
pub fn Corpus.meanings(self, short_form: Str) -> List<Frozen<Meaning>> {
  claim @evidence.are_meanings_of(result, short_forms.standard(short_form))
  claim every source: Definition {
    (any found in result { found.has_source(source) })
      == (source.short_form == short_forms.standard(short_form) and @has_unrejected(source))
  }

  claim every found in result {
    @evidence.honors_preferences(found.value, short_forms.standard(short_form))
  }

  @evidence.meanings(short_forms.standard(short_form))
}

// Ranks the meanings of the short form at a position in a document, best first. The list is empty
// if nothing defines it.
pub fn Corpus.expand(self, id: Str, position: Int) -> List<Candidate> fails UseError {
  claim succeeds == (@documents.get(id) is some(document) and 0 <= position < document.tokens.size)

  claim if succeeds and @documents.get(id) is some(document) {
    form = meant_form(document.tokens[position], @evidence, document.definitions, position)
    @is_full_answer(result, form)
      and @shows_preferences(result, form)
      and @earlier_definitions_win(result, form, document, position)
      and shows_own_words(result, document)
  }

  document = @documents.get(id) else fail :no_such_document(id)
  if not (0 <= position < document.tokens.size) { fail :no_such_token(position) }
  form =
    form_of(document.tokens[position], @evidence, document.definitions, position) else return []
  surrounding = context.around(document.tokens, position, position + 1, form)
  ranking.rank(form, @evidence.meanings(form), surrounding, document.definitions, position)
}

// Ranks the meanings of a short form that's used outside the corpus, as in a search query.
pub fn Corpus.expand_among(self, short_form: Str, surrounding: [Text]) -> List<Candidate> {
  spec meant = meant_form(short_form, @evidence, [], 0)

  claim @is_full_answer(result, meant) and @shows_preferences(result, meant)
  claim every candidate in result { candidate.nearest is :elsewhere }

  form = form_of(short_form, @evidence, [], 0) else return []
  ranking.rank(form, @evidence.meanings(form), context.topic_words(surrounding, form), [], 0)
}

// Lists every short form that's defined, and every evident one that's used without a definition. It
// reads all the documents again.
pub fn Corpus.glossary(self) -> Glossary {
  claim @lists_each_defined_form_once(result)
  claim every entry in result.defined { glossary.is_full_entry(entry, @evidence) }
  claim glossary.undefined_list_is_exact(result, @documents, @evidence)
  claim @asks_for_no_needless_definition(result)

  glossary.compile(@documents, @evidence)
}
