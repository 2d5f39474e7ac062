// Names the rules that the calls in abbreviations.stet claim, and proves what follows from them.

part of abbreviations

spec fn is_supplied(documents: Map<Text, Document>, source: Definition) -> Bool {
  documents.get(source.document) is some(document) and document.definitions.has(source)
}

// Whether a definition is in a document that's here now, and isn't rejected.
spec fn Corpus.has_unrejected(self, source: Definition) -> Bool {
  is_supplied(@documents, source) and not @rejects(source)
}

spec fn Corpus.rejects(self, source: Definition) -> Bool { @evidence.rulings.rejects(source) }

// Whether a short form has a definition that counts.
spec fn Corpus.is_defined(self, form: Str) -> Bool {
  any source: Definition { source.short_form == form and @has_unrejected(source) }
}

spec fn Corpus.is_in_force(self, correction: Correction) -> Bool {
  :point_out(id, position, start, end) = correction else return @evidence.rulings.has(correction)
  @documents.get(id) is some(document) and document.points_out(position, start, end)
}

// Whether two corpora have the same documents, with the same definitions found in them.
spec fn Corpus.has_documents_of(self, other: Corpus) -> Bool {
  every id: Text {
    if @documents.get(id) is some(document) {
      other.documents.get(id) is some(same)
        and document.tokens == same.tokens
        and every source: Definition { document.was_found(source) == same.was_found(source) }
    } else {
      not other.documents.has(id)
    }
  }
}

spec fn Corpus.keeps_other_documents(self, before: Corpus, id: Str) -> Bool {
  every other: Text {
    other == id or @documents.get(other) == before.documents.get(other)
  }
}

// Whether a ranking cites just the definitions of `form` in the documents, and takes each of its
// expansions from one of them.
spec fn Corpus.is_full_answer(self, ranked: [Candidate], form: Str) -> Bool {
  (every candidate in ranked { candidate.is_attested() }) and every source: Definition {
    ranking.cites(ranked, source) == (source.short_form == form and @has_unrejected(source))
  }
}

spec fn Corpus.shows_preferences(self, ranked: [Candidate], form: Str) -> Bool {
  every candidate in ranked {
    @evidence.honors_preferences(candidate.meaning.value, form) and candidate.shows_preference(form)
  }
}

// A document's definition of `form` at or before `position` only loses to a nearer one, at the top
// of the ranking and all the way down it. `readings.earlier_definitions_keep_their_uses` shows that
// other documents can't get around this by making the token a use of another form.
spec fn Corpus.earlier_definitions_win(
  self,
  ranked: [Candidate],
  form: Str,
  document: Document,
  position: Int,
) -> Bool {
  ranking.puts_earlier_first(ranked, document.definitions, position)
    and every own in document.definitions {
      if own.short_form == form and own.position <= position and not @rejects(own) {
        ranking.leads_with_earlier(ranked, document.definitions, own.position, position)
      }
    }
}

// A document is never shown another's words for a meaning that it defines itself.
spec fn shows_own_words(ranked: [Candidate], document: Document) -> Bool {
  every candidate in ranked { candidate.keeps_wording_of(document.definitions) }
}

spec fn Corpus.lists_each_defined_form_once(self, listed: Glossary) -> Bool {
  every form: Text {
    listed.defined.count(entry => entry.short_form == form) == if @is_defined(form) { 1 } else { 0 }
  }
}

// Nobody is sent to define a form that a document already defines or that none uses, nor a bracket
// or a punctuation mark.
spec fn Corpus.asks_for_no_needless_definition(self, listed: Glossary) -> Bool {
  every missing in listed.undefined {
    not @is_defined(missing.short_form)
      and (every entry in listed.defined { entry.short_form != missing.short_form })
      and not missing.uses.is_empty()
      and every use in missing.uses {
        tokens.kind(@documents[use.document].tokens[use.position]) == :word
      }
  }
}

// Every expansion that's offered is quoted from a document that's here now, and has the short
// form's letters in order.
pub proof fn expansions_are_genuine(corpus: Corpus, ranked: [Candidate], form: Str) {
  require corpus.is_full_answer(ranked, form)
  claim every candidate in ranked { alignment.has_letters_of(candidate.expansion, form) }

  claim every candidate in ranked { candidate.is_attested() }
  claim every source: Definition {
    if ranking.cites(ranked, source) {
      corpus.documents.get(source.document) is some(document)
        and source.is_quoted_from(document.tokens)
    }
  }
}

// So is every expansion and variant in the glossary, or in a list of a short form's meanings.
pub proof fn meanings_are_genuine(
  corpus: Corpus,
  meanings: [Frozen<Meaning>],
  form: Str,
  at: Size,
) {
  require corpus.evidence.are_meanings_of(meanings, form) and at < meanings.size

  spec found = meanings[at].value

  claim if found.expansion() returns spelling { corpus.is_genuine(spelling, found, form) }
  claim if found.variants() returns variants {
    every variant in variants { corpus.is_genuine(variant.0, found, form) }
  }

  prove every source: Definition {
    if found.has_source(source) { corpus.is_genuine(source.expansion, found, form) }
  }
}

// Whether a spelling has the short form's letters in order, and one of the meaning's sources quotes
// it from a document that's here now.
spec fn Corpus.is_genuine(self, spelling: Str, found: Meaning, form: Str) -> Bool {
  alignment.has_letters_of(spelling, form) and any source: Definition {
    found.has_source(source)
      and source.expansion == spelling
      and @documents.get(source.document) is some(document)
      and source.is_quoted_from(document.tokens)
  }
}

// Which short form a token is a use of depends on the documents that are here now, and on no
// others.
pub proof fn uses_follow_the_documents(corpus: Corpus, token: Str) {
  spec readings = readings_of(token)

  claim every at in 0..readings.size {
    if corpus.is_defined(readings[at])
        and every before in 0..at { not corpus.is_defined(readings[before]) } {
      meant_form(token, corpus.evidence, [], 0) == readings[at]
    }
  }

  claim if meant_form(token, corpus.evidence, [], 0) returns form {
    corpus.is_defined(form) or form == short_forms.standard(token)
  }

  prove every form: Text {
    corpus.is_defined(form) == corpus.evidence.has_definition_of(form)
  }
}

// Answers cite just the definitions that count. A rejection stops those that it names, in any of
// their variants, and nothing else stops one.
pub proof fn only_rejections_hide(corpus: Corpus, source: Definition, form: Text, expansion: Text) {
  require is_supplied(corpus.documents, source)
  require short_forms.standard(form) == source.short_form
  require words.variant_key(expansion) == words.variant_key(source.expansion)
  claim corpus.has_unrejected(source) != corpus.is_in_force(:reject(form, expansion))
}

// If one of a meaning's definitions has a preferred spelling, its expansion is a preferred one.
pub proof fn preferences_are_honored(
  corpus: Corpus,
  found: Meaning,
  source: Definition,
  form: Text,
) {
  require corpus.evidence.honors_preferences(found, short_forms.standard(form))
  require found.has_source(source) and corpus.is_in_force(:prefer(form, source.expansion))
  claim if found.expansion() returns spelling { corpus.is_in_force(:prefer(form, spelling)) }

  meaning.source_is_counted(found, source)
}
