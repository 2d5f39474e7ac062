// One thing that a short form stands for, with all the definitions that say so.

import ./document { Definition }
import ./tally { Tally }
import ./term { Term, spellings_have_sources }

// A meaning is put together for each answer, from terms that it shares with the corpus. So grouping
// them another way moves no definitions.
pub type Meaning {
  internal readonly terms: List<Frozen<Term>>,
  // The commonest of its spellings that are preferred, if any is.
  internal readonly preferred: Text?,
}
  claim are_distinct_and_defined(@terms)
  claim if @preferred is some(spelling) { @terms.any(term => term.spellings.has(spelling)) }

pub Meaning is Equal

spec fn are_distinct_and_defined(terms: [Frozen<Term>]) -> Bool {
  not terms.is_empty() and every later in 0..terms.size {
    terms[later].definition_count > 0
      and every earlier in 0..later { terms[earlier].variant_key != terms[later].variant_key }
  }
}

// How many of the terms' definitions have exactly this spelling.
spec fn spelling_count(terms: [Frozen<Term>], spelling: Text) -> Int {
  terms.sum(term => term.spellings.count(spelling))
}

// Whether the meaning has taken the one of `preferences` that the most of its definitions use, or
// the first on a tie. It takes none only if they use none.
internal spec fn Meaning.honors_preferences(self, preferences: Set<Text>) -> Bool {
  if @preferred is some(taken) {
    preferences.has(taken) and every other in preferences {
      spelling_count(@terms, other) < spelling_count(@terms, taken)
        or (spelling_count(@terms, other) == spelling_count(@terms, taken) and taken <= other)
    }
  } else {
    every spelling in preferences { spelling_count(@terms, spelling) == 0 }
  }
}

// A preference that no definition uses is passed over, since every expansion has to be quoted.
internal fn Meaning.new(take terms: List<Frozen<Term>>, preferences: Set<Text> = Set()) -> Meaning {
  proved require are_distinct_and_defined(terms)
  claim identical(result.terms, old terms) and result.honors_preferences(preferences)

  var meaning = Meaning { terms, preferred: none }
  if not preferences.is_empty() {
    meaning.preferred = meaning.spellings().commonest_of(preferences)
  }

  meaning
}

pub fn Meaning.has_source(self, source: Definition) -> Bool {
  @terms.any(term => term.has_source(source))
}

// Returns the spelling that the most definitions use, of those that are preferred if they use any.
// A tie goes to the one that sorts first.
pub fn Meaning.expansion(self) -> Text {
  claim any source: Definition { @has_source(source) and source.expansion == result }
  claim if @preferred is some(spelling) { result == spelling }

  if @preferred is some(spelling) {
    proof spelling_has_source(self, spelling)
    return spelling
  }

  @spellings().commonest() else panic("a term is dropped along with its last definition")
}

proof fn spelling_has_source(meaning: Meaning, spelling: Text) {
  require meaning.terms.any(term => term.spellings.has(spelling))
  claim any source: Definition { meaning.has_source(source) and source.expansion == spelling }

  if meaning.terms.first_where(term => term.spellings.has(spelling)) is some(first) {
    spellings_have_sources(first.value)
  }
}

pub proof fn source_is_counted(meaning: Meaning, source: Definition) {
  require meaning.has_source(source)
  claim spelling_count(meaning.terms, source.expansion) > 0

  if meaning.terms.first_where(term => term.has_source(source)) is some(first) {
    prove first.definitions.members().has(source)
  }
}

// Returns the spellings that were merged, each with its number of definitions, commonest first.
pub fn Meaning.variants(self) -> List<(Text, Int)> {
  claim every variant in result {
    any source: Definition { @has_source(source) and source.expansion == variant.0 }
  }

  claim @spellings().is_listed_in(result)

  @spellings().ranked()
}

fn Meaning.spellings(self) -> Tally<Text> {
  claim every spelling: Text { result.count(spelling) == spelling_count(@terms, spelling) }

  claim every spelling: Text {
    if result.has(spelling) {
      any source: Definition { @has_source(source) and source.expansion == spelling }
    }
  } by {
    if @terms.first_where(term => term.spellings.has(spelling)) is some(first) {
      spellings_have_sources(first.value)
    }
  }

  var all = @terms[0].spellings
  for term in @terms[1..] { all.add_all(term.spellings) }
  all
}

// Returns the words that surround the definitions, each with the number of definitions that it's
// near, commonest first.
pub fn Meaning.vocabulary(self) -> List<(Text, Int)> {
  claim @context_words().is_listed_in(result)

  @context_words().ranked()
}

fn Meaning.context_words(self) -> Tally<Text> {
  claim every word: Text {
    result.count(word) == @terms.sum(term => term.context_words.count(word))
  }

  var all = @terms[0].context_words
  for term in @terms[1..] { all.add_all(term.context_words) }
  all
}

// Returns the definitions, in order of document id and then of position.
pub fn Meaning.sources(self) -> List<Definition> {
  claim every source: Definition { result.has(source) == @has_source(source) }

  @terms
    .flat_map(term => term.definitions.items())
    .sorted_by(source => (source.document[..], source.position, source.start))
}

// Returns the size of `sources()`, without copying them.
pub fn Meaning.source_count(self) -> Size { @terms.sum(term => term.definition_count) }

// Returns the fraction of the definitions that a word is near.
internal fn Meaning.rate_of(self, word: Str) -> F64 {
  F64(@terms.sum(term => term.context_words.count(word))) / F64(@source_count())
}
