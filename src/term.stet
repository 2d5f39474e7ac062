// One expansion of a short form and its trivial variants, with all the definitions that give them.

import ./document { Definition }
import ./tally { Tally }

// Answers share a term with the corpus, which copies it if it changes while one is kept. So each
// field has to be cheap to copy.
pub type Term {
  pub readonly variant_key: Text,
  pub readonly definitions: Tally<Definition>,
  pub readonly definition_count: Size,
  pub readonly spellings: Tally<Text>,
  pub readonly context_words: Tally<Text>,
}
  claim every source: Definition {
    if @definitions.has(source) {
      @definitions.count(source) == 1 and source.variant_key == @variant_key
    }
  }
  claim @definition_count == @definitions.members().size

  // The tallies count the definitions that are here now, and nothing else.
  claim every spelling: Text {
    @spellings.count(spelling)
      == @definitions.members().count(source => source.expansion == spelling)
  }
  claim every word: Text {
    @context_words.count(word)
      == @definitions.members().sum(source => source.context.count_of(word))
  }

pub Term is Equal

pub fn Term.has_source(self, source: Definition) -> Bool {
  // Comparing the keys first usually saves a lookup.
  source.variant_key == @variant_key and @definitions.has(source)
}

pub proof fn spellings_have_sources(term: Term) {
  claim every spelling: Text {
    if term.spellings.has(spelling) {
      any source: Definition { term.has_source(source) and source.expansion == spelling }
    }
  } by {
    // The first definition that has this spelling will do.
    prove term.definitions.members().first_where(source => source.expansion == spelling)
        is some(first)
      and term.has_source(first)
  }
}

pub fn Term.new(variant_key: Str) -> Term {
  claim every source: Definition { not result.definitions.has(source) }

  Term {
    variant_key,
    definitions: Tally(),
    definition_count: 0,
    spellings: Tally(),
    context_words: Tally(),
  }
}

pub fn Term.add(edit self, source: Definition) {
  proved require source.variant_key == @variant_key
  claim every other: Definition {
    @definitions.has(other) == (other == source or (old @definitions).has(other))
  }

  if @definitions.has(source) { return }
  @definitions.add([source])
  prove is_permutation(@definitions.members(), (old @definitions).members() + [source])
  @definition_count += 1
  @spellings.add([source.expansion])
  @context_words.add(source.context)
}

pub fn Term.remove(edit self, source: Definition) {
  claim every other: Definition {
    @definitions.has(other) == (other != source and (old @definitions).has(other))
  }

  if not @definitions.has(source) { return }
  @definitions.remove([source])
  prove is_permutation(@definitions.members() + [source], (old @definitions).members())
  @definition_count -= 1
  @spellings.remove([source.expansion])
  @context_words.remove(source.context)
}
