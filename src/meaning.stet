// One thing that a short form stands for, with all the definitions that say so.

import ./document { Definition }
import ./tally { Tally }

pub type Meaning {
  internal readonly variant_key: Text,
  internal readonly definitions: Set<Definition>,
  spellings: Tally,
  context_words: Tally,
}
  claim every source in @definitions { source.variant_key == @variant_key }

  // The tallies count the definitions that are here now, and nothing else.
  claim every spelling: Text {
    @spellings.count(spelling) == @definitions.keys().count(source => source.expansion == spelling)
  }
  claim every word: Text {
    @context_words.count(word) == @definitions.keys().sum(source => source.context.count_of(word))
  }

pub Meaning is Equal

pub fn Meaning.has_source(self, source: Definition) -> Bool {
  // Comparing the keys first saves hashing a whole definition.
  source.variant_key == @variant_key and @definitions.has(source)
}

internal fn Meaning.new(variant_key: Str) -> Meaning {
  claim result.definitions.is_empty()

  Meaning { variant_key, definitions: Set(), spellings: Tally(), context_words: Tally() }
}

internal fn Meaning.add(edit self, source: Definition) {
  proved require source.variant_key == @variant_key
  claim every other: Definition {
    @definitions.has(other) == (other == source or (old @definitions).has(other))
  }

  if not @definitions.add(source) { return }
  @spellings.add([source.expansion])
  @context_words.add(source.context)
}

internal fn Meaning.remove(edit self, source: Definition) {
  claim every other: Definition {
    @definitions.has(other) == (other != source and (old @definitions).has(other))
  }

  if not @definitions.swap_remove(source) { return }
  @spellings.remove([source.expansion])
  @context_words.remove(source.context)
}

// Returns the spelling that the most definitions use. A tie goes to the one that sorts first.
pub fn Meaning.expansion(self) -> Text {
  claim any source in @definitions { source.expansion == result }

  @spellings.commonest() else panic("a meaning is dropped along with its last definition")
}

// Returns the spellings that were merged, each with its number of definitions, commonest first.
pub fn Meaning.variants(self) -> List<(Text, Int)> {
  claim every variant in result {
    any source in @definitions { source.expansion == variant.0 }
  }

  claim @spellings.is_listed_in(result)

  @spellings.ranked()
}

// Returns the words that surround the definitions, each with the number of definitions that it's
// near, commonest first.
pub fn Meaning.vocabulary(self) -> List<(Text, Int)> {
  claim @context_words.is_listed_in(result)

  @context_words.ranked()
}

// Returns the definitions, in order of document id and then of position.
pub fn Meaning.sources(self) -> List<Definition> {
  claim every source: Definition { result.has(source) == @definitions.has(source) }

  @definitions.keys().sorted_by(source => (source.document[..], source.position, source.start))
}

// Returns the size of `sources()`, without copying them.
pub fn Meaning.source_count(self) -> Size { @definitions.size }

// Returns the fraction of the definitions that a word is near.
internal fn Meaning.rate_of(self, word: Str) -> F64 {
  F64(@context_words.count(word)) / F64(@definitions.size)
}
