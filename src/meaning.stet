// One thing that a short form stands for, with all the definitions that say so.

import ./document { Definition }
import ./tally { Tally }

// Answers share a meaning with the corpus, which copies it if it changes while one is kept. So each
// field has to be cheap to copy.
pub type Meaning {
  internal readonly variant_key: Text,
  internal readonly definitions: Tally<Definition>,
  definition_count: Size,
  spellings: Tally<Text>,
  context_words: Tally<Text>,
}
  claim every source: Definition {
    if @definitions.has(source) {
      @definitions.count(source) == 1 and source.variant_key == @variant_key
    }
  }
  claim @definition_count == @definitions.members().size

  // The tallies count the definitions that are here now, and nothing else.
  claim every spelling: Text {
    @spellings.count(spelling)
      == @definitions.members().count(source => source.expansion == spelling)
  }
  claim every word: Text {
    @context_words.count(word)
      == @definitions.members().sum(source => source.context.count_of(word))
  }

pub Meaning is Equal

pub fn Meaning.has_source(self, source: Definition) -> Bool {
  // Comparing the keys first usually saves a lookup.
  source.variant_key == @variant_key and @definitions.has(source)
}

internal fn Meaning.new(variant_key: Str) -> Meaning {
  claim every source: Definition { not result.definitions.has(source) }

  Meaning {
    variant_key,
    definitions: Tally(),
    definition_count: 0,
    spellings: Tally(),
    context_words: Tally(),
  }
}

internal fn Meaning.add(edit self, source: Definition) {
  proved require source.variant_key == @variant_key
  claim every other: Definition {
    @definitions.has(other) == (other == source or (old @definitions).has(other))
  }

  if @definitions.has(source) { return }
  @definitions.add([source])
  prove is_permutation(@definitions.members(), (old @definitions).members() + [source])
  @definition_count += 1
  @spellings.add([source.expansion])
  @context_words.add(source.context)
}

internal fn Meaning.remove(edit self, source: Definition) {
  claim every other: Definition {
    @definitions.has(other) == (other != source and (old @definitions).has(other))
  }

  if not @definitions.has(source) { return }
  @definitions.remove([source])
  prove is_permutation(@definitions.members() + [source], (old @definitions).members())
  @definition_count -= 1
  @spellings.remove([source.expansion])
  @context_words.remove(source.context)
}

// Returns the spelling that the most definitions use. A tie goes to the one that sorts first.
pub fn Meaning.expansion(self) -> Text {
  claim any source: Definition { @has_source(source) and source.expansion == result }

  spelling =
    @spellings.commonest() else panic("a meaning is dropped along with its last definition")

  // The first definition that has this spelling will do.
  prove @definitions.members().first_where(source => source.expansion == spelling) is some(first)
    and @has_source(first)
  spelling
}

// Returns the spellings that were merged, each with its number of definitions, commonest first.
pub fn Meaning.variants(self) -> List<(Text, Int)> {
  claim every variant in result {
    any source in @definitions.members() { source.expansion == variant.0 }
  }

  claim @spellings.is_listed_in(result)

  @spellings.ranked()
}

// Returns the words that surround the definitions, each with the number of definitions that it's
// near, commonest first.
pub fn Meaning.vocabulary(self) -> List<(Text, Int)> {
  claim @context_words.is_listed_in(result)

  @context_words.ranked()
}

// Returns the definitions, in order of document id and then of position.
pub fn Meaning.sources(self) -> List<Definition> {
  claim every source: Definition { result.has(source) == @definitions.has(source) }

  @definitions.items().sorted_by(source => (source.document[..], source.position, source.start))
}

// Returns the size of `sources()`, without copying them.
pub fn Meaning.source_count(self) -> Size { @definition_count }

// Returns the fraction of the definitions that a word is near.
internal fn Meaning.rate_of(self, word: Str) -> F64 {
  F64(@context_words.count(word)) / F64(@definition_count)
}
