// Files definitions by short form and by term, so that a lookup needn't visit the documents.

import ./corrections { Rulings }
import ./document { Definition }
import ./meaning { Meaning }
import ./term { Term }

// One short form's terms, by variant key. Answers share them, so that the cost of an answer
// doesn't grow with the number of its sources.
type Terms { by_key: Map<Text, Frozen<Term>> = Map() }
  claim every _, filed in @by_key { filed.definition_count > 0 }
  claim every key, filed in @by_key { filed.variant_key == key }

Terms is Equal

spec fn Terms.has(self, source: Definition) -> Bool {
  @by_key.get(source.variant_key) is some(filed) and filed.has_source(source)
}

fn Terms.add(edit self, source: Definition) {
  claim every other: Definition { @has(other) == (other == source or (old self).has(other)) }

  @by_key
    .get_or_insert_by(source.variant_key, () => Frozen.of(Term(source.variant_key)))
    .edit_value(filed => filed.add(source))
}

fn Terms.remove(edit self, source: Definition) {
  claim every other: Definition { @has(other) == (other != source and (old self).has(other)) }

  edit filed = @by_key.get(source.variant_key) else return
  filed.edit_value(it => it.remove(source))
  if filed.definition_count == 0 { @by_key.swap_remove(source.variant_key) }
}

fn Terms.unrejected_keys(self, rulings: Rulings, form: Str) -> List<Text> {
  claim every key: Text {
    result.count_of(key)
      == if @by_key.has(key) and not rulings.rejects_term(form, key) { 1 } else { 0 }
  }

  keys = @by_key.keys().sorted()
  prove every key: Text {
    keys.count_of(key) == if @by_key.has(key) { 1 } else { 0 }
  }

  keys.filter(key => not rulings.rejects_term(form, key))
}

fn Terms.meaning_of(self, keys: [Text], preferences: Set<Text>) -> Frozen<Meaning> {
  proved require not keys.is_empty()
    and every key in keys { @by_key.has(key) and keys.count_of(key) == 1 }
  claim every source: Definition {
    result.has_source(source) == (keys.has(source.variant_key) and @has(source))
  }

  claim result.honors_preferences(preferences)

  Frozen.of(Meaning(keys.map(key => @by_key[key]), preferences))
}

// The rulings are applied as each answer is made, so changing them changes nothing that's filed.
pub type Evidence { by_form: Map<Text, Terms>, pub rulings: Rulings }
  claim every form, filed in @by_form {
    every source: Definition {
      if filed.has(source) { source.short_form == form }
    }
  }

  // A form goes when its last definition does.
  claim every _, filed in @by_form { not filed.by_key.is_empty() }

pub Evidence is Equal

pub spec fn Evidence.has(self, source: Definition) -> Bool {
  @by_form.get(source.short_form) is some(filed) and filed.has(source)
}

pub spec fn Evidence.has_unrejected(self, source: Definition) -> Bool {
  @has(source) and not @rulings.rejects(source)
}

pub spec fn Evidence.has_definition_of(self, form: Str) -> Bool {
  any source: Definition { @has_unrejected(source) and source.short_form == form }
}

// Whether two of a short form's definitions are neither variants of each other nor merged.
pub spec fn Evidence.disagrees_on(self, form: Str) -> Bool {
  any one: Definition {
    @has_unrejected(one) and one.short_form == form and any other: Definition {
      @has_unrejected(other)
        and other.short_form == form
        and not @rulings.joins(form, one.variant_key, other.variant_key)
    }
  }
}

pub fn Evidence.new() -> Evidence {
  claim every source: Definition { not result.has(source) }

  Evidence { by_form: Map(), rulings: Rulings() }
}

pub fn Evidence.add(edit self, source: Definition) {
  claim every other: Definition { @has(other) == (other == source or (old self).has(other)) }

  @by_form.get_or_insert(source.short_form, Terms {}).add(source)
}

pub fn Evidence.remove(edit self, source: Definition) {
  claim every other: Definition { @has(other) == (other != source and (old self).has(other)) }

  edit filed = @by_form.get(source.short_form) else return
  filed.remove(source)
  if filed.by_key.is_empty() { @by_form.swap_remove(source.short_form) }
}

pub fn Evidence.replace(edit self, removed: [Definition], added: [Definition]) {
  claim every source: Definition {
    @has(source) == (added.has(source) or ((old self).has(source) and not removed.has(source)))
  }

  for source in removed { @remove(source) }
  for source in added { @add(source) }
}

// Whether a list has each of a short form's meanings once, with just the definitions that are here.
pub spec fn Evidence.are_meanings_of(self, meanings: [Frozen<Meaning>], form: Str) -> Bool {
  (every here in 0..meanings.size {
    every there in 0..meanings.size {
      every one: Definition {
        every other: Definition {
          if meanings[here].has_source(one) and meanings[there].has_source(other) {
            (here == there) == @rulings.joins(form, one.variant_key, other.variant_key)
          }
        }
      }
    }
  })
    and every source: Definition {
      (any found in meanings { found.has_source(source) })
        == (source.short_form == form and @has_unrejected(source))
    }
}

// Whether a meaning has taken its spelling from the preferences that are in force for `form`.
pub spec fn Evidence.honors_preferences(self, meaning: Meaning, form: Str) -> Bool {
  meaning.honors_preferences(@rulings.preferences(form))
}

// Returns a short form's meanings, the most often defined first. Ties go by least key, so that the
// order doesn't depend on when they were learned.
pub fn Evidence.meanings(self, form: Str) -> List<Frozen<Meaning>> {
  claim @are_meanings_of(result, form)
  claim every found in result { @honors_preferences(found.value, form) }

  var meanings = @meanings_by_key(form)
  spec unsorted = meanings
  meanings.sort_by(found => -found.source_count())
  proof order_is_free(self, unsorted, meanings, form)
  meanings
}

fn Evidence.meanings_by_key(self, form: Str) -> List<Frozen<Meaning>> {
  claim @are_meanings_of(result, form)
  claim every found in result { @honors_preferences(found.value, form) }

  filed = @by_form.get(form) else return []
  keys = filed.unrejected_keys(@rulings, form)
  groups = @rulings.grouped(form, keys)
  preferences = @rulings.preferences(form)
  meanings = groups.map(group => filed.meaning_of(group, preferences))
  prove every at in 0..groups.size {
    every source: Definition {
      meanings[at].has_source(source) == (groups[at].has(source.variant_key) and filed.has(source))
    }
  }

  prove every source: Definition {
    (source.short_form == form and @has_unrejected(source))
      == (keys.has(source.variant_key) and filed.has(source))
  }

  prove every source: Definition {
    (any found in meanings { found.has_source(source) })
      == (keys.has(source.variant_key) and filed.has(source))
  }

  meanings
}

proof fn order_is_free(
  evidence: Evidence,
  meanings: [Frozen<Meaning>],
  reordered: [Frozen<Meaning>],
  form: Str,
) {
  require evidence.are_meanings_of(meanings, form) and is_permutation(meanings, reordered)
  claim evidence.are_meanings_of(reordered, form)

  prove every found in meanings { found.has_source(found.terms[0].definitions.members()[0]) }
  prove every found in meanings { meanings.count_of(found) == 1 }
}

pub proof fn rivals_disagree(evidence: Evidence, meanings: [Frozen<Meaning>], form: Str) {
  require evidence.are_meanings_of(meanings, form)
  claim (meanings.size > 1) == evidence.disagrees_on(form)

  if meanings.size > 1 {
    one = meanings[0].terms[0].definitions.members()[0]
    other = meanings[1].terms[0].definitions.members()[0]
    prove meanings[0].has_source(one) and meanings[1].has_source(other)
  }
}

pub fn Evidence.forms(self) -> List<Text> {
  claim every form: Text {
    result.count_of(form) == if @defines(form) { 1 } else { 0 }
  }

  @by_form.keys().filter(form => @defines(form))
}

pub fn Evidence.defines(self, form: Str) -> Bool {
  claim result == @has_definition_of(form)

  filed = @by_form.get(form) else return false

  // Any of a term's definitions will do.
  prove every _, found in filed.by_key { filed.has(found.definitions.members()[0]) }
  filed.by_key.any((key, _) => not @rulings.rejects_term(form, key))
}
