// Lists a collection's short forms: what they mean, which conflict, and which are never defined.

import text_search
import ./document { Document }
import ./evidence { Evidence, rivals_disagree }
import ./meaning { Meaning }
import ./readings { readings_given, readings_of }
import ./short_forms

// A short form and its meanings, the most often defined first.
pub data Entry { short_form: Text, meanings: List<Frozen<Meaning>> }

pub data Use { document: Text, position: Size }

// A short form that no document defines, and that isn't marked as known. Its uses are in order of
// document id and then of position.
pub data Undefined { short_form: Text, uses: List<Use> }

// Both lists are sorted by short form, ignoring case and accents.
pub data Glossary { defined: List<Entry>, undefined: List<Undefined> }

// Returns the entries that have more than one meaning.
pub fn Glossary.conflicts(self) -> List<Entry> {
  claim every entry in result { @defined.has(entry) and entry.meanings.size > 1 }
  claim every entry in @defined { entry.meanings.size <= 1 or result.has(entry) }

  @defined.filter(entry => entry.meanings.size > 1)
}

// Whether an entry has all its form's meanings, spelled as preferred, and is a conflict just if the
// form's definitions disagree.
pub spec fn is_full_entry(entry: Entry, evidence: Evidence) -> Bool {
  evidence.are_meanings_of(entry.meanings, entry.short_form)
    and (every found in entry.meanings {
      evidence.honors_preferences(found.value, entry.short_form)
    })
    and (entry.meanings.size > 1) == evidence.disagrees_on(entry.short_form)
}

pub spec fn undefined_list_is_exact(
  listed: Glossary,
  documents: Map<Text, Document>,
  evidence: Evidence,
) -> Bool {
  every form: Text {
    every use: Use {
      listed.lists_undefined(form, use) == is_unexplained(documents, evidence, form, use)
    }
  }
}

pub spec fn Glossary.lists_undefined(self, form: Str, use: Use) -> Bool {
  any entry in @undefined { entry.short_form == form and entry.uses.has(use) }
}

// Whether the token at `use` evidently holds the short form `form`, and nothing explains it.
spec fn is_unexplained(
  documents: Map<Text, Document>,
  evidence: Evidence,
  form: Str,
  use: Use,
) -> Bool {
  documents.get(use.document) is some(document)
    and is_unexplained_at(document.tokens, use.position, evidence, form)
}

spec fn is_unexplained_at(tokens: [Text], position: Size, evidence: Evidence, form: Str) -> Bool {
  tokens.get(position) is some(token)
    and short_forms.evident_in(token) is some(evident)
    and evident == form
    and not evidence.defines(form)
    and not readings_of(token).any(reading => evidence.defines(reading))
    and not evidence.rulings.is_known(form)
    and not short_forms.is_shouted(tokens, position)
}

pub fn compile(documents: Map<Text, Document>, evidence: Evidence) -> Glossary {
  claim every form: Text {
    result.defined.count(entry => entry.short_form == form)
      == if evidence.defines(form) { 1 } else { 0 }
  }

  claim every entry in result.defined { is_full_entry(entry, evidence) } by {
    rivals_disagree(evidence, entry.meanings, entry.short_form)
  }

  claim undefined_list_is_exact(result, documents, evidence)
  claim every entry in result.undefined {
    not evidence.defines(entry.short_form) and not entry.uses.is_empty()
  }

  uses = undefined_uses(documents, evidence)
  Glossary {
    defined: alphabetized(evidence.forms())
      .map(form => Entry { short_form: form, meanings: evidence.meanings(form) }),
    undefined: alphabetized(uses.keys())
      .map(form => Undefined { short_form: form, uses: uses[form] }),
  }
}

fn undefined_uses(documents: Map<Text, Document>, evidence: Evidence) -> Map<Text, List<Use>> {
  claim every form, found in result { not evidence.defines(form) and not found.is_empty() }
  claim every form: Text {
    every use: Use {
      is_filed(result, form, use) == is_unexplained(documents, evidence, form, use)
    }
  }

  // Asking the evidence about each use would go through its form's rejected terms every time.
  defined = Set.of(evidence.forms())
  prove every form: Text { defined.has(form) == evidence.defines(form) }

  var uses = Map<Text, List<Use>>()
  ids = documents.keys().sorted()
  for at, id in ids {
    // The unexplained uses in the documents so far are filed, and no others.
    invariant every form: Text {
      every use: Use {
        is_filed(uses, form, use)
          == (ids[..at].has(use.document) and is_unexplained(documents, evidence, form, use))
      }
    }

    tokens = documents[id].tokens
    for position in 0..tokens.size {
      invariant every form, found in uses { not evidence.defines(form) and not found.is_empty() }
      invariant every form: Text {
        every use: Use {
          is_filed(uses, form, use)
            == ((ids[..at].has(use.document) or (use.document == id and use.position < position))
              and is_unexplained(documents, evidence, form, use))
        }
      }

      form = undefined_form(tokens, position, evidence, defined) else continue
      uses.get_or_insert(form, []).push(Use { document: id, position })
    }
  }

  uses
}

// Returns the form to list the token at `position` under, if it's to be listed as undefined.
fn undefined_form(tokens: [Text], position: Size, evidence: Evidence, defined: Set<Text>) -> Text? {
  proved require every form: Text { defined.has(form) == evidence.defines(form) }
  claim every form: Text {
    (result == form) == is_unexplained_at(tokens, position, evidence, form)
  }

  // The evident form is one of the token's readings, and often saves working out the others.
  form = try short_forms.evident_in(tokens[position])
  if defined.has(form) or evidence.rulings.is_known(form) { return none }
  if short_forms.is_shouted(tokens, position) { return none }
  if readings_given(tokens[position], form).any(reading => defined.has(reading)) { return none }
  form
}

spec fn is_filed(uses: Map<Text, List<Use>>, form: Str, use: Use) -> Bool {
  uses.get(form) is some(found) and found.has(use)
}

fn alphabetized(forms: [Text]) -> List<Text> {
  claim is_permutation(result, forms)

  forms.sorted().sorted_by(form => text_search.fold(form))
}
