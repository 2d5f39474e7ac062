// Lists a collection's short forms: what they mean, which conflict, and which are never defined.

import text_search
import ./document { Document }
import ./evidence { Evidence }
import ./meaning { Meaning }
import ./short_forms

// A short form and its meanings, the most often defined first.
pub data Entry { short_form: Text, meanings: List<Frozen<Meaning>> }

pub data Use { document: Text, position: Size }

// A short form that no document defines. Its uses are in order of document id and then of position.
pub data Undefined { short_form: Text, uses: List<Use> }

// Both lists are sorted by short form, ignoring case and accents.
pub data Glossary { defined: List<Entry>, undefined: List<Undefined> }

// Returns the entries that have more than one meaning.
pub fn Glossary.conflicts(self) -> List<Entry> { @defined.filter(entry => entry.meanings.size > 1) }

pub fn compile(documents: Map<Text, Document>, evidence: Evidence) -> Glossary {
  uses = undefined_uses(documents, evidence)
  Glossary {
    defined: alphabetized(evidence.forms())
      .map(form => Entry { short_form: form, meanings: evidence.meanings(form) }),
    undefined: alphabetized(uses.keys())
      .map(form => Undefined { short_form: form, uses: uses[form] }),
  }
}

fn undefined_uses(documents: Map<Text, Document>, evidence: Evidence) -> Map<Text, List<Use>> {
  var uses = Map<Text, List<Use>>()
  for id in documents.keys().sorted() {
    tokens = documents[id].tokens
    for position, token in tokens {
      form = short_forms.evident_in(token) else continue
      if evidence.defines(evidence.form_of(token)) or short_forms.is_shouted(tokens, position) {
        continue
      }

      uses.get_or_insert(form, []).push(Use { document: id, position })
    }
  }

  uses
}

fn alphabetized(forms: [Text]) -> List<Text> {
  forms.sorted().sorted_by(form => text_search.fold(form))
}
