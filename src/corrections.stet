// The ways to correct what was learned, and the corrections that outlast any document.

import ./alignment
import ./document { Definition }
import ./short_forms
import ./words { variant_key }

pub type Correction = reject(short_form: Text, expansion: Text) | mark_known(short_form: Text)

pub type CorrectionError =
  | not_a_short_form(Text)
  | missing_letters(short_form: Text, expansion: Text)

pub CorrectionError is Shown {
  fn text(self) -> Text {
    match self {
      :not_a_short_form(token) => "\"{token}\" can't be a short form"
      :missing_letters(form, expansion) => "\"{expansion}\" lacks the letters of {form}, in order"
    }
  }
}

// Returns why a correction can't name this short form and these expansions of it, if it can't.
pub fn wording_refusal(short_form: Str, expansions: [Str]) -> CorrectionError? {
  form = short_forms.standard(short_form)
  if short_forms.shape(form) is none { return :not_a_short_form(short_form) }
  lacking = try expansions.first_where(expansion => not alignment.contains_letters(expansion, form))
  :missing_letters(form, lacking)
}

// The corrections that apply to every document. Short forms are in their standard spellings.
pub type Rulings {
  rejected: Map<(Text, Text), Text>,  // Each expansion as it was given, by form and variant key.
  known: Set<Text>,
}

pub Rulings is Equal

pub fn Rulings.new() -> Rulings { Rulings { rejected: Map(), known: Set() } }

pub fn Rulings.rejects_term(self, form: Str, key: Str) -> Bool { @rejected.has((form, key)) }

pub fn Rulings.rejects(self, source: Definition) -> Bool {
  @rejects_term(source.short_form, source.variant_key)
}

pub fn Rulings.reject(edit self, form: Str, expansion: Str) {
  _ = @rejected.get_or_insert((form, variant_key(expansion)), expansion)
}

pub fn Rulings.withdraw_rejection(edit self, form: Str, expansion: Str) -> Bool {
  @rejected.swap_remove((form, variant_key(expansion))) is not none
}

pub fn Rulings.is_known(self, form: Str) -> Bool { @known.has(form) }

pub fn Rulings.mark_known(edit self, form: Str) { @known.add(form) }

pub fn Rulings.withdraw_known(edit self, form: Str) -> Bool { @known.swap_remove(form) }

// They're sorted, so that their order doesn't depend on when they were made.
pub fn Rulings.corrections(self) -> List<Correction> {
  var all = List<Correction>()
  for (form, key) in @rejected.keys().sorted() { all.push(:reject(form, @rejected[(form, key)])) }
  for form in @known.keys().sorted() { all.push(:mark_known(form)) }
  all
}
