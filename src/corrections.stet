// The ways to correct what was learned, and the corrections that outlast any document.

import ./short_forms

pub type Correction = mark_known(short_form: Text)

pub type CorrectionError = not_a_short_form(Text)

pub CorrectionError is Shown {
  fn text(self) -> Text {
    match self {
      :not_a_short_form(token) => "\"{token}\" can't be a short form"
    }
  }
}

// Returns why a correction can't name this short form, if it can't.
pub fn wording_refusal(short_form: Str) -> CorrectionError? {
  form = short_forms.standard(short_form)
  if short_forms.shape(form) is none { return :not_a_short_form(short_form) }
  none
}

// The corrections that apply to every document. Short forms are in their standard spellings.
pub type Rulings { known: Set<Text> }

pub Rulings is Equal

pub fn Rulings.new() -> Rulings { Rulings { known: Set() } }

pub fn Rulings.is_known(self, form: Str) -> Bool { @known.has(form) }

pub fn Rulings.mark_known(edit self, form: Str) { @known.add(form) }

pub fn Rulings.withdraw_known(edit self, form: Str) -> Bool { @known.swap_remove(form) }

// They're sorted, so that their order doesn't depend on when they were made.
pub fn Rulings.corrections(self) -> List<Correction> {
  var all = List<Correction>()
  for form in @known.keys().sorted() { all.push(:mark_known(form)) }
  all
}
