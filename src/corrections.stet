// The ways to correct what was learned, and the corrections that outlast any document.

import ./alignment
import ./document { Definition, Document }
import ./merges { Merges, keys_of }
import ./short_forms { standard }
import ./tokens { spell }
import ./words { variant_key }

// The most tokens that may lie between a short form and the run that's pointed out for it.
const max_gap = 20

pub type Correction =
  | reject(short_form: Text, expansion: Text)
  | merge(short_form: Text, one: Text, other: Text)
  | mark_known(short_form: Text)
  // The short form is the token at `position`, and its expansion is the tokens in start..end.
  | point_out(document: Text, position: Int, start: Int, end: Int)
  | prefer(short_form: Text, spelling: Text)

// Whether two corrections differ only by trivial variants, or by the order of a merge's expansions.
// A preferred spelling has no variants.
pub spec fn Correction.is_same_as(self, second: Correction) -> Bool {
  match self {
    :reject(form, a) =>
      second is :reject(its_form, x) and standard(form) == standard(its_form) and are_variants(a, x)
    :merge(form, a, b) => second is :merge(its_form, x, y)
      and standard(form) == standard(its_form)
      and ((are_variants(a, x) and are_variants(b, y))
        or (are_variants(a, y) and are_variants(b, x)))
    :mark_known(form) => second is :mark_known(its_form) and standard(form) == standard(its_form)
    :point_out(_, _, _, _) => self == second
    :prefer(form, a) =>
      second is :prefer(its_form, x) and standard(form) == standard(its_form) and a == x
  }
}

spec fn are_variants(one: Str, other: Str) -> Bool { variant_key(one) == variant_key(other) }

pub type CorrectionError =
  | not_a_short_form(Text)
  | missing_letters(short_form: Text, expansion: Text)
  | no_such_document(Text)
  | no_such_token(Int)
  | empty_run
  | run_includes_short_form
  | run_too_far
  | already_pointed_out(start: Int, end: Int)

pub CorrectionError is Shown {
  fn text(self) -> Text {
    match self {
      :not_a_short_form(token) => "\"{token}\" can't be a short form"
      :missing_letters(form, expansion) => "\"{expansion}\" lacks the letters of {form}, in order"
      :no_such_document(id) => "there's no document called {id}"
      :no_such_token(position) => "the document has no token at position {position}"
      :empty_run => "the expansion has no tokens"
      :run_includes_short_form => "the expansion includes the short form's own token"
      :run_too_far => "more than {max_gap} tokens lie between the expansion and the short form"
      :already_pointed_out(start, end) =>
        "tokens {start}..{end} are already pointed out for that short form"
    }
  }
}

pub spec fn can_be_short_form(token: Str) -> Bool { short_forms.shape(standard(token)) is not none }

pub spec fn can_expand(short_form: Str, expansion: Str) -> Bool {
  can_be_short_form(short_form) and alignment.has_letters_of(expansion, standard(short_form))
}

// The 20 is written out, so that a slip in `max_gap` breaks the proof.
pub spec fn can_point_out(document: Document, position: Int, start: Int, end: Int) -> Bool {
  0 <= position < document.tokens.size
    and 0 <= start < end <= document.tokens.size
    and (position < start <= position + 1 + 20 or end <= position <= end + 20)
    and (not document.pointed_out.has(position) or document.points_out(position, start, end))
    and can_expand(document.tokens[position], spell(document.tokens[start..end]))
}

// Returns why a correction can't name this short form and these expansions of it, if it can't.
pub fn wording_refusal(short_form: Str, expansions: [Str]) -> CorrectionError? {
  claim (result is none)
    == (can_be_short_form(short_form)
      and every expansion in expansions { can_expand(short_form, expansion) })

  form = standard(short_form)
  if short_forms.shape(form) is none { return :not_a_short_form(short_form) }
  lacking = try expansions.first_where(expansion => not alignment.contains_letters(expansion, form))
  :missing_letters(form, lacking)
}

// Returns why the tokens in start..end can't be pointed out for the one at `position`, if they
// can't.
pub fn run_refusal(document: Document, position: Int, start: Int, end: Int) -> CorrectionError? {
  claim (result is none) == can_point_out(document, position, start, end)

  if not (0 <= position < document.tokens.size) { return :no_such_token(position) }
  if end <= start { return :empty_run }
  if start < 0 { return :no_such_token(start) }
  if end > document.tokens.size { return :no_such_token(end - 1) }
  if start <= position < end { return :run_includes_short_form }
  if max(start - position - 1, position - end) > max_gap { return :run_too_far }
  if document.pointed_out.get(position) is some(run)
      and not document.points_out(position, start, end) {
    return :already_pointed_out(run.start, run.end)
  }

  wording_refusal(document.tokens[position], [spell(document.tokens[start..end])])
}

// The corrections that apply to every document. Short forms are in their standard spellings.
pub type Rulings {
  rejected: Map<(Text, Text), Text>,  // Each expansion as it was given, by form and variant key.
  merged: Map<Text, Merges>,
  known: Set<Text>,
  preferred: Map<Text, Set<Text>>,  // Each form's spellings, exactly as they were given.
}

pub Rulings is Equal

pub fn Rulings.new() -> Rulings {
  Rulings { rejected: Map(), merged: Map(), known: Set(), preferred: Map() }
}

pub spec fn Rulings.has(self, correction: Correction) -> Bool {
  match correction {
    :reject(form, expansion) => @rejects_term(standard(form), variant_key(expansion))
    :merge(form, one, other) => @has_merge(standard(form), keys_of(one, other))
    :mark_known(form) => @is_known(standard(form))
    :point_out(_, _, _, _) => false
    :prefer(form, spelling) => @prefers(standard(form), spelling)
  }
}

pub fn Rulings.rejects_term(self, form: Str, key: Str) -> Bool { @rejected.has((form, key)) }

pub fn Rulings.rejects(self, source: Definition) -> Bool {
  @rejects_term(source.short_form, source.variant_key)
}

pub fn Rulings.reject(edit self, form: Str, expansion: Str) {
  _ = @rejected.get_or_insert((form, variant_key(expansion)), expansion)
}

pub fn Rulings.withdraw_rejection(edit self, form: Str, expansion: Str) -> Bool {
  @rejected.swap_remove((form, variant_key(expansion))) is not none
}

// Whether two of a short form's variant keys belong to one meaning.
pub spec fn Rulings.joins(self, form: Str, one: Text, other: Text) -> Bool {
  if @merged.get(form) is some(own) { own.joins(one, other) } else { one == other }
}

// Returns the same key for all the variant keys that belong to one meaning.
fn Rulings.meaning_key(self, form: Str, key: Str) -> Text {
  if @merged.get(form) is some(own) { own.leader(key) } else { key }
}

// Sorts a short form's variant keys into one group for each meaning, keeping their order.
pub fn Rulings.grouped(self, form: Str, keys: [Text]) -> List<List<Text>> {
  claim every key in keys {
    any group in result { group.has(key) }
  }

  claim every group in result {
    not group.is_empty()
      and every key in group { keys.has(key) and group.count_of(key) == keys.count_of(key) }
  }

  claim every here in 0..result.size {
    every there in 0..result.size {
      every one in result[here] {
        every other in result[there] { (here == there) == @joins(form, one, other) }
      }
    }
  }

  keys.group_by(key => @meaning_key(form, key)).values()
}

spec fn Rulings.has_merge(self, form: Str, keys: (Text, Text)) -> Bool {
  @merged.get(form) is some(own) and own.by_keys.has(keys)
}

pub fn Rulings.merge(edit self, form: Str, one: Str, other: Str) {
  claim every named: Text {
    every keys: (Text, Text) {
      @has_merge(named, keys)
        == ((old self).has_merge(named, keys) or (named == form and keys == keys_of(one, other)))
    }
  }

  @merged.get_or_insert(form, Merges()).add(one, other)
}

pub fn Rulings.withdraw_merge(edit self, form: Str, one: Str, other: Str) -> Bool {
  claim result == (old self).has_merge(form, keys_of(one, other))
  claim every named: Text {
    every keys: (Text, Text) {
      @has_merge(named, keys)
        == ((old self).has_merge(named, keys)
          and not (named == form and keys == keys_of(one, other)))
    }
  }

  edit own = @merged.get(form) else return false
  if not own.remove(one, other) { return false }
  if own.by_keys.is_empty() { @merged.swap_remove(form) }
  true
}

pub fn Rulings.is_known(self, form: Str) -> Bool { @known.has(form) }

pub fn Rulings.mark_known(edit self, form: Str) { @known.add(form) }

pub fn Rulings.withdraw_known(edit self, form: Str) -> Bool { @known.swap_remove(form) }

pub spec fn Rulings.prefers(self, form: Str, spelling: Str) -> Bool {
  @preferred.get(form) is some(own) and own.has(spelling)
}

const no_spellings: Set<Text> = Set()

pub fn Rulings.preferences(self, form: Str) -> read Set<Text> {
  @preferred.get(form) else no_spellings
}

pub fn Rulings.prefer(edit self, form: Str, spelling: Str) {
  @preferred.get_or_insert(form, Set()).add(spelling)
}

pub fn Rulings.withdraw_preference(edit self, form: Str, spelling: Str) -> Bool {
  edit own = @preferred.get(form) else return false
  if not own.swap_remove(spelling) { return false }
  if own.is_empty() { @preferred.swap_remove(form) }
  true
}

// They're sorted, so that their order doesn't depend on when they were made.
pub fn Rulings.corrections(self) -> List<Correction> {
  var all = List<Correction>()
  for (form, key) in @rejected.keys().sorted() { all.push(:reject(form, @rejected[(form, key)])) }
  for form in @merged.keys().sorted() {
    for (one, other) in @merged[form].by_keys.values().sorted() {
      all.push(:merge(form, one, other))
    }
  }

  for form in @known.keys().sorted() { all.push(:mark_known(form)) }
  for form in @preferred.keys().sorted() {
    for spelling in @preferred[form].keys().sorted() { all.push(:prefer(form, spelling)) }
  }

  all
}
