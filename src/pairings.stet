// Judges whether a phrase is a believable expansion of a short form, and which of several is best.

import ./alignment { Fit, has_letters_of, min_fit, perfect_fit }
import ./plurals { is_plural_of }
import ./short_forms
import ./starts { start_offsets }
import ./tokens { spell }
import ./words { plain_words }

// The tokens in start..end, from byte `offset` of the first.
pub data Span { start: Size, offset: Size = 0, end: Size }

pub fn Span.quote(self, tokens: [Text]) -> Text { spell(tokens[@start..@end], @offset) }

// The token at `position` is a short form, and `span` is its expansion.
pub data Pairing { position: Size, span: Span, fit: Fit }

pub spec fn Pairing.has_letters(self, tokens: [Text]) -> Bool {
  @position < tokens.size
    and has_letters_of(@span.quote(tokens), short_forms.standard(tokens[@position]))
}

// Returns none unless `span` is a believable expansion of `form`, which is the token at `position`.
pub fn pair(tokens: [Text], position: Size, form: Str, span: Span) -> Pairing? {
  proved require position < tokens.size and form == short_forms.standard(tokens[position])
  claim if result is some(found) { found.has_letters(tokens) }

  shape = try short_forms.shape(form)
  expansion = span.quote(tokens)
  fit = try alignment.fit(form, expansion)
  if fit < needed_fit(shape) or repeats_short_form(expansion, form) { return none }
  Pairing { position, span, fit }
}

// Such an expansion explains nothing, as in "an MRI image (MRI)" or "clusters export (CLUSTER)".
fn repeats_short_form(expansion: Str, form: Str) -> Bool {
  parts = plain_words(expansion)
  has_short_form(parts + [parts.join("")], form)
}

// Whether the expansion as a whole repeats it, as in "m-r-i (MRI)".
fn spells_out(expansion: Str, form: Str) -> Bool {
  has_short_form([plain_words(expansion).join("")], form)
}

fn has_short_form(parts: [Text], form: Str) -> Bool {
  own = plain_words(form).join("")
  parts.any(part => part == own or is_plural_of(part, own))
}

table needed_fit(shape: short_forms.Shape) -> Fit {
  :evident or :vowelless => min_fit
  :wordlike              => perfect_fit
}

// Of two expansions that fit equally well, the shorter is better.
pub fn best(pairings: [Pairing]) -> Pairing? {
  claim if result is some(found) { pairings.has(found) }

  pairings.min_by(pairing => (-pairing.fit, pairing.span.end - pairing.span.start))
}

// Returns how many words to search for an expansion. That leaves room for a function word after
// each initial, and for a lead-in.
pub fn max_words(form: Str) -> Int {
  if short_forms.shape(form) is none { 0 } else { 2 * form.char_count() + 3 }
}

// Returns the best expansion that ends with the last of the words at `nearby`.
pub fn best_ending_with(tokens: [Text], position: Size, nearby: [Size]) -> Pairing? {
  claim if result is some(found) { found.has_letters(tokens) }

  form = short_forms.standard(tokens[position])
  in_reach = nearby.last_items(max_words(form))
  end = 1 + try in_reach.last()
  phrase = spell(tokens[in_reach[0]..end])

  var tails = List<Tail>()
  for start in in_reach {
    token_place = phrase.size - spell(tokens[start..end]).size
    for offset in start_offsets(tokens, start, form) {
      tails.push(Tail { span: Span { start, offset, end }, place: token_place + offset })
    }
  }

  var pairings = List<Pairing>()
  for span in shortlist(form, phrase, tails) {
    invariant every earlier in pairings { earlier.has_letters(tokens) }

    if pair(tokens, position, form, span) is some(found) { pairings.push(found) }
  }

  best(pairings)
}

// What's left of a phrase from its byte `place` on.
type Tail { span: Span, place: Size }

// Returns the tails that fit better than all the shorter ones, since those would win a tie. `pair`
// reads all of a span, so trying every one would take quadratic time.
fn shortlist(form: Str, phrase: Str, tails: [Tail]) -> List<Span> {
  fits = alignment.fits_from(form, phrase, tails.map(tail => tail.place))
  var kept = List<Span>(), fit_to_beat = min_fit - 1
  for at, tail in reverse tails {
    fit = fits[at] else continue

    // A tail that spells the form out is refused, and mustn't shut out a longer expansion. Any
    // other refusal by `pair` has to hold for the longer ones that fit no better, too.
    if fit > fit_to_beat and not spells_out(phrase[tail.place..], form) {
      kept.push(tail.span)
      fit_to_beat = fit
    }
  }

  kept
}
