// Finds definitions of the forms "expansion (SHORT)" and "SHORT (expansion)" in a list of tokens.

import ./alignment { Fit, has_letters_of, min_fit, perfect_fit }
import ./plurals { is_plural_of }
import ./short_forms
import ./starts { may_begin_at, start_offsets }
import ./tokens { is_hyphen, kind, spell }
import ./words { is_letter_or_digit, plain_words, word_set }

// Words that introduce a definition, as in (hereafter the "FDA") and (short for …).
const lead_ins: Set<Text> = word_set("""
  a a.k.a. abbreviated aka also an as called for henceforth hereafter hereinafter i.e. known or short
  stands the
  """)

// The short form is the token at `position`, and its expansion is the tokens in start..end, from
// byte `start_offset` of the first.
pub type Pairing {
  pub readonly short_form: Text,
  pub readonly position: Size,
  pub readonly expansion: Text,
  pub readonly start: Size,
  pub readonly start_offset: Size,
  pub readonly end: Size,
  pub readonly fit: Fit,
}
  claim has_letters_of(@expansion, @short_form)

pub spec fn Pairing.is_quoted_from(self, tokens: [Text]) -> Bool {
  @start < @end <= tokens.size
    and @start_offset <= tokens[@start].size
    and @expansion == spell(tokens[@start..@end], @start_offset)
    and @position < tokens.size
    and @short_form == short_forms.standard(tokens[@position])
}

// Pairs a short form with a run of tokens that's known to be its expansion, so nothing is guessed.
pub fn Pairing.given(tokens: [Text], position: Size, start: Size, end: Size) -> Pairing {
  require position < tokens.size and start < end <= tokens.size
  proved require has_letters_of(spell(tokens[start..end]), short_forms.standard(tokens[position]))

  short_form = short_forms.standard(tokens[position])
  expansion = spell(tokens[start..end])
  fit = alignment.credited_fit(short_form, expansion)
  Pairing { short_form, position, expansion, start, start_offset: 0, end, fit }
}

// Returns the pairing that the bracket at `opening` makes, if it makes one.
pub fn pairing_at(tokens: [Text], opening: Size) -> Pairing? {
  require opening < tokens.size
  claim if result is some(found) { found.is_quoted_from(tokens) }

  if kind(tokens[opening]) != :opening { return none }
  inside = opening + 1
  end = inside + try tokens[inside..].find_where(token => ends_clause(token))
  short_form_inside(tokens, opening, end) else expansion_inside(tokens, opening, end)
}

fn ends_clause(token: Str) -> Bool { kind(token) is :opening | :closing | :stop }

// Reads "expansion (SHORT)". The short form may be followed by a comma and a remark.
fn short_form_inside(tokens: [Text], opening: Size, end: Size) -> Pairing? {
  claim if result is some(found) { found.is_quoted_from(tokens) }

  position = try lone_word(tokens, opening, end)
  if reports_value(tokens, position) { return none }
  clause = (tokens[..opening].find_last_where(token => ends_clause(token)) else -1) + 1
  nearby = word_positions(tokens, clause, opening)
  if best_ending_with(tokens, position, nearby) is some(found) {
    // A word that's skipped may stand for a sign, as in "estrogen receptor-negative (ER-)".
    if found.fit == perfect_fit or not has_sign(tokens, position) { return found }
  }

  // A noun may come between the two, as in "Advanced Encryption Standard cipher (AES)". That's
  // weaker evidence, so the fit has to be perfect.
  if nearby.is_empty() { return none }
  earlier = try best_ending_with(tokens, position, nearby[..nearby.size - 1])
  if earlier.fit == perfect_fit { earlier } else { none }
}

// The words before a value line up by chance too often, as in "a higher risk (HR = 1.4)".
fn reports_value(tokens: [Text], position: Size) -> Bool {
  mark_after(tokens, position) is some('=' | '<' | '>' | '≤' | '≥')
}

fn has_sign(tokens: [Text], position: Size) -> Bool {
  mark_after(tokens, position) is some(mark) and (is_hyphen(mark) or mark is '+' | '−')
}

// Returns the punctuation mark or symbol that directly follows a word. Some tokenizers leave a
// hyphen on the word, and the one that begins "-RRB-" isn't in the text.
fn mark_after(tokens: [Text], position: Size) -> Char? {
  if tokens[position].char_list() is [.., last] and is_hyphen(last) { return last }
  next = try tokens.get(position + 1)
  if next.chars.any(is_letter_or_digit) { none } else { next.chars.first() }
}

// Returns the position of the only word in start..end, apart from lead-ins and a remark after it.
fn lone_word(tokens: [Text], start: Size, end: Size) -> Size? {
  inside = word_positions(tokens, start, end)
  if inside is [only] { return only }
  others = inside.filter(at => not lead_ins.has(tokens[at]))
  if others is [first, second, ..] and not tokens[first..second].has(",") { return none }
  others.first()
}

// Returns the best expansion that ends with the last of these words.
fn best_ending_with(tokens: [Text], position: Size, nearby: [Size]) -> Pairing? {
  claim if result is some(found) { found.is_quoted_from(tokens) }

  in_reach = nearby.last_items(max_words(tokens[position]))
  end = 1 + try in_reach.last()
  form = short_forms.standard(tokens[position])
  phrase = spell(tokens[in_reach[0]..end])

  var starts = List<Start>()
  for token in in_reach {
    token_place = phrase.size - spell(tokens[token..end]).size
    for offset in start_offsets(tokens, token, form) {
      starts.push(Start { token, offset, place: token_place + offset })
    }
  }

  likely = shortlist(form, phrase, starts)
  best(likely.filter_map(start => pair(tokens, position, start.token, end, start.offset)))
}

// Where an expansion may begin: `offset` bytes into a token, and `place` bytes into the phrase.
type Start { token: Size, offset: Size, place: Size }

// Returns the starts that fit better than all the later ones, since a tie goes to the shorter
// expansion. `pair` reads the whole phrase, so trying every start would take quadratic time.
fn shortlist(form: Str, phrase: Str, starts: [Start]) -> List<Start> {
  fits = alignment.fits_from(form, phrase, starts.map(start => start.place))
  var kept = List<Start>(), fit_to_beat = min_fit - 1
  for at, start in reverse starts {
    fit = fits[at] else continue

    // A start that spells the form out is refused, and mustn't shut out a longer expansion. Any
    // other refusal by `pair` has to hold for the longer ones that fit no better, too.
    if fit > fit_to_beat and not spells_out(phrase[start.place..], form) {
      kept.push(start)
      fit_to_beat = fit
    }
  }

  kept
}

// Reads "SHORT (expansion)". The expansion may end at any comma, since it can have its own.
fn expansion_inside(tokens: [Text], opening: Size, end: Size) -> Pairing? {
  claim if result is some(found) { found.is_quoted_from(tokens) }

  position = try tokens[..opening].find_last_where(token => kind(token) != :link)
  if kind(tokens[position]) != :word { return none }
  inside = word_positions(tokens, opening, end)
  nearby = inside.first_items(max_words(tokens[position]))

  var pairings = List<Pairing>()
  for first, start in nearby {
    invariant every earlier in pairings { earlier.is_quoted_from(tokens) }

    for last in first..nearby.size {
      is_at_break = last + 1 == inside.size or tokens[inside[last]..inside[last + 1]].has(",")
      if is_at_break
          and may_begin_at(tokens[start], 0)
          and pair(tokens, position, start, inside[last] + 1) is some(found) {
        pairings.push(found)
      }
    }

    if not lead_ins.has(tokens[start]) { break }
  }

  best(pairings)
}

fn word_positions(tokens: [Text], start: Size, end: Size) -> List<Size> {
  var positions = List<Size>()
  for at in start..end {
    if kind(tokens[at]) == :word { positions.push(at) }
  }

  positions
}

// This leaves room for a function word after each initial, and for a lead-in.
fn max_words(token: Str) -> Int {
  form = short_forms.standard(token)
  if short_forms.shape(form) is none { 0 } else { 2 * form.char_count() + 3 }
}

// Of two expansions that fit equally well, the shorter is better.
fn best(pairings: [Pairing]) -> Pairing? {
  claim if result is some(found) { pairings.has(found) }

  pairings.min_by(pairing => (-pairing.fit, pairing.end - pairing.start))
}

// Returns none unless the tokens in start..end are a believable expansion of the one at `position`.
fn pair(
  tokens: [Text],
  position: Size,
  start: Size,
  end: Size,
  start_offset: Size = 0,
) -> Pairing? {
  require start < end <= tokens.size
  claim if result is some(found) { found.is_quoted_from(tokens) }

  form = short_forms.standard(tokens[position])
  shape = try short_forms.shape(form)
  expansion = spell(tokens[start..end], start_offset)
  fit = try alignment.fit(form, expansion)
  if fit < needed_fit(shape) { return none }
  if repeats_short_form(expansion, form) { return none }
  Pairing { short_form: form, position, expansion, start, start_offset, end, fit }
}

// Such an expansion explains nothing, as in "an MRI image (MRI)" or "clusters export (CLUSTER)".
fn repeats_short_form(expansion: Str, form: Str) -> Bool {
  parts = plain_words(expansion)
  has_short_form(parts + [parts.join("")], form)
}

// Whether the expansion as a whole repeats it, as in "m-r-i (MRI)".
fn spells_out(expansion: Str, form: Str) -> Bool {
  has_short_form([plain_words(expansion).join("")], form)
}

fn has_short_form(parts: [Text], form: Str) -> Bool {
  own = plain_words(form).join("")
  parts.any(part => part == own or is_plural_of(part, own))
}

table needed_fit(shape: short_forms.Shape) -> Fit {
  :evident or :vowelless => min_fit
  :wordlike              => perfect_fit
}
