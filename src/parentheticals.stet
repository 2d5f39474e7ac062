// Finds definitions of the forms "expansion (SHORT)" and "SHORT (expansion)" in a list of tokens.

import ./alignment { perfect_fit }
import ./pairings { Pairing, Span, best, best_ending_with, max_words, pair }
import ./short_forms
import ./starts { may_begin_at }
import ./tokens { is_hyphen, kind }
import ./words { is_letter_or_digit, word_set }

// Words that introduce a definition, as in (hereafter the "FDA") and (short for …).
const lead_ins: Set<Text> = word_set("""
  a a.k.a. abbreviated aka also an as called for henceforth hereafter hereinafter i.e. known or short
  stands the
  """)

// Returns the pairing that the bracket at `opening` makes, if it makes one.
pub fn pairing_at(tokens: [Text], opening: Size) -> Pairing? {
  require opening < tokens.size
  claim if result is some(found) { found.has_letters(tokens) }

  if kind(tokens[opening]) != :opening { return none }
  inside = opening + 1
  end = inside + try tokens[inside..].find_where(token => ends_clause(token))
  short_form_inside(tokens, opening, end) else expansion_inside(tokens, opening, end)
}

fn ends_clause(token: Str) -> Bool { kind(token) is :opening | :closing | :stop }

// Reads "expansion (SHORT)". The short form may be followed by a comma and a remark.
fn short_form_inside(tokens: [Text], opening: Size, end: Size) -> Pairing? {
  claim if result is some(found) { found.has_letters(tokens) }

  position = try lone_word(tokens, opening, end)
  if reports_value(tokens, position) { return none }
  clause = (tokens[..opening].find_last_where(token => ends_clause(token)) else -1) + 1
  nearby = word_positions(tokens, clause, opening)

  // One noun may come between the two, as in "Advanced Encryption Standard cipher (AES)".
  for words_between in 0..=min(1, nearby.size) {
    found = best_ending_with(tokens, position, nearby[..nearby.size - words_between]) else continue
    if found.fit == perfect_fit or not is_doubtful(tokens, position, words_between) { return found }
  }

  none
}

// A word before the bracket makes weaker evidence. So does a sign, since a word that's skipped may
// stand for it, as in "estrogen receptor-negative (ER-)".
fn is_doubtful(tokens: [Text], position: Size, words_between: Int) -> Bool {
  words_between > 0 or has_sign(tokens, position)
}

// The words before a value line up by chance too often, as in "a higher risk (HR = 1.4)".
fn reports_value(tokens: [Text], position: Size) -> Bool {
  mark_after(tokens, position) is some('=' | '<' | '>' | '≤' | '≥')
}

fn has_sign(tokens: [Text], position: Size) -> Bool {
  mark_after(tokens, position) is some(mark) and (is_hyphen(mark) or mark is '+' | '−')
}

// Returns the punctuation mark or symbol that directly follows a word. Some tokenizers leave a
// hyphen on the word, and the one that begins "-RRB-" isn't in the text.
fn mark_after(tokens: [Text], position: Size) -> Char? {
  if tokens[position].char_list() is [.., last] and is_hyphen(last) { return last }
  next = try tokens.get(position + 1)
  if next.chars.any(is_letter_or_digit) { none } else { next.chars.first() }
}

// Returns the position of the only word in start..end, apart from lead-ins and a remark after it.
fn lone_word(tokens: [Text], start: Size, end: Size) -> Size? {
  inside = word_positions(tokens, start, end)
  if inside is [only] { return only }
  others = inside.filter(at => not lead_ins.has(tokens[at]))
  if others is [first, second, ..] and not tokens[first..second].has(",") { return none }
  others.first()
}

// Reads "SHORT (expansion)". The expansion may end at any comma, since it can have its own.
fn expansion_inside(tokens: [Text], opening: Size, end: Size) -> Pairing? {
  claim if result is some(found) { found.has_letters(tokens) }

  position = try tokens[..opening].find_last_where(token => kind(token) != :link)
  if kind(tokens[position]) != :word { return none }
  inside = word_positions(tokens, opening, end)
  form = short_forms.standard(tokens[position])
  nearby = inside.first_items(max_words(form))

  var pairings = List<Pairing>()
  for first, start in nearby {
    invariant every earlier in pairings { earlier.has_letters(tokens) }

    for last in first..nearby.size {
      is_at_break = last + 1 == inside.size or tokens[inside[last]..inside[last + 1]].has(",")
      if not is_at_break { continue }
      found = pair(tokens, position, form, Span { start, end: inside[last] + 1 }) else continue
      if may_begin_at(tokens[start], 0) { pairings.push(found) }
    }

    if not lead_ins.has(tokens[start]) { break }
  }

  best(pairings)
}

fn word_positions(tokens: [Text], start: Size, end: Size) -> List<Size> {
  var positions = List<Size>()
  for at in start..end {
    if kind(tokens[at]) == :word { positions.push(at) }
  }

  positions
}
