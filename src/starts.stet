// Decides where an expansion may begin, which can be inside a token.

import unicode
import ./tokens { is_hyphen_or_slash, is_hyphen_token }
import ./words { bare_words, letters }

// No expansion begins with one of these, or "a neural network (ANN)" would include its article.
fn is_false_start(word: Str) -> Bool { word is "a" | "an" | "and" | "of" | "or" | "the" }

// Whether there's a word at this byte of a token, and an expansion may begin with it. A token
// that's kept whole counts as one word, so "and-inverter graph" can be an expansion.
pub fn may_begin_at(token: Str, offset: Size) -> Bool {
  if offset == 0 { return not is_false_start(token) }
  following = bare_words(first_piece(token[offset..]))
  word = following.first_where(bare => not letters(bare).is_empty()) else return false
  not is_false_start(word)
}

// Returns the bytes of the token at `position` at which an expansion may begin, if it stands before
// its bracketed short form.
pub fn start_offsets(tokens: [Text], position: Size, form: Str) -> List<Size> {
  if tokens[..position] is [.., word, link]
      and word.equals_no_case_ascii("non")
      and is_hyphen_token(link) {
    offsets_after_non(word + link, tokens[position], form)
  } else {
    offsets_in_token(tokens[position], form)
  }
}

// Losing a "non" reverses the meaning, so splitting at its hyphen mustn't add a place to begin.
fn offsets_after_non(prefix: Str, token: Str, form: Str) -> List<Size> {
  unsplit = Set.of(offsets_in_token(prefix + token, form))
  offsets_in_token(token, form).filter(offset => unsplit.has(prefix.size + offset))
}

fn offsets_in_token(token: Str, form: Str) -> List<Size> {
  var offsets = places_to_cut(token, form)
  offsets.retain(offset => may_begin_at(token, offset))
  offsets
}

// Returns a token's first byte, and each that follows a hyphen or a slash.
fn places_to_cut(token: Str, form: Str) -> List<Size> {
  // The N of "non-negative matrix factorization (NMF)" stands for the whole token.
  head = first_piece(token)
  if head == token or letters(head).first() == letters(form).first() { return [0] }

  var offsets: List<Size> = [0]
  for (at, c) in unicode.char_indices(token) {
    if is_hyphen_or_slash(c) { offsets.push(at + c.utf8_size()) }
  }

  offsets
}

fn first_piece(text: Str) -> Str {
  unicode.split_prefix_where(text, c => not is_hyphen_or_slash(c)).0
}
