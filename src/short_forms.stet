// Decides which tokens are short forms, and which of them are the same one.

import unicode
import ./plurals { singular_short_form }
import ./tokens { is_hyphen, kind }
import ./words { is_function_word, is_word_char, without_possessive }

// Anything longer is a word in capitals or a code, and not an abbreviation.
pub const max_chars = 12

// How far along a run of capitals to look for a sign that it's ordinary prose.
const shouting_reach = 4

// How sure a token's spelling makes us that it's an abbreviation.
pub type Shape =
  | evident    // Mostly capitals, such as "MRI" or "mRNA".
  | vowelless  // Such as "Hb" or "ms".
  | wordlike   // Such as "aka", but also "Paris".

// Returns the spelling that a short form shares with its trivial variants, so "M.R.I.", "MRIs" and
// "MRI's" all become "MRI". Case is kept, since "WHO" isn't "who".
pub fn standard(token: Str) -> Text {
  claim if is_plain_capitals(token) { result == token }

  // Without its hyphens, the bracket "-LSB-" would look like a short form.
  if kind(token) != :word { return token }
  singular_short_form(unicode.nfc(without_separators(without_possessive(token))))
}

fn without_separators(word: Str) -> Text {
  claim if is_plain_capitals(word) { result == word }

  parts = unicode.split_where(word, c => c == '.' or is_hyphen(c))

  // There's nothing to split such a word at.
  prove if is_plain_capitals(word) { parts.size == 1 and parts[0] == word }
  parts.join("")
}

spec fn is_plain_capitals(token: Str) -> Bool {
  every byte in token.bytes { byte is 'A'..='Z' | '0'..='9' }
}

// Takes a standard spelling, and returns none if it can't be a short form at all.
pub fn shape(form: Str) -> Shape? {
  if not (2 <= form.char_count() <= max_chars) { return none }
  chars = form.char_list()
  if not chars.any(unicode.is_letter) { return none }
  if not chars.all(c => is_word_char(c) or c is '&' | '/') { return none }

  capitals = chars.count(unicode.is_upper)
  if capitals >= 2 and capitals >= chars.count(unicode.is_lower) { return :evident }

  // These are a measurement, such as "10m", and a word such as "if".
  if (capitals == 0 and unicode.is_digit(chars[0])) or is_function_word(form) { return none }
  if form.is_ascii() and not chars.any(is_vowel) { :vowelless } else { :wordlike }
}

fn is_vowel(c: Char) -> Bool { c.lower_ascii() is 'a' | 'e' | 'i' | 'o' | 'u' | 'y' }

// Returns the first evident short form in a token, if there is one. It may be hyphenated to
// ordinary words, as in "MRI-guided" and "anti-TNF".
pub fn evident_in(token: Str) -> Text? {
  claim if result is not none { kind(token) == :word }

  if not token.chars.any(unicode.is_upper) or kind(token) != :word { return none }
  parts = unicode.split_where(token, is_hyphen)
  for run in parts.split_where(part => is_ordinary_word(part)) {
    form = standard(run.join(""))
    if shape(form) == :evident { return form }
  }

  none
}

// Two letters can also be part of a short form, as in "hs-CRP", so they have to be a known word.
pub fn is_ordinary_word(part: Str) -> Bool {
  initial = part.chars.first() else return false
  rest = part[initial.utf8_size()..]
  if rest.is_empty() or not rest.chars.all(unicode.is_lower) { return false }
  part.char_count() > 2
    or is_function_word(part)
    or part.lower_ascii() is "co" | "de" | "ex" | "re" | "un"
}

// Whether a token is part of prose that's written in capitals, such as "TERMS OF USE". A function
// word is what tells that from a row of short forms, such as "AWS EC2 API".
pub fn is_shouted(tokens: [Text], position: Size) -> Bool {
  require position < tokens.size

  if not is_capitals(tokens[position]) { return false }
  before = tokens[..position].last_items(shouting_reach)
  after = tokens[position..].first_items(shouting_reach + 1)
  start =
    position - before.size + (before.find_last_where(token => ends_shouting(token)) else -1) + 1
  end = position + (after.find_where(token => ends_shouting(token)) else after.size)
  run = tokens[start..end]
  run.count(token => is_capitals(token)) >= 3
    and run.split_where(token => token == ",").any(phrase => is_prose(phrase))
}

// A function word that stands alone is an item in a list, as in "AML, ALL, CML".
fn is_prose(phrase: [Text]) -> Bool {
  phrase.count(token => is_capitals(token)) >= 2
    and phrase.any(token => is_shouted_function_word(token))
}

fn is_capitals(token: Str) -> Bool {
  kind(token) == :word
    and token.chars.any(unicode.is_upper)
    and not token.chars.any(unicode.is_lower)
}

fn ends_shouting(token: Str) -> Bool {
  not is_capitals(token) and kind(token) is not :comma | :link
}

// In capitals, these two are more often short forms.
fn is_shouted_function_word(token: Str) -> Bool {
  is_function_word(token.lower_ascii()) and token is not "IT" | "WHO"
}
