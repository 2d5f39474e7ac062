// Reduces text to the letters and words by which it's compared.

import text_search
import unicode
import ./plurals { noun_stem, singular_by_case, singular_noun }

// English words that carry no topic.
const function_words: Set<Text> = word_set("""
  a about after all also an and any are as at be been before being between both but by can could did
  do does each for from had has have he her his how i if in into is it its may more most must no not
  of on only or other our over per she should so some such than that the their them then there these
  they this those through to under up was we were what when where which while who will with would
  you your
  """)

// This is invisible, and only marks where a word may be broken at the end of a line.
pub const soft_hyphen: Char = '\u{ad}'

const possessive_endings: List<Text> = ["'s", "’s", "'S", "’S", "'", "’"]

pub fn word_set(text: Str) -> Set<Text> {
  var set = Set<Text>()
  for word in text.words() { set.add(word) }
  set
}

// The word has to be in lower case.
pub fn is_function_word(word: Str) -> Bool { function_words.has(word) }

pub fn is_letter_or_digit(c: Char) -> Bool {
  claim if Int(c) < 128 { result == (c is 'a'..='z' | 'A'..='Z' | '0'..='9') }

  unicode.is_letter(c) or unicode.is_digit(c)
}

// An accent that's typed as a character of its own belongs to its word.
pub fn is_word_char(c: Char) -> Bool {
  is_letter_or_digit(c) or unicode.category(c) is :nonspacing_mark | :spacing_mark
}

fn is_apostrophe(c: Char) -> Bool { c is '\'' | '’' }

// An apostrophe doesn't end a word, so that a possessive can still be found at the word's end.
fn ends_word(c: Char) -> Bool { not (is_word_char(c) or is_apostrophe(c)) }

// Returns the letters and digits of a text, in lower case and without accents.
pub fn letters(text: Str) -> List<Char> {
  claim if is_all_ascii(text.char_list()) { result == ascii_letters(text.char_list()) }

  // `fold` would give the same answer for ASCII, but nothing can be proved about it.
  chars = text.char_list()
  if chars.all(c => Int(c) < 128) {
    return chars.filter(is_letter_or_digit).map(c => c.lower_ascii())
  }

  text_search.fold(text).char_list().filter(is_letter_or_digit)
}

pub spec fn is_all_ascii(chars: [Char]) -> Bool {
  every c in chars { Int(c) < 128 }
}

pub spec fn ascii_letters(chars: [Char]) -> [Char] {
  chars.filter(c => c is 'a'..='z' | 'A'..='Z' | '0'..='9').map(c => c.lower_ascii())
}

pub fn is_possessive_ending(token: Str) -> Bool { possessive_endings.has(token) }

pub fn without_possessive(word: Str) -> Str {
  claim result == word or possessive_endings.any(ending => word.ends_with(ending))

  for ending in possessive_endings {
    if word.strip_suffix(ending) is some(owner) { return owner }
  }

  word
}

// Returns the words of a text, without possessive endings. A hyphen or any other punctuation ends a
// word.
pub fn bare_words(text: Str) -> List<Text> {
  unbroken = text.replace("{soft_hyphen}", "")
  var found = List<Text>()
  for chunk in unicode.split_where(unbroken, ends_word) {
    (unquoted, _) = unicode.split_suffix_where(chunk, is_apostrophe)
    for word in unicode.split_where(without_possessive(unquoted), is_apostrophe) {
      found.push(word)
    }
  }

  found
}

// Returns those words in lower case and without accents. A plural such as "IDs" loses its s first,
// while its case still shows that it is one.
pub fn plain_words(text: Str) -> List<Text> {
  bare_words(text)
    .map(word => text_search.fold(singular_by_case(word)))
    .filter(word => not word.is_empty())
}

// Two expansions are trivial variants of each other if they have the same key. It ignores case,
// accents, spacing, punctuation, plurals, possessives, and "&" in place of "and". A plus sign isn't
// punctuation, since "C++" isn't "C".
pub fn variant_key(expansion: Str) -> Text {
  var parts = plain_words(expansion.replace("&", " and ").replace("+", " plus "))
  last = parts.pop() else return ""

  // Only the end is stemmed, or "pulse width" would lose an e that "pulsewidth" keeps.
  noun_stem(parts.map(word => singular_noun(word)).join("") + last)
}
