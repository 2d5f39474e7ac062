// Reduces text to the letters and words by which it's compared.

import text_search
import unicode

// English words that carry no topic.
const function_words: Set<Text> = word_set("""
  a about after all also an and any are as at be been before being between both but by can could did
  do does each for from had has have he her his how i if in into is it its may more most must no not
  of on only or other our over per she should so some such than that the their them then there these
  they this those through to under up was we were what when where which while who will with would
  you your
  """)

// This is invisible, and only marks where a word may be broken at the end of a line.
pub const soft_hyphen: Char = '\u{ad}'

const possessive_endings: List<Text> = ["'s", "’s", "'S", "’S", "'", "’"]

// After one of these, an English plural may add "es".
const endings_before_es: List<Text> = ["s", "x", "z", "ch", "sh", "o"]

// A plural that ends like this has most likely done so.
const es_endings: List<Text> = ["sses", "xes", "zzes", "ches", "shes", "oes"]

// A word that ends like this is seldom a plural.
const singular_endings: List<Text> = ["ss", "us", "is"]

// Common nouns whose endings suggest the wrong singular. They count at the end of a compound too.
const misleading_nouns: List<Text> = word_set("""
  abuse alias apparatus atlas avalanche bias bonus bureau bus cache calorie campus canvas census
  cookie diabetes emoji fetus focus gas headache iris lens ligase menu movie niche pancreas phobia
  plateau plus series shoe sinus species status virus wiki zombie
  """)
  .keys()

pub fn word_set(text: Str) -> Set<Text> {
  var set = Set<Text>()
  for word in text.words() { set.add(word) }
  set
}

// The word has to be in lower case.
pub fn is_function_word(word: Str) -> Bool { function_words.has(word) }

pub fn is_letter_or_digit(c: Char) -> Bool {
  claim if Int(c) < 128 { result == (c is 'a'..='z' | 'A'..='Z' | '0'..='9') }

  unicode.is_letter(c) or unicode.is_digit(c)
}

// An accent that's typed as a character of its own belongs to its word.
pub fn is_word_char(c: Char) -> Bool {
  is_letter_or_digit(c) or unicode.category(c) is :nonspacing_mark | :spacing_mark
}

fn is_apostrophe(c: Char) -> Bool { c is '\'' | '’' }

// An apostrophe doesn't end a word, so that a possessive can still be found at the word's end.
fn ends_word(c: Char) -> Bool { not (is_word_char(c) or is_apostrophe(c)) }

// Returns the letters and digits of a text, in lower case and without accents.
pub fn letters(text: Str) -> List<Char> {
  claim if is_all_ascii(text.char_list()) { result == ascii_letters(text.char_list()) }

  // `fold` would give the same answer for ASCII, but nothing can be proved about it.
  chars = text.char_list()
  if chars.all(c => Int(c) < 128) {
    return chars.filter(is_letter_or_digit).map(c => c.lower_ascii())
  }

  text_search.fold(text).char_list().filter(is_letter_or_digit)
}

pub spec fn is_all_ascii(chars: [Char]) -> Bool {
  every c in chars { Int(c) < 128 }
}

pub spec fn ascii_letters(chars: [Char]) -> [Char] {
  chars.filter(c => c is 'a'..='z' | 'A'..='Z' | '0'..='9').map(c => c.lower_ascii())
}

pub fn without_possessive(word: Str) -> Str {
  claim result == word or possessive_endings.any(ending => word.ends_with(ending))

  for ending in possessive_endings {
    if word.strip_suffix(ending) is some(owner) { return owner }
  }

  word
}

// Drops the ending from the plural of a short form, such as "IDs", "MP3s", "OSes" or "NAbs".
pub fn without_plural_mark(word: Str) -> Str {
  root = word.strip_suffix("s") else return word
  if root.bytes is [.., 'A'..='Z', 'S' | 'X' | 'Z', 'e'] { return root.trim_suffix("e") }
  if takes_plural_s(root) { root } else { word }
}

// After most small letters an s is part of the name, as in "DBus" and "MLOps". The exceptions are
// antibodies, antigens, and inhibitors such as "HDACis", which "UV-Vis" only looks like.
fn takes_plural_s(form: Str) -> Bool {
  match form.char_list() {
    [.., 'A', 'b' | 'g'] => true
    [.., 'V', 'i'] => false
    [.., first, second, 'i'] => is_capital_or_digit(first) and is_capital_or_digit(second)
    [_, .., last] => is_capital_or_digit(last)
    else => false
  }
}

fn is_capital_or_digit(c: Char) -> Bool { unicode.is_upper(c) or unicode.is_digit(c) }

// Returns the words of a text, without possessive endings. A hyphen or any other punctuation ends a
// word.
pub fn bare_words(text: Str) -> List<Text> {
  unbroken = text.replace("{soft_hyphen}", "")
  var found = List<Text>()
  for chunk in unicode.split_where(unbroken, ends_word) {
    (unquoted, _) = unicode.split_suffix_where(chunk, is_apostrophe)
    for word in unicode.split_where(without_possessive(unquoted), is_apostrophe) {
      found.push(word)
    }
  }

  found
}

// Returns those words in lower case and without accents.
pub fn plain_words(text: Str) -> List<Text> {
  bare_words(text).map(word => plain_word(word)).filter(word => not word.is_empty())
}

fn plain_word(word: Str) -> Text {
  // These may just have a title's capital, which mustn't make them differ from "abs" and "ags".
  text_search.fold(if word is "Abs" | "Ags" { word } else { without_plural_mark(word) })
}

// Returns the singular of a regular English plural, or else the word itself. It's a guess, since
// spelling can't tell "viruses" from "causes".
pub fn singular(word: Str) -> Text {
  if word.size <= 3 or not word.ends_with("s") { return word }
  for ending in ["s", "", "es"] {
    if word.strip_suffix(ending) is some(root) and ends_with_any(root, misleading_nouns) {
      return root
    }
  }

  if ends_with_any(word, singular_endings) { return word }
  if word.size > 4 and word.strip_suffix("ies") is some(root) { return "{root}y" }
  if word.size > 4 and ends_with_any(word, es_endings) { return word.trim_suffix("es") }
  word.trim_suffix("s")
}

// Whether a word is another with a plural s, as "cpus" is and "gas" isn't.
pub fn is_plural_of(word: Str, root: Str) -> Bool {
  word == "{root}s" and not misleading_nouns.has(word)
}

fn ends_with_any(word: Str, endings: [Text]) -> Bool {
  endings.any(ending => word.ends_with(ending))
}

// Returns a key that a word shares with its plural. It needn't be a word itself, so unlike
// `singular` it doesn't have to guess.
fn stem(word: Str) -> Text {
  one = if word.ends_with("ss") { word } else { word.trim_suffix("s") }
  if one.strip_suffix("ie") is some(root) { return "{root}y" }
  root = one.strip_suffix("e") else return one

  // A singular such as "virus" or "lens" has lost its s above, so its plural has to as well.
  if root.ends_with("us") or root.ends_with("is") or ends_with_any(root, misleading_nouns) {
    return root.trim_suffix("s")
  }

  if ends_with_any(root, endings_before_es) { root } else { one }
}

// Two expansions are trivial variants of each other if they have the same key. It ignores case,
// accents, spacing, punctuation, plurals, possessives, and "&" in place of "and". A plus sign isn't
// punctuation, since "C++" isn't "C".
pub fn variant_key(expansion: Str) -> Text {
  var parts = plain_words(expansion.replace("&", " and ").replace("+", " plus "))
  last = parts.pop() else return ""

  // Only the end is stemmed, or "pulse width" would lose an e that "pulsewidth" keeps.
  stem(parts.map(word => singular(word)).join("") + last)
}
