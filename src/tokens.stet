// Splits text into tokens, tells what kind each one is, and joins them again.

import unicode
import ./words { is_letter_or_digit, is_possessive_ending, is_word_char, soft_hyphen }

// A stop ends a clause. A link, such as a hyphen, can stand inside an expansion.
pub type Kind = word | opening | closing | comma | link | stop

// The names in capitals are how the Penn Treebank and tokenizers that follow it write brackets.
pub fn kind(token: Str) -> Kind {
  match token {
    "(" | "[" | "（" | "-LRB-" | "-LSB-" => :opening
    ")" | "]" | "）" | "-RRB-" | "-RSB-" => :closing
    "," => :comma
    "-LCB-" | "-RCB-" => :stop
    _ if token.chars.any(is_letter_or_digit) => :word
    _ if token != "--" and token.chars.all(is_link_char) => :link
    else => :stop
  }
}

pub fn is_hyphen(c: Char) -> Bool { c is '-' | '\u{2010}' | '\u{2011}' | '–' }

pub fn is_hyphen_token(token: Str) -> Bool {
  token.chars.first() is some(c) and is_hyphen(c) and token.size == c.utf8_size()
}

pub fn is_hyphen_or_slash(c: Char) -> Bool { is_hyphen(c) or c == '/' }

fn is_quote(c: Char) -> Bool { c is '"' | '\'' | '`' | '‘' | '’' | '“' | '”' | '«' | '»' }

fn is_link_char(c: Char) -> Bool {
  is_hyphen(c) or is_quote(c) or c.is_space() or c is '/' | '&' | '+'
}

// Splits a text into words and single punctuation marks. Punctuation inside a word stays there, as
// in "T-cell" and "R&D", and so does the last period of "U.S.".
pub fn tokenize(text: Str) -> List<Text> {
  chars = text.char_list()
  var tokens = List<Text>(), word = ""
  for at, c in chars {
    if continues_word(word, c, chars.get(at + 1)) {
      word.push_char(c)
      continue
    }

    if not word.is_empty() { tokens.push(replace(edit word, "")) }
    if not c.is_space() { tokens.push("{c}") }
  }

  if not word.is_empty() { tokens.push(word) }
  tokens
}

fn continues_word(word: Str, c: Char, next: Char?) -> Bool {
  if is_word_char(c) { return true }
  if word.is_empty() { return false }
  if c == soft_hyphen or c is '₀'..='₉' { return true }
  if next is some(following) and is_word_char(following) {
    return is_hyphen(c) or c is '\'' | '’' | '.' | '&' | '/' | '_'
  }

  (_, after_period) = word.cut_last('.')
  c == '.'
    and after_period is some(last)
    and last.char_list().filter(is_letter_or_digit) is [initial]
    and unicode.is_letter(initial)
}

// Joins tokens with spaces, except where writing has none, as around a hyphen. It leaves out the
// first token's bytes before `offset`.
pub fn spell(tokens: [Text], offset: Size = 0) -> Text {
  require not tokens.is_empty() and offset <= tokens[0].size
  claim unspaced(result.bytes)
    == unspaced(tokens[0].bytes[offset..]) + tokens[1..].flat_map(token => unspaced(token.bytes))

  var text: Text = tokens[0][offset..]
  for at, token in tokens[1..] {
    if has_space_between(tokens[at], token) or starts_with_suspended_hyphen(tokens[at..]) {
      text.push(' ')
    }

    text.add(token)
  }

  text
}

spec fn unspaced(bytes: [u8]) -> [u8] { bytes.filter(byte => byte != ' ') }

fn has_space_between(left: Str, right: Str) -> Bool {
  if kind(left) == :opening or kind(right) == :closing { return false }
  not (is_joiner(left)
    or is_joiner(right)
    or right is "," | "." | "+"
    or splits_possessive(left, right))
}

// A tokenizer may split a possessive before its apostrophe, and after it too.
fn splits_possessive(left: Str, right: Str) -> Bool {
  is_possessive_ending(right) or (right == "s" and is_possessive_ending(left + right))
}

// Such a hyphen ends its word, as in "small- and medium-sized", but not in "peer-to-peer". Case
// matters, since "exclusive-OR" is one word.
fn starts_with_suspended_hyphen(tokens: [Text]) -> Bool {
  tokens is [first, "and" | "or" | "to", ..]
    and is_hyphen_token(first)
    and not (tokens.get(2) is some(next) and is_hyphen_token(next))
}

fn is_joiner(token: Str) -> Bool { not token.is_empty() and token.chars.all(is_hyphen_or_slash) }
