// Picks out the words around a definition or a use that hint at its topic.

import unicode
import ./plurals { singular_noun }
import ./short_forms
import ./tokens { kind }
import ./words { is_function_word, plain_words }

// How many tokens on each side count as surrounding, which is about a sentence.
const reach = 20

// Returns the topic words in start..end and around it.
pub fn around(tokens: [Text], start: Size, end: Size, short_form: Str) -> List<Text> {
  require start <= end <= tokens.size

  topic_words(tokens[max(start - reach, 0)..min(end + reach, tokens.size)], short_form)
}

// Returns each word once, in the singular and in sorted order. It leaves out function words,
// numbers and the short form itself, since they'd go with any meaning.
pub fn topic_words(tokens: [Text], short_form: Str) -> List<Text> {
  own = plain_words(short_form)
  var found = List<Text>()
  for token in tokens {
    if kind(token) != :word or short_forms.standard(token) == short_form { continue }
    for word in plain_words(token) {
      if is_topical(word) and not own.has(word) { found.push(singular_noun(word)) }
    }
  }

  found.sort()
  found.dedup()
  found
}

fn is_topical(word: Str) -> Bool {
  word.size > 1 and word.chars.any(unicode.is_letter) and not is_function_word(word)
}
