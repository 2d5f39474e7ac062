// Works out which short forms a token may be a use of.

import unicode
import ./plurals { singular_short_form }
import ./short_forms { evident_in, is_ordinary_word, max_chars, standard }
import ./tokens { is_hyphen, kind }
import ./words { without_possessive }

// Returns the short forms that a token may be a use of, in the order that they're tried: all of it,
// what's left without ordinary words at its ends, and then an evident form anywhere in it.
pub fn readings_of(token: Str) -> List<Text> {
  claim result.size > 0 and result[0] == standard(token)
  claim if evident_in(token) is some(form) { result.has(form) }

  var forms: List<Text> = [standard(token)]
  forms.append(without_joined_words(token))
  if evident_in(token) is some(form) { forms.push_unique(form) }
  forms
}

// Returns the forms that are left by taking ordinary words off a token's ends, the longest first,
// and then in the token's order. "Ang-II-induced" gives "IIinduced", "AngII" and "II".
pub fn without_joined_words(token: Str) -> List<Text> {
  if not token.chars.any(is_hyphen) or kind(token) != :word { return [] }
  parts = unicode.split_where(unicode.nfc(without_possessive(token)), is_hyphen)
  first_kept = parts.find_where(part => not is_ordinary_word(part)) else parts.size
  last_kept = parts.find_last_where(part => not is_ordinary_word(part)) else 0

  // A long token has many runs of parts, so their standard spellings are cut from one text.
  (bare, offsets) = join_without_periods(parts)
  var found = Set<Str>()
  for start in 0..=first_kept {
    for end in start + 1..=parts.size {
      form = singular_short_form(without_possessive(bare[offsets[start]..offsets[end]]))
      if form.char_count() > max_chars { break }  // Going on would take quadratic time.
      if end > last_kept and end - start < parts.size { found.add(form) }
    }
  }

  // The sort is stable, so forms of one length stay in the order that they were found.
  var forms = found.map(form => Text(form))
  forms.sort_by_int(form => -form.char_count())
  forms
}

// Returns the joined parts, and the byte at which each begins, followed by where the last one ends.
fn join_without_periods(parts: [Str]) -> (Text, List<Size>) {
  var joined = "", offsets: List<Size> = [0]
  for part in parts {
    for piece in part.split('.') { joined.add(piece) }
    offsets.push(joined.size)
  }

  (joined, offsets)
}
