// Aligns a short form's letters with the words of a phrase, and scores the best alignment.

import unicode
import ./short_forms
import ./tokens { is_hyphen_or_slash }
import ./words { ascii_letters, bare_words, is_all_ascii, letters, word_set }

pub const perfect_fit = 100

// Below this, letters line up by chance about as often as by design.
pub const min_fit = 55

// What a letter earns if it begins a word, and if it comes later in a word whose initial was used.
const initial_points = 10
const inner_points = 5

// What it costs to take no letter from a word, unless it's one that only connects the others.
const skipped_word_cost = 6
const connecting_words: Set<Text> = word_set("""
  a an and as at between by for from in into of on or over per the to with
  """)

// A percentage, which is 100 if the short form is just the initials of the words that matter.
pub type Fit = Int where 1 <= it <= perfect_fit

// Whether a short form has letters, and a phrase holds them in order. For ASCII, that's said again
// without `letters`, so that no slip there can make it easier to meet.
pub spec fn has_letters_of(phrase: Str, short_form: Str) -> Bool {
  wanted = short_form.char_list()
  all = phrase.char_list()
  not letters(short_form).is_empty()
    and is_subsequence(letters(short_form), letters(phrase))
    and (not (is_all_ascii(wanted) and is_all_ascii(all))
      or is_subsequence(ascii_letters(wanted), ascii_letters(all)))
}

pub fn contains_letters(phrase: Str, short_form: Str) -> Bool {
  claim result == has_letters_of(phrase, short_form)

  wanted = letters(short_form)
  not wanted.is_empty() and has_in_order(wanted, letters(phrase))
}

// Whether leaving out some of the letters in `all` gives `wanted`.
spec fn is_subsequence(wanted: [Char], all: [Char]) -> Bool {
  last_wanted = wanted.last() else return true
  last = all.last() else return false
  rest = all[..all.size - 1]
  is_subsequence(wanted, rest)
    or (last == last_wanted and is_subsequence(wanted[..wanted.size - 1], rest))
}

fn has_in_order(wanted: [Char], all: [Char]) -> Bool {
  claim result == is_subsequence(wanted, all)

  var found = 0
  for at, letter in all {
    invariant every n in 0..=wanted.size { is_subsequence(wanted[..n], all[..at]) == (n <= found) }

    if found < wanted.size and wanted[found] == letter { found += 1 }
  }

  found == wanted.size
}

// Returns how well a short form abbreviates a phrase, or none if it doesn't. The phrase's first and
// last words both have to give it a letter.
pub fn fit(short_form: Str, phrase: Str) -> Fit? {
  // The work grows with the square of the short form's length.
  require short_form.char_count() <= short_forms.max_chars
  claim if result is not none { has_letters_of(phrase, short_form) }

  wanted = letters(short_form)
  if wanted.is_empty() or not has_in_order(wanted, letters(phrase)) { return none }
  fits_from_each_part(wanted, word_parts(phrase))[0]
}

// Returns the fit of a phrase that's known to be an expansion, however poorly it lines up.
pub fn credited_fit(short_form: Str, expansion: Str) -> Fit {
  max(fit(short_form, expansion) else min_fit, min_fit)
}

// Returns the fit of what's left of a phrase from each of these byte offsets, which have to be in
// order. All those that follow a space, a hyphen or a slash share one pass.
pub fn fits_from(short_form: Str, phrase: Str, offsets: [Size]) -> List<Fit?> {
  require short_form.char_count() <= short_forms.max_chars

  by_part = fits_from_each_part(letters(short_form), word_parts(phrase))
  var fits = List<Fit?>(), previous = 0, parts_before = 0
  for offset in offsets {
    passed = phrase[previous..offset]
    (_, stub) = unicode.split_suffix_where(passed, c => c != ' ' and not is_hyphen_or_slash(c))
    if not stub.is_empty() {
      // Cutting a word can change its parts, as the s of "Crohn's" then becomes one.
      fits.push(fit(short_form, phrase[offset..]))
      continue
    }

    parts_before += word_parts(passed).size
    fits.push(by_part[parts_before])
    previous = offset
  }

  fits
}

// A piece of a phrase that has an initial of its own, such as "Hyper" or "Text" in "HyperText".
// `word` counts the words that are separated by spaces.
type Part { letters: List<Char>, word: Int, is_free_to_skip: Bool }

fn word_parts(phrase: Str) -> List<Part> {
  var parts = List<Part>()
  for word, spelling in phrase.words().list() {
    for piece in bare_words(spelling).flat_map(bare => split_word(bare)) {
      part = Part {
        letters: letters(piece),
        word,
        is_free_to_skip: connecting_words.has(piece.lower_ascii()),
      }

      if not part.letters.is_empty() { parts.push(part) }
    }
  }

  parts
}

// Splits before a capital that follows a small letter, and around a number.
fn split_word(word: Str) -> List<Text> {
  var pieces = List<Text>(), piece = "", previous: Char = ' '
  for c in word.chars {
    is_new_piece = (unicode.is_lower(previous) and unicode.is_upper(c))
      or unicode.is_digit(previous) != unicode.is_digit(c)
    if is_new_piece { pieces.push(replace(edit piece, "")) }
    piece.push_char(c)
    previous = c
  }

  pieces + [piece]
}

// Returns the points for taking just these letters from a part. The first has to be its initial, or
// the x of a word such as "extensible".
fn Part.points_for(self, taken: [Char]) -> Int? {
  first = try taken.first()
  used = if @letters.first() == first {
    1
  } else if first == 'x' and @letters is ['e', 'x', ..] {
    2
  } else {
    return none
  }

  if not has_in_order(taken[1..], @letters[used..]) { return none }
  initial_points + inner_points * (taken.size - 1)
}

// Returns the fit of parts[at..] for every `at` from 0 to parts.size.
fn fits_from_each_part(wanted: [Char], parts: [Part]) -> List<Fit?> {
  var fits = List<Fit?>.filled(parts.size + 1, none)
  last = parts.last() else return fits

  // best[n] is the most points for taking the last n wanted letters from the parts so far.
  var best = List<Int?>.filled(wanted.size + 1, none)
  best[0] = 0
  for at, part in reverse parts {
    // The last word has to give a letter.
    if part.word < last.word { best[0] = none }
    best = List.filled_by(wanted.size + 1, n => {
      // So does the part that a phrase begins with.
      part.best_before(best, wanted.last_items(n), may_skip: n < wanted.size)
    })

    if best[wanted.size] is some(points) and points > 0 {
      fits[at] = (perfect_fit * points).ceil_div(initial_points * wanted.size)
    }
  }

  fits
}

// Returns the most points for taking `wanted` from this part and those after it.
fn Part.best_before(self, after: [Int?], wanted: [Char], may_skip: Bool) -> Int? {
  require wanted.size < after.size

  cost = if @is_free_to_skip { 0 } else { skipped_word_cost }
  var best = if may_skip { after[wanted.size].map(points => points - cost) } else { none }
  for taken in 1..=wanted.size {
    later = after[wanted.size - taken] else continue
    own = @points_for(wanted[..taken]) else continue
    if best is some(points) and points >= own + later { continue }
    best = own + later
  }

  best
}
