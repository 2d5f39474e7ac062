// Aligns a short form's letters with the words of a phrase, and scores the best alignment.

import unicode
import ./short_forms
import ./words { ascii_letters, bare_words, is_all_ascii, letters, word_set }

pub const perfect_fit = 100

// What a letter earns if it begins a word, and if it comes later in a word whose initial was used.
const initial_points = 10
const inner_points = 5

// What it costs to take no letter from a word, unless it's one that only connects the others.
const skipped_word_cost = 6
const connecting_words: Set<Text> = word_set("""
  a an and as at between by for from in into of on or over per the to with
  """)

// A percentage, which is 100 if the short form is just the initials of the words that matter.
pub type Fit = Int where 1 <= it <= perfect_fit

// Whether a short form has letters, and a phrase holds them in order. For ASCII, that's said again
// without `letters`, so that no slip there can make it easier to meet.
pub spec fn has_letters_of(phrase: Str, short_form: Str) -> Bool {
  wanted = short_form.char_list()
  all = phrase.char_list()
  not letters(short_form).is_empty()
    and is_subsequence(letters(short_form), letters(phrase))
    and (not (is_all_ascii(wanted) and is_all_ascii(all))
      or is_subsequence(ascii_letters(wanted), ascii_letters(all)))
}

// Whether leaving out some of the letters in `all` gives `wanted`.
spec fn is_subsequence(wanted: [Char], all: [Char]) -> Bool {
  last_wanted = wanted.last() else return true
  last = all.last() else return false
  rest = all[..all.size - 1]
  is_subsequence(wanted, rest)
    or (last == last_wanted and is_subsequence(wanted[..wanted.size - 1], rest))
}

fn has_in_order(wanted: [Char], all: [Char]) -> Bool {
  claim if result { is_subsequence(wanted, all) }

  var found = 0
  for at, letter in all {
    invariant 0 <= found <= wanted.size and is_subsequence(wanted[..found], all[..at])

    if found < wanted.size and wanted[found] == letter { found += 1 }
  }

  found == wanted.size
}

// Returns how well a short form abbreviates a phrase, or none if it doesn't. The phrase's first and
// last words both have to give it a letter.
pub fn fit(short_form: Str, phrase: Str) -> Fit? {
  // The work grows with the square of the short form's length.
  require short_form.char_count() <= short_forms.max_chars
  claim if result is not none { has_letters_of(phrase, short_form) }

  wanted = letters(short_form)
  if wanted.is_empty() or not has_in_order(wanted, letters(phrase)) { return none }
  points = try best_points(wanted, word_parts(phrase))
  if points <= 0 {
    none
  } else {
    (perfect_fit * points).ceil_div(initial_points * wanted.size)
  }
}

// A piece of a phrase that has an initial of its own, such as "Hyper" or "Text" in "HyperText".
// `word` counts the words that are separated by spaces.
type Part { letters: List<Char>, word: Int, is_free_to_skip: Bool }

fn word_parts(phrase: Str) -> List<Part> {
  var parts = List<Part>()
  for word, spelling in phrase.words().list() {
    for piece in bare_words(spelling).flat_map(bare => split_word(bare)) {
      part = Part {
        letters: letters(piece),
        word,
        is_free_to_skip: connecting_words.has(piece.lower_ascii()),
      }

      if not part.letters.is_empty() { parts.push(part) }
    }
  }

  parts
}

// Splits before a capital that follows a small letter, and around a number.
fn split_word(word: Str) -> List<Text> {
  var pieces = List<Text>(), piece = "", previous: Char = ' '
  for c in word.chars {
    is_new_piece = (unicode.is_lower(previous) and unicode.is_upper(c))
      or unicode.is_digit(previous) != unicode.is_digit(c)
    if is_new_piece { pieces.push(replace(edit piece, "")) }
    piece.push_char(c)
    previous = c
  }

  pieces + [piece]
}

// Returns the points for taking just these letters from a part. The first has to be its initial, or
// the x of a word such as "extensible".
fn Part.points_for(self, taken: [Char]) -> Int? {
  first = try taken.first()
  used = if @letters.first() == first {
    1
  } else if first == 'x' and @letters is ['e', 'x', ..] {
    2
  } else {
    return none
  }

  if not has_in_order(taken[1..], @letters[used..]) { return none }
  initial_points + inner_points * (taken.size - 1)
}

fn best_points(wanted: [Char], parts: [Part]) -> Int? {
  first = try parts.first()
  last_word = parts[parts.size - 1].word

  // best[n] is the most points for taking the first n wanted letters from the parts so far.
  var best = List.filled_by(wanted.size + 1, n => first.points_for(wanted[..n]))
  for at in 1..parts.size {
    if parts[at - 1].word < last_word { best[wanted.size] = none }
    best = List.filled_by(wanted.size + 1, n => parts[at].best_after(best, wanted[..n]))
  }

  best[wanted.size]
}

// Returns the most points for having taken `wanted` by the end of this part.
fn Part.best_after(self, before: [Int?], wanted: [Char]) -> Int? {
  require wanted.size < before.size

  cost = if @is_free_to_skip { 0 } else { skipped_word_cost }
  var best = before[wanted.size].map(points => points - cost)
  for split in 0..wanted.size {
    earlier = before[split] else continue
    own = @points_for(wanted[split..]) else continue
    if best is some(points) and points >= earlier + own { continue }
    best = earlier + own
  }

  best
}
