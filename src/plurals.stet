// Tells English plurals by their spelling. Each job needs a rule of its own:
// - `singular_short_form` files a short form and its plural together, as "CPU" and "CPUs".
// - `singular_by_case` does that for a short form among other words, as in "object IDs".
// - `singular_noun` guesses at a word in lower case. It's for a meaning's vocabulary, and for
//   comparing the words of two expansions before their last.
// - `noun_stem` compares their last words, which are the likeliest to be plurals.
// - `is_plural_of` notices an expansion that only repeats its short form.

import unicode

// After one of these, an English plural may add "es".
const endings_before_es: List<Text> = ["s", "x", "z", "ch", "sh", "o"]

// A plural that ends like this has most likely done so.
const es_endings: List<Text> = ["sses", "xes", "zzes", "ches", "shes", "oes"]

// A word that ends like this is seldom a plural.
const singular_endings: List<Text> = ["ss", "us", "is"]

// Common nouns whose endings suggest the wrong singular. They count at the end of a compound too.
const misleading_nouns: List<Text> = """
  abuse alias apparatus atlas avalanche bias bonus bureau bus cache calorie campus canvas census
  cookie diabetes emoji fetus focus gas headache iris lens ligase menu movie niche pancreas phobia
  plateau plus series shoe sinus species status virus wiki zombie
  """.words()
  .map(noun => Text(noun))

// "Abs" and "Ags" are plurals only as short forms. Among other words they may just have a title's
// capital, which mustn't make them differ from "abs" and "ags".
pub fn singular_short_form(form: Str) -> Str {
  if form is "Abs" | "Ags" { form.trim_suffix("s") } else { singular_by_case(form) }
}

// Drops an ending that a word's case shows to be a plural, as in "IDs", "MP3s", "OSes" or "NAbs".
pub fn singular_by_case(word: Str) -> Str {
  root = word.strip_suffix("s") else return word
  if root.bytes is [.., 'A'..='Z', 'S' | 'X' | 'Z', 'e'] { return root.trim_suffix("e") }
  if takes_plural_s(root) { root } else { word }
}

// After most small letters an s is part of the name, as in "DBus" and "MLOps". The exceptions are
// kinds of antibody or antigen, and inhibitors such as "HDACis", which "UV-Vis" only looks like.
fn takes_plural_s(form: Str) -> Bool {
  match form.char_list() {
    [_, .., 'A', 'b' | 'g'] => true
    [.., 'V', 'i'] => false
    [.., first, second, 'i'] => is_capital_or_digit(first) and is_capital_or_digit(second)
    [_, .., last] => is_capital_or_digit(last)
    else => false
  }
}

fn is_capital_or_digit(c: Char) -> Bool { unicode.is_upper(c) or unicode.is_digit(c) }

// Returns the singular of a regular English plural, or else the word itself. It's a guess, since
// spelling can't tell "viruses" from "causes".
pub fn singular_noun(word: Str) -> Text {
  if word.size <= 3 or not word.ends_with("s") { return word }
  for ending in ["s", "", "es"] {
    if word.strip_suffix(ending) is some(root) and ends_with_any(root, misleading_nouns) {
      return root
    }
  }

  if ends_with_any(word, singular_endings) { return word }
  if word.size > 4 and word.strip_suffix("ies") is some(root) { return "{root}y" }
  if word.size > 4 and ends_with_any(word, es_endings) { return word.trim_suffix("es") }
  word.trim_suffix("s")
}

// Returns a key that a word shares with its plural. It needn't be a word itself, so unlike
// `singular_noun` it doesn't have to guess.
pub fn noun_stem(word: Str) -> Text {
  one = if word.ends_with("ss") { word } else { word.trim_suffix("s") }
  if one.strip_suffix("ie") is some(root) { return "{root}y" }
  root = one.strip_suffix("e") else return one

  // A singular such as "virus" or "lens" has lost its s above, so its plural has to as well.
  if root.ends_with("us") or root.ends_with("is") or ends_with_any(root, misleading_nouns) {
    return root.trim_suffix("s")
  }

  if ends_with_any(root, endings_before_es) { root } else { one }
}

// Whether a word is another with a plural s, as "cpus" is and "gas" isn't.
pub fn is_plural_of(word: Str, root: Str) -> Bool {
  word == "{root}s" and not misleading_nouns.has(word)
}

fn ends_with_any(word: Str, endings: [Text]) -> Bool {
  endings.any(ending => word.ends_with(ending))
}
