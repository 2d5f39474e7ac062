expect tokenize("").is_empty()

expect tokenize("T-cell receptors (TCRs), too.")
  == ["T-cell", "receptors", "(", "TCRs", ")", ",", "too", "."]

expect tokenize("the U.S. R&D budget's 3.5.") == ["the", "U.S.", "R&D", "budget's", "3.5", "."]
expect tokenize("“café”\u{a0}-\nI/O") == ["“", "café", "”", "-", "I/O"]

expect kind(each("(", "[", "-LRB-")) == :opening
expect kind(each(")", "]", "-RRB-")) == :closing
expect kind(each("a", "3", "U.S.", "λ")) == :word
expect kind(each("-", "/", "&", "\"", "``", "", "\n")) == :link
expect kind(each(".", ";", ":", "?", "—", "--", "=")) == :stop

expect spell(["T", "-", "cell", "receptor"]) == "T-cell receptor"
expect spell(["Crohn", "'s", "disease"]) == "Crohn's disease"
expect spell(["CROHN", "'S", "DISEASE"]) == "CROHN'S DISEASE"
expect spell(["extract", ",", "transform", "&", "load"]) == "extract, transform & load"

test "tokenizing loses nothing but the spaces" (text: Text) {
  tokens = tokenize(text)
  expect tokens.join("").char_list() == text.char_list().filter(c => not c.is_space())
  expect not tokens.has("")
}

test "a dotted short form is one token, in any alphabet and however its accents are typed" {
  for code in 0..0x2_0000 {
    c = Char.of(u32(code)) else continue
    if unicode.category(c) != :uppercase_letter { continue }
    for letter in [Text("{c}"), unicode.nfd("{c}")] {
      expect tokenize("{letter}.{letter}. (").size == 2
      expect tokenize("{letter}.{letter}{letter}.").last() == "."
    }
  }
}

test "a word isn't cut at a subscript digit or a soft hyphen" {
  for c in "₀₁₂₃₄₅₆₇₈₉\u{ad}".chars {
    all: List<Text> = ["H{c}O", "CO{c}", "CO{c}-rich", "C{c}{c}"]
    expect tokenize(all.join(" ")) == all
  }
}

// What's written around a word that follows another.
table Setting   | before: Str        | after: Str {
  spaced        | " "                | ""
  listed        | ", "               | ""
  shortened     | " "                | "."
  round         | " ("               | ")"
  square        | " ["               | "]"
  nested        | " (["              | ".])."
  wide          | " （"              | "）"
  possessive    | " "                | "'s"
  compound      | " pre-"            | ""
  alternative   | " pre/"            | ""
  joined_and    | " pre-and-"        | ""
  joined_or     | " pre/or/"         | ""
  joined_to     | " pre–to\u{2011}"  | ""
  suspended_and | " pre- and "       | ""
  suspended_or  | " pre\u{2010} or " | ""
  suspended_to  | " pre-, mid– to "  | ""
}

type WordNumber = Int where 0 <= it < 5

test "ordinary writing is spelled as it was written, even if it was split at its hyphens" (
  pieces: List<(Setting, WordNumber)>,
) {
  words = ["alpha", "android", "order", "tool", "OR"]
  text =
    "first" + pieces.map(((setting, n)) => "{setting.before}{words[n]}{setting.after}").join("")
  expect spell(tokenize(text)) == text

  split = text.char_list().map(c => if is_hyphen_or_slash(c) { " {c} " } else { "{c}" }).join("")
  expect spell(tokenize(split)) == text
}
