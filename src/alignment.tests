test "initials are a perfect fit" {
  (short_form, phrase) = each(
    ("MRI", "magnetic resonance imaging"),
    ("FDA", "Food and Drug Administration"),
    ("DoD", "Department of Defense"),
    ("R&D", "research and development"),
    ("TCR", "T-cell receptor"),
    ("HTML", "HyperText Markup Language"),
    ("XML", "Extensible Markup Language"),
    ("AD", "Alzheimer's disease"),
    ("EDF", "Électricité de France"),
    ("ООН", "Организация Объединённых Наций"),
    ("T1D", "type 1 diabetes"),
  )

  expect fit(short_form, phrase) == 100
}

// Inner letters and skipped words each lower the fit.
expect fit("DNA", "deoxyribonucleic acid") == 84
expect fit("ECG", "electrocardiogram") == 67
expect fit("MI", "magnetic resonance imaging") == 70

// Taking the first S that comes would leave "spectrometry" unused.
expect fit("MS", "mass spectrometry") == 100

test "a phrase that a short form doesn't abbreviate has no fit" {
  (short_form, phrase) = each(
    ("MIR", "magnetic resonance imaging"),
    ("MRI", "the magnetic resonance imaging"),
    ("MRI", "magnetic resonance imaging scanner"),
    ("MS", "magnetic resonance"),
    ("AZ", "alpha beta gamma delta epsilon zeta"),
    ("2FA", "two-factor authentication"),
    ("", "anything"),
    ("AB", ""),
  )

  expect fit(short_form, phrase) is none
}

// Tries every way to match the letters from `at` in words[word] onward.
fn slow_points(wanted: Str, words: [Str], word: Int, at: Int) -> Int? {
  if word == words.size {
    return if wanted.is_empty() { 0 } else { none }
  }

  if at == words[word].size { return slow_points(wanted, words, word + 1, 0) }

  var ways = List<Int>()
  if wanted.get(0) == words[word][at]
      and slow_points(wanted[1..], words, word, at + 1) is some(rest) {
    ways.push(rest + (if at == 0 { 10 } else { 5 }))
  }

  if at > 0 and slow_points(wanted, words, word, at + 1) is some(rest) { ways.push(rest) }
  if at == 0
      and 0 < word < words.size - 1
      and slow_points(wanted, words, word + 1, 0) is some(rest) {
    ways.push(rest - (if words[word] == "of" { 0 } else { 6 }))
  }

  ways.max()
}

test "the fit is that of the best alignment, for every small phrase" {
  vocabulary = ["", "of", "off", "fog", "go", "goof"]
  for short_form in ["fo", "gg", "ofg", "gof", "ffo", "goff", "fogo"] {
    for n in 0..6.pow(4) {
      phrase = [1, 6, 36, 216].map(place => vocabulary[n / place % 6]).filter(word => word != "")
      found = fit(short_form, phrase.join(" "))
      if slow_points(short_form, phrase, 0, 0) is some(points) and points > 0 {
        expect found == (10 * points).ceil_div(short_form.size)
      } else {
        expect found is none
      }
    }
  }
}

test "one pass gives the fit from each word, for every small phrase" {
  vocabulary = ["-", "of-", "fog's-", "goOff-", "go ", "Óf2-"]
  for short_form in ["fo", "gg", "ofg", "gof", "o2"] {
    for n in 0..6.pow(4) {
      phrase = [1, 6, 36, 216].map(place => vocabulary[n / place % 6]).join("")
      var offsets = List<Size>()
      for at, byte in phrase.bytes {
        if byte is '-' | ' ' | '\'' { offsets.push(at + 1) }
      }

      expect fits_from(short_form, phrase, offsets)
        == offsets.map(at => fit(short_form, phrase[at..]))
    }
  }
}

test "any text can be aligned without a panic" (short_form: Text, phrase: Text) {
  _ = fit(
    short_form.char_list().first_items(short_forms.max_chars).map(c => "{c}").join(""),
    phrase,
  )
}

test "a possessive changes neither the fit nor the words, before any punctuation" {
  ending = each("'s", "’s", "'S", "’S", "'", "’")
  marks = " -–,/&+'’\"”»".char_list()
  for first in marks {
    for second in marks {
      // An apostrophe between two letters is inside a word.
      if first is '\'' | '’' and second is '\'' | '’' { continue }
      phrase = "Moody{ending}{first}{second}credit rating{ending}{first}"
      expect fit("MCR", phrase) == 100 and fit("MSCR", phrase) is none
      expect words.plain_words(phrase) == ["moody", "credit", "rating"]
    }
  }
}

test "a soft hyphen anywhere in a word changes neither the fit nor the words" {
  phrase = "heart rate variability"
  at = each(1..phrase.size)
  if phrase[at - 1] == ' ' or phrase[at] == ' ' { return }
  broken = "{phrase[..at]}\u{ad}{phrase[at..]}"
  expect fit("HRV", broken) == 100 and words.plain_words(broken) == words.plain_words(phrase)
}
