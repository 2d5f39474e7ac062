import ./tokens

expect letters("É.U.-2") == ['e', 'u', '2']
expect letters("E\u{301}U") == ['e', 'u']
expect letters("(&)").is_empty()
expect letters("ООН, Ωμέγα") == "оонωμεγα".char_list()
expect letters("Straße ﬁＡＢ") == "strassefiab".char_list()

test "an ASCII character gives the same letters beside one that isn't" {
  for code in 0..128 {
    c = Char(u8(code))
    expect letters("{c}é") == letters("{c}") + ['e']
  }
}

test "no cased letter or digit of any script is lost, and punctuation gives none" {
  // The later planes have no such characters.
  for code in 0..0x2_0000 {
    c = Char.of(u32(code)) else continue
    match unicode.category(c) {
      :uppercase_letter | :lowercase_letter | :decimal_number => expect letters("{c}").size > 0
      :dash_punctuation | :other_punctuation | :space_separator => expect letters("{c}").is_empty()
      else => {}
    }
  }
}

expect plain_words("Hodgkin's T-cell  Lymphoma") == ["hodgkin", "t", "cell", "lymphoma"]
expect plain_words("re\u{301}sume\u{301}") == ["resume"]
expect plain_words(" - 's ").is_empty()

test "trivial variants share a key" {
  (one, other) = each(
    ("Magnetic Resonance Imaging", "magnetic-resonance imaging"),
    ("data base", "database"),
    ("Électricité de France", "Electricite de France"),
    ("Alzheimer’s disease", "Alzheimer diseases"),
    ("Alzheimer's disease", "ALZHEIMER'S DISEASE"),
    ("Alzheimer's-type dementia", "Alzheimer's type dementia"),
    ("“Crohn’s” disease", "Crohn’s disease"),
    ("research & development", "research and development"),
    ("case studies", "case study"),
    ("session cookies", "session cookie"),
    ("herpes viruses", "herpes virus"),
    ("Gaussian processes", "Gaussian process"),
    ("page caches", "page cache"),
    ("greenhouse gases", "greenhouse gas"),
    ("object IDs", "object ID"),
    ("virtual CPUs", "virtual CPU"),
    ("HDACis therapy", "HDACi therapy"),
    ("Abs Ratio", "abs ratio"),
    ("cable ties", "cable tie"),
  )

  expect variant_key(one) == variant_key(other)
}

test "different meanings have different keys" {
  (one, other) = each(
    ("multiple sclerosis", "mass spectrometry"),
    ("mass spectrometer", "mass spectrometry"),
    ("control plane", "control plan"),
    ("reset potential", "rest potential"),
    ("lapse rate", "lap rate"),
    ("time lapse", "time lap"),
    ("type 1 diabetes", "type 2 diabetes"),
    ("Department of Education", "Department for Education"),
  )

  expect variant_key(one) != variant_key(other)
}

test "no symbol that an expansion can run across is ignored, as punctuation is" {
  for code in 0..0x2_0000 {
    c = Char.of(u32(code)) else continue
    if unicode.category(c) is :math_symbol | :currency_symbol | :other_symbol
        and tokens.kind("{c}") != :stop {
      phrases: List<Text> = ["C cell", "C{c} cell", "C{c}{c} cell"]
      expect Set.of(phrases.map(phrase => variant_key(phrase))).size == 3
    }
  }
}
