// Runs a large collection, a long document and some hostile texts through the built package.

import abbreviations { Corpus, Correction, tokenize }

const document_count = 50_000

table Topic | expansion: Str       | words: Str {
  medicine  | "multiple sclerosis" | "patients with brain lesions"
  chemistry | "mass spectrometry"  | "ions of a peptide sample"
}

fn topic_of(number: Int) -> Topic {
  if number % 10 == 0 { :chemistry } else { :medicine }
}

// Every use has tens of thousands of sources, so this is quadratic if an answer copies them.
fn many_documents() {
  var corpus = Corpus()
  for n in 0..document_count {
    topic = topic_of(n)
    corpus.add("paper {n}", tokenize("In trial t{n}, {topic.words} had {topic.expansion} (MS)."))
    corpus.add("note {n}", tokenize("The FDA asked about MS and {topic.words}."))
  }

  for n in 0..document_count {
    if corpus.expand("note {n}", 4)[0].expansion != topic_of(n).expansion {
      panic("a note was misread")
    }
  }

  glossary = corpus.glossary()
  if glossary.conflicts().size != 1 { panic("MS should be the only conflict") }
  if glossary.undefined[0].uses.size != document_count { panic("a use of FDA was lost") }

  for n in 0..document_count {
    if not (corpus.remove("paper {n}") and corpus.remove("note {n}")) {
      panic("a document was lost")
    }
  }

  if corpus != Corpus() { panic("evidence outlived its documents") }
}

// None of these should read the documents that only use "TNF", or that define another form.
fn repeated_corrections() {
  var corpus = Corpus()
  corpus.add("ed", tokenize("Patterns are roughly those of ed (RE). Each RE matches."))
  corpus.add("re", tokenize("a regular expression (RE)"))
  corpus.add("british", tokenize("tumour necrosis factor (TNF) TNF"))
  for id in ["american", "canadian"] { corpus.add(id, tokenize("tumor necrosis factor (TNF)")) }
  corpus.add("use", ["TNF"])
  corpus.add("dns", tokenize("Domain Name System server (DNS)"))
  corpus.add("cdc", tokenize("Centers for Disease Control and Prevention (CDC)"))
  corrections: List<Correction> = [
    :reject("RE", "Roughly those of ed"),
    :merge("TNF", "tumour necrosis factor", "tumor necrosis factor"),
    :point_out("dns", 5, 0, 3),
    :point_out("cdc", 7, 0, 6),
  ]

  for correction in corrections { corpus.correct(correction) }
  for n in 0..20_000 { corpus.add("{n}", tokenize("heart rate (HR) and TNF")) }

  start = Clock.monotonic()
  for _ in 0..250 {
    for correction in corrections {
      if not corpus.withdraw(correction) { panic("a correction was lost") }
    }

    for correction in corrections { corpus.correct(correction) }
  }

  if Clock.monotonic() - start > 500ms { panic("corrections were slow to make and withdraw") }
}

// This is quadratic if the glossary goes through the rejections for each use.
fn many_rejections() {
  var corpus = Corpus()
  for n in 0..2_000 {
    corpus.add("{n}", tokenize("main store{n} (MS) " + "and MS ".repeat(50)))
    corpus.correct(:reject("MS", corpus.meanings("MS")[0].expansion()))
  }

  start = Clock.monotonic()
  if corpus.glossary().undefined[0].uses.size != 2_000 * 51 { panic("a use of MS was lost") }
  if Clock.monotonic() - start > 1s { panic("rejections made the glossary slow") }
}

// This is quadratic if each meaning goes through all its form's preferences.
fn many_preferences() {
  var corpus = Corpus()
  for n in 0..20_000 {
    corpus.add("{n}", tokenize("Main Store{n} (MS), main store{n} (MS)"))
    corpus.correct(:prefer("MS", "main store{n}"))
  }

  start = Clock.monotonic()
  ranked = corpus.expand_among("MS", [])
  if Clock.monotonic() - start > 1s { panic("preferences made a ranking slow") }
  if ranked.count(candidate => candidate.expansion.starts_with("main")) != 20_000 {
    panic("a preference was passed over")
  }
}

fn one_long_document() {
  var corpus = Corpus()
  tokens = tokenize("multiple sclerosis (MS) and mass spectrometry (MS). ".repeat(2_000))
  corpus.add("book", tokens)
  for position, token in tokens {
    if token != "MS" { continue }
    best = corpus.expand("book", position)[0]
    if not best.expansion.ends_with(tokens[position - 2]) { panic("the nearest definition lost") }
  }
}

fn hostile_texts() {
  n = 100_000
  texts = [
    "(".repeat(n) + ")".repeat(n),
    "a ".repeat(n) + "(AAAAAAAAAAAA)",
    "AAAAAAAAAAAA (" + "also, ".repeat(n) + ")",
    "aA".repeat(n) + " (AAAAAAAAAAAA)",
    "alpha " + "- ".repeat(n) + "beta (AB)",
    "alpha ".repeat(n) + "(" + "A".repeat(n) + ")",
    "AB ".repeat(n),
  ]

  var corpus = Corpus()
  for number, text in texts { corpus.add("{number}", tokenize(text)) }
  if not corpus.glossary().defined.any(entry => entry.short_form == "AB") { panic("AB was missed") }
}

// An expansion could begin after any of these hyphens, however far back.
fn long_tokens() {
  n = 80_000
  far = "tumor-{"of-".repeat(n)}necrosis factor"
  cases: List<(Text, Text)> = [
    ("x-{"t-".repeat(n)}tumor necrosis factor", "tumor necrosis factor"),
    ("x-{"to-".repeat(n)}necrosis factor", "to-necrosis factor"),
    ("x-{far}", far),
  ]

  for (phrase, expansion) in cases {
    var corpus = Corpus()
    start = Clock.monotonic()
    corpus.add("long", tokenize("{phrase} (TNF)"))
    if Clock.monotonic() - start > 1s { panic("a long token was slow to add") }
    if corpus.meanings("TNF")[0].expansion() != expansion { panic("a long token was misread") }
  }
}

// Any run of these parts could be the form that's meant.
fn long_uses() {
  words = "anti-".repeat(40_000)
  cases: List<(Text, Text)> = [("Hb", "hemoglobin"), ("dpi", "dots per inch")]
  for (form, expansion) in cases {
    var corpus = Corpus()
    corpus.add("long", tokenize("{words}{form}-{words}based. {expansion} ({form})"))
    start = Clock.monotonic()
    ranked = corpus.expand("long", 0)
    if Clock.monotonic() - start > 1s { panic("a long token was slow to rank") }
    if ranked[0].expansion != expansion { panic("a long token hid its form") }
  }
}

fn timed<E>(name: Str, work: fn() fails E) fails E {
  start = Clock.monotonic()
  work()
  Console.print("{name}: {Clock.monotonic() - start}")
}

fn main() {
  timed("many documents", many_documents)
  timed("repeated corrections", repeated_corrections)
  timed("many rejections", many_rejections)
  timed("many preferences", many_preferences)
  timed("one long document", one_long_document)
  timed("hostile texts", hostile_texts)
  timed("long tokens", long_tokens)
  timed("long uses", long_uses)
}
