// Checks that the cost of a call doesn't grow with the number of a meaning's sources, or faster
// than a token's length.

import abbreviations { Candidate, Corpus, Correction, tokenize }
import sim

// Each one adds a source to the same meaning, and a word to its vocabulary.
fn paper(n: Int) -> List<Text> { tokenize("MS in trial t{n} is multiple sclerosis (MS).") }

test "keeping each document's answer doesn't copy all the sources before it" {
  var corpus = Corpus(), answers = List<Candidate>()
  bytes = sim.bytes_allocated(() => {
    for n in 0..1000 {
      corpus.add("{n}", paper(n))
      answers.push(corpus.expand("{n}", 0)[0])
    }
  })

  expect bytes < 100_000_000
  for n, answer in answers { expect answer.meaning.source_count() == n + 1 }
}

type Call = add | remove | expand | expand_among | meanings

fn bytes_for(call: Call, source_count: Int) -> Int {
  var corpus = Corpus()
  for n in 0..source_count { corpus.add("{n}", paper(n)) }

  var total = 0
  for n in 0..20 {
    kept = corpus.meanings("MS")[0]
    before = (kept.source_count(), kept.variants(), kept.vocabulary())
    total += sim.bytes_allocated(() => match call {
      :add => corpus.add("new {n}", paper(source_count + n))
      :remove => { _ = corpus.remove("{n}") }
      :expand => { _ = corpus.expand("{n}", 0) }
      :expand_among => { _ = corpus.expand_among("MS", paper(n)) }
      :meanings => { _ = corpus.meanings("MS") }
    })

    expect (kept.source_count(), kept.variants(), kept.vocabulary()) == before
  }

  total
}

test "with sixteen times the sources, no call takes twice the memory, though an answer is kept" {
  call = each(Call.all)
  expect bytes_for(call, 1600) < 2 * bytes_for(call, 100)
}

// The paper's "MS" is token 0, and its expansion is tokens 5..7.
const corrections: List<Correction> = [
  :reject("MS", "multiple sclerosis"),
  :merge("MS", "multiple sclerosis", "main store"),
  :mark_known("MS"),
  :point_out("0", 0, 5, 7),
  :prefer("MS", "multiple sclerosis"),
]

fn bytes_to_correct(correction: Correction, source_count: Int, user_count: Int) -> Int {
  var corpus = Corpus()
  for n in 0..source_count { corpus.add("{n}", paper(n) + tokenize("main store (MS)")) }
  for n in 0..user_count { corpus.add("user {n}", tokenize("heart rate (HR) and MS")) }
  sim.bytes_allocated(() => {
    corpus.correct(correction)
    _ = corpus.expand_among("MS", paper(0))
    expect corpus.withdraw(correction)
  })
}

test "a correction's memory grows little with its form's sources, and not with other documents" {
  correction = each(corrections)
  base = bytes_to_correct(correction, source_count: 50, user_count: 0)
  expect bytes_to_correct(correction, source_count: 50, user_count: 800) <= base

  // A definition that's pointed out goes into trees, which are deeper with more sources.
  expect bytes_to_correct(correction, source_count: 800, user_count: 0) < 2 * base
}

fn bytes_to_add(text: Str) -> Int {
  var corpus = Corpus()
  sim.bytes_allocated(() => corpus.add("a", tokenize(text)))
}

test "a long token isn't read again for each word before it" {
  rest = "x-{"as-".repeat(800)}as z (AAAAAAAAAAAA)"
  expect bytes_to_add(each("as ", "x-as ").repeat(30) + rest) < 2 * bytes_to_add(rest)
}

fn bytes_to_read(token: Str) -> Int {
  var corpus = Corpus()
  corpus.add("a", [Text(token)] + tokenize(". hemoglobin (Hb), dots per inch (dpi)"))
  sim.bytes_allocated(() => {
    _ = corpus.expand("a", 0)
    _ = corpus.glossary()
  })
}

test "with eight times the words joined to a form, reading it doesn't take sixteen times the memory" {
  word = each("to-", "anti-", "dpi-", "Abs-")
  middle = each("", "Hb-", "II-", "-", ".")
  form = each("", "Hb-", "II-")
  [short, long] = [100, 800].map(
    n => bytes_to_read("{word.repeat(n)}{form}{middle.repeat(n)}{word.repeat(n)}based")
  ) else panic("two sizes")
  expect long < 16 * short
}

// Each piece is a place to begin, which fits poorly, fits well or is refused.
test "with eight times the hyphens in a token, adding it doesn't take sixteen times the memory" {
  piece = each("t-", "to-", "the/", "to-the–", "TNF-", "\u{301}-")
  ending = each("tumor necrosis factor", "necrosis factor", "necrosis TNF factor", "t-n-f", "x")
  (before, after) = each(("x-", " (TNF)"), ("non - x-", " (TNF)"), ("TNF (", ")"))
  expect bytes_to_add("{before}{piece.repeat(800)}{ending}{after}")
    < 16 * bytes_to_add("{before}{piece.repeat(100)}{ending}{after}")
}
