import ./document { Document }
import ./tokens { tokenize }

// Each text has one definition, and they're all variants of each other.
fn term_of(texts: [(Str, Str)]) -> Frozen<Term> {
  sources = texts.map(((id, text)) => Document(id, tokenize(text)).definitions[0])
  var gathered = Term(sources[0].variant_key)
  for source in sources { gathered.add(source) }
  Frozen.of(gathered)
}

test "a meaning gathers its definitions' spellings and surrounding words" {
  texts = [
    ("c", "Heart Rates (HR) at rest"),
    ("b", "heart rate (HR) at rest"),
    ("a", "heart rate (HR) in sleep"),
  ]
  expect Meaning([term_of(texts[..2])]).expansion() == "Heart Rates"

  meaning = Meaning([term_of(texts)])
  expect meaning.expansion() == "heart rate"
  expect meaning.variants() == [("heart rate", 2), ("Heart Rates", 1)]
  expect meaning.vocabulary() == [("heart", 3), ("rate", 3), ("rest", 2), ("sleep", 1)]
  expect meaning.sources().map(source => source.document) == ["a", "b", "c"]
  expect meaning.source_count() == 3
}

test "a meaning of two terms has the sources, spellings and words of both" {
  meaning = Meaning([
    term_of([("b", "heart rate (HR) at rest"), ("d", "Heart Rate (HR)")]),
    term_of([("a", "heartbeat rate (HR) at rest"), ("c", "heartbeat rate (HR)")]),
  ])

  expect meaning.expansion() == "heartbeat rate"
  expect meaning.variants() == [("heartbeat rate", 2), ("Heart Rate", 1), ("heart rate", 1)]
  expect meaning.vocabulary() == [("rate", 4), ("heart", 2), ("heartbeat", 2), ("rest", 2)]
  expect meaning.sources().map(source => source.document) == ["a", "b", "c", "d"]
  expect meaning.source_count() == 4 and meaning.rate_of("rest") == 0.5
}
