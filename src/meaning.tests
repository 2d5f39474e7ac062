import ./document { Document }
import ./tokens { tokenize }

fn definition(id: Str, text: Str) -> Definition { Document(id, tokenize(text)).definitions[0] }

test "a meaning gathers its definitions' spellings and surrounding words" {
  var meaning = Meaning("heartrate")
  meaning.add(definition("c", "Heart Rates (HR) at rest"))
  meaning.add(definition("b", "heart rate (HR) at rest"))
  expect meaning.expansion() == "Heart Rates"

  meaning.add(definition("a", "heart rate (HR) in sleep"))
  expect meaning.expansion() == "heart rate"
  expect meaning.variants() == [("heart rate", 2), ("Heart Rates", 1)]
  expect meaning.vocabulary() == [("heart", 3), ("rate", 3), ("rest", 2), ("sleep", 1)]
  expect meaning.sources().map(source => source.document) == ["a", "b", "c"]
  expect meaning.source_count() == 3
}

test "removing a definition leaves no trace of it" {
  var meaning = Meaning("heartrate")
  meaning.add(definition("a", "heart rate (HR) at rest"))
  before = copy meaning
  passing = definition("b", "Heart Rate (HR) at rest and in sleep")
  meaning.add(passing)
  meaning.remove(passing)
  expect meaning == before
}
