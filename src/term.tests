import ./document { Document }
import ./tokens { tokenize }

fn definition(id: Str, text: Str) -> Definition { Document(id, tokenize(text)).definitions[0] }

test "removing a definition leaves no trace of it" {
  var term = Term("heartrate")
  term.add(definition("a", "heart rate (HR) at rest"))
  before = copy term
  passing = definition("b", "Heart Rate (HR) at rest and in sleep")
  term.add(passing)
  term.remove(passing)
  expect term == before
}
