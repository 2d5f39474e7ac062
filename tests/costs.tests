// Checks that the cost of a call doesn't grow with the number of a meaning's sources.

import abbreviations { Candidate, Corpus, tokenize }
import sim

test "keeping each document's answer doesn't copy all the sources before it" {
  var corpus = Corpus(), answers = List<Candidate>()
  bytes = sim.bytes_allocated(() => {
    for n in 0..1000 {
      corpus.add("{n}", tokenize("MS in trial t{n} is multiple sclerosis (MS)."))
      answers.push(corpus.expand("{n}", 0)[0])
    }
  })

  expect bytes < 100_000_000
  for n, answer in answers { expect answer.meaning.source_count() == n + 1 }
}
