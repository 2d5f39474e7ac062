# abbreviations
A Stet package that finds where abbreviations are defined in a collection of texts, and ranks what
each later use may stand for. It reads "multiple sclerosis (MS)" and "MS (multiple sclerosis)",
merges trivial variants, and remembers the words around each meaning. It works in memory, and uses
no ports.

Add it with `stet add DIR text/abbreviations`, where DIR is this folder.

```stet
import text/abbreviations { Corpus, tokenize }

fn main() {
  var corpus = Corpus()
  corpus.add("clinic", tokenize("Patients with multiple sclerosis (MS) had brain lesions."))
  corpus.add("lab", tokenize("We weighed the peptides by mass spectrometry (MS)."))
  corpus.add("memo", tokenize("Run MS on this peptide for the FDA."))

  // Token 1 of the memo is "MS".
  for candidate in corpus.expand("memo", 1) {
    Console.print("{candidate.expansion}, from {candidate.meaning.sources()[0].document}")
  }

  for entry in corpus.glossary().undefined { Console.print("{entry.short_form} is undefined") }
}
```
```text
mass spectrometry, from lab
multiple sclerosis, from clinic
FDA is undefined
```
demo/main.stet is a longer example, which `stet run demo/main.stet` builds and runs.

## Calls
| Call | What it does |
|-|-|
| `tokenize(text)` | Splits text into words and punctuation. Any tokenizer will do, if it makes each bracket a token and keeps each short form whole. |
| `corpus.add(id, tokens)` | Learns a document's definitions. It fails, and changes nothing, if the id is taken or the text was plainly split only at spaces. |
| `corpus.remove(id)` | Forgets a document and its evidence. Returns false if there was none. |
| `corpus.expand(id, position)` | Returns `Candidate`s for the token at that position, best first. It fails if there's no such document or token. |
| `corpus.expand_among(short_form, tokens)` | The same, for a use outside the corpus, among these surrounding tokens. It learns nothing from them. |
| `corpus.meanings(short_form)` | Returns its `Meaning`s, the most often defined first. |
| `corpus.glossary()` | Returns the `defined` forms, their `conflicts()`, and the `undefined` forms with their uses. |
| `corpus.tokens(id)` | Returns a document's tokens, for quoting a source. |

- A **Candidate** has an `expansion`, its `meaning`, a `score`, and the reasons for that score: `fit`, `context_match` and the `nearest` definition in the same document.
- A **Meaning** has its commonest spelling as `expansion()`, all its `variants()`, the `vocabulary()` around it, and its `sources()`.
- A source is a **Definition**, which has a `document`, the short form's `position`, and the expansion's tokens as `start..end`. Positions count tokens from 0.

## How a use is ranked
Meanings that the same document defines at or before the use come first, the nearest on top, and
score from 1 to 2. The others follow, by a score from 0 to 1 that isn't a probability:

| Weight | Evidence |
|-|-|
| 0.4 | How regularly the words within 20 tokens of the use surround this meaning's definitions, compared with its rivals' |
| 0.4 | How near a later definition in the same document is. One that's 500 tokens on counts half |
| 0.2 | Letter fit, which is 100 for plain initials, and less for inner letters and skipped words |

A tie goes to the meaning that's defined more often.

## Limits
- Finding definitions is a heuristic. Letters can line up by chance, and a definition without brackets isn't seen.
- Any alphabet with capitals works, but plurals and function words are only known for English.
- A lone word in capitals, such as the heading "NOTES", can't be told from a short form, and is listed as undefined.

In one run, 17 million tokens of manual pages took 2 seconds to tokenize and add, and under 1 GB.
Ranking takes time for each meaning and each definition in the use's own document, but not for each
source.

## What's proved
These hold for every call that returns.
- Every expansion in a ranking is that of one of its sources, and every source is in a document that's in the corpus now. Apart from spaces, the expansion is exactly the tokens at the place that the source names.
- Every expansion contains its short form's letters in order. Picking out a text's letters, and ignoring their case and accents, is only tested.
- If a short form's definition was found at or before a use in the same document, the first candidate is the meaning of the nearest such definition. Deciding which short form a token is a use of is only tested.
- A ranking cites all the definitions of its short form that were found, and no others.
- Removing a document withdraws all its definitions and no others. A meaning's counts of spellings and of surrounding words are always those of its remaining definitions.

## What's only tested
Which definitions are found, their fit, which variants merge, the scores, the order after the first
candidate, the glossary, tokenizing, that answers don't depend on the order of additions and
removals, and that no input causes a panic.
