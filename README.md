# abbreviations
A Stet package that finds where abbreviations are defined in a collection of texts, and ranks what
each later use may stand for. It reads "multiple sclerosis (MS)" and "MS (multiple sclerosis)",
merges trivial variants, and remembers the words around each meaning. It works in memory, and uses
no ports.

Add it with `stet add DIR text/abbreviations`, where DIR is this folder.

```stet
import text/abbreviations { Corpus, tokenize }

fn main() {
  var corpus = Corpus()
  corpus.add("clinic", tokenize("Patients with multiple sclerosis (MS) had brain lesions."))
  corpus.add("lab", tokenize("We weighed the peptides by mass spectrometry (MS)."))
  corpus.add("memo", tokenize("Run MS on this peptide for the FDA."))

  // Token 1 of the memo is "MS".
  for candidate in corpus.expand("memo", 1) {
    Console.print("{candidate.expansion}, from {candidate.meaning.sources()[0].document}")
  }

  for entry in corpus.glossary().undefined { Console.print("{entry.short_form} is undefined") }
}
```
```text
mass spectrometry, from lab
multiple sclerosis, from clinic
FDA is undefined
```
demo/main.stet is a longer example, which `stet run demo/main.stet` builds and runs.

## Correcting a glossary
Correct a mistake once, and rankings, meanings and the glossary all follow.

```stet
import text/abbreviations { Corpus, tokenize }

fn print_glossary(corpus: Corpus) {
  glossary = corpus.glossary()
  for entry in glossary.defined {
    expansions = entry.meanings.map(meaning => meaning.expansion())
    Console.print("{entry.short_form}: {expansions.join(" or ")}")
  }

  for entry in glossary.undefined { Console.print("{entry.short_form} is undefined") }
}

fn main() {
  var corpus = Corpus()
  corpus.add("grep", tokenize("NAME: grep. Patterns are roughly those of ed (RE)."))
  corpus.add("pgrep", tokenize("Finds a process ID (PID) by regular expression (RE)."))
  corpus.add("kill", tokenize("Takes a process identifier (PID)."))
  corpus.add("paper", tokenize("Abbreviations: HR, hazard ratio."))
  print_glossary(corpus)

  corpus.correct(:reject("RE", "roughly those of ed"))
  corpus.correct(:merge("PID", "process ID", "process identifier"))
  corpus.correct(:mark_known("NAME"))
  corpus.correct(:point_out("paper", 2, 4, 6))  // Token 2 stands for tokens 4 and 5.
  corpus.correct(:prefer("PID", "process identifier"))
  Console.print("\nCorrected:")
  print_glossary(corpus)
}
```
```text
PID: process ID or process identifier
RE: regular expression or roughly those of ed
HR is undefined
ID is undefined
NAME is undefined

Corrected:
HR: hazard ratio
PID: process identifier
RE: regular expression
ID is undefined
```

| Correction | What it does |
|-|-|
| `:reject(short_form, expansion)` | Its definitions stop counting, even in their own documents. No other expansion is sought in their place. |
| `:merge(short_form, one, other)` | Makes two expansions one meaning. Merges chain, even through an expansion that's rejected or in no document. Rejecting one doesn't reject the others. |
| `:mark_known(short_form)` | Leaves it off the undefined list. |
| `:point_out(id, position, start, end)` | Defines the token at `position` as the tokens in `start..end`, which leaves out `end`. That replaces what was found for the token, and can be merged or rejected. Its fit is at least 55. |
| `:prefer(short_form, spelling)` | Shows its meaning in exactly that spelling, in place of the commonest. Of several that are preferred, the commonest is shown, and a tie goes to the one that sorts first. `variants()` keeps its counts and its order. |

The first three cover trivial variants. They and preferences apply to documents that are added
later, and stay when documents are removed. A definition that's pointed out goes for good with its
document.

A preference has two limits, since expansions are always quoted:
- It takes effect only while it's one of the meaning's `variants()`. Preferring "tumour necrosis factor" does nothing until a document has just that spelling, and it takes a merge to make that one meaning with "tumor necrosis factor".
- A document that defines the meaning itself still gets its own words as a candidate's `expansion`. The preferred spelling is then `candidate.meaning.expansion()`.

A correction is refused if its short form can't be one, or an expansion lacks the form's letters in
order. Pointing out is also refused if the document or the tokens don't exist, the run is empty or
includes the short form, more than 20 tokens lie between them, or another run is already pointed out
for that token.

Making a correction twice is the same as making it once, even by trivial variants or with a merge
the other way round. But a preference's spelling is exact, so "heart rate" and "Heart Rate" are two.
A `Correction` is a plain value, so you can save the list in a type of your own, such as
`data Saved is Json { corrections: List<Correction> }`. To get the same answers from another corpus,
add the same documents, and then make the corrections in any order.

## Calls
| Call | What it does |
|-|-|
| `tokenize(text)` | Splits text into words and punctuation. Any tokenizer will do, if it makes each bracket a token and keeps each short form whole. |
| `corpus.add(id, tokens)` | Learns a document's definitions. It fails, and changes nothing, if the id is taken or a token such as "(MRI)," shows that the text was split only at spaces. |
| `corpus.remove(id)` | Forgets a document, its evidence and what was pointed out in it. Returns false if there was none. |
| `corpus.expand(id, position)` | Returns `Candidate`s for the token at that position, best first. It fails if there's no such document or token. |
| `corpus.expand_among(short_form, tokens)` | The same, for a use outside the corpus, among these surrounding tokens. It learns nothing from them. |
| `corpus.meanings(short_form)` | Returns its `Meaning`s, the most often defined first. |
| `corpus.glossary()` | Returns the `defined` forms, their `conflicts()`, and the `undefined` forms with their uses. |
| `corpus.tokens(id)` | Returns a document's tokens, for quoting a source. |
| `corpus.correct(correction)` | Puts a correction in force. A refusal fails with a `CorrectionError` that says why, and changes nothing. |
| `corpus.withdraw(correction)` | Withdraws it, and returns false if it wasn't in force. Withdrawing a merge separates only what no other merges join. |
| `corpus.corrections()` | Returns the corrections in force. |

- A **Candidate** has an `expansion`, its `meaning`, a `score`, and the reasons for that score: `fit`, `context_match` and the `nearest` definition in the same document. If there is one, before or after the use, the `expansion` and `fit` are that definition's. Otherwise they're those of the meaning's `expansion()`.
- A **Meaning** has its preferred or else its commonest spelling as `expansion()`, all its `variants()`, the `vocabulary()` around it, and its `sources()`.
- A source is a **Definition**, which has a `document`, the short form's `position`, and the expansion's tokens as `start..end`. Positions count tokens from 0. The expansion begins `start_offset` bytes into token `start`. That's 0 unless it's joined to the word before it: in "anti-tumor necrosis factor (TNF)", `tokens[source.start][source.start_offset..]` is "tumor".

## Which short form a token is
A token is a use of the first of these *readings* that has a definition:
1. The whole token.
2. What's left without ordinary words that are hyphenated to either end, the longest first, and then the leftmost. So "Ang-II-induced" can be "Ang-II" or else "II", and "Hb-based" can be "Hb".
3. The first form in it that's mostly capitals, such as the "DNS" of "DNS-over-TLS".

But once its document has defined one of them, only those that the document defines count.

## How a use is ranked
Meanings that the same document defines at or before the use come first, the nearest on top, and
score from 1 to 2. The others follow, by a score from 0 to 1 that isn't a probability:

| Weight | Evidence |
|-|-|
| 0.4 | How regularly the words within 20 tokens of the use surround this meaning's definitions, compared with its rivals' |
| 0.4 | How near a later definition in the same document is. One that's 500 tokens on counts half |
| 0.2 | Letter fit, which is 100 for plain initials, and less for inner letters and skipped words |

A tie goes to the meaning that's defined more often.

## Limits
- Finding definitions is a heuristic. Letters can line up by chance, and a definition without brackets isn't seen unless you point it out.
- Any alphabet with capitals works, but plurals and function words are only known for English.
- Plurals are guessed from spelling. Irregular ones, such as "analyses", aren't merged, and "sales force" and "salesforce" stay two meanings. "news service" and "new service" become one, though a document that defines either is shown its own words.
- After a small letter, a short form's last s is a plural only in "Abs" and "Ags", and in "is" after two capitals or digits, except in "Vis". So "NAbs" is "NAb" and "SGLT2is" is "SGLT2i", while "DBus" and "MLOps" stay whole. But "Tregs" isn't matched with "Treg", and "Abs" for absorbance is filed under "Ab".
- An ordinary word is told by its spelling. It has three or more characters, of which all but the first are small letters, or it's a common one of two, such as "to" or "co". So "LC-MS-based" isn't a use of "MS", and a word with a soft hyphen hides the form that it's joined to. And "Ang" and "seq" pass for words, so "RNA-seq-based" is a use of "RNA" in a document that has defined only that.
- If a document defines "RNA" before "RNA-seq-based", and "RNA-seq" only after it, the token is a use of "RNA-seq". That form has no earlier definition, so another document's meaning of it can come first.
- An extra noun before the bracket stays in the expansion if it can give a letter, as in "Domain Name System server (DNS)".
- A sign isn't part of a short form, so "ER+" and "ER-" are both uses of "ER". In brackets, a form that's directly followed by +, a hyphen, an en dash or − needs a fit of 100. So "estrogen receptor-negative (ER-)" defines nothing, and "lymph node negative (LN-)" gives "lymph node". But "hemoglobin (Hb - see below)" is missed, and "ER- (estrogen receptor-negative)", where the form isn't in the brackets, defines ER.
- A bracketed short form that's directly followed by =, <, >, ≤ or ≥ takes no expansion from the words before the bracket. So "a higher risk (HR = 1.4)" defines nothing, but nor does "odds ratio (OR > 2)", unless you point it out. A value after a comma or a colon isn't noticed, so "a higher risk (HR: 1.4)" does define HR.
- If your tokenizer splits at hyphens, "non - negative matrix factorization (NMF)" keeps its "non", as it does unsplit. No other prefix is known, so "un - used memory (UM)" gives "used memory". And split or not, "non" is only kept for a form that begins with N, so "non-Hodgkin lymphoma (HL)" gives "Hodgkin lymphoma".
- Tokens don't say where the spaces were, so an expansion's are put back by rule. There's none before a period, or just inside a round or square bracket. So "poly(ethylene glycol)" gains one before its bracket, and "Microsoft .NET" becomes "Microsoft. NET".
- A hyphen that's a token of its own has a space after it only before a lower-case "and", "or" or "to" that no other hyphen follows. That's right for "small- and medium-sized" and "peer-to-peer". But "pre- and/or post-" and "SMALL- AND MEDIUM-SIZED" lose their space, and a "how-to" that was split at its hyphen gains one.
- A text that's split only at spaces may be accepted, and lose definitions. A token such as "(MRI)," gives it away, but "[HR]" and "(magnetic" don't.
- A token inside the brackets of "SHORT (expansion)" is read again for each lead-in word before it and each comma after it. That's about 200 times at worst, which took 4.5 seconds for a token of 240 KB.
- A lone word in capitals, such as the heading "NOTES", can't be told from a short form, and is listed as undefined unless you mark it as known.

In one run, 84 MB of manual pages took 3.4 seconds to tokenize and add, and 1 GB. A long token takes
time in step with its length: 30 ms for one with 80,000 hyphens before "(TNF)", and 10 to 60 ms to
rank one of 80,000 ordinary words, since each short run of them is looked up. For each meaning,
ranking takes time for its spellings and for each definition in the use's own document, but not for
each source. An answer stays as it was when the corpus changes, and is cheap to keep.

Making or withdrawing a correction reads no document, except the one that you point into.
Withdrawing a merge works out its short form's other merges again.

## What's proved
These hold for every call that returns, whatever corrections are in force. They use these terms:
- A *definition* was found or pointed out in a document that's in the corpus now, and is neither replaced nor rejected.
- A token's *standard spelling* is the short form that it's filed under, such as "MRI" for "MRIs" or "M.R.I.".
- An *evident* short form is mostly capitals, such as "mRNA", or the "MRI" in "MRI-guided".

The rules:
- **Expansions are quoted.** Every expansion or variant that you're shown is that of one of its sources. Apart from spaces, it's exactly the text that the source names. The source's short form is the standard spelling of the token at its `position`.
- **They have the letters.** A defined short form has at least one letter or digit, and each of its expansions contains them all in order.
- **Earlier definitions win.** If a document defines a short form at or before a use, the first candidate is the nearest such definition, word for word. If one token has two definitions, it may be either. The other meanings that the document has defined by then come next, nearest first.
- **A document is shown its own words.** If the use's document defines a candidate's meaning anywhere, the candidate names one of those definitions as `nearest`, and has its wording and fit.
- **Uses follow the documents.** A token is a use of the first of its readings that has a definition. But once its document has defined one of them, it's a use of the first that the document defines, whatever other documents say. The readings begin with its standard spelling, and include any evident short form that's found in it. What the others are, and their order, is only tested.
- **Nothing is hidden.** The sources in a ranking, a list of meanings or a glossary entry are all the definitions of its short form, and no others.
- **The glossary agrees with the documents.** It lists each form that has a definition once, and no other as defined. A form is a conflict just if two of its definitions are neither variants nor joined by merges.
- **The undefined list is exact.** It has just the uses of evident short forms in tokens that have no defined reading. It leaves out forms that are marked as known, prose in capitals, brackets and punctuation.
- **Removal is exact.** Removing a document withdraws all its definitions and no others. The counts in a meaning's `variants()` and `vocabulary()` are always those of its remaining definitions.
- **A rejection hides what it names.** It hides the short form's definitions that have that expansion or a variant of it, and no others.
- **Merges chain.** In a list of meanings or a glossary entry, two definitions share a meaning just if they're variants, or a chain of merges joins them. For a ranking, that's only tested.
- **A run that's pointed out replaces what was found.** Its token has that run as a definition, and no other. Withdrawing it brings back just what was found.
- **A preferred spelling is shown if it's one of the meaning's `variants()`.** The meaning's `expansion()` is then the commonest such spelling, or the one that sorts first on a tie. A candidate has that spelling and its fit, unless the use's document defines the meaning itself.
- **A correction changes only itself.** It's refused just for the reasons under "Correcting a glossary", and then nothing changes. Making or withdrawing one leaves the others as they were, and withdrawing says whether it was in force. Adding a document changes none, and removing one ends just those pointed out in it.

The rules rely on these steps, which are only tested. The bugs in REVIEWS.md that are still open are 2, 3, 5, 7, 9 and part of 10, and all but 5 are in these steps.
- **Finding definitions, and where each begins and ends.** One can be missed, made up from a remark, or quoted without its ending.
- **Which tokens are the same short form.** It's only proved that a token of just A to Z and digits is its own standard spelling. If a plural isn't matched with its singular, an earlier definition of one doesn't count for the other.
- **Which expansions are variants.** If two are taken for variants by mistake, no conflict is listed, a document that defines neither is shown just one, and rejecting either hides both.
- **Where an expansion's spaces go.** They're put back between its tokens by rule, and may not be where the document had them. A preference has to match that spelling, and not the document's.
- **Recognizing** possible and evident short forms, the ordinary words that are joined to them, brackets, punctuation and prose in capitals.
- **Picking out letters,** and ignoring their case and accents, if the short form or the expansion isn't all ASCII.

Two things are checked on every call, and the proofs rely on that. A phrase that lacks the letters
is passed over or refused before it's scored. Asking a meaning for its expansion panics if it has
none.

## What's only tested
- **Against a model, on generated documents and corrections that come and go at random** (tests/models/scores_and_corrections.tests): the scores and their reasons, which later definition is nearest, which spelling is commonest if none is preferred, the 20-token reach, the order of the candidates that aren't defined earlier, the order of the other lists, the list of corrections, and that answers don't depend on the order of additions, removals, corrections and withdrawals. Those documents have two short forms, with up to eight meanings each.
- **Against a model that tries every run of a token's parts** (tests/models/readings.tests): which forms a hyphenated token can be a use of, and that the longest and then the leftmost is taken.
- **Against a slow search, on small phrases:** the letter fit, where an expansion begins, including inside a token, and what a form with a sign takes.
- **By counting allocations:** that keeping an answer doesn't make later calls copy its sources, that a correction costs no more among documents that don't define its short form, and that the work on a token grows only in step with its length. test/large.stet also times adding and ranking tokens with 80,000 hyphens, corrections among 20,000 documents, and a ranking with 20,000 preferences.
- **By examples and generated inputs:** which definitions are found, which endings are plurals, where spaces go, which variants merge, the least fit of 55, the reason that a refusal gives, saving corrections, tokenizing, and that no input causes a panic.
