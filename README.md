# abbreviations
In a large set of documents, the same few letters can mean several things. This Stet package learns
from definitions such as "multiple sclerosis (MS)" and "MS (mass spectrometry)", and ranks what any
other use may stand for, with its sources. It can also list the short forms that conflict or are
never defined. It works in memory, and uses no ports.

## Getting started
In your own Stet project, run `stet add DIR text/abbreviations`, where DIR is this folder. Then save
this program as example.stet, and run `stet run example.stet`.

```stet
import text/abbreviations { Corpus, tokenize }

fn main() {
  var corpus = Corpus()
  corpus.add("clinic", tokenize("Patients with multiple sclerosis (MS) had brain lesions."))
  corpus.add("lab", tokenize("We weighed the peptides by mass spectrometry (MS)."))
  corpus.add("memo", tokenize("Run MS on this peptide for the FDA."))

  // Token 1 of the memo is "MS".
  for candidate in corpus.expand("memo", 1) {
    Console.print("{candidate.expansion}, from {candidate.meaning.sources()[0].document}")
  }

  for entry in corpus.glossary().undefined { Console.print("{entry.short_form} is undefined") }
}
```
```text
mass spectrometry, from lab
multiple sclerosis, from clinic
FDA is undefined
```
For a longer example, run `stet run demo/main.stet` in this folder.

## Calls
| Call | What it does |
|-|-|
| `tokenize(text)` | Splits text into words and punctuation. Any tokenizer will do, if it makes each bracket a token and keeps each short form whole. |
| `corpus.add(id, tokens)` | Learns a document's definitions. It fails, and changes nothing, if the id is taken or the text was evidently split only at spaces. |
| `corpus.remove(id)` | Forgets a document, and returns false if there was none. |
| `corpus.expand(id, position)` | Returns the `Candidate`s for a token, best first. It fails if there's no such document or token. Positions count from 0. |
| `corpus.expand_among(short_form, tokens)` | Does the same for a use outside the corpus, among these surrounding tokens. It learns nothing from them. |
| `corpus.meanings(short_form)` | Returns its `Meaning`s, the most often defined first. |
| `corpus.glossary()` | Returns the `defined` forms, their `conflicts()`, and the `undefined` forms with their uses. |
| `corpus.tokens(id)` | Returns a document's tokens, for quoting a source. |

A **Candidate** has an `expansion`, its `meaning`, a `score`, and the reasons for that score, which
are `fit`, `context_match` and the `nearest` definition in the same document. If it has a nearest
one, it takes that one's words and fit. Otherwise it takes those of its meaning.

A **Meaning** has an `expansion()`, which is its commonest spelling unless you prefer another. It
also has its `variants()`, the `vocabulary()` around it, and its `sources()`.

Each source is a **Definition**. It names a `document`, the short form's `position`, and the
expansion's tokens as `start..end`, which leaves out `end`. The expansion begins `start_offset` bytes
into its first token, as it does after the "anti-" of "anti-tumor necrosis factor (TNF)".

## How a use is ranked
Periods, hyphens, plurals and possessives don't change a short form, so "M.R.I." and "MRIs" both have
the *standard spelling* "MRI". Case does, so "WHO" isn't "who". A token is a use of the first of
these *readings* that has a definition:
1. The whole token comes first.
2. Next is what's left without ordinary words that are hyphenated to either end, the longest first, and then the leftmost. So "Ang-II-induced" can be "Ang-II" or else "II".
3. Last is the first form in it that's mostly capitals, such as the "DNS" of "DNS-over-TLS".

But once its document has defined one of them, only those that the document defines count.

Meanings that the same document defines at or before the use come first, the nearest on top, and
score from 1 to 2. The others follow, by a score from 0 to 1 that isn't a probability. A tie goes to
the meaning that's defined more often.

| Weight | Evidence |
|-|-|
| 0.4 | How regularly the words within 20 tokens of the use surround this meaning's definitions, compared with its rivals' |
| 0.4 | How near a later definition in the same document is, with half the weight at 500 tokens |
| 0.2 | Letter fit, which is 100 for plain initials, and less for inner letters and skipped words |

## Correcting a mistake
Make a correction once, as in `corpus.correct(:mark_known("FDA"))`, and every answer follows it.

| Correction | What it does |
|-|-|
| `:reject(short_form, expansion)` | Stops its definitions from counting, even in their own documents. Nothing is sought in their place. |
| `:merge(short_form, one, other)` | Makes two expansions one meaning. Merges chain, but rejecting one expansion doesn't reject the others. |
| `:mark_known(short_form)` | Leaves it off the undefined list. |
| `:point_out(id, position, start, end)` | Defines the token at `position` as the tokens in `start..end`, in place of what was found for it. Its fit is at least 55. |
| `:prefer(short_form, spelling)` | Shows its meaning in exactly that spelling, as long as that's one of its `variants()`. A document that defines the meaning itself still gets its own words. |

The first three cover trivial variants. What you point out goes for good with its document, and the
other corrections apply whatever documents come and go.

A correction fails with a `CorrectionError` if its short form can't be one, or an expansion lacks the
form's letters in order. Pointing out also fails if the document or the tokens don't exist, the run
is empty or includes the short form, more than 20 tokens lie between them, or another run is already
pointed out for that token.

`corpus.withdraw(correction)` undoes one, and returns false if it wasn't in force.
`corpus.corrections()` lists them, and you can save that list in a type such as
`data Saved is Json { corrections: List<Correction> }`. To get the same answers from another corpus,
add the same documents, and then make the corrections in any order.

## Limits
The package goes by spelling alone. It works in any alphabet with capitals, but only knows English
plurals and function words. These are its mistakes, with the commonest first.

### A definition is missed
- It has no brackets, or the letters fit poorly, as in "Centers for Disease Control and Prevention (CDC)".
- A form that could be an ordinary word needs a fit of 100, so "monoclonal antibody (mAb)" is neither learned nor listed as undefined.
- Emphasis marks and ™ hide one, as in `computed tomography (**CT**)` and "Java™ Virtual Machine (JVM)". So does a word that's joined to both sides, as in "lipopolysaccharide-induced (LPS-induced)".
- A bracketed form that's compared with a value defines nothing, as in "odds ratio (OR > 2)". One that's followed by a sign needs a fit of 100, so "hemoglobin (Hb - see below)" is missed.
- A text that's split only at spaces may be accepted, and lose its definitions. A token such as "(MRI)," gives it away, but "[HR]" doesn't.

### A definition is wrong
- It takes in a neighboring word that can give a letter, as in "examined by electroencephalography (EEG)" and "Domain Name System server (DNS)".
- A remark is learned because its letters line up, as in "ethnic groups (e.g., Hispanic adults)", "waist circumference (cm)" and "a higher risk (HR: 1.4)".
- A second form is taken for a remark, so "left and right ventricles (LV, RV)" gives all four words to LV.
- It loses a prefix or an ending. "non-Hodgkin lymphoma (HL)" gives "Hodgkin lymphoma", and "Microsoft Visual C++ (MSVC)" gives "Microsoft Visual C". If your tokenizer splits at hyphens, "un - used memory (UM)" gives "used memory".
- It crosses "--" or a spaced en dash, as in "clear -- cholangiocarcinoma (CCA)". Inside the brackets, a remark after such a dash can hide the definition.
- A sign isn't part of a short form, so "ER- (estrogen receptor-negative)" also defines "ER" and "ER+".

### The undefined list has too much or too little
- A lone word in capitals, such as the heading "NOTES", is listed unless you mark it as known.
- A form with fewer than two capitals, or more small letters than capitals, is never listed.
- Prose in capitals is left out, and an "A" or an "I" beside two forms looks like that. So "A US FDA panel" keeps both off the list.

### Meanings are split or joined by mistake
- "tumour" and "tumor", "analyses" and "analysis", or "sales force" and "salesforce" are two meanings until you merge them.
- Some different terms are taken for variants, such as "news service" and "new service", or "CO₂ emissions" and "CO emissions". No correction parts them, so no conflict is listed, and rejecting either hides both.
- A chemical loses its leading numbers, so "1,2-dichloroethane (DCE)" and "1,1-dichloroethane (DCE)" are one meaning, and "1,2-dichloroethane (1,2-DCE)" defines nothing.

### Something is misprinted
- Tokens don't say where the spaces were, so they're put back by rule. That gives `Open Skies " treaty`, "poly (ethylene glycol)", "Microsoft. NET" and "pre-and/or". A preference has to match the misprint.
- An s is taken for a plural, so "GaAs" is filed as "GaA", "Abs" for absorbance as "Ab", and the vocabulary has "aid" for "AIDS".

### A use is missed or ranked wrongly
- "MRI/CT", "HIV-1" and "LC-MS" are forms of their own, which can be undefined even if their parts are defined.
- Most plurals after a small letter aren't recognized, so "Tregs" isn't a use of "Treg".
- "seq" passes for an ordinary word, so "RNA-seq-based" is a use of "RNA" in a document that has defined only that. If it defines "RNA-seq" too, though only after the use, the token is a use of that. Another document's meaning can then come first.
- A word with a soft hyphen hides the form that it's joined to.
- Rounding can break a tie in favor of the meaning that's defined less often.

### It's slow or large
- Everything stays in memory. In one run, 84 MB of manual pages took 3.4 seconds to tokenize and add, and 1 GB.
- For each meaning, a ranking goes through its spellings and the definitions in the use's own document, but not through its sources.
- A token inside the brackets of "SHORT (expansion)" can be read about 200 times, which took 4.5 seconds for one of 240 KB.

## What's proved
These rules hold for every call that returns. A *definition* here is one that was found or pointed
out in a document that's in the corpus now, and is neither replaced nor rejected. The claims are on
the calls in abbreviations.stet, and rules.stet defines their terms.
- **Expansions are quoted.** Apart from spaces, each expansion or variant is exactly the text that one of its sources names. A source's short form is the standard spelling of the token at its `position`.
- **They have the letters.** Each expansion contains its short form's letters and digits, in order, and there's at least one.
- **Earlier definitions win.** If a document defines a use's short form at or before it, the first candidate is the nearest such definition, word for word, or either one on a tie. The other meanings that it has defined by then come next, nearest first.
- **A document is shown its own words** and fit for any meaning that it defines, before or after the use.
- **Uses follow the documents.** A token's form is chosen among its readings as described above. The readings begin with its standard spelling, and include the mostly capital form that's found in it.
- **Nothing is hidden.** The sources in a ranking, a list of meanings or a glossary entry are all the definitions of its short form, and no others.
- **The glossary agrees with the documents.** It lists just the forms that have a definition, once each. A form is a conflict just if two of its definitions are neither variants nor joined by merges.
- **The undefined list is exact.** It has just the uses of mostly capital forms in tokens that have no defined reading, apart from known forms, prose in capitals, brackets and punctuation.
- **Removal is exact.** Removing a document withdraws all its definitions and no others. The counts in `variants()` and `vocabulary()` are those of the definitions that remain.
- **A rejection hides what it names,** with its variants, and nothing else.
- **Merges chain.** In a list of meanings or a glossary entry, two definitions share a meaning just if they're variants, or a chain of merges joins them. For a ranking, that's only tested.
- **A run that's pointed out is its token's only definition.** Withdrawing it brings back just what was found.
- **A preferred spelling is shown** if it's one of the meaning's `variants()`. Of several, it's the commonest, or the one that sorts first on a tie. A candidate has that spelling and its fit, unless its document defines the meaning.
- **A correction changes only itself.** It's refused just for the reasons above, and then nothing changes. Making or withdrawing one leaves the others as they were, and withdrawing says whether it was in force. Adding a document changes none, and removing one ends just those pointed out in it.

The proofs rely on two things that are checked on every call. A phrase that lacks the letters is
passed over or refused, and asking a meaning for its expansion panics if it has none.

## What's only tested
The proved rules rest on guesses about spelling, which are only tested, by examples and generated
inputs. They decide how text is tokenized, which definitions are found and where each begins and
ends, which tokens are short forms and which of those are the same, which expansions are variants,
where spaces go, what's a bracket or prose in capitals, and what the letters are outside ASCII.

Slow models check the letter fit, where an expansion begins, and a token's other readings and their
order. As documents and corrections come and go at random, models also check the scores, which later
definition is nearest, which spelling is commonest, the order of every other list, the list of
corrections, and that no answer depends on the order in which things were done.

Other tests check the least fit of 55, the reasons for a refusal, saving corrections, and that odd
input causes no panic. tests/costs.tests counts allocations, and test/large.stet times large and
hostile inputs.

To check it all, run `stet prove --thorough` and `stet test --thorough --scripts`.
