# Reviews

## 2027-01-08, at a63b9ca
I called the package from a throwaway program. I tried terms from medicine, chemistry and software,
odd spaces, other alphabets, Markdown, nested and repeated definitions, other tokenizers' output,
and all five corrections. I also tried:
- 30,000 small corpora with many ties, against rankings worked out in exact fractions (bug 5).
- 40,000 random corpora, with runs pointed out and documents removed. None caused a panic.
- 217 MB of real documentation (5 seconds to add), a document with 10,000 definitions, 8,000 chained
  merges, and nine kinds of very long token. None was unduly slow.

Each case below starts with an empty corpus, and uses `tokenize`.

### Bugs, worst first
**1. A plural s after a small letter makes another short form, so a document's own definition loses.**
- Input: add a, "neutralizing antibodies (NAbs). Each NAb", and b, "natural antibody (NAb)". Expand
  token 7 of a.
- Right: "neutralizing antibodies" first, and one glossary entry with two meanings. NOTES.md says
  that a plural s doesn't change which short form a token is, and rule 3 that an earlier definition
  beats other documents.
- Seen: the only candidate is "natural antibody". The glossary has separate entries for "NAb" and
  "NAbs", and no conflict. Without b, the ranking is empty and "NAb" is listed as undefined. So is
  "HDACi" in "histone deacetylase inhibitors (HDACis). One HDACi was used."

**2. An expansion loses the plus signs at its end, so C++ becomes C.**
- Input: add "Microsoft Visual C++ (MSVC)", or "MSVC (Microsoft Visual C++)". Or add both
  "Turbo C++ (TC)" and "Turbo C (TC)".
- Right: "Microsoft Visual C++", and a conflict for TC. NOTES.md says that "C++" isn't "C".
- Seen: "Microsoft Visual C", even in that document's own ranking. Preferring or rejecting
  "Microsoft Visual C++" is accepted, and does nothing. TC has one meaning, "Turbo C", with two
  sources.

**3. Expansions that differ by a subscript are one meaning, which hides one of them.**
- Input: add a, "CO₂ emissions (CE)", and b and c, each "CO emissions (CE)". Call
  `expand_among("CE", [])`. Then reject "CO emissions".
- Right: two candidates, and "CO₂ emissions" stays after the rejection. A subscript isn't among the
  differences that NOTES.md sets aside, and rule 5 says that no meaning is hidden. With a plain
  "CO2", they're a conflict.
- Seen: one candidate, "CO emissions", with three sources. After the rejection, CE is undefined.
  "prostaglandin E₁ (PGE)" and "prostaglandin E₂ (PGE)" are one meaning too.

**4. A preference is ignored although a document has just that spelling.**
- Input: add a and b, each "Small and Medium-Sized Enterprises (SMEs)", and c, "small- and
  medium-sized enterprises (SMEs)". Prefer "small- and medium-sized enterprises" for SME.
- Right: the glossary and rankings show that spelling. The ticket asks for exactly the preferred
  spelling, and README.md says that a preference only waits "until a document has just that
  spelling".
- Seen: the preference is listed, but "Small and Medium-Sized Enterprises" is still shown. c's
  spelling is given as "small-and medium-sized enterprises". The same happens to "low- and
  middle-income countries (LMICs)", where pointing out the run doesn't help either.

**5. Rounding can give a tie to the meaning that's defined less often.**
- Input: add "Pain, fever, rash. multiple sclerosis (MS)", "Stroke. multiple sclerosis (MS)" and
  "Pain, fever, stroke. mitral stenosis (MS)". Call `expand_among("MS", tokenize("pain fever rash
  stroke"))`.
- Right: "multiple sclerosis" first. Both fit 100, and the words' votes are ⅓ + ⅓ + 1 + ⅓ against
  ⅔ + ⅔ + 0 + ⅔. README.md gives a tie to the meaning that's defined more often.
- Seen: "mitral stenosis" first, by 0.36000000000000004 to 0.36. Of the 30,000 corpora, 53 were
  ranked out of order.

### For the owner to decide
These follow from rules or limits in README.md and NOTES.md, but could hurt a user.
- **A house spelling that no document has is never shown.** With "Randomized Controlled Trials"
  twice and "randomized controlled trials" once, preferring "randomized controlled trial" is accepted
  and does nothing. The ticket says that it's shown. This is NOTES.md's first open question.
- **A document that defines a meaning ignores the preference in its own rankings,** though the ticket
  names rankings too. This is the second open question.
- **A remark in brackets can be learned as a definition, and beat the real one.** In "The hazard
  ratio (HR) was computed. Smokers had a higher risk (HR = 1.4). The HR for men", the last HR is
  "higher risk", with a score of 1.99. "ethnic groups (e.g., Hispanic adults)" defines "eg", and
  "waist circumference (cm)" defines "cm".
- **An s after a capital is always taken for a plural.** "gallium arsenide (GaAs)" is listed under
  "GaA", and "InGaAs" is undefined as "InGaA". Neither is in the text.
- **No correction can part two terms that are taken for variants.** With "news service (NS)" once and
  "new service (NS)" twice, a use gets just "new service", and rejecting that rejects both.
- **Spaces aren't kept, so the glossary can print what nobody wrote.** `The "Open Skies" treaty
  (OST)` gives `Open Skies " treaty`. See bug 4 too.
- **Emphasis and marks hide a definition.** Nothing is learned from `**magnetic resonance imaging**
  (MRI)`, `computed tomography (**CT**)` or "Java™ Virtual Machine (JVM)". Those forms are listed as
  undefined.

## 2027-01-08, at 7302d62
The code is the same as above, so those bugs stand, and I looked elsewhere. From a throwaway program
I tried the undefined list, short forms inside longer tokens, signs, dashes, chemical names and the
vocabulary. I also tried:
- 10,000 random histories of additions, removals, corrections and withdrawals, with odd Unicode
  tokens. Each gave the same answers as a new corpus with its documents and its saved corrections,
  shuffled. None caused a panic.
- Ranking every token of a 288,000-token document with 16,000 definitions and 50 meanings of one form
  (22 seconds), pointing out 10,000 runs in one document (0.2), and withdrawing 2,000 merges of one
  form (3).
- Adding the package to another project. Both of README.md's examples print what it shows.

Each case below starts with an empty corpus, and uses `tokenize`.

### Bugs, worst first
They're numbered on from the last review's.

**6. A sign after a bracketed short form is ignored, so a use is given its opposite.**
- Input: add "Tumors were estrogen receptor-positive (ER+) or estrogen receptor-negative (ER-). ER+
  tumors did better.", and expand token 16, the last ER. Or add "The estrogen receptor (ER) is absent
  in estrogen receptor-negative (ER-) tumors. The ER binds DNA.", and expand token 18.
- Right: in the first, "estrogen receptor-positive", or else no candidate, since by NOTES.md "ER+"
  can't be a short form. In the second, "estrogen receptor". Neither text says that ER or ER+ is
  "estrogen receptor-negative".
- Seen: "estrogen receptor-negative" is first in both, with a score of 1.99. The glossary gives
  plain ER the meanings with "-positive" and "-negative", as a conflict.

**7. An ordinary "A" or "I" beside two short forms keeps them off the undefined list.**
- Input: add "A US FDA panel met.", or "We measured type I IFN, TNF and IL-6." Get the glossary.
- Right: US and FDA are undefined, and so are IFN, TNF and IL6. NOTES.md leaves out prose in capitals,
  which neither sentence is, and says that a list isn't left out.
- Seen: the first has no undefined forms, and the second has only IL6. With "The" for "A", or "II"
  for "I", all of them are listed.

**8. A hyphenated short form is cut up when a word is joined to it, so its own definition loses.**
- Input: add a, "angiotensin II (Ang-II) causes Ang-II-induced hypertension", and b, "image
  intensifier (II)". Expand token 6 of a.
- Right: "angiotensin II". NOTES.md says that "MRI-guided" is a use of "MRI", and rule 3 that an
  earlier definition beats other documents. "Ang-II" is mostly capitals, as README.md asks of a form
  inside a token.
- Seen: the only candidate is "image intensifier". Without b, the ranking is empty, and the token is
  listed as a use of an undefined "II". Likewise, after "RNA sequencing (RNA-seq)", "RNA-seq-based"
  gets only another document's "ribonucleic acid".

**9. An expansion crosses a dash that's typed as "--", or as an en dash between spaces.**
- Input: add "The results were clear -- cholangiocarcinoma (CCA) is rare."
- Right: "cholangiocarcinoma", as it is with "—". NOTES.md says that an expansion doesn't cross
  punctuation that ends a clause, and another tokenizer's "--" token does stop one.
- Seen: "clear--cholangiocarcinoma", which conflicts with another document's right definition. With
  " – " it's "clear–cholangiocarcinoma". And "MRI (magnetic resonance imaging -- a scan)" defines
  nothing, though it does with "—".

**10. A use is missed if the word that's joined to it has a possessive or a separate accent.**
- Input: add "the European Union (EU). An EU-citizen's rights, an EU-citizen". Expand token 8.
- Right: "European Union", as token 12 gets. NOTES.md says that a possessive doesn't change which
  short form a token is.
- Seen: no candidates, and nothing is listed as undefined. The same happens to "EU-Länder" if its ä
  is typed as a and U+0308, and to "MRI-guided" with a soft hyphen in "guided".

### For the owner to decide
These follow from rules or limits in README.md and NOTES.md, but could hurt a user.
- **A word before the term is taken in if it has the same initial.** "Patients were examined by
  electroencephalography (EEG)" gives "examined by electroencephalography", which fits 84 to the real
  term's 67, and conflicts with it. "pipes of polypropylene (PP)" and "presence of polyphenol
  oxidase (PPO)" are learned whole too, at a fit of 100.
- **A defined form that isn't mostly capitals is never seen inside a token.** After "heat shock
  protein 90 (Hsp90)", "Hsp90-dependent" has no candidates. Nor has "Hb-based" after "hemoglobin (Hb)".
- **A chemical name loses its numbers.** "1,2-dichloroethane (DCE)" and "1,1-dichloroethane (DCE)" are
  one meaning, "dichloroethane", with no conflict. "1,2-dichloroethane (1,2-DCE)" defines nothing, and
  "2DCE" is listed as undefined.
- **A second short form in the brackets is taken for a remark.** "left and right ventricles (LV, RV)"
  defines LV as all four words, and leaves RV undefined.
- **Nothing is learned if a word is joined to both sides.** "lipopolysaccharide-induced (LPS-induced)"
  and "tumor necrosis factor-alpha (TNF-alpha)" leave LPS and TNF undefined.
- **The guess at plurals changes the surrounding words too.** `vocabulary()` has "aid" for "AIDS",
  "http" for "HTTPS" and "texa" for "Texas". So "AIDS" near a use votes as much for a meaning that was
  defined near "aid" as for one near "AIDS".
