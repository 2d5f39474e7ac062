# Reviews

## 2027-01-08, at a63b9ca
I called the package from a throwaway program. I tried terms from medicine, chemistry and software,
odd spaces, other alphabets, Markdown, nested and repeated definitions, other tokenizers' output,
and all five corrections. I also tried:
- 30,000 small corpora with many ties, against rankings worked out in exact fractions (bug 5).
- 40,000 random corpora, with runs pointed out and documents removed. None caused a panic.
- 217 MB of real documentation (5 seconds to add), a document with 10,000 definitions, 8,000 chained
  merges, and nine kinds of very long token. None was unduly slow.

Each case below starts with an empty corpus, and uses `tokenize`.

### Bugs, worst first
**1. A plural s after a small letter makes another short form, so a document's own definition loses.**
- Input: add a, "neutralizing antibodies (NAbs). Each NAb", and b, "natural antibody (NAb)". Expand
  token 7 of a.
- Right: "neutralizing antibodies" first, and one glossary entry with two meanings. NOTES.md says
  that a plural s doesn't change which short form a token is, and rule 3 that an earlier definition
  beats other documents.
- Seen: the only candidate is "natural antibody". The glossary has separate entries for "NAb" and
  "NAbs", and no conflict. Without b, the ranking is empty and "NAb" is listed as undefined. So is
  "HDACi" in "histone deacetylase inhibitors (HDACis). One HDACi was used."

**2. An expansion loses the plus signs at its end, so C++ becomes C.**
- Input: add "Microsoft Visual C++ (MSVC)", or "MSVC (Microsoft Visual C++)". Or add both
  "Turbo C++ (TC)" and "Turbo C (TC)".
- Right: "Microsoft Visual C++", and a conflict for TC. NOTES.md says that "C++" isn't "C".
- Seen: "Microsoft Visual C", even in that document's own ranking. Preferring or rejecting
  "Microsoft Visual C++" is accepted, and does nothing. TC has one meaning, "Turbo C", with two
  sources.

**3. Expansions that differ by a subscript are one meaning, which hides one of them.**
- Input: add a, "CO₂ emissions (CE)", and b and c, each "CO emissions (CE)". Call
  `expand_among("CE", [])`. Then reject "CO emissions".
- Right: two candidates, and "CO₂ emissions" stays after the rejection. A subscript isn't among the
  differences that NOTES.md sets aside, and rule 5 says that no meaning is hidden. With a plain
  "CO2", they're a conflict.
- Seen: one candidate, "CO emissions", with three sources. After the rejection, CE is undefined.
  "prostaglandin E₁ (PGE)" and "prostaglandin E₂ (PGE)" are one meaning too.

**4. A preference is ignored although a document has just that spelling.**
- Input: add a and b, each "Small and Medium-Sized Enterprises (SMEs)", and c, "small- and
  medium-sized enterprises (SMEs)". Prefer "small- and medium-sized enterprises" for SME.
- Right: the glossary and rankings show that spelling. The ticket asks for exactly the preferred
  spelling, and README.md says that a preference only waits "until a document has just that
  spelling".
- Seen: the preference is listed, but "Small and Medium-Sized Enterprises" is still shown. c's
  spelling is given as "small-and medium-sized enterprises". The same happens to "low- and
  middle-income countries (LMICs)", where pointing out the run doesn't help either.

**5. Rounding can give a tie to the meaning that's defined less often.**
- Input: add "Pain, fever, rash. multiple sclerosis (MS)", "Stroke. multiple sclerosis (MS)" and
  "Pain, fever, stroke. mitral stenosis (MS)". Call `expand_among("MS", tokenize("pain fever rash
  stroke"))`.
- Right: "multiple sclerosis" first. Both fit 100, and the words' votes are ⅓ + ⅓ + 1 + ⅓ against
  ⅔ + ⅔ + 0 + ⅔. README.md gives a tie to the meaning that's defined more often.
- Seen: "mitral stenosis" first, by 0.36000000000000004 to 0.36. Of the 30,000 corpora, 53 were
  ranked out of order.

### For the owner to decide
These follow from rules or limits in README.md and NOTES.md, but could hurt a user.
- **A house spelling that no document has is never shown.** With "Randomized Controlled Trials"
  twice and "randomized controlled trials" once, preferring "randomized controlled trial" is accepted
  and does nothing. The ticket says that it's shown. This is NOTES.md's first open question.
- **A document that defines a meaning ignores the preference in its own rankings,** though the ticket
  names rankings too. This is the second open question.
- **A remark in brackets can be learned as a definition, and beat the real one.** In "The hazard
  ratio (HR) was computed. Smokers had a higher risk (HR = 1.4). The HR for men", the last HR is
  "higher risk", with a score of 1.99. "ethnic groups (e.g., Hispanic adults)" defines "eg", and
  "waist circumference (cm)" defines "cm".
- **An s after a capital is always taken for a plural.** "gallium arsenide (GaAs)" is listed under
  "GaA", and "InGaAs" is undefined as "InGaA". Neither is in the text.
- **No correction can part two terms that are taken for variants.** With "news service (NS)" once and
  "new service (NS)" twice, a use gets just "new service", and rejecting that rejects both.
- **Spaces aren't kept, so the glossary can print what nobody wrote.** `The "Open Skies" treaty
  (OST)` gives `Open Skies " treaty`. See bug 4 too.
- **Emphasis and marks hide a definition.** Nothing is learned from `**magnetic resonance imaging**
  (MRI)`, `computed tomography (**CT**)` or "Java™ Virtual Machine (JVM)". Those forms are listed as
  undefined.
