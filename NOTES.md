# Notes

## Rules that must always hold
These are about the definitions that count: those that were found and not replaced, and those that I pointed out, unless I've rejected them.
1. Apart from spaces, every expansion that I'm shown is exactly my text at the place that its source names, also when it begins inside a token.
2. Every expansion contains its short form's letters, in order.
3. A definition earlier in the same document beats any amount of evidence from other documents. The first expansion for a use is word for word that of its nearest earlier definition, whatever other documents are added or removed. That's also so when the use is its plural or singular, or has ordinary words joined to it.
4. Removing a document withdraws all the evidence that it contributed, and no other.
5. No meaning is hidden from me: a ranking has every meaning that the documents give the short form.
6. Rankings, meanings and the glossary depend only on the documents and corrections now in force, whatever order they came in. A correction that's withdrawn or refused leaves no trace.
7. A very long token doesn't make adding a document slow.
8. A rejected definition shows in no ranking, meaning or glossary entry, and adds to no score or count.
9. The cost of making or withdrawing a correction doesn't grow with the documents that don't define its short form.
10. A preference never changes which definitions make up a meaning, its vocabulary, or which forms are conflicts or undefined.

## Other rules
- Digits count among a short form's letters, so "interleukin 2 (IL-2)" is learned, and "two-factor authentication (2FA)" isn't.
- The nearer of two earlier definitions wins, whatever the surrounding words say. A later definition only raises its meaning's score.
- Two definitions of one token, as in "Microsoft (MS (manuscript))", tie. Both are nearest under rule 3, and the meaning that's defined more often in the corpus goes first.
- A short form is one token of 2 to 12 characters, with at least one letter. It may have digits, "&" and "/", but no subscripts, so "NO₂" is neither a short form nor a use of "NO".
- Periods, hyphens, a plural s, the es of "OSes" and a possessive don't change which short form a token is. Case does, so "WHO" isn't "who".
- A last s is a plural after a capital or a digit that isn't the first character, in the endings "Abs" and "Ags", and in "is" after two capitals or digits, except in "Vis". That goes for a short form inside an expansion too, apart from the words "Abs" and "Ags" themselves.
- Ordinary words that are hyphenated to either end of a defined form don't hide it, and such a token is never listed as undefined. Of several defined forms, including the whole token, the one with the longest standard spelling is used, and then the first. Once my document has defined one of them at or before the use, only those that it defines count, wherever it defines them.
- A possessive on the last joined word, as in "EU-citizen's", doesn't hide a defined form either.
- A token is ranked as one short form. So "anti-TNF" is never offered the meanings of both the whole and the part, and "DNS-over-TLS" is a use of "DNS", and not of "TLS". Once my document has defined "DNS", another's definition of "DNS-over-TLS" doesn't count, even in "DNS-over-TLS-based".
- "LC-MS", "MRI/CT" and "HIV-1" are forms of their own, and can be listed as undefined even if their parts are defined.
- Expansions are one meaning if they match once case, accents, spacing, punctuation, possessives, "&" for "and", and the endings that are guessed to be plurals are set aside. A plus sign isn't punctuation, so "C++" isn't "C".
- The guess at a plural goes by spelling, and before the last word it can depend on spacing and case. So some variants stay two meanings, such as "sales force" and "salesforce", or "IDs list" and "ids list". Some different terms are one, such as "news service" and "new service", or "root DNS" and "root DN".
- Round and square brackets both make definitions, as do the Penn Treebank's names for them.
- An expansion doesn't cross a bracket, or punctuation that ends a clause. It may have commas.
- An expansion that stands before its bracketed short form may begin just after a hyphen, an en dash or a slash inside a token, as in "anti-tumor necrosis factor (TNF)". It may not if the token begins with the short form's first letter or digit, ignoring case, accents and an opening quote, so "non-negative matrix factorization (NMF)" keeps its "non-".
- After "non", in any case, and a hyphen token, an expansion may begin only where it could if the three tokens were one. A hyphen token is a single hyphen or en dash.
- An expansion has no space before a period or a closing bracket, or after an opening one. A hyphen token keeps a space before a lower-case "and", "or" or "to", unless another hyphen token follows that word in the expansion.
- An expansion is judged on the text that I'd be shown. The best fit wins, and then the shorter.
- A word that gives letters to a short form has to give its initial, or the x of "ex". The first and last words have to give some.
- To be found, a definition needs a fit of 55. If the short form could be an ordinary word, as "dpi" could, it needs 100. So does a bracketed one that's directly followed by a plus, a hyphen, an en dash or a minus, even if that hyphen is left on its token.
- A bracketed short form that's directly followed by =, <, >, ≤ or ≥ takes no expansion from the words before the bracket. A token such as "<=" or "+/-" counts as its first character.
- One word may stand between an expansion and its bracket if the fit is 100, as in "Advanced Encryption Standard cipher (AES)". But a last noun that can give a letter stays in the expansion, as in "Domain Name System server (DNS)".
- An expansion can't begin with a lower-case article, "and", "or" or "of", so "state-of-the-art tool (TAT)" defines nothing. A token that's kept whole counts as one word here, so "and-inverter graph (AIG)" is learned.
- An expansion can't repeat its short form, so "GNU's Not Unix (GNU)" isn't learned.
- A form is listed as undefined only if it has two or more capitals, and no more small letters than capitals. Prose in capitals, such as "TERMS OF USE", is left out, and a list such as "AML, ALL, CML" isn't.
- A text is refused as unsplit only if it has a token such as "(MRI)," and no opening bracket that's a token of its own.
- The rules above on where an expansion may begin and end, and what it may hold, are for finding one. One that I point out only needs the letters.
- A correction takes its short form whole, as a definition does. So marking "anti-TNF" as known doesn't cover "TNF", and "tumor necrosis factor" can't be pointed out for the token "anti-TNF".
- A lower-case function word, such as "if", and a measurement, such as "10m", can't be short forms, even in a correction.
- A correction that has no effect, such as a merge of two trivial variants, is still in force and listed.
- A listed correction has its short form's standard spelling, and its expansions as I first gave them.
- Any trivial variant withdraws a correction, even one that lacks the letters to make it. A preference is the exception: only its exact spelling withdraws it.
- Rejecting a definition that I pointed out doesn't bring back what it replaced.
- A preference takes effect only while a definition that counts has exactly that spelling, spaces included. Until then it's in force and listed, and the meaning is shown as if it weren't.
- A preference takes the place of the commonest spelling. So a document that defines the meaning itself, before or after the use, still gets its own wording and fit.
