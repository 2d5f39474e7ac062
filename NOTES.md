# Notes

## Rules that must always hold
These are about the definitions that count: those that were found and not replaced, and those that I pointed out, unless I've rejected them. Which short form a token is, and which expansions are one meaning, are guesses with the limits that README.md gives.
1. Apart from spaces, every expansion that I'm shown is exactly my text at the place that its source names, also when it begins inside a token.
2. Every expansion contains its short form's letters, in order.
3. A definition of a use's short form earlier in the same document beats any amount of evidence from other documents. The first expansion is word for word that of the nearest one, whatever other documents are added or removed. That's also so when the use is its plural or singular, or has ordinary words joined to it.
4. Removing a document withdraws all the evidence that it contributed, and no other.
5. No meaning is hidden from me: a ranking has every meaning that the documents give the short form.
6. Rankings, meanings and the glossary depend only on the documents and corrections now in force, whatever order they came in. A correction that's withdrawn or refused leaves no trace.
7. The time to add a very long token grows only in step with its length.
8. A rejected definition shows in no ranking, meaning or glossary entry, and adds to no score or count.
9. The cost of making or withdrawing a correction doesn't grow with the documents that don't define its short form.
10. A preference never changes which definitions make up a meaning, its variants, its vocabulary, or which forms are conflicts or undefined.

## Other rules

### Short forms
- A short form is one token of 2 to 12 characters, with at least one letter. It may have digits, "&" and "/", but no subscripts, so "NO₂" is neither a short form nor a use of "NO". A lower-case function word, such as "if", and a measurement, such as "10m", can't be one.
- A last s is a plural after a capital or a digit that isn't the first character, in the endings "Abs" and "Ags", and in "is" after two capitals or digits, except in "Vis". So is the es of "OSes". That goes for a short form inside an expansion too, apart from the words "Abs" and "Ags" themselves.
- A word that's joined to a form is ordinary if it has three or more characters, of which all but the first are small letters, or is a common one of two, such as "to" or "co". The last may have a possessive, as in "EU-citizen's".
- Capitals are prose if three or more words run together with a function word among them, as in "TERMS OF USE". A list such as "AML, ALL, CML" isn't.

### Finding a definition
- Round and square brackets both make definitions, as do the Penn Treebank's names for them. A text that has an opening one as a token of its own is never refused as unsplit.
- An expansion is judged on the text that I'd be shown, and needs a fit of 55. The best fit wins, and then the shorter.
- A word that gives letters to a short form has to give its initial, or the x of "ex". The first and last words have to give some.
- An expansion may have commas, but doesn't cross a bracket, or a mark such as a period, a colon, a semicolon or an em dash.
- An expansion can't repeat its short form, so "GNU's Not Unix (GNU)" isn't learned.
- An expansion can't begin with a lower-case article, "and", "or" or "of". A token that's kept whole counts as one word here, so "and-inverter graph (AIG)" is learned.
- Before its bracketed short form, an expansion may begin just after a hyphen, an en dash or a slash inside a token. It may not if the token begins with the form's first letter or digit, ignoring case, accents and an opening quote, so "non-negative matrix factorization (NMF)" keeps its "non-". Splitting at the hyphen or en dash after "non", in any case, adds no place to begin.
- One word may stand between an expansion and its bracket if the fit is 100, as in "Advanced Encryption Standard cipher (AES)".
- Directly after a bracketed short form, =, <, >, ≤ and ≥ are comparisons. A plus, a hyphen, an en dash and a minus are signs, even if the hyphen is left on the form's token. A token such as "<=" or "+/-" counts as its first character.

### Expansions and answers
- Expansions are trivial variants if they match once case, accents, spacing, punctuation, subscripts, possessives, "&" for "and", and the endings that are guessed to be plurals are set aside. Before the last word, that guess can depend on spacing and case. A plus sign that's kept in an expansion counts, so "C++ compiler" isn't "C compiler".
- An expansion has no space before a period or a closing bracket, or after an opening one. A hyphen token keeps a space only before a lower-case "and", "or" or "to", unless another hyphen token follows that word in the expansion.
- An answer stays as it was when the corpus changes, and is cheap to keep.

### Corrections
- None of the rules for finding a definition apply to one that I point out. It can be merged or rejected, and rejecting it doesn't bring back what it replaced.
- A correction takes its short form whole, as a definition does. So marking "anti-TNF" as known doesn't cover "TNF", and "tumor necrosis factor" can't be pointed out for the token "anti-TNF".
- Corrections that differ only by trivial variants, or by the order of a merge, are the same one. Making it again does nothing, and any variant withdraws it, even one that lacks the letters. But a preference's spelling is exact.
- A correction is in force and listed even while it has no effect. It's listed with its short form's standard spelling, and its expansions as I first gave them.
- Merges chain even through an expansion that's rejected or in no document. Withdrawing one separates only what no others join.
- Making or withdrawing a correction reads no document, except the one that I point into.
