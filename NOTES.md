# Notes

## Open questions
- Do digits count among a short form's "letters"? Here they do, so "interleukin 2 (IL-2)" is learned, and "two-factor authentication (2FA)" isn't.
- If a document defines a short form twice before a use, which definition wins? Here the nearer one does, whatever the surrounding words say.
- Does a definition later in the same document count? Here it raises that meaning's score, but other evidence can outweigh it.

## Rules that must always hold
1. Every expansion that I'm shown is in a text that I supplied, at the place that its source names.
2. Every expansion contains its short form's letters, in order.
3. A definition earlier in the same document beats any amount of evidence from other documents.
4. Removing a document withdraws all the evidence that it contributed, and no other.
5. No meaning is hidden from me: a ranking has every meaning that the documents give the short form.
6. The same documents give the same answers, in whatever order they were added.
