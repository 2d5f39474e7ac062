// Compares how hyphenated tokens are read with a model that tries every run of their parts.

import abbreviations { Corpus, Use }
import random
import ../helpers { pick }

const ordinary_words: List<Text> = ["anti", "Ang", "seq", "pre", "to", "co", "über", "dependent"]
const other_parts: List<Text> = ["II", "RNA", "Hb", "Hsp90", "hs", "2"]

fn is_ordinary(part: Text) -> Bool { ordinary_words.has(part) }

// A run of a token's parts, and whether all the others are ordinary words.
type Run { form: Text, start: Int, is_exposed: Bool }

// Returns the runs that could be defined.
fn runs_of(parts: [Text]) -> List<Run> {
  var runs = List<Run>()
  for start in 0..parts.size {
    for end in start + 1..=parts.size {
      form = parts[start..end].join("")
      if not (2 <= form.char_count() <= 12) or form == "to" or form.starts_with("2") { continue }
      is_exposed = (parts[..start] + parts[end..]).all(part => is_ordinary(part))
      runs.push(Run { form, start, is_exposed })
    }
  }

  runs
}

// Returns the first run between ordinary words that's mostly capitals.
fn evident_form(parts: [Text]) -> Text? {
  parts.split_where(part => is_ordinary(part)).map(run => run.join("")).first_where(form => {
    capitals = form.bytes.count(byte => byte is 'A'..='Z')
    form.size <= 12 and capitals >= max(2, form.bytes.count(byte => byte is 'a'..='z'))
  })
}

// The forms that are defined before the use, after it, and in another document.
type Defined { earlier: List<Text>, later: List<Text>, elsewhere: List<Text> }

// Returns the one of these forms that the token is a use of, if they're all that count.
fn choose(parts: [Text], forms: [Text]) -> Text? {
  exposed = runs_of(parts).filter(run => run.is_exposed and forms.has(run.form))
  if exposed.min_by(run => (-run.form.char_count(), run.start)) is some(run) { return run.form }
  forms.first_where(form => evident_form(parts) == form)
}

// Adds a document in which each form is followed by its expansion, and a token lies between the two
// lists. The definitions are pointed out, so that any form will do.
fn add(edit corpus: Corpus, id: Str, before: [Text], token: Str, after: [Text]) {
  var tokens = List<Text>(), positions = List<Int>()
  for at, form in before + [Text(token)] + after {
    tokens.push(form)
    if at == before.size { continue }
    positions.push(tokens.size - 1)
    tokens.push("{form} {id}")
  }

  corpus.add(id, tokens)
  for at in positions { corpus.correct(:point_out(id, at, at + 1, at + 2)) }
}

fn expect_reading(corpus: Corpus, use: Use, token: Str, parts: [Text], defined: Defined) {
  own = defined.earlier + defined.later
  anywhere = choose(parts, own + defined.elsewhere)
  expected = if choose(parts, defined.earlier) is none { anywhere } else { choose(parts, own) }

  ranked = corpus.expand(use.document, use.position)
  expect ranked.first().map(best => best.meaning.sources()[0].short_form) == expected
  expect corpus.expand_among(token, []).first().map(best => best.meaning.sources()[0].short_form)
    == anywhere

  listed = corpus.glossary().undefined.first_where(entry => entry.uses.has(use))?.short_form
  expect listed == if anywhere is none { evident_form(parts) } else { none }
}

fn some_of(edit rng: random.Rng, forms: [Text]) -> List<Text> {
  forms.filter(_ => rng.below(5) == 0)
}

test "a hyphenated token is a use of the form that the model chooses, and is then not undefined" {
  var rng = random.new(each(1, 2))
  for _ in 0..1_500 {
    parts = List.filled_by(1 + rng.below(6), _ => {
      if rng.below(3) == 0 { pick(edit rng, other_parts) } else { pick(edit rng, ordinary_words) }
    })

    token = parts.join(pick(edit rng, ["-", "\u{2011}", "–"]))
    forms = runs_of(parts).map(run => run.form)
    var defined = Defined {
      earlier: some_of(edit rng, forms),
      later: some_of(edit rng, forms),
      elsewhere: some_of(edit rng, forms),
    }

    var corpus = Corpus()
    add(edit corpus, "mine", defined.earlier, token, defined.later)
    add(edit corpus, "other", defined.elsewhere, ".", [])
    use = Use { document: "mine", position: 2 * defined.earlier.size }
    expect_reading(corpus, use, token, parts, defined)

    rejected = some_of(edit rng, forms)
    for form in rejected { corpus.correct(:reject(form, "{form} mine")) }
    defined.earlier.retain(form => not rejected.has(form))
    defined.later.retain(form => not rejected.has(form))
    expect_reading(corpus, use, token, parts, defined)
  }
}
