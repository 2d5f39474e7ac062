// Writes documents out of generated pieces, and keeps note of what each token stands for. So a
// model can know what a document says without using any of the package's code.

import random
import ../helpers { pick }

// Two forms and a few words, so that documents often define the same things.
pub table Form | letters: Str | first: Str | other_first: Str | last: Str | other_last: Str {
  ms           | "MS"         | "main"     | "metal"          | "store"   | "signal"
  hr           | "HR"         | "human"    | "high"           | "rate"    | "record"
}

pub type Topic = nerve | brain | peptide | sample | patient | cache

// How an expansion is spelled. All of these are one meaning.
pub type Style = spaced | hyphenated | closed_up | capitals | plural

// How a short form is spelled.
pub type Spelling = bare | dotted | plural | possessive

// What joins an expansion to the word before it.
pub table Joiner | mark: Str {
  hyphen         | "-"
  dash           | "–"
  slash          | "/"
}

pub data Sense { form: Form, has_other_first: Bool, has_other_last: Bool, skips_a_word: Bool }

// Gaps fall on both sides of the 20 tokens that count as surrounding.
pub type Gap = Int where 1 <= it <= 24

pub type Piece =
  | expansion_first(Sense, Style, Spelling)
  | joined_expansion(Topic, Joiner, Sense, Style)
  | short_form_first(Sense, Style, Spelling)
  | use(Form, Spelling)
  | hyphenated_use(Form)
  | word(Topic)
  | plural_word(Topic)
  | gap(Gap)

pub data Token { text: Text, topics: List<Text> = [], form: Form? = none }

pub data Written {
  sense: Sense,
  expansion: Text,
  fit: Int,
  position: Int,
  start: Int,
  start_offset: Int = 0,
  end: Int,
}

pub data Draft { tokens: List<Token> = [], definitions: List<Written> = [] }

pub fn Draft.new(pieces: [Piece]) -> Draft {
  var draft = Draft {}
  for piece in pieces {
    at = draft.tokens.size
    match piece {
      :expansion_first(sense, style, spelling) => {
        words = expansion(sense, style)
        draft.tokens += [mark(".")]
          + words
          + [mark("("), short_form(sense.form, spelling), mark(")")]
        draft.definitions.push(written(sense, style, start: at + 1, position: at + words.size + 2))
      }
      :joined_expansion(topic, joiner, sense, style) => {
        var words = expansion(sense, style)
        prefix = "{topic.name}{joiner.mark}"
        words[0].text.insert(0, prefix)
        words[0].topics.push(topic.name)
        draft.tokens += [mark(".")] + words + [mark("("), short_form(sense.form, :bare), mark(")")]
        alone = written(sense, style, start: at + 1, position: at + words.size + 2)
        draft.definitions.push(Written { ..alone, start_offset: prefix.size })
      }
      :short_form_first(sense, style, spelling) => {
        words = expansion(sense, style)
        draft.tokens += [short_form(sense.form, spelling), mark("[")] + words + [mark("]")]
        draft.definitions.push(written(sense, style, start: at + 2, position: at))
      }
      :use(form, spelling) => draft.tokens.push(short_form(form, spelling))
      :hyphenated_use(form) => {
        topics: List<Text> = [form.name, "guided"]
        draft.tokens.push(Token { text: "{form.letters}-guided", topics, form })
      }
      :word(topic) => draft.tokens.push(word(topic.name))
      :plural_word(topic) => draft.tokens.push(word(topic.name, "{topic.name}s"))
      :gap(size) => draft.tokens.grow_by(size, mark("of"))
    }
  }

  draft
}

pub fn Draft.texts(self) -> List<Text> { @tokens.map(token => token.text) }

pub fn random_sense(edit rng: random.Rng, form: Form) -> Sense {
  Sense {
    form,
    has_other_first: rng.below(2) == 0,
    has_other_last: rng.below(2) == 0,
    skips_a_word: rng.below(2) == 0,
  }
}

pub fn random_wording(edit rng: random.Rng, sense: Sense) -> Text {
  expansion(sense, pick(edit rng, Style.all)).map(token => token.text).join(" ")
}

pub fn random_spelling(edit rng: random.Rng, form: Form) -> Text {
  short_form(form, pick(edit rng, Spelling.all)).text
}

pub fn random_piece(edit rng: random.Rng) -> Piece {
  form = pick(edit rng, Form.all)
  sense = random_sense(edit rng, form)
  match rng.below(8) {
    0 => :expansion_first(sense, pick(edit rng, Style.all), pick(edit rng, Spelling.all))
    1 => :short_form_first(sense, pick(edit rng, Style.all), pick(edit rng, Spelling.all))
    2 => :use(form, pick(edit rng, Spelling.all))
    3 => :hyphenated_use(form)
    4 => :word(pick(edit rng, Topic.all))
    5 => :plural_word(pick(edit rng, Topic.all))
    6 => :joined_expansion(
      pick(edit rng, Topic.all),
      pick(edit rng, Joiner.all),
      sense,
      pick(edit rng, Style.all),
    )
    else => :gap(1 + rng.below(24))
  }
}

fn mark(text: Str) -> Token { Token { text } }

fn word(topic: Str, text: Str? = none) -> Token { Token { text: text else topic, topics: [topic] } }

fn short_form(form: Form, spelling: Spelling) -> Token {
  text: Text = match spelling {
    :bare => form.letters
    :dotted => "{form.letters[..1]}.{form.letters[1..]}."
    :plural => "{form.letters}s"
    :possessive => "{form.letters}'s"
  }

  // One short form is a topic word for another, unless it's split into single letters.
  Token { text, topics: if spelling == :dotted { [] } else { [form.name] }, form }
}

fn expansion(sense: Sense, style: Style) -> List<Token> {
  first = if sense.has_other_first { sense.form.other_first } else { sense.form.first }
  last = if sense.has_other_last { sense.form.other_last } else { sense.form.last }
  words: List<Text> = if sense.skips_a_word { [first, "quick", last] } else { [first, last] }
  match style {
    :spaced => words.map(one => word(one))
    :hyphenated => [Token { text: words.join("-"), topics: words }]
    :closed_up => [word(words.join(""))]
    :capitals => words.map(one => word(one, one.upper_ascii()))
    :plural => words.map(one => if one == last { word(one, "{one}s") } else { word(one) })
  }
}

fn written(sense: Sense, style: Style, start: Int, position: Int) -> Written {
  words = expansion(sense, style).map(token => token.text)

  // Of 20 points, an inner letter loses 5, and a skipped word 6.
  fit = if style == :closed_up { 75 } else if sense.skips_a_word { 70 } else { 100 }
  Written { sense, expansion: words.join(" "), fit, position, start, end: start + words.size }
}
