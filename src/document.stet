// Reads one document by itself, so that what it contributes never depends on the others.

import xxh
import ./alignment { Fit, has_letters_of }
import ./context
import ./count_tree { Hashed }
import ./pairings { Pairing, Span }
import ./parentheticals
import ./short_forms
import ./tokens { spell }
import ./words

// One place where a document defines a short form. Positions count the document's tokens from 0.
pub type Definition {
  pub readonly document: Text,
  pub readonly short_form: Text,  // In its standard spelling, such as "CPU" for "CPUs".
  pub readonly position: Size,    // Where the short form is.
  pub readonly expansion: Text,   // The tokens in start..end, joined, from `start_offset` on.
  pub readonly start: Size,
  pub readonly start_offset: Size,  // The byte of token `start` at which the expansion begins.
  pub readonly end: Size,
  pub readonly fit: Fit,
  pub readonly context: List<Text>,  // The topic words in the definition and around it.
  internal readonly variant_key: Text,
}
  claim has_letters_of(@expansion, @short_form)

  // Which term a definition gives depends on its expansion, and on nothing else.
  claim @variant_key == words.variant_key(@expansion)

pub Definition is Equal

pub Definition is Hashed {
  fn hash(self) -> u64 { xxh.xxh64(@document, u64(@position)) }
}

// Whether a definition's expansion and short form really are at the places that it names.
pub spec fn Definition.is_quoted_from(self, tokens: [Text]) -> Bool {
  @start < @end <= tokens.size
    and @start_offset <= tokens[@start].size
    and @expansion == spell(tokens[@start..@end], @start_offset)
    and @position < tokens.size
    and @short_form == short_forms.standard(tokens[@position])
}

// A run of tokens that was pointed out as an expansion, and the definitions that had been found for
// its short form's token.
pub data PointedOut { start: Size, end: Size, replaced: List<Definition> }

pub type Document {
  pub readonly id: Text,
  pub readonly tokens: List<Text>,
  pub readonly definitions: List<Definition>,  // With those pointed out, and not those replaced.
  pub readonly pointed_out: Map<Int, PointedOut>,  // By the short form's position.
}
  claim is_in_order(@definitions)
  claim every definition in @definitions {
    definition.document == @id and definition.is_quoted_from(@tokens)
  }
  claim every position, run in @pointed_out {
    every found in run.replaced {
      found.position == position and found.document == @id and found.is_quoted_from(@tokens)
    }
  }

  // A token that's pointed out has that run as a definition, and no other.
  claim every position, run in @pointed_out {
    defines_token(@definitions, position) and every given in @definitions {
      if given.position == position { given.is_all_of(run.start, run.end) }
    }
  }

pub Document is Equal

spec fn defines_token(definitions: [Definition], position: Int) -> Bool {
  any source: Definition { definitions.has(source) and source.position == position }
}

spec fn Definition.is_all_of(self, start: Int, end: Int) -> Bool {
  @start == start and @start_offset == 0 and @end == end
}

// Whether a definition was found in the text, even if it has since been replaced.
pub spec fn Document.was_found(self, source: Definition) -> Bool {
  if @pointed_out.get(source.position) is some(run) {
    run.replaced.has(source)
  } else {
    @definitions.has(source)
  }
}

pub spec fn is_in_order(definitions: [Definition]) -> Bool {
  every later in 0..definitions.size {
    every earlier in 0..later { definitions[earlier].position <= definitions[later].position }
  }
}

pub fn Document.new(id: Str, take tokens: List<Text>) -> Document {
  claim result.id == id and result.tokens == old tokens and result.pointed_out.is_empty()

  var definitions = List<Definition>()
  for opening in 0..tokens.size {
    pairing = parentheticals.pairing_at(tokens, opening) else continue
    definitions.push(define(id, tokens, pairing))
  }

  definitions.sort_by(definition => definition.position)
  Document { id, tokens, definitions, pointed_out: Map() }
}

pub fn Document.definitions_at(self, position: Int) -> List<Definition> {
  claim every source: Definition {
    result.has(source) == (source.position == position and @definitions.has(source))
  }

  @definitions.filter(definition => definition.position == position)
}

pub fn Document.points_out(self, position: Int, start: Int, end: Int) -> Bool {
  @pointed_out.get(position) is some(run) and run.start == start and run.end == end
}

// Whether two documents are the same, apart from how the token at `position` is defined.
pub spec fn Document.differs_only_at(self, other: Document, position: Int) -> Bool {
  @id == other.id
    and @tokens == other.tokens
    and (every at: Int {
      at == position or @pointed_out.get(at) == other.pointed_out.get(at)
    })
    and every source: Definition {
      @was_found(source) == other.was_found(source)
        and (source.position == position
          or @definitions.has(source) == other.definitions.has(source))
    }
}

// Makes the tokens in start..end the only definition of the one at `position`.
pub fn Document.point_out(edit self, position: Size, start: Size, end: Size) {
  proved require position < @tokens.size and start < end <= @tokens.size
  proved require has_letters_of(spell(@tokens[start..end]), short_forms.standard(@tokens[position]))
  proved require not @pointed_out.has(position)
  claim @differs_only_at(old self, position) and @points_out(position, start, end)

  span = Span { start, end }
  fit = alignment.credited_fit(short_forms.standard(@tokens[position]), span.quote(@tokens))
  given = define(@id, @tokens, Pairing { position, span, fit })
  replaced = @definitions_at(position)
  redefine(edit @definitions, position, [given])
  @pointed_out[position] = PointedOut { start, end, replaced }
}

// Puts back the definitions that were found for the token at `position`.
pub fn Document.restore(edit self, position: Int) {
  claim @differs_only_at(old self, position) and not @pointed_out.has(position)

  run = @pointed_out.swap_remove(position) else return
  redefine(edit @definitions, position, run.replaced)
}

fn redefine(edit definitions: List<Definition>, position: Int, replacements: [Definition]) {
  claim is_in_order(definitions)
  claim every source: Definition {
    definitions.has(source)
      == (replacements.has(source)
        or (source.position != position and (old definitions).has(source)))
  }

  definitions.retain(definition => definition.position != position)
  definitions.extend(replacements)
  definitions.sort_by(definition => definition.position)
}

fn define(document: Str, tokens: [Text], pairing: Pairing) -> Definition {
  proved require pairing.has_letters(tokens)

  Pairing { position, span, fit } = pairing
  Span { start, offset, end } = span
  short_form = short_forms.standard(tokens[position])
  expansion = span.quote(tokens)
  Definition {
    document,
    short_form,
    position,
    expansion,
    start,
    start_offset: offset,
    end,
    fit,
    context: context.around(tokens, min(start, position), max(end, position + 1), short_form),
    variant_key: words.variant_key(expansion),
  }
}
