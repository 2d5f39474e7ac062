// Works out which short form a token is a use of. Those that it could be are its readings.

import unicode
import ./corrections { Rulings }
import ./document { Definition, Document, is_in_order }
import ./evidence { Evidence }
import ./plurals { singular_short_form }
import ./short_forms { evident_in, is_ordinary_word, max_chars, standard }
import ./tokens { is_hyphen, kind }
import ./words { without_possessive }

// Searching a document's definitions for each of this many forms is quicker than hashing them.
const few_forms = 8

// Returns the short form that a token is a use of, or none if it has no reading that's defined. The
// token is at `position`, in a document whose own definitions are `local`.
pub fn form_of(token: Str, evidence: Evidence, local: [Definition], position: Size) -> Text? {
  proved require is_in_order(local) and every own in local { evidence.has(own) }

  spec meant = meant_form(token, evidence, local, position)

  claim if evidence.has_definition_of(meant) { result == meant } else { result is none }

  var forms = readings_of(token)
  proof own_forms_are_kept(forms, evidence, local)
  forms.retain(form => evidence.defines(form))
  if forms.size <= 1 { return forms.pop() }
  forms[find_own(forms, evidence.rulings, local, position) else 0]
}

// Returns the index of the first of `forms` that `local` defines, or none if it has defined none of
// them by `position`.
fn find_own(forms: [Text], rulings: Rulings, local: [Definition], position: Size) -> Size? {
  proved require is_in_order(local)
  claim (result is not none) == defines_earlier(forms, rulings, local, position)
  claim if result is some(at) {
    at < forms.size and first_own(forms, rulings, local) == forms[at]
  }

  later = local.partition_point(own => own.position <= position)
  best = try find_defined(forms, rulings, local[..later])

  // A later definition matters only if its form comes before that one.
  find_defined(forms[..best], rulings, local[later..]) else best
}

// Returns the index of the first of `forms` that any of these definitions defines.
fn find_defined(forms: [Text], rulings: Rulings, definitions: [Definition]) -> Size? {
  claim result == forms.find_where(form => is_own(form, rulings, definitions))

  // A long token can hold thousands of forms, so then each search that would fail is skipped.
  is_few = forms.size <= few_forms
  var worth_searching = Set<Str>()
  if not is_few {
    for at, own in definitions {
      invariant every seen in definitions[..at] {
        rulings.rejects(seen) or worth_searching.has(seen.short_form)
      }

      if not rulings.rejects(own) { worth_searching.add(own.short_form) }
    }
  }

  forms.find_where(form => {
    (is_few or worth_searching.has(form))
      and definitions.any(own => own.short_form == form and not rulings.rejects(own))
  })
}

// Returns the short forms that a token may be a use of, in the order that they're tried: all of it,
// what's left without ordinary words at its ends, and then an evident form anywhere in it.
pub fn readings_of(token: Str) -> List<Text> {
  claim result.size > 0 and result[0] == standard(token)
  claim if evident_in(token) is some(form) { result.has(form) }

  readings_given(token, evident_in(token))
}

// The same, for a caller that has already looked for the token's evident form.
pub fn readings_given(token: Str, evident: Str?) -> List<Text> {
  proved require evident == evident_in(token)

  var forms: List<Text> = [standard(token)]
  forms.append(without_joined_words(token))
  if evident is some(form) and not forms.has(form) { forms.push(form) }
  forms
}

// Returns the forms that are left by taking ordinary words off a token's ends, the longest first,
// and then in the token's order. "Ang-II-induced" gives "IIinduced", "AngII" and "II".
fn without_joined_words(token: Str) -> List<Text> {
  if not token.chars.any(is_hyphen) or kind(token) != :word { return [] }
  parts = unicode.split_where(unicode.nfc(without_possessive(token)), is_hyphen)
  first_kept = parts.find_where(part => not is_ordinary_word(part)) else parts.size
  last_kept = parts.find_last_where(part => not is_ordinary_word(part)) else 0

  // A long token has many runs of parts, so their standard spellings are cut from one text.
  (bare, offsets) = join_without_periods(parts)

  // Filing the forms by length is quicker than sorting them. Set n has those that are n short of
  // the longest allowed, each once, in the order that they're found.
  var longest_first = List.filled_by(max_chars + 1, _ => Set<Str>())
  for start in 0..=first_kept {
    for end in start + 1..=parts.size {
      form = singular_short_form(without_possessive(bare[offsets[start]..offsets[end]]))
      length = form.char_count()
      if length > max_chars { break }  // Going on would take quadratic time.
      if end > last_kept and end - start < parts.size {
        longest_first[max_chars - length].add(form)
      }
    }
  }

  longest_first.flat_map(forms => forms.map(form => Text(form)))
}

// Returns the joined parts, and the byte at which each begins, followed by where the last one ends.
fn join_without_periods(parts: [Str]) -> (Text, List<Size>) {
  var joined = "", offsets: List<Size> = [0]
  for part in parts {
    for piece in part.split('.') { joined.add(piece) }
    offsets.push(joined.size)
  }

  (joined, offsets)
}

// A token means the first of its readings that has a definition. But once its document has defined
// one of them, only those that it defines count, wherever it defines them. So after "TNF", its
// "anti-TNF" is a use of that, unless it defines the whole token too.
pub spec fn meant_form(token: Str, evidence: Evidence, local: [Definition], position: Int) -> Text {
  readings = readings_of(token)
  first = if defines_earlier(readings, evidence.rulings, local, position) {
    first_own(readings, evidence.rulings, local)
  } else {
    readings.first_where(form => evidence.has_definition_of(form))
  }

  first else standard(token)
}

// Whether `local` defines one of these forms at or before `position`.
spec fn defines_earlier(
  forms: [Text],
  rulings: Rulings,
  local: [Definition],
  position: Int,
) -> Bool {
  any own in local {
    own.position <= position and forms.has(own.short_form) and not rulings.rejects(own)
  }
}

// The first of these forms that `local` defines anywhere.
spec fn first_own(forms: [Text], rulings: Rulings, local: [Definition]) -> Text? {
  forms.first_where(form => is_own(form, rulings, local))
}

spec fn is_own(form: Text, rulings: Rulings, local: [Definition]) -> Bool {
  local.any(own => own.short_form == form and not rulings.rejects(own))
}

// Says when a token is a use of the form that `own` defines before it, whatever other documents
// say.
pub proof fn earlier_definitions_keep_their_uses(
  evidence: Evidence,
  document: Document,
  own: Definition,
  position: Size,
) {
  require every source in document.definitions { evidence.has(source) }
  require document.definitions.has(own) and not evidence.rulings.rejects(own)
  require own.position <= position < document.tokens.size

  spec token = document.tokens[position]
  spec is_kept = meant_form(token, evidence, document.definitions, position) == own.short_form

  // It is whenever that form is the first of the token's readings that the document defines.
  claim if first_own(readings_of(token), evidence.rulings, document.definitions) == own.short_form {
    is_kept
  }

  // Two cases of it need no talk of readings: the token is spelled like the one that was defined,
  // or it would mean that form outside the document too.
  claim if token == document.tokens[own.position]
      or meant_form(token, evidence, [], 0) == own.short_form {
    is_kept
  }
}

// Leaving out the forms that nothing defines doesn't change which is a document's first.
proof fn own_forms_are_kept(forms: [Text], evidence: Evidence, local: [Definition]) {
  require every own in local { evidence.has(own) }
  claim first_own(forms.filter(form => evidence.defines(form)), evidence.rulings, local)
    == first_own(forms, evidence.rulings, local)

  if forms.size > 0 { own_forms_are_kept(forms[..forms.size - 1], evidence, local) }
}
