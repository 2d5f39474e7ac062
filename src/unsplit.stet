// Notices a text whose brackets haven't been split from its words.

import ./short_forms
import ./tokens { kind }

// Returns a token such as "(MRI)," if the text seems to have been split only at spaces. Reading
// such a text would miss every definition in it, and nobody would know.
pub fn unsplit_token(tokens: [Text]) -> Text? {
  if tokens.any(token => kind(token) == :opening) { return none }
  tokens.first_where(token => is_bracketed_short_form(token))
}

fn is_bracketed_short_form(token: Str) -> Bool {
  rest = token.strip_prefix("(") else return false
  (inside, after) = rest.cut(')')
  after is some(tail) and kind(tail) != :word and short_forms.evident_in(inside) is not none
}
