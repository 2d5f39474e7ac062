// Ranks a short form's meanings for one use of it.

import ./alignment { Fit, perfect_fit }
import ./document { Definition }
import ./meaning { Meaning }

// These add up to 1. Fit counts least, since every meaning that was learned fits fairly well.
const fit_weight = 0.2
const context_weight = 0.4
const nearness_weight = 0.4

// A definition that's this many tokens away, or about a page, counts half.
const half_distance = 500.0

// A meaning's last definition up to the use in the same document, or else its first one after it.
pub type Nearest = earlier(Definition) | later(Definition) | elsewhere

// One thing that a use may stand for, and why it ranks where it does.
pub data Candidate {
  expansion: Text,  // As `nearest` words it, or else as the meaning is spelled.
  meaning: Frozen<Meaning>,
  fit: Fit,
  context_match: F64,  // From 0 to 1: how much the surrounding words favor it over its rivals.
  nearest: Nearest,
  score: F64,  // From 0 to 1, or from 1 to 2 if it's defined earlier. It isn't a probability.
}

// Returns a candidate for each meaning, best first. The use is at `position`, in a document whose
// own definitions are `local`.
pub fn rank(
  form: Str,
  meanings: [Frozen<Meaning>],
  context: [Text],
  local: [Definition],
  position: Size,
) -> List<Candidate> {
  proved require document.is_in_order(local)
  claim result.size == meanings.size and every candidate in result { candidate.is_attested() }
  claim every source: Definition {
    cites(result, source) == meanings.any(known => known.has_source(source))
  }

  claim every source in local {
    if source.position <= position and meanings.any(known => known.has_source(source)) {
      leads_with_earlier(result, local, source.position, position)
    }
  }

  claim puts_earlier_first(result, local, position)
  claim every candidate in result { candidate.keeps_wording_of(local) }
  claim every candidate in result {
    candidate.shows_preference(form)
      and any known in meanings { identical(known, candidate.meaning) }
  }

  matches = context_matches(meanings, context)
  candidates =
    List.filled_by(meanings.size, at => weigh(form, meanings[at], matches[at], local, position))

  ranked = best_first(candidates)
  proof latest_leads(ranked, local, position)
  ranked
}

// A meaning that's defined earlier has a position that's at least that definition's, and the first
// candidate's is at least as great.
proof fn latest_leads(ranked: [Candidate], local: [Definition], position: Size) {
  require every candidate in ranked {
    is_nearest(candidate.nearest, candidate.meaning.value, local, position)
      and candidate.keeps_wording_of(local)
      and candidate.earlier_position() <= ranked[0].earlier_position()
  }

  claim every source in local {
    if source.position <= position and cites(ranked, source) {
      leads_with_earlier(ranked, local, source.position, position)
    }
  }
}

fn best_first(candidates: [Candidate]) -> List<Candidate> {
  claim is_permutation(result, candidates)
  claim every lower in 0..result.size {
    every higher in 0..=lower {
      result[lower].earlier_position() <= result[higher].earlier_position()
    }
  }

  // The second sort is stable, and keeps earlier definitions on top however scores are tuned.
  by_score = candidates.sorted_by(candidate => -candidate.score)
  by_score.sorted_by(candidate => -candidate.earlier_position())
}

pub spec fn cites(ranked: [Candidate], source: Definition) -> Bool {
  any candidate in ranked { candidate.meaning.has_source(source) }
}

// Whether the expansion is the very text of one of the candidate's sources.
pub spec fn Candidate.is_attested(self) -> Bool {
  any source: Definition {
    @meaning.has_source(source) and source.expansion == @expansion
  }
}

// If any of `local` defines the candidate's meaning, it names one of those as nearest, and has that
// one's wording and fit. Otherwise it names none.
pub spec fn Candidate.keeps_wording_of(self, local: [Definition]) -> Bool {
  match @nearest {
    :earlier(own) | :later(own) => local.has(own)
      and @meaning.has_source(own)
      and @expansion == own.expansion
      and @fit == own.fit
    :elsewhere => every source in local { not @meaning.has_source(source) }
  }
}

// Unless it names a nearest definition, it has any spelling that's preferred for its meaning, and
// that spelling's fit.
pub spec fn Candidate.shows_preference(self, form: Str) -> Bool {
  spelling = @meaning.preferred else return true
  @nearest is not :elsewhere
    or (@expansion == spelling and @fit == alignment.credited_fit(form, spelling))
}

// Whether the first candidate is, word for word, what one of `local` defines somewhere in
// from..=to.
pub spec fn leads_with_earlier(
  ranked: [Candidate],
  local: [Definition],
  from: Int,
  to: Int,
) -> Bool {
  ranked.size > 0
    and ranked[0].nearest is :earlier(winner)
    and local.has(winner)
    and from <= winner.position <= to
    and ranked[0].meaning.has_source(winner)
    and ranked[0].expansion == winner.expansion
}

// Whether a meaning that one of `local` defines up to `position` is only outranked by meanings that
// `local` defines at least as near.
pub spec fn puts_earlier_first(ranked: [Candidate], local: [Definition], position: Int) -> Bool {
  every lower in 0..ranked.size {
    every source in local {
      if source.position <= position and ranked[lower].meaning.has_source(source) {
        every higher in 0..lower {
          any rival in local {
            source.position <= rival.position <= position
              and ranked[higher].meaning.has_source(rival)
          }
        }
      }
    }
  }
}

// This is -1 if there's no earlier definition, so that any real position outranks it.
fn Candidate.earlier_position(self) -> Int {
  if @nearest is :earlier(source) { source.position } else { -1 }
}

fn weigh(
  form: Str,
  meaning: Frozen<Meaning>,
  context_match: F64,
  local: [Definition],
  position: Size,
) -> Candidate {
  proved require document.is_in_order(local)
  claim identical(result.meaning, meaning) and result.is_attested()
  claim is_nearest(result.nearest, meaning.value, local, position)
  claim result.keeps_wording_of(local) and result.shows_preference(form)

  nearest = nearest_definition(meaning.value, local, position)
  (expansion, fit) = wording(form, meaning.value, nearest)
  support = fit_weight * F64(fit) / F64(perfect_fit) + context_weight * context_match
  score = match nearest {
    :earlier(source) => 1.0 + nearness(position - source.position)
    :later(source) => support + nearness_weight * nearness(source.position - position)
    :elsewhere => support
  }

  Candidate { expansion, meaning, fit, context_match, nearest, score }
}

// A document gets its own words back, since a meaning can merge "news service" with "new service".
fn wording(form: Str, meaning: Meaning, nearest: Nearest) -> (Text, Fit) {
  match nearest {
    :earlier(own) | :later(own) => (own.expansion, own.fit)
    :elsewhere => {
      expansion = meaning.expansion()
      (expansion, alignment.credited_fit(form, expansion))
    }
  }
}

fn nearness(distance: Int) -> F64 { half_distance / (half_distance + F64(distance)) }

// Whether `nearest` holds the meaning's last definition up to `position`, just if it has one.
spec fn is_nearest(nearest: Nearest, meaning: Meaning, local: [Definition], position: Int) -> Bool {
  if nearest is :earlier(found) {
    local.has(found)
      and meaning.has_source(found)
      and found.position <= position
      and every source in local {
        not (found.position < source.position <= position and meaning.has_source(source))
      }
  } else {
    every source in local {
      not (source.position <= position and meaning.has_source(source))
    }
  }
}

fn nearest_definition(meaning: Meaning, local: [Definition], position: Size) -> Nearest {
  proved require document.is_in_order(local)
  claim is_nearest(result, meaning, local, position)

  if local.last_where(source => source.position <= position and meaning.has_source(source))
      is some(found) {
    return :earlier(found)
  }

  if local.first_where(source => meaning.has_source(source)) is some(found) {
    :later(found)
  } else {
    :elsewhere
  }
}

// Each surrounding word has one vote, which it splits among the meanings by how regularly it's near
// their definitions. Rates, unlike counts, don't let a common meaning drown a rare one.
fn context_matches(meanings: [Frozen<Meaning>], context: [Text]) -> List<F64> {
  // One vote is left uncast, so that a single shared word doesn't look like certainty.
  var votes = List.filled(meanings.size, 0.0), voters = 1
  for word in context {
    rates = meanings.map(known => known.rate_of(word))
    total = rates.sum()
    if total == 0.0 { continue }
    voters += 1
    for at, rate in rates { votes[at] += rate / total }
  }

  votes.map(received => received / F64(voters))
}
