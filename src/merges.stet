// Keeps one short form's merges, and works out which of its expansions they chain together.

import ./words { variant_key }

type Pair = (Text, Text)

pub type Merges {
  // Each merge's expansions as they were given, by their variant keys in sorted order.
  pub readonly by_keys: Map<Pair, Pair>,
  groups: Groups,
}
  claim @groups.follow(@by_keys.keys())

pub Merges is Equal

pub fn Merges.new() -> Merges { Merges { by_keys: Map(), groups: Groups {} } }

// Whether two keys are the same, or a chain of these pairs leads from one to the other.
spec fn is_chained(pairs: [Pair], from: Text, to: Text) -> Bool {
  (one, other) = pairs.last() else return from == to
  rest = pairs[..pairs.size - 1]
  is_chained(rest, from, to)
    or (is_chained(rest, from, one) and is_chained(rest, other, to))
    or (is_chained(rest, from, other) and is_chained(rest, one, to))
}

pub spec fn Merges.joins(self, one: Text, other: Text) -> Bool {
  is_chained(@by_keys.keys(), one, other)
}

// Returns the same key for all the variant keys that are chained together.
pub fn Merges.leader(self, key: Str) -> Str { @groups.leader(key) }

pub fn keys_of(one: Str, other: Str) -> (Text, Text) {
  (first, second) = (variant_key(one), variant_key(other))
  if second < first { (second, first) } else { (first, second) }
}

pub fn Merges.add(edit self, one: Str, other: Str) {
  keys = keys_of(one, other)
  if @by_keys.has(keys) { return }
  @groups.join(keys.0, keys.1)
  @by_keys[keys] = (one, other)
}

// Returns false if there was no such merge.
pub fn Merges.remove(edit self, one: Str, other: Str) -> Bool {
  if @by_keys.swap_remove(keys_of(one, other)) is none { return false }
  @groups = groups_of(@by_keys.keys())
  true
}

// A group is led by its least key, so that the order of the merges leaves no trace. A key that has
// no entry leads itself.
type Groups { leaders: Map<Text, Text> = Map() }
  claim every _, leader in @leaders { not @leaders.has(leader) }

Groups is Equal

fn Groups.leader(self, key: Str) -> Str { @leaders.get(key) else key }

spec fn Groups.follow(self, pairs: [Pair]) -> Bool {
  every one: Text {
    every other: Text {
      (@leader(one) == @leader(other)) == is_chained(pairs, one, other)
    }
  }
}

fn groups_of(pairs: [Pair]) -> Groups {
  claim result.follow(pairs)

  var groups = Groups {}
  for at, pair in pairs {
    invariant groups.follow(pairs[..at])

    groups.join(pair.0, pair.1)
  }

  groups
}

fn Groups.join(edit self, one: Str, other: Str) {
  spec first = (old self).leader(one)
  spec second = (old self).leader(other)

  claim every key: Text {
    before = (old self).leader(key)
    @leader(key) == if before == first or before == second { min(first, second) } else { before }
  }

  kept: Text = min(@leader(one), @leader(other))
  absorbed: Text = max(@leader(one), @leader(other))
  if kept == absorbed { return }
  for _, edit leader in @leaders {
    if leader == absorbed { leader = kept }
  }

  @leaders[absorbed] = kept
}
