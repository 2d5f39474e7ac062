import ./words { variant_key }

// Every way to spell a regular plural, with the nouns that look like another kind.
const nouns: List<(Text, Text)> = [
  ("unit", "units"),
  ("rate", "rates"),
  ("key", "keys"),
  ("area", "areas"),
  ("ratio", "ratios"),
  ("study", "studies"),
  ("cookie", "cookies"),
  ("tie", "ties"),
  ("series", "series"),
  ("process", "processes"),
  ("box", "boxes"),
  ("hash", "hashes"),
  ("buzz", "buzzes"),
  ("size", "sizes"),
  ("match", "matches"),
  ("cache", "caches"),
  ("pulse", "pulses"),
  ("base", "bases"),
  ("noise", "noises"),
  ("use", "uses"),
  ("cause", "causes"),
  ("abuse", "abuses"),
  ("bus", "buses"),
  ("virus", "viruses"),
  ("menu", "menus"),
  ("bureau", "bureaus"),
  ("wiki", "wikis"),
  ("gas", "gases"),
  ("ligase", "ligases"),
  ("lens", "lenses"),
  ("bias", "biases"),
  ("phobia", "phobias"),
  ("echo", "echoes"),
  ("shoe", "shoes"),
]

test "a noun and its plural have the noun as their singular" {
  for (one, many) in nouns {
    expect (singular_noun(one), singular_noun(many)) == (one, one)
  }
}

// Spelling only shows that these are plurals if they end a phrase.
const last_nouns: List<(Text, Text)> = [
  ("up", "ups"),
  ("ID", "IDs"),
  ("CPU", "CPUs"),
  ("API", "APIs"),
  ("cactus", "cactuses"),
  ("trie", "tries"),
  ("canoe", "canoes"),
]

test "phrases have the same key just if they have the same nouns, however they're written" {
  var keys = Set<Text>()
  for (first, firsts) in nouns {
    for (last, lasts) in nouns + last_nouns {
      key = variant_key("{first} {last}")
      expect keys.add(key)
      for phrase in ["{first}{last}", "{first}{lasts}", "{first}-{lasts}", "{firsts} {last}"] {
        expect variant_key(phrase) == key and variant_key(phrase.upper_ascii()) == key
      }
    }
  }
}
