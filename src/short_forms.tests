import ./tokens { tokenize }

expect standard(each("MRI", "M.R.I.", "MRIs", "MRI's", "MRI’s")) == "MRI"
expect standard(each("IL-2", "IL2", "IL-2s")) == "IL2"
expect standard("E\u{301}U") == "ÉU"

test "case, an ampersand and an s that isn't a plural are kept" {
  form = each("who", "R&D", "ms", "As", "Mbps", "AIDS", "K8")
  expect standard(form) == form
}

expect shape(each("MRI", "mRNA", "PhD", "R&D", "I/O", "B2B", "SaaS", "ООН")) == :evident
expect shape(each("Hb", "ms", "T3")) == :vowelless
expect shape(each("aka", "Paris", "McDonald", "мир")) == :wordlike
expect shape(each("", "A", "1999", "O_RDONLY", "ACKNOWLEDGMENTS")) is none

expect evident_in(each("MRI", "MRIs", "MRI-guided", "Post-MRI")) == "MRI"
expect evident_in("anti-IL-2") == "IL2"
expect evident_in(each("The", "T-cell", "Navier-Stokes", "rpm", "(")) is none

fn shouted(text: Str) -> List<Text> {
  all = tokenize(text)
  var found = List<Text>()
  for position, token in all {
    if is_shouted(all, position) { found.push(token) }
  }

  found
}

expect shouted("see TERMS OF USE for the API") == ["TERMS", "OF", "USE"]
expect shouted(each("the AWS EC2 API", "in the OR", "the UN, WHO, IMF and EU")).is_empty()

test "a standard spelling is its own standard spelling" (token: Text) {
  form = standard(token)
  if shape(form) is not none { expect standard(form) == form }
}

type Capital = Int where 0 <= it < 30
type Capitals = List<Capital> where 2 <= it.size <= 12

test "however a short form is written, it's a use of the same one" (picks: Capitals) {
  alphabet = "ABCDEFGHIJKLMNOPQRSTUVWXYZÉÖЖΩ".char_list()
  capitals = picks.map(pick => "{alphabet[pick]}")
  form = capitals.join("")
  for spelling in [form, capitals.join(".") + ".", capitals.join("-"), capitals.join("\u{2011}")] {
    for ending in ["", "s", "'s", "’s", "'S", "’S", "s'", "s’"] {
      expect standard("{spelling}{ending}") == form
      expect evident_in("{spelling}{ending}") == form
      expect evident_in("anti-{spelling}{ending}") == form
    }

    expect evident_in("{spelling}-guided") == form
    expect standard(unicode.lower(spelling)) == unicode.lower(form)
    expect evident_in(unicode.lower(spelling)) is none
  }
}

test "an s after a small letter is a plural in just the known endings" {
  heads = "A D V É Ω 2".words().list()
  small = "a b e g i u".words().list()
  var singulars = Set<Text>()
  for first in heads + small { singulars.extend(["{first}Ab", "{first}Ag"]) }
  for first in heads {
    for second in heads.filter(head => head != "V") { singulars.add("{first}{second}i") }
  }

  start = each("", "HD", "m")
  for first in heads + small {
    for second in heads + small {
      for last in small {
        ending = "{first}{second}{last}"
        expected = if singulars.has(ending) { "{start}{ending}" } else { "{start}{ending}s" }
        expect standard("{start}{ending}s") == expected
        expect standard(unicode.nfd("{start}{first}-{second}{last}s'")) == expected
      }
    }
  }
}

expect standard("Abs") == "Ab" and standard("Ags") == "Ag" and standard("Dis") == "Dis"

type Ordinary = anti | guided | over | to | on | ex | co

test "ordinary words are never part of a short form, and never join two into one" (
  before: List<Ordinary>,
  between: Ordinary,
  after: List<Ordinary>,
) {
  (written, form) = each(("DNS", "DNS"), ("IL-2", "IL2"), ("hs-CRP", "hsCRP"))
  middle: List<Text> = [written, between.name, each("TLS", "D", "2", "text")]
  parts = before.map(word => Text(word.name)) + middle + after.map(word => Text(word.name))
  expect evident_in(parts.join("-")) == form
  expect evident_in("N-{between.name}-D") is none
}

type Item = aml | cml | all | no | at | her

test "single words between commas are a list, and never prose" (items: List<Item>) {
  expect shouted(items.map(item => item.name.upper_ascii()).join(", ")) == []
}

expect shouted("EXPRESS OR IMPLIED, INCLUDING") == ["EXPRESS", "OR", "IMPLIED", "INCLUDING"]
