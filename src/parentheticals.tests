// Tests finding definitions as a whole, so they cover pairings.stet and starts.stet too.

import random
import ./alignment { Fit }
import ./tokens { tokenize }
import ./words
import /tests/helpers { pick }

fn found_in(all: [Text]) -> List<Text> {
  var lines = List<Text>()
  for at in 0..all.size {
    pairing = pairing_at(all, at) else continue
    lines.push("{all[pairing.position]} = {pairing.span.quote(all)}")
  }

  lines
}

fn pairs(text: Str) -> List<Text> { found_in(tokenize(text)) }

// Reading brackets.

test "a definition is found however it's written" {
  text = each(
    "We used magnetic resonance imaging (MRI) twice.",
    "magnetic resonance imaging [MRI]",
    "modern magnetic resonance imaging (MRI; Smith, 1999)",
    "magnetic resonance imaging (MRI, see below)",
    "“magnetic resonance imaging” (hereafter the “MRI”)",
    "a scan (by magnetic resonance imaging (MRI))",
    "a magnetic resonance imaging scanner (MRI)",
    "an MRI (magnetic resonance imaging) scan",
    "“MRI” (short for magnetic resonance imaging)",
    "MRI (i.e., magnetic resonance imaging, which is slow)",
  )

  expect pairs(text) == ["MRI = magnetic resonance imaging"]
}

expect pairs("OTC (over the counter)") == ["OTC = over the counter"]
expect pairs("ETL (extract, transform, load)") == ["ETL = extract, transform, load"]
expect pairs("we extract, transform, and load (ETL)") == ["ETL = extract, transform, and load"]
expect pairs("two central processing units (CPUs)") == ["CPUs = central processing units"]
expect pairs("the United States (U.S.)") == ["U.S. = United States"]
expect pairs("revolutions per minute (rpm)") == ["rpm = revolutions per minute"]
expect pairs("Domain Name System server (DNS)") == ["DNS = Domain Name System server"]
expect pairs("dots per inch (dpi)") == ["dpi = dots per inch"]
expect pairs("hemoglobin (Hb) and heart rate (HR)") == ["Hb = hemoglobin", "HR = heart rate"]

test "every kind of bracket makes a definition" {
  (opening, closing) = each(("[", "]"), ("（", "）"), ("-LRB-", "-RRB-"), ("-LSB-", "-RSB-"))
  expect found_in(["heart", "rate", opening, "HR", closing]) == ["HR = heart rate"]
}

test "other tokenizers' hyphens and brackets are understood" {
  expect found_in(["T", "-", "cell", "receptor", "-LRB-", "TCR", "-RRB-"])
    == ["TCR = T-cell receptor"]
  expect found_in(["-RRB-", "-LRB-", "red", "rubber", "ball", "-RRB-"]).is_empty()
}

expect pairs("М.Г.У. (Московский государственный университет)").size == 1

expect pairs("Food and Drug Administration (hereafter, FDA)")
  == ["FDA = Food and Drug Administration"]

expect pairs("also known as (aka)") == ["aka = also known as"]

test "every lead-in works both ways round, with or without a comma or a remark" {
  comma = each("", ",")
  remark = each("", ", see below", "; 1999")
  for word in lead_ins {
    expect pairs("blood pressure ({word}{comma} BP{remark})") == ["BP = blood pressure"]
    expect pairs("BP ({word}{comma} blood pressure{remark})") == ["BP = blood pressure"]
  }
}

test "brackets that define nothing are passed over" {
  text = each(
    "(MRI)",
    "()",
    "magnetic resonance imaging (MRI",
    "It was magnetic. Resonance imaging (MRI)",
    "imaging by magnetic resonance (MRI)",
    "the parish (Paris)",
    "in 19 of 99 (1999)",
    "an MRI image (MRI)",
    "Nasa (NASA)",
    "M.R.I. (MRI)",
    "clusters export (CLUSTER)",
    "ftp-pasv (FTP)",
    "10 minutes (10m)",
    "in the firmware (if)",
    "it can be used to sign certificate requests (CSR)",
    "a neural network (ANN)",
    "MS (see Miller and Smith)",
    "magnetic resonance imaging (MRI is slow)",
  )

  expect pairs(text).is_empty()
}

test "an expansion doesn't cross a bracket or the end of a clause" {
  mark = each("(", ")", "[", "]", ".", ";", ":", "?", "!", "—")
  expect pairs(each("blood {mark} pressure (BP)", "BP (blood {mark} pressure)")).is_empty()
}

// Judging a pairing.

test "a definition needs a fit of 55" {
  enough = "alpha {"zoo ".repeat(6)}bravo charlie delta echo foxtrot golf hotel"
  expect alignment.fit("ABCDEFGH", enough) == 55
  expect pairs("{enough} (ABCDEFGH)") == ["ABCDEFGH = {enough}"]

  too_little = "abcdefx zoo zoo golf hotel"
  expect alignment.fit("ABCDEFGH", too_little) == 54
  expect pairs("{too_little} (ABCDEFGH)").is_empty()
}

test "a form that could be a word, or is a word away from its expansion, needs a perfect fit" {
  expect pairs("deoxyribonucleic acid (DNA)") == ["DNA = deoxyribonucleic acid"]
  expect pairs("deoxyribonucleic acid (dna)").is_empty()
  expect pairs("deoxyribonucleic acid test (DNA)").is_empty()
  expect pairs("heart rate test value (HR)").is_empty()
}

expect pairs("gas analyzer (GA)") == ["GA = gas analyzer"]

test "a plural repeats its short form, and a singular that ends in s doesn't" {
  (word, count) =
    each(("bus", 1), ("bias", 1), ("lens", 1), ("iris", 1), ("ids", 0), ("cpus", 0), ("maps", 0))
  form = word.trim_suffix("s").upper_ascii()
  expect pairs("{word} {form.last_bytes(1)}xx ({form})").size == count
}

// Where an expansion begins.

test "an expansion begins with an article or a conjunction only if that has a capital" {
  start = each("A", "An", "And", "Of", "Or", "The")
  form = "{start[..1]}HR"
  expect pairs("{start} heart rate ({form})") == ["{form} = {start} heart rate"]
  expect pairs("{start.lower_ascii()} heart rate ({form})").is_empty()
}

expect pairs("anti-tumor necrosis factor agents (TNF)") == ["TNF = tumor necrosis factor"]
expect pairs("TNF (anti-tumor necrosis factor)").is_empty()
expect pairs("an and-inverter graph (AIG)") == ["AIG = and-inverter graph"]

test "a start that's refused doesn't hide another in the same token" {
  expect pairs("x-to-the-art (TA)") == ["TA = to-the-art"]
  expect pairs("x-alpha-A-B (AB)") == ["AB = alpha-A-B"]
  expect pairs("x-MS-super-microsoft (MS)") == ["MS = microsoft"]
}

test "other tokenizers' stray hyphens and quotes don't begin an expansion" {
  expect found_in([each("anti--heart", "/heart"), "rate", "(", "HR", ")"]) == ["HR = heart rate"]
  expect found_in(["anti-", "heart", "rate", "(", "HR", ")"]) == ["HR = heart rate"]
  expect found_in([each("x--the-art", "x-“the-art"), "(", "TA", ")"]).is_empty()
  expect found_in(["“non-negative”", "matrix", "(", "NM", ")"]) == ["NM = “non-negative” matrix"]
}

expect pairs("non - negative matrix factorization (NMF)")
  == ["NMF = non-negative matrix factorization"]

expect pairs("non - Hodgkin lymphoma (HL)") == ["HL = Hodgkin lymphoma"]
expect pairs("Results - random forest (RF)") == ["RF = random forest"]

fn best_for(form: Str, phrase: Str) -> Text? {
  all = tokenize("{form} {phrase}")
  best_ending_with(all, 0, word_positions(all, 1, all.size)).map(found => found.span.quote(all))
}

test "splitting a token at the hyphen after non gives an expansion no new place to begin" {
  non = each("non", "Non", "NON")
  hyphen = each("-", "\u{2010}", "\u{2011}", "–")
  for form in ["NT", "NNT", "nt", "ÑT", "TN", "AT", "TT"] {
    for next in ["new", "Net", "tool", "and-tool", "x-new", "x/tool", "the-new"] {
      for rest in ["", "tool", "new", "new tool", "tool x"] {
        expect best_for(form, "{non} {hyphen} {next} {rest}")
          == best_for(form, "{non}{hyphen}{next} {rest}")
      }
    }
  }
}

// Drawn phrases, against a slow search.

// Returns the fit that a phrase gets as a text of its own, if all of it is accepted.
fn fit_alone(form: Str, phrase: Str) -> Fit? {
  all = tokenize("{form} {phrase}")
  pair(all, 0, short_forms.standard(form), Span { start: 1, end: all.size })?.fit
}

// A word, and the space, hyphen or slash that's before it.
type PhraseWord { gap: Text, text: Text }

fn written(phrase: [PhraseWord]) -> Text { phrase.map(word => word.gap + word.text).join("") }

fn is_false_start(word: Str) -> Bool { word is "a" | "an" | "and" | "of" | "or" | "the" }

// Tries every word at which an expansion may begin, and returns the best with its fit.
fn slow_best(form: Str, phrase: [PhraseWord]) -> (Text, Fit)? {
  var accepted = List<(Text, Fit)>(), may_cut = false
  for at, word in phrase {
    shown = word.text + written(phrase[at + 1..])
    if word.gap == " " {
      may_cut = words.letters(word.text)[0] != words.letters(form)[0]
      (whole_token, _) = shown.cut(' ')
      if is_false_start(whole_token) { continue }
    } else if not may_cut or is_false_start(word.text) {
      continue
    }

    if fit_alone(form, shown) is some(fit) { accepted.push((shown, fit)) }
  }

  accepted.min_by(((shown, fit)) => (-fit, shown.size))
}

fn random_form(edit rng: random.Rng) -> Text {
  pick(edit rng, ["TA", "AT", "TT", "TAT", "ATT", "ÁTA", "XT", "2TA", "tat"])
}

fn random_phrase(edit rng: random.Rng) -> List<PhraseWord> {
  vocabulary = "a at as art Árt t to the The of tool tumor's tA TAs x extra 2 2nd α".words().list()
  List.filled_by(1 + rng.below(7), at => PhraseWord {
    gap: if at == 0 { " " } else { pick(edit rng, [" ", " ", "-", "-", "/", "–", "\u{2011}"]) },
    text: pick(edit rng, vocabulary),
  })
}

test "the best expansion is found wherever it begins, however its words are joined" {
  var rng = random.new(each(1, 2)), found_count = 0
  for _ in 0..10_000 {
    form = random_form(edit rng)
    phrase = random_phrase(edit rng)
    all = tokenize(form + written(phrase))
    found = best_ending_with(all, 0, word_positions(all, 1, all.size))
    expect found.map(one => (one.span.quote(all), one.fit)) == slow_best(form, phrase)
    if found is not none { found_count += 1 }
  }

  expect found_count > 500
}

// Returns the expansion that's learned from this phrase and the bracket after it.
fn learned(phrase: [PhraseWord], bracket: [Text]) -> Text? {
  before = tokenize(written(phrase))
  pairing = try pairing_at(before + bracket, before.size)
  if pairing.span.end <= before.size { pairing.span.quote(before) } else { none }
}

test "a form with a sign takes a perfect fit, up to one word away, and nothing less" {
  var rng = random.new(1), found_count = 0
  for _ in 0..5_000 {
    form = random_form(edit rng)
    phrase = random_phrase(edit rng)
    last_word = phrase.find_last_where(word => word.gap == " ") else panic("no first word")
    expected = [phrase.size, last_word]
      .filter_map(end => slow_best(form, phrase[..end]))
      .first_where(((_, fit)) => fit == 100)
      .map(((shown, _)) => shown)

    sign = pick(edit rng, ["+", "-", "\u{2010}", "\u{2011}", "–", "−", "++", "+/-", "−/−"])
    expect learned(phrase, tokenize("({form}{sign})")) == expected
    expect learned(phrase, tokenize("[or {form}{sign}, see below]")) == expected

    // Other tokenizers keep several signs together, or leave a hyphen on its word.
    expect learned(phrase, ["-LRB-", form, sign, "-RRB-"]) == expected
    expect learned(phrase, ["(", "{form}-", ")"]) == expected
    if expected is not none { found_count += 1 }
  }

  expect found_count > 100
}

test "a form takes nothing from before its bracket if a comparison follows it, and only then" {
  var rng = random.new(1), found_count = 0
  for _ in 0..3_000 {
    form = random_form(edit rng)
    phrase = random_phrase(edit rng)
    comparison = pick(edit rng, ["=", "<", ">", "≤", "≥", "<=", ">=", "=="])
    expect learned(phrase, tokenize("({form}{comparison}1.4)")) is none
    expect learned(phrase, tokenize("[the {form} {comparison} 2, see below]")) is none
    expect learned(phrase, ["-LRB-", form, comparison, "2", "-RRB-"]) is none

    alone = learned(phrase, ["(", form, ")"])
    remark =
      pick(edit rng, [", 1.4", ": 1.4", "; p < 0.05", ", n = 12", ", > 99%", ": ≥ 2", ", -2"])
    expect learned(phrase, tokenize("({form}{remark})")) == alone
    expect learned(phrase, ["-LRB-", form, "-RRB-", comparison, "2"]) == alone
    if alone is not none { found_count += 1 }
  }

  expect found_count > 100
}
