import ./tokens { tokenize }

fn found_in(all: [Text]) -> List<Text> {
  var lines = List<Text>()
  for at in 0..all.size {
    pairing = pairing_at(all, at) else continue
    lines.push("{all[pairing.position]} = {spell(all[pairing.start..pairing.end])}")
  }

  lines
}

fn pairs(text: Str) -> List<Text> { found_in(tokenize(text)) }

test "a definition is found however it's written" {
  text = each(
    "We used magnetic resonance imaging (MRI) twice.",
    "magnetic resonance imaging [MRI]",
    "modern magnetic resonance imaging (MRI; Smith, 1999)",
    "magnetic resonance imaging (MRI, see below)",
    "“magnetic resonance imaging” (hereafter the “MRI”)",
    "a scan (by magnetic resonance imaging (MRI))",
    "a magnetic resonance imaging scanner (MRI)",
    "an MRI (magnetic resonance imaging) scan",
    "“MRI” (short for magnetic resonance imaging)",
    "MRI (i.e., magnetic resonance imaging, which is slow)",
  )

  expect pairs(text) == ["MRI = magnetic resonance imaging"]
}

expect pairs("OTC (over the counter)") == ["OTC = over the counter"]
expect pairs("ETL (extract, transform, load)") == ["ETL = extract, transform, load"]
expect pairs("we extract, transform, and load (ETL)") == ["ETL = extract, transform, and load"]
expect pairs("two central processing units (CPUs)") == ["CPUs = central processing units"]
expect pairs("the United States (U.S.)") == ["U.S. = United States"]
expect pairs("revolutions per minute (rpm)") == ["rpm = revolutions per minute"]
expect pairs("dots per inch (dpi)") == ["dpi = dots per inch"]
expect pairs("hemoglobin (Hb) and heart rate (HR)") == ["Hb = hemoglobin", "HR = heart rate"]

test "other tokenizers' hyphens and brackets are understood" {
  expect found_in(["T", "-", "cell", "receptor", "-LRB-", "TCR", "-RRB-"])
    == ["TCR = T-cell receptor"]
  expect found_in(["-RRB-", "-LRB-", "red", "rubber", "ball", "-RRB-"]).is_empty()
}

test "brackets that define nothing are passed over" {
  text = each(
    "(MRI)",
    "()",
    "magnetic resonance imaging (MRI",
    "It was magnetic. Resonance imaging (MRI)",
    "imaging by magnetic resonance (MRI)",
    "the parish (Paris)",
    "in 19 of 99 (1999)",
    "an MRI image (MRI)",
    "Nasa (NASA)",
    "M.R.I. (MRI)",
    "clusters export (CLUSTER)",
    "ftp-pasv (FTP)",
    "10 minutes (10m)",
    "in the firmware (if)",
    "it can be used to sign certificate requests (CSR)",
    "a neural network (ANN)",
    "MS (see Miller and Smith)",
    "magnetic resonance imaging (MRI is slow)",
  )

  expect pairs(text).is_empty()
}

test "a definition needs a fit of 55" {
  enough = "alpha {"zoo ".repeat(6)}bravo charlie delta echo foxtrot golf hotel"
  expect alignment.fit("ABCDEFGH", enough) == 55
  expect pairs("{enough} (ABCDEFGH)") == ["ABCDEFGH = {enough}"]

  too_little = "abcdefx zoo zoo golf hotel"
  expect alignment.fit("ABCDEFGH", too_little) == 54
  expect pairs("{too_little} (ABCDEFGH)").is_empty()
}

test "a form that could be a word, or is a word away from its expansion, needs a perfect fit" {
  expect pairs("deoxyribonucleic acid (DNA)") == ["DNA = deoxyribonucleic acid"]
  expect pairs("deoxyribonucleic acid (dna)").is_empty()
  expect pairs("deoxyribonucleic acid test (DNA)").is_empty()
  expect pairs("heart rate test value (HR)").is_empty()
}

test "an expansion begins with an article or a conjunction only if that has a capital" {
  start = each("A", "An", "And", "Of", "Or", "The")
  form = "{start[..1]}HR"
  expect pairs("{start} heart rate ({form})") == ["{form} = {start} heart rate"]
  expect pairs("{start.lower_ascii()} heart rate ({form})").is_empty()
}

test "an expansion doesn't cross a bracket or the end of a clause" {
  mark = each("(", ")", "[", "]", ".", ";", ":", "?", "!", "—")
  expect pairs(each("blood {mark} pressure (BP)", "BP (blood {mark} pressure)")).is_empty()
}

test "every kind of bracket makes a definition" {
  (opening, closing) = each(("[", "]"), ("（", "）"), ("-LRB-", "-RRB-"), ("-LSB-", "-RSB-"))
  expect found_in(["heart", "rate", opening, "HR", closing]) == ["HR = heart rate"]
}

expect pairs("М.Г.У. (Московский государственный университет)").size == 1

expect pairs("Food and Drug Administration (hereafter, FDA)")
  == ["FDA = Food and Drug Administration"]

expect pairs("also known as (aka)") == ["aka = also known as"]

test "every lead-in works both ways round, with or without a comma or a remark" {
  comma = each("", ",")
  remark = each("", ", see below", "; 1999")
  for word in lead_ins {
    expect pairs("blood pressure ({word}{comma} BP{remark})") == ["BP = blood pressure"]
    expect pairs("BP ({word}{comma} blood pressure{remark})") == ["BP = blood pressure"]
  }
}

expect pairs("gas analyzer (GA)") == ["GA = gas analyzer"]

test "a plural repeats its short form, and a singular that ends in s doesn't" {
  (word, count) =
    each(("bus", 1), ("bias", 1), ("lens", 1), ("iris", 1), ("ids", 0), ("cpus", 0), ("maps", 0))
  form = word.trim_suffix("s").upper_ascii()
  expect pairs("{word} {form.last_bytes(1)}xx ({form})").size == count
}
