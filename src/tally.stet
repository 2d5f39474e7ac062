// Counts words in a way that can be undone exactly.

// A word whose count falls to 0 is dropped, so that it leaves no trace.
pub type Tally { pub readonly counts: Map<Text, Int> }
  claim every _, count in @counts { count > 0 }

pub Tally is Equal

pub fn Tally.new() -> Tally { Tally { counts: Map() } }

pub fn Tally.count(self, word: Str) -> Int { @counts.get(word) else 0 }

pub fn Tally.add(edit self, words: [Text]) {
  claim every word: Text {
    @count(word) == (old self).count(word) + words.count_of(word)
  }

  for at, added in words {
    invariant every word: Text {
      @count(word) == (old self).count(word) + words[..at].count_of(word)
    }

    @counts.get_or_insert(added, 0) += 1
  }
}

pub fn Tally.remove(edit self, words: [Text]) {
  proved require every word: Text { @count(word) >= words.count_of(word) }
  claim every word: Text {
    @count(word) == (old self).count(word) - words.count_of(word)
  }

  for removed in words {
    if @counts[removed] == 1 { @counts.swap_remove(removed) } else { @counts[removed] -= 1 }
  }
}

// Returns the word with the highest count. A tie goes to the one that sorts first.
pub fn Tally.commonest(self) -> Text? {
  claim if result is some(word) { @count(word) > 0 } else { @counts.is_empty() }

  @counts.entry_list().min_by(entry => (-entry.value, entry.key[..]))?.key
}

// Whether a list has just the words that were counted, each with its count.
pub spec fn Tally.is_listed_in(self, entries: [(Text, Int)]) -> Bool {
  (every entry in entries { entry.1 == @count(entry.0) and entry.1 > 0 })
    and every word, count in @counts { entries.has((word, count)) }
}

// Returns each word with its count, commonest first.
pub fn Tally.ranked(self) -> List<(Text, Int)> {
  claim @is_listed_in(result)

  @counts.map((word, count) => (Text(word), count)).sorted_by(((word, count)) => (-count, word[..]))
}
