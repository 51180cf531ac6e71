// Tells quickly whether any of a long list of texts goes on from a given one.

pub fn is_shortened(text: Str, to: Str) -> Bool { text.size > to.size and text.starts_with(to) }

pub type Beginnings { pub readonly texts: List<Str> }
  claim @texts.is_sorted()

pub fn Beginnings.new(take texts: List<Str>) -> Beginnings {
  claim is_permutation(result.texts, old texts)

  texts.sort()
  Beginnings { texts }
}

pub fn Beginnings.has(self, start: Str) -> Bool {
  claim result == any text in @texts { is_shortened(text, start) }

  // The texts that go on from `start` sort straight after it, so only the next needs a look.
  next = @texts.get(@texts.partition_point(text => text <= start))
  prove every text in @texts {
    if is_shortened(text, start) { start < text }
  } by {
    sorts_after(start, text)
  }

  next is some(first) and first.starts_with(start)
}

proof fn sorts_after(start: [u8], text: [u8]) {
  claim if text.starts_with(start) and text != start { start.less(text) }
}
