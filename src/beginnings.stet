// Tells quickly whether any of a long list of texts goes on from a given one.

pub fn is_shortened(text: Str, to: Str) -> Bool { text.size > to.size and text.starts_with(to) }

pub type Beginnings { pub readonly texts: List<Str> }
  claim @texts.is_sorted()

pub fn Beginnings.new(take texts: List<Str>) -> Beginnings {
  claim is_permutation(result.texts, old texts)

  texts.sort()
  Beginnings { texts }
}

pub fn Beginnings.has(self, start: Str) -> Bool {
  claim result == any text in @texts { is_shortened(text, start) }

  // The texts that go on from `start` sort straight after it, so only the next needs a look.
  next = @texts.get(@texts.partition_point(text => text <= start))
  prove every text in @texts {
    if is_shortened(text, start) { start < text }
  } by {
    sorts_after(start, text)
  }

  next is some(first) and first.starts_with(start)
}

// Where a text sorts among others. Those from `from` up to `to` are the ones that start with it.
// Its numbers are small, and are compared without a branch, so that many can be tested at once.
pub data Span { from: i32, to: i32 }

pub fn Span.starts_with(self, start: Span) -> Bool { (start.from <= @from) & (@from < start.to) }

// Any two of the texts can be compared by their spans, however long they are.
pub fn spans(texts: [Str]) -> List<Span> {
  claim result.size == texts.size
  claim every i in 0..texts.size {
    every j in 0..texts.size {
      result[i].starts_with(result[j]) == texts[i].starts_with(texts[j])
        and (result[i].from == result[j].from) == (texts[i] == texts[j])
    }
  }

  var sorted = texts.sorted()
  sorted.dedup()
  texts.map(text => span_in(sorted, text))
}

fn span_in(sorted: [Str], start: Str) -> Span {
  proved require sorted.is_sorted() and sorted.has(start)
  claim sorted.get(result.from) == start and every at in 0..result.from { sorted[at] != start }
  claim every at, text in sorted { (result.from <= at < result.to) == text.starts_with(start) }

  from = sorted.partition_point(text => text < start)
  to = sorted.partition_point(text => text < start or text.starts_with(start))
  prove every text in sorted {
    if text.starts_with(start) { start <= text }
  }

  prove every at in to..sorted.size { not sorted[at].starts_with(start) } by {
    sorts_between(start, sorted[to], sorted[at])
  }

  prove every at in from..to { sorted[at].starts_with(start) } by {
    sorts_between(start, sorted[at], sorted[to - 1])
  }

  Span { from: i32(from), to: i32(to) }
}

proof fn sorts_after(start: [u8], text: [u8]) {
  claim if text.starts_with(start) and text != start { start.less(text) }
}

proof fn sorts_between(start: [u8], middle: [u8], text: [u8]) {
  claim if text.starts_with(start) and not middle.less(start) and not text.less(middle) {
    middle.starts_with(start)
  }
}
