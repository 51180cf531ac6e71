// Adds up the misses behind one row of a list.
import ./survey { Miss }

const max_counts = 10

pub data Count { text: Text, attempts: Int }

pub fn count_visits(misses: [Miss]) -> Int { Set.of(misses.map(miss => copy miss.visit)).size }

// Returns the commonest of the texts that `text_of` finds in the misses, commonest first.
pub fn commonest(misses: [Miss], text_of: fn(Miss) -> Text?) -> List<Count> {
  var totals = Map<Text, Int>()
  for text in misses.filter_map(text_of) { totals.increment(text) }
  var counts = totals.map((text, attempts) => Count { text, attempts })
  counts.sort_by(count => (-count.attempts, count.text[..]))
  counts.truncate(max_counts)
  counts
}
