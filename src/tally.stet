// Adds up the misses behind one row of a list.
import ./survey { Miss }

const max_counts = 10

pub data Count { text: Text, attempts: Int }

pub fn count_visits(misses: [Miss]) -> Int { Set.of(misses.map(miss => copy miss.visit)).size }

// Returns the commonest of the texts that `text_of` finds in the misses, commonest first.
pub fn commonest(misses: [Miss], text_of: fn(Miss) -> Text?) -> List<Count> {
  claim every count in result {
    count.attempts > 0 and count.attempts == misses.count(miss => text_of(miss) == count.text)
  }

  texts = misses.filter_map(text_of)
  var totals = Map<Text, Int>()
  for done, text in texts {
    invariant every counted: Text {
      (totals.get(counted) else 0) == texts[..done].count_of(counted)
    }

    invariant every _, total in totals { total > 0 }

    totals.increment(text)
  }

  prove every text: Text {
    texts.count_of(text) == misses.count(miss => text_of(miss) == text)
  }

  var counts = totals.map((text, attempts) => Count { text, attempts })
  counts.sort_by(count => (-count.attempts, count.text[..]))
  counts.truncate(max_counts)
  counts
}
