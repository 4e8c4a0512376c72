// Measures how alike two texts are, by their pairs of neighboring words. Pairs survive edits and
// rewrapping better than whole lines do, and unlike single words they seldom match by chance.
import xxh
import ./splitting { Words, split_figures }

pub type Percent = Int where 0 <= it <= 100

// A hash of each word together with the word before it, in ascending order.
pub type WordPairs { hashes: List<u64> }

pub fn WordPairs.of(words: Words) -> WordPairs {
  parts = split_figures(words)
  var hashes = List<u64>(), previous: u64 = 0
  for word in parts.words() {
    hashes.push(xxh.xxh64(word, seed: previous))
    previous = xxh.xxh64(word)
  }

  hashes.sort()
  WordPairs { hashes }
}

pub fn WordPairs.count(self) -> Size { @hashes.size }

pub fn WordPairs.shared_with(self, other: WordPairs) -> Size { count_shared(@hashes, other.hashes) }

// The share of the two texts' pairs that both of them have.
pub fn WordPairs.resemblance(self, other: WordPairs) -> Percent {
  total = @count() + other.count()
  if total == 0 { return 0 }
  200 * @shared_with(other) / total
}

// The most that any text which begins with `start` could resemble this one.
pub fn WordPairs.best_resemblance(self, start: WordPairs) -> Percent {
  if start.count() <= @count() { return 100 }
  200 * @count() / (@count() + start.count())
}

// Counts the items that two sorted lists have in common.
fn count_shared(a: [u64], b: [u64]) -> Size {
  var shared = 0, i = 0, j = 0
  while i < a.size and j < b.size {
    if a[i] < b[j] {
      i += 1
    } else if a[i] > b[j] {
      j += 1
    } else {
      shared += 1
      i += 1
      j += 1
    }
  }

  shared
}
