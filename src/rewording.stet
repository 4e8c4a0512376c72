// Tells a line that was reworded from one that was dropped.
import ./prose { Excerpt, Phrase, Prose }
import ./resemblance { Percent, WordPairs }
import ./wording { Line, Wording }

const min_resemblance = 50

// The lines that another line may have turned into.
pub type Candidates { lines: List<(Line, WordPairs)> }

pub fn Candidates.of(lines: [Line]) -> Candidates {
  claim every line: Line {
    if result.has(line) { lines.has(line) }
  }

  var seen = Set<Text>(), distinct = List<(Line, WordPairs)>()
  for line in lines {
    if seen.add(line.split.words) { distinct.push((line, pairs_of(line))) }
  }

  Candidates { lines: distinct }
}

fn pairs_of(line: Line) -> WordPairs { Wording.of(line.split.words).pairs }

pub spec fn Candidates.has(self, line: Line) -> Bool {
  any candidate in @lines { candidate.0 == line }
}

// Returns the candidates that are close enough to be rewordings of the line, closest first.
fn Candidates.close_to(self, line: Line) -> List<read Line> {
  claim every next in result { @has(next) }

  before = pairs_of(line)
  var close = List<(Percent, read Line)>()
  for (candidate, after) in @lines {
    resemblance = before.resemblance(after)
    if resemblance >= min_resemblance { close.push((resemblance, candidate)) }
  }

  close.sort_by_int(each => -each.0)
  close.map(each => each.1)
}

// Of the candidates that this line of `source` could have become, returns the closest that's
// allowed.
pub fn Candidates.successor(
  self,
  line: Line,
  source: Wording,
  is_allowed: fn(Line) -> Bool,
) -> Line? {
  claim if result is some(found) { @has(found) and could_become(line, found, source) }

  for next in @close_to(line) {
    if could_become(line, next, source) and is_allowed(next) { return next }
  }

  none
}

// What the draft already had isn't a new wording of its line, unless the line was cut down to it.
pub fn could_become(line: Line, next: Line, source: Wording) -> Bool {
  not source.has(next) or is_cut_down(line, next)
}

// Here a hyphen isn't enough to let `next` match part of a word. Its neighbors have to complete it.
pub fn is_cut_down(line: Line, next: Line) -> Bool {
  unhyphenated = Excerpt { ..next.excerpt, phrase: Phrase { words: next.split.words } }
  Prose.of_words(line.split.words).has(unhyphenated, :quotation)
}
