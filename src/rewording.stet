// Tells a line that was reworded from one that was dropped.
import ./wording { Line, Wording }

const min_resemblance = 50

// The lines that another line may have turned into.
pub type Candidates { lines: List<(Line, Wording)> }

pub fn Candidates.of(lines: [Line]) -> Candidates {
  claim every line: Line {
    if result.has(line) { lines.has(line) }
  }

  var seen = Set<Text>(), distinct = List<(Line, Wording)>()
  for line in lines {
    if seen.add(line.words) { distinct.push((line, Wording.of(line.words))) }
  }

  Candidates { lines: distinct }
}

pub spec fn Candidates.has(self, line: Line) -> Bool {
  any candidate in @lines { candidate.0 == line }
}

// Returns a successor for each of these lines of `source`, or none unless they all have one.
pub fn Candidates.successors(self, lines: [Line], source: Wording) -> List<Line>? {
  claim if result is some(found) {
    found.size == lines.size
      and every at, next in found { @has(next) and could_become(lines[at], next, source) }
  }

  var found = List<Line>()
  for line in lines { found.push(try @successor(line, source)) }
  found
}

// Returns the candidate that's most like this line of `source`, if any is close enough to be a
// rewording of it.
pub fn Candidates.successor(self, line: Line, source: Wording) -> Line? {
  claim if result is some(found) { @has(found) and could_become(line, found, source) }

  before = Wording.of(line.words)
  var closest: Line? = none, best = min_resemblance - 1
  for (candidate, after) in @lines {
    resemblance = wording.resemblance(before, after)
    if resemblance > best and could_become(line, candidate, source) {
      closest = candidate
      best = resemblance
    }
  }

  closest
}

// What the draft already had isn't a new wording of its line, unless the line was cut down to it.
fn could_become(line: Line, next: Line, source: Wording) -> Bool {
  line.words.contains(next.words) or not source.has(next)
}
