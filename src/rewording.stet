// Tells a line that was reworded from one that was dropped.
import ./wording { Line, Wording }

const min_resemblance = 50

// The lines that another line may have turned into.
pub type Candidates { lines: List<(Line, Wording)> }

pub fn Candidates.of(lines: [Line]) -> Candidates {
  claim every line: Line {
    if result.has(line) { lines.has(line) }
  }

  var seen = Set<Text>(), distinct = List<(Line, Wording)>()
  for line in lines {
    if seen.add(line.words) { distinct.push((line, Wording.of(line.words))) }
  }

  Candidates { lines: distinct }
}

pub spec fn Candidates.has(self, line: Line) -> Bool {
  any candidate in @lines { candidate.0 == line }
}

// Returns the candidate that's most like the line, if any is close enough to be a rewording of it.
pub fn Candidates.successor(self, line: Line) -> Line? {
  claim if result is some(found) { @has(found) }

  before = Wording.of(line.words)
  (closest, after) = try @lines.max_by(((_, candidate)) => wording.resemblance(before, candidate))
  if wording.resemblance(before, after) >= min_resemblance { closest } else { none }
}
