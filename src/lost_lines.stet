// Finds the lines that no tip has, and the last draft that had each.
import ./coverage { Coverage, is_shown }
import ./passages { Passage, is_quoted, is_tip, runs }
import ./prose { Phrase }
import ./tree { Tree }
import ./wording { Line, Wording }

// Returns the lines that no tip has, from the newest draft to the oldest. A line is left out if an
// earlier passage in the result already shows its words.
pub fn find_lost(tree: Tree, wordings: [Wording]) -> List<Passage> {
  require wordings.size == tree.members.size

  claim every passage in result { is_lost(passage, tree, wordings) }

  // Every line that no tip has is shown.
  claim every draft in wordings, line in draft.lines {
    if is_in_no_tip(line, tree, wordings) { is_shown(line, result) }
  }

  var covered = Coverage.of(tree.tips().map(tip => wordings[tip].prose))
  for member, draft in reverse wordings {
    for lines in runs(draft.lines, last_traces(draft.lines, edit covered)) {
      covered.show(Passage { member, lines })
    }
  }

  covered.passages
}

// For each of a draft's lines, whether it has to be shown. Of those with one phrase, only the first
// that isn't covered does.
fn last_traces(lines: [Line], edit covered: Coverage) -> List<Bool> {
  var is_last_trace = List<Bool>(), chosen = Set<Phrase>()
  for line in lines {
    is_chosen = not chosen.has(line.phrase()) and not covered.has(line)
    if is_chosen { chosen.add(line.phrase()) }
    is_last_trace.push(is_chosen)
  }

  is_last_trace
}

// The passage's lines are in the member that it names, and in no tip.
pub spec fn is_lost(passage: Passage, tree: Tree, wordings: [Wording]) -> Bool {
  is_quoted(passage, wordings)
    and every line in passage.lines { is_in_no_tip(line, tree, wordings) }
}

pub spec fn is_in_no_tip(line: Line, tree: Tree, wordings: [Wording]) -> Bool {
  every at, draft in wordings { not (is_tip(at, tree) and draft.has(line)) }
}
