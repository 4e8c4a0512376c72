// Finds the lines that no tip has, and the last draft that had each.
import ./coverage { Coverage, is_shown, none_has }
import ./passages { Passage, is_quoted, is_tip, runs }
import ./prose { Phrase, Prose }
import ./tree { Tree }
import ./wording { Line, Wording }

// Returns the lines that no tip has, from the newest draft to the oldest. A line is left out if an
// earlier passage in the result already shows its words.
pub fn find_lost(tree: Tree, wordings: [Wording]) -> List<Passage> {
  require wordings.size == tree.members.size

  claim every passage in result { is_lost(passage, tree, wordings) }

  // Every line that no tip has is shown.
  claim every draft in wordings, line in draft.lines {
    if is_in_no_tip(line, tree, wordings) { is_shown(line, result) }
  }

  tips = tip_texts(tree, wordings)
  var covered = Coverage.of(tips)
  for member, draft in reverse wordings {
    invariant every passage in covered.passages { is_lost(passage, tree, wordings) }
    invariant every later in wordings[member..], line in later.lines {
      if none_has(tips, line) { is_shown(line, covered.passages) }
    }

    show_lost(member, draft.lines, edit covered)
  }

  covered.passages
}

fn tip_texts(tree: Tree, wordings: [Wording]) -> List<Frozen<Prose>> {
  proved require wordings.size == tree.members.size

  claim every line: Line { none_has(result, line) == is_in_no_tip(line, tree, wordings) }

  tree.tips().map(tip => wordings[tip].prose)
}

// Shows each run of the member's lines that isn't covered yet.
fn show_lost(member: Size, lines: [Line], edit covered: Coverage) {
  claim covered.tips == old covered.tips
  claim every passage in old covered.passages { covered.passages.has(passage) }
  claim every passage in covered.passages {
    (old covered.passages).has(passage)
      or (passage.member == member
        and passage.lines.size > 0
        and every line in passage.lines { lines.has(line) and none_has(covered.tips, line) })
  }

  claim every line in lines {
    if none_has(covered.tips, line) { is_shown(line, covered.passages) }
  }

  found = runs(lines, last_traces(lines, edit covered))
  for at, run in found {
    invariant every done in found[..at] { covered.passages.has(Passage { member, lines: done }) }

    covered.show(Passage { member, lines: run })
  }
}

// For each of a draft's lines, whether it has to be shown. Of those with one phrase, only the first
// that isn't covered does.
fn last_traces(lines: [Line], edit covered: Coverage) -> List<Bool> {
  claim covered.tips == old covered.tips and covered.passages == old covered.passages
  claim result.size == lines.size
  claim every at, line in lines {
    if result[at] { none_has(covered.tips, line) }
  }

  claim every line in lines {
    if none_has(covered.tips, line) {
      is_shown(line, covered.passages) or is_marked_phrase(line.phrase(), lines, result)
    }
  }

  var is_last_trace = List<Bool>(), chosen = Set<Phrase>()
  for line in lines {
    is_chosen = not chosen.has(line.phrase()) and not covered.has(line)
    if is_chosen { chosen.add(line.phrase()) }
    is_last_trace.push(is_chosen)
  }

  is_last_trace
}

spec fn is_marked_phrase(phrase: Phrase, lines: [Line], marks: [Bool]) -> Bool {
  any at, is_marked in marks { is_marked and lines.get(at)?.excerpt.phrase == phrase }
}

// The passage's lines are in the member that it names, and in no tip.
pub spec fn is_lost(passage: Passage, tree: Tree, wordings: [Wording]) -> Bool {
  is_quoted(passage, wordings)
    and every line in passage.lines { is_in_no_tip(line, tree, wordings) }
}

pub spec fn is_in_no_tip(line: Line, tree: Tree, wordings: [Wording]) -> Bool {
  every at, draft in wordings { not (is_tip(at, tree) and draft.has(line)) }
}
