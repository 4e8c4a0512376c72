// Finds the passages that were dropped along the way. Here `wordings` always has one item for each
// position in the tree.
import ./rewording { Candidates }
import ./tree { Tree }
import ./wording { Line, Wording }

// Lines that follow each other in one member of the tree.
pub data Passage { member: Size, lines: List<Line> }

// Returns the lines that no tip has, from the newest draft to the oldest. A line is left out if an
// earlier passage in the result already shows its words.
pub fn find_lost(tree: Tree, wordings: [Wording]) -> List<Passage> {
  require wordings.size == tree.members.size

  claim every passage in result { is_lost(passage, tree, wordings) }

  // Every line that no tip has is shown.
  claim every draft in wordings, line in draft.lines {
    if is_in_no_tip(line.words, tree, wordings) { is_shown(line.words, result) }
  }

  tips = tree.tips()
  var lost = List<Passage>(), seen = Set<Text>(), shown = List<Text>()
  for member, draft in reverse wordings {
    invariant every passage in lost { is_lost(passage, tree, wordings) }
    invariant shown.size == lost.size
    invariant every i, passage in lost { shown[i].bytes == wording.in_a_row(passage.lines) }
    invariant every later in wordings[member..], line in later.lines { seen.has(line.words) }
    invariant every words in seen {
      if is_in_no_tip(words, tree, wordings) { is_shown(words, lost) }
    }

    var is_last_trace = List<Bool>()
    for at, line in draft.lines {
      invariant is_last_trace.size == at
      invariant every i in 0..at {
        if is_last_trace[i] { is_in_no_tip(draft.lines[i].words, tree, wordings) }
      }

      invariant every later in wordings[member + 1..], other in later.lines {
        seen.has(other.words)
      }

      invariant every i in 0..at { seen.has(draft.lines[i].words) }
      invariant every words in seen {
        if is_in_no_tip(words, tree, wordings) {
          is_shown(words, lost)
            or any i in 0..at { is_last_trace[i] and draft.lines[i].words == words }
        }
      }

      is_last_trace.push(
        seen.add(line.words)
          and not tips.any(tip => wordings[tip].has(line))
          and not shown.any(words => words.contains(line.words))
      )
    }

    found = runs(draft.lines, is_last_trace)
    spec before = lost
    for at, lines in found {
      invariant every passage in lost { is_lost(passage, tree, wordings) }
      invariant shown.size == lost.size
      invariant every i, passage in lost { shown[i].bytes == wording.in_a_row(passage.lines) }
      invariant every words in seen {
        if is_shown(words, before) { is_shown(words, lost) }
      }

      invariant every run in found[..at], line in run { is_shown(line.words, lost) }

      shown.push(wording.words_in(lines))
      lost.push(Passage { member, lines })
    }
  }

  lost
}

// The passage's lines are in the member that it names, and in no tip.
pub spec fn is_lost(passage: Passage, tree: Tree, wordings: [Wording]) -> Bool {
  is_quoted(passage, wordings)
    and every line in passage.lines { is_in_no_tip(line.words, tree, wordings) }
}

pub spec fn is_quoted(passage: Passage, wordings: [Wording]) -> Bool {
  wordings.get(passage.member) is some(source)
    and passage.lines.size > 0
    and every line in passage.lines { source.lines.has(line) }
}

pub spec fn is_in_no_tip(words: [u8], tree: Tree, wordings: [Wording]) -> Bool {
  every at, draft in wordings {
    has_child = any member in tree.members { member.parent == at }
    has_child or not draft.words.bytes.contains(words)
  }
}

pub spec fn is_shown(words: [u8], passages: [Passage]) -> Bool {
  any passage in passages { wording.in_a_row(passage.lines).contains(words) }
}

// A lost passage, with the tips' version of each of its lines.
pub data Reworded { passage: Passage, successors: List<Line> }

// Splits the lost passages into those that are really gone, and those whose every line lives on in
// other words.
pub fn set_aside_reworded(
  lost: [Passage],
  tree: Tree,
  wordings: [Wording],
) -> (List<Passage>, List<Reworded>) {
  claim every passage in result.0 { lost.has(passage) }
  claim result.0.size + result.1.size == lost.size

  in_tips = Candidates.of(tree.tips().flat_map(tip => wordings[tip].lines))
  var gone = List<Passage>(), reworded = List<Reworded>()
  for passage in lost {
    successors = passage.lines.filter_map(line => in_tips.successor(line))
    if successors.size == passage.lines.size {
      reworded.push(Reworded { passage, successors })
    } else {
      gone.push(passage)
    }
  }

  (gone, reworded)
}

// A passage that some drafts dropped, and the tips that still have it.
pub data Survivor { passage: Passage, dropped_by: List<Size>, kept_by: List<Size> }

// Returns what a draft dropped from its parent, without rewording it, and some tip still has.
pub fn find_survivors(tree: Tree, wordings: [Wording]) -> List<Survivor> {
  tips = tree.tips()
  var survivors = Map<List<Text>, Survivor>()
  for child, member in tree.members {
    parent = member.parent else continue
    before = wordings[parent]
    after = wordings[child]
    added = Candidates.of(after.lines.filter(line => not before.has(line)))
    is_dropped = before.lines.map(line => not after.has(line) and added.successor(line) is none)
    for run in runs(before.lines, is_dropped) {
      for lines in run.chunks_by(line => holders(line, tips, wordings)) {
        kept_by = holders(lines[0], tips, wordings)
        if kept_by.is_empty() { continue }
        first = Survivor { passage: Passage { member: parent, lines }, dropped_by: [], kept_by }
        survivors.get_or_insert(lines.map(line => line.words), first).dropped_by.push_unique(child)
      }
    }
  }

  survivors.values()
}

fn holders(line: Line, tips: [Size], wordings: [Wording]) -> List<Size> {
  tips.filter(tip => wordings[tip].has(line))
}

// Groups the chosen lines that are next to each other.
fn runs(lines: [Line], is_chosen: [Bool]) -> List<List<Line>> {
  claim every run in result, line in run {
    any at in 0..lines.size { is_chosen[at] and lines[at] == line }
  }

  claim every run in result { run.size > 0 }
  claim every at, line in lines {
    if is_chosen[at] {
      any run in result { run.has(line) }
    }
  }

  var found = List<List<Line>>(), run = List<Line>()
  for at, line in lines {
    if is_chosen[at] {
      run.push(line)
    } else if not run.is_empty() {
      found.push(replace(edit run, []))
    }
  }

  if not run.is_empty() { found.push(run) }
  found
}
