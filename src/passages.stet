// Finds the passages that were dropped along the way. Here `wordings` always has one item for each
// position in the tree.
import ./prose { Prose }
import ./rewording { Candidates }
import ./tree { Tree }
import ./wording { Line, Wording }

// Lines that follow each other in one member of the tree.
pub data Passage { member: Size, lines: List<Line> }

// Returns the lines that no tip has, from the newest draft to the oldest. A line is left out if an
// earlier passage in the result already shows its words.
pub fn find_lost(tree: Tree, wordings: [Wording]) -> List<Passage> {
  require wordings.size == tree.members.size

  claim every passage in result { is_lost(passage, tree, wordings) }

  // Every line that no tip has is shown.
  claim every draft in wordings, line in draft.lines {
    if is_in_no_tip(line.phrase, tree, wordings) { is_shown(line.phrase, result) }
  }

  tips = tree.tips()
  var lost = List<Passage>(), seen = Set<Text>(), shown = List<Prose>()
  for member, draft in reverse wordings {
    invariant every passage in lost { is_lost(passage, tree, wordings) }
    invariant shown.size == lost.size
    invariant every i, passage in lost { identical(shown[i], wording.prose_of(passage.lines)) }
    invariant every later in wordings[member..], line in later.lines { seen.has(line.phrase) }
    invariant every words in seen {
      if is_in_no_tip(words, tree, wordings) { is_shown(words, lost) }
    }

    var is_last_trace = List<Bool>()
    for at, line in draft.lines {
      invariant is_last_trace.size == at
      invariant every i in 0..at {
        if is_last_trace[i] { is_in_no_tip(draft.lines[i].phrase, tree, wordings) }
      }

      invariant every later in wordings[member + 1..], other in later.lines {
        seen.has(other.phrase)
      }

      invariant every i in 0..at { seen.has(draft.lines[i].phrase) }
      invariant every words in seen {
        if is_in_no_tip(words, tree, wordings) {
          is_shown(words, lost)
            or any i in 0..at { is_last_trace[i] and draft.lines[i].phrase == words }
        }
      }

      is_last_trace.push(
        seen.add(line.phrase)
          and not tips.any(tip => wordings[tip].has(line))
          and not shown.any(passage => passage.has(line.phrase, :same))
      )
    }

    found = runs(draft.lines, is_last_trace)
    spec before = lost
    for at, lines in found {
      invariant every passage in lost { is_lost(passage, tree, wordings) }
      invariant shown.size == lost.size
      invariant every i, passage in lost { identical(shown[i], wording.prose_of(passage.lines)) }
      invariant every words in seen {
        if is_shown(words, before) { is_shown(words, lost) }
      }

      invariant every run in found[..at], line in run { is_shown(line.phrase, lost) }

      shown.push(wording.prose_of(lines))
      lost.push(Passage { member, lines })
    }
  }

  lost
}

// The passage's lines are in the member that it names, and in no tip.
pub spec fn is_lost(passage: Passage, tree: Tree, wordings: [Wording]) -> Bool {
  is_quoted(passage, wordings)
    and every line in passage.lines { is_in_no_tip(line.phrase, tree, wordings) }
}

pub spec fn is_quoted(passage: Passage, wordings: [Wording]) -> Bool {
  wordings.get(passage.member) is some(source)
    and passage.lines.size > 0
    and every line in passage.lines { source.lines.has(line) }
}

pub spec fn is_in_no_tip(words: [u8], tree: Tree, wordings: [Wording]) -> Bool {
  every at, draft in wordings { not (is_tip(at, tree) and draft.has_words(words)) }
}

pub spec fn is_tip(at: Int, tree: Tree) -> Bool {
  0 <= at < tree.members.size
    and (tree.members[at].is_in_use or every member in tree.members { member.parent != at })
}

pub spec fn is_shown(words: [u8], passages: [Passage]) -> Bool {
  any passage in passages { wording.prose_of(passage.lines).has(words, :same) }
}

// A lost passage, with the tips' version of each of its lines.
pub data Reworded { passage: Passage, successors: List<Line> }

// Splits the lost passages into those that are really gone, and those whose every line lives on in
// other words.
pub fn set_aside_reworded(
  lost: [Passage],
  tree: Tree,
  wordings: [Wording],
) -> (List<Passage>, List<Reworded>) {
  require wordings.size == tree.members.size

  // Each passage goes to one side or the other, unchanged.
  claim every passage in result.0 { lost.has(passage) }
  claim every each in result.1 { lost.has(each.passage) }
  claim every passage in lost {
    result.0.has(passage) or result.1.any(each => each.passage == passage)
  }

  claim result.0.size + result.1.size == lost.size

  claim every each in result.1 { lives_on(each, tree, wordings) }
  claim every each in result.1, successor in each.successors {
    runs_forward(each.passage.member, successor.phrase, tree, wordings)
  }

  var in_tips = TipLines.of(tree, wordings)
  var gone = List<Passage>(), reworded = List<Reworded>()
  for passage in lost {
    if in_tips.successors(passage) is some(successors) {
      reworded.push(Reworded { passage, successors })
    } else {
      gone.push(passage)
    }
  }

  (gone, reworded)
}

// Each of the passage's lines has a successor, which is a line of a tip. The passage's own draft
// didn't have that already, except as part of the line, which was then cut short.
pub spec fn lives_on(reworded: Reworded, tree: Tree, wordings: [Wording]) -> Bool {
  reworded.successors.size == reworded.passage.lines.size
    and every at, successor in reworded.successors {
      is_line_of_tip(successor, tree, wordings)
        and (not has_words(reworded.passage.member, successor.phrase, wordings)
          or reworded.passage.lines[at].words.contains(successor.words))
    }
}

// If an ancestor of the member had the words, so does a tip that descends from the member.
pub spec fn runs_forward(member: Size, words: [u8], tree: Tree, wordings: [Wording]) -> Bool {
  (every at: Size {
    not (tree.is_ancestor(at, member) and has_words(at, words, wordings))
  })
    or any at: Size {
      is_tip(at, tree) and tree.is_ancestor(member, at) and has_words(at, words, wordings)
    }
}

spec fn is_line_of_tip(line: Line, tree: Tree, wordings: [Wording]) -> Bool {
  any at, draft in wordings { is_tip(at, tree) and draft.lines.has(line) }
}

// The lines that a lost one may have turned into.
type TipLines {
  tree: read Tree,
  wordings: [Wording],
  tips: List<Size>,
  candidates: Candidates,
  // By a line's phrase. Many lost lines may be close to one, so it's searched for only once.
  known_steps_back: Map<Text, List<Bool>> = Map(),
}
  claim @wordings.size == @tree.members.size
  claim every at: Size { @tips.has(at) == is_tip(at, @tree) }
  claim every line: Line {
    if @candidates.has(line) { is_line_of_tip(line, @tree, @wordings) }
  }

  claim every words, marks in @known_steps_back { are_steps_back(marks, words, @tree, @wordings) }

fn TipLines.of(tree: Tree, wordings: [Wording]) -> TipLines {
  require wordings.size == tree.members.size

  candidates = Candidates.of(lines_of_tips(tree, wordings))
  TipLines { tree, wordings, tips: tree.tips(), candidates }
}

// Returns a successor for each of the passage's lines, or none unless they all have one.
fn TipLines.successors(edit self, passage: Passage) -> List<Line>? {
  claim if result is some(successors) {
    lives_on(Reworded { passage, successors }, @tree, @wordings)
      and every next in successors { runs_forward(passage.member, next.phrase, @tree, @wordings) }
  }

  var found = List<Line>()
  for line in passage.lines { found.push(try @successor(line, passage.member)) }
  found
}

fn TipLines.successor(edit self, line: Line, member: Size) -> Line? {
  claim if result is some(next) {
    is_line_of_tip(next, @tree, @wordings)
      and rewording.could_become(line, next, @wordings[member])
      and runs_forward(member, next.phrase, @tree, @wordings)
  }

  for next in @candidates.close_to(line) {
    if not rewording.could_become(line, next, @wordings[member]) { continue }
    is_step_back = @known_steps_back.get_or_insert_by(next.phrase, () => {
      steps_back(next, @tips, @tree, @wordings)
    })

    if not is_step_back[member] { return next }
  }

  none
}

// For each member, whether an ancestor already had the line, and no tip below the member has it.
fn steps_back(line: Line, tips: [Size], tree: Tree, wordings: [Wording]) -> List<Bool> {
  proved require wordings.size == tree.members.size
  proved require every at: Size { tips.has(at) == is_tip(at, tree) }

  claim are_steps_back(result, line.phrase, tree, wordings)

  has_line = wordings.map(draft => draft.has(line))
  was_earlier = tree.below_any(has_line)
  is_later = tree.above_any(tips.filter(tip => has_line[tip]))
  List.filled_by(wordings.size, member => was_earlier[member] and not is_later[member])
}

spec fn are_steps_back(marks: [Bool], words: [u8], tree: Tree, wordings: [Wording]) -> Bool {
  every member, is_marked in marks { is_marked != runs_forward(member, words, tree, wordings) }
}

fn lines_of_tips(tree: Tree, wordings: [Wording]) -> List<Line> {
  claim every line in result { is_line_of_tip(line, tree, wordings) }

  var lines = List<Line>()
  for tip in tree.tips() { lines.extend(wordings[tip].lines) }

  lines
}

// A passage that some drafts dropped, and the tips that still have it.
pub data Survivor { passage: Passage, dropped_by: List<Size>, kept_by: List<Size> }

// Returns what a draft dropped from its parent, without rewording it, and some tip still has.
pub fn find_survivors(tree: Tree, wordings: [Wording]) -> List<Survivor> {
  require wordings.size == tree.members.size

  claim every survivor in result { survives(survivor, tree, wordings) }

  tips = tree.tips()
  prove every at: Size { tips.has(at) == is_tip(at, tree) }
  var survivors = Map<List<Text>, Survivor>()
  for child, member in tree.members {
    invariant are_survivors(survivors, tree, wordings)

    parent = member.parent else continue
    for run in dropped_runs(wordings[parent], wordings[child]) {
      for lines in run.chunks_by(line => holders(line, tips, wordings)) {
        kept_by = holders(lines[0], tips, wordings)
        if kept_by.is_empty() { continue }
        prove every line in lines { are_holders(kept_by, line.phrase, tree, wordings) }
        prove every line in lines { has_dropped(child, line.phrase, tree, wordings) }
        first = Survivor { passage: Passage { member: parent, lines }, dropped_by: [], kept_by }
        prove is_quoted(first.passage, wordings)
        key = lines.map(line => line.phrase)
        prove if survivors.get(key) is some(known) {
          known.passage.lines.size == lines.size
            and every i, line in known.passage.lines { line.phrase == lines[i].phrase }
        }

        survivors.get_or_insert(key, first).dropped_by.push_unique(child)
        prove survivors.get(key) is some(noted) and survives(noted, tree, wordings)
      }
    }
  }

  survivors.values()
}

// The runs of lines that `after` has neither kept nor reworded.
fn dropped_runs(before: Wording, after: Wording) -> List<List<Line>> {
  claim every run in result, line in run { before.lines.has(line) and not after.has(line) }

  added = Candidates.of(after.lines.filter(line => not before.has(line)))
  is_dropped =
    before.lines.map(line => not after.has(line) and added.successor(line, before) is none)
  runs(before.lines, is_dropped)
}

spec fn are_survivors(
  by_words: Map<List<Text>, Survivor>,
  tree: Tree,
  wordings: [Wording],
) -> Bool {
  every key, survivor in by_words {
    key.size == survivor.passage.lines.size
      and (every i, line in survivor.passage.lines { key[i] == line.phrase })
      and survives(survivor, tree, wordings)
  }
}

pub spec fn survives(survivor: Survivor, tree: Tree, wordings: [Wording]) -> Bool {
  is_quoted(survivor.passage, wordings)
    and survivor.kept_by.size > 0
    and survivor.dropped_by.size > 0
    and every line in survivor.passage.lines {
      are_holders(survivor.kept_by, line.phrase, tree, wordings)
        and every child in survivor.dropped_by { has_dropped(child, line.phrase, tree, wordings) }
    }
}

// They're just the tips that have the words.
spec fn are_holders(named: [Size], words: [u8], tree: Tree, wordings: [Wording]) -> Bool {
  every at: Size {
    named.has(at) == (is_tip(at, tree) and has_words(at, words, wordings))
  }
}

// Its parent has the words, and it doesn't.
spec fn has_dropped(child: Size, words: [u8], tree: Tree, wordings: [Wording]) -> Bool {
  tree.members.get(child)?.parent is some(parent)
    and has_words(parent, words, wordings)
    and not has_words(child, words, wordings)
}

spec fn has_words(at: Size, words: [u8], wordings: [Wording]) -> Bool {
  wordings.get(at) is some(draft) and draft.has_words(words)
}

fn holders(line: Line, tips: [Size], wordings: [Wording]) -> List<Size> {
  claim every at: Size {
    result.has(at) == (tips.has(at) and has_words(at, line.phrase, wordings))
  }

  tips.filter(tip => wordings[tip].has(line))
}

// Groups the chosen lines that are next to each other.
fn runs(lines: [Line], is_chosen: [Bool]) -> List<List<Line>> {
  claim every run in result, line in run {
    any at in 0..lines.size { is_chosen[at] and lines[at] == line }
  }

  claim every run in result { run.size > 0 }
  claim every at, line in lines {
    if is_chosen[at] {
      any run in result { run.has(line) }
    }
  }

  var found = List<List<Line>>(), run = List<Line>()
  for at, line in lines {
    if is_chosen[at] {
      run.push(line)
    } else if not run.is_empty() {
      found.push(replace(edit run, []))
    }
  }

  if not run.is_empty() { found.push(run) }
  found
}
