// Finds the passages that were dropped along the way. Here `wordings` always has one item for each
// position in the tree.
import ./prose { Phrase, Prose }
import ./rewording { Candidates }
import ./tree { Tree }
import ./wording { Line, Wording }

// Lines that follow each other in one member of the tree.
pub data Passage { member: Size, lines: List<Line> }

// Returns the lines that no tip has, from the newest draft to the oldest. A line is left out if an
// earlier passage in the result already shows its words.
pub fn find_lost(tree: Tree, wordings: [Wording]) -> List<Passage> {
  require wordings.size == tree.members.size

  claim every passage in result { is_lost(passage, tree, wordings) }

  // Every line that no tip has is shown.
  claim every draft in wordings, line in draft.lines {
    if is_in_no_tip(line, tree, wordings) { is_shown(line, result) }
  }

  tips = tree.tips()

  // A phrase is settled once no line with it can need showing, whatever that line's neighbors are.
  var lost = List<Passage>(), settled = Set<Phrase>(), shown = List<Prose>()
  for member, draft in reverse wordings {
    invariant every passage in lost { is_lost(passage, tree, wordings) }
    invariant shown.size == lost.size
    invariant every i, passage in lost { shown[i] == wording.prose_of(passage.lines) }
    invariant every later in wordings[member..], line in later.lines {
      if is_in_no_tip(line, tree, wordings) { is_shown(line, lost) }
    }

    invariant every phrase in settled {
      is_in_a_tip_alone(phrase, tips, wordings) or is_shown_alone(phrase, lost)
    }

    var is_last_trace = List<Bool>()
    for at, line in draft.lines {
      invariant is_last_trace.size == at
      invariant every i in 0..at {
        if is_last_trace[i] { is_in_no_tip(draft.lines[i], tree, wordings) }
      }

      invariant every phrase in settled {
        is_in_a_tip_alone(phrase, tips, wordings)
          or is_shown_alone(phrase, lost)
          or is_marked_phrase(phrase, draft.lines, is_last_trace)
      }

      invariant every done in draft.lines[..at] {
        if is_in_no_tip(done, tree, wordings) { settled.has(done.phrase()) or is_shown(done, lost) }
      }

      if settled.has(line.phrase()) {
        is_last_trace.push(false)
        continue
      }

      trace = trace_of(line, tips, wordings, shown)
      if trace != :with_neighbors { settled.add(line.phrase()) }
      is_last_trace.push(trace == :missing)
    }

    found = runs(draft.lines, is_last_trace)
    spec before = lost
    for at, lines in found {
      invariant every passage in lost { is_lost(passage, tree, wordings) }
      invariant shown.size == lost.size
      invariant every i, passage in lost { shown[i] == wording.prose_of(passage.lines) }
      invariant every passage in before { lost.has(passage) }
      invariant every run in found[..at], line in run { is_shown_alone(line.phrase(), lost) }

      shown.push(wording.prose_of(lines))
      lost.push(Passage { member, lines })
    }

    prove every phrase in settled {
      is_in_a_tip_alone(phrase, tips, wordings) or is_shown_alone(phrase, lost)
    }

    prove every line: Line {
      if is_shown(line, before) or is_shown_alone(line.phrase(), lost) { is_shown(line, lost) }
    }

    prove every line in draft.lines {
      if is_in_no_tip(line, tree, wordings) { is_shown(line, lost) }
    }
  }

  lost
}

// Whether a tip has a line or a passage shows it, and if its neighbors had to complete a word.
type Trace = alone | with_neighbors | missing

fn trace_of(line: Line, tips: [Size], wordings: [Wording], shown: [Prose]) -> Trace {
  claim (result == :missing)
    == ((every tip in tips { not has_line(tip, line, wordings) })
      and every passage in shown { not passage.has(line.excerpt, :quotation) })
  claim if result == :alone {
    is_in_a_tip_alone(line.phrase(), tips, wordings)
      or any passage in shown { passage.is_seen_whole(line.phrase(), :quotation) }
  }

  is_alone = if tips.first_where(tip => wordings[tip].has(line)) is some(tip) {
    wordings[tip].prose.has_without_neighbors(line.phrase(), :line)
  } else {
    passage =
      shown.first_where(passage => passage.has(line.excerpt, :quotation)) else return :missing
    passage.has_without_neighbors(line.phrase(), :quotation)
  }

  if is_alone { :alone } else { :with_neighbors }
}

spec fn is_in_a_tip_alone(phrase: Phrase, tips: [Size], wordings: [Wording]) -> Bool {
  any tip in tips {
    wordings.get(tip) is some(draft) and draft.prose.is_seen_whole(phrase, :line)
  }
}

spec fn is_shown_alone(phrase: Phrase, passages: [Passage]) -> Bool {
  any passage in passages {
    has_phrase(passage, phrase) or wording.prose_of(passage.lines).is_seen_whole(phrase, :quotation)
  }
}

spec fn is_marked_phrase(phrase: Phrase, lines: [Line], marks: [Bool]) -> Bool {
  any at, is_marked in marks { is_marked and lines.get(at)?.phrase() == phrase }
}

// The passage's lines are in the member that it names, and in no tip.
pub spec fn is_lost(passage: Passage, tree: Tree, wordings: [Wording]) -> Bool {
  is_quoted(passage, wordings)
    and every line in passage.lines { is_in_no_tip(line, tree, wordings) }
}

pub spec fn is_quoted(passage: Passage, wordings: [Wording]) -> Bool {
  wordings.get(passage.member) is some(source)
    and passage.lines.size > 0
    and every line in passage.lines { source.lines.has(line) }
}

pub spec fn is_in_no_tip(line: Line, tree: Tree, wordings: [Wording]) -> Bool {
  every at, draft in wordings { not (is_tip(at, tree) and draft.has(line)) }
}

pub spec fn is_tip(at: Int, tree: Tree) -> Bool {
  0 <= at < tree.members.size
    and (tree.members[at].is_in_use or every member in tree.members { member.parent != at })
}

pub spec fn is_shown(line: Line, passages: [Passage]) -> Bool {
  any passage in passages {
    has_phrase(passage, line.phrase())
      or wording.prose_of(passage.lines).has(line.excerpt, :quotation)
  }
}

spec fn has_phrase(passage: Passage, phrase: Phrase) -> Bool {
  any line in passage.lines { line.phrase() == phrase }
}

// A lost passage, with the tips' version of each of its lines.
pub data Reworded { passage: Passage, successors: List<Line> }

// Splits the lost passages into those that are really gone, and those whose every line lives on in
// other words.
pub fn set_aside_reworded(
  lost: [Passage],
  tree: Tree,
  wordings: [Wording],
) -> (List<Passage>, List<Reworded>) {
  require wordings.size == tree.members.size

  // Each passage goes to one side or the other, unchanged.
  claim every passage in result.0 { lost.has(passage) }
  claim every each in result.1 { lost.has(each.passage) }
  claim every passage in lost {
    result.0.has(passage) or result.1.any(each => each.passage == passage)
  }

  claim result.0.size + result.1.size == lost.size

  claim every each in result.1 { lives_on(each, tree, wordings) }
  claim every each in result.1, successor in each.successors {
    runs_forward(each.passage.member, successor, tree, wordings)
  }

  var in_tips = TipLines.of(tree, wordings)
  var gone = List<Passage>(), reworded = List<Reworded>()
  for passage in lost {
    if in_tips.successors(passage) is some(successors) {
      reworded.push(Reworded { passage, successors })
    } else {
      gone.push(passage)
    }
  }

  (gone, reworded)
}

// Each of the passage's lines has a successor, which is a line of a tip. The passage's own draft
// didn't have that already, except as part of the line, which was then cut short.
pub spec fn lives_on(reworded: Reworded, tree: Tree, wordings: [Wording]) -> Bool {
  reworded.successors.size == reworded.passage.lines.size
    and every at, successor in reworded.successors {
      is_line_of_tip(successor, tree, wordings)
        and (not has_line(reworded.passage.member, successor, wordings)
          or rewording.is_cut_down(reworded.passage.lines[at], successor))
    }
}

// If an ancestor of the member had the line, so does a tip that descends from the member.
pub spec fn runs_forward(member: Size, line: Line, tree: Tree, wordings: [Wording]) -> Bool {
  (every at: Size {
    not (tree.is_ancestor(at, member) and has_line(at, line, wordings))
  })
    or any at: Size {
      is_tip(at, tree) and tree.is_ancestor(member, at) and has_line(at, line, wordings)
    }
}

spec fn is_line_of_tip(line: Line, tree: Tree, wordings: [Wording]) -> Bool {
  any at, draft in wordings { is_tip(at, tree) and draft.lines.has(line) }
}

// The lines that a lost one may have turned into.
type TipLines {
  tree: read Tree,
  wordings: [Wording],
  tips: List<Size>,
  candidates: Candidates,
  // By line. Many lost lines may be close to one, so it's searched for only once.
  known_steps_back: Map<Line, List<Bool>> = Map(),
}
  claim @wordings.size == @tree.members.size
  claim every at: Size { @tips.has(at) == is_tip(at, @tree) }
  claim every line: Line {
    if @candidates.has(line) { is_line_of_tip(line, @tree, @wordings) }
  }

  claim every line, marks in @known_steps_back { are_steps_back(marks, line, @tree, @wordings) }

fn TipLines.of(tree: Tree, wordings: [Wording]) -> TipLines {
  require wordings.size == tree.members.size

  candidates = Candidates.of(lines_of_tips(tree, wordings))
  TipLines { tree, wordings, tips: tree.tips(), candidates }
}

// Returns a successor for each of the passage's lines, or none unless they all have one.
fn TipLines.successors(edit self, passage: Passage) -> List<Line>? {
  claim if result is some(successors) {
    lives_on(Reworded { passage, successors }, @tree, @wordings)
      and every next in successors { runs_forward(passage.member, next, @tree, @wordings) }
  }

  var found = List<Line>()
  for line in passage.lines { found.push(try @successor(line, passage.member)) }
  found
}

fn TipLines.successor(edit self, line: Line, member: Size) -> Line? {
  claim if result is some(next) {
    is_line_of_tip(next, @tree, @wordings)
      and rewording.could_become(line, next, @wordings[member])
      and runs_forward(member, next, @tree, @wordings)
  }

  for next in @candidates.close_to(line) {
    if not rewording.could_become(line, next, @wordings[member]) { continue }
    is_step_back =
      @known_steps_back.get_or_insert_by(next, () => { steps_back(next, @tips, @tree, @wordings) })

    if not is_step_back[member] { return next }
  }

  none
}

// For each member, whether an ancestor already had the line, and no tip below the member has it.
fn steps_back(line: Line, tips: [Size], tree: Tree, wordings: [Wording]) -> List<Bool> {
  proved require wordings.size == tree.members.size
  proved require every at: Size { tips.has(at) == is_tip(at, tree) }

  claim are_steps_back(result, line, tree, wordings)

  holds_line = wordings.map(draft => draft.has(line))
  was_earlier = tree.below_any(holds_line)
  is_later = tree.above_any(tips.filter(tip => holds_line[tip]))
  List.filled_by(wordings.size, member => was_earlier[member] and not is_later[member])
}

spec fn are_steps_back(marks: [Bool], line: Line, tree: Tree, wordings: [Wording]) -> Bool {
  every member, is_marked in marks { is_marked != runs_forward(member, line, tree, wordings) }
}

fn lines_of_tips(tree: Tree, wordings: [Wording]) -> List<Line> {
  claim every line in result { is_line_of_tip(line, tree, wordings) }

  var lines = List<Line>()
  for tip in tree.tips() { lines.extend(wordings[tip].lines) }

  lines
}

// A passage that some drafts dropped, and the tips that still have it.
pub data Survivor { passage: Passage, dropped_by: List<Size>, kept_by: List<Size> }

// Returns what a draft dropped from its parent, without rewording it, and some tip still has.
pub fn find_survivors(tree: Tree, wordings: [Wording]) -> List<Survivor> {
  require wordings.size == tree.members.size

  claim every survivor in result { survives(survivor, tree, wordings) }

  tips = tree.tips()
  var survivors = Map<(List<Phrase>, List<Size>), Survivor>()
  for child, member in tree.members {
    invariant are_survivors(survivors, tree, wordings)

    parent = member.parent else continue
    for run in dropped_runs(wordings[parent], wordings[child]) {
      for lines in run.chunks_by(line => holders(line, tips, wordings)) {
        kept_by = holders(lines[0], tips, wordings)
        if kept_by.is_empty() { continue }
        prove every line in lines { are_holders(kept_by, line, tree, wordings) }
        prove every line in lines { has_dropped(child, line.phrase(), tree, wordings) }
        first = Survivor { passage: Passage { member: parent, lines }, dropped_by: [], kept_by }
        prove is_quoted(first.passage, wordings)

        // The same words can have other holders, if they had other neighbors.
        key = (lines.map(line => copy line.phrase()), kept_by)
        prove if survivors.get(key) is some(known) {
          known.passage.lines.size == lines.size
            and every i, line in known.passage.lines { line.phrase() == lines[i].phrase() }
        }

        survivors.get_or_insert(key, first).dropped_by.push_unique(child)
        prove survivors.get(key) is some(noted) and survives(noted, tree, wordings)
      }
    }
  }

  survivors.values()
}

// The runs of lines that `after` has neither kept nor reworded.
fn dropped_runs(before: Wording, after: Wording) -> List<List<Line>> {
  claim every run in result, line in run { before.lines.has(line) and not after.has(line) }

  added = Candidates.of(after.lines.filter(line => not before.has(line)))
  is_dropped =
    before.lines.map(line => not after.has(line) and added.successor(line, before) is none)
  runs(before.lines, is_dropped)
}

spec fn are_survivors(
  by_words: Map<(List<Phrase>, List<Size>), Survivor>,
  tree: Tree,
  wordings: [Wording],
) -> Bool {
  every key, survivor in by_words {
    key.1 == survivor.kept_by
      and key.0.size == survivor.passage.lines.size
      and (every i, line in survivor.passage.lines { key.0[i] == line.phrase() })
      and survives(survivor, tree, wordings)
  }
}

pub spec fn survives(survivor: Survivor, tree: Tree, wordings: [Wording]) -> Bool {
  is_quoted(survivor.passage, wordings)
    and survivor.kept_by.size > 0
    and survivor.dropped_by.size > 0
    and every line in survivor.passage.lines {
      are_holders(survivor.kept_by, line, tree, wordings)
        and every child in survivor.dropped_by { has_dropped(child, line.phrase(), tree, wordings) }
    }
}

// They're just the tips that have the line.
spec fn are_holders(named: [Size], line: Line, tree: Tree, wordings: [Wording]) -> Bool {
  every at: Size {
    named.has(at) == (is_tip(at, tree) and has_line(at, line, wordings))
  }
}

// Its parent has a line with this phrase, which it lacks.
spec fn has_dropped(child: Size, phrase: Phrase, tree: Tree, wordings: [Wording]) -> Bool {
  tree.members.get(child)?.parent is some(parent)
    and wordings.get(parent) is some(before)
    and any line in before.lines {
      line.phrase() == phrase and not has_line(child, line, wordings)
    }
}

spec fn has_line(at: Size, line: Line, wordings: [Wording]) -> Bool {
  wordings.get(at) is some(draft) and draft.has(line)
}

fn holders(line: Line, tips: [Size], wordings: [Wording]) -> List<Size> {
  claim every at: Size {
    result.has(at) == (tips.has(at) and has_line(at, line, wordings))
  }

  tips.filter(tip => wordings[tip].has(line))
}

// Groups the chosen lines that are next to each other.
fn runs(lines: [Line], is_chosen: [Bool]) -> List<List<Line>> {
  claim every run in result, line in run {
    any at in 0..lines.size { is_chosen[at] and lines[at] == line }
  }

  claim every run in result { run.size > 0 }
  claim every at, line in lines {
    if is_chosen[at] {
      any run in result { run.has(line) }
    }
  }

  var found = List<List<Line>>(), run = List<Line>()
  for at, line in lines {
    if is_chosen[at] {
      run.push(line)
    } else if not run.is_empty() {
      found.push(replace(edit run, []))
    }
  }

  if not run.is_empty() { found.push(run) }
  found
}
