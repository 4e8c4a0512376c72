// Finds the lost passages that a tip has in other words.
import ./passages { Passage, has_line, is_tip }
import ./rewording { Candidates }
import ./tree { Tree }
import ./wording { Line, Wording }

// A lost passage, with the tips' version of each of its lines.
pub data Reworded { passage: Passage, successors: List<Line> }

// Splits the lost passages into those that are really gone, and those whose every line lives on in
// other words.
pub fn set_aside_reworded(
  lost: [Passage],
  tree: Tree,
  wordings: [Wording],
) -> (List<Passage>, List<Reworded>) {
  require wordings.size == tree.members.size

  // Each passage goes to one side or the other, unchanged.
  claim every passage in result.0 { lost.has(passage) }
  claim every each in result.1 { lost.has(each.passage) }
  claim every passage in lost {
    result.0.has(passage) or result.1.any(each => each.passage == passage)
  }

  claim result.0.size + result.1.size == lost.size

  claim every each in result.1 { lives_on(each, tree, wordings) }
  claim every each in result.1, successor in each.successors {
    runs_forward(each.passage.member, successor, tree, wordings)
  }

  in_tips = Candidates.of(lines_of_tips(tree, wordings))
  var direction = Direction { tree, wordings, tips: tree.tips() }
  var gone = List<Passage>(), reworded = List<Reworded>()
  for passage in lost {
    if successors_of(passage, in_tips, edit direction) is some(successors) {
      reworded.push(Reworded { passage, successors })
    } else {
      gone.push(passage)
    }
  }

  (gone, reworded)
}

// Each of the passage's lines has a successor, which is a line of a tip. The passage's own draft
// didn't have that already, except as part of the line, which was then cut short.
pub spec fn lives_on(reworded: Reworded, tree: Tree, wordings: [Wording]) -> Bool {
  reworded.successors.size == reworded.passage.lines.size
    and every at, successor in reworded.successors {
      is_line_of_tip(successor, tree, wordings)
        and (not has_line(reworded.passage.member, successor, wordings)
          or rewording.is_cut_down(reworded.passage.lines[at], successor))
    }
}

// If an ancestor of the member had the line, so does a tip that descends from the member.
pub spec fn runs_forward(member: Size, line: Line, tree: Tree, wordings: [Wording]) -> Bool {
  (every at: Size {
    not (tree.is_ancestor(at, member) and has_line(at, line, wordings))
  })
    or any at: Size {
      is_tip(at, tree) and tree.is_ancestor(member, at) and has_line(at, line, wordings)
    }
}

spec fn is_line_of_tip(line: Line, tree: Tree, wordings: [Wording]) -> Bool {
  any at, draft in wordings { is_tip(at, tree) and draft.lines.has(line) }
}

// Returns a successor for each of the passage's lines, or none unless they all have one.
fn successors_of(passage: Passage, in_tips: Candidates, edit direction: Direction) -> List<Line>? {
  claim if result is some(successors) {
    successors.size == passage.lines.size and every at, next in successors {
      in_tips.has(next)
        and rewording.could_become(passage.lines[at], next, direction.wordings[passage.member])
        and runs_forward(passage.member, next, direction.tree, direction.wordings)
    }
  }

  source = direction.wordings[passage.member]
  var found = List<Line>()
  for line in passage.lines {
    found.push(
      try in_tips.successor(line, source, next => direction.is_forward(passage.member, next))
    )
  }

  found
}

// Tells whether becoming a line would be a step forward for a member, or back to an older wording.
type Direction {
  tree: read Tree,
  wordings: [Wording],
  tips: List<Size>,
  // By line. Many lost lines may be close to one, so it's searched for only once.
  known_steps_back: Map<Line, List<Bool>> = Map(),
}
  claim @wordings.size == @tree.members.size
  claim every at: Size { @tips.has(at) == is_tip(at, @tree) }
  claim every line, marks in @known_steps_back { are_steps_back(marks, line, @tree, @wordings) }

fn Direction.is_forward(edit self, member: Size, line: Line) -> Bool {
  claim result == runs_forward(member, line, @tree, @wordings)

  is_step_back =
    @known_steps_back.get_or_insert_by(line, () => steps_back(line, @tips, @tree, @wordings))
  not is_step_back[member]
}

// For each member, whether an ancestor already had the line, and no tip below the member has it.
fn steps_back(line: Line, tips: [Size], tree: Tree, wordings: [Wording]) -> List<Bool> {
  proved require wordings.size == tree.members.size
  proved require every at: Size { tips.has(at) == is_tip(at, tree) }

  claim are_steps_back(result, line, tree, wordings)

  holds_line = wordings.map(draft => draft.has(line))
  was_earlier = tree.below_any(holds_line)
  is_later = tree.above_any(tips.filter(tip => holds_line[tip]))
  List.filled_by(wordings.size, member => was_earlier[member] and not is_later[member])
}

spec fn are_steps_back(marks: [Bool], line: Line, tree: Tree, wordings: [Wording]) -> Bool {
  every member, is_marked in marks { is_marked != runs_forward(member, line, tree, wordings) }
}

fn lines_of_tips(tree: Tree, wordings: [Wording]) -> List<Line> {
  claim every line in result { is_line_of_tip(line, tree, wordings) }

  var lines = List<Line>()
  for tip in tree.tips() { lines.extend(wordings[tip].lines) }

  lines
}
