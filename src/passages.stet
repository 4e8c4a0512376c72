// What the three kinds of passage in the report have in common. Wherever they're worked out,
// `wordings` has one item for each position in the tree.
import ./tree { Tree }
import ./wording { Line, Wording }

// Lines that follow each other in one member of the tree.
pub data Passage { member: Size, lines: List<Line> }

pub spec fn is_quoted(passage: Passage, wordings: [Wording]) -> Bool {
  wordings.get(passage.member) is some(source)
    and passage.lines.size > 0
    and every line in passage.lines { source.lines.has(line) }
}

pub spec fn is_tip(at: Int, tree: Tree) -> Bool {
  0 <= at < tree.members.size
    and (tree.members[at].is_in_use or every member in tree.members { member.parent != at })
}

pub spec fn has_line(at: Size, line: Line, wordings: [Wording]) -> Bool {
  wordings.get(at) is some(draft) and draft.has(line)
}

// Groups the chosen lines that are next to each other.
pub fn runs(lines: [Line], is_chosen: [Bool]) -> List<List<Line>> {
  claim every run in result, line in run {
    any at in 0..lines.size { is_chosen[at] and lines[at] == line }
  }

  claim every run in result { run.size > 0 }
  claim every at, line in lines {
    if is_chosen[at] {
      any run in result { run.has(line) }
    }
  }

  var found = List<List<Line>>(), run = List<Line>()
  for at, line in lines {
    if is_chosen[at] {
      run.push(line)
    } else if not run.is_empty() {
      found.push(replace(edit run, []))
    }
  }

  if not run.is_empty() { found.push(run) }
  found
}
