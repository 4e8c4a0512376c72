// Finds the passages that one branch dropped and a tip still has.
import ./passages { Passage, has_line, is_quoted, is_tip, runs }
import ./prose { Phrase }
import ./rewording { Candidates }
import ./tree { Tree }
import ./wording { Line, Wording }

// A passage that some drafts dropped, and the tips that still have it.
pub data Survivor { passage: Passage, dropped_by: List<Size>, kept_by: List<Size> }

// Passages that agree in these are listed as one. The same phrases can be kept by other tips, if
// they had other neighbors.
data Listing { phrases: List<Phrase>, kept_by: List<Size> }

// Returns what a draft dropped from its parent, without rewording it, and some tip still has.
pub fn find_survivors(tree: Tree, wordings: [Wording]) -> List<Survivor> {
  require wordings.size == tree.members.size

  claim every survivor in result { survives(survivor, tree, wordings) }

  tips = tree.tips()
  var survivors = Map<Listing, Survivor>()
  for child, member in tree.members {
    invariant are_survivors(survivors, tree, wordings)

    parent = member.parent else continue
    for run in dropped_runs(wordings[parent], wordings[child]) {
      for lines in run.chunks_by(line => holders(line, tips, wordings)) {
        kept_by = holders(lines[0], tips, wordings)
        if kept_by.is_empty() { continue }
        prove every line in lines { are_holders(kept_by, line, tree, wordings) }
        prove every line in lines { has_dropped(child, line.phrase(), tree, wordings) }
        first = Survivor { passage: Passage { member: parent, lines }, dropped_by: [], kept_by }
        prove is_quoted(first.passage, wordings)

        key = Listing { phrases: lines.map(line => copy line.phrase()), kept_by }
        prove if survivors.get(key) is some(known) {
          known.passage.lines.size == lines.size
            and every i, line in known.passage.lines { line.phrase() == lines[i].phrase() }
        }

        survivors.get_or_insert(key, first).dropped_by.push_unique(child)
        prove survivors.get(key) is some(noted) and survives(noted, tree, wordings)
      }
    }
  }

  survivors.values()
}

// The runs of lines that `after` has neither kept nor reworded.
fn dropped_runs(before: Wording, after: Wording) -> List<List<Line>> {
  claim every run in result, line in run { before.lines.has(line) and not after.has(line) }

  added = Candidates.of(after.lines.filter(line => not before.has(line)))
  is_dropped = before.lines.map(
    line => not after.has(line) and added.successor(line, before, _ => true) is none
  )
  runs(before.lines, is_dropped)
}

spec fn are_survivors(listed: Map<Listing, Survivor>, tree: Tree, wordings: [Wording]) -> Bool {
  every key, survivor in listed {
    key.kept_by == survivor.kept_by
      and key.phrases.size == survivor.passage.lines.size
      and (every i, line in survivor.passage.lines { key.phrases[i] == line.phrase() })
      and survives(survivor, tree, wordings)
  }
}

pub spec fn survives(survivor: Survivor, tree: Tree, wordings: [Wording]) -> Bool {
  is_quoted(survivor.passage, wordings)
    and survivor.kept_by.size > 0
    and survivor.dropped_by.size > 0
    and every line in survivor.passage.lines {
      are_holders(survivor.kept_by, line, tree, wordings)
        and every child in survivor.dropped_by { has_dropped(child, line.phrase(), tree, wordings) }
    }
}

// They're just the tips that have the line.
spec fn are_holders(named: [Size], line: Line, tree: Tree, wordings: [Wording]) -> Bool {
  every at: Size {
    named.has(at) == (is_tip(at, tree) and has_line(at, line, wordings))
  }
}

// Its parent has a line with this phrase, which it lacks.
spec fn has_dropped(child: Size, phrase: Phrase, tree: Tree, wordings: [Wording]) -> Bool {
  tree.members.get(child)?.parent is some(parent)
    and wordings.get(parent) is some(before)
    and any line in before.lines {
      line.phrase() == phrase and not has_line(child, line, wordings)
    }
}

fn holders(line: Line, tips: [Size], wordings: [Wording]) -> List<Size> {
  claim every at: Size {
    result.has(at) == (tips.has(at) and has_line(at, line, wordings))
  }

  tips.filter(tip => wordings[tip].has(line))
}
