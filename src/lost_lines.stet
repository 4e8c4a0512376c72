// Finds the lines that no tip has, and the last draft that had each.
import ./passages { Passage, has_line, is_quoted, is_tip, runs }
import ./prose { Phrase, Prose }
import ./tree { Tree }
import ./wording { Line, Wording }

// Returns the lines that no tip has, from the newest draft to the oldest. A line is left out if an
// earlier passage in the result already shows its words.
pub fn find_lost(tree: Tree, wordings: [Wording]) -> List<Passage> {
  require wordings.size == tree.members.size

  claim every passage in result { is_lost(passage, tree, wordings) }

  // Every line that no tip has is shown.
  claim every draft in wordings, line in draft.lines {
    if is_in_no_tip(line, tree, wordings) { is_shown(line, result) }
  }

  tips = tree.tips()

  // A phrase is settled once no line with it can need showing, whatever that line's neighbors are.
  var lost = List<Passage>(), settled = Set<Phrase>(), shown = List<Prose>()
  for member, draft in reverse wordings {
    invariant every passage in lost { is_lost(passage, tree, wordings) }
    invariant shown.size == lost.size
    invariant every i, passage in lost { shown[i] == wording.prose_of(passage.lines) }
    invariant every later in wordings[member..], line in later.lines {
      if is_in_no_tip(line, tree, wordings) { is_shown(line, lost) }
    }

    invariant every phrase in settled {
      is_in_a_tip_alone(phrase, tips, wordings) or is_shown_alone(phrase, lost)
    }

    var is_last_trace = List<Bool>()
    for at, line in draft.lines {
      invariant is_last_trace.size == at
      invariant every i in 0..at {
        if is_last_trace[i] { is_in_no_tip(draft.lines[i], tree, wordings) }
      }

      invariant every phrase in settled {
        is_in_a_tip_alone(phrase, tips, wordings)
          or is_shown_alone(phrase, lost)
          or is_marked_phrase(phrase, draft.lines, is_last_trace)
      }

      invariant every done in draft.lines[..at] {
        if is_in_no_tip(done, tree, wordings) { settled.has(done.phrase()) or is_shown(done, lost) }
      }

      if settled.has(line.phrase()) {
        is_last_trace.push(false)
        continue
      }

      trace = trace_of(line, tips, wordings, shown)
      if trace != :with_neighbors { settled.add(line.phrase()) }
      is_last_trace.push(trace == :missing)
    }

    found = runs(draft.lines, is_last_trace)
    spec before = lost
    for at, lines in found {
      invariant every passage in lost { is_lost(passage, tree, wordings) }
      invariant shown.size == lost.size
      invariant every i, passage in lost { shown[i] == wording.prose_of(passage.lines) }
      invariant every passage in before { lost.has(passage) }
      invariant every run in found[..at], line in run { is_shown_alone(line.phrase(), lost) }

      shown.push(wording.prose_of(lines))
      lost.push(Passage { member, lines })
    }

    prove every phrase in settled {
      is_in_a_tip_alone(phrase, tips, wordings) or is_shown_alone(phrase, lost)
    }

    prove every line: Line {
      if is_shown(line, before) or is_shown_alone(line.phrase(), lost) { is_shown(line, lost) }
    }

    prove every line in draft.lines {
      if is_in_no_tip(line, tree, wordings) { is_shown(line, lost) }
    }
  }

  lost
}

// Whether a tip has a line or a passage shows it, and if its neighbors had to complete a word.
type Trace = alone | with_neighbors | missing

fn trace_of(line: Line, tips: [Size], wordings: [Wording], shown: [Prose]) -> Trace {
  claim (result == :missing)
    == ((every tip in tips { not has_line(tip, line, wordings) })
      and every passage in shown { not passage.has(line.excerpt, :quotation) })
  claim if result == :alone {
    is_in_a_tip_alone(line.phrase(), tips, wordings)
      or any passage in shown { passage.is_seen_whole(line.phrase(), :quotation) }
  }

  is_alone = if tips.first_where(tip => wordings[tip].has(line)) is some(tip) {
    wordings[tip].prose.has_without_neighbors(line.phrase(), :line)
  } else {
    passage =
      shown.first_where(passage => passage.has(line.excerpt, :quotation)) else return :missing
    passage.has_without_neighbors(line.phrase(), :quotation)
  }

  if is_alone { :alone } else { :with_neighbors }
}

spec fn is_in_a_tip_alone(phrase: Phrase, tips: [Size], wordings: [Wording]) -> Bool {
  any tip in tips {
    wordings.get(tip) is some(draft) and draft.prose.is_seen_whole(phrase, :line)
  }
}

spec fn is_shown_alone(phrase: Phrase, passages: [Passage]) -> Bool {
  any passage in passages {
    has_phrase(passage, phrase) or wording.prose_of(passage.lines).is_seen_whole(phrase, :quotation)
  }
}

spec fn is_marked_phrase(phrase: Phrase, lines: [Line], marks: [Bool]) -> Bool {
  any at, is_marked in marks { is_marked and lines.get(at)?.phrase() == phrase }
}

// The passage's lines are in the member that it names, and in no tip.
pub spec fn is_lost(passage: Passage, tree: Tree, wordings: [Wording]) -> Bool {
  is_quoted(passage, wordings)
    and every line in passage.lines { is_in_no_tip(line, tree, wordings) }
}

pub spec fn is_in_no_tip(line: Line, tree: Tree, wordings: [Wording]) -> Bool {
  every at, draft in wordings { not (is_tip(at, tree) and draft.has(line)) }
}

pub spec fn is_shown(line: Line, passages: [Passage]) -> Bool {
  any passage in passages {
    has_phrase(passage, line.phrase())
      or wording.prose_of(passage.lines).has(line.excerpt, :quotation)
  }
}

spec fn has_phrase(passage: Passage, phrase: Phrase) -> Bool {
  any line in passage.lines { line.phrase() == phrase }
}
