// Which lines don't need to be shown as lost, because a tip has them or a passage shows them
// already.
import ./passages { Passage }
import ./prose { Excerpt, Phrase, Prose, Rules, Sighting }
import ./wording { Line }

pub type Coverage {
  pub readonly tips: List<Frozen<Prose>>,
  pub readonly passages: List<Passage> = [],
  shown: List<Frozen<Prose>> = [],  // the text of each passage
  // Most lines are in many drafts, so this saves searching again. It has only the phrases that are
  // covered without their neighbors, since a line's neighbors differ from draft to draft.
  known: Set<Phrase> = Set(),
}
  claim @shown.size == @passages.size
  claim every at, passage in @passages { @shown[at] == Frozen.of(wording.prose_of(passage.lines)) }
  claim every phrase in @known {
    (any tip in @tips { tip.is_seen_whole(phrase, :line) })
      or (any text in @shown { text.is_seen_whole(phrase, :quotation) })
      or any passage in @passages { has_phrase(passage, phrase) }
  }

pub fn Coverage.of(tips: [Frozen<Prose>]) -> Coverage {
  claim result.tips == tips and result.passages.is_empty()

  Coverage { tips }
}

pub fn Coverage.show(edit self, passage: Passage) {
  claim @tips == old @tips and @passages == old @passages + [passage]

  for line in passage.lines { @known.add(line.phrase()) }
  @shown.push(Frozen.of(wording.prose_of(passage.lines)))
  @passages.push(passage)
}

pub fn Coverage.has(edit self, line: Line) -> Bool {
  claim @tips == old @tips and @passages == old @passages
  claim if result {
    not none_has(@tips, line) or is_shown(line, @passages)
  } else {
    none_has(@tips, line) and every passage in @passages {
      not wording.prose_of(passage.lines).has(line.excerpt, :quotation)
    }
  }

  if @known.has(line.phrase()) { return true }
  sighting = first_sighting(@tips, line.excerpt, :line)
    else first_sighting(@shown, line.excerpt, :quotation)
    else return false
  if sighting is :whole { @known.add(line.phrase()) }
  true
}

// How the excerpt's phrase was seen in the first text that has the excerpt.
fn first_sighting(texts: [Frozen<Prose>], excerpt: Excerpt, rules: Rules) -> Sighting? {
  for text in texts {
    sighting = text.search(excerpt.phrase, rules)
    if text.confirms(sighting, excerpt) { return sighting }
  }

  none
}

pub spec fn none_has(tips: [Frozen<Prose>], line: Line) -> Bool {
  every tip in tips { not tip.has(line.excerpt, :line) }
}

pub spec fn is_shown(line: Line, passages: [Passage]) -> Bool {
  any passage in passages {
    has_phrase(passage, line.phrase())
      or wording.prose_of(passage.lines).has(line.excerpt, :quotation)
  }
}

spec fn has_phrase(passage: Passage, phrase: Phrase) -> Bool {
  any line in passage.lines { line.phrase() == phrase }
}
