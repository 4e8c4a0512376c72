// Everything that's worked out from the files that were found.
import time
import zone { Zone }
import ./corrections { Corrections }
import ./coverage
import ./dating
import ./drafts { Draft }
import ./earlier_wordings { Reworded }
import ./lineage { Lineage }
import ./lost_lines
import ./passages { Passage }
import ./precedence { Precedence }
import ./search { Found }
import ./still_in_tips { Survivor }
import ./tree { Tree }
import ./wording { Line, Wording }

// `drafts` is indexed by a member's `draft`.
pub data Survey {
  drafts: List<Draft>,
  lineage: Lineage,
  lost: List<Passage>,
  reworded: List<Reworded>,
  survivors: List<Survivor>,
}

// The claims here are the program's rules, from the files that were found to what's reported.
pub fn Survey.of(
  files: [Found],
  now: Moment,
  local: Zone,
  told: Corrections = Corrections.empty(),
) -> Survey {
  require files.size > 0

  // Each distinct text is one draft, which has all the files with that text and no others.
  claim every draft in result.drafts { result.drafts.count(other => other.text == draft.text) == 1 }
  claim every file in files {
    any draft in result.drafts { drafts.is_listed(file, draft) }
  }

  claim every draft in result.drafts, location in draft.locations {
    any file in files { file.text == draft.text and file.location == location }
  }

  claim every draft in result.drafts { draft.locations.size > 0 }
  claim result.drafts.sum(draft => draft.locations.size) == files.size

  // Each draft is in the tree once, and the tree has nothing else.
  claim result.lineage.tree.members.size == result.drafts.size
  claim every member in result.lineage.tree.members { member.draft < result.drafts.size }
  claim every draft in 0..result.drafts.size {
    result.lineage.tree.members.count(member => member.draft == draft) == 1
  }

  // No correction is ignored for want of its draft.
  claim every link in told.links { texts_of(result.drafts).has(link.child.text) }
  claim every tip in told.tips { texts_of(result.drafts).has(tip.text) }

  // The tree has every stated link, and no other is marked as stated.
  claim every at, member in result.lineage.tree.members, link in told.links {
    if result.text_at(at) == link.child.text {
      member.parent is some(parent) and result.text_at(parent) == link.parent.text
    }
  }

  claim every at, member in result.lineage.tree.members {
    member.is_parent_stated == any link in told.links { link.child.text == result.text_at(at) }
  }

  // Just the drafts that were said to be in use are marked so, which makes them tips below.
  claim every at, member in result.lineage.tree.members {
    member.is_in_use == any tip in told.tips { tip.text == result.text_at(at) }
  }

  // A draft's time is that of one of its files, and is believed only if it looks believable.
  claim result.lineage.datings.size == result.drafts.size
  claim every draft, dated in result.lineage.datings {
    dating.is_fair(dated, draft, result.drafts, now)
  }

  // No draft descends from one that's believed to be newer, or from one that it predates.
  claim result.lineage.keeps_time_order()
  claim result.lineage.keeps_precedence(
    Precedence.among(wordings_of(result.drafts), told.among(texts_of(result.drafts)))
  )

  // Lost passages and earlier wordings are in no tip.
  claim every passage in result.lost {
    lost_lines.is_lost(passage, result.lineage.tree, result.wordings())
  }

  claim every each in result.reworded {
    lost_lines.is_lost(each.passage, result.lineage.tree, result.wordings())
      and earlier_wordings.lives_on(each, result.lineage.tree, result.wordings())
  }

  // A line isn't said to have become what an ancestor had, unless it really was changed back.
  claim every each in result.reworded, successor in each.successors {
    earlier_wordings.runs_forward(
      each.passage.member,
      successor,
      result.lineage.tree,
      result.wordings(),
    )
  }

  // Every line that no tip has is shown as one or the other.
  claim every draft in result.wordings(), line in draft.lines {
    if lost_lines.is_in_no_tip(line, result.lineage.tree, result.wordings()) {
      coverage.is_shown(line, result.lost + result.reworded.map(each => each.passage))
    }
  }

  // A passage that's still in a tip is in just the tips that are named for it.
  claim every survivor in result.survivors {
    still_in_tips.survives(survivor, result.lineage.tree, result.wordings())
  }

  merged = drafts.merge_copies(files)
  wordings = wordings_of(merged)
  datings = dating.date_all(merged, wordings, now, local)
  stated = told.among(texts_of(merged))
  prove every at, draft in merged {
    stated.in_use.has(at) == any tip in told.tips { tip.text == draft.text }
  }

  family = lineage.trace_family(wordings, datings, time.date(now).year, stated)
  by_position = in_tree_order(wordings, family.tree)
  in_no_tip = lost_lines.find_lost(family.tree, by_position)
  (lost, reworded) = earlier_wordings.set_aside_reworded(in_no_tip, family.tree, by_position)
  survivors = still_in_tips.find_survivors(family.tree, by_position)
  spec reported = lost + reworded.map(each => each.passage)
  prove every passage in in_no_tip { reported.has(passage) }
  Survey { drafts: merged, lineage: family, lost, reworded, survivors }
}

fn texts_of(merged: [Draft]) -> List<Text> { merged.map(draft => draft.text) }

fn wordings_of(merged: [Draft]) -> List<Wording> {
  claim result.size == merged.size
  claim every at, draft in merged { identical(result[at], Wording.of(draft.text)) }

  merged.map(draft => Wording.of(draft.text))
}

fn in_tree_order(wordings: [Wording], tree: Tree) -> List<Wording> {
  claim result.size == tree.members.size
  claim every at, member in tree.members { identical(result[at], wordings[member.draft]) }

  tree.members.map(member => wordings[member.draft])
}

// For each position in the tree, the wording of the text that's there. Only the claims use this.
fn Survey.wordings(self) -> List<Wording> { in_tree_order(wordings_of(@drafts), @lineage.tree) }

// No tip's text has a line that's called lost, just as it was written. Unlike the claims above,
// this would hold even if texts were split into words wrongly.
pub proof fn no_tip_repeats_a_lost_line(survey: Survey, passage: Passage, line: Line, tip: Size) {
  require every member in survey.lineage.tree.members { member.draft < survey.drafts.size }

  claim if lost_lines.is_lost(passage, survey.lineage.tree, survey.wordings())
      and passage.lines.has(line)
      and passages.is_tip(tip, survey.lineage.tree) {
    not wording.is_repeated(line, survey.text_at(passage.member), survey.text_at(tip))
  }

  wording.has_repeated_line(survey.text_at(passage.member), line, survey.text_at(tip))
}

spec fn Survey.text_at(self, at: Size) -> Str {
  member = @lineage.tree.members.get(at) else return ""
  @drafts.get(member.draft)?.text else ""
}
