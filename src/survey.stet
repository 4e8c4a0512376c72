// Everything that's worked out from the files that were found.
import time
import zone { Zone }
import ./dating
import ./drafts { Draft }
import ./lineage { Lineage }
import ./passages { Passage, Reworded, Survivor }
import ./search { Found }
import ./wording { Wording }

// `drafts` is indexed by a member's `draft`.
pub data Survey {
  drafts: List<Draft>,
  lineage: Lineage,
  lost: List<Passage>,
  reworded: List<Reworded>,
  survivors: List<Survivor>,
}

// There has to be at least one file.
pub fn Survey.of(files: [Found], now: Moment, local: Zone) -> Survey {
  merged = drafts.merge_copies(files)
  wordings = merged.map(draft => Wording.of(draft.text))
  datings = dating.date_all(merged, wordings, now, local)
  family = lineage.trace_family(wordings, datings, time.date(now).year)
  by_position = family.tree.members.map(member => wordings[member.draft])
  in_no_tip = passages.find_lost(family.tree, by_position)
  (lost, reworded) = passages.set_aside_reworded(in_no_tip, family.tree, by_position)
  survivors = passages.find_survivors(family.tree, by_position)
  Survey { drafts: merged, lineage: family, lost, reworded, survivors }
}
