// Decides which tips the report names, and which are old enough to be only counted.
import time { Date }
import zone { Zone }
import ./survey { Survey }

pub data Shortlist { named: List<Size>, old_count: Size }

// Takes tips by their positions in the tree, and keeps their order.
pub fn Shortlist.of(tips: [Size], survey: Survey, since: Date?, local: Zone) -> Shortlist {
  // Just the old tips are counted, and just the others are named.
  claim result.old_count == tips.count(tip => is_from_before(since, tip, survey, local))
  claim every at: Size {
    result.named.has(at) == (tips.has(at) and not is_from_before(since, at, survey, local))
  }

  // No tip goes missing, or is both named and counted.
  claim result.named.size + result.old_count == tips.size

  // None is hidden unasked, on the strength of a doubtful time, or while it's in use.
  claim if since is none { result.named == tips and result.old_count == 0 }
  claim every tip in tips {
    if survey.lineage.tree.members.get(tip) is some(member)
        and (member.is_in_use or survey.lineage.datings.get(member.draft)?.doubt is not none) {
      result.named.has(tip)
    }
  }

  named = tips.filter(tip => not is_old(tip, survey, since, local))
  Shortlist { named, old_count: tips.size - named.size }
}

// A draft that's still in use is never old, since its line is what shows that correction.
fn is_old(tip: Size, survey: Survey, since: Date?, local: Zone) -> Bool {
  first_day = since else return false
  member = survey.lineage.tree.members[tip]
  written = survey.lineage.datings[member.draft].believed() else return false
  not member.is_in_use and local.to_local(written).date < first_day
}

// The rule is written out again for the claims, so that a slip in `is_old` is caught.
spec fn is_from_before(since: Date?, tip: Size, survey: Survey, local: Zone) -> Bool {
  since is some(day)
    and survey.lineage.tree.members.get(tip) is some(member)
    and survey.lineage.datings.get(member.draft) is some(dating)
    and dating.doubt is none
    and not member.is_in_use
    and local.to_local(dating.time).date.is_before(day)
}
