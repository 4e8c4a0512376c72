// Decides which tips the report names, and which are old enough to be only counted.
import time { Date }
import zone { Zone }
import ./survey { Survey }

pub data Shortlist { named: List<Size>, old_count: Size }

// Takes tips by their positions in the tree, and keeps their order.
pub fn Shortlist.of(tips: [Size], survey: Survey, since: Date?, local: Zone) -> Shortlist {
  named = tips.filter(tip => not is_old(tip, survey, since, local))
  Shortlist { named, old_count: tips.size - named.size }
}

// A draft that's still in use is never old, since its line is what shows that correction.
fn is_old(tip: Size, survey: Survey, since: Date?, local: Zone) -> Bool {
  first_day = since else return false
  member = survey.lineage.tree.members[tip]
  written = survey.lineage.datings[member.draft].believed() else return false
  not member.is_in_use and local.to_local(written).date < first_day
}
