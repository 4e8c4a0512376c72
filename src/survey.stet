// Everything that's worked out from the files that were found.
import time
import ./dating
import ./drafts { Draft }
import ./lineage { Lineage }
import ./search { Found }
import ./wording { Wording }

// The first two lists are indexed by a member's `draft`.
pub data Survey { drafts: List<Draft>, wordings: List<Wording>, lineage: Lineage }

// There has to be at least one file.
pub fn Survey.of(files: [Found], now: Moment) -> Survey {
  merged = drafts.merge_copies(files)
  wordings = merged.map(draft => Wording.of(draft.text))
  family = lineage.trace_family(wordings, dating.date_all(merged, now), time.date(now).year)
  Survey { drafts: merged, wordings, lineage: family }
}
