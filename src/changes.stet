// How much editing it would take to get from each draft to each other one.
import ./prose { Phrase }
import ./wording { Wording }

// What one draft has that another lacks.
data Surplus { lines: Size, pairs: Size }

pub type Changes { surplus: List<List<Surplus>> }

pub data Change { added_lines: Size, dropped_lines: Size, added_pairs: Size, dropped_pairs: Size }

pub fn Change.lines(self) -> Int { @added_lines + @dropped_lines }

pub fn Change.pairs(self) -> Int { @added_pairs + @dropped_pairs }

pub fn Changes.among(drafts: [Wording]) -> Changes {
  // Most lines are in many drafts, so each distinct phrase gets an id, and is searched for only
  // once in each draft.
  var ids = Map<Phrase, Size>()
  line_ids =
    drafts.map(draft => draft.lines.map(line => ids.get_or_insert(line.phrase(), ids.size)))

  surplus = drafts.map(base => {
    sightings = ids.map((phrase, _) => base.prose.search(phrase, :line))
    List.filled_by(drafts.size, other => {
      var lines = 0
      for at, id in line_ids[other] {
        if not base.prose.confirms(sightings[id], drafts[other].lines[at].excerpt) { lines += 1 }
      }

      pairs = drafts[other].word_count() - base.pairs.shared_with(drafts[other].pairs)
      Surplus { lines, pairs }
    })
  })

  Changes { surplus }
}

pub fn Changes.between(self, from: Size, to: Size) -> Change {
  added = @surplus[from][to]
  dropped = @surplus[to][from]
  Change {
    added_lines: added.lines,
    dropped_lines: dropped.lines,
    added_pairs: added.pairs,
    dropped_pairs: dropped.pairs,
  }
}
