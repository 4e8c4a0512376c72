// Works out the family tree from the drafts' wording and times, and what the user stated. It never
// sees their names.
import ./changes { Changes }
import ./corrections { Stated }
import ./dating { Dating }
import ./precedence { Precedence }
import ./sketch { Clues, Sketch, Ties }
import ./tree { Tree }
import ./wording { Wording }
import ./years

// A time is given up once it's out of order with this many of the draft's relatives.
const outvoted = 2

// `datings` has one item for each draft, and includes the doubts that the wording or a stated
// link raised.
pub data Lineage { tree: Tree, datings: List<Dating>, changes: Changes }

// `by_files` has what each draft's files say of its time. Precedence may then cast doubt on that,
// and after it the vote of the draft's relatives.
pub fn trace_family(
  drafts: [Wording],
  by_files: [Dating],
  this_year: Int,
  stated: Stated = Stated {},
) -> Lineage {
  require drafts.size == by_files.size > 0

  // Each draft is in the tree once.
  claim result.tree.members.size == drafts.size
  claim every member in result.tree.members { member.draft < drafts.size }
  claim every draft in 0..drafts.size {
    result.tree.members.count(member => member.draft == draft) == 1
  }

  // Doubt can be cast on a time, but none is ever changed or cleared of doubt.
  claim result.datings.size == by_files.size
  claim every at, dating in result.datings { is_kept_or_doubted(by_files[at], dating) }

  claim result.tree.follows(stated)
  claim result.keeps_time_order()
  claim result.keeps_precedence(Precedence.among(drafts, stated))

  changes = Changes.among(drafts)
  precedence = Precedence.among(drafts, stated)
  after_precedence = doubt_late(by_files, precedence)
  clues = List.filled_by(drafts.size, at => Clues {
    time: after_precedence[at].believed(),
    latest_year: years.latest_year(drafts[at].prose.words, this_year),
    word_count: drafts[at].word_count(),
  })

  vote = kindest_vote(clues, changes, by_files, after_precedence)
  order = oldest_first(vote.after_vote, vote.outline, precedence, stated)
  Lineage { tree: Tree.link(order, changes, stated), datings: vote.after_vote, changes }
}

// No draft descends from one that's believed to be newer.
pub spec fn Lineage.keeps_time_order(self) -> Bool {
  every ancestor: Int, descendant: Int {
    if @tree.is_ancestor(ancestor, descendant) {
      @datings.get(@tree.members[ancestor].draft) is some(first)
        and @datings.get(@tree.members[descendant].draft) is some(second)
        and in_time_order(first, second)
    }
  }
}

// No draft descends from one that it predates, whatever the times.
pub spec fn Lineage.keeps_precedence(self, precedence: Precedence) -> Bool {
  every ancestor: Int, descendant: Int {
    if @tree.is_ancestor(ancestor, descendant) {
      not precedence.predates(@tree.members[descendant].draft, @tree.members[ancestor].draft)
    }
  }
}

spec fn is_kept_or_doubted(before: Dating, after: Dating) -> Bool {
  after.time == before.time
    and (after.doubt == before.doubt or after.doubt is some(:against_wording | :against_correction))
}

spec fn in_time_order(first: Dating, second: Dating) -> Bool {
  first.doubt is not none or second.doubt is not none or first.time <= second.time
}

spec fn agree(datings: [Dating], precedence: Precedence) -> Bool {
  every a in 0..datings.size, b in 0..datings.size {
    if precedence.predates(a, b) { in_time_order(datings[a], datings[b]) }
  }
}

// Gives up each time that's later than that of a draft which its own predates.
fn doubt_late(datings: [Dating], precedence: Precedence) -> List<Dating> {
  claim result.size == datings.size
  claim every at, dating in result { is_kept_or_doubted(datings[at], dating) }
  claim agree(result, precedence)

  List.filled_by(datings.size, draft => {
    own = datings[draft]
    seem_older = indexes(datings.size)
      .filter(other => precedence.predates(draft, other) and is_believed_newer(own, datings[other]))
    if seem_older.is_empty() { return own }

    is_by_wording = seem_older.any(other => precedence.predates_by_wording(draft, other))
    Dating { ..own, doubt: if is_by_wording { :against_wording } else { :against_correction } }
  })
}

fn is_believed_newer(dating: Dating, other: Dating) -> Bool {
  dating.believed() is some(time) and other.believed() is some(other_time) and time > other_time
}

// What comes of checking each time against those of the draft's relatives in one sketch.
data Vote { outline: Sketch, after_vote: List<Dating>, conflict_count: Int }

fn Vote.hold(outline: Sketch, by_files: [Dating], after_precedence: [Dating]) -> Vote {
  conflicts = find_conflicts(by_files, after_precedence, outline)
  Vote {
    outline,
    after_vote: doubt_outvoted(after_precedence, conflicts),
    conflict_count: conflicts.sum(others => others.size),
  }
}

fn Vote.doubt_count(self) -> Size { @after_vote.count(dating => dating.doubt is not none) }

// The wording can't choose between sketches that differ only in how ties were settled, so the times
// do. It's the one that outvotes the fewest, and then that has the fewest out of order.
fn kindest_vote(
  clues: [Clues],
  changes: Changes,
  by_files: [Dating],
  after_precedence: [Dating],
) -> Vote {
  votes =
    Ties.all.map(ties => Vote.hold(sketch.draw(clues, changes, ties), by_files, after_precedence))
  votes.min_by(vote => (vote.doubt_count(), vote.conflict_count))
    else panic("there's a way to settle ties")
}

// Gives up the time that's out of order with the most relatives, until none is outvoted. Of two
// that tie, it gives up the later, since that's what a copy would have.
fn doubt_outvoted(datings: [Dating], conflicts: [List<Size>]) -> List<Dating> {
  claim result.size == datings.size
  claim every at, dating in result { is_kept_or_doubted(datings[at], dating) }

  var after_vote = copy datings, votes = conflicts.map(others => Int(others.size))
  loop {
    suspects =
      indexes(datings.size).filter(at => after_vote[at].doubt is none and votes[at] >= outvoted)
    worst = suspects.max_by(at => (votes[at], datings[at].time)) else return after_vote
    after_vote[worst].doubt = :against_wording
    for other in conflicts[worst] { votes[other] -= 1 }
  }
}

// For each draft, the ancestors that seem newer than it and the descendants that seem older. A time
// that's given up for precedence still counts against an ancestor, since the true one is even
// earlier.
fn find_conflicts(
  by_files: [Dating],
  after_precedence: [Dating],
  outline: Sketch,
) -> List<List<Size>> {
  var conflicts = List.filled(by_files.size, List<Size>())
  for draft, dating in by_files {
    time = dating.believed() else continue
    var next = outline.parents[draft]
    while next is some(ancestor) {
      if after_precedence[ancestor].believed() is some(ancestor_time) and ancestor_time > time {
        conflicts[draft].push(ancestor)
        conflicts[ancestor].push(draft)
      }

      next = outline.parents[ancestor]
    }
  }

  conflicts
}

// Sorts the drafts by their believed times. One that has none follows its parent in the sketch, as
// far as precedence allows.
fn oldest_first(
  datings: [Dating],
  outline: Sketch,
  precedence: Precedence,
  stated: Stated,
) -> List<Size> {
  proved require agree(datings, precedence)

  claim result.size == datings.size
  claim every draft in result { draft < datings.size }
  claim every draft in 0..datings.size { result.count(each => each == draft) == 1 }
  claim every i in 0..result.size, j in i..result.size {
    in_time_order(datings[result[i]], datings[result[j]])
  }

  claim every i in 0..result.size, j in i..result.size {
    not precedence.predates(result[j], result[i])
  }

  times = estimate_times(datings.map(dating => dating.believed()), outline, precedence)
  order = precedence.arrange(outline.corrected_order(stated))
  ranks =
    List.filled_by(datings.size, draft => order.find(draft) else panic("a sketch has every draft"))
  indexes(datings.size).sorted_by(draft => (times[draft], ranks[draft]))
}

// A time for each draft, which is its own if that's believed.
fn estimate_times(believed: [Moment?], outline: Sketch, precedence: Precedence) -> List<Moment> {
  inherited = outline.inherit(believed).map(time => time else Moment.epoch())
  var guesses = precedence.fit(inherited, believed)

  // A draft that had to be put later takes its descendants along.
  for draft in outline.order {
    if believed[draft] is none and outline.parents[draft] is some(parent) {
      guesses[draft] = max(guesses[draft], guesses[parent])
    }
  }

  precedence.fit(guesses, believed)
}

fn indexes(count: Size) -> List<Size> {
  claim every index in 0..count { result.count(each => each == index) == 1 }

  List.filled_by(count, at => at)
}
