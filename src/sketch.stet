// A first sketch of the family, whose shape comes from the wording. It says which drafts are next
// to each other. Choosing a root then gives every link its direction.
import ./changes { Changes }
import ./corrections { Stated }

// What one draft says about its own age. Its names aren't here, so they can't carry any weight.
pub data Clues { time: Moment?, latest_year: Int?, word_count: Size }

// The drafts, with each after its parent, and the parent of each draft.
pub data Sketch { order: List<Size>, parents: List<Size?> }

// How to choose among links that change equally few lines.
pub type Ties =
  | nearest_times   // Drafts that were saved close together are likely to be relatives.
  | earliest_times  // If the fewest lines can be changed with no time out of order, they are.

// There has to be at least one draft.
pub fn draw(clues: [Clues], changes: Changes, ties: Ties) -> Sketch {
  neighbors = match ties {
    :nearest_times => spanning_tree(clues, changes, first: 0, gap)
    :earliest_times => spanning_tree(clues, changes, first: earliest_draft(clues), Seniority.of)
  }

  scores = List.filled_by(clues.size, root => strain(hang_from(root, neighbors), clues))
  root = scores.find_min_by(score => score) else panic("there's at least one draft")
  hang_from(root, neighbors)
}

// A draft that's in the tree so far. If it has no time, it's at least as late as the one that it
// was reached from.
data Joined { draft: Size, clues: Clues, not_before: Moment? }

// A way for a draft to join the tree.
data Offer<T> { from: Joined, to: Size, cost: Cost<T> }

// The fields are compared in order. Ties are settled before the word pairs count, so that only
// whole lines can contradict a time.
data Cost<T> { lines: Int, tie_break: T, pairs: Int }

Cost is Ordered

// Connects the drafts with the fewest changed lines in all, by Prim's algorithm, and returns each
// one's neighbors. Of the offers that change equally few, it takes the lowest by `tie_break`.
fn spanning_tree<T: Ordered + Plain>(
  clues: [Clues],
  changes: Changes,
  first: Size,
  tie_break: fn(Joined, Clues) -> T,
) -> List<List<Size>> {
  var neighbors = List.filled(clues.size, List<Size>())
  start = Joined { draft: first, clues: clues[first], not_before: clues[first].time }
  var offers = List<Size>
    .filled_by(clues.size, at => at)
    .filter(to => to != first)
    .map(to => make_offer(start, to, changes, tie_break(start, clues[to])))
  while offers.find_min_by(offer => offer.cost) is some(at) {
    Offer { from, to, .. } = offers.remove(at)
    neighbors[from.draft].push(to)
    neighbors[to].push(from.draft)

    joined = Joined { draft: to, clues: clues[to], not_before: clues[to].time else from.not_before }
    for edit offer in offers {
      rival = make_offer(joined, offer.to, changes, tie_break(joined, clues[offer.to]))
      if rival.cost <= offer.cost { offer = rival }
    }
  }

  neighbors
}

fn make_offer<T: Plain>(from: Joined, to: Size, changes: Changes, tie_break: T) -> Offer<T> {
  change = changes.between(from.draft, to)
  Offer { from, to, cost: Cost { lines: change.lines(), tie_break, pairs: change.pairs() } }
}

// The seconds between the two drafts' own times.
fn gap(parent: Joined, child: Clues) -> Int {
  (some(first), some(second)) = (parent.clues.time, child.time) else return Int.max_value()
  (first - second).seconds().abs()
}

// The earliest draft joins first, so it's there to be the parent of a later one. It joins the
// earliest that it can, which is the least likely to be out of order with its descendants. The
// fields are compared in order.
data Seniority { child_seconds: Int, runs_backward: Bool, parent_seconds: Int }

Seniority is Ordered

fn Seniority.of(parent: Joined, child: Clues) -> Seniority {
  is_older = child.time is some(time) and parent.not_before is some(before) and time < before
  Seniority {
    child_seconds: seconds(child.time),
    runs_backward: is_older or forgets_year(parent.clues, child),
    parent_seconds: seconds(parent.not_before),
  }
}

// A draft with no time comes before all that have one.
fn seconds(time: Moment?) -> Int { time?.seconds() else Int.min_value() }

// The draft with the earliest time, if any has one.
fn earliest_draft(clues: [Clues]) -> Size {
  clues.find_min_by(clue => (clue.time is none, seconds(clue.time)))
    else panic("there's at least one draft")
}

fn forgets_year(parent: Clues, child: Clues) -> Bool {
  child.latest_year is some(year) and parent.latest_year is some(had) and year < had
}

fn hang_from(root: Size, neighbors: [List<Size>]) -> Sketch {
  var order: List<Size> = [root], parents = List<Size?>.filled(neighbors.size, none)
  for at in 0..neighbors.size {
    draft = order[at]
    for next in neighbors[draft] {
      if parents[draft] == next { continue }
      parents[next] = draft
      order.push(next)
    }
  }

  Sketch { order, parents }
}

// The sketch's order, except that a stated parent moves up ahead of its child. It takes its own
// ancestors along, so that it doesn't pass them and seem to be theirs.
pub fn Sketch.corrected_order(self, stated: Stated) -> List<Size> {
  var order = List<Size>(), seen = Set<Size>()
  for draft in @order {
    at = order.size
    var next: Size? = draft
    while next is some(forebear) and seen.add(forebear) {
      order.insert(at, forebear)
      next = stated.parents.get(forebear) else @parents[forebear]
    }
  }

  order
}

// For each draft, its own time, or else that of its closest ancestor that has one.
pub fn Sketch.inherit(self, times: [Moment?]) -> List<Moment?> {
  var inherited = copy times
  for draft in @order {
    if times[draft] is none and @parents[draft] is some(parent) {
      inherited[draft] = inherited[parent]
    }
  }

  inherited
}

// For each draft, whether it or any of its descendants has a time.
fn Sketch.leads_to_time(self, times: [Moment?]) -> List<Bool> {
  var leads = times.map(time => time is not none)
  for draft in reverse @order {
    if leads[draft] and @parents[draft] is some(parent) { leads[parent] = true }
  }

  leads
}

// How much of the evidence a choice of root goes against. The fields are compared in order.
data Strain {
  // Links along which the file times or the years in the text run backward.
  backward_steps: Size,
  // Of those, the ones in the text. A late file time is easier to explain than a forgotten year.
  backward_years: Size,
  // Copying makes times later and never earlier, so the earliest is the one to trust most.
  earliest_time_descends: Bool,
  // Links along which the text gets shorter, with no times to vouch for it. A résumé tends to grow.
  shrinking_steps: Size,
  root_words: Size,
}

Strain is Ordered

fn strain(sketch: Sketch, clues: [Clues]) -> Strain {
  times = clues.map(clue => clue.time)
  inherited = sketch.inherit(times)
  leads_to_time = sketch.leads_to_time(times)
  earliest = times.filter_map(time => time).min()
  var backward_times = 0, backward_years = 0, shrinking_steps = 0, earliest_time_descends = false
  for draft, clue in clues {
    parent = sketch.parents[draft] else continue
    if clue.time is some(time) and inherited[parent] is some(before) and time < before {
      backward_times += 1
      if time == earliest { earliest_time_descends = true }
    }

    if forgets_year(clues[parent], clue) { backward_years += 1 }

    is_between_times = inherited[parent] is not none and leads_to_time[draft]
    if clue.word_count < clues[parent].word_count and not is_between_times { shrinking_steps += 1 }
  }

  Strain {
    backward_steps: backward_times + backward_years,
    backward_years,
    earliest_time_descends,
    shrinking_steps,
    root_words: clues[sketch.order[0]].word_count,
  }
}
