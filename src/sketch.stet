// A first sketch of the family, whose shape comes from the wording. It says which drafts are next
// to each other. Choosing a root then gives every link its direction.
import ./changes { Changes }
import ./corrections { Stated }

// What one draft says about its own age. Its names aren't here, so they can't carry any weight.
pub data Clues { time: Moment?, latest_year: Int?, word_count: Size }

// The drafts, with each after its parent, and the parent of each draft.
pub data Sketch { order: List<Size>, parents: List<Size?> }

// How to choose among links that change equally few lines.
pub type Ties =
  | nearest_times   // Drafts that were saved close together are likely to be relatives.
  | earliest_times  // If the fewest lines can be changed with no time out of order, they are.

// There has to be at least one draft.
pub fn draw(clues: [Clues], changes: Changes, ties: Ties) -> Sketch {
  neighbors = spanning_tree(clues, changes, ties)
  scores = List.filled_by(clues.size, root => strain(hang_from(root, neighbors), clues))
  root = scores.find_min_by(score => score) else panic("there's at least one draft")
  hang_from(root, neighbors)
}

// Connects the drafts with the fewest changed lines in all, by Prim's algorithm, and returns each
// one's neighbors.
fn spanning_tree(clues: [Clues], changes: Changes, ties: Ties) -> List<List<Size>> {
  first = match ties {
    :nearest_times => 0
    :earliest_times => clues.find_min_by(clue => (clue.time is none, clue.seconds()))
      else panic("there's at least one draft")
  }

  var neighbors = List.filled(clues.size, List<Size>()), known = copy clues
  var offers = List<Size>
    .filled_by(clues.size, at => at)
    .filter(to => to != first)
    .map(to => Link.of(first, to, known, changes, ties))
  while offers.find_min_by(offer => offer.cost) is some(at) {
    chosen = offers.remove(at)
    neighbors[chosen.from].push(chosen.to)
    neighbors[chosen.to].push(chosen.from)

    // A draft with no time is at least as late as the one that it was reached from.
    if ties == :earliest_times and clues[chosen.to].time is none {
      known[chosen.to].time = known[chosen.from].time
    }

    for edit offer in offers {
      link = Link.of(chosen.to, offer.to, known, changes, ties)
      if link.cost <= offer.cost { offer = link }
    }
  }

  neighbors
}

// A draft with no time comes before all that have one.
fn Clues.seconds(self) -> Int { @time?.seconds() else Int.min_value() }

data Link { from: Size, to: Size, cost: Cost }

// The fields are compared in order. The times come before the word pairs, so that only whole lines
// can contradict one.
data Cost { lines: Int, by_times: (Int, Bool, Int), pairs: Int }

Cost is Ordered

fn Link.of(from: Size, to: Size, clues: [Clues], changes: Changes, ties: Ties) -> Link {
  change = changes.between(from, to)
  by_times = match ties {
    :nearest_times => (gap(clues[from], clues[to]), false, 0)

    // The earliest draft joins first, so it's there to be the parent of a later one. It joins the
    // earliest that it can, which is the least likely to be out of order with its descendants.
    :earliest_times =>
      (clues[to].seconds(), runs_backward(clues[from], clues[to]), clues[from].seconds())
  }

  Link { from, to, cost: Cost { lines: change.lines(), by_times, pairs: change.pairs() } }
}

fn gap(a: Clues, b: Clues) -> Int {
  (some(first), some(second)) = (a.time, b.time) else return Int.max_value()
  (first - second).seconds().abs()
}

fn runs_backward(parent: Clues, child: Clues) -> Bool {
  (child.time is some(time) and parent.time is some(before) and time < before)
    or forgets_year(parent, child)
}

fn forgets_year(parent: Clues, child: Clues) -> Bool {
  child.latest_year is some(year) and parent.latest_year is some(had) and year < had
}

fn hang_from(root: Size, neighbors: [List<Size>]) -> Sketch {
  var order: List<Size> = [root], parents = List<Size?>.filled(neighbors.size, none)
  for at in 0..neighbors.size {
    draft = order[at]
    for next in neighbors[draft] {
      if parents[draft] == next { continue }
      parents[next] = draft
      order.push(next)
    }
  }

  Sketch { order, parents }
}

// The sketch's order, except that a stated parent moves up ahead of its child. It takes its own
// ancestors along, so that it doesn't pass them and seem to be theirs.
pub fn Sketch.corrected_order(self, stated: Stated) -> List<Size> {
  var order = List<Size>(), seen = Set<Size>()
  for draft in @order {
    at = order.size
    var next: Size? = draft
    while next is some(forebear) and seen.add(forebear) {
      order.insert(at, forebear)
      next = stated.parents.get(forebear) else @parents[forebear]
    }
  }

  order
}

// For each draft, its own time, or else that of its closest ancestor that has one.
pub fn Sketch.inherit(self, times: [Moment?]) -> List<Moment?> {
  var inherited = copy times
  for draft in @order {
    if times[draft] is none and @parents[draft] is some(parent) {
      inherited[draft] = inherited[parent]
    }
  }

  inherited
}

// For each draft, whether it or any of its descendants has a time.
fn Sketch.leads_to_time(self, times: [Moment?]) -> List<Bool> {
  var leads = times.map(time => time is not none)
  for draft in reverse @order {
    if leads[draft] and @parents[draft] is some(parent) { leads[parent] = true }
  }

  leads
}

// How much of the evidence a choice of root goes against. The fields are compared in order.
data Strain {
  // Links along which the file times or the years in the text run backward.
  backward_steps: Size,
  // Of those, the ones in the text. A late file time is easier to explain than a forgotten year.
  backward_years: Size,
  // Copying makes times later and never earlier, so the earliest is the one to trust most.
  earliest_time_descends: Bool,
  // Links along which the text gets shorter, with no times to vouch for it. A résumé tends to grow.
  shrinking_steps: Size,
  root_words: Size,
}

Strain is Ordered

fn strain(sketch: Sketch, clues: [Clues]) -> Strain {
  times = clues.map(clue => clue.time)
  inherited = sketch.inherit(times)
  leads_to_time = sketch.leads_to_time(times)
  earliest = times.filter_map(time => time).min()
  var backward_times = 0, backward_years = 0, shrinking_steps = 0, earliest_time_descends = false
  for draft, clue in clues {
    parent = sketch.parents[draft] else continue
    if clue.time is some(time) and inherited[parent] is some(before) and time < before {
      backward_times += 1
      if time == earliest { earliest_time_descends = true }
    }

    if forgets_year(clues[parent], clue) { backward_years += 1 }

    is_between_times = inherited[parent] is not none and leads_to_time[draft]
    if clue.word_count < clues[parent].word_count and not is_between_times { shrinking_steps += 1 }
  }

  Strain {
    backward_steps: backward_times + backward_years,
    backward_years,
    earliest_time_descends,
    shrinking_steps,
    root_words: clues[sketch.order[0]].word_count,
  }
}
