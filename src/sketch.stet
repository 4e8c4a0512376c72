// A first sketch of the family, whose shape comes from the wording. It says which drafts are next
// to each other. Choosing a root then gives every link its direction.
import ./changes { Changes }
import ./corrections { Stated }

// What one draft says about its own age. Its names aren't here, so they can't carry any weight.
pub data Clues { time: Moment?, latest_year: Int?, word_count: Size }

// The drafts, with each after its parent, and the parent of each draft.
pub data Sketch { order: List<Size>, parents: List<Size?> }

// There has to be at least one draft.
pub fn draw(clues: [Clues], changes: Changes) -> Sketch {
  neighbors = spanning_tree(clues, changes)
  scores = List.filled_by(clues.size, root => strain(hang_from(root, neighbors), clues))
  root = scores.find_min_by(score => score) else panic("there's at least one draft")
  hang_from(root, neighbors)
}

// Connects the drafts with the fewest changed lines in all, by Prim's algorithm, and returns each
// one's neighbors.
fn spanning_tree(clues: [Clues], changes: Changes) -> List<List<Size>> {
  var neighbors = List.filled(clues.size, List<Size>())
  var offers = List.filled_by(clues.size - 1, at => Link.of(0, at + 1, clues, changes))
  while offers.find_min_by(offer => offer.cost) is some(at) {
    chosen = offers.remove(at)
    neighbors[chosen.from].push(chosen.to)
    neighbors[chosen.to].push(chosen.from)
    for edit offer in offers {
      link = Link.of(chosen.to, offer.to, clues, changes)
      if link.cost <= offer.cost { offer = link }
    }
  }

  neighbors
}

data Link { from: Size, to: Size, cost: (Int, Int, Int) }

// The gap in time comes before the word pairs, so that only whole lines can contradict a time.
fn Link.of(from: Size, to: Size, clues: [Clues], changes: Changes) -> Link {
  change = changes.between(from, to)
  gap = match (clues[from].time, clues[to].time) {
    (some(a), some(b)) => (a - b).seconds().abs()
    else => Int.max_value()
  }

  Link { from, to, cost: (change.lines(), gap, change.pairs()) }
}

fn hang_from(root: Size, neighbors: [List<Size>]) -> Sketch {
  var order: List<Size> = [root], parents = List<Size?>.filled(neighbors.size, none)
  for at in 0..neighbors.size {
    draft = order[at]
    for next in neighbors[draft] {
      if parents[draft] == next { continue }
      parents[next] = draft
      order.push(next)
    }
  }

  Sketch { order, parents }
}

// The sketch's order, except that a stated parent moves up ahead of its child. It takes its own
// ancestors along, so that it doesn't pass them and seem to be theirs.
pub fn Sketch.corrected_order(self, stated: Stated) -> List<Size> {
  var order = List<Size>(), seen = Set<Size>()
  for draft in @order {
    at = order.size
    var next: Size? = draft
    while next is some(forebear) and seen.add(forebear) {
      order.insert(at, forebear)
      next = stated.parents.get(forebear) else @parents[forebear]
    }
  }

  order
}

// For each draft, its own time, or else that of its closest ancestor that has one.
pub fn Sketch.inherit(self, times: [Moment?]) -> List<Moment?> {
  var inherited = copy times
  for draft in @order {
    if times[draft] is none and @parents[draft] is some(parent) {
      inherited[draft] = inherited[parent]
    }
  }

  inherited
}

// For each draft, whether it or any of its descendants has a time.
fn Sketch.leads_to_time(self, times: [Moment?]) -> List<Bool> {
  var leads = times.map(time => time is not none)
  for draft in reverse @order {
    if leads[draft] and @parents[draft] is some(parent) { leads[parent] = true }
  }

  leads
}

// How much of the evidence a choice of root goes against. The fields are compared in order.
data Strain {
  // Links along which the file times or the years in the text run backward.
  backward_steps: Size,
  // Of those, the ones in the text. A late file time is easier to explain than a forgotten year.
  backward_years: Size,
  // Copying makes times later and never earlier, so the earliest is the one to trust most.
  earliest_time_descends: Bool,
  // Links along which the text gets shorter, with no times to vouch for it. A résumé tends to grow.
  shrinking_steps: Size,
  root_words: Size,
}

Strain is Ordered

fn strain(sketch: Sketch, clues: [Clues]) -> Strain {
  times = clues.map(clue => clue.time)
  inherited = sketch.inherit(times)
  leads_to_time = sketch.leads_to_time(times)
  earliest = times.filter_map(time => time).min()
  var backward_times = 0, backward_years = 0, shrinking_steps = 0, earliest_time_descends = false
  for draft, clue in clues {
    parent = sketch.parents[draft] else continue
    if clue.time is some(time) and inherited[parent] is some(before) and time < before {
      backward_times += 1
      if time == earliest { earliest_time_descends = true }
    }

    if clue.latest_year is some(year) and clues[parent].latest_year is some(had) and year < had {
      backward_years += 1
    }

    is_between_times = inherited[parent] is not none and leads_to_time[draft]
    if clue.word_count < clues[parent].word_count and not is_between_times { shrinking_steps += 1 }
  }

  Strain {
    backward_steps: backward_times + backward_years,
    backward_years,
    earliest_time_descends,
    shrinking_steps,
    root_words: clues[sketch.order[0]].word_count,
  }
}
