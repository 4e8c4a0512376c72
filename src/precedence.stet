// Which drafts are older than which, going only by the open ranges that later drafts have closed,
// and the links that the user stated.
import bitset { BitSet }
import ./chains { Chains }
import ./corrections { Stated }
import ./open_ranges { OpenLine }
import ./prose { Phrase }
import ./wording { Wording }

pub type Precedence {
  ranges: Chains,  // from each draft to those that close one of its ranges
  stated: Chains,  // from each stated parent to its children
  mixed: Chains,   // of both kinds of link
}
  claim every a: Size, b: Size {
    if @stated.lead(a, b) { @mixed.lead(a, b) }
  }

pub fn Precedence.among(drafts: [Wording], stated: Stated = Stated {}) -> Precedence {
  var children = List.filled(drafts.size, BitSet.new())
  for child, parent in stated.parents { children[parent].add(child) }

  (ranges, links) = (Chains.of(find_closers(drafts)), Chains.of(children))
  mixed = links.mixed_with(ranges)
  Precedence { ranges, stated: links, mixed }
}

// Among the drafts of a circle, only stated links count.
pub fn Precedence.predates(self, earlier: Size, later: Size) -> Bool {
  @mixed.lead_one_way(earlier, later) or @stated.lead_one_way(earlier, later)
}

// Whether open ranges that still count are enough, with no stated link in the chain.
pub fn Precedence.predates_by_wording(self, earlier: Size, later: Size) -> Bool {
  @ranges.lead(earlier, later) and @mixed.lead_one_way(earlier, later)
}

// Keeps the order, except that each draft moves up ahead of any that it predates.
pub fn Precedence.arrange(self, order: [Size]) -> List<Size> {
  claim every i in 0..result.size, j in i..result.size { not @predates(result[j], result[i]) }

  var arranged = List<Size>()
  for draft in order {
    at = arranged.find_where(other => @predates(draft, other)) else arranged.size
    arranged.insert(at, draft)
  }

  arranged
}

// Returns each draft's believed time, or else its guess. A guess is moved back to the believed time
// of any draft that it predates, and then forward to the time of any draft that predates it.
pub fn Precedence.fit(self, guesses: [Moment], believed: [Moment?]) -> List<Moment> {
  claim result.size == believed.size
  claim every a in 0..result.size, b in 0..result.size {
    if @predates(a, b) { result[a] <= result[b] }
  }

  claim if @agrees_with(believed) {
    every draft, time in believed { time is none or time == result[draft] }
  }

  capped = List.filled_by(
    believed.size,
    draft => believed[draft] else @cap(draft, guesses[draft], believed),
  )
  List.filled_by(believed.size, draft => @latest_up_to(draft, capped))
}

// No draft has a later time than one that it predates.
pub spec fn Precedence.agrees_with(self, times: [Moment?]) -> Bool {
  every a in 0..times.size, b in 0..times.size {
    if @predates(a, b) and times[a] is some(own) and times[b] is some(other) { own <= other }
  }
}

fn Precedence.cap(self, draft: Size, guess: Moment, believed: [Moment?]) -> Moment {
  claim every other, time in believed {
    if @predates(draft, other) and time is some(limit) { result <= limit }
  }

  var capped = guess
  for other, time in believed {
    if @predates(draft, other) and time is some(limit) { capped = min(capped, limit) }
  }

  capped
}

fn Precedence.latest_up_to(self, draft: Size, times: [Moment]) -> Moment {
  claim times[draft] <= result
  claim every other, time in times {
    if @predates(other, draft) { time <= result }
  }

  claim result == times[draft]
    or any other, time in times { @predates(other, draft) and time == result }

  var latest = times[draft]
  for other, time in times {
    if @predates(other, draft) { latest = max(latest, time) }
  }

  latest
}

// For each draft, the drafts that close one of its ranges.
fn find_closers(drafts: [Wording]) -> List<BitSet> {
  // Most lines are in many drafts, so each distinct one is searched for only once.
  var by_line = Map<Phrase, Map<Phrase, BitSet>>()
  drafts.map(draft => {
    var closers = BitSet.new()
    for open in open_ranges.lines_in(draft) {
      closings = by_line.get_or_insert_by(open.phrase, () => closings_of(open, drafts))
      for words, holders in closings {
        // If the draft has these words beside its open line, they're about another job.
        if not open_ranges.has_words(draft, words) { closers.add_all(holders) }
      }
    }

    closers
  })
}

// All the words that would close the line, each with the drafts that it was found in.
fn closings_of(open: OpenLine, drafts: [Wording]) -> Map<Phrase, BitSet> {
  var closings = Map<Phrase, BitSet>()
  for at, draft in drafts {
    for words in open.closings_in(draft) { closings.get_or_insert(words, BitSet.new()).add(at) }
  }

  closings
}
