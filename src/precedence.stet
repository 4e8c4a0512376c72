// Which drafts are older than which, going only by the open ranges that later drafts have closed.
import bitset { BitSet }
import ./open_ranges { OpenLine }
import ./wording { Wording }

// For each draft, the drafts that close one of its ranges, those that close one of theirs, and so
// on.
pub type Precedence { leads_to: List<BitSet> }
  claim every a: Size, b: Size, c: Size {
    if leads(@leads_to, a, b) and leads(@leads_to, b, c) { leads(@leads_to, a, c) }
  }

pub fn Precedence.among(drafts: [Wording]) -> Precedence { Precedence.of(find_closers(drafts)) }

// A chain leads from one to the other, and they aren't on a circle.
pub fn Precedence.predates(self, earlier: Size, later: Size) -> Bool {
  leads(@leads_to, earlier, later) and not leads(@leads_to, later, earlier)
}

// Keeps the order, except that each draft moves up ahead of any that it predates.
pub fn Precedence.arrange(self, order: [Size]) -> List<Size> {
  claim every i in 0..result.size, j in i..result.size { not @predates(result[j], result[i]) }

  var arranged = List<Size>()
  for draft in order {
    at = arranged.find_where(other => @predates(draft, other)) else arranged.size
    arranged.insert(at, draft)
  }

  arranged
}

// Returns each draft's believed time, or else its guess. A guess is moved back to the believed time
// of any draft that it predates, and then forward to the time of any draft that predates it.
pub fn Precedence.fit(self, guesses: [Moment], believed: [Moment?]) -> List<Moment> {
  claim result.size == believed.size
  claim every a in 0..result.size, b in 0..result.size {
    if @predates(a, b) { result[a] <= result[b] }
  }

  claim if @agrees_with(believed) {
    every draft, time in believed { time is none or time == result[draft] }
  }

  capped = List.filled_by(
    believed.size,
    draft => believed[draft] else @cap(draft, guesses[draft], believed),
  )
  List.filled_by(believed.size, draft => @latest_up_to(draft, capped))
}

// No draft has a later time than one that it predates.
pub spec fn Precedence.agrees_with(self, times: [Moment?]) -> Bool {
  every a in 0..times.size, b in 0..times.size {
    if @predates(a, b) and times[a] is some(own) and times[b] is some(other) { own <= other }
  }
}

fn Precedence.cap(self, draft: Size, guess: Moment, believed: [Moment?]) -> Moment {
  claim every other, time in believed {
    if @predates(draft, other) and time is some(limit) { result <= limit }
  }

  var capped = guess
  for other, time in believed {
    if @predates(draft, other) and time is some(limit) { capped = min(capped, limit) }
  }

  capped
}

fn Precedence.latest_up_to(self, draft: Size, times: [Moment]) -> Moment {
  claim times[draft] <= result
  claim every other, time in times {
    if @predates(other, draft) { time <= result }
  }

  claim result == times[draft]
    or any other, time in times { @predates(other, draft) and time == result }

  var latest = times[draft]
  for other, time in times {
    if @predates(other, draft) { latest = max(latest, time) }
  }

  latest
}

// For each draft, the drafts that close one of its ranges.
fn find_closers(drafts: [Wording]) -> List<BitSet> {
  // Most lines are in many drafts, so each distinct one is searched for only once.
  var by_line = Map<Text, Map<Text, BitSet>>()
  drafts.map(draft => {
    var closers = BitSet.new()
    for open in open_ranges.lines_in(draft) {
      closings = by_line.get_or_insert_by(open.line.phrase, () => closings_of(open, drafts))
      for words, holders in closings {
        // If the draft has these words beside its open line, they're about another job.
        if not draft.has_words(words) { closers.add_all(holders) }
      }
    }

    closers
  })
}

// All the words that would close the line, each with the drafts that it was found in.
fn closings_of(open: OpenLine, drafts: [Wording]) -> Map<Text, BitSet> {
  var closings = Map<Text, BitSet>()
  for at, draft in drafts {
    for words in open.closings_in(draft) { closings.get_or_insert(words, BitSet.new()).add(at) }
  }

  closings
}

// Follows every chain, by Warshall's algorithm.
fn Precedence.of(closers: [BitSet]) -> Precedence {
  // It has every link, and nothing but what follows from them.
  claim includes(result.leads_to, closers)
  claim every other: Precedence {
    if includes(other.leads_to, closers) { includes(other.leads_to, result.leads_to) }
  }

  var leads_to = copy closers
  for middle in 0..closers.size {
    // Chains have been joined at every draft before this one.
    invariant every a: Size, b: Size, c: Size {
      if b < middle and leads(leads_to, a, b) and leads(leads_to, b, c) { leads(leads_to, a, c) }
    }

    join_at(edit leads_to, middle)
  }

  Precedence { leads_to }
}

// Makes whatever leads to `middle` lead to all that it does.
fn join_at(edit leads_to: [BitSet], middle: Size) {
  claim every a: Size, b: Size {
    leads(leads_to, a, b)
      == (leads(old leads_to, a, b)
        or (leads(old leads_to, a, middle) and leads(old leads_to, middle, b)))
  }

  onward = copy leads_to[middle]
  for at, edit reached in leads_to {
    invariant every a: Size, b: Size {
      is_joined = a < at and leads(old leads_to, a, middle) and onward.has(b)
      leads(leads_to, a, b) == (leads(old leads_to, a, b) or is_joined)
    }

    if reached.has(middle) { reached.add_all(onward) }
  }
}

spec fn includes(whole: [BitSet], part: [BitSet]) -> Bool {
  every a: Size, b: Size {
    if leads(part, a, b) { leads(whole, a, b) }
  }
}

fn leads(leads_to: [BitSet], from: Size, to: Size) -> Bool {
  from < leads_to.size and leads_to[from].has(to)
}
