// Where chains of links lead, from draft to draft.
import bitset { BitSet }

// For each draft, the drafts that it's linked to, those that they're linked to, and so on.
pub type Chains { leads_to: List<BitSet> }
  claim every a: Size, b: Size, c: Size {
    if leads(@leads_to, a, b) and leads(@leads_to, b, c) { leads(@leads_to, a, c) }
  }

// Takes the drafts that each one is linked to, and follows every chain by Warshall's algorithm.
pub fn Chains.of(links: [BitSet]) -> Chains {
  // It has every link, and nothing but what follows from them.
  claim includes(result.leads_to, links)
  claim every other: Chains {
    if includes(other.leads_to, links) { includes(other.leads_to, result.leads_to) }
  }

  var leads_to = copy links
  for middle in 0..links.size {
    // Chains have been joined at every draft before this one.
    invariant every a: Size, b: Size, c: Size {
      if b < middle and leads(leads_to, a, b) and leads(leads_to, b, c) { leads(leads_to, a, c) }
    }

    join_at(edit leads_to, middle)
  }

  Chains { leads_to }
}

// The chains that may use the links of either.
pub fn Chains.mixed_with(self, other: Chains) -> Chains {
  require @leads_to.size == other.leads_to.size

  claim every a: Size, b: Size {
    if @lead(a, b) or other.lead(a, b) { result.lead(a, b) }
  }

  links = List.filled_by(@leads_to.size, at => {
    var both = @leads_to[at]
    both.add_all(other.leads_to[at])
    both
  })

  Chains.of(links)
}

pub fn Chains.lead(self, from: Size, to: Size) -> Bool { leads(@leads_to, from, to) }

// A chain leads from one to the other, and they aren't on a circle.
pub fn Chains.lead_one_way(self, from: Size, to: Size) -> Bool {
  @lead(from, to) and not @lead(to, from)
}

// Makes whatever leads to `middle` lead to all that it does.
fn join_at(edit leads_to: [BitSet], middle: Size) {
  claim every a: Size, b: Size {
    leads(leads_to, a, b)
      == (leads(old leads_to, a, b)
        or (leads(old leads_to, a, middle) and leads(old leads_to, middle, b)))
  }

  onward = copy leads_to[middle]
  for at, edit reached in leads_to {
    invariant every a: Size, b: Size {
      is_joined = a < at and leads(old leads_to, a, middle) and onward.has(b)
      leads(leads_to, a, b) == (leads(old leads_to, a, b) or is_joined)
    }

    if reached.has(middle) { reached.add_all(onward) }
  }
}

spec fn includes(whole: [BitSet], part: [BitSet]) -> Bool {
  every a: Size, b: Size {
    if leads(part, a, b) { leads(whole, a, b) }
  }
}

fn leads(leads_to: [BitSet], from: Size, to: Size) -> Bool {
  from < leads_to.size and leads_to[from].has(to)
}
