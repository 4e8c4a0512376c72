// The family tree. Every member comes after its parent, which is what rules out a cycle.
import ./changes { Changes }
import ./corrections { Stated }

pub data Member {
  draft: Size,    // an index into the drafts
  parent: Size?,  // a position in the tree
  is_parent_stated: Bool,
  is_in_use: Bool,
}

pub type Tree { pub readonly members: List<Member> = [] }
  // The first member is the root, and every other one has an earlier parent.
  claim every at, member in @members {
    if member.parent is some(parent) { parent < at } else { at == 0 }
  }

// Takes the drafts from oldest to newest, and makes each the child of its stated parent, or else of
// the closest earlier draft.
pub fn Tree.link(order: [Size], changes: Changes, stated: Stated = Stated {}) -> Tree {
  claim result.members.size == order.size
  claim every at, member in result.members { member.draft == order[at] }
  claim result.follows(stated)

  var members = List<Member>()
  for at, draft in order {
    parent = if stated.parents.get(draft) is some(wanted) {
      some(order[..at].find(wanted) else panic("a stated parent predates its child"))
    } else {
      closest(order[..at], draft, changes)
    }

    is_parent_stated = stated.parents.has(draft)
    members.push(Member { draft, parent, is_parent_stated, is_in_use: stated.in_use.has(draft) })
  }

  Tree { members }
}

pub spec fn Tree.follows(self, stated: Stated) -> Bool {
  every member in @members {
    member.is_in_use == stated.in_use.has(member.draft)
      and member.is_parent_stated == stated.parents.has(member.draft)
      and if stated.parents.get(member.draft) is some(wanted) {
        member.parent is some(parent) and @members.get(parent)?.draft == wanted
      } else {
        true
      }
  }
}

// The one that's the fewest lines away. A tie goes to the one that supplies more of the draft's
// wording, and then to the newer.
fn closest(earlier: [Size], draft: Size, changes: Changes) -> Size? {
  claim if result is some(at) { at < earlier.size } else { earlier.is_empty() }

  ranks = List.filled_by(earlier.size, at => {
    change = changes.between(earlier[at], draft)
    (change.lines(), change.added_pairs, -at)
  })

  ranks.find_min_by(rank => rank)
}

pub fn Tree.is_tip(self, at: Size) -> Bool {
  claim result == (@members[at].is_in_use or every member in @members { member.parent != at })

  @members[at].is_in_use or not @members.any(member => member.parent == at)
}

pub fn Tree.tips(self) -> List<Size> {
  claim every at in 0..@members.size { result.has(at) == @is_tip(at) }

  List<Size>.filled_by(@members.size, at => at).filter(at => @is_tip(at))
}

// For each member, whether it's an ancestor of any of these.
pub fn Tree.above_any(self, descendants: [Size]) -> List<Bool> {
  claim result.size == @members.size
  claim every at, is_above in result { is_above == @is_above_any(at, descendants) }

  var is_above = List.filled(@members.size, false)
  for done, descendant in descendants {
    invariant every at, is_found in is_above { is_found == @is_above_any(at, descendants[..done]) }

    for ancestor in @ancestors(descendant) { is_above[ancestor] = true }
  }

  is_above
}

pub spec fn Tree.is_above_any(self, member: Int, descendants: [Size]) -> Bool {
  any descendant in descendants { @is_ancestor(member, descendant) }
}

fn Tree.ancestors(self, member: Size) -> List<Size> {
  claim every at: Size { result.has(at) == @is_ancestor(at, member) }

  var found = List<Size>(), oldest = member
  while @members[oldest].parent is some(parent) {
    invariant every at: Size {
      @is_ancestor(at, member) == (found.has(at) or @is_ancestor(at, oldest))
    }

    found.push(parent)
    oldest = parent
  }

  found
}

// For each member, whether any of its ancestors is marked.
pub fn Tree.below_any(self, is_marked: [Bool]) -> List<Bool> {
  require is_marked.size == @members.size

  claim result.size == @members.size
  claim every member, is_below in result { is_below == @has_marked_ancestor(member, is_marked) }

  var is_below = List<Bool>()
  for member in @members {
    is_below.push(member.parent is some(parent) and (is_marked[parent] or is_below[parent]))
  }

  is_below
}

pub spec fn Tree.has_marked_ancestor(self, member: Int, is_marked: [Bool]) -> Bool {
  any at in 0..is_marked.size { is_marked[at] and @is_ancestor(at, member) }
}

pub spec fn Tree.is_ancestor(self, ancestor: Int, descendant: Int) -> Bool {
  claim if result { 0 <= ancestor < descendant < @members.size }
  decreases max(descendant, 0)

  member = @members.get(descendant) else return false
  parent = member.parent else return false
  parent == ancestor or @is_ancestor(ancestor, parent)
}

pub proof fn no_draft_is_its_own_ancestor(tree: Tree, at: Int) {
  claim not tree.is_ancestor(at, at)
}
