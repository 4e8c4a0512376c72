// The family tree. Every member comes after its parent, which is what rules out a cycle.
import ./changes { Changes }

pub data Member {
  draft: Size,    // an index into the drafts
  parent: Size?,  // a position in the tree
}

pub type Tree { pub readonly members: List<Member> = [] }
  // The first member is the root, and every other one has an earlier parent.
  claim every at, member in @members {
    if member.parent is some(parent) { parent < at } else { at == 0 }
  }

// Takes the drafts from oldest to newest, and makes each the child of the earlier one that's the
// fewest lines away. A tie goes to the one that supplies more of its wording, and then to the
// newer.
pub fn Tree.link(order: [Size], changes: Changes) -> Tree {
  claim result.members.size == order.size
  claim every at, member in result.members { member.draft == order[at] }

  var members = List<Member>()
  for at, draft in order {
    members.push(Member { draft, parent: closest(order[..at], draft, changes) })
  }

  Tree { members }
}

fn closest(earlier: [Size], draft: Size, changes: Changes) -> Size? {
  claim if result is some(at) { at < earlier.size } else { earlier.is_empty() }

  ranks = List.filled_by(earlier.size, at => {
    change = changes.between(earlier[at], draft)
    (change.lines(), change.added_pairs, -at)
  })

  ranks.find_min_by(rank => rank)
}

pub fn Tree.is_tip(self, at: Size) -> Bool {
  claim result == every member in @members { member.parent != at }

  not @members.any(member => member.parent == at)
}

pub fn Tree.tips(self) -> List<Size> {
  claim every at in 0..@members.size { result.has(at) == @is_tip(at) }

  List<Size>.filled_by(@members.size, at => at).filter(at => @is_tip(at))
}

pub spec fn Tree.is_ancestor(self, ancestor: Int, descendant: Int) -> Bool {
  claim if result { 0 <= ancestor < descendant < @members.size }
  decreases max(descendant, 0)

  member = @members.get(descendant) else return false
  parent = member.parent else return false
  parent == ancestor or @is_ancestor(ancestor, parent)
}

pub proof fn no_draft_is_its_own_ancestor(tree: Tree, at: Int) {
  claim not tree.is_ancestor(at, at)
}
