// Arranges the tree for a terminal. The largest branch at each fork stays in its column, so a long
// history goes down the page and not off its edge.
import ./tree { Tree }

pub data Row {
  member: Size,   // its position in the tree
  heading: Text,  // what to draw before its first line
  margin: Text,   // what to draw before its other lines
}

pub fn rows(tree: Tree) -> List<Row> {
  // Each member has exactly one row, and there are no others.
  claim every member in 0..tree.members.size { times_drawn(result, member) == 1 }
  claim every row in result { row.member < tree.members.size }

  // Each is below its parent.
  claim every at, row in result { has_parent_in(result[..at], tree, row.member) }

  var drawn = List<Row>()
  if tree.members.size > 0 {
    add_branch(edit drawn, 0, "", "", children_by_size(tree), tree)
  }

  // No member is owed a row now, so each has as many as its parent, and the root has one.
  prove every member in 0..tree.members.size { times_drawn(drawn, member) == 1 }

  drawn
}

spec fn times_drawn(drawn: [Row], member: Int) -> Int { drawn.count(row => row.member == member) }

spec fn has_parent_in(drawn: [Row], tree: Tree, member: Int) -> Bool {
  if parent_of(tree, member) is some(parent) { times_drawn(drawn, parent) > 0 } else { true }
}

spec fn parent_of(tree: Tree, member: Int) -> Size? { tree.members.get(member)?.parent }

// Every row is a member's, and is below its parent's.
spec fn is_in_order(drawn: [Row], tree: Tree) -> Bool {
  every at, row in drawn {
    row.member < tree.members.size and has_parent_in(drawn[..at], tree, row.member)
  }
}

// The root is owed one row, and any other member is owed one for each that its parent has. So
// drawing a member pays what it's owed, and leaves each of its children owed one.
spec fn rows_owed(drawn: [Row], tree: Tree, member: Int) -> Int {
  due = if parent_of(tree, member) is some(parent) { times_drawn(drawn, parent) } else { 1 }
  due - times_drawn(drawn, member)
}

// A side branch has at most half of its parent's descendants, so this never recurses deeply.
fn add_branch(
  edit out: List<Row>,
  start: Size,
  joint: Str,
  indent: Str,
  children: [List<Size>],
  tree: Tree,
) {
  proved require are_children(children, tree) and start < children.size
  proved require is_in_order(out, tree) and has_parent_in(out, tree, start)

  claim is_in_order(out, tree)
  claim every m in 0..children.size { times_drawn(out, m) >= times_drawn(old out, m) }
  claim every m in 0..children.size {
    rows_owed(out, tree, m) == rows_owed(old out, tree, m) - Int(m == start)
  }

  var member = start, lead = joint
  while children[member].last() is some(largest) {
    invariant every m in 0..children.size { times_drawn(out, m) >= times_drawn(old out, m) }
    invariant every m in 0..children.size {
      rows_owed(out, tree, m) - Int(m == member) == rows_owed(old out, tree, m) - Int(m == start)
    }

    mark = if tree.members[member].is_in_use { "●" } else { "○" }
    out.push(Row { member, heading: "{lead}{mark}", margin: "{indent}│" })
    for at, side in children[member][..children[member].size - 1] {
      invariant is_in_order(out, tree) and times_drawn(out, member) > 0
      invariant every m in 0..children.size {
        still_to_come = children[member][at..].count_of(m)
        rows_owed(out, tree, m) - still_to_come == rows_owed(old out, tree, m) - Int(m == start)
      }

      add_branch(edit out, side, "{indent}├─", "{indent}│ ", children, tree)
    }

    member = largest
    lead = indent
  }

  out.push(Row { member, heading: "{lead}●", margin: "{indent} " })
}

// Each member's children, from the smallest branch to the largest.
fn children_by_size(tree: Tree) -> List<List<Size>> {
  claim are_children(result, tree)

  var sizes = List.filled(tree.members.size, 1), children = List.filled(sizes.size, List<Size>())
  for at, member in reverse tree.members {
    invariant children.size == tree.members.size
    invariant every parent in 0..children.size, child: Size {
      children[parent].count_of(child) == Int(child >= at and parent_of(tree, child) == parent)
    }

    parent = member.parent else continue
    sizes[parent] += sizes[at]
    children[parent].push(at)
  }

  children.map(siblings => siblings.sorted_by(child => (sizes[child], child)))
}

// Each member is listed once under its parent, and nowhere else.
spec fn are_children(children: [List<Size>], tree: Tree) -> Bool {
  children.size == tree.members.size and every parent in 0..children.size, child: Size {
    children[parent].count_of(child) == Int(parent_of(tree, child) == parent)
  }
}
