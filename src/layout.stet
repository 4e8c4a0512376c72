// Arranges the tree for a terminal. The largest branch at each fork stays in its column, so a long
// history goes down the page and not off its edge.
import ./tree { Tree }

pub data Row {
  member: Size,   // its position in the tree
  heading: Text,  // what to draw before its first line
  margin: Text,   // what to draw before its other lines
}

// Returns a row for each member, with each below its parent.
pub fn rows(tree: Tree) -> List<Row> {
  var result = List<Row>()
  if tree.members.size > 0 { add_branch(edit result, 0, "", "", children_by_size(tree)) }
  result
}

// A side branch has at most half of its parent's descendants, so this never recurses deeply.
fn add_branch(edit out: List<Row>, start: Size, joint: Str, indent: Str, children: [List<Size>]) {
  var member = start, lead = joint
  while children[member].last() is some(largest) {
    out.push(Row { member, heading: "{lead}○", margin: "{indent}│" })
    for side in children[member][..children[member].size - 1] {
      add_branch(edit out, side, "{indent}├─", "{indent}│ ", children)
    }

    member = largest
    lead = indent
  }

  out.push(Row { member, heading: "{lead}●", margin: "{indent} " })
}

// Each member's children, from the smallest branch to the largest.
fn children_by_size(tree: Tree) -> List<List<Size>> {
  var sizes = List.filled(tree.members.size, 1), children = List.filled(sizes.size, List<Size>())
  for at, member in reverse tree.members {
    parent = member.parent else continue
    sizes[parent] += sizes[at]
    children[parent].push(at)
  }

  children.map(siblings => siblings.sorted_by(child => (sizes[child], child)))
}
