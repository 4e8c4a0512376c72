import ./wording { Wording }

fn linked(texts: [Str]) -> Tree {
  Tree.link(
    List.filled_by(texts.size, at => at),
    Changes.among(texts.map(text => Wording.of(text))),
  )
}

fn Tree.parents(self) -> List<Size?> { @members.map(member => member.parent) }

test "each draft descends from the closest earlier one" {
  tree = linked(["a", "a\nb", "a\nc", "a\nb\nd"])
  expect tree.parents() == [none, 0, 0, 1]
  expect List.filled_by(4, at => tree.is_tip(at)) == [false, false, true, true]
}

test "when one line is edited again and again, its words decide, and then the order" {
  expect linked(["led a team of 5", "ran a team of 5", "led a team of 9"]).parents() == [none, 0, 0]
  expect linked(["to Acme", "to Big Bad Bakery", "to Crumb"]).parents() == [none, 0, 1]
}

test "a lone draft is a tip" { expect linked(["a"]).is_tip(0) }
