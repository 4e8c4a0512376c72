import ./wording { Wording }

// The tree of these texts, and the wording of each. They're from oldest to newest, with a slash for
// each line break. Other modules' tests use this too.
pub fn family(texts: [Text], stated: Stated = Stated {}) -> (Tree, List<Wording>) {
  wordings = texts.map(text => Wording.of(text.replace("/", "\n")))
  (Tree.link(List.filled_by(texts.size, at => at), Changes.among(wordings), stated), wordings)
}

fn linked(texts: [Text]) -> Tree { family(texts).0 }

fn Tree.parents(self) -> List<Size?> { @members.map(member => member.parent) }

test "each draft descends from the closest earlier one" {
  tree = linked(["a", "a/b", "a/c", "a/b/d"])
  expect tree.parents() == [none, 0, 0, 1]
  expect List.filled_by(4, at => tree.is_tip(at)) == [false, false, true, true]
}

test "when one line is edited again and again, its words decide, and then the order" {
  expect linked(["led a team of 5", "ran a team of 5", "led a team of 9"]).parents() == [none, 0, 0]
  expect linked(["to Acme", "to Big Bad Bakery", "to Crumb"]).parents() == [none, 0, 1]
}

test "a lone draft is a tip" { expect linked(["a"]).is_tip(0) }
