import ./passages { Topic, summary }
import ./tree { family }

fn survivors(texts: [Text]) -> List<Text> {
  (tree, wordings) = family(texts)
  find_survivors(tree, wordings)
    .map(each => "{summary(each.passage)} {each.dropped_by} {each.kept_by}")
}

test "a surviving passage is split where the tips that have it differ" {
  expect survivors(["a/x/y/z/b", "a/b/c/d/e", "a/x/b/f/g/h/i", "a/x/y/z/b/j"])
    == ["0: x [1] [2, 3]", "0: y/z [1, 2] [3]"]
}

test "a wrapped passage that a branch dropped is still in a tip that has it whole" {
  expect survivors(["a/b/recon/ciliation", "a/b/c", "a/b/reconciliation/d"])
    == ["0: recon/ciliation [1] [2]"]
}

test "a line that a branch only reworded wasn't dropped" {
  expect survivors(["Led a team of 5", "Led a team of 9", "Led a team of 5/b"]).is_empty()
}

test "a line that a branch changed back wasn't dropped, even if the branch then cut it" {
  (five, nine) = ("Led a team of 5", "Led a team of 9")
  texts: List<Text> = [five, "a/b/c/{nine}", "a/b/c/d/{nine}", "a/b/c/e/f/{five}", "a/b/c/e/f/g"]
  expect survivors(texts).is_empty()
}

test "whatever a draft dropped and a tip still has is shown" (drafts: List<List<Topic>>) {
  texts = drafts.map(topics => topics.map(topic => topic.name).join("/"))
  (tree, wordings) = family(texts)
  reported = find_survivors(tree, wordings)
  for child, member in tree.members {
    parent = member.parent else continue
    for topic in Topic.all {
      was_dropped = drafts[parent].has(topic) and not drafts[child].has(topic)
      is_kept = tree.tips().any(tip => drafts[tip].has(topic))
      is_listed = reported.any(each => {
        each.dropped_by.has(child) and each.passage.lines.any(line => line.text == topic.name)
      })

      expect is_listed == (was_dropped and is_kept)
    }
  }
}
