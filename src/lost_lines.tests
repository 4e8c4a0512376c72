import ./passages { Topic, summary }
import ./tree { family }

fn lost(texts: [Text]) -> List<Text> {
  (tree, wordings) = family(texts)
  find_lost(tree, wordings).map(passage => summary(passage))
}

test "lines that were dropped together are one passage, from the last draft that had them" {
  expect lost(["a/x//y/b/z", "a/x//y/b/z/c", "a/b/c/d"]) == ["1: x/y", "1: z"]
}

test "a passage that another branch kept isn't lost" {
  expect lost(["a/b/x", "a/b/c", "a/b/x/d"]).is_empty()
}

test "a passage that came back isn't lost" { expect lost(["a/x", "a/b/c", "a/b/c/x"]).is_empty() }

test "a passage that a tip rewrapped, restyled or extended isn't lost" {
  expect lost(["Ran the night shift/Baked", "* RAN the/night shift./Baked bread"]).is_empty()
}

test "a line that a draft repeats is shown once" {
  expect lost(["a/x/b/x/y", "a/b/c"]) == ["0: x", "0: y"]
}

test "a line that grew before it was dropped is shown once, in full" {
  expect lost(["a/rye", "a/b/rye and spelt", "a/b/c"]) == ["1: rye and spelt"]
}

test "a line that was rewrapped before it was dropped is shown once" {
  expect lost(["a/won the prize", "a/b/won the/prize", "a/b/c"]) == ["1: won the/prize"]
}

test "a line isn't hidden by a later draft that wrapped it into pieces which a tip has" {
  expect lost(["a/prize for bread", "a/prize/for bread", "a/prize for cakes/known for bread"])
    == ["0: prize for bread"]
  expect lost(["a/cut waste by 40%", "a/b/cut waste by/40%", "a/b/40 stores"])
    == ["1: cut waste by", "0: cut waste by 40%"]
}

test "a line is lost from a draft where its neighbors don't complete it, whatever others do" {
  expect lost(["a/Java/b", "a/Java/Script/b", "a/JavaScript/b/c"]) == ["0: Java"]
  expect lost(["a/Java/Script/b", "a/Java/b/c/d/e", "a/JavaScript/b/c/d/e"]) == ["1: Java"]
}

test "a wrapped line isn't shown if a later draft's lost passage has it whole" {
  expect lost(["a/WON THE PRI/ZE", "a/b/won the prize", "a/b/c"]) == ["1: won the prize"]
}

test "the lost lines are just those that no tip has, each once" (drafts: List<List<Topic>>) {
  texts = drafts.map(topics => topics.map(topic => topic.name).join("/"))
  (tree, wordings) = family(texts)
  reported = find_lost(tree, wordings).flat_map(passage => passage.lines)
  for topic in Topic.all {
    var was_written = false, survives = false
    for at, topics in drafts {
      if not topics.has(topic) { continue }
      was_written = true
      if tree.members.all(member => member.parent != at) { survives = true }
    }

    expected = if was_written and not survives { 1 } else { 0 }
    expect reported.count(line => line.text == topic.name) == expected
  }
}
