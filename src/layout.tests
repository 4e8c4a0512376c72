import ./changes { Changes }
import ./wording { Wording }

test "side branches are indented, and the largest branch isn't" {
  texts = ["a", "a b", "a c", "a b d", "a b e", "a b e f", "a c g", "a c h"]
  wordings = texts.map(text => Wording.of(text.replace(" ", "\n")))
  tree = Tree.link(List.filled_by(texts.size, at => at), Changes.among(wordings))
  expect rows(tree).map(row => "{row.heading} {texts[row.member]}").join("\n") == """
    ○ a
    ├─○ a c
    │ ├─● a c g
    │ ● a c h
    ○ a b
    ├─● a b d
    ○ a b e
    ● a b e f
    """
}
