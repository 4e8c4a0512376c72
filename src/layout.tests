import ./tree { family }

test "side branches are indented, and the largest branch isn't" {
  texts: List<Text> = ["a", "a/b", "a/c", "a/b/d", "a/b/e", "a/b/e/f", "a/c/g", "a/c/h"]
  (tree, _) = family(texts)
  expect rows(tree).map(row => "{row.heading} {texts[row.member]}").join("\n") == """
    ○ a
    ├─○ a/c
    │ ├─● a/c/g
    │ ● a/c/h
    ○ a/b
    ├─● a/b/d
    ○ a/b/e
    ● a/b/e/f
    """
}
