fn found(path: Str, text: Str) -> Found {
  Found { text, location: Location { path, modified: Moment.epoch() } }
}

test "copies are merged, and a draft that differs by a comma isn't a copy" {
  drafts = merge_copies([found("a", "Lee, Ann"), found("b", "Lee Ann"), found("c", "Lee, Ann")])
  expect drafts.map(draft => draft.text) == ["Lee Ann", "Lee, Ann"]
  expect drafts.map(draft => draft.locations.map(at => at.path).join(" ")) == ["b", "a c"]
}

test "the order in which files are found doesn't change the drafts' order" (texts: List<Text>) {
  files = texts.map(text => found("cv", text))
  expect merge_copies(files) == merge_copies(files.reversed())
}
