import ./search { Found, Location }

type Topic = bread | cake | pies

test "a draft is called only rearranged just if it has the same words, as often" (
  before: List<Topic>,
  after: List<Topic>,
) {
  (first, second) = (before.map(topic => topic.name), after.map(topic => topic.name))
  texts = ["Ann Lee\n{first.join("\n")}", "1. Ann Lee\n{second.join("\n2. ")}"]
  files =
    texts.map(text => Found { text, location: Location { path: "", modified: Moment.epoch() } })
  utc = Zone.new_utc()
  report = write(Survey.of(files, Moment.epoch(), utc), Findings { files }, utc)
  expect report.contains("only rearranged") == (first.sorted() == second.sorted())
}

test "a text is a saved report only if it has both the first line and the heading" {
  found = "Found 1,000 drafts in 1,200 files, after searching 1 file."
  expect is_saved("{found}\n{each("\n", "My notes\n")}FAMILY TREE\n")
  expect not is_saved(
    each(
      "{found}\nAnn Lee\n",
      "{found}\nBuilt a FAMILY TREE tool\n",
      "Ann Lee\n{found}\n\nFAMILY TREE\n",
      "Found 40 lost heirs\n\nFAMILY TREE\n",
      "Found old drafts in my files, after searching many files.\n\nFAMILY TREE\n",
    )
  )
}
