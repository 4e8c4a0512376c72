import ./search { Found, Location }

type Topic = bread | cake | pies

test "a draft is called only rearranged just if it has the same words, as often" (
  before: List<Topic>,
  after: List<Topic>,
) {
  (first, second) = (before.map(topic => topic.name), after.map(topic => topic.name))
  texts = ["Ann Lee\n{first.join("\n")}", "1. Ann Lee\n{second.join("\n2. ")}"]
  files =
    texts.map(text => Found { text, location: Location { path: "", modified: Moment.epoch() } })
  utc = Zone.new_utc()
  report = write(Survey.of(files, Moment.epoch(), utc), Findings { files }, utc)
  expect report.contains("only rearranged") == (first.sorted() == second.sorted())
}
