// Each draft has a word for each job, such as "a" if it's open and "a." if it's closed. Returns
// each pair of which the first predates the second.
fn pairs(drafts: [Str]) -> Text {
  precedence = Precedence.among(drafts.map(jobs => {
    lines =
      jobs.words().map(job => "{job} 2017-{if job.ends_with(".") { "2021" } else { "present" }}")
    Wording.of(lines.join("\n"))
  }))

  var found = List<Text>()
  for a in 0..drafts.size {
    for b in 0..drafts.size {
      if precedence.predates(a, b) { found.push("{a}<{b}") }
    }
  }

  found.join(" ")
}

test "a draft predates those that close its range, and not those that keep or drop it" {
  expect pairs(["a.", "a", "a b", "b"]) == "1<0 2<0"
}

test "predating carries through a chain" {
  expect pairs(["c.", "a. b", "a", "b. c"]) == "1<0 1<3 2<0 2<1 2<3 3<0"
}

test "a circle counts for nothing among its own drafts" {
  expect pairs(["a b.", "a. b"]) == ""
  expect pairs(["a c.", "a. b", "b. c"]) == ""
}

test "a chain still leads into a circle and out of it" {
  expect pairs(["x", "x. a b.", "a. b y", "y."]) == "0<1 0<2 0<3 1<3 2<3"
}
