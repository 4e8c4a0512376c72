// Each draft has a word for each job, such as "a" if it's open and "a." if it's closed. Returns
// each pair of which the first predates the second.
fn pairs(drafts: [Str]) -> Text {
  precedence = Precedence.among(drafts.map(jobs => {
    lines =
      jobs.words().map(job => "{job} 2017-{if job.ends_with(".") { "2021" } else { "present" }}")
    Wording.of(lines.join("\n"))
  }))

  var found = List<Text>()
  for a in 0..drafts.size {
    for b in 0..drafts.size {
      if precedence.predates(a, b) { found.push("{a}<{b}") }
    }
  }

  found.join(" ")
}

test "a draft predates those that close its range, and not those that keep or drop it" {
  expect pairs(["a.", "a", "a b", "b"]) == "1<0 2<0"
}

test "predating carries through a chain" {
  expect pairs(["c.", "a. b", "a", "b. c"]) == "1<0 1<3 2<0 2<1 2<3 3<0"
}

test "a circle counts for nothing among its own drafts" {
  expect pairs(["a b.", "a. b"]) == ""
  expect pairs(["a c.", "a. b", "b. c"]) == ""
}

test "a chain still leads into a circle and out of it" {
  expect pairs(["x", "x. a b.", "a. b y", "y."]) == "0<1 0<2 0<3 1<3 2<3"
}

test "a draft's own words don't close its line, however either draft lays them out" {
  line = "Co-op coach 2016-present, chair 2018-present, Manchester\n"
  layouts = [
    "Co-op coach 2016-2019, chair 2018-present, Manchester",
    "2. COOP COACH\n(2016 – 2019)\nChair, 2018 – present, Man-\nchester",
  ]

  (own, other) = (line + each(layouts), each(layouts))
  closers = find_closers([own, other, other.replace("2019", "2020")].map(text => Wording.of(text)))
  expect not closers[0].has(1) and closers[0].has(2)
}

type Title = baker | coach
type Start = Int where 2016 <= it <= 2017

table End  | text: Str {
  open     | "present"
  early    | "2021"
  in_march | "Mar 2021"
  late     | "2024"
}

table Dash | text: Str {
  plain    | "-"
  spaced   | " – "
  wrapped  | " -\n"
}

data Job { title: Title?, start: Start, end: End, has_dates_apart: Bool, dash: Dash }

fn Job.text(self) -> Text {
  gap = if @has_dates_apart { "\n" } else { ", " }
  "{@title?.name else ""}{gap}{@start}{@dash.text}{@end.text}\n"
}

// The ends of those jobs that have the other words of this one's line of dates.
fn Job.ends_in(self, jobs: [Job]) -> List<End> {
  jobs
    .filter(job => job.start == @start)
    .filter(job => @has_dates_apart or @title is none or job.title == @title)
    .map(job => job.end)
}

test "a range is closed by just the end dates that its own draft lacks" (drafts: [List<Job>; 4]) {
  closers = find_closers(drafts.map(jobs => Wording.of(jobs.map(job => job.text()).join(""))))
  for a, own in drafts {
    open_jobs = own.filter(job => job.end == :open and job.dash != :wrapped)
    for b, other in drafts {
      is_closed = open_jobs.any(job => {
        ends = job.ends_in(other)
        not ends.has(:open) and ends.any(end => not job.ends_in(own).has(end))
      })

      expect closers[a].has(b) == is_closed
    }
  }
}
