import ./dating { Dating }
import ./search { Location }

const now = Moment.from_seconds(1_800_000_000)

fn new_year(year: Int) -> Moment { time.Date { year, month: 1, day: 1 }.start_of_day() }

fn saved(text: Str, modified: Moment) -> Found {
  Found { text, location: Location { path: "", modified } }
}

fn surveyed(files: [Found]) -> Survey { Survey.of(files, now, Zone.new_utc()) }

table Spelling | ending: Str {
  dash         | "-present"
  spaced       | " – PRESENT."
  worded       | " to Present (part time)"
}

type Year = Int where 1985 <= it <= 2030

test "a draft is dated by its earliest copy that could have held its text" (
  jobs: List<(Year, Spelling)>,
  first_copy: (Year, Bool),
  other_copies: List<(Year, Bool)>,
) {
  lines = jobs.map(((start, spelling)) => "* Baker, {start}{spelling.ending}\n")
  times = ([first_copy] + other_copies).map(
    ((year, is_just_before)) => new_year(year) - if is_just_before { 1s } else { 0s }
  )
  dated = surveyed(times.map(at => saved("Ann Lee\n{lines.join("")}", at))).lineage.datings[0]

  in_living_memory = times.filter(at => new_year(1990) <= at <= now)
  possible = in_living_memory.filter(at => jobs.all(((start, _)) => start <= time.date(at).year))
  match (possible.min(), in_living_memory.min()) {
    (some(earliest), _) => expect dated == Dating { time: earliest }
    (none, some(earliest)) => expect dated == Dating { time: earliest, doubt: :contradicted }
    (none, none) => expect dated.doubt == :too_old or dated.doubt == :in_future
  }
}
