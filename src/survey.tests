import random
import unicode
import ./dating { Dating }
import ./request { Request, holding }
import ./search { Location }

const now = Moment.from_seconds(1_800_000_000)

fn new_year(year: Int) -> Moment { time.Date { year, month: 1, day: 1 }.start_of_day() }

fn saved(text: Str, modified: Moment) -> Found {
  Found { text, location: Location { path: "", modified } }
}

fn surveyed(files: [Found]) -> Survey { Survey.of(files, now, Zone.new_utc()) }

fn Survey.lines_in_no_tip(self) -> List<Text> {
  (@lost + @reworded.map(each => each.passage)).flat_map(
    passage => passage.lines.map(line => line.text)
  )
}

table Spelling | ending: Str {
  dash         | "-present"
  spaced       | " – PRESENT."
  worded       | " to Present (part time)"
}

type Year = Int where 1985 <= it <= 2030

test "a draft is dated by its earliest copy that could have held its text" (
  jobs: List<(Year, Spelling)>,
  first_copy: (Year, Bool),
  other_copies: List<(Year, Bool)>,
) {
  lines = jobs.map(((start, spelling)) => "* Baker, {start}{spelling.ending}\n")
  times = ([first_copy] + other_copies).map(
    ((year, is_just_before)) => new_year(year) - if is_just_before { 1s } else { 0s }
  )
  dated = surveyed(times.map(at => saved("Ann Lee\n{lines.join("")}", at))).lineage.datings[0]

  in_living_memory = times.filter(at => new_year(1990) <= at <= now)
  possible = in_living_memory.filter(at => jobs.all(((start, _)) => start <= time.date(at).year))
  match (possible.min(), in_living_memory.min()) {
    (some(earliest), _) => expect dated == Dating { time: earliest }
    (none, some(earliest)) => expect dated == Dating { time: earliest, doubt: :against_wording }
    (none, none) => expect dated.doubt == :too_old or dated.doubt == :in_future
  }
}

type Job = left_out | open | closed

// A made-up draft. Its file time has nothing to do with what it says.
data Resume { jobs: [Job; 3], skills: [Bool; 3], has_dates_apart: Bool, saved_in: Year }

type Resumes = List<Resume> where 1 <= it.size <= 8

fn Resume.text(self) -> Text {
  var text = "Ann Lee\n"
  gap = if @has_dates_apart { "\n" } else { ", " }
  for at, job in @jobs {
    match job {
      :left_out => {}
      :open => text.add("Baker at shop{at}{gap}{1990 + at}-present\n")
      :closed => text.add("Baker at shop{at}{gap}{1990 + at}-{1991 + at}\n")
    }
  }

  for at, has_skill in @skills {
    if has_skill { text.add("Learned skill{at} in {1992 + at}\n") }
  }

  text
}

// Each is a child and its stated parent, by their positions among the résumés.
type Links = List<(Size, Size)>

// Whether a chain of drafts leads from one to the other, each closing a job of the one before or
// being its stated child.
fn has_chain(resumes: [Resume], links: Links, from: Size, to: Size) -> Bool {
  var reached: List<Size> = [from], done = 0
  while done < reached.size {
    earlier = resumes[reached[done]]
    for next, later in resumes {
      if links.has((next, reached[done])) { reached.push_unique(next) }
      for at, job in earlier.jobs {
        if job == :open and later.jobs[at] == :closed { reached.push_unique(next) }
      }
    }

    done += 1
  }

  reached.has(to)
}

fn is_stated_ancestor(links: Links, a: Size, b: Size) -> Bool {
  links.any(
    ((child, parent)) => child == b and (parent == a or is_stated_ancestor(links, a, parent))
  )
}

fn predates(resumes: [Resume], links: Links, a: Size, b: Size) -> Bool {
  is_stated_ancestor(links, a, b)
    or (has_chain(resumes, links, a, b) and not has_chain(resumes, links, b, a))
}

// Blank lines keep the texts distinct, and hours keep the times from looking like a bulk copy.
fn files_of(resumes: [Resume]) -> List<Found> {
  List.filled_by(resumes.size, at => {
    saved(resumes[at].text() + "\n".repeat(at), new_year(resumes[at].saved_in) + at * 1h)
  })
}

fn corrected(files: [Found], links: Links, tips: [Size] = []) -> Survey {
  named = files.map(file => holding(file.text))
  (children, parents) = (links.map(link => named[link.0]), links.map(link => named[link.1]))
  told = Request.of(named[0], children, parents, tips.map(tip => named[tip])).corrections
  Survey.of(files, now, Zone.new_utc(), told)
}

fn check_descent(resumes: [Resume], links: Links) {
  files = files_of(resumes)
  survey = corrected(files, links)

  // For each draft, its position among the résumés.
  sources = survey.drafts.map(draft => {
    files.find_where(file => file.text == draft.text) else panic("an unknown text")
  })

  members = survey.lineage.tree.members
  var as_stated: Links = []
  for member in members {
    if member.is_parent_stated and member.parent is some(parent) {
      as_stated.push((sources[member.draft], sources[members[parent].draft]))
    }

    var next = member.parent
    while next is some(ancestor) {
      expect not predates(resumes, links, sources[member.draft], sources[members[ancestor].draft])
      next = members[ancestor].parent
    }
  }

  expect as_stated.sorted() == links.sorted()

  // A time is otherwise believable if it's believed when its file is the only one.
  alone = files.map(file => surveyed([file]).lineage.datings[0])
  for draft, a in sources {
    var is_late = false, is_late_by_wording = false
    for b, other in alone {
      is_later = alone[a].doubt is none and other.doubt is none and alone[a].time > other.time
      if not (is_later and predates(resumes, links, a, b)) { continue }
      is_late = true
      if predates(resumes, [], a, b) and not has_chain(resumes, links, b, a) {
        is_late_by_wording = true
      }
    }

    doubt = survey.lineage.datings[draft].doubt
    if is_late_by_wording { expect doubt == :against_wording }
    expect (doubt == :against_correction) == (is_late and not is_late_by_wording)
  }
}

test "no draft descends from one that it predates, whatever the times" (resumes: Resumes) {
  check_descent(resumes, [])
}

// Leaves out each link that would be refused, for a second parent or a circle.
fn allowed_links(drawn: [(u8, u8)], count: Size) -> Links {
  var links: Links = []
  for (a, b) in drawn {
    (child, parent) = (Size(a % count), Size(b % count))
    is_circle = child == parent or is_stated_ancestor(links, child, parent)
    if not is_circle and not links.any(link => link.0 == child) { links.push((child, parent)) }
  }

  links
}

test "every stated link is in the tree, and counts as predating" (
  resumes: Resumes,
  drawn: List<(u8, u8)>,
) {
  links = allowed_links(drawn, resumes.size)
  for count in 1..=links.size { check_descent(resumes, links[..count]) }
}

test "neither a tip nor the order of the links changes a link or a belief" (
  resumes: Resumes,
  drawn: List<(u8, u8)>,
  tips: List<u8>,
) {
  (files, links) = (files_of(resumes), allowed_links(drawn.first_items(3), resumes.size))
  before = corrected(files, links).lineage
  after =
    corrected(files, links.reversed() + links, tips.map(tip => Size(tip % files.size))).lineage
  expect after.datings == before.datings
  expect after.tree.members.map(member => tree.Member { ..member, is_in_use: false })
    == before.tree.members
}

type Name = final | really_final | cv | old | zzz

// A file that holds one of the drafts.
data Saved { resume: u8, year: Year, name: Name, other_name: Name }

test "other names, found in another order, give the same survey" (
  resumes: Resumes,
  first: Saved,
  rest: List<Saved>,
  shift: u8,
) {
  copies = [first] + rest
  files = copies.map(each => Found {
    text: resumes[each.resume % resumes.size].text(),
    location: Location { path: each.name.name, modified: new_year(each.year) },
  })

  renamed = List.filled_by(files.size, at => {
    from = (shift - at).floor_mod(files.size)
    location = Location { ..files[from].location, path: copies[from].other_name.name }
    Found { ..files[from], location }
  })

  (before, after) = (surveyed(files), surveyed(renamed))
  expect after.drafts.map(draft => draft.text) == before.drafts.map(draft => draft.text)
  expect Survey { ..after, drafts: before.drafts } == before
}

table Joint   | mark: Str {
  closed_up   | ""
  space       | " "
  hyphen      | "-"
  dot         | "."
  apostrophe  | "’"
  soft_hyphen | "\u{ad}"
  zero_width  | "\u{200b}"
}

type Syllable = co | op | e | mail

test "however a draft's words are punctuated, nothing is lost and its range is closed" (
  pieces: List<(Syllable, Joint, Joint)>,
) {
  before = pieces.map(((syllable, joint, _)) => "{syllable.name}{joint.mark}").join("")
  after = pieces.map(((syllable, _, joint)) => "{syllable.name}{joint.mark}").join("")
  survey = surveyed([
    saved("Ran {before}\nAt {before} 2017-present {before} end", new_year(2024)),
    saved("Ran {after}\nAt {after} 2017-2021 {after} end", new_year(2023)),
  ])

  expect survey.lines_in_no_tip() == ["At {before} 2017-present {before} end"]
}

const bullets: List<Text> = [
  "",
  "- ",
  "•\t",
  "  o ",
  "1. ",
  "12)\t",
  "(3) ",
  "[4] ",
  "a) ",
  "B) ",
  "c. ",
  "iv. ",
  "5.\u{a0}",
]

test "whatever bullets two drafts use, nothing is lost and a range is closed" {
  (before, after) = (each(bullets), each(bullets))
  survey = surveyed([
    saved("{before}Rye\n{before}Baker, 2017-present", new_year(2024)),
    saved("{after}Rye\n{after}Baker, 2017-2021", new_year(2023)),
  ])

  expect survey.lost.is_empty()
  expect survey.lines_in_no_tip() == ["{before.trim_start()}Baker, 2017-present"]
}

// Asks `line_break` what to put before each space, and between each two letters of a word. That's
// given the index of the next character, and whether it's inside a word.
fn wrapped(line: Str, line_break: fn(Size, Bool) -> Text) -> Text {
  chars = line.char_list()
  var text = ""
  for at, char in chars {
    is_in_word = at > 0 and unicode.is_letter(chars[at - 1]) and unicode.is_letter(char)
    if is_in_word or char == ' ' { text.add(line_break(at, is_in_word)) }
    text.push_char(char)
  }

  text
}

test "wherever two drafts break their lines, nothing is lost" (before: List<u8>, after: List<u8>) {
  line = "Managed the café, and trained four apprentices"
  texts = [before, after].map(breaks => wrapped(line, (at, is_in_word) => {
    if not breaks.any(each => each % line.char_count() == at) { return "" }
    if is_in_word { "-\n  " } else { "\n" }
  }))

  survey = surveyed([saved(texts[0], new_year(2022)), saved(texts[1], new_year(2023))])
  expect survey.lines_in_no_tip().is_empty()
}

const sentences: List<Text> = [
  "Built a portfolio of the stores' e-mail, 2017-2021",
  "See linkedin.com/in/mayaokafor, Ph.D. in 2.5 years",
  "Руководила складом и café",
  "Διαχειριση αποθηκης",
  "물류 창고 이전 프로젝트를 이끌었습니다",
  "在Acme工作",
]

// Usually nothing, and otherwise any kind of line break, perhaps with a bullet after it.
fn drawn_break(edit rng: random.Rng) -> Text {
  if rng.below(4) != 0 { return "" }
  ending = ["", "-", "\u{ad}"][rng.below(3)] + "\n".repeat(1 + rng.below(2))
  if rng.below(3) == 0 { ending + bullets[rng.below(bullets.size)] } else { ending }
}

test "no line is lost or changed, however either draft is wrapped and bulleted" (seed: u64) {
  var rng = random.new(seed)
  for line in sentences {
    texts = List.filled_by(2, _ => {
      cased = if rng.below(3) == 0 { unicode.upper(line) } else { line }
      wrapped(cased, (_, _) => drawn_break(edit rng))
    })

    survey = surveyed([saved(texts[0], new_year(2022)), saved(texts[1] + "\n", new_year(2023))])
    expect survey.lines_in_no_tip() == []
    expect survey.drafts.size == 1 or survey.lineage.changes.between(0, 1).lines() == 0
  }
}
