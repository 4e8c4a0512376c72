import random
import ./tree { family }

// Each draft is a text, with a word for each line, and the day of its file time if that's
// believable. Each link is a child and its stated parent.
fn traced(drafts: [(Str, Int?)], links: List<(Size, Size)> = []) -> Lineage {
  wordings = drafts.map(((text, _)) => Wording.of(text.replace(" ", "\n")))
  trace_family(wordings, drafts.map(((_, day)) => dated(day)), 2027, Stated {
    parents: Map.of_pairs(links),
  })
}

fn dated(day: Int?) -> Dating {
  time = Moment.from_seconds(1_600_000_000)
  if day is some(days) {
    Dating { time: time + days * 24h }
  } else {
    Dating { time, doubt: :bulk_copy }
  }
}

// The parent of each draft, by the drafts' own indexes.
fn Lineage.parents(self) -> List<Size?> {
  by_draft = @tree.members.sorted_by(member => member.draft)
  by_draft.map(member => member.parent.map(at => @tree.members[at].draft))
}

fn Lineage.against_wording(self) -> List<Size> {
  indexes(@datings.size).filter(draft => @datings[draft].doubt == :against_wording)
}

test "believable times set the direction, and the wording does without them" {
  expect traced([("a", 2), ("a b", 1)]).parents() == [1, none]
  expect traced([("a", none), ("a b", 1)]).parents() == [none, 0]
}

test "a line that was added and then dropped again doesn't cast doubt on the times" {
  lineage = traced([("a", 1), ("a b c", 2), ("a b", 3), ("a b d", 4)])
  expect lineage.parents() == [none, 0, 1, 2] and lineage.against_wording().is_empty()
}

test "a middle draft that was downloaded again keeps its place" {
  lineage = traced([("a", 1), ("a b", 9), ("a b c", 3), ("a b c d", 4)])
  expect lineage.parents() == [none, 0, 1, 2] and lineage.against_wording() == [1]
}

test "a first draft that was downloaded again is given away by its years" {
  lineage = traced([("a 2015", 9), ("a 2015 2018", 2), ("a 2015 2018 b", 3)])
  expect lineage.parents() == [none, 0, 1] and lineage.against_wording() == [0]
}

test "a last draft from a computer whose clock was behind stays last" {
  lineage = traced([("a", 5), ("a b", 6), ("a b c", 7), ("a b c d", 1)])
  expect lineage.parents() == [none, 0, 1, 2] and lineage.against_wording() == [3]
}

test "a tie is settled in favor of the times, even through a draft that has none" {
  lineage = traced([("m", 1), ("m n a", none), ("m n b x", 20), ("m n b x y", 30), ("m n d", 31)])
  expect lineage.parents() == [none, 0, 1, 2, 1] and lineage.against_wording().is_empty()
}

test "a tie is settled in favor of the true times, even if another is outvoted" {
  tied: List<(Str, Int?)> = [("m a", 10), ("m b x", 30), ("m b x y", 31), ("m d", 32)]
  late: List<(Str, Int?)> = [("m a p", 90), ("m a p q", 12), ("m a p q r", 13)]
  expect traced(tied + late).against_wording() == [4]
  expect traced(tied + [("m b x y z", some(1))]).against_wording() == [4]
}

test "a reformatted draft with no time doesn't become a branch" {
  expect traced([("a", none), ("A.", none), ("a b", none)]).parents() == [none, 0, 1]
}

test "a closed range sets the direction, against both length and years" {
  expect traced([("a 2017-2021", none), ("a 2017-present b 2022", each(none, 1))]).parents()
    == [1, none]
}

test "a late time is given up through a chain, even if the draft between has no time" {
  lineage =
    traced([("a 2014-present", 9), ("a 2014-2017 b 2017-present", none), ("b 2017-2021", 3)])
  expect lineage.parents() == [none, 0, 1] and lineage.against_wording() == [0]
}

test "two old drafts that were downloaded again don't outvote the one that they predate" {
  lineage = traced([("2017-present", 8), ("2017-present a", 9), ("2017-2021 a b", 3)])
  expect lineage.parents() == [none, 0, 1] and lineage.against_wording() == [0, 1]
}

test "a late time still helps to outvote an ancestor's that's even later" {
  lineage = traced([("a 2014", 9), ("a 2014 2017-present b", 8), ("a 2014 2017-2021 b c", 3)])
  expect lineage.parents() == [none, 0, 1] and lineage.against_wording() == [0, 1]
}

test "a draft that has to come later takes its descendants along" {
  lineage = traced([("a 2017-present 2022", 1), ("a 2017-2021 b", none), ("a 2021 b c d", none)])
  expect lineage.parents() == [none, 0, 1] and lineage.against_wording().is_empty()
}

fn Lineage.doubts(self) -> List<dating.Doubt?> { @datings.map(dating => dating.doubt) }

test "a stated link is followed, and the other drafts keep their parents" {
  lineage = traced([("a", 1), ("a b", 2), ("a b c", 3), ("a b c d", 4), ("a b c d e", 5)], [(3, 0)])
  expect lineage.parents() == [none, 0, 1, 0, 3] and lineage.doubts().all(doubt => doubt is none)
}

test "giving the earliest draft a parent makes another the earliest" {
  lineage = traced([("a", 1), ("a b", 2), ("a c", 3)], [(0, 2)])
  expect lineage.parents() == [2, 0, none] and lineage.doubts() == [none, none, :against_correction]
}

test "without times, a stated parent doesn't get ahead of its own ancestors" {
  // The first draft was cut down from the last, and passes for the earliest.
  drafts: List<(Str, Int?)> = [("a", none), ("a b", none), ("a b c", none), ("a b c d", none)]
  expect traced(drafts).parents() == [none, 0, 1, 2]
  expect traced(drafts, [(0, 3)]).parents() == [3, none, 1, 2]
}

test "a late time is blamed on a correction only if no chain of open ranges is enough" {
  drafts: List<(Str, Int?)> = [("a 2017-present", 5), ("a 2017-2021", each(3, 7)), ("b", 1)]
  expected = if drafts[1].1 == 3 { dating.Doubt.against_wording } else { :against_correction }
  expect traced(drafts, [(1, 0), (2, 1)]).doubts() == [expected, :against_correction, none]
  expect traced(drafts, [(2, 1)]).doubts() == [expected, :against_correction, none]
}

test "on a circle, a chain of stated links counts and an open range doesn't" {
  lineage = traced([("a 2017-2021", 5), ("a", none), ("a 2017-present", 1)], [(1, 0), (2, 1)])
  expect lineage.parents() == [none, 0, 1]
    and lineage.doubts() == [:against_correction, :bulk_copy, none]
}

// One step of a made-up history: a new draft that adds a line to an earlier one.
data Edit { parent: u8, drops_a_line: Bool, loses_its_time: Bool }

test "a made-up history is recovered, whatever order its drafts come in" (
  edits: List<Edit>,
  shift: u8,
) {
  var texts: List<Text> = [indexes(edits.size + 1).map(at => "first{at}").join(" ")]
  var parents: List<Size?> = [none], days: List<Int?> = [0]
  for at, step in edits {
    parent = step.parent % texts.size
    kept = if step.drops_a_line { texts[parent].replace("first{at} ", "") } else { texts[parent] }
    texts.push("{kept} new{at}a new{at}b")
    parents.push(parent)
    days.push(if step.loses_its_time { none } else { at + 1 })
  }

  // The draft that was made nth is given at the position n + shift.
  count = texts.size
  made = indexes(count).map(at => (at - shift).floor_mod(count))
  lineage = traced(made.map(n => (texts[n][..], days[n])))
  expect lineage.parents()
    == made.map(n => parents[n].map(parent => Size((parent + shift) % count)))
  expect lineage.against_wording().is_empty()
}

type Word = a | b | c | d

data Drawn { words: List<Word>, day: u8, is_believed: Bool, other_day: u8 }

test "a time that isn't believed has no say in the tree" (first: Drawn, rest: List<Drawn>) {
  drawn = [first] + rest
  wordings = drawn.map(each => Wording.of(each.words.map(word => word.name).join("\n")))
  datings = drawn.map(each => Dating {
    time: dated(each.day).time,
    doubt: if each.is_believed { none } else { :bulk_copy },
  })

  moved = drawn.map(each => {
    if each.is_believed {
      dated(each.day)
    } else {
      Dating { time: dated(each.other_day).time, doubt: :bulk_copy }
    }
  })

  expect trace_family(wordings, moved, 2027).tree == trace_family(wordings, datings, 2027).tree
}

// From oldest to newest. Each draft starts from an earlier one, and may get a new headline, a new
// line or a later year, or lose a line. So many are equally far from several others.
fn tailored_history(edit rng: random.Rng) -> List<List<Text>> {
  var drafts: List<List<Text>> = [["headline", "2000", "first", "second"]]
  for at in 1..3 + rng.below(7) {
    var lines = drafts[rng.below(at)]
    if rng.below(2) == 0 { lines[0] = "headline{at}x" }
    if rng.below(2) == 0 { lines.push("new{at}x") }
    if rng.below(8) == 0 { lines[1] = "{2000 + at}" }
    if rng.below(4) == 0 and lines.size > 2 { _ = lines.remove(2 + rng.below(lines.size - 2)) }
    drafts.push(lines)
  }

  drafts
}

fn lines_apart(a: [Text], b: [Text]) -> Int {
  a.count(line => not b.has(line)) + b.count(line => not a.has(line))
}

// The lines that change in all, if each draft is linked to the closest one before it.
fn lines_in_order(drafts: [List<Text>]) -> Int {
  indexes(drafts.size)
    .filter_map(at => drafts[..at].map(earlier => lines_apart(earlier, drafts[at])).min())
    .sum()
}

// The fewest that any tree could change, by Kruskal's algorithm.
fn fewest_lines(drafts: [List<Text>]) -> Int {
  var groups = indexes(drafts.size), total = 0
  links = groups.flat_map(a => indexes(a).map(b => (lines_apart(drafts[a], drafts[b]), a, b)))
  for (lines, a, b) in links.sorted() {
    (kept, joined) = (groups[a], groups[b])
    if kept == joined { continue }
    groups = groups.map(group => if group == joined { kept } else { group })
    total += lines
  }

  total
}

test "no time is outvoted if the time order changes the fewest lines that a tree could" (
  seed: u64,
) {
  var rng = random.new(seed)
  for _ in 0..20 {
    drafts = tailored_history(edit rng)
    (in_order, _) = family(drafts.map(lines => lines.join("/")))
    years_run_backward = in_order.members.any(member => {
      member.parent is some(parent) and drafts[member.draft][1] < drafts[parent][1]
    })

    if years_run_backward or lines_in_order(drafts) > fewest_lines(drafts) { continue }

    // The gaps are of days or months, and the drafts are given in any order.
    var day = 0, given = List<(Text, Int)>()
    for lines in drafts {
      day += 1 + rng.below(if rng.below(2) == 0 { 5 } else { 200 })
      given.push((lines.join(" "), day))
    }

    rng.shuffle(edit given)
    expect traced(given.map(((text, days)) => (text[..], some(days)))).against_wording() == []
  }
}
