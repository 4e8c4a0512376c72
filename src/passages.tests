import random
import ./changes { Changes }
import ./corrections { Stated }
import ./tree { family }

fn Passage.summary(self) -> Text { "{@member}: {@lines.map(line => line.text).join("/")}" }

fn lost(texts: [Text]) -> List<Text> {
  (tree, wordings) = family(texts)
  find_lost(tree, wordings).map(passage => passage.summary())
}

test "lines that were dropped together are one passage, from the last draft that had them" {
  expect lost(["a/x//y/b/z", "a/x//y/b/z/c", "a/b/c/d"]) == ["1: x/y", "1: z"]
}

test "a passage that another branch kept isn't lost" {
  expect lost(["a/b/x", "a/b/c", "a/b/x/d"]).is_empty()
}

test "a passage that came back isn't lost" { expect lost(["a/x", "a/b/c", "a/b/c/x"]).is_empty() }

test "a passage that a tip rewrapped, restyled or extended isn't lost" {
  expect lost(["Ran the night shift/Baked", "* RAN the/night shift./Baked bread"]).is_empty()
}

test "a line that a draft repeats is shown once" {
  expect lost(["a/x/b/x/y", "a/b/c"]) == ["0: x", "0: y"]
}

test "a line that grew before it was dropped is shown once, in full" {
  expect lost(["a/rye", "a/b/rye and spelt", "a/b/c"]) == ["1: rye and spelt"]
}

test "a line that was rewrapped before it was dropped is shown once" {
  expect lost(["a/won the prize", "a/b/won the/prize", "a/b/c"]) == ["1: won the/prize"]
}

test "a line isn't hidden by a later draft that wrapped it into pieces which a tip has" {
  expect lost(["a/prize for bread", "a/prize/for bread", "a/prize for cakes/known for bread"])
    == ["0: prize for bread"]
  expect lost(["a/cut waste by 40%", "a/b/cut waste by/40%", "a/b/40 stores"])
    == ["1: cut waste by", "0: cut waste by 40%"]
}

test "a line is lost from a draft where its neighbors don't complete it, whatever others do" {
  expect lost(["a/Java/b", "a/Java/Script/b", "a/JavaScript/b/c"]) == ["0: Java"]
  expect lost(["a/Java/Script/b", "a/Java/b/c/d/e", "a/JavaScript/b/c/d/e"]) == ["1: Java"]
}

test "a wrapped line isn't shown if a later draft's lost passage has it whole" {
  expect lost(["a/WON THE PRI/ZE", "a/b/won the prize", "a/b/c"]) == ["1: won the prize"]
}

test "a passage stays whole, and lost, unless all its lines were reworded" {
  (tree, wordings) =
    family(["Cook at Ann's/Made soup/a/Led a team of 5", "Cook at Bo's/a/Led a team of 9"])
  (gone, reworded) = set_aside_reworded(find_lost(tree, wordings), tree, wordings)
  expect gone.map(passage => passage.summary()) == ["0: Cook at Ann's/Made soup"]
  expect reworded.map(each => each.successors[0].text) == ["Led a team of 9"]
}

// What the lines of `named` are said to have become. It's a grandchild of `root`, and the
// grandparent of the tip `last`. The other tip, `side`, is a child of the root.
fn successors_in(root: Str, side: Str, named: Str, last: Str) -> List<Text> {
  added = List.filled_by(5, step => List.filled_by(9, at => "line{step}x{at}/").join(""))
  (tree, wordings) = family([
    root,
    added[4] + side,
    added[0],
    added[..2].join("") + named,
    added[..3].join(""),
    added[..4].join("") + last,
  ])

  expect tree.members.map(member => member.parent) == [none, 0, 0, 2, 3, 4]
  (_, reworded) = set_aside_reworded(find_lost(tree, wordings), tree, wordings)
  reworded
    .filter(each => each.passage.member == 3)
    .flat_map(each => each.successors.map(line => line.text))
}

test "an ancestor or a tip has an older wording however it's laid out" {
  (five, nine) = ("Led a team of 5", "Led a team of 9")
  (root, last) = (each(five, "* LED/a team/of 5."), each(five, "Led/a team/of 5"))
  expect successors_in(root, side: five, named: nine, last: "").is_empty()
  expect successors_in(root, side: five, named: nine, last: last) == [five]
}

test "a line that grew and was cut wasn't cut down to its older wording" {
  short = "Led a team"
  expect successors_in(short, side: short, named: "Led a team of 9", last: "").is_empty()
}

test "a passage is lost if one of its lines could only have become an older wording" {
  (side, named) = ("Cook at Bo's/Led a team of 5", "Cook at Ann's/Led a team of 9")
  expect successors_in("Led a team of 4", side, named, last: "").join("/") == side
  expect successors_in("Led a team of 5", side, named, last: "").is_empty()
}

fn survivors(texts: [Text]) -> List<Text> {
  (tree, wordings) = family(texts)
  find_survivors(tree, wordings)
    .map(each => "{each.passage.summary()} {each.dropped_by} {each.kept_by}")
}

test "a surviving passage is split where the tips that have it differ" {
  expect survivors(["a/x/y/z/b", "a/b/c/d/e", "a/x/b/f/g/h/i", "a/x/y/z/b/j"])
    == ["0: x [1] [2, 3]", "0: y/z [1, 2] [3]"]
}

test "a wrapped passage that a branch dropped is still in a tip that has it whole" {
  expect survivors(["a/b/recon/ciliation", "a/b/c", "a/b/reconciliation/d"])
    == ["0: recon/ciliation [1] [2]"]
}

test "a line that a branch only reworded wasn't dropped" {
  expect survivors(["Led a team of 5", "Led a team of 9", "Led a team of 5/b"]).is_empty()
}

test "a line that a branch changed back wasn't dropped, even if the branch then cut it" {
  (five, nine) = ("Led a team of 5", "Led a team of 9")
  texts: List<Text> = [five, "a/b/c/{nine}", "a/b/c/d/{nine}", "a/b/c/e/f/{five}", "a/b/c/e/f/g"]
  expect survivors(texts).is_empty()
}

type Topic = bread | cake | pies | buns | rolls

test "the lost lines are just those that no tip has, each once" (drafts: List<List<Topic>>) {
  texts = drafts.map(topics => topics.map(topic => topic.name).join("/"))
  (tree, wordings) = family(texts)
  reported = find_lost(tree, wordings).flat_map(passage => passage.lines)
  for topic in Topic.all {
    var was_written = false, survives = false
    for at, topics in drafts {
      if not topics.has(topic) { continue }
      was_written = true
      if tree.members.all(member => member.parent != at) { survives = true }
    }

    expected = if was_written and not survives { 1 } else { 0 }
    expect reported.count(line => line.text == topic.name) == expected
  }
}

test "whatever a draft dropped and a tip still has is shown" (drafts: List<List<Topic>>) {
  texts = drafts.map(topics => topics.map(topic => topic.name).join("/"))
  (tree, wordings) = family(texts)
  reported = find_survivors(tree, wordings)
  for child, member in tree.members {
    parent = member.parent else continue
    for topic in Topic.all {
      was_dropped = drafts[parent].has(topic) and not drafts[child].has(topic)
      is_kept = tree.tips().any(tip => drafts[tip].has(topic))
      is_listed = reported.any(each => {
        each.dropped_by.has(child) and each.passage.lines.any(line => line.text == topic.name)
      })

      expect is_listed == (was_dropped and is_kept)
    }
  }
}

type TeamSize = Int where 1 <= it <= 4

// A made-up draft, which may have one wording of a line about a team.
data Revision { parent: u8, team: TeamSize? }

type Revisions = List<Revision> where it.size <= 8

fn team_line(size: TeamSize) -> Text { "Led a team of {size}" }

test "a lost line is reworded just if a tip's wording doesn't run backward" (drafts: Revisions) {
  // For each draft, its ancestors and then itself.
  var descents = List<List<Size>>()
  for at, draft in drafts {
    descents.push(if at == 0 { [at] } else { descents[draft.parent % at] + [at] })
  }

  // Each draft adds enough lines to settle who its parent is.
  texts = List.filled_by(drafts.size, at => {
    added = descents[at].map(step => "a{step}/b{step}/c{step}/").join("")
    added + (drafts[at].team.map(size => team_line(size)) else "")
  })

  (tree, wordings) = family(texts)
  in_no_tip = find_lost(tree, wordings)
  (_, reworded) = set_aside_reworded(in_no_tip, tree, wordings)
  for passage in in_no_tip {
    var allowed = List<Text>()
    for tip in tree.tips() {
      size = drafts[tip].team else continue
      is_older = descents[passage.member].any(at => drafts[at].team == size)
      if not is_older or descents[tip].has(passage.member) { allowed.push(team_line(size)) }
    }

    match reworded.first_where(each => each.passage == passage) {
      some(each) => expect allowed.has(each.successors[0].text)
      none => expect allowed.is_empty()
    }
  }
}

// Up to five drafts of a few short lines, whose words come from `pool`, and the parent of each.
fn drawn_family(edit rng: random.Rng, pool: [Str]) -> (List<List<Text>>, Stated) {
  var drafts = List<List<Text>>(), stated = Stated {}
  for at in 0..2 + rng.below(4) {
    if at > 0 { stated.parents[at] = rng.below(at) }
    drafts.push(List.filled_by(rng.below(5), _ => {
      List.filled_by(1 + rng.below(3), _ => pool[rng.below(pool.size)]).join(" ")
    }))
  }

  (drafts, stated)
}

// All that the report would say of these drafts' lines, with each given by its position.
data Verdicts {
  counts: List<(Size, Size)>,
  in_no_tip: List<Text>,
  reworded: List<Text>,
  survivors: List<Text>,
}

fn Passage.place(self) -> Text { "{@member}: {@lines.map(line => line.number)}" }

fn Verdicts.of(drafts: [List<Text>], stated: Stated) -> Verdicts {
  (tree, wordings) = family(drafts.map(lines => lines.join("/")), stated)
  edits = Changes.among(wordings)
  in_no_tip = find_lost(tree, wordings)
  (_, reworded) = set_aside_reworded(in_no_tip, tree, wordings)
  Verdicts {
    counts: stated.parents
      .map((child, parent) => edits.between(parent, child))
      .map(change => (change.added_lines, change.dropped_lines)),
    in_no_tip: in_no_tip.map(passage => passage.place()),
    reworded: reworded.map(
      each => "{each.passage.place()} {each.successors.map(line => line.number)}"
    ),
    survivors: find_survivors(tree, wordings)
      .map(each => "{each.passage.place()} {each.dropped_by} {each.kept_by}"),
  }
}

test "the kind of bullet makes no difference to the counts or the passages" (seed: u64) {
  var rng = random.new(seed)
  kinds = ["", "• ", "o ", "1. ", "12) ", "(b) ", "[iv] "]
  for _ in 0..20 {
    (drafts, stated) = drawn_family(edit rng, ["Python", "SQL", "R"])
    dashed = drafts.map(lines => lines.map(line => "- {line}"))
    mixed = drafts.map(lines => lines.map(line => "{kinds[rng.below(kinds.size)]}{line}"))
    expect Verdicts.of(mixed, stated) == Verdicts.of(dashed, stated)
  }
}

test "a figure counts as one word, as it would without its point or comma" (seed: u64) {
  var rng = random.new(seed)
  for _ in 0..20 {
    (drafts, stated) =
      drawn_family(edit rng, ["Raised", "£250", "250,000", "1,250", "2.250", "٢", "٢.٥"])
    plain = drafts.map(lines => lines.map(line => line.replace(",", "").replace(".", "")))
    (got, expected) = (Verdicts.of(drafts, stated), Verdicts.of(plain, stated))
    expect got.counts == expected.counts
    expect got.in_no_tip == expected.in_no_tip
  }
}
