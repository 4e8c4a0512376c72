import ./lost_lines { find_lost }
import ./passages { summary }
import ./tree { family }

test "a passage stays whole, and lost, unless all its lines were reworded" {
  (tree, wordings) =
    family(["Cook at Ann's/Made soup/a/Led a team of 5", "Cook at Bo's/a/Led a team of 9"])
  (gone, reworded) = set_aside_reworded(find_lost(tree, wordings), tree, wordings)
  expect gone.map(passage => summary(passage)) == ["0: Cook at Ann's/Made soup"]
  expect reworded.map(each => each.successors[0].text) == ["Led a team of 9"]
}

// What the lines of `named` are said to have become. It's a grandchild of `root`, and the
// grandparent of the tip `last`. The other tip, `side`, is a child of the root.
fn successors_in(root: Str, side: Str, named: Str, last: Str) -> List<Text> {
  added = List.filled_by(5, step => List.filled_by(9, at => "line{step}x{at}/").join(""))
  (tree, wordings) = family([
    root,
    added[4] + side,
    added[0],
    added[..2].join("") + named,
    added[..3].join(""),
    added[..4].join("") + last,
  ])

  expect tree.members.map(member => member.parent) == [none, 0, 0, 2, 3, 4]
  (_, reworded) = set_aside_reworded(find_lost(tree, wordings), tree, wordings)
  reworded
    .filter(each => each.passage.member == 3)
    .flat_map(each => each.successors.map(line => line.text))
}

test "an ancestor or a tip has an older wording however it's laid out" {
  (five, nine) = ("Led a team of 5", "Led a team of 9")
  (root, last) = (each(five, "* LED/a team/of 5."), each(five, "Led/a team/of 5"))
  expect successors_in(root, side: five, named: nine, last: "").is_empty()
  expect successors_in(root, side: five, named: nine, last: last) == [five]
}

test "a line that grew and was cut wasn't cut down to its older wording" {
  short = "Led a team"
  expect successors_in(short, side: short, named: "Led a team of 9", last: "").is_empty()
}

test "a passage is lost if one of its lines could only have become an older wording" {
  (side, named) = ("Cook at Bo's/Led a team of 5", "Cook at Ann's/Led a team of 9")
  expect successors_in("Led a team of 4", side, named, last: "").join("/") == side
  expect successors_in("Led a team of 5", side, named, last: "").is_empty()
}

type TeamSize = Int where 1 <= it <= 4

// A made-up draft, which may have one wording of a line about a team.
data Revision { parent: u8, team: TeamSize? }

type Revisions = List<Revision> where it.size <= 8

fn team_line(size: TeamSize) -> Text { "Led a team of {size}" }

test "a lost line is reworded just if a tip's wording doesn't run backward" (drafts: Revisions) {
  // For each draft, its ancestors and then itself.
  var descents = List<List<Size>>()
  for at, draft in drafts {
    descents.push(if at == 0 { [at] } else { descents[draft.parent % at] + [at] })
  }

  // Each draft adds enough lines to settle who its parent is.
  texts = List.filled_by(drafts.size, at => {
    added = descents[at].map(step => "a{step}/b{step}/c{step}/").join("")
    added + (drafts[at].team.map(size => team_line(size)) else "")
  })

  (tree, wordings) = family(texts)
  in_no_tip = find_lost(tree, wordings)
  (_, reworded) = set_aside_reworded(in_no_tip, tree, wordings)
  for passage in in_no_tip {
    var allowed = List<Text>()
    for tip in tree.tips() {
      size = drafts[tip].team else continue
      is_older = descents[passage.member].any(at => drafts[at].team == size)
      if not is_older or descents[tip].has(passage.member) { allowed.push(team_line(size)) }
    }

    match reworded.first_where(each => each.passage == passage) {
      some(each) => expect allowed.has(each.successors[0].text)
      none => expect allowed.is_empty()
    }
  }
}
