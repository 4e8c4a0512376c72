// Helpers for the tests of each kind of passage, and the tests that span all three.
import random
import ./changes { Changes }
import ./corrections { Stated }
import ./earlier_wordings { set_aside_reworded }
import ./lost_lines { find_lost }
import ./still_in_tips { find_survivors }
import ./tree { family }

pub fn summary(passage: Passage) -> Text {
  "{passage.member}: {passage.lines.map(line => line.text).join("/")}"
}

pub type Topic = bread | cake | pies | buns | rolls

// Up to five drafts of a few short lines, whose words come from `pool`, and the parent of each.
fn drawn_family(edit rng: random.Rng, pool: [Str]) -> (List<List<Text>>, Stated) {
  var drafts = List<List<Text>>(), stated = Stated {}
  for at in 0..2 + rng.below(4) {
    if at > 0 { stated.parents[at] = rng.below(at) }
    drafts.push(List.filled_by(rng.below(5), _ => {
      List.filled_by(1 + rng.below(3), _ => pool[rng.below(pool.size)]).join(" ")
    }))
  }

  (drafts, stated)
}

// All that the report would say of these drafts' lines, with each given by its position.
data Verdicts {
  counts: List<(Size, Size)>,
  in_no_tip: List<Text>,
  reworded: List<Text>,
  survivors: List<Text>,
}

fn Passage.place(self) -> Text { "{@member}: {@lines.map(line => line.number)}" }

fn Verdicts.of(drafts: [List<Text>], stated: Stated) -> Verdicts {
  (tree, wordings) = family(drafts.map(lines => lines.join("/")), stated)
  edits = Changes.among(wordings)
  in_no_tip = find_lost(tree, wordings)
  (_, reworded) = set_aside_reworded(in_no_tip, tree, wordings)
  Verdicts {
    counts: stated.parents
      .map((child, parent) => edits.between(parent, child))
      .map(change => (change.added_lines, change.dropped_lines)),
    in_no_tip: in_no_tip.map(passage => passage.place()),
    reworded: reworded.map(
      each => "{each.passage.place()} {each.successors.map(line => line.number)}"
    ),
    survivors: find_survivors(tree, wordings)
      .map(each => "{each.passage.place()} {each.dropped_by} {each.kept_by}"),
  }
}

test "the kind of bullet makes no difference to the counts or the passages" (seed: u64) {
  var rng = random.new(seed)
  kinds = ["", "• ", "o ", "1. ", "12) ", "(b) ", "[iv] "]
  for _ in 0..20 {
    (drafts, stated) = drawn_family(edit rng, ["Python", "SQL", "R"])
    dashed = drafts.map(lines => lines.map(line => "- {line}"))
    mixed = drafts.map(lines => lines.map(line => "{kinds[rng.below(kinds.size)]}{line}"))
    expect Verdicts.of(mixed, stated) == Verdicts.of(dashed, stated)
  }
}

test "a figure counts as one word, as it would without its point or comma" (seed: u64) {
  var rng = random.new(seed)
  for _ in 0..20 {
    (drafts, stated) =
      drawn_family(edit rng, ["Raised", "£250", "250,000", "1,250", "2.250", "٢", "٢.٥"])
    plain = drafts.map(lines => lines.map(line => line.replace(",", "").replace(".", "")))
    (got, expected) = (Verdicts.of(drafts, stated), Verdicts.of(plain, stated))
    expect got.counts == expected.counts
    expect got.in_no_tip == expected.in_no_tip
  }
}
