fn change(from: Str, to: Str) -> Change {
  Changes.among([Wording.of(from), Wording.of(to)]).between(0, 1)
}

test "a reworded line counts as one dropped and one added" {
  expect change("Ann Lee\nBaked bread", "Ann Lee\nBaked cakes\nDrove")
    == Change { added_lines: 2, dropped_lines: 1, added_pairs: 2, dropped_pairs: 1 }
}

test "rewrapping a draft or reordering its lines changes no line" {
  expect change("Ran the night\nshift", "- Ran the\n  night shift").lines() == 0
  expect change("Baked bread\nDrove", "Drove\nBaked bread").lines() == 0
}

type Piece = java | script | javascript | aider

test "each line is counted by its own neighbors, though other drafts have the same words" (
  drafts: List<List<Piece>>,
) {
  wordings = drafts.map(pieces => Wording.of(pieces.map(piece => piece.name).join("\n")))
  changes = Changes.among(wordings)
  for from, before in wordings {
    for to, after in wordings {
      expect changes.between(from, to).added_lines
        == after.lines.count(line => not before.has(line))
    }
  }
}
