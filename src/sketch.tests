import ./wording { Wording }
import ./years

// Each draft is a text, with a word for each line, and the day of its file time if it has one.
fn parents(drafts: [(Str, Int?)], ties: Ties = :nearest_times) -> List<Size?> {
  wordings = drafts.map(((text, _)) => Wording.of(text.replace(" ", "\n")))
  clues = List.filled_by(drafts.size, at => Clues {
    time: drafts[at].1.map(day => Moment.epoch() + day * 24h),
    latest_year: years.latest_year(wordings[at].prose.words, 2027),
    word_count: wordings[at].word_count(),
  })

  draw(clues, Changes.among(wordings), ties).parents
}

test "with nothing else to go on, drafts grow" {
  expect parents([("a b c", none), ("a", none), ("a b", none), ("a d", none)]) == [2, none, 1, 1]
}

test "a draft that was cut short isn't taken for the first" {
  expect parents([("a b c", none), ("a b c d", none), ("a b c d e", none), ("d e", none)])
    == [none, 0, 1, 2]
}

test "years in the text count for more than length" {
  expect parents([("a 2021", none), ("a b c 2019", none)]) == [1, none]
}

test "times count for more than length, even across a draft that has none" {
  expect parents([("a", 2), ("a b", none), ("a b c", 1)]) == [1, 2, none]
}

test "one wrong time doesn't turn the family around" {
  expect parents([("a b c d", 1), ("a b c", 9), ("a b", 3), ("a", 4)]) == [none, 0, 1, 2]
  expect parents([("a", 5), ("a b", 6), ("a b c", 7), ("a b c d", 1)]) == [none, 0, 1, 2]
}

test "times decide among drafts that are equally far apart" {
  expect parents([("a x", 3), ("a y", 1), ("a z", 2)]) == [2, none, 1]
}

test "a draft with no time can be the root of two that have one" {
  expect parents([("a b", 1), ("a", none), ("a c", 2)]) == [1, none, 1]
}

test "a tie can go to the earliest time in place of the nearest" {
  drafts: List<(Str, Int?)> = [("a x", 3), ("a y", 1), ("a z", 2)]
  expect parents(drafts, :earliest_times) == [1, none, 1]
}
