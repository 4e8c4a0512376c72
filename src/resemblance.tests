import ./wording { Wording }

fn pairs_in(text: Str) -> WordPairs { Wording.of(text).pairs }

fn resemblance_of(a: Str, b: Str) -> Int { pairs_in(a).resemblance(pairs_in(b)) }

test "resemblance is the share of word pairs in common" {
  expect resemblance_of("a b c d", "A b\nc d.") == 100
  expect resemblance_of("a b c d", "a b c e") == 75
  expect resemblance_of("a b c d", "d c b a") == 0
  expect resemblance_of("", "---") == 0
}

test "resemblance goes both ways" (a: Text, b: Text) {
  expect resemblance_of(a, b) == resemblance_of(b, a)
}

test "no ending makes a text resemble the example more than its start allows" (
  example: Text,
  start: Text,
) {
  expect resemblance_of(example, "{start}\n{example}")
    <= pairs_in(example).best_resemblance(pairs_in(start))
}
