fn successor_of(line: Str, text: Str) -> Text? {
  Candidates.of(Wording.of(text).lines)
    .successor(Wording.of(line).lines[0])
    .map(after => after.text)
}

test "a line's successor is the closest one that keeps half its wording" {
  expect successor_of("Led a team of 5", "Ran a team of 9 cooks\nLed a team of 9")
    == "Led a team of 9"
  expect successor_of("Led a team of 5", "Led the choir") is none
  expect successor_of("Led a team of 5", "") is none
}
