// What the first line of `source` became in the text.
fn successor_of(source: Str, text: Str) -> Text? {
  Candidates.of(Wording.of(text).lines)
    .successor(Wording.of(source).lines[0], Wording.of(source), _ => true)
    .map(after => after.text)
}

test "a line's successor is the closest one that keeps half its wording" {
  expect successor_of("Led a team of 5", "Ran a team of 9 cooks\nLed a team of 9")
    == "Led a team of 9"
  expect successor_of("Led a team of 5", "Led the choir") is none
  expect successor_of("Led a team of 5", "") is none
}

test "a line doesn't become one that its draft had, but may be cut short" {
  source = "Led a team of 5\nLed a team of 9"
  expect successor_of(source, "Led a team of 9") is none
  expect successor_of(source, "Led a team of 9\nLed a team of 6 cooks") == "Led a team of 6 cooks"
  expect successor_of(source, "Led a team") == "Led a team"
}

test "a line may be cut down to one that's wrapped inside a word" {
  expect successor_of("Ran the stock reconciliation project", "Ran the stock recon\nciliation")
    == "Ran the stock recon"
}

test "a line isn't cut down to part of its figure" {
  expect successor_of("Raised £250,000\nRaised £250", "Raised £250") is none
}

test "a hyphen alone doesn't let a line be cut down to part of its word" {
  source = "Ran the stock reconciliation\nRan the stock recon"
  expect successor_of(source, "Ran the stock recon-\nstruction") is none
}
