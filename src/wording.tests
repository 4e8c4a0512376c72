import random

fn appears(line: Str, text: Str) -> Bool { Wording.of(text).has(Wording.of(line).lines[0]) }

test "a line with no words is left out, and the others keep their numbers" {
  wording = Wording.of("Ann Lee\n-------\n\n  Baker  ")
  expect wording.lines.map(line => "{line.number} {line.text}") == ["1 Ann Lee", "4 Baker"]
  expect wording.prose.words == " ann lee baker " and wording.word_count() == 3
}

test "a line appears in a text as whole words, across line breaks" {
  expect appears("- led a team", "In 2020 I led\na team.")
  expect not appears("Java", "JavaScript")
  expect not appears("led a team", "led a small team")
}

test "words may be divided differently, but numbers may not" {
  expect appears("B.Sc.", "a BSc in art") and appears("B2B", "B-2-B sales")
  expect not appears("mail", "email") and not appears("e", "email")
  expect not appears("saved 1.5", "saved 15") and not appears("35 years", "3-5 years")
}

test "a quantity, a year or an initial isn't taken for a bullet" {
  expect not appears("{each("40", "1.5", "2019.", "(2019)", "A.", "O", "Dr.", "10%")} Lee", "Lee")
  expect not appears("où", "ù") and not appears("40. ---", "41.")
}

test "a sentence is found even if it's wrapped just before what looks like a bullet" {
  expect appears("Led a team of 40. Baked bread", "Led a team of\n40. Baked bread")
  expect appears("pan o tortas", "pan\no tortas")
}

test "one match can take in what looks like a bullet, and pass over a real one" {
  text = "1. Led a team of\n40. Baked for\n2. 2 years"
  expect appears("Led a team of 40. Baked for 2 years", text)
  expect not appears("Baked for 22 years", text) and not appears("Baked for years", text)
}

test "a list that can be matched in very many ways is still quick" {
  expect not appears("1 ".repeat(150) + "2 1", "1. 1\n".repeat(100) + "2. 3")
}

test "a hyphen at the end of a line breaks a word only if the next line carries it on" {
  expect appears(each("Java-\nscript", "Java -\nscript", "Java-\n\nscript"), "JavaScript")
  expect appears("Java-\nscripts", "JavaScript")
  expect not appears(
    each("Java-", "Java-\nRust", "Java -\nscripts", "Java-\n\nscripts"),
    "JavaScript",
  )
}

test "digits on both sides of a break stay apart, in any script" {
  expect not appears("Won 20\n21", "Won 2021") and not appears("٢٠\n٢١", "٢٠٢١")
  expect appears("Windows\n10", "Windows10")
}

test "a line matches part of a figure only where its own draft wrapped the figure" {
  wrapped = each("£1,\n250,000", "£1\n,250,\n\n000", "£1\n,\n250,000", "£１，\n２５０，０００")
  text = Wording.of(each("£1,250,000", "£1,250,\n000"))
  expect Wording.of(wrapped).lines.all(line => text.has(line))
  expect not appears(
    each("£1", "250", "£1,\n250", "£1,\n250,000,000", "£1\n250,000", "£1,\n- 250,000"),
    "£1,250,000",
  )
}

test "digits are one figure only with just a point or a comma between them" {
  expect appears("Raised 250", "Raised 250{each(", 9", ",\n9", ".\n9", "-9", "/9", "..9", ".")}")
  expect not appears("๒", each("๒.๕", "๒๕"))
}

test "a whole figure matches however its parts are divided" {
  expect appears(each("10,000", "10.000", "10 000"), each("10,000", "10.000", "10 000"))
}

test "the next line has to supply just the rest of the word" {
  expect not appears(each("Java\nScripting", "Java\nScr", "Java\nand Script"), "JavaScript")
  expect appears("Col\nlaborators", "Collaborator's") and appears("Portfoli\no of art", "Portfolio")
}

type Word = a | b | ab | ba

test "a line appears just where a run of whole words has its letters" (
  first: Word,
  second: Word?,
  text: List<Word>,
) {
  line = "{first.name} {second?.name else ""}"
  var runs = Set<Text>()
  for from in 0..text.size {
    for to in from..text.size { runs.add(text[from..to + 1].map(word => word.name).join("")) }
  }

  expect appears(line, text.map(word => word.name).join(" ")) == runs.has(line.replace(" ", ""))
}

fn few_words(edit rng: random.Rng) -> List<Text> {
  List.filled_by(1 + rng.below(4), _ => Word.all[rng.below(4)].name)
}

test "a line appears just where its neighbors make it up to a run of whole words" (seed: u64) {
  var rng = random.new(seed)
  for _ in 0..20 {
    (own, text) = (few_words(edit rng), few_words(edit rng))
    var runs = Set<Text>()
    for from in 0..text.size {
      for to in from..text.size { runs.add(text[from..to + 1].join("")) }
    }

    for at, line in Wording.of(own.join("\n")).lines {
      var is_in_a_run = false
      for from in 0..=at {
        for to in at..own.size {
          if runs.has(own[from..to + 1].join("")) { is_in_a_run = true }
        }
      }

      expect Wording.of(text.join(" ")).has(line) == is_in_a_run
    }
  }
}

test "any text has its own lines" (text: Text) {
  wording = Wording.of(text)
  expect wording.lines.all(line => wording.has(line))
}

test "a figure may lose its point or a line its bullet, but not both, and keep the same letters" {
  figure = Wording.of("1. Raised 10,000")
  expect has_same_letters(figure, Wording.of(each("1. Raised 10 000", "2. Raised 10,000")))
  expect not has_same_letters(figure, Wording.of("2. Raised 10 000"))
}
